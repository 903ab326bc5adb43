// A switch is a formula that repeats its one input. Until it's locked, that input can be replaced.
part of heap

internal fn SignalHeap.add_switch(edit self, target: Cell) -> Handle {
  cell = @place_formula(:repeat, [target], @values[target])
  @pages[page_of(cell)].unlocked |= only(lane_of(cell))
  @hold(cell)
}

// This does nothing to any other signal.
internal fn SignalHeap.lock_switch(edit self, cell: Cell) {
  @pages[page_of(cell)].unlocked &= ~only(lane_of(cell))
}
