// A switch is a formula that repeats its one input. Until it's locked, that input can be replaced.
part of heap

internal fn SignalHeap.add_switch(edit self, target: Cell) -> Handle {
  cell = @allocate(@prepare_pool(:repeat, [target]), @values[target])
  @connect_switch(cell, target)
  @hold(cell)
}

fn SignalHeap.connect_switch(edit self, cell: Cell, target: Cell) {
  follow(edit @pages, cell, target)
  @pages[page_of(cell)].active |= only(lane_of(cell))
  @pages[page_of(cell)].unlocked |= only(lane_of(cell))
  @pages[page_of(cell)].tiers.set(lane_of(cell), tier_in(@pages, target) + 1)
  @words += 1
}

// Makes the target a switch's input, and subscribes to it if it can change.
fn follow(edit pages: [Page], switch: Cell, target: Cell) {
  edit own = pages[page_of(switch)]
  own.formulas.add(lane_of(switch), :repeat, [target], own.active & ~only(lane_of(switch)))
  edit page = pages[page_of(target)]
  if has_lane(page.active, lane_of(target)) { page.followers.add(lane_of(target), switch) }
}

// This does nothing to any other signal.
internal fn SignalHeap.lock_switch(edit self, cell: Cell) {
  @pages[page_of(cell)].unlocked &= ~only(lane_of(cell))
}

// The switched cells, with inputs before the formulas that depend on them.
internal fn SignalHeap.switched_in_order(self) -> List<Cell> {
  var switched = List<Cell>()
  for page in @used_pages {
    push_cells(edit switched, Group { page, lanes: @pages[page].tiers.switched })
  }

  switched.sort_by_int(cell => tier_in(@pages, cell))
  switched
}

pub inline fn tier_in(pages: [Page], cell: Cell) -> Tier {
  pages[page_of(cell)].tiers.get(lane_of(cell))
}

inline fn highest_tier(pages: [Page], inputs: [Cell]) -> Tier {
  var highest: Tier = 0
  for input in inputs { highest = max(highest, tier_in(pages, input)) }
  highest
}
