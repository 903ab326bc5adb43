// A switch is a formula that repeats its one input. Until it's locked, that input can be replaced,
// as pointing.stet does.
part of heap

internal fn SignalHeap.add_switch(edit self, target: Cell) -> Handle {
  proved require @is_sound(), is_in_use(@pages, target)
  claim @has_added(old self, result, (old self).value_in(target)) and result.is_original()
  claim is_formula(@pages, result.cell, :repeat, [target]) and is_unlocked(@pages, result.cell)

  handle = @make_signal(@place_formula(:repeat, [target], @values[target], :movable))
  @pages[page_of(handle.cell)].unlocked |= only(lane_of(handle.cell))
  handle
}

// A target that can't change needs no followers.
inline fn join_followers(edit pages: [Page], switch: Cell, target: Cell) {
  edit page = pages[page_of(target)]
  if has_lane(page.active, lane_of(target)) { page.followers.add(lane_of(target), switch) }
}

pub fn followed_by(pages: [Page], switch: Cell) -> Cell {
  claim if is_active(pages, switch) { inputs_of(pages, switch) == [result] }

  pages[page_of(switch)].formulas.repeated_input(lane_of(switch)) else panic("it's a switch")
}

pub fn SignalHeap.can_be_pointed(self, cell: Cell) -> Bool {
  has_lane(@pages[page_of(cell)].unlocked, lane_of(cell))
}
