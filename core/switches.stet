// A switch is a formula that repeats its one input. Until it's locked, that input can be replaced,
// as pointing.stet does.
part of heap

internal fn SignalHeap.add_switch(edit self, target: Cell) -> Handle {
  proved require @is_sound(), is_in_use(@pages, target)
  claim @has_added(old self, result, (old self).value_in(target)) and result.is_original()
  claim is_formula(@pages, result.cell, :repeat, [target]) and is_unlocked(@pages, result.cell)

  handle = @make_signal(@place_switch(target))
  @pages[page_of(handle.cell)].unlocked |= only(lane_of(handle.cell))
  handle
}

fn SignalHeap.place_switch(edit self, target: Cell) -> Cell {
  proved require @is_sound(), is_in_use(@pages, target)
  claim @extends(old self) and @value_in(result) == (old self).value_in(target)
  claim is_formula(@pages, result, :repeat, [target]) and not is_in_use(old @pages, result)
  claim can_move(@pages, result)

  cell = @allocate(@prepare_pool(:repeat, [target]), @values[target])
  @connect_switch(cell, target)
  cell
}

fn SignalHeap.connect_switch(edit self, cell: Cell, target: Cell) {
  proved require @is_sound(), is_blank(@pages, cell), is_in_use(@pages, target), target != cell
  proved require @pages[page_of(cell)].formulas.shape().fits(:repeat, 1)
  claim @is_sound() and @keeps_handles(old self) and @keeps_displays(old self)
  claim @keeps_cells_but(old self, cell) and @values == old @values
  claim is_formula(@pages, cell, :repeat, [target])
  claim can_move(@pages, cell)

  follow(edit @pages, cell, target)
  @pages[page_of(cell)].active |= only(lane_of(cell))
  @pages[page_of(cell)].tiers.set(lane_of(cell), tier_in(@pages, target) + 1)
  @words += 1
  prove every other: Cell { other == cell or behaves_alike(@pages, old @pages, other) }
  prove every formula: Cell {
    every input: Cell {
      reads(@pages, formula, input)
        == (reads(old @pages, formula, input) or (formula == cell and input == target))
    }
  }
}

// Makes the target a switch's input, and subscribes to it if it can change.
fn follow(edit pages: [Page], switch: Cell, target: Cell) {
  proved require page_of(switch) < pages.size
  proved require pages[page_of(switch)].formulas.shape().fits(:repeat, 1)
  claim has_followed(pages, old pages, switch, target)

  edit own = pages[page_of(switch)]
  own.formulas.add(lane_of(switch), :repeat, [target], own.active & ~only(lane_of(switch)))
  edit page = pages[page_of(target)]
  if has_lane(page.active, lane_of(target)) { page.followers.add(lane_of(target), switch) }
}

pub fn followed_by(pages: [Page], switch: Cell) -> Cell {
  claim if is_active(pages, switch) { inputs_of(pages, switch) == [result] }

  pages[page_of(switch)].formulas.repeated_input(lane_of(switch)) else panic("it's a switch")
}

pub fn SignalHeap.can_be_pointed(self, cell: Cell) -> Bool {
  has_lane(@pages[page_of(cell)].unlocked, lane_of(cell))
}

spec fn has_followed(pages: [Page], before: [Page], switch: Cell, target: Cell) -> Bool {
  differs_only_in_inputs(pages, before)
    and page_of(switch) < pages.size
    and pages[page_of(switch)].formulas.inputs_in(lane_of(switch)) == [target]
    and pages[page_of(switch)].formulas.rule_in(lane_of(switch)) is some(:repeat)
    and (every other: Cell { other == switch or behaves_alike(pages, before, other) })
    and every formula: Cell {
      every input: Cell {
        feeds(pages, input, formula)
          == (feeds(before, input, formula)
            or (formula == switch and input == target and is_active(before, input)))
      }
    }
}

spec fn differs_only_in_inputs(pages: [Page], before: [Page]) -> Bool {
  pages.size == before.size and every number, page in pages {
    identical(page, Page { ..before[number], formulas: page.formulas, followers: page.followers })
      and identical(page.formulas.shape(), before[number].formulas.shape())
  }
}
