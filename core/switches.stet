// A switch is a formula that repeats its one input. Until it's locked, that input can be replaced.
part of heap

// Reading this many inputs' tiers takes about as long as the search takes to visit their formula.
const max_narrow_inputs = 64

internal fn SignalHeap.add_switch(edit self, target: Cell) -> Handle {
  proved require @is_sound(), is_in_use(@pages, target)
  claim @has_added(old self, result, (old self).value_in(target)) and result.is_original()
  claim is_formula(@pages, result.cell, :repeat, [target]) and is_unlocked(@pages, result.cell)

  handle = @make_signal(@place_switch(target))
  @pages[page_of(handle.cell)].unlocked |= only(lane_of(handle.cell))
  handle
}

fn SignalHeap.place_switch(edit self, target: Cell) -> Cell {
  proved require @is_sound(), is_in_use(@pages, target)
  claim @extends(old self) and @value_in(result) == (old self).value_in(target)
  claim is_formula(@pages, result, :repeat, [target]) and not is_in_use(old @pages, result)
  claim can_move(@pages, result)

  cell = @allocate(@prepare_pool(:repeat, [target]), @values[target])
  @connect_switch(cell, target)
  cell
}

fn SignalHeap.connect_switch(edit self, cell: Cell, target: Cell) {
  proved require @is_sound(), is_blank(@pages, cell), is_in_use(@pages, target), target != cell
  proved require @pages[page_of(cell)].formulas.shape().fits(:repeat, 1)
  claim @is_sound() and @keeps_handles(old self) and @keeps_displays(old self)
  claim @keeps_cells_but(old self, cell) and @values == old @values
  claim is_formula(@pages, cell, :repeat, [target])
  claim can_move(@pages, cell)

  follow(edit @pages, cell, target)
  @pages[page_of(cell)].active |= only(lane_of(cell))
  @pages[page_of(cell)].tiers.set(lane_of(cell), tier_in(@pages, target) + 1)
  @words += 1
  prove every other: Cell { other == cell or behaves_alike(@pages, old @pages, other) }
  prove every formula: Cell {
    every input: Cell {
      reads(@pages, formula, input)
        == (reads(old @pages, formula, input) or (formula == cell and input == target))
    }
  }
}

// Makes the target a switch's input, and subscribes to it if it can change.
fn follow(edit pages: [Page], switch: Cell, target: Cell) {
  proved require page_of(switch) < pages.size
  proved require pages[page_of(switch)].formulas.shape().fits(:repeat, 1)
  claim has_followed(pages, old pages, switch, target)

  edit own = pages[page_of(switch)]
  own.formulas.add(lane_of(switch), :repeat, [target], own.active & ~only(lane_of(switch)))
  edit page = pages[page_of(target)]
  if has_lane(page.active, lane_of(target)) { page.followers.add(lane_of(target), switch) }
}

// The switches that had been following something else, and the number of tiers that were read.
pub data Pointed { switches: List<Cell>, reads: Int }

// Gives the switches their targets. `plan` is what `rewiring.plan` returned.
internal fn SignalHeap.point(edit self, targets: Targets, plan: [Cell]) -> Pointed {
  proved require @is_sound(), are_allowed(@pages, targets.moves)
  proved require rewiring.is_plan(@pages, targets.moves, plan)
  claim @has_pointed(old self, targets.moves, result.switches)

  for switch, _ in targets.by_switch { @note_less_use(followed_by(@pages, switch)) }
  switches = redirect_all(edit @pages, targets)
  spec redirected = @pages
  inputs_read = work_out_tiers(edit @pages, plan)
  proof pointing_keeps_the_wiring(@pages, redirected, old @pages, targets.moves)
  Pointed { switches, reads: inputs_read }
}

fn redirect_all(edit pages: [Page], targets: Targets) -> List<Cell> {
  proved require is_wired(pages), are_allowed(pages, targets.moves)
  claim has_redirected(pages, old pages, targets.moves)
  claim lists_moved(old pages, targets.moves, result)

  var moved = List<Cell>()
  for switch, target in targets.by_switch {
    invariant is_being_rewired(pages, old pages)
    invariant every cell: Cell {
      if targets.by_switch.get(cell) is some(its) and not _rest.has(cell) {
        inputs_of(pages, cell) == [its] and moved.has(cell) == (inputs_of(old pages, cell) != [its])
      } else {
        inputs_of(pages, cell) == inputs_of(old pages, cell) and not moved.has(cell)
      }
    }

    prove is_unlocked(old pages, switch) and can_move(old pages, switch)
    if redirect(edit pages, switch, target) { moved.push(switch) }
  }

  moved
}

// Returns false if the switch was already following the target.
fn redirect(edit pages: [Page], switch: Cell, target: Cell) -> Bool {
  proved require wiring.subscriptions_match_inputs(pages), can_move(pages, switch)
  claim is_being_rewired(pages, old pages) and inputs_of(pages, switch) == [target]
  claim every other: Cell {
    other == switch or inputs_of(pages, other) == inputs_of(old pages, other)
  }

  claim result == (inputs_of(old pages, switch) != [target])

  previous = followed_by(pages, switch)
  if previous == target { return false }
  pages[page_of(previous)].followers.remove(lane_of(previous), switch)
  follow(edit pages, switch, target)
  prove every formula: Cell {
    every input: Cell {
      reads(pages, formula, input)
        == if formula == switch { input == target } else { reads(old pages, formula, input) }
    }
  }

  true
}

// Returns the number of inputs and readers that it looked at.
//
// Most of a wide formula's inputs may have nothing to do with the switches that were pointed, so
// they're only read if the plan is large enough to pay for that. Otherwise its tier isn't lowered,
// and those of its inputs that are in the plan raise it as they need to.
fn work_out_tiers(edit pages: [Page], plan: [Cell]) -> Int {
  proved require wiring.subscriptions_match_inputs(pages), is_in_order_but(pages, pages, plan)
  proved require every cell in plan { is_active(pages, cell) }
  proved require every at in 0..plan.size {
    every reader: Cell {
      if reads(pages, reader, plan[at]) { plan[..at].has(reader) }
    }
  }

  claim differs_only_in_tiers(pages, old pages) and is_in_order_but(old pages, pages, [])

  has_wide_formula = plan.any(cell => arity_of(pages, cell) > max_narrow_inputs)
  var work = 0, allowance = max_narrow_inputs * plan.size
  for position, cell in reverse plan {
    invariant differs_only_in_tiers(pages, old pages)
    invariant is_in_order_but(old pages, pages, plan[..position])

    arity = arity_of(pages, cell)
    if arity <= max(allowance, max_narrow_inputs) {
      inputs = pages[page_of(cell)].formulas.inputs(lane_of(cell))
      pages[page_of(cell)].tiers.set(lane_of(cell), highest_tier(pages, inputs) + 1)
      work += arity
      allowance -= arity
    }

    if has_wide_formula {
      readers = pages[page_of(cell)].readers(lane_of(cell))
      raise_above(edit pages, readers, tier_in(pages, cell))
      work += readers.size
    }
  }

  work
}

inline fn arity_of(pages: [Page], cell: Cell) -> Int {
  pages[page_of(cell)].formulas.arity(lane_of(cell))
}

fn raise_above(edit pages: [Page], cells: [Cell], tier: Tier) {
  claim has_raised(pages, old pages, cells, tier)

  for position, cell in cells {
    invariant has_raised(pages, old pages, cells[..position], tier)

    if tier_in(pages, cell) <= tier { pages[page_of(cell)].tiers.set(lane_of(cell), tier + 1) }
  }
}

pub fn followed_by(pages: [Page], switch: Cell) -> Cell {
  claim if is_active(pages, switch) { inputs_of(pages, switch) == [result] }

  pages[page_of(switch)].formulas.repeated_input(lane_of(switch)) else panic("it's a switch")
}

pub fn SignalHeap.can_be_pointed(self, cell: Cell) -> Bool {
  has_lane(@pages[page_of(cell)].unlocked, lane_of(cell))
}

// The switched cells, with inputs before the formulas that depend on them.
internal fn SignalHeap.switched_in_order(self) -> List<Cell> {
  proved require @is_sound()
  claim wiring.is_in_tier_order(@pages, result)

  var switched = List<Cell>()
  for position, page in @used_pages {
    invariant every cell: Cell {
      switched.has(cell)
        == (tier_of(@pages, cell) > 0 and @used_pages[..position].has(page_of(cell)))
    }

    push_cells(edit switched, Group { page, lanes: @pages[page].tiers.switched })
  }

  switched.sort_by_int(cell => tier_in(@pages, cell))
  switched
}

pub inline fn tier_in(pages: [Page], cell: Cell) -> Tier {
  pages[page_of(cell)].tiers.get(lane_of(cell))
}

inline fn highest_tier(pages: [Page], inputs: [Cell]) -> Tier {
  claim every input in inputs { tier_of(pages, input) <= result }

  var highest: Tier = 0
  for input in inputs { highest = max(highest, tier_in(pages, input)) }
  highest
}
