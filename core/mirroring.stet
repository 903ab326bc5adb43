// Why a heap that has been collected stays in step with a leaky copy of it, which never is.
import ./cells { Cell, has_changed, lane_of, value_at, values_at }
import ./collector { is_safely_collected }
import ./display_table { DisplayNumber }
import ./heap { Page, SignalHeap }
import ./planned_wiring { Steps, are_allowed, is_rewired, would_loop, would_reach, would_read }
import ./targets { Move }
import ./updates { has_changed_input, is_update }
import ./wiring { can_change, can_fire, comes_before, inputs_of, rank_of, reads, tier_of }
import ./wiring { is_active, is_in_use, is_unlocked, is_wired, nothing_is_cut_off, settles_before }

// Whether two lists have the same value for each cell that's in use.
pub spec fn agree_on(pages: [Page], values: [Int], others: [Int]) -> Bool {
  every cell: Cell {
    if is_in_use(pages, cell) { value_at(values, cell) == value_at(others, cell) }
  }
}

pub proof fn collections_add_up(twice: [Page], once: [Page], leaky: [Page]) {
  require is_wired(once), is_wired(leaky)
  require is_safely_collected(twice, once), is_safely_collected(once, leaky)
  claim is_safely_collected(twice, leaky)

  nothing_is_cut_off(once, leaky)
}

pub proof fn stoppings_agree(
  heap: SignalHeap,
  leaky: SignalHeap,
  before: SignalHeap,
  leaky_before: SignalHeap,
  cell: Cell,
) {
  require is_wired(before.pages), is_wired(leaky_before.pages)
  require is_safely_collected(before.pages, leaky_before.pages)
  require (heap.has_ended(before, cell) and leaky.has_ended(leaky_before, cell))
    or (heap.has_locked(before, cell) and leaky.has_locked(leaky_before, cell))
    or (heap.has_ended_or_locked(before, cell) and leaky.has_ended_or_locked(leaky_before, cell))
    or (heap.differs_only_in_holds(before) and leaky.differs_only_in_holds(leaky_before))
  claim is_safely_collected(heap.pages, leaky.pages)

  nothing_is_cut_off(leaky_before.pages, leaky.pages)
}

pub proof fn closings_agree(
  heap: SignalHeap,
  leaky: SignalHeap,
  before: SignalHeap,
  leaky_before: SignalHeap,
  display: DisplayNumber,
) {
  require is_wired(leaky_before.pages), is_safely_collected(before.pages, leaky_before.pages)
  require heap.lacks_only(before, display), leaky.lacks_only(leaky_before, display)
  claim is_safely_collected(heap.pages, leaky.pages)

  nothing_is_cut_off(leaky_before.pages, leaky.pages)
}

// Whether the same update gave these values in a collected heap, and those in a leaky one.
pub spec fn is_same_update(
  heap: SignalHeap,
  leaky: SignalHeap,
  pointed: [Cell],
  values: [Int],
  leaky_values: [Int],
) -> Bool {
  is_wired(heap.pages)
    and is_wired(leaky.pages)
    and is_safely_collected(heap.pages, leaky.pages)
    and agree_on(heap.pages, heap.values, leaky.values)
    and (every switch in pointed { is_unlocked(leaky.pages, switch) })
    and is_update(heap.pages, pointed, values, heap.values)
    and is_update(leaky.pages, pointed, leaky_values, leaky.values)
    and every cell: Cell {
      if can_fire(heap.pages, cell) { value_at(values, cell) == value_at(leaky_values, cell) }
    }
}

pub proof fn updates_agree(
  heap: SignalHeap,
  leaky: SignalHeap,
  pointed: [Cell],
  values: [Int],
  leaky_values: [Int],
) {
  require is_same_update(heap, leaky, pointed, values, leaky_values)
  claim agree_on(heap.pages, values, leaky_values)

  prove every cell: Cell {
    if is_in_use(heap.pages, cell) { value_at(values, cell) == value_at(leaky_values, cell) }
  } by {
    updates_agree_at(heap, leaky, pointed, values, leaky_values, cell)
  }
}

proof fn updates_agree_at(
  heap: SignalHeap,
  leaky: SignalHeap,
  pointed: [Cell],
  values: [Int],
  leaky_values: [Int],
  cell: Cell,
) {
  require is_same_update(heap, leaky, pointed, values, leaky_values), is_in_use(heap.pages, cell)
  decreases (
    Int(is_active(heap.pages, cell)),
    tier_of(heap.pages, cell),
    rank_of(heap.pages, cell),
    lane_of(cell),
  )
  claim value_at(values, cell) == value_at(leaky_values, cell)

  if is_active(heap.pages, cell) {
    prove every input: Cell {
      if reads(heap.pages, cell, input) { value_at(values, input) == value_at(leaky_values, input) }
    } by {
      updates_agree_at(heap, leaky, pointed, values, leaky_values, input)
    }

    prove has_changed_input(heap.pages, values, heap.values, cell)
      == has_changed_input(leaky.pages, leaky_values, leaky.values, cell)
    prove values_at(values, inputs_of(heap.pages, cell))
      == values_at(leaky_values, inputs_of(leaky.pages, cell))
  } else {
    finished_cells_never_change(leaky.pages, pointed, leaky_values, leaky.values, cell)
  }
}

// This is why freezing does no harm.
proof fn finished_cells_never_change(
  pages: [Page],
  pointed: [Cell],
  values: [Int],
  before: [Int],
  cell: Cell,
) {
  require is_wired(pages), is_update(pages, pointed, values, before), not can_change(pages, cell)
  require every switch in pointed { is_unlocked(pages, switch) }
  decreases (Int(is_active(pages, cell)), tier_of(pages, cell), rank_of(pages, cell), lane_of(cell))
  claim not has_changed(values, before, cell)

  prove every input: Cell {
    if reads(pages, cell, input) { not has_changed(values, before, input) }
  } by {
    finished_cells_never_change(pages, pointed, values, before, input)
  }
}

// Whether the same switches can be pointed in a collected heap and in a leaky one.
pub spec fn is_same_pointing(pages: [Page], leaky: [Page], moves: [Move]) -> Bool {
  is_wired(pages)
    and is_wired(leaky)
    and is_safely_collected(pages, leaky)
    and are_allowed(pages, moves)
    and are_allowed(leaky, moves)
}

pub proof fn pointings_agree(
  pages: [Page],
  leaky: [Page],
  before: [Page],
  leaky_before: [Page],
  moves: [Move],
) {
  require is_same_pointing(before, leaky_before, moves)
  require is_rewired(pages, before, moves), is_rewired(leaky, leaky_before, moves)
  claim is_safely_collected(pages, leaky)

  prove every cell: Cell {
    if can_change(leaky, cell) { can_change(leaky_before, cell) }
  } by {
    pointing_revives_nothing(leaky, leaky_before, moves, cell)
  }
}

// This is why a formula can be frozen, although switches may be pointed later.
proof fn pointing_revives_nothing(pages: [Page], before: [Page], moves: [Move], cell: Cell) {
  require is_wired(before), are_allowed(before, moves), is_rewired(pages, before, moves)
  decreases (tier_of(pages, cell), rank_of(pages, cell), lane_of(cell))
  claim if can_change(pages, cell) { can_change(before, cell) }

  prove every input: Cell {
    if comes_before(pages, input, cell) and can_change(pages, input) { can_change(before, input) }
  } by {
    pointing_revives_nothing(pages, before, moves, input)
  }
}

pub proof fn loops_agree(pages: [Page], leaky: [Page], moves: [Move]) {
  require is_same_pointing(pages, leaky, moves)
  claim would_loop(pages, moves) == would_loop(leaky, moves)

  prove every cell: Cell {
    every steps: Steps {
      would_reach(pages, moves, cell, cell, steps.count)
        == would_reach(leaky, moves, cell, cell, steps.count)
    }
  } by {
    paths_agree(pages, leaky, moves, cell, cell, steps.count)
  }
}

// A collection adds no path, and keeps any that goes from a cell in use to one that can change. A
// path can only go against the heap's order through an unlocked switch, which is both of those.
spec fn keeps_path(
  pages: [Page],
  leaky: [Page],
  moves: [Move],
  cell: Cell,
  base: Cell,
  steps: Int,
) -> Bool {
  is_kept = would_reach(pages, moves, cell, base, steps)
  if not would_reach(leaky, moves, cell, base, steps) { return not is_kept }
  if not can_change(leaky, base) {
    return is_active(leaky, cell) and (settles_before(leaky, base, cell) or can_change(leaky, cell))
  }

  can_change(leaky, cell)
    and (comes_before(leaky, base, cell) or is_in_use(pages, base))
    and (not is_in_use(pages, cell) or (is_kept and is_in_use(pages, base)))
}

proof fn paths_agree(
  pages: [Page],
  leaky: [Page],
  moves: [Move],
  cell: Cell,
  base: Cell,
  steps: Int,
) {
  require is_same_pointing(pages, leaky, moves)
  decreases max(steps, 0)
  claim keeps_path(pages, leaky, moves, cell, base, steps)

  if steps > 0 {
    prove every input: Cell { keeps_path(pages, leaky, moves, input, base, steps - 1) } by {
      paths_agree(pages, leaky, moves, input, base, steps - 1)
    }

    prove every input: Cell {
      if would_read(pages, moves, cell, input) {
        would_read(leaky, moves, cell, input) and is_in_use(pages, input)
      }
    }

    prove every input: Cell {
      if would_read(leaky, moves, cell, input) {
        if can_change(leaky, cell) and is_in_use(pages, cell) {
          would_read(pages, moves, cell, input)
        } else {
          settles_before(leaky, input, cell)
            and (can_change(leaky, cell) or not can_change(leaky, input))
        }
      }
    }
  }
}
