// Why a heap that has been collected stays in step with a leaky copy of it, which never is.
import ./cells { Cell, has_changed, lane_of, value_at, values_at }
import ./collector { is_safely_collected }
import ./display_table { DisplayNumber }
import ./heap { Page, SignalHeap }
import ./updates { has_changed_input, is_update }
import ./wiring { can_change, can_fire, comes_before, inputs_of, rank_of, reads, tier_of }
import ./wiring { is_active, is_in_use, is_unlocked, is_wired, nothing_is_cut_off }

// Whether two lists have the same value for each cell that's in use.
pub spec fn agree_on(pages: [Page], values: [Int], others: [Int]) -> Bool {
  every cell: Cell {
    if is_in_use(pages, cell) { value_at(values, cell) == value_at(others, cell) }
  }
}

pub proof fn collections_add_up(twice: [Page], once: [Page], leaky: [Page]) {
  require is_wired(once), is_wired(leaky)
  require is_safely_collected(twice, once), is_safely_collected(once, leaky)
  claim is_safely_collected(twice, leaky)

  nothing_is_cut_off(once, leaky)
}

pub proof fn stoppings_agree(
  heap: SignalHeap,
  leaky: SignalHeap,
  before: SignalHeap,
  leaky_before: SignalHeap,
  cell: Cell,
) {
  require is_wired(before.pages), is_wired(leaky_before.pages)
  require is_safely_collected(before.pages, leaky_before.pages)
  require (heap.has_ended(before, cell) and leaky.has_ended(leaky_before, cell))
    or (heap.has_locked(before, cell) and leaky.has_locked(leaky_before, cell))
    or (heap.has_ended_or_locked(before, cell) and leaky.has_ended_or_locked(leaky_before, cell))
  claim is_safely_collected(heap.pages, leaky.pages)

  nothing_is_cut_off(leaky_before.pages, leaky.pages)
}

pub proof fn closings_agree(
  heap: SignalHeap,
  leaky: SignalHeap,
  before: SignalHeap,
  leaky_before: SignalHeap,
  display: DisplayNumber,
) {
  require is_wired(leaky_before.pages), is_safely_collected(before.pages, leaky_before.pages)
  require heap.lacks_only(before, display), leaky.lacks_only(leaky_before, display)
  claim is_safely_collected(heap.pages, leaky.pages)

  nothing_is_cut_off(leaky_before.pages, leaky.pages)
}

// Whether the same update gave these values in a collected heap, and those in a leaky one.
pub spec fn is_same_update(
  heap: SignalHeap,
  leaky: SignalHeap,
  pointed: [Cell],
  values: [Int],
  leaky_values: [Int],
) -> Bool {
  is_wired(heap.pages)
    and is_wired(leaky.pages)
    and is_safely_collected(heap.pages, leaky.pages)
    and agree_on(heap.pages, heap.values, leaky.values)
    and (every switch in pointed { is_unlocked(leaky.pages, switch) })
    and is_update(heap.pages, pointed, values, heap.values)
    and is_update(leaky.pages, pointed, leaky_values, leaky.values)
    and every cell: Cell {
      if can_fire(heap.pages, cell) { value_at(values, cell) == value_at(leaky_values, cell) }
    }
}

pub proof fn updates_agree(
  heap: SignalHeap,
  leaky: SignalHeap,
  pointed: [Cell],
  values: [Int],
  leaky_values: [Int],
) {
  require is_same_update(heap, leaky, pointed, values, leaky_values)
  claim agree_on(heap.pages, values, leaky_values)

  prove every cell: Cell {
    if is_in_use(heap.pages, cell) { value_at(values, cell) == value_at(leaky_values, cell) }
  } by {
    updates_agree_at(heap, leaky, pointed, values, leaky_values, cell)
  }
}

proof fn updates_agree_at(
  heap: SignalHeap,
  leaky: SignalHeap,
  pointed: [Cell],
  values: [Int],
  leaky_values: [Int],
  cell: Cell,
) {
  require is_same_update(heap, leaky, pointed, values, leaky_values), is_in_use(heap.pages, cell)
  decreases (tier_of(heap.pages, cell), rank_of(heap.pages, cell), lane_of(cell))
  claim value_at(values, cell) == value_at(leaky_values, cell)

  if is_active(heap.pages, cell) {
    prove every input: Cell {
      if reads(heap.pages, cell, input) { value_at(values, input) == value_at(leaky_values, input) }
    } by {
      updates_agree_at(heap, leaky, pointed, values, leaky_values, input)
    }

    prove every input: Cell {
      reads(heap.pages, cell, input) == reads(leaky.pages, cell, input)
    }

    prove has_changed_input(heap.pages, values, heap.values, cell)
      == has_changed_input(leaky.pages, leaky_values, leaky.values, cell)
    prove values_at(values, inputs_of(heap.pages, cell))
      == values_at(leaky_values, inputs_of(leaky.pages, cell))
  } else {
    finished_cells_never_change(leaky.pages, pointed, leaky_values, leaky.values, cell)
  }
}

// This is why freezing does no harm.
proof fn finished_cells_never_change(
  pages: [Page],
  pointed: [Cell],
  values: [Int],
  before: [Int],
  cell: Cell,
) {
  require is_wired(pages), is_update(pages, pointed, values, before), not can_change(pages, cell)
  require every switch in pointed { is_unlocked(pages, switch) }
  decreases (tier_of(pages, cell), rank_of(pages, cell), lane_of(cell))
  claim not has_changed(values, before, cell)

  prove every input: Cell {
    if reads(pages, cell, input) { not has_changed(values, before, input) }
  } by {
    finished_cells_never_change(pages, pointed, values, before, input)
  }
}
