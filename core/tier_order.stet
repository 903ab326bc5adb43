// Keeps each switched cell in a tier above those of its inputs.
part of heap

// A formula with more inputs than this is wide. Most of them may have nothing to do with the
// switches that were pointed, so it isn't always worth reading their tiers.
const max_narrow_inputs = 64

// Reading this many tiers takes about as long as the search for a loop took to visit one cell.
const budget_per_cell = 64

// Puts each cell of a plan above its inputs, and returns the number of tiers that it read.
fn work_out_tiers(edit pages: [Page], plan: [Cell]) -> Int {
  proved require can_be_ordered(pages, plan)
  claim differs_only_in_tiers(pages, old pages) and is_in_order_but(old pages, pages, [])

  if plan.any(cell => arity_of(pages, cell) > max_narrow_inputs) {
    return work_out_tiers_on_budget(edit pages, plan)
  }

  var tiers_read = 0
  for position, cell in reverse plan {
    invariant differs_only_in_tiers(pages, old pages)
    invariant is_in_order_but(old pages, pages, plan[..position])

    tiers_read += put_above_inputs(edit pages, cell)
  }

  tiers_read
}

// The same, for a plan with a wide formula, whose inputs are only read if the plan is large enough
// to pay for that. Otherwise its tier isn't lowered. In case it has to rise, each cell raises its
// readers.
fn work_out_tiers_on_budget(edit pages: [Page], plan: [Cell]) -> Int {
  proved require can_be_ordered(pages, plan)
  claim differs_only_in_tiers(pages, old pages) and is_in_order_but(old pages, pages, [])

  var tiers_read = 0, budget = budget_per_cell * plan.size
  for position, cell in reverse plan {
    invariant differs_only_in_tiers(pages, old pages)
    invariant is_in_order_but(old pages, pages, plan[..position])

    arity = arity_of(pages, cell)
    if arity <= max_narrow_inputs or arity <= budget {
      tiers_read += put_above_inputs(edit pages, cell)
      budget -= arity
    }

    readers = pages[page_of(cell)].readers(lane_of(cell))
    raise_above(edit pages, readers, tier_in(pages, cell))
    tiers_read += readers.size
  }

  tiers_read
}

// Returns the number of tiers that it read.
inline fn put_above_inputs(edit pages: [Page], cell: Cell) -> Int {
  inputs = pages[page_of(cell)].formulas.inputs(lane_of(cell))
  pages[page_of(cell)].tiers.set(lane_of(cell), highest_tier(pages, inputs) + 1)
  inputs.size
}

inline fn arity_of(pages: [Page], cell: Cell) -> Int {
  pages[page_of(cell)].formulas.arity(lane_of(cell))
}

fn raise_above(edit pages: [Page], cells: [Cell], tier: Tier) {
  claim has_raised(pages, old pages, cells, tier)

  for position, cell in cells {
    invariant has_raised(pages, old pages, cells[..position], tier)

    if tier_in(pages, cell) <= tier { pages[page_of(cell)].tiers.set(lane_of(cell), tier + 1) }
  }
}

// The switched cells, with inputs before the formulas that depend on them.
internal fn SignalHeap.switched_in_order(self) -> List<Cell> {
  proved require @is_sound()
  claim wiring.is_in_tier_order(@pages, result)

  var switched = List<Cell>()
  for position, page in @used_pages {
    invariant every cell: Cell {
      switched.has(cell)
        == (tier_of(@pages, cell) > 0 and @used_pages[..position].has(page_of(cell)))
    }

    push_cells(edit switched, Group { page, lanes: @pages[page].tiers.switched })
  }

  switched.sort_by_int(cell => tier_in(@pages, cell))
  switched
}

pub inline fn tier_in(pages: [Page], cell: Cell) -> Tier {
  pages[page_of(cell)].tiers.get(lane_of(cell))
}

inline fn highest_tier(pages: [Page], inputs: [Cell]) -> Tier {
  claim every input in inputs { tier_of(pages, input) <= result }

  var highest: Tier = 0
  for input in inputs { highest = max(highest, tier_in(pages, input)) }
  highest
}

// Whether only the plan's cells are out of order, and it lists each of them after all its readers.
spec fn can_be_ordered(pages: [Page], plan: [Cell]) -> Bool {
  wiring.subscriptions_match_inputs(pages)
    and is_in_order_but(pages, pages, plan)
    and (every cell in plan { is_active(pages, cell) })
    and every at in 0..plan.size {
      every reader: Cell {
        if reads(pages, reader, plan[at]) { plan[..at].has(reader) }
      }
    }
}

spec fn differs_only_in_tiers(pages: [Page], before: [Page]) -> Bool {
  pages.size == before.size and every number, page in pages {
    identical(page, Page { ..before[number], tiers: page.tiers })
  }
}

spec fn has_raised(pages: [Page], before: [Page], cells: [Cell], tier: Int) -> Bool {
  differs_only_in_tiers(pages, before) and every cell: Cell {
    tier_of(pages, cell)
      == if cells.has(cell) { max(tier_of(before, cell), tier + 1) } else { tier_of(before, cell) }
  }
}

// Whether each formula that isn't `waiting` comes after its active inputs, by the tiers in
// `ordered`. A wide one that is waiting already comes after those that aren't.
spec fn is_in_order_but(pages: [Page], ordered: [Page], waiting: [Cell]) -> Bool {
  every formula: Cell {
    every input: Cell {
      if reads(pages, formula, input) and is_active(pages, input) {
        comes_before(ordered, input, formula)
          or (waiting.has(formula) and (waiting.has(input) or not is_wide(pages, formula)))
      }
    }
  }
}

spec fn is_wide(pages: [Page], cell: Cell) -> Bool {
  inputs_of(pages, cell).size > max_narrow_inputs
}
