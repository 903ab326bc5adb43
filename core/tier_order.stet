// Keeps each switched cell in a tier above those of its inputs.
part of heap

// Reading this many inputs' tiers takes about as long as the search takes to visit their formula.
const max_narrow_inputs = 64

// Returns the number of inputs and readers that it looked at.
//
// Most of a wide formula's inputs may have nothing to do with the switches that were pointed, so
// they're only read if the plan is large enough to pay for that. Otherwise its tier isn't lowered,
// and those of its inputs that are in the plan raise it as they need to.
fn work_out_tiers(edit pages: [Page], plan: [Cell]) -> Int {
  proved require wiring.subscriptions_match_inputs(pages), is_in_order_but(pages, pages, plan)
  proved require every cell in plan { is_active(pages, cell) }
  proved require every at in 0..plan.size {
    every reader: Cell {
      if reads(pages, reader, plan[at]) { plan[..at].has(reader) }
    }
  }

  claim differs_only_in_tiers(pages, old pages) and is_in_order_but(old pages, pages, [])

  has_wide_formula = plan.any(cell => arity_of(pages, cell) > max_narrow_inputs)
  var work = 0, allowance = max_narrow_inputs * plan.size
  for position, cell in reverse plan {
    invariant differs_only_in_tiers(pages, old pages)
    invariant is_in_order_but(old pages, pages, plan[..position])

    arity = arity_of(pages, cell)
    if arity <= max(allowance, max_narrow_inputs) {
      inputs = pages[page_of(cell)].formulas.inputs(lane_of(cell))
      pages[page_of(cell)].tiers.set(lane_of(cell), highest_tier(pages, inputs) + 1)
      work += arity
      allowance -= arity
    }

    if has_wide_formula {
      readers = pages[page_of(cell)].readers(lane_of(cell))
      raise_above(edit pages, readers, tier_in(pages, cell))
      work += readers.size
    }
  }

  work
}

inline fn arity_of(pages: [Page], cell: Cell) -> Int {
  pages[page_of(cell)].formulas.arity(lane_of(cell))
}

fn raise_above(edit pages: [Page], cells: [Cell], tier: Tier) {
  claim has_raised(pages, old pages, cells, tier)

  for position, cell in cells {
    invariant has_raised(pages, old pages, cells[..position], tier)

    if tier_in(pages, cell) <= tier { pages[page_of(cell)].tiers.set(lane_of(cell), tier + 1) }
  }
}

// The switched cells, with inputs before the formulas that depend on them.
internal fn SignalHeap.switched_in_order(self) -> List<Cell> {
  proved require @is_sound()
  claim wiring.is_in_tier_order(@pages, result)

  var switched = List<Cell>()
  for position, page in @used_pages {
    invariant every cell: Cell {
      switched.has(cell)
        == (tier_of(@pages, cell) > 0 and @used_pages[..position].has(page_of(cell)))
    }

    push_cells(edit switched, Group { page, lanes: @pages[page].tiers.switched })
  }

  switched.sort_by_int(cell => tier_in(@pages, cell))
  switched
}

pub inline fn tier_in(pages: [Page], cell: Cell) -> Tier {
  pages[page_of(cell)].tiers.get(lane_of(cell))
}

inline fn highest_tier(pages: [Page], inputs: [Cell]) -> Tier {
  claim every input in inputs { tier_of(pages, input) <= result }

  var highest: Tier = 0
  for input in inputs { highest = max(highest, tier_in(pages, input)) }
  highest
}

spec fn differs_only_in_tiers(pages: [Page], before: [Page]) -> Bool {
  pages.size == before.size and every number, page in pages {
    identical(page, Page { ..before[number], tiers: page.tiers })
  }
}

spec fn has_raised(pages: [Page], before: [Page], cells: [Cell], tier: Int) -> Bool {
  differs_only_in_tiers(pages, before) and every cell: Cell {
    tier_of(pages, cell)
      == if cells.has(cell) { max(tier_of(before, cell), tier + 1) } else { tier_of(before, cell) }
  }
}

// Whether each formula that isn't `waiting` comes after its active inputs, by the tiers in
// `ordered`. A wide one that is waiting already comes after those that aren't.
spec fn is_in_order_but(pages: [Page], ordered: [Page], waiting: [Cell]) -> Bool {
  every formula: Cell {
    every input: Cell {
      if reads(pages, formula, input) and is_active(pages, input) {
        comes_before(ordered, input, formula)
          or (waiting.has(formula) and (waiting.has(input) or not is_wide(pages, formula)))
      }
    }
  }
}

spec fn is_wide(pages: [Page], cell: Cell) -> Bool {
  inputs_of(pages, cell).size > max_narrow_inputs
}
