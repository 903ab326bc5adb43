// What pointing some switches has to do, and what's true partway through.
part of heap

// Whether the switches have their new inputs, and `pointed` has those that had other ones before.
pub spec fn SignalHeap.has_pointed(
  self,
  before: SignalHeap,
  moves: [Move],
  pointed: [Cell],
) -> Bool {
  @is_sound()
    and @keeps_handles(before)
    and @keeps_displays(before)
    and @values == before.values
    and is_rewired(@pages, before.pages, moves)
    and lists_moved(before.pages, moves, pointed)
}

spec fn lists_moved(pages: [Page], moves: [Move], cells: [Cell]) -> Bool {
  every cell: Cell {
    cells.has(cell)
      == (target_of(moves, cell) is some(target) and inputs_of(pages, cell) != [target])
  }
}

// The heap's order may be broken until the tiers have been worked out.
spec fn is_being_rewired(pages: [Page], before: [Page]) -> Bool {
  differs_only_in_inputs(pages, before)
    and wiring.subscriptions_match_inputs(pages)
    and every cell: Cell {
      identical(wiring.rule_of(pages, cell), wiring.rule_of(before, cell))
    }
}

spec fn has_redirected(pages: [Page], before: [Page], moves: [Move]) -> Bool {
  is_being_rewired(pages, before) and is_rewired(pages, before, moves)
}

spec fn has_followed(pages: [Page], before: [Page], switch: Cell, target: Cell) -> Bool {
  differs_only_in_inputs(pages, before)
    and page_of(switch) < pages.size
    and pages[page_of(switch)].formulas.inputs_in(lane_of(switch)) == [target]
    and pages[page_of(switch)].formulas.rule_in(lane_of(switch)) is some(:repeat)
    and (every other: Cell { other == switch or behaves_alike(pages, before, other) })
    and every formula: Cell {
      every input: Cell {
        feeds(pages, input, formula)
          == (feeds(before, input, formula)
            or (formula == switch and input == target and is_active(before, input)))
      }
    }
}

spec fn differs_only_in_inputs(pages: [Page], before: [Page]) -> Bool {
  pages.size == before.size and every number, page in pages {
    identical(page, Page { ..before[number], formulas: page.formulas, followers: page.followers })
      and identical(page.formulas.shape(), before[number].formulas.shape())
  }
}

spec fn differs_only_in_tiers(pages: [Page], before: [Page]) -> Bool {
  pages.size == before.size and every number, page in pages {
    identical(page, Page { ..before[number], tiers: page.tiers })
  }
}

spec fn has_raised(pages: [Page], before: [Page], cells: [Cell], tier: Int) -> Bool {
  differs_only_in_tiers(pages, before) and every cell: Cell {
    tier_of(pages, cell)
      == if cells.has(cell) { max(tier_of(before, cell), tier + 1) } else { tier_of(before, cell) }
  }
}

// Whether each formula that isn't `waiting` comes after its active inputs, by the tiers in
// `ordered`. A wide one that is waiting already comes after those that aren't.
spec fn is_in_order_but(pages: [Page], ordered: [Page], waiting: [Cell]) -> Bool {
  every formula: Cell {
    every input: Cell {
      if reads(pages, formula, input) and is_active(pages, input) {
        comes_before(ordered, input, formula)
          or (waiting.has(formula) and (waiting.has(input) or not is_wide(pages, formula)))
      }
    }
  }
}

spec fn is_wide(pages: [Page], cell: Cell) -> Bool {
  inputs_of(pages, cell).size > max_narrow_inputs
}

proof fn pointing_keeps_the_wiring(
  pages: [Page],
  redirected: [Page],
  before: [Page],
  moves: [Move],
) {
  require is_wired(before), are_allowed(before, moves), has_redirected(redirected, before, moves)
  require differs_only_in_tiers(pages, redirected), is_in_order_but(redirected, pages, [])
  claim is_wired(pages) and is_rewired(pages, before, moves)

  prove every formula: Cell {
    every input: Cell {
      reads(pages, formula, input) == reads(redirected, formula, input)
        and feeds(pages, input, formula) == feeds(redirected, input, formula)
        and has_subscriber(pages, input, formula) == has_subscriber(before, input, formula)
    }
  }

  prove is_rewired(pages, before, moves)
}
