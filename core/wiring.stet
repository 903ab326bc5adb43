// The words that claims use for the graph that the heap's pages hold. None of this is ever run.
import ./cells { Cell, PageNumber, has_lane, lane_of, max_pages, page_of }
import ./heap { Page }
import ./pools { deep_level }
import ./rules { Rule, is_same_rule }

pub spec fn is_in_use(pages: [Page], cell: Cell) -> Bool {
  page_of(cell) < pages.size and has_lane(pages[page_of(cell)].in_use, lane_of(cell))
}

pub spec fn is_active(pages: [Page], cell: Cell) -> Bool {
  page_of(cell) < pages.size and has_lane(pages[page_of(cell)].active, lane_of(cell))
}

pub spec fn is_constant(pages: [Page], cell: Cell) -> Bool {
  page_of(cell) < pages.size and has_lane(pages[page_of(cell)].constants, lane_of(cell))
}

pub spec fn is_held(pages: [Page], cell: Cell) -> Bool {
  page_of(cell) < pages.size and has_lane(pages[page_of(cell)].held(), lane_of(cell))
}

// Whether the program still has the handle that a signal was made with.
pub spec fn has_original_hold(pages: [Page], cell: Cell) -> Bool {
  page_of(cell) < pages.size and has_lane(pages[page_of(cell)].holds.in_use, lane_of(cell))
}

pub spec fn is_shown(pages: [Page], cell: Cell) -> Bool {
  page_of(cell) < pages.size and has_lane(pages[page_of(cell)].shown, lane_of(cell))
}

// A source that hasn't ended.
pub spec fn can_fire(pages: [Page], cell: Cell) -> Bool {
  is_active(pages, cell) and pages[page_of(cell)].formulas is :absent
}

// A switch that can still be pointed.
pub spec fn is_unlocked(pages: [Page], cell: Cell) -> Bool {
  page_of(cell) < pages.size and has_lane(pages[page_of(cell)].unlocked, lane_of(cell))
}

// A cell at which an update can start.
pub spec fn is_origin(pages: [Page], cell: Cell) -> Bool {
  can_fire(pages, cell) or (is_active(pages, cell) and is_unlocked(pages, cell))
}

// A frozen formula has no inputs and no rule.
pub spec fn inputs_of(pages: [Page], cell: Cell) -> [Cell] {
  if is_active(pages, cell) { pages[page_of(cell)].formulas.inputs_in(lane_of(cell)) } else { [] }
}

pub spec fn rule_of(pages: [Page], cell: Cell) -> Rule? {
  if is_active(pages, cell) { pages[page_of(cell)].formulas.rule_in(lane_of(cell)) } else { none }
}

pub spec fn is_formula(pages: [Page], cell: Cell, rule: Rule, inputs: [Cell]) -> Bool {
  is_active(pages, cell)
    and inputs_of(pages, cell) == inputs
    and is_same_rule(rule_of(pages, cell), rule)
}

// Whether a cell is a switch that follows the input, or a second display of it.
pub spec fn repeats(pages: [Page], cell: Cell, input: Cell) -> Bool {
  rule_of(pages, cell) is some(:repeat) and inputs_of(pages, cell) == [input]
}

pub spec fn reads(pages: [Page], formula: Cell, input: Cell) -> Bool {
  is_active(pages, formula)
    and pages[page_of(formula)].formulas.inputs_in(lane_of(formula)).has(input)
}

// Whether the formula is among the input's subscribers.
pub spec fn has_subscriber(pages: [Page], input: Cell, formula: Cell) -> Bool {
  page_of(input) < pages.size and pages[page_of(input)].subscribers.feeds(lane_of(input), formula)
}

// Whether it's among either the input's subscribers or its followers.
pub spec fn feeds(pages: [Page], input: Cell, formula: Cell) -> Bool {
  page_of(input) < pages.size and pages[page_of(input)].feeds(lane_of(input), formula)
}

pub spec fn rank_of(pages: [Page], cell: Cell) -> Int {
  if page_of(cell) < pages.size { pages[page_of(cell)].rank } else { 0 }
}

pub spec fn tier_of(pages: [Page], cell: Cell) -> Int {
  claim result >= 0

  if page_of(cell) < pages.size { pages[page_of(cell)].tiers.get(lane_of(cell)) } else { 0 }
}

// The heap's order, which is by tier, and then by rank among the cells that aren't switched.
pub spec fn comes_before(pages: [Page], a: Cell, b: Cell) -> Bool {
  tier_of(pages, a) < tier_of(pages, b) or (tier_of(pages, a) == 0 and ranks_before(pages, a, b))
}

// Whether an input has its final value by a formula's turn. One that isn't active always does.
pub spec fn settles_before(pages: [Page], input: Cell, formula: Cell) -> Bool {
  not is_active(pages, input) or comes_before(pages, input, formula)
}

// The order by rank, and then by lane within a deep page.
pub spec fn ranks_before(pages: [Page], a: Cell, b: Cell) -> Bool {
  rank_of(pages, a) < rank_of(pages, b)
    or (page_of(a) == page_of(b) and rank_of(pages, a) >= deep_level and lane_of(a) < lane_of(b))
}

// Whether a source that hasn't ended, or a switch that isn't locked, can reach a cell. Active
// inputs always do come first, so testing that only shows that the recursion ends.
pub spec fn can_change(pages: [Page], cell: Cell) -> Bool {
  decreases (tier_of(pages, cell), rank_of(pages, cell), lane_of(cell))
  claim if result { is_active(pages, cell) }

  is_origin(pages, cell) or any input: Cell {
    reads(pages, cell, input) and comes_before(pages, input, cell) and can_change(pages, input)
  }
}

// Whether a list has each page that's in use, in order of rank.
pub spec fn is_in_order(pages: [Page], order: [PageNumber]) -> Bool {
  has_no_repeats(order)
    and (every number in order { number < pages.size })
    and (every cell: Cell {
      if is_in_use(pages, cell) { order.has(page_of(cell)) }
    })
    and every j in 0..order.size {
      every i in 0..j { pages[order[i]].rank <= pages[order[j]].rank }
    }
}

// Whether a list has each switched cell that's in use, in order of tier.
pub spec fn is_in_tier_order(pages: [Page], cells: [Cell]) -> Bool {
  (every cell in cells { tier_of(pages, cell) > 0 })
    and (every cell: Cell {
      if is_in_use(pages, cell) and tier_of(pages, cell) > 0 { cells.has(cell) }
    })
    and every j in 0..cells.size {
      every i in 0..j { tier_of(pages, cells[i]) <= tier_of(pages, cells[j]) }
    }
}

pub spec fn has_no_repeats(numbers: [PageNumber]) -> Bool {
  every j in 0..numbers.size {
    every i in 0..j { numbers[i] != numbers[j] }
  }
}

// What updates and traces rely on.
pub spec fn is_wired(pages: [Page]) -> Bool {
  pages.size <= max_pages
    and flags_agree(pages)
    and active_inputs_come_first(pages)
    and subscriptions_match_inputs(pages)
    and switches_can_move(pages)
}

pub spec fn flags_agree(pages: [Page]) -> Bool {
  every cell: Cell {
    if is_active(pages, cell)
        or is_held(pages, cell)
        or is_shown(pages, cell)
        or is_constant(pages, cell) {
      is_in_use(pages, cell) and not (is_active(pages, cell) and is_constant(pages, cell))
    }
  }
}

// Every input is still in the heap, too. One that isn't active never changes, and can be anywhere.
pub spec fn active_inputs_come_first(pages: [Page]) -> Bool {
  every formula: Cell {
    every input: Cell {
      if reads(pages, formula, input) {
        is_in_use(pages, input) and settles_before(pages, input, formula)
      }
    }
  }
}

// A formula needn't subscribe to an input that can't change.
pub spec fn subscriptions_match_inputs(pages: [Page]) -> Bool {
  every formula: Cell {
    every input: Cell {
      if feeds(pages, input, formula) {
        reads(pages, formula, input)
      } else {
        not (reads(pages, formula, input) and is_active(pages, input))
      }
    }
  }
}

pub spec fn switches_can_move(pages: [Page]) -> Bool {
  every switch: Cell {
    if is_unlocked(pages, switch) { has_original_hold(pages, switch) and can_move(pages, switch) }
  }
}

// Whether a cell repeats its input, and has no subscription that it couldn't leave.
pub spec fn can_move(pages: [Page], cell: Cell) -> Bool {
  rule_of(pages, cell) is some(:repeat)
    and pages[page_of(cell)].formulas.shape().fits(:repeat, 1)
    and every input: Cell { not has_subscriber(pages, input, cell) }
}

// Whether a cell would respond to any call in the same way in both heaps.
pub spec fn behaves_alike(a: [Page], b: [Page], cell: Cell) -> Bool {
  is_wired_alike(a, b, cell) and is_unlocked(a, cell) == is_unlocked(b, cell)
}

// The same, except that it may be locked in just one of them.
pub spec fn is_wired_alike(a: [Page], b: [Page], cell: Cell) -> Bool {
  is_active(a, cell) == is_active(b, cell)
    and can_fire(a, cell) == can_fire(b, cell)
    and inputs_of(a, cell) == inputs_of(b, cell)
    and identical(rule_of(a, cell), rule_of(b, cell))
}

pub spec fn has_same_graph(a: [Page], b: [Page]) -> Bool {
  every cell: Cell {
    behaves_alike(a, b, cell)
      and is_in_use(a, cell) == is_in_use(b, cell)
      and is_constant(a, cell) == is_constant(b, cell)
      and is_held(a, cell) == is_held(b, cell)
      and is_shown(a, cell) == is_shown(b, cell)
  }
}

// Whether each cell that could change, and is still in use, is wired as it was and no more locked.
pub spec fn keeps_changeable(pages: [Page], before: [Page]) -> Bool {
  is_wired(pages) and is_wired(before) and every cell: Cell {
    if can_change(before, cell) and is_in_use(pages, cell) {
      is_wired_alike(pages, before, cell)
        and (is_unlocked(pages, cell) or not is_unlocked(before, cell))
    }
  }
}

pub proof fn nothing_is_cut_off(pages: [Page], before: [Page]) {
  require keeps_changeable(pages, before)
  claim every cell: Cell {
    if can_change(before, cell) and is_in_use(pages, cell) { can_change(pages, cell) }
  } by {
    can_still_change(pages, before, cell)
  }
}

proof fn can_still_change(pages: [Page], before: [Page], cell: Cell) {
  require keeps_changeable(pages, before), can_change(before, cell), is_in_use(pages, cell)
  decreases (tier_of(pages, cell), rank_of(pages, cell), lane_of(cell))
  claim can_change(pages, cell)

  prove every input: Cell {
    if reads(pages, cell, input) and can_change(before, input) { can_change(pages, input) }
  } by {
    can_still_change(pages, before, input)
  }
}
