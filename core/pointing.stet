// Gives switches other inputs, once loop_search.stet has found that they'd make no loop.
part of heap

// The switches that had been following something else, and the number of tiers that were read.
pub data Pointed { switches: List<Cell>, tiers_read: Int }

// Gives the switches their targets. `plan` is what `loop_search.plan` returned.
internal fn SignalHeap.point(edit self, targets: Targets, plan: [Cell]) -> Pointed {
  proved require @is_sound(), are_allowed(@pages, targets.moves)
  proved require loop_search.is_plan(@pages, targets.moves, plan)
  claim @has_pointed(old self, targets.moves, result.switches)

  for switch, _ in targets.by_switch { @note_less_use(followed_by(@pages, switch)) }
  switches = redirect_all(edit @pages, targets)
  spec redirected = @pages
  tiers_read = work_out_tiers(edit @pages, plan)
  proof pointing_keeps_the_wiring(@pages, redirected, old @pages, targets.moves)
  Pointed { switches, tiers_read }
}

fn redirect_all(edit pages: [Page], targets: Targets) -> List<Cell> {
  proved require is_wired(pages), are_allowed(pages, targets.moves)
  claim has_redirected(pages, old pages, targets.moves)
  claim lists_moved(old pages, targets.moves, result)

  var moved = List<Cell>()
  for switch, target in targets.by_switch {
    invariant is_being_rewired(pages, old pages)
    invariant every cell: Cell {
      if targets.by_switch.get(cell) is some(its) and not _rest.has(cell) {
        inputs_of(pages, cell) == [its] and moved.has(cell) == (inputs_of(old pages, cell) != [its])
      } else {
        inputs_of(pages, cell) == inputs_of(old pages, cell) and not moved.has(cell)
      }
    }

    prove is_unlocked(old pages, switch) and can_move(old pages, switch)
    if redirect(edit pages, switch, target) { moved.push(switch) }
  }

  moved
}

// Returns false if the switch was already following the target.
fn redirect(edit pages: [Page], switch: Cell, target: Cell) -> Bool {
  proved require wiring.subscriptions_match_inputs(pages), can_move(pages, switch)
  claim is_being_rewired(pages, old pages) and inputs_of(pages, switch) == [target]
  claim every other: Cell {
    other == switch or inputs_of(pages, other) == inputs_of(old pages, other)
  }

  claim result == (inputs_of(old pages, switch) != [target])

  previous = followed_by(pages, switch)
  if previous == target { return false }
  pages[page_of(previous)].followers.remove(lane_of(previous), switch)
  follow(edit pages, switch, target)
  prove every formula: Cell {
    every input: Cell {
      reads(pages, formula, input)
        == if formula == switch { input == target } else { reads(old pages, formula, input) }
    }
  }

  true
}

// Makes the target the input of a switch that has left its last one's followers.
fn follow(edit pages: [Page], switch: Cell, target: Cell) {
  proved require page_of(switch) < pages.size
  proved require pages[page_of(switch)].formulas.shape().fits(:repeat, 1)
  claim has_followed(pages, old pages, switch, target)

  edit own = pages[page_of(switch)]
  own.formulas.add(lane_of(switch), :repeat, [target], own.active & ~only(lane_of(switch)))
  join_followers(edit pages, switch, target)
}

// Whether the switches have their new inputs, and `pointed` has those that had other ones before.
pub spec fn SignalHeap.has_pointed(
  self,
  before: SignalHeap,
  moves: [Move],
  pointed: [Cell],
) -> Bool {
  @is_sound()
    and @keeps_handles(before)
    and @keeps_displays(before)
    and @values == before.values
    and is_rewired(@pages, before.pages, moves)
    and lists_moved(before.pages, moves, pointed)
}

spec fn lists_moved(pages: [Page], moves: [Move], cells: [Cell]) -> Bool {
  every cell: Cell {
    cells.has(cell)
      == (target_of(moves, cell) is some(target) and inputs_of(pages, cell) != [target])
  }
}

// The heap's order may be broken until the tiers have been worked out.
spec fn is_being_rewired(pages: [Page], before: [Page]) -> Bool {
  differs_only_in_inputs(pages, before)
    and wiring.subscriptions_match_inputs(pages)
    and every cell: Cell {
      identical(wiring.rule_of(pages, cell), wiring.rule_of(before, cell))
    }
}

spec fn has_redirected(pages: [Page], before: [Page], moves: [Move]) -> Bool {
  is_being_rewired(pages, before) and is_rewired(pages, before, moves)
}

spec fn has_followed(pages: [Page], before: [Page], switch: Cell, target: Cell) -> Bool {
  differs_only_in_inputs(pages, before)
    and page_of(switch) < pages.size
    and pages[page_of(switch)].formulas.inputs_in(lane_of(switch)) == [target]
    and pages[page_of(switch)].formulas.rule_in(lane_of(switch)) is some(:repeat)
    and (every other: Cell { other == switch or behaves_alike(pages, before, other) })
    and every formula: Cell {
      every input: Cell {
        feeds(pages, input, formula)
          == (feeds(before, input, formula)
            or (formula == switch and input == target and is_active(before, input)))
      }
    }
}

spec fn differs_only_in_inputs(pages: [Page], before: [Page]) -> Bool {
  pages.size == before.size and every number, page in pages {
    identical(page, Page { ..before[number], formulas: page.formulas, followers: page.followers })
      and identical(page.formulas.shape(), before[number].formulas.shape())
  }
}

proof fn pointing_keeps_the_wiring(
  pages: [Page],
  redirected: [Page],
  before: [Page],
  moves: [Move],
) {
  require is_wired(before), are_allowed(before, moves), has_redirected(redirected, before, moves)
  require differs_only_in_tiers(pages, redirected), is_in_order_but(redirected, pages, [])
  claim is_wired(pages) and is_rewired(pages, before, moves)

  prove every formula: Cell {
    every input: Cell {
      reads(pages, formula, input) == reads(redirected, formula, input)
        and feeds(pages, input, formula) == feeds(redirected, input, formula)
        and has_subscriber(pages, input, formula) == has_subscriber(before, input, formula)
    }
  }

  prove is_rewired(pages, before, moves)
}
