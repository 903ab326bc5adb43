// What an update has to do, and what's true partway through one.
part of updates

// A formula steps once if any of its inputs has changed, and it sees the new values of them all.
// So does a switch that has been `pointed` elsewhere. Apart from the sources, nothing else changes.
pub spec fn is_update(pages: [Page], pointed: [Cell], values: [Int], before: [Int]) -> Bool {
  every cell: Cell { is_up_to_date(pages, pointed, values, before, cell) }
}

pub spec fn is_up_to_date(
  pages: [Page],
  pointed: [Cell],
  values: [Int],
  before: [Int],
  cell: Cell,
) -> Bool {
  if must_step(pages, pointed, values, before, cell) {
    gives(
      rule_of(pages, cell),
      value_at(before, cell),
      values_at(values, inputs_of(pages, cell)),
      value_at(values, cell),
    )
  } else {
    can_fire(pages, cell) or not has_changed(values, before, cell)
  }
}

pub spec fn must_step(
  pages: [Page],
  pointed: [Cell],
  values: [Int],
  before: [Int],
  cell: Cell,
) -> Bool {
  pointed.has(cell) or has_changed_input(pages, values, before, cell)
}

pub spec fn has_changed_input(pages: [Page], values: [Int], before: [Int], cell: Cell) -> Bool {
  any input: Cell {
    reads(pages, cell, input) and has_changed(values, before, input)
  }
}

// Whether just these cells have changed so far, and they're all sources that haven't ended.
pub spec fn has_set(pages: [Page], values: [Int], before: [Int], sources: [Cell]) -> Bool {
  (every cell: Cell { has_changed(values, before, cell) == sources.has(cell) })
    and every source in sources { can_fire(pages, source) }
}

// Each cell that repeats another has that one's value, if it did before or has just been pointed.
pub spec fn keeps_repeating(pages: [Page], pointed: [Cell], values: [Int], before: [Int]) -> Bool {
  every cell: Cell {
    every input: Cell {
      if repeats(pages, cell, input)
          and (pointed.has(cell) or value_at(before, cell) == value_at(before, input)) {
        value_at(values, cell) == value_at(values, input)
      }
    }
  }
}

pub proof fn an_update_keeps_repeating(
  pages: [Page],
  pointed: [Cell],
  values: [Int],
  before: [Int],
) {
  require is_update(pages, pointed, values, before)
  claim keeps_repeating(pages, pointed, values, before)
}

pub spec fn lists_changed_displays(
  pages: [Page],
  values: [Int],
  before: [Int],
  groups: [Group],
) -> Bool {
  every cell: Cell {
    covers(groups, cell) == (is_shown(pages, cell) and has_changed(values, before, cell))
  }
}

spec fn reads_from(pages: [Page], formula: Cell, group: Group) -> Bool {
  any input: Cell { group.has(input) and reads(pages, formula, input) }
}

// Each cell is either waiting or up to date, and none was recalculated too early.
spec fn is_under_way(
  pages: [Page],
  pointed: [Cell],
  values: [Int],
  before: [Int],
  agenda: Agenda,
) -> Bool {
  (every cell: Cell {
    if agenda.has(cell) {
      must_step(pages, pointed, values, before, cell) and not has_changed(values, before, cell)
    }
  })
    and (every cell: Cell {
      agenda.has(cell) or is_up_to_date(pages, pointed, values, before, cell)
    })
    and every done: Cell {
      every waiting: Cell {
        if must_step(pages, pointed, values, before, done)
            and not agenda.has(done)
            and agenda.has(waiting) {
          not comes_before(pages, waiting, done)
        }
      }
    }
}

// One turn of an update's loop takes `group` from the agenda, and changes the cells in `changed`.
proof fn a_turn_keeps_it_under_way(
  pages: [Page],
  pointed: [Cell],
  before: [Int],
  earlier_values: [Int],
  earlier_agenda: Agenda,
  group: Group,
  changed: Group,
  values: [Int],
  agenda: Agenda,
) {
  require active_inputs_come_first(pages),
    is_under_way(pages, pointed, earlier_values, before, earlier_agenda)
  require earlier_agenda.can_give(group, pages)
  require changed.page == group.page, group.has_changes(changed.lanes, values, earlier_values)
  require has_stepped(pages, values, earlier_values, group)
  require every cell: Cell {
    agenda.has(cell)
      == ((earlier_agenda.has(cell) and not group.has(cell)) or reads_from(pages, cell, changed))
  }

  claim is_under_way(pages, pointed, values, before, agenda)
  claim every cell: Cell {
    has_changed(values, before, cell)
      == (has_changed(earlier_values, before, cell) or changed.has(cell))
  }

  prove every cell: Cell {
    must_step(pages, pointed, values, before, cell)
      == (must_step(pages, pointed, earlier_values, before, cell)
        or reads_from(pages, cell, changed))
  }

  prove every cell: Cell {
    if reads_from(pages, cell, changed) {
      not group.has(cell)
        and (earlier_agenda.has(cell)
          or not must_step(pages, pointed, earlier_values, before, cell))
        and not can_fire(pages, cell)
    }
  }

  prove every cell: Cell {
    if not reads_from(pages, cell, changed) {
      values_at(values, inputs_of(pages, cell)) == values_at(earlier_values, inputs_of(pages, cell))
    }
  }

  prove every waiting: Cell {
    if agenda.has(waiting) {
      earlier_agenda.has(waiting) or any input: Cell {
        earlier_agenda.has(input) and comes_before(pages, input, waiting)
      }
    }
  }
}

spec fn has_stepped(pages: [Page], values: [Int], earlier: [Int], group: Group) -> Bool {
  every cell: Cell {
    if group.has(cell) {
      gives(
        rule_of(pages, cell),
        value_at(earlier, cell),
        values_at(earlier, inputs_of(pages, cell)),
        value_at(values, cell),
      )
    }
  }
}

// A change to a page is passed on just to the formulas that read it, and never to a lower rank
// unless they're switched.
proof fn subscribers_are_readers(pages: [Page], changed: Group) {
  require is_wired(pages), changed.page < pages.size
  require every cell: Cell {
    if changed.has(cell) { is_active(pages, cell) }
  }

  claim every formula: Cell {
    reads_from(pages, formula, changed) == pages[changed.page].any_feeds(changed.lanes, formula)
  }

  claim feeds_upward(pages, changed)

  prove every lane: Lane {
    every formula: Cell {
      if pages[changed.page].feeds(lane, formula) {
        reads(pages, formula, cell_at(changed.page, lane))
          and tier_of(pages, cell_at(changed.page, lane)) >= 0
      }
    }
  }
}

spec fn feeds_upward(pages: [Page], group: Group) -> Bool {
  group.page < pages.size and pages.size <= max_pages and every lane: Lane {
    every formula: Cell {
      if has_lane(group.lanes, lane) and pages[group.page].feeds(lane, formula) {
        tier_of(pages, formula) > 0 or rank_of(pages, formula) >= pages[group.page].rank
      }
    }
  }
}
