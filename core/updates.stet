// Carries a change from the sources to everything that depends on them.
part stepping

import ./cells { Cell, Group, Lane, Lanes, PageNumber, lanes_per_page, max_pages }
import ./cells { cell_at, covers, group_of, has_lane, lane_of, lanes_in, lowest_lane }
import ./cells { has_changed, value_at, values_at }
import ./formulas { Workspace }
import ./heap { Page }
import ./agenda { Agenda }
import ./report { Report }
import ./rules { gives }
import ./wiring { can_fire, inputs_of, is_active, is_shown, rank_of, reads, rule_of }
import ./wiring { comes_before, active_inputs_come_first, is_unlocked, is_wired, repeats, tier_of }

// The space that updates work in, which is kept so that they needn't allocate.
pub type Updater {
  agenda: Agenda = Agenda(),
  workspace: Workspace = Workspace(),
  // The cells with a display that the last update changed.
  pub readonly changed_displays: List<Group> = [],
}

pub spec fn Updater.is_idle(self) -> Bool { @agenda.is_idle() }

pub fn Updater.new() -> Updater {
  claim result.is_idle()

  Updater {}
}

// Takes the sources that have new values, with no repeats, and the switches that have been pointed
// elsewhere. Recalculates those switches, and each formula that has a changed input. Returns the
// number of inputs that it read, as a measure of its work.
internal fn Updater.update(
  edit self,
  pages: [Page],
  edit values: [Int],
  before: ProofOnly<List<Int>>,
  sources: [Cell],
  pointed: [Cell],
  edit report: Report,
) -> Int {
  proved require is_wired(pages), values.size == lanes_per_page * pages.size
  proved require has_set(pages, values, before, sources), @is_idle()
  proved require every switch in pointed { is_unlocked(pages, switch) }
  claim is_update(pages, pointed, values, before) and @is_idle()
  claim every cell: Cell {
    if can_fire(pages, cell) { not has_changed(values, old values, cell) }
  }

  claim lists_changed_displays(pages, values, before, @changed_displays)

  @changed_displays.clear()
  @agenda.cover(pages)
  for position, source in sources {
    invariant every cell: Cell {
      @agenda.has(cell) == any i in 0..position { reads(pages, cell, sources[i]) }
    }

    invariant every cell: Cell {
      covers(@changed_displays, cell) == (is_shown(pages, cell) and sources[..position].has(cell))
    }

    @pass_on(pages, group_of(source), edit report)
  }

  prove every cell: Cell {
    @agenda.has(cell) == has_changed_input(pages, values, before, cell)
  }

  @add_cells(pointed, pages)
  prove every cell: Cell {
    @agenda.has(cell) == must_step(pages, pointed, values, before, cell)
  }

  var inputs_read = 0, recalculations = 0
  loop {
    invariant @agenda.is_sorted(pages) and is_under_way(pages, pointed, values, before, @agenda)

    // A cell changes at most once, so a display that has been listed stays changed.
    invariant lists_changed_displays(pages, values, before, @changed_displays)

    spec earlier_agenda = @agenda
    spec earlier_values = values
    group = @agenda.pop(pages) else break
    prove every cell: Cell {
      if group.has(cell) { is_active(pages, cell) and not can_fire(pages, cell) }
    }

    page = pages[group.page]
    page.subscribers.prefetch_groups(group.lanes)
    outcome = page.formulas.recalculate(edit values, group, edit @workspace)
    inputs_read += outcome.reads
    recalculations += (group.lanes & page.signals).count_ones()

    // An update goes no further than a signal whose value stays the same.
    changed = Group { page: group.page, lanes: outcome.changed }
    if changed.lanes != 0 { @pass_on(pages, changed, edit report) }
    proof a_turn_keeps_it_under_way(
      pages, pointed, before, earlier_values, earlier_agenda, group, changed, values, @agenda,
    )
  }

  report.recalculations += recalculations
  inputs_read
}

inline fn Updater.pass_on(edit self, pages: [Page], changed: Group, edit report: Report) {
  proved require is_wired(pages), @agenda.accepts(changed.page, pages)
  proved require every cell: Cell {
    if changed.has(cell) { is_active(pages, cell) }
  }

  claim @agenda.is_still_sorted(old @agenda, pages)
  claim every cell: Cell {
    @agenda.has(cell) == ((old @agenda).has(cell) or reads_from(pages, cell, changed))
  }

  claim every cell: Cell {
    covers(@changed_displays, cell)
      == (covers(old @changed_displays, cell) or (is_shown(pages, cell) and changed.has(cell)))
  }

  proof subscribers_are_readers(pages, changed)
  page = pages[changed.page]
  @pass_to_linked(pages, changed)
  if page.subscribers.has_listed(changed.lanes) { @pass_to_listed(pages, changed) }
  prove every cell: Cell {
    @agenda.has(cell)
      == ((old @agenda).has(cell) or page.subscribers.any_feeds(changed.lanes, cell))
  }

  if page.followers.has_any(changed.lanes) { @pass_to_followers(pages, changed) }
  if not page.savings.is_empty() { count_savings(page, changed.lanes, edit report) }

  shown = changed.lanes & page.shown
  if shown != 0 {
    @changed_displays.push(Group { page: changed.page, lanes: shown })
  }
}

// This can grow with the square of the running time. It's a lower bound, so it may stop growing.
fn count_savings(page: Page, changed: Lanes, edit report: Report) {
  savings = page.savings.total(changed)
  report.recalculations_avoided = report.recalculations_avoided.saturating_add(savings)
}

inline fn Updater.pass_to_linked(edit self, pages: [Page], changed: Group) {
  proved require feeds_upward(pages, changed), @agenda.accepts(changed.page, pages)
  claim @agenda.is_still_sorted(old @agenda, pages)
  claim every cell: Cell {
    @agenda.has(cell)
      == ((old @agenda).has(cell)
        or (has_lane(changed.lanes, lane_of(cell))
          and covers(pages[changed.page].subscribers.links, cell)))
  }

  subscribers = pages[changed.page].subscribers
  for position, link in subscribers.links {
    invariant every cell: Cell {
      @agenda.has(cell)
        == ((old @agenda).has(cell)
          or (has_lane(changed.lanes, lane_of(cell))
            and covers(subscribers.links[..position], cell)))
    }

    if link.lanes == 0 { break }
    if link.lanes & changed.lanes == 0 { continue }

    @agenda.add(Group { page: link.page, lanes: link.lanes & changed.lanes }, pages)
  }
}

fn Updater.pass_to_listed(edit self, pages: [Page], changed: Group) {
  proved require feeds_upward(pages, changed), @agenda.accepts(changed.page, pages)
  claim @agenda.is_still_sorted(old @agenda, pages)
  claim every cell: Cell {
    @agenda.has(cell)
      == ((old @agenda).has(cell) or any lane: Lane {
        has_lane(changed.lanes, lane) and pages[changed.page].subscribers.lists(lane, cell)
      })
  }

  subscribers = pages[changed.page].subscribers
  for lane in lanes_in(changed.lanes & subscribers.with_audience) {
    invariant every each: Lane {
      if _rest.has(each) { has_lane(changed.lanes, each) }
    }

    invariant every cell: Cell {
      @agenda.has(cell)
        == ((old @agenda).has(cell) or any done: Lane {
          has_lane(changed.lanes, done) and not _rest.has(done) and subscribers.lists(done, cell)
        })
    }

    audience = subscribers.audiences[lane]
    prove every cell: Cell {
      if covers(audience, cell) { subscribers.feeds(lane, cell) }
    }

    @add_groups(audience, pages)
  }
}

fn Updater.pass_to_followers(edit self, pages: [Page], changed: Group) {
  proved require feeds_upward(pages, changed), @agenda.accepts(changed.page, pages)
  claim @agenda.is_still_sorted(old @agenda, pages)
  claim every cell: Cell {
    @agenda.has(cell)
      == ((old @agenda).has(cell) or pages[changed.page].followers.has_among(changed.lanes, cell))
  }

  @add_cells(pages[changed.page].followers.of(changed.lanes), pages)
}

inline fn Updater.add_cells(edit self, cells: [Cell], pages: [Page]) {
  proved require @agenda.is_sorted(pages), pages.size <= max_pages
  proved require every cell in cells { @agenda.is_in_time_for(cell, pages) }
  claim @agenda.is_still_sorted(old @agenda, pages)
  claim every cell: Cell {
    @agenda.has(cell) == ((old @agenda).has(cell) or cells.has(cell))
  }

  for cell in cells { @agenda.add(group_of(cell), pages) }
}

inline fn Updater.add_groups(edit self, groups: [Group], pages: [Page]) {
  proved require @agenda.is_sorted(pages), pages.size <= max_pages
  proved require every cell: Cell {
    if covers(groups, cell) { @agenda.is_in_time_for(cell, pages) }
  }

  claim @agenda.is_still_sorted(old @agenda, pages)
  claim every cell: Cell {
    @agenda.has(cell) == ((old @agenda).has(cell) or covers(groups, cell))
  }

  for group in groups {
    first = lowest_lane(group.lanes)

    @agenda.add(group, pages)

    // These formulas are scattered, so their memory is fetched while they wait.
    pages[group.page].formulas.prefetch(first)
    pages[group.page].subscribers.prefetch_audience(first)
  }
}
