// The cells that an update has yet to visit. It gives them back in the heap's order, so that each
// formula is recalculated once, and only after all of its inputs.
import ./cells { Cell, Group, PageNumber, cell_at, lowest_lane, max_pages }
import ./heap { Page }
import ./queue { Queue }
import ./tier_queue { TierQueue }
import ./wiring { comes_before, rank_of, tier_of }

pub type Agenda { ranked: Queue = Queue(), switched: TierQueue = TierQueue() }

pub fn Agenda.new() -> Agenda {
  claim result.is_idle()

  Agenda {}
}

// Makes room for the heap's pages.
internal inline fn Agenda.cover(edit self, pages: [Page]) {
  proved require @is_idle()
  claim @is_sorted(pages) and @rank_reached(pages) == 0 and every cell: Cell { not @has(cell) }

  @ranked.cover(pages)
}

internal inline fn Agenda.add(edit self, group: Group, pages: [Page]) {
  proved require @can_add(group, pages), group.lanes != 0
  claim @has_added(old self, group, pages)

  spec first = lowest_lane(group.lanes)
  prove if group.page < pages.size { group.has(cell_at(group.page, first)) }
  if pages[group.page].tiers.switched == 0 { return @ranked.add(group, pages) }
  @split(group, pages)
}

// Most pages have no switched cells, so this is kept out of `add`, which is inlined.
fn Agenda.split(edit self, group: Group, pages: [Page]) {
  proved require @can_add(group, pages)
  claim @has_added(old self, group, pages)

  switched = group.lanes & pages[group.page].tiers.switched
  @switched.add(Group { page: group.page, lanes: switched }, pages)
  ranked = group.lanes & ~switched
  prove if ranked != 0 {
    first = cell_at(group.page, lowest_lane(ranked))
    group.has(first) and tier_of(pages, first) == 0
  }

  if ranked != 0 {
    @ranked.add(Group { page: group.page, lanes: ranked }, pages)
  }
}

// Removes some cells that can be visited now.
internal inline fn Agenda.pop(edit self, pages: [Page]) -> Group? {
  proved require @is_sorted(pages)
  claim if result is some(group) { @has_given(old self, group, pages) }
  claim if result is none {
    @is_idle() and every cell: Cell { not (old self).has(cell) }
  }

  @ranked.pop(pages) else @switched.pop(pages)
}

pub spec fn Agenda.has(self, cell: Cell) -> Bool { @ranked.has(cell) or @switched.has(cell) }

// How an agenda is between updates, when the pages may change.
pub spec fn Agenda.is_idle(self) -> Bool { @ranked.is_idle() and @switched.is_idle() }

// Whether each cell that's waiting is in the right queue, and in the right place there.
pub spec fn Agenda.is_sorted(self, pages: [Page]) -> Bool {
  @ranked.is_sorted(pages) and @switched.is_sorted(pages) and every cell: Cell {
    if tier_of(pages, cell) == 0 { not @switched.has(cell) } else { not @ranked.has(cell) }
  }
}

// It's too late to add a cell of a lower rank than this, unless it's switched.
pub spec fn Agenda.rank_reached(self, pages: [Page]) -> Int { @ranked.rank_reached(pages) }

// Whether it isn't too late to add this page, or any of a higher rank.
pub spec fn Agenda.accepts(self, page: PageNumber, pages: [Page]) -> Bool {
  @is_sorted(pages) and page < pages.size and @rank_reached(pages) <= pages[page].rank
}

pub spec fn Agenda.is_still_sorted(self, before: Agenda, pages: [Page]) -> Bool {
  @is_sorted(pages) and @rank_reached(pages) == before.rank_reached(pages)
}

pub spec fn Agenda.is_in_time_for(self, cell: Cell, pages: [Page]) -> Bool {
  tier_of(pages, cell) > 0 or rank_of(pages, cell) >= @rank_reached(pages)
}

pub spec fn Agenda.can_add(self, group: Group, pages: [Page]) -> Bool {
  @is_sorted(pages) and pages.size <= max_pages and every cell: Cell {
    if group.has(cell) { @is_in_time_for(cell, pages) }
  }
}

pub spec fn Agenda.has_added(self, before: Agenda, group: Group, pages: [Page]) -> Bool {
  @is_still_sorted(before, pages)
    and every cell: Cell { @has(cell) == (before.has(cell) or group.has(cell)) }
}

// Whether the group's cells are waiting, and nothing that comes before them is.
pub spec fn Agenda.can_give(self, group: Group, pages: [Page]) -> Bool {
  every cell: Cell {
    if group.has(cell) {
      @has(cell) and every other: Cell {
        if @has(other) { not comes_before(pages, other, cell) }
      }
    }
  }
}

pub spec fn Agenda.has_given(self, before: Agenda, group: Group, pages: [Page]) -> Bool {
  before.can_give(group, pages)
    and @accepts(group.page, pages)
    and every cell: Cell { @has(cell) == (before.has(cell) and not group.has(cell)) }
}
