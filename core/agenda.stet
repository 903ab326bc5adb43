// The cells that an update has yet to visit. It gives them back in the heap's order, so that each
// formula is recalculated once, and only after all of its inputs.
import hint
import ./cells { Cell, Group, PageNumber }
import ./heap { Page }
import ./queue { Queue }
import ./tier_queue { TierQueue }
import ./wiring { comes_before, tier_of }

pub type Agenda { ranked: Queue = Queue(), switched: TierQueue = TierQueue() }

pub fn Agenda.new() -> Agenda { Agenda {} }

// Makes room for the heap's pages.
internal inline fn Agenda.cover(edit self, pages: [Page]) { @ranked.cover(pages) }

internal inline fn Agenda.add(edit self, group: Group, pages: [Page]) {
  if pages[group.page].tiers.switched == 0 { return @ranked.add(group, pages) }

  // This keeps a graph with no switches from paying for them.
  hint.cold_path()
  @split(group, pages)
}

fn Agenda.split(edit self, group: Group, pages: [Page]) {
  switched = group.lanes & pages[group.page].tiers.switched
  @switched.add(Group { page: group.page, lanes: switched }, pages)
  ranked = group.lanes & ~switched
  if ranked != 0 {
    @ranked.add(Group { page: group.page, lanes: ranked }, pages)
  }
}

// Removes some cells that can be visited now.
internal inline fn Agenda.pop(edit self, pages: [Page]) -> Group? {
  @ranked.pop(pages) else @switched.pop()
}

pub spec fn Agenda.has(self, cell: Cell) -> Bool { @ranked.has(cell) or @switched.has(cell) }

// How an agenda is between updates, when the pages may change.
pub spec fn Agenda.is_idle(self) -> Bool { @ranked.is_idle() and @switched.is_idle() }

// Whether each cell that's waiting is in the right queue, and in the right place there.
pub spec fn Agenda.is_sorted(self, pages: [Page]) -> Bool {
  @ranked.is_sorted(pages) and @switched.is_sorted(pages) and every cell: Cell {
    if tier_of(pages, cell) == 0 { not @switched.has(cell) } else { not @ranked.has(cell) }
  }
}

// It's too late to add a cell of a lower rank than this, unless it's switched.
pub spec fn Agenda.rank_reached(self, pages: [Page]) -> Int { @ranked.rank_reached(pages) }

// Whether it isn't too late to add this page, or any of a higher rank.
pub spec fn Agenda.accepts(self, page: PageNumber, pages: [Page]) -> Bool {
  @is_sorted(pages) and page < pages.size and @rank_reached(pages) <= pages[page].rank
}

pub spec fn Agenda.is_still_sorted(self, before: Agenda, pages: [Page]) -> Bool {
  @is_sorted(pages) and @rank_reached(pages) == before.rank_reached(pages)
}

// Whether the group's cells are waiting, and nothing that comes before them is.
pub spec fn Agenda.can_give(self, group: Group, pages: [Page]) -> Bool {
  every cell: Cell {
    if group.has(cell) {
      @has(cell) and every other: Cell {
        if @has(other) { not comes_before(pages, other, cell) }
      }
    }
  }
}
