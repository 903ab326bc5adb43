// The switched cells that an update has yet to visit. It gives them back from the lowest tier up.
import ./cells { Cell, Group, Lanes, is_marked, lowest_lane }
import ./heap { Page }
import ./tiers { Tier }
import ./wiring { tier_of }

// Cells in one tier don't depend on each other, so they can be recalculated together.
data Entry { tier: Tier, group: Group }

// Going by address within a tier tends to give frames in the order that their displays were opened.
fn is_earlier(a: Entry, b: Entry) -> Bool {
  (a.tier, a.group.page, a.group.lanes) < (b.tier, b.group.page, b.group.lanes)
}

// `waiting` has a set of lanes for each page.
pub type TierQueue { waiting: List<Lanes> = [], entries: Heap<Entry> = Heap() }

pub spec fn TierQueue.has(self, cell: Cell) -> Bool { is_marked(@waiting, cell) }

pub spec fn TierQueue.is_idle(self) -> Bool {
  @entries.items().size == 0 and every cell: Cell { not @has(cell) }
}

// Whether each cell that's waiting has an entry with its tier, and the entries are in order.
pub spec fn TierQueue.is_sorted(self, pages: [Page]) -> Bool {
  opaque

  is_heap(@entries.items(), is_earlier)
    and (every cell: Cell {
      if @has(cell) {
        any entry in @entries.items() { entry.group.has(cell) }
      }
    })
    and every entry in @entries.items() {
      entry.group.page < pages.size and every cell: Cell {
        if entry.group.has(cell) { tier_of(pages, cell) == entry.tier }
      }
    }
}

// Whether the group's cells were waiting, in the lowest tier that had any, and have been removed.
pub spec fn TierQueue.has_given(self, before: TierQueue, group: Group, pages: [Page]) -> Bool {
  @is_sorted(pages)
    and group.page < pages.size
    and (every cell: Cell { @has(cell) == (before.has(cell) and not group.has(cell)) })
    and every cell: Cell {
      if group.has(cell) {
        before.has(cell) and every other: Cell {
          if before.has(other) { tier_of(pages, cell) <= tier_of(pages, other) }
        }
      }
    }
}

pub fn TierQueue.new() -> TierQueue {
  claim result.is_idle()

  TierQueue {}
}

internal fn TierQueue.add(edit self, group: Group, pages: [Page]) {
  proved require @is_sorted(pages)
  claim @is_sorted(pages)
  claim every cell: Cell { @has(cell) == ((old self).has(cell) or group.has(cell)) }

  @waiting.grow_to(pages.size, 0)
  tiers = pages[group.page].tiers
  loop {
    invariant @is_sorted(pages)
    invariant every cell: Cell {
      @has(cell) == (old self).has(cell) or (@has(cell) and group.has(cell))
    }

    rest = group.lanes & ~@waiting[group.page]
    if rest == 0 { return }
    tier = tiers.get(lowest_lane(rest))
    lanes = tiers.among(rest, tier)
    @waiting[group.page] |= lanes
    @entries.push(Entry { tier, group: Group { page: group.page, lanes } }, is_earlier)
  }
}

// Removes some cells that can be visited now. The pages are only for its claims.
internal inline fn TierQueue.pop(edit self, _pages: [Page]) -> Group? {
  proved require @is_sorted(_pages)
  claim if result is some(group) {
    @has_given(old self, group, _pages)
  } else {
    @is_idle() and (old self).is_idle()
  }

  if @entries.is_empty() { return none }
  group = (try @entries.pop(is_earlier)).group
  if group.lanes & ~@waiting[group.page] != 0 { panic("a cell is in only one entry") }
  @waiting[group.page] &= ~group.lanes
  group
}
