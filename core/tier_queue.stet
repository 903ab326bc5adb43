// The switched cells that an update has yet to visit. It gives them back from the lowest tier up.
import ./cells { Cell, Group, Lanes, is_marked, lowest_lane }
import ./heap { Page }
import ./tiers { Tier }
import ./wiring { tier_of }

// Cells in one tier don't depend on each other, so they can be recalculated together.
data Entry { tier: Tier, group: Group }

// Going by address within a tier tends to give frames in the order that their displays were opened.
fn is_earlier(a: Entry, b: Entry) -> Bool {
  (a.tier, a.group.page, a.group.lanes) < (b.tier, b.group.page, b.group.lanes)
}

// `waiting` has a set of lanes for each page.
pub type TierQueue { waiting: List<Lanes> = [], entries: Heap<Entry> = Heap() }

pub spec fn TierQueue.has(self, cell: Cell) -> Bool { is_marked(@waiting, cell) }

pub spec fn TierQueue.is_idle(self) -> Bool {
  @entries.items().size == 0 and every cell: Cell { not @has(cell) }
}

// Whether each cell that's waiting has an entry with its tier, and the entries are in order.
pub spec fn TierQueue.is_sorted(self, pages: [Page]) -> Bool {
  opaque

  is_heap(@entries.items(), is_earlier)
    and (every cell: Cell {
      if @has(cell) {
        any entry in @entries.items() { entry.group.has(cell) }
      }
    })
    and every entry in @entries.items() {
      every cell: Cell {
        if entry.group.has(cell) { tier_of(pages, cell) == entry.tier }
      }
    }
}

pub fn TierQueue.new() -> TierQueue { TierQueue {} }

internal fn TierQueue.add(edit self, group: Group, pages: [Page]) {
  @waiting.grow_to(pages.size, 0)
  tiers = pages[group.page].tiers
  loop {
    rest = group.lanes & ~@waiting[group.page]
    if rest == 0 { return }
    tier = tiers.get(lowest_lane(rest))
    lanes = tiers.among(rest, tier)
    @waiting[group.page] |= lanes
    @entries.push(Entry { tier, group: Group { page: group.page, lanes } }, is_earlier)
  }
}

// Removes some cells that can be visited now.
internal inline fn TierQueue.pop(edit self) -> Group? {
  if @entries.is_empty() { return none }
  group = (try @entries.pop(is_earlier)).group
  @waiting[group.page] &= ~group.lanes
  group
}
