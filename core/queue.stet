// The cells that an update has yet to visit, apart from the switched ones. It gives them back in
// order of rank.
import ./cells { Cell, Group, Lanes, PageNumber, has_lane, lane_of, lowest_lane, only, page_of }
import ./heap { Page, Rank }
import ./pools { deep_level }
import ./wiring { ranks_before, has_no_repeats }

// A page is queued if it has lanes here. `next` is the page behind it, unless it's the last.
data Entry { lanes: Lanes = 0, next: PageNumber = 0 }

// The pages that are waiting at one level. Keeping them in the order that they came tends to give
// frames in the order that their displays were opened.
data Line { first: PageNumber = 0, last: PageNumber = 0 }

data DeepPage { rank: Rank, page: PageNumber }

fn is_lower(a: DeepPage, b: DeepPage) -> Bool { a.rank < b.rank }

pub type Queue {
  entries: List<Entry> = [],
  lines: [Line; deep_level] = [Line {}; deep_level],
  // This has a bit for each line that isn't empty.
  busy_levels: u32 = 0,
  deep_pages: Heap<DeepPage> = Heap(),
  // The deep page that's being worked through, which has left that heap.
  current: PageNumber? = none,
  // The pages in each line, from first to last.
  members: ProofOnly<List<List<PageNumber>>> =
    proof_only(range_list(0, deep_level).map(_ => no_pages())),
}

spec fn no_pages() -> [PageNumber] { [] }

pub spec fn Queue.has(self, cell: Cell) -> Bool {
  page_of(cell) < @entries.size and has_lane(@entries[page_of(cell)].lanes, lane_of(cell))
}

// How a queue is between updates, when the pages may change.
pub spec fn Queue.is_idle(self) -> Bool {
  @busy_levels == 0
    and @deep_pages.items().size == 0
    and @current is none
    and (every page: PageNumber { page >= @entries.size or @entries[page].lanes == 0 })
    and @members.size == deep_level
    and every level in 0..deep_level { @members[level].size == 0 }
}

// Whether each page that's waiting is in the right place for its rank.
pub spec fn Queue.is_sorted(self, pages: [Page]) -> Bool {
  opaque

  @members.size == deep_level
    and (every level in 0..deep_level { @is_linked(level) and @is_line_for(level, pages) })
    and @has_deep_pages_in_order(pages)
    and every page: PageNumber {
      if page < @entries.size and @entries[page].lanes != 0 { @has_place_for(page, pages) }
    }
}

spec fn Queue.is_linked(self, level: Int) -> Bool {
  require 0 <= level < deep_level, @members.size == deep_level

  line = @members[level]
  ((@busy_levels >> level) & 1 == 0) == (line.size == 0)
    and (line.size == 0
      or (@lines[level].first == line[0] and @lines[level].last == line[line.size - 1]))
    and has_no_repeats(line)
    and every i in 1..line.size {
      line[i - 1] < @entries.size and @entries[line[i - 1]].next == line[i]
    }
}

spec fn Queue.is_line_for(self, level: Int, pages: [Page]) -> Bool {
  require 0 <= level < @members.size

  every page in @members[level] {
    page < @entries.size
      and @entries[page].lanes != 0
      and page < pages.size
      and pages[page].rank == level
  }
}

spec fn Queue.has_deep_pages_in_order(self, pages: [Page]) -> Bool {
  is_heap(@deep_pages.items(), is_lower)
    and (@current is none or (@busy_levels == 0 and @rank_reached(pages) >= deep_level))
    and every deep in @deep_pages.items() {
      deep.page < pages.size
        and deep.rank == pages[deep.page].rank
        and deep.rank >= max(deep_level, @rank_reached(pages))
    }
}

spec fn Queue.has_place_for(self, page: PageNumber, pages: [Page]) -> Bool {
  require @members.size == deep_level

  page < pages.size
    and if pages[page].rank < deep_level {
      @members[pages[page].rank].has(page)
    } else {
      @current == page or any deep in @deep_pages.items() { deep.page == page }
    }
}

// It's too late to add a page of a lower rank than this.
pub spec fn Queue.rank_reached(self, pages: [Page]) -> Int {
  if @current is some(page) and page < pages.size { pages[page].rank } else { 0 }
}

// Whether the group's cells are waiting, and nothing that ranks before them is.
pub spec fn Queue.can_give(self, group: Group, pages: [Page]) -> Bool {
  every cell: Cell {
    if group.has(cell) {
      @has(cell) and every other: Cell {
        if @has(other) { not ranks_before(pages, other, cell) }
      }
    }
  }
}

pub spec fn Queue.has_given(self, before: Queue, group: Group, pages: [Page]) -> Bool {
  before.can_give(group, pages)
    and @accepts(group.page, pages)
    and every cell: Cell { @has(cell) == (before.has(cell) and not group.has(cell)) }
}

// Whether it isn't too late to add this page, or any of a higher rank.
pub spec fn Queue.accepts(self, page: PageNumber, pages: [Page]) -> Bool {
  @is_sorted(pages) and page < pages.size and @rank_reached(pages) <= pages[page].rank
}

pub spec fn Queue.is_still_sorted(self, before: Queue, pages: [Page]) -> Bool {
  @is_sorted(pages) and @rank_reached(pages) == before.rank_reached(pages)
}

pub fn Queue.new() -> Queue {
  claim result.is_idle()

  Queue {}
}

// Makes room for the heap's pages.
internal inline fn Queue.cover(edit self, pages: [Page]) {
  proved require @is_idle()
  claim @is_sorted(pages) and @rank_reached(pages) == 0 and every cell: Cell { not @has(cell) }

  if @entries.size < pages.size { @entries.grow_to(pages.size, Entry {}) }
}

internal inline fn Queue.add(edit self, group: Group, pages: [Page]) {
  proved require @is_sorted(pages), group.lanes != 0
  proved require group.page >= pages.size or pages[group.page].rank >= @rank_reached(pages)
  claim @is_still_sorted(old self, pages)
  claim every cell: Cell { @has(cell) == ((old self).has(cell) or group.has(cell)) }

  before = @entries[group.page].lanes
  @entries[group.page].lanes = before | group.lanes
  if before != 0 { return }
  rank = pages[group.page].rank
  if rank >= deep_level { return @add_deep(DeepPage { rank, page: group.page }) }
  if (@busy_levels >> rank) & 1 == 0 {
    @lines[rank].first = group.page
  } else {
    @entries[@lines[rank].last].next = group.page
  }

  @lines[rank].last = group.page
  @busy_levels |= u32(1) << rank
  @members = proof_only(@members.with_item_at(Int(rank), @members[rank] + [group.page]))
  prove every level in 0..deep_level { not (old @members)[level].has(group.page) }
  prove @is_linked(Int(rank))
}

fn Queue.add_deep(edit self, page: DeepPage) {
  if page.page != @current { @deep_pages.push(page, is_lower) }
}

// Removes some cells that can be visited now. The pages are only for its claims.
internal inline fn Queue.pop(edit self, pages: [Page]) -> Group? {
  proved require @is_sorted(pages)
  claim if result is some(group) { @has_given(old self, group, pages) }
  claim if result is none {
    @is_idle() and @is_sorted(pages) and every cell: Cell { not (old self).has(cell) }
  }

  if @busy_levels == 0 { return @pop_deep(pages) }
  level = @busy_levels.trailing_zeros()
  prove @is_linked(level) and @is_line_for(level, pages) and @members[level].size > 0
  edit line = @lines[level]
  page = line.first
  if page == line.last { @busy_levels &= @busy_levels - 1 }
  line.first = @entries[page].next
  lanes = replace(edit @entries[page].lanes, 0)
  @members = proof_only(@members.with_item_at(level, @members[level][1..]))
  prove every lower in 0..level { @members[lower].size == 0 }
  prove @is_linked(level)
  prove every other in 0..deep_level { other == level or @is_linked(other) }
  Group { page, lanes }
}

// A deep page's formulas may depend on each other, so they come one at a time.
inline fn Queue.pop_deep(edit self, _pages: [Page]) -> Group? {
  proved require @is_sorted(_pages), @busy_levels == 0
  claim if result is some(group) { @has_given(old self, group, _pages) }
  claim if result is none {
    @is_idle() and @is_sorted(_pages) and every cell: Cell { not (old self).has(cell) }
  }

  if @current is none or (@current is some(finished) and @entries[finished].lanes == 0) {
    @current = @deep_pages.pop(is_lower)?.page
  }

  prove @is_sorted(_pages)
  prove every level in 0..deep_level { @members[level].size == 0 }
  page = try @current
  prove every other: Cell {
    if @has(other) { _pages[page_of(other)].rank >= _pages[page].rank }
  }

  prove every lane: cells.Lane {
    if page < @entries.size and has_lane(@entries[page].lanes, lane) {
      lane >= lowest_lane(@entries[page].lanes)
    }
  }

  lanes = only(lowest_lane(@entries[page].lanes))
  @entries[page].lanes &= ~lanes
  Group { page, lanes }
}
