// The cells that an update has yet to visit. It gives them back in the heap's order, so that each
// formula is recalculated once, and only after all of its inputs.
import ./cells { Group, Lanes, PageNumber, lowest_lane, only }
import ./heap { Page, Rank }
import ./pools { deep_level }

// A page is queued if it has lanes here. `next` is the page behind it, unless it's the last.
data Entry { lanes: Lanes = 0, next: PageNumber = 0 }

// The pages that are waiting at one level. Keeping them in the order that they came tends to give
// frames in the order that their displays were opened.
data Line { first: PageNumber = 0, last: PageNumber = 0 }

data DeepPage { rank: Rank, page: PageNumber }

fn is_lower(a: DeepPage, b: DeepPage) -> Bool { a.rank < b.rank }

pub type Queue {
  entries: List<Entry> = [],
  lines: [Line; deep_level] = [Line {}; deep_level],
  // This has a bit for each line that isn't empty.
  busy_levels: u32 = 0,
  deep_pages: Heap<DeepPage> = Heap(),
  // The deep page that's being worked through, which has left that heap.
  current: PageNumber? = none,
}

pub fn Queue.new() -> Queue { Queue {} }

// Makes room for the heap's pages.
pub inline fn Queue.cover(edit self, page_count: Size) {
  if @entries.size < page_count { @entries.grow_to(page_count, Entry {}) }
}

pub inline fn Queue.add(edit self, group: Group, pages: [Page]) {
  before = @entries[group.page].lanes
  @entries[group.page].lanes = before | group.lanes
  if before != 0 { return }
  rank = pages[group.page].rank
  if rank >= deep_level { return @add_deep(DeepPage { rank, page: group.page }) }
  if (@busy_levels >> rank) & 1 == 0 {
    @lines[rank].first = group.page
  } else {
    @entries[@lines[rank].last].next = group.page
  }

  @lines[rank].last = group.page
  @busy_levels |= u32(1) << rank
}

fn Queue.add_deep(edit self, page: DeepPage) {
  if page.page != @current { @deep_pages.push(page, is_lower) }
}

// Removes some cells that can be visited now.
pub inline fn Queue.pop(edit self) -> Group? {
  if @busy_levels == 0 { return @pop_deep() }
  edit line = @lines[@busy_levels.trailing_zeros()]
  page = line.first
  if page == line.last { @busy_levels &= @busy_levels - 1 }
  line.first = @entries[page].next
  Group { page, lanes: replace(edit @entries[page].lanes, 0) }
}

// A deep page's formulas may depend on each other, so they come one at a time.
inline fn Queue.pop_deep(edit self) -> Group? {
  if @current is none or (@current is some(finished) and @entries[finished].lanes == 0) {
    @current = @deep_pages.pop(is_lower)?.page
  }

  page = try @current
  lanes = only(lowest_lane(@entries[page].lanes))
  @entries[page].lanes &= ~lanes
  Group { page, lanes }
}
