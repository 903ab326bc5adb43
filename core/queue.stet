// The formulas that an update has yet to recalculate. It gives them back in the heap's order, so
// that each is recalculated once, and only after all of its inputs.
import ./cells { Lanes, PageNumber, lowest_lane, only }
import ./heap { Page, Rank }
import ./subscribers { Group }

data Ranked { rank: Rank, page: PageNumber }

fn is_lower(a: Ranked, b: Ranked) -> Bool { a.rank < b.rank }

// `waiting` has an entry for each page, and `ranked` has the pages whose entries aren't empty.
pub type Queue { waiting: List<Lanes> = [], ranked: Heap<Ranked> = Heap() }

pub fn Queue.new() -> Queue { Queue {} }

// Makes room for the heap's pages.
pub fn Queue.cover(edit self, page_count: Size) { @waiting.grow_to(page_count, 0) }

pub inline fn Queue.add(edit self, group: Group, pages: [Page]) {
  if @waiting[group.page] == 0 {
    @ranked.push(Ranked { rank: pages[group.page].rank, page: group.page }, is_lower)
  }

  @waiting[group.page] |= group.lanes
}

// Removes some formulas that can be recalculated now.
pub inline fn Queue.pop(edit self) -> Group? {
  page = (try @ranked.peek()).page
  lanes = only(lowest_lane(@waiting[page]))
  @waiting[page] &= ~lanes
  if @waiting[page] == 0 { @ranked.pop(is_lower) }
  Group { page, lanes }
}
