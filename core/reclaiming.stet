// What's true partway through `reclaim`, when it has been through the pages in `done`.
part of heap

spec fn SignalHeap.has_reclaimed(self, before: SignalHeap, done: [PageNumber]) -> Bool {
  @pages.size == before.pages.size and every number: PageNumber {
    if number < @pages.size {
      if done.has(number) {
        @pages[number].is_reclaimed(before.pages[number])
      } else {
        identical(@pages[number], before.pages[number])
      }
    }
  }
}

spec fn Page.is_reclaimed(self, before: Page) -> Bool {
  if before.in_use == 0 {
    return identical(self, Page { holds: before.holds, extra_holds: before.extra_holds })
  }

  identical(self, Page { ..before, rank: @rank })
    and min(Int(@rank), deep_level) == min(Int(before.rank), deep_level)
}

spec fn SignalHeap.has_relisted(self, before: SignalHeap, done: [PageNumber]) -> Bool {
  has_no_repeats(@used_pages)
    and has_no_repeats(@free_pages)
    and (every number: PageNumber {
      @used_pages.has(number)
        == (done.has(number) and number < before.pages.size and before.pages[number].in_use != 0)
    })
    and every number in @free_pages {
      not @used_pages.has(number) and (before.free_pages.has(number) or done.has(number))
    }
}

spec fn SignalHeap.has_renumbered(self, before: SignalHeap) -> Bool {
  @pages.size == before.pages.size
    and @next_deep_rank >= deep_level
    and (every a in @used_pages { a < @pages.size and @pages[a].rank < @next_deep_rank })
    and every a in @used_pages {
      every b in @used_pages {
        if before.pages[a].rank < before.pages[b].rank { @pages[a].rank < @pages[b].rank }
      }
    }
}

spec fn SignalHeap.is_counting_pools(self, before: SignalHeap) -> Bool {
  has_same_kinds(@pools.all, before.pools.all)
    and identical(@pools.by_level, before.pools.by_level)
    and every pool in 0..@pools.all.size {
      @pools.all[pool].page == before.pools.all[pool].page
        and @pools.all[pool].vacant == before.pools.all[pool].vacant
        and every number in @pools.all[pool].sparse_pages {
          is_page_of(@pages, @used_pages, number, pool)
        }
    }
}

spec fn has_finished_census(pool: Pool, before: Pool, pages: [Page]) -> Bool {
  pool.level == before.level
    and identical(pool.shape(), before.shape())
    and pool.page == before.page
    and (every number in pool.sparse_pages { before.sparse_pages.has(number) })
    and (pool.vacant == 0
      or (pool.vacant == before.vacant and pool.page < pages.size and pages[pool.page].in_use != 0))
}

proof fn reclaiming_keeps_the_graph(heap: SignalHeap, before: SignalHeap, order: [PageNumber]) {
  require is_wired(before.pages), is_in_order(before.pages, order)
  require heap.has_reclaimed(before, order), heap.has_relisted(before, order)
  require heap.has_renumbered(before)
  claim is_wired(heap.pages) and has_same_graph(heap.pages, before.pages)

  prove has_same_graph(heap.pages, before.pages)
  prove every formula: Cell {
    every input: Cell {
      reads(heap.pages, formula, input) == reads(before.pages, formula, input)
    }
  }

  prove every formula: Cell {
    every input: Cell {
      feeds(heap.pages, input, formula) == feeds(before.pages, input, formula)
    }
  }

  prove every cell: Cell {
    if is_in_use(before.pages, cell) { heap.used_pages.has(page_of(cell)) }
  }
}
