// What's true of the heap between calls, and the words for what a call leaves alone.
part of heap

pub spec fn SignalHeap.is_sound(self) -> Bool {
  @values.size == lanes_per_page * @pages.size
    and is_wired(@pages)
    and accounts_for(@pages, @used_pages, @free_pages)
    and has_unique_deep_ranks(@pages, @next_deep_rank)
    and @pools.is_indexed()
    and pages_suit_pools(@pages, @used_pages, @pools.all)
    and pools_offer_vacant_cells(@pages, @used_pages, @pools.all)
    and displays_agree(@pages, @displays)
}

// A page that's in neither list has worn out.
spec fn accounts_for(pages: [Page], used: [PageNumber], free: [PageNumber]) -> Bool {
  has_no_repeats(used)
    and has_no_repeats(free)
    and (every number in used { number < pages.size })
    and (every number in free { number < pages.size and not used.has(number) })
    and every number: PageNumber {
      if number < pages.size and not used.has(number) {
        pages[number].in_use == 0 and pages[number].rank == 0
      }
    }
}

spec fn has_unique_deep_ranks(pages: [Page], next: Rank) -> Bool {
  next >= deep_level
    and (every a in 0..pages.size { pages[a].rank < next })
    and every a in 0..pages.size {
      every b in 0..pages.size {
        if a != b and pages[a].rank >= deep_level { pages[a].rank != pages[b].rank }
      }
    }
}

spec fn pages_suit_pools(pages: [Page], used: [PageNumber], all: [Pool]) -> Bool {
  every number in used {
    number < pages.size
      and pages[number].pool < all.size
      and pages[number].suits(all[pages[number].pool])
  }
}

spec fn Page.suits(self, pool: Pool) -> Bool {
  pool.level == min(Int(@rank), deep_level) and identical(pool.shape(), @formulas.shape())
}

spec fn pools_offer_vacant_cells(pages: [Page], used: [PageNumber], all: [Pool]) -> Bool {
  (every pool in 0..all.size {
    if all[pool].vacant != 0 {
      is_page_of(pages, used, all[pool].page, pool)
        and all[pool].vacant & pages[all[pool].page].in_use == 0
    }
  })
    and every pool in 0..all.size {
      every number in all[pool].sparse_pages { is_page_of(pages, used, number, pool) }
    }
}

spec fn is_page_of(pages: [Page], used: [PageNumber], number: PageNumber, pool: Int) -> Bool {
  used.has(number) and number < pages.size and pages[number].pool == pool
}

// Each open display has a cell to itself, and that cell has the display's number.
spec fn displays_agree(pages: [Page], displays: DisplayTable) -> Bool {
  (every display: DisplayNumber {
    if displays.get(display) is some(cell) {
      is_shown(pages, cell) and display_in(pages, cell) == display
    }
  })
    and every cell: Cell {
      if is_shown(pages, cell) { displays.get(display_in(pages, cell)) == cell }
    }
}

pub spec fn Page.feeds(self, input: Lane, formula: Cell) -> Bool {
  @subscribers.feeds(input, formula) or @followers.has(input, formula)
}

pub spec fn Page.any_feeds(self, inputs: Lanes, formula: Cell) -> Bool {
  @subscribers.any_feeds(inputs, formula) or @followers.has_among(inputs, formula)
}

pub spec fn display_in(pages: [Page], cell: Cell) -> DisplayNumber {
  if page_of(cell) < pages.size {
    pages[page_of(cell)].display_numbers.get(lane_of(cell))
  } else {
    0
  }
}

pub spec fn SignalHeap.value_in(self, cell: Cell) -> Int { cells.value_at(@values, cell) }

pub spec fn SignalHeap.cell_shown_by(self, display: DisplayNumber) -> Cell? {
  @displays.get(display)
}

// Whether a handle finds nothing, and can never be given out again.
pub spec fn SignalHeap.has_expired(self, handle: Handle) -> Bool {
  (number, lane) = (page_of(handle.cell), lane_of(handle.cell))
  number < @pages.size
    and if handle.is_original() {
      @pages[number].holds.has_expired(lane, handle.serial)
    } else {
      not @pages[number].extra_holds.has(lane, handle.serial) and handle.serial < @lowest_new_serial
    }
}

// The same, of a display's number.
pub spec fn SignalHeap.has_closed(self, display: DisplayNumber) -> Bool {
  display < @displays.next and @displays.get(display) is none
}

pub spec fn SignalHeap.keeps_handle(self, before: SignalHeap, handle: Handle) -> Bool {
  @has_handle(handle) == before.has_handle(handle)
    and (@has_expired(handle) or not before.has_expired(handle))
}

pub spec fn SignalHeap.keeps_handles(self, before: SignalHeap) -> Bool {
  every handle: Handle { @keeps_handle(before, handle) }
}

pub spec fn SignalHeap.keeps_display(self, before: SignalHeap, display: DisplayNumber) -> Bool {
  @cell_shown_by(display) == before.cell_shown_by(display)
    and @has_closed(display) == before.has_closed(display)
}

pub spec fn SignalHeap.keeps_displays(self, before: SignalHeap) -> Bool {
  every display: DisplayNumber { @keeps_display(before, display) }
}

pub spec fn SignalHeap.keeps_cell(self, before: SignalHeap, cell: Cell) -> Bool {
  is_in_use(@pages, cell)
    and @value_in(cell) == before.value_in(cell)
    and behaves_alike(@pages, before.pages, cell)
    and is_constant(@pages, cell) == is_constant(before.pages, cell)
    and rank_of(@pages, cell) == rank_of(before.pages, cell)
}

pub spec fn SignalHeap.keeps_cells(self, before: SignalHeap) -> Bool {
  every cell: Cell {
    if is_in_use(before.pages, cell) { @keeps_cell(before, cell) }
  }
}

pub spec fn SignalHeap.keeps_cells_but(self, before: SignalHeap, changed: Cell) -> Bool {
  every cell: Cell {
    if is_in_use(before.pages, cell) and cell != changed { @keeps_cell(before, cell) }
  }
}

pub spec fn SignalHeap.uses_same_cells(self, before: SignalHeap) -> Bool {
  every cell: Cell { is_in_use(@pages, cell) == is_in_use(before.pages, cell) }
}

// Whether the heap is still sound, and differs only in cells that were vacant.
pub spec fn SignalHeap.extends(self, before: SignalHeap) -> Bool {
  @is_sound() and @keeps_cells(before) and @keeps_handles(before) and @keeps_displays(before)
}

// The same, except that it also has a new handle, to a cell with this value.
pub spec fn SignalHeap.has_added(self, before: SignalHeap, handle: Handle, value: Int) -> Bool {
  @is_sound()
    and @keeps_cells(before)
    and @keeps_displays(before)
    and @has_handle(handle)
    and not before.has_handle(handle)
    and not before.has_expired(handle)
    and @value_in(handle.cell) == value
    and every other: Handle { other == handle or @keeps_handle(before, other) }
}

pub spec fn SignalHeap.has_opened(self, before: SignalHeap, display: DisplayNumber) -> Bool {
  @is_sound()
    and @keeps_cells(before)
    and @keeps_handles(before)
    and display < 1 << display_number_bits
    and before.cell_shown_by(display) is none
    and not before.has_closed(display)
    and every other: DisplayNumber { other == display or @keeps_display(before, other) }
}

// Whether the display isn't open, and all else is as it was.
pub spec fn SignalHeap.lacks_only(self, before: SignalHeap, display: DisplayNumber) -> Bool {
  @is_sound()
    and @keeps_cells(before)
    and @uses_same_cells(before)
    and @keeps_handles(before)
    and @cell_shown_by(display) is none
    and every other: DisplayNumber { other == display or @keeps_display(before, other) }
}

pub spec fn SignalHeap.differs_only_in_holds(self, before: SignalHeap) -> Bool {
  @is_sound()
    and @keeps_displays(before)
    and @values == before.values
    and @keeps_cells(before)
    and @uses_same_cells(before)
}

// Whether all is as it was, except that this cell may have been ended or locked.
pub spec fn SignalHeap.has_at_most_stopped(self, before: SignalHeap, cell: Cell) -> Bool {
  @is_sound()
    and @keeps_displays(before)
    and @values == before.values
    and is_constant(@pages, cell) == is_constant(before.pages, cell)
    and @keeps_cells_but(before, cell)
    and @uses_same_cells(before)
    and (is_unlocked(before.pages, cell) or not is_unlocked(@pages, cell))
    and (is_wired_alike(@pages, before.pages, cell)
      or (can_fire(before.pages, cell) and not is_active(@pages, cell)))
}

pub spec fn SignalHeap.has_ended(self, before: SignalHeap, cell: Cell) -> Bool {
  @has_at_most_stopped(before, cell)
    and not can_fire(@pages, cell)
    and is_unlocked(@pages, cell) == is_unlocked(before.pages, cell)
}

pub spec fn SignalHeap.has_locked(self, before: SignalHeap, cell: Cell) -> Bool {
  @has_at_most_stopped(before, cell)
    and not is_unlocked(@pages, cell)
    and is_wired_alike(@pages, before.pages, cell)
}

pub spec fn SignalHeap.has_ended_or_locked(self, before: SignalHeap, cell: Cell) -> Bool {
  @has_at_most_stopped(before, cell)
    and not can_fire(@pages, cell)
    and not is_unlocked(@pages, cell)
}

// A cell that has just been allocated.
spec fn is_blank(pages: [Page], cell: Cell) -> Bool {
  is_in_use(pages, cell)
    and not is_active(pages, cell)
    and not is_constant(pages, cell)
    and not is_shown(pages, cell)
    and every formula: Cell { not reads(pages, formula, cell) }
}

// Whether the next cell that a pool gives out will come after this one.
spec fn is_past(pages: [Page], pool: Pool, cell: Cell) -> Bool {
  rank_of(pages, cell) < pool.level
    or (pool.vacant != 0
      and pool.page < pages.size
      and (rank_of(pages, cell) < pages[pool.page].rank
        or (page_of(cell) == pool.page
          and pool.level == deep_level
          and lane_of(cell) < lowest_lane(pool.vacant))))
}

spec fn has_same_kinds(all: [Pool], before: [Pool]) -> Bool {
  all.size == before.size and every pool in 0..all.size {
    all[pool].level == before[pool].level and identical(all[pool].shape(), before[pool].shape())
  }
}

spec fn has_subscribed(pages: [Page], before: [Page], cell: Cell, inputs: [Cell]) -> Bool {
  pages.size == before.size
    and (every number in 0..pages.size {
      identical(pages[number], Page { ..before[number], subscribers: pages[number].subscribers })
    })
    and every formula: Cell {
      every input: Cell {
        has_subscriber(pages, input, formula)
          == (has_subscriber(before, input, formula)
            or (formula == cell and inputs.has(input) and is_active(before, input)))
      }
    }
}

// A page that has left the free list, and has yet to join a pool.
spec fn SignalHeap.is_spare(self, number: PageNumber) -> Bool {
  number < @pages.size and not @used_pages.has(number) and not @free_pages.has(number)
}

pub spec fn SignalHeap.has_used_pages(self, numbers: [PageNumber]) -> Bool {
  every number: PageNumber { numbers.has(number) == @used_pages.has(number) }
}
