// What a sweep does with the traces' marks, and why that's safe.
part of collector

spec fn keeps_place_and_handles(page: Page, before: Page) -> Bool {
  page.rank == before.rank
    and page.pool == before.pool
    and identical(page.formulas.shape(), before.formulas.shape())
    and identical(page.holds, before.holds)
    and identical(page.extra_holds, before.extra_holds)
    and page.shown == before.shown
    and page.unlocked == before.unlocked
    and identical(page.display_numbers, before.display_numbers)
}

spec fn differs_only_in_savings(page: Page, before: Page) -> Bool {
  identical(page, Page { ..before, savings: page.savings })
}

spec fn is_page_swept(
  page: Page,
  before: Page,
  needed: Lanes,
  live: Lanes,
  all_live: [Lanes],
) -> Bool {
  keeps_place_and_handles(page, before)
    and page.active == live
    and page.constants == needed & ~live
    and page.in_use == needed | page.shown
    and (every lane: Lane {
      if has_lane(live, lane) { page.formulas.keeps(before.formulas, lane) }
    })
    and (every lane: Lane {
      page.tiers.get(lane) == if has_lane(live, lane) { before.tiers.get(lane) } else { 0 }
    })
    and every input: Lane {
      every formula: Cell {
        is_kept = has_lane(live, input) and is_marked(all_live, formula)
        page.subscribers.feeds(input, formula)
            == (before.subscribers.feeds(input, formula) and is_kept)
          and page.followers.has(input, formula)
            == (before.followers.has(input, formula) and is_kept)
      }
    }
}

spec fn is_swept(pages: [Page], before: [Page], changeable: [Lanes], needed: [Lanes]) -> Bool {
  pages.size == before.size
    and (every number in 0..pages.size { keeps_place_and_handles(pages[number], before[number]) })
    and (every cell: Cell {
      is_active(pages, cell) == (is_marked(needed, cell) and is_marked(changeable, cell))
        and is_constant(pages, cell)
          == (is_marked(needed, cell) and not is_marked(changeable, cell))
        and is_in_use(pages, cell) == (is_marked(needed, cell) or is_shown(before, cell))
    })
    and (every cell: Cell {
      if is_active(pages, cell) { behaves_alike(pages, before, cell) }
    })
    and (every cell: Cell {
      tier_of(pages, cell) == tier_of(before, cell)
        or (tier_of(pages, cell) == 0 and not is_active(pages, cell))
    })
    and every input: Cell {
      every formula: Cell {
        is_kept = is_active(pages, input) and is_active(pages, formula)
        feeds(pages, input, formula) == (feeds(before, input, formula) and is_kept)
          and has_subscriber(pages, input, formula)
            == (has_subscriber(before, input, formula) and is_kept)
      }
    }
}

proof fn sweeping_is_safe(pages: [Page], before: [Page], changeable: [Lanes], needed: [Lanes]) {
  require is_wired(before), marks_changeable(before, changeable), marks_needed(before, needed)
  require is_swept(pages, before, changeable, needed)
  claim is_wired(pages)
  claim is_safely_collected(pages, before) and is_fully_collected(pages, before)
  claim every number in 0..pages.size { pages[number].in_use & ~before[number].in_use == 0 }

  prove every formula: Cell {
    every input: Cell {
      reads(pages, formula, input) == (is_active(pages, formula) and reads(before, formula, input))
    }
  }

  prove every cell: Cell {
    if is_in_use(pages, cell) { is_in_use(before, cell) }
  }

  // Whatever needed a cell has survived too.
  prove every cell: Cell {
    if is_marked(needed, cell) and not traces.is_root(before, cell) {
      any formula: Cell { reads(pages, formula, cell) }
    }
  }

  prove every number in 0..pages.size { pages[number].in_use & ~before[number].in_use == 0 } by {
    gained = pages[number].in_use & ~before[number].in_use
    if gained != 0 {
      prove is_in_use(pages, cells.cell_at(u32(number), cells.lowest_lane(gained)))
    }
  }
}
