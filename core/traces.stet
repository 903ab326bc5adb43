// The two traces of a collection. A trace's marks are a set of lanes for each page.
//
// They follow the heap's order, so they take the pages in `order` a page at a time, and the
// `switched` cells, which come after all others, one at a time.
import ./cells { Cell, Lane, Lanes, PageNumber, cell_at, has_lane, is_marked, lane_of, page_of }
import ./cells { has_mark, mark_each, only }
import ./heap { Page }
import ./wiring { can_change, is_active, is_held, is_in_order, is_in_use, is_shown, is_wired }
import ./wiring { comes_before, is_in_tier_order, is_origin, rank_of, reads, tier_of }

pub spec fn marks_changeable(pages: [Page], marks: [Lanes]) -> Bool {
  marks.size == pages.size
    and every cell: Cell { is_marked(marks, cell) == can_change(pages, cell) }
}

// Marks the sources that can fire and the unlocked switches, along with all that depends on them.
internal fn trace_forward(pages: [Page], order: [PageNumber], switched: [Cell]) -> List<Lanes> {
  proved require is_wired(pages), is_in_order(pages, order), is_in_tier_order(pages, switched)
  claim marks_changeable(pages, result)

  var changeable = List.filled(pages.size, u64(0))
  for position, number in order {
    invariant changeable.size == pages.size and marks_only_changeable(pages, changeable)
    invariant every cell: Cell {
      if order[..position].has(page_of(cell)) { is_traced_by_rank(pages, changeable, cell) }
    }

    // Switched cells aside, this page marks none of a lower rank, so the earlier ones stay traced.
    prove every done in order[..position] {
      done != number and pages[done].rank <= pages[number].rank
    }

    trace_page_forward(pages, number, edit changeable)
  }

  trace_switched_forward(pages, switched, edit changeable)
  prove every cell: Cell {
    if can_change(pages, cell) { is_marked(changeable, cell) }
  } by {
    full_trace_misses_nothing(pages, changeable, cell)
  }

  changeable
}

inline fn trace_page_forward(pages: [Page], number: PageNumber, edit changeable: [Lanes]) {
  proved require is_wired(pages), number < pages.size, marks_only_changeable(pages, changeable)
  claim marks_only_changeable(pages, changeable)
  claim has_grown_forward(pages, number, changeable, old changeable)
  claim every cell: Cell {
    if page_of(cell) == number { is_traced_by_rank(pages, changeable, cell) }
  }

  page = pages[number]
  changeable[number] |= if page.formulas is :absent { page.active } else { page.unlocked }

  // This repeats if a formula has a subscriber in its own page.
  var followed: Lanes = 0
  while followed != changeable[number] {
    invariant marks_only_changeable(pages, changeable)
    invariant has_grown_forward(pages, number, changeable, old changeable)
    invariant every cell: Cell {
      if page_of(cell) == number and is_origin(pages, cell) { is_marked(changeable, cell) }
    }

    invariant every cell: Cell {
      if page_of(cell) == number and has_lane(followed, lane_of(cell)) {
        marks_readers(pages, changeable, cell)
      }
    }

    lanes = changeable[number] & ~followed
    followed |= lanes
    spec before = changeable
    mark_readers(page, lanes, edit changeable)
    prove every lane: Lane {
      if has_lane(lanes, lane) {
        is_marked(before, cell_at(number, lane)) and can_change(pages, cell_at(number, lane))
      }
    }

    prove every lane: Lane {
      every formula: Cell {
        if has_lane(lanes, lane) and page.feeds(lane, formula) {
          reads(pages, formula, cell_at(number, lane))
            and can_change(pages, formula)
            and comes_before(pages, cell_at(number, lane), formula)
            and tier_of(pages, cell_at(number, lane)) >= 0
        }
      }
    }
  }
}

fn trace_switched_forward(pages: [Page], switched: [Cell], edit changeable: [Lanes]) {
  proved require is_wired(pages), is_in_tier_order(pages, switched)
  proved require marks_only_changeable(pages, changeable)
  proved require every cell: Cell { is_traced_by_rank(pages, changeable, cell) }
  claim marks_only_changeable(pages, changeable)
  claim every cell: Cell { is_traced_forward(pages, changeable, cell) }

  for position, cell in switched {
    invariant every each: Cell { is_traced_by_rank(pages, changeable, each) }
    invariant every done in switched[..position] { is_traced_forward(pages, changeable, done) }

    if not has_mark(changeable, cell) { continue }
    spec before = changeable
    prove is_marked(before, cell) and can_change(pages, cell)
    mark_readers(pages[page_of(cell)], only(lane_of(cell)), edit changeable)
    prove every each: Cell {
      is_marked(changeable, each) == (is_marked(before, each) or reads(pages, each, cell))
    }

    prove every each: Cell {
      if reads(pages, each, cell) {
        can_change(pages, each) and tier_of(pages, each) > tier_of(pages, cell)
      }
    }
  }
}

inline fn mark_readers(page: Page, lanes: Lanes, edit marks: [Lanes]) {
  claim every cell: Cell {
    is_marked(marks, cell) == (is_marked(old marks, cell) or page.any_feeds(lanes, cell))
  }

  page.subscribers.mark_fed(lanes, edit marks)
  if page.followers.has_any(lanes) { mark_each(page.followers.of(lanes), edit marks) }
}

spec fn marks_only_changeable(pages: [Page], marks: [Lanes]) -> Bool {
  every cell: Cell {
    if is_marked(marks, cell) { can_change(pages, cell) }
  }
}

spec fn marks_readers(pages: [Page], marks: [Lanes], input: Cell) -> Bool {
  every formula: Cell {
    if reads(pages, formula, input) { is_marked(marks, formula) }
  }
}

spec fn is_traced_forward(pages: [Page], marks: [Lanes], cell: Cell) -> Bool {
  if is_marked(marks, cell) {
    marks_readers(pages, marks, cell)
  } else {
    not is_origin(pages, cell)
  }
}

// A switched cell can still be marked after its page's turn, so its readers may have to wait.
spec fn is_traced_by_rank(pages: [Page], marks: [Lanes], cell: Cell) -> Bool {
  is_traced_forward(pages, marks, cell) or (is_marked(marks, cell) and tier_of(pages, cell) > 0)
}

// No mark is lost, and the new ones are switched, in this page or in those of a higher rank.
spec fn has_grown_forward(
  pages: [Page],
  number: PageNumber,
  marks: [Lanes],
  before: [Lanes],
) -> Bool {
  number < pages.size and every cell: Cell {
    is_marked(marks, cell) == is_marked(before, cell)
      or (is_marked(marks, cell)
        and (page_of(cell) == number
          or rank_of(pages, cell) > pages[number].rank
          or tier_of(pages, cell) > 0))
  }
}

proof fn full_trace_misses_nothing(pages: [Page], marks: [Lanes], cell: Cell) {
  require every each: Cell { is_traced_forward(pages, marks, each) }
  decreases (tier_of(pages, cell), rank_of(pages, cell), lane_of(cell))
  claim if can_change(pages, cell) { is_marked(marks, cell) }

  prove every input: Cell {
    if comes_before(pages, input, cell) and can_change(pages, input) { is_marked(marks, input) }
  } by {
    full_trace_misses_nothing(pages, marks, input)
  }
}

// A display that can't change keeps its value, but doesn't need its signal.
pub spec fn is_root(pages: [Page], cell: Cell) -> Bool {
  is_held(pages, cell) or (is_shown(pages, cell) and can_change(pages, cell))
}

pub spec fn has_reason(pages: [Page], marks: [Lanes], cell: Cell) -> Bool {
  is_root(pages, cell) or any formula: Cell {
    reads(pages, formula, cell) and is_marked(marks, formula) and can_change(pages, formula)
  }
}

pub spec fn marks_needed(pages: [Page], marks: [Lanes]) -> Bool {
  marks.size == pages.size
    and marks_only_needed(pages, marks)
    and every cell: Cell { is_traced_backward(pages, marks, cell) }
}

// Marks the roots, along with the inputs of whatever is both needed and changeable.
internal fn trace_backward(
  pages: [Page],
  order: [PageNumber],
  switched: [Cell],
  changeable: [Lanes],
) -> List<Lanes> {
  proved require is_wired(pages), is_in_order(pages, order), marks_changeable(pages, changeable)
  proved require is_in_tier_order(pages, switched)
  claim marks_needed(pages, result)

  var needed = List.filled(pages.size, u64(0))
  for position, cell in reverse switched {
    invariant every done in switched[position..] { is_traced_backward(pages, needed, done) }

    trace_cell_backward(pages, cell, changeable, edit needed)
  }

  for position, number in reverse order {
    invariant needed.size == pages.size and marks_only_needed(pages, needed)
    invariant has_traced_switched(pages, needed)
    invariant every cell: Cell {
      if order[position..].has(page_of(cell)) { is_traced_backward(pages, needed, cell) }
    }

    prove every done in order[position + 1..] {
      done != number and pages[done].rank >= pages[number].rank
    }

    trace_page_backward(pages, number, changeable, edit needed)
  }

  needed
}

inline fn trace_cell_backward(
  pages: [Page],
  cell: Cell,
  changeable: [Lanes],
  edit needed: [Lanes],
) {
  proved require is_wired(pages), tier_of(pages, cell) > 0
  proved require marks_changeable(pages, changeable), marks_only_needed(pages, needed)
  claim marks_only_needed(pages, needed) and is_traced_backward(pages, needed, cell)
  claim every each: Cell {
    is_marked(needed, each) == is_marked(old needed, each)
      or (is_marked(needed, each)
        and (each == cell
          or not is_active(pages, each)
          or tier_of(pages, each) < tier_of(pages, cell)))
  }

  (number, lane) = (page_of(cell), lane_of(cell))
  needed[number] |= roots_in(pages[number], changeable[number]) & only(lane)
  if has_mark(needed, cell) and has_mark(changeable, cell) {
    pages[number].formulas.mark_inputs(only(lane), edit needed)
  }
}

inline fn roots_in(page: Page, changeable: Lanes) -> Lanes {
  page.held() | (page.shown & changeable)
}

inline fn trace_page_backward(
  pages: [Page],
  number: PageNumber,
  changeable: [Lanes],
  edit needed: [Lanes],
) {
  proved require is_wired(pages), number < pages.size
  proved require marks_changeable(pages, changeable), marks_only_needed(pages, needed)
  proved require has_traced_switched(pages, needed)
  claim marks_only_needed(pages, needed) and has_grown_backward(pages, number, needed, old needed)
  claim every cell: Cell {
    if page_of(cell) == number { is_traced_backward(pages, needed, cell) }
  }

  page = pages[number]
  needed[number] |= roots_in(page, changeable[number])

  // This repeats if a formula has an input in its own page.
  var followed: Lanes = 0
  while followed != needed[number] & changeable[number] {
    invariant has_grown_backward(pages, number, needed, old needed)
    invariant every cell: Cell {
      if page_of(cell) == number and is_root(pages, cell) { is_marked(needed, cell) }
    }

    invariant every cell: Cell {
      if page_of(cell) == number and has_lane(followed, lane_of(cell)) {
        marks_inputs(pages, needed, cell)
      }
    }

    lanes = needed[number] & changeable[number] & ~followed
    followed |= lanes

    page.formulas.mark_inputs(lanes, edit needed)
  }
}

spec fn marks_only_needed(pages: [Page], marks: [Lanes]) -> Bool {
  every cell: Cell {
    if is_marked(marks, cell) { has_reason(pages, marks, cell) }
  }
}

spec fn marks_inputs(pages: [Page], marks: [Lanes], formula: Cell) -> Bool {
  every input: Cell {
    if reads(pages, formula, input) { is_marked(marks, input) }
  }
}

spec fn is_traced_backward(pages: [Page], marks: [Lanes], cell: Cell) -> Bool {
  if is_marked(marks, cell) {
    not can_change(pages, cell) or marks_inputs(pages, marks, cell)
  } else {
    not is_root(pages, cell)
  }
}

spec fn has_traced_switched(pages: [Page], marks: [Lanes]) -> Bool {
  every cell: Cell {
    if tier_of(pages, cell) > 0 { is_traced_backward(pages, marks, cell) }
  }
}

// No mark is lost. The new ones that are active aren't switched, and are in this page or in those
// of a lower rank.
spec fn has_grown_backward(
  pages: [Page],
  number: PageNumber,
  marks: [Lanes],
  before: [Lanes],
) -> Bool {
  number < pages.size and every cell: Cell {
    is_marked(marks, cell) == is_marked(before, cell)
      or (is_marked(marks, cell)
        and (not is_active(pages, cell)
          or (tier_of(pages, cell) == 0
            and (page_of(cell) == number or rank_of(pages, cell) < pages[number].rank))))
  }
}
