// A collection traces the graph in both directions, and then sweeps each page.
//
// The forward trace starts at the sources that can still fire and the switches that can still be
// pointed, and finds what's changeable. The backward trace starts at the displays and the held
// signals, and finds what's needed. The forward one has to come first, because a formula that can't
// change no longer needs its inputs.
part sweeping

import ./cells { Cell, Lane, Lanes, PageNumber, has_lane, lanes_in, lane_of, page_of }
import ./cells { has_mark, is_marked }
import ./frozen_switches { FrozenSwitches }
import ./heap { Page, SignalHeap, birth }
import ./report { Report }
import ./traces { marks_changeable, marks_needed, trace_backward, trace_forward }
import ./wiring { behaves_alike, can_change, feeds, has_no_repeats, is_in_order, is_wired, reads }
import ./wiring { has_subscriber, is_active, is_constant, is_held, is_in_use, is_shown, tier_of }

internal fn collect(edit heap: SignalHeap, edit frozen: FrozenSwitches, edit report: Report) {
  proved require heap.is_sound()
  claim heap.is_sound() and heap.keeps_handles(old heap) and heap.keeps_displays(old heap)
  claim heap.values == old heap.values
  claim is_safely_collected(heap.pages, old heap.pages)
  claim is_fully_collected(heap.pages, old heap.pages)

  order = heap.pages_in_order()
  switched = heap.switched_in_order()
  changeable = trace_forward(heap.pages, order, switched)
  needed = trace_backward(heap.pages, order, switched, changeable)
  frozen.note_collection(heap.pages, switched, changeable, needed)
  sweep(edit heap.pages, order, changeable, needed, edit report)
  proof sweeping_is_safe(heap.pages, old heap.pages, changeable, needed)

  words_before = heap.words
  spec swept = heap.pages
  heap.reclaim(order)
  prove every formula: Cell {
    every input: Cell {
      reads(heap.pages, formula, input) == reads(swept, formula, input)
    }
  }

  report.collections += 1
  report.words_freed += words_before - heap.words
}

// Whatever is left either behaves as it did, or could never have changed again.
pub spec fn is_safely_collected(pages: [Page], before: [Page]) -> Bool {
  every cell: Cell {
    if is_in_use(pages, cell) {
      is_in_use(before, cell)
        and (behaves_alike(pages, before, cell)
          or not (can_change(before, cell) or is_active(pages, cell)))
    }
  }
}

// Whatever is left is held, shown or read, and has been frozen unless it can still change.
pub spec fn is_fully_collected(pages: [Page], before: [Page]) -> Bool {
  every cell: Cell {
    if is_in_use(pages, cell) {
      (is_held(pages, cell)
          or is_shown(pages, cell)
          or any formula: Cell { reads(pages, formula, cell) })
        and is_active(pages, cell) == can_change(before, cell)
        and (not is_held(pages, cell) or is_constant(pages, cell) != can_change(before, cell))
    }
  }
}

fn sweep(
  edit pages: [Page],
  order: [PageNumber],
  changeable: [Lanes],
  needed: [Lanes],
  edit report: Report,
) {
  proved require is_wired(pages), is_in_order(pages, order)
  proved require marks_changeable(pages, changeable), marks_needed(pages, needed)
  claim is_swept(pages, old pages, changeable, needed)

  live = List.filled_by(needed.size, number => needed[number] & changeable[number])
  prove every cell: Cell {
    is_marked(live, cell) == (is_marked(needed, cell) and is_marked(changeable, cell))
  }

  prove every cell: Cell {
    if is_marked(needed, cell) { is_in_use(pages, cell) }
  }

  for position, number in order {
    invariant every each: PageNumber {
      if each < pages.size {
        if order[..position].has(each) {
          is_page_swept(pages[each], (old pages)[each], needed[each], live[each], live)
        } else {
          differs_only_in_savings(pages[each], (old pages)[each])
        }
      }
    }

    prove not order[..position].has(number)
    wasteful = pages[number].signals & changeable[number] & ~needed[number]
    report.wasteful_formulas_removed += wasteful.count_ones()
    credit_savings(edit pages, number, wasteful, live)
    sweep_page(edit pages[number], needed[number], live[number], live, edit report)
  }
}

// Removes what isn't needed, and cuts what's needed but can't change off from its inputs.
inline fn sweep_page(
  edit page: Page,
  needed: Lanes,
  live: Lanes,
  all_live: [Lanes],
  edit report: Report,
) {
  claim is_page_swept(page, old page, needed, live, all_live)

  finished = page.active & ~live
  report.signals_removed += (page.signals & ~needed).count_ones()
  report.formulas_frozen += (page.signals & finished & needed).count_ones()
  page.formulas.remove(finished, live)
  page.subscribers.retain(live, all_live)
  page.followers.retain(live, all_live)
  page.savings.retain(live)
  page.tiers.retain(live)
  page.signals &= needed
  page.active = live
  page.constants = needed & ~live
  page.in_use = needed | page.shown
}

// Only one input gets the credit for a removed formula, or an update that changed two of them would
// count it twice. The oldest is the likeliest to be something that lasts, such as a clock.
inline fn credit_savings(edit pages: [Page], page: PageNumber, formulas: Lanes, live: [Lanes]) {
  claim every each in 0..pages.size { differs_only_in_savings(pages[each], (old pages)[each]) }

  for lane in lanes_in(formulas) {
    if oldest_live_input(pages, page, lane, live) is some(input) {
      pages[page_of(input)].savings.count_formula(lane_of(input))
    }
  }
}

fn oldest_live_input(pages: [Page], page: PageNumber, lane: Lane, live: [Lanes]) -> Cell? {
  var oldest: Cell? = none
  pages[page].formulas.each_input(lane, input => {
    if not has_mark(live, input) { return }
    if oldest is some(rival) and birth(pages, rival) <= birth(pages, input) { return }
    oldest = input
  })

  oldest
}
