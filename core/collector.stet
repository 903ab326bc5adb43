// A collection traces the graph in both directions, and then sweeps each page.
//
// The forward trace starts at the sources that can still fire, and finds what's changeable. The
// backward trace starts at the displays and the held signals, and finds what's needed. The forward
// one has to come first, because a formula that can't change no longer needs its inputs.
import ./cells { Cell, Lane, Lanes, PageNumber, has_lane, lanes_in, lane_of, page_of }
import ./heap { Page, SignalHeap }
import ./report { Report }
import ./traces { trace_backward, trace_forward }

pub fn collect(edit heap: SignalHeap, edit report: Report) {
  proved require heap.is_sound()

  order = heap.pages_in_order()
  changeable = trace_forward(heap.pages, order)
  needed = trace_backward(heap.pages, order, changeable)
  live = List.filled_by(needed.size, number => needed[number] & changeable[number])
  for number in order {
    wasteful = heap.pages[number].signals & changeable[number] & ~needed[number]
    report.wasteful_formulas_removed += wasteful.count_ones()
    for lane in lanes_in(wasteful) { credit_savings(edit heap, number, lane, live) }
    sweep(edit heap.pages[number], needed[number], live[number], edit report)
    heap.pages[number].subscribers.retain(live[number], live)
  }

  words_before = heap.words
  heap.reclaim(order)
  report.collections += 1
  report.words_freed += words_before - heap.words
}

// Removes what isn't needed, and cuts what's needed but can't change off from its inputs.
fn sweep(edit page: Page, needed: Lanes, live: Lanes, edit report: Report) {
  finished = page.active & ~live
  report.signals_removed += (page.signals & ~needed).count_ones()
  report.formulas_frozen += (page.signals & finished & needed).count_ones()
  page.formulas.remove(finished, live)
  page.signals &= needed
  page.active = live
  page.constants = needed & ~live
  page.in_use = needed | page.shown
}

// Only one input gets the credit for a removed formula, or an update that changed two of them would
// count it twice. The oldest is the likeliest to be something that lasts, such as a clock.
fn credit_savings(edit heap: SignalHeap, page: PageNumber, lane: Lane, live: [Lanes]) {
  var oldest: Cell? = none
  heap.pages[page].formulas.each_input(lane, input => {
    if not has_lane(live[page_of(input)], lane_of(input)) { return }
    if oldest is some(rival) and heap.birth(rival) <= heap.birth(input) { return }
    oldest = input
  })

  if oldest is some(input) {
    heap.pages[page_of(input)].subscribers.add_savings(lane_of(input), 1)
  }
}
