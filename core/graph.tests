// These tests look at what a caller can't see. The rest are in tests/.

import ./heap { overhead_of }
import ./page_handles { nearly_worn_out, wear_out }
import ./pools { deep_level }
import ./savings { fill_up }

fn plus(inputs: [Int], amount: Int) -> Int { inputs[0] + amount }

test "a removed formula's function is dropped with it" {
  var graph = Graph()
  clock = graph.source(0)
  formulas = List.filled_by(5, amount => graph.formula([clock.signal], plus(_, amount)))
  for index in [0, 1, 3] { graph.release(formulas[index]) }
  graph.collect()
  :batch(batch) = graph.heap.pages[1].formulas else panic("the formulas are in the second page")
  expect batch.rules
    == :separate([none, none, :stateless(plus(_, 2)), none, :stateless(plus(_, 4))])
}

test "a page's list of audiences is dropped once its signals have finished" {
  var graph = Graph(:manual)
  delay = graph.source(0)
  for amount in 0..2 { _ = graph.formula([delay.signal], plus(_, amount)) }
  expect not graph.heap.pages[0].subscribers.audiences.is_empty()
  graph.end(delay)
  graph.collect()
  expect graph.heap.pages[0].subscribers.audiences.is_empty()
}

test "the savings stop growing instead of overflowing" {
  var graph = Graph()
  clock = graph.source(0)
  fill_up(edit graph.heap.pages[0].savings, 0)
  graph.release(graph.formula([clock.signal], plus(_, 1)))
  graph.collect()
  _ = graph.set(clock, 1)
  expect graph.report.recalculations_avoided == u32.max_value()
  graph.report.recalculations_avoided = Int.max_value() - 1
  _ = graph.set(clock, 2)
  expect graph.report.recalculations_avoided == Int.max_value()
}

test "a few signals that outlast their neighbors don't each keep a page" {
  var graph = Graph()
  clock = graph.source(0)
  for count in 0..20_000 {
    formula = graph.formula([clock.signal], plus(_, count))
    if count % 64 != 0 { graph.release(formula) }
  }

  expect graph.heap.pages.size < 60
}

test "a page that has run out of generations isn't used again" {
  var graph = Graph(:manual)
  graph.release(graph.constant(1))
  graph.collect()
  graph.heap.pages[0].holds = nearly_worn_out()
  last = graph.constant(2)
  graph.release(last)
  graph.collect()
  expect last.cell == 0 and graph.constant(3).cell == lanes_per_page
  expect graph.value(last) fails :released
}

test "a worn-out page that's partly in use isn't filled again" {
  var graph = Graph(:manual)
  signals = List.filled_by(8 * lanes_per_page, value => graph.constant(value))
  for position, signal in signals {
    if position % lanes_per_page != 0 { graph.release(signal) }
  }

  // All eight pages are now sparse enough to be filled, and the first would be chosen first.
  wear_out(edit graph.heap.pages[0].holds)
  graph.collect()
  pages = List.filled_by(8 * lanes_per_page, _ => graph.constant(0).cell / lanes_per_page)
  expect not pages.has(0) and pages.has(1)
  expect graph.value(signals[0]) == 0
  expect graph.value(signals[1]) fails :released
}

test "a page that wears out while it's being filled isn't returned to" {
  var graph = Graph(:manual)
  graph.release(graph.constant(1))
  graph.collect()
  graph.heap.pages[0].holds = nearly_worn_out()
  for count in 0..40 * lanes_per_page {
    signal = graph.constant(count)
    expect (signal.cell < lanes_per_page) == (count < lanes_per_page)
    if count % 32 != 0 { graph.release(signal) }
    if count % 20 == 0 { graph.collect() }
  }
}

test "what heap_words leaves out doesn't grow as boats come and go" {
  var graph = Graph()
  clock = graph.source(0)
  _ = graph.show(clock.signal)
  for minute in 1..=5000 {
    countdown = graph.formula([clock.signal], plus(_, minute))
    displays = [graph.show(countdown), graph.show(countdown)]
    _ = graph.set(clock, minute)
    for display in displays { graph.close(display) }
    graph.release(countdown)
    overhead = overhead_of(graph.heap)
    expect overhead.display_blocks <= 3 and overhead.pages <= 5 and overhead.pools <= 4
  }
}

test "ranks don't run out as deep formulas come and go" {
  var graph = Graph(:manual), last = graph.source(0).signal
  for _ in 0..deep_level { last = graph.formula([last], plus(_, 1)) }
  for _ in 0..10 {
    for _ in 0..2 * lanes_per_page { graph.release(graph.formula([last], plus(_, 1))) }
    expect graph.heap.pages.all(page => page.rank <= deep_level + 2)
    graph.collect()
  }
}

test "a formula on a frozen switch isn't switched, even in a cell that was" {
  var graph = Graph(:manual)
  switch = graph.switch(graph.constant(1))
  graph.release(graph.formula([switch.signal], plus(_, 1)))
  graph.lock(switch)
  graph.collect()
  _ = graph.formula([switch.signal], plus(_, 1))
  expect graph.heap.pages.all(page => page.tiers.switched == 0)
}
