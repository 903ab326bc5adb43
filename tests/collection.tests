import livesignals { Frame, Graph }
import ./formulas { count_steps, divided, sum }

test "a branch stays while it's displayed, and goes when it isn't" {
  var graph = Graph()
  clock = graph.source(0)
  empty_size = graph.heap_words()
  hour = graph.formula([clock.signal], divided(_, 60))
  doubled = graph.formula([hour, hour], sum)
  display = graph.show(doubled)
  graph.release(hour)
  graph.release(doubled)
  graph.collect()
  expect graph.report.signals_removed == 0
  expect graph.set(clock, 60) == [Frame { display, value: 2 }]

  graph.close(display)
  graph.collect()
  expect graph.report.signals_removed == 2 and graph.heap_words() == empty_size
}

test "a held signal keeps its state, and keeps counting, with nothing to display it" {
  var graph = Graph()
  clock = graph.source(0)
  hour = graph.formula([clock.signal], divided(_, 60))
  hours_open = graph.fold([hour], 100, count_steps)
  graph.release(hour)
  _ = graph.set(clock, 60)
  graph.collect()
  expect graph.value(hours_open) == 101
  _ = graph.set(clock, 120)
  expect graph.shown(graph.show(hours_open)) == 102
}

test "the report has the words that were freed" {
  var graph = Graph()
  clock = graph.source(0)
  for _ in 0..10 { graph.release(graph.formula([clock.signal], sum)) }
  before = graph.heap_words()
  graph.collect()
  graph.collect()
  expect graph.report.collections == 2
  expect graph.report.words_freed == before - graph.heap_words()
}

// The size is kept as a running total, and each collection counts it again.
test "heap_words counts each signal, input and display" {
  var graph = Graph(:manual), sizes = List<Int>()
  input_count = each(1, 3, 5)
  clock = graph.source(0)
  sizes.push(graph.heap_words())
  total = graph.formula(List.filled(input_count, clock.signal), sum)
  sizes.push(graph.heap_words())
  for _ in 0..2 {
    _ = graph.show(total)
    sizes.push(graph.heap_words())
  }

  expect sizes == [3, 6 + input_count, 7 + input_count, 12 + input_count]
  graph.collect()
  expect graph.heap_words() == 12 + input_count and graph.report.words_freed == 0

  // Only the two displays outlive this.
  graph.release(clock.signal)
  graph.release(total)
  graph.collect()
  expect graph.heap_words() == 8
}

test "two displays outlive their switch" {
  var graph = Graph(:manual)
  x = graph.source(5)
  switch = graph.switch(x.signal)
  displays = [graph.show(switch.signal), graph.show(switch.signal)]
  expect graph.heap_words() == 13

  for signal in [x.signal, switch.signal] { graph.release(signal) }
  graph.collect()
  expect displays.map(display => graph.shown(display)) == [5, 5] and graph.heap_words() == 8
  expect graph.report.signals_removed == 2 and graph.report.words_freed == 5
  expect graph.report.formulas_frozen == 0 and graph.report.wasteful_formulas_removed == 0
}
