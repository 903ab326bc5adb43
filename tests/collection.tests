import livesignals { Frame, Graph }
import ./formulas { count_steps, divided, sum }

test "a branch stays while it's displayed, and goes when it isn't" {
  var graph = Graph()
  clock = graph.source(0)
  empty_size = graph.heap_words()
  hour = graph.formula([clock.signal], divided(_, 60))
  doubled = graph.formula([hour, hour], sum)
  display = graph.show(doubled)
  graph.release(hour)
  graph.release(doubled)
  graph.collect()
  expect graph.report.signals_removed == 0
  expect graph.set(clock, 60) == [Frame { display, value: 2 }]

  graph.close(display)
  graph.collect()
  expect graph.report.signals_removed == 2 and graph.heap_words() == empty_size
}

test "a held signal keeps its state, and keeps counting, with nothing to display it" {
  var graph = Graph()
  clock = graph.source(0)
  hour = graph.formula([clock.signal], divided(_, 60))
  hours_open = graph.fold([hour], 100, count_steps)
  graph.release(hour)
  _ = graph.set(clock, 60)
  graph.collect()
  expect graph.value(hours_open) == 101
  _ = graph.set(clock, 120)
  expect graph.shown(graph.show(hours_open)) == 102
}

test "the report has the words that were freed" {
  var graph = Graph()
  clock = graph.source(0)
  for _ in 0..10 { graph.release(graph.formula([clock.signal], sum)) }
  before = graph.heap_words()
  graph.collect()
  graph.collect()
  expect graph.report.collections == 2
  expect graph.report.words_freed == before - graph.heap_words()
}
