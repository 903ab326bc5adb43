import livesignals { Frame, Graph }
import ./formulas { count_steps, sum }

test "a formula is frozen only when its last input has ended" {
  var graph = Graph()
  scheduled = graph.source(615)
  delay = graph.source(0)
  departure = graph.formula([scheduled.signal, delay.signal], sum)
  display = graph.show(departure)
  graph.end(scheduled)
  graph.collect()
  expect graph.is_constant(scheduled.signal) and not graph.is_constant(departure)
  expect graph.set(scheduled, 620) fails :ended
  expect graph.set(delay, 4) == [Frame { display, value: 619 }]

  graph.end(delay)
  graph.collect()
  expect graph.is_constant(departure) and graph.report.formulas_frozen == 1
  expect graph.value(departure) == 619 and graph.shown(display) == 619
}

test "one collection freezes a whole branch, and keeps only its result" {
  var graph = Graph()
  gate = graph.source(0)
  passengers = graph.fold([gate.signal], 0, count_steps)
  fares = graph.formula([passengers, passengers], sum)
  graph.release(passengers)
  for card in [71, 72, 73] { _ = graph.set(gate, card) }
  graph.release(gate.signal)
  graph.collect()
  expect graph.is_constant(fares) and graph.value(fares) == 6
  expect graph.report.signals_removed == 2 and graph.report.formulas_frozen == 1
}

test "a frozen display keeps its value after its signal is gone" {
  var graph = Graph()
  delay = graph.source(4)
  display = graph.show(delay.signal)
  graph.release(delay.signal)
  graph.collect()
  graph.collect()
  expect graph.shown(display) == 4 and graph.report.signals_removed == 1
  graph.close(display)
  graph.collect()
  expect graph.report.signals_removed == 1 and graph.heap_words() == Graph().heap_words()
}

test "a frozen signal can be the input of a new formula" {
  var graph = Graph()
  delay = graph.source(4)
  frozen = graph.formula([delay.signal], sum)
  graph.end(delay)
  graph.collect()
  clock = graph.source(0)
  display = graph.show(graph.formula([frozen, clock.signal], sum))
  expect graph.set(clock, 600) == [Frame { display, value: 604 }]
}

test "a formula with no inputs is frozen at the first collection" {
  var graph = Graph()
  nothing = graph.formula([], sum)
  graph.collect()
  expect graph.is_constant(nothing) and graph.value(nothing) == 0
}
