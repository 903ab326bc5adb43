import livesignals { Frame, Graph }
import ./formulas { count_steps, difference, divided, sum }

test "a formula follows its inputs" {
  var graph = Graph()
  clock = graph.source(600)
  minutes_left = graph.formula([graph.constant(615), clock.signal], difference)
  expect graph.value(minutes_left) == 15
  _ = graph.set(clock, 610)
  expect graph.value(minutes_left) == 5
}

test "a fold steps once in an update, however many paths lead to it" {
  var graph = Graph()
  clock = graph.source(0)
  near = graph.formula([clock.signal], sum)
  far = graph.formula([near, near], sum)
  steps = graph.fold([clock.signal, far, near], 0, count_steps)
  expect graph.value(steps) == 0
  _ = graph.set(clock, 1)
  expect graph.value(steps) == 1 and graph.value(far) == 2
}

test "an update stops at a value that stays the same" {
  var graph = Graph()
  clock = graph.source(0)
  hour = graph.formula([clock.signal], divided(_, 60))
  ticks = graph.fold([clock.signal], 0, count_steps)
  hours = graph.fold([hour], 0, count_steps)
  for minute in [0, 30, 30, 59, 60] { _ = graph.set(clock, minute) }
  expect graph.value(ticks) == 3 and graph.value(hours) == 1
}

test "an ended source keeps its value, and can't be set" {
  var graph = Graph()
  delay = graph.source(4)
  graph.end(delay)
  graph.end(delay)
  expect graph.set(delay, 5) fails :ended
  expect graph.value(delay.signal) == 4
}

test "a released signal is refused, even after another has taken its place" {
  var graph = Graph()
  gone = graph.source(1)
  graph.release(gone.signal)
  other = graph.source(2)
  expect graph.value(gone.signal) fails :released
  expect graph.is_constant(gone.signal) fails :released
  expect graph.show(gone.signal) fails :released
  expect graph.set(gone, 3) fails :released
  expect graph.set_together([(other, 3), (gone, 3)]) fails :released
  expect graph.end(gone) fails :released
  expect graph.release(gone.signal) fails :released
  expect graph.formula([other.signal, gone.signal], sum) fails :released
  expect graph.fold([gone.signal], 0, count_steps) fails :released
  expect graph.value(other.signal) == 2
}

test "sources that are set together make one update" {
  var graph = Graph()
  departure = graph.source(615)
  clock = graph.source(600)
  countdown = graph.show(graph.formula([departure.signal, clock.signal], difference))
  steps = graph.fold([departure.signal, clock.signal], 0, count_steps)
  expect graph.set_together([(clock, 601), (departure, 616)]).is_empty()
  expect graph.shown(countdown) == 15 and graph.value(steps) == 1

  // The clock ends up where it was, so nothing has changed.
  expect graph.set_together([(clock, 700), (clock, 601)]).is_empty()
  expect graph.value(steps) == 1
}

test "if one of the sources can't be set, none of them is" {
  var graph = Graph()
  clock = graph.source(600)
  ended = graph.source(0)
  graph.end(ended)
  expect graph.set_together([(clock, 601), (ended, 1)]) fails :ended
  expect graph.value(clock.signal) == 600
}

fn signed_like(inputs: [Int], sign: F64) -> Int {
  if 1.0 / sign < 0.0 { -inputs[0] } else { inputs[0] }
}

test "each formula keeps its own arguments, even if they're equal to another's" {
  var graph = Graph()
  clock = graph.source(0)
  formulas = [0.0, -0.0].map(sign => graph.formula([clock.signal], signed_like(_, sign)))
  _ = graph.set(clock, 5)
  expect formulas.map(formula => graph.value(formula)) == [5, -5]
}

fn times<factor>(inputs: [Int]) -> Int { inputs[0] * factor }

test "each formula keeps its own function, even if it prints like another's" {
  var graph = Graph()
  clock = graph.source(0)
  doubled = graph.formula([clock.signal], times<2>(_))
  tripled = graph.formula([clock.signal], times<3>(_))
  _ = graph.set(clock, 5)
  expect graph.value(doubled) == 10 and graph.value(tripled) == 15
}

test "an empty update does nothing, and a value can go from the smallest to the largest" {
  var graph = Graph(:manual)
  x = graph.source(Int.min_value())
  display = graph.show(graph.switch(x.signal).signal)
  counter = graph.fold([], 9, count_steps)
  expect graph.set_together([]).is_empty() and graph.set_and_point([], []).is_empty()
  expect graph.report.recalculations == 0

  expect graph.set(x, Int.max_value()) == [Frame { display, value: 9_223_372_036_854_775_807 }]
  expect graph.report.recalculations == 1
  graph.collect()
  expect graph.is_constant(counter) and graph.value(counter) == 9
}
