import livesignals { Graph }
import ./formulas { difference, sum }

// A boat leaves each minute, and its countdown is left subscribed to the clock.
fn run_boats(edit graph: Graph, is_collecting: Bool) {
  clock = graph.source(0)
  for minute in 1..=20 {
    departure = graph.source(minute)
    countdown = graph.formula([departure.signal, clock.signal], difference)
    _ = graph.set(clock, minute)
    graph.release(countdown)
    graph.release(departure.signal)
    if is_collecting { graph.collect() }
  }
}

test "the savings are exact when each removed formula hung on one live signal" {
  var collected = Graph(:manual), leaky = Graph(:manual)
  run_boats(edit collected, true)
  run_boats(edit leaky, false)
  expect leaky.report.recalculations == 210 and leaky.report.recalculations_avoided == 0
  expect collected.report.recalculations == 20 and collected.report.recalculations_avoided == 190
  expect collected.report.wasteful_formulas_removed == 20
}

test "a removed formula counts once, when its oldest surviving input changes" {
  var graph = Graph()
  clock = graph.source(0)
  later = graph.formula([clock.signal], sum)
  wind = graph.source(0)
  graph.release(graph.formula([wind.signal, later, clock.signal, clock.signal], sum))
  graph.collect()
  _ = graph.set(wind, 1)
  expect graph.report.recalculations_avoided == 0
  _ = graph.set(clock, 1)
  expect graph.report.recalculations_avoided == 1
}

test "a removed formula counts when the formula that fed it changes" {
  var graph = Graph()
  clock = graph.source(0)
  later = graph.formula([clock.signal], sum)
  graph.release(graph.formula([later], sum))
  graph.collect()
  for minute in [1, 1, 2] { _ = graph.set(clock, minute) }
  expect graph.report.recalculations_avoided == 2
}

test "a removed formula that nothing could reach wasn't wasting anything" {
  var graph = Graph()
  delay = graph.source(0)
  graph.release(graph.formula([delay.signal], sum))
  graph.end(delay)
  graph.collect()
  expect graph.report.signals_removed == 1 and graph.report.wasteful_formulas_removed == 0
}

test "the savings are lost if they were counted on a departure that's older than the clock" {
  var graph = Graph(:manual)
  is_clock_first = each(true, false)
  (first, second) = (graph.source(0), graph.source(0))
  (clock, departure) = if is_clock_first { (first, second) } else { (second, first) }
  countdown = graph.formula([departure.signal, clock.signal], difference)
  for signal in [countdown, departure.signal] {
    graph.release(signal)
    graph.collect()
  }

  for minute in 1..=3 { _ = graph.set(clock, minute) }
  expect graph.report.wasteful_formulas_removed == 1
  expect graph.report.recalculations_avoided == if is_clock_first { 3 } else { 0 }
}
