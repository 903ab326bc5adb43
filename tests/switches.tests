import livesignals { Frame, Graph }
import ./formulas { count_steps, times }

fn values(frames: [Frame]) -> List<Int> { frames.map(frame => frame.value) }

test "a switch can be read, shown, used as an input and released, like any other signal" {
  var graph = Graph(:manual)
  clock = graph.source(600)
  switch = graph.switch(clock.signal)
  expect graph.value(switch.signal) == 600 and graph.heap_words() == 3 + 4
  for _ in 0..2 { _ = graph.show(switch.signal) }
  _ = graph.show(graph.fold([switch.signal], 0, count_steps))
  expect values(graph.set(clock, 601)) == [601, 601, 1] and graph.report.recalculations == 2

  graph.release(switch.signal)
  graph.collect()
  expect values(graph.set(clock, 602)) == [602, 602, 2]
  expect graph.lock(switch) fails :released
  expect graph.switch(switch.signal) fails :released
}

test "nothing on a switch is frozen until it's locked or released" {
  var graph = Graph(:manual)
  switch = graph.switch(graph.constant(4))
  doubled = graph.formula([switch.signal], times(_, 2))
  graph.collect()
  expect not graph.is_constant(switch.signal) and not graph.is_constant(doubled)

  is_kept = each(true, false)
  if is_kept { graph.lock(switch) } else { graph.release(switch.signal) }
  graph.collect()
  expect graph.is_constant(doubled) and graph.value(doubled) == 8
  expect (graph.report.formulas_frozen, graph.report.signals_removed)
    == if is_kept { (2, 0) } else { (1, 1) }
}
