import livesignals { Frame, Graph }
import ./formulas { count_steps, difference, plus, sum, times }
import ./frames { values }

test "a switch can be read, shown, used as an input and released, like any other signal" {
  var graph = Graph(:manual)
  clock = graph.source(600)
  switch = graph.switch(clock.signal)
  expect graph.value(switch.signal) == 600 and graph.heap_words() == 3 + 4
  for _ in 0..2 { _ = graph.show(switch.signal) }
  _ = graph.show(graph.fold([switch.signal], 0, count_steps))
  expect values(graph.set(clock, 601)) == [601, 601, 1] and graph.report.recalculations == 2

  graph.release(switch.signal)
  graph.collect()
  expect values(graph.set(clock, 602)) == [602, 602, 2]
  expect graph.lock(switch) fails :released
  expect graph.switch(switch.signal) fails :released
}

test "nothing on a switch is frozen until it's locked or released" {
  var graph = Graph(:manual)
  switch = graph.switch(graph.constant(4))
  doubled = graph.formula([switch.signal], times(_, 2))
  graph.collect()
  expect not graph.is_constant(switch.signal) and not graph.is_constant(doubled)

  is_kept = each(true, false)
  if is_kept { graph.lock(switch) } else { graph.release(switch.signal) }
  graph.collect()
  expect graph.is_constant(doubled) and graph.value(doubled) == 8
  expect (graph.report.formulas_frozen, graph.report.signals_removed)
    == if is_kept { (2, 0) } else { (1, 1) }
}

test "a board follows the next boat, and the old boat goes" {
  var graph = Graph(:manual)
  clock = graph.source(600)
  departure_a = graph.source(615)
  countdown_a = graph.formula([departure_a.signal, clock.signal], difference)
  switch = graph.switch(countdown_a)
  counter = graph.fold([switch.signal], 0, count_steps)
  (minutes, steps) = (graph.show(switch.signal), graph.show(counter))
  expect graph.shown(minutes) == 15 and graph.shown(steps) == 0
  expect values(graph.set(clock, 610)) == [5, 1]

  delay = graph.source(2)
  time_b = graph.formula([delay.signal], plus(_, 630))
  countdown_b = graph.formula([time_b, clock.signal], difference)
  expect graph.point(switch, countdown_b)
    == [Frame { display: minutes, value: 22 }, Frame { display: steps, value: 2 }]
  expect graph.set(departure_a, 620).is_empty()
  expect values(graph.set(clock, 611)) == [21, 3]

  for signal in [countdown_a, departure_a.signal] { graph.release(signal) }
  graph.collect()
  expect graph.report.signals_removed == 2 and graph.report.wasteful_formulas_removed == 1
  for signal in [countdown_b, time_b] { graph.release(signal) }
  graph.collect()
  expect graph.report.signals_removed == 2
  expect values(graph.set(delay, 5)) == [24, 4]
  expect graph.point(switch, countdown_a) fails :released
}

test "a switch that's pointed at an equal value gives no frame, but follows the new signal" {
  var graph = Graph(:manual)
  (x, y) = (graph.source(7), graph.source(7))
  switch = graph.switch(x.signal)
  for signal in [switch.signal, graph.fold([switch.signal], 0, count_steps)] {
    _ = graph.show(signal)
  }

  expect graph.point(switch, y.signal).is_empty() and graph.report.recalculations == 1
  expect graph.set(x, 8).is_empty() and graph.report.recalculations == 1
  expect values(graph.set(y, 9)) == [9, 1]
}

test "pointing a switch where it already points does nothing" {
  var graph = Graph(:manual)
  (x, y) = (graph.source(1), graph.source(2))
  switch = graph.switch(x.signal)
  _ = graph.show(switch.signal)
  expect graph.point(switch, x.signal).is_empty()
  expect graph.set_and_point([], [(switch, y.signal), (switch, x.signal)]).is_empty()
  expect graph.report.recalculations == 0
}

test "one update can set sources and point a switch" {
  var graph = Graph(:manual)
  (x, y) = (graph.source(1), graph.source(2))
  switch = graph.switch(x.signal)
  total = graph.formula([switch.signal, y.signal], sum)
  counter = graph.fold([total], 0, count_steps)
  expect graph.shown(graph.show(total)) == 3
  _ = graph.show(counter)
  t = graph.formula([y.signal], times(_, 10))
  expect values(graph.set_and_point([(x, 5), (y, 3)], [(switch, t)])) == [33, 1]
  expect graph.report.recalculations == 4
}

test "an update that would leave a loop fails, and changes nothing" {
  var graph = Graph(:manual)
  x = graph.source(1)
  switch = graph.switch(x.signal)
  f = graph.formula([switch.signal], plus(_, 1))
  for target in [switch.signal, f, graph.fold([f], 0, count_steps)] {
    expect graph.point(switch, target) fails :loop
  }

  expect graph.set_and_point([(x, 9)], [(switch, f)]) fails :loop
  expect graph.value(x.signal) == 1 and graph.value(f) == 2
  _ = graph.set_and_point([], [(switch, f), (switch, graph.constant(5))])
  expect graph.value(f) == 6
}

test "two switches can trade places in one update" {
  var graph = Graph(:manual)
  x = graph.source(1)
  p = graph.switch(x.signal)
  f = graph.formula([p.signal], plus(_, 1))
  q = graph.switch(f)
  g = graph.formula([q.signal], times(_, 10))
  expect graph.value(g) == 20
  expect graph.point(p, g) fails :loop

  pointings = [(p, g), (q, x.signal)]
  _ = graph.set_and_point([], if each(true, false) { pointings.reversed() } else { pointings[..] })
  expect [q.signal, g, p.signal, f].map(signal => graph.value(signal)) == [1, 10, 10, 11]
  _ = graph.set(x, 2)
  expect graph.value(f) == 21
}

test "a locked switch can't be pointed, and follows its signal until that's finished" {
  var graph = Graph(:manual)
  switch = graph.switch(graph.constant(4))
  f = graph.formula([switch.signal], times(_, 2))
  graph.collect()
  expect not graph.is_constant(switch.signal) and not graph.is_constant(f)
  z = graph.source(6)
  _ = graph.point(switch, z.signal)
  expect graph.value(f) == 12

  for _ in 0..2 { graph.lock(switch) }
  graph.collect()
  expect not graph.is_constant(switch.signal) and not graph.is_constant(f)
  expect graph.point(switch, z.signal) fails :locked
  _ = graph.set(z, 7)
  expect graph.value(f) == 14

  graph.end(z)
  graph.collect()
  expect graph.is_constant(switch.signal) and graph.is_constant(f)
  expect graph.value(switch.signal) == 7 and graph.value(f) == 14
  expect graph.report.formulas_frozen == 2
  expect graph.point(switch, z.signal) fails :locked
}

test "every entry of an update is checked, and any other problem comes before a loop" {
  var graph = Graph(:manual), other = Graph(id: 1)
  (x, ended, gone) = (graph.source(1), graph.source(2), graph.constant(3))
  (switch, locked, released) = (graph.switch(x.signal), graph.switch(gone), graph.switch(gone))
  graph.end(ended)
  graph.lock(locked)
  for signal in [gone, released.signal] { graph.release(signal) }
  foreign = other.switch(other.constant(0))

  circle = (switch, switch.signal)
  expect graph.set_and_point([(x, 9), (ended, 9)], [circle, (locked, gone)]) fails :ended
  expect graph.set_and_point([(x, 9)], [circle, (locked, gone)]) fails :locked
  expect graph.set_and_point([(x, 9)], [circle, (released, x.signal)]) fails :released
  expect graph.set_and_point([(x, 9)], [circle, (foreign, x.signal)]) fails :foreign
  expect graph.set_and_point([(x, 9)], [(switch, gone), (switch, ended.signal)]) fails :released
  expect graph.set_and_point([(x, 9)], [(switch, foreign.signal), circle]) fails :foreign
  expect graph.switch(foreign.signal) fails :foreign
  expect graph.lock(foreign) fails :foreign
  expect graph.value(x.signal) == 1 and graph.value(switch.signal) == 1
}

test "a loop through a sum of boards is found, but only while it's there" {
  var graph = Graph(:manual)
  x = graph.source(1)
  relay = graph.switch(x.signal)
  boards = List.filled_by(each(3, 300), _ => graph.switch(x.signal))
  total = graph.formula(boards.map(board => board.signal), sum)
  expect graph.shown(graph.show(total)) == boards.size
  for board in boards { _ = graph.point(board, relay.signal) }
  expect graph.point(relay, total) fails :loop

  for board in boards { _ = graph.point(board, x.signal) }
  expect graph.point(relay, total).is_empty() and graph.value(relay.signal) == boards.size
  expect values(graph.set(x, 2)) == [2 * boards.size]
  expect graph.value(relay.signal) == 2 * boards.size
}

test "a chain of wide formulas can be turned round" {
  var graph = Graph(:manual)
  one = graph.constant(1)
  (p, q, r) = (graph.switch(one), graph.switch(one), graph.switch(one))
  sums = [p, q, r].map(switch => graph.formula(List.filled(200, switch.signal), sum))
  displays = sums.map(total => graph.show(total))
  expect graph.point(q, sums[0]) == [Frame { display: displays[1], value: 40_000 }]
  expect graph.point(r, sums[1]) == [Frame { display: displays[2], value: 8_000_000 }]
  expect graph.point(p, sums[2]) fails :loop

  expect graph.set_and_point([], [(p, sums[1]), (q, sums[2]), (r, one)]) == [
    Frame { display: displays[0], value: 8_000_000 },
    Frame { display: displays[2], value: 200 },
  ]
  expect graph.report.recalculations == 9
}
