import livesignals { Frame, Graph }
import ./formulas { count_steps, difference, plus }

fn values(frames: [Frame]) -> List<Int> { frames.map(frame => frame.value) }

test "a board goes back to its boat after an announcement" {
  var graph = Graph(:manual)
  clock = graph.source(600)
  countdown = graph.formula([graph.constant(615), clock.signal], difference)
  switch = graph.switch(countdown)
  expect graph.shown(graph.show(switch.signal)) == 15
  graph.release(countdown)

  boat = graph.followed(switch)
  expect graph.value(boat) == 15
  expect graph.value(countdown) fails :released
  expect values(graph.point(switch, graph.constant(-1))) == [-1]
  graph.collect()
  expect graph.set(clock, 610).is_empty() and graph.value(boat) == 5

  expect values(graph.point(switch, boat)) == [5]
  graph.release(boat)
  graph.collect()
  expect values(graph.set(clock, 611)) == [4]
}

test "a fold goes on counting for as long as the answer is held" {
  var graph = Graph(:manual)
  x = graph.source(0)
  counter = graph.fold([x.signal], 0, count_steps)
  switch = graph.switch(counter)
  graph.release(counter)
  for value in [1, 2] { _ = graph.set(x, value) }
  answer = graph.followed(switch)
  expect graph.value(answer) == 2

  _ = graph.point(switch, x.signal)
  graph.collect()
  expect graph.report.signals_removed == 0
  _ = graph.set(x, 7)
  expect graph.value(answer) == 3

  graph.release(answer)
  graph.collect()
  expect graph.report.signals_removed == 1 and graph.report.wasteful_formulas_removed == 1
}

test "each answer is a hold of its own, and only the source's own handle ends it" {
  var graph = Graph(:manual)
  x = graph.source(1)
  switch = graph.switch(x.signal)
  (a, b) = (graph.followed(switch), graph.followed(switch))
  graph.release(a)
  expect graph.release(a) fails :released
  _ = graph.set(x, 2)
  expect graph.value(b) == 2

  graph.release(x.signal)
  expect graph.set(x, 3) fails :released
  graph.collect()
  expect graph.value(b) == 2 and graph.is_constant(b) and not graph.is_constant(switch.signal)
}

test "a switch on a switch answers with that switch, and only its own handle locks it" {
  var graph = Graph(:manual)
  (x, y) = (graph.source(1), graph.source(2))
  p = graph.switch(x.signal)
  q = graph.switch(p.signal)
  (answer, kept) = (graph.followed(q), graph.followed(q))
  _ = graph.point(q, x.signal)
  _ = graph.point(p, y.signal)
  expect graph.value(answer) == 2 and graph.value(q.signal) == 1
  expect graph.point(p, answer) fails :loop
  graph.release(answer)
  _ = graph.point(p, x.signal)

  graph.release(p.signal)
  graph.end(x)
  graph.collect()
  expect graph.is_constant(kept) and graph.value(kept) == 1
}

test "a further hold adds no work" {
  var graph = Graph(:manual)
  x = graph.source(1)
  switch = graph.switch(graph.formula([x.signal], plus(_, 1)))
  counter = graph.fold([switch.signal], 0, count_steps)
  for signal in [switch.signal, counter] { _ = graph.show(signal) }
  words = graph.heap_words()
  answer = graph.followed(switch)
  expect graph.heap_words() == words
  expect graph.point(switch, answer).is_empty() and graph.report.recalculations == 0
  expect values(graph.set(x, 2)) == [3, 1] and graph.report.recalculations == 3
}

test "a locked switch can be asked, but not a foreign or a released one" {
  var graph = Graph(:manual), other = Graph(id: 1)
  x = graph.source(1)
  switch = graph.switch(x.signal)
  graph.lock(switch)
  answer = graph.followed(switch)
  expect graph.shown(graph.show(answer)) == 1
  expect values(graph.set(x, 5)) == [5]

  _ = other.switch(other.source(1).signal)
  expect other.followed(switch) fails :foreign
  expect other.release(answer) fails :foreign
  graph.release(switch.signal)
  expect graph.followed(switch) fails :released
  expect graph.value(answer) == 5
}

test "a released answer stays released once its page has been used again" {
  var graph = Graph(:manual), answers = List<livesignals.Signal>()
  for value in 0..3 {
    x = graph.source(value)
    switch = graph.switch(x.signal)
    answer = graph.followed(switch)
    for earlier in answers { expect graph.value(earlier) fails :released }
    answers.push(answer)
    for signal in [x.signal, switch.signal, answer] { graph.release(signal) }
    graph.collect()
    expect graph.heap_words() == 0
  }
}
