import livesignals { Graph, Signal, Switch }
import ./formulas { count_steps, difference, plus }
import ./frames { values }

test "a board goes back to its boat after an announcement" {
  var graph = Graph(:manual)
  clock = graph.source(600)
  countdown = graph.formula([graph.constant(615), clock.signal], difference)
  switch = graph.switch(countdown)
  expect graph.shown(graph.show(switch.signal)) == 15
  graph.release(countdown)

  boat = graph.followed(switch)
  expect graph.value(boat) == 15
  expect graph.value(countdown) fails :released
  expect values(graph.point(switch, graph.constant(-1))) == [-1]
  graph.collect()
  expect graph.set(clock, 610).is_empty() and graph.value(boat) == 5

  expect values(graph.point(switch, boat)) == [5]
  graph.release(boat)
  graph.collect()
  expect values(graph.set(clock, 611)) == [4]
}

test "a fold goes on counting for as long as the answer is held" {
  var graph = Graph(:manual)
  x = graph.source(0)
  counter = graph.fold([x.signal], 0, count_steps)
  switch = graph.switch(counter)
  graph.release(counter)
  for value in [1, 2] { _ = graph.set(x, value) }
  answer = graph.followed(switch)
  expect graph.value(answer) == 2

  _ = graph.point(switch, x.signal)
  graph.collect()
  expect graph.report.signals_removed == 0
  _ = graph.set(x, 7)
  expect graph.value(answer) == 3

  graph.release(answer)
  graph.collect()
  expect graph.report.signals_removed == 1 and graph.report.wasteful_formulas_removed == 1
}

test "each answer is a hold of its own, and only the source's own handle ends it" {
  var graph = Graph(:manual)
  x = graph.source(1)
  switch = graph.switch(x.signal)
  (a, b) = (graph.followed(switch), graph.followed(switch))
  graph.release(a)
  expect graph.release(a) fails :released
  _ = graph.set(x, 2)
  expect graph.value(b) == 2

  graph.release(x.signal)
  expect graph.set(x, 3) fails :released
  graph.collect()
  expect graph.value(b) == 2 and graph.is_constant(b) and not graph.is_constant(switch.signal)
}

test "a switch on a switch answers with that switch, and only its own handle locks it" {
  var graph = Graph(:manual)
  (x, y) = (graph.source(1), graph.source(2))
  p = graph.switch(x.signal)
  q = graph.switch(p.signal)
  (answer, kept) = (graph.followed(q), graph.followed(q))
  _ = graph.point(q, x.signal)
  _ = graph.point(p, y.signal)
  expect graph.value(answer) == 2 and graph.value(q.signal) == 1
  expect graph.point(p, answer) fails :loop
  graph.release(answer)
  _ = graph.point(p, x.signal)

  graph.release(p.signal)
  graph.end(x)
  graph.collect()
  expect graph.is_constant(kept) and graph.value(kept) == 1
}

test "a further hold adds no work" {
  var graph = Graph(:manual)
  x = graph.source(1)
  switch = graph.switch(graph.formula([x.signal], plus(_, 1)))
  counter = graph.fold([switch.signal], 0, count_steps)
  for signal in [switch.signal, counter] { _ = graph.show(signal) }
  words = graph.heap_words()
  answer = graph.followed(switch)
  expect graph.heap_words() == words
  expect graph.point(switch, answer).is_empty() and graph.report.recalculations == 0
  expect values(graph.set(x, 2)) == [3, 1] and graph.report.recalculations == 3
}

test "a locked switch can be asked, but not a foreign or a released one" {
  var graph = Graph(:manual), other = Graph(id: 1)
  x = graph.source(1)
  switch = graph.switch(x.signal)
  graph.lock(switch)
  answer = graph.followed(switch)
  expect graph.shown(graph.show(answer)) == 1
  expect values(graph.set(x, 5)) == [5]

  _ = other.switch(other.source(1).signal)
  expect other.followed(switch) fails :foreign
  expect other.release(answer) fails :foreign
  graph.release(switch.signal)
  expect graph.followed(switch) fails :released
  expect graph.value(answer) == 5
}

test "a released answer stays released once its page has been used again" {
  var graph = Graph(:manual), answers = List<Signal>()
  for value in 0..3 {
    x = graph.source(value)
    switch = graph.switch(x.signal)
    answer = graph.followed(switch)
    for earlier in answers { expect graph.value(earlier) fails :released }
    answers.push(answer)
    for signal in [x.signal, switch.signal, answer] { graph.release(signal) }
    graph.collect()
    expect graph.heap_words() == 0
  }
}

fn frozen_switch(edit graph: Graph, target: Signal) -> Switch {
  switch = graph.switch(target)
  graph.lock(switch)
  graph.collect()
  expect graph.is_constant(switch.signal)
  switch
}

// Only pointing a switch where it already points takes no recalculation.
fn are_one_signal(edit graph: Graph, a: Signal, b: Signal) -> Bool {
  before = graph.report.recalculations
  probe = graph.switch(a)
  _ = graph.point(probe, b)
  graph.release(probe.signal)
  graph.report.recalculations == before
}

test "a frozen switch answers with the signal that it followed, if that's still there" {
  var graph = Graph(:manual), target = graph.constant(4)
  for _ in 0..each(0, 1, 40) { target = graph.formula([target], plus(_, 0)) }
  inner = frozen_switch(edit graph, target)
  outer = frozen_switch(edit graph, inner.signal)
  (near, far) = (graph.followed(outer), graph.followed(inner))
  expect are_one_signal(edit graph, near, inner.signal) and are_one_signal(edit graph, far, target)
  expect not are_one_signal(edit graph, near, far)
}

test "a frozen switch keeps nothing alive, and doesn't answer with what took its signal's cell" {
  var graph = Graph(:manual)
  x = graph.source(7)
  graph.end(x)
  switch = frozen_switch(edit graph, x.signal)
  graph.release(x.signal)
  graph.collect()
  expect graph.report.signals_removed == 1 and graph.heap_words() == 3

  newcomer = if each(true, false) { graph.source(7).signal } else { graph.constant(each(7, 8)) }
  answer = graph.followed(switch)
  expect graph.value(answer) == 7 and graph.is_constant(answer)
  expect not are_one_signal(edit graph, answer, newcomer)
  graph.release(switch.signal)
  graph.collect()
  expect graph.value(answer) == 7
}

test "all the answers for a removed signal are one signal" {
  var graph = Graph(:manual)
  x = graph.constant(7)
  (p, q) = (frozen_switch(edit graph, x), frozen_switch(edit graph, x))
  graph.release(x)
  graph.collect()
  (a, b) = (graph.followed(p), graph.followed(q))
  expect are_one_signal(edit graph, a, b)

  // This one only ever followed x's stand-in, which in one of the runs is then removed too.
  r = frozen_switch(edit graph, a)
  (gone, left) = if each(true, false) { (p, q) } else { (q, p) }
  for signal in [a, b, gone.signal] { graph.release(signal) }
  graph.collect()
  (c, d) = (graph.followed(left), graph.followed(r))
  expect are_one_signal(edit graph, c, d) and graph.value(d) == 7
}

test "a switch that's frozen just as its signal is removed answers as earlier ones do" {
  var graph = Graph(:manual)
  inner = frozen_switch(edit graph, graph.constant(7))
  (early, late) = (frozen_switch(edit graph, inner.signal), graph.switch(inner.signal))
  graph.lock(late)
  graph.release(inner.signal)
  graph.collect()
  (a, b) = (graph.followed(early), graph.followed(late))
  expect are_one_signal(edit graph, a, b)
}

test "the newer of the two middle switches stands in for their signal" {
  var graph = Graph(:manual)
  seven = graph.constant(7)
  (a, b, c, d) =
    (graph.switch(seven), graph.switch(seven), graph.switch(seven), graph.switch(seven))
  for switch in [a, b, c, d] { graph.lock(switch) }
  graph.release(seven)
  graph.collect()
  answer = graph.followed(a)

  // The answer holds c, so releasing that removes one signal fewer than releasing b does.
  (middle, removed, words) = each((b, 4, 3), (c, 3, 6))
  for switch in [a, middle, d] { graph.release(switch.signal) }
  graph.collect()
  expect graph.value(answer) == 7
  expect graph.report.signals_removed == removed and graph.heap_words() == words
}

test "a copy of a graph goes its own way" {
  var original = Graph(:manual)
  x = original.source(1)
  switch = original.switch(x.signal)
  display = original.show(switch.signal)
  answer = original.followed(switch)
  var duplicate = copy original
  for signal in [answer, x.signal] { original.release(signal) }
  original.collect()

  expect values(duplicate.set(x, 2)) == [2] and duplicate.value(answer) == 2
  expect original.shown(display) == 1
  expect original.value(answer) fails :released
}
