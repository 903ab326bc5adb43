import livesignals { Graph }
import random
import ./formulas { difference, plus, sum }
import ./model { Model }
import ./runs { Run }
import ./trial { Trial }

test "a steady turnover of boats needs bounded memory and bounded work" {
  var graph = Graph()
  clock = graph.source(0)
  for minute in 1..=5000 {
    departure = graph.constant(minute)
    countdown = graph.formula([departure, clock.signal], difference)
    display = graph.show(countdown)
    before = graph.report.recalculations
    _ = graph.set(clock, minute)
    expect graph.report.recalculations - before < 50 and graph.heap_words() < 1200
    graph.close(display)
    graph.release(countdown)
    graph.release(departure)
  }
}

type Loss = release | end | close

test "updates alone bring on a collection, but only once something has been given up" {
  var graph = Graph()
  clock = graph.source(0)
  delay = graph.source(0)
  total = graph.formula([clock.signal, delay.signal], sum)
  display = graph.show(total)
  for minute in 1..=2000 { _ = graph.set(clock, minute) }
  expect graph.report.collections == 0

  match each(Loss.all) {
    :release => graph.release(total)
    :end => graph.end(delay)
    :close => graph.close(display)
  }

  for minute in 1..=2000 { _ = graph.set(clock, minute) }
  expect graph.report.collections == 1
}

test "a large graph isn't traced again for each small change" {
  var graph = Graph()
  clock = graph.source(0)
  for _ in 0..10_000 { _ = graph.formula([clock.signal], sum) }
  graph.collect()
  for value in 0..10_000 { graph.release(graph.constant(value)) }
  expect graph.report.collections == 1
}

test "an abandoned formula with many inputs is collected after a few updates" {
  var graph = Graph()
  gates = List.filled_by(2000, _ => graph.source(0))
  total = graph.formula(gates.map(gate => gate.signal), sum)
  graph.collect()
  graph.release(total)
  for passengers in 1..=100 { _ = graph.set(gates[0], passengers) }
  expect graph.report.signals_removed == 1 and graph.report.recalculations < 20
}

test "a switch brings on a collection only once it's locked, or leaves a released signal" {
  var graph = Graph()
  (clock, wind) = (graph.source(0), graph.source(1))
  countdown = graph.formula([clock.signal], sum)
  (board, restless) = (graph.switch(countdown), graph.switch(wind.signal))
  graph.release(countdown)
  graph.collect()
  for _ in 0..1000 {
    for target in [clock, wind] { _ = graph.point(restless, target.signal) }
    _ = graph.point(restless, board.signal)
  }

  expect graph.report.collections == 1
  is_locked = each(true, false)
  if is_locked { graph.lock(board) } else { _ = graph.point(board, clock.signal) }
  for minute in 1..=2000 { _ = graph.set(clock, minute) }
  expect graph.report.collections == 2 and graph.report.signals_removed == Int(not is_locked)
}

test "an abandoned branch is collected if pointing a switch keeps having to reorder it" {
  var graph = Graph()
  clock = graph.source(0)
  (switch, relay) = (graph.switch(clock.signal), graph.switch(clock.signal))
  branch = List.filled_by(2000, _ => graph.formula([switch.signal], sum))
  graph.collect()
  for formula in branch { graph.release(formula) }
  for _ in 0..10 {
    for target in [relay.signal, clock.signal] { _ = graph.point(switch, target) }
  }

  expect graph.report.signals_removed == branch.size
}

test "releasing an answer brings on no collection while its signal has another hold" {
  var graph = Graph()
  clock = graph.source(0)
  (first, second) = (graph.switch(clock.signal), graph.switch(clock.signal))
  for _ in 0..1000 { _ = graph.formula([first.signal], sum) }
  graph.collect()
  for minute in 1..=200 {
    graph.release(graph.followed(second))
    _ = graph.set(clock, minute)
  }

  expect graph.report.collections == 1
}

test "releasing an answer brings on a collection if it's the last hold" {
  var graph = Graph()
  clock = graph.source(0)
  countdown = graph.formula([clock.signal], plus(_, 1))
  board = graph.switch(countdown)
  graph.release(countdown)
  answer = graph.followed(board)
  _ = graph.point(board, clock.signal)
  graph.collect()
  expect graph.report.signals_removed == 0

  graph.release(answer)
  for minute in 1..=2000 { _ = graph.set(clock, minute) }
  expect graph.report.signals_removed == 1
}

// Adding constants is work that gives nothing up.
fn would_collect(graph: Graph) -> Bool {
  var busy = copy graph
  for _ in 0..100 + graph.heap_words() { _ = busy.constant(0) }
  busy.report.collections > graph.report.collections
}

// What a collection starts from, apart from the displays.
fn roots_of(model: Model) -> List<(Bool, Bool)> {
  model.nodes.map(
    node => (node.is_held or node.extra_holds > 0, node.can_be_set or node.can_be_pointed)
  )
}

// This may end a source or lock a switch for the second time.
fn give_something_up(edit trial: Trial, edit rng: random.Rng) {
  pick = u8(rng.below(256))
  match rng.below(4) {
    0 => trial.run([:release(pick)])
    1 => trial.run([:release_answer(pick)])
    2 => if rng.choice(trial.sources.keys()) is some(node) and trial.model.nodes[node].is_held {
      trial.end(node)
    }
    else => if rng.choice(trial.switches.keys()) is some(node) and trial.model.nodes[node].is_held {
      trial.lock(node)
    }
  }
}

test "a call brings on a collection just if it lets go of a signal, or ends or locks one" (
  seed: u32,
) {
  var trial = Trial { graph: Graph() }, rng = random.new(seed)
  for step in Run.with_questions.steps(seed).first_items(100) {
    if step is not :release(_) | :release_answer(_) | :lock(_) {
      trial.run([step])
      continue
    }

    trial.collect()
    before = roots_of(trial.model)
    give_something_up(edit trial, edit rng)
    expect would_collect(trial.graph) == (roots_of(trial.model) != before)
  }
}
