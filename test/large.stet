// Runs graphs of a million formulas, which would overflow the stack if any trace were recursive,
// and would hardly finish if an update or a collection took quadratic time.
import livesignals { Frame, Graph, Signal }
import /tests/formulas { sum_plus_one }
import ./support/verify { verify }

const size = 1_000_000

fn deep() {
  var graph = Graph()
  clock = graph.source(0)
  var last = graph.formula([clock.signal], sum_plus_one)
  for _ in 1..size {
    next = graph.formula([last], sum_plus_one)
    graph.release(last)
    last = next
  }

  display = graph.show(last)
  graph.collect()
  verify(graph.set(clock, 5) == [Frame { display, value: size + 5 }], "a change reaches the end")
  graph.release(clock.signal)
  graph.collect()
  verify(graph.is_constant(last) and graph.value(last) == size + 5, "the end is frozen")
  verify(graph.report.signals_removed == size and graph.heap_words() < 20, "the rest is removed")
}

fn wide() {
  var graph = Graph()
  clock = graph.source(0)
  formulas = List.filled_by(size, _ => graph.formula([clock.signal], sum_plus_one))
  total = graph.formula(formulas, sum_plus_one)
  for formula in formulas { graph.release(formula) }
  graph.collect()
  _ = graph.set(clock, 1)
  verify(graph.value(total) == 2 * size + 1, "a formula sees all of its inputs")
  verify(graph.report.recalculations == size + 1, "each formula is recalculated once")
  graph.release(total)
  graph.collect()
  _ = graph.set(clock, 2)
  verify(graph.report.recalculations == size + 1, "nothing is recalculated once it's removed")
  verify(graph.report.recalculations_avoided == size, "the savings are counted")
}

fn chain_on(edit graph: Graph, start: Signal) -> Signal {
  var last = start
  for _ in 0..size / 2 { last = graph.formula([last], sum_plus_one) }
  last
}

fn deep_switches() {
  var graph = Graph()
  clock = graph.source(0)
  upper = graph.switch(clock.signal)
  middle = chain_on(edit graph, upper.signal)
  lower = graph.switch(middle)
  bottom = chain_on(edit graph, lower.signal)
  var is_refused = false
  _ = graph.point(upper, bottom) catch :loop { is_refused = true }
  verify(is_refused, "a long loop is found")
  _ = graph.set_and_point([(clock, 5)], [(upper, bottom), (lower, clock.signal)])
  graph.collect()
  verify(graph.value(middle) == size + 5, "two long chains trade places")
  verify(graph.report.recalculations == size + 2, "each formula and switch is recalculated once")
}

// This would hardly finish if a switch took time for the others that follow the same signal.
fn wide_switches() {
  var graph = Graph()
  clock = graph.source(0)
  spare = graph.switch(graph.constant(7))
  switches = List.filled_by(size, _ => graph.switch(clock.signal))
  boards = switches.map(switch => graph.formula([switch.signal, clock.signal], sum_plus_one))
  for switch in switches { _ = graph.point(switch, spare.signal) }
  verify(boards.all(board => graph.value(board) == 8), "every board follows the spare")
  verify(graph.report.recalculations == 2 * size, "only a switch's own board is recalculated")
  verify(graph.report.collections == 0, "a graph with no garbage isn't traced")
}

// This would hardly finish if a hold took time for the others, on its signal or elsewhere.
fn many_answers() {
  var graph = Graph(:manual)
  clock = graph.source(7)
  board = graph.switch(clock.signal)
  frozen = List.filled_by(size, value => {
    boat = graph.constant(value)
    switch = graph.switch(boat)
    graph.release(boat)
    graph.lock(switch)
    switch
  })

  graph.collect()
  answers = frozen.map(switch => (graph.followed(switch), graph.followed(board)))
  for switch in frozen { graph.release(switch.signal) }
  graph.collect()
  for value, (boat, time) in answers {
    verify(graph.value(boat) == value and graph.value(time) == 7, "each answer has its own hold")
    for signal in [boat, time] { graph.release(signal) }
  }

  graph.collect()
  verify(graph.report.signals_removed == 2 * size, "released answers keep nothing alive")
}

fn main() {
  deep()
  wide()
  deep_switches()
  wide_switches()
  many_answers()
}
