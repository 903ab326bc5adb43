// Times the package on large graphs. The argument is the number of formulas, or else a million.
import livesignals { Collection, Graph, Source }
import random

fn sum(inputs: [Int]) -> Int { inputs.sum() }

fn time(what: Str, count: Int, work: fn() fails livesignals.Problem) {
  start = Clock.monotonic()
  work()
  nanoseconds = F64((Clock.monotonic() - start).micros()) * 1000.0 / F64(count)
  Console.print("{what.pad_end(50)}{nanoseconds.to_fixed(1).pad_start(10)} ns")
}

fn one_clock(size: Int) {
  var graph = Graph(:manual)
  clock = graph.source(0)
  time("add a formula", size, () => {
    for _ in 0..size { _ = graph.formula([clock.signal], sum) }
  })

  time("recalculate a formula, all on one clock", 10 * size, () => {
    for minute in 1..=10 { _ = graph.set(clock, minute) }
  })

  time("collect, for each formula kept", size, () => graph.collect())
}

fn long_chain(size: Int) {
  var graph = Graph(:manual)
  clock = graph.source(0)
  var last = graph.formula([clock.signal], sum)
  for _ in 1..size {
    next = graph.formula([last], sum)
    graph.release(last)
    last = next
  }

  time("recalculate a formula, in one long chain", 10 * size, () => {
    for minute in 1..=10 { _ = graph.set(clock, minute) }
  })

  graph.end(clock)
  time("collect, for each formula removed", size, () => graph.collect())
}

fn small_updates(size: Int) {
  var graph = Graph(:manual), sources = List<Source>(), rng = random.new(1)
  for _ in 0..size {
    source = graph.source(0)
    _ = graph.show(graph.formula([source.signal], sum))
    sources.push(source)
  }

  time("update one display, the same one each time", size, () => {
    for value in 1..=size { _ = graph.set(sources[0], value) }
  })

  time("update one display, a random one each time", size, () => {
    for value in 1..=size { _ = graph.set(sources[rng.below(size)], -value) }
  })
}

// Each boat is displayed for one tick of the clock, and then leaves its subscription behind.
fn turnover(collection: Collection, boats: Int) {
  var graph = Graph(collection)
  clock = graph.source(0)
  time("one of {boats.with_commas()} boats, {collection} collection", boats, () => {
    for minute in 1..=boats {
      delay = graph.source(0)
      expected = graph.formula([clock.signal, delay.signal], sum)
      display = graph.show(expected)
      _ = graph.set(clock, minute)
      graph.close(display)
      graph.release(expected)
      graph.release(delay.signal)
    }
  })
}

fn main() -> u8 {
  size = match Env.args() {
    [] => 1_000_000
    [arg] if arg.to_int() is some(n) and n > 0 => n
    else => {
      Log.line("the argument is a number of formulas, of at least 1")
      return 2
    }
  }

  one_clock(size)
  long_chain(size)
  small_updates(size)
  turnover(:automatic, size)

  // A manual graph that's never collected takes quadratic time, so it gets fewer boats.
  turnover(:manual, size.ceil_div(100))
  0
}
