// Times the package on large graphs. The argument is the number of formulas, or else a million.
import livesignals { Collection, Display, Graph, Signal, Source }
import random

fn sum(inputs: [Int]) -> Int { inputs.sum() }

fn time(what: Str, count: Int, work: fn() fails livesignals.Problem) {
  start = Clock.monotonic()
  work()
  nanoseconds = F64((Clock.monotonic() - start).micros()) * 1000.0 / F64(count)
  Console.print("{what.pad_end(50)}{nanoseconds.to_fixed(1).pad_start(10)} ns")
}

fn one_clock(size: Int) {
  var graph = Graph(:manual)
  clock = graph.source(0)
  time("add a formula", size, () => {
    for _ in 0..size { _ = graph.formula([clock.signal], sum) }
  })

  time("recalculate a formula, all on one clock", 10 * size, () => {
    for minute in 1..=10 { _ = graph.set(clock, minute) }
  })

  time("collect, for each formula kept", size, () => graph.collect())
}

fn long_chain(size: Int) {
  var graph = Graph(:manual)
  clock = graph.source(0)
  var last = graph.formula([clock.signal], sum)
  for _ in 1..size {
    next = graph.formula([last], sum)
    graph.release(last)
    last = next
  }

  time("recalculate a formula, in one long chain", 10 * size, () => {
    for minute in 1..=10 { _ = graph.set(clock, minute) }
  })

  graph.end(clock)
  time("collect, for each formula removed", size, () => graph.collect())
}

fn small_updates(size: Int) {
  var graph = Graph(:manual), sources = List<Source>(), rng = random.new(1)
  for _ in 0..size {
    source = graph.source(0)
    _ = graph.show(graph.formula([source.signal], sum))
    sources.push(source)
  }

  time("update one display, the same one each time", size, () => {
    for value in 1..=size { _ = graph.set(sources[0], value) }
  })

  time("update one display, a random one each time", size, () => {
    for value in 1..=size { _ = graph.set(sources[rng.below(size)], -value) }
  })
}

// Each boat is displayed for one tick of the clock, and then leaves its subscription behind.
fn turnover(collection: Collection, boats: Int) {
  var graph = Graph(collection)
  clock = graph.source(0)
  time("one of {boats.with_commas()} boats, {collection} collection", boats, () => {
    for minute in 1..=boats {
      delay = graph.source(0)
      expected = graph.formula([clock.signal, delay.signal], sum)
      display = graph.show(expected)
      _ = graph.set(clock, minute)
      graph.close(display)
      graph.release(expected)
      graph.release(delay.signal)
    }
  })
}

fn one_signal_on_many_displays(size: Int) {
  var graph = Graph(:manual), total = 0
  clock = graph.source(0)
  displays = List.filled_by(size, _ => graph.show(clock.signal))
  time("update a display, all on one signal", 10 * size, () => {
    for minute in 1..=10 { _ = graph.set(clock, minute) }
  })

  time("read a display", size, () => {
    for display in displays { total += graph.shown(display) }
  })

  if total != 10 * size { panic("a display is out of date") }
}

fn tiny_graphs(count: Int) {
  time("make, update and drop a graph of two formulas", count, () => {
    for value in 1..=count {
      var graph = Graph()
      clock = graph.source(0)
      _ = graph.show(graph.formula([clock.signal, graph.formula([clock.signal], sum)], sum))
      _ = graph.set(clock, value)
    }
  })
}

// No two formulas are wired alike. Each has up to five inputs, drawn from all that came before it.
fn tangle(size: Int) {
  var graph = Graph(:manual), rng = random.new(1)
  sources = List.filled_by(size.ceil_div(10), _ => graph.source(0))
  var signals = sources.map(source => source.signal), inputs = List<Signal>()
  time("add a formula, to a tangle", size, () => {
    for _ in 0..size {
      inputs.clear()
      for _ in 0..=rng.below(5) { inputs.push(signals[rng.below(signals.size)]) }
      signals.push(graph.formula(inputs, checksum))
      if rng.below(4) == 0 { _ = graph.show(signals[signals.size - 1]) }
    }
  })

  // The first run counts the recalculations, and the second repeats them.
  for source in sources.first_items(1000) { _ = graph.set(source, 1) }
  time("recalculate a formula, in a tangle", max(graph.report.recalculations, 1), () => {
    for source in sources.first_items(1000) { _ = graph.set(source, 2) }
  })

  time("collect, for each formula kept in a tangle", size, () => graph.collect())
}

fn checksum(inputs: [Int]) -> Int { inputs.sum() % 1_000_003 }

// Boats leave in a random order, so each stays among others that are long gone.
fn random_turnover(boats: Int) {
  var graph = Graph(), rng = random.new(1), listed = List<(Source, Display)>()
  clock = graph.source(0)
  time("one of {boats.with_commas()} boats that leave at random", boats, () => {
    for minute in 1..=boats {
      delay = graph.source(0)
      expected = graph.formula([clock.signal, delay.signal], sum)
      listed.push((delay, graph.show(expected)))
      graph.release(expected)
      if minute % 1000 == 0 { _ = graph.set(clock, minute) }
      if listed.size > 10_000 {
        (source, display) = listed.swap_remove(rng.below(listed.size))
        graph.close(display)
        graph.release(source.signal)
      }
    }
  })
}

fn main() -> u8 {
  size = match Env.args() {
    [] => 1_000_000
    [arg] if arg.to_int() is some(n) and n > 0 => n
    else => {
      Log.line("the argument is a number of formulas, of at least 1")
      return 2
    }
  }

  one_clock(size)
  long_chain(size)
  small_updates(size)
  one_signal_on_many_displays(size)
  tiny_graphs(size)
  tangle(size)
  random_turnover(size)
  turnover(:automatic, size)

  // A manual graph that's never collected takes quadratic time, so it gets fewer boats.
  turnover(:manual, size.ceil_div(100))
  0
}
