// Runs large graphs, each of which has to take about the time or the memory of a plainer one.
import livesignals { Graph, Signal, Source, Switch }
import tasks
import /tests/formulas { difference, sum, sum_plus_one }
import /tests/meter { memory_used, metered }
import ./support/verify { verify }

const million = 1_000_000

fn verify_about_as_much(bytes: Int, expected: Int, what: Str) {
  Console.print("{bytes.with_commas()} bytes with {what}, and {expected.with_commas()} without")
  verify(bytes < expected + expected / 10, "memory is about the same with {what}")
}

// Two graphs take turns, and each is judged by its best time, since the machine may be busy.
fn best_times(rounds: [(Duration, Duration)]) -> (Duration, Duration) {
  (rounds.map(times => times.0).sorted()[0], rounds.map(times => times.1).sorted()[0])
}

data Hall { graph: Graph, x: Source, relay: Switch, boards: List<Switch> }

fn Hall.new() -> Hall {
  var graph = Graph(:manual)
  x = graph.source(1)
  relay = graph.switch(x.signal)
  boards = List.filled_by(100_000, _ => graph.switch(x.signal))
  Hall { graph, x, relay, boards }
}

// Returns how long it took.
fn Hall.point_each_board(edit self, target: Signal) -> Duration {
  start = Clock.monotonic()
  for board in @boards {
    verify(@graph.point(board, target).is_empty(), "there's no frame")
  }

  Clock.monotonic() - start
}

fn boards_with_a_sum() {
  var there = List<(Duration, Duration)>(), back = List<(Duration, Duration)>()
  for _ in 0..3 {
    var plain = Hall(), hall = Hall()
    _ = hall.graph.show(hall.graph.formula(hall.boards.map(board => board.signal), sum))
    there.push(
      (plain.point_each_board(plain.relay.signal), hall.point_each_board(hall.relay.signal))
    )
    back.push((plain.point_each_board(plain.x.signal), hall.point_each_board(hall.x.signal)))
    verify(hall.graph.report.recalculations == 200_000, "only the boards are recalculated")
    verify(hall.graph.set(hall.x, 2).map(frame => frame.value) == [200_000], "the sum follows x")
  }

  for (plain, summed) in [best_times(there), best_times(back)] {
    Console.print("Pointing each board takes {plain} without the sum, and {summed} with it")
    verify(summed <= plain * 5, "the other boards add no time")
  }
}

// A running total, which is either a frozen formula or a constant that was made as one.
data Till { graph: Graph, clock: Source, total: Signal, is_frozen: Bool }

fn Till.new(is_frozen: Bool) -> Till {
  var graph = Graph(:manual)
  (clock, total) = (graph.source(0), graph.constant(0))
  Till { graph, clock, total, is_frozen }
}

fn Till.add_one(edit self) {
  next = if @is_frozen {
    @graph.formula([@total], sum_plus_one)
  } else {
    @graph.constant(@graph.value(@total) + 1)
  }

  @graph.release(@total)
  @graph.collect()
  @total = next
}

fn Till.add_formula(edit self) -> Signal { @graph.formula([@total, @clock.signal], difference) }

// Returns how long it took.
fn Till.tick(edit self, minute: Int) -> Duration {
  start = Clock.monotonic()
  _ = @graph.set(@clock, minute)
  Clock.monotonic() - start
}

// Returns the bytes that it added.
fn Till.build_on_forty(edit self) -> Int {
  before = memory_used()
  for _ in 0..40 { @add_one() }
  verify(@graph.value(@total) == 40 and @graph.is_constant(@total), "the total is a constant 40")
  for _ in 0..million { _ = @add_formula() }
  memory_used() - before
}

fn a_frozen_total() {
  var plain = Till(is_frozen: false), till = Till(is_frozen: true)
  verify_about_as_much(till.build_on_forty(), plain.build_on_forty(), "a frozen total")
  (on_constant, on_frozen) =
    best_times(List.filled_by(100, last => (plain.tick(last + 1), till.tick(last + 1))))
  Console.print("A tick takes {on_constant} on a constant, and {on_frozen} on a frozen total")
  verify(on_frozen < on_constant + on_constant / 2, "a tick takes about as long")
}

fn memory_of_survivors(is_frozen: Bool) -> Int {
  before = memory_used()
  var till = Till(is_frozen)
  for _ in 0..20_000 {
    till.add_one()
    formulas = List.filled_by(63, _ => till.add_formula())
    for formula in formulas[1..] { till.graph.release(formula) }
  }

  till.graph.collect()
  added = memory_used() - before
  verify(till.graph.heap_words() == 160_003, "each total and its first formula are left")
  added
}

fn a_formula_for_each_source() {
  var graph = Graph(:manual)
  sources = List.filled_by(million, _ => graph.source(0))
  formulas = sources.map(source => graph.formula([source.signal], sum_plus_one))
  before = memory_used()
  for formula in formulas { graph.release(formula) }
  graph.collect()
  added = memory_used() - before
  Console.print("Removing {formulas.size.with_commas()} formulas adds {added.with_commas()} bytes")
  verify(added <= 10 * million, "counting the savings takes little room")
  verify(graph.heap_words() == 3 * million, "only the sources are left")
  for source in sources { _ = graph.set(source, 1) }
  verify(graph.report.recalculations_avoided == million, "the savings are counted")
}

fn frozen_switches_asked_once() {
  start = memory_used()
  var graph = Graph(:manual)
  switches = List.filled_by(million, value => {
    boat = graph.constant(value)
    switch = graph.switch(boat)
    graph.lock(switch)
    graph.release(boat)
    switch
  })

  graph.collect()
  before = memory_used() - start
  for value, switch in switches {
    answer = graph.followed(switch)
    verify(graph.value(answer) == value, "an answer reads as the switch's constant did")
    graph.release(answer)
  }

  graph.collect()
  verify_about_as_much(memory_used() - start, before, "released answers")
  verify(switches.all(switch => graph.is_constant(switch.signal)), "the switches are still held")
}

fn nothing_to_collect() {
  var graph = Graph()
  clock = graph.source(0)
  (first, second) = (graph.switch(clock.signal), graph.switch(clock.signal))
  for _ in 0..million { _ = graph.formula([first.signal], sum_plus_one) }
  graph.collect()
  for minute in 1..=200 {
    graph.release(graph.followed(second))
    _ = graph.set(clock, minute)
  }

  verify(graph.report.collections == 1, "asking for a signal that's held brings on no collection")
}

fn main() {
  boards_with_a_sum()
  nothing_to_collect()
  tasks.isolated(limits: metered, () => {
    a_frozen_total()
    verify_about_as_much(memory_of_survivors(true), memory_of_survivors(false), "frozen totals")
    a_formula_for_each_source()
    frozen_switches_asked_once()
  })
}
