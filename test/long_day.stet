// A million boats come to 2,000 piers in turn. The last 100,000 have to take about as much time as
// the second 100,000, and leave about as much memory in use.
import livesignals { Graph, Signal, Source, Switch }
import tasks
import ./support/formulas { count_steps, difference }
import ./support/meter { memory_used, metered }
import ./support/verify { verify }

const pier_count = 2000
const rounds_per_shift = 100_000 / pier_count
const shift_count = 10

data Pier { switch: Switch, counter: Signal, boat: List<Signal> = [] }
data Harbor { graph: Graph, clock: Source, piers: List<Pier>, now: Int = 0 }

fn in_seconds(inputs: [Int]) -> Int { inputs[0] * 60 }

fn Harbor.new() -> Harbor {
  var graph = Graph()
  clock = graph.source(0)
  piers = List.filled_by(pier_count, _ => {
    switch = graph.switch(clock.signal)
    seconds = graph.formula([switch.signal], in_seconds)
    counter = graph.fold([seconds], 0, count_steps)
    for signal in [seconds, counter] { _ = graph.show(signal) }
    Pier { switch, counter }
  })

  Harbor { graph, clock, piers }
}

// Brings a boat to each pier, and then ticks the clock. Returns how long that took.
fn Harbor.run_round(edit self) -> Duration {
  start = Clock.monotonic()
  for edit pier in @piers {
    departure = @graph.source(@now + 15).signal
    countdown = @graph.formula([departure, @clock.signal], difference)
    frames = @graph.point(pier.switch, countdown)
    verify(frames.size == 2 and frames[0].value == 15 * 60, "a board shows its new boat")
    for signal in pier.boat { @graph.release(signal) }
    pier.boat = [departure, countdown]
  }

  @now += 1
  verify(@graph.set(@clock, @now).size == 2 * pier_count, "a tick changes every display")
  Clock.monotonic() - start
}

fn Harbor.run_shifts(edit self, count: Int) {
  for _ in 0..count * rounds_per_shift { _ = @run_round() }
}

fn compare_memory() {
  var harbor = Harbor()
  harbor.run_shifts(2)
  second = memory_used()
  harbor.run_shifts(shift_count - 2)
  last = memory_used()
  Console.print("{second.with_commas()} bytes after the second shift, {last.with_commas()} at last")
  verify(last < second + second / 10, "memory stays about the same")
  for pier in harbor.piers {
    verify(harbor.graph.value(pier.counter) == 2 * harbor.now, "each boat and tick is counted")
  }
}

// Two harbors take turns, so that a busy machine slows the second shift as much as the last.
fn compare_times() {
  var early = Harbor(), late = Harbor()
  early.run_shifts(1)
  late.run_shifts(shift_count - 1)
  rounds = List.filled_by(rounds_per_shift, _ => (early.run_round(), late.run_round()))
  second = rounds.map(times => times.0).sorted()[rounds.size / 2]
  last = rounds.map(times => times.1).sorted()[rounds.size / 2]
  Console.print("The median round takes {second} in the second shift, and {last} in the last")
  verify(last < second + second / 2, "time stays about the same")
}

fn main() {
  tasks.isolated(limits: metered, () => compare_memory())
  compare_times()
}
