// A million boats come to 2,000 piers in turn. The last 100,000 have to take about as much time as
// the second 100,000, and leave about as much memory in use.
import livesignals { Graph, Problem, Signal, Source, Switch }
import /tests/formulas { count_steps, difference }
import ./support/shifts { Work, compare_shifts }
import ./support/verify { verify }

const pier_count = 2000

data Pier { switch: Switch, counter: Signal, boat: List<Signal> = [] }
data Harbor { graph: Graph, clock: Source, piers: List<Pier>, now: Int = 0 }

fn in_seconds(inputs: [Int]) -> Int { inputs[0] * 60 }

fn Harbor.new() -> Harbor {
  var graph = Graph()
  clock = graph.source(0)
  piers = List.filled_by(pier_count, _ => {
    switch = graph.switch(clock.signal)
    seconds = graph.formula([switch.signal], in_seconds)
    counter = graph.fold([seconds], 0, count_steps)
    for signal in [seconds, counter] { _ = graph.show(signal) }
    Pier { switch, counter }
  })

  Harbor { graph, clock, piers }
}

Harbor is Work {
  fn rounds_per_shift(self) -> Size { 100_000 / pier_count }

  // Brings a boat to each pier, and then ticks the clock.
  fn run_round(edit self) fails Problem {
    for edit pier in @piers {
      departure = @graph.source(@now + 15).signal
      countdown = @graph.formula([departure, @clock.signal], difference)
      frames = @graph.point(pier.switch, countdown)
      verify(frames.size == 2 and frames[0].value == 15 * 60, "a board shows its new boat")
      for signal in pier.boat { @graph.release(signal) }
      pier.boat = [departure, countdown]
    }

    @now += 1
    verify(@graph.set(@clock, @now).size == 2 * pier_count, "a tick changes every display")
  }

  fn verify_at_end(edit self) fails Problem {
    for pier in @piers {
      verify(@graph.value(pier.counter) == 2 * @now, "each boat and tick is counted")
    }
  }
}

fn main() { compare_shifts(() => Harbor()) }
