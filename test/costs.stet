// Runs large graphs, each of which has to take about the time or the memory of a plainer one.
import livesignals { Graph, Signal, Source, Switch }

fn sum(inputs: [Int]) -> Int { inputs.sum() }

fn verify(holds: Bool, what: Str) {
  if not holds { panic("it isn't true that {what}") }
}

// Two graphs take turns, and each is judged by its best time, since the machine may be busy.
fn best_times(rounds: [(Duration, Duration)]) -> (Duration, Duration) {
  (rounds.map(times => times.0).sorted()[0], rounds.map(times => times.1).sorted()[0])
}

data Hall { graph: Graph, x: Source, relay: Switch, boards: List<Switch> }

fn Hall.new() -> Hall {
  var graph = Graph(:manual)
  x = graph.source(1)
  relay = graph.switch(x.signal)
  boards = List.filled_by(100_000, _ => graph.switch(x.signal))
  Hall { graph, x, relay, boards }
}

// Returns how long it took.
fn Hall.point_each_board(edit self, target: Signal) -> Duration {
  start = Clock.monotonic()
  for board in @boards {
    verify(@graph.point(board, target).is_empty(), "there's no frame")
  }

  Clock.monotonic() - start
}

fn boards_with_a_sum() {
  var there = List<(Duration, Duration)>(), back = List<(Duration, Duration)>()
  for _ in 0..3 {
    var plain = Hall(), hall = Hall()
    _ = hall.graph.show(hall.graph.formula(hall.boards.map(board => board.signal), sum))
    there.push(
      (plain.point_each_board(plain.relay.signal), hall.point_each_board(hall.relay.signal))
    )
    back.push((plain.point_each_board(plain.x.signal), hall.point_each_board(hall.x.signal)))
    verify(hall.graph.report.recalculations == 200_000, "only the boards are recalculated")
    verify(hall.graph.set(hall.x, 2).map(frame => frame.value) == [200_000], "the sum follows x")
  }

  for (plain, summed) in [best_times(there), best_times(back)] {
    Console.print("Pointing each board takes {plain} without the sum, and {summed} with it")
    verify(summed <= plain * 5, "the other boards add no time")
  }
}

fn main() { boards_with_a_sum() }
