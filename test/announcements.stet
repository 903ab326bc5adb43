// A board makes a million announcements. The last 100,000 have to take about as much time as the
// second 100,000, and leave about as much memory in use.
import livesignals { Graph, Problem, Signal, Source, Switch }
import /tests/formulas { difference }
import ./support/shifts { Work, compare_shifts }
import ./support/verify { verify }

const announcements_per_round = 1000

data Pier { graph: Graph, clock: Source, board: Switch, notice: Signal }

fn Pier.new() -> Pier {
  var graph = Graph()
  clock = graph.source(600)
  countdown = graph.formula([graph.constant(615), clock.signal], difference)
  board = graph.switch(countdown)
  _ = graph.show(board.signal)
  graph.release(countdown)
  notice = graph.constant(-1)
  Pier { graph, clock, board, notice }
}

Pier is Work {
  fn rounds_per_shift(self) -> Size { 100_000 / announcements_per_round }

  fn run_round(edit self) fails Problem {
    for _ in 0..announcements_per_round {
      boat = @graph.followed(@board)
      for target in [@notice, boat] { _ = @graph.point(@board, target) }
      @graph.release(boat)
    }
  }

  fn verify_at_end(edit self) fails Problem {
    before = @graph.report.recalculations
    frames = @graph.set(@clock, 610)
    verify(frames.size == 1 and frames[0].value == 5, "the board is back on its boat")
    verify(@graph.report.recalculations == before + 2, "a tick takes no more work than at first")
  }
}

fn main() { compare_shifts(() => Pier()) }
