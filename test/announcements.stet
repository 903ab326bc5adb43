// A board makes a million announcements. The last 100,000 have to take about as much time as the
// second 100,000, and leave about as much memory in use.
import livesignals { Graph, Signal, Source, Switch }
import tasks
import ./support/formulas { difference }
import ./support/meter { memory_used, metered }
import ./support/verify { verify }

const announcements_per_round = 1000
const rounds_per_shift = 100_000 / announcements_per_round
const shift_count = 10

data Pier { graph: Graph, clock: Source, board: Switch, notice: Signal }

fn Pier.new() -> Pier {
  var graph = Graph()
  clock = graph.source(600)
  countdown = graph.formula([graph.constant(615), clock.signal], difference)
  board = graph.switch(countdown)
  _ = graph.show(board.signal)
  graph.release(countdown)
  notice = graph.constant(-1)
  Pier { graph, clock, board, notice }
}

// Returns how long the round took.
fn Pier.run_round(edit self) -> Duration {
  start = Clock.monotonic()
  for _ in 0..announcements_per_round {
    boat = @graph.followed(@board)
    for target in [@notice, boat] { _ = @graph.point(@board, target) }
    @graph.release(boat)
  }

  Clock.monotonic() - start
}

fn Pier.run_shifts(edit self, count: Int) {
  for _ in 0..count * rounds_per_shift { _ = @run_round() }
}

fn compare_memory() {
  var pier = Pier()
  pier.run_shifts(2)
  second = memory_used()
  pier.run_shifts(shift_count - 2)
  last = memory_used()
  Console.print("{second.with_commas()} bytes after the second shift, {last.with_commas()} at last")
  verify(last < second + second / 10, "memory stays about the same")

  before = pier.graph.report.recalculations
  frames = pier.graph.set(pier.clock, 610)
  verify(frames.size == 1 and frames[0].value == 5, "the board is back on its boat")
  verify(pier.graph.report.recalculations == before + 2, "a tick takes no more work than at first")
}

// Two piers take turns, so that a busy machine slows the second shift as much as the last.
fn compare_times() {
  var early = Pier(), late = Pier()
  early.run_shifts(1)
  late.run_shifts(shift_count - 1)
  rounds = List.filled_by(rounds_per_shift, _ => (early.run_round(), late.run_round()))
  second = rounds.map(times => times.0).sorted()[rounds.size / 2]
  last = rounds.map(times => times.1).sorted()[rounds.size / 2]
  Console.print("The median round takes {second} in the second shift, and {last} in the last")
  verify(last < second + second / 2, "time stays about the same")
}

fn main() {
  tasks.isolated(limits: metered, () => compare_memory())
  compare_times()
}
