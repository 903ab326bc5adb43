// Runs ten shifts of some work. The last has to take about as much time as the second, and leave
// about as much memory in use.
import livesignals { Problem }
import tasks
import /tests/meter { memory_used, metered }
import ./verify { verify }

const shift_count = 10

pub trait Work {
  rounds_per_shift(self) -> Size
  run_round(edit self) fails Problem

  // Checks the graph once the last shift is over.
  verify_at_end(edit self) fails Problem
}

pub fn compare_shifts<T: Work + Owned>(start: fn() -> T fails Problem) {
  tasks.isolated(limits: metered, () => compare_memory(start()))
  compare_times(start(), start())
}

fn compare_memory<T: Work + Owned>(take work: T) {
  run_shifts(edit work, 2)
  second = memory_used()
  run_shifts(edit work, shift_count - 2)
  last = memory_used()
  Console.print("{second.with_commas()} bytes after the second shift, {last.with_commas()} at last")
  verify(last < second + second / 10, "memory stays about the same")
  work.verify_at_end()
}

// Two copies take turns, so that a busy machine slows the second shift as much as the last.
fn compare_times<T: Work + Owned>(take early: T, take late: T) {
  run_shifts(edit early, 1)
  run_shifts(edit late, shift_count - 1)
  rounds =
    List.filled_by(early.rounds_per_shift(), _ => (time_round(edit early), time_round(edit late)))
  second = rounds.map(times => times.0).sorted()[rounds.size / 2]
  last = rounds.map(times => times.1).sorted()[rounds.size / 2]
  Console.print("The median round takes {second} in the second shift, and {last} in the last")
  verify(last < second + second / 2, "time stays about the same")
}

fn run_shifts<T: Work>(edit work: T, count: Int) {
  for _ in 0..count * work.rounds_per_shift() { work.run_round() }
}

fn time_round<T: Work>(edit work: T) -> Duration {
  start = Clock.monotonic()
  work.run_round()
  Clock.monotonic() - start
}
