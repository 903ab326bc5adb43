// Runs the boards of a ferry network, in one graph that collects by itself. The arguments are the
// number of ticks and the number of boats that come and go in each, or else 5,000 and 100.
import livesignals { Display, Frame, Graph, Signal, Source }
import random

const ticks_listed = 200
const ticks_per_minute = 6
const wind_count = 200
const winds_set_per_tick = 4
const delays_set_per_new_boat = 5
const longest_delay = 60
const strongest_wind = 40
const gale = 38

data Boat { delay: Source, worst_delay: Signal, time: Display, minutes: Display, status: Display }

data Network {
  graph: Graph,
  clock: Source,
  winds: List<Source>,
  rng: random.Rng,
  // The boats that are listed, oldest first.
  boats: Deque<Boat> = Deque(),
  frame_count: Int = 0,
  checksum: Int = 0,
}

fn expected_time(inputs: [Int], due: Int) -> Int { due + inputs[0] }

fn countdown(inputs: [Int]) -> Int { inputs[0] - inputs[1] }

fn whole_minutes(inputs: [Int]) -> Int { inputs[0] / ticks_per_minute }

// A boat is on its way (0), boarding (1), or held up by its wind (2).
fn boarding_status(inputs: [Int]) -> Int {
  if inputs[0] > 5 { 0 } else if inputs[1] < gale { 1 } else { 2 }
}

fn highest(so_far: Int, inputs: [Int]) -> Int { max(so_far, inputs[0]) }

fn Network.new() -> Network {
  var graph = Graph()
  clock = graph.source(0)
  winds = List.filled_by(wind_count, _ => graph.source(0))
  Network { graph, clock, winds, rng: random.new(1) }
}

fn Network.list_boat(edit self, due: Int) {
  wind = @winds[@rng.below(wind_count)]
  delay = @graph.source(0)
  time = @graph.formula([delay.signal], expected_time(_, due))
  ticks_left = @graph.formula([time, @clock.signal], countdown)
  minutes = @graph.formula([ticks_left], whole_minutes)
  status = @graph.formula([minutes, wind.signal], boarding_status)
  @boats.push_back(Boat {
    delay,
    worst_delay: @graph.fold([delay.signal], 0, highest),
    time: @graph.show(time),
    minutes: @graph.show(minutes),
    status: @graph.show(status),
  })

  for formula in [time, ticks_left, minutes, status] { @graph.release(formula) }
}

fn Network.unlist_oldest_boat(edit self) {
  boat = @boats.pop_front() else panic("a boat is listed")
  @note(@graph.value(boat.worst_delay))
  for display in [boat.time, boat.minutes, boat.status] { @graph.close(display) }
  @graph.release(boat.delay.signal)
  @graph.release(boat.worst_delay)
}

fn Network.tick(edit self, now: Int, turnover: Int) {
  for _ in 0..turnover { @list_boat(now + ticks_listed) }

  var changes: List<(Source, Int)> = [(@clock, now)]
  for _ in 0..winds_set_per_tick {
    changes.push((@winds[@rng.below(wind_count)], @rng.below(strongest_wind + 1)))
  }

  @read(@graph.set_together(changes))

  // Only the newer half of the boats have delays that can still be set.
  halfway = @boats.size - turnover * (ticks_listed / 2)
  for _ in 0..turnover * delays_set_per_new_boat {
    boat = @boats[halfway + @rng.below(@boats.size - halfway)]
    @read(@graph.set(boat.delay, @rng.below(longest_delay + 1)))
  }

  for position in halfway..halfway + turnover { @graph.end(@boats[position].delay) }
  for _ in 0..turnover { @unlist_oldest_boat() }
}

fn Network.read(edit self, frames: [Frame]) {
  @frame_count += frames.size
  for frame in frames { @note(frame.value) }
}

fn Network.note(edit self, value: Int) { @checksum = @checksum *% 31 +% value }

// The boards are already full at the first tick.
fn run(ticks: Int, turnover: Int) -> Network {
  var network = Network()
  for due in 1..=ticks_listed {
    for _ in 0..turnover { network.list_boat(due) }
  }

  for position in 0..turnover * (ticks_listed / 2) {
    network.graph.end(network.boats[position].delay)
  }

  for now in 1..=ticks { network.tick(now, turnover) }
  network
}

fn main() -> u8 {
  (ticks, turnover) = match Env.args().map(arg => arg.to_int() else 0) {
    [] => (5000, 100)
    [ticks, turnover] if ticks > 0 and turnover > 0 => (ticks, turnover)
    else => {
      Log.line("the arguments are the ticks, and the new boats in each, which are at least 1")
      return 2
    }
  }

  start = Clock.monotonic()
  network = run(ticks, turnover)
  Log.line("took {Clock.monotonic() - start}")
  Console.print("{network.frame_count.with_commas()} frames, with checksum {network.checksum}")
  Console.print("{network.graph.report}")
  0
}
