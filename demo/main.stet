// A day of departures at Eminönü pier, run once with collection and once without. Times are in
// minutes after midnight.
import livesignals { Display, Graph, Signal, Source }

const opening = 6 * 60
const closing = 23 * 60
const minutes_between_boats = 10
const destinations: List<Text> = ["Kadıköy", "Üsküdar", "Adalar"]

// A boat is listed this long before it's due, and its captain confirms the delay nearer the time.
const minutes_listed = 40
const minutes_confirmed = 20

data Boat { destination: Text, due: Int, delay: Source, time: Display, countdown: Display }

data Pier {
  graph: Graph,
  clock: Source,
  strongest_wind: Signal,
  wind: Source,
  boats: List<Boat> = [],
}

fn delayed(inputs: [Int], due: Int) -> Int { due + inputs[0] }

fn difference(inputs: [Int]) -> Int { inputs[0] - inputs[1] }

fn highest(so_far: Int, inputs: [Int]) -> Int { max(so_far, inputs[0]) }

fn Pier.new(take graph: Graph) -> Pier {
  clock = graph.source(opening)
  wind = graph.source(0)

  // Nothing displays this, but the pier holds it, so it keeps its state all day.
  strongest_wind = graph.fold([wind.signal], 0, highest)
  Pier { graph, clock, strongest_wind, wind }
}

fn Pier.list_boat(edit self, due: Int) {
  delay = @graph.source(0)
  time = @graph.formula([delay.signal], delayed(_, due))
  countdown = @graph.formula([time, @clock.signal], difference)
  destination = destinations[due / minutes_between_boats % destinations.size]
  @boats.push(Boat {
    destination,
    due,
    delay,
    time: @graph.show(time),
    countdown: @graph.show(countdown),
  })

  // The displays keep these alive from here on.
  @graph.release(time)
  @graph.release(countdown)
}

// Moves on to a minute, and returns the frames that a real pier would now draw.
fn Pier.advance(edit self, now: Int) -> List<livesignals.Frame> {
  var frames = @graph.set_together([(@clock, now), (@wind, now * 7 % 31)])
  if now % minutes_between_boats == 0 { @list_boat(now + minutes_listed) }
  for boat in @boats {
    if now == boat.due - minutes_confirmed {
      frames.append(@graph.set(boat.delay, boat.due % 7))
      @graph.end(boat.delay)  // The boat's time can now be frozen, though its countdown can't.
    }
  }

  if @boats.first() is some(boat) and @graph.shown(boat.countdown) < 0 {
    @graph.close(boat.time)
    @graph.close(boat.countdown)
    @graph.release(boat.delay.signal)
    _ = @boats.remove(0)
  }

  frames
}

fn Pier.print_board(self) {
  Console.print("EMİNÖNÜ  {clock_text(@graph.value(@clock.signal))}")
  for boat in @boats {
    time = clock_text(@graph.shown(boat.time))
    countdown = "{@graph.shown(boat.countdown)} min".pad_start(6)
    Console.print("  {time}  {countdown}  {boat.destination}")
  }

  Console.print("")
}

fn clock_text(minutes: Int) -> Text { "{(minutes / 60).zero_pad(2)}:{(minutes % 60).zero_pad(2)}" }

fn main() {
  var pier = Pier(Graph()), leaky = Pier(Graph(:manual)), frame_count = 0
  for now in opening..=closing {
    frames = pier.advance(now)
    if frames != leaky.advance(now) { panic("collection changed what a display shows") }
    frame_count += frames.size
    if now is 495 | 1110 { pier.print_board() }
  }

  Console.print(
    "With and without collection, the displays got the same {frame_count.with_commas()} frames."
  )
  Console.print("The strongest wind was {pier.graph.value(pier.strongest_wind)} knots.\n")
  Console.print("{pier.graph.report}\n")
  print_costs("Without collection", leaky.graph)
  print_costs("With collection", pier.graph)
}

fn print_costs(title: Str, graph: Graph) {
  recalculations = graph.report.recalculations.with_commas()
  Console.print(
    "{title}: {recalculations} recalculations, {graph.heap_words().with_commas()} words"
  )
}
