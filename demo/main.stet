// A day of departures at Eminönü pier, run once with collection and once without. Times are in
// minutes after midnight.
import livesignals { Display, Graph, Signal, Source, Switch }

const opening = 6 * 60
const closing = 23 * 60
const minutes_between_boats = 10
const destinations: List<Text> = ["Kadıköy", "Üsküdar", "Adalar"]

// A boat is listed this long before it's due, and its captain confirms the delay nearer the time.
const minutes_listed = 40
const minutes_confirmed = 20

const minutes_boarding = 5

// `signals` are its time and its countdown, which the pier holds until it's the next boat.
data Boat {
  destination: Text,
  due: Int,
  delay: Source,
  time: Display,
  countdown: Display,
  signals: (Signal, Signal)?,
}

// A board that's built once, and follows each boat in turn.
data NextBoat {
  time: Switch,
  countdown: Switch,
  shown_time: Display,
  is_boarding: Display,
  longest_wait: Signal,
}

data Pier {
  graph: Graph,
  clock: Source,
  strongest_wind: Signal,
  wind: Source,
  next_boat: NextBoat,
  boats: List<Boat> = [],
}

fn delayed(inputs: [Int], due: Int) -> Int { due + inputs[0] }

fn difference(inputs: [Int]) -> Int { inputs[0] - inputs[1] }

fn highest(so_far: Int, inputs: [Int]) -> Int { max(so_far, inputs[0]) }

fn boarding(inputs: [Int]) -> Int { Int(inputs[0] <= minutes_boarding) }

fn NextBoat.new(edit graph: Graph) -> NextBoat {
  blank = graph.constant(0)
  (time, countdown) = (graph.switch(blank), graph.switch(blank))
  graph.release(blank)
  NextBoat {
    time,
    countdown,
    shown_time: graph.show(time.signal),
    is_boarding: graph.show(graph.formula([countdown.signal], boarding)),
    longest_wait: graph.fold([countdown.signal], 0, highest),
  }
}

fn Pier.new(take graph: Graph) -> Pier {
  clock = graph.source(opening)
  wind = graph.source(0)

  // Nothing displays this, but the pier holds it, so it keeps its state all day.
  strongest_wind = graph.fold([wind.signal], 0, highest)
  next_boat = NextBoat(edit graph)
  Pier { graph, clock, strongest_wind, wind, next_boat }
}

fn Pier.list_boat(edit self, due: Int) {
  delay = @graph.source(0)
  time = @graph.formula([delay.signal], delayed(_, due))
  countdown = @graph.formula([time, @clock.signal], difference)
  destination = destinations[due / minutes_between_boats % destinations.size]
  @boats.push(Boat {
    destination,
    due,
    delay,
    time: @graph.show(time),
    countdown: @graph.show(countdown),
    signals: (time, countdown),
  })
}

// Points the "next boat" board at the first boat that's listed, unless it's there already.
fn Pier.announce_next_boat(edit self) -> List<livesignals.Frame> {
  edit boat = @boats.first() else return []
  (time, countdown) = boat.signals.take() else return []
  frames = @graph.set_and_point([], [(@next_boat.time, time), (@next_boat.countdown, countdown)])

  // The displays and the switches keep these alive from here on.
  @graph.release(time)
  @graph.release(countdown)
  frames
}

// Moves on to a minute, and returns the frames that a real pier would now draw.
fn Pier.advance(edit self, now: Int) -> List<livesignals.Frame> {
  var frames = @graph.set_together([(@clock, now), (@wind, now * 7 % 31)])
  if now % minutes_between_boats == 0 { @list_boat(now + minutes_listed) }
  for boat in @boats {
    if now == boat.due - minutes_confirmed {
      frames.append(@graph.set(boat.delay, boat.due % 7))
      @graph.end(boat.delay)  // The boat's time can now be frozen, though its countdown can't.
    }
  }

  if @boats.first() is some(boat) and @graph.shown(boat.countdown) < 0 {
    @graph.close(boat.time)
    @graph.close(boat.countdown)
    @graph.release(boat.delay.signal)
    _ = @boats.remove(0)
  }

  frames + @announce_next_boat()
}

fn Pier.print_board(self) {
  Console.print("EMİNÖNÜ  {clock_text(@graph.value(@clock.signal))}")
  for boat in @boats {
    time = clock_text(@graph.shown(boat.time))
    countdown = "{@graph.shown(boat.countdown)} min".pad_start(6)
    Console.print("  {time}  {countdown}  {boat.destination}")
  }

  status = if @graph.shown(@next_boat.is_boarding) == 1 { "now boarding" } else { "please wait" }
  Console.print("  Next boat: {clock_text(@graph.shown(@next_boat.shown_time))}, {status}\n")
}

fn clock_text(minutes: Int) -> Text { "{(minutes / 60).zero_pad(2)}:{(minutes % 60).zero_pad(2)}" }

fn main() {
  var pier = Pier(Graph()), leaky = Pier(Graph(:manual)), frame_count = 0
  for now in opening..=closing {
    frames = pier.advance(now)
    if frames != leaky.advance(now) { panic("collection changed what a display shows") }
    frame_count += frames.size
    if now is 495 | 1110 { pier.print_board() }
  }

  Console.print(
    "With and without collection, the displays got the same {frame_count.with_commas()} frames."
  )
  Console.print("The strongest wind was {pier.graph.value(pier.strongest_wind)} knots.")
  Console.print("The longest wait was {pier.graph.value(pier.next_boat.longest_wait)} minutes.\n")
  Console.print("{pier.graph.report}\n")
  print_costs("Without collection", leaky.graph)
  print_costs("With collection", pier.graph)
}

fn print_costs(title: Str, graph: Graph) {
  recalculations = graph.report.recalculations.with_commas()
  Console.print(
    "{title}: {recalculations} recalculations, {graph.heap_words().with_commas()} words"
  )
}
