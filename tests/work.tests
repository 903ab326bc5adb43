// Measures the work that calls take. Unlike a time, a count of steps is the same on a busy machine.
import livesignals { Collection, Graph, Problem, Signal }
import random
import runtime
import tasks
import ./formulas { count_steps, sum }
import ./meter { memory_used, metered }
import ./kinds { Kind, add_signal, formula_kinds }

fn steps_of(work: fn() fails Problem) -> Int {
  before = steps_so_far()
  work()
  steps_so_far() - before
}

fn steps_so_far() -> Int {
  runtime.read(:test_steps) else panic("a test counts its steps")
}

// A bystander is a signal that's neither above nor below the board.
const bystander_kinds: List<Kind> = [:source, :constant, :switch, :formula]

// The seed decides what's above and below the board. The bystanders read the signals above it, and
// some of those below it read them. Its value never changes, so only it is recalculated.
fn steps_to_point(seed: u32, collection: Collection, bystander_count: Size) -> Int {
  var graph = Graph(collection), rng = random.new(seed)
  var above: List<Signal> = [graph.source(1).signal]
  for _ in 0..4 {
    input = above[rng.below(above.size)]
    above.push(
      if rng.below(3) == 0 { graph.formula([input], sum) } else { graph.switch(input).signal }
    )
  }

  board = graph.switch(above[0])
  var below: List<Signal> = [board.signal]
  for _ in 0..=rng.below(4) {
    kind = bystander_kinds[rng.below(bystander_kinds.size)]
    shared = above[rng.below(above.size)]
    bystanders = List.filled_by(bystander_count, _ => add_signal(edit graph, kind, [shared]))
    input = below[rng.below(below.size)]
    below.push(match rng.below(4) {
      0 => graph.formula(bystanders + [input], sum)
      1 => graph.fold([input, board.signal] + bystanders, 0, count_steps)
      2 => graph.formula([input, bystanders[0]], sum)
      else => graph.switch(input).signal
    })
  }

  // The first update makes room for all of the graph's pages.
  _ = graph.point(board, above[1])
  steps_of(() => {
    for _ in 0..10 { _ = graph.point(board, above[rng.below(above.size)]) }
  })
}

test "pointing a switch takes no work for signals that are neither above nor below it" (
  seed: u32,
  collection: Collection,
) {
  few = steps_to_point(seed, collection, 400)
  expect steps_to_point(seed, collection, 4000) < few + few / 4
}

test "a tick takes no more work once boards have followed each other and gone back" {
  var graph = Graph(:manual)
  (clock, boat, input_count) = (graph.source(0), graph.constant(0), each(1, 8, 100))
  boards = List.filled_by(400, _ => graph.switch(boat))
  outputs = boards.map(board => graph.formula(List.filled(input_count, board.signal), sum))
  for output in outputs { _ = graph.formula([output, clock.signal], sum) }
  _ = graph.formula(outputs, sum)
  _ = graph.set(clock, 1)
  before = steps_of(() => { _ = graph.set(clock, 2) })
  for position, board in boards[1..] { _ = graph.point(board, outputs[position]) }
  for board in reverse boards { _ = graph.point(board, boat) }
  expect steps_of(() => { _ = graph.set(clock, 3) }) < before + before / 4
}

// The kinds of signal that are frozen once their inputs have finished.
const link_kinds: List<Kind> = formula_kinds + [:locked_switch]

// The end of a chain of any length, which was frozen all at once or a part at a time.
fn any_frozen_signal(edit graph: Graph, edit rng: random.Rng) -> Signal {
  var last = graph.source(1).signal
  for _ in 0..=rng.below(100) {
    next = add_signal(edit graph, link_kinds[rng.below(link_kinds.size)], [last])
    graph.release(last)
    last = next
    if rng.below(20) == 0 { graph.collect() }
  }

  graph.collect()
  expect graph.is_constant(last)
  last
}

data Cost { bytes: Int, steps: Int }

// The seed decides what's built. The graph has both signals, whichever one is used.
fn cost_of_building(seed: u32, is_on_frozen: Bool) -> Cost {
  var graph = Graph(:manual), rng = random.new(seed)
  clock = graph.source(0)
  var time = clock.signal
  for _ in 0..[0, 20, 40][rng.below(3)] { time = graph.formula([time], sum) }
  frozen = any_frozen_signal(edit graph, edit rng)
  constant = graph.constant(graph.value(frozen))
  links = List.filled_by(1 + rng.below(3), _ => link_kinds[rng.below(link_kinds.size)])

  before = memory_used()
  for _ in 0..1000 {
    var last = if is_on_frozen { frozen } else { constant }
    for link in links { last = add_signal(edit graph, link, [last, time]) }
  }

  bytes = memory_used() - before
  Cost { bytes, steps: steps_of(() => { _ = graph.set(clock, 1) }) }
}

test "a frozen signal is as cheap to build on as a constant, whatever its history" (seed: u32) {
  plain = tasks.isolated(limits: metered, () => cost_of_building(seed, false))
  frozen = tasks.isolated(limits: metered, () => cost_of_building(seed, true))
  expect frozen.bytes <= plain.bytes + plain.bytes / 10
  expect frozen.steps <= plain.steps + plain.steps / 10
}
