// Measures the real memory that departed boats leave behind, which `heap_words` doesn't count.
import livesignals { Display, Graph, Problem, Signal, Switch }
import random { Rng }
import tasks
import ./formulas { count_steps, sum }
import ./meter { memory_used, metered }
import ./kinds { Kind, add_signal, formula_kinds }

// Has a rush at each pier in turn, and returns the bytes that were added after the first two.
fn growth_over(
  edit graph: Graph,
  piers: [Signal],
  rush: fn(edit Graph, Signal) fails Problem,
) -> Int {
  for pier in piers[..2] { rush(edit graph, pier) }
  before = memory_used()
  for pier in piers[2..] { rush(edit graph, pier) }
  memory_used() - before
}

test "a source doesn't keep the memory of the subscribers that have left it" {
  growth = tasks.isolated(limits: metered, () => {
    var network = Graph()
    piers = List.filled_by(20, _ => network.source(0).signal)
    growth_over(edit network, piers, (graph, pier) => {
      boats =
        List.filled_by(2000, _ => [graph.formula([pier], sum), graph.fold([pier], 0, count_steps)])
      for boat in boats {
        for formula in boat { graph.release(formula) }
      }

      graph.collect()
    })
  })

  expect growth < 4096
}

// A formula of a boat. Its inputs are the pier, the boat's delay and its earlier parts, by
// position.
data Part { kind: Kind, inputs: List<Int>, displays: Int }

data Boat { signals: List<Signal>, displays: List<Display> }

fn any_plan(edit rng: Rng) -> List<Part> {
  List.filled_by(2 + rng.below(3), position => Part {
    kind: formula_kinds[rng.below(formula_kinds.size)],
    inputs: List.filled_by(1 + rng.below(4), _ => rng.below(2 + position)),
    displays: rng.below(3),
  })
}

fn list_boat(edit graph: Graph, pier: Signal, plan: [Part]) -> Boat {
  var signals: List<Signal> = [pier, graph.source(0).signal], displays = List<Display>()
  for part in plan {
    inputs = part.inputs.map(position => signals[position])
    signal = add_signal(edit graph, part.kind, inputs)
    signals.push(signal)
    for _ in 0..part.displays { displays.push(graph.show(signal)) }
  }

  Boat { signals: signals[1..], displays }
}

// The boats leave in waves of this size, with a collection after each.
fn run_rush(edit graph: Graph, pier: Signal, plan: [Part], wave_size: Int) {
  boats = List.filled_by(256, _ => list_boat(edit graph, pier, plan))
  for wave in boats.chunks(wave_size) {
    for boat in wave {
      for display in boat.displays { graph.close(display) }
      for signal in boat.signals { graph.release(signal) }
    }

    graph.collect()
  }
}

// A source, or a formula that's this far from one.
fn add_pier(edit graph: Graph, depth: Int) -> Signal {
  var pier = graph.source(0).signal
  for _ in 0..depth { pier = graph.formula([pier], sum) }
  pier
}

test "a rush that moves from pier to pier takes no more memory than it did at the first" (
  seed: u32,
) {
  growth = tasks.isolated(limits: metered, () => {
    var network = Graph(:manual), rng = random.new(seed)
    plan = any_plan(edit rng)
    depth = [0, 1, 40][rng.below(3)]
    wave_size = [16, 100, 256][rng.below(3)]
    piers = List.filled_by(12, _ => add_pier(edit network, depth))

    // Each pier may have a boat that never leaves.
    if rng.below(2) == 0 {
      for pier in piers { _ = list_boat(edit network, pier, plan) }
    }

    growth_over(edit network, piers, (graph, pier) => run_rush(edit graph, pier, plan, wave_size))
  })

  // The boats don't always fall into pages in the same way.
  expect growth < 16 << 10
}

test "a signal doesn't keep the memory of the switches that have left it" {
  (has_resident, are_removed) = (each(false, true), each(false, true))
  growth = tasks.isolated(limits: metered, () => {
    var network = Graph(:manual)
    depot = network.source(0).signal
    piers = List.filled_by(20, _ => network.source(0).signal)
    if has_resident {
      for pier in piers { _ = network.switch(pier) }
    }

    switches = List.filled_by(1024, _ => network.switch(depot))
    growth_over(edit network, piers, (graph, pier) => {
      if are_removed {
        for _ in 0..1024 { graph.release(graph.switch(pier).signal) }
        graph.collect()
      } else {
        for switch in switches { _ = graph.point(switch, pier) }
      }
    })
  })

  expect growth < 4096
}

test "switches that keep trading places take no more memory, even with no collection" {
  growth = tasks.isolated(limits: metered, () => {
    var network = Graph(:manual)
    piers = List.filled_by(1000, value => network.source(value).signal)
    (p, q) = (network.switch(piers[0]), network.switch(piers[0]))
    (f, g) = (network.formula([p.signal], sum), network.formula([q.signal], sum))
    growth_over(edit network, piers, (graph, pier) => {
      _ = graph.set_and_point([], [(p, g), (q, pier)])
      _ = graph.set_and_point([], [(q, f), (p, pier)])
    })
  })

  expect growth < 4096
}

fn growth_over_questions(edit graph: Graph, boards: [Switch]) -> Int {
  before = memory_used()
  for board in boards {
    answers = List.filled_by(1024, _ => graph.followed(board))
    for answer in answers { graph.release(answer) }
  }

  memory_used() - before
}

test "a signal doesn't keep the memory of released answers, even with no collection" {
  (has_resident, is_frozen) = (each(false, true), each(false, true))
  growth = tasks.isolated(limits: metered, () => {
    var graph = Graph(:manual)
    boards = List.filled_by(20, value => {
      boat = graph.constant(value)
      board = graph.switch(boat)
      graph.release(boat)
      if is_frozen { graph.lock(board) }
      board
    })

    graph.collect()
    if has_resident {
      for board in boards { _ = graph.followed(board) }
    }

    growth_over_questions(edit graph, boards)
  })

  expect growth < 4096
}

data Footprint { before: Int, after: Int }

const lasting_count = 2048

// The memory in use around the removal of some subscribers of lasting signals. If they aren't
// spread over those, they're all on the first, and take as many pages.
fn footprint_of_removal(seed: u32, are_spread: Bool) -> Footprint {
  start = memory_used()
  var graph = Graph(:manual), rng = random.new(seed)
  (depth, are_switches, per_signal) = (rng.below(2), rng.below(2) == 0, 1 + rng.below(5))
  var lasting = List.filled_by(lasting_count, _ => add_pier(edit graph, depth))
  if are_switches { lasting = lasting.map(pier => graph.switch(pier).signal) }
  if rng.below(2) == 0 { lasting.reverse() }
  subscribers = List.filled_by(per_signal * lasting.size, count => {
    graph.fold([lasting[if are_spread { count % lasting.size } else { 0 }]], 0, count_steps)
  })

  before = memory_used() - start
  for subscriber in subscribers { graph.release(subscriber) }
  graph.collect()
  after = memory_used() - start
  expect graph.report.wasteful_formulas_removed == subscribers.size
  Footprint { before, after }
}

test "removed subscribers leave only a few bytes with each signal that lasts" (seed: u32) {
  spread = tasks.isolated(limits: metered, () => footprint_of_removal(seed, true))
  gathered = tasks.isolated(limits: metered, () => footprint_of_removal(seed, false))
  expect spread.after <= spread.before + 10 * lasting_count
  expect spread.after <= gathered.after + 10 * lasting_count
}

type Use = nothing | display | input_of(Kind)

const board_uses: List<Use> = [
  :nothing,
  :input_of(:formula),
  :display,
  :input_of(:switch),
  :input_of(:locked_switch),
]

// Switches that share boats or follow each other, and have uses of their own.
fn any_boards(edit graph: Graph, edit rng: Rng) -> List<Switch> {
  (per_boat, how) = ([1, 1, 2, 100][rng.below(4)], board_uses[rng.below(board_uses.size)])
  (are_chained, are_frozen) = (rng.below(2) == 0, rng.below(4) > 0)
  are_boats_held = rng.below(4) == 0
  var boards = List<Switch>()
  while boards.size < 1000 {
    boat = graph.constant(boards.size)
    var target = boat
    for _ in 0..per_boat {
      board = graph.switch(target)
      if are_frozen { graph.lock(board) }
      if are_chained { target = board.signal }
      match how {
        :nothing => {}
        :display => _ = graph.show(board.signal)
        :input_of(kind) => _ = add_signal(edit graph, kind, [board.signal])
      }

      boards.push(board)
    }

    if not are_boats_held { graph.release(boat) }
  }

  boards
}

fn memory_after_questions(seed: u32, is_asking: Bool) -> Int {
  before = memory_used()
  var graph = Graph(:manual), rng = random.new(seed)
  boards = any_boards(edit graph, edit rng)
  notice = graph.constant(-1)
  spare = graph.switch(notice)
  graph.collect()
  for wave in boards.chunks(1 + rng.below(boards.size)) {
    signals = wave.map(board => if is_asking { graph.followed(board) } else { board.signal })
    for signal in signals { _ = graph.point(spare, signal) }
    if rng.below(4) == 0 { graph.collect() }
    if is_asking {
      for answer in signals { graph.release(answer) }
    }
  }

  _ = graph.point(spare, notice)
  graph.collect()
  used = memory_used() - before
  expect graph.value(spare.signal) == -1
  used
}

test "released answers leave the memory that there would be if I'd never asked" (seed: u32) {
  unasked = tasks.isolated(limits: metered, () => memory_after_questions(seed, false))
  asked = tasks.isolated(limits: metered, () => memory_after_questions(seed, true))
  expect asked <= unasked + 256
}
