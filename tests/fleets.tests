// Compares a graph with the model on hundreds of boats that are built from one generated plan, as a
// real program's loop would build them.
import livesignals { Collection, Graph }
import random { Rng }
import ./model { Recipe }
import ./trial { Form, Trial }

// `earlier` is a part of the same boat, and `last_boat` makes a chain that's as deep as the fleet.
type Wire = earlier(Int) | clock | any_wind | last_boat
type Kind = source | constant | formula(Recipe, Form, List<Wire>)

data Part { kind: Kind, displays: Int, is_held: Bool }

data Boat { held: List<Int> = [], sources: List<Int> = [], screens: List<Int> = [] }

data Fleet {
  trial: Trial,
  rng: Rng,
  plan: List<Part>,
  clock: Int,
  winds: List<Int>,
  boats: List<Boat> = [],
}

fn any_plan(edit rng: Rng) -> List<Part> {
  List.filled_by(2 + rng.below(5), position => Part {
    kind: if position == 0 { :source } else { any_kind(edit rng, position) },
    displays: [0, 0, 1, 1, 1, 2][rng.below(6)],
    is_held: position == 0 or rng.below(3) == 0,
  })
}

fn any_kind(edit rng: Rng, position: Int) -> Kind {
  wires: List<Wire> = List.filled_by([1, 1, 2, 2, 2, 3, 5][rng.below(7)], _ => match rng.below(16) {
    0 => :last_boat
    1..=2 => :any_wind
    3..=7 => :clock
    else => :earlier(rng.below(position))
  })

  match rng.below(12) {
    0 => :source
    1 => :constant
    else => :formula(Recipe.all[rng.below(Recipe.all.size)], Form.all[rng.below(2)], wires)
  }
}

fn Fleet.new(seed: u32, collection: Collection) -> Fleet {
  var trial = Trial { graph: Graph(collection) }, rng = random.new(seed)
  clock = trial.add_source(0)
  winds = List.filled_by(rng.below(70) + 1, _ => trial.add_source(0))
  plan = any_plan(edit rng)
  Fleet { trial, rng, plan, clock, winds }
}

fn Fleet.list_boat(edit self, plan: [Part]) {
  var boat = Boat {}, nodes = List<Int>()
  for part in plan {
    node = match part.kind {
      :source => @trial.add_source(@rng.below(9))
      :constant => @trial.add_constant(@rng.below(9))
      :formula(recipe, form, wires) => {
        @trial.add_formula(recipe, form, wires.map(wire => @node_at(wire, nodes)))
      }
    }

    nodes.push(node)
    if part.is_held { boat.held.push(node) }
    if part.is_held and part.kind is :source { boat.sources.push(node) }
    for _ in 0..part.displays { boat.screens.push(@trial.show(node)) }
  }

  for node in nodes {
    if not boat.held.has(node) { @trial.release(node) }
  }

  @boats.push(boat)
}

fn Fleet.node_at(edit self, wire: Wire, nodes: [Int]) -> Int {
  match wire {
    :earlier(position) => nodes[position]
    :clock => @clock
    :any_wind => @winds[@rng.below(@winds.size)]
    :last_boat => if @boats.last() is some(boat) { boat.held[boat.held.size - 1] } else { @clock }
  }
}

fn Fleet.unlist_boat(edit self, position: Int) {
  boat = @boats.remove(position)
  for screen in boat.screens { @trial.close(screen) }
  for node in boat.held { @trial.release(node) }
}

fn Fleet.update(edit self) {
  @trial.set_together([(@clock, @rng.below(99)), (@winds[@rng.below(@winds.size)], @rng.below(9))])
  sources = @boats.flat_map(boat => boat.sources.filter(at => @trial.model.nodes[at].can_be_set))
  @trial.set_together(sources.map(source => (source, @rng.below(999))))
  for _ in 0..2 {
    if @rng.choice(sources) is some(source) { @trial.set(source, @rng.below(9)) }
  }

  if @rng.choice(sources) is some(source) { @trial.end(source) }
}

type Leaving = oldest_first | at_random

test "a fleet agrees with the model" (seed: u32, collection: Collection, leaving: Leaving) {
  set_time_limit(120s)
  var fleet = Fleet(seed, collection)
  for _ in 0..4 {
    for _ in 0..130 {
      plan = if fleet.rng.below(200) == 0 { any_plan(edit fleet.rng) } else { copy fleet.plan }
      fleet.list_boat(plan)
    }

    fleet.update()
    staying = fleet.rng.below(150)
    while fleet.boats.size > staying {
      fleet.unlist_boat(if leaving is :at_random { fleet.rng.below(fleet.boats.size) } else { 0 })
    }

    if fleet.rng.below(4) > 0 { fleet.trial.collect() }
    fleet.update()
    fleet.trial.expect_agreement()
  }
}

test "a fleet agrees with the model when new boats fill the gaps among old ones" (seed: u32) {
  set_time_limit(120s)
  var fleet = Fleet(seed, :manual)
  for round in 1..=3 {
    for _ in 0..300 { fleet.list_boat(copy fleet.plan) }
    fleet.update()
    while fleet.boats.size > 8 * round { fleet.unlist_boat(fleet.rng.below(fleet.boats.size)) }
    fleet.trial.collect()
    fleet.trial.expect_agreement()
  }
}

test "deep formulas that fill gaps still come after their inputs" (seed: u32) {
  set_time_limit(120s)
  var trial = Trial { graph: Graph(:manual) }, rng = random.new(seed)
  clock = trial.add_source(0)
  var kept: List<Int> = [clock]
  for _ in 0..40 { kept[0] = trial.add_formula(:mix, :bare, kept) }
  for round in 1..=4 {
    for _ in 0..400 {
      // Inputs are mostly the first that's kept, so that the gaps aren't all skipped at once.
      input = if rng.below(20) == 0 { kept[rng.below(kept.size)] } else { kept[0] }
      node = trial.add_formula(:history, :bare, [clock, input])
      if rng.below(25) == 0 { kept.push(node) } else { trial.release(node) }
    }

    trial.set(clock, round)
    trial.collect()
    trial.expect_agreement()
  }
}
