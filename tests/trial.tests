// Takes the same steps in a graph and in the model, and expects the same from both.
import livesignals { Display, Frame, Graph, Signal, Source }
import random
import ./model { Model, Node, Recipe, Screen, calculate }

// Chooses among the things that a step could apply to. A step with nothing to choose is skipped.
pub type Pick = u8
pub type Picks = List<Pick> where it.size <= 4

pub type Step =
  | source(Int)
  | constant(Int)
  | formula(Recipe, Picks)
  | show(Pick)
  | set(Pick, Int)
  | set_together(List<(Pick, Int)>)
  | end(Pick)
  | release(Pick)
  | close(Pick)
  | collect

// The handles have the same positions as the model's nodes and screens.
pub data Trial {
  graph: Graph,
  model: Model = Model {},
  signals: List<Signal> = [],
  sources: Map<Int, Source> = Map(),
  displays: List<Display> = [],
  frames: List<Frame> = [],
}

pub fn Trial.run(edit self, steps: [Step]) {
  for step in steps {
    collections = @graph.report.collections
    @apply(step)

    // A graph that collects by itself does so at the end of a call.
    if step is not :collect and @graph.report.collections > collections { @model.collect() }
    @expect_same_values()
    @expect_same_report()
  }
}

fn Trial.apply(edit self, step: Step) {
  match step {
    :source(value) => {
      source = @graph.source(value)
      @sources[@signals.size] = source
      @signals.push(source.signal)
      @model.nodes.push(Node { value, can_be_set: true })
    }
    :constant(value) => {
      @signals.push(@graph.constant(value))
      @model.nodes.push(Node { value, is_constant: true })
    }
    :formula(recipe, picks) => @add_formula(recipe, picks.filter_map(pick => @held(pick)))
    :show(pick) => if @held(pick) is some(node) {
      @displays.push(@graph.show(@signals[node]))
      @model.screens.push(Screen { node })
    }
    :set(pick, value) => if @settable(pick) is some(node) {
      frames = @graph.set(@source(node), value)
      expect frames == @update_model([(node, value)])
      @frames.append(frames)
    }
    :set_together(picks) => {
      changes = picks.filter_map(((pick, value)) => (try @settable(pick), value))
      frames = @graph.set_together(changes.map(((node, value)) => (@source(node), value)))
      expect frames == @update_model(changes)
      @frames.append(frames)
    }
    :end(pick) => if @settable(pick) is some(node) {
      @graph.end(@source(node))
      @model.nodes[node].can_be_set = false
    }
    :release(pick) => if @held(pick) is some(node) {
      @graph.release(@signals[node])
      @model.release(node)
    }
    :close(pick) => if choose(@model.screens, pick, screen => screen.is_open) is some(screen) {
      @graph.close(@displays[screen])
      @model.screens[screen].is_open = false
    }
    :collect => {
      @graph.collect()
      @model.collect()
    }
  }
}

fn Trial.add_formula(edit self, recipe: Recipe, nodes: [Int]) {
  inputs = nodes.map(node => @signals[node])
  signal = if recipe.has_state() {
    @graph.fold(inputs, 0, calculate(recipe, _, _))
  } else {
    @graph.formula(inputs, calculate(recipe, 0, _))
  }

  @signals.push(signal)
  @model.add_formula(recipe, nodes)
}

fn Trial.update_model(edit self, changes: [(Int, Int)]) -> List<Frame> {
  @model.update(changes).map(((screen, value)) => Frame { display: @displays[screen], value })
}

fn Trial.expect_same_values(self) {
  for id, node in @model.nodes {
    if node.is_held {
      expect @graph.value(@signals[id]) == node.value
      expect @graph.is_constant(@signals[id]) == node.is_constant
    } else {
      expect @graph.value(@signals[id]) fails :released
    }
  }

  for id, screen in @model.screens {
    if screen.is_open {
      expect @graph.shown(@displays[id]) == @model.nodes[screen.node].value
    } else {
      expect @graph.shown(@displays[id]) fails :closed
    }
  }
}

fn Trial.expect_same_report(self) {
  report = @graph.report
  frozen = @model.nodes.count(node => node.is_constant and node.recipe is not none)
  expect report.signals_removed == @model.nodes.count(node => node.is_removed)
  expect report.formulas_frozen == frozen
  expect report.wasteful_formulas_removed == @model.wasteful_formulas_removed
  expect report.recalculations == @model.recalculations_of_kept
  expect report.recalculations_avoided <= @model.recalculations_of_removed
}

fn Trial.source(self, node: Int) -> Source { @sources.get(node) else panic("not a source") }

fn Trial.held(self, pick: Pick) -> Int? { choose(@model.nodes, pick, node => node.is_held) }

fn Trial.settable(self, pick: Pick) -> Int? { choose(@model.nodes, pick, node => node.can_be_set) }

fn choose<T>(items: [T], pick: Pick, fits: fn(T) -> Bool) -> Int? {
  var positions = List<Int>()
  for position, item in items {
    if fits(item) { positions.push(position) }
  }

  if positions.is_empty() { none } else { positions[Int(pick) % positions.size] }
}

// Generated lists are short. This makes a long run, in which signals go about as fast as they come.
pub fn long_run(seed: u32) -> List<Step> {
  var rng = random.new(seed), steps = List<Step>()
  for _ in 0..400 {
    pick = u8(rng.below(256))
    value = rng.below(7) - 3
    picks = List.filled_by(1 + rng.below(3), _ => u8(rng.below(256)))
    steps.push(match rng.below(32) {
      0..=2 => :source(value)
      3 => :constant(value)
      4..=9 => :formula(Recipe.all[rng.below(Recipe.all.size)], picks)
      10..=12 => :show(pick)
      13 => :end(pick)
      14..=20 => :release(pick)
      21..=22 => :close(pick)
      23..=24 => :collect
      25..=26 => :set_together(picks.map(each => (each, rng.below(7) - 3)))
      else => :set(pick, value)
    })
  }

  steps
}
