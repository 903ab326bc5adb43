// Takes the same steps in a graph and in the model, and expects the same from both.
import livesignals { Display, Frame, Graph, Signal, Source, Switch }
import ./model { Model, Node, Recipe, Screen, calculate }

// Chooses among the things that a step could apply to. A step with nothing to choose is skipped.
pub type Pick = u8
pub type Picks = List<Pick> where it.size <= 4

// Whether a formula's function is stored with arguments.
pub type Form = bare | with_arguments

pub type Step =
  | source(Int)
  | constant(Int)
  | formula(Recipe, Form, Picks)
  | switch(Pick)
  | ask(Pick)
  | show(Pick)
  | set(Pick, Int)
  | set_together(List<(Pick, Int)>)
  | point(Pick, Pick)
  | set_and_point(List<(Pick, Int)>, List<(Pick, Pick)>)
  | end(Pick)
  | lock(Pick)
  | release(Pick)
  | release_answer(Pick)
  | close(Pick)
  | collect

// What a switch gave when it was asked.
pub data Answer { signal: Signal, node: Int, is_held: Bool = true }

// The handles have the same positions as the model's nodes and screens.
pub data Trial {
  graph: Graph,
  model: Model = Model {},
  signals: List<Signal> = [],
  sources: Map<Int, Source> = Map(),
  switches: Map<Int, Switch> = Map(),
  displays: List<Display> = [],
  answers: List<Answer> = [],
  frames: List<Frame> = [],
  collections: Int = 0,
}

pub fn Trial.run(edit self, steps: [Step]) {
  for step in steps {
    @apply(step)
    @expect_agreement()
  }
}

fn Trial.apply(edit self, step: Step) {
  match step {
    :source(value) => _ = @add_source(value)
    :constant(value) => _ = @add_constant(value)
    :formula(recipe, form, picks) => {
      _ = @add_formula(recipe, form, picks.filter_map(pick => @held(pick)))
    }
    :switch(pick) => if @held(pick) is some(node) { _ = @add_switch(node) }
    :ask(pick) => if choose(@model.nodes, pick, node => node.is_switch and node.is_held)
        is some(switch) {
      @ask(switch)
    }
    :show(pick) => if @held(pick) is some(node) { _ = @show(node) }
    :set(pick, value) => if @settable(pick) is some(node) { @set(node, value) }
    :set_together(changes) => @set_together(@chosen_changes(changes))
    :point(switch, target) => {
      for (node, followed) in @chosen_pointings([(switch, target)]) { @point(node, followed) }
    }
    :set_and_point(changes, pointings) => {
      @set_and_point(@chosen_changes(changes), @chosen_pointings(pointings))
    }
    :end(pick) => if @settable(pick) is some(node) { @end(node) }
    :lock(pick) => if @unlocked(pick) is some(node) { @lock(node) }
    :release(pick) => if choose(@model.nodes, pick, node => node.is_held) is some(node) {
      @release(node)
    }
    :release_answer(pick) => if choose(@answers, pick, answer => answer.is_held) is some(answer) {
      @release_answer(answer)
    }
    :close(pick) => if choose(@model.screens, pick, screen => screen.is_open) is some(screen) {
      @close(screen)
    }
    :collect => @collect()
  }
}

pub fn Trial.add_source(edit self, value: Int) -> Int {
  source = @graph.source(value)
  @sources[@signals.size] = source
  @model.nodes.push(Node { value, can_be_set: true })
  @keep(source.signal)
}

pub fn Trial.add_constant(edit self, value: Int) -> Int {
  @model.nodes.push(Node { value, is_constant: true })
  @keep(@graph.constant(value))
}

pub fn Trial.add_formula(edit self, recipe: Recipe, form: Form, nodes: [Int]) -> Int {
  inputs = nodes.map(node => @signal(node))
  @model.add_formula(recipe, nodes)
  @keep(match (form, recipe) {
    (:bare, :mix) => @graph.formula(inputs, mix)
    (:bare, :largest) => @graph.formula(inputs, largest)
    (:bare, :parity) => @graph.formula(inputs, parity)
    (:bare, :history) => @graph.fold(inputs, 0, history)
    (:bare, :count) => @graph.fold(inputs, 0, count)
    (:with_arguments, :history | :count) => @graph.fold(inputs, 0, calculate(recipe, _, _))
    (:with_arguments, :mix | :largest | :parity) => @graph.formula(inputs, calculate(recipe, 0, _))
  })
}

fn mix(inputs: [Int]) -> Int { calculate(:mix, 0, inputs) }

fn largest(inputs: [Int]) -> Int { calculate(:largest, 0, inputs) }

fn parity(inputs: [Int]) -> Int { calculate(:parity, 0, inputs) }

fn history(previous: Int, inputs: [Int]) -> Int { calculate(:history, previous, inputs) }

fn count(previous: Int, inputs: [Int]) -> Int { calculate(:count, previous, inputs) }

pub fn Trial.add_switch(edit self, target: Int) -> Int {
  switch = @graph.switch(@signal(target))
  @switches[@signals.size] = switch
  @model.add_switch(target)
  @keep(switch.signal)
}

fn Trial.ask(edit self, switch: Int) {
  @answers.push(Answer { signal: @graph.followed(@switches[switch]), node: @model.ask(switch) })
}

pub fn Trial.show(edit self, node: Int) -> Int {
  @displays.push(@graph.show(@signal(node)))
  @model.screens.push(Screen { node })
  @follow_collection()
  @displays.size - 1
}

pub fn Trial.set(edit self, node: Int, value: Int) {
  @expect_update([(node, value)], [], @graph.set(@source(node), value))
}

pub fn Trial.set_together(edit self, changes: [(Int, Int)]) {
  frames = @graph.set_together(changes.map(((node, value)) => (@source(node), value)))
  @expect_update(changes, [], frames)
}

pub fn Trial.point(edit self, node: Int, target: Int) {
  if @model.would_loop([(node, target)]) {
    expect @graph.point(@switches[node], @signal(target)) fails :loop
  } else {
    @expect_update([], [(node, target)], @graph.point(@switches[node], @signal(target)))
  }
}

pub fn Trial.set_and_point(edit self, changes: [(Int, Int)], pointings: [(Int, Int)]) {
  sources = changes.map(((node, value)) => (@source(node), value))
  switches = pointings.map(((node, target)) => (@switches[node], @signal(target)))
  if @model.would_loop(pointings) {
    expect @graph.set_and_point(sources, switches) fails :loop
  } else {
    @expect_update(changes, pointings, @graph.set_and_point(sources, switches))
  }
}

pub fn Trial.end(edit self, node: Int) {
  @graph.end(@source(node))
  @model.nodes[node].can_be_set = false
}

pub fn Trial.lock(edit self, node: Int) {
  @graph.lock(@switches[node])
  @model.nodes[node].can_be_pointed = false
}

pub fn Trial.release(edit self, node: Int) {
  @graph.release(@signals[node])
  @model.release(node)
}

fn Trial.release_answer(edit self, position: Int) {
  edit answer = @answers[position]
  @graph.release(answer.signal)
  answer.is_held = false
  @model.nodes[answer.node].extra_holds -= 1
}

pub fn Trial.close(edit self, screen: Int) {
  @graph.close(@displays[screen])
  @model.screens[screen].is_open = false
}

pub fn Trial.collect(edit self) {
  @graph.collect()
  @follow_collection()
}

fn Trial.keep(edit self, signal: Signal) -> Int {
  @signals.push(signal)
  @follow_collection()
  @signals.size - 1
}

// A graph that collects by itself does so at the end of a call.
fn Trial.follow_collection(edit self) {
  if @graph.report.collections > @collections { @model.collect() }
  @collections = @graph.report.collections
}

fn Trial.expect_update(edit self, changes: [(Int, Int)], pointings: [(Int, Int)], frames: [Frame]) {
  changed = @model.update(changes, pointings)
  expect frames == changed.map(((screen, value)) => Frame { display: @displays[screen], value })
  @frames.extend(frames)
  @follow_collection()
}

pub fn Trial.expect_agreement(self) {
  @expect_same_values()
  @expect_same_report()
}

fn Trial.expect_same_values(self) {
  for id, node in @model.nodes { @expect_hold(@signals[id], node, node.is_held) }
  for answer in @answers {
    @expect_hold(answer.signal, @model.nodes[answer.node], answer.is_held)
  }

  for id, screen in @model.screens {
    if screen.is_open {
      expect @graph.shown(@displays[id]) == @model.nodes[screen.node].value
    } else {
      expect @graph.shown(@displays[id]) fails :closed
    }
  }
}

fn Trial.expect_hold(self, signal: Signal, node: Node, is_held: Bool) {
  if is_held {
    expect @graph.value(signal) == node.value
    expect @graph.is_constant(signal) == node.is_constant
  } else {
    expect @graph.value(signal) fails :released
  }
}

fn Trial.expect_same_report(self) {
  report = @graph.report
  frozen =
    @model.nodes.count(node => node.is_constant and (node.is_switch or node.recipe is not none))
  expect report.signals_removed == @model.nodes.count(node => node.is_removed)
  expect report.formulas_frozen == frozen
  expect report.wasteful_formulas_removed == @model.wasteful_formulas_removed
  expect report.recalculations == @model.recalculations_of_kept
  expect report.recalculations_avoided == @model.recalculations_avoided
  expect report.recalculations_avoided <= @model.recalculations_of_removed
}

// The newest handle that still holds a node.
fn Trial.signal(self, node: Int) -> Signal {
  @answers.last_where(answer => answer.is_held and answer.node == node)?.signal else @signals[node]
}

fn Trial.source(self, node: Int) -> Source { @sources.get(node) else panic("not a source") }

// This chooses among holds and not nodes, so that stand-ins don't change what a pick means.
fn Trial.held(self, pick: Pick) -> Int? {
  holds = @model.nodes.map(node => node.is_held) + @answers.map(answer => answer.is_held)
  position = try choose(holds, pick, is_held => is_held)
  if position < @signals.size { position } else { @answers[position - @signals.size].node }
}

fn Trial.settable(self, pick: Pick) -> Int? { choose(@model.nodes, pick, node => node.can_be_set) }

fn Trial.unlocked(self, pick: Pick) -> Int? {
  choose(@model.nodes, pick, node => node.can_be_pointed)
}

fn Trial.chosen_changes(self, picks: [(Pick, Int)]) -> List<(Int, Int)> {
  picks.filter_map(((pick, value)) => (try @settable(pick), value))
}

fn Trial.chosen_pointings(self, picks: [(Pick, Pick)]) -> List<(Int, Int)> {
  picks.filter_map(((switch, target)) => (try @unlocked(switch), try @held(target)))
}

fn choose<T>(items: [T], pick: Pick, fits: fn(T) -> Bool) -> Int? {
  var positions = List<Int>()
  for position, item in items {
    if fits(item) { positions.push(position) }
  }

  if positions.is_empty() { none } else { positions[Int(pick) % positions.size] }
}
