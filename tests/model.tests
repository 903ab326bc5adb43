// A plain version of the graph, which shares no code with the package. Each update looks at every
// node, and a collection only notes what should have happened, so it can't affect a value. A node
// or a screen is known by its position.

// `mix` and `history` depend on every input and on their order. The others often stay the same.
pub type Recipe = mix | largest | parity | history | count

pub fn Recipe.has_state(self) -> Bool { self is :history | :count }

pub fn calculate(recipe: Recipe, previous: Int, inputs: [Int]) -> Int {
  match recipe {
    :mix => digest(1, inputs)
    :largest => inputs.max() else 0
    :parity => inputs.count(input => input % 2 != 0) % 2
    :history => digest(previous, inputs)
    :count => previous + 1
  }
}

fn digest(start: Int, inputs: [Int]) -> Int {
  var total = start
  for input in inputs { total = total *% 1_000_003 +% input }
  total
}

pub data Node {
  value: Int,
  recipe: Recipe? = none,
  inputs: List<Int> = [],
  is_switch: Bool = false,
  can_be_set: Bool = false,
  can_be_pointed: Bool = false,
  // By the handle that it was made with, and by how many answers from switches.
  is_held: Bool = true,
  extra_holds: Int = 0,
  is_removed: Bool = false,
  is_constant: Bool = false,
  // The removed formulas whose oldest surviving input this was.
  savings: Int = 0,
  // What a frozen switch answers with, once the node that it followed has been removed.
  stand_in: Int? = none,
}

pub data Screen { node: Int, is_open: Bool = true }

pub data Model {
  nodes: List<Node> = [],
  screens: List<Screen> = [],
  wasteful_formulas_removed: Int = 0,
  recalculations_of_kept: Int = 0,
  recalculations_of_removed: Int = 0,
  recalculations_avoided: Int = 0,
}

// A formula with state starts at zero.
pub fn Model.add_formula(edit self, recipe: Recipe, inputs: [Int]) {
  value = if recipe.has_state() { 0 } else { calculate(recipe, 0, @values_of(inputs)) }
  @nodes.push(Node { value, recipe, inputs })
}

pub fn Model.add_switch(edit self, target: Int) {
  value = @nodes[target].value
  @nodes.push(Node { value, inputs: [target], is_switch: true, can_be_pointed: true })
}

pub fn Model.release(edit self, node: Int) {
  @nodes[node].is_held = false
  @nodes[node].can_be_set = false
  @nodes[node].can_be_pointed = false
}

// Adds a hold on the node that a switch follows, and returns that node.
pub fn Model.ask(edit self, switch: Int) -> Int {
  answer = @answer_of(switch)
  expect @nodes[answer].value == @nodes[@nodes[switch].inputs[0]].value
  expect not @nodes[answer].is_removed
  @nodes[answer].extra_holds += 1
  answer
}

fn Model.answer_of(self, switch: Int) -> Int {
  @nodes[switch].stand_in else @nodes[switch].inputs[0]
}

// The middle one of the switches that would answer with a removed node stands in for it.
fn Model.choose_stand_ins(edit self) {
  var orphans = Map<Int, List<Int>>()
  for id, node in @nodes {
    if node.is_switch and not node.is_removed and @nodes[@answer_of(id)].is_removed {
      orphans.get_or_insert(@answer_of(id), []).push(id)
    }
  }

  for _, switches in orphans {
    for switch in switches { @nodes[switch].stand_in = switches[switches.size / 2] }
  }
}

// Each node after its inputs, or none if some node depends on itself.
fn Model.order(self) -> List<Int>? {
  var order = List<Int>(), is_placed = List.filled(@nodes.size, false)
  while order.size < @nodes.size {
    placed_before = order.size
    for id, node in @nodes {
      if is_placed[id] or node.inputs.any(input => not is_placed[input]) { continue }
      is_placed[id] = true
      order.push(id)
    }

    if order.size == placed_before { return none }
  }

  order
}

pub fn Model.would_loop(self, pointings: [(Int, Int)]) -> Bool {
  var pointed = copy self
  for (switch, target) in pointings { pointed.nodes[switch].inputs = [target] }
  pointed.order() is none
}

// Sets some sources and points some switches, and returns each open screen that changed, with its
// new value.
pub fn Model.update(edit self, changes: [(Int, Int)], pointings: [(Int, Int)]) -> List<(Int, Int)> {
  before = @nodes.map(node => node.value)
  followed = Map.of(pointings, ((switch, _)) => (switch, @nodes[switch].inputs[0]))
  for (source, value) in changes { @nodes[source].value = value }
  for (switch, target) in pointings { @nodes[switch].inputs = [target] }
  for id in @order() else panic("a loop has to be refused") {
    inputs = @nodes[id].inputs
    has_moved = followed.get(id) is some(earlier) and earlier != inputs[0]
    if has_moved or inputs.any(input => @nodes[input].value != before[input]) {
      @nodes[id].value = @next_value(@nodes[id])
      if @nodes[id].is_removed {
        @recalculations_of_removed += 1
      } else {
        @recalculations_of_kept += 1
      }
    }
  }

  for id, node in @nodes {
    if node.value != before[id] and not node.is_removed { @recalculations_avoided += node.savings }
  }

  var frames = List<(Int, Int)>()
  for id, screen in @screens {
    value = @nodes[screen.node].value
    if screen.is_open and value != before[screen.node] { frames.push((id, value)) }
  }

  frames
}

fn Model.next_value(self, node: Node) -> Int {
  inputs = @values_of(node.inputs)
  if node.recipe is some(recipe) { calculate(recipe, node.value, inputs) } else { inputs[0] }
}

pub fn Model.collect(edit self) {
  order = @order() else panic("a loop has to be refused")
  can_change = @changeable_nodes(order)
  var is_needed = @nodes.map(node => node.is_held or node.extra_holds > 0)
  for screen in @screens {
    if screen.is_open and can_change[screen.node] { is_needed[screen.node] = true }
  }

  for id in reverse order {
    if is_needed[id] and can_change[id] {
      for input in @nodes[id].inputs { is_needed[input] = true }
    }
  }

  for id in 0..@nodes.size {
    is_newly_removed = not is_needed[id] and not @nodes[id].is_removed
    if is_newly_removed and can_change[id] {
      @wasteful_formulas_removed += 1
      survivors = @nodes[id].inputs.filter(input => is_needed[input] and can_change[input])
      if survivors.min() is some(oldest) { @nodes[oldest].savings += 1 }
    }

    if is_newly_removed { @nodes[id].is_removed = true }
    if is_needed[id] and not can_change[id] { @nodes[id].is_constant = true }
  }

  @choose_stand_ins()
}

fn Model.changeable_nodes(self, order: [Int]) -> List<Bool> {
  var can_change = @nodes.map(node => node.can_be_set or node.can_be_pointed)
  for id in order {
    if @nodes[id].inputs.any(input => can_change[input]) { can_change[id] = true }
  }

  can_change
}

fn Model.values_of(self, ids: [Int]) -> List<Int> { ids.map(id => @nodes[id].value) }
