// The words that a graph's claims use. None of this is ever run.
part of graph

// Whether the signal is this graph's, and hasn't been released.
pub spec fn Graph.holds(self, signal: Signal) -> Bool {
  signal.graph == @id and @heap.has_handle(signal.handle())
}

pub spec fn Graph.is_open(self, display: Display) -> Bool {
  display.graph() == @id and @heap.cell_shown_by(display.number()) is not none
}

pub spec fn Graph.can_set(self, source: Source) -> Bool {
  @holds(source.signal) and can_fire(@heap.pages, source.signal.cell)
}

pub spec fn Graph.can_set_all(self, changes: [(Source, Int)]) -> Bool {
  every change in changes { @can_set(change.0) }
}

pub spec fn Graph.can_point(self, switch: Switch) -> Bool {
  @holds(switch.signal) and is_unlocked(@heap.pages, switch.signal.cell)
}

pub spec fn Graph.can_point_all(self, pointings: [(Switch, Signal)]) -> Bool {
  every pointing in pointings { @can_point(pointing.0) and @holds(pointing.1) }
}

pub spec fn moves_of(pointings: [(Switch, Signal)]) -> [Move] {
  claim result.size == pointings.size
  claim every i in 0..pointings.size {
    result[i].switch == pointings[i].0.signal.cell and result[i].target == pointings[i].1.cell
  }

  pointings.map(each => Move { switch: each.0.signal.cell, target: each.1.cell })
}

// Whether some signal would depend on itself, once each switch had its last entry as its input.
pub spec fn Graph.would_loop(self, pointings: [(Switch, Signal)]) -> Bool {
  would_loop(@heap.pages, moves_of(pointings))
}

pub spec fn Graph.has_released(self, signal: Signal) -> Bool {
  claim if result { not @holds(signal) }

  signal.graph == @id and @heap.has_expired(signal.handle())
}

pub spec fn Graph.has_closed(self, display: Display) -> Bool {
  claim if result { not @is_open(display) }

  display.graph() == @id and @heap.has_closed(display.number())
}

// These mean nothing unless the signal is held, or the display is open.
pub spec fn Graph.value_of(self, signal: Signal) -> Int { @heap.value_in(signal.cell) }

pub spec fn Graph.values_of(self, signals: [Signal]) -> [Int] {
  values_at(@heap.values, cells_of(signals))
}

pub spec fn Graph.value_on(self, display: Display) -> Int {
  if @heap.cell_shown_by(display.number()) is some(cell) { @heap.value_in(cell) } else { 0 }
}

// Only the scratch space differs.
pub spec fn Graph.is_unchanged(self, before: Graph) -> Bool {
  identical(self, Graph { ..before, scratch: @scratch })
}

pub spec fn Graph.revives_nothing(self, before: Graph) -> Bool {
  @id == before.id
    and (every signal: Signal {
      if before.has_released(signal) { @has_released(signal) }
    })
    and every display: Display {
      if before.has_closed(display) { @has_closed(display) }
    }
}

pub spec fn Graph.keeps_signal(self, before: Graph, signal: Signal) -> Bool {
  not before.holds(signal) or (@holds(signal) and @value_of(signal) == before.value_of(signal))
}

pub spec fn Graph.keeps_display(self, before: Graph, display: Display) -> Bool {
  not before.is_open(display)
    or (@is_open(display) and @value_on(display) == before.value_on(display))
}

pub spec fn Graph.has_same_handles(self, before: Graph) -> Bool {
  (every signal: Signal { @holds(signal) == before.holds(signal) })
    and every display: Display { @is_open(display) == before.is_open(display) }
}

// A formula with an input that could still change has kept its function and all of its inputs,
// unless it has been removed.
pub spec fn Graph.freezes_only_finished(self, before: Graph) -> Bool {
  every formula: Cell {
    every input: Cell {
      if reads(before.heap.pages, formula, input)
          and can_change(before.heap.pages, input)
          and is_in_use(@heap.pages, formula) {
        is_wired_alike(@heap.pages, before.heap.pages, formula)
          and not is_constant(@heap.pages, formula)
      }
    }
  }
}

// Whatever can still take part in an update does so as it did before.
pub spec fn Graph.rewires_nothing(self, before: Graph) -> Bool {
  every cell: Cell {
    if is_in_use(before.heap.pages, cell) and is_active(@heap.pages, cell) {
      is_wired_alike(@heap.pages, before.heap.pages, cell)
    }
  }
}

// The call that makes a formula may also collect, and so freeze it if no input can change.
spec fn Graph.has_connected(
  self,
  before: Graph,
  formula: Signal,
  rule: Rule,
  inputs: [Signal],
) -> Bool {
  opaque

  if is_active(@heap.pages, formula.cell) {
    is_formula(@heap.pages, formula.cell, rule, cells_of(inputs))
  } else {
    not any input in inputs { can_change(before.heap.pages, input.cell) }
  }
}

pub spec fn cells_of(signals: [Signal]) -> [Cell] { signals.map(signal => signal.cell) }

// A second display of a signal has a cell of its own, which repeats the signal's value.
pub spec fn Graph.has_attached(self, before: Graph, display: Display, signal: Signal) -> Bool {
  opaque

  cell = @heap.cell_shown_by(display.number()) else return false
  if cell == signal.cell { return true }
  if is_active(@heap.pages, cell) {
    is_formula(@heap.pages, cell, :repeat, [signal.cell])
  } else {
    not can_change(before.heap.pages, signal.cell)
  }
}

// Just these sources have been set, and each formula with a changed input has stepped once, on the
// new values of all its inputs. So has each switch that had just been `pointed` elsewhere.
pub spec fn Graph.has_updated(
  self,
  before: Graph,
  changes: [(Source, Int)],
  pointed: [Cell],
) -> Bool {
  @may_have_collected(before)
    and @obeys_its_setting(before)
    and updates.is_update(before.heap.pages, pointed, @heap.values, before.heap.values)
    and every cell: Cell {
      if can_fire(before.heap.pages, cell) {
        @heap.value_in(cell) == last_value(changes, cell, before.heap.value_in(cell))
      }
    }
}

// The switches have been pointed, and then there has been one update of the rewired graph.
pub spec fn Graph.has_set_and_pointed(
  self,
  before: Graph,
  changes: [(Source, Int)],
  pointings: [(Switch, Signal)],
) -> Bool {
  opaque

  any midway: Midway { @has_gone_by(midway, before, changes, pointings) }
}

// A graph whose `pointed` switches have their new inputs, but not yet their new values.
spec data Midway { graph: Graph, pointed: List<Cell> }

spec fn Graph.has_gone_by(
  self,
  midway: Midway,
  before: Graph,
  changes: [(Source, Int)],
  pointings: [(Switch, Signal)],
) -> Bool {
  opaque

  midway.graph.id == before.id
    and midway.graph.collection == before.collection
    and midway.graph.heap.has_pointed(before.heap, moves_of(pointings), midway.pointed)
    and @has_updated(midway.graph, changes, midway.pointed)
    and @freezes_only_finished(midway.graph)
    and @rewires_nothing(midway.graph)
}

// A frozen switch has no input, but followed what's now a constant with the same value.
pub spec fn Graph.is_followed_by(self, target: Cell, switch: Cell) -> Bool {
  if is_active(@heap.pages, switch) { return wiring.inputs_of(@heap.pages, switch) == [target] }
  is_constant(@heap.pages, target) and @heap.value_in(target) == @heap.value_in(switch)
}

// Whether a switch follows the target, and has its value.
pub spec fn Graph.is_in_step(self, switch: Cell, target: Cell) -> Bool {
  wiring.repeats(@heap.pages, switch, target) and @heap.value_in(switch) == @heap.value_in(target)
}

// The same, except that it may just have been frozen or removed, with that value.
spec fn Graph.has_kept_step(self, switch: Cell, target: Cell) -> Bool {
  @heap.value_in(switch) == @heap.value_in(target)
    and (wiring.repeats(@heap.pages, switch, target) or not is_active(@heap.pages, switch))
}

// Each switch that was in step still is, with its new target if it has one.
pub spec fn Graph.keeps_switches_in_step(
  self,
  before: Graph,
  pointings: [(Switch, Signal)],
) -> Bool {
  every switch: Cell {
    every target: Cell {
      if before.is_in_step(switch, target) {
        @has_kept_step(switch, target_of(moves_of(pointings), switch) else target)
      }
    }
  }
}

// The last value that's listed for the source in a cell, if any is.
pub spec fn last_value(changes: [(Source, Int)], cell: Cell, otherwise: Int) -> Int {
  (source, value) = changes.last() else return otherwise
  if source.signal.cell == cell { return value }
  last_value(changes[..changes.size - 1], cell, otherwise)
}

// Each open display whose value has changed has a frame with its new value, and there are no
// others.
pub spec fn Graph.are_frames_since(self, before: Graph, frames: [Frame]) -> Bool {
  every frame: Frame {
    frames.has(frame) == (@shows(frame) and frame.value != before.value_on(frame.display))
  }
}

// The same, of the displays whose cells are in the groups.
spec fn Graph.are_frames_of(self, frames: [Frame], groups: [Group]) -> Bool {
  every frame: Frame {
    frames.has(frame) == (@shows(frame) and covers(groups, @cell_on(frame.display)))
  }
}

spec fn Graph.has_added_frames(self, frames: [Frame], before: [Frame], group: Group) -> Bool {
  every frame: Frame {
    frames.has(frame)
      == (before.has(frame) or (@shows(frame) and group.has(@cell_on(frame.display))))
  }
}

pub spec fn Graph.shows(self, frame: Frame) -> Bool {
  @is_open(frame.display) and frame.value == @value_on(frame.display)
}

spec fn Graph.cell_on(self, display: Display) -> Cell {
  @heap.cell_shown_by(display.number()) else 0
}

// What's true after a collection, and also if there wasn't one.
spec fn Graph.may_have_collected(self, before: Graph) -> Bool {
  @id == before.id
    and @heap.keeps_handles(before.heap)
    and @heap.keeps_displays(before.heap)
    and collector.is_safely_collected(@heap.pages, before.heap.pages)
}

// A manual graph doesn't collect by itself.
spec fn Graph.obeys_its_setting(self, before: Graph) -> Bool {
  @collection == before.collection
    and (@collection is :automatic or identical(@heap.pages, before.heap.pages))
}

// `placed` is the heap once the formula has been added, and before any collection.
proof fn a_new_formula_stays_connected(
  graph: Graph,
  placed: SignalHeap,
  before: Graph,
  formula: Signal,
  rule: Rule,
  inputs: [Signal],
) {
  require placed.is_sound(), placed.keeps_cells(before.heap)
  require is_formula(placed.pages, formula.cell, rule, cells_of(inputs))
  require collector.is_safely_collected(graph.heap.pages, placed.pages), graph.holds(formula)
  claim graph.has_connected(before, formula, rule, inputs)

  // Either kind of hold keeps its cell in use.
  prove is_in_use(graph.heap.pages, formula.cell)

  wiring.nothing_is_cut_off(placed.pages, before.heap.pages)
}

proof fn adding_and_collecting_rewire_nothing(graph: Graph, placed: SignalHeap, before: Graph) {
  require placed.is_sound(), placed.keeps_cells(before.heap)
  require collector.is_safely_collected(graph.heap.pages, placed.pages)
  claim graph.freezes_only_finished(before) and graph.rewires_nothing(before)

  wiring.nothing_is_cut_off(placed.pages, before.heap.pages)
}

proof fn a_new_display_stays_attached(
  graph: Graph,
  placed: SignalHeap,
  before: Graph,
  display: Display,
  signal: Signal,
) {
  require placed.is_sound(), placed.keeps_cells(before.heap), graph.heap.keeps_displays(placed)
  require placed.cell_shown_by(display.number()) is some(cell)
    and (cell == signal.cell or is_formula(placed.pages, cell, :repeat, [signal.cell]))
  require collector.is_safely_collected(graph.heap.pages, placed.pages)
  claim graph.has_attached(before, display, signal)

  wiring.nothing_is_cut_off(placed.pages, before.heap.pages)
}

proof fn pointing_and_updating_add_up(
  graph: Graph,
  rewired: Graph,
  before: Graph,
  changes: [(Source, Int)],
  pointings: [(Switch, Signal)],
  pointed: [Cell],
) {
  require rewired.id == before.id, rewired.collection == before.collection
  require rewired.heap.has_pointed(before.heap, moves_of(pointings), pointed)
  require graph.has_updated(rewired, changes, pointed)
  claim graph.has_set_and_pointed(before, changes, pointings)
  claim graph.keeps_switches_in_step(before, pointings)

  updates.an_update_keeps_repeating(
    rewired.heap.pages, pointed, graph.heap.values, rewired.heap.values,
  )
  prove graph.has_gone_by(Midway { graph: rewired, pointed }, before, changes, pointings)
}

pub proof fn no_signal_depends_on_itself(graph: Graph) {
  claim not would_loop(graph.heap.pages, [])

  planned_wiring.what_is_in_order_has_no_loop(graph.heap.pages, graph.heap.pages, [])
}

proof fn a_shown_cell_has_one_frame(graph: Graph, cell: Cell, frame: Frame) {
  require is_shown(graph.heap.pages, cell), frame.value == graph.heap.value_in(cell)
  require frame.display == Display.of(graph.id, display_in(graph.heap.pages, cell))
  claim every other: Frame {
    (other == frame) == (graph.shows(other) and graph.cell_on(other.display) == cell)
  }
}
