// The steps that a graph's calls are made of.
part of graph

// Lists that mean nothing between calls, and are kept so that calls needn't allocate.
data Scratch {
  // Those of a new formula's inputs, or of the sources that an update sets.
  cells: List<Cell> = [],
  input_values: List<Int> = [],
  // What the sources' values were before the update.
  previous_values: List<Int> = [],
}

// Puts the signals' cells and values in the scratch space.
inline fn Graph.look_up_inputs(edit self, signals: [Signal]) fails Problem {
  claim identical(self, Graph { ..old self, scratch: @scratch })
  claim fails == any signal in signals { not @holds(signal) }
  claim if succeeds {
    @scratch.cells == cells_of(signals) and @scratch.input_values == @values_of(signals)
  }

  @scratch.cells.clear()
  @scratch.input_values.clear()
  for position, signal in signals {
    invariant @scratch.cells.size == position
      and every i in 0..position { @holds(signals[i]) and @scratch.cells[i] == signals[i].cell }
    invariant @scratch.input_values.size == position
      and every i in 0..position { @scratch.input_values[i] == @value_of(signals[i]) }

    cell = @cell_of(signal)
    @scratch.cells.push(cell)
    @scratch.input_values.push(@heap.values[cell])
  }
}

// Puts the sources' cells in the scratch space.
inline fn Graph.look_up_sources(edit self, changes: [(Source, Int)]) fails Problem {
  claim identical(self, Graph { ..old self, scratch: @scratch })
  claim succeeds == @can_set_all(changes) and not (fails :loop)
  claim if succeeds {
    @scratch.cells == changes.map(change => change.0.signal.cell)
  }

  @scratch.cells.clear()
  for position, (source, _) in changes {
    invariant @scratch.cells.size == position

    @scratch.cells.push(@settable_cell_of(source))
  }
}

fn Graph.targets_of(self, pointings: [(Switch, Signal)]) -> Targets fails Problem {
  claim succeeds == @can_point_all(pointings) and not (fails :loop)
  claim if succeeds { result.moves == moves_of(pointings) }

  var targets = Targets()
  for (switch, target) in pointings {
    cell = @cell_of(switch.signal)
    if not @heap.can_be_pointed(cell) { fail :locked }
    targets.add(Move { switch: cell, target: @cell_of(target) })
  }

  targets
}

// Gives the switches their new inputs, but not yet their values. Returns those that have moved.
fn Graph.rewire(edit self, pointings: [(Switch, Signal)]) -> List<Cell> fails Problem {
  spec is_allowed = (old self).can_point_all(pointings)

  claim succeeds == (is_allowed and not (old self).would_loop(pointings))
  claim (fails :loop) == (is_allowed and (old self).would_loop(pointings))
  claim if succeeds {
    @heap.has_pointed(old @heap, moves_of(pointings), result)
      and identical(self, Graph { ..old self, heap: @heap, pacer: @pacer })
  } else {
    identical(self, old self)
  }

  targets = @targets_of(pointings)
  plan = loop_search.plan(@heap.pages, targets) else fail :loop
  pointed = @heap.point(targets, plan)
  proof planned_wiring.what_is_in_order_has_no_loop(@heap.pages, old @heap.pages, targets.moves)
  @pacer.note_reads(pointed.tiers_read)
  pointed.switches
}

// Gives each source's cell its new value, and returns the cells that changed, with no repeats.
inline fn store_changes(
  changes: [(Source, Int)],
  cells: [Cell],
  edit values: [Int],
  edit previous: List<Int>,
) -> List<Cell> {
  proved require cells == changes.map(change => change.0.signal.cell)
  claim every cell: Cell { has_changed(values, old values, cell) == result.has(cell) }
  claim every cell in result { cells.has(cell) }
  claim every cell: Cell {
    value_at(values, cell) == last_value(changes, cell, value_at(old values, cell))
  }

  // A source that's listed twice may end up as it was, so the values are compared afterward.
  previous.clear()
  for position, cell in cells {
    invariant previous.size == position
      and every i in 0..position { previous[i] == value_at(values, cells[i]) }

    previous.push(values[cell])
  }

  for position, cell in cells {
    invariant every each: Cell { cells.has(each) or not has_changed(values, old values, each) }

    values[cell] = changes[position].1
  }

  var changed = List<Cell>()
  for position, cell in cells {
    invariant every each: Cell {
      changed.has(each) == (cells[..position].has(each) and has_changed(values, old values, each))
    }

    if values[cell] != previous[position] { changed.push(cell) }
  }

  changed.sort()
  changed.dedup()
  changed
}

// Takes the sources that have new values, with no repeats, and the switches that have new inputs.
fn Graph.update(
  edit self,
  sources: [Cell],
  pointed: [Cell],
  before: ProofOnly<List<Int>>,
) -> List<Frame> {
  proved require updates.has_set(@heap.pages, @heap.values, before, sources)
  proved require every switch in pointed { is_unlocked(@heap.pages, switch) }
  claim @obeys_its_setting(old self)
  claim @may_have_collected(old self)
  claim updates.is_update(old @heap.pages, pointed, @heap.values, before)
  claim every cell: Cell {
    if can_fire(old @heap.pages, cell) { not has_changed(@heap.values, old @heap.values, cell) }
  }

  claim every frame: Frame {
    result.has(frame)
      == (@shows(frame) and frame.value != value_at(before, @cell_on(frame.display)))
  }

  claim updates.keeps_repeating(old @heap.pages, pointed, @heap.values, before)

  inputs_read =
    @updater.update(@heap.pages, edit @heap.values, before, sources, pointed, edit @report)
  proof updates.an_update_keeps_repeating(@heap.pages, pointed, @heap.values, before)
  @pacer.note_reads(inputs_read)
  frames = @take_frames()
  @collect_if_due()
  frames
}

fn Graph.collect_if_due(edit self) {
  claim @obeys_its_setting(old self)
  claim @may_have_collected(old self) and @heap.values == old @heap.values

  if @collection is :automatic and @heap.may_have_garbage and @pacer.is_due(@heap.words) {
    @collect()
  }
}
