// The calls that a program makes, and what's proved of each.
part promises, two_runs

import ./cells { Cell, Group, Lane, cell_at, covers, has_lane, lanes_in, lanes_per_page }
import ./cells { has_changed, value_at, values_at }
import ./collector
import ./display_table { DisplayNumber, display_number_bits }
import ./frozen_switches { FrozenSwitches }
import ./heap { SignalHeap, display_in, followed_by }
import ./loop_search
import ./mirroring
import ./pacer { Pacer }
import ./page_handles { Handle, Serial }
import ./planned_wiring { would_loop }
import ./report as reports
import ./rules { Rule, gives }
import ./runs { Runs, has_same_items }
import ./targets { Move, Targets, target_of }
import ./updates { Updater }
import ./wiring { can_change, can_fire, is_wired_alike, reads }
import ./wiring { is_active, is_constant, is_formula, is_in_use, is_shown, is_unlocked }

// Each handle has its graph's id, and a graph refuses a handle that has another.
pub type GraphId = u16

// Refers to a signal, and keeps it alive until it's released. Copies of it are all the same hold.
pub type Signal { graph: GraphId, cell: Cell, serial: Serial }

// A signal that the program sets.
pub type Source { pub readonly signal: Signal }
  claim @signal.is_original()

// A signal that follows another, and can be pointed at a different one until it's locked.
pub type Switch { pub readonly signal: Signal }
  claim @signal.is_original()

// A visible output. It keeps its signal alive until it's closed.
pub type Display { bits: u64 }

Signal is Equal
Source is Equal
Switch is Equal
Display is Equal

// A new value for a display to show.
pub data Frame { display: Display, value: Int }

pub type Report = reports.Report

// A call that fails with one of these has changed nothing.
pub type Problem = released | ended | closed | foreign | locked | loop

Problem is Shown {
  fn text(self) -> Text {
    match self {
      :released => "the signal has been released"
      :ended => "the source has ended"
      :closed => "the display has been closed"
      :foreign => "the handle is from another graph"
      :locked => "the switch has been locked"
      :loop => "the update would make a loop"
    }
  }
}

// An automatic graph collects at the end of a call that adds to it or updates it, when enough work
// has been done to pay for that. A manual one collects only when it's told to.
pub type Collection = automatic | manual

pub type Graph {
  id: GraphId,
  collection: Collection,
  pacer: Pacer = Pacer(),
  heap: SignalHeap = SignalHeap(),
  updater: Updater = Updater(),
  frozen_switches: FrozenSwitches = FrozenSwitches(),
  // Scratch space, which is kept so that calls needn't allocate.
  cells: List<Cell> = [],
  values: List<Int> = [],
  runs: Runs<Frame> = Runs(),
  pub readonly report: Report = Report {},
}
  // Among other things, a formula's inputs are still in the heap, and come before it.
  claim @heap.is_sound()
  claim @updater.is_idle()

  // A call that fails has changed nothing.
  claim every pub method {
    if fails { @is_unchanged(old self) }
  }

  // A handle that has been given up stays that way.
  claim every pub method { @revives_nothing(old self) }

  // A held signal keeps its value until an update, and so does an open display.
  claim every pub method except [set, set_together, point, set_and_point, release] {
    every signal: Signal { @keeps_signal(old self, signal) }
  }
  claim every pub method except [set, set_together, point, set_and_point, close] {
    every display: Display { @keeps_display(old self, display) }
  }

  // So does a released signal, which other formulas may still read.
  claim every pub method except [set, set_together, point, set_and_point] {
    mirroring.agree_on(old @heap.pages, @heap.values, old @heap.values)
  }

  // A source can be set until the program ends it.
  claim every pub method except [end, release] {
    every each: Source {
      if (old self).holds(each.signal) { @can_set(each) == (old self).can_set(each) }
    }
  }

  // A switch can be pointed until the program locks it, and so it isn't frozen before then.
  claim every pub method except [lock, release] {
    every each: Switch {
      if (old self).holds(each.signal) { @can_point(each) == (old self).can_point(each) }
    }
  }

  // The two calls that point switches claim the next three of the wiring that they leave.
  //
  // A formula is frozen only when all its inputs have ended or been frozen.
  claim every pub method except [point, set_and_point] { @freezes_only_finished(old self) }

  // No call gives a formula other inputs or another function, or thaws one that's frozen.
  claim every pub method except [point, set_and_point] { @rewires_nothing(old self) }

  // A switch has the value of the signal that it was last given.
  claim every pub method except [point, set_and_point] { @keeps_switches_in_step(old self, []) }

// If a program has several graphs, give each its own id, so that they refuse each other's handles.
pub fn Graph.new(collection: Collection = :automatic, id: GraphId = 0) -> Graph {
  claim result.id == id and result.collection == collection

  Graph { id, collection }
}

pub fn Graph.source(edit self, initial: Int) -> Source {
  claim @can_set(result) and @value_of(result.signal) == initial
  claim not (old self).holds(result.signal)

  handle = @heap.add_source(initial)
  proof wiring.nothing_is_cut_off(@heap.pages, old @heap.pages)
  @collect_if_due()
  Source { signal: Signal.of(@id, handle) }
}

pub fn Graph.constant(edit self, value: Int) -> Signal {
  claim @holds(result) and @value_of(result) == value and not (old self).holds(result)
  claim not can_change(@heap.pages, result.cell)

  handle = @heap.add_constant(value)
  proof wiring.nothing_is_cut_off(@heap.pages, old @heap.pages)
  @collect_if_due()
  Signal.of(@id, handle)
}

// Adds a signal whose value is always `calculate` of its inputs' values, in the order given.
pub fn Graph.formula(edit self, inputs: [Signal], take calculate: fn([Int]) -> Int) -> Signal
    fails Problem {
  spec rule = Rule.stateless(old calculate)

  claim succeeds == every input in inputs { (old self).holds(input) }
  claim if succeeds { @has_connected(old self, result, rule, inputs) }
  claim if succeeds { @holds(result) and not (old self).holds(result) }
  claim if succeeds {
    gives(rule, 0, (old self).values_of(inputs), @value_of(result))
  }

  @look_up(inputs)
  initial = calculate(@values)
  handle = @heap.add_formula(:stateless(calculate), @cells, initial)
  spec placed = @heap
  @collect_if_due()
  signal = Signal.of(@id, handle)
  proof a_new_formula_stays_connected(self, placed, old self, signal, rule, inputs)
  proof adding_and_collecting_rewire_nothing(self, placed, old self)
  signal
}

// Adds a formula that has state, such as a count or a maximum. It starts at `initial`. In each
// update that changes any of its inputs, it becomes `step` of its own value and theirs.
pub fn Graph.fold(
  edit self,
  inputs: [Signal],
  initial: Int,
  take step: fn(Int, [Int]) -> Int,
) -> Signal fails Problem {
  spec rule = Rule.fold(old step)

  claim succeeds == every input in inputs { (old self).holds(input) }
  claim if succeeds { @has_connected(old self, result, rule, inputs) }
  claim if succeeds {
    @holds(result) and @value_of(result) == initial and not (old self).holds(result)
  }

  @look_up(inputs)
  handle = @heap.add_formula(:fold(step), @cells, initial)
  spec placed = @heap
  @collect_if_due()
  signal = Signal.of(@id, handle)
  proof a_new_formula_stays_connected(self, placed, old self, signal, rule, inputs)
  proof adding_and_collecting_rewire_nothing(self, placed, old self)
  signal
}

// Adds a signal that always has the value of the one that it follows, which at first is `target`.
pub fn Graph.switch(edit self, target: Signal) -> Switch fails Problem {
  claim succeeds == (old self).holds(target)
  claim if succeeds { @can_point(result) and not (old self).holds(result.signal) }
  claim if succeeds { @is_in_step(result.signal.cell, target.cell) }

  handle = @heap.add_switch(@cell_of(target))
  proof wiring.nothing_is_cut_off(@heap.pages, old @heap.pages)
  @collect_if_due()
  Switch { signal: Signal.of(@id, handle) }
}

// Returns a new hold on the signal that a switch follows, which lasts until it's released. It stays
// with that signal, wherever the switch is pointed later.
pub fn Graph.followed(edit self, switch: Switch) -> Signal fails Problem {
  claim succeeds == (old self).holds(switch.signal)
  claim if succeeds {
    @holds(result) and not (old self).holds(result) and not result.is_original()
  }

  claim if succeeds { (old self).is_followed_by(result.cell, switch.signal.cell) }
  claim if succeeds {
    every other: Signal { other == result or @holds(other) == (old self).holds(other) }
  }

  // It isn't an update, and leaves the report alone.
  claim @heap.differs_only_in_holds(old @heap) and identical(@report, old @report)

  cell = @cell_of(switch.signal)
  target = if @heap.is_active(cell) {
    followed_by(@heap.pages, cell)
  } else {
    @frozen_switches.target_of(@heap, cell)
  }

  Signal.of(@id, @heap.add_extra_hold(target))
}

pub fn Graph.value(self, signal: Signal) -> Int fails Problem {
  claim succeeds == @holds(signal)
  claim if succeeds { result == @value_of(signal) }

  @heap.values[@cell_of(signal)]
}

// Whether a signal was made as a constant, or a collection has since replaced it with one.
pub fn Graph.is_constant(self, signal: Signal) -> Bool fails Problem {
  claim succeeds == @holds(signal)
  claim if succeeds { result == is_constant(@heap.pages, signal.cell) }

  @heap.is_constant(@cell_of(signal))
}

// Changes a source, and brings everything that depends on it up to date. Returns a frame for each
// display whose value changed, in the order that they were opened.
pub fn Graph.set(edit self, source: Source, value: Int) -> List<Frame> fails Problem {
  claim succeeds == (old self).can_set(source)
  claim if succeeds { @has_updated(old self, [(source, value)], []) }
  claim if succeeds { @are_frames_since(old self, result) }
  claim @has_same_handles(old self)

  cell = @settable_cell_of(source)
  if @heap.values[cell] == value { return @update([], [], proof_only(@heap.values)) }
  before: ProofOnly<List<Int>> = proof_only(@heap.values)
  @heap.values[cell] = value
  @update([cell], [], before)
}

// Changes several sources in one update, so that no display shows some of the changes without the
// others. If a source is listed twice, its last value is used.
pub fn Graph.set_together(edit self, changes: [(Source, Int)]) -> List<Frame> fails Problem {
  claim succeeds == every change in changes { (old self).can_set(change.0) }
  claim if succeeds { @has_updated(old self, changes, []) }
  claim if succeeds { @are_frames_since(old self, result) }
  claim @has_same_handles(old self)

  @look_up_sources(changes)
  before: ProofOnly<List<Int>> = proof_only(@heap.values)
  changed = store(changes, @cells, edit @heap.values, edit @values)
  @update(changed, [], before)
}

// Has a switch follow another signal. That's an update, and returns frames as `set` does.
pub fn Graph.point(edit self, switch: Switch, target: Signal) -> List<Frame> fails Problem {
  spec is_allowed = (old self).can_point(switch) and (old self).holds(target)

  claim succeeds == (is_allowed and not (old self).would_loop([(switch, target)]))
  claim (fails :loop) == (is_allowed and (old self).would_loop([(switch, target)]))
  claim if succeeds { @has_set_and_pointed(old self, [], [(switch, target)]) }
  claim if succeeds { @keeps_switches_in_step(old self, [(switch, target)]) }
  claim if succeeds { @are_frames_since(old self, result) }
  claim @has_same_handles(old self)

  @set_and_point([], [(switch, target)])
}

// Sets sources and points switches in one update. If one is listed twice, its last entry is used.
// Fails with `:loop` if nothing else is wrong, but a signal would end up depending on itself.
pub fn Graph.set_and_point(
  edit self,
  changes: [(Source, Int)],
  pointings: [(Switch, Signal)],
) -> List<Frame> fails Problem {
  spec is_allowed = (old self).can_set_all(changes) and (old self).can_point_all(pointings)

  claim succeeds == (is_allowed and not (old self).would_loop(pointings))
  claim (fails :loop) == (is_allowed and (old self).would_loop(pointings))
  claim if succeeds { @has_set_and_pointed(old self, changes, pointings) }
  claim if succeeds { @keeps_switches_in_step(old self, pointings) }
  claim if succeeds { @are_frames_since(old self, result) }
  claim @has_same_handles(old self)

  @look_up_sources(changes)
  pointed = @rewire(pointings)
  spec rewired = self
  before: ProofOnly<List<Int>> = proof_only(@heap.values)
  changed = store(changes, @cells, edit @heap.values, edit @values)
  frames = @update(changed, pointed, before)
  proof pointing_and_updating_add_up(self, rewired, old self, changes, pointings, pointed)
  frames
}

// Promises that a source will never be set again. It keeps its last value. Ending it twice is
// harmless.
pub fn Graph.end(edit self, source: Source) fails Problem {
  claim succeeds == (old self).holds(source.signal)
  claim if succeeds { @heap.has_ended(old @heap, source.signal.cell) }
  claim every each: Source {
    @can_set(each) == ((old self).can_set(each) and each != source)
  }

  @heap.end_source(@cell_of(source.signal))
}

// Promises that a switch will never be pointed again. It goes on following its signal. Locking it
// twice is harmless.
pub fn Graph.lock(edit self, switch: Switch) fails Problem {
  claim succeeds == (old self).holds(switch.signal)
  claim if succeeds { @heap.has_locked(old @heap, switch.signal.cell) }
  claim every each: Switch {
    @can_point(each) == ((old self).can_point(each) and each != switch)
  }

  @heap.lock_switch(@cell_of(switch.signal))
}

// Gives up one hold on a signal. Whatever depends on it carries on. Releasing the handle that a
// source was made with also ends it, since nothing can set it any more, and a switch's locks it.
pub fn Graph.release(edit self, signal: Signal) fails Problem {
  claim succeeds == (old self).holds(signal)
  claim if succeeds { @has_released(signal) }
  claim if succeeds and signal.is_original() {
    @heap.has_ended_or_locked(old @heap, signal.cell)
  } else {
    @heap.differs_only_in_holds(old @heap)
  }

  claim every other: Signal { other == signal or @keeps_signal(old self, other) }
  claim every each: Source {
    @can_set(each) == ((old self).can_set(each) and each.signal != signal)
  }

  claim every each: Switch {
    @can_point(each) == ((old self).can_point(each) and each.signal != signal)
  }

  @refuse_foreign(signal.graph)
  if not @heap.release(signal.handle()) { fail :released }
}

// Opens a display of a signal. `shown` gives its first value, and later ones come as frames.
pub fn Graph.show(edit self, signal: Signal) -> Display fails Problem {
  claim succeeds == (old self).holds(signal)
  claim if succeeds { @has_attached(old self, result, signal) }
  claim if succeeds {
    @is_open(result) and @value_on(result) == @value_of(signal) and not (old self).is_open(result)
  }

  number = @heap.add_display(@cell_of(signal))
  proof wiring.nothing_is_cut_off(@heap.pages, old @heap.pages)
  spec placed = @heap
  @collect_if_due()
  display = Display.of(@id, number)
  proof a_new_display_stays_attached(self, placed, old self, display, signal)
  display
}

pub fn Graph.shown(self, display: Display) -> Int fails Problem {
  claim succeeds == @is_open(display)
  claim if succeeds { result == @value_on(display) }

  @refuse_foreign(display.graph())
  @heap.shown(display.number()) else fail :closed
}

pub fn Graph.close(edit self, display: Display) fails Problem {
  claim succeeds == (old self).is_open(display)
  claim if succeeds {
    @has_closed(display) and @heap.lacks_only(old @heap, display.number())
  }

  claim every other: Display { other == display or @keeps_display(old self, other) }

  @refuse_foreign(display.graph())
  if not @heap.close(display.number()) { fail :closed }
}

// Removes whatever can't change a display or a held signal, and replaces whatever can't change at
// all with a constant. Every value stays the same, and every handle stays valid.
pub fn Graph.collect(edit self) {
  claim @may_have_collected(old self) and @heap.values == old @heap.values
  claim collector.is_fully_collected(@heap.pages, old @heap.pages)

  collector.collect(edit @heap, edit @frozen_switches, edit @report)
  @pacer = Pacer.after_collection(@heap.words, @heap.pages.size)
}

// The 32-bit words that signals and displays take up in the simulated heap, including those that
// haven't been collected yet.
pub fn Graph.heap_words(self) -> Int { @heap.words }

fn Graph.collect_if_due(edit self) {
  claim @obeys_its_setting(old self)
  claim @may_have_collected(old self) and @heap.values == old @heap.values

  if @collection is :automatic and @heap.may_have_garbage and @pacer.is_due(@heap.words) {
    @collect()
  }
}

// Gives each source's cell its new value, and returns the cells that changed, with no repeats.
inline fn store(
  changes: [(Source, Int)],
  cells: [Cell],
  edit values: [Int],
  edit previous: List<Int>,
) -> List<Cell> {
  proved require cells == changes.map(change => change.0.signal.cell)
  claim every cell: Cell { has_changed(values, old values, cell) == result.has(cell) }
  claim every cell in result { cells.has(cell) }
  claim every cell: Cell {
    value_at(values, cell) == last_value(changes, cell, value_at(old values, cell))
  }

  // A source that's listed twice may end up as it was, so the values are compared afterward.
  previous.clear()
  for position, cell in cells {
    invariant previous.size == position
      and every i in 0..position { previous[i] == value_at(values, cells[i]) }

    previous.push(values[cell])
  }

  for position, cell in cells {
    invariant every each: Cell { cells.has(each) or not has_changed(values, old values, each) }

    values[cell] = changes[position].1
  }

  var changed = List<Cell>()
  for position, cell in cells {
    invariant every each: Cell {
      changed.has(each) == (cells[..position].has(each) and has_changed(values, old values, each))
    }

    if values[cell] != previous[position] { changed.push(cell) }
  }

  changed.sort()
  changed.dedup()
  changed
}

// Takes the sources that have new values, with no repeats, and the switches that have new inputs.
fn Graph.update(
  edit self,
  sources: [Cell],
  pointed: [Cell],
  before: ProofOnly<List<Int>>,
) -> List<Frame> {
  proved require updates.has_set(@heap.pages, @heap.values, before, sources)
  proved require every switch in pointed { is_unlocked(@heap.pages, switch) }
  claim @obeys_its_setting(old self)
  claim @may_have_collected(old self)
  claim updates.is_update(old @heap.pages, pointed, @heap.values, before)
  claim every cell: Cell {
    if can_fire(old @heap.pages, cell) { not has_changed(@heap.values, old @heap.values, cell) }
  }

  claim every frame: Frame {
    result.has(frame)
      == (@shows(frame) and frame.value != value_at(before, @cell_on(frame.display)))
  }

  claim updates.keeps_repeating(old @heap.pages, pointed, @heap.values, before)

  inputs_read =
    @updater.update(@heap.pages, edit @heap.values, before, sources, pointed, edit @report)
  proof updates.an_update_keeps_repeating(@heap.pages, pointed, @heap.values, before)
  @pacer.note_reads(inputs_read)
  frames = @take_frames()
  @collect_if_due()
  frames
}

// Returns a frame for each display that the update changed, in the order that they were opened.
simd fn Graph.take_frames(edit self) -> List<Frame> {
  proved require every cell: Cell {
    if covers(@updater.changed_displays, cell) { is_shown(@heap.pages, cell) }
  }

  claim identical(self, Graph { ..old self, runs: @runs })
  claim @are_frames_of(result, @updater.changed_displays)

  spec groups = @updater.changed_displays
  count = @updater.changed_displays.sum(group => group.lanes.count_ones())
  var frames = List.filled(count, Frame { display: Display { bits: 0 }, value: 0 })
  var filled = 0, latest: DisplayNumber = 0
  for position in 0..@updater.changed_displays.size {
    invariant filled == groups[..position].sum(each => each.lanes.count_ones())
    invariant 0 <= filled <= count and @are_frames_of(frames[..filled], groups[..position])

    @write_frames(@updater.changed_displays[position], edit frames, edit filled, edit latest)
  }

  @runs.finish(edit frames, frame => frame.display.bits)
  frames
}

// Writes a group's frames after the first `filled`. `latest` is the last display that was written.
inline fn Graph.write_frames(
  edit self,
  group: Group,
  edit frames: [Frame],
  edit filled: Int,
  edit latest: DisplayNumber,
) {
  proved require 0 <= filled <= frames.size
  proved require every cell: Cell {
    if group.has(cell) { is_shown(@heap.pages, cell) }
  }

  claim identical(self, Graph { ..old self, runs: @runs })
  claim filled == old filled + group.lanes.count_ones() and filled <= frames.size
  claim @has_added_frames(frames[..filled], (old frames)[..old filled], group)

  values = @heap.values[Int(group.page) * lanes_per_page..][..lanes_per_page]
  numbers = @heap.pages[group.page].display_numbers
  for lane in lanes_in(group.lanes) {
    spec done = Group { ..group, lanes: group.lanes & ~_rest.lanes }

    invariant every each: Lane {
      if _rest.has(each) { has_lane(group.lanes, each) }
    }

    invariant filled + _rest.lanes.count_ones() == old filled + group.lanes.count_ones()
    invariant 0 <= filled <= frames.size
      and @has_added_frames(frames[..filled], (old frames)[..old filled], done)

    spec earlier = frames[..filled]
    number = numbers.get(lane)
    if number < latest {
      @runs.start_another(edit frames[..filled], frame => frame.display.bits)
    }

    spec merged = frames[..filled]
    prove has_same_items(merged, earlier)
    frame = Frame { display: Display.of(@id, number), value: values[lane] }
    proof a_shown_cell_has_one_frame(self, cell_at(group.page, lane), frame)
    frames[filled] = frame
    filled += 1
    latest = number
    prove every other: Frame {
      frames[..filled].has(other) == (earlier.has(other) or other == frame)
    }
  }
}

// Puts the signals' cells and values in the scratch space.
inline fn Graph.look_up(edit self, signals: [Signal]) fails Problem {
  claim identical(self, Graph { ..old self, cells: @cells, values: @values })
  claim fails == any signal in signals { not @holds(signal) }
  claim if succeeds {
    @cells == cells_of(signals) and @values == @values_of(signals)
  }

  @cells.clear()
  @values.clear()
  for position, signal in signals {
    invariant @cells.size == position
      and every i in 0..position { @holds(signals[i]) and @cells[i] == signals[i].cell }
    invariant @values.size == position
      and every i in 0..position { @values[i] == @value_of(signals[i]) }

    cell = @cell_of(signal)
    @cells.push(cell)
    @values.push(@heap.values[cell])
  }
}

// Puts the sources' cells in the scratch space.
inline fn Graph.look_up_sources(edit self, changes: [(Source, Int)]) fails Problem {
  claim identical(self, Graph { ..old self, cells: @cells })
  claim succeeds == @can_set_all(changes) and not (fails :loop)
  claim if succeeds { @cells == changes.map(change => change.0.signal.cell) }

  @cells.clear()
  for position, (source, _) in changes {
    invariant @cells.size == position

    @cells.push(@settable_cell_of(source))
  }
}

fn Graph.targets_of(self, pointings: [(Switch, Signal)]) -> Targets fails Problem {
  claim succeeds == @can_point_all(pointings) and not (fails :loop)
  claim if succeeds { result.moves == moves_of(pointings) }

  var targets = Targets()
  for (switch, target) in pointings {
    cell = @cell_of(switch.signal)
    if not @heap.can_be_pointed(cell) { fail :locked }
    targets.add(Move { switch: cell, target: @cell_of(target) })
  }

  targets
}

// Gives the switches their new inputs, but not yet their values. Returns those that have moved.
fn Graph.rewire(edit self, pointings: [(Switch, Signal)]) -> List<Cell> fails Problem {
  spec is_allowed = (old self).can_point_all(pointings)

  claim succeeds == (is_allowed and not (old self).would_loop(pointings))
  claim (fails :loop) == (is_allowed and (old self).would_loop(pointings))
  claim if succeeds {
    @heap.has_pointed(old @heap, moves_of(pointings), result)
      and identical(self, Graph { ..old self, heap: @heap, pacer: @pacer })
  } else {
    identical(self, old self)
  }

  targets = @targets_of(pointings)
  plan = loop_search.plan(@heap.pages, targets) else fail :loop
  pointed = @heap.point(targets, plan)
  proof planned_wiring.what_is_in_order_has_no_loop(@heap.pages, old @heap.pages, targets.moves)
  @pacer.note_reads(pointed.tiers_read)
  pointed.switches
}

fn Graph.refuse_foreign(self, owner: GraphId) fails Problem {
  if owner != @id { fail :foreign }
}

fn Graph.cell_of(self, signal: Signal) -> Cell fails Problem {
  @refuse_foreign(signal.graph)
  if not @heap.has_handle(signal.handle()) { fail :released }
  signal.cell
}

// This is on the path of every update, so unlike `cell_of` it has no code for extra holds.
fn Graph.settable_cell_of(self, source: Source) -> Cell fails Problem {
  @refuse_foreign(source.signal.graph)
  if not @heap.has_original_handle(source.signal.handle()) { fail :released }
  cell = source.signal.cell
  if not @heap.can_be_set(cell) { fail :ended }
  cell
}

// A signal that held the whole handle would take three words instead of two.
fn Signal.of(graph: GraphId, handle: Handle) -> Signal {
  Signal { graph, cell: handle.cell, serial: handle.serial }
}

fn Signal.handle(self) -> Handle { Handle { cell: @cell, serial: @serial } }

// Whether it's the handle that its signal was made with, and not an answer from `followed`.
fn Signal.is_original(self) -> Bool { @handle().is_original() }

// The id and the number share a word, since larger frames made updates up to a tenth slower.
fn Display.of(graph: GraphId, number: DisplayNumber) -> Display {
  claim if number < 1 << display_number_bits {
    result.graph() == graph and result.number() == number
  }

  Display { bits: (u64(graph) << display_number_bits) | number }
}

fn Display.graph(self) -> GraphId { u16(@bits >> display_number_bits) }

fn Display.number(self) -> DisplayNumber { @bits % (u64(1) << display_number_bits) }
