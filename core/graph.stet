// The calls that a program makes, and what's proved of each. The claims' words are defined in
// promises.stet.
part handles, call_steps, frames, promises, two_runs

import ./cells { Cell, Group, Lane, cell_at, covers, has_lane, lanes_in, lanes_per_page }
import ./cells { has_changed, value_at, values_at }
import ./collector
import ./display_table { DisplayNumber, display_number_bits }
import ./frozen_switches { FrozenSwitches }
import ./heap { SignalHeap, display_in, followed_by }
import ./loop_search
import ./mirroring
import ./pacer { Pacer }
import ./page_handles { Handle, Serial }
import ./planned_wiring { would_loop }
import ./report as reports
import ./rules { Rule, gives }
import ./runs { Runs, has_same_items }
import ./targets { Move, Targets, target_of }
import ./updates { Updater }
import ./wiring { can_change, can_fire, is_wired_alike, reads }
import ./wiring { is_active, is_constant, is_formula, is_in_use, is_shown, is_unlocked }

pub type Report = reports.Report

// A call that fails with one of these has changed nothing.
pub type Problem = released | ended | closed | foreign | locked | loop

Problem is Shown {
  fn text(self) -> Text {
    match self {
      :released => "the signal has been released"
      :ended => "the source has ended"
      :closed => "the display has been closed"
      :foreign => "the handle is from another graph"
      :locked => "the switch has been locked"
      :loop => "the update would make a loop"
    }
  }
}

// An automatic graph collects at the end of a call that adds to it or updates it, when enough work
// has been done to pay for that. A manual one collects only when it's told to.
pub type Collection = automatic | manual

pub type Graph {
  id: GraphId,
  collection: Collection,
  pacer: Pacer = Pacer(),
  heap: SignalHeap = SignalHeap(),
  updater: Updater = Updater(),
  frozen_switches: FrozenSwitches = FrozenSwitches(),
  scratch: Scratch = Scratch {},
  runs: Runs<Frame> = Runs(),
  pub readonly report: Report = Report {},
}
  // Among other things, a formula's inputs are still in the heap, and the active ones come first.
  claim @heap.is_sound()
  claim @updater.is_idle()

  // A call that fails has changed nothing.
  claim every pub method {
    if fails { @is_unchanged(old self) }
  }

  // A handle that has been given up stays that way.
  claim every pub method { @revives_nothing(old self) }

  // A held signal keeps its value until an update, and so does an open display.
  claim every pub method except [set, set_together, point, set_and_point, release] {
    every signal: Signal { @keeps_signal(old self, signal) }
  }
  claim every pub method except [set, set_together, point, set_and_point, close] {
    every display: Display { @keeps_display(old self, display) }
  }

  // So does a released signal, which other formulas may still read.
  claim every pub method except [set, set_together, point, set_and_point] {
    mirroring.agree_on(old @heap.pages, @heap.values, old @heap.values)
  }

  // A source can be set until the program ends it.
  claim every pub method except [end, release] {
    every each: Source {
      if (old self).holds(each.signal) { @can_set(each) == (old self).can_set(each) }
    }
  }

  // A switch can be pointed until the program locks it, and so it isn't frozen before then.
  claim every pub method except [lock, release] {
    every each: Switch {
      if (old self).holds(each.signal) { @can_point(each) == (old self).can_point(each) }
    }
  }

  // The two calls that point switches claim the next three of the wiring that they leave.
  //
  // A formula is frozen only when all its inputs have ended or been frozen.
  claim every pub method except [point, set_and_point] { @freezes_only_finished(old self) }

  // No call gives a formula other inputs or another function, or thaws one that's frozen.
  claim every pub method except [point, set_and_point] { @rewires_nothing(old self) }

  // A switch has the value of the signal that it was last given.
  claim every pub method except [point, set_and_point] { @keeps_switches_in_step(old self, []) }

// If a program has several graphs, give each its own id, so that they refuse each other's handles.
pub fn Graph.new(collection: Collection = :automatic, id: GraphId = 0) -> Graph {
  claim result.id == id and result.collection == collection

  Graph { id, collection }
}

pub fn Graph.source(edit self, initial: Int) -> Source {
  claim @can_set(result) and @value_of(result.signal) == initial
  claim not (old self).holds(result.signal)

  handle = @heap.add_source(initial)
  proof wiring.nothing_is_cut_off(@heap.pages, old @heap.pages)
  @collect_if_due()
  Source { signal: Signal.of(@id, handle) }
}

pub fn Graph.constant(edit self, value: Int) -> Signal {
  claim @holds(result) and @value_of(result) == value and not (old self).holds(result)
  claim not can_change(@heap.pages, result.cell)

  handle = @heap.add_constant(value)
  proof wiring.nothing_is_cut_off(@heap.pages, old @heap.pages)
  @collect_if_due()
  Signal.of(@id, handle)
}

// Adds a signal whose value is always `calculate` of its inputs' values, in the order given.
pub fn Graph.formula(edit self, inputs: [Signal], take calculate: fn([Int]) -> Int) -> Signal
    fails Problem {
  spec rule = Rule.stateless(old calculate)

  claim succeeds == every input in inputs { (old self).holds(input) }
  claim if succeeds { @has_connected(old self, result, rule, inputs) }
  claim if succeeds { @holds(result) and not (old self).holds(result) }
  claim if succeeds {
    gives(rule, 0, (old self).values_of(inputs), @value_of(result))
  }

  @look_up_inputs(inputs)
  initial = calculate(@scratch.input_values)
  handle = @heap.add_formula(:stateless(calculate), @scratch.cells, initial)
  spec placed = @heap
  @collect_if_due()
  signal = Signal.of(@id, handle)
  proof a_new_formula_stays_connected(self, placed, old self, signal, rule, inputs)
  proof adding_and_collecting_rewire_nothing(self, placed, old self)
  signal
}

// Adds a formula that has state, such as a count or a maximum. It starts at `initial`. In each
// update that changes any of its inputs, it becomes `step` of its own value and theirs.
pub fn Graph.fold(
  edit self,
  inputs: [Signal],
  initial: Int,
  take step: fn(Int, [Int]) -> Int,
) -> Signal fails Problem {
  spec rule = Rule.fold(old step)

  claim succeeds == every input in inputs { (old self).holds(input) }
  claim if succeeds { @has_connected(old self, result, rule, inputs) }
  claim if succeeds {
    @holds(result) and @value_of(result) == initial and not (old self).holds(result)
  }

  @look_up_inputs(inputs)
  handle = @heap.add_formula(:fold(step), @scratch.cells, initial)
  spec placed = @heap
  @collect_if_due()
  signal = Signal.of(@id, handle)
  proof a_new_formula_stays_connected(self, placed, old self, signal, rule, inputs)
  proof adding_and_collecting_rewire_nothing(self, placed, old self)
  signal
}

// Adds a signal that always has the value of the one that it follows, which at first is `target`.
pub fn Graph.switch(edit self, target: Signal) -> Switch fails Problem {
  claim succeeds == (old self).holds(target)
  claim if succeeds { @can_point(result) and not (old self).holds(result.signal) }
  claim if succeeds { @is_in_step(result.signal.cell, target.cell) }

  handle = @heap.add_switch(@cell_of(target))
  proof wiring.nothing_is_cut_off(@heap.pages, old @heap.pages)
  @collect_if_due()
  Switch { signal: Signal.of(@id, handle) }
}

// Returns a new hold on the signal that a switch follows, which lasts until it's released. It stays
// with that signal, wherever the switch is pointed later.
pub fn Graph.followed(edit self, switch: Switch) -> Signal fails Problem {
  claim succeeds == (old self).holds(switch.signal)
  claim if succeeds {
    @holds(result) and not (old self).holds(result) and not result.is_original()
  }

  claim if succeeds { (old self).is_followed_by(result.cell, switch.signal.cell) }
  claim if succeeds {
    every other: Signal { other == result or @holds(other) == (old self).holds(other) }
  }

  // It isn't an update, and leaves the report alone.
  claim @heap.differs_only_in_holds(old @heap) and identical(@report, old @report)

  cell = @cell_of(switch.signal)
  target = if @heap.is_active(cell) {
    followed_by(@heap.pages, cell)
  } else {
    @frozen_switches.target_of(@heap, cell)
  }

  Signal.of(@id, @heap.add_extra_hold(target))
}

pub fn Graph.value(self, signal: Signal) -> Int fails Problem {
  claim succeeds == @holds(signal)
  claim if succeeds { result == @value_of(signal) }

  @heap.values[@cell_of(signal)]
}

// Whether a signal was made as a constant, or a collection has since replaced it with one.
pub fn Graph.is_constant(self, signal: Signal) -> Bool fails Problem {
  claim succeeds == @holds(signal)
  claim if succeeds { result == is_constant(@heap.pages, signal.cell) }

  @heap.is_constant(@cell_of(signal))
}

// Changes a source, and brings everything that depends on it up to date. Returns a frame for each
// display whose value changed, in the order that they were opened.
pub fn Graph.set(edit self, source: Source, value: Int) -> List<Frame> fails Problem {
  claim succeeds == (old self).can_set(source)
  claim if succeeds { @has_updated(old self, [(source, value)], []) }
  claim if succeeds { @are_frames_since(old self, result) }
  claim @has_same_handles(old self)

  cell = @settable_cell_of(source)
  if @heap.values[cell] == value { return @update([], [], proof_only(@heap.values)) }
  before: ProofOnly<List<Int>> = proof_only(@heap.values)
  @heap.values[cell] = value
  @update([cell], [], before)
}

// Changes several sources in one update, so that no display shows some of the changes without the
// others. If a source is listed twice, its last value is used.
pub fn Graph.set_together(edit self, changes: [(Source, Int)]) -> List<Frame> fails Problem {
  claim succeeds == every change in changes { (old self).can_set(change.0) }
  claim if succeeds { @has_updated(old self, changes, []) }
  claim if succeeds { @are_frames_since(old self, result) }
  claim @has_same_handles(old self)

  @look_up_sources(changes)
  before: ProofOnly<List<Int>> = proof_only(@heap.values)
  changed = store_changes(changes, @scratch.cells, edit @heap.values, edit @scratch.previous_values)
  @update(changed, [], before)
}

// Has a switch follow another signal. That's an update, and returns frames as `set` does.
pub fn Graph.point(edit self, switch: Switch, target: Signal) -> List<Frame> fails Problem {
  spec is_allowed = (old self).can_point(switch) and (old self).holds(target)

  claim succeeds == (is_allowed and not (old self).would_loop([(switch, target)]))
  claim (fails :loop) == (is_allowed and (old self).would_loop([(switch, target)]))
  claim if succeeds { @has_set_and_pointed(old self, [], [(switch, target)]) }
  claim if succeeds { @keeps_switches_in_step(old self, [(switch, target)]) }
  claim if succeeds { @are_frames_since(old self, result) }
  claim @has_same_handles(old self)

  @set_and_point([], [(switch, target)])
}

// Sets sources and points switches in one update. If one is listed twice, its last entry is used.
// Fails with `:loop` if nothing else is wrong, but a signal would end up depending on itself.
pub fn Graph.set_and_point(
  edit self,
  changes: [(Source, Int)],
  pointings: [(Switch, Signal)],
) -> List<Frame> fails Problem {
  spec is_allowed = (old self).can_set_all(changes) and (old self).can_point_all(pointings)

  claim succeeds == (is_allowed and not (old self).would_loop(pointings))
  claim (fails :loop) == (is_allowed and (old self).would_loop(pointings))
  claim if succeeds { @has_set_and_pointed(old self, changes, pointings) }
  claim if succeeds { @keeps_switches_in_step(old self, pointings) }
  claim if succeeds { @are_frames_since(old self, result) }
  claim @has_same_handles(old self)

  @look_up_sources(changes)
  pointed = @rewire(pointings)
  spec rewired = self
  before: ProofOnly<List<Int>> = proof_only(@heap.values)
  changed = store_changes(changes, @scratch.cells, edit @heap.values, edit @scratch.previous_values)
  frames = @update(changed, pointed, before)
  proof pointing_and_updating_add_up(self, rewired, old self, changes, pointings, pointed)
  frames
}

// Promises that a source will never be set again. It keeps its last value. Ending it twice is
// harmless.
pub fn Graph.end(edit self, source: Source) fails Problem {
  claim succeeds == (old self).holds(source.signal)
  claim if succeeds { @heap.has_ended(old @heap, source.signal.cell) }
  claim every each: Source {
    @can_set(each) == ((old self).can_set(each) and each != source)
  }

  @heap.end_source(@cell_of(source.signal))
}

// Promises that a switch will never be pointed again. It goes on following its signal. Locking it
// twice is harmless.
pub fn Graph.lock(edit self, switch: Switch) fails Problem {
  claim succeeds == (old self).holds(switch.signal)
  claim if succeeds { @heap.has_locked(old @heap, switch.signal.cell) }
  claim every each: Switch {
    @can_point(each) == ((old self).can_point(each) and each != switch)
  }

  @heap.lock_switch(@cell_of(switch.signal))
}

// Gives up one hold on a signal. Whatever depends on it carries on. Releasing the handle that a
// source was made with also ends it, since nothing can set it any more, and a switch's locks it.
pub fn Graph.release(edit self, signal: Signal) fails Problem {
  claim succeeds == (old self).holds(signal)
  claim if succeeds { @has_released(signal) }
  claim if succeeds and signal.is_original() {
    @heap.has_ended_or_locked(old @heap, signal.cell)
  } else {
    @heap.differs_only_in_holds(old @heap)
  }

  claim every other: Signal { other == signal or @keeps_signal(old self, other) }
  claim every each: Source {
    @can_set(each) == ((old self).can_set(each) and each.signal != signal)
  }

  claim every each: Switch {
    @can_point(each) == ((old self).can_point(each) and each.signal != signal)
  }

  @refuse_foreign(signal.graph)
  if not @heap.release(signal.handle()) { fail :released }
}

// Opens a display of a signal. `shown` gives its first value, and later ones come as frames.
pub fn Graph.show(edit self, signal: Signal) -> Display fails Problem {
  claim succeeds == (old self).holds(signal)
  claim if succeeds { @has_attached(old self, result, signal) }
  claim if succeeds {
    @is_open(result) and @value_on(result) == @value_of(signal) and not (old self).is_open(result)
  }

  number = @heap.add_display(@cell_of(signal))
  proof wiring.nothing_is_cut_off(@heap.pages, old @heap.pages)
  spec placed = @heap
  @collect_if_due()
  display = Display.of(@id, number)
  proof a_new_display_stays_attached(self, placed, old self, display, signal)
  display
}

pub fn Graph.shown(self, display: Display) -> Int fails Problem {
  claim succeeds == @is_open(display)
  claim if succeeds { result == @value_on(display) }

  @refuse_foreign(display.graph())
  @heap.shown(display.number()) else fail :closed
}

pub fn Graph.close(edit self, display: Display) fails Problem {
  claim succeeds == (old self).is_open(display)
  claim if succeeds {
    @has_closed(display) and @heap.lacks_only(old @heap, display.number())
  }

  claim every other: Display { other == display or @keeps_display(old self, other) }

  @refuse_foreign(display.graph())
  if not @heap.close(display.number()) { fail :closed }
}

// Removes whatever can't change a display or a held signal, and replaces whatever can't change at
// all with a constant. Every value stays the same, and every handle stays valid.
pub fn Graph.collect(edit self) {
  claim @may_have_collected(old self) and @heap.values == old @heap.values
  claim collector.is_fully_collected(@heap.pages, old @heap.pages)

  collector.collect(edit @heap, edit @frozen_switches, edit @report)
  @pacer = Pacer.after_collection(@heap.words, @heap.pages.size)
}

// The 32-bit words that signals and displays take up in the simulated heap, including those that
// haven't been collected yet.
pub fn Graph.heap_words(self) -> Int { @heap.words }
