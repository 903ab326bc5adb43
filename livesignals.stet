// A graph of signals, which are values that update whenever their sources do.

pub module

import ./core/collector
import ./core/handles { Handle, Handles }
import ./core/heap { Address, SignalHeap }
import ./core/pacer { Pacer }
import ./core/report as reports
import ./core/updates { Rule, Updater }

// Refers to a signal, and keeps it alive until it's released. Copies of it are all the same hold.
// Nothing ties it to one graph, so use it only with the graph that it came from.
pub type Signal { handle: Handle }

// A signal that the program sets.
pub type Source { pub readonly signal: Signal }

// A visible output. It keeps its signal alive until it's closed.
pub type Display { handle: Handle }

Signal is Equal
Source is Equal
Display is Equal

// A new value for a display to show.
pub data Frame { display: Display, value: Int }

pub type Report = reports.Report

// A call that fails with one of these has changed nothing.
pub type Problem = released | ended | closed

Problem is Shown {
  fn text(self) -> Text {
    match self {
      :released => "the signal has been released"
      :ended => "the source has ended"
      :closed => "the display has been closed"
    }
  }
}

// An automatic graph collects at the end of a call that adds to it or updates it, when enough work
// has been done to pay for that. A manual one collects only when it's told to.
pub type Collection = automatic | manual

pub type Graph {
  collection: Collection,
  pacer: Pacer = Pacer(),
  heap: SignalHeap = SignalHeap(),
  rules: List<Rule> = [],
  signals: Handles = Handles(),
  // A display's link in the heap is its slot in this table.
  displays: Handles = Handles(),
  updater: Updater = Updater(),
  pub readonly report: Report = Report {},
}

pub fn Graph.new(collection: Collection = :automatic) -> Graph { Graph { collection } }

pub fn Graph.source(edit self, initial: Int) -> Source {
  Source { signal: @hold(@heap.add_source(initial)) }
}

pub fn Graph.constant(edit self, value: Int) -> Signal { @hold(@heap.add_constant(value)) }

// Adds a signal whose value is always `calculate` of its inputs' values, in the order given.
pub fn Graph.formula(edit self, inputs: [Signal], take calculate: fn([Int]) -> Int) -> Signal
    fails Problem {
  addresses = inputs.map(input => @address_of(input))
  initial = calculate(addresses.map(at => @heap.value(at)))
  @add_formula(addresses, initial, :stateless(calculate))
}

// Adds a formula that has state, such as a count or a maximum. It starts at `initial`. In each
// update that changes any of its inputs, it becomes `step` of its own value and theirs.
pub fn Graph.fold(
  edit self,
  inputs: [Signal],
  initial: Int,
  take step: fn(Int, [Int]) -> Int,
) -> Signal fails Problem {
  addresses = inputs.map(input => @address_of(input))
  @add_formula(addresses, initial, :fold(step))
}

pub fn Graph.value(self, signal: Signal) -> Int fails Problem { @heap.value(@address_of(signal)) }

// Whether a signal was made as a constant, or a collection has since replaced it with one.
pub fn Graph.is_constant(self, signal: Signal) -> Bool fails Problem {
  @heap.kind(@address_of(signal)) is :constant
}

// Changes a source, and brings everything that depends on it up to date. Returns a frame for each
// display whose value changed, in the order that they were opened.
pub fn Graph.set(edit self, source: Source, value: Int) -> List<Frame> fails Problem {
  at = @settable_address_of(source)
  @updater.change(edit @heap, at, value, edit @report)
  @settle()
}

// Changes several sources in one update, so that no display shows some of the changes without the
// others. If a source is listed twice, its last value is used.
pub fn Graph.set_together(edit self, changes: [(Source, Int)]) -> List<Frame> fails Problem {
  var values = Map<Address, Int>()
  for (source, value) in changes { values[@settable_address_of(source)] = value }
  for at, value in values { @updater.change(edit @heap, at, value, edit @report) }
  @settle()
}

// Promises that a source will never be set again. It keeps its last value. Ending it twice is
// harmless.
pub fn Graph.end(edit self, source: Source) fails Problem {
  @heap.end_source(@address_of(source.signal))
  @pacer.note_garbage()
}

// Gives up the program's hold on a signal. Whatever depends on it carries on. Releasing a source
// also ends it, since nothing can set it any more.
pub fn Graph.release(edit self, signal: Signal) fails Problem {
  at = @signals.remove(signal.handle) else fail :released
  @heap.end_source(at)
  @pacer.note_garbage()
}

// Opens a display of a signal. `shown` gives its first value, and later ones come as frames.
pub fn Graph.show(edit self, signal: Signal) -> Display fails Problem {
  input = @address_of(signal)
  at = @heap.add_dependent(:display, @heap.value(input), 0, [input])
  handle = @displays.add(at)
  @heap.set_link(at, handle.slot)
  @collect_if_due()
  Display { handle }
}

pub fn Graph.shown(self, display: Display) -> Int fails Problem {
  at = @displays.get(display.handle) else fail :closed
  @heap.value(at)
}

pub fn Graph.close(edit self, display: Display) fails Problem {
  at = @displays.remove(display.handle) else fail :closed
  @heap.close_display(at)
  @pacer.note_garbage()
}

// Removes whatever can't change a display or a held signal, and replaces whatever can't change at
// all with a constant. Every value stays the same, and every handle stays valid.
pub fn Graph.collect(edit self) {
  collector.collect(edit @heap, edit @rules, edit @signals, edit @displays, edit @report)
  @pacer = Pacer.after_collection(@heap.size(), @signals.slot_count() + @displays.slot_count())
}

// The size of the simulated heap in 32-bit words, including what hasn't been collected yet.
pub fn Graph.heap_words(self) -> Int { @heap.size() }

// This moves objects, so an address from before the call is no use after it.
fn Graph.collect_if_due(edit self) {
  if @collection is :automatic and @pacer.is_due(@heap.size()) { @collect() }
}

fn Graph.settle(edit self) -> List<Frame> {
  var frames = List<Frame>()
  reads = @updater.settle(edit @heap, @rules, edit @report, (slot, value) => {
    handle = @displays.in_slot(slot) else panic("an open display has a handle")
    frames.push(Frame { display: Display { handle }, value })
  })

  @pacer.note_reads(reads)
  @collect_if_due()
  frames
}

fn Graph.add_formula(edit self, inputs: [Address], initial: Int, take rule: Rule) -> Signal {
  at = @heap.add_dependent(:formula, initial, u32(@rules.size), inputs)
  @rules.push(rule)
  @hold(at)
}

fn Graph.hold(edit self, at: Address) -> Signal {
  handle = @signals.add(at)
  @collect_if_due()
  Signal { handle }
}

fn Graph.address_of(self, signal: Signal) -> Address fails Problem {
  @signals.get(signal.handle) else fail :released
}

fn Graph.settable_address_of(self, source: Source) -> Address fails Problem {
  at = @address_of(source.signal)
  if @heap.kind(at) is not :source { fail :ended }
  at
}
