// A graph of signals, which are values that update whenever their sources do.

pub module

import ./core/cells { Cell, lanes_per_page }
import ./core/collector
import ./core/display_table { DisplayNumber, display_number_bits }
import ./core/heap { SignalHeap }
import ./core/pacer { Pacer }
import ./core/page_handles { Handle }
import ./core/report as reports
import ./core/runs { Runs }
import ./core/updates { Updater }

// Each handle has its graph's id, and a graph refuses a handle that has another.
pub type GraphId = u16

// Refers to a signal, and keeps it alive until it's released. Copies of it are all the same hold.
pub type Signal { graph: GraphId, handle: Handle }

// A signal that the program sets.
pub type Source { pub readonly signal: Signal }

// A visible output. It keeps its signal alive until it's closed.
pub type Display { bits: u64 }

Signal is Equal
Source is Equal
Display is Equal

// A new value for a display to show.
pub data Frame { display: Display, value: Int }

pub type Report = reports.Report

// A call that fails with one of these has changed nothing.
pub type Problem = released | ended | closed | foreign

Problem is Shown {
  fn text(self) -> Text {
    match self {
      :released => "the signal has been released"
      :ended => "the source has ended"
      :closed => "the display has been closed"
      :foreign => "the handle is from another graph"
    }
  }
}

// An automatic graph collects at the end of a call that adds to it or updates it, when enough work
// has been done to pay for that. A manual one collects only when it's told to.
pub type Collection = automatic | manual

pub type Graph {
  id: GraphId,
  collection: Collection,
  pacer: Pacer = Pacer(),
  heap: SignalHeap = SignalHeap(),
  updater: Updater = Updater(),
  // Scratch space, which is kept so that calls needn't allocate.
  cells: List<Cell> = [],
  values: List<Int> = [],
  runs: Runs<Frame> = Runs(),
  pub readonly report: Report = Report {},
}
  // Among other things, a formula's inputs are still in the heap, and come before it.
  claim @heap.is_sound()

pub spec fn Graph.holds(self, signal: Signal) -> Bool {
  signal.graph == @id and @heap.is_held(signal.handle)
}

// If a program has several graphs, give each its own id, so that they refuse each other's handles.
pub fn Graph.new(collection: Collection = :automatic, id: GraphId = 0) -> Graph {
  Graph { id, collection }
}

pub fn Graph.source(edit self, initial: Int) -> Source {
  Source { signal: @hold(@heap.add_source(initial)) }
}

pub fn Graph.constant(edit self, value: Int) -> Signal { @hold(@heap.add_constant(value)) }

// Adds a signal whose value is always `calculate` of its inputs' values, in the order given.
pub fn Graph.formula(edit self, inputs: [Signal], take calculate: fn([Int]) -> Int) -> Signal
    fails Problem {
  @look_up(inputs)
  initial = calculate(@values)
  @hold(@heap.add_formula(:stateless(calculate), @cells, initial))
}

// Adds a formula that has state, such as a count or a maximum. It starts at `initial`. In each
// update that changes any of its inputs, it becomes `step` of its own value and theirs.
pub fn Graph.fold(
  edit self,
  inputs: [Signal],
  initial: Int,
  take step: fn(Int, [Int]) -> Int,
) -> Signal fails Problem {
  @look_up(inputs)
  @hold(@heap.add_formula(:fold(step), @cells, initial))
}

pub fn Graph.value(self, signal: Signal) -> Int fails Problem { @heap.values[@cell_of(signal)] }

// Whether a signal was made as a constant, or a collection has since replaced it with one.
pub fn Graph.is_constant(self, signal: Signal) -> Bool fails Problem {
  @heap.is_constant(@cell_of(signal))
}

// Changes a source, and brings everything that depends on it up to date. Returns a frame for each
// display whose value changed, in the order that they were opened.
pub fn Graph.set(edit self, source: Source, value: Int) -> List<Frame> fails Problem {
  cell = @settable_cell_of(source)
  if @heap.values[cell] == value { return @update([]) }
  @heap.values[cell] = value
  @update([cell])
}

// Changes several sources in one update, so that no display shows some of the changes without the
// others. If a source is listed twice, its last value is used.
pub fn Graph.set_together(edit self, changes: [(Source, Int)]) -> List<Frame> fails Problem {
  @cells.clear()
  for (source, _) in changes { @cells.push(@settable_cell_of(source)) }

  // A source that's listed twice may end up as it was, so the values are compared afterward.
  @values.clear()
  for cell in @cells { @values.push(@heap.values[cell]) }
  for position, cell in @cells { @heap.values[cell] = changes[position].1 }
  var changed = List<Cell>()
  for position, cell in @cells {
    if @heap.values[cell] != @values[position] { changed.push(cell) }
  }

  changed.sort()
  changed.dedup()
  @update(changed)
}

// Promises that a source will never be set again. It keeps its last value. Ending it twice is
// harmless.
pub fn Graph.end(edit self, source: Source) fails Problem {
  @heap.end_source(@cell_of(source.signal))
  @pacer.note_garbage()
}

// Gives up the program's hold on a signal. Whatever depends on it carries on. Releasing a source
// also ends it, since nothing can set it any more.
pub fn Graph.release(edit self, signal: Signal) fails Problem {
  @refuse_foreign(signal.graph)
  if not @heap.release(signal.handle) { fail :released }
  @heap.end_source(signal.handle.cell)
  @pacer.note_garbage()
}

// Opens a display of a signal. `shown` gives its first value, and later ones come as frames.
pub fn Graph.show(edit self, signal: Signal) -> Display fails Problem {
  number = @heap.add_display(@cell_of(signal))
  @collect_if_due()
  Display.of(@id, number)
}

pub fn Graph.shown(self, display: Display) -> Int fails Problem {
  @refuse_foreign(display.graph())
  @heap.shown(display.number()) else fail :closed
}

pub fn Graph.close(edit self, display: Display) fails Problem {
  @refuse_foreign(display.graph())
  if not @heap.close(display.number()) { fail :closed }
  @pacer.note_garbage()
}

// Removes whatever can't change a display or a held signal, and replaces whatever can't change at
// all with a constant. Every value stays the same, and every handle stays valid.
pub fn Graph.collect(edit self) {
  collector.collect(edit @heap, edit @report)
  @pacer = Pacer.after_collection(@heap.words, @heap.pages.size)
}

// The 32-bit words that signals and displays take up in the simulated heap, including those that
// haven't been collected yet.
pub fn Graph.heap_words(self) -> Int { @heap.words }

fn Graph.collect_if_due(edit self) {
  if @collection is :automatic and @pacer.is_due(@heap.words) { @collect() }
}

// Takes the sources that have new values, with no repeats.
fn Graph.update(edit self, sources: [Cell]) -> List<Frame> {
  @pacer.note_reads(@updater.update(@heap.pages, edit @heap.values, sources, edit @report))
  frames = @take_frames()
  @collect_if_due()
  frames
}

// Returns a frame for each display that the update changed, in the order that they were opened.
simd fn Graph.take_frames(edit self) -> List<Frame> {
  count = @updater.changed_displays.sum(group => group.lanes.count_ones())
  var frames = List.filled(count, Frame { display: Display { bits: 0 }, value: 0 })
  var filled = 0, latest: DisplayNumber = 0
  for group in @updater.changed_displays {
    values = @heap.values[Int(group.page) * lanes_per_page..][..lanes_per_page]
    @heap.pages[group.page].display_numbers.each(group.lanes, (lane, number) => {
      if number < latest {
        @runs.start_another(edit frames[..filled], frame => frame.display.bits)
      }

      frames[filled] = Frame { display: Display.of(@id, number), value: values[lane] }
      filled += 1
      latest = number
    })
  }

  @updater.changed_displays.clear()
  @runs.finish(edit frames, frame => frame.display.bits)
  frames
}

// Puts the signals' cells and values in the scratch space.
inline fn Graph.look_up(edit self, signals: [Signal]) fails Problem {
  claim identical(self, Graph { ..old self, cells: @cells, values: @values })
  claim fails == any signal in signals { not @holds(signal) }
  claim if succeeds { @cells == signals.map(signal => signal.handle.cell) }

  @cells.clear()
  @values.clear()
  for position, signal in signals {
    invariant @cells.size == position
      and every i in 0..position { @holds(signals[i]) and @cells[i] == signals[i].handle.cell }

    cell = @cell_of(signal)
    @cells.push(cell)
    @values.push(@heap.values[cell])
  }
}

fn Graph.hold(edit self, handle: Handle) -> Signal {
  @collect_if_due()
  Signal { graph: @id, handle }
}

fn Graph.refuse_foreign(self, owner: GraphId) fails Problem {
  if owner != @id { fail :foreign }
}

fn Graph.cell_of(self, signal: Signal) -> Cell fails Problem {
  @refuse_foreign(signal.graph)
  if not @heap.is_held(signal.handle) { fail :released }
  signal.handle.cell
}

fn Graph.settable_cell_of(self, source: Source) -> Cell fails Problem {
  cell = @cell_of(source.signal)
  if not @heap.can_be_set(cell) { fail :ended }
  cell
}

// The id and the number share a word, since larger frames made updates up to a tenth slower.
fn Display.of(graph: GraphId, number: DisplayNumber) -> Display {
  Display { bits: (u64(graph) << display_number_bits) | number }
}

fn Display.graph(self) -> GraphId { u16(@bits >> display_number_bits) }

fn Display.number(self) -> DisplayNumber { @bits % (u64(1) << display_number_bits) }
