// The handles that a program is given, and how a graph checks them.
part of graph

// Each handle has its graph's id, and a graph refuses a handle that has another.
pub type GraphId = u16

// Refers to a signal, and keeps it alive until it's released. Copies of it are all the same hold.
pub type Signal { graph: GraphId, cell: Cell, serial: Serial }

// A signal that the program sets.
pub type Source { pub readonly signal: Signal }
  claim @signal.is_original()

// A signal that follows another, and can be pointed at a different one until it's locked.
pub type Switch { pub readonly signal: Signal }
  claim @signal.is_original()

// A visible output. It keeps its signal alive until it's closed.
pub type Display { bits: u64 }

Signal is Equal
Source is Equal
Switch is Equal
Display is Equal

// A signal that held the whole handle would take three words instead of two.
fn Signal.of(graph: GraphId, handle: Handle) -> Signal {
  Signal { graph, cell: handle.cell, serial: handle.serial }
}

fn Signal.handle(self) -> Handle { Handle { cell: @cell, serial: @serial } }

// Whether it's the handle that its signal was made with, and not an answer from `followed`.
fn Signal.is_original(self) -> Bool { @handle().is_original() }

// The id and the number share a word, since larger frames made updates up to a tenth slower.
fn Display.of(graph: GraphId, number: DisplayNumber) -> Display {
  claim if number < 1 << display_number_bits {
    result.graph() == graph and result.number() == number
  }

  Display { bits: (u64(graph) << display_number_bits) | number }
}

fn Display.graph(self) -> GraphId { u16(@bits >> display_number_bits) }

fn Display.number(self) -> DisplayNumber { @bits % (u64(1) << display_number_bits) }

fn Graph.refuse_foreign(self, owner: GraphId) fails Problem {
  if owner != @id { fail :foreign }
}

fn Graph.cell_of(self, signal: Signal) -> Cell fails Problem {
  @refuse_foreign(signal.graph)
  if not @heap.has_handle(signal.handle()) { fail :released }
  signal.cell
}

// This is on the path of every update, so unlike `cell_of` it has no code for extra holds.
fn Graph.settable_cell_of(self, source: Source) -> Cell fails Problem {
  @refuse_foreign(source.signal.graph)
  if not @heap.has_original_handle(source.signal.handle()) { fail :released }
  cell = source.signal.cell
  if not @heap.can_be_set(cell) { fail :ended }
  cell
}
