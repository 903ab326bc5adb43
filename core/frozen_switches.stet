// Remembers what frozen switches followed, without keeping those signals alive.
//
// Any constant with the right value would read correctly. But pointing a switch from one cell to
// another is a recalculation, so all the holds on one signal have to be on one cell.
import ./cells { Cell, Lanes, PageNumber, has_lane, lane_of, only, page_of }
import ./heap { Page, SignalHeap, birth }
import ./series { Series, WideSeries }

// What the frozen switches in a page's `lanes` followed. That signal's cell may since have been
// used again, so it's known by its birth. `roots` has each switch's `root_of`.
data Targets {
  lanes: Lanes = 0,
  cells: Series = Series(),
  births: WideSeries = WideSeries(),
  roots: WideSeries = WideSeries(),
}

pub type FrozenSwitches {
  by_page: Map<PageNumber, Targets> = Map(),
  // For each root, the frozen switch that has been given out in place of a removed signal.
  stand_ins: Map<u64, Cell> = Map(),
}

pub fn FrozenSwitches.new() -> FrozenSwitches { FrozenSwitches {} }

// The signal that a frozen switch followed, or a stand-in if that has been removed.
pub fn FrozenSwitches.target_of(edit self, heap: SignalHeap, switch: Cell) -> Cell {
  claim heap.is_constant(result) and heap.value_in(result) == heap.value_in(switch)

  targets = @by_page.get(page_of(switch)) else panic("a collection of this graph froze the switch")
  var target = targets.cells.get(lane_of(switch))
  if not heap.is_constant(target)
      or birth(heap.pages, target) != targets.births.get(lane_of(switch)) {
    target = @stand_ins.get_or_insert(@root_of(heap.pages, switch), switch)
  }

  if not heap.is_constant(target) or heap.values[target] != heap.values[switch] {
    panic("a frozen switch followed a constant with its value")
  }

  target
}

// Takes a collection's marks, before its sweep cuts the finished switches off from their inputs.
pub fn FrozenSwitches.note_collection(
  edit self,
  pages: [Page],
  switched: [Cell],
  changeable: [Lanes],
  needed: [Lanes],
) {
  // A switch comes after any that it follows, so that one's root is already known.
  for cell in switched {
    (number, lane) = (page_of(cell), lane_of(cell))
    if has_lane(needed[number] & ~changeable[number], lane)
        and pages[number].formulas.repeated_input(lane) is some(target) {
      @add(pages, cell, target)
    }
  }

  // This comes last, since a switch that's being removed may have had a root to pass on.
  for number, edit targets in @by_page { targets.lanes &= needed[number] }
  @by_page.retain((_, targets) => targets.lanes != 0)
  @stand_ins.retain((_, cell) => has_lane(needed[page_of(cell)], lane_of(cell)))
}

fn FrozenSwitches.add(edit self, pages: [Page], switch: Cell, target: Cell) {
  (lane, root) = (lane_of(switch), @root_of(pages, target))
  edit targets = @by_page.get_or_insert_by(page_of(switch), () => Targets {})
  targets.cells.set(lane, target, targets.lanes)
  targets.births.set(lane, birth(pages, target), targets.lanes)
  targets.roots.set(lane, root, targets.lanes)
  targets.lanes |= only(lane)
}

// The birth of the signal at the far end of any frozen switches. A switch has the same root whether
// it followed a signal or that signal's stand-in.
fn FrozenSwitches.root_of(self, pages: [Page], signal: Cell) -> u64 {
  if @by_page.get(page_of(signal)) is some(targets) and has_lane(targets.lanes, lane_of(signal)) {
    targets.roots.get(lane_of(signal))
  } else {
    birth(pages, signal)
  }
}
