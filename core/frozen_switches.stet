// Remembers what frozen switches followed, without keeping those signals alive.
//
// Any constant with the right value would read correctly. But pointing a switch from one cell to
// another is a recalculation, so all the holds on one signal have to be on one cell. So when a
// collection removes a signal, one of its frozen switches stands in for it, and is then the target
// of them all.
import ./cells { Cell, Lanes, PageNumber, cell_at, has_lane, lane_of, lanes_in, only, page_of }
import ./cells { has_mark }
import ./heap { Page, SignalHeap, birth }
import ./series { Series }

// The targets of the frozen switches in a page's `lanes`. Any other is a stand-in, and is its own.
data FormerTargets { lanes: Lanes = 0, cells: Series = Series() }

// A frozen switch whose target is being removed.
data Orphan { switch: Cell, target: Cell }

pub type FrozenSwitches {
  by_page: Map<PageNumber, FormerTargets> = Map(),
  // The lanes of each page that have been targets, so that most collections needn't look for
  // orphans.
  followed: List<Lanes> = [],
}

pub fn FrozenSwitches.new() -> FrozenSwitches { FrozenSwitches {} }

// The signal that a frozen switch followed, or its stand-in if it has been removed.
pub fn FrozenSwitches.target_of(self, heap: SignalHeap, switch: Cell) -> Cell {
  claim heap.is_constant(result) and heap.value_in(result) == heap.value_in(switch)

  var target = switch
  if @by_page.get(page_of(switch)) is some(targets) and has_lane(targets.lanes, lane_of(switch)) {
    target = targets.cells.get(lane_of(switch))
  }

  if not heap.is_constant(target) or heap.values[target] != heap.values[switch] {
    panic("a frozen switch followed a constant with its value")
  }

  target
}

// Takes a collection's marks, before its sweep cuts the finished switches off from their inputs.
pub fn FrozenSwitches.note_collection(
  edit self,
  pages: [Page],
  switched: [Cell],
  changeable: [Lanes],
  needed: [Lanes],
) {
  var orphans = @retain(needed)
  for switch in switched {
    if has_mark(needed, switch)
        and not has_mark(changeable, switch)
        and pages[page_of(switch)].formulas.repeated_input(lane_of(switch)) is some(target) {
      if has_mark(needed, target) {
        @add(switch, target)
      } else {
        orphans.push(Orphan { switch, target })
      }
    }
  }

  @choose_stand_ins(pages, edit orphans)
  @by_page.retain((_, targets) => targets.lanes != 0)
}

// Forgets the switches and the targets that aren't needed, and returns the orphans.
fn FrozenSwitches.retain(edit self, needed: [Lanes]) -> List<Orphan> {
  var lost: Lanes = 0
  for number, edit lanes in @followed {
    lost |= lanes & ~needed[number]
    lanes &= needed[number]
  }

  var orphans = List<Orphan>()
  for number, edit targets in @by_page {
    targets.lanes &= needed[number]
    if lost == 0 { continue }
    for lane in lanes_in(targets.orphaned(needed)) {
      orphans.push(Orphan { switch: cell_at(number, lane), target: targets.cells.get(lane) })
      targets.lanes &= ~only(lane)
    }
  }

  orphans
}

// The lanes whose targets aren't needed. It tests a page at a time where it can.
fn FormerTargets.orphaned(self, needed: [Lanes]) -> Lanes {
  if @cells.only_number() is some(target) {
    return if has_mark(needed, target) { 0 } else { @lanes }
  }

  if @cells.start_of_run() is some(start) and lane_of(start) == 0 {
    return @lanes & ~needed[page_of(start)]
  }

  var orphaned: Lanes = 0
  for lane in lanes_in(@lanes) {
    if not has_mark(needed, @cells.get(lane)) { orphaned |= only(lane) }
  }

  orphaned
}

// A signal's stand-in is the middle one by age. Switches tend to be released in order, so the
// oldest or the newest might have to be replaced at every collection.
fn FrozenSwitches.choose_stand_ins(edit self, pages: [Page], edit orphans: [Orphan]) {
  orphans.sort_by_int(orphan => orphan.target)
  var start = 0
  while start < orphans.size {
    var end = start + 1
    while end < orphans.size and orphans[end].target == orphans[start].target { end += 1 }
    edit siblings = orphans[start..end]
    siblings.sort_by(orphan => birth(pages, orphan.switch))
    stand_in = siblings[siblings.size / 2].switch
    for orphan in siblings {
      if orphan.switch != stand_in { @add(orphan.switch, stand_in) }
    }

    start = end
  }
}

fn FrozenSwitches.add(edit self, switch: Cell, target: Cell) {
  edit targets = @by_page.get_or_insert_by(page_of(switch), () => FormerTargets {})
  targets.cells.set(lane_of(switch), target, targets.lanes)
  targets.lanes |= only(lane_of(switch))
  @followed.grow_to(Int(page_of(target)) + 1, 0)
  @followed[page_of(target)] |= only(lane_of(target))
}
