// Carries a change from the sources to everything that depends on them.
import ./cells { Cell, Group, Lanes, PageNumber, group_of }
import ./formulas { Workspace }
import ./heap { Page, SignalHeap }
import ./queue { Queue }
import ./report { Report }

// The space that updates work in, which is kept so that they needn't allocate.
pub type Updater {
  queue: Queue = Queue(),
  workspace: Workspace = Workspace(),
  // The cells with a display that the update has changed. The caller clears this.
  pub changed_displays: List<Group> = [],
}

pub fn Updater.new() -> Updater { Updater {} }

// Notes that a source has a new value. What depends on it is out of date until `settle` is called.
pub fn Updater.note_change(edit self, heap: SignalHeap, source: Cell) {
  @queue.cover(heap.pages.size)
  @queue.add(group_of(source), heap.pages)
}

// Recalculates each formula that has a changed input. Returns the number of inputs that it read, as
// a measure of its work.
pub simd fn Updater.settle(edit self, edit heap: SignalHeap, edit report: Report) -> Int {
  var reads = 0
  while @queue.pop() is some(group) {
    page = heap.pages[group.page]
    changed = page.formulas.recalculate(edit heap.values, group.page, group.lanes, edit @workspace)
    reads += page.formulas.input_count(group.lanes)
    if page.formulas is not :absent {
      report.recalculations += (group.lanes & page.signals).count_ones()
    }

    // An update goes no further than a signal whose value stays the same.
    if changed != 0 { @pass_on(heap.pages, group.page, changed, edit report) }
  }

  reads
}

inline fn Updater.pass_on(
  edit self,
  pages: [Page],
  number: PageNumber,
  changed: Lanes,
  edit report: Report,
) {
  page = pages[number]
  savings = page.subscribers.each_group(changed, group => @queue.add(group, pages))
  shown = changed & page.shown
  if shown != 0 { @changed_displays.push(Group { page: number, lanes: shown }) }

  // This can grow with the square of the running time. It's a lower bound, so it may stop growing.
  report.recalculations_avoided = report.recalculations_avoided.saturating_add(savings)
}
