// Carries a change from the sources to everything that depends on them.
import ./cells { Cell, Group, group_of, lowest_lane }
import ./formulas { Workspace }
import ./heap { Page, SignalHeap }
import ./queue { Queue }
import ./report { Report }

// The space that updates work in, which is kept so that they needn't allocate.
pub type Updater {
  queue: Queue = Queue(),
  workspace: Workspace = Workspace(),
  // The cells with a display that the update has changed. The caller clears this.
  pub changed_displays: List<Group> = [],
}

pub fn Updater.new() -> Updater { Updater {} }

// Takes the sources that have new values, with no repeats, and recalculates each formula that has a
// changed input. Returns the number of inputs that it read, as a measure of its work.
pub fn Updater.update(
  edit self,
  pages: [Page],
  edit values: [Int],
  sources: [Cell],
  edit report: Report,
) -> Int {
  @queue.cover(pages)
  for source in sources { @pass_on(pages, group_of(source), edit report) }

  var reads = 0, recalculations = 0
  while @queue.pop(pages) is some(group) {
    page = pages[group.page]
    page.subscribers.prefetch_groups(group.lanes)
    outcome = page.formulas.recalculate(edit values, group, edit @workspace)
    reads += outcome.reads
    recalculations += (group.lanes & page.signals).count_ones()

    // An update goes no further than a signal whose value stays the same.
    if outcome.changed != 0 {
      @pass_on(pages, Group { page: group.page, lanes: outcome.changed }, edit report)
    }
  }

  report.recalculations += recalculations
  reads
}

inline fn Updater.pass_on(edit self, pages: [Page], changed: Group, edit report: Report) {
  page = pages[changed.page]
  page.subscribers.each_linked(changed.lanes, group => @queue.add(group, pages))
  if page.subscribers.has_listed(changed.lanes) { @pass_to_listed(pages, changed, edit report) }
  shown = changed.lanes & page.shown
  if shown != 0 {
    @changed_displays.push(Group { page: changed.page, lanes: shown })
  }
}

fn Updater.pass_to_listed(edit self, pages: [Page], changed: Group, edit report: Report) {
  savings = pages[changed.page].subscribers.each_listed(changed.lanes, group => {
    @queue.add(group, pages)

    // These formulas are scattered, so their memory is fetched while they wait.
    pages[group.page].formulas.prefetch(lowest_lane(group.lanes))
    pages[group.page].subscribers.prefetch_audience(lowest_lane(group.lanes))
  })

  // This can grow with the square of the running time. It's a lower bound, so it may stop growing.
  report.recalculations_avoided = report.recalculations_avoided.saturating_add(savings)
}
