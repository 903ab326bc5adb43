// The formulas that depend on each cell of a page.
//
// A loop that builds signals tends to put each formula in the same lane as its input. Up to 64 such
// subscriptions make one link between two pages. Any other is listed in its input's audience.
import ./cells { Group, Lane, Lanes, PageNumber, lanes_in, has_lane, lanes_per_page, only }

// Every update of a page looks at all of its links.
const max_links = 4

// `savings` is how many removed formulas would be recalculated each time that the cell changes.
data Audience { groups: List<Group> = [], savings: u32 = 0 }

pub type Subscribers {
  // The links that are in use come first, and the rest have no lanes.
  links: [Group; max_links] = [Group { page: 0, lanes: 0 }; max_links],
  // The lanes whose audiences aren't empty. The list has an entry for every lane, or else none.
  with_audience: Lanes = 0,
  audiences: List<Audience> = [],
}

pub fn Subscribers.new() -> Subscribers { Subscribers {} }

pub fn Subscribers.add(edit self, input: Lane, page: PageNumber, lane: Lane) {
  // A signal such as a clock shares a lane with some of its subscribers only by chance.
  if input == lane and not has_lane(@with_audience, input) {
    for edit link in @links {
      if link.page == page or link.lanes == 0 {
        link = Group { page, lanes: link.lanes | only(lane) }
        return
      }
    }
  }

  edit audience = @audience(input)
  if edit audience.groups.last() is some(last) and last.page == page {
    last.lanes |= only(lane)
  } else {
    // Most cells only ever have one group.
    if audience.groups.is_empty() { audience.groups.reserve_exact(1) }
    audience.groups.push(Group { page, lanes: only(lane) })
  }
}

// The count is only used as a lower bound, so it can stop at the most that a word holds.
pub fn Subscribers.add_savings(edit self, lane: Lane, count: u32) {
  edit audience = @audience(lane)
  audience.savings = audience.savings.saturating_add(count)
}

// Visits every formula that depends on the given lanes, perhaps more than once.
pub inline fn Subscribers.each_group(self, lanes: Lanes, visit: fn(Group)) {
  @each_linked(lanes, visit)
  _ = @each_listed(lanes, visit)
}

pub inline fn Subscribers.each_linked(self, lanes: Lanes, visit: fn(Group)) {
  for link in @links {
    if link.lanes == 0 { break }
    if link.lanes & lanes != 0 { visit(Group { page: link.page, lanes: link.lanes & lanes }) }
  }
}

pub fn Subscribers.has_listed(self, lanes: Lanes) -> Bool { lanes & @with_audience != 0 }

// Returns the lanes' total savings.
pub inline fn Subscribers.each_listed(self, lanes: Lanes, visit: fn(Group)) -> Int {
  var savings = 0
  for lane in lanes_in(lanes & @with_audience) {
    for group in @audiences[lane].groups { visit(group) }
    savings += @audiences[lane].savings
  }

  savings
}

pub inline fn Subscribers.prefetch_audience(self, lane: Lane) { @audiences.prefetch(lane) }

pub inline fn Subscribers.prefetch_groups(self, lanes: Lanes) {
  for lane in lanes_in(lanes & @with_audience) { @audiences[lane].groups.prefetch(0) }
}

// Forgets the inputs and the subscribers that aren't live. `live` has the lanes of every page.
pub fn Subscribers.retain(edit self, inputs: Lanes, live: [Lanes]) {
  for edit link in @links { link.lanes &= inputs }
  for edit link in @links[keep_live(edit @links, live)..] { link.lanes = 0 }
  for lane in lanes_in(@with_audience & ~inputs) { @audiences[lane] = Audience {} }
  @with_audience &= inputs
  for lane in lanes_in(@with_audience) {
    edit audience = @audiences[lane]
    audience.groups.truncate(keep_live(edit audience.groups, live))
    if audience.groups.is_empty() and audience.savings == 0 { @with_audience &= ~only(lane) }
  }

  if @with_audience == 0 { @audiences = [] }
}

// Moves the groups that have any live lanes to the front, and returns how many there are.
fn keep_live(edit groups: [Group], live: [Lanes]) -> Int {
  var kept = 0
  for position in 0..groups.size {
    Group { page, lanes: before } = groups[position]
    lanes = before & live[page]
    groups[kept] = Group { page, lanes }
    kept += Int(lanes != 0)
  }

  kept
}

// The caller has to leave something in the audience.
fn Subscribers.audience(edit self, lane: Lane) -> edit Audience {
  if @audiences.is_empty() {
    @audiences = List.filled_by(lanes_per_page, _ => Audience {})
  }

  @with_audience |= only(lane)
  @audiences[lane]
}
