// The formulas that depend on each cell of a page.
import ./cells { Lane, Lanes, PageNumber, each_lane, lanes_per_page, only }

// Some of the cells in one page.
pub data Group { page: PageNumber, lanes: Lanes }

// `savings` is how many removed formulas would be recalculated each time that the cell changes.
data Audience { groups: List<Group> = [], savings: u32 = 0 }

pub type Subscribers {
  // The lanes whose audiences aren't empty. The list has an entry for every lane, or else none.
  with_audience: Lanes = 0,
  audiences: List<Audience> = [],
}

pub fn Subscribers.new() -> Subscribers { Subscribers {} }

pub fn Subscribers.add(edit self, input: Lane, page: PageNumber, lane: Lane) {
  edit audience = @audience(input)
  if edit audience.groups.last() is some(last) and last.page == page {
    last.lanes |= only(lane)
  } else {
    // Most cells only ever have one group.
    if audience.groups.is_empty() { audience.groups.reserve_exact(1) }
    audience.groups.push(Group { page, lanes: only(lane) })
  }
}

// The count is only used as a lower bound, so it can stop at the most that a word holds.
pub fn Subscribers.add_savings(edit self, lane: Lane, count: u32) {
  edit audience = @audience(lane)
  audience.savings = audience.savings.saturating_add(count)
}

// Visits every formula that depends on the given lanes, perhaps more than once, and returns the
// lanes' total savings.
pub inline fn Subscribers.each_group(self, lanes: Lanes, visit: fn(Group)) -> Int {
  var savings = 0
  each_lane(lanes & @with_audience, lane => {
    for group in @audiences[lane].groups { visit(group) }
    savings += @audiences[lane].savings
  })

  savings
}

// Forgets the inputs and the subscribers that aren't live. `live` has the lanes of every page.
pub fn Subscribers.retain(edit self, inputs: Lanes, live: [Lanes]) {
  each_lane(@with_audience & ~inputs, lane => { @audiences[lane] = Audience {} })
  @with_audience &= inputs
  each_lane(@with_audience, lane => {
    edit audience = @audiences[lane]
    retain_live(edit audience.groups, live)
    if audience.groups.is_empty() and audience.savings == 0 { @with_audience &= ~only(lane) }
  })

  if @with_audience == 0 { @audiences = [] }
}

fn retain_live(edit groups: List<Group>, live: [Lanes]) {
  var kept = 0
  for position in 0..groups.size {
    page = groups[position].page
    lanes = groups[position].lanes & live[page]
    groups[kept] = Group { page, lanes }
    kept += Int(lanes != 0)
  }

  groups.truncate(kept)
}

// The caller has to leave something in the audience.
fn Subscribers.audience(edit self, lane: Lane) -> edit Audience {
  if @audiences.is_empty() {
    @audiences = List.filled_by(lanes_per_page, _ => Audience {})
  }

  @with_audience |= only(lane)
  @audiences[lane]
}
