// For each cell of a page, how many removed formulas would be recalculated each time that it
// changes. A count lasts for as long as its cell can change, so it has to take little room.
import ./cells { Lane, Lanes, lanes_in, lanes_per_page, only }

// `lanes` are those whose counts aren't zero.
data Tally { lanes: Lanes = 0, counts: [u32; lanes_per_page] = [0; lanes_per_page] }

// Most pages have none, so they're kept out of line.
pub type Savings { tally: Box<Tally>? = none }

pub fn Savings.new() -> Savings { Savings {} }

pub inline fn Savings.is_empty(self) -> Bool { @tally is none }

// A count is only used as a lower bound, so it can stop at the most that a word holds.
pub fn Savings.count_formula(edit self, lane: Lane) {
  if @tally is none { @tally = Box.of(Tally {}) }
  edit tally = @tally else panic("it was just made")
  tally.value.counts[lane] = tally.value.counts[lane].saturating_add(1)
  tally.value.lanes |= only(lane)
}

pub inline fn Savings.total(self, lanes: Lanes) -> Int {
  tally = @tally else return 0
  var total = 0
  for lane in lanes_in(lanes & tally.value.lanes) { total += tally.value.counts[lane] }
  total
}

// Forgets the counts of every other lane.
pub inline fn Savings.retain(edit self, lanes: Lanes) {
  edit tally = @tally else return
  for lane in lanes_in(tally.value.lanes & ~lanes) { tally.value.counts[lane] = 0 }
  tally.value.lanes &= lanes
  if tally.value.lanes == 0 { @tally = none }
}
