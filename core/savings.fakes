// Takes a lane's count to the most that it can hold.
pub fn fill_up(edit savings: Savings, lane: Lane) {
  savings.count_formula(lane)
  edit tally = savings.tally else panic("it has a count")
  tally.value.counts[lane] = u32.max_value()
}
