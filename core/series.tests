import ./cells { all_lanes, only, lanes_in }

// Small numbers often fall into a pattern by chance.
type Step = set(Lane, u64) | set_small(Lane, Bool) | forget(Lanes)

test "a lane that's kept has the number that it was given" (steps: List<Step>) {
  var series = WideSeries(), model = [u64(0); lanes_per_page], kept: Lanes = 0
  for step in steps {
    (lane, number) = match step {
      :set(lane, number) => (lane, number)
      :set_small(lane, is_in_line) => (lane, if is_in_line { u64(lane) } else { 7 })
      :forget(lanes) => {
        kept &= ~lanes
        continue
      }
    }

    series.set(lane, number, kept)
    model[lane] = number
    kept |= only(lane)
    for each in lanes_in(kept) { expect series.get(each) == model[each] }
  }
}

test "evenly spaced numbers aren't listed" {
  var series = Series()
  step = each(-3, 0, 1, 9)
  for lane in 5..lanes_per_page {
    series.set(lane, u32(1000 + step * lane), only(lane) - only(5))
  }

  expect series.listed is none and series.get(63) == 1000 + step * 63
  series.set(0, 1, all_lanes - 31)
  expect series.get(0) == 1 and series.get(5) == 1000 + step * 5
}

test "wide numbers carry on past 32 bits" {
  var series = WideSeries()
  first = each(u64(5), (u64(1) << 32) - 30, u64(1) << 40)
  for lane in 0..lanes_per_page { series.set(lane, first + u64(lane), only(lane) - 1) }
  for lane in 0..lanes_per_page { expect series.get(lane) == first + u64(lane) }
}
