// A number for each lane of a page. Signals that a loop makes tend to have evenly spaced inputs and
// ages, so the numbers are only listed once one of them breaks the pattern.
import ./cells { Lane, Lanes, has_lane, lanes_per_page, lowest_lane, only }

// The pattern is `origin + step * lane` modulo 2^32, so that a step can go down as well as up.
pub type Series { origin: u32 = 0, step: u32 = 0, listed: Box<[u32; lanes_per_page]>? = none }

pub fn Series.new() -> Series { Series {} }

pub inline fn Series.get(self, lane: Lane) -> u32 {
  if @listed is some(numbers) { numbers.value[lane] } else { @in_pattern(lane) }
}

// Gives a lane its number. The other lanes in `kept` keep theirs, and the rest may lose them.
pub inline fn Series.set(edit self, lane: Lane, number: u32, kept: Lanes) {
  claim @get(lane) == number
  claim every other: Lane {
    if other != lane and has_lane(kept, other) { @get(other) == (old self).get(other) }
  }

  if kept == 0 {
    self = Series { origin: number }
  } else if edit @listed is some(numbers) {
    numbers.value[lane] = number
  } else if @in_pattern(lane) != number {
    @change_pattern(lane, number, kept)
  }
}

pub inline fn Series.prefetch(self, lane: Lane) {
  if @listed is some(numbers) { numbers.value.prefetch(lane) }
}

// The first number, if the numbers count up by one.
pub inline fn Series.start_of_run(self) -> u32? {
  if @listed is none and @step == 1 { @origin } else { none }
}

// The number that every lane has, if they're all the same.
pub inline fn Series.only_number(self) -> u32? {
  if @listed is none and @step == 0 { @origin } else { none }
}

// Uses every lane's number as an index into the items.
pub inline fn Series.gather(self, items: [Int], edit row: [Int]) {
  claim every lane: Lane {
    if lane < row.size { row[lane] == cells.value_at(items, @get(lane)) }
  }

  if @only_number() is some(index) {
    row.fill(items[index])
  } else {
    for lane, edit item in row { item = items[@get(lane)] }
  }
}

fn Series.in_pattern(self, lane: Lane) -> u32 { @origin +% @step *% u32(lane) }

fn Series.change_pattern(edit self, lane: Lane, number: u32, kept: Lanes) {
  require kept != 0, @listed is none

  claim @get(lane) == number
  claim every other: Lane {
    if other != lane and has_lane(kept, other) { @get(other) == (old self).get(other) }
  }

  // With only one other number to keep, there may be a pattern that fits both.
  first = lowest_lane(kept)
  if kept == only(first) and first != lane {
    step = u32.wrap((Int(number) - Int(@in_pattern(first))) / (lane - first))
    line = Series { origin: number -% step *% u32(lane), step }
    if line.get(first) == @get(first) and line.get(lane) == number {
      self = line
      return
    }
  }

  var numbers = [number; lanes_per_page]
  for each in 0..lanes_per_page { numbers[each] = @in_pattern(each) }

  numbers[lane] = number
  @listed = Box.of(numbers)
}

// A series of 64-bit numbers. Their upper halves are nearly always the same, and so take no room.
pub type WideSeries { low: Series = Series(), high: Series = Series() }

pub fn WideSeries.new() -> WideSeries { WideSeries {} }

pub inline fn WideSeries.get(self, lane: Lane) -> u64 {
  (u64(@high.get(lane)) << 32) | u64(@low.get(lane))
}

pub inline fn WideSeries.set(edit self, lane: Lane, number: u64, kept: Lanes) {
  claim @get(lane) == number
  claim every other: Lane {
    if other != lane and has_lane(kept, other) { @get(other) == (old self).get(other) }
  }

  @low.set(lane, u32.wrap(number), kept)
  @high.set(lane, u32(number >> 32), kept)
}
