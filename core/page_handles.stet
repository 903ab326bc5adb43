// Which of a page's cells the program has handles to. Cells are used again and again, so a handle
// also has a serial. A signal's original handle has its page's generation for that, and no cell is
// given out twice in the same one.
import ./cells { Cell, Lane, Lanes, has_lane, lanes_per_page, only }

pub type Generation = u32

// Tells apart all the handles that a cell has ever had.
pub type Serial = u64

// An extra hold's serial is higher than any generation.
pub const first_extra_serial: Serial = Serial(Generation.max_value()) + 1

pub data Handle { cell: Cell, serial: Serial }

// Whether it's the handle that its signal was made with.
pub fn Handle.is_original(self) -> Bool { @serial < first_extra_serial }

pub type PageHandles {
  // The lanes whose original handles haven't been removed.
  pub readonly in_use: Lanes = 0,
  // The lanes that have been given out in the current generation.
  spent: Lanes = 0,
  current: Generation = 0,
  // Each lane's generation, if some have outlived theirs. Otherwise they all have the current one.
  mixed: Box<[Generation; lanes_per_page]>? = none,
}
  claim every lane in 0..lanes_per_page {
    if has_lane(@in_use, lane) { @is_too_old(lane, @generation(lane)) }
  }

pub fn PageHandles.new() -> PageHandles {
  claim every lane: Lane {
    every serial: Serial { not result.has(lane, serial) }
  }

  PageHandles {}
}

// The generation of a lane that's in use.
pub inline fn PageHandles.generation(self, lane: Lane) -> Generation {
  if @mixed is some(generations) { generations.value[lane] } else { @current }
}

pub inline fn PageHandles.has(self, lane: Lane, serial: Serial) -> Bool {
  has_lane(@in_use, lane) and @generation(lane) == serial
}

// After 2^32 generations, a page has to be retired, or an old handle would come back to life.
// Until then, each of its vacant lanes can be added once more.
pub fn PageHandles.is_worn_out(self) -> Bool { @current == Generation.max_value() }

pub inline fn PageHandles.add(edit self, lane: Lane) -> Generation {
  require not has_lane(@in_use, lane)

  claim @has(lane, result) and not (old self).has_expired(lane, result)
  claim every other: Lane {
    every serial: Serial {
      (other == lane and serial == result) or @has(other, serial) == (old self).has(other, serial)
    }
  }

  claim every other: Lane {
    every serial: Serial {
      if (old self).has_expired(other, serial) { @has_expired(other, serial) }
    }
  }

  if has_lane(@spent, lane) { @start_generation() }
  if edit @mixed is some(generations) { generations.value[lane] = @current }
  @spent |= only(lane)
  @in_use |= only(lane)
  @current
}

fn PageHandles.start_generation(edit self) {
  if @in_use == 0 {
    @mixed = none
  } else if @mixed is none {
    @mixed = Box.of([@current; lanes_per_page])
  }

  @current += 1
  @spent = 0
}

// Returns false if the handle had already been removed.
pub inline fn PageHandles.remove(edit self, lane: Lane, serial: Serial) -> Bool {
  claim result == (old self).has(lane, serial)
  claim if result { @has_expired(lane, serial) }
  claim every other: Lane {
    every its: Serial {
      (other == lane and its == serial) or @has(other, its) == (old self).has(other, its)
    }
  }

  claim every other: Lane {
    every its: Serial {
      if (old self).has_expired(other, its) { @has_expired(other, its) }
    }
  }

  if not @has(lane, serial) { return false }
  @in_use &= ~only(lane)
  true
}

// Whether a handle finds nothing, and can never be given out again.
pub spec fn PageHandles.has_expired(self, lane: Lane, serial: Serial) -> Bool {
  not @has(lane, serial) and @is_too_old(lane, serial)
}

spec fn PageHandles.is_too_old(self, lane: Lane, serial: Serial) -> Bool {
  serial < @current or (serial == @current and has_lane(@spent, lane))
}
