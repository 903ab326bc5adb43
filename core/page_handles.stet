// Which of a page's cells the program has handles to. Cells are used again and again, so a handle
// also has a generation, and no cell is given out twice in the same one.
import ./cells { Cell, Lane, Lanes, has_lane, lanes_per_page, only }

pub type Generation = u32

pub data Handle { cell: Cell, generation: Generation }

pub type PageHandles {
  pub readonly in_use: Lanes = 0,
  // The lanes that have been given out in the current generation.
  spent: Lanes = 0,
  current: Generation = 0,
  // Each lane's generation, if some have outlived theirs. Otherwise they all have the current one.
  mixed: Box<[Generation; lanes_per_page]>? = none,
}
  claim every lane in 0..lanes_per_page {
    if has_lane(@in_use, lane) { @is_too_old(lane, @generation(lane)) }
  }

pub fn PageHandles.new() -> PageHandles {
  claim every lane: Lane {
    every generation: Generation { not result.has(lane, generation) }
  }

  PageHandles {}
}

// The generation of a lane that's in use.
pub inline fn PageHandles.generation(self, lane: Lane) -> Generation {
  if @mixed is some(generations) { generations.value[lane] } else { @current }
}

pub inline fn PageHandles.has(self, lane: Lane, generation: Generation) -> Bool {
  has_lane(@in_use, lane) and @generation(lane) == generation
}

// After 2^32 generations, a page has to be retired, or an old handle would come back to life.
// Until then, each of its vacant lanes can be added once more.
pub fn PageHandles.is_worn_out(self) -> Bool { @current == Generation.max_value() }

pub inline fn PageHandles.add(edit self, lane: Lane) -> Generation {
  require not has_lane(@in_use, lane)

  claim @has(lane, result) and not (old self).has_expired(lane, result)
  claim every other: Lane {
    every generation: Generation {
      (other == lane and generation == result)
        or @has(other, generation) == (old self).has(other, generation)
    }
  }

  claim every other: Lane {
    every generation: Generation {
      if (old self).has_expired(other, generation) { @has_expired(other, generation) }
    }
  }

  if has_lane(@spent, lane) { @start_generation() }
  if edit @mixed is some(generations) { generations.value[lane] = @current }
  @spent |= only(lane)
  @in_use |= only(lane)
  @current
}

fn PageHandles.start_generation(edit self) {
  if @in_use == 0 {
    @mixed = none
  } else if @mixed is none {
    @mixed = Box.of([@current; lanes_per_page])
  }

  @current += 1
  @spent = 0
}

// Returns false if the handle had already been removed.
pub inline fn PageHandles.remove(edit self, lane: Lane, generation: Generation) -> Bool {
  claim result == (old self).has(lane, generation)
  claim if result { @has_expired(lane, generation) }
  claim every other: Lane {
    every its: Generation {
      (other == lane and its == generation) or @has(other, its) == (old self).has(other, its)
    }
  }

  claim every other: Lane {
    every its: Generation {
      if (old self).has_expired(other, its) { @has_expired(other, its) }
    }
  }

  if not @has(lane, generation) { return false }
  @in_use &= ~only(lane)
  true
}

// Whether a handle finds nothing, and can never be given out again.
pub spec fn PageHandles.has_expired(self, lane: Lane, generation: Generation) -> Bool {
  not @has(lane, generation) and @is_too_old(lane, generation)
}

spec fn PageHandles.is_too_old(self, lane: Lane, generation: Generation) -> Bool {
  generation < @current or (generation == @current and has_lane(@spent, lane))
}
