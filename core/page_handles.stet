// Which of a page's cells the program has handles to. Cells are used again and again, so a handle
// also has a generation, and no cell is given out twice in the same one.
import ./cells { Cell, Lane, Lanes, has_lane, lanes_per_page, only }

pub type Generation = u32

pub data Handle { cell: Cell, generation: Generation }

pub type PageHandles {
  pub readonly in_use: Lanes = 0,
  // The lanes that have been given out in the current generation.
  spent: Lanes = 0,
  current: Generation = 0,
  // Each lane's generation, if some have outlived theirs. Otherwise they all have the current one.
  mixed: Box<[Generation; lanes_per_page]>? = none,
}

pub fn PageHandles.new() -> PageHandles { PageHandles {} }

// The generation of a lane that's in use.
pub inline fn PageHandles.generation(self, lane: Lane) -> Generation {
  if @mixed is some(generations) { generations.value[lane] } else { @current }
}

pub inline fn PageHandles.has(self, lane: Lane, generation: Generation) -> Bool {
  has_lane(@in_use, lane) and @generation(lane) == generation
}

// After 2^32 generations, a page has to be retired, or an old handle would come back to life.
// Until then, each of its vacant lanes can be added once more.
pub fn PageHandles.is_worn_out(self) -> Bool { @current == Generation.max_value() }

pub inline fn PageHandles.add(edit self, lane: Lane) -> Generation {
  require not has_lane(@in_use, lane)

  if has_lane(@spent, lane) { @start_generation() }
  if edit @mixed is some(generations) { generations.value[lane] = @current }
  @spent |= only(lane)
  @in_use |= only(lane)
  @current
}

fn PageHandles.start_generation(edit self) {
  if @in_use == 0 {
    @mixed = none
  } else if @mixed is none {
    @mixed = Box.of([@current; lanes_per_page])
  }

  @current += 1
  @spent = 0
}

// Returns false if the handle had already been removed.
pub inline fn PageHandles.remove(edit self, lane: Lane, generation: Generation) -> Bool {
  if not @has(lane, generation) { return false }
  @in_use &= ~only(lane)
  true
}
