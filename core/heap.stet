// The simulated heap: pages of 64 cells, each of which holds one signal's value. Cells never move.
//
// Every page has a rank, which is its pool's level, or higher if that's the deep one. A formula's
// inputs are in pages of a lower rank, or in earlier lanes of its own deep page, and both updates
// and traces rely on that order.
import ./cells { Cell, Lanes, PageNumber, all_lanes, lanes_per_page }
import ./cells { has_lane, lane_of, lowest_lane, only, page_of }
import ./display_table { DisplayNumber, DisplayTable }
import ./formulas { Formulas }
import ./page_handles { Handle, PageHandles }
import ./pools { Level, PoolNumber, Pools, deep_level }
import ./rules { Rule }
import ./series { WideSeries }
import ./subscribers { Subscribers }

// What the heap's size counts, in 32-bit words, besides a word for each input of a formula.
const words_per_cell = 3
const words_per_display = 1

pub type Rank = u32

pub data Page {
  rank: Rank = 0,
  pool: PoolNumber = 0,
  formulas: Formulas = :absent,
  subscribers: Subscribers = Subscribers(),
  in_use: Lanes = 0,
  // The other cells in use only have a value for a display to show.
  signals: Lanes = 0,
  // The sources that haven't ended, or the formulas that haven't been frozen.
  active: Lanes = 0,
  constants: Lanes = 0,
  holds: PageHandles = PageHandles(),
  // The cells that have an open display.
  shown: Lanes = 0,
  // The order in which the signals were made.
  births: WideSeries = WideSeries(),
  display_numbers: WideSeries = WideSeries(),
}

pub fn Page.words(self) -> Int {
  words_per_cell * @in_use.count_ones()
    + @formulas.input_count(@active)
    + words_per_display * @shown.count_ones()
}

pub type SignalHeap {
  pub values: List<Int> = [],
  pub pages: List<Page> = [],
  // The size in 32-bit words, including any garbage.
  pub readonly words: Int = 0,
  used_pages: List<PageNumber> = [],
  free_pages: List<PageNumber> = [],
  pools: Pools = Pools(),
  next_deep_rank: Rank = deep_level,
  next_birth: u64 = 0,
  displays: DisplayTable = DisplayTable(),
}

pub fn SignalHeap.new() -> SignalHeap { SignalHeap {} }

pub fn SignalHeap.add_source(edit self, value: Int) -> Handle {
  cell = @allocate(pools.sources)
  @pages[page_of(cell)].active |= only(lane_of(cell))
  @hold(cell, value)
}

pub fn SignalHeap.add_constant(edit self, value: Int) -> Handle {
  cell = @allocate(pools.constants)
  @pages[page_of(cell)].constants |= only(lane_of(cell))
  @hold(cell, value)
}

pub fn SignalHeap.add_formula(edit self, take rule: Rule, inputs: [Cell], value: Int) -> Handle {
  @hold(@place_formula(rule, inputs), value)
}

// A cell can have one display. Any other gets a cell of its own, which repeats the signal's value.
pub fn SignalHeap.add_display(edit self, signal: Cell) -> DisplayNumber {
  var cell = signal
  if has_lane(@pages[page_of(signal)].shown, lane_of(signal)) {
    cell = @place_formula(:repeat, [signal])
    @occupy(cell, @values[signal])
  }

  display = @displays.add(cell)
  edit page = @pages[page_of(cell)]
  page.display_numbers.set(lane_of(cell), display, page.shown)
  page.shown |= only(lane_of(cell))
  @words += words_per_display
  display
}

pub fn SignalHeap.is_held(self, signal: Handle) -> Bool {
  page = @pages.get(page_of(signal.cell)) else return false
  page.holds.has(lane_of(signal.cell), signal.generation)
}

// Returns none if the display has been closed.
pub fn SignalHeap.shown(self, display: DisplayNumber) -> Int? {
  @values[try @displays.get(display)]
}

pub fn SignalHeap.can_be_set(self, cell: Cell) -> Bool {
  page = @pages[page_of(cell)]
  page.formulas is :absent and has_lane(page.active, lane_of(cell))
}

pub fn SignalHeap.is_constant(self, cell: Cell) -> Bool {
  has_lane(@pages[page_of(cell)].constants, lane_of(cell))
}

pub fn SignalHeap.birth(self, signal: Cell) -> u64 {
  @pages[page_of(signal)].births.get(lane_of(signal))
}

// This does nothing to a formula.
pub fn SignalHeap.end_source(edit self, cell: Cell) {
  edit page = @pages[page_of(cell)]
  if page.formulas is :absent { page.active &= ~only(lane_of(cell)) }
}

// Returns false if the signal had already been released.
pub fn SignalHeap.release(edit self, signal: Handle) -> Bool {
  edit page = @pages.get(page_of(signal.cell)) else return false
  page.holds.remove(lane_of(signal.cell), signal.generation)
}

// Returns false if the display had already been closed.
pub fn SignalHeap.close(edit self, display: DisplayNumber) -> Bool {
  cell = @displays.remove(display) else return false
  @pages[page_of(cell)].shown &= ~only(lane_of(cell))
  true
}

// The pages that are in use, with inputs before the formulas that depend on them.
pub fn SignalHeap.pages_in_order(self) -> List<PageNumber> {
  @used_pages.sorted_by(number => @pages[number].rank)
}

// Takes stock after a collection has swept the pages, which are given in order.
pub fn SignalHeap.reclaim(edit self, order: [PageNumber]) {
  @displays.drop_empty_blocks()
  @used_pages.clear()
  @words = 0
  @next_deep_rank = deep_level
  for edit pool in @pools.all { pool.start_census() }
  for number in order {
    edit page = @pages[number]
    if page.in_use == 0 {
      page = Page { holds: page.holds }
      if not page.holds.is_worn_out() { @free_pages.push(number) }
      continue
    }

    @used_pages.push(number)
    @words += page.words()
    @pools.all[page.pool].count_page(number, page.in_use.count_ones(), not page.holds.is_worn_out())

    // Ranks are numbered again, so that they never run out.
    if page.rank >= deep_level {
      page.rank = @next_deep_rank
      @next_deep_rank += 1
    }
  }

  for edit pool in @pools.all {
    pool.finish_census()
    if pool.vacant != 0 and @pages[pool.page].in_use == 0 { pool.leave_page() }
  }
}

// Finds a cell for a formula, and subscribes it to those of its inputs that can change.
fn SignalHeap.place_formula(edit self, take rule: Rule, inputs: [Cell]) -> Cell {
  var level: Level = 1
  for input in inputs {
    level = max(level, min(Int(@pages[page_of(input)].rank) + 1, deep_level))
  }

  pool = @pools.for_formula(level, rule, inputs.size)
  if level == deep_level {
    @move_past(pool, inputs)
  } else if inputs.max_by(input => @birth(input)) is some(newest) {
    @pools.all[pool].line_up_with(newest)
  }

  cell = @allocate(pool)
  (number, lane) = (page_of(cell), lane_of(cell))
  @pages[number].formulas.add(lane, rule, inputs, @pages[number].active)
  @pages[number].active |= only(lane)
  for input in inputs {
    edit page = @pages[page_of(input)]
    if has_lane(page.active, lane_of(input)) { page.subscribers.add(lane_of(input), number, lane) }
  }

  @words += inputs.size
  cell
}

// Skips any gaps that would put a deep formula before its inputs. A new page is after all of them.
fn SignalHeap.move_past(edit self, pool: PoolNumber, inputs: [Cell]) {
  loop {
    if @pools.all[pool].vacant == 0 { @open_page(pool) }
    place = (@pages[@pools.all[pool].page].rank, lowest_lane(@pools.all[pool].vacant))
    if inputs.all(input => (@pages[page_of(input)].rank, lane_of(input)) < place) { return }
    @pools.all[pool].leave_page()
  }
}

fn SignalHeap.occupy(edit self, cell: Cell, value: Int) {
  @values[cell] = value
  @pages[page_of(cell)].in_use |= only(lane_of(cell))
  @words += words_per_cell
}

inline fn SignalHeap.hold(edit self, cell: Cell, value: Int) -> Handle {
  @occupy(cell, value)
  edit page = @pages[page_of(cell)]
  page.births.set(lane_of(cell), @next_birth, page.signals)
  page.signals |= only(lane_of(cell))
  @next_birth += 1
  Handle { cell, generation: page.holds.add(lane_of(cell)) }
}

inline fn SignalHeap.allocate(edit self, pool: PoolNumber) -> Cell {
  if @pools.all[pool].vacant == 0 { @open_page(pool) }
  @pools.all[pool].next_cell()
}

fn SignalHeap.open_page(edit self, pool_number: PoolNumber) {
  if @pools.all[pool_number].take_sparse_page() is some(sparse) {
    return @pools.all[pool_number].start_page(sparse, ~@pages[sparse].in_use)
  }

  number = @free_pages.pop() else @add_page()
  edit pool = @pools.all[pool_number]
  @pages[number].pool = pool_number
  @pages[number].formulas = pool.no_formulas_yet()
  @pages[number].rank = if pool.level == deep_level { @next_deep_rank } else { u32(pool.level) }
  if pool.level == deep_level { @next_deep_rank += 1 }
  @used_pages.push(number)
  pool.start_page(number, all_lanes)
}

fn SignalHeap.add_page(edit self) -> PageNumber {
  if Cell.of(@values.size) is none { panic("the signal heap has run out of 32-bit addresses") }
  @values.grow_by(lanes_per_page, 0)
  @pages.push(Page {})
  u32(@pages.size - 1)
}
