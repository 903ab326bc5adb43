// The simulated heap: pages of 64 cells, each of which holds one signal's value. Cells never move.
//
// Every page has a rank, which is its pool's level, or higher if that's the deep one. A formula's
// active inputs are in pages of a lower rank, or in earlier lanes of its own deep page. Its others
// never change, so they can be anywhere. But switches and what depends on them come after all other
// cells, in the order of their tiers. Both updates and traces rely on that order. It's part of
// `is_sound`, which every call is proved to keep.
part holds, switches, pointing, tier_order, soundness, reclaiming

import ./cells { Cell, Lane, Lanes, PageNumber, all_lanes, lanes_per_page, max_pages }
import ./cells { Group, has_lane, lane_of, lowest_lane, only, page_of, push_cells }
import ./display_table { DisplayNumber, DisplayTable, display_number_bits }
import ./extra_holds { ExtraHolds }
import ./followers { Followers }
import ./formulas { Formulas }
import ./loop_search
import ./page_handles { Handle, PageHandles, Serial }
import ./planned_wiring { are_allowed, is_rewired }
import ./pools { Level, Pool, PoolNumber, Pools, deep_level }
import ./rules { Rule }
import ./savings { Savings }
import ./series { WideSeries }
import ./subscribers { Subscribers }
import ./targets { Move, Targets, target_of }
import ./tiers { Tier, Tiers }
import ./wiring { behaves_alike, can_fire, ranks_before, is_wired, rank_of }
import ./wiring { feeds, is_active, is_constant, is_formula, is_in_use, is_shown, reads }
import ./wiring { has_no_repeats, has_same_graph, is_in_order }
import ./wiring {
  can_move, comes_before, inputs_of, has_subscriber, is_unlocked, is_wired_alike, tier_of,
}

// What the heap's size counts, in 32-bit words, besides a word for each input of a formula.
const words_per_cell = 3
const words_per_display = 1

pub type Rank = u32

pub data Page {
  rank: Rank = 0,
  pool: PoolNumber = 0,
  formulas: Formulas = :absent,
  subscribers: Subscribers = Subscribers(),
  followers: Followers = Followers(),
  savings: Savings = Savings(),
  in_use: Lanes = 0,
  // The other cells in use only have a value for a display to show.
  signals: Lanes = 0,
  // The sources that haven't ended, or the formulas that haven't been frozen.
  active: Lanes = 0,
  // The switches that can still be pointed.
  unlocked: Lanes = 0,
  constants: Lanes = 0,
  holds: PageHandles = PageHandles(),
  // The cells that have an open display.
  shown: Lanes = 0,
  // The order in which the signals were made.
  births: WideSeries = WideSeries(),
  display_numbers: WideSeries = WideSeries(),
  tiers: Tiers = Tiers(),
  extra_holds: ExtraHolds = ExtraHolds(),
}

// The cells that the program has any hold on.
pub inline fn Page.held(self) -> Lanes { @holds.in_use | @extra_holds.lanes() }

// The formulas and switches that a change to the lane is passed on to.
pub inline fn Page.readers(self, lane: Lane) -> List<Cell> {
  claim every reader: Cell { result.has(reader) == @feeds(lane, reader) }

  @subscribers.of(lane) + @followers.of(only(lane))
}

pub fn Page.words(self) -> Int {
  words_per_cell * @in_use.count_ones()
    + @formulas.input_count(@active)
    + words_per_display * @shown.count_ones()
}

pub type SignalHeap {
  pub values: List<Int> = [],
  pub pages: List<Page> = [],
  // The size in 32-bit words, including any garbage.
  pub readonly words: Int = 0,
  // Whether anything that was given up since the last collection could have left garbage.
  pub readonly may_have_garbage: Bool = false,
  used_pages: List<PageNumber> = [],
  free_pages: List<PageNumber> = [],
  pools: Pools = Pools(),
  next_deep_rank: Rank = deep_level,
  next_birth: u64 = 0,
  // This is above the serial of every extra hold that has been released.
  lowest_new_serial: Serial = 0,
  displays: DisplayTable = DisplayTable(),
}

pub fn SignalHeap.new() -> SignalHeap {
  claim result.is_sound()

  SignalHeap {}
}

internal fn SignalHeap.add_source(edit self, value: Int) -> Handle {
  proved require @is_sound()
  claim @has_added(old self, result, value) and can_fire(@pages, result.cell)

  cell = @allocate(pools.sources, value)
  @pages[page_of(cell)].active |= only(lane_of(cell))
  prove @extends(old self) and can_fire(@pages, cell)
  @make_signal(cell)
}

internal fn SignalHeap.add_constant(edit self, value: Int) -> Handle {
  proved require @is_sound()
  claim @has_added(old self, result, value) and is_constant(@pages, result.cell)

  cell = @allocate(pools.constants, value)
  @pages[page_of(cell)].constants |= only(lane_of(cell))
  prove @extends(old self) and is_constant(@pages, cell)
  @make_signal(cell)
}

internal fn SignalHeap.add_formula(
  edit self,
  take rule: Rule,
  inputs: [Cell],
  value: Int,
) -> Handle {
  proved require @is_sound(), every input in inputs { is_in_use(@pages, input) }
  claim @has_added(old self, result, value)
  claim is_formula(@pages, result.cell, rule, inputs)

  @make_signal(@place_formula(rule, inputs, value, :fixed))
}

// A cell can have one display. Any other gets a cell of its own, which repeats the signal's value.
internal fn SignalHeap.add_display(edit self, signal: Cell) -> DisplayNumber {
  proved require @is_sound(), is_in_use(@pages, signal)
  claim @has_opened(old self, result)
  claim @cell_shown_by(result) is some(cell)
    and @value_in(cell) == (old self).value_in(signal)
    and (cell == signal or is_formula(@pages, cell, :repeat, [signal]))

  if not has_lane(@pages[page_of(signal)].shown, lane_of(signal)) { return @show(signal) }
  @show(@place_formula(:repeat, [signal], @values[signal], :fixed))
}

inline fn SignalHeap.show(edit self, cell: Cell) -> DisplayNumber {
  proved require @is_sound(), is_in_use(@pages, cell), not is_shown(@pages, cell)
  claim @has_opened(old self, result) and @cell_shown_by(result) == cell

  display = @displays.add(cell)
  edit page = @pages[page_of(cell)]
  page.display_numbers.set(lane_of(cell), display, page.shown)
  page.shown |= only(lane_of(cell))
  @words += words_per_display
  display
}

// Returns none if the display has been closed.
pub fn SignalHeap.shown(self, display: DisplayNumber) -> Int? {
  @values[try @displays.get(display)]
}

pub fn SignalHeap.can_be_set(self, cell: Cell) -> Bool {
  page = @pages[page_of(cell)]
  page.formulas is :absent and has_lane(page.active, lane_of(cell))
}

pub fn SignalHeap.is_active(self, cell: Cell) -> Bool {
  has_lane(@pages[page_of(cell)].active, lane_of(cell))
}

pub fn SignalHeap.is_constant(self, cell: Cell) -> Bool {
  has_lane(@pages[page_of(cell)].constants, lane_of(cell))
}

pub fn birth(pages: [Page], signal: Cell) -> u64 {
  pages[page_of(signal)].births.get(lane_of(signal))
}

// The pages that are in use, in order of rank.
internal fn SignalHeap.pages_in_order(self) -> List<PageNumber> {
  proved require @is_sound()
  claim is_in_order(@pages, result) and @has_used_pages(result)

  @used_pages.sorted_by(number => @pages[number].rank)
}

// Takes stock after a collection has swept the pages, which are given in order.
internal fn SignalHeap.reclaim(edit self, order: [PageNumber]) {
  proved require @is_sound(), is_in_order(@pages, order), @has_used_pages(order)
  claim @is_sound() and @keeps_handles(old self) and @keeps_displays(old self)
  claim @values == old @values and has_same_graph(@pages, old @pages)

  @displays.drop_empty_blocks()
  @used_pages.clear()
  @words = 0
  @may_have_garbage = false
  @next_deep_rank = deep_level
  for edit pool in @pools.all { pool.start_census() }
  for position, number in order {
    invariant @has_reclaimed(old self, order[..position])
    invariant @has_relisted(old self, order[..position])
    invariant @is_counting_pools(old self)

    // The pages come in order of rank, so their new ranks are in the same order as their old ones.
    invariant @has_renumbered(old self)

    edit page = @pages[number]
    if page.in_use == 0 {
      page = Page { holds: page.holds, extra_holds: page.extra_holds }
      if not page.holds.is_worn_out() { @free_pages.push(number) }
      continue
    }

    @used_pages.push(number)
    @words += page.words()
    @pools.all[page.pool].count_page(number, page.in_use.count_ones(), not page.holds.is_worn_out())

    // Ranks are numbered again, so that they never run out.
    if page.rank >= deep_level {
      page.rank = @next_deep_rank
      @next_deep_rank += 1
    }
  }

  proof reclaiming_keeps_the_graph(self, old self, order)
  prove accounts_for(@pages, @used_pages, @free_pages)
  prove has_unique_deep_ranks(@pages, @next_deep_rank)
  prove pages_suit_pools(@pages, @used_pages, @pools.all)
  finish_census(edit @pools.all, @pages)
}

fn finish_census(edit all: [Pool], pages: [Page]) {
  claim every pool in 0..all.size { has_finished_census(all[pool], (old all)[pool], pages) }

  for edit pool in all {
    pool.finish_census()
    if pool.vacant != 0 and pages[pool.page].in_use == 0 { pool.leave_page() }
  }
}

// A switch is tied to its input so that it can be pointed elsewhere, which differs in two ways. It
// joins the input's followers, since a subscriber can't leave until a collection. And it has a tier
// from the start, since its page's rank won't do once it follows something deeper.
type Tie = fixed | movable

inline fn SignalHeap.place_formula(
  edit self,
  take rule: Rule,
  inputs: [Cell],
  value: Int,
  tie: Tie,
) -> Cell {
  proved require @is_sound(), every input in inputs { is_in_use(@pages, input) }
  proved require tie is :fixed or (rule is :repeat and inputs.size == 1)
  claim @extends(old self) and @value_in(result) == value and not is_shown(@pages, result)
  claim is_formula(@pages, result, rule, inputs) and not is_in_use(old @pages, result)
  claim tie is :fixed or can_move(@pages, result)

  cell = @allocate(@prepare_pool(rule, inputs), value)
  @connect(cell, rule, inputs, tie)
  cell
}

// Chooses a pool for a formula, and sees that its next cell comes after the active inputs.
inline fn SignalHeap.prepare_pool(edit self, rule: Rule, inputs: [Cell]) -> PoolNumber {
  proved require @is_sound(), every input in inputs { is_in_use(@pages, input) }
  claim @extends(old self)
  claim result < @pools.all.size and @pools.all[result].shape().fits(rule, inputs.size)
  claim every input in inputs {
    if is_active(@pages, input) { is_past(@pages, @pools.all[result], input) }
  }

  level = level_above(@pages, inputs)
  pool = @pools.for_formula(level, rule, inputs.size)
  if level == deep_level {
    @move_past(pool, inputs)
  } else if inputs.max_by(input => birth(@pages, input)) is some(newest) {
    @pools.all[pool].line_up_with(newest)
  }

  pool
}

// A frozen formula stays in its page, whose rank only says how deep it once was.
inline fn level_above(pages: [Page], inputs: [Cell]) -> Level {
  claim result == deep_level or every input in inputs {
    if is_active(pages, input) { rank_of(pages, input) < result }
  }

  var level: Level = 1
  for input in inputs {
    page = pages[page_of(input)]
    if has_lane(page.active, lane_of(input)) {
      level = max(level, min(Int(page.rank) + 1, deep_level))
    }
  }

  level
}

// Makes a cell a formula, and ties it to those of its inputs that can change.
inline fn SignalHeap.connect(edit self, cell: Cell, take rule: Rule, inputs: [Cell], tie: Tie) {
  proved require @is_sound(), is_blank(@pages, cell)
  proved require tie is :fixed or (rule is :repeat and inputs.size == 1)
  proved require @pages[page_of(cell)].formulas.shape().fits(rule, inputs.size)
  proved require every input in inputs {
    is_in_use(@pages, input)
      and input != cell
      and (not is_active(@pages, input) or ranks_before(@pages, input, cell))
  }

  claim @is_sound() and @keeps_handles(old self) and @keeps_displays(old self)
  claim @keeps_cells_but(old self, cell) and @values == old @values
  claim is_formula(@pages, cell, rule, inputs) and not is_shown(@pages, cell)
  claim tie is :fixed or can_move(@pages, cell)

  (number, lane) = (page_of(cell), lane_of(cell))
  @pages[number].formulas.add(lane, rule, inputs, @pages[number].active)
  @pages[number].active |= only(lane)
  match tie {
    :fixed => subscribe(edit @pages, cell, inputs)
    :movable => join_followers(edit @pages, cell, inputs[0])
  }

  tier = highest_tier(@pages, inputs)
  if tier > 0 or tie is :movable { @pages[number].tiers.set(lane, tier + 1) }
  @words += inputs.size
  prove every other: Cell { other == cell or behaves_alike(@pages, old @pages, other) }
  prove every formula: Cell {
    every input: Cell {
      reads(@pages, formula, input)
        == (reads(old @pages, formula, input) or (formula == cell and inputs.has(input)))
    }
  }

  prove every formula: Cell {
    every input: Cell {
      is_new = formula == cell and inputs.has(input) and is_active(old @pages, input)
      feeds(@pages, input, formula) == (feeds(old @pages, input, formula) or is_new)
        and has_subscriber(@pages, input, formula)
          == (has_subscriber(old @pages, input, formula) or (is_new and tie is :fixed))
    }
  }

  prove every input: Cell { not feeds(old @pages, input, cell) }
  prove wiring.active_inputs_come_first(@pages)
  prove wiring.switches_can_move(@pages)
  prove is_wired(@pages)
}

inline fn subscribe(edit pages: [Page], cell: Cell, inputs: [Cell]) {
  claim has_subscribed(pages, old pages, cell, inputs)

  for position, input in inputs {
    invariant has_subscribed(pages, old pages, cell, inputs[..position])

    edit page = pages[page_of(input)]
    if has_lane(page.active, lane_of(input)) {
      page.subscribers.add(lane_of(input), page_of(cell), lane_of(cell))
    }
  }
}

// Skips any gaps that would put a deep formula before its inputs. A new page is after all of them.
fn SignalHeap.move_past(edit self, pool: PoolNumber, inputs: [Cell]) {
  proved require @is_sound(), pool < @pools.all.size, @pools.all[pool].level == deep_level
  claim @extends(old self) and has_same_kinds(@pools.all, old @pools.all)
  claim every input in inputs {
    if is_active(@pages, input) { is_past(@pages, @pools.all[pool], input) }
  }

  loop {
    // Opening and leaving pages touches no cell that's in use.
    invariant @extends(old self) and has_same_kinds(@pools.all, old @pools.all)

    if @pools.all[pool].vacant == 0 { @open_page(pool) }
    place = (@pages[@pools.all[pool].page].rank, lowest_lane(@pools.all[pool].vacant))
    is_too_early = inputs.any(input => {
      @is_active(input) and (@pages[page_of(input)].rank, lane_of(input)) >= place
    })

    if not is_too_early { return }
    @pools.all[pool].leave_page()
  }
}

// Records the birth of a signal in a new cell, and returns its original handle.
inline fn SignalHeap.make_signal(edit self, cell: Cell) -> Handle {
  proved require @is_sound(), is_in_use(@pages, cell)
  claim result.cell == cell and @has_added(old self, result, (old self).value_in(cell))

  edit page = @pages[page_of(cell)]
  page.births.set(lane_of(cell), @next_birth, page.signals)
  page.signals |= only(lane_of(cell))
  @next_birth += 1
  Handle { cell, serial: page.holds.add(lane_of(cell)) }
}

inline fn SignalHeap.allocate(edit self, pool: PoolNumber, value: Int) -> Cell {
  proved require @is_sound(), pool < @pools.all.size
  claim @extends(old self) and not is_in_use(old @pages, result)
  claim is_blank(@pages, result) and @value_in(result) == value
  claim identical(@pages[page_of(result)].formulas.shape(), (old @pools).all[pool].shape())
  claim every input: Cell {
    if is_in_use(old @pages, input) and is_past(old @pages, (old @pools).all[pool], input) {
      ranks_before(@pages, input, result)
    }
  }

  if @pools.all[pool].vacant == 0 { @open_page(pool) }
  @occupy(pool, value)
}

inline fn SignalHeap.occupy(edit self, pool: PoolNumber, value: Int) -> Cell {
  proved require @is_sound(), pool < @pools.all.size
  claim (old @pools).all[pool].vacant != 0
  claim @extends(old self) and not is_in_use(old @pages, result)
  claim is_blank(@pages, result) and @value_in(result) == value
  claim page_of(result) == (old @pools).all[pool].page
    and lane_of(result) == lowest_lane((old @pools).all[pool].vacant)
  claim @pages[page_of(result)].suits((old @pools).all[pool])
  claim rank_of(@pages, result) == rank_of(old @pages, result)

  cell = @pools.all[pool].next_cell()
  @values[cell] = value
  @pages[page_of(cell)].in_use |= only(lane_of(cell))
  @words += words_per_cell
  cell
}

fn SignalHeap.open_page(edit self, pool: PoolNumber) {
  proved require @is_sound(), pool < @pools.all.size
  claim @extends(old self) and has_same_kinds(@pools.all, old @pools.all)

  if @pools.all[pool].take_sparse_page() is some(sparse) {
    return @pools.all[pool].start_page(sparse, ~@pages[sparse].in_use)
  }

  number = @take_empty_page()
  @give_page(number, pool)
}

fn SignalHeap.give_page(edit self, number: PageNumber, pool_number: PoolNumber) {
  proved require @is_sound(), @is_spare(number), pool_number < @pools.all.size
  claim @extends(old self) and has_same_kinds(@pools.all, old @pools.all)

  prove not @used_pages.has(number) and @pages[number].in_use == 0
  prove every cell: Cell {
    if page_of(cell) == number { not is_in_use(@pages, cell) and not is_active(@pages, cell) }
  }

  edit pool = @pools.all[pool_number]
  @pages[number].pool = pool_number
  @pages[number].formulas = pool.no_formulas_yet()
  @pages[number].rank = if pool.level == deep_level { @next_deep_rank } else { u32(pool.level) }
  if pool.level == deep_level { @next_deep_rank += 1 }
  @used_pages.push(number)
  pool.start_page(number, all_lanes)
}

fn SignalHeap.take_empty_page(edit self) -> PageNumber {
  proved require @is_sound()
  claim @extends(old self) and @is_spare(result) and identical(@pools, old @pools)

  if @free_pages.pop() is some(number) { return number }
  if @pages.size == max_pages { panic("the signal heap has run out of 32-bit addresses") }
  @values.grow_by(lanes_per_page, 0)
  @pages.push(Page {})
  u32(@pages.size - 1)
}
