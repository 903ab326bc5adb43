// Sorts cells into pools, each of which fills pages of its own. Formulas share a pool if they have
// the same function, arity and level, so that an update can recalculate a page of them in one loop.
//
// A formula's level is one more than its highest input's, where a source, a constant or a frozen
// formula counts as 0. Pools for every level of a long chain would waste a page on each formula, so
// the deep ones all share a pool.
import ./batch { Batch, BatchArity }
import ./cells { Cell, Lanes, PageNumber, cell_at, lane_of, lanes_per_page, lowest_lane, only }
import ./formulas { Formulas, Shape }
import ./rules { Rule }

pub const deep_level = 32

// Filling the gaps in a page breaks its patterns, which makes it several times larger and slower.
// So a pool only does that when it has more pages than these allow.
const min_cells_per_page = 8
const spare_pages = 4

pub type Level = Int where 0 <= it <= deep_level
pub type PoolNumber = u32

pub const sources: PoolNumber = 0
pub const constants: PoolNumber = 1

type Kind =
  | without_formulas
  | assorted
  | one_rule(BatchArity, Rule)
  // The function has stored arguments, and is known by how it prints.
  | one_function(BatchArity, Text)

// `vacant` has the lanes that are left in the page that's being filled.
pub type Pool {
  pub readonly level: Level,
  kind: Kind,
  pub readonly page: PageNumber = 0,
  pub readonly vacant: Lanes = 0,
  // The newest input of the last formula, and whether this page's have all been consecutive.
  last_lead: Cell = 0,
  is_in_step: Bool = false,
  was_cut_short: Bool = false,
  // What the last collection found. The pages are those with gaps to fill, the lowest rank last.
  page_count: Int = 0,
  cell_count: Int = 0,
  pub readonly sparse_pages: List<PageNumber> = [],
}

pub spec fn Pool.shape(self) -> Shape { @kind.shape() }

spec fn Kind.shape(self) -> Shape {
  match self {
    :without_formulas => :no_formulas
    :assorted => :any_arity
    :one_rule(arity, rule) => :one_rule(arity, rule)
    :one_function(arity, _) => :arity(arity)
  }
}

pub fn Pool.start_census(edit self) {
  (@page_count, @cell_count) = (0, 0)
  @sparse_pages.clear()
}

// Pages are counted in order of rank.
pub fn Pool.count_page(edit self, page: PageNumber, cells: Int, can_be_refilled: Bool) {
  @page_count += 1
  @cell_count += cells
  is_being_filled = @vacant != 0 and page == @page
  if can_be_refilled and not is_being_filled and cells <= lanes_per_page / 2 {
    @sparse_pages.push(page)
  }
}

pub fn Pool.finish_census(edit self) {
  if @page_count <= spare_pages + @cell_count / min_cells_per_page { @sparse_pages.clear() }
  @sparse_pages.reverse()
}

pub fn Pool.take_sparse_page(edit self) -> PageNumber? { @sparse_pages.pop() }

pub fn Pool.start_page(edit self, page: PageNumber, vacant: Lanes) {
  @page = page
  @vacant = vacant
}

pub fn Pool.leave_page(edit self) { @vacant = 0 }

// Keeps formulas in the same lanes as their newest inputs, by starting a page when those inputs do.
// Two pages in a row are never cut short, so this can't waste more than half of the pool.
pub fn Pool.line_up_with(edit self, lead: Cell) {
  last = replace(edit @last_lead, lead)
  if @vacant == 0 {
    (@is_in_step, @was_cut_short) = (true, false)
  } else if @is_in_step and lane_of(lead) == 0 and lead != last and not @was_cut_short {
    @was_cut_short = true
    @leave_page()
  } else if Int(lead) != Int(last) + 1 {
    @is_in_step = false
  }
}

pub inline fn Pool.next_cell(edit self) -> Cell {
  lane = lowest_lane(@vacant)
  @vacant &= ~only(lane)
  cell_at(@page, lane)
}

// What a new page starts with.
pub fn Pool.no_formulas_yet(self) -> Formulas {
  claim identical(result.shape(), @shape())

  match @kind {
    :without_formulas => :absent
    :assorted => :assorted([])
    :one_rule(arity, rule) => :batch(Batch(arity, :shared(rule)))
    :one_function(arity, _) => :batch(Batch(arity, :separate([])))
  }
}

// A program has only so many functions, so pools are never removed. `name` is scratch space.
pub type Pools {
  pub all: List<Pool>,
  pub readonly by_level: List<List<PoolNumber>> = [],
  name: Text = "",
}

pub spec fn Pools.is_indexed(self) -> Bool {
  @all.size > constants
    and @all[sources].shape() is :no_formulas
    and every level in 0..@by_level.size {
      every pool in @by_level[level] { pool < @all.size and @all[pool].level == level }
    }
}

// Whether the pools are as they were, apart from any new ones, which have no pages yet.
pub spec fn Pools.extends(self, before: Pools) -> Bool {
  @is_indexed() and @all.size >= before.all.size and every pool in 0..@all.size {
    if pool < before.all.size {
      identical(@all[pool], before.all[pool])
    } else {
      @all[pool].vacant == 0 and @all[pool].sparse_pages.size == 0
    }
  }
}

pub spec fn Pools.is_for(
  self,
  pool: PoolNumber,
  level: Level,
  rule: Rule,
  input_count: Int,
) -> Bool {
  pool < @all.size and @all[pool].level == level and @all[pool].shape().fits(rule, input_count)
}

pub fn Pools.new() -> Pools {
  Pools { all: List.filled(2, Pool { level: 0, kind: :without_formulas }) }
}

internal fn Pools.for_formula(
  edit self,
  level: Level,
  rule: Rule,
  input_count: Size,
) -> PoolNumber {
  proved require @is_indexed()
  claim @extends(old self) and @is_for(result, level, rule, input_count)

  if @by_level.size <= level { @by_level.grow_to(level + 1, []) }
  arity = BatchArity.of(input_count) else return @assorted(level)
  if level == deep_level { return @assorted(level) }
  @find(level, kind => kind.shares(arity, rule)) else @by_name(level, arity, rule)
}

fn Kind.shares(self, arity: BatchArity, rule: Rule) -> Bool {
  self is :one_rule(own_arity, own_rule) and own_arity == arity and own_rule == rule
}

fn Kind.is_named(self, arity: BatchArity, name: Str) -> Bool {
  self is :one_function(own_arity, own_name) and own_arity == arity and own_name == name
}

// The language says that a function prints with `…` in place of each argument that's stored with
// it.
fn Pools.by_name(edit self, level: Level, arity: BatchArity, rule: Rule) -> PoolNumber {
  proved require @is_indexed()
  claim @extends(old self) and @is_for(result, level, rule, arity)

  @name.clear()
  match rule {
    :stateless(calculate) => @name.add("{calculate}")
    :fold(step) => @name.add("{step}")
    :repeat => {}
  }

  if @find(level, kind => kind.is_named(arity, @name)) is some(pool) { return pool }
  has_arguments = @name.contains("…")
  @add(level, if has_arguments { :one_function(arity, @name) } else { :one_rule(arity, rule) })
}

fn Pools.assorted(edit self, level: Level) -> PoolNumber {
  proved require @is_indexed()
  claim @extends(old self) and result < @all.size
  claim @all[result].level == level and @all[result].shape() is :any_arity

  @find(level, kind => kind is :assorted) else @add(level, :assorted)
}

inline fn Pools.find(self, level: Level, fits: fn(Kind) -> Bool) -> PoolNumber? {
  for pool in @by_level[level] {
    if fits(@all[pool].kind) { return pool }
  }

  none
}

fn Pools.add(edit self, level: Level, take kind: Kind) -> PoolNumber {
  proved require @is_indexed()
  claim @extends(old self) and result < @all.size
  claim @all[result].level == level and identical(@all[result].shape(), kind.shape())

  pool = u32(@all.size)
  @all.push(Pool { level, kind })
  @by_level[level].push(pool)
  pool
}
