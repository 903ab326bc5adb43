// A page of formulas that have one function and one number of inputs, and don't depend on each
// other. There are three ways to recalculate them, for one lane, for some and for all.
import masks
import ./cells { Cell, Group, Lane, Lanes, PageNumber, all_lanes, lanes_per_page }
import ./cells { group_of, has_lane, is_marked, lane_of, lanes_in, lowest_lane, mark, page_of }
import ./cells { has_changed, max_pages, value_at, values_at }
import ./rules { Rule, clear_lanes, gives, in_lane, is_same_rule, item_in, put_in_lane }
import ./series { Series }

// Each arity has loops of its own, and more of them would only make the program larger.
const max_batch_arity = 3

pub type BatchArity = Int where 1 <= it <= max_batch_arity

// Only a function with no stored arguments can be shared. Two that are equal might otherwise give
// different answers, as with 0.0 and -0.0.
pub type Rules = shared(Rule) | separate(List<Rule?>)

// `inputs[k]` has each formula's input k.
pub type Batch {
  pub readonly arity: BatchArity,
  pub readonly rules: Rules,
  inputs: [Series; max_batch_arity] = [Series(), Series(), Series()],
}

type Row = [Int; lanes_per_page]

// The space in which a whole page is recalculated.
pub type Scratch {
  rows: [Row; max_batch_arity] = [[0; lanes_per_page]; max_batch_arity],
  results: Row = [0; lanes_per_page],
}

pub fn Batch.new(arity: BatchArity, take rules: Rules) -> Batch { Batch { arity, rules } }

pub spec fn Batch.inputs_in(self, lane: Lane) -> [Cell] {
  claim result.size == @arity
  claim every k in 0..@arity { result[k] == @inputs[k].get(lane) }

  @inputs[..@arity].map(inputs => inputs.get(lane))
}

pub spec fn Batch.rule_in(self, lane: Lane) -> Rule? {
  match @rules {
    :shared(rule) => rule
    :separate(rules) => item_in(rules, lane)
  }
}

// `others` are the lanes that already have formulas.
pub inline fn Batch.add(edit self, lane: Lane, take rule: Rule, inputs: [Cell], others: Lanes) {
  claim @arity == old @arity
  claim if inputs.size == @arity { @inputs_in(lane) == inputs }
  claim if old @rules is :shared(_) {
    identical(@rules, old @rules)
  } else {
    @rules is :separate(_) and is_same_rule(@rule_in(lane), rule)
  }

  claim every other: Lane {
    if other != lane and has_lane(others, other) {
      @inputs_in(other) == (old self).inputs_in(other)
        and identical(@rule_in(other), (old self).rule_in(other))
    }
  }

  for position, input in inputs { @inputs[position].set(lane, input, others) }
  if edit @rules is :separate(rules) { put_in_lane(edit rules, lane, rule) }
}

pub fn Batch.remove(edit self, lanes: Lanes, others: Lanes) {
  if edit @rules is :separate(rules) { clear_lanes(edit rules, lanes, others) }
}

pub inline fn Batch.each_input(self, lane: Lane, visit: fn(Cell)) {
  for inputs in @inputs[..@arity] { visit(inputs.get(lane)) }
}

// `repeat` stores no arguments, so it's always shared.
pub inline fn Batch.repeated_input(self, lane: Lane) -> Cell? {
  if @rules is :shared(:repeat) and @arity == 1 { @inputs[0].get(lane) } else { none }
}

pub inline fn Batch.mark_inputs(self, lanes: Lanes, edit marks: [Lanes]) {
  require lanes != 0

  claim every cell: Cell {
    is_marked(marks, cell)
      == (is_marked(old marks, cell)
        or any lane: Lane { has_lane(lanes, lane) and @inputs_in(lane).has(cell) })
  }

  for position in 0..@arity {
    invariant every cell: Cell {
      is_marked(marks, cell)
        == (is_marked(old marks, cell) or any k in 0..position { names(@inputs[k], lanes, cell) })
    }

    mark_series(@inputs[position], lanes, edit marks)
  }
}

spec fn names(inputs: Series, lanes: Lanes, cell: Cell) -> Bool {
  any lane: Lane { has_lane(lanes, lane) and inputs.get(lane) == cell }
}

// Marks a page at a time where it can.
inline fn mark_series(inputs: Series, lanes: Lanes, edit marks: [Lanes]) {
  require lanes != 0

  claim every cell: Cell {
    is_marked(marks, cell) == (is_marked(old marks, cell) or names(inputs, lanes, cell))
  }

  if inputs.only_number() is some(input) {
    prove has_lane(lanes, lowest_lane(lanes)) and inputs.get(lowest_lane(lanes)) == input
    mark(edit marks, group_of(input))
  } else if inputs.start_of_run() is some(start) and lane_of(start) == 0 {
    mark(edit marks, Group { page: page_of(start), lanes })
  } else {
    for lane in lanes_in(lanes) {
      invariant every each: Lane {
        if _rest.has(each) { has_lane(lanes, each) }
      }

      invariant every cell: Cell {
        is_marked(marks, cell)
          == (is_marked(old marks, cell) or any done: Lane {
            has_lane(lanes, done) and not _rest.has(done) and inputs.get(done) == cell
          })
      }

      mark(edit marks, group_of(inputs.get(lane)))
    }
  }
}

pub inline fn Batch.prefetch(self, lane: Lane) {
  for inputs in @inputs[..@arity] { inputs.prefetch(lane) }
}

// Whether a lane's formula gives this value, from its previous one and its inputs in `values`.
spec fn Batch.gives(self, lane: Lane, previous: Int, values: [Int], value: Int) -> Bool {
  gives(@rule_in(lane), previous, values_at(values, @inputs_in(lane)), value)
}

pub spec fn Batch.can_recalculate(self, values: [Int], group: Group) -> Bool {
  values.size <= max_pages * lanes_per_page and every cell: Cell {
    if group.has(cell) {
      every input in @inputs_in(lane_of(cell)) { not group.has(input) }
    }
  }
}

pub spec fn Batch.has_recalculated(
  self,
  values: [Int],
  before: [Int],
  group: Group,
  changed: Lanes,
) -> Bool {
  group.has_changes(changed, values, before) and every cell: Cell {
    if group.has(cell) {
      @gives(lane_of(cell), value_at(before, cell), before, value_at(values, cell))
    }
  }
}

spec fn Batch.has_gathered(self, rows: [Row; max_batch_arity], values: [Int], count: Int) -> Bool {
  every k in 0..max_batch_arity {
    every lane: Lane {
      if k < count and @inputs[k].start_of_run() is none {
        rows[k][lane] == value_at(values, @inputs[k].get(lane))
      }
    }
  }
}

spec fn Batch.has_calculated(self, results: [Int], values: [Int], first: Int) -> Bool {
  results.size == lanes_per_page
    and 0 <= first <= values.size - lanes_per_page
    and every lane: Lane { @gives(lane, values[first + lane], values, results[lane]) }
}

// Returns the lanes whose values changed. A small graph never needs the scratch space.
internal inline fn Batch.recalculate(
  self,
  edit values: [Int],
  group: Group,
  edit scratch: Box<Scratch>?,
) -> Lanes {
  proved require @can_recalculate(values, group)
  claim @has_recalculated(values, old values, group, result)

  Group { page, lanes } = group
  if lanes.is_power_of_two() {
    return @recalculate_one(edit values, page, lowest_lane(lanes))
  }

  if lanes != all_lanes { return @recalculate_lanes(edit values, page, lanes) }
  @recalculate_page(edit values, page, edit scratch)
}

// A small update has just one formula in most pages, which isn't worth setting up a loop for.
inline fn Batch.recalculate_one(self, edit values: [Int], page: PageNumber, lane: Lane) -> Lanes {
  proved require values.size <= max_pages * lanes_per_page
  claim @has_recalculated(values, old values, Group { page, lanes: cells.only(lane) }, result)

  cell = Int(page) * lanes_per_page + lane
  before = values[cell]
  a = values[@inputs[0].get(lane)]
  value = match @arity {
    1 => @rule(lane).apply(before, [a])
    2 => @rule(lane).apply(before, [a, values[@inputs[1].get(lane)]])
    else =>
      @rule(lane).apply(before, [a, values[@inputs[1].get(lane)], values[@inputs[2].get(lane)]])
  }

  prove @gives(lane, before, values, value)
  values[cell] = value
  u64(value != before) << lane
}

// Reading, calculating and comparing are separate loops, so that two of them can use vectors.
simd fn Batch.recalculate_page(
  self,
  edit values: [Int],
  page: PageNumber,
  edit space: Box<Scratch>?,
) -> Lanes {
  proved require values.size <= max_pages * lanes_per_page
  claim @has_recalculated(values, old values, Group { page, lanes: all_lanes }, result)

  if space is none { space = Box.of(Scratch {}) }
  edit scratch = space else panic("it was just made")

  // The old values aren't needed until the comparison, so they can load during the calculation.
  first = Int(page) * lanes_per_page
  for offset in 0..lanes_per_page by 8 { values.prefetch(first + offset) }
  for position, inputs in @inputs[..@arity] {
    if inputs.start_of_run() is none { inputs.gather(values, edit scratch.rows[position]) }
  }

  @calculate_page(values, first, scratch.rows, edit scratch.results)
  store_page(scratch.results, edit values, page)
}

// Returns the lanes whose values changed.
inline fn store_page(results: Row, edit values: [Int], page: PageNumber) -> Lanes {
  claim Group { page, lanes: all_lanes }.has_changes(result, values, old values)
  claim every cell: Cell {
    if page_of(cell) == page { value_at(values, cell) == results[lane_of(cell)] }
  }

  first = Int(page) * lanes_per_page
  edit own = values[first..first + lanes_per_page]
  changed = masks.bitmask_x64(lane => results[lane] != own[lane])
  for lane in 0..lanes_per_page { own[lane] = results[lane] }
  changed
}

fn Batch.calculate_page(
  self,
  values: [Int],
  first: Size,
  rows: [Row; max_batch_arity],
  edit results: [Int],
) {
  proved require values.size <= max_pages * lanes_per_page, results.size == lanes_per_page
  proved require @has_gathered(rows, values, @arity)
  claim @has_calculated(results, values, first)

  match @arity {
    1 => @calculate_rows<1>(values, first, rows, edit results)
    2 => @calculate_rows<2>(values, first, rows, edit results)
    else => @calculate_rows<3>(values, first, rows, edit results)
  }
}

// With the match outside the loop, the compiler can give each shared function a loop of its own.
inline fn Batch.calculate_rows<arity>(
  self,
  values: [Int],
  first: Size,
  rows: [Row; max_batch_arity],
  edit results: [Int],
) {
  proved require values.size <= max_pages * lanes_per_page, results.size == lanes_per_page
  proved require @has_gathered(rows, values, @arity), arity == @arity
  claim @has_calculated(results, values, first)

  before = values[first..first + results.size]
  a = row_of(@inputs[0], values, rows[0])[..results.size]
  b = if arity >= 2 { row_of(@inputs[1], values, rows[1])[..results.size] } else { a }
  c = if arity >= 3 { row_of(@inputs[2], values, rows[2])[..results.size] } else { a }
  prove every lane: Lane { a[lane] == value_at(values, @inputs[0].get(lane)) }
  prove every lane: Lane {
    arity < 2 or b[lane] == value_at(values, @inputs[1].get(lane))
  }

  prove every lane: Lane {
    arity < 3 or c[lane] == value_at(values, @inputs[2].get(lane))
  }

  prove every lane: Lane {
    values_at(values, @inputs_in(lane)) == [a[lane], b[lane], c[lane]][..arity]
  }

  match @rules {
    :shared(:stateless(calculate)) => for lane, edit result in results {
      invariant every done in 0..lane { @gives(done, before[done], values, results[done]) }

      result = calculate([a[lane], b[lane], c[lane]][..arity])
    }
    :shared(:fold(step)) => for lane, edit result in results {
      invariant every done in 0..lane { @gives(done, before[done], values, results[done]) }

      result = step(before[lane], [a[lane], b[lane], c[lane]][..arity])
    }
    else => for lane, edit result in results {
      invariant every done in 0..lane { @gives(done, before[done], values, results[done]) }

      result = @rule(lane).apply(before[lane], [a[lane], b[lane], c[lane]][..arity])
    }
  }
}

// Consecutive inputs are read where they are. Any others have been gathered.
inline fn row_of(inputs: Series, values: [Int], gathered: [Int]) -> [Int] {
  if inputs.start_of_run() is some(start) { values[start..] } else { gathered }
}

simd fn Batch.recalculate_lanes(self, edit values: [Int], page: PageNumber, lanes: Lanes) -> Lanes {
  proved require @can_recalculate(values, Group { page, lanes })
  claim @has_recalculated(values, old values, Group { page, lanes }, result)

  match @arity {
    1 => @recalculate_lanes_of<1>(edit values, page, lanes)
    2 => @recalculate_lanes_of<2>(edit values, page, lanes)
    else => @recalculate_lanes_of<3>(edit values, page, lanes)
  }
}

inline fn Batch.recalculate_lanes_of<arity>(
  self,
  edit values: [Int],
  page: PageNumber,
  lanes: Lanes,
) -> Lanes {
  proved require @can_recalculate(values, Group { page, lanes }), arity == @arity
  claim @has_recalculated(values, old values, Group { page, lanes }, result)

  var changed: Lanes = 0
  for lane in lanes_in(lanes) {
    spec done = Group { page, lanes: lanes & ~_rest.lanes }

    invariant every each: Lane {
      if _rest.has(each) { has_lane(lanes, each) }
    }

    invariant @has_recalculated(values, old values, done, changed)

    cell = Int(page) * lanes_per_page + lane
    before = values[cell]
    prove Group { page, lanes }.has(u32(cell)) and before == value_at(old values, u32(cell))
    prove values_at(values, @inputs_in(lane)) == values_at(old values, @inputs_in(lane))
    value = @calculate_lane<arity>(values, lane, before)
    values[cell] = value
    changed |= u64(value != before) << lane
  }

  changed
}

inline fn Batch.calculate_lane<arity>(self, values: [Int], lane: Lane, before: Int) -> Int {
  proved require arity == @arity
  claim @gives(lane, before, values, result)

  var arguments = [0; arity]
  for position in 0..arity { arguments[position] = values[@inputs[position].get(lane)] }
  prove arguments == values_at(values, @inputs_in(lane))
  if @rules is :shared(:stateless(calculate)) { return calculate(arguments) }
  @rule(lane).apply(before, arguments)
}

inline fn Batch.rule(self, lane: Lane) -> read Rule {
  match @rules {
    :shared(rule) => rule
    :separate(rules) => in_lane(rules, lane)
  }
}
