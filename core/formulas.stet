// The formulas in a page, and the loops that recalculate them.
import hint
import masks
import ./cells { Cell, Group, Lane, Lanes, PageNumber, all_lanes, lanes_per_page }
import ./cells { cell_at, each_lane, group_of, lane_of, lowest_lane, page_of }
import ./series { Series }

// How a formula works out its value. A fold is also given the value that it had before, and
// `repeat` has the value of its one input.
pub type Rule = stateless(fn([Int]) -> Int) | fold(fn(Int, [Int]) -> Int) | repeat

// Each arity has loops of its own, and more of them would only make the program larger.
const max_batch_arity = 3

pub type BatchArity = Int where 1 <= it <= max_batch_arity

// Only a function with no stored arguments can be shared. Two that are equal might otherwise give
// different answers, as with 0.0 and -0.0.
type Rules = shared(Rule) | separate(List<Rule?>)

// Formulas with one function and one number of inputs. `inputs[k]` has each one's input k.
data Batch { arity: BatchArity, rules: Rules, inputs: [Series; max_batch_arity] }

type Row = [Int; lanes_per_page]

// Scratch space for recalculation.
pub type Workspace {
  arguments: List<Int> = [],
  rows: [Row; max_batch_arity] = [[0; lanes_per_page]; max_batch_arity],
  results: Row = [0; lanes_per_page],
}

pub fn Workspace.new() -> Workspace { Workspace {} }

data Formula { rule: Rule, inputs: List<Cell> }

// A page of sources or constants has no formulas.
pub type Formulas = absent | batch(Batch) | assorted(List<Formula?>)

pub fn Formulas.empty_batch(arity: BatchArity, take common_rule: Rule?) -> Formulas {
  rules: Rules = if take common_rule is some(rule) { :shared(rule) } else { :separate([]) }
  :batch(Batch { arity, rules, inputs: [Series(), Series(), Series()] })
}

// `others` are the lanes that already have formulas.
pub fn Formulas.add(edit self, lane: Lane, take rule: Rule, inputs: [Cell], others: Lanes) {
  match edit self {
    :absent => panic("a formula goes in a page of formulas")
    :batch(batch) => {
      for position, input in inputs { batch.inputs[position].set(lane, input, others) }
      if edit batch.rules is :separate(rules) { put_in_lane(edit rules, lane, rule) }
    }
    :assorted(formulas) => put_in_lane(edit formulas, lane, Formula { rule, inputs })
  }
}

fn put_in_lane<T>(edit items: List<T?>, lane: Lane, take item: T) {
  while items.size <= lane { items.push(none) }
  items[lane] = item
}

// Drops the lanes' functions, with their stored arguments. `others` are the lanes that keep theirs.
pub fn Formulas.remove(edit self, lanes: Lanes, others: Lanes) {
  match edit self {
    :absent => {}
    :batch(batch) => if edit batch.rules is :separate(rules) {
      clear_lanes(edit rules, lanes, others)
    }
    :assorted(formulas) => clear_lanes(edit formulas, lanes, others)
  }
}

fn clear_lanes<T>(edit items: List<T?>, lanes: Lanes, others: Lanes) {
  if others == 0 {
    items = []
  } else {
    each_lane(lanes, lane => { items[lane] = none })
  }
}

pub inline fn Formulas.each_input(self, lanes: Lanes, visit: fn(Cell)) {
  match self {
    :absent => {}
    :batch(batch) => for inputs in batch.inputs[..batch.arity] {
      each_lane(lanes, lane => visit(inputs.get(lane)))
    }
    :assorted(formulas) => each_lane(lanes, lane => {
      for input in in_lane(formulas, lane).inputs { visit(input) }
    })
  }
}

// Visits the same cells as `each_input`, but a page at a time where it can.
pub inline fn Formulas.each_input_group(self, lanes: Lanes, visit: fn(Group)) {
  require lanes != 0

  :batch(batch) = self else return @each_input(lanes, input => visit(group_of(input)))
  for inputs in batch.inputs[..batch.arity] {
    if inputs.only_number() is some(input) {
      visit(group_of(input))
    } else if inputs.start_of_run() is some(start) and lane_of(start) == 0 {
      visit(Group { page: page_of(start), lanes })
    } else {
      each_lane(lanes, lane => visit(group_of(inputs.get(lane))))
    }
  }
}

pub inline fn Formulas.input_count(self, lanes: Lanes) -> Int {
  match self {
    :absent => 0
    :batch(batch) => batch.arity * lanes.count_ones()
    :assorted(formulas) => {
      var count = 0
      each_lane(lanes, lane => { count += in_lane(formulas, lane).inputs.size })
      count
    }
  }
}

pub inline fn Formulas.prefetch(self, lane: Lane) {
  match self {
    :absent => {}
    :batch(batch) => for inputs in batch.inputs[..batch.arity] { inputs.prefetch(lane) }
    :assorted(formulas) => formulas.prefetch(lane)
  }
}

pub data Outcome { changed: Lanes, reads: Int }

// Recalculates some of a page's formulas, none of which depends on another.
pub inline fn Formulas.recalculate(
  self,
  edit values: [Int],
  group: Group,
  edit workspace: Workspace,
) -> Outcome {
  Group { page, lanes } = group
  match self {
    :absent => panic("only a formula subscribes")
    :assorted(formulas) =>
      recalculate_assorted(formulas, edit values, page, lanes, edit workspace.arguments)
    :batch(batch) if lanes.is_power_of_two() => {
      Outcome {
        changed: batch.recalculate_one(edit values, page, lowest_lane(lanes)),
        reads: batch.arity,
      }
    }
    :batch(batch) => Outcome {
      changed: if lanes == all_lanes {
        batch.recalculate_page(edit values, page, edit workspace)
      } else {
        batch.recalculate_lanes(edit values, page, lanes)
      },
      reads: batch.arity * lanes.count_ones(),
    }
  }
}

// A small update has just one formula in most pages, which isn't worth setting up a loop for.
inline fn Batch.recalculate_one(self, edit values: [Int], page: PageNumber, lane: Lane) -> Lanes {
  cell = Int(page) * lanes_per_page + lane
  before = values[cell]
  a = values[@inputs[0].get(lane)]
  value = match @arity {
    1 => @rule(lane).apply(before, [a])
    2 => @rule(lane).apply(before, [a, values[@inputs[1].get(lane)]])
    else =>
      @rule(lane).apply(before, [a, values[@inputs[1].get(lane)], values[@inputs[2].get(lane)]])
  }

  values[cell] = value
  u64(value != before) << lane
}

// Reading, calculating and comparing are separate loops, so that two of them can use vectors.
simd fn Batch.recalculate_page(
  self,
  edit values: [Int],
  page: PageNumber,
  edit workspace: Workspace,
) -> Lanes {
  hint.no_inline()

  // The old values aren't needed until the comparison, so they can load during the calculation.
  first = Int(page) * lanes_per_page
  for offset in 0..lanes_per_page by 8 { values.prefetch(first + offset) }
  for position, inputs in @inputs[..@arity] {
    if inputs.start_of_run() is none { inputs.gather(values, edit workspace.rows[position]) }
  }

  @calculate_page(values, first, workspace.rows, edit workspace.results)
  edit cells = values[first..first + lanes_per_page]
  changed = masks.bitmask_x64(lane => workspace.results[lane] != cells[lane])
  for lane in 0..lanes_per_page { cells[lane] = workspace.results[lane] }
  changed
}

fn Batch.calculate_page(
  self,
  values: [Int],
  first: Size,
  rows: [Row; max_batch_arity],
  edit results: [Int],
) {
  hint.no_inline()
  match @arity {
    1 => @calculate_rows<1>(values, first, rows, edit results)
    2 => @calculate_rows<2>(values, first, rows, edit results)
    else => @calculate_rows<3>(values, first, rows, edit results)
  }
}

// With the match outside the loop, the compiler can give each shared function a loop of its own.
inline fn Batch.calculate_rows<arity>(
  self,
  values: [Int],
  first: Size,
  rows: [Row; max_batch_arity],
  edit results: [Int],
) {
  before = values[first..first + results.size]
  a = row_of(@inputs[0], values, rows[0])[..results.size]
  b = if arity >= 2 { row_of(@inputs[1], values, rows[1])[..results.size] } else { a }
  c = if arity >= 3 { row_of(@inputs[2], values, rows[2])[..results.size] } else { a }
  match @rules {
    :shared(:stateless(calculate)) => for lane, edit result in results {
      result = calculate([a[lane], b[lane], c[lane]][..arity])
    }
    :shared(:fold(step)) => for lane, edit result in results {
      result = step(before[lane], [a[lane], b[lane], c[lane]][..arity])
    }
    else => for lane, edit result in results {
      result = @rule(lane).apply(before[lane], [a[lane], b[lane], c[lane]][..arity])
    }
  }
}

// Consecutive inputs are read where they are. Any others have been gathered.
inline fn row_of(inputs: Series, values: [Int], gathered: [Int]) -> [Int] {
  if inputs.start_of_run() is some(start) { values[start..] } else { gathered }
}

fn Batch.recalculate_lanes(self, edit values: [Int], page: PageNumber, lanes: Lanes) -> Lanes {
  hint.no_inline()
  match @arity {
    1 => @recalculate<1>(edit values, page, lanes)
    2 => @recalculate<2>(edit values, page, lanes)
    else => @recalculate<3>(edit values, page, lanes)
  }
}

inline fn Batch.recalculate<arity>(
  self,
  edit values: [Int],
  page: PageNumber,
  lanes: Lanes,
) -> Lanes {
  match @rules {
    :shared(:stateless(calculate)) =>
      @update_each<arity>(edit values, page, lanes, (_, _, inputs) => calculate(inputs))
    else => @update_each<arity>(
      edit values,
      page,
      lanes,
      (lane, before, inputs) => @rule(lane).apply(before, inputs),
    )
  }
}

inline fn Batch.update_each<arity>(
  self,
  edit values: [Int],
  page: PageNumber,
  lanes: Lanes,
  calculate: fn(Lane, Int, [Int]) -> Int,
) -> Lanes {
  var changed: Lanes = 0
  each_lane(lanes, lane => {
    var arguments = [0; arity]
    for position in 0..arity { arguments[position] = values[@inputs[position].get(lane)] }
    edit value = values[Int(page) * lanes_per_page + lane]
    before = value
    value = calculate(lane, before, arguments)
    changed |= u64(value != before) << lane
  })

  changed
}

inline fn Batch.rule(self, lane: Lane) -> read Rule {
  match @rules {
    :shared(rule) => rule
    :separate(rules) => in_lane(rules, lane)
  }
}

fn recalculate_assorted(
  formulas: [Formula?],
  edit values: [Int],
  page: PageNumber,
  lanes: Lanes,
  edit arguments: List<Int>,
) -> Outcome {
  hint.no_inline()
  var changed: Lanes = 0, reads = 0
  each_lane(lanes, lane => {
    formula = in_lane(formulas, lane)
    arguments.grow_to(formula.inputs.size, 0)
    edit used = arguments[..formula.inputs.size]
    for position, input in formula.inputs { used[position] = values[input] }
    edit value = values[cell_at(page, lane)]
    before = value
    value = formula.rule.apply(before, used)
    changed |= u64(value != before) << lane
    reads += used.size
  })

  Outcome { changed, reads }
}

inline fn Rule.apply(self, before: Int, arguments: [Int]) -> Int {
  match self {
    :stateless(calculate) => calculate(arguments)
    :fold(step) => step(before, arguments)
    :repeat => arguments[0]
  }
}

inline fn in_lane<T>(items: [T?], lane: Lane) -> read T {
  items[lane] else panic("an active lane has a formula")
}

// Every function that the page is keeping.
pub fn Formulas.rules(self) -> List<Rule> {
  match self {
    :absent => []
    :batch(Batch { rules: :shared(rule), .. }) => [rule]
    :batch(Batch { rules: :separate(rules), .. }) => rules.filter_map(rule => rule)
    :assorted(formulas) => formulas.filter_map(formula => formula?.rule)
  }
}
