// The formulas in a page. Most pages are batches, but one of assorted formulas can hold any.
import ./batch { Batch, Scratch }
import ./cells { Cell, Group, Lane, Lanes, cell_at, has_lane, is_marked, lanes_in, mark_each }
import ./cells { lane_of, lanes_per_page, max_pages, value_at, values_at }
import ./rules { Rule, clear_lanes, gives, in_lane, is_same_rule, item_in, put_in_lane }

pub data Formula { rule: Rule, inputs: List<Cell> }

// A page of sources or constants has no formulas.
pub type Formulas = absent | batch(Batch) | assorted(List<Formula?>)

pub spec fn Formulas.inputs_in(self, lane: Lane) -> [Cell] {
  opaque

  match self {
    :absent => []
    :batch(batch) => batch.inputs_in(lane)
    :assorted(formulas) => if item_in(formulas, lane) is some(formula) {
      formula.inputs
    } else {
      []
    }
  }
}

pub spec fn Formulas.rule_in(self, lane: Lane) -> Rule? {
  opaque

  match self {
    :absent => none
    :batch(batch) => batch.rule_in(lane)
    :assorted(formulas) => item_in(formulas, lane)?.rule
  }
}

// Which formulas a page has room for.
pub spec type Shape = no_formulas | one_rule(Int, Rule) | arity(Int) | any_arity

pub spec fn Formulas.shape(self) -> Shape {
  match self {
    :absent => :no_formulas
    :batch(batch) => match batch.rules {
      :shared(rule) => :one_rule(batch.arity, rule)
      :separate(_) => :arity(batch.arity)
    }
    :assorted(_) => :any_arity
  }
}

pub spec fn Shape.fits(self, rule: Rule, input_count: Int) -> Bool {
  match self {
    :no_formulas => false
    :one_rule(arity, shared) => arity == input_count and is_same_rule(shared, rule)
    :arity(arity) => arity == input_count
    :any_arity => true
  }
}

pub spec fn Formulas.keeps(self, before: Formulas, lane: Lane) -> Bool {
  @inputs_in(lane) == before.inputs_in(lane) and identical(@rule_in(lane), before.rule_in(lane))
}

// `others` are the lanes that already have formulas.
pub inline fn Formulas.add(edit self, lane: Lane, take rule: Rule, inputs: [Cell], others: Lanes) {
  claim identical(@shape(), (old self).shape())
  claim if @shape().fits(rule, inputs.size) {
    @inputs_in(lane) == inputs and is_same_rule(@rule_in(lane), rule)
  }

  claim every other: Lane {
    if other != lane and has_lane(others, other) { @keeps(old self, other) }
  }

  match edit self {
    :absent => panic("a formula goes in a page of formulas")
    :batch(batch) => batch.add(lane, rule, inputs, others)
    :assorted(formulas) => put_in_lane(edit formulas, lane, Formula { rule, inputs })
  }
}

// Drops the lanes' functions, with their stored arguments. `others` are the lanes that keep theirs.
pub fn Formulas.remove(edit self, lanes: Lanes, others: Lanes) {
  claim identical(@shape(), (old self).shape())
  claim every other: Lane {
    if has_lane(others, other) and not has_lane(lanes, other) { @keeps(old self, other) }
  }

  match edit self {
    :absent => {}
    :batch(batch) => batch.remove(lanes, others)
    :assorted(formulas) => clear_lanes(edit formulas, lanes, others)
  }
}

pub inline fn Formulas.each_input(self, lane: Lane, visit: fn(Cell)) {
  match self {
    :absent => {}
    :batch(batch) => batch.each_input(lane, visit)
    :assorted(formulas) => for input in in_lane(formulas, lane).inputs { visit(input) }
  }
}

pub fn Formulas.inputs(self, lane: Lane) -> List<Cell> {
  claim result == @inputs_in(lane)

  var inputs = List<Cell>()
  @each_input(lane, input => inputs.push(input))
  inputs
}

pub fn Formulas.arity(self, lane: Lane) -> Int {
  claim result == @inputs_in(lane).size

  match self {
    :absent => 0
    :batch(batch) => batch.arity
    :assorted(formulas) => in_lane(formulas, lane).inputs.size
  }
}

// The input of a switch or a second display, or none for any other formula.
pub fn Formulas.repeated_input(self, lane: Lane) -> Cell? {
  claim if result is some(input) { @inputs_in(lane) == [input] }

  match self {
    :absent => none
    :batch(batch) => batch.repeated_input(lane)
    :assorted(formulas) => {
      formula = in_lane(formulas, lane)
      if formula.rule is :repeat and formula.inputs is [input] { input } else { none }
    }
  }
}

pub inline fn Formulas.mark_inputs(self, lanes: Lanes, edit marks: [Lanes]) {
  require lanes != 0

  claim every cell: Cell {
    is_marked(marks, cell)
      == (is_marked(old marks, cell)
        or any lane: Lane { has_lane(lanes, lane) and @inputs_in(lane).has(cell) })
  }

  match self {
    :absent => {}
    :batch(batch) => batch.mark_inputs(lanes, edit marks)
    :assorted(formulas) => for lane in lanes_in(lanes) {
      invariant every each: Lane {
        if _rest.has(each) { has_lane(lanes, each) }
      }

      invariant every cell: Cell {
        is_marked(marks, cell)
          == (is_marked(old marks, cell) or any done: Lane {
            has_lane(lanes, done) and not _rest.has(done) and @inputs_in(done).has(cell)
          })
      }

      mark_each(in_lane(formulas, lane).inputs, edit marks)
    }
  }
}

pub inline fn Formulas.input_count(self, lanes: Lanes) -> Int {
  match self {
    :absent => 0
    :batch(batch) => batch.arity * lanes.count_ones()
    :assorted(formulas) => {
      var count = 0
      for lane in lanes_in(lanes) { count += in_lane(formulas, lane).inputs.size }
      count
    }
  }
}

pub inline fn Formulas.prefetch(self, lane: Lane) {
  match self {
    :absent => {}
    :batch(batch) => batch.prefetch(lane)
    :assorted(formulas) => formulas.prefetch(lane)
  }
}

// The space that recalculation works in.
pub type Workspace { arguments: List<Int> = [], scratch: Box<Scratch>? = none }

pub fn Workspace.new() -> Workspace { Workspace {} }

// The lanes whose values changed, and the number of inputs that were read.
pub data Outcome { changed: Lanes, reads: Int }

pub spec fn Formulas.can_recalculate(self, values: [Int], group: Group) -> Bool {
  values.size <= max_pages * lanes_per_page and every cell: Cell {
    if group.has(cell) {
      every input in @inputs_in(lane_of(cell)) { not group.has(input) }
    }
  }
}

// Each formula in the group has stepped once, and `changed` has those with a new value.
pub spec fn Formulas.has_recalculated(
  self,
  values: [Int],
  before: [Int],
  group: Group,
  changed: Lanes,
) -> Bool {
  group.has_changes(changed, values, before) and every cell: Cell {
    if group.has(cell) {
      gives(
        @rule_in(lane_of(cell)),
        value_at(before, cell),
        values_at(before, @inputs_in(lane_of(cell))),
        value_at(values, cell),
      )
    }
  }
}

// Recalculates some of a page's formulas, none of which depends on another.
internal inline fn Formulas.recalculate(
  self,
  edit values: [Int],
  group: Group,
  edit workspace: Workspace,
) -> Outcome {
  proved require @can_recalculate(values, group)
  claim @has_recalculated(values, old values, group, result.changed)

  match self {
    :absent => panic("only a formula subscribes")
    :batch(batch) => Outcome {
      changed: batch.recalculate(edit values, group, edit workspace.scratch),
      reads: batch.arity * group.lanes.count_ones(),
    }
    :assorted(_) => @recalculate_each(edit values, group, edit workspace.arguments)
  }
}

fn Formulas.recalculate_each(
  self,
  edit values: [Int],
  group: Group,
  edit arguments: List<Int>,
) -> Outcome {
  proved require @can_recalculate(values, group)
  claim @has_recalculated(values, old values, group, result.changed)

  :assorted(formulas) = self else panic("a batch has its own loops")
  var changed: Lanes = 0, reads = 0
  for lane in lanes_in(group.lanes) {
    invariant every each: Lane {
      if _rest.has(each) { has_lane(group.lanes, each) }
    }

    invariant @has_recalculated(
      values,
      old values,
      Group { ..group, lanes: group.lanes & ~_rest.lanes },
      changed,
    )

    formula = in_lane(formulas, lane)
    cell = cell_at(group.page, lane)
    prove group.has(cell) and @inputs_in(lane) == formula.inputs
    prove values_at(values, formula.inputs) == values_at(old values, @inputs_in(lane))
    before = values[cell]
    value = formula.calculate(before, values, edit arguments)
    values[cell] = value
    changed |= u64(value != before) << lane
    reads += formula.inputs.size
  }

  Outcome { changed, reads }
}

inline fn Formula.calculate(self, before: Int, values: [Int], edit arguments: List<Int>) -> Int {
  claim gives(@rule, before, values_at(values, @inputs), result)

  arguments.grow_to(@inputs.size, 0)
  edit used = arguments[..@inputs.size]
  for position, input in @inputs { used[position] = values[input] }
  prove used == values_at(values, @inputs)
  @rule.apply(before, used)
}
