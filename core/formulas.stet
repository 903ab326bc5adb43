// The formulas in a page. Most pages are batches, but one of assorted formulas can hold any.
import ./batch { Batch, Scratch }
import ./cells { Cell, Group, Lane, Lanes, cell_at, lanes_in, group_of }
import ./rules { Rule, clear_lanes, in_lane, put_in_lane }

pub data Formula { rule: Rule, inputs: List<Cell> }

// A page of sources or constants has no formulas.
pub type Formulas = absent | batch(Batch) | assorted(List<Formula?>)

// `others` are the lanes that already have formulas.
pub fn Formulas.add(edit self, lane: Lane, take rule: Rule, inputs: [Cell], others: Lanes) {
  match edit self {
    :absent => panic("a formula goes in a page of formulas")
    :batch(batch) => batch.add(lane, rule, inputs, others)
    :assorted(formulas) => put_in_lane(edit formulas, lane, Formula { rule, inputs })
  }
}

// Drops the lanes' functions, with their stored arguments. `others` are the lanes that keep theirs.
pub fn Formulas.remove(edit self, lanes: Lanes, others: Lanes) {
  match edit self {
    :absent => {}
    :batch(batch) => batch.remove(lanes, others)
    :assorted(formulas) => clear_lanes(edit formulas, lanes, others)
  }
}

pub inline fn Formulas.each_input(self, lanes: Lanes, visit: fn(Group)) {
  require lanes != 0

  match self {
    :absent => {}
    :batch(batch) => batch.each_input(lanes, visit)
    :assorted(formulas) => for lane in lanes_in(lanes) {
      for input in in_lane(formulas, lane).inputs { visit(group_of(input)) }
    }
  }
}

pub inline fn Formulas.input_count(self, lanes: Lanes) -> Int {
  match self {
    :absent => 0
    :batch(batch) => batch.arity * lanes.count_ones()
    :assorted(formulas) => {
      var count = 0
      for lane in lanes_in(lanes) { count += in_lane(formulas, lane).inputs.size }
      count
    }
  }
}

pub inline fn Formulas.prefetch(self, lane: Lane) {
  match self {
    :absent => {}
    :batch(batch) => batch.prefetch(lane)
    :assorted(formulas) => formulas.prefetch(lane)
  }
}

// The space that recalculation works in.
pub type Workspace { arguments: List<Int> = [], scratch: Box<Scratch>? = none }

pub fn Workspace.new() -> Workspace { Workspace {} }

// The lanes whose values changed, and the number of inputs that were read.
pub data Outcome { changed: Lanes, reads: Int }

// Recalculates some of a page's formulas, none of which depends on another.
pub inline fn Formulas.recalculate(
  self,
  edit values: [Int],
  group: Group,
  edit workspace: Workspace,
) -> Outcome {
  match self {
    :absent => panic("only a formula subscribes")
    :batch(batch) => Outcome {
      changed: batch.recalculate(edit values, group, edit workspace.scratch),
      reads: batch.arity * group.lanes.count_ones(),
    }
    :assorted(formulas) => recalculate_each(formulas, edit values, group, edit workspace.arguments)
  }
}

fn recalculate_each(
  formulas: [Formula?],
  edit values: [Int],
  group: Group,
  edit arguments: List<Int>,
) -> Outcome {
  var changed: Lanes = 0, reads = 0
  for lane in lanes_in(group.lanes) {
    formula = in_lane(formulas, lane)
    arguments.grow_to(formula.inputs.size, 0)
    edit used = arguments[..formula.inputs.size]
    for position, input in formula.inputs { used[position] = values[input] }
    edit value = values[cell_at(group.page, lane)]
    before = value
    value = formula.rule.apply(before, used)
    changed |= u64(value != before) << lane
    reads += used.size
  }

  Outcome { changed, reads }
}
