// The formulas in a page. Most pages are batches, but one of assorted formulas can hold any.
import ./batch { Batch, Scratch }
import ./cells { Cell, Group, Lane, Lanes, cell_at, group_of, has_lane, is_marked, lanes_in, mark }
import ./rules { Rule, clear_lanes, in_lane, item_in, put_in_lane }

pub data Formula { rule: Rule, inputs: List<Cell> }

// A page of sources or constants has no formulas.
pub type Formulas = absent | batch(Batch) | assorted(List<Formula?>)

pub spec fn Formulas.inputs_in(self, lane: Lane) -> [Cell] {
  opaque

  match self {
    :absent => []
    :batch(batch) => batch.inputs_in(lane)
    :assorted(formulas) => if item_in(formulas, lane) is some(formula) {
      formula.inputs
    } else {
      []
    }
  }
}

pub spec fn Formulas.rule_in(self, lane: Lane) -> Rule? {
  opaque

  match self {
    :absent => none
    :batch(batch) => batch.rule_in(lane)
    :assorted(formulas) => item_in(formulas, lane)?.rule
  }
}

// Which formulas a page has room for.
pub spec type Shape = no_formulas | arity(Int) | any_arity

pub spec fn Formulas.shape(self) -> Shape {
  match self {
    :absent => :no_formulas
    :batch(batch) => :arity(batch.arity)
    :assorted(_) => :any_arity
  }
}

pub spec fn Shape.fits(self, input_count: Int) -> Bool {
  self is :any_arity or (self is :arity(arity) and arity == input_count)
}

pub spec fn Formulas.keeps(self, before: Formulas, lane: Lane) -> Bool {
  @inputs_in(lane) == before.inputs_in(lane) and identical(@rule_in(lane), before.rule_in(lane))
}

// `others` are the lanes that already have formulas.
pub fn Formulas.add(edit self, lane: Lane, take rule: Rule, inputs: [Cell], others: Lanes) {
  claim @shape() == (old self).shape()
  claim if @shape().fits(inputs.size) { @inputs_in(lane) == inputs }
  claim every other: Lane {
    if other != lane and has_lane(others, other) { @keeps(old self, other) }
  }

  match edit self {
    :absent => panic("a formula goes in a page of formulas")
    :batch(batch) => batch.add(lane, rule, inputs, others)
    :assorted(formulas) => put_in_lane(edit formulas, lane, Formula { rule, inputs })
  }
}

// Drops the lanes' functions, with their stored arguments. `others` are the lanes that keep theirs.
pub fn Formulas.remove(edit self, lanes: Lanes, others: Lanes) {
  claim @shape() == (old self).shape()
  claim every other: Lane {
    if has_lane(others, other) and not has_lane(lanes, other) { @keeps(old self, other) }
  }

  match edit self {
    :absent => {}
    :batch(batch) => batch.remove(lanes, others)
    :assorted(formulas) => clear_lanes(edit formulas, lanes, others)
  }
}

pub inline fn Formulas.each_input(self, lane: Lane, visit: fn(Cell)) {
  match self {
    :absent => {}
    :batch(batch) => batch.each_input(lane, visit)
    :assorted(formulas) => for input in in_lane(formulas, lane).inputs { visit(input) }
  }
}

pub inline fn Formulas.mark_inputs(self, lanes: Lanes, edit marks: [Lanes]) {
  require lanes != 0

  claim every cell: Cell {
    is_marked(marks, cell)
      == (is_marked(old marks, cell)
        or any lane: Lane { has_lane(lanes, lane) and @inputs_in(lane).has(cell) })
  }

  match self {
    :absent => {}
    :batch(batch) => batch.mark_inputs(lanes, edit marks)
    :assorted(formulas) => for lane in lanes_in(lanes) {
      invariant every each: Lane {
        if _rest.has(each) { has_lane(lanes, each) }
      }

      invariant every cell: Cell {
        is_marked(marks, cell)
          == (is_marked(old marks, cell) or any done: Lane {
            has_lane(lanes, done) and not _rest.has(done) and @inputs_in(done).has(cell)
          })
      }

      mark_each(in_lane(formulas, lane).inputs, edit marks)
    }
  }
}

inline fn mark_each(cells: [Cell], edit marks: [Lanes]) {
  claim every cell: Cell {
    is_marked(marks, cell) == (is_marked(old marks, cell) or cells.has(cell))
  }

  for position, input in cells {
    invariant every cell: Cell {
      is_marked(marks, cell) == (is_marked(old marks, cell) or cells[..position].has(cell))
    }

    mark(edit marks, group_of(input))
  }
}

pub inline fn Formulas.input_count(self, lanes: Lanes) -> Int {
  match self {
    :absent => 0
    :batch(batch) => batch.arity * lanes.count_ones()
    :assorted(formulas) => {
      var count = 0
      for lane in lanes_in(lanes) { count += in_lane(formulas, lane).inputs.size }
      count
    }
  }
}

pub inline fn Formulas.prefetch(self, lane: Lane) {
  match self {
    :absent => {}
    :batch(batch) => batch.prefetch(lane)
    :assorted(formulas) => formulas.prefetch(lane)
  }
}

// The space that recalculation works in.
pub type Workspace { arguments: List<Int> = [], scratch: Box<Scratch>? = none }

pub fn Workspace.new() -> Workspace { Workspace {} }

// The lanes whose values changed, and the number of inputs that were read.
pub data Outcome { changed: Lanes, reads: Int }

// Recalculates some of a page's formulas, none of which depends on another.
pub inline fn Formulas.recalculate(
  self,
  edit values: [Int],
  group: Group,
  edit workspace: Workspace,
) -> Outcome {
  match self {
    :absent => panic("only a formula subscribes")
    :batch(batch) => Outcome {
      changed: batch.recalculate(edit values, group, edit workspace.scratch),
      reads: batch.arity * group.lanes.count_ones(),
    }
    :assorted(formulas) => recalculate_each(formulas, edit values, group, edit workspace.arguments)
  }
}

fn recalculate_each(
  formulas: [Formula?],
  edit values: [Int],
  group: Group,
  edit arguments: List<Int>,
) -> Outcome {
  var changed: Lanes = 0, reads = 0
  for lane in lanes_in(group.lanes) {
    formula = in_lane(formulas, lane)
    arguments.grow_to(formula.inputs.size, 0)
    edit used = arguments[..formula.inputs.size]
    for position, input in formula.inputs { used[position] = values[input] }
    edit value = values[cell_at(group.page, lane)]
    before = value
    value = formula.rule.apply(before, used)
    changed |= u64(value != before) << lane
    reads += used.size
  }

  Outcome { changed, reads }
}
