// The formulas in a page, and the loops that recalculate them.
import ./cells { Cell, Lane, Lanes, PageNumber, cell_at, each_lane }

// How a formula works out its value. A fold is also given the value that it had before.
pub type Rule = stateless(fn([Int]) -> Int) | fold(fn(Int, [Int]) -> Int)

data Formula { rule: Rule, inputs: List<Cell> }

// A page of sources and constants has no formulas.
pub type Formulas = absent | assorted(List<Formula?>)

pub fn Formulas.add(edit self, lane: Lane, take rule: Rule, inputs: [Cell]) {
  match edit self {
    :absent => panic("a formula goes in a page of formulas")
    :assorted(formulas) => {
      formulas.grow_to(lane + 1, none)
      formulas[lane] = Formula { rule, inputs }
    }
  }
}

// Drops the lanes' functions, with their stored arguments.
pub fn Formulas.remove(edit self, lanes: Lanes) {
  if edit self is :assorted(formulas) {
    each_lane(lanes, lane => { formulas[lane] = none })
  }
}

pub inline fn Formulas.each_input(self, lanes: Lanes, visit: fn(Cell)) {
  if self is :assorted(formulas) {
    each_lane(lanes, lane => {
      for input in formula_in(formulas, lane).inputs { visit(input) }
    })
  }
}

pub fn Formulas.input_count(self, lanes: Lanes) -> Int {
  var count = 0
  if self is :assorted(formulas) {
    each_lane(lanes, lane => { count += formula_in(formulas, lane).inputs.size })
  }

  count
}

// Recalculates some of a page's formulas, none of which depends on another, and returns those whose
// values changed. Sources have changed already. `arguments` is scratch space.
pub fn Formulas.recalculate(
  self,
  edit values: [Int],
  page: PageNumber,
  lanes: Lanes,
  edit arguments: List<Int>,
) -> Lanes {
  :assorted(formulas) = self else return lanes
  var changed: Lanes = 0
  each_lane(lanes, lane => {
    formula = formula_in(formulas, lane)
    arguments.clear()
    for input in formula.inputs { arguments.push(values[input]) }
    cell = cell_at(page, lane)
    value = formula.rule.apply(values[cell], arguments)
    changed |= u64(value != values[cell]) << lane
    values[cell] = value
  })

  changed
}

inline fn Rule.apply(self, before: Int, arguments: [Int]) -> Int {
  match self {
    :stateless(calculate) => calculate(arguments)
    :fold(step) => step(before, arguments)
  }
}

fn formula_in(formulas: [Formula?], lane: Lane) -> read Formula {
  formulas[lane] else panic("an active lane has a formula")
}

// Every function that the page is keeping.
pub fn Formulas.rules(self) -> List<Rule> {
  match self {
    :absent => []
    :assorted(formulas) => formulas.filter_map(formula => formula?.rule)
  }
}
