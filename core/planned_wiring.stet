// The words that claims use for the wiring that an update would leave. None of this is ever run.
import ./cells { Cell }
import ./heap { Page }
import ./targets { Move, target_of }
import ./wiring { can_fire, active_inputs_come_first, inputs_of, reads, rule_of, settles_before }
import ./wiring { is_active, is_constant, is_in_use, is_unlocked }

pub spec fn are_allowed(pages: [Page], moves: [Move]) -> Bool {
  every switch: Cell {
    if target_of(moves, switch) is some(target) {
      is_unlocked(pages, switch) and is_in_use(pages, target)
    }
  }
}

pub spec fn would_read(pages: [Page], moves: [Move], formula: Cell, input: Cell) -> Bool {
  if target_of(moves, formula) is some(target) {
    input == target
  } else {
    reads(pages, formula, input)
  }
}

// Whether following inputs from `cell` would lead to `base`, in at least one step and at most
// these.
pub spec fn would_reach(pages: [Page], moves: [Move], cell: Cell, base: Cell, steps: Int) -> Bool {
  decreases max(steps, 0)

  steps > 0 and any input: Cell {
    would_read(pages, moves, cell, input)
      and (input == base or would_reach(pages, moves, input, base, steps - 1))
  }
}

// Unlike an Int, this has no limit.
pub spec data Steps { count: Int }

pub spec fn would_depend(pages: [Page], moves: [Move], cell: Cell, base: Cell) -> Bool {
  opaque

  any steps: Steps { would_reach(pages, moves, cell, base, steps.count) }
}

pub spec fn would_loop(pages: [Page], moves: [Move]) -> Bool {
  opaque

  any cell: Cell { would_depend(pages, moves, cell, cell) }
}

// Whether the switches have their targets as their inputs, and the graph is otherwise as it was.
pub spec fn is_rewired(pages: [Page], before: [Page], moves: [Move]) -> Bool {
  (every cell: Cell {
    is_same_but_for_inputs(pages, before, cell)
      and inputs_of(pages, cell)
        == if target_of(moves, cell) is some(target) { [target] } else { inputs_of(before, cell) }
  })
    and every formula: Cell {
      every input: Cell {
        reads(pages, formula, input) == would_read(before, moves, formula, input)
      }
    }
}

spec fn is_same_but_for_inputs(a: [Page], b: [Page], cell: Cell) -> Bool {
  is_in_use(a, cell) == is_in_use(b, cell)
    and is_active(a, cell) == is_active(b, cell)
    and can_fire(a, cell) == can_fire(b, cell)
    and is_unlocked(a, cell) == is_unlocked(b, cell)
    and is_constant(a, cell) == is_constant(b, cell)
    and identical(rule_of(a, cell), rule_of(b, cell))
}

pub proof fn readers_would_depend_too(pages: [Page], moves: [Move], cell: Cell) {
  claim every reader: Cell {
    every base: Cell {
      if would_read(pages, moves, reader, cell)
          and (cell == base or would_depend(pages, moves, cell, base)) {
        would_depend(pages, moves, reader, base)
      }
    }
  } by {
    one_more_step(pages, moves, reader, cell, base)
  }
}

proof fn one_more_step(pages: [Page], moves: [Move], reader: Cell, cell: Cell, base: Cell) {
  require would_read(pages, moves, reader, cell)
  require cell == base or would_depend(pages, moves, cell, base)
  claim would_depend(pages, moves, reader, base)

  prove every steps: Steps {
    if would_reach(pages, moves, cell, base, steps.count) {
      would_depend(pages, moves, reader, base)
    }
  } by {
    reaching_is_depending(pages, moves, reader, base, Steps { count: steps.count + 1 })
  }

  if cell == base {
    reaching_is_depending(pages, moves, reader, base, Steps { count: 1 })
  }
}

pub proof fn reaching_is_depending(
  pages: [Page],
  moves: [Move],
  cell: Cell,
  base: Cell,
  steps: Steps,
) {
  require would_reach(pages, moves, cell, base, steps.count)
  claim would_depend(pages, moves, cell, base)
}

pub proof fn what_is_in_order_has_no_loop(pages: [Page], before: [Page], moves: [Move]) {
  require active_inputs_come_first(pages), is_rewired(pages, before, moves)
  claim not would_loop(before, moves)

  prove every cell: Cell {
    every steps: Steps { not would_reach(before, moves, cell, cell, steps.count) }
  } by {
    inputs_lead_backward(pages, before, moves, cell, cell, steps.count)
  }
}

proof fn inputs_lead_backward(
  pages: [Page],
  before: [Page],
  moves: [Move],
  cell: Cell,
  base: Cell,
  steps: Int,
) {
  require active_inputs_come_first(pages), is_rewired(pages, before, moves)
  decreases max(steps, 0)
  claim if would_reach(before, moves, cell, base, steps) {
    is_active(pages, cell) and settles_before(pages, base, cell)
  }

  if steps > 0 {
    prove every input: Cell {
      if would_reach(before, moves, input, base, steps - 1) {
        is_active(pages, input) and settles_before(pages, base, input)
      }
    } by {
      inputs_lead_backward(pages, before, moves, input, base, steps - 1)
    }
  }
}
