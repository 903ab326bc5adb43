// Adds a signal of a kind that a test has drawn.
import livesignals { Graph, Signal }
import ./formulas { count_steps, plus, sum }

pub type Kind = source | constant | formula | formula_with_arguments | fold | switch | locked_switch

pub const formula_kinds: List<Kind> = [:formula, :formula_with_arguments, :fold]

// A switch follows the first input. A source or a constant takes none, and is 1.
pub fn add_signal(edit graph: Graph, kind: Kind, inputs: [Signal]) -> Signal {
  match kind {
    :source => graph.source(1).signal
    :constant => graph.constant(1)
    :formula => graph.formula(inputs, sum)
    :formula_with_arguments => graph.formula(inputs, plus(_, 1))
    :fold => graph.fold(inputs, 0, count_steps)
    :switch => graph.switch(inputs[0]).signal
    :locked_switch => {
      switch = graph.switch(inputs[0])
      graph.lock(switch)
      switch.signal
    }
  }
}
