// Measures the real memory that departed boats leave behind, which `heap_words` doesn't count.
import livesignals { Graph, Problem, Signal }
import runtime
import tasks
import ./formulas { count_steps, sum }

// The runtime counts a task's memory only if the task has a limit.
const metered = tasks.Limits { memory: 256 << 20 }

fn memory_left() -> Int {
  runtime.read(:memory_left) else panic("the task has a memory limit")
}

// Has a rush at each pier in turn, and returns the bytes that were added after the first two.
fn growth_over(
  edit graph: Graph,
  piers: [Signal],
  rush: fn(edit Graph, Signal) fails Problem,
) -> Int {
  for pier in piers[..2] { rush(edit graph, pier) }
  before = memory_left()
  for pier in piers[2..] { rush(edit graph, pier) }
  before - memory_left()
}

test "a source doesn't keep the memory of the subscribers that have left it" {
  growth = tasks.isolated(limits: metered, () => {
    var network = Graph()
    piers = List.filled_by(20, _ => network.source(0).signal)
    growth_over(edit network, piers, (graph, pier) => {
      boats =
        List.filled_by(2000, _ => [graph.formula([pier], sum), graph.fold([pier], 0, count_steps)])
      for boat in boats {
        for formula in boat { graph.release(formula) }
      }

      graph.collect()
    })
  })

  expect growth < 4096
}
