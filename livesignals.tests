// These tests look at what a caller can't see. The rest are in tests/.

fn plus(inputs: [Int], amount: Int) -> Int { inputs[0] + amount }

test "a removed formula's function is dropped with it" {
  var graph = Graph()
  clock = graph.source(0)
  formulas = List.filled_by(5, amount => graph.formula([clock.signal], plus(_, amount)))
  for index in [0, 1, 3] { graph.release(formulas[index]) }
  graph.collect()
  expect graph.rules == [:stateless(plus(_, 2)), :stateless(plus(_, 4))]
}
