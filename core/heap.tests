test "any value reads back from its two words" (value: Int) {
  var heap = SignalHeap()
  for stored in [value, -1, Int.min_value(), Int.max_value()] {
    at = heap.add_constant(stored)
    expect heap.value(at) == stored and heap.kind(at) == :constant
  }
}

test "a formula subscribes only to inputs that can change" {
  var heap = SignalHeap()
  inputs = [heap.add_source(1), heap.add_source(2), heap.add_constant(3)]
  heap.end_source(inputs[1])
  formula = heap.add_dependent(:formula, 6, 9, inputs)
  expect heap.inputs(formula) == inputs and heap.link(formula) == 9 and heap.value(formula) == 6
  expect heap.subscribers(inputs[0]) == [formula]
  expect heap.subscribers(inputs[1]).is_empty()
}

test "a subscriber list keeps its order as it grows" {
  var heap = SignalHeap(), formulas = List<Address>()
  clock = heap.add_source(0)
  for _ in 0..100 {
    formulas.push(heap.add_dependent(:formula, 0, 0, [clock]))
    expect heap.subscribers(clock) == formulas
  }
}
