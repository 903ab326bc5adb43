fn first(inputs: [Int]) -> Int { inputs[0] }

fn SignalHeap.follower(edit self, input: Cell) -> Cell {
  @add_formula(:stateless(first), [input], 0).cell
}

test "formulas fall into the same lanes as their inputs, wherever those start" {
  var heap = SignalHeap()
  for _ in 0..each(0, 1, 9, 63) { _ = heap.add_source(0) }
  for count in 0..300 {
    source = heap.add_source(0).cell
    formula = heap.follower(heap.follower(source))
    if count >= lanes_per_page { expect lane_of(formula) == lane_of(source) }
  }
}

test "lining formulas up never leaves most of their pages empty" {
  var heap = SignalHeap()
  sources = List.filled_by(lanes_per_page, _ => heap.add_source(0).cell)
  for _ in 0..320 {
    for lane in [1, 0] { _ = heap.follower(sources[lane]) }
  }

  expect heap.pages.size <= 1 + 2 * 10
}

test "a long chain doesn't take a page for each formula" {
  var heap = SignalHeap(), last = heap.add_source(0).cell
  for _ in 0..640 { last = heap.follower(last) }
  expect heap.pages.size == deep_level + 10
}

test "releasing a source's original handle ends it" {
  var heap = SignalHeap()
  original = heap.add_source(0)
  expect heap.release(heap.add_extra_hold(original.cell))
  expect heap.can_be_set(original.cell) and not heap.may_have_garbage
  _ = heap.add_extra_hold(original.cell)
  expect heap.release(original)
  expect not heap.can_be_set(original.cell) and heap.may_have_garbage
}

test "only a switch's original hold keeps it unlocked" {
  var heap = SignalHeap()
  original = heap.add_switch(heap.add_source(0).cell)
  (early, late) = (heap.add_extra_hold(original.cell), heap.add_extra_hold(original.cell))
  expect heap.release(early) and not heap.release(early)
  expect heap.has_handle(original) and heap.can_be_pointed(original.cell)
  expect heap.release(original)
  expect heap.has_handle(late) and not heap.can_be_pointed(original.cell)
}
