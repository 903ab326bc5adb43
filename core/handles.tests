test "a removed handle isn't mistaken for the one that takes its slot" {
  var handles = Handles()
  first = handles.add(10)
  expect handles.remove(first) == 10
  second = handles.add(20)
  expect second.slot == first.slot
  expect handles.get(second) == 20 and handles.get(first) is none
  expect handles.remove(first) is none and handles.get(second) == 20
}

test "a steady turnover of handles needs no more slots" {
  var handles = Handles()
  for _ in 0..1000 { _ = handles.remove(handles.add(1)) }
  expect handles.slots.size == 1
}
