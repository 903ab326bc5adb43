test "a removed handle isn't mistaken for the one that takes its lane" {
  var handles = PageHandles()
  first = handles.add(3)
  neighbor = handles.add(4)
  expect handles.remove(3, first)
  second = handles.add(3)
  expect handles.has(3, second) and not handles.has(3, first) and handles.has(4, neighbor)
  expect not handles.remove(3, first) and handles.has(3, second)
}

// There are only a few lanes to choose from, so that they're often used again.
type Pick = Int where 0 <= it <= 3

test "just the handles that haven't been removed are found" (picks: List<Pick>) {
  var handles = PageHandles(), open = List<(Lane, Generation)>(), gone = List<(Lane, Generation)>()
  for pick in picks {
    lane: Lane = pick * 21
    if open.find_where(handle => handle.0 == lane) is some(position) {
      expect handles.remove(lane, open[position].1)
      gone.push(open.remove(position))
    } else {
      open.push((lane, handles.add(lane)))
    }

    expect open.all(((each, generation)) => handles.has(each, generation))
    expect not gone.any(((each, generation)) => handles.has(each, generation))
  }
}

test "a page that isn't worn out has a generation left for every lane" {
  var handles = nearly_worn_out()
  expect not handles.is_worn_out()
  for lane in 0..lanes_per_page { _ = handles.add(lane) }
  expect handles.is_worn_out()
}
