test "a steady turnover of displays needs no more blocks" {
  var displays = DisplayTable()
  first = displays.add(7)
  for cell in 0..1000 {
    number = displays.add(u32(cell))
    expect displays.remove(number) == u32(cell)
    expect displays.get(number) is none and displays.remove(number) is none
  }

  expect displays.blocks.size == 1 and displays.get(first) == 7
}
