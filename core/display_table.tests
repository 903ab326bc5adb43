test "a steady turnover of displays needs no more blocks" {
  var displays = DisplayTable()
  first = displays.add(7)
  for cell in 0..1000 {
    number = displays.add(u32(cell))
    expect displays.remove(number) == u32(cell)
    expect displays.get(number) is none and displays.remove(number) is none
  }

  displays.drop_empty_blocks()
  expect displays.blocks.size == 1 and displays.get(first) == 7
}

type Step = add(u8) | remove(u8, u8) | drop_empty_blocks

// Steps add or remove many displays at once, so that whole blocks come and go.
test "just the displays that haven't been removed are found" (steps: List<Step>) {
  var displays = DisplayTable(), model = List<Cell?>()
  for step in steps {
    match step {
      :add(count) => for _ in 0..count {
        cell = u32(model.size * model.size % 1000)
        expect displays.add(cell) == u64(model.size)
        model.push(cell)
      }
      :remove(start, count) => for number in Int(start)..min(Int(start) + count, model.size) {
        expect displays.remove(u64(number)) == model[number].take()
      }
      :drop_empty_blocks => displays.drop_empty_blocks()
    }
  }

  for number, cell in model { expect displays.get(u64(number)) == cell }
  expect displays.get(u64(model.size)) is none and displays.get(u64.max_value()) is none
}
