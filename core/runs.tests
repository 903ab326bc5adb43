fn in_order(numbers: [u8], edit runs: Runs<u8>) -> List<u8> {
  var items = List<u8>(), last: u8 = 0
  for number in numbers {
    if number < last { runs.start_another(edit items, item => item) }
    items.push(number)
    last = number
  }

  runs.finish(edit items, item => item)
  items
}

test "any list ends up sorted" (lists: List<List<u8>>) {
  var runs = Runs<u8>()
  for numbers in lists { expect in_order(numbers, edit runs) == numbers.sorted() }
}

test "a list in reverse doesn't take quadratic time" {
  var runs = Runs<Int>(), items = List<Int>(), keys_read = 0
  for number in reverse 0..1024 {
    runs.start_another(edit items, item => {
      keys_read += 1
      u64(item)
    })

    items.push(number)
  }

  expect keys_read < 20 * 1024 and runs.starts.size <= 10
}
