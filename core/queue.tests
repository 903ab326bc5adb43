// An address is given by its place at each level, so that steps often share a word at any of them.
type Place = Int where 0 <= it <= 2
type Step = add(Place, Place, Place, Place) | pop

const places: [u32; 3] = [0, 1, 63]

test "it behaves like a sorted list with no repeats" (steps: List<Step>) {
  var queue = AddressQueue(), model = List<u32>()
  for step in steps {
    match step {
      :add(top, branch, leaf, low) => {
        address = ((u32(top) * 64 + places[branch]) * 64 + places[leaf]) * 64 + places[low]
        queue.cover(address + 1)
        queue.add(address)
        model.push_unique(address)
        model.sort_by(each => -Int(each))
      }
      :pop => { expect queue.pop_lowest() == model.pop() }
    }
  }

  while model.pop() is some(address) { expect queue.pop_lowest() == address }
  expect queue.pop_lowest() is none
}

test "it finds addresses that are far apart" {
  var queue = AddressQueue()
  queue.cover(10_000_000)
  addresses: [u32; 5] = [0, 64, 4096, 262_144, 9_999_999]
  for address in reverse addresses { queue.add(address) }
  for address in addresses { expect queue.pop_lowest() == address }
  expect queue.pop_lowest() is none
}
