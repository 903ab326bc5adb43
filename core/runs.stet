// Puts a list in order while it's being built from runs that are each in order already. An update's
// frames come as a few long runs and some strays, which cost far less to merge than to sort.

// `starts` has the position of every run but the first.
pub type Runs<T: Copy + Equal + Owned> { starts: List<Size> = [], spare: List<T> = [] }

pub fn Runs.new() -> Runs<T> { Runs {} }

pub spec fn has_same_items<T: Copy + Equal + Owned>(items: [T], before: [T]) -> Bool {
  every item: T { items.has(item) == before.has(item) }
}

// Notes that the next item to be pushed belongs before the last one.
pub fn Runs.start_another(edit self, edit items: [T], key: fn(T) -> u64) {
  claim has_same_items(items, old items)

  // Only runs of a similar size are merged, so that a long one isn't moved for each stray.
  while @starts.last() is some(start) and start - @previous_start() <= 2 * (items.size - start) {
    @merge_last_two(edit items, key)
  }

  @starts.push(items.size)
}

// Leaves the items in order of their keys, and gets ready for another list.
pub inline fn Runs.finish(edit self, edit items: [T], key: fn(T) -> u64) {
  claim has_same_items(items, old items)

  while not @starts.is_empty() { @merge_last_two(edit items, key) }
}

fn Runs.previous_start(self) -> Size { @starts.get(@starts.size - 2) else 0 }

fn Runs.merge_last_two(edit self, edit items: [T], key: fn(T) -> u64) {
  claim has_same_items(items, old items)

  first = @previous_start()
  var rest = @starts.pop() else panic("there are two runs")
  @spare.clear()
  @spare.extend(items[rest..])
  for position, item in reverse @spare {
    invariant has_set_aside(items, rest, @spare[..position], old items)

    bar = key(item)
    while rest > first and key(items[rest - 1]) > bar {
      items[rest + position] = items[rest - 1]
      rest -= 1
    }

    items[rest + position] = item
  }
}

// Whether the list would have the same items as before, if `aside` were written into it at `gap`.
spec fn has_set_aside<T: Copy + Equal + Owned>(
  items: [T],
  gap: Int,
  aside: [T],
  before: [T],
) -> Bool {
  0 <= gap <= items.size - aside.size and every item: T {
    before.has(item)
      == (items[..gap].has(item) or aside.has(item) or items[gap + aside.size..].has(item))
  }
}
