// Carries a change from the sources to everything that depends on them.
import ./heap { Address, SignalHeap }
import ./queue { AddressQueue }

// How a formula works out its value. A fold is also given the value that it had before.
pub type Rule = stateless(fn([Int]) -> Int) | fold(fn(Int, [Int]) -> Int)

// The space that updates work in, which is kept so that they needn't allocate.
pub type Updater { queue: AddressQueue, values: List<Int> }

pub fn Updater.new() -> Updater { Updater { queue: AddressQueue(), values: [] } }

// Gives a source a new value. What depends on it is out of date until `settle` is called.
pub fn Updater.change(edit self, edit heap: SignalHeap, source: Address, value: Int) {
  @queue.cover(heap.size())
  @assign(edit heap, source, value)
}

// Recalculates each formula that has a changed input. A formula's link is its index in the rules.
pub fn Updater.settle(edit self, edit heap: SignalHeap, rules: [Rule]) {
  while @queue.pop_lowest() is some(at) {
    @values.clear()
    for input in heap.inputs(at) { @values.push(heap.value(input)) }
    value = match rules[heap.link(at)] {
      :stateless(calculate) => calculate(@values)
      :fold(step) => step(heap.value(at), @values)
    }

    @assign(edit heap, at, value)
  }
}

// An update goes no further than a signal whose value stays the same.
fn Updater.assign(edit self, edit heap: SignalHeap, at: Address, value: Int) {
  if value == heap.value(at) { return }
  heap.set_value(at, value)
  for subscriber in heap.subscribers(at) { @queue.add(subscriber) }
}
