// Carries a change from the sources to everything that depends on them.
import ./heap { Address, SignalHeap }
import ./queue { AddressQueue }

// How a formula works out its value. A fold is also given the value that it had before.
pub type Rule = stateless(fn([Int]) -> Int) | fold(fn(Int, [Int]) -> Int)

// The space that updates work in, which is kept so that they needn't allocate.
pub type Updater { queue: AddressQueue, values: List<Int> }

pub fn Updater.new() -> Updater { Updater { queue: AddressQueue(), values: [] } }

// Gives a source a new value. What depends on it is out of date until `settle` is called.
pub fn Updater.change(edit self, edit heap: SignalHeap, source: Address, value: Int) {
  @queue.cover(heap.size())
  @assign(edit heap, source, value)
}

// Recalculates each formula that has a changed input, and calls `show` with the link and the new
// value of each open display that has one. A formula's link is its index in the rules.
pub fn Updater.settle(edit self, edit heap: SignalHeap, rules: [Rule], show: fn(u32, Int)) {
  while @queue.pop_lowest() is some(at) {
    match heap.kind(at) {
      :formula => @recalculate(edit heap, at, rules[heap.link(at)])
      :display => {
        value = heap.value(heap.inputs(at)[0])
        heap.set_value(at, value)
        show(heap.link(at), value)
      }
      :closed_display => {}
      :constant | :source | :ended_source | :subscriber_list => panic("a subscriber has inputs")
    }
  }
}

fn Updater.recalculate(edit self, edit heap: SignalHeap, at: Address, rule: Rule) {
  @values.clear()
  for input in heap.inputs(at) { @values.push(heap.value(input)) }
  value = match rule {
    :stateless(calculate) => calculate(@values)
    :fold(step) => step(heap.value(at), @values)
  }

  @assign(edit heap, at, value)
}

// An update goes no further than a signal whose value stays the same.
fn Updater.assign(edit self, edit heap: SignalHeap, at: Address, value: Int) {
  if value == heap.value(at) { return }
  heap.set_value(at, value)
  for subscriber in heap.subscribers(at) { @queue.add(subscriber) }
}
