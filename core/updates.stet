// Carries a change from the sources to everything that depends on them.
import ./heap { Address, SignalHeap }
import ./queue { AddressQueue }
import ./report { Report }

// How a formula works out its value. A fold is also given the value that it had before.
pub type Rule = stateless(fn([Int]) -> Int) | fold(fn(Int, [Int]) -> Int)

// The space that updates work in, which is kept so that they needn't allocate.
pub type Updater { queue: AddressQueue, values: List<Int> }

pub fn Updater.new() -> Updater { Updater { queue: AddressQueue(), values: [] } }

// Gives a source a value. What depends on it is out of date until `settle` is called.
pub fn Updater.change(
  edit self,
  edit heap: SignalHeap,
  source: Address,
  value: Int,
  edit report: Report,
) {
  @queue.cover(heap.size())
  @assign(edit heap, source, value, edit report)
}

// Recalculates each formula that has a changed input, and calls `show` with the link and the new
// value of each open display that has one. A formula's link is its index in the rules.
// Returns the number of inputs that the objects it visited have, as a measure of its work.
pub fn Updater.settle(
  edit self,
  edit heap: SignalHeap,
  rules: [Rule],
  edit report: Report,
  show: fn(u32, Int),
) -> Int {
  var reads = 0
  while @queue.pop_lowest() is some(at) {
    reads += heap.inputs(at).size
    match heap.kind(at) {
      :formula => {
        value = @recalculate(heap, at, rules[heap.link(at)])
        report.recalculations += 1
        @assign(edit heap, at, value, edit report)
      }
      :display => {
        value = heap.value(heap.inputs(at)[0])
        heap.set_value(at, value)
        show(heap.link(at), value)
      }
      :closed_display => {}
      :constant | :source | :ended_source | :subscriber_list => panic("a subscriber has inputs")
    }
  }

  reads
}

fn Updater.recalculate(edit self, heap: SignalHeap, at: Address, rule: Rule) -> Int {
  @values.clear()
  for input in heap.inputs(at) { @values.push(heap.value(input)) }
  match rule {
    :stateless(calculate) => calculate(@values)
    :fold(step) => step(heap.value(at), @values)
  }
}

inline fn Updater.assign(
  edit self,
  edit heap: SignalHeap,
  at: Address,
  value: Int,
  edit report: Report,
) {
  // An update goes no further than a signal whose value stays the same.
  if value == heap.value(at) { return }
  heap.set_value(at, value)
  for subscriber in heap.subscribers(at) { @queue.add(subscriber) }

  // This can grow with the square of the running time. It's a lower bound, so it may stop growing.
  report.recalculations_avoided = report.recalculations_avoided.saturating_add(heap.savings(at))
}
