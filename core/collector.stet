// A collection traces the graph in both directions, and then copies what's needed to a new heap, in
// the same order.
//
// The forward trace starts at the sources that can still fire, and finds what's changeable. The
// backward trace starts at the displays and the held signals, and finds what's needed. The forward
// one has to come first, because an object that can't change no longer needs its inputs.
import ./handles { Handles }
import ./heap { Address, SignalHeap }
import ./report { Report }
import ./updates { Rule }

pub fn collect(
  edit heap: SignalHeap,
  edit rules: List<Rule>,
  edit signals: Handles,
  edit displays: Handles,
  edit report: Report,
) {
  held = signals.addresses()

  // Releasing a source ends it, so the ones that can fire are all held.
  trace_forward(edit heap, held.filter(at => heap.kind(at) is :source))
  trace_backward(edit heap, held + displays.addresses())
  survivors = copy_needed(edit heap, edit rules, edit report)
  signals.relocate(at => heap.new_address(at))
  displays.relocate(at => heap.new_address(at))
  report.collections += 1
  report.words_freed += heap.size() - survivors.size()
  heap = survivors
}

// Marks the sources as changeable, along with everything that depends on them.
fn trace_forward(edit heap: SignalHeap, take sources: List<Address>) {
  var stack = sources
  while stack.pop() is some(at) {
    if heap.has_mark(at, :changeable) { continue }
    heap.mark(at, :changeable)
    stack.extend(heap.subscribers(at))
  }
}

// Marks the roots as needed, along with the inputs of whatever is both needed and changeable.
fn trace_backward(edit heap: SignalHeap, take roots: List<Address>) {
  var stack = roots
  while stack.pop() is some(at) {
    if heap.has_mark(at, :needed) { continue }
    heap.mark(at, :needed)
    if heap.has_mark(at, :changeable) and heap.kind(at) is :formula | :display {
      stack.extend(heap.inputs(at))
    }
  }
}

// Returns a heap of the needed objects, and leaves each one's new address in the old heap.
fn copy_needed(edit heap: SignalHeap, edit rules: List<Rule>, edit report: Report) -> SignalHeap {
  var copier = Copier {}, next = heap.first_object()
  while next is some(at) {
    next = heap.object_after(at)
    if heap.has_mark(at, :needed) {
      moved = if heap.has_mark(at, :changeable) {
        copier.copy_changeable(heap, at, edit rules)
      } else {
        copier.freeze(heap, at, edit report)
      }

      heap.set_new_address(at, moved)
    } else {
      copier.count_removal(heap, at, edit report)
    }
  }

  rules.truncate(copier.rules_kept)
  take copier.to
}

type Copier { to: SignalHeap = SignalHeap(), rules_kept: u32 = 0, inputs: List<Address> = [] }

// Copies just the value of an object that can't change, and cuts it off from its inputs.
fn Copier.freeze(edit self, heap: SignalHeap, at: Address, edit report: Report) -> Address {
  kind = heap.kind(at)
  if kind is :display {
    return @to.add_dependent(:display, heap.value(at), heap.link(at), [])
  }

  if kind is :formula { report.formulas_frozen += 1 }
  @to.add_constant(heap.value(at))
}

fn Copier.copy_changeable(
  edit self,
  heap: SignalHeap,
  at: Address,
  edit rules: List<Rule>,
) -> Address {
  moved = match heap.kind(at) {
    :source => @to.add_source(heap.value(at))
    :formula => @copy_dependent(heap, at, @keep_rule(edit rules, heap.link(at)))
    :display => @copy_dependent(heap, at, heap.link(at))
    :constant | :ended_source | :closed_display | :subscriber_list => {
      panic("only a source, a formula or a display is both needed and changeable")
    }
  }

  @to.add_savings(moved, heap.savings(at))

  // Subscribers join the list as they're copied. This puts it beside its owner, with no spare room.
  count = heap.subscribers(at).count(subscriber => heap.has_mark(subscriber, :needed))
  if count > 0 { @to.reserve_subscribers(moved, count) }
  moved
}

// The inputs have lower addresses, so they've already been copied.
fn Copier.copy_dependent(edit self, heap: SignalHeap, at: Address, link: u32) -> Address {
  @inputs.clear()
  for input in heap.inputs(at) { @inputs.push(heap.new_address(input)) }
  @to.add_dependent(heap.kind(at), heap.value(at), link, @inputs)
}

// Moves a rule down beside the others that were kept, and returns its new index. Rules are in the
// same order as their formulas, so the one that it swaps with is no longer needed.
fn Copier.keep_rule(edit self, edit rules: List<Rule>, index: u32) -> u32 {
  rules.swap(@rules_kept, index)
  @rules_kept += 1
  @rules_kept - 1
}

fn Copier.count_removal(edit self, heap: SignalHeap, at: Address, edit report: Report) {
  kind = heap.kind(at)
  if kind is :constant | :source | :ended_source | :formula { report.signals_removed += 1 }
  if kind is :formula and heap.has_mark(at, :changeable) {
    report.wasteful_formulas_removed += 1
    if oldest_surviving_input(heap, at) is some(input) {
      @to.add_savings(heap.new_address(input), 1)
    }
  }
}

// Only one input gets the credit for a removed formula, or an update that changed two of them would
// count it twice. The oldest is the likeliest to be something that lasts, such as a clock.
fn oldest_surviving_input(heap: SignalHeap, at: Address) -> Address? {
  var oldest = at
  for input in heap.inputs(at) {
    if heap.has_mark(input, :needed) and heap.has_mark(input, :changeable) {
      oldest = min(oldest, input)
    }
  }

  if oldest < at { oldest } else { none }
}
