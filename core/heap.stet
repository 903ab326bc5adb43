// The simulated heap: one list of 32-bit words, with objects allocated at its end.
//
// An object's inputs exist before it does, so they always have lower addresses. Updates rely on
// that order, and so anything that moves objects has to keep it.
//
//   constant          tag, value (2 words)
//   source            tag, value (2 words), subscriber list, savings
//   formula           tag, value (2 words), subscriber list, savings, link, input count, inputs...
//   display           the same as a formula, with no subscribers, and one input until it's frozen
//   subscriber list   tag, capacity, count, subscribers...

// The position of an object's first word.
pub type Address = u32

pub type Kind =
  | constant
  | source
  | ended_source
  | formula
  | display
  | closed_display
  | subscriber_list

// A tag has the kind in its low byte, and above that the marks that a collection has left.
const kind_mask: u32 = 0xff

pub table Mark | bit: u32 {
  changeable   | 0x100
  needed       | 0x200
}

// The first word of the heap is unused, so that no object has this address.
const null: Address = 0

const value_field = 1
const subscribers_field = 3
const savings_field = 4
const link_field = 5
const input_count_field = 6

const constant_size = 3
const source_size = 5
const formula_header_size = 7

const capacity_field = 1
const count_field = 2
const list_header_size = 3

// A list has room for this many subscribers at first, and then doubles.
const first_capacity = 2

pub type SignalHeap { words: List<u32> = [0] }

pub fn SignalHeap.new() -> SignalHeap { SignalHeap {} }

// The number of words in use, including any garbage.
pub fn SignalHeap.size(self) -> Size { @words.size }

pub fn SignalHeap.add_constant(edit self, value: Int) -> Address {
  at = @allocate(:constant, constant_size)
  @set_value(at, value)
  at
}

pub fn SignalHeap.add_source(edit self, value: Int) -> Address {
  at = @allocate(:source, source_size)
  @set_value(at, value)
  at
}

// Adds an object that has inputs, and subscribes it to those that can change. The link is a number
// that the heap only stores, such as which function a formula calls.
pub fn SignalHeap.add_dependent(
  edit self,
  kind: Kind,
  value: Int,
  link: u32,
  inputs: [Address],
) -> Address {
  at = @allocate(kind, formula_header_size + inputs.size)
  @set_value(at, value)
  @store(at, link_field, link)
  @store(at, input_count_field, u32(inputs.size))
  for index, input in inputs {
    @store(at, formula_header_size + index, input)
    if @kind(input) is :source | :formula { @subscribe(input, at) }
  }

  at
}

pub fn SignalHeap.end_source(edit self, at: Address) {
  if @kind(at) is :source { @set_kind(at, :ended_source) }
}

pub fn SignalHeap.close_display(edit self, at: Address) {
  if @kind(at) is :display { @set_kind(at, :closed_display) }
}

pub fn SignalHeap.kind(self, at: Address) -> Kind { Kind.all[@words[at] & kind_mask] }

pub fn SignalHeap.value(self, at: Address) -> Int {
  low = @load(at, value_field)
  high = i32.wrap(@load(at, value_field + 1))
  (Int(high) << 32) | Int(low)
}

pub fn SignalHeap.set_value(edit self, at: Address, value: Int) {
  @store(at, value_field, u32.wrap(value))
  @store(at, value_field + 1, u32.wrap(value >> 32))
}

// How many removed formulas would be recalculated each time that this source or formula changes.
pub fn SignalHeap.savings(self, at: Address) -> u32 { @load(at, savings_field) }

// The count is only used as a lower bound, so it can stop at the most that a word holds.
pub fn SignalHeap.add_savings(edit self, at: Address, count: u32) {
  @store(at, savings_field, @savings(at).saturating_add(count))
}

pub fn SignalHeap.link(self, at: Address) -> u32 { @load(at, link_field) }

pub fn SignalHeap.set_link(edit self, at: Address, link: u32) { @store(at, link_field, link) }

// The inputs of an object that add_dependent made.
pub fn SignalHeap.inputs(self, at: Address) -> [Address] {
  first = Int(at) + formula_header_size
  @words[first..first + @load(at, input_count_field)]
}

// The objects that have this one as an input, oldest first. A constant has no such list.
pub fn SignalHeap.subscribers(self, at: Address) -> [Address] {
  list = @load(at, subscribers_field)
  if list == null { return @words[..0] }
  first = Int(list) + list_header_size
  @words[first..first + @load(list, count_field)]
}

pub fn SignalHeap.first_object(self) -> Address? {
  if @words.size > 1 { 1 } else { none }
}

pub fn SignalHeap.object_after(self, at: Address) -> Address? {
  size = match @kind(at) {
    :constant => constant_size
    :source | :ended_source => source_size
    :formula | :display | :closed_display => formula_header_size + @inputs(at).size
    :subscriber_list => list_header_size + Int(@load(at, capacity_field))
  }

  next = Int(at) + size
  if next < @words.size { u32(next) } else { none }
}

// Marks are never cleared, since a collection drops the heap that it has marked.
pub fn SignalHeap.mark(edit self, at: Address, mark: Mark) { @words[at] |= mark.bit }

pub fn SignalHeap.has_mark(self, at: Address, mark: Mark) -> Bool { (@words[at] & mark.bit) != 0 }

// Records where an object has been copied to. This overwrites its value.
pub fn SignalHeap.set_new_address(edit self, at: Address, moved: Address) {
  @store(at, value_field, moved)
}

pub fn SignalHeap.new_address(self, at: Address) -> Address { @load(at, value_field) }

fn SignalHeap.subscribe(edit self, input: Address, subscriber: Address) {
  count = @subscribers(input).size
  current = @load(input, subscribers_field)
  if current == null or count == @load(current, capacity_field) {
    @reserve_subscribers(input, max(2 * count, first_capacity))
  }

  list = @load(input, subscribers_field)
  @store(list, list_header_size + count, subscriber)
  @store(list, count_field, u32(count + 1))
}

// Moves an object's subscribers to a new list, and leaves the old one as garbage.
pub fn SignalHeap.reserve_subscribers(edit self, at: Address, capacity: Int) {
  require capacity >= @subscribers(at).size

  count = @subscribers(at).size
  old_list = @load(at, subscribers_field)
  list = @allocate(:subscriber_list, list_header_size + capacity)
  @store(list, capacity_field, u32(capacity))
  @store(list, count_field, u32(count))
  for field in list_header_size..list_header_size + count {
    @store(list, field, @load(old_list, field))
  }

  @store(at, subscribers_field, list)
}

// Returns the address of a new object, whose fields are all zero.
fn SignalHeap.allocate(edit self, kind: Kind, size: Int) -> Address {
  if u32.of(@words.size + size) is none { panic("the signal heap has run out of 32-bit addresses") }
  at = u32(@words.size)
  @words.grow_by(size, 0)
  @set_kind(at, kind)
  at
}

fn SignalHeap.set_kind(edit self, at: Address, kind: Kind) { @words[at] = u32(Int(kind)) }

fn SignalHeap.load(self, at: Address, field: Int) -> u32 { @words[Int(at) + field] }

fn SignalHeap.store(edit self, at: Address, field: Int, word: u32) {
  @words[Int(at) + field] = word
}
