// A set of addresses that gives them back lowest first. An update takes its work from one, so that
// each formula is recalculated once, and only after all of its inputs.
//
// It's a bitmap with two levels of summary, in which a bit says that a word of the level below
// isn't zero. So finding the next address skips 2^18 unused ones at each step.

pub type AddressQueue {
  leaves: List<u64> = [],
  branches: List<u64> = [],
  tops: List<u64> = [],
  // Every leaf before this one is zero.
  first_leaf: u32 = 0,
  size: Int = 0,
}

pub fn AddressQueue.new() -> AddressQueue { AddressQueue {} }

// Makes room for every address below the limit.
pub fn AddressQueue.cover(edit self, limit: Size) {
  if limit <= @leaves.size * 64 { return }
  @leaves.grow_to(limit.ceil_div(64), 0)
  @branches.grow_to(@leaves.size.ceil_div(64), 0)
  @tops.grow_to(@branches.size.ceil_div(64), 0)
}

// Adds an address that the queue covers, unless it's already waiting.
pub fn AddressQueue.add(edit self, address: u32) {
  leaf = address >> 6
  before = @leaves[leaf]
  if (before & bit(address)) != 0 { return }
  @leaves[leaf] = before | bit(address)
  if before == 0 {
    @branches[leaf >> 6] |= bit(leaf)
    @tops[leaf >> 12] |= bit(leaf >> 6)
    if @size == 0 or leaf < @first_leaf { @first_leaf = leaf }
  }

  @size += 1
}

pub fn AddressQueue.pop_lowest(edit self) -> u32? {
  if @size == 0 { return none }
  @size -= 1
  if @leaves[@first_leaf] == 0 { @first_leaf = @next_used_leaf() }
  leaf = @first_leaf
  address = lowest_child(leaf, @leaves[leaf])
  @leaves[leaf] &= ~bit(address)
  if @leaves[leaf] == 0 {
    @branches[leaf >> 6] &= ~bit(leaf)
    if @branches[leaf >> 6] == 0 { @tops[leaf >> 12] &= ~bit(leaf >> 6) }
  }

  address
}

fn AddressQueue.next_used_leaf(self) -> u32 {
  var branch = @first_leaf >> 6
  if @branches[branch] == 0 {
    var top = branch >> 6
    while @tops[top] == 0 { top += 1 }
    branch = lowest_child(top, @tops[top])
  }

  lowest_child(branch, @branches[branch])
}

// The bit that stands for a position, within its word.
fn bit(position: u32) -> u64 { u64(1) << (position & 63) }

// The position that a word's lowest bit stands for.
fn lowest_child(index: u32, word: u64) -> u32 { index * 64 + u32(word.trailing_zeros()) }
