// Finds the cell that each open display shows. Displays are numbered in the order that they were
// opened, so their frames are the same whichever cells a collection has freed in the meantime.
import ./cells { Cell, Lane, Lanes, has_lane, lanes_per_page, only }
import ./series { Series }

pub type DisplayNumber = u64

// A display's handle needs the rest of the word for its graph's id.
pub const display_number_bits = 48

// Sixty-four consecutive numbers, the first of which is 64 times the index.
data Block { index: u64, open: Lanes = 0, cells: Series = Series() }

// The blocks are in order of their indexes.
pub type DisplayTable { blocks: List<Block> = [], pub readonly next: DisplayNumber = 0 }
  claim every i in 0..@blocks.size {
    every j in 0..i { @blocks[j].index < @blocks[i].index }
  }

  claim @next <= 1 << display_number_bits
  claim every block in @blocks { block.index * lanes_per_page < @next }
  claim every block in @blocks {
    every place: Lane {
      if has_lane(block.open, place) { block.index * lanes_per_page + u64(place) < @next }
    }
  }

pub fn DisplayTable.new() -> DisplayTable {
  claim every number: DisplayNumber { result.get(number) is none }

  DisplayTable {}
}

pub inline fn DisplayTable.get(self, number: DisplayNumber) -> Cell? {
  block = @blocks[try @find_block(block_of(number))]
  if has_lane(block.open, place_of(number)) { block.cells.get(place_of(number)) } else { none }
}

pub fn DisplayTable.add(edit self, cell: Cell) -> DisplayNumber {
  claim result == old @next and @next == result + 1 and result < 1 << display_number_bits
  claim @get(result) == cell and (old self).get(result) is none
  claim every other: DisplayNumber { other == result or @get(other) == (old self).get(other) }

  number = @next
  if number >> display_number_bits != 0 { panic("the graph has run out of display numbers") }
  @next += 1
  if @blocks.last()?.index != block_of(number) { @blocks.push(Block { index: block_of(number) }) }
  edit block = @blocks[@blocks.size - 1]
  block.cells.set(place_of(number), cell, block.open)
  block.open |= only(place_of(number))
  number
}

// Returns the display's cell, or none if it had already been removed.
pub fn DisplayTable.remove(edit self, number: DisplayNumber) -> Cell? {
  claim result == (old self).get(number)
  claim @get(number) is none and @next == old @next
  claim result is none or number < @next
  claim every other: DisplayNumber { other == number or @get(other) == (old self).get(other) }

  edit block = @blocks[try @find_block(block_of(number))]
  if not has_lane(block.open, place_of(number)) { return none }
  block.open &= ~only(place_of(number))
  block.cells.get(place_of(number))
}

pub fn DisplayTable.drop_empty_blocks(edit self) {
  claim @next == old @next
  claim every number: DisplayNumber { @get(number) == (old self).get(number) }

  @blocks.retain(block => block.open != 0)
}

// There's no need to search unless a later block has been dropped.
inline fn DisplayTable.find_block(self, index: u64) -> Int? {
  claim if result is some(at) { 0 <= at < @blocks.size and @blocks[at].index == index }
  claim every at in 0..@blocks.size {
    if @blocks[at].index == index { result == at }
  }

  guess = @blocks.size - 1 - (Int((try @blocks.last()).index) - Int(index))
  if @blocks.get(guess)?.index == index { guess } else { @search(index) }
}

fn DisplayTable.search(self, index: u64) -> Int? {
  position = @blocks.partition_point(block => block.index < index)
  if @blocks.get(position)?.index == index { position } else { none }
}

fn block_of(number: DisplayNumber) -> u64 { number / lanes_per_page }

fn place_of(number: DisplayNumber) -> Lane { Int(number % lanes_per_page) }
