// Finds the cell that each open display shows. Displays are numbered in the order that they were
// opened, so their frames are the same whichever cells a collection has freed in the meantime.
import ./cells { Cell, Lane, Lanes, has_lane, lanes_per_page, only }
import ./series { Series }

pub type DisplayNumber = u64

// Sixty-four consecutive numbers, the first of which is 64 times the index.
data Block { index: u64, open: Lanes = 0, cells: Series = Series() }

// The blocks are in order of their indexes.
pub type DisplayTable { blocks: List<Block> = [], next: DisplayNumber = 0 }

pub fn DisplayTable.new() -> DisplayTable { DisplayTable {} }

pub inline fn DisplayTable.get(self, number: DisplayNumber) -> Cell? {
  block = @blocks[try @find_block(block_of(number))]
  if has_lane(block.open, place_of(number)) { block.cells.get(place_of(number)) } else { none }
}

pub fn DisplayTable.add(edit self, cell: Cell) -> DisplayNumber {
  number = @next
  @next += 1
  if @blocks.last()?.index != block_of(number) { @blocks.push(Block { index: block_of(number) }) }
  edit block = @blocks[@blocks.size - 1]
  block.cells.set(place_of(number), cell, block.open)
  block.open |= only(place_of(number))
  number
}

// Returns the display's cell, or none if it had already been removed.
pub fn DisplayTable.remove(edit self, number: DisplayNumber) -> Cell? {
  edit block = @blocks[try @find_block(block_of(number))]
  if not has_lane(block.open, place_of(number)) { return none }
  block.open &= ~only(place_of(number))
  block.cells.get(place_of(number))
}

pub fn DisplayTable.drop_empty_blocks(edit self) { @blocks.retain(block => block.open != 0) }

// There's no need to search unless a later block has been dropped.
inline fn DisplayTable.find_block(self, index: u64) -> Int? {
  guess = @blocks.size - 1 - (Int((try @blocks.last()).index) - Int(index))
  if @blocks.get(guess)?.index == index { guess } else { @search(index) }
}

fn DisplayTable.search(self, index: u64) -> Int? {
  position = @blocks.partition_point(block => block.index < index)
  if @blocks.get(position)?.index == index { position } else { none }
}

fn block_of(number: DisplayNumber) -> u64 { number / lanes_per_page }

fn place_of(number: DisplayNumber) -> Lane { Int(number % lanes_per_page) }
