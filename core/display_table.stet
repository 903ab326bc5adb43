// Finds the cell that each open display shows. Displays are numbered in the order that they were
// opened, so their frames are the same whichever cells a collection has freed in the meantime.
import ./cells { Cell, Lane, Lanes, has_lane, lanes_per_page, only }
import ./series { Series }

pub type DisplayNumber = u64

// Sixty-four consecutive numbers. A block is dropped when none of them is open.
data Block { open: Lanes = 0, cells: Series = Series() }

pub type DisplayTable { blocks: Map<u64, Block> = Map(), next: DisplayNumber = 0 }

pub fn DisplayTable.new() -> DisplayTable { DisplayTable {} }

pub fn DisplayTable.get(self, number: DisplayNumber) -> Cell? {
  block = try @blocks.get(block_of(number))
  if has_lane(block.open, place_of(number)) { block.cells.get(place_of(number)) } else { none }
}

pub fn DisplayTable.add(edit self, cell: Cell) -> DisplayNumber {
  number = @next
  @next += 1
  edit block = @blocks.get_or_insert(block_of(number), Block {})
  block.cells.set(place_of(number), cell, block.open)
  block.open |= only(place_of(number))
  number
}

// Returns the display's cell, or none if it had already been removed.
pub fn DisplayTable.remove(edit self, number: DisplayNumber) -> Cell? {
  edit block = try @blocks.get(block_of(number))
  if not has_lane(block.open, place_of(number)) { return none }
  cell = block.cells.get(place_of(number))
  block.open &= ~only(place_of(number))
  if block.open == 0 { _ = @blocks.swap_remove(block_of(number)) }
  cell
}

fn block_of(number: DisplayNumber) -> u64 { number / lanes_per_page }

fn place_of(number: DisplayNumber) -> Lane { Int(number % lanes_per_page) }
