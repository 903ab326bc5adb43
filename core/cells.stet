// The heap is divided into pages of 64 cells, so that one word can stand for any set of a page's
// cells. A cell's position in its page is its lane.

pub const lanes_per_page = 64
pub const max_pages = (1 << 32) / lanes_per_page

// A cell's address in the heap.
pub type Cell = u32
pub type PageNumber = u32
pub type Lane = Int where 0 <= it < lanes_per_page

// A set of lanes, with a bit for each.
pub type Lanes = u64

// Some of the cells in one page.
pub data Group { page: PageNumber, lanes: Lanes }

pub const all_lanes: Lanes = u64.max_value()

pub fn cell_at(page: PageNumber, lane: Lane) -> Cell { u32(Int(page) * lanes_per_page + lane) }

pub fn page_of(cell: Cell) -> PageNumber { cell / lanes_per_page }

pub fn lane_of(cell: Cell) -> Lane { Int(cell % lanes_per_page) }

pub fn only(lane: Lane) -> Lanes { u64(1) << lane }

pub fn group_of(cell: Cell) -> Group { Group { page: page_of(cell), lanes: only(lane_of(cell)) } }

pub fn has_lane(lanes: Lanes, lane: Lane) -> Bool { (lanes >> lane) & 1 != 0 }

pub fn lowest_lane(lanes: Lanes) -> Lane {
  require lanes != 0

  lanes.trailing_zeros()
}

// A loop's invariant can say which lanes are still to come, with `_rest.has(lane)`.
pub type LaneIterator { pub readonly lanes: Lanes }

// Gives the lanes from the lowest to the highest.
pub inline fn lanes_in(lanes: Lanes) -> LaneIterator { LaneIterator { lanes } }

pub spec fn LaneIterator.has(self, lane: Lane) -> Bool { has_lane(@lanes, lane) }

pub LaneIterator is Iterator {
  inline fn next(edit self) -> Lane? {
    claim (result is none) == (old @lanes == 0)
    claim if result is some(lane) { (old self).has(lane) }
    claim every lane: Lane { @has(lane) == ((old self).has(lane) and result != lane) }
    claim result is none or @lanes.count_ones() == (old @lanes).count_ones() - 1

    if @lanes == 0 { return none }
    lane = lowest_lane(@lanes)
    @lanes &= @lanes - 1
    lane
  }
}

pub spec fn Group.has(self, cell: Cell) -> Bool {
  @page == page_of(cell) and has_lane(@lanes, lane_of(cell))
}

pub spec fn covers(groups: [Group], cell: Cell) -> Bool {
  any group in groups { group.has(cell) }
}

pub inline fn push_cells(edit cells: List<Cell>, group: Group) {
  claim every cell: Cell {
    cells.has(cell) == ((old cells).has(cell) or group.has(cell))
  }

  for lane in lanes_in(group.lanes) {
    invariant every each: Lane {
      if _rest.has(each) { has_lane(group.lanes, each) }
    }

    invariant every cell: Cell {
      cells.has(cell)
        == ((old cells).has(cell) or (group.has(cell) and not _rest.has(lane_of(cell))))
    }

    cells.push(cell_at(group.page, lane))
  }
}

pub spec fn value_at(values: [Int], cell: Cell) -> Int {
  if cell < values.size { values[cell] } else { 0 }
}

pub spec fn values_at(values: [Int], cells: [Cell]) -> [Int] {
  claim result.size == cells.size
  claim every i in 0..cells.size { result[i] == value_at(values, cells[i]) }

  cells.map(cell => value_at(values, cell))
}

pub spec fn has_changed(values: [Int], before: [Int], cell: Cell) -> Bool {
  value_at(values, cell) != value_at(before, cell)
}

// Whether the cells that have changed are just these lanes of the group.
pub spec fn Group.has_changes(self, lanes: Lanes, values: [Int], before: [Int]) -> Bool {
  every cell: Cell {
    has_changed(values, before, cell) == (page_of(cell) == @page and has_lane(lanes, lane_of(cell)))
      and (@has(cell) or not has_changed(values, before, cell))
  }
}

// `marks` has a set of lanes for each page.
pub spec fn is_marked(marks: [Lanes], cell: Cell) -> Bool {
  page_of(cell) < marks.size and has_lane(marks[page_of(cell)], lane_of(cell))
}

pub inline fn has_mark(marks: [Lanes], cell: Cell) -> Bool {
  claim result == is_marked(marks, cell)

  has_lane(marks[page_of(cell)], lane_of(cell))
}

pub inline fn mark(edit marks: [Lanes], group: Group) {
  claim every cell: Cell {
    is_marked(marks, cell) == (is_marked(old marks, cell) or group.has(cell))
  }

  marks[group.page] |= group.lanes
}

pub inline fn mark_each(cells: [Cell], edit marks: [Lanes]) {
  claim every cell: Cell {
    is_marked(marks, cell) == (is_marked(old marks, cell) or cells.has(cell))
  }

  for position, input in cells {
    invariant every cell: Cell {
      is_marked(marks, cell) == (is_marked(old marks, cell) or cells[..position].has(cell))
    }

    mark(edit marks, group_of(input))
  }
}
