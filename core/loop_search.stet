// Searches the wiring that an update would leave for a loop, before anything is changed. If there's
// none, the cells that it visited are the *plan* for putting the tiers back in order.
import ./cells { Cell, lane_of, page_of }
import ./heap { Page, tier_in }
import ./planned_wiring { are_allowed, would_depend, would_loop, would_read }
import ./targets { Move, Targets, target_of }
import ./wiring { is_active, is_wired, tier_of }

// A cell is open, at a position in the search's stack, until all that depends on it is done.
type Visit = open(Size) | done

// Returns the cells whose tiers have to be worked out again, each after those that would read it.
// Returns none if a cell would depend on itself.
internal fn plan(pages: [Page], targets: Targets) -> List<Cell>? {
  proved require is_wired(pages), are_allowed(pages, targets.moves)
  claim if result is some(cells) {
    is_plan(pages, targets.moves, cells)
  } else {
    would_loop(pages, targets.moves)
  }

  // Tiers can't rise all the way round a loop, so any loop has a switch whose tier would be wrong.
  var misplaced = List<Cell>()
  for switch, target in targets.by_switch {
    invariant every cell in misplaced { is_active(pages, cell) }
    invariant every cell: Cell {
      _rest.has(cell) or is_in_place(pages, targets.moves, cell) or misplaced.has(cell)
    }

    if tier_in(pages, switch) != tier_in(pages, target) + 1 { misplaced.push(switch) }
  }

  if misplaced.is_empty() { misplaced } else { search(pages, targets, misplaced) }
}

// Goes depth first, from each cell to its readers.
fn search(pages: [Page], targets: Targets, starts: [Cell]) -> List<Cell>? {
  proved require is_wired(pages), are_allowed(pages, targets.moves)
  proved require every start in starts { is_active(pages, start) }
  claim if result is some(cells) {
    has_readers_first(pages, targets.moves, cells)
      and (every cell in cells { is_active(pages, cell) })
      and every start in starts { cells.has(start) }
  } else {
    would_loop(pages, targets.moves)
  }

  arrivals = switches_by_target(targets)
  var stack = copy starts, visits = Map<Cell, Visit>(), found = List<Cell>()
  while stack.last() is some(cell) {
    invariant every each in stack { is_active(pages, each) }
    invariant every each in found { is_active(pages, each) }
    invariant every each: Cell { found.has(each) == (visits.get(each) is some(:done)) }
    invariant every start in starts { found.has(start) or stack.has(start) }
    invariant has_readers_first(pages, targets.moves, found)
    invariant every each: Cell {
      if visits.get(each) is some(:open(at)) {
        is_open_at(pages, targets.moves, stack, found, each, at)
      }
    }

    top = stack.size - 1
    match visits.get(cell) {
      none => {
        visits[cell] = :open(top)
        stack.append(readers_of(pages, targets, arrivals, cell))
        proof planned_wiring.readers_would_depend_too(pages, targets.moves, cell)
      }
      some(:open(position)) => {
        if position != top { return none }
        visits[cell] = :done
        found.push(cell)
      }
      some(:done) => stack.truncate(top)
    }
  }

  found
}

fn switches_by_target(targets: Targets) -> Map<Cell, List<Cell>> {
  claim are_arrivals(result, targets.moves)

  var arrivals = Map<Cell, List<Cell>>()
  for switch, target in targets.by_switch {
    invariant every each: Cell {
      every cell: Cell {
        arrives(arrivals, each, cell)
          == (targets.by_switch.get(each) == cell and not _rest.has(each))
      }
    }

    arrivals.get_or_insert(target, []).push(switch)
  }

  arrivals
}

// The cells that would read this one once the switches had been pointed.
fn readers_of(
  pages: [Page],
  targets: Targets,
  arrivals: Map<Cell, List<Cell>>,
  cell: Cell,
) -> List<Cell> {
  proved require is_wired(pages), is_active(pages, cell), are_arrivals(arrivals, targets.moves)
  claim every reader: Cell {
    result.has(reader) == would_read(pages, targets.moves, reader, cell)
  }

  var readers = pages[page_of(cell)].readers(lane_of(cell))
  readers.retain(reader => not targets.by_switch.has(reader))
  if arrivals.get(cell) is some(switches) { readers.extend(switches) }
  readers
}

pub spec fn is_plan(pages: [Page], moves: [Move], cells: [Cell]) -> Bool {
  has_readers_first(pages, moves, cells)
    and (every cell in cells { is_active(pages, cell) })
    and every cell: Cell { is_in_place(pages, moves, cell) or cells.has(cell) }
}

spec fn is_in_place(pages: [Page], moves: [Move], cell: Cell) -> Bool {
  target = target_of(moves, cell) else return true
  tier_of(pages, target) < tier_of(pages, cell)
}

spec fn has_readers_first(pages: [Page], moves: [Move], cells: [Cell]) -> Bool {
  every at in 0..cells.size {
    every reader: Cell {
      if would_read(pages, moves, reader, cells[at]) { cells[..at].has(reader) }
    }
  }
}

// Whatever is above an open cell in the stack depends on it, so meeting it there shows a loop.
spec fn is_open_at(
  pages: [Page],
  moves: [Move],
  stack: [Cell],
  found: [Cell],
  cell: Cell,
  at: Int,
) -> Bool {
  0 <= at < stack.size
    and stack[at] == cell
    and (every above in at + 1..stack.size { would_depend(pages, moves, stack[above], cell) })
    and every reader: Cell {
      if would_read(pages, moves, reader, cell) {
        found.has(reader) or any above in at + 1..stack.size { stack[above] == reader }
      }
    }
}

spec fn arrives(arrivals: Map<Cell, List<Cell>>, switch: Cell, target: Cell) -> Bool {
  arrivals.get(target) is some(switches) and switches.has(switch)
}

spec fn are_arrivals(arrivals: Map<Cell, List<Cell>>, moves: [Move]) -> Bool {
  every switch: Cell {
    every target: Cell {
      arrives(arrivals, switch, target) == (target_of(moves, switch) == target)
    }
  }
}
