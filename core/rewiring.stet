// Looks at the wiring that an update would leave, before anything is changed.
import ./cells { Cell, lane_of, only, page_of }
import ./heap { Page, tier_in }

// The signal that each of an update's switches is to follow.
pub type Targets = Map<Cell, Cell>

// A cell is open, at a position in the search's stack, until all that depends on it is done.
type Visit = open(Size) | done

// Returns the cells whose tiers have to be worked out again, each after those that would read it.
// Returns none if a cell would depend on itself.
internal fn plan(pages: [Page], targets: Targets) -> List<Cell>? {
  // Tiers can't rise all the way round a loop, so any loop has a switch whose tier would be wrong.
  var misplaced = List<Cell>()
  for switch, target in targets {
    if tier_in(pages, switch) != tier_in(pages, target) + 1 { misplaced.push(switch) }
  }

  if misplaced.is_empty() { misplaced } else { search(pages, targets, misplaced) }
}

// Goes depth first, from each cell to its readers.
fn search(pages: [Page], targets: Targets, starts: [Cell]) -> List<Cell>? {
  arrivals = switches_by_target(targets)
  var stack = copy starts, visits = Map<Cell, Visit>(), found = List<Cell>()
  while stack.last() is some(cell) {
    top = stack.size - 1
    match visits.get(cell) {
      none => {
        visits[cell] = :open(top)
        stack.append(readers_of(pages, targets, arrivals, cell))
      }
      some(:open(position)) => {
        if position != top { return none }
        visits[cell] = :done
        found.push(cell)
      }
      some(:done) => stack.truncate(top)
    }
  }

  found
}

fn switches_by_target(targets: Targets) -> Map<Cell, List<Cell>> {
  var arrivals = Map<Cell, List<Cell>>()
  for switch, target in targets { arrivals.get_or_insert(target, []).push(switch) }
  arrivals
}

// The cells that would read this one once the switches had been pointed.
fn readers_of(
  pages: [Page],
  targets: Targets,
  arrivals: Map<Cell, List<Cell>>,
  cell: Cell,
) -> List<Cell> {
  page = pages[page_of(cell)]
  var readers = page.subscribers.of(lane_of(cell)) + page.followers.of(only(lane_of(cell)))
  readers.retain(reader => not targets.has(reader))
  if arrivals.get(cell) is some(switches) { readers.extend(switches) }
  readers
}
