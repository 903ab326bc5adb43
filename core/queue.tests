import ./cells { Lane, lanes_in }

// Pages aren't numbered in order of rank. Shallow ones may share a rank, and deep ones never do.
const ranks: List<Rank> = [34, 1, 31, 1, 32, 2, 1000, 1, 33]

fn ranked_pages() -> List<Page> { ranks.map(rank => Page { rank }) }

fn queue_of(groups: [Group]) -> Queue {
  pages = ranked_pages()
  var queue = Queue()
  queue.cover(pages)
  for group in groups { queue.add(group, pages) }
  queue
}

fn Queue.drain(edit self) -> List<(PageNumber, Lanes)> {
  var groups = List<(PageNumber, Lanes)>()
  while @pop(ranked_pages()) is some(group) { groups.push((group.page, group.lanes)) }
  groups
}

test "shallow pages come whole, by rank and then in the order that they were added" {
  var queue = queue_of([2, 7, 5, 1, 3].map(page => Group { page: u32(page), lanes: 0b101 }))
  queue.add(Group { page: 7, lanes: 0b11 }, ranked_pages())
  expect queue.drain() == [(7, 0b111), (1, 0b101), (3, 0b101), (5, 0b101), (2, 0b101)]
}

test "deep pages come last, a lane at a time" {
  var queue = queue_of([0, 4, 2].map(page => Group { page: u32(page), lanes: 0b101 }))
  expect queue.drain() == [(2, 0b101), (4, 0b1), (4, 0b100), (0, 0b1), (0, 0b100)]
}

test "a deep page that has just run out can be given a later lane" {
  var queue = queue_of([Group { page: 4, lanes: 0b1 }, Group { page: 8, lanes: 0b1 }])
  expect queue.pop(ranked_pages()) == Group { page: 4, lanes: 0b1 }
  queue.add(Group { page: 4, lanes: 0b10 }, ranked_pages())
  expect queue.drain() == [(4, 0b10), (8, 0b1)]
}

// There are only a few lanes to choose from, so that a cell is often added twice.
type Pick = Int where 0 <= it <= 3
type Step = add(u8, Pick) | pop

// A cell has to wait for those with a lower turn.
fn turn(page: PageNumber, lane: Lane) -> (Rank, Lane) {
  (ranks[page], if ranks[page] >= deep_level { lane } else { 0 })
}

// As in an update, a cell is only added if its turn is still to come.
test "each cell comes out once, when none is waiting before it" (updates: List<List<Step>>) {
  pages = ranked_pages()
  var queue = queue_of([])
  for steps in updates {
    var waiting = Set<(PageNumber, Lane)>(), now: (Rank, Lane) = (0, 0)
    for step in steps + List.filled(steps.size + 1, Step.pop) {
      match step {
        :add(choice, pick) => {
          page = u32(Int(choice) % ranks.size)
          lane: Lane = pick * 21
          if turn(page, lane) <= now { continue }
          queue.add(Group { page, lanes: only(lane) }, pages)
          waiting.add((page, lane))
        }
        :pop => if queue.pop(pages) is some(group) {
          expect group.lanes != 0
          now = turn(group.page, lowest_lane(group.lanes))
          for lane in lanes_in(group.lanes) {
            expect waiting.has((group.page, lane)) and turn(group.page, lane) == now
            _ = waiting.swap_remove((group.page, lane))
          }

          expect waiting.all(((page, lane)) => turn(page, lane) >= now)
        } else {
          expect waiting.is_empty()
          now = (0, 0)
        }
      }
    }

    expect waiting.is_empty()
  }
}
