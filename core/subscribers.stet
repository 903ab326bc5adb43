// The formulas that depend on each cell of a page.
//
// A loop that builds signals tends to put each formula in the same lane as its input. Up to 64 such
// subscriptions make one link between two pages. Any other is listed in its input's audience.
import ./cells { Cell, Group, Lane, Lanes, PageNumber, lanes_per_page }
import ./cells { covers, lanes_in, has_lane, is_marked, lane_of, mark, only, page_of, push_cells }

// Every update of a page looks at all of its links.
const max_links = 4

pub type Audience = List<Group>

pub type Subscribers {
  pub readonly links: [Group; max_links] = [Group { page: 0, lanes: 0 }; max_links],
  // The lanes whose audiences aren't empty.
  pub readonly with_audience: Lanes = 0,
  pub readonly audiences: List<Audience> = [],
}
  // The links that are in use come first, and the rest have no lanes.
  claim every j in 0..max_links {
    every i in 0..j {
      if @links[i].lanes == 0 { @links[j].lanes == 0 }
    }
  }
  claim @audiences.size == lanes_per_page or (@audiences.size == 0 and @with_audience == 0)
  claim every lane: Lane {
    if lane < @audiences.size and not has_lane(@with_audience, lane) { @audiences[lane].size == 0 }
  }

// Whether a formula subscribes to the cell that's in the lane `input`.
pub spec fn Subscribers.feeds(self, input: Lane, formula: Cell) -> Bool {
  opaque

  (input == lane_of(formula) and covers(@links, formula)) or @lists(input, formula)
}

pub spec fn Subscribers.lists(self, input: Lane, formula: Cell) -> Bool {
  input < @audiences.size and covers(@audiences[input], formula)
}

pub spec fn Subscribers.any_feeds(self, inputs: Lanes, formula: Cell) -> Bool {
  any input: Lane { has_lane(inputs, input) and @feeds(input, formula) }
}

pub fn Subscribers.new() -> Subscribers {
  claim every input: Lane {
    every formula: Cell { not result.feeds(input, formula) }
  }

  Subscribers {}
}

pub fn Subscribers.add(edit self, input: Lane, page: PageNumber, lane: Lane) {
  claim every from: Lane {
    every formula: Cell {
      @feeds(from, formula)
        == ((old self).feeds(from, formula)
          or (from == input and page_of(formula) == page and lane_of(formula) == lane))
    }
  }

  // A signal such as a clock shares a lane with some of its subscribers only by chance.
  if input == lane and not has_lane(@with_audience, input) {
    for edit link in @links {
      if link.page == page or link.lanes == 0 {
        link = Group { page, lanes: link.lanes | only(lane) }
        return
      }
    }
  }

  edit audience = @audience(input)
  if edit audience.last() is some(last) and last.page == page {
    last.lanes |= only(lane)
  } else {
    // Most cells only ever have one group.
    if audience.is_empty() { audience.reserve_exact(1) }
    audience.push(Group { page, lanes: only(lane) })
  }
}

// Marks every formula that depends on the given lanes.
pub inline fn Subscribers.mark_fed(self, lanes: Lanes, edit marks: [Lanes]) {
  claim every cell: Cell {
    is_marked(marks, cell) == (is_marked(old marks, cell) or @any_feeds(lanes, cell))
  }

  for position, link in @links {
    invariant every cell: Cell {
      is_marked(marks, cell)
        == (is_marked(old marks, cell)
          or (has_lane(lanes, lane_of(cell)) and covers(@links[..position], cell)))
    }

    if link.lanes & lanes != 0 {
      mark(edit marks, Group { page: link.page, lanes: link.lanes & lanes })
    }
  }

  spec linked = marks
  for lane in lanes_in(lanes & @with_audience) {
    invariant every each: Lane {
      if _rest.has(each) { has_lane(lanes, each) }
    }

    invariant every cell: Cell {
      is_marked(marks, cell)
        == (is_marked(linked, cell) or any done: Lane {
          has_lane(lanes, done) and not _rest.has(done) and @lists(done, cell)
        })
    }

    mark_groups(@audiences[lane], edit marks)
  }
}

inline fn mark_groups(groups: [Group], edit marks: [Lanes]) {
  claim every cell: Cell {
    is_marked(marks, cell) == (is_marked(old marks, cell) or covers(groups, cell))
  }

  for group in groups { mark(edit marks, group) }
}

// The formulas that depend on one lane.
pub fn Subscribers.of(self, lane: Lane) -> List<Cell> {
  claim every formula: Cell { result.has(formula) == @feeds(lane, formula) }

  var formulas = List<Cell>()
  for position, link in @links {
    invariant every cell: Cell {
      formulas.has(cell) == (lane_of(cell) == lane and covers(@links[..position], cell))
    }

    push_cells(edit formulas, Group { page: link.page, lanes: link.lanes & only(lane) })
  }

  if @audiences.get(lane) is some(audience) {
    spec linked = formulas
    for position, group in audience {
      invariant every cell: Cell {
        formulas.has(cell) == (linked.has(cell) or covers(audience[..position], cell))
      }

      push_cells(edit formulas, group)
    }
  }

  formulas
}

pub fn Subscribers.has_listed(self, lanes: Lanes) -> Bool { lanes & @with_audience != 0 }

pub inline fn Subscribers.prefetch_audience(self, lane: Lane) { @audiences.prefetch(lane) }

pub inline fn Subscribers.prefetch_groups(self, lanes: Lanes) {
  for lane in lanes_in(lanes & @with_audience) { @audiences[lane].prefetch(0) }
}

// Forgets the inputs and the subscribers that aren't live. `live` has the lanes of every page.
pub fn Subscribers.retain(edit self, inputs: Lanes, live: [Lanes]) {
  claim every input: Lane {
    every formula: Cell {
      @feeds(input, formula)
        == ((old self).feeds(input, formula)
          and has_lane(inputs, input)
          and is_marked(live, formula))
    }
  }

  retain_links(edit @links, inputs, live)
  for lane in lanes_in(@with_audience) {
    invariant every input: Lane {
      if _rest.has(input) { has_lane(old @with_audience, input) }
    }

    invariant every input: Lane {
      if input < @audiences.size {
        if has_lane(old @with_audience, input) and not _rest.has(input) {
          is_retained((old @audiences)[input], @audiences[input], has_lane(inputs, input), live)
            and (has_lane(@with_audience, input) or @audiences[input].size == 0)
        } else {
          identical(@audiences[input], (old @audiences)[input])
            and has_lane(@with_audience, input) == has_lane(old @with_audience, input)
        }
      }
    }

    edit audience = @audiences[lane]
    if has_lane(inputs, lane) { retain_groups(edit audience, live) } else { audience = [] }

    if audience.is_empty() { @with_audience &= ~only(lane) }
  }

  if @with_audience == 0 { @audiences = [] }
  prove every input: Lane {
    every formula: Cell {
      @lists(input, formula)
        == ((old self).lists(input, formula)
          and has_lane(inputs, input)
          and is_marked(live, formula))
    }
  }
}

spec fn is_retained(before: [Group], after: [Group], is_input_live: Bool, live: [Lanes]) -> Bool {
  every cell: Cell {
    covers(after, cell) == (is_input_live and covers(before, cell) and is_marked(live, cell))
  }
}

inline fn retain_links(edit links: [Group; max_links], inputs: Lanes, live: [Lanes]) {
  claim every j in 0..max_links {
    every i in 0..j {
      if links[i].lanes == 0 { links[j].lanes == 0 }
    }
  }

  claim every cell: Cell {
    covers(links, cell)
      == (covers(old links, cell) and has_lane(inputs, lane_of(cell)) and is_marked(live, cell))
  }

  for edit link in links { link.lanes &= inputs }
  prove every cell: Cell {
    covers(links, cell) == (covers(old links, cell) and has_lane(inputs, lane_of(cell)))
  }

  kept = keep_live(edit links, live)
  for edit link in links[kept..] { link.lanes = 0 }
}

// No other cell could use the list's spare room, so a signal that lasts would keep enough for its
// busiest moment forever.
inline fn retain_groups(edit groups: List<Group>, live: [Lanes]) {
  kept = keep_live(edit groups, live)
  if kept == groups.size { return }
  groups.truncate(kept)
  groups.shrink_to_fit()
}

// Moves the groups that have any live lanes to the front, and returns how many there are.
fn keep_live(edit groups: [Group], live: [Lanes]) -> Int {
  claim 0 <= result <= groups.size
  claim every i in 0..result { groups[i].lanes != 0 }
  claim every cell: Cell {
    covers(groups[..result], cell) == (covers(old groups, cell) and is_marked(live, cell))
  }

  var kept = 0
  for position in 0..groups.size {
    invariant every i in position..groups.size { groups[i] == (old groups)[i] }

    Group { page, lanes: before } = groups[position]
    lanes = before & live[page]
    groups[kept] = Group { page, lanes }
    kept += Int(lanes != 0)
  }

  kept
}

// The caller has to leave something in the audience.
fn Subscribers.audience(edit self, lane: Lane) -> edit Audience {
  if @audiences.is_empty() {
    @audiences = List.filled_by(lanes_per_page, _ => List<Group>())
  }

  @with_audience |= only(lane)
  @audiences[lane]
}
