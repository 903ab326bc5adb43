// The switches that follow each cell of a page. Unlike a page's other subscribers, one of these can
// leave at any time, and mustn't have to search a clock's whole audience to do it.
import ./cells { Cell, Lane, Lanes, has_lane, has_mark, is_marked, lanes_in, only }
import ./crowds { Crowds }

// Most pages have none, so they're kept out of line.
pub type Followers { crowds: Box<Crowds<Cell>>? = none }

pub spec fn Followers.has(self, lane: Lane, switch: Cell) -> Bool {
  opaque

  @crowds is some(crowds) and crowds.value.has(lane, switch)
}

pub spec fn Followers.has_among(self, lanes: Lanes, switch: Cell) -> Bool {
  any lane: Lane { has_lane(lanes, lane) and @has(lane, switch) }
}

pub fn Followers.new() -> Followers {
  claim every lane: Lane {
    every switch: Cell { not result.has(lane, switch) }
  }

  Followers {}
}

pub inline fn Followers.has_any(self, lanes: Lanes) -> Bool {
  claim result or every switch: Cell { not @has_among(lanes, switch) }

  @crowds is some(crowds) and lanes & crowds.value.lanes != 0
}

// The switches that follow any of the lanes.
pub fn Followers.of(self, lanes: Lanes) -> List<Cell> {
  claim every switch: Cell { result.has(switch) == @has_among(lanes, switch) }

  var switches = List<Cell>()
  crowds = @crowds else return switches
  for lane in lanes_in(lanes & crowds.value.lanes) {
    invariant every each: Lane {
      if _rest.has(each) { has_lane(lanes, each) }
    }

    invariant every switch: Cell {
      switches.has(switch) == any done: Lane {
        has_lane(lanes, done) and not _rest.has(done) and @has(done, switch)
      }
    }

    push_all(edit switches, crowds.value.members(lane))
  }

  switches
}

inline fn push_all(edit list: List<Cell>, set: Set<Cell>) {
  claim every cell: Cell { list.has(cell) == ((old list).has(cell) or set.has(cell)) }

  for cell in set { list.push(cell) }
}

pub fn Followers.add(edit self, lane: Lane, switch: Cell) {
  claim every each: Lane {
    every other: Cell {
      @has(each, other) == ((old self).has(each, other) or (each == lane and other == switch))
    }
  }

  if @crowds is none { @crowds = Box.of(Crowds<Cell>()) }
  edit crowds = @crowds else panic("it was just made")
  crowds.value.add(lane, switch)
}

// This does nothing if the switch isn't there.
pub fn Followers.remove(edit self, lane: Lane, switch: Cell) {
  claim every each: Lane {
    every other: Cell {
      @has(each, other) == ((old self).has(each, other) and not (each == lane and other == switch))
    }
  }

  edit crowds = @crowds else return
  crowds.value.remove(lane, switch)
  if crowds.value.lanes == 0 { @crowds = none }
}

// Forgets the inputs and the switches that aren't live. `live` has the lanes of every page.
pub inline fn Followers.retain(edit self, inputs: Lanes, live: [Lanes]) {
  claim every lane: Lane {
    every switch: Cell {
      @has(lane, switch)
        == ((old self).has(lane, switch) and has_lane(inputs, lane) and is_marked(live, switch))
    }
  }

  followed = if @crowds is some(crowds) { crowds.value.lanes } else { 0 }
  for lane in lanes_in(followed) {
    invariant every each: Lane {
      every switch: Cell {
        @has(each, switch)
          == ((old self).has(each, switch)
            and (_rest.has(each) or (has_lane(inputs, each) and is_marked(live, switch))))
      }
    }

    @retain_lane(lane, has_lane(inputs, lane), live)
  }
}

fn Followers.retain_lane(edit self, lane: Lane, is_input_live: Bool, live: [Lanes]) {
  claim every each: Lane {
    every switch: Cell {
      @has(each, switch)
        == ((old self).has(each, switch)
          and (each != lane or (is_input_live and is_marked(live, switch))))
    }
  }

  switches = @of(only(lane))
  for position, switch in switches {
    invariant every each: Lane {
      every other: Cell {
        @has(each, other)
          == ((old self).has(each, other)
            and (each != lane
              or not switches[..position].has(other)
              or (is_input_live and is_marked(live, other))))
      }
    }

    if not (is_input_live and has_mark(live, switch)) { @remove(lane, switch) }
  }
}
