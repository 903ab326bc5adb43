// The holds on a page's cells, apart from the original one that each signal is made with. A cell
// can have any number of them, and no serial is given out twice.
import ./cells { Lane, Lanes, has_lane, only }
import ./crowd { Crowd }
import ./page_handles { Serial, first_extra_serial }

// `lanes` are those that have a crowd. Most pages have none, so the map is kept out of line.
pub type ExtraHolds {
  pub readonly lanes: Lanes = 0,
  crowds: Box<Map<Lane, Crowd<Serial>>>? = none,
  pub readonly next: Serial = first_extra_serial,
}
  claim @next >= first_extra_serial
  claim every lane: Lane {
    every serial: Serial {
      if @has(lane, serial) {
        has_lane(@lanes, lane) and first_extra_serial <= serial < @next
      }
    }
  }

  // So a collection keeps no cell for a hold that has gone.
  claim every lane: Lane {
    if has_lane(@lanes, lane) {
      any serial: Serial { @has(lane, serial) }
    }
  }

pub fn ExtraHolds.new() -> ExtraHolds { ExtraHolds {} }

pub fn ExtraHolds.has(self, lane: Lane, serial: Serial) -> Bool {
  @crowds is some(crowds) and crowds.value.get(lane) is some(crowd) and crowd.members.has(serial)
}

pub fn ExtraHolds.add(edit self, lane: Lane) -> Serial {
  claim result == old @next and @next == result + 1 and @lanes == old @lanes | only(lane)
  claim every each: Lane {
    every other: Serial {
      @has(each, other) == ((old self).has(each, other) or (each == lane and other == result))
    }
  }

  serial = @next
  @next += 1
  if @crowds is none { @crowds = Box.of(Map<Lane, Crowd<Serial>>()) }
  edit crowds = @crowds else panic("it was just made")
  crowds.value.get_or_insert(lane, Crowd()).add(serial)
  @lanes |= only(lane)
  serial
}

// Returns false if the hold had already been removed.
pub fn ExtraHolds.remove(edit self, lane: Lane, serial: Serial) -> Bool {
  claim result == (old self).has(lane, serial) and @next == old @next
  claim if result { @lanes & ~(old @lanes) == 0 } else { identical(self, old self) }
  claim every each: Lane {
    every other: Serial {
      @has(each, other) == ((old self).has(each, other) and not (each == lane and other == serial))
    }
  }

  if not @has(lane, serial) { return false }
  edit crowds = @crowds else panic("the hold was just found")
  edit crowd = crowds.value[lane]
  crowd.remove(serial)
  if crowd.members.is_empty() {
    crowds.value.swap_remove(lane)
    @lanes &= ~only(lane)
    if @lanes == 0 { @crowds = none }
  }

  true
}

// Whether a hold isn't there, and can never be given out again.
pub spec fn ExtraHolds.has_expired(self, lane: Lane, serial: Serial) -> Bool {
  not @has(lane, serial) and serial < @next
}
