// The holds on a page's cells, apart from the original one that each signal is made with. A cell
// can have any number of them, each with its own serial.
import ./cells { Lane, Lanes, has_lane, only }
import ./crowd { Crowd }
import ./page_handles { Serial, first_extra_serial }

// `lanes` are those that have a crowd, and `next` is above all their serials.
data Ledger {
  lanes: Lanes = 0,
  crowds: Map<Lane, Crowd<Serial>> = Map(),
  next: Serial = first_extra_serial,
}

// Most pages have none, and larger pages make updates slower, so they're kept out of line.
pub type ExtraHolds { ledger: Box<Ledger>? = none }
  claim @next() >= first_extra_serial
  claim every lane: Lane {
    every serial: Serial {
      if @has(lane, serial) {
        has_lane(@lanes(), lane) and first_extra_serial <= serial < @next()
      }
    }
  }

  // So a collection keeps no cell for a hold that has gone.
  claim every lane: Lane {
    if has_lane(@lanes(), lane) { @count(lane) > 0 }
  }

pub fn ExtraHolds.new() -> ExtraHolds { ExtraHolds {} }

// The lanes that have a hold.
pub fn ExtraHolds.lanes(self) -> Lanes {
  if @ledger is some(ledger) { ledger.value.lanes } else { 0 }
}

spec fn ExtraHolds.next(self) -> Serial {
  if @ledger is some(ledger) { ledger.value.next } else { first_extra_serial }
}

spec fn ExtraHolds.count(self, lane: Lane) -> Int {
  ledger = @ledger else return 0
  if ledger.value.crowds.get(lane) is some(crowd) { crowd.members.size } else { 0 }
}

pub fn ExtraHolds.has(self, lane: Lane, serial: Serial) -> Bool {
  ledger = @ledger else return false
  ledger.value.crowds.get(lane) is some(crowd) and crowd.members.has(serial)
}

// A page forgets the holds that have been removed, so `lowest` has to be above their serials.
pub fn ExtraHolds.add(edit self, lane: Lane, lowest: Serial) -> Serial {
  claim result >= max(lowest, first_extra_serial) and not (old self).has(lane, result)
  claim @lanes() == (old self).lanes() | only(lane)
  claim every each: Lane {
    every other: Serial {
      @has(each, other) == ((old self).has(each, other) or (each == lane and other == result))
    }
  }

  if @ledger is none { @ledger = Box.of(Ledger {}) }
  edit box = @ledger else panic("it was just made")
  edit ledger = box.value
  serial = max(ledger.next, lowest)
  ledger.next = serial + 1
  ledger.crowds.get_or_insert(lane, Crowd()).add(serial)
  ledger.lanes |= only(lane)
  serial
}

// Returns false if the hold had already been removed.
pub fn ExtraHolds.remove(edit self, lane: Lane, serial: Serial) -> Bool {
  claim result == (old self).has(lane, serial)
  claim if result { @lanes() & ~(old self).lanes() == 0 } else { identical(self, old self) }
  claim every each: Lane {
    every other: Serial {
      @has(each, other) == ((old self).has(each, other) and not (each == lane and other == serial))
    }
  }

  if not @has(lane, serial) { return false }
  edit box = @ledger else panic("the hold was just found")
  edit ledger = box.value
  edit crowd = ledger.crowds[lane]
  crowd.remove(serial)
  if crowd.members.is_empty() {
    ledger.crowds.swap_remove(lane)
    ledger.lanes &= ~only(lane)
    if ledger.lanes == 0 { @ledger = none }
  }

  true
}
