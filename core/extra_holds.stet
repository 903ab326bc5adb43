// The holds on a page's cells, apart from the original one that each signal is made with. A cell
// can have any number of them, each with its own serial.
import ./cells { Lane, Lanes, has_lane, only }
import ./crowds { Crowds }
import ./page_handles { Serial, first_extra_serial }

// `next` is above all of the serials.
data Ledger { serials: Crowds<Serial> = Crowds(), next: Serial = first_extra_serial }

// Most pages have none, and larger pages make updates slower, so they're kept out of line.
pub type ExtraHolds { ledger: Box<Ledger>? = none }
  claim @next() >= first_extra_serial
  claim every lane: Lane {
    every serial: Serial {
      if @has(lane, serial) {
        has_lane(@lanes(), lane) and first_extra_serial <= serial < @next()
      }
    }
  }

  // So a collection keeps no cell for a hold that has gone.
  claim every lane: Lane {
    if has_lane(@lanes(), lane) { @count(lane) > 0 }
  }

pub fn ExtraHolds.new() -> ExtraHolds { ExtraHolds {} }

// The lanes that have a hold.
pub fn ExtraHolds.lanes(self) -> Lanes {
  if @ledger is some(ledger) { ledger.value.serials.lanes } else { 0 }
}

spec fn ExtraHolds.next(self) -> Serial {
  if @ledger is some(ledger) { ledger.value.next } else { first_extra_serial }
}

spec fn ExtraHolds.count(self, lane: Lane) -> Int {
  if @ledger is some(ledger) { ledger.value.serials.count(lane) } else { 0 }
}

pub fn ExtraHolds.has(self, lane: Lane, serial: Serial) -> Bool {
  @ledger is some(ledger) and ledger.value.serials.has(lane, serial)
}

// A page forgets the holds that have been removed, so `lowest` has to be above their serials.
pub fn ExtraHolds.add(edit self, lane: Lane, lowest: Serial) -> Serial {
  claim result >= max(lowest, first_extra_serial) and not (old self).has(lane, result)
  claim @lanes() == (old self).lanes() | only(lane)
  claim every each: Lane {
    every other: Serial {
      @has(each, other) == ((old self).has(each, other) or (each == lane and other == result))
    }
  }

  if @ledger is none { @ledger = Box.of(Ledger {}) }
  edit box = @ledger else panic("it was just made")
  edit ledger = box.value
  serial = max(ledger.next, lowest)
  ledger.next = serial + 1
  ledger.serials.add(lane, serial)
  serial
}

// Returns false if the hold had already been removed.
pub fn ExtraHolds.remove(edit self, lane: Lane, serial: Serial) -> Bool {
  claim result == (old self).has(lane, serial)
  claim if result { @lanes() & ~(old self).lanes() == 0 } else { identical(self, old self) }
  claim every each: Lane {
    every other: Serial {
      @has(each, other) == ((old self).has(each, other) and not (each == lane and other == serial))
    }
  }

  if not @has(lane, serial) { return false }
  edit ledger = @ledger else panic("the hold was just found")
  ledger.value.serials.remove(lane, serial)
  if ledger.value.serials.lanes == 0 { @ledger = none }
  true
}
