// The table that stands between a program's handles and the things that they refer to. The
// collector moves objects, so a program never sees an address, and the entries here are the
// collector's roots.

// No two handles from one table have the same serial number, even if they share a slot.
pub type Handle { pub readonly slot: u32, serial: Int }

Handle is Equal

data Entry { serial: Int, address: u32 }

pub type Handles { slots: List<Entry?> = [], vacant: List<u32> = [], next_serial: Int = 0 }
  claim every slot in @slots {
    if slot is some(entry) { entry.serial < @next_serial }
  }

  claim every slot in @vacant { slot < @slots.size and @slots[slot] is none }

  claim every i in 0..@vacant.size {
    every j in 0..i { @vacant[i] != @vacant[j] }
  }

pub fn Handles.new() -> Handles {
  claim every handle: Handle { result.get(handle) is none }

  Handles {}
}

// Returns the address that a handle refers to, or none if the handle has been removed.
pub fn Handles.get(self, handle: Handle) -> u32? {
  entry = try (try @slots.get(handle.slot))
  if entry.serial == handle.serial { entry.address } else { none }
}

// Returns the handle that's using a slot.
pub fn Handles.in_slot(self, slot: u32) -> Handle? {
  claim if result is some(handle) { handle.slot == slot and @get(handle) is not none }

  entry = try (try @slots.get(slot))
  Handle { slot, serial: entry.serial }
}

pub fn Handles.add(edit self, address: u32) -> Handle {
  claim @get(result) == address
  claim (old self).get(result) is none and not (old self).has_expired(result)
  claim every other: Handle { other == result or @get(other) == (old self).get(other) }
  claim every other: Handle {
    if (old self).has_expired(other) { @has_expired(other) }
  }

  slot = @vacant.pop() else u32(@slots.size)
  if slot == @slots.size { @slots.push(none) }
  serial = @next_serial
  @slots[slot] = Entry { serial, address }
  @next_serial += 1
  Handle { slot, serial }
}

// Returns the address that the handle referred to, or none if it had already been removed.
pub fn Handles.remove(edit self, handle: Handle) -> u32? {
  claim result == (old self).get(handle)
  claim if result is not none { @has_expired(handle) }
  claim every other: Handle { other == handle or @get(other) == (old self).get(other) }
  claim every other: Handle {
    if (old self).has_expired(other) { @has_expired(other) }
  }

  address = try @get(handle)
  @slots[handle.slot] = none
  @vacant.push(handle.slot)
  address
}

// The most handles that have been in use at once.
pub fn Handles.slot_count(self) -> Size { @slots.size }

// The address of every handle that's in use.
pub fn Handles.addresses(self) -> List<u32> { @slots.filter_map(slot => slot?.address) }

// Points each handle at the place that its object has moved to.
pub fn Handles.relocate(edit self, new_address: fn(u32) -> u32) {
  claim every handle: Handle { (@get(handle) is none) == ((old self).get(handle) is none) }
  claim every handle: Handle {
    if (old self).has_expired(handle) { @has_expired(handle) }
  }

  for edit slot in @slots {
    if edit slot is some(entry) { entry.address = new_address(entry.address) }
  }
}

// Whether a handle finds nothing, and is too old to be given out again.
pub spec fn Handles.has_expired(self, handle: Handle) -> Bool {
  @get(handle) is none and handle.serial < @next_serial
}
