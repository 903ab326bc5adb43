// The program's holds on signals, and all that it can give up.
//
// A collection starts from the held signals, the displays and the *origins*, which are the sources
// that haven't ended and the switches that aren't locked. So there can only be new garbage once a
// signal is left without a hold, a display is closed or an origin is stopped.
part of heap

// Whether the handle was given out, and hasn't been released.
pub fn SignalHeap.has_handle(self, handle: Handle) -> Bool {
  @has_original_handle(handle) or @has_extra_handle(handle)
}

pub fn SignalHeap.has_original_handle(self, handle: Handle) -> Bool {
  page = @pages.get(page_of(handle.cell)) else return false
  page.holds.has(lane_of(handle.cell), handle.serial)
}

fn SignalHeap.has_extra_handle(self, handle: Handle) -> Bool {
  page = @pages.get(page_of(handle.cell)) else return false
  page.extra_holds.has(lane_of(handle.cell), handle.serial)
}

// Whether the program has any hold on the cell.
pub fn SignalHeap.is_held(self, cell: Cell) -> Bool {
  has_lane(@pages[page_of(cell)].held(), lane_of(cell))
}

internal fn SignalHeap.add_extra_hold(edit self, cell: Cell) -> Handle {
  proved require @is_sound(), is_in_use(@pages, cell)
  claim result.cell == cell and not result.is_original()
  claim @has_added(old self, result, (old self).value_in(cell)) and @differs_only_in_holds(old self)

  Handle { cell, serial: @pages[page_of(cell)].extra_holds.add(lane_of(cell), @lowest_new_serial) }
}

// Releasing a source's original handle also ends it, and a switch's locks it. Returns false if the
// handle had already been released.
internal fn SignalHeap.release(edit self, handle: Handle) -> Bool {
  proved require @is_sound()
  claim @has_released(old self, handle, result)
  claim if result and handle.is_original() { @has_ended_or_locked(old self, handle.cell) }
  claim if result and not handle.is_original() { @differs_only_in_holds(old self) }

  if handle.is_original() { @release_original(handle) } else { @release_extra(handle) }
}

inline fn SignalHeap.release_original(edit self, handle: Handle) -> Bool {
  proved require @is_sound(), handle.is_original()
  claim @has_released(old self, handle, result)
  claim if result { @has_ended_or_locked(old self, handle.cell) }

  edit page = @pages.get(page_of(handle.cell)) else return false
  if not page.holds.remove(lane_of(handle.cell), handle.serial) { return false }
  @stop(handle.cell)
  @note_less_use(handle.cell)
  prove every other: Cell {
    other == handle.cell or behaves_alike(@pages, old @pages, other)
  }

  prove every cell: Cell { inputs_of(@pages, cell) == inputs_of(old @pages, cell) }
  prove every formula: Cell {
    every input: Cell {
      reads(@pages, formula, input) == reads(old @pages, formula, input)
    }
  }

  prove every formula: Cell {
    every input: Cell {
      feeds(@pages, input, formula) == feeds(old @pages, input, formula)
        and has_subscriber(@pages, input, formula) == has_subscriber(old @pages, input, formula)
    }
  }

  prove wiring.flags_agree(@pages)
  prove wiring.active_inputs_come_first(@pages)
  prove wiring.switches_can_move(@pages)
  prove is_wired(@pages)
  prove @is_sound()
  true
}

inline fn SignalHeap.release_extra(edit self, handle: Handle) -> Bool {
  proved require @is_sound(), not handle.is_original()
  claim @has_released(old self, handle, result)
  claim if result { @differs_only_in_holds(old self) }

  edit page = @pages.get(page_of(handle.cell)) else return false
  if not page.extra_holds.remove(lane_of(handle.cell), handle.serial) { return false }
  @lowest_new_serial = max(@lowest_new_serial, handle.serial + 1)
  @note_less_use(handle.cell)
  true
}

// This does nothing to any other signal.
internal fn SignalHeap.end_source(edit self, cell: Cell) {
  proved require @is_sound()
  claim @has_ended(old self, cell) and @keeps_handles(old self)

  if @can_be_set(cell) { @stop(cell) }
}

// This does nothing to any other signal.
internal fn SignalHeap.lock_switch(edit self, cell: Cell) {
  proved require @is_sound()
  claim @has_locked(old self, cell) and @keeps_handles(old self)

  if @can_be_pointed(cell) { @stop(cell) }
}

// Returns false if the display had already been closed.
internal fn SignalHeap.close(edit self, display: DisplayNumber) -> Bool {
  proved require @is_sound()
  claim result == ((old self).cell_shown_by(display) is not none)
  claim if result { @has_closed(display) } else { identical(self, old self) }
  claim @lacks_only(old self, display)

  cell = @displays.remove(display) else return false
  @pages[page_of(cell)].shown &= ~only(lane_of(cell))
  @may_have_garbage = true
  true
}

// Ends or locks the signal in a cell, if it's an origin.
inline fn SignalHeap.stop(edit self, cell: Cell) {
  edit page = @pages[page_of(cell)]
  edit origins = if page.formulas is :absent { page.active } else { page.unlocked }
  if not has_lane(origins, lane_of(cell)) { return }
  origins &= ~only(lane_of(cell))
  @may_have_garbage = true
}

// Notes that a signal has lost a hold, or a switch that followed it. Only a trace could tell
// whether anything else still needs it, so it may be garbage unless it's held.
inline fn SignalHeap.note_less_use(edit self, cell: Cell) {
  @may_have_garbage = @may_have_garbage or not @is_held(cell)
}

// Whether just this handle has expired, if it was found, and otherwise nothing has changed.
spec fn SignalHeap.has_released(self, before: SignalHeap, handle: Handle, was_found: Bool) -> Bool {
  was_found == before.has_handle(handle)
    and (if was_found { @has_expired(handle) } else { identical(self, before) })
    and every other: Handle { other == handle or @keeps_handle(before, other) }
}
