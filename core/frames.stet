// Turns the displays that an update has changed into its frames.
part of graph

// A new value for a display to show.
pub data Frame { display: Display, value: Int }

// Returns a frame for each display that the update changed, in the order that they were opened.
simd fn Graph.take_frames(edit self) -> List<Frame> {
  proved require every cell: Cell {
    if covers(@updater.changed_displays, cell) { is_shown(@heap.pages, cell) }
  }

  claim identical(self, Graph { ..old self, runs: @runs })
  claim @are_frames_of(result, @updater.changed_displays)

  spec groups = @updater.changed_displays
  count = @updater.changed_displays.sum(group => group.lanes.count_ones())
  var frames = List.filled(count, Frame { display: Display { bits: 0 }, value: 0 })
  var filled = 0, latest: DisplayNumber = 0
  for position in 0..@updater.changed_displays.size {
    invariant filled == groups[..position].sum(each => each.lanes.count_ones())
    invariant 0 <= filled <= count and @are_frames_of(frames[..filled], groups[..position])

    @write_frames(@updater.changed_displays[position], edit frames, edit filled, edit latest)
  }

  @runs.finish(edit frames, frame => frame.display.bits)
  frames
}

// Writes a group's frames after the first `filled`. `latest` is the last display that was written.
inline fn Graph.write_frames(
  edit self,
  group: Group,
  edit frames: [Frame],
  edit filled: Int,
  edit latest: DisplayNumber,
) {
  proved require 0 <= filled <= frames.size
  proved require every cell: Cell {
    if group.has(cell) { is_shown(@heap.pages, cell) }
  }

  claim identical(self, Graph { ..old self, runs: @runs })
  claim filled == old filled + group.lanes.count_ones() and filled <= frames.size
  claim @has_added_frames(frames[..filled], (old frames)[..old filled], group)

  values = @heap.values[Int(group.page) * lanes_per_page..][..lanes_per_page]
  numbers = @heap.pages[group.page].display_numbers
  for lane in lanes_in(group.lanes) {
    spec done = Group { ..group, lanes: group.lanes & ~_rest.lanes }

    invariant every each: Lane {
      if _rest.has(each) { has_lane(group.lanes, each) }
    }

    invariant filled + _rest.lanes.count_ones() == old filled + group.lanes.count_ones()
    invariant 0 <= filled <= frames.size
      and @has_added_frames(frames[..filled], (old frames)[..old filled], done)

    spec earlier = frames[..filled]
    number = numbers.get(lane)
    if number < latest {
      @runs.start_another(edit frames[..filled], frame => frame.display.bits)
    }

    spec merged = frames[..filled]
    prove has_same_items(merged, earlier)
    frame = Frame { display: Display.of(@id, number), value: values[lane] }
    proof a_shown_cell_has_one_frame(self, cell_at(group.page, lane), frame)
    frames[filled] = frame
    filled += 1
    latest = number
    prove every other: Frame {
      frames[..filled].has(other) == (earlier.has(other) or other == frame)
    }
  }
}
