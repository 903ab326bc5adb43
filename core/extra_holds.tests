type Small = Int where 0 <= it < 4
type Step = add(Small) | remove(u8)

test "just the holds that haven't been removed are found" (steps: List<Step>) {
  var holds = ExtraHolds(), given = List<(Lane, Serial)>(), open = List<(Lane, Serial)>()
  var lowest: Serial = 0
  for step in steps {
    match step {
      :add(lane) => {
        hold: (Lane, Serial) = (lane, holds.add(lane, lowest))
        expect not given.has(hold)
        given.push(hold)
        open.push(hold)
      }
      :remove(pick) => if not given.is_empty() {
        hold = given[Int(pick) % given.size]
        expect holds.remove(hold.0, hold.1) == open.has(hold)
        open.retain(other => other != hold)
        lowest = max(lowest, hold.1 + 1)
      }
    }

    for lane in 0..4 {
      for (_, serial) in given { expect holds.has(lane, serial) == open.has((lane, serial)) }
      expect has_lane(holds.lanes(), lane) == open.any(hold => hold.0 == lane)
    }

    expect (holds.ledger is none) == open.is_empty()
  }
}
