import ./cells { lane_of }

type Small = Int where 0 <= it < 4
type Step = add(Small, Small) | remove(Small, Small) | retain(Lanes, Lanes)

test "followers are the pairs that were added, and not since removed" (steps: List<Step>) {
  var followers = Followers(), pairs = List<(Lane, Cell)>()
  for step in steps {
    match step {
      :add(lane, switch) => {
        followers.add(lane, u32(switch))
        pairs.push_unique((lane, u32(switch)))
      }
      :remove(lane, switch) => {
        followers.remove(lane, u32(switch))
        pairs.retain(pair => pair != (lane, u32(switch)))
      }
      :retain(inputs, live) => {
        followers.retain(inputs, [live])
        pairs.retain(((lane, switch)) => has_lane(inputs, lane) and has_lane(live, lane_of(switch)))
      }
    }

    for lane in 0..4 {
      expected = pairs.filter(pair => pair.0 == lane).map(pair => pair.1)
      expect followers.of(only(lane)).sorted() == expected.sorted()
      expect followers.has_any(only(lane)) == not expected.is_empty()
    }

    expect (followers.crowds is none) == pairs.is_empty()
  }
}
