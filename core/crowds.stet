// A set for each lane of a page, which takes no room while it's empty.
import ./cells { Lane, Lanes, has_lane, only }

// `lanes` are those that have any members.
pub type Crowds<T: Key + Plain> {
  pub readonly lanes: Lanes = 0,
  by_lane: Map<Lane, Crowd<T>> = Map(),
}
  claim every lane: Lane { has_lane(@lanes, lane) == @by_lane.has(lane) }
  claim every lane: Lane {
    if has_lane(@lanes, lane) { @count(lane) > 0 }
  }

pub fn Crowds.new() -> Crowds<T> { Crowds {} }

pub spec fn Crowds.count(self, lane: Lane) -> Int {
  if @by_lane.get(lane) is some(crowd) { crowd.members.size } else { 0 }
}

pub inline fn Crowds.has(self, lane: Lane, member: T) -> Bool {
  @by_lane.get(lane) is some(crowd) and crowd.members.has(member)
}

// The lane has to have some.
pub inline fn Crowds.members(self, lane: Lane) -> read Set<T> { @by_lane[lane].members }

pub inline fn Crowds.add(edit self, lane: Lane, member: T) {
  @by_lane.get_or_insert(lane, Crowd()).add(member)
  @lanes |= only(lane)
}

// This does nothing if the member isn't there.
pub inline fn Crowds.remove(edit self, lane: Lane, member: T) {
  edit crowd = @by_lane.get(lane) else return
  crowd.remove(member)
  if crowd.members.is_empty() {
    @by_lane.swap_remove(lane)
    @lanes &= ~only(lane)
  }
}

// A set that gives back its spare room as its members leave. `peak` is the most members that it has
// held since it last did so.
type Crowd<T: Key + Plain> { members: Set<T> = Set(), peak: Size = 0 }

fn Crowd.new() -> Crowd<T> { Crowd {} }

inline fn Crowd.add(edit self, member: T) {
  @members.add(member)
  @peak = max(@peak, @members.size)
}

inline fn Crowd.remove(edit self, member: T) {
  @members.swap_remove(member)

  // Waiting until most have left keeps the cost of each removal constant on average.
  if 0 < @members.size <= @peak / 4 {
    @members.shrink_to_fit()
    @peak = @members.size
  }
}
