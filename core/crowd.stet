// A set that gives back its spare room as its members leave. Its owner drops it once it's empty.

// `peak` is the most members that it has held since it last did so.
pub type Crowd<T: Key + Plain> { pub readonly members: Set<T> = Set(), peak: Size = 0 }

pub fn Crowd.new() -> Crowd<T> { Crowd {} }

pub inline fn Crowd.add(edit self, member: T) {
  @members.add(member)
  @peak = max(@peak, @members.size)
}

// This does nothing if the member isn't there.
pub inline fn Crowd.remove(edit self, member: T) {
  @members.swap_remove(member)

  // Waiting until most have left keeps the cost of each removal constant on average.
  if 0 < @members.size <= @peak / 4 {
    @members.shrink_to_fit()
    @peak = @members.size
  }
}
