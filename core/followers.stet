// The switches that follow each cell of a page. Unlike a page's other subscribers, one of these can
// leave at any time, and mustn't have to search a clock's whole audience to do it.
import ./cells { Cell, Lane, Lanes, has_lane, lane_of, lanes_in, only, page_of }

// `peak` is the most switches that the set has held since it last gave back its spare room.
data Crowd { switches: Set<Cell> = Set(), peak: Size = 0 }

// `lanes` are those that have a crowd. Most pages have none, so the map is kept out of line.
pub type Followers { lanes: Lanes = 0, crowds: Box<Map<Lane, Crowd>>? = none }

pub fn Followers.new() -> Followers { Followers {} }

pub inline fn Followers.has_any(self, lanes: Lanes) -> Bool { lanes & @lanes != 0 }

// The switches that follow any of the lanes.
pub fn Followers.of(self, lanes: Lanes) -> List<Cell> {
  var switches = List<Cell>()
  crowds = @crowds else return switches
  for lane in lanes_in(lanes & @lanes) {
    for switch in crowds.value[lane].switches { switches.push(switch) }
  }

  switches
}

pub fn Followers.add(edit self, lane: Lane, switch: Cell) {
  if @crowds is none { @crowds = Box.of(Map<Lane, Crowd>()) }
  edit crowds = @crowds else panic("it was just made")
  edit crowd = crowds.value.get_or_insert(lane, Crowd {})
  crowd.switches.add(switch)
  crowd.peak = max(crowd.peak, crowd.switches.size)
  @lanes |= only(lane)
}

// This does nothing if the switch isn't there.
pub fn Followers.remove(edit self, lane: Lane, switch: Cell) {
  edit crowds = @crowds else return
  edit crowd = crowds.value.get(lane) else return
  crowd.switches.swap_remove(switch)
  if crowd.switches.is_empty() {
    crowds.value.swap_remove(lane)
    @lanes &= ~only(lane)
    if @lanes == 0 { @crowds = none }
  } else if crowd.switches.size <= crowd.peak / 4 {
    // Waiting until most have left keeps the cost of each removal constant on average.
    crowd.switches.shrink_to_fit()
    crowd.peak = crowd.switches.size
  }
}

// Forgets the inputs and the switches that aren't live. `live` has the lanes of every page.
pub inline fn Followers.retain(edit self, inputs: Lanes, live: [Lanes]) {
  for lane in lanes_in(@lanes) {
    for switch in @of(only(lane)) {
      if not has_lane(inputs, lane) or not has_lane(live[page_of(switch)], lane_of(switch)) {
        @remove(lane, switch)
      }
    }
  }
}
