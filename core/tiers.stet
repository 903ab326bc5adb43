// The order of a page's *switched* cells, which are the switches and whatever depends on one.
//
// Pointing a switch can put any of them after any other, even in the same page, so a page's rank
// can't order them. Each has a tier instead, above those of all its inputs. The rest are in tier 0.
// Only cells in one tier are recalculated together, so a tier is kept low where that's cheap.
import ./cells { Lane, Lanes, has_lane, lanes_in, lanes_per_page, only }

pub type Tier = Size

pub type Tiers { pub readonly switched: Lanes = 0, numbers: Box<[Tier; lanes_per_page]>? = none }
  claim every lane: Lane { has_lane(@switched, lane) == (@get(lane) > 0) }

pub fn Tiers.new() -> Tiers {
  claim result.switched == 0

  Tiers {}
}

pub inline fn Tiers.get(self, lane: Lane) -> Tier {
  if has_lane(@switched, lane) and @numbers is some(numbers) { numbers.value[lane] } else { 0 }
}

pub fn Tiers.set(edit self, lane: Lane, tier: Tier) {
  require tier > 0

  claim every each: Lane {
    @get(each) == if each == lane { tier } else { (old self).get(each) }
  }

  if @numbers is none { @numbers = Box.of([Tier(0); lanes_per_page]) }
  edit numbers = @numbers else panic("it was just made")
  numbers.value[lane] = tier
  @switched |= only(lane)
}

// Puts every other lane back in tier 0.
pub inline fn Tiers.retain(edit self, lanes: Lanes) {
  claim every lane: Lane {
    @get(lane) == if has_lane(lanes, lane) { (old self).get(lane) } else { 0 }
  }

  @switched &= lanes
}

// Those of the lanes that are in this tier.
pub fn Tiers.among(self, lanes: Lanes, tier: Tier) -> Lanes {
  claim every lane: Lane {
    has_lane(result, lane) == (has_lane(lanes, lane) and @get(lane) == tier)
  }

  var found: Lanes = 0
  for lane in lanes_in(lanes) {
    invariant every each: Lane {
      if _rest.has(each) { has_lane(lanes, each) }
    }

    invariant every each: Lane {
      has_lane(found, each)
        == (has_lane(lanes, each) and not _rest.has(each) and @get(each) == tier)
    }

    if @get(lane) == tier { found |= only(lane) }
  }

  found
}
