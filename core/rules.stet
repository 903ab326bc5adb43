// A formula's function, and lists that have something for each of a page's formulas.
import ./cells { Lane, Lanes, has_lane, lanes_in }

// How a formula works out its value. A fold is also given the value that it had before, and
// `repeat` has the value of its one input.
pub type Rule = stateless(fn([Int]) -> Int) | fold(fn(Int, [Int]) -> Int) | repeat

pub inline fn Rule.apply(self, before: Int, inputs: [Int]) -> Int {
  match self {
    :stateless(calculate) => calculate(inputs)
    :fold(step) => step(before, inputs)
    :repeat => inputs[0]
  }
}

// Whether there's a rule, and it returns this value. A proof's list has no limits, so it can't be
// passed to a function directly.
pub spec fn gives(rule: Rule?, before: Int, inputs: [Int], value: Int) -> Bool {
  opaque

  rule is some(own) and Int.min_value() <= before <= Int.max_value() and any list: List<Int> {
    list == inputs and own.apply(before, list) returns _ and own.apply(before, list) == value
  }
}

// A page may share one copy of rules that are equal. One that stores a NaN isn't equal to itself.
pub spec fn is_same_rule(stored: Rule?, given: Rule) -> Bool {
  stored is some(own) and (identical(own, given) or own == given)
}

// With this, a proof needn't look inside `gives` to see that two of its calls are alike.
proof fn equal_calls_give_alike(
  rule: Rule?,
  before: Int,
  inputs: [Int],
  value: Int,
  other_rule: Rule?,
  other_before: Int,
  other_inputs: [Int],
  other_value: Int,
) {
  about gives(rule, before, inputs, value),
    gives(other_rule, other_before, other_inputs, other_value)
  claim if gives(rule, before, inputs, value)
      and identical(rule, other_rule)
      and before == other_before
      and inputs == other_inputs {
    gives(other_rule, other_before, other_inputs, other_value) == (value == other_value)
  }
}

pub spec fn item_in<T: Exact>(items: [T?], lane: Lane) -> T? {
  if lane < items.size { items[lane] } else { none }
}

pub inline fn in_lane<T>(items: [T?], lane: Lane) -> read T {
  items[lane] else panic("an active lane has a formula")
}

pub fn put_in_lane<T>(edit items: List<T?>, lane: Lane, take item: T) {
  claim item_in(items, lane) is some(stored) and identical(stored, item)
  claim every other: Lane {
    other == lane or identical(item_in(items, other), item_in(old items, other))
  }

  while items.size <= lane { items.push(none) }
  items[lane] = item
}

// `others` are the lanes that keep their items.
pub fn clear_lanes<T>(edit items: List<T?>, lanes: Lanes, others: Lanes) {
  claim every other: Lane {
    if has_lane(others, other) and not has_lane(lanes, other) {
      identical(item_in(items, other), item_in(old items, other))
    }
  }

  if others == 0 {
    items = []
  } else {
    for lane in lanes_in(lanes) {
      invariant every other: Lane {
        if not has_lane(lanes, other) {
          not _rest.has(other) and identical(item_in(items, other), item_in(old items, other))
        }
      }

      items[lane] = none
    }
  }
}
