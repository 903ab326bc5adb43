// Long runs of steps, drawn from a seed.
import random
import ./model { Recipe }
import ./trial { Form, Step }

// `variations` is how many of each to try for one seed, so that each kind gets a similar time.
pub table Run    | variations: Int {
  plain          | 3
  with_switches  | 4
  with_questions | 12
}

// The test that calls this is run once for each variation of each kind.
pub fn each_run(seed: u32) -> List<Step> {
  run = each(Run.all)
  run.steps(seed +% (u32(each(0..run.variations)) << 24))
}

pub fn Run.steps(self, seed: u32) -> List<Step> {
  match self {
    :plain => long_run(seed)
    :with_switches => long_run_with_switches(seed)
    :with_questions => run_of_questions(seed)
  }
}

// Generated lists are short. This makes a long run, in which signals go about as fast as they come.
fn long_run(seed: u32) -> List<Step> {
  var rng = random.new(seed), steps = List<Step>()
  for _ in 0..400 {
    pick = u8(rng.below(256))
    value = rng.below(7) - 3
    picks = List.filled_by(1 + rng.below(3), _ => u8(rng.below(256)))
    steps.push(match rng.below(32) {
      0..=2 => :source(value)
      3 => :constant(value)
      4..=9 => :formula(Recipe.all[rng.below(Recipe.all.size)], Form.all[rng.below(2)], picks)
      10..=12 => :show(pick)
      13 => :end(pick)
      14..=20 => :release(pick)
      21..=22 => :close(pick)
      23..=24 => :collect
      25..=26 => :set_together(picks.map(each => (each, rng.below(7) - 3)))
      else => :set(pick, value)
    })
  }

  steps
}

// A long run, with steps for switches in between.
fn long_run_with_switches(seed: u32) -> List<Step> {
  var rng = random.new(~seed), steps = List<Step>()
  for step in long_run(seed).first_items(200) {
    steps.push(step)
    pick = u8(rng.below(256))
    pairs = List.filled_by(rng.below(5), _ => (u8(rng.below(256)), u8(rng.below(256))))
    match rng.below(32) {
      0..=3 => steps.push(:switch(pick))
      4 => steps.push(:lock(pick))
      5..=12 => steps.push(:point(pick, u8(rng.below(256))))
      13..=18 => steps.push(:set_and_point([(pick, rng.below(7) - 3)], pairs))
      else => {}
    }
  }

  steps
}

// A run on just a few signals, in which switches are often locked, frozen and asked.
fn run_of_questions(seed: u32) -> List<Step> {
  var rng = random.new(seed)
  List.filled_by(200, _ => {
    pick = u8(rng.below(256))
    match rng.below(32) {
      0 => Step.source(rng.below(3))
      1 => :constant(rng.below(3))
      2 => :formula(Recipe.all[rng.below(Recipe.all.size)], :bare, [pick])
      3..=6 => :switch(pick)
      7..=9 => :lock(pick)
      10..=13 => :ask(pick)
      14..=17 => :release_answer(pick)
      18..=22 => :release(pick)
      23..=25 => :point(pick, u8(rng.below(256)))
      26..=27 => :set(pick, rng.below(3))
      28 => :show(pick)
      29 => :close(pick)
      else => :collect
    }
  })
}
