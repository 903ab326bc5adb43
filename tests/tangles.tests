// Compares a graph with the model on formulas that are wired at random, as their number rises and
// falls. Unlike a fleet's, their depths, lanes and displays follow no pattern.
import livesignals { Collection, Graph }
import random { Rng }
import ./model { Recipe }
import ./trial { Form, Trial }

data Tangle { trial: Trial, rng: Rng, held: List<Int> = [], screens: List<Int> = [] }

// Choosing among the newest makes long chains.
fn Tangle.any_held(edit self) -> Int {
  choices = if @rng.below(2) == 0 { min(3, @held.size) } else { @held.size }
  @held[@held.size - 1 - @rng.below(choices)]
}

fn Tangle.grow(edit self) {
  if @held.is_empty() or @rng.below(12) == 0 { return @held.push(@trial.add_source(0)) }
  inputs = List.filled_by(1 + @rng.below(5), _ => @any_held())
  recipe = Recipe.all[@rng.below(Recipe.all.size)]
  @held.push(@trial.add_formula(recipe, Form.all[@rng.below(2)], inputs))
  if @rng.below(2) == 0 { @screens.push(@trial.show(@any_held())) }
}

// A pointing may not read all the inputs of a formula that has this many.
fn Tangle.add_wide_formula(edit self) {
  few = List.filled_by(1 + @rng.below(4), _ => @any_held())
  inputs = List.filled_by(65 + @rng.below(600), _ => few[@rng.below(few.size)])
  @held.push(@trial.add_formula(:history, :bare, inputs))
}

fn Tangle.shrink_to(edit self, size: Int) {
  while @held.size > size { @trial.release(@held.remove(@rng.below(@held.size))) }
  while @screens.size > size {
    @trial.close(@screens.swap_remove(@rng.below(@screens.size)))
  }
}

fn Tangle.update(edit self) {
  sources = @held.filter(node => @trial.model.nodes[node].can_be_set)
  @trial.set_together(sources.map(source => (source, @rng.below(3))))
  if @rng.choice(sources) is some(source) {
    @trial.set(source, @rng.below(99))
    if @rng.below(3) == 0 { @trial.end(source) }
  }
}

fn Tangle.point_switches(edit self) {
  switches = @held.filter(node => @trial.model.nodes[node].can_be_pointed)
  sources = @held.filter(node => @trial.model.nodes[node].can_be_set)
  if switches.is_empty() { return }
  for count in [1, 1, 1, 1, 2, 2, 3, 3, 5, 8] {
    pointings = List.filled_by(count, _ => (switches[@rng.below(switches.size)], @any_held()))
    changes = sources.last_items(@rng.below(3)).map(source => (source, @rng.below(3)))
    @trial.set_and_point(changes, pointings)
  }

  @trial.lock(switches[@rng.below(switches.size)])
}

test "a tangle agrees with the model as it grows and shrinks" (seed: u32, collection: Collection) {
  set_time_limit(120s)
  var tangle = Tangle { trial: Trial { graph: Graph(collection) }, rng: random.new(seed) }
  for _ in 0..4 {
    for _ in 0..tangle.rng.below(800) { tangle.grow() }
    tangle.update()
    tangle.shrink_to(tangle.rng.below(60))
    if tangle.rng.below(4) > 0 { tangle.trial.collect() }
    tangle.update()
    tangle.trial.expect_agreement()
  }
}

test "a tangle of switches agrees with the model" (seed: u32, collection: Collection) {
  set_time_limit(120s)
  var tangle = Tangle { trial: Trial { graph: Graph(collection) }, rng: random.new(seed) }
  for _ in 0..3 {
    for _ in 0..tangle.rng.below(100) {
      tangle.grow()
      if tangle.rng.below(8) == 0 { tangle.add_wide_formula() }
      if tangle.rng.below(4) == 0 { tangle.held.push(tangle.trial.add_switch(tangle.any_held())) }
    }

    // This is deeper than any switch was when it was made, and depends on none.
    var deep = tangle.trial.add_source(0)
    tangle.held.push(deep)
    for _ in 0..40 { deep = tangle.trial.add_formula(:mix, :bare, [deep]) }
    tangle.held.push(deep)

    tangle.point_switches()
    tangle.update()
    tangle.shrink_to(1 + tangle.rng.below(60))
    if tangle.rng.below(4) > 0 { tangle.trial.collect() }
    tangle.point_switches()
    tangle.trial.expect_agreement()
  }
}
