// Compares a graph with the model on formulas that are wired at random, as their number rises and
// falls. Unlike a fleet's, their depths, lanes and displays follow no pattern.
import livesignals { Collection, Graph }
import random { Rng }
import ./model { Recipe }
import ./trial { Form, Trial }

data Tangle { trial: Trial, rng: Rng, held: List<Int> = [], screens: List<Int> = [] }

// Choosing among the newest makes long chains.
fn Tangle.any_held(edit self) -> Int {
  choices = if @rng.below(2) == 0 { min(3, @held.size) } else { @held.size }
  @held[@held.size - 1 - @rng.below(choices)]
}

fn Tangle.grow(edit self) {
  if @held.is_empty() or @rng.below(12) == 0 { return @held.push(@trial.add_source(0)) }
  inputs = List.filled_by(1 + @rng.below(5), _ => @any_held())
  recipe = Recipe.all[@rng.below(Recipe.all.size)]
  @held.push(@trial.add_formula(recipe, Form.all[@rng.below(2)], inputs))
  if @rng.below(2) == 0 { @screens.push(@trial.show(@any_held())) }
}

fn Tangle.shrink_to(edit self, size: Int) {
  while @held.size > size { @trial.release(@held.remove(@rng.below(@held.size))) }
  while @screens.size > size {
    @trial.close(@screens.swap_remove(@rng.below(@screens.size)))
  }
}

fn Tangle.update(edit self) {
  sources = @held.filter(node => @trial.model.nodes[node].can_be_set)
  @trial.set_together(sources.map(source => (source, @rng.below(3))))
  if @rng.choice(sources) is some(source) {
    @trial.set(source, @rng.below(99))
    if @rng.below(3) == 0 { @trial.end(source) }
  }
}

test "a tangle agrees with the model as it grows and shrinks" (seed: u32, collection: Collection) {
  set_time_limit(120s)
  var tangle = Tangle { trial: Trial { graph: Graph(collection) }, rng: random.new(seed) }
  for _ in 0..4 {
    for _ in 0..tangle.rng.below(800) { tangle.grow() }
    tangle.update()
    tangle.shrink_to(tangle.rng.below(60))
    if tangle.rng.below(4) > 0 { tangle.trial.collect() }
    tangle.update()
    tangle.trial.expect_agreement()
  }
}
