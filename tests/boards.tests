// Compares a graph with the model on boards that are built alike, and so share pages, while they're
// pointed at boats and at each other.
import livesignals { Collection, Graph }
import random
import ./model { Recipe }
import ./trial { Form, Trial }

data Board { switch: Int, output: Int }

test "boards agree with the model, whatever order they follow each other in" (
  seed: u32,
  collection: Collection,
  recipe: Recipe,
  form: Form,
) {
  set_time_limit(120s)
  var trial = Trial { graph: Graph(collection) }, rng = random.new(seed)
  clock = trial.add_source(0)
  var boards = List.filled_by(70, _ => {
    switch = trial.add_switch(clock)
    output = trial.add_formula(recipe, form, [switch, clock])
    for node in [switch, output, output] { _ = trial.show(node) }
    Board { switch, output }
  })

  // These are wide, so a pointing has their inputs raise their tiers.
  total = trial.add_formula(:history, :bare, boards.map(board => board.output))
  _ = trial.show(trial.add_formula(:history, :bare, boards.map(board => board.switch) + [total]))

  for minute in 1..=8 {
    rng.shuffle(edit boards)
    chain_length = [1, 1, 2, 7, boards.size][rng.below(5)]
    var pointings = List<(Int, Int)>(), boats = List<Int>()
    for chain in boards.chunks(chain_length) {
      var target = trial.add_formula(:history, :bare, [clock])
      boats.push(target)
      for board in chain {
        pointings.push((board.switch, replace(edit target, board.output)))
      }
    }

    // Closing the first chain makes a loop.
    ring = pointings + [(boards[0].switch, boards[chain_length - 1].output)]
    expect trial.model.would_loop(ring)
    trial.set_and_point([(clock, 99)], ring)

    rng.shuffle(edit pointings)
    trial.set_and_point([(clock, -rng.below(2))], pointings)
    for boat in boats { trial.release(boat) }
    if rng.below(2) == 0 { trial.collect() }
    for time in [minute, 0] { trial.set(clock, time) }
    trial.expect_agreement()
  }
}
