// A trial compares the graph with the model after every step.
import livesignals { Graph }
import ./runs { Run, each_run }
import ./trial { Step, Trial }

test "a graph agrees with the model" (steps: List<Step>) {
  var trial = Trial { graph: Graph() }
  trial.run(steps)
}

test "collecting after every step changes no value" (seed: u32) {
  var trial = Trial { graph: Graph() }
  for step in each(Run.all).steps(seed) { trial.run([step, :collect]) }
}

test "a long run agrees with the model, and leaves nothing once all is given up" (seed: u32) {
  var trial = Trial { graph: Graph() }
  trial.run(each_run(seed))
  while trial.model.nodes.any(node => node.is_held) { trial.run([:release(0)]) }
  while trial.answers.any(answer => answer.is_held) { trial.run([:release_answer(0)]) }
  while trial.model.screens.any(screen => screen.is_open) { trial.run([:close(0)]) }
  trial.run([:collect])
  expect trial.graph.heap_words() == Graph().heap_words()
}

test "displays show the same values with collections as with none" (seed: u32) {
  expect_same_frames_with_no_collection(each_run(seed) + [:collect])
}

test "displays show the same values with only automatic collections as with none" (seed: u32) {
  expect_same_frames_with_no_collection(without_collections(Run.plain.steps(seed)))
}

fn without_collections(steps: [Step]) -> List<Step> { steps.filter(step => step is not :collect) }

fn expect_same_frames_with_no_collection(steps: [Step]) {
  var leaky = Trial { graph: Graph(:manual) }, collected = Trial { graph: Graph(:automatic) }
  leaky.run(without_collections(steps))
  collected.run(steps)
  expect collected.frames == leaky.frames
  expect leaky.graph.report.collections == 0 and collected.graph.report.collections > 0

  saved = leaky.graph.report.recalculations - collected.graph.report.recalculations
  expect collected.graph.report.recalculations_avoided <= saved
}
