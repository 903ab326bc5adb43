import livesignals { Graph }
import ./trial { Step, Trial, long_run, long_run_with_switches, run_of_questions }

test "a graph agrees with the model" (steps: List<Step>) {
  var trial = Trial { graph: Graph() }
  trial.run(steps)
}

test "a graph agrees with the model over a long run" (seed: u32) {
  var trial = Trial { graph: Graph() }
  trial.run(long_run(seed))
}

test "collecting after every step changes no value" (seed: u32) {
  var trial = Trial { graph: Graph() }
  for step in long_run(seed) { trial.run([step, :collect]) }
}

test "nothing is left once everything has been given up" (seed: u32) {
  expect_nothing_left_after(long_run(seed))
}

test "displays show the same values with no collection as with automatic ones" (seed: u32) {
  steps = long_run(seed).filter(step => step is not :collect)
  var leaky = Trial { graph: Graph(:manual) }, collected = Trial { graph: Graph(:automatic) }
  leaky.run(steps)
  collected.run(steps)
  expect_same_frames(collected, leaky)
}

test "with switches, collecting after every step changes no value" (seed: u32) {
  var trial = Trial { graph: Graph() }
  for step in long_run_with_switches(seed) { trial.run([step, :collect]) }
}

test "with switches, nothing is left once everything has been given up" (seed: u32) {
  expect_nothing_left_after(long_run_with_switches(seed))
}

test "with switches, displays show the same values with no collection" (seed: u32) {
  steps = long_run_with_switches(seed)
  var leaky = Trial { graph: Graph(:manual) }, collected = Trial { graph: Graph(:automatic) }
  leaky.run(steps.filter(step => step is not :collect))
  collected.run(steps + [:collect])
  expect_same_frames(collected, leaky)
}

test "with questions, nothing is left once everything has been given up" (seed: u32) {
  expect_nothing_left_after(run_of_questions(seed))
}

test "with questions, displays show the same values with no collection" (seed: u32) {
  steps = run_of_questions(seed)
  var leaky = Trial { graph: Graph(:manual) }, collected = Trial { graph: Graph(:automatic) }
  leaky.run(steps.filter(step => step is not :collect))
  collected.run(steps + [:collect])
  expect_same_frames(collected, leaky)
}

fn expect_nothing_left_after(steps: [Step]) {
  var trial = Trial { graph: Graph() }
  trial.run(steps)
  while trial.model.nodes.any(node => node.is_held) { trial.run([:release(0)]) }
  while trial.answers.any(answer => answer.is_held) { trial.run([:release_answer(0)]) }
  while trial.model.screens.any(screen => screen.is_open) { trial.run([:close(0)]) }
  trial.run([:collect])
  expect trial.graph.heap_words() == Graph().heap_words()
}

fn expect_same_frames(collected: Trial, leaky: Trial) {
  expect collected.frames == leaky.frames
  expect leaky.graph.report.collections == 0 and collected.graph.report.collections > 0

  saved = leaky.graph.report.recalculations - collected.graph.report.recalculations
  expect collected.graph.report.recalculations_avoided <= saved
}
