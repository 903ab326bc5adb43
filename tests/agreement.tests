import livesignals { Graph }
import ./trial { Step, Trial, long_run }

test "a graph agrees with the model" (steps: List<Step>) {
  var trial = Trial { graph: Graph() }
  trial.run(steps)
}

test "a graph agrees with the model over a long run" (seed: u32) {
  var trial = Trial { graph: Graph() }
  trial.run(long_run(seed))
}
