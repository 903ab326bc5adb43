import livesignals { Problem }

test "each problem prints as a sentence" {
  expect "{Problem.released}" == "the signal has been released"
  expect "{Problem.ended}" == "the source has ended"
  expect "{Problem.closed}" == "the display has been closed"
  expect "{Problem.foreign}" == "the handle is from another graph"
  expect "{Problem.locked}" == "the switch has been locked"
  expect "{Problem.loop}" == "the update would make a loop"
}
