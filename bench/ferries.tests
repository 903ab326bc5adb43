// The answers are those of the copying collector that this package began with.
test "a small network gives the frames that it always has" {
  network = run(40, 3)
  expect network.frame_count == 5214 and network.checksum == 7_763_277_591_801_133_390
}
