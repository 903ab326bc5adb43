import livesignals { Frame, Graph }
import ./formulas { count_steps, sum }

// The graphs are built alike, so only the id tells one's handles from the other's.
test "a handle from a graph with another id is refused, and changes nothing" {
  var kadikoy = Graph(id: 1), besiktas = Graph(id: each(0, 2, 65_535))
  foreign = kadikoy.source(4)
  foreign_display = kadikoy.show(foreign.signal)
  delay = besiktas.source(9)
  display = besiktas.show(delay.signal)
  expect foreign != delay and foreign_display != display

  expect besiktas.value(foreign.signal) fails :foreign
  expect besiktas.is_constant(foreign.signal) fails :foreign
  expect besiktas.formula([delay.signal, foreign.signal], sum) fails :foreign
  expect besiktas.fold([foreign.signal], 0, count_steps) fails :foreign
  expect besiktas.set(foreign, 1) fails :foreign
  expect besiktas.set_together([(delay, 1), (foreign, 1)]) fails :foreign
  expect besiktas.end(foreign) fails :foreign
  expect besiktas.release(foreign.signal) fails :foreign
  expect besiktas.show(foreign.signal) fails :foreign
  expect besiktas.shown(foreign_display) fails :foreign
  expect besiktas.close(foreign_display) fails :foreign

  expect besiktas.value(delay.signal) == 9
  expect besiktas.set(delay, 10) == [Frame { display, value: 10 }]
}

test "a handle from a larger graph with the same id is refused, and doesn't panic" {
  var large = Graph(), small = Graph()
  _ = small.show(small.constant(0))
  sources = List.filled_by(200, value => large.source(value))
  displays = sources.map(source => large.show(source.signal))
  expect small.value(sources[199].signal) fails :released
  expect small.set(sources[199], 1) fails :released
  expect small.release(sources[199].signal) fails :released
  expect small.shown(displays[199]) fails :closed
  expect small.close(displays[199]) fails :closed
}
