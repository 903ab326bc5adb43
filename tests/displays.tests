import livesignals { Display, Frame, Graph }
import ./formulas { difference, divided, sum }

test "each display that changes gets one frame, in the order that they were opened" {
  var graph = Graph()
  clock = graph.source(0)
  hours = graph.show(graph.formula([clock.signal], divided(_, 60)))
  minutes = graph.show(clock.signal)
  expect graph.set(clock, 0).is_empty()
  expect graph.set(clock, 59) == [Frame { display: minutes, value: 59 }]
  expect graph.set(clock, 60)
    == [Frame { display: hours, value: 1 }, Frame { display: minutes, value: 60 }]

  expect graph.shown(hours) == 1 and graph.shown(minutes) == 60
}

test "a display never shows a mix of old and new inputs" {
  var graph = Graph()
  clock = graph.source(1)
  echo = graph.formula([graph.formula([clock.signal], sum)], sum)
  gap = graph.show(graph.formula([clock.signal, echo], difference))
  expect graph.set(clock, 2).is_empty() and graph.shown(gap) == 0
}

test "a closed display gets no frames, even after another has taken its place" {
  var graph = Graph()
  clock = graph.source(0)
  closed = graph.show(clock.signal)
  graph.close(closed)
  open = graph.show(graph.constant(7))
  expect graph.set(clock, 1).is_empty()
  expect graph.shown(closed) fails :closed
  expect graph.close(closed) fails :closed
  expect graph.shown(open) == 7
}

test "a display can be the key of a Map" {
  var graph = Graph(), labels = Map<Display, Text>()
  clock = graph.source(0)
  labels[graph.show(clock.signal)] = "time"
  expect graph.set(clock, 1).map(frame => labels.get(frame.display) else "") == ["time"]
}
