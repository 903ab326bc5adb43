// Compares two runs of a graph, one of which is never collected. Nothing calls this code, which is
// here to be proved.
part of graph

// Calls that add a signal or a display are left out, since the runs may put it in different cells.
// So is `followed`, since only the collected run may answer with a stand-in.
type Call =
  | set(Source, Int)
  | set_together(List<(Source, Int)>)
  | point(Switch, Signal)
  | set_and_point(List<(Source, Int)>, List<(Switch, Signal)>)
  | end(Source)
  | lock(Switch)
  | release(Signal)
  | close(Display)
  | collect

// From any graph, and after any of those calls, every display and every held signal has the same
// value with collections as without them.
internal fn collection_changes_nothing_visible(graph: Graph, calls: [Call]) -> ProofOnly<Bool> {
  claim result

  var collected = copy graph, leaky = copy graph
  leaky.collection = :manual
  for call in calls {
    invariant collected.mirrors(leaky)

    match call {
      :set(source, value) => set_both(edit collected, edit leaky, source, value)
      :set_together(changes) => set_both_together(edit collected, edit leaky, changes)
      :point(switch, target) => point_both(edit collected, edit leaky, switch, target)
      :set_and_point(changes, pointings) =>
        set_and_point_both(edit collected, edit leaky, changes, pointings)
      :end(source) => end_both(edit collected, edit leaky, source)
      :lock(switch) => lock_both(edit collected, edit leaky, switch)
      :release(signal) => release_both(edit collected, edit leaky, signal)
      :close(display) => close_both(edit collected, edit leaky, display)
      :collect => collect_one(edit collected, leaky)
    }
  }

  proof_only(collected.looks_like(leaky))
}

spec fn Graph.looks_like(self, other: Graph) -> Bool {
  @has_same_handles(other)
    and (every display: Display { @keeps_display(other, display) })
    and every signal: Signal { @keeps_signal(other, signal) }
}

spec fn Graph.mirrors(self, leaky: Graph) -> Bool {
  leaky.collection is :manual
    and @id == leaky.id
    and (every handle: Handle { @heap.has_handle(handle) == leaky.heap.has_handle(handle) })
    and (every display: DisplayNumber {
      @heap.cell_shown_by(display) == leaky.heap.cell_shown_by(display)
    })
    and collector.is_safely_collected(@heap.pages, leaky.heap.pages)
    and mirroring.agree_on(@heap.pages, @heap.values, leaky.heap.values)
}

fn set_both(edit graph: Graph, edit leaky: Graph, source: Source, value: Int) {
  proved require graph.mirrors(leaky)
  claim graph.mirrors(leaky)

  prove graph.can_set(source) == leaky.can_set(source)
  _ = graph.set(source, value) catch _ {}
  _ = leaky.set(source, value) catch _ {}
  proof if (old graph).can_set(source) {
    updates_keep_the_mirror(graph, leaky, old graph, old leaky, [(source, value)], [])
  }
}

fn set_both_together(edit graph: Graph, edit leaky: Graph, changes: [(Source, Int)]) {
  proved require graph.mirrors(leaky)
  claim graph.mirrors(leaky)

  prove every source: Source { graph.can_set(source) == leaky.can_set(source) }
  _ = graph.set_together(changes) catch _ {}
  _ = leaky.set_together(changes) catch _ {}
  spec succeeded = every change in changes { (old graph).can_set(change.0) }
  proof if succeeded {
    updates_keep_the_mirror(graph, leaky, old graph, old leaky, changes, [])
  }
}

fn point_both(edit graph: Graph, edit leaky: Graph, switch: Switch, target: Signal) {
  proved require graph.mirrors(leaky)
  claim graph.mirrors(leaky)

  proof refusals_agree(graph, leaky, [(switch, target)])
  _ = graph.point(switch, target) catch _ {}
  _ = leaky.point(switch, target) catch _ {}
  proof if (old graph).can_point_all([(switch, target)])
      and not (old graph).would_loop([(switch, target)]) {
    pointing_keeps_the_mirror(graph, leaky, old graph, old leaky, [], [(switch, target)])
  }
}

fn set_and_point_both(
  edit graph: Graph,
  edit leaky: Graph,
  changes: [(Source, Int)],
  pointings: [(Switch, Signal)],
) {
  proved require graph.mirrors(leaky)
  claim graph.mirrors(leaky)

  prove every source: Source { graph.can_set(source) == leaky.can_set(source) }
  proof refusals_agree(graph, leaky, pointings)
  spec succeeded = graph.can_set_all(changes)
    and graph.can_point_all(pointings)
    and not graph.would_loop(pointings)
  _ = graph.set_and_point(changes, pointings) catch _ {}
  _ = leaky.set_and_point(changes, pointings) catch _ {}
  proof if succeeded {
    pointing_keeps_the_mirror(graph, leaky, old graph, old leaky, changes, pointings)
  }
}

fn end_both(edit graph: Graph, edit leaky: Graph, source: Source) {
  proved require graph.mirrors(leaky)
  claim graph.mirrors(leaky)

  graph.end(source) catch _ {}
  leaky.end(source) catch _ {}
  proof if (old graph).holds(source.signal) {
    mirroring.stoppings_agree(
      graph.heap,
      leaky.heap,
      old graph.heap,
      old leaky.heap,
      source.signal.cell,
    )
  }
}

fn lock_both(edit graph: Graph, edit leaky: Graph, switch: Switch) {
  proved require graph.mirrors(leaky)
  claim graph.mirrors(leaky)

  graph.lock(switch) catch _ {}
  leaky.lock(switch) catch _ {}
  proof if (old graph).holds(switch.signal) {
    mirroring.stoppings_agree(
      graph.heap,
      leaky.heap,
      old graph.heap,
      old leaky.heap,
      switch.signal.cell,
    )
  }
}

fn release_both(edit graph: Graph, edit leaky: Graph, signal: Signal) {
  proved require graph.mirrors(leaky)
  claim graph.mirrors(leaky)

  graph.release(signal) catch _ {}
  leaky.release(signal) catch _ {}
  proof if (old graph).holds(signal) {
    mirroring.stoppings_agree(graph.heap, leaky.heap, old graph.heap, old leaky.heap, signal.cell)
  }
}

fn close_both(edit graph: Graph, edit leaky: Graph, display: Display) {
  proved require graph.mirrors(leaky)
  claim graph.mirrors(leaky)

  graph.close(display) catch _ {}
  leaky.close(display) catch _ {}
  proof if (old graph).is_open(display) {
    mirroring.closings_agree(
      graph.heap,
      leaky.heap,
      old graph.heap,
      old leaky.heap,
      display.number(),
    )
  }
}

fn collect_one(edit graph: Graph, _leaky: Graph) {
  proved require graph.mirrors(_leaky)
  claim graph.mirrors(_leaky)

  graph.collect()
  proof mirroring.collections_add_up(graph.heap.pages, old graph.heap.pages, _leaky.heap.pages)
}

proof fn updates_keep_the_mirror(
  graph: Graph,
  leaky: Graph,
  before: Graph,
  leaky_before: Graph,
  changes: [(Source, Int)],
  pointed: [Cell],
) {
  require before.mirrors(leaky_before)
  require every switch in pointed { is_unlocked(leaky_before.heap.pages, switch) }
  require graph.has_updated(before, changes, pointed),
    leaky.has_updated(leaky_before, changes, pointed)
  claim graph.mirrors(leaky)

  mirroring.updates_agree(
    before.heap, leaky_before.heap, pointed, graph.heap.values, leaky.heap.values,
  )
  mirroring.collections_add_up(graph.heap.pages, before.heap.pages, leaky.heap.pages)
}

// Collections have no say in whether an update is refused as a loop.
proof fn refusals_agree(graph: Graph, leaky: Graph, pointings: [(Switch, Signal)]) {
  require graph.mirrors(leaky)
  claim graph.can_point_all(pointings) == leaky.can_point_all(pointings)
  claim if graph.can_point_all(pointings) {
    mirroring.is_same_pointing(graph.heap.pages, leaky.heap.pages, moves_of(pointings))
      and graph.would_loop(pointings) == leaky.would_loop(pointings)
  }

  prove every switch: Switch { graph.can_point(switch) == leaky.can_point(switch) }

  if graph.can_point_all(pointings) {
    mirroring.loops_agree(graph.heap.pages, leaky.heap.pages, moves_of(pointings))
  }
}

proof fn pointing_keeps_the_mirror(
  graph: Graph,
  leaky: Graph,
  before: Graph,
  leaky_before: Graph,
  changes: [(Source, Int)],
  pointings: [(Switch, Signal)],
) {
  require before.mirrors(leaky_before), before.can_point_all(pointings)
  require graph.has_set_and_pointed(before, changes, pointings)
  require leaky.has_set_and_pointed(leaky_before, changes, pointings)
  claim graph.mirrors(leaky)

  refusals_agree(before, leaky_before, pointings)
  prove every one: Midway {
    every other: Midway {
      if graph.has_gone_by(one, before, changes, pointings)
          and leaky.has_gone_by(other, leaky_before, changes, pointings) {
        graph.mirrors(leaky)
      }
    }
  } by {
    mirroring.pointings_agree(
      one.graph.heap.pages,
      other.graph.heap.pages,
      before.heap.pages,
      leaky_before.heap.pages,
      moves_of(pointings),
    )
    prove one.graph.mirrors(other.graph)
    prove every cell: Cell { one.pointed.has(cell) == other.pointed.has(cell) }
    updates_keep_the_mirror(graph, leaky, one.graph, other.graph, changes, one.pointed)
  }
}
