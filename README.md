# livesignals

This Stet package keeps displays up to date as the values behind them change, and clears away the
calculations that nobody is watching any more. It was written for the boards at Istanbul's ferry
piers, where each boat that leaves would otherwise leave a countdown running for nobody.

A *signal* is a 64-bit integer that can change. It may be a *source*, which you set, or a *formula*,
which is worked out from other signals. You build a graph of them, show some on *displays*, and
release those that you've finished with. Each update gives you a *frame*, with the new value, for
each display that it changed.

You never unsubscribe anything. From time to time, a *collection* removes whatever can't change a
display or a signal that you still hold. It also *freezes* each formula whose inputs can never
change again, which makes it a constant. Your displays show the same values either way.

## Getting started

Run `stet add PATH/TO/THIS/FOLDER piers/livesignals` in your project. Then save this program as
countdown.stet, and run it with `stet run countdown.stet`. The comments show what it prints.

```stet
import piers/livesignals { Graph }

fn difference(inputs: [Int]) -> Int { inputs[0] - inputs[1] }

fn main() {
  var graph = Graph()
  clock = graph.source(600)
  departure = graph.source(615)
  countdown = graph.formula([departure.signal, clock.signal], difference)
  display = graph.show(countdown)
  graph.release(countdown)  // The display keeps it alive.

  for frame in graph.set(clock, 610) { Console.print("{frame.value} min") }  // 5 min

  // The boat leaves.
  graph.close(display)
  graph.release(departure.signal)
  graph.collect()  // This would also happen by itself, in time.
  _ = graph.set(clock, 620)
  Console.print("{graph.report.recalculations_avoided} avoided")  // 1 avoided
}
```

demo/main.stet is a longer example, which runs a day at Eminönü pier with collection and without. In
this folder, you can build and run it with `stet build demo/main.stet -o tmp/demo && tmp/demo`.

## Calls

| Call | What it does |
|-|-|
| `Graph()` | Makes a graph that collects by itself. `Graph(:manual)` waits to be told. |
| `Graph(id: 2)` | Makes a graph that refuses other graphs' handles. Ids go from 0, the default, to 65,535. |
| `source(initial)` | Adds a signal that you set. Its `.signal` goes wherever a signal is wanted. |
| `constant(value)` | Adds a signal that never changes. |
| `formula(inputs, calculate)` | Adds a signal that's a function of others. |
| `fold(inputs, initial, step)` | Adds a formula with state. It steps once in each later update that changes an input. |
| `switch(signal)` | Adds a signal that follows another. Like a source, it has a `.signal`. |
| `set(source, value)` | Updates the graph, and returns a frame for each display that changed. |
| `set_together(changes)` | Sets several `(source, value)` pairs in one update. |
| `point(switch, signal)` | Has the switch follow this signal. That's an update, and returns frames. |
| `set_and_point(changes, pointings)` | Sets `(source, value)` pairs and points `(switch, signal)` pairs in one update. |
| `end(source)` | Promises that the source won't be set again. |
| `lock(switch)` | Promises that the switch won't be pointed again. It goes on following its signal. |
| `followed(switch)` | Returns a new hold on the signal that the switch follows. |
| `value(signal)` | Reads a signal. |
| `is_constant(signal)` | Says whether it's a constant, or has been replaced with one. |
| `release(signal)` | Gives up one hold. For a source's or a switch's own `.signal`, that also ends or locks it. |
| `show(signal)`, `shown(display)`, `close(display)` | Open, read and close a display. |
| `collect()` | Collects now. |
| `report`, `heap_words()` | Give the totals so far, and the size of what's in the heap. |

- You hold each signal that you make, or get from `followed`, until you `release` it. Dropping the
  handle isn't enough.
- A formula takes a named function. To store arguments with it, write `delayed(_, due)`.
- An update's frames come in the order that their displays were opened, at most one for each. A
  display's first value isn't a frame, so read that with `shown`.
- Setting a source to the value that it has does nothing. To count events, set it to a number that
  changes each time.
- If an update lists a source or a switch twice, its last entry is used, but every entry's handles
  are checked.
- Using a released signal or a closed display fails with `:released` or `:closed`, even to release
  or close it again. Setting an ended source fails with `:ended`, and pointing a locked switch fails
  with `:locked`. A handle from a graph with another id fails with `:foreign`. A call that fails
  changes nothing.
- An ended source or a locked switch can still be read, used as an input or released. Ending or
  locking it again is harmless.

## Switches

A formula's inputs are fixed for life, but a switch can be pointed at any signal that you hold. So a
"next boat" board is built once, and keeps its displays and its folds' state from boat to boat.

```stet
import piers/livesignals { Graph }

fn difference(inputs: [Int]) -> Int { inputs[0] - inputs[1] }

fn main() {
  var graph = Graph()
  clock = graph.source(600)
  first = graph.formula([graph.constant(615), clock.signal], difference)
  next_boat = graph.switch(first)
  board = graph.show(next_boat.signal)
  graph.release(first)  // The switch keeps it alive, for as long as it follows it.
  Console.print("{graph.shown(board)} min")  // 15 min

  second = graph.formula([graph.constant(630), clock.signal], difference)
  for frame in graph.point(next_boat, second) { Console.print("{frame.value} min") }  // 30 min

  // The clock and the board move on together, so there's just one frame.
  third = graph.formula([graph.constant(645), clock.signal], difference)
  for frame in graph.set_and_point([(clock, 631)], [(next_boat, third)]) {
    Console.print("{frame.value} min")  // 14 min
  }

  graph.lock(next_boat)  // That was the last boat.
}
```

- If a switch's value stays the same, there's no frame and no fold steps. If its last entry in an
  update is the signal that it already follows, it isn't pointed at all.
- An update that would make a signal depend on itself, even through a fold, fails with `:loop`, and
  changes nothing. Only the wiring that the whole update would leave counts, so two switches can
  trade places in one. Any other problem is reported first.
- Until a switch is locked, neither it nor anything that depends on it is frozen.

### Asking a switch what it follows

`followed` gives you a hold on the signal that a switch follows, even if you've released that
signal. So an announcement can take over a board, and put it back afterward.

```stet
import piers/livesignals { Graph, Signal, Switch }

fn difference(inputs: [Int]) -> Int { inputs[0] - inputs[1] }

fn announce(edit graph: Graph, board: Switch, notice: Signal) {
  boat = graph.followed(board)
  for frame in graph.point(board, notice) { Console.print("{frame.value}") }  // -1
  for frame in graph.point(board, boat) { Console.print("{frame.value}") }  // 15
  graph.release(boat)  // This is safe, whoever else holds the boat.
}

fn main() {
  var graph = Graph()
  clock = graph.source(600)
  countdown = graph.formula([graph.constant(615), clock.signal], difference)
  board = graph.switch(countdown)
  _ = graph.show(board.signal)
  graph.release(countdown)

  notice = graph.constant(-1)
  announce(edit graph, board, notice)
}
```

- The answer is a plain `Signal`, which stays with that signal wherever the switch is pointed later.
  If the switch follows another switch, the answer is for that one, and not for what lies beyond it.
- Each answer is a hold of its own, and isn't `==` to any other. Releasing it never ends a source or
  locks a switch. Releasing their own `.signal` still does, even if other holds remain.
- Asking isn't an update. It gives no frames, steps no folds and adds no recalculations.
- You can ask any switch that you hold, even one that's locked or frozen. A frozen switch doesn't
  keep its signal alive. If that has been removed, a frozen switch with the same value stands in for
  it, and the answer keeps that one in the heap instead.

## The report

`graph.report` counts collections, signals removed, formulas frozen, words freed and recalculations
done. A switch counts as a formula, which is recalculated once in each update that points it
elsewhere or changes the signal that it follows. Two more numbers measure the waste:

- `wasteful_formulas_removed` is how many removed formulas a source or an unlocked switch could
  still reach, and so would have gone on being recalculated for nobody.
- `recalculations_avoided` is a lower bound on the recalculations that this has saved. A removed
  formula counts each time that its oldest surviving input changes. That's exact for one that hung
  on a single live signal, such as a countdown on a clock. It leaves out those further down a
  removed branch.

A finished formula that only a display needs counts as removed, and not as frozen, since the display
keeps just its value.

## Limits

**These can give a wrong answer or stop your program.**

- **Graphs with the same id can't tell their handles apart.** Given the other's handle, a graph may
  read, set or release one of its own signals instead, or fail, or panic. If you have several
  graphs, give each its own id. A copy of a graph keeps the id, so use a handle that was made after
  the copy only with the graph that made it.
- **A formula that nothing needs is still recalculated until it's collected.** So its function may
  panic in one run, and be collected before it can in another. Write it to cope with its inputs'
  later values, such as a countdown that reaches zero.
- **A graph has room for 2^32 signals at once, and can open 2^48 displays in its life,** which is a
  million a second for nearly nine years. The program panics beyond either, so divide anything
  larger among several graphs. A second display of a signal takes a signal's room.

**These are about when a graph collects.**

- **The call that collects waits for the whole collection.** If a pause matters, use
  `Graph(:manual)` and collect between frames.
- **Automatic collection doesn't know how much a function stores or how slow it is.** Call `collect`
  after you release a formula that stores a lot or takes a long time.
- **A larger heap is collected less often, so more is wasted in between.** With one boat leaving on
  each tick, a million idle formulas elsewhere raise a tick to about 1,400 recalculations, or 3 µs.
  Call `collect` more often yourself, or keep the idle formulas in a graph of their own.
- **A past rush makes collections rarer for good,** because the graph keeps the room that it grew.
  Call `collect` yourself afterward, as often as you need, or move to a new graph.
- **Releasing a signal's last hold counts as a reason to collect, even while a switch follows it.**
  That collection may find nothing. To avoid it, keep the hold until the switch has moved on.

**These are about time and memory.**

- **Memory isn't given back until the graph is dropped,** though a page of signals that has emptied
  is used again. To get a rush's memory back, move to a new graph.
- **Formulas are fastest with one to three inputs, fewer than 32 formulas from their sources, and a
  function with no stored arguments.** So build the numerous ones that way, in a loop. An input
  that's already frozen when a formula is made adds nothing to its depth.
- **A deep chain can keep a page of about 6 KB for each link.** That happens to formulas that are 32
  or more deep, if they outlast all that were made between them. Make a long chain's links one after
  another, or keep it shallower.
- **Joining a long chain of switches one call at a time can take quadratic time,** since each call
  may visit all that depends on its switch. Join the chain in one `set_and_point`.
- **The few formulas below a wide one can stay slower once boards have been chained and unchained.**
  They can take about 200 ns a recalculation, instead of 4 ns. This is the one exception to the rule
  that updates don't slow down as switches are pointed. A formula is wide if it has more than 64
  inputs, so you can avoid this by adding up a long list in stages.

**This is about the report.**

- **It may show no savings unless you make the clock first.** A removed formula's savings are
  counted on its oldest surviving input. If that's a departure that never changes, or is removed
  later, they're lost.

## What's proved and what's tested

**These rules are proved** for every graph that a program can build, with the gaps that follow this
list. The first one's claim is in core/two_runs.stet. The rest are in core/graph.stet, and in the
words of core/promises.stet.

- **Collection changes no value that you can read.** Each open display and held signal has the same
  value with collections as without. That's proved from any graph onward, while you set, point, end,
  lock, release and close. Runs that also add a signal, ask a switch or open a display on the way
  are only tested.
- **An update's frames are right.** Each open display whose value changed gets a frame with its new
  value, and there's no frame for any other display or value.
- **A held signal keeps its state,** whether or not it's displayed. It can be read until it's
  released, and only an update changes its value.
- **A display follows the signal that it was given,** and can be read until it's closed.
- **A formula keeps the inputs and the function that it was given,** until it's frozen or removed.
  It starts at its function of its inputs' values, or for a fold, at `initial`. Only a switch that
  you point gets another input.
- **A formula is frozen only when all its inputs have finished:** no source that can still be set,
  and no unlocked switch, can reach it. An unlocked switch is never frozen. A constant, a frozen
  formula or an ended source never changes again.
- **Only you end a source or lock a switch,** with `end` or `lock`, or by releasing its `.signal`.
- **An update never mixes old and new inputs.** It gives the sources their new values, and the
  switches their new inputs. Each formula with a changed input, and each switch that was pointed
  elsewhere, takes one step, on the new values of all its inputs. No other value changes.
- **A switch has the value of the signal that it was last given,** when it's made and after every
  later call.
- **No signal depends on itself.** An update fails as a loop just when it would leave one, and
  nothing else is wrong with it. Collections have no say in that.
- **Asking a switch gives a new hold on the signal that it follows,** so the answer has that
  signal's value until it's released. That's proved of a switch that isn't frozen. For a frozen one,
  every call checks that the answer is a constant with the switch's value, and panics if it isn't.
  That it's the right constant is only tested.
- **Asking changes nothing else:** no value, input, display or other hold, nor the report.
- **Releasing one hold never takes away another.** Releasing an answer ends and locks nothing.
- **A collection leaves no garbage.** Whatever is left is held, is on a display, or is an input of a
  formula or a switch that's left and isn't frozen. Each formula or locked switch whose inputs have
  all finished has been frozen or removed.
- **A handle that you've given up never reads or changes anything again,** and nor does one from a
  graph with another id.
- **A call that fails changes nothing.** It fails just when it's given such a handle, or is asked to
  set an ended source, point a locked switch or make a loop.

**The proofs stop here:**

- They're about calls that return. They don't rule out a panic or an endless loop, whether in the
  package or in a formula's function.
- They don't keep apart graphs with the same id, such as two plain `Graph()`s.
- That an update's frames come in order, and that none is repeated, is only tested.
- Apart from `:loop`, which `Problem` a call fails with is only tested.
- They would let a formula's function be swapped for one that's `==`, such as one that stores 0.0
  instead of -0.0. That each formula keeps its own is only tested.
- They don't say that the report's counts or `heap_words` are right, how much time or memory is
  used, or whether and when a graph collects by itself.

**These rules are tested,** by examples and by generated runs of all the calls, against a plain
model that never removes anything:

- Every display gets the same frames with no collection, with automatic ones, and with one after
  every step.
- Each signal has the model's value, and is frozen just when the model's is.
- An update is refused as a loop just when the model's signals can't then be put in order.
- The report's counts of signals, recalculations and savings match the model's, and it never
  overstates the savings.

Some of those runs have hundreds of boats, so that pages fill, empty and are used again, and some
point rows of boards at each other. Other tests check what `heap_words` counts, that pages, ranks
and the table of displays don't grow as boats come and go, and that a page which has run out of
generations for its handles isn't filled again. tests/memory.tests checks that real memory doesn't
grow as a rush of boats, switches or answers moves from pier to pier. test/long_day.stet and
test/announcements.stet check that neither memory nor time grows over a million pointings or
announcements. test/large.stet runs graphs that are a million formulas deep and a million wide, with
switches and without, and holds two million answers at once. test/ferries.sh checks the values in
the benchmark's frames against a known checksum.

What a graph costs is only tested, on generated graphs in tests/ and on large ones in
test/costs.stet:

- Apart from reading 64 inputs for each formula below a switch, signals that are neither above
  nor below it add nothing to the time that pointing it takes.
- Formulas on a frozen signal take about the time and memory that they would on a constant.
- Removed formulas leave a page of lasting signals with under 10 bytes a cell, to count the savings.
- Once answers are released and unused, a collection leaves the memory of a graph that was never
  asked.
- Releasing a hold brings on a collection just if it's the signal's last, or ends or locks it.

**Two things are checked as the program runs.** Every read and write stays inside the heap, and
addresses, ranks, generations and the numbers of holds and displays never wrap around.

## How it works

core/graph.stet has the calls, and is the place to start reading. The graph lives in a simulated
heap (core/heap.stet) of pages, each with 64 cells. Formulas that have the same function, number of
inputs and depth share pages (core/pools.stet), and a loop that builds signals leaves each one in
the same position as its input. So one 64-bit word can pass a change on to a page of formulas, and
one loop can recalculate them (core/batch.stet). Formulas that fit no pattern are listed one by one.
An update visits the shallowest pages first, and recalculates only formulas with a changed input,
once each.

A switch's depth can change, so switches and what depends on them come after all other cells, in
*tiers* (core/tiers.stet). Each starts one tier above its highest input. If pointing a switch would
change its tier, a search of what depends on it looks for a loop before anything is changed
(core/loop_search.stet). The switch is then given its new input (core/pointing.stet), and those
cells' tiers are worked out again (core/tier_order.stet). If a formula has too many inputs to read,
those that depend on the switch raise its tier, and it isn't lowered.

A collection (core/collector.stet) traces forward from the sources that can still fire and the
unlocked switches, and then backward from the displays and the held signals. It sweeps each page in
place:

| | A live source or an unlocked switch reaches it | None does |
|-|-|-|
| **A display or a held signal needs it** | kept | frozen, and cut off from its inputs |
| **Nothing needs it** | removed, as waste | removed |

## Speed

bench/ferries.stet runs 5,000 ticks of a network with 20,000 boats listed at once. That's 240
million recalculations, 22 million frames and 367 collections, which take 1.0 s and 5 MB on one
core.

bench/main.stet gave these times, for graphs of a million formulas. Each is the best of several runs
on a shared machine, where others took up to twice as long.

| | Time |
|-|-:|
| Adding a formula | 35 ns |
| Recalculating a formula, all on one clock | 1 ns |
| Recalculating a formula, in one long chain | 25 ns |
| Updating one display, the same one each time | 25 ns |
| Updating one display, a random one each time | 0.35 µs |
| Collecting, for each formula kept on one clock, or removed from a chain | 1 or 20 ns |
| Adding, recalculating or keeping a formula, in a graph that's wired at random | 800, 270 or 110 ns |
| A boat's whole life, with a million coming and going | 0.12 µs |
| The same with no collection, over just 10,000 boats | 3 µs |
| Making, updating and dropping a graph of two formulas | 0.4 µs |

test/long_day.stet points the boards of 2,000 piers at a million boats in turn. That takes 0.5 µs
for each boat's whole life, and 1.2 MB, from morning to night. Pointing a switch needs no search
unless its old or new signal is a switch or was built on one. The search visits each formula that
depends on the switch, and reads about 64 inputs for each at most, so a sum of 100,000 boards adds
little to pointing one.

test/announcements.stet asks a switch, points it away and back, and releases the answer, a million
times. Each announcement takes 0.3 µs, and leaves no memory behind.
