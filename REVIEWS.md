# Reviews

## 2027-01-08, at fcde7a7

**I found no bug in the code.** From a separate project that adds the package, I tried:

- 10 million random steps against a model of my own, on graphs that collect never, by themselves and
  at random. They made every call, with many ties, repeated entries, 63,000 refused loops and
  157,000 askings of frozen switches. Values, frames and their order, freezing and released handles
  all matched. No update overstated its savings, and giving everything up emptied the heap.
- A million each of answers, switches on one clock, frozen switches, displays of one signal,
  displays opened in reverse, and entries in one update. None took more than seconds.
- Functions with one name in two modules, stored -0.0, NaN and graphs, the smallest and largest
  values, an empty update, and displays as a map's keys.
- README's three examples. I also ran the demo and bench/ferries.

### For the owner to decide

I saw each of these, and the worst come first. None clearly breaks a rule, but each could hurt.

1. **Two plain `Graph()`s mix up their handles, with no warning.** Make `x = a.source(600)` and
   `y = b.source(5)`. Then `b.value(x.signal)` is 5, and after `b.release(x.signal)`, setting y
   fails as released. `b.followed` of one of a's switches can panic, with "a collection of this
   graph froze the switch". Different ids prevent this, as you've settled, but that panic is newer,
   and a copy of a graph can't be given another id.
2. **Whether an abandoned formula stops the program depends on collection.** With a shown clock at
   600, make a countdown to 615 and a formula of 60 divided by it, and release both. Setting the
   clock to 615 gives the frame 615 if there has been a collection, and otherwise panics. README
   warns of this, but it's an exception to "the same values with or without collection".
3. **Automatic collection ignores the size of stored arguments.** Make and release 20,000 formulas
   that each store a timetable of 1,440 numbers. In a small graph, that leaves 0.4 MB in use. Beside
   100,000 idle formulas, it brings on no collection, and leaves 234 MB.
4. **Asking a frozen switch can keep memory after the answer is released.** Freeze a million
   switches, each on a released constant of its own. Asking each once, releasing the answers and
   collecting takes the program from 56 MB to 90 MB. Asking them again adds nothing, so I don't
   count it as growing with how often you ask.
5. **Pointing switches at switches can take quadratic time.** Joining 20,000 into a chain takes
   11 ms from the source's end, and 11 s from the other end. NOTES.md allows this. One
   `set_and_point` joins a million in under a second.
6. **A deep chain can keep a page for each link,** as README says. With 63 released formulas made
   after each of 20,000 links, it took 123 MB after a collection.
7. **A past rush slows a graph for good.** After a million formulas have come and gone, making and
   releasing one switch on each tick wastes 121 recalculations a tick instead of 13, and takes 5 µs
   instead of 0.7 µs.
8. **Small slowdowns are adding up,** though both tickets said that other programs keep their speed.
   The best of four runs of bench/ferries was 1.74 s as first tuned (0401191), 1.84 s just before
   switches, 1.99 s just before `followed` and 2.08 s now. This machine is noisy, and none of those
   builds came near README's 1.0 s on it.

## 2027-01-08, at 24f11c0

**I found no bug either.** I looked where the review above didn't, and tried:

- 4 million random steps against a new model, comparing **all seven of the report's counts,
  `heap_words` and which problem a call fails with** after each. The runs mixed several problems in
  one update, switches with chains of 29 to 33 and 63 to 65 formulas, and 3,600 stand-ins. They also
  carried on with a copy of the graph 11,000 times, after emptying the original. All matched.
- A graph that had really made nearly 2^32 signals and displays, and then 200 such runs on copies of
  it, which took both numbers past 32 bits. All matched.
- 5 million boats with very uneven lives, each with a switch, a fold, an answer and two displays,
  both near the clock and 40 formulas from it. Neither memory nor time grew after the first million.
- Formula functions that are generic, have default or labeled arguments, or store another function.
  Each of 550,000 formulas kept its own.
- Eight tasks sharing one graph, `stet release` of a program that imports the package, and tests/ as
  JavaScript and as Wasm, apart from the five memory tests that can't run there. All passed.

### For the owner to decide

I saw each of these, and the worst come first. None changes a value or a frame, but the first two
don't fit a sentence of the docs, so either that sentence or the code should change.

1. **A frozen formula still counts as deep.** Keep a running total by making a formula on the old
   total, releasing that and collecting. After 40 rounds it's a constant, but a million formulas on
   it and a clock take 14 ms a tick and 72 MB. After 20 rounds, they take 1.5 ms and 15 MB. README
   calls formulas so near their sources a fast case. They can also keep a page each without forming
   a chain: keeping 1 of 63 such formulas in each of 20,000 rounds leaves 82 MB. Making each total
   with `constant` instead leaves 5 MB.
2. **Pointing a switch can take time for switches that are neither above nor below it,** though
   NOTES.md says "not for the rest of the graph". Have 100,000 boards follow a source, with one
   formula for their sum. Pointing each in turn at another switch on that source changes no value,
   but takes 12 s, and half as many take 2.9 s. One `set_and_point` takes 30 ms. README does say
   that the search looks at each dependent formula's inputs.
3. **Automatic collection ignores how slow a formula is.** Release one that scans 20,000 numbers
   on each tick of a clock, beside 100,000 idle formulas that have just been through a collection.
   It's recalculated 803,152 more times, so a million ticks take 18 s. With one `collect()`, which
   takes under 0.1 ms, they take under 50 ms.
4. **The report can show no savings at all, if the clock isn't made first.** Make 1,000 departure
   sources, a clock, and a countdown on the clock for each departure. Release the countdowns and
   collect, and then do the same with the departures. After 1,000 ticks, `recalculations_avoided` is
   0, though a million were. With the clock made first, it's a million. You've settled that it's
   only a lower bound.
5. **A collection can raise the memory in use.** Give a million sources a formula each, which adds
   14 MB. Releasing the formulas and collecting adds 33 MB more, while `heap_words` falls from 7
   million to 3 million. Further rounds add nothing, so I don't count it against rule 9.
6. **Releasing an answer brings on collections that can find nothing.** With a million formulas on
   a switch, ask another switch for the clock, which is still held, and release the answer on each
   tick. In 200 ticks, 34 collections remove nothing. A tick goes from 3.6 ms to 6.3 ms on average,
   and 19 ms at worst.
