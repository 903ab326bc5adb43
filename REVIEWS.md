# Reviews

## 2027-01-08, at fcde7a7

**I found no bug in the code.** From a separate project that adds the package, I tried:

- 10 million random steps against a model of my own, on graphs that collect never, by themselves and
  at random. They made every call, with many ties, repeated entries, 63,000 refused loops and
  157,000 askings of frozen switches. Values, frames and their order, freezing and released handles
  all matched. No update overstated its savings, and giving everything up emptied the heap.
- A million each of answers, switches on one clock, frozen switches, displays of one signal,
  displays opened in reverse, and entries in one update. None took more than seconds.
- Functions with one name in two modules, stored -0.0, NaN and graphs, the smallest and largest
  values, an empty update, and displays as a map's keys.
- README's three examples. I also ran the demo and bench/ferries.

### For the owner to decide

I saw each of these, and the worst come first. None clearly breaks a rule, but each could hurt.

1. **Two plain `Graph()`s mix up their handles, with no warning.** Make `x = a.source(600)` and
   `y = b.source(5)`. Then `b.value(x.signal)` is 5, and after `b.release(x.signal)`, setting y
   fails as released. `b.followed` of one of a's switches can panic, with "a collection of this
   graph froze the switch". Different ids prevent this, as you've settled, but that panic is newer,
   and a copy of a graph can't be given another id.
2. **Whether an abandoned formula stops the program depends on collection.** With a shown clock at
   600, make a countdown to 615 and a formula of 60 divided by it, and release both. Setting the
   clock to 615 gives the frame 615 if there has been a collection, and otherwise panics. README
   warns of this, but it's an exception to "the same values with or without collection".
3. **Automatic collection ignores the size of stored arguments.** Make and release 20,000 formulas
   that each store a timetable of 1,440 numbers. In a small graph, that leaves 0.4 MB in use. Beside
   100,000 idle formulas, it brings on no collection, and leaves 234 MB.
4. **Asking a frozen switch can keep memory after the answer is released.** Freeze a million
   switches, each on a released constant of its own. Asking each once, releasing the answers and
   collecting takes the program from 56 MB to 90 MB. Asking them again adds nothing, so I don't
   count it as growing with how often you ask.
5. **Pointing switches at switches can take quadratic time.** Joining 20,000 into a chain takes
   11 ms from the source's end, and 11 s from the other end. NOTES.md allows this. One
   `set_and_point` joins a million in under a second.
6. **A deep chain can keep a page for each link,** as README says. With 63 released formulas made
   after each of 20,000 links, it took 123 MB after a collection.
7. **A past rush slows a graph for good.** After a million formulas have come and gone, making and
   releasing one switch on each tick wastes 121 recalculations a tick instead of 13, and takes 5 µs
   instead of 0.7 µs.
8. **Small slowdowns are adding up,** though both tickets said that other programs keep their speed.
   The best of four runs of bench/ferries was 1.74 s as first tuned (0401191), 1.84 s just before
   switches, 1.99 s just before `followed` and 2.08 s now. This machine is noisy, and none of those
   builds came near README's 1.0 s on it.
