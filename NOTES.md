# Notes

## Open questions
- **Should two graphs refuse each other's handles even if I give them no ids?** Taken as no. `Graph()`
  could only get an id of its own from `Random`. Every program that imports the package would then
  have to grant that port, and two graphs that are given the same calls would no longer give equal
  frames. So the caller chooses the id, and graphs that share one still accept each other's handles.
- **What does the report count as wasted recalculation?** The exact number that a collection saves
  can only be found by doing the work that it saved, since a formula whose value stays the same
  doesn't pass an update on. So the report gives two numbers that can be known: how many removed
  formulas were still being fed by a source, and a lower bound on the recalculations avoided since.
- **Is a finished formula frozen or removed, if only a display still needs it?** Taken as removed,
  since the display keeps just its value. So a program that releases each formula once it's shown
  sees no frozen formulas in the report. It could instead count as frozen then, and as removed once
  its display has closed.
- **Has a source ended if the program lets go of it?** Taken as yes, since nothing can set it again.
- **What is a value?** Taken as one 64-bit integer, so that it fits in the simulated heap.
- **Do the moments of automatic collections count as answers?** Taken as no. They follow the heap's
  size, so a change of layout moves them, along with `heap_words` and the report's totals. Values
  and frames never depend on them.

## Rules that must always hold
1. Every display shows the same sequence of values, whether or not there's a collection, and
   whenever it happens.
2. A signal that I still hold keeps its state, even when nothing displays it.
3. A formula is frozen only when all its inputs have ended or been frozen.
4. A display never shows a value that was worked out from a mix of old and new inputs.
5. After a collection, nothing is left that can't change a display or a signal that I hold, and
   every formula whose inputs have all finished is a constant.
6. A handle that I've given up never reads or changes anything again.
7. The report never claims more savings than there were.
8. A handle from a graph with another id never reads or changes anything.
9. A signal that lasts doesn't keep the memory of the subscribers that a collection has removed.

## Other rules
- An update's frames come in the order that their displays were opened, at most one for each.
- Two graphs that have the same id and are given the same calls give equal frames, however each is
  collected. Their signals' handles may differ.
- A display's first value isn't a frame. It's read with `shown`.
- If `set_together` lists a source twice, the last value is used.
- A fold doesn't step when it's made, but only on later changes.
- Ending a source twice is harmless. Releasing a signal or closing a display twice fails.
- A formula with no inputs is frozen at the next collection.
- The savings in the report stop growing at their largest value, instead of overflowing.
- `heap_words` counts 3 words for a signal, 1 for each input of a formula that isn't frozen, and 1
  for a display. A second display of a signal takes 4 more, and one that outlives its signal takes
  3. It leaves out vacant cells and subscriptions, so it isn't the memory that the graph takes.
