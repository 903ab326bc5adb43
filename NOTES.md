# Notes

## Open questions
None.

## Rules that must always hold
1. Every display shows the same sequence of values, whether or not there's a collection, and
   whenever it happens.
2. A signal that I still hold keeps its state, even when nothing displays it.
3. A formula is frozen only when all its inputs have ended or been frozen. An unlocked switch is
   never frozen, and nor is anything that depends on it.
4. A display never shows a value that was worked out from a mix of old and new inputs.
5. After a collection, nothing is left that can't change a display or a signal that I hold, and
   every formula or locked switch whose inputs have all finished is a constant.
6. A handle that I've given up never reads or changes anything again.
7. The report never claims more savings than there were.
8. A handle from a graph with another id never reads or changes anything.
9. A signal that lasts doesn't keep the memory of the subscribers that a collection has removed, or
   of the switches that have been pointed elsewhere. Counting its savings may take a few bytes.
10. After every call, a switch has the value of the signal that it was last given, and no signal
    depends on itself.
11. An update is refused as a loop only if it would really make one, whether or not there have been
    collections.
12. Only pointing a switch gives a signal another input.
13. Until I release it, the handle that I got by asking a switch always has the current value of the
    signal that the switch followed when I asked.
14. Releasing one hold never takes away another.
15. Apart from the recalculations that it causes, pointing a switch takes time only for the signals
    above and below it.
16. A frozen signal is as cheap to build on as a constant.
17. Once I've released an answer, and nothing uses it, a collection leaves about the memory in use
    that there would be if I'd never asked.

## Other rules
The owner has settled these eight:
- Two graphs refuse each other's handles only if I give them different ids.
- The report measures waste by how many removed formulas a source was still feeding, and by a lower
  bound on the recalculations avoided since.
- A finished formula that only a display needs counts as removed, and not as frozen.
- A source has ended once I release the handle that I got when I made it, even if other holds
  remain.
- A value is one 64-bit integer.
- The moments of automatic collections aren't answers. A change of layout may move them, along with
  `heap_words` and the report's totals, but never a value or a frame.
- If an update has several problems, and none is a loop, it reports the first that's listed, with
  the sources before the switches, and a switch before the signal that it's given. So pointing a
  locked switch at a released signal fails as locked.
- Once a collection has removed the signal that a frozen switch followed, the switch answers with a
  stand-in that has the same value: itself, or another frozen switch that followed that signal. Only
  the report and `heap_words` can tell, and it never takes more recalculations than the signal
  would.

The rest:
- An update's frames come in the order that their displays were opened, at most one for each.
- Two graphs that have the same id and are given the same calls give equal frames, however each is
  collected. Their signals' handles may differ.
- A display's first value isn't a frame. It's read with `shown`.
- If an update lists a source or a switch twice, the last entry is used. Every entry's handles are
  checked. A switch whose last entry is the signal that it already follows isn't pointed at all.
- Memory and the time of an update don't grow with how often switches have been pointed. The one
  exception is that the few formulas below a wide one can stay slower once boards have been chained
  and unchained.
- Time and memory don't grow with how often I've asked switches and released the answers.
- Asking a switch never brings on a collection, and adds nothing to the report or `heap_words`.
- Releasing a hold brings on no collection while the signal has another, unless that ends a source
  or locks a switch. Nor does ending or locking one a second time. Releasing the last hold can, even
  while a switch follows the signal.
- A stand-in is chosen by the collection that removes the signal, or its last stand-in. It's the
  middle one by age of the frozen switches that need one, or the newer of the two in the middle.
- Two holds on one signal are different handles, so they aren't `==`.
- A removed formula counts as wasteful if an unlocked switch could still reach it, as it does if a
  source could.
- A fold doesn't step when it's made, but only on later changes.
- Ending a source or locking a switch twice is harmless. Releasing a signal or closing a display
  twice fails.
- A formula with no inputs is frozen at the next collection.
- The savings in the report stop growing at their largest value, instead of overflowing.
- `heap_words` counts 3 words for a signal, 1 for each input of a formula that isn't frozen, and 1
  for a display. A second display of a signal takes 4 more, and one that outlives its signal takes
  3. It leaves out vacant cells and subscriptions, so it isn't the memory that the graph takes.
  A switch counts as a formula with one input.
