# Notes

## Open questions
None.

## Rules that must always hold
1. Every display shows the same sequence of values, whether or not there's a collection, and
   whenever it happens.
2. A signal that I still hold keeps its state, even when nothing displays it.
3. A formula is frozen only when all its inputs have ended or been frozen. An unlocked switch is
   never frozen, and nor is anything that depends on it.
4. A display never shows a value that was worked out from a mix of old and new inputs.
5. After a collection, nothing is left that can't change a display or a signal that I hold, and
   every formula or locked switch whose inputs have all finished is a constant.
6. A handle that I've given up, or that's from a graph with another id, never reads or changes
   anything.
7. The report never claims more savings than there were.
8. After every call, a switch has the value of the signal that it was last given. Only pointing a
   switch gives a signal another input.
9. No signal depends on itself. An update is refused as a loop only if it would really make one,
   whether or not there have been collections.
10. Until I release it, the handle that I got by asking a switch always has the current value of the
    signal that the switch followed when I asked.
11. Releasing one hold never takes away another.
12. What has gone leaves no memory behind, however often it happens. A signal that lasts keeps none
    for subscribers that a collection has removed, or for switches that have been pointed elsewhere,
    though counting its savings may take a few bytes. Once I've released an answer, and nothing uses
    it, a collection leaves about the memory in use that there would be if I'd never asked.
13. Apart from the recalculations that it causes, pointing a switch takes time only for the signals
    above and below it.
14. A frozen signal is as cheap to build on as a constant.

## Other rules
- Calls don't slow down with how often switches have been pointed, or asked and their answers
  released. The one exception is that the few formulas below a wide one can stay slower to update
  once boards have been chained and unchained.
- The moments of automatic collections aren't answers. A change of layout may move them, along with
  `heap_words` and the report's totals, but never a value or a frame.
- Asking a switch never brings on a collection, and adds nothing to `heap_words`. Ending a source or
  locking a switch a second time brings on none either.
- Two graphs that have the same id and are given the same calls give equal frames, however each is
  collected. Their signals' handles may differ.
- If an update has several problems, and none is a loop, it reports the first that's listed, with
  the sources before the switches, and a switch before the signal that it's given. So pointing a
  locked switch at a released signal fails as locked.
- The collection that removes a frozen switch's signal, or that signal's last stand-in, chooses a
  stand-in among the frozen switches that need one. It's the middle one by age, or the newer of the
  two in the middle, so a switch may answer with itself. Only the report and `heap_words` can tell,
  and a stand-in never takes more recalculations than the signal would.
- A formula with no inputs is frozen at the next collection.
- The savings in the report stop growing at their largest value, instead of overflowing.
- `heap_words` counts 3 words for a signal, 1 for each input of a formula that isn't frozen, and 1
  for a display. A switch counts as a formula with one input. A second display of a signal takes 4
  more, and one that outlives its signal takes 3. It leaves out vacant cells and subscriptions, so
  it isn't the memory that the graph takes.
