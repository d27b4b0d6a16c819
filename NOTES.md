# Notes

## Open questions about the spec
There are none.

## Rules that must always hold
1. Every item is in exactly one list, once. No move, split, join or sort loses or repeats one.
2. Walking a list backward gives the reverse of walking it forward.
3. My handle finds my item wherever it's moved. Once the item is removed, the handle finds nothing,
   and never some other item. Nor does a removed list's handle, or a closed cursor's, work again.
4. A splice into its own range is refused. A refused request says why, and changes nothing.
5. A cursor whose item is removed resumes at the next survivor in its direction. It misses no survivor
   that stays where it is, whatever is removed or spliced away ahead of it. A lane cursor first steps to
   anything that has arrived in the gap.
6. A sort puts the items in order, and equal ones stay in the order they had.
7. No call panics or runs forever, whatever handles it's given.
8. A lane cursor only ever gives me items that are in its own list at that moment.
9. Moving or removing other items never makes a lane cursor miss one. Short of a sort, a seek or a turn,
   an item ahead of it stays ahead until it steps there, or that item is itself moved or removed.
10. What's up next is exactly what the next step gives.
11. A trim loses nothing: every list has the same items, with the same values, in the same order.
12. A trim moves no cursor: each has the same list, direction, current item and items ahead.
13. A lane that stays in use gets a burst's memory back. Once every item that arrived between the burst's
    start and the first trim after it has been removed, any later trim gives it back, apart from room for
    the most items held since that first trim.
14. When README.md's retry loop ends, its lane is empty, wherever jobs arrived meanwhile.

## Other rules
- A place that's named by a range's own first or last item is in that range, so the splice is refused.
  The same gap, named from outside the range, is allowed and changes nothing.
- A store can't tell another store's handle from its own. That's a stated limit.
- A refused insert drops its value.
- Rule 3 holds through a trim, and after the store has grown again.

### Ordinary cursors
- One follows its item, even to another list.
- With no survivor in its direction, it waits at that end, and resumes at the first item to arrive.
- It belongs to its survivor or its arrival before it has stepped there, unless a spliced range begins
  with that item, in the cursor's direction. Then it stays in its list, and belongs to the nearest item
  beyond the range, or else waits at that end.
- If it's turned after its item was removed, it resumes on the other side of the gap.
- If it hasn't started, or is waiting at an end where nothing has arrived yet, it stays with its list
  through a split or a join.
- If it hasn't started, no splice moves it: its first step is to whatever is then first in its list.
- While it's waiting, it steps to any item that's moved to its end, even one that it has seen before. A
  sort doesn't count, and nor does a splice that leaves the range where it was.
- If its list is removed, it stays open, and finds nothing until it's put on an item by `seek`.

### Lane cursors
- One belongs for life to the list that it was opened on. It's on an item or in a gap, where it has no
  current item. Each end of a list is a gap, and it starts in the one before its first item.
- A step puts it on the nearest item ahead, or else in the gap at that end. A turn doesn't move it.
- When items leave, it's left in the gap that closes if it was on, between or beside them. That includes
  a splice within one list, but not one that leaves the range where it was.
- Whatever arrives in its gap lands ahead of it, whichever way it faces.
- A sort keeps the number of items behind it, not counting one that it's on. It stays on that item only
  if the item keeps its position.
- A seek to an item of another list is refused, after the checks for a closed cursor and a removed item.
- If its list is removed, it stays open and finds nothing, and every seek is refused.
