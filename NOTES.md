# Notes

## Open questions about the spec
There are none.

## Rules that must always hold
1. Every item is in exactly one list, once. No move, split, join or sort loses or repeats one.
2. Walking a list backward gives the reverse of walking it forward.
3. My handle finds my item wherever it's moved. Once the item is removed, the handle finds nothing,
   and never some other item, even after a trim and after the store has grown again. Nor does a removed
   list's handle, or a closed cursor's, work again.
4. A splice into its own range is refused. A refused request says why, and changes nothing.
5. A cursor whose item is removed resumes at the next survivor in its direction. It misses no survivor
   that stays where it is, whatever is removed or spliced away ahead of it. A lane cursor first steps to
   anything that has arrived in the gap.
6. A sort puts the items in order, and equal ones stay in the order they had.
7. No call panics or runs forever, whatever handles it's given.
8. A lane cursor only ever gives me items that are in its own list at that moment.
9. Moving or removing other items never makes a lane cursor miss one. Short of a sort, a seek or a turn,
   an item ahead of it stays ahead until it steps there, or that item is itself moved or removed.
10. What's up next is exactly what the next step gives.
11. A trim loses nothing and moves no cursor. Every list has the same items, with the same values, in the
    same order. Every cursor has the same list, direction, current item and items ahead.
12. A lane that stays in use gets a burst's memory back. Once every item that arrived between the burst's
    start and the first trim after it has been removed, any later trim gives it back, apart from room for
    the most items held since that first trim.
13. When README.md's retry loop ends, its lane is empty, wherever jobs arrived meanwhile.

## Other rules
- A splice to the gap at its own range's edge is allowed if the place is named from outside the range. It
  changes nothing.
- An ordinary cursor that hasn't started, or is waiting at an end where nothing has arrived yet, stays with
  its list through a split or a join.
- If an ordinary cursor hasn't started, no splice moves it: its first step is to whatever is then first in
  its list.
- While an ordinary cursor is waiting, it steps to any item that's moved to its end, even one that it has
  seen before. A sort doesn't count, and nor does a splice that leaves the range where it was.
- If an ordinary cursor's list is removed, it stays open, and finds nothing until it's put on an item by
  `seek`.
- A lane cursor that's between or beside items that leave is left in the gap that closes, just as one
  that's on them is. That includes a splice within one list.
- When a sort keeps the number of items behind a lane cursor, an item that it's on isn't counted.
- A seek checks for a closed cursor first, then for a removed item, and last for an item that's outside a
  lane cursor's list.
