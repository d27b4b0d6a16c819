# Notes

## Open questions about the spec
- **Does a cursor follow its item to another list?** The spec only speaks of removals. Here it does,
  as a handle does, so a playlist's "now playing" stays on its song wherever the song is moved.
- **What if no survivor is left in a cursor's direction?** Here it waits at that end of the list, and
  resumes at whatever arrives there, so a worker doesn't miss a job that's added after it caught up.
- **Is a splice before the range's own first item "into its own range"?** Here it is, and so is one
  after its last item. The same gap, named from outside the range, is allowed and changes nothing.

## Rules that must always hold
1. Every item is in exactly one list, once. No move, split, join or sort loses or repeats one.
2. Walking a list backward gives the reverse of walking it forward.
3. My handle finds my item wherever it's moved. Once the item is removed, the handle finds nothing,
   and never some other item. Nor does a removed list's handle, or a closed cursor's, work again.
4. A splice into its own range is refused. A refused request says why, and changes nothing.
5. A cursor whose item is removed resumes at the next survivor in its direction, and skips nothing.
6. A sort puts the items in order, and equal ones stay in the order they had.
7. No call panics or runs forever, whatever handles it's given.

## Other rules
- A cursor whose item was removed belongs to the survivor from then on. It goes where that item is
  moved, and doesn't see what's inserted into the gap behind it.
- If such a cursor is turned, it resumes at the nearest item on the other side of the gap.
- A cursor that hasn't started, or is waiting at an end, stays with its list through a split or a join.
- A waiting cursor steps to any item that's moved to its end, even one that it has seen before. A
  sort doesn't count, and nor does a splice that leaves the range where it was.
- A cursor whose list is removed stays open, and finds nothing until it's put on an item by `seek`.
- A refused insert drops the value that it was given.
