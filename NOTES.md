# Notes

## Open questions about the spec
- **Does a cursor follow its item to another list?** The spec only speaks of removals. Here it does,
  as a handle does, so a playlist's "now playing" stays on its song wherever the song is moved.
- **What if no survivor is left in a cursor's direction?** Here it waits at that end of the list, and
  resumes at the first item that arrives there.
- **Should a cursor that's between items belong to its next item, or stay in its gap?** Here it belongs
  to the survivor or the arrival before it has stepped there. So if that job is moved to another lane,
  the worker goes too and never sees its own lane again, and it misses a job that's inserted or sorted
  in front of that one. If it stayed in its gap, it would keep its lane, but wouldn't always resume at
  the item that was next when its own was removed.
- **Is a splice before the range's own first item "into its own range"?** Here it is, and so is one
  after its last item. The same gap, named from outside the range, is allowed and changes nothing.
- **Should a store refuse another store's handles?** Here it can't tell, so `remove` with the wrong
  store's handle may remove an unrelated item. Telling would take an id in every handle, which the
  caller or a random number would have to supply, and a copy of a store would still share it.
- **Should a refused insert give its value back?** Here it drops it, which loses one that can't be
  copied, unless the caller checks the place first. The alternative is a failure that holds the value.

## Rules that must always hold
1. Every item is in exactly one list, once. No move, split, join or sort loses or repeats one.
2. Walking a list backward gives the reverse of walking it forward.
3. My handle finds my item wherever it's moved. Once the item is removed, the handle finds nothing,
   and never some other item. Nor does a removed list's handle, or a closed cursor's, work again.
4. A splice into its own range is refused. A refused request says why, and changes nothing.
5. A cursor whose item is removed resumes at the next survivor in its direction, and skips nothing.
6. A sort puts the items in order, and equal ones stay in the order they had.
7. No call panics or runs forever, whatever handles it's given.

## Other rules
- If a cursor is turned after its item was removed, it resumes on the other side of the gap.
- A cursor that hasn't started, or is waiting at an end where nothing has arrived yet, stays with its
  list through a split or a join.
- A waiting cursor steps to any item that's moved to its end, even one that it has seen before. A
  sort doesn't count, and nor does a splice that leaves the range where it was.
- A cursor whose list is removed stays open, and finds nothing until it's put on an item by `seek`.
