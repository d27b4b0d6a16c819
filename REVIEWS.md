# Reviews

## 2027-01-07, of commit b70d680
One bug, about memory. I found no lost item, wrong order, misplaced cursor, panic or slow call.

### What I tried
These ran in a program that imports the package, apart from the first.
- 150 more random runs of 400 steps against the tests' model, with a trim after about half the steps.
- Values that are optional, empty, text, floats, uncopyable, other stores, or hold handles themselves.
- Stable sorts of two million items that were all tied, in order, reversed, alternating and random.
- Times at 250,000 and two million items: seeks among new items, cursors on each of many lists, calls
  straight after a trim, and the retry loop. None grew much faster than its size.
- The heap's bytes around bursts of a million, with cursors of both kinds facing both ways, trims
  partway through, survivors, and jobs that arrive afterward.
- Editing a store inside an `items` loop, or reading it in its own sort. Neither compiles.

### Bug 1: one job that arrives after a burst stops a trim from giving the burst's memory back
**Input.** In a `Store<Int>`, M has three items and L is empty, with a lane cursor W.
1. Insert a million items at the back of L. Step W to each and remove it, so L is empty again.
2. Insert one new job at the back of L.
3. Trim.
4. Then, a million times, insert a job at the back of L, step W and remove that oldest job. Trim after
   every thousand.

**The right answer.** The store goes back to a few KB, at step 3 or at the latest during step 4. It has
four items, and none is from the burst. README.md says that a trim "gives back the memory that removed
items took", with "two limits": an item that survives from the burst, and removed lists and closed
cursors. Neither applies. The ticket's exact promise (its point 2) doesn't reach this case, since the
new job is still there, but nor do the limits that it allows (its point 3). A worker that trims on a
timer, and always has a job waiting, would meet this.

**What it did.** These are the heap's bytes beyond those before the burst, counted as in test/memory.stet.

| | After step 1 | After step 3 | After step 4 |
|-|-|-|-|
| As above | 58,720,384 | 32,000,160 | 32,000,160 |
| With 200 jobs in step 2, and 100,000 in step 4 | 58,720,384 | 32,000,160 | 32,000,096 |
| With 200 jobs, and one more trim just before step 2 | 58,720,384 | 11,688 | 11,720 |

Removing before inserting in step 4 also leaves 32,000,160. So the memory can stay for as long as the lane
is busy, however often it's trimmed, and long after every job from step 2 has gone too.

### Stated gaps, for the owner to decide
I saw each of these. README.md or NOTES.md allows them, but they could hurt a user.
- **A handle from another store, or from before an undo, acts on an unrelated item.** Given the first
  handle of one store, `remove` on a second store removed that one's first item. After going back to an
  earlier copy and inserting, the handle of an undone item found the new item.
- **The retry loop can end with a job undone.** L is A. While A is worked, insert U at the front of L.
  That's behind the worker, so the loop ends with U still in L. README.md doesn't warn of it there.
- **An ordinary cursor can miss an item that it never saw.** It waits on an empty list. Insert X at the
  back and Y at the front, and remove X. Its next step gives none, though Y is there.
- **A refused insert drops its value,** as when its list has just been removed. One that can't be copied is lost.
- **What a trim keeps can be large.** After a burst of a million, it kept 32 MB if just the last item
  survived, 43 MB if each item had had its own list, and 70 MB if each had had a lane cursor, since closed.
- **Open cursors keep some of a burst's memory.** A million were opened beforehand, and each was put on a
  different item. With all the items removed, a trim left 16 MB more than before the burst. NOTES.md
  counts that as the cursors' memory, but README.md doesn't mention it.
- **A sort by `<=` reverses ties, with no warning.** 1a 1b 0c 1d became 0c 1d 1b 1a. A NaN leaves other
  floats out of order: by `<`, 3 NaN 1 -0 0 2 became -0 0 2 3 NaN 1.

## 2027-01-07, a second look, of commit aa7400c
I found no new bug. The code hasn't changed since the review above, so its bug 1 is still open.

### What I tried
All of it ran in programs that import the package.
- A second model, in Python, with lists of hundreds of items, both kinds of cursor, stale handles, sorts
  that fail partway, trims and copies of the store. A release agreed with it on 1.4 million calls, and
  the JavaScript and WebAssembly builds on 285,000 each.
- Releases under `must not panic`, with text, floats, optionals, tuples, variants, records and uncopyable
  values. Their comparisons included ones that fail, count their calls, answer at random or read another
  store. All passed, in three minutes at most. So did `stet prove deps`, and a user's own claims.
- The ticket's point 2, over 440 random bursts of 10,000 to a million items, with splices, splits, joins,
  sorts, trims and 16 cursors meanwhile. A trim never left more than about 40 KB extra, at any size.
- Values with a cleanup, which ran once each. Values of 64 KB, a store inside its own values, handles as
  the keys of a Map, and four tasks sharing one lane for a million jobs.
- Calls that might copy a store unseen, such as inserting a value that's read from it, or editing it in
  a record or a `Frozen`. Their times grew in step with their number.

### More gaps, for the owner to decide
I saw each of these. README.md or NOTES.md allows them, but they could hurt a user.
- **An ordinary cursor can skip a survivor, or lose its list, through an item that it never reached.** L is
  A B C, the cursor is on A, and A is removed. Move B to the back, and its steps give B and never C. Or
  move B to another list and remove that list. Then it's in no list and gives nothing, though C is still
  in L. A lane cursor gives C both times.
- **A sort can put items behind an ordinary cursor.** L is C A B, and it's on C. After a sort, its next
  step gives none, so it never sees A or B. A lane cursor gives A, B, and then C for a second time.
- **A finished cursor of either kind can be given items again.** It has walked A B C. Split after A and
  join the parts again, and it gives B and C once more. Moving B after C makes it give B again, but moving
  C before B doesn't, though both leave A C B.
- **A trim can soon leave a store nearly twice as large as no trim would.** A lane cursor has walked a million
  items, and none is removed. The heap holds 55 MB, and 32 MB after a trim. One insert and one step then
  take it to 104 MB. Without the trim, it stays at 55 MB. README.md only says that the store grows again.
