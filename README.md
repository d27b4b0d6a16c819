# splicelist
This Stet package is for playlists, work lanes, instruction streams and other lists whose items are moved
around while they're in use. It keeps any number of doubly linked lists in one *store*. Each item has a
*handle*, which finds it wherever it's moved. A *splice* moves a range of items, within a list or to another,
without copying them. A *cursor* walks a list, and keeps its place while the lists are edited.

It's proved that no edit loses or repeats an item, and that no call panics. How long the calls take, and how
much memory they use, is only tested. The last section says just what's proved, and where the proofs stop.

## A first program
Add the package to a Stet program with `stet add PATH/TO/THIS/FOLDER local/splicelist`. Then put this in
src/main.stet, and start it with `stet run`. It makes two lists, walks one with a cursor, and splices two
jobs to the other.

```stet
import local/splicelist { Store }

fn main() {
  var jobs = Store<Text>.new()
  today = jobs.new_list()
  later = jobs.new_list()
  wash = jobs.insert("wash", :back(today))
  dry = jobs.insert("dry", :back(today))
  fold = jobs.insert("fold", :back(today))
  shop = jobs.insert("shop", :back(today))

  // A cursor whose item is removed resumes at the next survivor.
  worker = jobs.open_cursor(today)
  _ = jobs.step(worker)  // It's now on "wash".
  _ = jobs.remove(wash)
  Console.print("{jobs.step(worker) == dry}")  // true

  // This prints "a range can't be moved next to one of its own items", and changes nothing.
  jobs.splice(dry, shop, :before(fold)) catch reason { Console.print("{reason}") }

  jobs.splice(fold, shop, :back(later))
  for job in jobs.values(later) { Console.print(job) }  // fold, shop
  _ = jobs.close_cursor(worker)
}
```
A call that makes no sense fails with a reason, as the first splice does. Here, any other failure would end
the program. demo/main.stet is a longer example, with a playlist that's rearranged while it plays.

## The calls
A *place* is `:before(item)`, `:after(item)`, `:front(list)` or `:back(list)`. A *direction* is
`:forward`, which is the default, or `:backward`. "Speed", below, says more about the times.

| Call | What it does | Time |
|-|-|-|
| `new_list()` | Adds an empty list | constant |
| `remove_list(list)` | Removes a list and its items, and returns their values | its size |
| `insert(value, place)` | Adds an item, and returns its handle | constant |
| `remove(item)` | Removes an item, and returns its value | constant |
| `get(item)` | The value, which you can change in place | constant |
| `has(item)`, `list_of(item)`, `next(item)`, `previous(item)` | Where an item is | constant |
| `has_list(list)`, `size(list)`, `first(list)`, `last(list)` | What a list holds | constant |
| `all_lists()` | Every list in the store | the most there have been |
| `items(list, direction)`, `values(list, direction)` | Handles or values, for a `for` loop | constant for each |
| `splice(first, last, place)` | Moves a range, with both ends included | the range's size, even if it's backward |
| `split(place)` | Returns a new list with all that came after the place | the shorter part |
| `join(list, other)` | Moves all of `other` to the back of `list`, and leaves it empty | the shorter list |
| `sort(list, before)` | A stable merge sort that only changes links | n log n |
| `open_cursor(list, direction)`, `close_cursor(cursor)` | Registers a cursor, or frees it | constant |
| `open_lane_cursor(list, direction)` | Registers a cursor that stays in that list | constant |
| `step(cursor)` | Moves a cursor to its next item, and returns that | constant |
| `current(cursor)`, `direction(cursor)` | The item that it's on, and the way it faces | constant |
| `up_next(cursor)` | The item that its next step would give, or none | constant |
| `list_of_cursor(cursor)` | The list that it's in, or none if that was removed | constant |
| `seek(cursor, item)`, `turn(cursor)` | Puts it on an item, or turns it around | constant |
| `trim()` | Gives back the memory that removed items took | the items that there's room for |

Use a handle only with the store that gave it out, or with a copy that was made afterward. In any
other store of the same type, it may name some unrelated item. That includes an earlier copy, so if you
undo by going back to one, throw away the handles that were given out since.

## Refusals
`get` and `remove` return none for an item that's been removed. A request that makes no sense fails
with a `Refusal`, which prints as a sentence, and the store stays as it was. A splice gives the first
of these that applies.

| Refusal | Why |
|-|-|
| `:no_such_first`, `:no_such_last` | That end of the range has been removed |
| `:no_such_item`, `:no_such_list`, `:no_such_cursor` | The handle, or the one in the place, is no longer valid |
| `:range_spans_lists` | The range's ends are in different lists |
| `:range_is_backward` | Its last item comes before its first |
| `:place_in_range` | The place is named by one of the range's own items |
| `:same_list` | A list was to be joined to itself |
| `:outside_lane` | A lane cursor was to be put on an item that isn't in its own list |
| `:full` | The store already has 2^32 - 1 items, lists or cursors |

A refused `insert` drops its value. If that can't be copied, check the place first with `has` or
`has_list`.

If a sort's comparison can itself fail with a `Refusal`, as one that reads a store can, then only
`catch _` can follow the call. To see the reason, put the sort in a function of your own and catch that.

## Cursors
There are two kinds. Every call that takes a cursor takes either, and they can share a list.
- Choose an **ordinary cursor** to keep track of an *item*, as a playlist's "now playing" does. It goes
  wherever that item is moved.
- Choose a **lane cursor** to work through a *list* whose items are moved away, retried or put in front
  of others. It keeps its place in that list.

A new cursor is before its list's first item in its direction, so begin with a `step`. A `turn` leaves a
cursor where it is, so one whose item was removed then resumes on the other side of the gap.

### Ordinary cursors
- If its item is removed, its next step is to the nearest survivor in its direction.
- At the end of the list, `step` returns none, and the cursor waits for items to arrive there.
- It goes with its item through a splice, a split, a join or a sort, even to another list. So to move
  items out of the list that you're walking, use a lane cursor.
- The survivor or the first arrival is its next item. It goes with that through a split, a join or a
  sort, and passes over what's put in front of it.
- If a spliced range begins with that next item, in the cursor's direction, the cursor stays in its list.
  The nearest item beyond the range becomes its next, and with none it waits at that end. It does go with
  a range that holds the items on both sides of it.

### Lane cursors
This worker moves each job to a "done" list. An ordinary cursor would follow the first job there.

```stet
import local/splicelist { Store }

fn main() {
  var jobs = Store<Text>.new()
  lane = jobs.new_list()
  done = jobs.new_list()
  for name in ["wash", "dry", "shop"] { _ = jobs.insert(name, :back(lane)) }

  worker = jobs.open_lane_cursor(lane)
  while jobs.step(worker) is some(job) { jobs.splice(job, job, :back(done)) }

  for job in jobs.values(done) { Console.print(job) }  // wash, dry, shop
  _ = jobs.close_cursor(worker)
}
```
- It's always on an item or in a gap, and each end of the list is a gap. In a gap, `current` is none.
- A step puts it on the nearest item ahead, or else in the gap at that end. A turn doesn't move it.
- When a removal, a splice, a split or a join takes its item out, it's left in the gap that closes.
- A splice that leaves its range where it was moves no cursor. So if a job is already last, moving it to
  the back doesn't bring it up again: the worker is still on it, and its next step gives none.
- Whatever is inserted, spliced or joined into its gap lands ahead of it, whichever way it faces.
- A sort keeps the number of items behind it. If its own item changes position, it's left in the gap.
- A seek to another list's item is refused. Once its list is removed, it finds nothing, and every seek is
  refused.

### Retrying jobs
This loop moves a job that fails to the back of its lane. It always takes the lane's first job, so it only
ends when the lane is empty. A cursor's steps could end sooner: they'd miss a job that's put behind the
cursor, and one that fails when it's already at the back.

```stet
import local/splicelist { ItemId, ListId, Store }

data Job { name: Text, failures_left: Int }

// `attempt` says whether a job succeeded. It may add more jobs, anywhere.
fn finish_jobs<E>(
  edit jobs: Store<Job>,
  lane: ListId<Job>,
  done: ListId<Job>,
  attempt: fn(edit Store<Job>, ItemId<Job>) -> Bool fails E,
) {
  while jobs.first(lane) is some(item) {
    next_list = if attempt(edit jobs, item) { done } else { lane }
    jobs.splice(item, item, :back(next_list))
  }
}

fn work(edit jobs: Store<Job>, item: ItemId<Job>) -> Bool {
  edit job = jobs.get(item) else panic("only a job that's in the lane is worked")
  Console.print(job.name)
  if job.failures_left == 0 { return true }
  job.failures_left -= 1
  false
}

fn main() {
  var jobs = Store<Job>.new()
  lane = jobs.new_list()
  done = jobs.new_list()
  for (name, failures_left) in [("A", 0), ("B", 1), ("C", 2)] {
    _ = jobs.insert(Job { name, failures_left }, :back(lane))
  }

  finish_jobs(edit jobs, lane, done, work)  // This works A, B, C, B, C, C.
  Console.print("{jobs.size(lane)} left")  // 0 left
  for job in jobs.values(done) { Console.print("{job.name} is done") }  // A, B, C
}
```

## Speed
The times in the table of calls are amortized. Cursors that are at the same spot are moved together, so
even a crowd of them only adds the logarithm of its size to a call. The exception is a split or a join,
which also takes a step for each lane cursor of the list that loses items. On a million items,
test/large.stet measured about 20 ns for an insert or a cursor's step, 100 ns to splice one item at random,
and a quarter of a second for a sort.

## Giving memory back
A store reuses its memory, but only shrinks when you call `trim()`, which is never refused. Pick any
earlier moment. If every item inserted since then has been removed, singly or with its list, a trim
leaves the store with no more memory for items than it had then, apart from a small fixed amount. That
holds even if cursors walked those items and are still open. No handle, list or cursor changes.

A lane that's never empty gets its memory back too, but that takes two trims. The first one after a burst
may keep the burst's memory. Once every item that arrived between the burst's start and that trim has been
removed, any later trim gives it back, apart from room for the most items held since that first trim. So
trim when a burst is over, and again when the jobs that were then waiting have gone. Trimming on a timer
does both.

There are three limits.
- An item that arrived between a burst's start and the first trim after it may keep that burst's memory
  for as long as it's in the store.
- The memory of removed lists and closed cursors themselves isn't given back.
- A trim may keep a fixed amount for each open cursor, and for each list, to say where cursors are. That's
  up to about 100 bytes each in a release, beyond what they took when they were new. A million cursors
  that had each been on a different item kept 16 MB, after those items had gone.

The store grows again as needed. That's part of the amortized times, but the first insert or step after
a trim may take about as long as the trim did, so trim after a burst and not after every removal. Where
items are only inserted and walked, trims never leave a store more than a quarter larger than it would be
without them, apart from a small fixed amount.

The memory goes back to Stet's allocator, which may keep some for the program to use again. So after a
burst of a million, the store is back to a few KB, but the system may still count tens of MB against the
process.

## What's proved, and what's tested
These are proved for every state of the store, within the limits under "Where the proofs stop". The
claims are on the calls in splicelist.stet, and proved.stet has those about several calls.

**Items and lists**
- Every item is in exactly one list, once.
- `items`, `values` and a new cursor's steps each give a whole list in order, and backward they give
  the reverse. `previous` undoes `next`. `all_lists` gives each list once.
- An insert, a removal, a splice, a split or a join makes just the change that was asked for, and
  leaves every other list as it was. `remove_list` returns its values in order.
- A handle finds its value until its item is removed, wherever that's moved. An edit through `get`
  changes just that value.
- The handle of a removed item, a removed list or a closed cursor never works again.

**Refusals**
- A request that makes sense is carried out. Any other gets the first refusal that applies, and
  changes nothing. That includes a splice into its own range.
- `:full` only comes when all 2^32 - 1 slots for items, for lists or for cursors are taken. A slot also
  counts as taken once its handles run out, which needs 2^64 - 1 removals from the store.

**Cursors**
- A cursor is never on an item that's been removed. After a removal, it has the same items ahead of it,
  apart from that one. So if its own item is removed, its next step is to the nearest survivor in its
  direction.
- `up_next` is exactly what the next step gives, and `list_of_cursor` is the list that it's in.
- When a range that's wholly ahead of a cursor is spliced, the cursor stays in its list, and every other
  item that was ahead of it still is.
- An ordinary cursor stays with the item that it's on through every move. If it's waiting at an end, the
  first item to arrive there becomes its next.
- After a turn, the items ahead of a cursor are exactly those that were behind it.
- A step, a seek or a turn moves no other cursor, and changes no list.

**Lane cursors**
- One stays in the list that it was opened on, or is in none once that's removed. `step`, `current` and
  `up_next` only give items that are in that list, and a seek to any other item is refused.
- When a removal, a splice, a split or a join takes its item out, it's left in the gap that closes. A
  splice that leaves the item where it was doesn't move the cursor.
- An item that's ahead of it stays ahead until the cursor steps there, or that item is itself moved or
  removed. Only a sort, a seek or a turn can change that.
- A sort keeps the number of items behind it. It stays on its item if that keeps its position, and
  otherwise it's left in a gap.

**Sorting**
- A sort loses and repeats nothing, and touches no other list. If its comparison fails, nothing changes.
- If the comparison is consistent and can't fail, the items end up in order, and equal ones keep the
  order they had. Consistent means that it ranks the values as `<` or `>` ranks whole numbers. That
  rules out `<=` and `>=`, which reverse equal items, and floats that include a NaN.

**Trimming**
- A trim loses nothing: every list has the same items, with the same values, in the same order.
- A trim moves no cursor: each has the same list, direction, current item and items ahead.
- A removed item's handle doesn't work again after a trim, however the store then grows.

**Safety**
- No call panics, and every call ends.

### Where the proofs stop
- They're for values of type Int, and for the comparisons in proved.stet: one by any table of ranks,
  and one that can fail. The code is the same for other types. A panic or an endless loop in your own
  comparison isn't ruled out, and nor is running out of memory.
- Your build doesn't prove any of this again, so it still checks some indexes at run time. If it says
  `must not panic`, it does prove what that needs, for your types, which takes a minute or two at first.
- Nothing stops a handle from being used with the wrong store, or with an earlier copy of its own.
- The claims are written in the terms of terms.stet, orders.stet, cursors/stands.stet, cursors/rules.stet
  and cursors/ahead.stet, and of `has`, `has_list` and `get`. A mistake there would change what they say.
  So the tests also compare a store with a plain model, which shares none of that, after every step of
  random runs.

### Only tested
- The store works for values of other types, including those that can't be copied.
- A comparison that could fail, but doesn't, gives a stable sort. One whose answers change from call to
  call loses nothing.
- What arrives in a lane cursor's gap lands ahead of it. The tests try every insert, splice and join among
  a few items, with a lane cursor facing each way in every gap.
- A trim gives memory back. test/memory.stet counts the heap's bytes around bursts of a million, and
  around drawn bursts in a lane that's never empty.
- Trims don't make a growing store much larger. That script compares drawn runs with and without them.
- The retry loop ends with its lane empty and every job done once. test/retry_loop.sh runs that example
  with drawn failures, and with jobs that arrive at either end or beside the one being worked.
- Each refusal prints as its own sentence.
- The calls take the times in the table. test/large.stet runs the edits and walks on a million items, where
  one that took a step for every item or every cursor wouldn't finish. test/patterns.stet repeats drawn
  patterns of calls, even refused ones, among crowds of either kind of cursor. Neither would notice a call
  that was a few times slower.
- The three programs on this page run as shown. test/importer.sh releases each in a project of its own.

`:full` is too large to test, so it's only proved.
