# splicelist
A family of doubly linked lists in one store, for playlists, work lanes and instruction streams. Each
item has a handle that finds it wherever it's moved. Ranges move between lists without their items
being copied, and cursors keep their place while the lists are edited.

Add it to a Stet program with `stet add PATH/TO/THIS/FOLDER local/splicelist`.

```stet
import local/splicelist { Store }

fn main() {
  var jobs = Store<Text>.new()
  today = jobs.new_list()
  later = jobs.new_list()
  wash = jobs.insert("wash", :back(today))
  dry = jobs.insert("dry", :back(today))
  fold = jobs.insert("fold", :back(today))
  shop = jobs.insert("shop", :back(today))

  // A cursor whose item is removed resumes at the next survivor.
  worker = jobs.open_cursor(today)
  _ = jobs.step(worker)  // It's now on "wash".
  _ = jobs.remove(wash)
  Console.print("{jobs.step(worker) == dry}")  // true

  // This prints "a range can't be moved next to one of its own items", and changes nothing.
  jobs.splice(dry, shop, :before(fold)) catch reason { Console.print("{reason}") }

  jobs.splice(fold, shop, :back(later))
  for job in jobs.values(later) { Console.print(job) }  // fold, shop
  _ = jobs.close_cursor(worker)
}
```
demo/main.stet is a longer example, with a playlist that's rearranged while it plays.

## The calls
A *place* is `:before(item)`, `:after(item)`, `:front(list)` or `:back(list)`. A *direction* is
`:forward`, which is the default, or `:backward`.

| Call | What it does | Time |
|-|-|-|
| `new_list()` | Adds an empty list | constant |
| `remove_list(list)` | Removes a list and its items, and returns their values | its size |
| `insert(value, place)` | Adds an item, and returns its handle | constant |
| `remove(item)` | Removes an item, and returns its value | constant |
| `get(item)` | The value, which you can change in place | constant |
| `has(item)`, `list_of(item)`, `next(item)`, `previous(item)` | Where an item is | constant |
| `has_list(list)`, `size(list)`, `first(list)`, `last(list)` | What a list holds | constant |
| `all_lists()` | Every list in the store | the most there have been |
| `items(list, direction)`, `values(list, direction)` | Handles or values, for a `for` loop | constant for each |
| `splice(first, last, place)` | Moves a range, with both ends included | the range's size |
| `split(place)` | Returns a new list with all that came after the place | the shorter part |
| `join(list, other)` | Moves all of `other` to the back of `list`, and leaves it empty | the shorter list |
| `sort(list, before)` | A stable merge sort that only changes links | n log n |
| `open_cursor(list, direction)`, `close_cursor(cursor)` | Registers a cursor, or frees it | constant |
| `step(cursor)` | Moves a cursor to its next item, and returns that | constant |
| `current(cursor)`, `direction(cursor)` | The item that it's on, and the way it faces | constant |
| `seek(cursor, item)`, `turn(cursor)` | Puts it on an item, or turns it around | constant |

Those times are amortized. An edit also takes a step for each cursor that it displaces, and none for
the other cursors. Finding that a range is backward takes a walk to the list's end. On a million
items, test/large.stet measured about 20 ns for an insert or a cursor's step, 100 ns to splice one
item at random, and a quarter of a second for a sort. A store reuses its memory, but never shrinks.

## Refusals
`get` and `remove` return none for an item that's been removed. A request that makes no sense fails
with a `Refusal`, which prints as a sentence, and the store stays as it was. A splice gives the first
of these that applies.

| Refusal | Why |
|-|-|
| `:no_such_first`, `:no_such_last` | That end of the range has been removed |
| `:no_such_item`, `:no_such_list`, `:no_such_cursor` | The handle, or the one in the place, is no longer valid |
| `:range_spans_lists` | The range's ends are in different lists |
| `:range_is_backward` | Its last item comes before its first |
| `:place_in_range` | The place is named by one of the range's own items |
| `:same_list` | A list was to be joined to itself |
| `:full` | The store already has 2^32 - 1 items, lists or cursors |

Use a handle only with the store that gave it out, or a copy of that store. In another store of the
same type, it may name some unrelated item.

## Cursors
- A new cursor is before its list's first item in its direction, so begin with a `step`.
- If its item is removed, its next step is to the nearest survivor in its direction.
- At the end of the list, `step` returns none, and the cursor waits for items to arrive there.
- It goes with its item through a splice, a split, a join or a sort, even to another list. So to move
  items out of the list that you're walking, step past each one before you move it.

## What's proved, and what's tested
These are proved for every state of the store, with values of type Int, and for calls that return:
- Every item is in exactly one list, once.
- Stepping backward undoes stepping forward, and the two walks start at each other's ends.
- A splice is refused exactly when it makes no sense, as it does if it's into its own range.
  Otherwise it moves that range to that place, and changes no other order.
- A split and a join keep every item in order. A sort loses and repeats nothing.
- A refused insert, splice, split, join or sort changes nothing, nor does a comparison that fails.
- Those calls and `remove` leave every other handle with its value. The handle of an item that was
  taken out by `remove` never finds anything again.

These are only tested, mostly by comparing a store with a plain model after every step of random runs:
- All that cursors do, including where they resume.
- That a sort's result is in order, and stable.
- That `insert` and `remove` act at the right place. It's proved for the links beneath them.
- `remove_list`'s result, the `for` loops, edits through `get`, and which reason a stale handle gets.
- That no call panics. Indexes are checked at run time.

The times are only measured, and `:full` is too large to test.
