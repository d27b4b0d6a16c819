// Runs each operation on a million items, checks what comes out, and prints how long it took. One
// that walked a whole list, or every cursor, where it shouldn't would take hours here.

import random
import splicelist { ItemId, ListId, Store }

const count = 1_000_000

fn timed<E>(name: Str, work: fn() fails E) fails E {
  start = Clock.monotonic()
  work()
  Console.print("{name}: {(Clock.monotonic() - start).ms()} ms")
}

// Panics unless the list holds 0, 1, 2 and so on, in both directions.
fn check_counts_up(store: Store<Int>, list: ListId<Int>) {
  var expected = 0
  for value in store.values(list) {
    if value != expected { panic("the forward walk is out of order") }
    expected += 1
  }

  if expected != count or store.size(list) != count { panic("the list has the wrong size") }
  for value in store.values(list, :backward) {
    expected -= 1
    if value != expected { panic("the backward walk is out of order") }
  }

  if expected != 0 { panic("the backward walk ended early") }
}

// Splits off ten items at a time from the front, and then joins each piece onto the front again.
fn split_and_join(edit store: Store<Int>, list: ListId<Int>, items: [ItemId<Int>]) {
  var pieces: List<ListId<Int>> = [list]
  for at in 10..count by 10 { pieces.push(store.split(:before(items[at]))) }
  for at in reverse 1..pieces.size { store.join(pieces[at - 1], pieces[at]) }
}

// Gives every item a cursor, removes the even items, and checks where each cursor resumes.
fn remove_under_cursors(edit store: Store<Int>, list: ListId<Int>, items: [ItemId<Int>]) {
  cursors = items.map(_ => store.open_cursor(list))
  for at, item in items { store.seek(cursors[at], item) }
  for at in 0..count by 2 { _ = store.remove(items[at]) }
  for at, cursor in cursors {
    if store.step(cursor) != items.get(at + 1 + at % 2) { panic("a cursor lost its place") }
    _ = store.close_cursor(cursor)
  }
}

// Gives every item a cursor, removes the whole list, and checks that no cursor finds anything.
fn remove_list_under_cursors(edit store: Store<Int>, list: ListId<Int>) {
  items = store.items(list).list()
  cursors = items.map(_ => store.open_cursor(list))
  for at, item in items { store.seek(cursors[at], item) }
  if store.remove_list(list).size != count / 2 { panic("the wrong items were left") }
  for cursor in cursors {
    if store.step(cursor) is not none { panic("a cursor outlived its list") }
  }
}

fn main() {
  var store = Store<Int>.new(), items = List<ItemId<Int>>(), rng = random.new(1)
  list = store.new_list()
  other = store.new_list()

  timed("insert", () => {
    for value in 0..count { items.push(store.insert(value, :back(list))) }
  })

  timed("walk both ways", () => check_counts_up(store, list))
  timed("step a cursor through", () => {
    cursor = store.open_cursor(list)
    for item in items {
      if store.step(cursor) != item { panic("the cursor lost its place") }
    }

    _ = store.close_cursor(cursor)
  })

  timed("splice all to another list and back", () => {
    store.splice(items[0], items[count - 1], :back(other))
    store.splice(items[0], items[count - 1], :back(list))
  })

  timed("split into tens and join", () => split_and_join(edit store, list, items))
  check_counts_up(store, list)

  timed("splice single items at random", () => {
    for _ in 0..count {
      (item, target) = (items[rng.below(count)], items[rng.below(count)])
      if item != target { store.splice(item, item, :before(target)) }
    }
  })

  timed("sort", () => store.sort(list, (a, b) => a < b))
  check_counts_up(store, list)

  timed(
    "remove half, with a cursor on every item",
    () => remove_under_cursors(edit store, list, items),
  )
  timed(
    "remove the list, with a cursor on every item",
    () => remove_list_under_cursors(edit store, list),
  )
}
