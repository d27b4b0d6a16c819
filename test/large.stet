// Runs each operation on a million items, checks what comes out, and prints how long it took. One
// that walked a whole list, or every cursor, where it shouldn't would take hours here.

import random
import splicelist { ItemId, ListId, Store }
import ./support/stores { add_list, cursors_on }

const count = 1_000_000

fn timed<E>(name: Str, work: fn() fails E) fails E {
  start = Clock.monotonic()
  work()
  Console.print("{name}: {(Clock.monotonic() - start).ms()} ms")
}

// Panics unless the list holds 0, 1, 2 and so on, in both directions.
fn check_counts_up(store: Store<Int>, list: ListId<Int>) {
  var expected = 0
  for value in store.values(list) {
    if value != expected { panic("the forward walk is out of order") }
    expected += 1
  }

  if expected != count or store.size(list) != count { panic("the list has the wrong size") }
  for value in store.values(list, :backward) {
    expected -= 1
    if value != expected { panic("the backward walk is out of order") }
  }

  if expected != 0 { panic("the backward walk ended early") }
}

// Splits off ten items at a time from the front, and then joins each piece onto the front again.
fn split_and_join(edit store: Store<Int>, list: ListId<Int>, items: [ItemId<Int>]) {
  var pieces: List<ListId<Int>> = [list]
  for at in 10..count by 10 { pieces.push(store.split(:before(items[at]))) }
  for at in reverse 1..pieces.size { store.join(pieces[at - 1], pieces[at]) }
}

// The same from the back, where it's the other side of each split and join that's the shorter.
fn split_and_join_at_back(edit store: Store<Int>, list: ListId<Int>, items: [ItemId<Int>]) {
  var pieces = List<ListId<Int>>()
  for at in 10..count by 10 { pieces.push(store.split(:before(items[count - at]))) }
  for piece in reverse pieces { store.join(list, piece) }
}

// Edits the front of a list while a crowd of cursors waits at its back, and a second crowd hasn't
// started. Then checks that an arrival at the back reaches all of the first.
fn edit_beside_idle_cursors(edit store: Store<Int>) {
  list = store.new_list()
  waiting = List.filled_by(count, _ => store.open_cursor(list))
  unstarted = List.filled_by(count, _ => store.open_cursor(list))
  first = store.insert(0, :back(list))
  for cursor in waiting {
    while store.step(cursor) is not none {}
  }

  for value in 0..count { _ = store.remove(store.insert(value, :front(list))) }
  last = store.insert(1, :back(list))
  for cursor in waiting {
    if store.step(cursor) != last { panic("a waiting cursor missed an arrival") }
  }

  for cursor in unstarted {
    if store.step(cursor) != first { panic("an unstarted cursor was moved") }
  }
}

// Gives every item a cursor, removes the even items, and checks where each cursor resumes.
fn remove_under_cursors(edit store: Store<Int>, list: ListId<Int>, items: [ItemId<Int>]) {
  cursors = cursors_on(edit store, list, items, :ordinary)
  for at in 0..count by 2 { _ = store.remove(items[at]) }
  for at, cursor in cursors {
    if store.step(cursor) != items.get(at + 1 + at % 2) { panic("a cursor lost its place") }
    _ = store.close_cursor(cursor)
  }

  if store.size(list) != count / 2 { panic("the wrong items were left") }
}

// Gives every item a cursor, removes the whole list, and checks that no cursor finds anything.
fn remove_list_under_cursors(edit store: Store<Int>) {
  list = add_list(edit store, count)
  items = store.items(list).list()
  cursors = cursors_on(edit store, list, items, :ordinary)
  if store.remove_list(list).size != count { panic("the wrong values came back") }
  for cursor in cursors {
    if store.step(cursor) is not none { panic("a cursor outlived its list") }
  }
}

// Gives every job a lane cursor, and has a worker move each job to a done list, which sweeps them
// into one crowd. Then checks that they've all stayed in the lane.
fn work_under_lane_cursors(edit store: Store<Int>) {
  (lane, done) = (store.new_list(), store.new_list())
  jobs = List.filled_by(count, value => store.insert(value, :back(lane)))
  cursors = cursors_on(edit store, lane, jobs, :lane)
  worker = store.open_lane_cursor(lane)
  while store.step(worker) is some(job) { store.splice(job, job, :back(done)) }
  check_counts_up(store, done)

  store.join(lane, done)
  for cursor in cursors {
    if store.step(cursor) != jobs[0] { panic("a lane cursor missed an arrival") }
  }
}

// Gives every item a lane cursor, and checks where each is after a sort, a split and a join.
fn rearrange_under_lane_cursors(edit store: Store<Int>) {
  lane = store.new_list()
  items = List.filled_by(count, value => store.insert(value, :front(lane)))
  cursors = cursors_on(edit store, lane, items.reversed(), :lane)
  store.sort(lane, (a, b) => a < b)
  rest = store.split(:before(items[count / 4]))
  for at, cursor in cursors {
    if store.up_next(cursor) != items[..count / 4].get(at) { panic("a lane cursor lost its place") }
  }

  store.join(rest, lane)
  for cursor in cursors {
    if store.list_of_cursor(cursor) != lane { panic("a lane cursor left its list") }
    _ = store.close_cursor(cursor)
  }
}

// Makes the calls that mustn't visit each lane cursor, again and again, in a short list with a
// crowd in one of its gaps. That includes each split or join in which this list loses nothing.
fn edit_beside_idle_lane_cursors(edit store: Store<Int>) {
  lane = store.new_list()
  items = List.filled_by(3, value => store.insert(value, :back(lane)))
  cursors = cursors_on(edit store, lane, List.filled(count, items[1]), :lane)
  _ = store.remove(items[1])
  for _ in 0..count {
    store.sort(lane, (a, b) => a > b)
    store.sort(lane, (a, b) => a < b)
    empty = store.split(:back(lane))
    extra = store.insert(3, :back(empty))
    store.join(lane, empty)
    _ = (store.remove(extra), store.remove_list(empty))
  }

  for cursor in cursors {
    if store.step(cursor) != items[2] { panic("an idle lane cursor was moved") }
  }
}

// Trims a list that has lost every other item, with a cursor at each end. Then fills its holes
// again, and checks that the cursors walk it all.
fn trim_and_refill(edit store: Store<Int>) {
  list = store.new_list()
  items = List.filled_by(count, value => store.insert(value, :back(list)))
  (worker, player) = (store.open_lane_cursor(list), store.open_cursor(list, :backward))
  store.seek(worker, items[0])
  store.seek(player, items[count - 1])
  for at in 1..count - 1 by 2 { _ = store.remove(items[at]) }

  store.trim()
  for at in 1..count - 1 by 2 { _ = store.insert(at, :after(items[at - 1])) }
  check_counts_up(store, list)
  for at in 1..count {
    if store.get(store.step(worker) else panic("a walk ended early")) != at
        or store.get(store.step(player) else panic("a walk ended early")) != count - 1 - at {
      panic("a trim moved a cursor")
    }
  }
}

fn main() {
  var store = Store<Int>.new(), items = List<ItemId<Int>>(), rng = random.new(1)
  list = store.new_list()
  other = store.new_list()

  timed("insert", () => {
    for value in 0..count { items.push(store.insert(value, :back(list))) }
  })

  timed("walk both ways", () => check_counts_up(store, list))
  timed("step a cursor through", () => {
    cursor = store.open_cursor(list)
    for item in items {
      if store.step(cursor) != item { panic("the cursor lost its place") }
    }

    _ = store.close_cursor(cursor)
  })

  timed("splice all to another list and back", () => {
    store.splice(items[0], items[count - 1], :back(other))
    store.splice(items[0], items[count - 1], :back(list))
  })

  timed("split into tens and join", () => split_and_join(edit store, list, items))
  check_counts_up(store, list)

  timed("the same from the back", () => split_and_join_at_back(edit store, list, items))
  check_counts_up(store, list)

  timed("splice single items at random", () => {
    for _ in 0..count {
      (item, target) = (items[rng.below(count)], items[rng.below(count)])
      if item != target { store.splice(item, item, :before(target)) }
    }
  })

  timed("sort", () => store.sort(list, (a, b) => a < b))
  check_counts_up(store, list)

  timed(
    "remove half, with a cursor on every item",
    () => remove_under_cursors(edit store, list, items),
  )
  timed("remove the list, with a cursor on every item", () => remove_list_under_cursors(edit store))
  timed("edit beside two million idle cursors", () => edit_beside_idle_cursors(edit store))
  timed("work a lane, with a lane cursor on every job", () => work_under_lane_cursors(edit store))
  timed("sort, split and join under lane cursors", () => rearrange_under_lane_cursors(edit store))
  timed("edit beside a million idle lane cursors", () => edit_beside_idle_lane_cursors(edit store))
  timed("trim under all those cursors", () => store.trim())

  var fresh = Store<Int>.new()
  timed("trim a list with holes, refill it and walk it", () => trim_and_refill(edit fresh))
}
