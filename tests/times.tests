// Each of these takes a moment. If its calls took longer than they should, it would run out of
// time.

import splicelist { Store }

test "a list is emptied one item at a time, with a cursor on every item" {
  var store = Store<Int>.new()
  list = store.new_list()
  items = List.filled_by(100_000, value => store.insert(value, :back(list)))
  cursors = items.map(_ => store.open_cursor(list))
  for at, item in items { store.seek(cursors[at], item) }

  for item in items { _ = store.remove(item) }
  arrival = store.insert(0, :back(list))
  for cursor in cursors { expect store.step(cursor) == arrival }
}

test "two neighbors of a long list are refused as a backward range, again and again" {
  var store = Store<Int>.new()
  list = store.new_list()
  items = List.filled_by(300_000, value => store.insert(value, :back(list)))
  for at in 1..items.size {
    expect store.splice(items[at], items[at - 1], :back(list)) fails :range_is_backward
  }
}

test "inserts find the room that a trim kept, without each searching the store" {
  var store = Store<Int>.new()
  list = store.new_list()
  items = List.filled_by(400_000, value => store.insert(value, :back(list)))
  for at in 0..items.size by 2 { _ = store.remove(items[at]) }
  store.trim()
  for _ in items { _ = store.insert(0, :back(list)) }
  expect store.size(list) == 600_000
}

test "a list is spliced away one item at a time, with a cursor about to step to every item" {
  var store = Store<Int>.new()
  (list, other) = (store.new_list(), store.new_list())
  items = List.filled_by(100_000, value => store.insert(value, :back(list)))
  cursors = items.map(_ => store.open_cursor(list))
  for at, item in items {
    removed = store.insert(0, :before(item))
    store.seek(cursors[at], removed)
    _ = store.remove(removed)
  }

  for item in items { store.splice(item, item, :back(other)) }
  arrival = store.insert(0, :back(list))
  for cursor in cursors { expect store.step(cursor) == arrival }
}
