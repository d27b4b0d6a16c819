// Each of these takes a moment. If its calls took longer than they should, it would run out of
// time.

import splicelist { Store }

test "a list is emptied one item at a time, with a cursor on every item" {
  var store = Store<Int>.new()
  list = store.new_list()
  items = List.filled_by(100_000, value => store.insert(value, :back(list)))
  cursors = items.map(_ => store.open_cursor(list))
  for at, item in items { store.seek(cursors[at], item) }

  for item in items { _ = store.remove(item) }
  arrival = store.insert(0, :back(list))
  for cursor in cursors { expect store.step(cursor) == arrival }
}
