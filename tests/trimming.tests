import splicelist { Store }
import ./letters { add_list, item, rest_of_walk, spelled }

test "a trim with nothing to give back changes nothing" {
  var store = Store<Char>.new()
  store.trim()
  store.trim()
  list = add_list(edit store, "AB")
  store.trim()
  expect spelled(store, list) == "AB"
}

test "the survivors of a burst keep their handles through a trim" {
  var store = Store<Int>.new()
  list = store.new_list()
  items = List.filled_by(1000, at => store.insert(at + 1, :back(list)))
  for at, id in items {
    if at + 1 is not 1 | 500 | 1000 { _ = store.remove(id) }
  }

  store.trim()
  expect store.values(list).map(value => value) == [1, 500, 1000]
  store.splice(items[999], items[999], :front(list))
  expect store.values(list).map(value => value) == [1000, 1, 500]
}

test "a trim leaves cursors in their gap" {
  var store = Store<Char>.new()
  list = add_list(edit store, "ABCDE")
  cursors = [store.open_lane_cursor(list), store.open_cursor(list)]
  for cursor in cursors {
    for letter in "ABCD".chars { expect store.step(cursor) == item(store, letter) }
  }

  for letter in "DE".chars { _ = store.remove(item(store, letter)) }
  store.trim()
  for cursor in cursors {
    expect store.current(cursor) is none and store.up_next(cursor) is none
    store.turn(cursor)
    expect rest_of_walk(edit store, cursor) == "CBA"
  }
}

test "a removed item's handle finds nothing once a trimmed store has grown again" {
  var store = Store<Char>.new()
  burst = add_list(edit store, "ABC")
  removed = store.items(burst).list()
  _ = store.remove_list(burst)
  for _ in 0..each(1, 2) { store.trim() }

  list = add_list(edit store, "WXYZ")
  for id in removed { expect store.get(id) is none and store.remove(id) is none }
  expect spelled(store, list) == "WXYZ"
}

test "a lane cursor that had walked its list steps to what's inserted after a trim" {
  var store = Store<Char>.new()
  lane = add_list(edit store, "ABCDE")
  worker = store.open_lane_cursor(lane)
  for _ in 0..5 { _ = store.step(worker) }

  store.trim()
  x = store.insert('X', :back(lane))
  expect store.step(worker) == x
}

test "an ordinary cursor that had walked its list steps to what's inserted after a trim" {
  var store = Store<Char>.new()
  list = add_list(edit store, "ABC")
  player = store.open_cursor(list)
  expect rest_of_walk(edit store, player) == "ABC"

  store.trim()
  for letter in "XY".chars { _ = store.insert(letter, :back(list)) }
  expect rest_of_walk(edit store, player) == "XY"
}

test "a copy of a store keeps its items and cursors when the original is trimmed" {
  var store = Store<Char>.new()
  lane = add_list(edit store, "ABC")
  worker = store.open_lane_cursor(lane)
  (a, b, c) = (item(store, 'A'), item(store, 'B'), item(store, 'C'))
  for job in [a, b] { expect store.step(worker) == job }

  var snapshot = copy store
  for job in [b, c] { _ = store.remove(job) }
  store.trim()
  x = store.insert('X', :back(lane))
  expect store.get(b) is none and store.step(worker) == x
  expect snapshot.get(b) == 'B' and snapshot.current(worker) == b and snapshot.step(worker) == c
}
