import splicelist { Direction, Store }
import ./letters { add_list, item, rest_of_walk, spelled }

test "cursors walk in either direction, each at its own pace" {
  var store = Store<Char>.new()
  list = add_list(edit store, "abc")
  forward = store.open_cursor(list)
  backward = store.open_cursor(list, :backward)
  expect store.current(forward) is none

  expect store.step(forward) == item(store, 'a') and store.current(forward) == item(store, 'a')
  expect rest_of_walk(edit store, backward) == "cba" and rest_of_walk(edit store, forward) == "bc"
  expect store.current(forward) is none and store.step(forward) is none
}

test "a cursor whose item is removed resumes at the next survivor in its direction" {
  var store = Store<Char>.new()
  list = add_list(edit store, "abcdefg")
  forward = store.open_cursor(list)
  backward = store.open_cursor(list, :backward)
  for _ in 0..4 { _ = (store.step(forward), store.step(backward)) }

  for letter in "dce".chars { _ = store.remove(item(store, letter)) }
  expect store.current(forward) is none and store.current(backward) is none
  expect rest_of_walk(edit store, forward) == "fg" and rest_of_walk(edit store, backward) == "ba"
}

type Event = step(u8) | remove(u8)

// The spec's rule, with no links: a cursor is a position in the original list, and a step takes it
// to the next position whose item is still there.
test "whatever is removed, each step is to the next survivor" (
  directions: [Direction; 3],
  events: List<Event>,
) {
  var store = Store<Int>.new(), is_alive = [true; 8]
  list = store.new_list()
  items = List.filled_by(8, at => store.insert(at, :back(list)))
  cursors = directions.map(direction => store.open_cursor(list, direction))
  var positions = directions.map(direction => if direction is :forward { -1 } else { 8 })

  for event in events {
    match event {
      :remove(pick) => {
        _ = store.remove(items[pick % 8])
        is_alive[pick % 8] = false
      }
      :step(pick) => {
        edit at = positions[pick % 3]
        stride = if directions[pick % 3] is :forward { 1 } else { -1 }
        at += stride
        while is_alive.get(at) == false { at += stride }
        expect store.step(cursors[pick % 3]) == items.get(at)
      }
    }
  }
}

test "a cursor sees what's inserted ahead of it, and not what's behind" {
  var store = Store<Char>.new()
  list = add_list(edit store, "bd")
  cursor = store.open_cursor(list)
  a = store.insert('a', :front(list))
  expect store.step(cursor) == a

  _ = store.insert('x', :before(a))
  _ = store.insert('y', :after(a))
  expect rest_of_walk(edit store, cursor) == "ybd"
}

test "a cursor goes with its item to another list" {
  var store = Store<Char>.new()
  cursor = store.open_cursor(add_list(edit store, "abc"))
  other = add_list(edit store, "xy")
  a = try store.step(cursor)

  store.splice(a, item(store, 'b'), :front(other))
  expect store.current(cursor) == a and rest_of_walk(edit store, cursor) == "bxy"
}

test "a cursor says what's up next and which list it's in, without moving" {
  var store = Store<Char>.new()
  (list, other) = (add_list(edit store, "ab"), add_list(edit store, "x"))
  cursor = store.open_cursor(list)
  a = item(store, 'a')
  expect store.up_next(cursor) == a and store.list_of_cursor(cursor) == list
  expect store.step(cursor) == a

  store.splice(a, a, :front(other))
  expect store.up_next(cursor) == item(store, 'x') and store.list_of_cursor(cursor) == other

  _ = store.remove_list(other)
  expect store.up_next(cursor) is none and store.list_of_cursor(cursor) is none
}

test "a cursor whose list is removed doesn't wander into a later list" {
  var store = Store<Char>.new()
  list = add_list(edit store, "ab")
  cursor = store.open_cursor(list, each(Direction.all))
  for _ in 0..each(0..4) { _ = store.step(cursor) }
  _ = store.remove_list(list)

  _ = add_list(edit store, "xy")
  expect store.step(cursor) is none and store.close_cursor(cursor)
}

test "a closed cursor is refused, even once its memory is reused" {
  var store = Store<Char>.new()
  list = add_list(edit store, "ab")
  closed = store.open_cursor(list)
  expect store.close_cursor(closed)

  open = store.open_cursor(list)
  expect store.step(closed) fails :no_such_cursor
  expect store.current(closed) fails :no_such_cursor
  expect store.up_next(closed) fails :no_such_cursor
  expect store.list_of_cursor(closed) fails :no_such_cursor
  expect not store.close_cursor(closed) and rest_of_walk(edit store, open) == "ab"
}

test "a worker that has emptied its lane sees the next job" {
  var store = Store<Char>.new()
  lane = add_list(edit store, "a")
  worker = store.open_cursor(lane)
  _ = store.remove(try store.step(worker))
  if each(true, false) { expect store.step(worker) is none }

  _ = store.insert('b', :back(lane))
  _ = store.insert('c', :back(lane))
  expect rest_of_walk(edit store, worker) == "bc"
}

test "a cursor at an end steps to what's spliced or joined there, and to nothing else" {
  var store = Store<Char>.new()
  list = add_list(edit store, "m")
  other = add_list(edit store, "abxyz")
  forward = store.open_cursor(list)
  backward = store.open_cursor(list, :backward)
  expect rest_of_walk(edit store, forward) == "m" and rest_of_walk(edit store, backward) == "m"

  store.splice(item(store, 'm'), item(store, 'm'), :back(list))
  expect store.step(forward) is none and store.step(backward) is none

  store.splice(item(store, 'a'), item(store, 'b'), :front(list))
  expect rest_of_walk(edit store, forward) == "" and rest_of_walk(edit store, backward) == "ba"

  store.join(list, other)
  expect rest_of_walk(edit store, forward) == "xyz" and rest_of_walk(edit store, backward) == ""
}

test "a cursor is put on an item, and turned around there" {
  var store = Store<Char>.new()
  cursor = store.open_cursor(store.new_list())
  _ = add_list(edit store, "abcd")
  store.seek(cursor, item(store, 'c'))
  store.turn(cursor)
  expect store.current(cursor) == item(store, 'c') and store.direction(cursor) == :backward
  expect rest_of_walk(edit store, cursor) == "ba"

  store.turn(cursor)
  expect rest_of_walk(edit store, cursor) == "abcd"
}

test "a cursor that turns after its item was removed resumes on the other side" {
  var store = Store<Char>.new()
  cursor = store.open_cursor(add_list(edit store, "abc"))
  (removed, expected) = each(('a', ""), ('b', "a"), ('c', "ba"))
  store.seek(cursor, item(store, removed))
  _ = store.remove(item(store, removed))
  store.turn(cursor)
  expect rest_of_walk(edit store, cursor) == expected
}

test "a cursor that hasn't started stays in its list when all the items are spliced away" {
  var store = Store<Char>.new()
  (list, other) = (add_list(edit store, "ABC"), store.new_list())
  player = store.open_cursor(list)
  store.splice(item(store, 'A'), item(store, 'C'), :back(other))
  expect store.list_of_cursor(player) == list and store.up_next(player) is none

  _ = store.insert('X', :back(list))
  _ = store.insert('Y', :front(list))
  expect rest_of_walk(edit store, player) == "YX"
}

test "a cursor that has finished stays in its list through a split, and sees what's joined back" {
  var store = Store<Char>.new()
  list = add_list(edit store, "ABC")
  player = store.open_cursor(list)
  expect rest_of_walk(edit store, player) == "ABC"

  rest = store.split(:after(item(store, 'A')))
  expect store.list_of_cursor(player) == list and store.up_next(player) is none
  store.join(list, rest)
  expect rest_of_walk(edit store, player) == "BC"
}

// ## How far an ordinary cursor belongs to its survivor or its arrival

test "a worker that had caught up stays in its lane, if the job that arrived is moved to another" {
  var store = Store<Char>.new()
  (lane, other) = (add_list(edit store, ""), add_list(edit store, "xy"))
  worker = store.open_cursor(lane)
  expect store.step(worker) is none

  a = store.insert('a', :back(lane))
  _ = store.insert('b', :back(lane))
  store.splice(a, a, :front(other))
  expect rest_of_walk(edit store, worker) == "b"
}

test "a worker that had caught up passes over what's put before the job that arrived" {
  var store = Store<Char>.new()
  lane = add_list(edit store, "")
  worker = store.open_cursor(lane)
  expect store.step(worker) is none

  _ = store.insert('b', :back(lane))
  if each(true, false) {
    _ = store.insert('a', :front(lane))
  } else {
    _ = store.insert('a', :back(lane))
    store.sort(lane, (left, right) => left < right)
  }

  expect rest_of_walk(edit store, worker) == "b"
}

test "a cursor whose item was removed follows the survivor through a split or a join" {
  var store = Store<Char>.new()
  list = add_list(edit store, "abc")
  cursor = store.open_cursor(list)
  other = add_list(edit store, "xy")
  _ = store.remove(try store.step(cursor))

  store.join(other, if each(true, false) { store.split(:front(list)) } else { list })
  expect store.list_of_cursor(cursor) == other and rest_of_walk(edit store, cursor) == "bc"
}

test "a cursor whose item was removed skips nothing when the survivor is moved to the back" {
  var store = Store<Char>.new()
  list = add_list(edit store, "ABC")
  player = store.open_cursor(list)
  _ = store.remove(try store.step(player))

  store.splice(item(store, 'B'), item(store, 'B'), :back(list))
  expect store.up_next(player) == item(store, 'C') and rest_of_walk(edit store, player) == "CB"
}

test "a cursor whose item was removed stays in its list when the survivor is moved to another" {
  var store = Store<Char>.new()
  (list, other) = (add_list(edit store, "ABC"), store.new_list())
  player = store.open_cursor(list)
  _ = store.remove(try store.step(player))

  store.splice(item(store, 'B'), item(store, 'B'), :back(other))
  _ = store.remove_list(other)
  expect store.list_of_cursor(player) == list and rest_of_walk(edit store, player) == "C"
}

test "a backward cursor whose survivors are all moved away waits at the front" {
  var store = Store<Char>.new()
  (list, other) = (add_list(edit store, "ABCD"), store.new_list())
  player = store.open_cursor(list, :backward)
  _ = store.remove(try store.step(player))

  a = item(store, 'A')
  store.splice(item(store, 'B'), item(store, 'C'), :back(other))
  expect store.up_next(player) == a

  store.splice(a, a, :back(other))
  expect store.list_of_cursor(player) == list and store.step(player) is none
  x = store.insert('X', :front(list))
  expect store.step(player) == x
}

test "a cursor that had caught up skips nothing when the first arrival is moved to the back" {
  var store = Store<Char>.new()
  list = store.new_list()
  player = store.open_cursor(list)
  expect store.step(player) is none

  x = store.insert('X', :back(list))
  _ = store.insert('Y', :back(list))
  store.splice(x, x, :back(list))
  expect rest_of_walk(edit store, player) == "YX"
}

test "a cursor whose item was removed goes with a range that's on both sides of it" {
  var store = Store<Char>.new()
  (list, other) = (add_list(edit store, "ABCD"), store.new_list())
  player = store.open_cursor(list)
  a = try store.step(player)
  _ = store.remove(try store.step(player))

  c = item(store, 'C')
  store.splice(c, c, :after(a))
  expect store.up_next(player) == c

  store.splice(a, c, :back(other))
  expect store.list_of_cursor(player) == other and store.up_next(player) == c

  store.join(list, other)
  expect spelled(store, list) == "DAC" and store.list_of_cursor(player) == list
  expect rest_of_walk(edit store, player) == "C"
}

test "a cursor that a splice left behind is turned in the gap that closed" {
  var store = Store<Char>.new()
  (list, other) = (add_list(edit store, "ABCD"), store.new_list())
  player = store.open_cursor(list)
  for letter in "AB".chars { expect store.step(player) == item(store, letter) }

  _ = store.remove(item(store, 'B'))
  store.splice(item(store, 'C'), item(store, 'C'), :back(other))
  expect store.up_next(player) == item(store, 'D')
  store.turn(player)
  expect rest_of_walk(edit store, player) == "A"
}
