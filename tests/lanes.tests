import splicelist { Direction, ItemId, Place, Store }
import ./letters { add_list, item, rest_of_walk, spelled }

test "a lane cursor walks to the gap at the end, and back again" {
  var store = Store<Char>.new()
  (direction, there, back) = each((Direction.forward, "ABC", "CBA"), (:backward, "CBA", "ABC"))
  worker = store.open_lane_cursor(add_list(edit store, "ABC"), direction)
  expect store.current(worker) is none and store.direction(worker) == direction
  expect rest_of_walk(edit store, worker) == there
  expect store.current(worker) is none and store.step(worker) is none

  store.turn(worker)
  expect rest_of_walk(edit store, worker) == back
}

test "urgent jobs that arrive in a lane cursor's gap land ahead of it" {
  var store = Store<Char>.new()
  lane = add_list(edit store, "ABC")
  worker = store.open_lane_cursor(lane)
  a = try store.step(worker)
  expect store.remove(try store.step(worker)) == 'B'

  x = store.insert('X', :after(a))
  _ = store.insert('Y', :before(x))
  expect spelled(store, lane) == "AYXC" and rest_of_walk(edit store, worker) == "YXC"

  z = store.insert('Z', :after(item(store, 'C')))
  expect store.step(worker) == z
}

test "a lane cursor is only put on an item of its own list" {
  var store = Store<Char>.new()
  worker = store.open_lane_cursor(add_list(edit store, "AB"))
  _ = add_list(edit store, "XY")
  (a, b, x, y) = (item(store, 'A'), item(store, 'B'), item(store, 'X'), item(store, 'Y'))
  expect store.step(worker) == a
  _ = store.remove(y)

  expect store.seek(worker, y) fails :no_such_item
  expect store.seek(worker, x) fails :outside_lane
  expect store.current(worker) == a
  store.seek(worker, b)
  expect store.current(worker) == b

  expect store.close_cursor(worker)
  expect store.seek(worker, each(x, y)) fails :no_such_cursor
  expect store.up_next(worker) fails :no_such_cursor
  expect store.list_of_cursor(worker) fails :no_such_cursor
}

test "once its list is removed, a lane cursor never finds anything again" {
  var store = Store<Char>.new()
  lane = add_list(edit store, "AB")
  (worker, player) = (store.open_lane_cursor(lane), store.open_cursor(lane))
  for cursor in [worker, player] { expect store.step(cursor) == item(store, 'A') }

  _ = store.remove_list(lane)
  later = add_list(edit store, "X")
  for cursor in [worker, player] {
    expect store.list_of_cursor(cursor) is none and store.up_next(cursor) is none
    expect store.step(cursor) is none
  }

  expect store.seek(worker, item(store, 'X')) fails :outside_lane
  store.seek(player, item(store, 'X'))
  expect store.list_of_cursor(player) == later
  expect store.open_lane_cursor(lane) fails :no_such_list
}

test "lane cursors stay in their lists through a split and a join" {
  var store = Store<Char>.new()
  lane = add_list(edit store, "ABCD")
  worker = store.open_lane_cursor(lane)
  for letter in "ABC".chars { expect store.step(worker) == item(store, letter) }

  rest = store.split(:before(item(store, 'B')))
  expect spelled(store, rest) == "BCD"
  expect store.list_of_cursor(worker) == lane and store.up_next(worker) is none

  visitor = store.open_lane_cursor(rest)
  expect store.step(visitor) == item(store, 'B')
  store.join(lane, rest)
  expect rest_of_walk(edit store, worker) == "BCD"
  expect store.list_of_cursor(visitor) == rest and store.step(visitor) is none

  x = store.insert('X', :front(rest))
  expect store.step(visitor) == x
}

test "a list that reuses a removed one's memory has none of its lane cursors" {
  var store = Store<Char>.new()
  removed = add_list(edit store, "A")
  (stranded, closed) = (store.open_lane_cursor(removed), store.open_lane_cursor(removed))
  _ = store.remove_list(removed)

  lane = add_list(edit store, "XY")
  workers = List.filled_by(2, _ => store.open_lane_cursor(lane))
  for worker in workers { store.seek(worker, item(store, 'Y')) }
  expect store.close_cursor(closed)

  _ = store.split(:front(lane))
  expect store.list_of_cursor(stranded) is none
  for worker in workers { expect store.list_of_cursor(worker) == lane }
}

test "a worker stays in its lane when its job is moved to a done list" {
  var store = Store<Char>.new()
  (lane, done) = (add_list(edit store, "ABC"), store.new_list())
  (worker, player) = (store.open_lane_cursor(lane), store.open_cursor(lane))
  a = item(store, 'A')
  expect store.step(worker) == a and store.step(player) == a

  store.splice(a, a, :back(done))
  expect store.current(worker) is none and store.list_of_cursor(worker) == lane
  expect store.up_next(worker) == item(store, 'B')
  expect store.current(player) == a and store.list_of_cursor(player) == done
  expect store.up_next(player) is none
  expect rest_of_walk(edit store, worker) == "BC"
}

test "a worker comes again to a job that's moved to the back" {
  var store = Store<Char>.new()
  lane = add_list(edit store, "ABC")
  worker = store.open_lane_cursor(lane)
  a = try store.step(worker)
  store.splice(a, a, :front(lane))
  expect store.current(worker) == a

  store.splice(a, a, :back(lane))
  expect store.current(worker) is none and rest_of_walk(edit store, worker) == "BCA"
}

test "a worker doesn't come again to a job that was already at the back" {
  var store = Store<Char>.new()
  lane = add_list(edit store, "AB")
  worker = store.open_lane_cursor(lane)
  (a, b) = (item(store, 'A'), item(store, 'B'))
  for job in [a, b] { expect store.step(worker) == job }

  store.splice(b, b, :back(lane))
  expect store.current(worker) == b and store.step(worker) is none
  store.splice(a, a, :back(lane))
  expect rest_of_walk(edit store, worker) == "A"
}

test "lane cursors on and between the items of a range are left in the gap that closes" {
  var store = Store<Char>.new()
  (lane, other) = (add_list(edit store, "ABCDE"), store.new_list())
  (forward, backward) = (store.open_lane_cursor(lane), store.open_lane_cursor(lane, :backward))
  for letter in "ABC".chars { expect store.step(forward) == item(store, letter) }
  for letter in "ED".chars { expect store.step(backward) == item(store, letter) }

  _ = store.remove(item(store, 'C'))
  store.splice(item(store, 'B'), item(store, 'D'), :back(other))
  expect store.up_next(forward) == item(store, 'E') and store.up_next(backward) == item(store, 'A')

  x = store.insert('X', :before(item(store, 'E')))
  expect store.up_next(forward) == x and store.up_next(backward) == x
  store.turn(forward)
  expect rest_of_walk(edit store, forward) == "A" and rest_of_walk(edit store, backward) == "XA"
}

test "a range that's spliced into a gap is ahead both ways, however the place was named" {
  var store = Store<Char>.new()
  lane = add_list(edit store, "ABC")
  _ = add_list(edit store, "XY")
  (forward, backward) = (store.open_lane_cursor(lane), store.open_lane_cursor(lane, :backward))
  for cursor in [forward, backward] { store.seek(cursor, item(store, 'B')) }
  _ = store.remove(item(store, 'B'))

  place: Place<Char> = each(:after(item(store, 'A')), :before(item(store, 'C')))
  store.splice(item(store, 'X'), item(store, 'Y'), place)
  expect rest_of_walk(edit store, forward) == "XYC" and rest_of_walk(edit store, backward) == "YXA"
}

test "a sort takes an ordinary cursor along with its item, and leaves a lane cursor behind" {
  var store = Store<Char>.new()
  lane = add_list(edit store, "CAB")
  (worker, player) = (store.open_lane_cursor(lane), store.open_cursor(lane))
  for cursor in [worker, player] { expect store.step(cursor) == item(store, 'C') }

  store.sort(lane, (a, b) => a < b)
  expect store.current(player) == item(store, 'C') and store.step(player) is none
  expect store.current(worker) is none and rest_of_walk(edit store, worker) == "ABC"
}

type Incomparable {}

test "a sort keeps the number of items behind each lane cursor, and a failed one moves none" {
  var store = Store<Char>.new()
  lane = add_list(edit store, "4231")
  var cursors = List.filled_by(5, _ => store.open_lane_cursor(lane))
  cursors.push(store.open_lane_cursor(lane, :backward))
  for at, steps in [0, 1, 2, 4, 5, 1] {
    for _ in 0..steps { _ = store.step(cursors[at]) }
  }

  expect store.sort(lane, (a, b) => {
    if a == '1' or b == '1' { fail Incomparable {} }
    a < b
  }) fails Incomparable {}

  expect letters_of(store, cursors.map(cursor => store.current(cursor))) == "-421-1"
  expect letters_of(store, cursors.map(cursor => store.up_next(cursor))) == "423--3"

  store.sort(lane, (a, b) => a < b)
  expect letters_of(store, cursors.map(cursor => store.current(cursor))) == "--2---"
  expect letters_of(store, cursors.map(cursor => store.up_next(cursor))) == "1134-4"
}

// A dash stands for none.
fn letters_of(store: Store<Char>, items: [ItemId<Char>?]) -> Text {
  var letters = ""
  for found in items {
    letters.push_char(if found is some(id) { store.get(id) else panic("it's gone") } else { '-' })
  }

  letters
}
