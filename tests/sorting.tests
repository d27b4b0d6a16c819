import splicelist { Store }
import ./letters { add_list, item, spelled }

test "a sort relinks one list, and keeps its handles" {
  var store = Store<Char>.new()
  list = add_list(edit store, "dbeac")
  other = add_list(edit store, "yx")
  (b, c) = (item(store, 'b'), item(store, 'c'))

  store.sort(list, (left, right) => left < right)
  expect spelled(store, list) == "abcde" and spelled(store, other) == "yx"
  expect store.get(b) == 'b' and store.next(b) == c
}

test "a sort is stable" (keys: List<u8>) {
  var store = Store<(u8, Int)>.new()
  list = store.new_list()
  pairs = List.filled_by(keys.size, at => (keys[at] % 4, at))
  for pair in pairs { _ = store.insert(pair, :back(list)) }

  store.sort(list, (a, b) => a.0 < b.0)
  expect store.values(list).map(pair => (pair.0, pair.1)) == pairs.sorted()
}

test "a sort by <= reverses equal items" {
  var store = Store<Text>.new()
  list = store.new_list()
  for name in ["1a", "1b", "0c", "1d"] { _ = store.insert(name, :back(list)) }

  store.sort(list, (a, b) => a[0] <= b[0])
  expect store.values(list).map(name => copy name) == ["0c", "1d", "1b", "1a"]
}

test "a comparison that contradicts itself loses nothing" (answers: [Bool; 16]) {
  var store = Store<Char>.new(), asked = 0
  list = add_list(edit store, "abcdefghijk")
  store.sort(list, (_, _) => {
    asked += 1
    answers[asked % 16]
  })

  expect spelled(store, list).char_list().sorted() == "abcdefghijk".char_list()
}

data Undecided {}

// The proof of the order is only for comparisons that can't fail.
test "a comparison that could fail, but doesn't, gives a stable sort" (keys: List<u8>) {
  var store = Store<(u8, Int)>.new()
  list = store.new_list()
  pairs = List.filled_by(keys.size, at => (keys[at] % 4, at))
  for pair in pairs { _ = store.insert(pair, :back(list)) }

  store.sort(list, (a, b) => {
    if a.1 == b.1 { fail Undecided {} }  // No item is compared with itself.
    a.0 < b.0
  })

  expect store.values(list).map(pair => (pair.0, pair.1)) == pairs.sorted()
}

test "a comparison that fails leaves the list as it was" {
  var store = Store<Char>.new(), answers_left = each(0..7)
  list = add_list(edit store, "fedcba")
  expect store.sort(list, (a, b) => {
    if answers_left == 0 { fail Undecided {} }
    answers_left -= 1
    a < b
  }) fails Undecided {}

  expect spelled(store, list) == "fedcba"
}
