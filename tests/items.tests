import splicelist { Store }

test "an item goes in at any of the four kinds of place" {
  var store = Store<Text>.new()
  list = store.new_list()
  expect store.first(list) is none and store.last(list) is none

  b = store.insert("b", :back(list))
  a = store.insert("a", :front(list))
  d = store.insert("d", :after(b))
  c = store.insert("c", :before(d))

  expect store.size(list) == 4 and store.list_of(c) == list
  expect store.first(list) == a and store.last(list) == d
  expect [a, b, c, d].map(item => store.next(item)) == [b, c, d, none]
  expect [a, b, c, d].map(item => store.previous(item)) == [none, a, b, c]
}

test "a value is edited in place" {
  var store = Store<Text>.new()
  item = store.insert("draft", :back(store.new_list()))
  if edit store.get(item) is some(text) { text.add(" 2") }
  expect store.remove(item) == "draft 2"
}

test "a removed item's handle doesn't find the item that reuses its memory" {
  var store = Store<Text>.new()
  list = store.new_list()
  gone = store.insert("gone", :back(list))
  _ = store.remove(gone)
  kept = store.insert("kept", :back(list))

  expect not store.has(gone) and store.get(gone) is none and store.remove(gone) is none
  expect store.next(gone) fails :no_such_item
  expect store.previous(gone) fails :no_such_item
  expect store.list_of(gone) fails :no_such_item
  expect store.insert("lost", :after(gone)) fails :no_such_item
  expect store.get(kept) == "kept" and store.size(list) == 1
}

test "removing a list gives back its values, and ends its handles" {
  var store = Store<Text>.new()
  list = store.new_list()
  b = store.insert("b", :back(list))
  _ = store.insert("a", :front(list))
  expect store.remove_list(list) == ["a", "b"]

  later = store.new_list()
  expect not store.has(b) and not store.has_list(list) and store.size(later) == 0
  expect store.size(list) fails :no_such_list
  expect store.insert("lost", :back(list)) fails :no_such_list
  expect store.remove_list(list) fails :no_such_list
}

test "handles can be the keys of a Map" {
  var store = Store<Text>.new()
  list = store.new_list()
  item = store.insert("a", :back(list))
  expect Map.of_pairs([(item, 1)]).get(item) == 1 and Set.of([list]).has(list)
}

test "a list is walked in either direction" {
  var store = Store<Text>.new()
  list = store.new_list()
  expect store.items(list).count() == 0 and store.values(list, :backward).count() == 0

  items = ["a", "b", "c"].map(name => store.insert(name, :back(list)))
  expect store.items(list).list() == items
  expect store.items(list, :backward).list() == items.reversed()

  var seen = ""
  for name in store.values(list) { seen.add(name) }
  for name in store.values(list, :backward) { seen.add(name) }
  expect seen == "abccba"
}

test "another store's handle is refused if its slot isn't in use here" {
  var store = Store<Text>.new(), other = Store<Text>.new()
  list = other.new_list()
  item = other.insert("a", :back(list))
  cursor = other.open_cursor(list)

  expect store.get(item) is none and store.remove(item) is none
  expect store.insert("b", :front(list)) fails :no_such_list
  expect store.step(cursor) fails :no_such_cursor
}

test "a handle that was given out before a store was copied works in both, independently" {
  var store = Store<Text>.new()
  list = store.new_list()
  item = store.insert("a", :back(list))
  cursor = store.open_cursor(list)

  var snapshot = copy store
  expect store.remove(item) == "a" and store.step(cursor) is none
  expect snapshot.get(item) == "a" and snapshot.step(cursor) == item
}
