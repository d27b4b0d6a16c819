// Lists of letters, for tests that spell out what a list holds.

import splicelist { CursorId, ItemId, ListId, Store }

pub fn add_list(edit store: Store<Char>, letters: Str) -> ListId<Char> {
  list = store.new_list()
  for letter in letters.chars { _ = store.insert(letter, :back(list)) }
  list
}

pub fn item(store: Store<Char>, letter: Char) -> ItemId<Char> {
  for list in store.all_lists() {
    if store.items(list).first_where(id => store.get(id) == letter) is some(id) { return id }
  }

  panic("no list has that letter")
}

// A list's letters. It also checks that the list reads the same when it's walked backward.
pub fn spelled(store: Store<Char>, list: ListId<Char>) -> Text {
  var forward = "", backward = ""
  for letter in store.values(list) { forward.push_char(letter) }
  for letter in store.values(list, :backward) { backward = "{letter}{backward}" }
  expect forward == backward and store.size(list) == forward.char_count()
  forward
}

// The letters that a cursor steps to, until it reaches an end.
pub fn rest_of_walk(edit store: Store<Char>, cursor: CursorId<Char>) -> Text {
  var letters = ""
  while store.step(cursor) is some(id) { letters.push_char(store.get(id) else panic("it's gone")) }
  letters
}
