// Fills and reads the stores that the scripts try.

import splicelist { CursorId, Direction, ItemId, ListId, Store }

pub fn add_items(edit store: Store<Int>, list: ListId<Int>, count: Int) {
  for value in 0..count { _ = store.insert(value, :back(list)) }
}

pub fn add_list(edit store: Store<Int>, count: Int) -> ListId<Int> {
  list = store.new_list()
  add_items(edit store, list, count)
  list
}

pub type Kind = ordinary | lane

pub fn open(
  edit store: Store<Int>,
  list: ListId<Int>,
  direction: Direction,
  kind: Kind,
) -> CursorId<Int> {
  match kind {
    :ordinary => store.open_cursor(list, direction)
    :lane => store.open_lane_cursor(list, direction)
  }
}

// Puts a new forward cursor on each of these items.
pub fn cursors_on(
  edit store: Store<Int>,
  list: ListId<Int>,
  items: [ItemId<Int>],
  kind: Kind,
) -> List<CursorId<Int>> {
  cursors = items.map(_ => open(edit store, list, :forward, kind))
  for at, item in items { store.seek(cursors[at], item) }
  cursors
}

// The first is a forward lane cursor.
pub fn cursors_of_every_kind(edit store: Store<Int>, list: ListId<Int>) -> List<CursorId<Int>> {
  var cursors = List<CursorId<Int>>()
  for direction in Direction.all {
    cursors += [store.open_lane_cursor(list, direction), store.open_cursor(list, direction)]
  }

  cursors
}

pub fn holds(store: Store<Int>, list: ListId<Int>, values: [Int]) -> Bool {
  store.values(list).map(value => Int(value)) == values
}
