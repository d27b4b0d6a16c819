// Laws about more than one call. This file is only here for its proofs, and can't be imported.

// These cover every function of the package, including any that's added later. They're here and not
// in splicelist.stet, so that a program which imports the package doesn't have to prove them again.
must not panic
must terminate

import ./splicelist { CursorId, Direction, ItemId, ListId, Store }

// Walking backward gives the reverse of walking forward: the two walks start at each other's ends,
// and each step of one undoes a step of the other.
pub proof fn backward_undoes_forward(store: Store<Int>, item: ItemId<Int>) {
  require store.has(item)
  claim match store.next(item) {
    some(next) => store.previous(next) == item and store.list_of(next) == store.list_of(item)
    none => store.last(store.list_of(item)) == item
  }

  claim match store.previous(item) {
    some(previous) => store.next(previous) == item
    none => store.first(store.list_of(item)) == item
  }
}

// The same goes for whole walks by `items`.
pub fn items_backward_are_reversed(store: Store<Int>, list: ListId<Int>) -> Bool {
  require store.has_list(list)
  claim succeeds and result

  forward = store.items(list).list()
  backward = store.items(list, :backward).list()
  prove forward == store.walk(list, :forward)
  prove backward == store.walk(list, :backward)
  prove store.walk(list, :backward) == store.walk(list, :forward).reversed()
  backward == forward.reversed()
}

// And for those by `values`.
pub fn values_backward_are_reversed(store: Store<Int>, list: ListId<Int>) -> Bool {
  require store.has_list(list)
  claim succeeds and result

  forward = store.values(list).map(value => value)
  backward = store.values(list, :backward).map(value => value)
  prove forward == store.values_of(store.walk(list, :forward))
  prove backward == store.values_of(store.walk(list, :backward))
  prove store.walk(list, :backward) == store.walk(list, :forward).reversed()
  proof values_of_reversed(store, store.walk(list, :forward))
  backward == forward.reversed()
}

proof fn values_of_reversed(store: Store<Int>, items: [ItemId<Int>]) {
  claim store.values_of(items.reversed()) == store.values_of(items).reversed()

  if items.size > 0 { values_of_reversed(store, items[1..]) }
}

// A walk gives each of the list's items once, and no other item.
pub fn items_are_those_of_the_list(store: Store<Int>, list: ListId<Int>) -> List<ItemId<Int>> {
  require store.has_list(list)
  claim succeeds and result.size == store.size(list)
  claim succeeds and every item in result { store.has(item) and store.list_of(item) == list }
  claim succeeds and every item: ItemId<Int> {
    if store.has(item) and store.list_of(item) == list { result.has(item) }
  }

  claim succeeds and every j in 0..result.size {
    every i in 0..j { result[i] != result[j] }
  }

  // It's the walk that `first` and `next` make.
  claim succeeds and store.first(list) == result.first()
  claim succeeds and every at, item in result { store.next(item) == result.get(at + 1) }

  items = store.items(list).list()
  prove items == store.walk(list, :forward)
  items
}

// `values` gives what `get` finds for each of those.
pub fn values_are_those_of_the_items(store: Store<Int>, list: ListId<Int>) -> List<Int> {
  require store.has_list(list)
  claim succeeds and result.size == store.size(list)
  claim succeeds and every at, item in store.walk(list, :forward) { store.get(item) == result[at] }

  // Without these two steps, the proof needs the prover's longest search.
  prove every item in store.walk(list, :forward) { store.has(item) }
  proof values_of_live_items(store, store.walk(list, :forward))
  store.values(list).map(value => value)
}

proof fn values_of_live_items(store: Store<Int>, items: [ItemId<Int>]) {
  require every item in items { store.has(item) }
  claim store.values_of(items).size == items.size
  claim every at, item in items { store.get(item) == store.values_of(items)[at] }

  if items.size > 0 { values_of_live_items(store, items[1..]) }
}

// An edit through `get` changes that item's value, and no other value, order or cursor.
pub fn edit_changes_one_value(edit store: Store<Int>, item: ItemId<Int>, value: Int) {
  claim store.get(item) == if (old store).has(item) { some(value) } else { none }
  claim every other: ItemId<Int> { other == item or store.get(other) == (old store).get(other) }
  claim every list: ListId<Int> {
    store.has_list(list) == (old store).has_list(list)
      and store.walk(list, :forward) == (old store).walk(list, :forward)
  }

  claim every cursor: CursorId<Int> { store.ahead(cursor) == (old store).ahead(cursor) }
  claim every cursor: CursorId<Int> {
    every list: ListId<Int> {
      store.has_lane(cursor, list) == (old store).has_lane(cursor, list)
    }
  }

  if edit store.get(item) is some(found) { found = value }
}

// Steps a cursor until it has nowhere to go.
fn rest_of_walk(edit store: Store<Int>, cursor: CursorId<Int>) -> List<ItemId<Int>> {
  proved require store.is_open(cursor)
  claim succeeds and result == (old store).ahead(cursor)

  var seen = List<ItemId<Int>>()
  while store.step(cursor) is some(item) {
    invariant store.is_open(cursor) and seen + store.ahead(cursor) == (old store).ahead(cursor)
    decreases store.ahead(cursor).size

    seen.push(item)
  }

  seen
}

// A cursor makes the same walk as `items`, in either direction.
pub fn cursor_walks_the_list(
  edit store: Store<Int>,
  list: ListId<Int>,
  direction: Direction,
) -> List<ItemId<Int>> {
  require store.has_list(list)
  claim fails :full or (succeeds and result == (old store).walk(list, direction))

  cursor = store.open_cursor(list, direction)
  rest_of_walk(edit store, cursor)
}

// Put a cursor on any item, and remove any items, in any order, whether or not its own is among
// them. Its next step is to the next survivor in its direction, or to none if there isn't one.
pub fn cursor_resumes_at_next_survivor(
  edit store: Store<Int>,
  list: ListId<Int>,
  direction: Direction,
  at: Size,
  doomed: [ItemId<Int>],
) -> ItemId<Int>? {
  require store.has_list(list)
  proved require at < store.walk(list, direction).size
  spec later = (old store).walk(list, direction)[at + 1..]
  claim fails :full or (succeeds and result == survivors(later, doomed).first())

  items = store.items(list, direction).list()
  prove items == store.walk(list, direction)
  cursor = store.open_cursor(list, direction)
  store.seek(cursor, items[at])
  prove store.direction(cursor) == direction
  proof filter_all(later, item => not doomed[..0].has(item))
  for done, item in doomed {
    invariant store.is_open(cursor) and store.ahead(cursor) == survivors(later, doomed[..done])

    _ = store.remove(item)
    proof one_more_removal(later, doomed[..done], item)
    prove doomed[..done + 1] == doomed[..done] + [item]
  }

  // Just the survivors are left ahead of it, and a step takes the first of those.
  prove store.ahead(cursor) == survivors(later, doomed)
  store.step(cursor)
}

// If a job is added after a worker has caught up, and nothing else is done, its next step is to
// that job.
pub fn waiting_cursor_sees_an_arrival(
  edit store: Store<Int>,
  list: ListId<Int>,
  direction: Direction,
  job: Int,
) -> ItemId<Int>? {
  require store.has_list(list)
  claim fails :full
    or (succeeds and result is some(item) and not (old store).has(item) and store.get(item) == job)

  cursor = store.open_cursor(list, direction)
  while store.step(cursor) is not none {
    invariant store.is_open(cursor)
      and store.has_list(list)
      and store.direction(cursor) == direction
    invariant store.is_in_list(cursor, list) and not store.is_lane_cursor(cursor)
    invariant every item: ItemId<Int> { store.has(item) == (old store).has(item) }
    decreases store.ahead(cursor).size
  }

  _ = store.insert(job, if direction is :forward { :back(list) } else { :front(list) })
  store.step(cursor)
}

// What's up next is exactly what the next step gives.
pub fn step_gives_what_is_up_next(edit store: Store<Int>, cursor: CursorId<Int>) -> ItemId<Int>? {
  proved require store.is_open(cursor)
  claim succeeds and result == (old store).up_next(cursor)

  store.step(cursor)
}

// A lane cursor only gives items that are in its own list. The store's claims say that `has_lane`
// stays true from when the cursor is opened until it's closed.
pub fn lane_cursor_gives_its_own_items(
  edit store: Store<Int>,
  cursor: CursorId<Int>,
) -> List<ItemId<Int>?> {
  proved require store.is_open(cursor)
  claim succeeds and every lane: ListId<Int> {
    every given in result {
      if (old store).has_lane(cursor, lane) and given is some(item) {
        store.has(item) and store.list_of(item) == lane
      }
    }
  }

  [store.current(cursor), store.up_next(cursor), store.step(cursor)]
}

spec fn survivors(items: [ItemId<Int>], doomed: [ItemId<Int>]) -> [ItemId<Int>] {
  items.filter(item => not doomed.has(item))
}

proof fn one_more_removal(items: [ItemId<Int>], doomed: [ItemId<Int>], item: ItemId<Int>) {
  claim survivors(items, doomed + [item]) == survivors(items, doomed).filter(other => other != item)
}

// A generic function is proved for the closures that it's given. Any consistent comparison is like
// this one, for some table of ranks.
pub fn sort_by_rank(edit store: Store<Int>, list: ListId<Int>, ranks: Map<Int, Int>) {
  require store.has_list(list)
  claim succeeds

  // The same items end up in order of rank, and those of equal rank stay in the order they had.
  spec original = (old store).walk(list, :forward)
  claim is_permutation(store.walk(list, :forward), original)
  claim every j in 0..store.walk(list, :forward).size {
    every i in 0..j {
      (a, b) = (store.walk(list, :forward)[i], store.walk(list, :forward)[j])
      (rank_a, rank_b) = (rank_of(store, a, ranks), rank_of(store, b, ranks))
      rank_a < rank_b or (rank_a == rank_b and (old store).position(a) < (old store).position(b))
    }
  }

  prove store.is_ranked_by(list, (a, b) => rank(a, ranks) < rank(b, ranks))
  store.sort(list, (a, b) => rank(a, ranks) < rank(b, ranks))
}

fn rank(value: Int, ranks: Map<Int, Int>) -> Int { ranks.get(value) else 0 }

spec fn rank_of(store: Store<Int>, item: ItemId<Int>, ranks: Map<Int, Int>) -> Int {
  rank(store.get(item) else 0, ranks)
}

pub data Unranked {}

// This gives the sort a comparison that can fail.
pub fn sort_unless_negative(edit store: Store<Int>, list: ListId<Int>) {
  claim if fails { identical(store, old store) }

  store.sort(list, (a, b) => {
    if a < 0 or b < 0 { fail Unranked {} }
    a < b
  })
}
