// Laws about more than one call. This file is only here for its proofs, and can't be imported.

import ./splicelist { ItemId, ListId, Store }

// Walking backward gives the reverse of walking forward: the two walks start at each other's ends,
// and each step of one undoes a step of the other.
pub proof fn backward_undoes_forward(store: Store<Int>, item: ItemId<Int>) {
  require store.has(item)
  claim match store.next(item) {
    some(next) => store.previous(next) == item and store.list_of(next) == store.list_of(item)
    none => store.last(store.list_of(item)) == item
  }

  claim match store.previous(item) {
    some(previous) => store.next(previous) == item
    none => store.first(store.list_of(item)) == item
  }
}

pub data Unranked {}

// A generic function is proved for the closures that it's given, so this gives it one that can
// fail.
pub fn sort_unless_negative(edit store: Store<Int>, list: ListId<Int>) {
  claim if fails { identical(store, old store) }

  store.sort(list, (a, b) => {
    if a < 0 or b < 0 { fail Unranked {} }
    a < b
  })
}
