// The registered cursors of a store. This file opens, closes and reads them, and its parts do the
// rest.

// How cursors move: by themselves, and when the store is edited.
part cursors/lanes, cursors/ordinary, cursors/removals, cursors/walking

// How they're kept.
part cursors/chain_invariant, cursors/chains

// The terms that the store's claims about them are written in.
part cursors/ahead, cursors/rules, cursors/stands

import ./arena { Arena, Index, Key }
import ./column { Column, Entry }
import ./links {
  Direction, Gap, Links, Range, Span, node_is_in_place, range_is_in_place, steps_after_removal,
  walks_after_removal,
}

// An ordinary cursor goes wherever its node goes, and a lane cursor stays in its list.
pub type Kind = ordinary | lane

// Between nodes, an ordinary cursor is due or waiting, and a lane cursor is just past one.
pub type Position =
  | unstarted(Index)  // Before the whole of this list.
  | on(Index)         // It last stepped to this node.
  | just_past(Index)  // In the gap that has this node behind it.
  | due(Index)        // Its next step is to this node.
  | waiting(Index)    // Past the whole of this list.
  | stranded          // Its list was removed.

// All that a user can tell of a cursor.
pub data Stand { position: Position, direction: Direction, kind: Kind }

// An empty chain has no tag.
pub type Cursors {
  open: Arena<Cursor>,
  stand_of_tag: List<Stand> = [],
  spare_tags: List<Size> = [],
  ordinary: Table = Table {},
  lane: Table = Table {},
}

internal fn Cursors.new() -> Cursors {
  claim result.are_chained() and every id: Index { result.stand(id) is none }

  Cursors { open: Arena.new() }
}

// Returns none if every Index is taken.
internal fn Cursors.add(edit self, list: Index, direction: Direction, kind: Kind) -> Key? {
  proved require @are_chained()
  claim @are_chained() and (result is none) == (old self).is_full() and @revives_none_of(old self)
  claim if result is some(key) {
    @has(key)
      and (old self).stand(key.index) is none
      and @stand(key.index) == Stand { position: :unstarted(list), direction, kind }
      and @only_differs_at(key.index, old self)
      and every other: Key { other == key or @has(other) == (old self).has(other) }
  } else {
    identical(self, old self)
  }

  key = try @open.add(Cursor {})
  @attach(key.index, Stand { position: :unstarted(list), direction, kind })
  key
}

internal fn Cursors.has(self, key: Key) -> Bool { @open.has(key) }

internal fn Cursors.remove(edit self, id: Index) {
  proved require @are_chained() and @stand(id) is not none
  claim @are_chained() and @stand(id) is none and @only_differs_at(id, old self)
  claim every key: Key { @has(key) == (key.index != id and (old self).has(key)) }
  claim @revives_none_of(old self) and every key: Key {
    if key.index == id and (old self).has(key) { @has_expired(key) }
  }

  @detach(id)
  _ = @open.remove(id)
}

// ## Reading

fn Cursors.stand_of(self, id: Index) -> Stand {
  proved require @are_chained() and @stand(id) is not none
  claim @stand(id) == result

  @stand_of_tag[@open.at(id).tag]
}

internal fn Cursors.current(self, id: Index) -> Index? {
  proved require @are_chained() and @stand(id) is not none

  if @stand_of(id).position is :on(node) { node } else { none }
}

internal fn Cursors.direction(self, id: Index) -> Direction {
  proved require @are_chained() and @stand(id) is not none

  @stand_of(id).direction
}

internal fn Cursors.kind(self, id: Index) -> Kind {
  proved require @are_chained() and @stand(id) is not none

  @stand_of(id).kind
}

internal fn Cursors.list_of(self, id: Index, links: Links) -> Index? {
  proved require @are_chained() and @stand(id) is some(stand) and stand.is_in(links)

  match @stand_of(id).position {
    :on(node) | :just_past(node) | :due(node) => links.list_of(node)
    :unstarted(list) | :waiting(list) => list
    :stranded => none
  }
}
