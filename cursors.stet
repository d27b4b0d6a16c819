// The registered cursors of a store.

part cursors/ahead, cursors/chain_invariant, cursors/chains, cursors/lanes, cursors/stands

import ./arena { Arena, Index, Key }
import ./column { Column, Entry }
import ./links {
  Direction, Gap, Links, Range, Span, node_is_in_place, range_is_in_place, steps_after_removal,
  walks_after_removal,
}

// An ordinary cursor goes wherever its node goes, and a lane cursor stays in its list.
pub type Kind = ordinary | lane

// Between nodes, an ordinary cursor is due or waiting, and a lane cursor is just past one.
pub type Position =
  | unstarted(Index)  // Before the whole of this list.
  | on(Index)         // It last stepped to this node.
  | just_past(Index)  // In the gap that has this node behind it.
  | due(Index)        // Its next step is to this node.
  | waiting(Index)    // Past the whole of this list.
  | stranded          // Its list was removed.

// All that a user can tell of a cursor.
pub data Stand { position: Position, direction: Direction, kind: Kind }

// An empty chain has no tag.
pub type Cursors {
  open: Arena<Cursor>,
  stand_of_tag: List<Stand> = [],
  spare_tags: List<Size> = [],
  ordinary: Table = Table {},
  lane: Table = Table {},
}

internal fn Cursors.new() -> Cursors {
  claim result.are_chained() and every id: Index { result.stand(id) is none }

  Cursors { open: Arena.new() }
}

// Returns none if every Index is taken.
internal fn Cursors.add(edit self, list: Index, direction: Direction, kind: Kind) -> Key? {
  proved require @are_chained()
  claim @are_chained() and (result is none) == (old self).is_full() and @revives_none_of(old self)
  claim if result is some(key) {
    @has(key)
      and (old self).stand(key.index) is none
      and @stand(key.index) == Stand { position: :unstarted(list), direction, kind }
      and @only_differs_at(key.index, old self)
      and every other: Key { other == key or @has(other) == (old self).has(other) }
  } else {
    identical(self, old self)
  }

  key = try @open.add(Cursor {})
  @attach(key.index, Stand { position: :unstarted(list), direction, kind })
  key
}

internal fn Cursors.has(self, key: Key) -> Bool { @open.has(key) }

internal fn Cursors.remove(edit self, id: Index) {
  proved require @are_chained() and @stand(id) is not none
  claim @are_chained() and @stand(id) is none and @only_differs_at(id, old self)
  claim every key: Key { @has(key) == (key.index != id and (old self).has(key)) }
  claim @revives_none_of(old self) and every key: Key {
    if key.index == id and (old self).has(key) { @has_expired(key) }
  }

  @detach(id)
  _ = @open.remove(id)
}

// ## Walking

fn Cursors.stand_of(self, id: Index) -> Stand {
  proved require @are_chained() and @stand(id) is not none
  claim @stand(id) == result

  @stand_of_tag[@open.at(id).tag]
}

internal fn Cursors.current(self, id: Index) -> Index? {
  proved require @are_chained() and @stand(id) is not none

  if @stand_of(id).position is :on(node) { node } else { none }
}

internal fn Cursors.direction(self, id: Index) -> Direction {
  proved require @are_chained() and @stand(id) is not none

  @stand_of(id).direction
}

internal fn Cursors.kind(self, id: Index) -> Kind {
  proved require @are_chained() and @stand(id) is not none

  @stand_of(id).kind
}

internal fn Cursors.list_of(self, id: Index, links: Links) -> Index? {
  proved require @are_chained() and @stand(id) is some(stand) and stand.is_in(links)

  match @stand_of(id).position {
    :on(node) | :just_past(node) | :due(node) => links.list_of(node)
    :unstarted(list) | :waiting(list) => list
    :stranded => none
  }
}

internal fn Cursors.up_next(self, id: Index, links: Links) -> Index? {
  proved require @are_chained() and @stand(id) is some(stand) and stand.is_in(links)
  claim @stand(id) is some(stand) and result == stand.after_step(links).current()

  if @stand_of(id).next_position(links) is :on(node) { node } else { none }
}

internal fn Cursors.step(edit self, id: Index, links: Links) -> Index? {
  proved require @are_chained() and @stand(id) is some(stand) and stand.is_in(links)
  claim @are_chained() and @has_the_same_keys(old self) and @only_differs_at(id, old self)
  claim (old self).stand(id) is some(stand) and @stand(id) == stand.after_step(links)
  claim @stand(id) is some(stand) and result == stand.current()

  stand = @stand_of(id)
  @move(id, Stand { ..stand, position: stand.next_position(links) })
  @current(id)
}

// Where a step would take a cursor.
fn Stand.next_position(self, links: Links) -> Position {
  proved require @is_in(links)
  claim result == @after_step(links).position

  match @position {
    :unstarted(list) => {
      if links.start(list, @direction) is some(next) { return :on(next) }
      if @kind is :lane { @position } else { :waiting(list) }
    }
    :on(node) | :just_past(node) => {
      if links.neighbor(node, @direction) is some(next) { return :on(next) }
      if @kind is :lane { :just_past(node) } else { :waiting(links.list_of(node)) }
    }
    :due(node) => :on(node)
    :waiting(_) | :stranded => @position
  }
}

internal fn Cursors.seek(edit self, id: Index, node: Index) {
  proved require @are_chained() and @stand(id) is not none
  claim @are_chained() and @has_the_same_keys(old self) and @only_differs_at(id, old self)
  claim (old self).stand(id) is some(stand) and @stand(id) == Stand { ..stand, position: :on(node) }

  @move(id, Stand { ..@stand_of(id), position: :on(node) })
}

// A cursor that's between two nodes stays between them, and faces the other one.
internal fn Cursors.turn(edit self, id: Index, links: Links) {
  proved require @are_chained() and @stand(id) is some(stand) and stand.is_in(links)
  claim @are_chained() and @has_the_same_keys(old self) and @only_differs_at(id, old self)
  claim (old self).stand(id) is some(stand) and @stand(id) == stand.after_turn(links)

  Stand { position, direction, kind } = @stand_of(id)
  opposite: Direction = if direction is :forward { :backward } else { :forward }
  turned: Position = match position {
    :unstarted(list) if kind is :lane => gap_past(links.start(list, direction), list)
    :unstarted(list) => :waiting(list)
    :waiting(list) => :unstarted(list)
    :just_past(node) => gap_past(links.neighbor(node, direction), links.list_of(node))
    :due(node) => past(node, opposite, links)
    :on(_) | :stranded => position
  }

  @move(id, Stand { position: turned, direction: opposite, kind })
}

// Where an ordinary cursor is once it has left a node behind.
fn past(node: Index, direction: Direction, links: Links) -> Position {
  proved require links.is_linked(node)
  claim result == beyond(node, direction, links) and result != :due(node) and result != :on(node)

  if links.neighbor(node, direction) is some(neighbor) { return :due(neighbor) }
  :waiting(links.list_of(node))
}

// ## Following the store's edits

// Moves on the cursors of a node that's about to be unlinked.
internal fn Cursors.leave_node(edit self, node: Index, links: Links) {
  proved require @are_chained() and links.is_linked(node)
  claim @are_chained() and @follows(old self, stand => stand.after_removal(node, links))

  if @ordinary.reaches(node) { @move_past(node, links) }
  if @lane.reaches(node) { @leave_in_gap(node, links.gap_around(node, node)) }
}

// Sends the ordinary cursors of a node on to its neighbors.
fn Cursors.move_past(edit self, node: Index, links: Links) {
  proved require @are_chained() and links.is_linked(node)
  claim @are_chained()
  claim @follows(old self, stand => if stand.kind is :lane {
    stand
  } else {
    stand.after_removal(node, links)
  })

  (next, previous) = (past(node, :forward, links), past(node, :backward, links))
  @move_all(:on(node), next, :forward, :ordinary)
  @move_all(:due(node), next, :forward, :ordinary)
  @move_all(:on(node), previous, :backward, :ordinary)
  @move_all(:due(node), previous, :backward, :ordinary)
}

// A range is about to be spliced. The ordinary cursors that are due at its start haven't entered
// it, so they stay behind, and go on to what's beyond it.
internal fn Cursors.pass_over(edit self, first: Index, last: Index, links: Links) {
  proved require @are_chained() and links.is_linked(first) and links.is_linked(last)
  proved require first == last or links.precedes(first, last)
  claim @are_chained() and @follows(old self, stand => stand.after_passing(first, last, links))

  // Few ranges have any, and looking here first makes the others' splices about 25% faster.
  if @ordinary.by_node.get(first).due.forward.first is not none {
    @move_all(:due(first), past(last, :forward, links), :forward, :ordinary)
  }

  if @ordinary.by_node.get(last).due.backward.first is not none {
    @move_all(:due(last), past(first, :backward, links), :backward, :ordinary)
  }
}

// Some nodes have just been linked into a list. If that's at an end, the cursors that were waiting
// there will step to them.
internal fn Cursors.greet(edit self, first: Index, last: Index, links: Links) {
  proved require @are_chained() and links.is_linked(first)
  claim @are_chained() and @follows(old self, stand => stand.after_arrival(first, last, links))

  list = links.list_of(first)
  if list >= @ordinary.waiting.size { return }
  if links.last(list) == last { @move_all(:waiting(list), :due(first), :forward, :ordinary) }
  if links.first(list) == first { @move_all(:waiting(list), :due(last), :backward, :ordinary) }
}

// Strands the cursors of an empty list that's about to be removed.
internal fn Cursors.leave_list(edit self, list: Index) {
  proved require @are_chained()
  claim @are_chained() and @follows(old self, stand => stand.after_list_removal(list))

  @move_all(:unstarted(list), :stranded, :forward, :ordinary)
  @move_all(:waiting(list), :stranded, :forward, :ordinary)
  @move_all(:unstarted(list), :stranded, :backward, :ordinary)
  @move_all(:waiting(list), :stranded, :backward, :ordinary)
  @move_all(:unstarted(list), :stranded, :forward, :lane)
  @move_all(:unstarted(list), :stranded, :backward, :lane)
}
