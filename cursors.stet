// The registered cursors of a store. Those that are at the same position are chained together, so
// an edit only visits the cursors that it affects, however many are open.

part ahead, chains

import ./arena { Arena, Index, Key }
import ./links { Direction, Links, steps_after_removal, walks_after_removal }

pub type Position =
  | unstarted(Index)  // Before the whole of this list.
  | on(Index)         // It last stepped to this node.
  | due(Index)        // Its next step is to this node.
  | waiting(Index)    // Past the whole of this list.
  | stranded          // Its list was removed.

type Cursor {
  position: Position,
  direction: Direction,
  previous_in_chain: Index? = none,
  next_in_chain: Index? = none,
  height: ProofOnly<Height> = proof_only(Height { value: 0 }),
}

type Chain { first: Index? = none }

// The cursors that are in a list, but not at any of its nodes.
type ListChains {
  unstarted: Chain = Chain {},
  at_back: Chain = Chain {},
  at_front: Chain = Chain {},
}

// The two tables only grow as far as a cursor has gone, so a store without cursors has neither.
pub type Cursors {
  open: Arena<Cursor>,
  by_node: List<Chain> = [],
  by_list: List<ListChains> = [],
  stranded: Chain = Chain {},
}

internal fn Cursors.new() -> Cursors {
  claim result.are_chained() and every id: Index { result.stand(id) is none }

  Cursors { open: Arena.new() }
}

// Returns none if every Index is taken.
internal fn Cursors.add(edit self, list: Index, direction: Direction) -> Key? {
  proved require @are_chained()
  claim @are_chained() and (result is none) == (old self).is_full() and @revives_none_of(old self)
  claim if result is some(key) {
    @has(key)
      and (old self).stand(key.index) is none
      and @stand(key.index) == Stand { position: :unstarted(list), direction }
      and @only_differs_at(key.index, old self)
      and every other: Key { other == key or @has(other) == (old self).has(other) }
  } else {
    identical(self, old self)
  }

  key = try @open.add(Cursor { position: :unstarted(list), direction })
  @attach(key.index)
  key
}

internal fn Cursors.has(self, key: Key) -> Bool { @open.has(key) }

internal fn Cursors.remove(edit self, id: Index) {
  proved require @are_chained() and @stand(id) is not none
  claim @are_chained() and @stand(id) is none and @only_differs_at(id, old self)
  claim every key: Key { @has(key) == (key.index != id and (old self).has(key)) }
  claim @revives_none_of(old self) and every key: Key {
    if key.index == id and (old self).has(key) { @has_expired(key) }
  }

  @detach(id)
  _ = @open.remove(id)
}

// ## Walking

internal fn Cursors.current(self, id: Index) -> Index? {
  proved require @stand(id) is not none

  if @open.at(id).position is :on(node) { node } else { none }
}

internal fn Cursors.direction(self, id: Index) -> Direction {
  proved require @stand(id) is not none

  @open.at(id).direction
}

internal fn Cursors.step(edit self, id: Index, links: Links) -> Index? {
  proved require @are_chained() and @stand(id) is some(stand) and stand.is_in(links)
  claim @are_chained() and @has_the_same_keys(old self) and @only_differs_at(id, old self)
  claim (old self).stand(id) is some(stand) and @stand(id) == stand.after_step(links)
  claim @stand(id) is some(stand) and result == stand.current()

  Cursor { position, direction, .. } = @open.at(id)
  upcoming: Position = match position {
    :unstarted(list) => if links.start(list, direction) is some(node) {
      :due(node)
    } else {
      :waiting(list)
    }
    :on(node) => past(node, direction, links)
    :due(_) | :waiting(_) | :stranded => position
  }

  @move(id, if upcoming is :due(node) { :on(node) } else { upcoming }, direction)
  @current(id)
}

internal fn Cursors.seek(edit self, id: Index, node: Index) {
  proved require @are_chained() and @stand(id) is not none
  claim @are_chained() and @has_the_same_keys(old self) and @only_differs_at(id, old self)
  claim (old self).stand(id) is some(stand) and @stand(id) == Stand { ..stand, position: :on(node) }

  @move(id, :on(node), @direction(id))
}

// A cursor that's between two nodes stays between them, and faces the other one.
internal fn Cursors.turn(edit self, id: Index, links: Links) {
  proved require @are_chained() and @stand(id) is some(stand) and stand.is_in(links)
  claim @are_chained() and @has_the_same_keys(old self) and @only_differs_at(id, old self)
  claim (old self).stand(id) is some(stand) and @stand(id) == stand.after_turn(links)

  position = @open.at(id).position
  direction: Direction = if @direction(id) is :forward { :backward } else { :forward }
  turned: Position = match position {
    :unstarted(list) => :waiting(list)
    :waiting(list) => :unstarted(list)
    :due(node) => past(node, direction, links)
    :on(_) | :stranded => position
  }

  @move(id, turned, direction)
}

// Where a cursor is once it has left a node behind.
fn past(node: Index, direction: Direction, links: Links) -> Position {
  proved require links.is_linked(node)
  claim result == beyond(node, direction, links) and result != :due(node)

  if links.neighbor(node, direction) is some(neighbor) { return :due(neighbor) }
  :waiting(links.list_of(node))
}

// ## Following the store's edits

// Moves on the cursors of a node that's about to be unlinked.
internal fn Cursors.leave_node(edit self, node: Index, links: Links) {
  proved require @are_chained() and links.is_linked(node)
  claim @are_chained() and @follows(old self, stand => stand.after_removal(node, links))
  claim terminates

  if node >= @by_node.size { return }
  while @by_node[node].first is some(id) {
    invariant @are_chained() and @has_the_same_keys(old self) and node < @by_node.size
    invariant every other: Index {
      @stand(other) == (old self).stand(other)
        or ((old self).stand(other) is some(stand)
          and @stand(other) == stand.after_removal(node, links))
    }

    decreases @height_of(:node(node))

    prove @stand(id) is some(stand)
      and (stand.position == :on(node) or stand.position == :due(node))
    prove @stand(id) == (old self).stand(id)
    direction = @direction(id)
    @move(id, past(node, direction, links), direction)
  }
}

// Some nodes have just been linked into a list. If that's at an end, the cursors that were waiting
// there will step to them.
internal fn Cursors.greet(edit self, first: Index, last: Index, links: Links) {
  proved require @are_chained() and links.is_linked(first)
  claim @are_chained() and @follows(old self, stand => stand.after_arrival(first, last, links))

  list = links.list_of(first)
  if list >= @by_list.size { return }
  if links.last(list) == last { @move_all(:waiting(list), :forward, :due(first)) }
  if links.first(list) == first { @move_all(:waiting(list), :backward, :due(last)) }
}

// Strands the cursors of a node whose whole list is about to be removed. If they moved on instead,
// each would be moved again for every later node.
internal fn Cursors.strand_at(edit self, node: Index) {
  proved require @are_chained()
  claim @are_chained() and @follows(old self, stand => stand.after_move(:node(node), :stranded))

  if node < @by_node.size { @move_all(:on(node), :forward, :stranded) }
}

// Strands the cursors of an empty list that's about to be removed.
internal fn Cursors.leave_list(edit self, list: Index) {
  proved require @are_chained()
  claim @are_chained() and @follows(old self, stand => stand.after_list_removal(list))

  if list >= @by_list.size { return }

  // The unstarted ones share a chain, whichever way they face.
  @move_all(:unstarted(list), :forward, :stranded)
  @move_all(:waiting(list), :forward, :stranded)
  @move_all(:waiting(list), :backward, :stranded)
}

// ## The chains

// Returns the chain that a cursor belongs in, after making room for it.
fn Cursors.chain(edit self, position: Position, direction: Direction) -> edit Chain {
  match position {
    :on(node) | :due(node) => {
      @by_node.grow_to(Int(node) + 1, Chain {})
      @by_node[node]
    }
    :unstarted(list) => @list_chains(list).unstarted
    :waiting(list) if direction is :forward => @list_chains(list).at_back
    :waiting(list) => @list_chains(list).at_front
    :stranded => @stranded
  }
}

fn Cursors.list_chains(edit self, list: Index) -> edit ListChains {
  @by_list.grow_to(Int(list) + 1, ListChains {})
  @by_list[list]
}

// Moves all the cursors of one chain to a position that's in another.
fn Cursors.move_all(edit self, source: Position, direction: Direction, target: Position) {
  spec chain = home(source, direction)
  proved require @are_chained()
    and home(target, :forward) != chain
    and home(target, :backward) != chain
  claim @are_chained() and @follows(old self, stand => stand.after_move(chain, target))
  claim terminates

  while @chain(source, direction).first is some(id) {
    invariant @are_chained() and @has_the_same_keys(old self)
    invariant every other: Index {
      @stand(other) == (old self).stand(other)
        or ((old self).stand(other) is some(stand)
          and @stand(other) == stand.after_move(chain, target))
    }

    decreases @height_of(chain)

    @move(id, target, @direction(id))
  }
}

fn Cursors.move(edit self, id: Index, position: Position, direction: Direction) {
  proved require @are_chained() and @open.is_used(id)
  claim @are_chained() and @has_the_same_keys(old self)
  claim @stand(id) == Stand { position, direction } and @only_differs_at(id, old self)
  claim @keeps_heights_except(id, old self) and @by_node.size >= old @by_node.size

  @detach(id)
  @open.at(id) = Cursor { position, direction }
  @attach(id)
}

fn Cursors.attach(edit self, id: Index) {
  proved require @are_chained_except(id)
  proved require @open.value(id) is some(cursor) and cursor.previous_in_chain is none
  claim @are_chained() and @has_the_same_keys(old self)
  claim every other: Index { @stand(other) == (old self).stand(other) }
  claim @keeps_heights_except(id, old self)

  Cursor { position, direction, .. } = @open.at(id)
  @open.at(id).height = proof_only(Height { value: @height_of(home(position, direction)) + 1 })
  next = replace(edit @chain(position, direction).first, id)
  @open.at(id).next_in_chain = next
  if next is some(other) { @open.at(other).previous_in_chain = id }
}

fn Cursors.detach(edit self, id: Index) {
  proved require @are_chained() and @open.is_used(id)
  claim @are_chained_except(id) and @has_the_same_keys(old self)
  claim every other: Index { @stand(other) == (old self).stand(other) }
  claim @keeps_heights_except(id, old self)

  Cursor { position, direction, previous_in_chain, next_in_chain, .. } = @open.at(id)
  if next_in_chain is some(other) { @open.at(other).previous_in_chain = previous_in_chain }
  if previous_in_chain is some(other) {
    @open.at(other).next_in_chain = next_in_chain
  } else {
    @chain(position, direction).first = next_in_chain
  }
}
