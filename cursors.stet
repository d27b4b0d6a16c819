// The registered cursors of a store. Those with the same position and direction are chained
// together, so an edit can move them all at once, and doesn't visit the others.

part ahead, chains

import ./arena { Arena, Index, Key }
import ./links { Direction, Links, steps_after_removal, walks_after_removal }

pub type Position =
  | unstarted(Index)  // Before the whole of this list.
  | on(Index)         // It last stepped to this node.
  | due(Index)        // Its next step is to this node.
  | waiting(Index)    // Past the whole of this list.
  | stranded          // Its list was removed.

// All that a user can tell of a cursor.
pub data Stand { position: Position, direction: Direction }

// The cursors of a chain all carry its tag. They don't name their stand itself, so that two chains
// can swap their cursors without visiting them.
type Cursor {
  tag: Size = 0,
  previous_in_chain: Index? = none,
  next_in_chain: Index? = none,
  height: ProofOnly<Height> = proof_only(Height { value: 0 }),
}

type Chain { first: Index? = none }

// The cursors that are at one position.
type Chains { forward: Chain = Chain {}, backward: Chain = Chain {} }

type NodeChains { on: Chains = Chains {}, due: Chains = Chains {} }

type ListChains { unstarted: Chains = Chains {}, waiting: Chains = Chains {} }

// `by_node` and `by_list` only grow as far as a cursor has gone, so a store without cursors has
// neither. An empty chain has no tag.
pub type Cursors {
  open: Arena<Cursor>,
  stand_of_tag: List<Stand> = [],
  spare_tags: List<Size> = [],
  by_node: List<NodeChains> = [],
  by_list: List<ListChains> = [],
  stranded: Chains = Chains {},
}

internal fn Cursors.new() -> Cursors {
  claim result.are_chained() and every id: Index { result.stand(id) is none }

  Cursors { open: Arena.new() }
}

// Returns none if every Index is taken.
internal fn Cursors.add(edit self, list: Index, direction: Direction) -> Key? {
  proved require @are_chained()
  claim @are_chained() and (result is none) == (old self).is_full() and @revives_none_of(old self)
  claim if result is some(key) {
    @has(key)
      and (old self).stand(key.index) is none
      and @stand(key.index) == Stand { position: :unstarted(list), direction }
      and @only_differs_at(key.index, old self)
      and every other: Key { other == key or @has(other) == (old self).has(other) }
  } else {
    identical(self, old self)
  }

  key = try @open.add(Cursor {})
  @attach(key.index, Stand { position: :unstarted(list), direction })
  key
}

internal fn Cursors.has(self, key: Key) -> Bool { @open.has(key) }

internal fn Cursors.remove(edit self, id: Index) {
  proved require @are_chained() and @stand(id) is not none
  claim @are_chained() and @stand(id) is none and @only_differs_at(id, old self)
  claim every key: Key { @has(key) == (key.index != id and (old self).has(key)) }
  claim @revives_none_of(old self) and every key: Key {
    if key.index == id and (old self).has(key) { @has_expired(key) }
  }

  @detach(id)
  _ = @open.remove(id)
}

// ## Walking

fn Cursors.stand_of(self, id: Index) -> Stand {
  proved require @are_chained() and @stand(id) is not none
  claim @stand(id) == result

  @stand_of_tag[@open.at(id).tag]
}

internal fn Cursors.current(self, id: Index) -> Index? {
  proved require @are_chained() and @stand(id) is not none

  if @stand_of(id).position is :on(node) { node } else { none }
}

internal fn Cursors.direction(self, id: Index) -> Direction {
  proved require @are_chained() and @stand(id) is not none

  @stand_of(id).direction
}

internal fn Cursors.list_of(self, id: Index, links: Links) -> Index? {
  proved require @are_chained() and @stand(id) is some(stand) and stand.is_in(links)

  match @stand_of(id).position {
    :on(node) | :due(node) => links.list_of(node)
    :unstarted(list) | :waiting(list) => list
    :stranded => none
  }
}

internal fn Cursors.up_next(self, id: Index, links: Links) -> Index? {
  proved require @are_chained() and @stand(id) is some(stand) and stand.is_in(links)
  claim @stand(id) is some(stand) and result == stand.after_step(links).current()

  if @stand_of(id).next_position(links) is :on(node) { node } else { none }
}

internal fn Cursors.step(edit self, id: Index, links: Links) -> Index? {
  proved require @are_chained() and @stand(id) is some(stand) and stand.is_in(links)
  claim @are_chained() and @has_the_same_keys(old self) and @only_differs_at(id, old self)
  claim (old self).stand(id) is some(stand) and @stand(id) == stand.after_step(links)
  claim @stand(id) is some(stand) and result == stand.current()

  stand = @stand_of(id)
  @move(id, Stand { ..stand, position: stand.next_position(links) })
  @current(id)
}

// Where a step would take a cursor.
fn Stand.next_position(self, links: Links) -> Position {
  proved require @is_in(links)
  claim result == @after_step(links).position

  upcoming: Position = match @position {
    :unstarted(list) => if links.start(list, @direction) is some(node) {
      :due(node)
    } else {
      :waiting(list)
    }
    :on(node) => past(node, @direction, links)
    :due(_) | :waiting(_) | :stranded => @position
  }

  if upcoming is :due(node) { :on(node) } else { upcoming }
}

internal fn Cursors.seek(edit self, id: Index, node: Index) {
  proved require @are_chained() and @stand(id) is not none
  claim @are_chained() and @has_the_same_keys(old self) and @only_differs_at(id, old self)
  claim (old self).stand(id) is some(stand) and @stand(id) == Stand { ..stand, position: :on(node) }

  @move(id, Stand { position: :on(node), direction: @direction(id) })
}

// A cursor that's between two nodes stays between them, and faces the other one.
internal fn Cursors.turn(edit self, id: Index, links: Links) {
  proved require @are_chained() and @stand(id) is some(stand) and stand.is_in(links)
  claim @are_chained() and @has_the_same_keys(old self) and @only_differs_at(id, old self)
  claim (old self).stand(id) is some(stand) and @stand(id) == stand.after_turn(links)

  position = @stand_of(id).position
  direction: Direction = if @direction(id) is :forward { :backward } else { :forward }
  turned: Position = match position {
    :unstarted(list) => :waiting(list)
    :waiting(list) => :unstarted(list)
    :due(node) => past(node, direction, links)
    :on(_) | :stranded => position
  }

  @move(id, Stand { position: turned, direction })
}

// Where a cursor is once it has left a node behind.
fn past(node: Index, direction: Direction, links: Links) -> Position {
  proved require links.is_linked(node)
  claim result == beyond(node, direction, links) and result != :due(node) and result != :on(node)

  if links.neighbor(node, direction) is some(neighbor) { return :due(neighbor) }
  :waiting(links.list_of(node))
}

// ## Following the store's edits

// Moves on the cursors of a node that's about to be unlinked.
internal fn Cursors.leave_node(edit self, node: Index, links: Links) {
  proved require @are_chained() and links.is_linked(node)
  claim @are_chained() and @follows(old self, stand => stand.after_removal(node, links))

  if node >= @by_node.size { return }
  (next, previous) = (past(node, :forward, links), past(node, :backward, links))
  @move_all(:on(node), next, :forward)
  @move_all(:due(node), next, :forward)
  @move_all(:on(node), previous, :backward)
  @move_all(:due(node), previous, :backward)
}

// Some nodes have just been linked into a list. If that's at an end, the cursors that were waiting
// there will step to them.
internal fn Cursors.greet(edit self, first: Index, last: Index, links: Links) {
  proved require @are_chained() and links.is_linked(first)
  claim @are_chained() and @follows(old self, stand => stand.after_arrival(first, last, links))

  list = links.list_of(first)
  if list >= @by_list.size { return }
  if links.last(list) == last { @move_all(:waiting(list), :due(first), :forward) }
  if links.first(list) == first { @move_all(:waiting(list), :due(last), :backward) }
}

// Strands the cursors of an empty list that's about to be removed.
internal fn Cursors.leave_list(edit self, list: Index) {
  proved require @are_chained()
  claim @are_chained() and @follows(old self, stand => stand.after_list_removal(list))

  @move_all(:unstarted(list), :stranded, :forward)
  @move_all(:waiting(list), :stranded, :forward)
  @move_all(:unstarted(list), :stranded, :backward)
  @move_all(:waiting(list), :stranded, :backward)
}

// ## The chains

// The claims use `first_in`, since one that called this would be no use under `must not panic` in a
// program that imports the package.
fn Cursors.first_at(self, stand: Stand) -> Index? {
  claim result == @first_in(stand)

  chains = match stand.position {
    :on(node) => (try @by_node.get(node)).on
    :due(node) => (try @by_node.get(node)).due
    :unstarted(list) => (try @by_list.get(list)).unstarted
    :waiting(list) => (try @by_list.get(list)).waiting
    :stranded => @stranded
  }

  chains.facing(stand.direction).first
}

// Returns the chain for a stand, after making room for it.
fn Cursors.chain(edit self, stand: Stand) -> edit Chain {
  match stand.position {
    :on(node) => @node_chains(node).on.facing(stand.direction)
    :due(node) => @node_chains(node).due.facing(stand.direction)
    :unstarted(list) => @list_chains(list).unstarted.facing(stand.direction)
    :waiting(list) => @list_chains(list).waiting.facing(stand.direction)
    :stranded => @stranded.facing(stand.direction)
  }
}

fn Cursors.node_chains(edit self, node: Index) -> edit NodeChains {
  @by_node.grow_to(Int(node) + 1, NodeChains {})
  @by_node[node]
}

fn Cursors.list_chains(edit self, list: Index) -> edit ListChains {
  @by_list.grow_to(Int(list) + 1, ListChains {})
  @by_list[list]
}

fn Chains.facing(self, direction: Direction) -> edit Chain {
  if direction is :forward { @forward } else { @backward }
}

fn Cursors.set_first(edit self, stand: Stand, first: Index?) {
  claim @first_in(stand) == first
  claim every other: Stand {
    other == stand or @first_in(other) == (old self).first_in(other)
  }

  claim identical(@open, old @open)
  claim @stand_of_tag == old @stand_of_tag and @spare_tags == old @spare_tags

  @chain(stand).first = first
}

// Moves the cursors that face one way from one position to another. Only the shorter of the two
// chains is visited, so it costs little to push a crowd along by one edit after another.
fn Cursors.move_all(edit self, from: Position, to: Position, direction: Direction) {
  proved require @are_chained() and from != to
  claim @are_chained() and @follows(old self, stand => stand.after_move(from, to, direction))
  claim terminates

  (source, target) = (Stand { position: from, direction }, Stand { position: to, direction })
  if @is_longer(source, target) { @swap_chains(source, target) }
  while @first_at(source) is some(id) {
    invariant @are_chained() and @has_the_same_keys(old self)
    invariant every other: Index {
      if (old self).stand(other) == source or (old self).stand(other) == target {
        @stand(other) == source or @stand(other) == target
      } else {
        @stand(other) == (old self).stand(other)
      }
    }

    decreases @height_of(source)

    @move(id, target)
  }
}

// Whether there are more cursors at a than at b. It stops at the end of the shorter chain.
fn Cursors.is_longer(self, a: Stand, b: Stand) -> Bool {
  proved require @are_chained()
  claim terminates

  var in_a = @first_at(a) else return false
  var in_b = @first_at(b) else return true
  loop {
    decreases @height(in_a)

    in_a = @open.at(in_a).next_in_chain else return false
    in_b = @open.at(in_b).next_in_chain else return true
  }
}

fn Cursors.swap_chains(edit self, a: Stand, b: Stand) {
  proved require @are_chained() and a != b
  claim @are_chained() and @follows(old self, stand => stand.after_swap(a, b))

  (in_a, in_b) = (@first_at(a), @first_at(b))
  @set_first(a, in_b)
  @set_first(b, in_a)
  if in_a is some(id) { @stand_of_tag[@open.at(id).tag] = b }
  if in_b is some(id) { @stand_of_tag[@open.at(id).tag] = a }
}

fn Cursors.move(edit self, id: Index, stand: Stand) {
  proved require @are_chained() and @open.is_used(id)
  claim @are_chained() and @has_the_same_keys(old self)
  claim @stand(id) == stand and @only_differs_at(id, old self)
  claim @keeps_heights_except(id, old self)

  @detach(id)
  @attach(id, stand)
}

fn Cursors.attach(edit self, id: Index, stand: Stand) {
  proved require @are_chained_except(id) and @open.is_used(id)
  claim @are_chained() and @has_the_same_keys(old self)
  claim @stand(id) == stand and @only_differs_at(id, old self)
  claim @keeps_heights_except(id, old self)

  next = @first_at(stand)
  tag = if next is some(other) { @open.at(other).tag } else { @unused_tag(stand) }
  @open.at(id) = Cursor {
    tag,
    next_in_chain: next,
    height: proof_only(Height { value: @height_of(stand) + 1 }),
  }

  if next is some(other) { @open.at(other).previous_in_chain = id }
  @set_first(stand, id)
}

// Gives a stand a tag that no chain has.
fn Cursors.unused_tag(edit self, stand: Stand) -> Size {
  proved require every tag in @spare_tags { tag < @stand_of_tag.size }

  if @spare_tags.pop() is some(tag) {
    @stand_of_tag[tag] = stand
    return tag
  }

  @stand_of_tag.push(stand)
  @stand_of_tag.size - 1
}

fn Cursors.detach(edit self, id: Index) {
  proved require @are_chained() and @open.is_used(id)
  claim @are_chained_except(id) and @has_the_same_keys(old self)
  claim every other: Index { @stand(other) == (old self).stand(other) }
  claim @keeps_heights_except(id, old self)

  Cursor { tag, previous_in_chain, next_in_chain, .. } = @open.at(id)
  if next_in_chain is some(other) { @open.at(other).previous_in_chain = previous_in_chain }
  if previous_in_chain is some(other) {
    @open.at(other).next_in_chain = next_in_chain
  } else {
    @set_first(@stand_of_tag[tag], next_in_chain)
    if next_in_chain is none { @spare_tags.push(tag) }
  }
}
