// The registered cursors of a store. Those that are at the same position are chained together, so
// an edit only visits the cursors that it affects, however many are open.

import ./arena { Arena, Index, Key }
import ./links { Direction, Links }

type Position =
  | unstarted(Index)  // Before the whole of this list.
  | on(Index)         // It last stepped to this node.
  | due(Index)        // Its next step is to this node.
  | waiting(Index)    // Past the whole of this list.
  | stranded          // Its list was removed.

type Cursor {
  position: Position,
  direction: Direction,
  previous_in_chain: Index? = none,
  next_in_chain: Index? = none,
}

type Chain { first: Index? = none }

// The cursors that are in a list, but not at any of its nodes.
type ListChains {
  unstarted: Chain = Chain {},
  at_back: Chain = Chain {},
  at_front: Chain = Chain {},
}

// The two tables only grow as far as a cursor has gone, so a store without cursors has neither.
pub type Cursors {
  open: Arena<Cursor>,
  by_node: List<Chain> = [],
  by_list: List<ListChains> = [],
  stranded: Chain = Chain {},
}

pub fn Cursors.new() -> Cursors { Cursors { open: Arena.new() } }

// Returns none if every Index is taken.
pub fn Cursors.add(edit self, list: Index, direction: Direction) -> Key? {
  key = try @open.add(Cursor { position: :unstarted(list), direction })
  @attach(key.index)
  key
}

pub fn Cursors.has(self, key: Key) -> Bool { @open.has(key) }

pub fn Cursors.remove(edit self, id: Index) {
  @detach(id)
  _ = @open.remove(id)
}

// ## Walking

pub fn Cursors.current(self, id: Index) -> Index? {
  if @open.at(id).position is :on(node) { node } else { none }
}

pub fn Cursors.direction(self, id: Index) -> Direction { @open.at(id).direction }

pub fn Cursors.step(edit self, id: Index, links: Links) -> Index? {
  Cursor { position, direction, .. } = @open.at(id)
  upcoming: Position = match position {
    :unstarted(list) => if links.start(list, direction) is some(node) {
      :due(node)
    } else {
      :waiting(list)
    }
    :on(node) => past(node, direction, links)
    :due(_) | :waiting(_) | :stranded => position
  }

  @move(id, if upcoming is :due(node) { :on(node) } else { upcoming }, direction)
  @current(id)
}

pub fn Cursors.seek(edit self, id: Index, node: Index) { @move(id, :on(node), @direction(id)) }

// A cursor that's between two nodes stays between them, and faces the other one.
pub fn Cursors.turn(edit self, id: Index, links: Links) {
  position = @open.at(id).position
  direction: Direction = if @direction(id) is :forward { :backward } else { :forward }
  turned: Position = match position {
    :unstarted(list) => :waiting(list)
    :waiting(list) => :unstarted(list)
    :due(node) => past(node, direction, links)
    :on(_) | :stranded => position
  }

  @move(id, turned, direction)
}

// Where a cursor is once it has left a node behind.
fn past(node: Index, direction: Direction, links: Links) -> Position {
  if links.neighbor(node, direction) is some(neighbor) { return :due(neighbor) }
  :waiting(links.list_of(node))
}

// ## Following the store's edits

// Moves on the cursors of a node that's about to be unlinked.
pub fn Cursors.leave_node(edit self, node: Index, links: Links) {
  if node >= @by_node.size { return }
  while @by_node[node].first is some(id) {
    direction = @direction(id)
    @move(id, past(node, direction, links), direction)
  }
}

// Some nodes have just been linked into a list. If that's at an end, the cursors that were waiting
// there will step to them.
pub fn Cursors.greet(edit self, first: Index, last: Index, links: Links) {
  list = links.list_of(first)
  if list >= @by_list.size { return }
  if links.last(list) == last { @move_all(:waiting(list), :forward, :due(first)) }
  if links.first(list) == first { @move_all(:waiting(list), :backward, :due(last)) }
}

// Strands the cursors of an empty list that's about to be removed.
pub fn Cursors.leave_list(edit self, list: Index) {
  if list >= @by_list.size { return }
  for position in [Position.unstarted(list), :waiting(list)] {
    for direction in Direction.all { @move_all(position, direction, :stranded) }
  }
}

// ## The chains

// Returns the chain that a cursor belongs in, after making room for it.
fn Cursors.chain(edit self, position: Position, direction: Direction) -> edit Chain {
  match position {
    :on(node) | :due(node) => {
      @by_node.grow_to(Int(node) + 1, Chain {})
      @by_node[node]
    }
    :unstarted(list) => @list_chains(list).unstarted
    :waiting(list) if direction is :forward => @list_chains(list).at_back
    :waiting(list) => @list_chains(list).at_front
    :stranded => @stranded
  }
}

fn Cursors.list_chains(edit self, list: Index) -> edit ListChains {
  @by_list.grow_to(Int(list) + 1, ListChains {})
  @by_list[list]
}

// Moves all the cursors of one chain to a position that's in another.
fn Cursors.move_all(edit self, source: Position, direction: Direction, target: Position) {
  while @chain(source, direction).first is some(id) { @move(id, target, @direction(id)) }
}

fn Cursors.move(edit self, id: Index, position: Position, direction: Direction) {
  @detach(id)
  @open.at(id) = Cursor { position, direction }
  @attach(id)
}

fn Cursors.attach(edit self, id: Index) {
  Cursor { position, direction, .. } = @open.at(id)
  next = replace(edit @chain(position, direction).first, id)
  @open.at(id).next_in_chain = next
  if next is some(other) { @open.at(other).previous_in_chain = id }
}

fn Cursors.detach(edit self, id: Index) {
  Cursor { position, direction, previous_in_chain, next_in_chain } = @open.at(id)
  if next_in_chain is some(other) { @open.at(other).previous_in_chain = previous_in_chain }
  if previous_in_chain is some(other) {
    @open.at(other).next_in_chain = next_in_chain
  } else {
    @chain(position, direction).first = next_in_chain
  }
}
