// Cursors with the same position, direction and kind are chained together, so an edit can move them
// all at once, and doesn't visit the others.

part of cursors

// The cursors of a chain all carry its tag. They don't name their stand itself, so that two chains
// can swap their cursors without visiting them.
type Cursor {
  tag: Size = 0,
  previous_in_chain: Index? = none,
  next_in_chain: Index? = none,
  height: ProofOnly<Height> = proof_only(Height { value: 0 }),
}

type Chain { first: Index? = none }

// The cursors that are at one position.
type Chains { forward: Chain = Chain {}, backward: Chain = Chain {} }

// These share an entry, since a removal needs both.
type NodeChains { on: Chains = Chains {}, due: Chains = Chains {} }

Chains is Entry { empty = Chains {} }
NodeChains is Entry { empty = NodeChains {} }

// The chains of one kind of cursor, by node or by list. Each of these only grows as far as a cursor
// has gone, so a kind that isn't used takes no room.
//
// Those by node are columns, so that a trim can give back what a burst of items took. Those by list
// are plain lists, since a trim doesn't give back the memory of lists.
type Table {
  unstarted: List<Chains> = [],
  by_node: Column<NodeChains> = Column(),
  just_past: Column<Chains> = Column(),
  waiting: List<Chains> = [],
  stranded: Chains = Chains {},
}

// ## Finding a chain

// The claims use `first_in`, since one that called this would be no use under `must not panic` in a
// program that imports the package. Inlining it makes a removal under a cursor about 15% faster.
inline fn Cursors.first_at(self, stand: Stand) -> Index? {
  claim result == @first_in(stand)

  of_kind = if stand.kind is :lane { @lane } else { @ordinary }
  chains = match stand.position {
    :unstarted(list) => try of_kind.unstarted.get(list)
    :on(node) => of_kind.by_node.get(node).on
    :just_past(node) => of_kind.just_past.get(node)
    :due(node) => of_kind.by_node.get(node).due
    :waiting(list) => try of_kind.waiting.get(list)
    :stranded => of_kind.stranded
  }

  chains.facing(stand.direction).first
}

// Returns the chain for a stand, after making room for it.
fn Cursors.chain(edit self, stand: Stand) -> edit Chain {
  edit of_kind = if stand.kind is :lane { @lane } else { @ordinary }
  match stand.position {
    :unstarted(list) => chains_of_list(edit of_kind.unstarted, list).facing(stand.direction)
    :on(node) => of_kind.by_node.at(node).on.facing(stand.direction)
    :just_past(node) => of_kind.just_past.at(node).facing(stand.direction)
    :due(node) => of_kind.by_node.at(node).due.facing(stand.direction)
    :waiting(list) => chains_of_list(edit of_kind.waiting, list).facing(stand.direction)
    :stranded => of_kind.stranded.facing(stand.direction)
  }
}

fn chains_of_list(edit by_list: List<Chains>, list: Index) -> edit Chains {
  by_list.grow_to(Int(list) + 1, Chains {})
  by_list[list]
}

// If this is false, no cursor of the table's kind names the node.
fn Table.reaches(self, node: Index) -> Bool { @by_node.reaches(node) or @just_past.reaches(node) }

fn Chains.facing(self, direction: Direction) -> edit Chain {
  if direction is :forward { @forward } else { @backward }
}

fn Cursors.set_first(edit self, stand: Stand, first: Index?) {
  claim @first_in(stand) == first
  claim every other: Stand {
    other == stand or @first_in(other) == (old self).first_in(other)
  }

  claim identical(@open, old @open)
  claim @stand_of_tag == old @stand_of_tag and @spare_tags == old @spare_tags

  @chain(stand).first = first
}

// ## Moving cursors between chains

// Moves the cursors of one direction and kind from one position to another. Only the shorter of the
// two chains is visited, so it costs little to push a crowd along by one edit after another.
fn Cursors.move_all(edit self, from: Position, to: Position, direction: Direction, kind: Kind) {
  proved require @are_chained() and from != to
  claim @are_chained() and @follows(old self, stand => stand.after_move(from, to, direction, kind))
  claim terminates

  source = Stand { position: from, direction, kind }
  if @first_at(source) is none { return }
  target = Stand { ..source, position: to }
  if @is_longer(source, target) { @swap_chains(source, target) }
  while @first_at(source) is some(id) {
    invariant @are_chained() and @has_the_same_keys(old self)
    invariant every other: Index {
      if (old self).stand(other) == source or (old self).stand(other) == target {
        @stand(other) == source or @stand(other) == target
      } else {
        @stand(other) == (old self).stand(other)
      }
    }

    decreases @height_of(source)

    // An importer's build doesn't find that the loop ends without this.
    proof first_is_highest(self, source)
    @move(id, target)
  }
}

// Whether there are more cursors at a than at b. It stops at the end of the shorter chain.
fn Cursors.is_longer(self, a: Stand, b: Stand) -> Bool {
  proved require @are_chained()
  claim terminates

  var in_a = @first_at(a) else return false
  var in_b = @first_at(b) else return true
  loop {
    decreases @height(in_a)

    in_a = @open.at(in_a).next_in_chain else return false
    in_b = @open.at(in_b).next_in_chain else return true
  }
}

fn Cursors.swap_chains(edit self, a: Stand, b: Stand) {
  proved require @are_chained() and a != b
  claim @are_chained() and @follows(old self, stand => stand.after_swap(a, b))

  (in_a, in_b) = (@first_at(a), @first_at(b))
  @set_first(a, in_b)
  @set_first(b, in_a)
  if in_a is some(id) { @stand_of_tag[@open.at(id).tag] = b }
  if in_b is some(id) { @stand_of_tag[@open.at(id).tag] = a }
}

// Inlining this, `attach` and `detach` makes a step about 15% faster.
inline fn Cursors.move(edit self, id: Index, stand: Stand) {
  proved require @are_chained() and @open.is_used(id)
  claim @are_chained() and @has_the_same_keys(old self)
  claim @stand(id) == stand and @only_differs_at(id, old self)
  claim @keeps_heights_except(id, old self)

  @detach(id)
  @attach(id, stand)
}

inline fn Cursors.attach(edit self, id: Index, stand: Stand) {
  proved require @are_chained_except(id) and @open.is_used(id)
  claim @are_chained() and @has_the_same_keys(old self)
  claim @stand(id) == stand and @only_differs_at(id, old self)
  claim @keeps_heights_except(id, old self)

  next = @first_at(stand)
  tag = if next is some(other) { @open.at(other).tag } else { @unused_tag(stand) }
  @open.at(id) = Cursor {
    tag,
    next_in_chain: next,
    height: proof_only(Height { value: @height_of(stand) + 1 }),
  }

  if next is some(other) { @open.at(other).previous_in_chain = id }
  @set_first(stand, id)
}

// Gives a stand a tag that no chain has.
fn Cursors.unused_tag(edit self, stand: Stand) -> Size {
  proved require every tag in @spare_tags { tag < @stand_of_tag.size }

  if @spare_tags.pop() is some(tag) {
    @stand_of_tag[tag] = stand
    return tag
  }

  @stand_of_tag.push(stand)
  @stand_of_tag.size - 1
}

inline fn Cursors.detach(edit self, id: Index) {
  proved require @are_chained() and @open.is_used(id)
  claim @are_chained_except(id) and @has_the_same_keys(old self)
  claim every other: Index { @stand(other) == (old self).stand(other) }
  claim @keeps_heights_except(id, old self)

  Cursor { tag, previous_in_chain, next_in_chain, .. } = @open.at(id)
  if next_in_chain is some(other) { @open.at(other).previous_in_chain = previous_in_chain }
  if previous_in_chain is some(other) {
    @open.at(other).next_in_chain = next_in_chain
  } else {
    @set_first(@stand_of_tag[tag], next_in_chain)
    if next_in_chain is none { @spare_tags.push(tag) }
  }
}

// ## Giving memory back

// Frees the room for nodes that have no cursor.
internal fn Cursors.trim(edit self) {
  proved require @are_chained()
  claim @are_chained() and @follows(old self, stand => stand)

  @ordinary.trim()
  @lane.trim()
}

fn Table.trim(edit self) {
  @by_node.trim()
  @just_past.trim()
}
