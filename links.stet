// The links of all the lists in a store. Lists and nodes are only numbers here: the store chooses
// them, and keeps the values.

part orders

import ./arena { Index }
import ./refusal { Refusal }
import ./room

// Forward is from a list's front to its back.
pub type Direction = forward | backward

// Where in a list something is to go.
pub type Place = before(Index) | after(Index) | front(Index) | back(Index)

// A node that's in no list has no tag.
type Node { previous: Index? = none, next: Index? = none, tag: Index? = none }

// The nodes of a list all carry its tag. They don't name the list itself, so that two lists can
// swap their nodes without visiting them.
type Header { tag: Index, first: Index? = none, last: Index? = none, size: Size = 0 }

// The space between two neighbors in a list. At an end of the list, one of them is none.
pub data Gap { list: Index, previous: Index?, next: Index? }

// Some neighboring nodes of a list, from `first` to `last` with both included.
pub data Range { list: Index, first: Index, last: Index, size: Size }

// `orders` has each list's nodes from front to back. It's only there for the proofs, and the terms
// that the claims use are defined in orders.stet.
pub type Links {
  nodes: List<Node>,  // A trim shrinks this, so it only grows through room.stet.
  lists: List<Header>,
  list_of_tag: List<Index>,
  pub readonly orders: ProofOnly<List<List<Index>>>,
}
  // Each list has a tag of its own.
  claim @list_of_tag.size == @lists.size and @orders.size == @lists.size
  claim every list, header in @lists {
    @list_of_tag.get(header.tag) is some(named) and named == list
  }
  // The links of each list spell out its order, in both directions.
  claim every list, header in @lists { spells(@nodes, header, @orders[list]) }
  // A node that has a tag is in the list with that tag.
  claim every number, node in @nodes {
    if node.tag is some(tag) {
      @list_of_tag.get(tag) is some(list)
        and list < @lists.size
        and @lists[list].tag == tag
        and any member in @orders[list] { member == number }
    }
  }

internal fn Links.new() -> Links {
  claim result.orders.size == 0 and result.node_count() == 0
  claim every node: Index { not result.is_linked(node) }

  Links { nodes: [], lists: [], list_of_tag: [], orders: proof_only([]) }
}

// ## Reading

internal fn Links.size(self, list: Index) -> Size {
  proved require list < @orders.size
  claim result == @orders[list].size

  @lists[list].size
}

internal fn Links.first(self, list: Index) -> Index? {
  proved require list < @orders.size
  claim result == @orders[list].first()

  @lists[list].first
}

internal fn Links.last(self, list: Index) -> Index? {
  proved require list < @orders.size
  claim result == @orders[list].last()

  @lists[list].last
}

internal fn Links.next(self, node: Index) -> Index? {
  proved require @is_linked(node)
  claim result == @orders[@owner(node)].get(@position(node) + 1)

  @nodes[node].next
}

internal fn Links.previous(self, node: Index) -> Index? {
  proved require @is_linked(node)
  claim result == @orders[@owner(node)].get(@position(node) - 1)

  @nodes[node].previous
}

// The node that a walk in this direction starts with.
internal fn Links.start(self, list: Index, direction: Direction) -> Index? {
  proved require list < @orders.size
  claim if result is some(node) { @is_linked(node) }
  claim @walk_from(result, direction) == @walk(list, direction)

  if direction is :forward { @first(list) } else { @last(list) }
}

internal fn Links.neighbor(self, node: Index, direction: Direction) -> Index? {
  proved require @is_linked(node)
  claim if result is some(other) { @is_linked(other) }
  claim @walk_from(node, direction) == [node] + @walk_from(result, direction)

  if direction is :forward { @next(node) } else { @previous(node) }
}

internal fn Links.list_of(self, node: Index) -> Index {
  proved require @is_linked(node)
  claim result == @owner(node)
  claim every list, order in @orders { order.has(node) == (list == result) }

  @list_of_tag[@nodes[node].tag else panic("only a linked node is asked for its list")]
}

internal fn Links.gap(self, place: Place) -> Gap {
  proved require @has_place(place)
  claim result.list == @list_at(place) and is_gap_at(result, @orders[result.list], @offset(place))

  match place {
    :before(node) => Gap { list: @list_of(node), previous: @previous(node), next: node }
    :after(node) => Gap { list: @list_of(node), previous: node, next: @next(node) }
    :front(list) => Gap { list, previous: none, next: @first(list) }
    :back(list) => Gap { list, previous: @last(list), next: none }
  }
}

// The gap that would close if the nodes from `first` to `last` were taken out.
internal fn Links.gap_around(self, first: Index, last: Index) -> Gap {
  proved require @is_linked(first) and @is_linked(last) and @owner(first) == @owner(last)
  claim result == @gap_left_by(@span(first, last))

  Gap { list: @list_of(first), previous: @previous(first), next: @next(last) }
}

// ## Adding and removing

// Makes room for a list. A number that's been used before still has its empty list.
internal fn Links.add_list(edit self, list: Index) {
  require list <= @lists.size
  claim @orders == if list < old @orders.size { old @orders } else { old @orders + [[]] }
  claim @links_the_same_nodes(old self) and @has_the_same_places(old self)

  if list < @lists.size { return }
  @lists.push(Header { tag: list })
  @list_of_tag.push(list)
  @orders = proof_only(@orders + [[]])
}

// Links in a node that's in no list. It's either the next new one, or one that was removed.
internal fn Links.insert(edit self, node: Index, place: Place) {
  proved require @has_place(place) and node <= @node_count() and not @is_linked(node)
  require node == @nodes.size or @nodes[node].tag is none
  spec at = (old self).offset(place)
  claim @orders == with_run(old @orders, (old self).list_at(place), at, [node])
  claim @node_count() == max((old self).node_count(), node + 1)
  claim every other: Index {
    @is_linked(other) == (other == node or (old self).is_linked(other))
  }

  gap = @gap(place)
  if node == @nodes.size { room.push(edit @nodes, node, Node {}) }
  @nodes[node].tag = @lists[gap.list].tag
  range = Range { list: gap.list, first: node, last: node, size: 1 }
  paste(
    edit @nodes,
    edit @lists[gap.list],
    range,
    gap,
    proof_only(Pasting { order: @orders[gap.list], at, run: [node] }),
  )
  @orders = proof_only(with_run(@orders, gap.list, at, [node]))
}

internal fn Links.remove(edit self, node: Index) {
  proved require @is_linked(node)
  spec at = (old self).position(node)
  claim @orders == without_run(old @orders, (old self).owner(node), at, at + 1)
  claim @node_count() == (old self).node_count()
  claim every other: Index { other == node or @owner(other) == (old self).owner(other) }
  claim every other: Index {
    @is_linked(other) == (other != node and (old self).is_linked(other))
  }

  list = @list_of(node)
  range = Range { list, first: node, last: node, size: 1 }
  cut(edit @nodes, edit @lists[list], range, proof_only(@orders[list]), proof_only(at))
  @nodes[node] = Node {}
  @orders = proof_only(without_run(@orders, list, at, at + 1))
}

// Frees all but the first `count` nodes.
internal fn Links.trim(edit self, count: Size) {
  proved require count <= @node_count()
    and every node: Index { node < count or not @is_linked(node) }
  claim @node_count() == count and @orders == old @orders
  claim every node: Index {
    @is_linked(node) == (old self).is_linked(node) and @owner(node) == (old self).owner(node)
  }

  room.shrink_to(edit @nodes, count)
}

// ## Moving ranges

// The range that a splice has to move. It's none if the range is at that place already.
internal fn Links.range_to_splice(self, first: Index, last: Index, place: Place) -> Range?
    fails Refusal {
  proved require @is_linked(first) and @is_linked(last) and @has_place(place)
  claim if @objection(first, last, place) is some(reason) { fails reason } else { succeeds }
  claim if succeeds {
    if result is some(range) {
      range.first == first and range.last == last and @can_move(range, place)
    } else {
      @spliced(first, last, place) == @orders
    }
  }

  range = @checked_range(first, last, place)
  gap = @gap(place)
  if gap.next == first or gap.previous == last {
    spec start = @position(first)
    spec end = @position(last) + 1

    // An importer's build doesn't find the proof without these two steps.
    prove gap.list == range.list and (@offset(place) == start or @offset(place) == end)

    // The range is put back where it was.
    proof move_to_own_edge(@orders, range.list, start, end, @offset(place))
    return none
  }

  range
}

internal fn Links.splice(edit self, range: Range, place: Place) {
  proved require @can_move(range, place)
  claim @orders == (old self).spliced(range.first, range.last, place) and @orders != old @orders
  spec span = (old self).span(range.first, range.last)
  claim @links_the_same_nodes(old self) and @keeps_all_but(span, old self)
  claim @owner(range.first) == @owner(range.last)

  proof range_is_in_place(range, self)
  @move(range, @gap(place), proof_only(@offset(place)))
  proof places_after_move(span, (old self).list_at(place), (old self).offset(place), old self, self)

  // The range has left its old position, so the orders really have changed.
  prove @orders[range.list].get((old self).position(range.first)) != range.first
}

// Walks from `first` to `last`, and fails unless they make a range that can be moved to `place`.
fn Links.checked_range(self, first: Index, last: Index, place: Place) -> Range fails Refusal {
  proved require @is_linked(first) and @is_linked(last)
  claim if @objection(first, last, place) is some(reason) { fails reason } else { succeeds }
  claim if succeeds {
    @has_range(result) and result.first == first and result.last == last
  }

  claim terminates

  list = @list_of(first)
  if @list_of(last) != list { fail :range_spans_lists }

  spec order = @orders[list]
  spec start = @position(first)
  spec end = @position(last)
  var node = first, size: Size = 1, holds_place = place.is_beside(first)

  // A second walk goes the other way, to find a backward range without reaching the list's end.
  var behind = @previous(first)
  while node != last {
    invariant size >= 1 and start + size <= order.size and node == order[start + size - 1]
    invariant behind == order.get(start - size)

    // Neither walk has gone past `last`.
    invariant end <= start - size or end >= start + size - 1
    invariant holds_place == any at in start..start + size { place.is_beside(order[at]) }
    decreases order.size - size

    if behind == last { fail :range_is_backward }
    if behind is some(earlier) { behind = @previous(earlier) }
    node = @next(node) else fail :range_is_backward
    size += 1
    if place.is_beside(node) { holds_place = true }
  }

  // This waits for the walk to end, since a backward range doesn't hold the nodes that it passed.
  if holds_place { fail :place_in_range }
  Range { list, first, last, size }
}

fn Place.is_beside(self, node: Index) -> Bool { self == :before(node) or self == :after(node) }

// Moves the nodes after a place to the empty list `rest`. Only the shorter side is retagged: if
// that's the front, then it's the one that moves, and the two lists swap their nodes.
internal fn Links.split(edit self, place: Place, rest: Index) {
  proved require @has_place(place) and rest < @orders.size and @orders[rest].size == 0
  require @lists[rest].size == 0
  spec list = (old self).list_at(place)
  spec at = (old self).offset(place)
  spec order = (old @orders)[list]
  claim list < @orders.size and rest < @orders.size and at <= order.size
  claim @orders == (old @orders).with_item_at(list, order[..at]).with_item_at(rest, order[at..])
  claim @links_the_same_nodes(old self)

  gap = @gap(place)
  var left = gap.previous, right = gap.next, shorter: Size = 0
  while left is some(left_node) and right is some(right_node) {
    invariant shorter <= at and at + shorter <= order.size
    invariant left == order.get(at - 1 - shorter) and right == order.get(at + shorter)
    decreases at - shorter

    (left, right) = (@previous(left_node), @next(right_node))
    shorter += 1
  }

  if right is none {
    if gap.next is some(first) and @last(gap.list) is some(last) {
      @move(Range { list: gap.list, first, last, size: shorter }, @gap(:front(rest)), proof_only(0))
    }
  } else {
    if @first(gap.list) is some(first) and gap.previous is some(last) {
      @move(Range { list: gap.list, first, last, size: shorter }, @gap(:front(rest)), proof_only(0))
    }

    @swap_nodes(gap.list, rest)
  }
}

// Moves all of `other` to the back of `list`. As in a split, only the shorter one is retagged.
internal fn Links.join(edit self, list: Index, other: Index) {
  proved require list < @orders.size and other < @orders.size
  require list != other
  spec joined = (old @orders)[list] + (old @orders)[other]
  claim @orders == (old @orders).with_item_at(list, joined).with_item_at(other, [])
  claim @links_the_same_nodes(old self)

  if @size(other) <= @size(list) {
    if @whole(other) is some(range) {
      @move(range, @gap(:back(list)), proof_only(@orders[list].size))
    }
  } else {
    if @whole(list) is some(range) { @move(range, @gap(:front(other)), proof_only(0)) }
    @swap_nodes(list, other)
  }
}

// All of a list, unless it's empty.
fn Links.whole(self, list: Index) -> Range? {
  proved require list < @orders.size

  Range { list, first: try @first(list), last: try @last(list), size: @size(list) }
}

fn Links.swap_nodes(edit self, a: Index, b: Index) {
  proved require a < @orders.size and b < @orders.size
  claim @orders == (old @orders).with_item_at(a, (old @orders)[b]).with_item_at(b, (old @orders)[a])
  claim @nodes == old @nodes

  @lists.swap(a, b)
  @list_of_tag[@lists[a].tag] = a
  @list_of_tag[@lists[b].tag] = b
  @orders = proof_only(@orders.with_item_at(a, @orders[b]).with_item_at(b, @orders[a]))
}

// Moves a range to a gap that's neither inside it nor at its edge. The gap is at position `at`.
fn Links.move(edit self, range: Range, gap: Gap, at: ProofOnly<Int>) {
  proved require @has_range(range)
    and gap.list < @orders.size
    and is_gap_at(gap, @orders[gap.list], at)
  proved require gap.list != range.list
    or at < @position(range.first)
    or at > @position(range.first) + range.size
  spec start = (old self).position(range.first)
  spec end = start + range.size
  claim @orders == moved(old @orders, range.list, start, end, gap.list, at)
  claim @links_the_same_nodes(old self)

  spec run = @orders[range.list][start..end]
  spec others = without_run(@orders, range.list, start, end)
  spec new_at = if gap.list == range.list and at >= end { at - range.size } else { at }
  cut(
    edit @nodes,
    edit @lists[range.list],
    range,
    proof_only(@orders[range.list]),
    proof_only(start),
  )
  if gap.list != range.list {
    retag(
      edit @nodes,
      range,
      @lists[gap.list].tag,
      proof_only(run),
      proof_only(@lists[range.list].tag),
    )
  }

  prove every list, header in @lists { spells(@nodes, header, others[list]) }
  paste(
    edit @nodes,
    edit @lists[gap.list],
    range,
    gap,
    proof_only(Pasting { order: others[gap.list], at: new_at, run }),
  )
  @orders = proof_only(with_run(others, gap.list, new_at, run))
}

// ## Sorting

// Relinks a list's nodes in another order.
internal fn Links.reorder(edit self, list: Index, nodes: [Index]) {
  proved require list < @orders.size and is_permutation(nodes, @orders[list])
  claim @orders == (old @orders).with_item_at(list, nodes)
  claim @links_the_same_nodes(old self)

  relink(edit @nodes, edit @lists[list], nodes)
  @orders = proof_only(@orders.with_item_at(list, nodes))
}

internal fn Links.nodes_of(self, list: Index) -> List<Index> {
  proved require list < @orders.size
  claim result == @orders[list]

  var nodes = List<Index>(), upcoming = @first(list)
  while upcoming is some(node) {
    // The nodes so far are the start of the list's order.
    invariant nodes.size <= @orders[list].size and nodes == @orders[list][..nodes.size]
    invariant upcoming == @orders[list].get(nodes.size)
    decreases @orders[list].size - nodes.size

    nodes.push(node)
    upcoming = @next(node)
  }

  nodes
}

// ## The steps of an edit
// These take a Links' fields and not the whole, since its claims don't hold between the steps.

// Takes a range out of its list, where it starts at position `at`. Its nodes stay linked together.
fn cut(
  edit nodes: List<Node>,
  edit header: Header,
  range: Range,
  order: ProofOnly<List<Index>>,
  at: ProofOnly<Int>,
) {
  proved require spells(nodes, header, order) and is_range_at(range, order, at)
  claim spells(nodes, header, order[..at] + order[at + range.size..])
  claim is_run(nodes, order[at..at + range.size], header.tag)
  claim header.tag == old header.tag and only_relinks(nodes, old nodes, header.tag)

  previous = nodes[range.first].previous
  next = nodes[range.last].next
  connect(edit nodes, edit header, previous, next)
  header.size -= range.size
}

// Puts a range that's in no list into a gap. Its nodes already have the list's tag.
fn paste(
  edit nodes: List<Node>,
  edit header: Header,
  range: Range,
  gap: Gap,
  plan: ProofOnly<Pasting>,
) {
  proved require spells(nodes, header, plan.order) and is_gap_at(gap, plan.order, plan.at)
  proved require is_run(nodes, plan.run, header.tag) and is_all_of(range, plan.run)
  proved require every node in plan.order {
    every added in plan.run { node != added }
  }

  claim spells(nodes, header, plan.order[..plan.at] + plan.run + plan.order[plan.at..])
  claim header.tag == old header.tag and only_relinks(nodes, old nodes, header.tag)

  connect(edit nodes, edit header, gap.previous, range.first)
  connect(edit nodes, edit header, range.last, gap.next)

  // No node is there twice, so the size fits.
  proof pigeonhole_in_range(plan.order + plan.run, node => Int(node), 0, nodes.size)
  header.size += range.size
}

fn retag(
  edit nodes: List<Node>,
  range: Range,
  tag: Index,
  run: ProofOnly<List<Index>>,
  old_tag: ProofOnly<Index>,
) {
  proved require is_run(nodes, run, old_tag) and is_all_of(range, run)
  claim only_retags(nodes, old nodes, run, tag)

  var upcoming: Index? = range.first
  for done in 0..range.size {
    // The nodes so far have the new tag, and the links that lead to the rest are untouched.
    invariant only_retags(nodes, old nodes, run[..done], tag)
    invariant done == range.size or upcoming == run[done]

    node = upcoming else panic("a range has as many nodes as its size")
    nodes[node].tag = tag
    upcoming = nodes[node].next
  }
}

// Links a list's nodes in another order.
fn relink(edit nodes: List<Node>, edit header: Header, order: [Index]) {
  proved require are_distinct_with_tag(nodes, order, header.tag) and header.size == order.size
  claim spells(nodes, header, order)
  claim header.tag == old header.tag and only_relinks(nodes, old nodes, header.tag)

  for at, node in order {
    invariant every i in 0..at {
      nodes[order[i]].previous == order.get(i - 1) and nodes[order[i]].next == order.get(i + 1)
    }

    nodes[node].previous = if at > 0 { order[at - 1] } else { none }
    nodes[node].next = if at + 1 < order.size { order[at + 1] } else { none }
  }

  header.first = if order.is_empty() { none } else { order[0] }
  header.last = if order.is_empty() { none } else { order[order.size - 1] }
}

// Makes two nodes neighbors. None stands for the list's end on that side.
fn connect(edit nodes: List<Node>, edit header: Header, left: Index?, right: Index?) {
  proved require if left is some(node) { node < nodes.size }
  proved require if right is some(node) { node < nodes.size }

  if left is some(node) { nodes[node].next = right } else { header.first = right }
  if right is some(node) { nodes[node].previous = left } else { header.last = left }
}
