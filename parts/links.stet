// The links of all the lists in a store. Lists and nodes are only numbers here: the store chooses
// them, and keeps the values.

import ./arena { Index }
import ./merge_sort
import ./refusal { Refusal }

// Forward is from a list's front to its back.
pub type Direction = forward | backward

// Where in a list something is to go.
pub type Place = before(Index) | after(Index) | front(Index) | back(Index)

// A node that's in no list has no tag.
type Node { previous: Index? = none, next: Index? = none, tag: Index? = none }

// The nodes of a list all carry its tag. They don't name the list itself, so that two lists can
// swap their nodes without visiting them.
type Header { tag: Index, first: Index? = none, last: Index? = none, size: Size = 0 }

// The space between two neighbors in a list. At an end of the list, one of them is none.
data Gap { list: Index, previous: Index?, next: Index? }

// Some neighboring nodes of a list, from `first` to `last` with both included.
data Range { list: Index, first: Index, last: Index, size: Size }

pub type Links { nodes: List<Node>, lists: List<Header>, list_of_tag: List<Index> }

pub fn Links.new() -> Links { Links { nodes: [], lists: [], list_of_tag: [] } }

// ## Reading

pub fn Links.size(self, list: Index) -> Size { @lists[list].size }
pub fn Links.first(self, list: Index) -> Index? { @lists[list].first }
pub fn Links.last(self, list: Index) -> Index? { @lists[list].last }
pub fn Links.next(self, node: Index) -> Index? { @nodes[node].next }
pub fn Links.previous(self, node: Index) -> Index? { @nodes[node].previous }

// The node that a walk in this direction starts with.
pub fn Links.start(self, list: Index, direction: Direction) -> Index? {
  if direction is :forward { @first(list) } else { @last(list) }
}

pub fn Links.neighbor(self, node: Index, direction: Direction) -> Index? {
  if direction is :forward { @next(node) } else { @previous(node) }
}

pub fn Links.list_of(self, node: Index) -> Index {
  @list_of_tag[@nodes[node].tag else panic("only a linked node is asked for its list")]
}

fn Links.gap(self, place: Place) -> Gap {
  match place {
    :before(node) => Gap { list: @list_of(node), previous: @previous(node), next: node }
    :after(node) => Gap { list: @list_of(node), previous: node, next: @next(node) }
    :front(list) => Gap { list, previous: none, next: @first(list) }
    :back(list) => Gap { list, previous: @last(list), next: none }
  }
}

// ## Adding and removing

// Makes room for a list. A number that's been used before still has its empty list.
pub fn Links.add_list(edit self, list: Index) {
  require list <= @lists.size

  if list < @lists.size { return }
  @lists.push(Header { tag: list })
  @list_of_tag.push(list)
}

// Links in a node that's in no list. It's either the next new one, or one that was removed.
pub fn Links.insert(edit self, node: Index, place: Place) {
  require node == @nodes.size or @nodes[node].tag is none

  gap = @gap(place)
  if node == @nodes.size { @nodes.push(Node {}) }
  @nodes[node].tag = @lists[gap.list].tag
  @connect(gap.list, gap.previous, node)
  @connect(gap.list, node, gap.next)
  @lists[gap.list].size += 1
}

pub fn Links.remove(edit self, node: Index) {
  list = @list_of(node)
  @connect(list, @previous(node), @next(node))
  @nodes[node] = Node {}
  @lists[list].size -= 1
}

// ## Moving ranges

// Returns false if the range was at that place already.
pub fn Links.splice(edit self, first: Index, last: Index, place: Place) -> Bool fails Refusal {
  range = @checked_range(first, last, place)
  gap = @gap(place)
  if gap.next == first or gap.previous == last { return false }
  @move(range, gap)
  true
}

// Walks from `first` to `last`, and fails unless they make a range that can be moved to `place`.
fn Links.checked_range(self, first: Index, last: Index, place: Place) -> Range fails Refusal {
  list = @list_of(first)
  if @list_of(last) != list { fail :range_spans_lists }

  var node = first, size: Size = 1, holds_place = place.is_beside(first)
  while node != last {
    node = @next(node) else fail :range_is_backward
    size += 1
    if place.is_beside(node) { holds_place = true }
  }

  // This waits for the walk to end, since a backward range doesn't hold the nodes that it passed.
  if holds_place { fail :place_in_range }
  Range { list, first, last, size }
}

fn Place.is_beside(self, node: Index) -> Bool { self == :before(node) or self == :after(node) }

// Moves the nodes after a place to the empty list `rest`. Only the shorter side is retagged: if
// that's the front, then it's the one that moves, and the two lists swap their nodes.
pub fn Links.split(edit self, place: Place, rest: Index) {
  require @size(rest) == 0

  gap = @gap(place)
  var left = gap.previous, right = gap.next, shorter: Size = 0
  while left is some(left_node) and right is some(right_node) {
    (left, right) = (@previous(left_node), @next(right_node))
    shorter += 1
  }

  if right is none {
    @move_any(gap.list, gap.next, @last(gap.list), shorter, :back(rest))
  } else {
    @move_any(gap.list, @first(gap.list), gap.previous, shorter, :back(rest))
    @swap_nodes(gap.list, rest)
  }
}

// Moves all of `other` to the back of `list`. As in a split, only the shorter one is retagged.
pub fn Links.join(edit self, list: Index, other: Index) {
  require list != other

  if @size(other) <= @size(list) {
    @move_any(other, @first(other), @last(other), @size(other), :back(list))
  } else {
    @move_any(list, @first(list), @last(list), @size(list), :front(other))
    @swap_nodes(list, other)
  }
}

// Moves some nodes to another list. If there aren't any, then `first` or `last` is none.
fn Links.move_any(edit self, list: Index, first: Index?, last: Index?, size: Size, place: Place) {
  if first is some(first_node) and last is some(last_node) {
    @move(Range { list, first: first_node, last: last_node, size }, @gap(place))
  }
}

fn Links.swap_nodes(edit self, a: Index, b: Index) {
  @lists.swap(a, b)
  @list_of_tag[@lists[a].tag] = a
  @list_of_tag[@lists[b].tag] = b
}

// Moves a range to a gap that's neither inside it nor at its edge.
fn Links.move(edit self, range: Range, gap: Gap) {
  if gap.list != range.list { @retag(range, @lists[gap.list].tag) }
  @connect(range.list, @previous(range.first), @next(range.last))
  @lists[range.list].size -= range.size
  @connect(gap.list, gap.previous, range.first)
  @connect(gap.list, range.last, gap.next)
  @lists[gap.list].size += range.size
}

fn Links.retag(edit self, range: Range, tag: Index) {
  var node = range.first
  for _ in 1..range.size {
    @nodes[node].tag = tag
    node = @next(node) else panic("a range has as many nodes as its size")
  }

  @nodes[node].tag = tag
}

// ## Sorting

// The links only change once the order is known, so they're left alone if `before` fails.
pub fn Links.sort<E>(edit self, list: Index, before: fn(Index, Index) -> Bool fails E) fails E {
  var nodes = @nodes_of(list)
  merge_sort.sort(edit nodes, before)
  @relink(list, nodes)
}

fn Links.nodes_of(self, list: Index) -> List<Index> {
  var nodes = List<Index>(), upcoming = @first(list)
  while upcoming is some(node) {
    nodes.push(node)
    upcoming = @next(node)
  }

  nodes
}

// Links a list's nodes in another order.
fn Links.relink(edit self, list: Index, nodes: [Index]) {
  var previous: Index? = none
  for node in nodes {
    @connect(list, previous, node)
    previous = node
  }

  @connect(list, previous, none)
}

// Makes two nodes neighbors. None stands for the list's end on that side.
fn Links.connect(edit self, list: Index, left: Index?, right: Index?) {
  if left is some(node) { @nodes[node].next = right } else { @lists[list].first = right }
  if right is some(node) { @nodes[node].previous = left } else { @lists[list].last = left }
}
