// The terms that the claims in links.stet are written in. None of this is compiled.

part of links

// ## Where things are

internal spec fn Links.node_count(self) -> Int { @nodes.size }

internal spec fn Links.is_linked(self, node: Index) -> Bool {
  @nodes.get(node) is some(found) and found.tag is not none
}

internal spec fn Links.links_the_same_nodes(self, before: Links) -> Bool {
  @nodes.size == before.nodes.size
    and every node: Index { @is_linked(node) == before.is_linked(node) }
}

// The list that a linked node is in.
internal spec fn Links.owner(self, node: Index) -> Index {
  if @nodes.get(node) is some(found) and found.tag is some(tag) { @list_of_tag[tag] } else { 0 }
}

// How many nodes come before a linked one in its list.
internal spec fn Links.position(self, node: Index) -> Int {
  if @is_linked(node) { @orders[@owner(node)].find(node) else 0 } else { 0 }
}

internal spec fn Links.has_place(self, place: Place) -> Bool {
  match place {
    :before(node) | :after(node) => @is_linked(node)
    :front(list) | :back(list) => list < @orders.size
  }
}

internal spec fn Links.list_at(self, place: Place) -> Index {
  match place {
    :before(node) | :after(node) => @owner(node)
    :front(list) | :back(list) => list
  }
}

// How many nodes come before a place in its list.
internal spec fn Links.offset(self, place: Place) -> Int {
  match place {
    :before(node) => @position(node)
    :after(node) => @position(node) + 1
    :front(_) => 0
    :back(list) => @orders.get(list)?.size else 0
  }
}

// The three nodes are in one list, in this order, though they needn't all be different.
internal spec fn Links.is_between(self, first: Index, node: Index, last: Index) -> Bool {
  @is_linked(node)
    and @owner(first) == @owner(node)
    and @owner(node) == @owner(last)
    and @position(first) <= @position(node) <= @position(last)
}

// The gap that would close if the nodes from `first` to `last` were taken out.
internal spec fn Links.gap_left_by(self, first: Index, last: Index) -> Gap {
  list = @owner(first)
  order = @orders.get(list) else []
  Gap { list, previous: order.get(@position(first) - 1), next: order.get(@position(last) + 1) }
}

// Any lists that have been added are empty, and the others are as they were.
internal spec fn Links.has_the_same_places(self, before: Links) -> Bool {
  (every list: Index {
    (@orders.get(list) else []) == (before.orders.get(list) else [])
  })
    and every place: Place {
      @list_at(place) == before.list_at(place) and @offset(place) == before.offset(place)
    }
}

// ## Walks

// A list's nodes, as a walk in this direction meets them.
internal spec fn Links.walk(self, list: Index, direction: Direction) -> [Index] {
  order = @orders.get(list) else []
  if direction is :forward { order } else { order.reversed() }
}

// The part of a walk that starts at a node. From none, there's nothing left.
internal spec fn Links.walk_from(self, start: Index?, direction: Direction) -> [Index] {
  node = start else return []
  if not @is_linked(node) { return [] }
  order = @orders[@owner(node)]
  if direction is :forward {
    order[@position(node)..]
  } else {
    order[..=@position(node)].reversed()
  }
}

// How many nodes a walk meets before a linked one.
internal spec fn Links.steps_to(self, node: Index, direction: Direction) -> Int {
  size = @walk(@owner(node), direction).size
  if direction is :forward { @position(node) } else { size - 1 - @position(node) }
}

// These links are the earlier ones, with a node taken out.
internal spec fn Links.is_without(self, node: Index, before: Links) -> Bool {
  at = before.position(node)
  before.is_linked(node) and @orders == without_run(before.orders, before.owner(node), at, at + 1)
}

internal proof fn walks_after_removal(
  node: Index,
  list: Index,
  direction: Direction,
  before: Links,
  after: Links,
) {
  require after.is_without(node, before)

  spec walk = before.walk(list, direction)
  spec gone = before.steps_to(node, direction)
  claim every at, other in walk {
    (other == node) == (list == before.owner(node) and at == gone)
  }

  claim if list == before.owner(node) {
    0 <= gone < walk.size and after.walk(list, direction) == walk.without(gone)
  } else {
    after.walk(list, direction) == walk
  }
}

internal proof fn steps_after_removal(
  node: Index,
  other: Index,
  direction: Direction,
  before: Links,
  after: Links,
) {
  require after.is_without(node, before) and before.is_linked(other) and other != node

  spec steps = before.steps_to(other, direction)
  spec is_in_same_list = before.owner(other) == before.owner(node)
  claim after.is_linked(other) and after.owner(other) == before.owner(other)
  claim after.steps_to(other, direction)
    == steps - Int(is_in_same_list and before.steps_to(node, direction) < steps)
  claim if is_in_same_list { before.steps_to(node, direction) != steps }

  at = before.position(other)
    - Int(is_in_same_list and before.position(node) < before.position(other))
  prove after.orders[before.owner(other)][at] == other
  prove after.owner(other) == before.owner(other) and after.position(other) == at
}

// ## What the edits do to the orders

internal spec fn with_run(
  orders: [List<Index>],
  list: Int,
  at: Int,
  run: [Index],
) -> [List<Index>] {
  orders.with_item_at(list, orders[list][..at] + run + orders[list][at..])
}

internal spec fn without_run(
  orders: [List<Index>],
  list: Int,
  start: Int,
  end: Int,
) -> [List<Index>] {
  orders.with_item_at(list, orders[list][..start] + orders[list][end..])
}

// `at` counts the target's nodes as they were before the move.
internal spec fn moved(
  orders: [List<Index>],
  source: Int,
  start: Int,
  end: Int,
  target: Int,
  at: Int,
) -> [List<Index>] {
  new_at = if target == source and at >= end { at - (end - start) } else { at }
  with_run(without_run(orders, source, start, end), target, new_at, orders[source][start..end])
}

// A run that's moved to either of its own edges stays where it was.
proof fn move_to_own_edge(orders: [List<Index>], list: Int, start: Int, end: Int, at: Int) {
  require 0 <= list < orders.size and 0 <= start < end <= orders[list].size
  require at == start or at == end
  claim moved(orders, list, start, end, list, at) == orders
}

internal spec fn Links.spliced(self, first: Index, last: Index, place: Place) -> [List<Index>] {
  moved(
    @orders,
    @owner(first),
    @position(first),
    @position(last) + 1,
    @list_at(place),
    @offset(place),
  )
}

// Why a splice makes no sense, if it doesn't.
internal spec fn Links.objection(self, first: Index, last: Index, place: Place) -> Refusal? {
  if @owner(first) != @owner(last) { return :range_spans_lists }
  if @position(last) < @position(first) { return :range_is_backward }
  match place {
    :before(node) | :after(node)
      if @is_linked(node)
        and @owner(node) == @owner(first)
        and @position(first) <= @position(node) <= @position(last) => :place_in_range
    else => none
  }
}

// ## How the links stand for the orders

spec fn are_distinct_with_tag(nodes: [Node], run: [Index], tag: Index) -> Bool {
  (every node in run { node < nodes.size and nodes[node].tag == tag }) and every j in 0..run.size {
    every i in 0..j { run[i] != run[j] }
  }
}

// Each node of the run is linked to the one after it, and that one links back.
spec fn is_run(nodes: [Node], run: [Index], tag: Index) -> Bool {
  are_distinct_with_tag(nodes, run, tag) and every i in 1..run.size {
    nodes[run[i - 1]].next == run[i] and nodes[run[i]].previous == run[i - 1]
  }
}

// The run is a whole list: the header has its two ends, and nothing lies beyond them.
spec fn spells(nodes: [Node], header: Header, order: [Index]) -> Bool {
  is_run(nodes, order, header.tag)
    and header.size == order.size
    and header.first == order.first()
    and header.last == order.last()
    and (order.size == 0
      or (nodes[order[0]].previous is none and nodes[order[order.size - 1]].next is none))
}

spec fn is_range_at(range: Range, order: [Index], at: Int) -> Bool {
  0 <= at
    and range.size >= 1
    and at + range.size <= order.size
    and order[at] == range.first
    and order[at + range.size - 1] == range.last
}

spec fn is_all_of(range: Range, run: [Index]) -> Bool {
  is_range_at(range, run, 0) and range.size == run.size
}

internal spec fn Links.has_range(self, range: Range) -> Bool {
  range.list < @orders.size and is_range_at(range, @orders[range.list], @position(range.first))
}

// The place is neither inside the range nor at its edge.
internal spec fn Links.can_move(self, range: Range, place: Place) -> Bool {
  start = @position(range.first)
  @has_range(range)
    and @has_place(place)
    and not (@list_at(place) == range.list and start <= @offset(place) <= start + range.size)
}

spec fn is_gap_at(gap: Gap, order: [Index], at: Int) -> Bool {
  0 <= at <= order.size and gap.previous == order.get(at - 1) and gap.next == order.get(at)
}

// A run of nodes that's to go into a list's order, at position `at`.
spec data Pasting { order: List<Index>, at: Int, run: List<Index> }

// No node's tag has changed, and only those with this tag have changed at all.
spec fn only_relinks(after: [Node], before: [Node], tag: Index) -> Bool {
  after.size == before.size and every number, node in before {
    after[number].tag == node.tag and (node.tag == tag or after[number] == node)
  }
}

// The nodes of the run now have this tag, and nothing else has changed.
spec fn only_retags(after: [Node], before: [Node], run: [Index], tag: Index) -> Bool {
  after.size == before.size and every number, node in before {
    after[number]
      == if any member in run { member == number } { Node { ..node, tag } } else { node }
  }
}
