// The terms that the claims in links.stet are written in. None of this is compiled.

part of links

// ## Where things are

internal spec fn Links.node_count(self) -> Int { @nodes.size }

internal spec fn Links.is_linked(self, node: Index) -> Bool {
  @nodes.get(node) is some(found) and found.tag is not none
}

internal spec fn Links.links_the_same_nodes(self, before: Links) -> Bool {
  @nodes.size == before.nodes.size
    and every node: Index { @is_linked(node) == before.is_linked(node) }
}

// The list that a linked node is in.
internal spec fn Links.owner(self, node: Index) -> Index {
  if @nodes.get(node) is some(found) and found.tag is some(tag) { @list_of_tag[tag] } else { 0 }
}

// How many nodes come before a linked one in its list.
internal spec fn Links.position(self, node: Index) -> Int {
  if @is_linked(node) { @orders[@owner(node)].find(node) else 0 } else { 0 }
}

// The two nodes are in one list, and a is nearer its front.
internal spec fn Links.precedes(self, a: Index, b: Index) -> Bool {
  @is_linked(a) and @is_linked(b) and @owner(a) == @owner(b) and @position(a) < @position(b)
}

internal spec fn Links.has_place(self, place: Place) -> Bool {
  match place {
    :before(node) | :after(node) => @is_linked(node)
    :front(list) | :back(list) => list < @orders.size
  }
}

internal spec fn Links.list_at(self, place: Place) -> Index {
  match place {
    :before(node) | :after(node) => @owner(node)
    :front(list) | :back(list) => list
  }
}

// How many nodes come before a place in its list.
internal spec fn Links.offset(self, place: Place) -> Int {
  match place {
    :before(node) => @position(node)
    :after(node) => @position(node) + 1
    :front(_) => 0
    :back(list) => @orders.get(list)?.size else 0
  }
}

// The positions in a list from `start` up to `end`.
pub spec data Span { list: Index, start: Int, end: Int }

internal spec fn Links.span(self, first: Index, last: Index) -> Span {
  Span { list: @owner(first), start: @position(first), end: @position(last) + 1 }
}

// All of a list that comes after a place.
internal spec fn Links.span_after(self, place: Place) -> Span {
  list = @list_at(place)
  Span { list, start: @offset(place), end: @offset(:back(list)) }
}

internal spec fn Links.is_within(self, node: Index, span: Span) -> Bool {
  @is_linked(node) and @owner(node) == span.list and span.start <= @position(node) < span.end
}

// The gap that would close if a span's nodes were taken out.
internal spec fn Links.gap_left_by(self, span: Span) -> Gap {
  order = @orders.get(span.list) else []
  Gap { list: span.list, previous: order.get(span.start - 1), next: order.get(span.end) }
}

// Any lists that have been added are empty, and the others are as they were.
internal spec fn Links.has_the_same_places(self, before: Links) -> Bool {
  (every list: Index {
    (@orders.get(list) else []) == (before.orders.get(list) else [])
  })
    and every place: Place {
      @list_at(place) == before.list_at(place) and @offset(place) == before.offset(place)
    }
}

// The node at a position, and no other, has that owner and position.
internal proof fn node_is_in_place(list: Index, at: Int, links: Links) {
  require list < links.orders.size and 0 <= at < links.orders[list].size

  spec node = links.orders[list][at]
  claim links.is_linked(node) and links.owner(node) == list and links.position(node) == at
  claim every other: Index {
    if links.is_linked(other) and links.owner(other) == list and links.position(other) == at {
      other == node
    }
  }
}

internal proof fn range_is_in_place(range: Range, links: Links) {
  require links.has_range(range)
  claim links.is_linked(range.first) and links.owner(range.first) == range.list
  claim links.is_linked(range.last) and links.owner(range.last) == range.list
  claim links.position(range.last) == links.position(range.first) + range.size - 1

  node_is_in_place(range.list, links.position(range.first) + range.size - 1, links)
}

// ## Walks

// A list's nodes, as a walk in this direction meets them.
internal spec fn Links.walk(self, list: Index, direction: Direction) -> [Index] {
  order = @orders.get(list) else []
  if direction is :forward { order } else { order.reversed() }
}

// The part of a walk that starts at a node. From none, there's nothing left.
internal spec fn Links.walk_from(self, start: Index?, direction: Direction) -> [Index] {
  node = start else return []
  if not @is_linked(node) { return [] }
  order = @orders[@owner(node)]
  if direction is :forward {
    order[@position(node)..]
  } else {
    order[..=@position(node)].reversed()
  }
}

// How many nodes a walk meets before a linked one.
internal spec fn Links.steps_to(self, node: Index, direction: Direction) -> Int {
  size = @walk(@owner(node), direction).size
  if direction is :forward { @position(node) } else { size - 1 - @position(node) }
}

// These links are the earlier ones, with a node taken out.
internal spec fn Links.is_without(self, node: Index, before: Links) -> Bool {
  at = before.position(node)
  before.is_linked(node) and @orders == without_run(before.orders, before.owner(node), at, at + 1)
}

internal proof fn walks_after_removal(
  node: Index,
  list: Index,
  direction: Direction,
  before: Links,
  after: Links,
) {
  require after.is_without(node, before)

  spec walk = before.walk(list, direction)
  spec gone = before.steps_to(node, direction)
  claim every at, other in walk {
    (other == node) == (list == before.owner(node) and at == gone)
  }

  claim if list == before.owner(node) {
    0 <= gone < walk.size and after.walk(list, direction) == walk.without(gone)
  } else {
    after.walk(list, direction) == walk
  }
}

internal proof fn steps_after_removal(
  node: Index,
  other: Index,
  direction: Direction,
  before: Links,
  after: Links,
) {
  require after.is_without(node, before) and before.is_linked(other) and other != node

  spec steps = before.steps_to(other, direction)
  spec is_in_same_list = before.owner(other) == before.owner(node)
  claim after.is_linked(other) and after.owner(other) == before.owner(other)
  claim after.steps_to(other, direction)
    == steps - Int(is_in_same_list and before.steps_to(node, direction) < steps)
  claim if is_in_same_list { before.steps_to(node, direction) != steps }

  at = before.position(other)
    - Int(is_in_same_list and before.position(node) < before.position(other))
  prove after.orders[before.owner(other)][at] == other
  prove after.owner(other) == before.owner(other) and after.position(other) == at
}

// ## What the edits do to the orders

internal spec fn with_run(
  orders: [List<Index>],
  list: Int,
  at: Int,
  run: [Index],
) -> [List<Index>] {
  orders.with_item_at(list, orders[list][..at] + run + orders[list][at..])
}

internal spec fn without_run(
  orders: [List<Index>],
  list: Int,
  start: Int,
  end: Int,
) -> [List<Index>] {
  orders.with_item_at(list, orders[list][..start] + orders[list][end..])
}

// `at` counts the target's nodes as they were before the move.
internal spec fn moved(
  orders: [List<Index>],
  source: Int,
  start: Int,
  end: Int,
  target: Int,
  at: Int,
) -> [List<Index>] {
  new_at = if target == source and at >= end { at - (end - start) } else { at }
  with_run(without_run(orders, source, start, end), target, new_at, orders[source][start..end])
}

// Every node outside the span is still in its list, and they're still in the same order.
internal spec fn Links.keeps_all_but(self, span: Span, before: Links) -> Bool {
  (every node: Index {
    if before.is_linked(node) and not before.is_within(node, span) {
      @is_linked(node) and @owner(node) == before.owner(node)
    }
  })
    and every a: Index {
      every b: Index {
        if before.precedes(a, b)
            and not before.is_within(a, span)
            and not before.is_within(b, span) {
          @precedes(a, b)
        }
      }
    }
}

internal proof fn places_after_insert(
  node: Index,
  list: Index,
  at: Int,
  before: Links,
  after: Links,
) {
  require list < before.orders.size and 0 <= at <= before.orders[list].size
  require after.orders == with_run(before.orders, list, at, [node])
  claim after.keeps_all_but(Span { list, start: at, end: at }, before)

  prove every other: Index {
    if before.is_linked(other) {
      after.is_linked(other)
        and after.owner(other) == before.owner(other)
        and after.position(other)
          == before.position(other)
            + Int(before.owner(other) == list and before.position(other) >= at)
    }
  } by {
    if before.is_linked(other) {
      shifted =
        before.position(other) + Int(before.owner(other) == list and before.position(other) >= at)
      node_is_in_place(before.owner(other), shifted, after)
    }
  }
}

// Where a node is once a span has been moved to position `at` of the target.
spec fn Links.position_after_move(self, node: Index, span: Span, target: Index, at: Int) -> Int {
  size = span.end - span.start
  new_at = if target == span.list and at >= span.end { at - size } else { at }
  if @is_within(node, span) { return new_at + @position(node) - span.start }
  closed_up = if @owner(node) == span.list and @position(node) >= span.end {
    @position(node) - size
  } else {
    @position(node)
  }

  if @owner(node) == target and closed_up >= new_at { closed_up + size } else { closed_up }
}

// These links are the earlier ones, with a span moved to position `at` of the target.
internal spec fn Links.has_moved(self, span: Span, target: Index, at: Int, before: Links) -> Bool {
  span.list < before.orders.size
    and 0 <= span.start <= span.end <= before.orders[span.list].size
    and target < before.orders.size
    and 0 <= at <= before.orders[target].size
    and not (target == span.list and span.start < at < span.end)
    and @orders == moved(before.orders, span.list, span.start, span.end, target, at)
}

proof fn place_after_move(
  node: Index,
  span: Span,
  target: Index,
  at: Int,
  before: Links,
  after: Links,
) {
  require after.has_moved(span, target, at, before) and before.is_linked(node)

  spec list = if before.is_within(node, span) { target } else { before.owner(node) }
  spec position = before.position_after_move(node, span, target, at)
  claim after.is_linked(node) and after.owner(node) == list and after.position(node) == position

  prove after.orders[list].get(position) == node
}

internal proof fn places_after_move(
  span: Span,
  target: Index,
  at: Int,
  before: Links,
  after: Links,
) {
  require after.has_moved(span, target, at, before)
  claim after.keeps_all_but(span, before)
  claim every node: Index {
    if before.is_within(node, span) { after.owner(node) == target }
  }

  prove every node: Index {
    if before.is_linked(node) {
      after.is_linked(node)
        and after.owner(node)
          == (if before.is_within(node, span) { target } else { before.owner(node) })
        and after.position(node) == before.position_after_move(node, span, target, at)
    }
  } by {
    if before.is_linked(node) { place_after_move(node, span, target, at, before, after) }
  }
}

// A run that's moved to either of its own edges stays where it was.
proof fn move_to_own_edge(orders: [List<Index>], list: Int, start: Int, end: Int, at: Int) {
  require 0 <= list < orders.size and 0 <= start < end <= orders[list].size
  require at == start or at == end
  claim moved(orders, list, start, end, list, at) == orders
}

internal spec fn Links.spliced(self, first: Index, last: Index, place: Place) -> [List<Index>] {
  moved(
    @orders,
    @owner(first),
    @position(first),
    @position(last) + 1,
    @list_at(place),
    @offset(place),
  )
}

// Why a splice makes no sense, if it doesn't.
internal spec fn Links.objection(self, first: Index, last: Index, place: Place) -> Refusal? {
  if @owner(first) != @owner(last) { return :range_spans_lists }
  if @position(last) < @position(first) { return :range_is_backward }
  match place {
    :before(node) | :after(node)
      if @is_linked(node)
        and @owner(node) == @owner(first)
        and @position(first) <= @position(node) <= @position(last) => :place_in_range
    else => none
  }
}

// ## How the links stand for the orders

spec fn are_distinct_with_tag(nodes: [Node], run: [Index], tag: Index) -> Bool {
  (every node in run { node < nodes.size and nodes[node].tag == tag }) and every j in 0..run.size {
    every i in 0..j { run[i] != run[j] }
  }
}

// Each node of the run is linked to the one after it, and that one links back.
spec fn is_run(nodes: [Node], run: [Index], tag: Index) -> Bool {
  are_distinct_with_tag(nodes, run, tag) and every i in 1..run.size {
    nodes[run[i - 1]].next == run[i] and nodes[run[i]].previous == run[i - 1]
  }
}

// The run is a whole list: the header has its two ends, and nothing lies beyond them.
spec fn spells(nodes: [Node], header: Header, order: [Index]) -> Bool {
  is_run(nodes, order, header.tag)
    and header.size == order.size
    and header.first == order.first()
    and header.last == order.last()
    and (order.size == 0
      or (nodes[order[0]].previous is none and nodes[order[order.size - 1]].next is none))
}

spec fn is_range_at(range: Range, order: [Index], at: Int) -> Bool {
  0 <= at
    and range.size >= 1
    and at + range.size <= order.size
    and order[at] == range.first
    and order[at + range.size - 1] == range.last
}

spec fn is_all_of(range: Range, run: [Index]) -> Bool {
  is_range_at(range, run, 0) and range.size == run.size
}

internal spec fn Links.has_range(self, range: Range) -> Bool {
  range.list < @orders.size and is_range_at(range, @orders[range.list], @position(range.first))
}

// The place is neither inside the range nor at its edge.
internal spec fn Links.can_move(self, range: Range, place: Place) -> Bool {
  start = @position(range.first)
  @has_range(range)
    and @has_place(place)
    and not (@list_at(place) == range.list and start <= @offset(place) <= start + range.size)
}

spec fn is_gap_at(gap: Gap, order: [Index], at: Int) -> Bool {
  0 <= at <= order.size and gap.previous == order.get(at - 1) and gap.next == order.get(at)
}

// A run of nodes that's to go into a list's order, at position `at`.
spec data Pasting { order: List<Index>, at: Int, run: List<Index> }

// No node's tag has changed, and only those with this tag have changed at all.
spec fn only_relinks(after: [Node], before: [Node], tag: Index) -> Bool {
  after.size == before.size and every number, node in before {
    after[number].tag == node.tag and (node.tag == tag or after[number] == node)
  }
}

// The nodes of the run now have this tag, and nothing else has changed.
spec fn only_retags(after: [Node], before: [Node], run: [Index], tag: Index) -> Bool {
  after.size == before.size and every number, node in before {
    after[number]
      == if any member in run { member == number } { Node { ..node, tag } } else { node }
  }
}
