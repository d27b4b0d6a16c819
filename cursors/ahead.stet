// What's ahead of a cursor, and proofs that its moves skip none of that. None of this is compiled.

part of cursors

// The nodes that a cursor's steps would go to, if the links stayed as they are.
internal spec fn Stand.ahead(self, links: Links) -> [Index] {
  opaque

  match @position {
    :unstarted(list) => links.walk(list, @direction)
    :on(node) | :just_past(node) => {
      rest = links.walk_from(node, @direction)
      rest[min(1, rest.size)..]
    }
    :due(node) => links.walk_from(node, @direction)
    :waiting(_) | :stranded => []
  }
}

// Whether a node is among those ahead of a cursor, in terms that are easier to follow through a
// move.
internal spec fn Stand.has_ahead(self, node: Index, links: Links) -> Bool {
  match @position {
    :unstarted(list) => links.is_linked(node) and links.owner(node) == list
    :due(own) if own == node => true
    :on(own) | :just_past(own) | :due(own) => {
      if @direction is :forward { links.precedes(own, node) } else { links.precedes(node, own) }
    }
    :waiting(_) | :stranded => false
  }
}

internal proof fn has_ahead_agrees(stand: Stand, node: Index, links: Links) {
  require stand.is_in(links)
  claim stand.has_ahead(node, links) == any other in stand.ahead(links) { other == node }

  if stand.position is :stranded { return }
  ahead_is_the_rest(stand, links)
  walk = links.walk(stand.list(links), stand.direction)
  steps = links.steps_to(node, stand.direction)
  if links.is_linked(node) and links.owner(node) == stand.list(links) {
    prove 0 <= steps < walk.size and every at, other in walk { (other == node) == (at == steps) }
    prove stand.has_ahead(node, links) == (steps >= stand.count_behind(links))
    prove if steps >= stand.count_behind(links) {
      stand.ahead(links)[steps - stand.count_behind(links)] == node
    }
  } else {
    prove every other in walk { other != node }
  }
}

// ## Cursors of both kinds

internal proof fn step_takes_the_first(stand: Stand, links: Links) {
  require stand.is_in(links)

  spec after = stand.after_step(links)
  claim if after.current() is some(node) {
    stand.ahead(links) == [node] + after.ahead(links)
  } else {
    stand.ahead(links) == [] and after.ahead(links) == []
  }
}

internal proof fn ahead_of_its_node(stand: Stand, node: Index, links: Links) {
  require stand.position == :on(node) and links.is_linked(node)
  claim every list: Index {
    walk = links.walk(list, stand.direction)
    every at, other in walk {
      if other == node { stand.ahead(links) == walk[at + 1..] }
    }
  }

  ahead_is_the_rest(stand, links)
}

// A removal takes its own node out of what's ahead of a cursor, and nothing else.
internal proof fn removal_skips_nothing(stand: Stand, node: Index, before: Links, after: Links) {
  require stand.is_in(before) and stand.suits_its_kind() and after.is_without(node, before)

  spec resumed = stand.after_removal(node, before)
  claim resumed.ahead(after) == stand.ahead(before).filter(other => other != node)

  if stand.position is :stranded { return }
  list = stand.list(before)
  walk = before.walk(list, stand.direction)
  behind = stand.count_behind(before)
  gone = before.steps_to(node, stand.direction)
  ahead_is_the_rest(stand, before)
  walks_after_removal(node, list, stand.direction, before, after)
  if stand.position == :on(node) or stand.position == :due(node) {
    beyond_is_the_next(node, stand.direction, before)
  }

  node_is_in_place(before.owner(node), before.position(node), before)
  if stand.lane_node() == node { gap_is_just_short(stand, node, before) }
  if resumed.position is :on(other) | :just_past(other) | :due(other) {
    steps_after_removal(node, other, stand.direction, before, after)
  }

  ahead_is_the_rest(resumed, after)
  prove resumed.list(after) == list
  if list == before.owner(node) {
    prove resumed.count_behind(after) == behind - Int(gone < behind)
    rest_without(walk, behind, gone)
  } else {
    prove resumed.count_behind(after) == behind
    filter_all(walk[behind..], other => other != node)
  }
}

// A cursor that had all of a spliced range ahead stays in its list, and has the rest still ahead.
internal proof fn splice_skips_nothing(first: Index, last: Index, before: Links, after: Links) {
  spec span = before.span(first, last)

  require before.is_linked(first) and (first == last or before.precedes(first, last))
  require after.keeps_all_but(span, before) and after.owner(first) == after.owner(last)

  claim every stand: Stand {
    if stand.suits_its_kind()
        and stand.is_in(before)
        and stand.has_ahead(first, before)
        and stand.has_ahead(last, before) {
      left = stand.after_splice(first, last, before, after)
      left.is_in_list(span.list, after) and every node: Index {
        if stand.has_ahead(node, before) and not before.is_within(node, span) {
          left.has_ahead(node, after)
        }
      }
    }
  }

  gap = before.gap_left_by(span)
  if gap.previous is not none { node_is_in_place(span.list, span.start - 1, before) }
  if gap.next is not none { node_is_in_place(span.list, span.end, before) }
}

// The two sides of a cursor, and the node that it's on, make up its whole list.
internal proof fn turn_trades_sides(stand: Stand, links: Links) {
  require stand.is_in(links)

  spec turned = stand.after_turn(links)
  spec here = if stand.current() is some(node) { [node] } else { [] }
  claim every list: Index {
    if stand.is_in_list(list, links) {
      links.walk(list, turned.direction)
        == stand.ahead(links).reversed() + here + turned.ahead(links)
    }
  }

  if stand.position is :stranded { return }
  if stand.position is :due(node) { beyond_is_the_next(node, turned.direction, links) }
  ahead_is_the_rest(turned, links)

  // Each node is behind it one way or the other, and one that it's on is behind it both ways.
  prove turned.count_behind(links) + stand.count_behind(links)
    == links.walk(stand.list(links), stand.direction).size + here.size
}

internal proof fn ahead_goes_by_the_orders(stand: Stand, before: Links, after: Links) {
  require stand.is_in(before) and stand.is_in(after) and after.orders == before.orders
  require every node: Index { after.owner(node) == before.owner(node) }
  claim stand.ahead(after) == stand.ahead(before)
  claim every node in stand.ahead(before) { before.is_linked(node) }

  if stand.position is :stranded { return }
  ahead_is_the_rest(stand, before)
  ahead_is_the_rest(stand, after)
}

// ## Lane cursors

// When a span's nodes leave, a lane cursor stays in its list, and has every other node still ahead.
internal proof fn lane_departure_misses_nothing(span: Span, before: Links, after: Links) {
  require after.keeps_all_but(span, before) and after.orders.size == before.orders.size
  claim every stand: Stand {
    if stand.kind is :lane and stand.suits_its_kind() and stand.is_in(before) {
      left = stand.after_departure(span, before)
      left.is_in(after) and left.lane(after) == stand.lane(before) and every node: Index {
        if stand.has_ahead(node, before) and not before.is_within(node, span) {
          left.has_ahead(node, after)
        }
      }
    }
  }

  gap = before.gap_left_by(span)
  if gap.previous is not none { node_is_in_place(span.list, span.start - 1, before) }
  if gap.next is not none { node_is_in_place(span.list, span.end, before) }
}

// A cursor has as many nodes behind it as it had, not counting one that it's on. It's still on that
// node just if the node has the position that it had.
internal spec fn Stand.keeps_count(self, links: Links, was: Stand, before: Links) -> Bool {
  stays = was.current() is some(node) and links.position(node) == before.position(node)
  @current() == (if stays { was.current() } else { none })
    and @count_behind(links) - Int(stays)
      == was.count_behind(before) - Int(was.current() is not none)
}

internal proof fn sort_keeps_counts(list: Index, sorted: [Index], before: Links, after: Links) {
  require list < before.orders.size and is_permutation(sorted, before.orders[list])
  require after.orders == before.orders.with_item_at(list, sorted)
  claim every stand: Stand {
    if stand.lane(before) == list and stand.suits_its_kind() and stand.is_in(before) {
      stand.after_sort(list, sorted, before).keeps_count(after, stand, before)
    }
  } by {
    permutation_has_same_items(sorted, before.orders[list])
    if stand.lane_position(list, before) is some(at) { node_is_in_place(list, at, after) }
  }
}

// ## A cursor's place as a count

// How many of its list's nodes are behind a cursor. That includes one that it's on.
spec fn Stand.count_behind(self, links: Links) -> Int {
  match @position {
    :unstarted(_) | :stranded => 0
    :on(node) | :just_past(node) => links.steps_to(node, @direction) + 1
    :due(node) => links.steps_to(node, @direction)
    :waiting(list) => links.walk(list, @direction).size
  }
}

proof fn ahead_is_the_rest(stand: Stand, links: Links) {
  require stand.is_in(links) and stand.position is not :stranded

  spec walk = links.walk(stand.list(links), stand.direction)
  claim 0 <= stand.count_behind(links) <= walk.size
    and stand.ahead(links) == walk[stand.count_behind(links)..]
}

proof fn beyond_is_the_next(node: Index, direction: Direction, links: Links) {
  require links.is_linked(node)

  spec stand = Stand { position: beyond(node, direction, links), direction, kind: :ordinary }
  claim stand.is_in(links) and stand.list(links) == links.owner(node)
  claim stand.count_behind(links) == links.steps_to(node, direction) + 1
}

proof fn gap_is_just_short(stand: Stand, node: Index, links: Links) {
  require links.is_linked(node)

  spec left = stand.in_gap(links.gap_left_by(links.span(node, node)))
  claim left.is_in(links) and left.list(links) == links.owner(node)
  claim left.count_behind(links) == links.steps_to(node, stand.direction)
}

proof fn rest_without(walk: [Index], behind: Int, gone: Int) {
  require 0 <= behind <= walk.size and 0 <= gone < walk.size
  require every at, node in walk { at == gone or node != walk[gone] }
  claim walk[behind..].filter(node => node != walk[gone])
    == walk.without(gone)[behind - Int(gone < behind)..]

  if behind <= gone { filter_all(walk[behind..gone], node => node != walk[gone]) }
}
