// How lane cursors follow the store's edits. One that's in a gap names the node behind it, so
// whatever arrives in the gap is ahead of it, and it only has to move when nodes leave or are
// sorted.

part of cursors

// The gap that has this node behind it. With none, that's the one at the list's start.
fn gap_past(behind: Index?, list: Index) -> Position {
  if behind is some(node) { :just_past(node) } else { :unstarted(list) }
}

// Moves the lane cursors that name a node to the gap between `previous` and `next`.
fn Cursors.leave_in_gap(edit self, node: Index, gap: Gap) {
  proved require @are_chained() and gap.previous != node and gap.next != node
  claim @are_chained()
  claim @follows(old self, stand => if stand.lane_node() == node {
    stand.in_gap(gap)
  } else {
    stand
  })

  (forward, backward) = (gap_past(gap.previous, gap.list), gap_past(gap.next, gap.list))
  @move_all(:on(node), forward, :forward, :lane)
  @move_all(:just_past(node), forward, :forward, :lane)
  @move_all(:on(node), backward, :backward, :lane)
  @move_all(:just_past(node), backward, :backward, :lane)
}

// Leaves behind the lane cursors of a range that's about to be moved.
internal fn Cursors.leave_range(edit self, range: Range, links: Links) {
  proved require @are_chained() and links.has_range(range)
  claim @are_chained()
  claim @follows(
    old self,
    stand => stand.after_departure(links.span(range.first, range.last), links),
  )

  spec start = links.position(range.first)
  proof range_is_in_place(range, links)
  gap = links.gap_around(range.first, range.last)
  var upcoming: Index? = range.first
  for done in 0..range.size {
    invariant @are_chained() and upcoming == links.orders[range.list].get(start + done)
    invariant @follows(old self, stand => {
      if stand.is_among(Span { list: range.list, start, end: start + done }, links) {
        stand.in_gap(gap)
      } else {
        stand
      }
    })

    proof node_is_in_place(range.list, start + done, links)
    node = upcoming else panic("a range has as many nodes as its size")
    @leave_in_gap(node, gap)
    upcoming = links.next(node)
  }
}

// A list has just lost some nodes from its back. Any of its lane cursors that went with them are
// brought back to the gap there.
internal fn Cursors.recall(edit self, roster: [Index], list: Index, links: Links) {
  proved require @are_chained() and list < links.orders.size
  proved require every id in roster { @stand(id) is some(stand) and stand.is_in(links) }
  claim @are_chained() and @has_recalled(roster, list, links, old self)

  gap = links.gap(:back(list))
  prove if gap.previous is some(node) { links.is_linked(node) and links.owner(node) == list }
  for done, id in roster {
    invariant @are_chained() and @has_recalled(roster[..done], list, links, old self)

    if @list_of(id, links) == list { continue }
    stand = @stand_of(id)
    behind = if stand.direction is :forward { gap.previous } else { gap.next }
    @move(id, Stand { ..stand, position: gap_past(behind, list) })
  }
}

// ## Sorting

// A list is about to be relinked as `sorted`. Each of its lane cursors is to have as many nodes
// behind it as it has now. They're moved a chain at a time, so a crowd of them doesn't slow a sort
// down.
internal fn Cursors.follow_sort(edit self, list: Index, sorted: [Index], links: Links) {
  proved require @are_chained() and list < links.orders.size
  proved require is_permutation(sorted, links.orders[list])
  proved require every id: Index {
    if @stand(id) is some(stand) { stand.suits_its_kind() }
  }

  claim @are_chained() and @follows(old self, stand => stand.after_sort(list, sorted, links))

  proof permutation_has_same_items(sorted, links.orders[list])
  order = links.nodes_of(list)

  // A chain's new spot may still hold one that has yet to move. So each first waits at :due, which
  // lane cursors have no other use for.
  for at, node in order {
    invariant @are_chained()
    invariant @follows(old self, stand => {
      if stand.is_among(Span { list, start: 0, end: at }, links) {
        stand.parked(list, sorted, links)
      } else {
        stand
      }
    })

    proof node_is_in_place(list, at, links)
    @move_lane_cursors(:just_past(node), :due(sorted[at]))
  }

  spec all_parked = self
  for at, node in sorted {
    invariant @are_chained() and @follows(all_parked, stand => stand.unparked(sorted[..at]))

    @move_lane_cursors(:due(node), :just_past(node))
  }

  prove @follows(old self, stand => {
    if stand.position is :on(_) { stand } else { stand.after_sort(list, sorted, links) }
  })

  for at, node in order {
    invariant @are_chained()
    invariant @follows(old self, stand => {
      is_done =
        stand.position is not :on(_) or stand.is_among(Span { list, start: 0, end: at }, links)
      if is_done { stand.after_sort(list, sorted, links) } else { stand }
    })

    proof node_is_in_place(list, at, links)
    if sorted[at] == node { continue }
    @move_all(:on(node), gap_past(sorted.get(at - 1), list), :forward, :lane)
    @move_all(:on(node), gap_past(sorted.get(at + 1), list), :backward, :lane)
  }
}

fn Cursors.move_lane_cursors(edit self, from: Position, to: Position) {
  proved require @are_chained() and from != to
  claim @are_chained()
  claim @follows(old self, stand => stand.after_move(from, to, stand.direction, :lane))

  @move_all(from, to, :forward, :lane)
  @move_all(from, to, :backward, :lane)
}

// ## Terms for the claims in this file

spec fn Stand.at_back(self, list: Index, links: Links) -> Stand {
  @in_gap(Gap { list, previous: links.walk(list, :forward).last(), next: none })
}

// Those of these cursors that had left the list are at its back, and all others are where they
// were.
internal spec fn Cursors.has_recalled(
  self,
  ids: [Index],
  list: Index,
  links: Links,
  before: Cursors,
) -> Bool {
  @has_the_same_keys(before) and every id: Index {
    if before.stand(id) is some(stand)
        and not stand.is_in_list(list, links)
        and any member in ids { member == id } {
      @stand(id) == stand.at_back(list, links)
    } else {
      @stand(id) == before.stand(id)
    }
  }
}

// Partway through a sort, a lane cursor that's in a gap waits at the node that will be behind it.
spec fn Stand.parked(self, list: Index, sorted: [Index], links: Links) -> Stand {
  at = @lane_position(list, links) else return self
  node = sorted.get(at) else return self
  if @position is :just_past(_) { Stand { ..self, position: :due(node) } } else { self }
}

spec fn Stand.unparked(self, nodes: [Index]) -> Stand {
  if @kind is :lane and @position is :due(node) and any member in nodes { member == node } {
    Stand { ..self, position: :just_past(node) }
  } else {
    self
  }
}

// ## Lemmas

// When the back of a list has gone to another, bringing its lane cursors back is the same as having
// left them behind.
internal proof fn recall_is_a_departure(span: Span, before: Links, after: Links) {
  require span.list < before.orders.size
    and 0 <= span.start <= span.end == before.orders[span.list].size
  require after.keeps_all_but(span, before)
    and after.walk(span.list, :forward) == before.orders[span.list][..span.start]
  require every node: Index {
    if before.is_within(node, span) { after.owner(node) != span.list }
  }

  claim every stand: Stand {
    if stand.suits_its_kind() and stand.is_in(before) {
      has_strayed = stand.lane(before) == span.list and not stand.is_in_list(span.list, after)
      stand.after_departure(span, before)
        == if has_strayed { stand.at_back(span.list, after) } else { stand }
    }
  }
}
