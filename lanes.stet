// How lane cursors follow the store's edits. One that's in a gap names the node behind it, so
// whatever arrives in the gap is ahead of it, and it only has to move when nodes leave or are
// sorted.

part of cursors

// The gap that has this node behind it. With none, that's the one at the list's start.
fn gap_past(behind: Index?, list: Index) -> Position {
  if behind is some(node) { :just_past(node) } else { :unstarted(list) }
}

// Moves the lane cursors that name a node to the gap between `previous` and `next`.
fn Cursors.leave_in_gap(edit self, node: Index, gap: Gap) {
  proved require @are_chained() and gap.previous != node and gap.next != node
  claim @are_chained()
  claim @follows(old self, stand => if stand.lane_node() == node {
    stand.in_gap(gap)
  } else {
    stand
  })

  (forward, backward) = (gap_past(gap.previous, gap.list), gap_past(gap.next, gap.list))
  @move_all(:on(node), forward, :forward, :lane)
  @move_all(:just_past(node), forward, :forward, :lane)
  @move_all(:on(node), backward, :backward, :lane)
  @move_all(:just_past(node), backward, :backward, :lane)
}

// Leaves behind the lane cursors of a range that's about to be moved.
internal fn Cursors.leave_range(edit self, range: Range, links: Links) {
  gap = links.gap_around(range.first, range.last)
  var upcoming: Index? = range.first
  for _ in 0..range.size {
    node = upcoming else panic("a range has as many nodes as its size")
    @leave_in_gap(node, gap)
    upcoming = links.next(node)
  }
}

// A list has just lost some nodes from its back. Any of its lane cursors that went with them are
// brought back to the gap there.
internal fn Cursors.recall(edit self, roster: [Index], list: Index, links: Links) {
  gap = links.gap(:back(list))
  for id in roster {
    if @list_of(id, links) == list { continue }
    stand = @stand_of(id)
    behind = if stand.direction is :forward { gap.previous } else { gap.next }
    @move(id, Stand { ..stand, position: gap_past(behind, list) })
  }
}

// ## Sorting

// A list is about to be relinked as `sorted`. Each of its lane cursors is to have as many nodes
// behind it as it has now. They're moved a chain at a time, so a crowd of them doesn't slow a sort
// down.
internal fn Cursors.follow_sort(edit self, list: Index, sorted: [Index], links: Links) {
  order = links.nodes_of(list)

  // A chain's new spot may still hold one that has yet to move. So each first waits at :due, which
  // lane cursors have no other use for.
  for at, node in order { @move_lane_cursors(:just_past(node), :due(sorted[at])) }
  for node in order { @move_lane_cursors(:due(node), :just_past(node)) }

  for at, node in order {
    if sorted[at] == node { continue }
    @move_all(:on(node), gap_past(sorted.get(at - 1), list), :forward, :lane)
    @move_all(:on(node), gap_past(sorted.get(at + 1), list), :backward, :lane)
  }
}

fn Cursors.move_lane_cursors(edit self, from: Position, to: Position) {
  @move_all(from, to, :forward, :lane)
  @move_all(from, to, :backward, :lane)
}
