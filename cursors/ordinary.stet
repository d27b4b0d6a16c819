// How ordinary cursors follow the store's edits. One names the node that it's on or due at, so it
// goes wherever that's moved, and a split or a sort needn't touch it.

part of cursors

// Where an ordinary cursor is once it has left a node behind.
fn past(node: Index, direction: Direction, links: Links) -> Position {
  proved require links.is_linked(node)
  claim result == beyond(node, direction, links) and result != :due(node) and result != :on(node)

  if links.neighbor(node, direction) is some(neighbor) { return :due(neighbor) }
  :waiting(links.list_of(node))
}

// Sends the ordinary cursors of a node on to its neighbors.
fn Cursors.move_past(edit self, node: Index, links: Links) {
  proved require @are_chained() and links.is_linked(node)
  claim @are_chained()
  claim @follows(old self, stand => if stand.kind is :lane {
    stand
  } else {
    stand.after_removal(node, links)
  })

  (next, previous) = (past(node, :forward, links), past(node, :backward, links))
  @move_all(:on(node), next, :forward, :ordinary)
  @move_all(:due(node), next, :forward, :ordinary)
  @move_all(:on(node), previous, :backward, :ordinary)
  @move_all(:due(node), previous, :backward, :ordinary)
}

// A range is about to be spliced. The ordinary cursors that are due at its start haven't entered
// it, so they stay behind, and go on to what's beyond it.
internal fn Cursors.stay_behind(edit self, first: Index, last: Index, links: Links) {
  proved require @are_chained() and links.is_linked(first) and links.is_linked(last)
  proved require first == last or links.precedes(first, last)
  claim @are_chained()
    and @follows(old self, stand => stand.after_staying_behind(first, last, links))

  // Few ranges have any, and looking here first makes the others' splices about 25% faster.
  if @ordinary.by_node.get(first).due.forward.first is not none {
    @move_all(:due(first), past(last, :forward, links), :forward, :ordinary)
  }

  if @ordinary.by_node.get(last).due.backward.first is not none {
    @move_all(:due(last), past(first, :backward, links), :backward, :ordinary)
  }
}

// Some nodes have just been linked into a list. If that's at an end, the cursors that were waiting
// there will step to them.
internal fn Cursors.greet(edit self, first: Index, last: Index, links: Links) {
  proved require @are_chained() and links.is_linked(first)
  claim @are_chained() and @follows(old self, stand => stand.after_arrival(first, last, links))

  list = links.list_of(first)
  if list >= @ordinary.waiting.size { return }
  if links.last(list) == last { @move_all(:waiting(list), :due(first), :forward, :ordinary) }
  if links.first(list) == first { @move_all(:waiting(list), :due(last), :backward, :ordinary) }
}
