// How cursors of both kinds follow the removal of a node or a list.

part of cursors

// Moves on the cursors of a node that's about to be unlinked.
internal fn Cursors.leave_node(edit self, node: Index, links: Links) {
  proved require @are_chained() and links.is_linked(node)
  claim @are_chained() and @follows(old self, stand => stand.after_removal(node, links))

  if @ordinary.reaches(node) { @move_past(node, links) }
  if @lane.reaches(node) { @leave_in_gap(node, links.gap_around(node, node)) }
}

// Strands the cursors of an empty list that's about to be removed.
internal fn Cursors.leave_list(edit self, list: Index) {
  proved require @are_chained()
  claim @are_chained() and @follows(old self, stand => stand.after_list_removal(list))

  @move_all(:unstarted(list), :stranded, :forward, :ordinary)
  @move_all(:waiting(list), :stranded, :forward, :ordinary)
  @move_all(:unstarted(list), :stranded, :backward, :ordinary)
  @move_all(:waiting(list), :stranded, :backward, :ordinary)
  @move_all(:unstarted(list), :stranded, :forward, :lane)
  @move_all(:unstarted(list), :stranded, :backward, :lane)
}
