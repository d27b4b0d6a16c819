// What each call does to a cursor. The public claims rest on these rules, and the code is proved to
// follow them. None of this is compiled.

part of cursors

// Each cursor is still open or closed, and has only changed in this way.
internal spec fn Cursors.follows(self, before: Cursors, change: fn(Stand) -> Stand) -> Bool {
  @has_the_same_keys(before) and every id: Index {
    if before.stand(id) is some(stand) { @stand(id) == change(stand) } else { @stand(id) is none }
  }
}

// ## Places that a cursor is sent to

// Due at this node, or if there's none, waiting in the list.
spec fn due_or_waiting(node: Index?, list: Index) -> Position {
  if node is some(next) { :due(next) } else { :waiting(list) }
}

// The node that a walk meets after this one.
spec fn following(node: Index, direction: Direction, links: Links) -> Index? {
  order = links.orders.get(links.owner(node)) else []
  stride = if direction is :forward { 1 } else { -1 }
  order.get(links.position(node) + stride)
}

// Where an ordinary cursor is once it has left a node behind.
spec fn beyond(node: Index, direction: Direction, links: Links) -> Position {
  due_or_waiting(following(node, direction, links), links.owner(node))
}

spec fn Stand.past(self, node: Index, links: Links) -> Stand {
  Stand { ..self, position: beyond(node, @direction, links) }
}

// A lane cursor that has this node just behind it, or if there's none, has the whole list ahead.
spec fn Stand.with_behind(self, node: Index?, list: Index) -> Stand {
  Stand {
    ..self,
    position: if node is some(behind) { :just_past(behind) } else { :unstarted(list) },
  }
}

spec fn Stand.in_gap(self, gap: Gap) -> Stand {
  @with_behind(if @direction is :forward { gap.previous } else { gap.next }, gap.list)
}

// ## Walking

internal spec fn Stand.after_step(self, links: Links) -> Stand {
  ready = match @position {
    :unstarted(list) => due_or_waiting(links.walk(list, @direction).first(), list)
    :on(node) | :just_past(node) => beyond(node, @direction, links)
    :due(_) | :waiting(_) | :stranded => @position
  }

  if ready is :due(node) { return Stand { ..self, position: :on(node) } }
  if @kind is :ordinary { return Stand { ..self, position: ready } }
  if @position is :on(node) { Stand { ..self, position: :just_past(node) } } else { self }
}

internal spec fn Stand.after_turn(self, links: Links) -> Stand {
  turned = Stand { ..self, direction: if @direction is :forward { :backward } else { :forward } }
  match @position {
    :unstarted(list) if @kind is :lane =>
      turned.with_behind(links.walk(list, @direction).first(), list)
    :unstarted(list) => Stand { ..turned, position: :waiting(list) }
    :waiting(list) => Stand { ..turned, position: :unstarted(list) }
    :just_past(node) => turned.with_behind(following(node, @direction, links), links.owner(node))
    :due(node) => turned.past(node, links)
    :on(_) | :stranded => turned
  }
}

// ## Edits

// `links` still has the node.
internal spec fn Stand.after_removal(self, node: Index, links: Links) -> Stand {
  if @kind is :lane { return @after_departure(links.span(node, node), links) }
  if @position == :on(node) or @position == :due(node) { @past(node, links) } else { self }
}

// `links` still has the span's nodes in their old place.
internal spec fn Stand.after_departure(self, span: Span, links: Links) -> Stand {
  if @is_among(span, links) { @in_gap(links.gap_left_by(span)) } else { self }
}

// `links` still has the nodes from `first` to `last` in their old place.
internal spec fn Stand.after_staying_behind(
  self,
  first: Index,
  last: Index,
  links: Links,
) -> Stand {
  (near, far) = if @direction is :forward { (first, last) } else { (last, first) }
  if @kind is :ordinary and @position == :due(near) { @past(far, links) } else { self }
}

// `links` already has the nodes from `first` to `last` in their new place.
internal spec fn Stand.after_arrival(self, first: Index, last: Index, links: Links) -> Stand {
  list = links.owner(first)
  (near, far) = if @direction is :forward { (first, last) } else { (last, first) }
  is_at_end = links.walk(list, @direction).last() == far
  if @kind is :ordinary and @position == :waiting(list) and is_at_end {
    Stand { ..self, position: :due(near) }
  } else {
    self
  }
}

// A splice has moved the nodes from `first` to `last`.
internal spec fn Stand.after_splice(
  self,
  first: Index,
  last: Index,
  before: Links,
  after: Links,
) -> Stand {
  @after_departure(before.span(first, last), before)
    .after_staying_behind(first, last, before)
    .after_arrival(first, last, after)
}

// A join has moved the nodes from `first` to `last`. Unlike a splice, it takes along an ordinary
// cursor that was due at them.
internal spec fn Stand.after_join(
  self,
  first: Index,
  last: Index,
  before: Links,
  after: Links,
) -> Stand {
  @after_departure(before.span(first, last), before).after_arrival(first, last, after)
}

// `links` still has the list in its old order.
internal spec fn Stand.after_sort(self, list: Index, sorted: [Index], links: Links) -> Stand {
  at = @lane_position(list, links) else return self
  if @position is :just_past(_) { return @with_behind(sorted.get(at), list) }
  if sorted.get(at) == @lane_node() { return self }
  @with_behind(sorted.get(if @direction is :forward { at - 1 } else { at + 1 }), list)
}

internal spec fn Stand.after_list_removal(self, list: Index) -> Stand {
  is_in_list = @position == :unstarted(list) or (@kind is :ordinary and @position == :waiting(list))
  if is_in_list { Stand { ..self, position: :stranded } } else { self }
}

// `links` still has the list's nodes.
internal spec fn Stand.after_losing(self, list: Index, links: Links) -> Stand {
  if @is_in_list(list, links) { Stand { ..self, position: :stranded } } else { self }
}
