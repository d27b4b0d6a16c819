// Which cursors are open, and where each one stands, for the claims. None of this is compiled.

part of cursors

// ## All the cursors

// It's none unless the cursor is open. The fallback is for one that has yet to be given a tag.
internal spec fn Cursors.stand(self, id: Index) -> Stand? {
  cursor = try @open.value(id)
  @stand_of_tag.get(cursor.tag)
    else Stand { position: :stranded, direction: :forward, kind: :ordinary }
}

internal spec fn Cursors.is_full(self) -> Bool { @open.is_full() }

// The key is that of a cursor that's been closed.
internal spec fn Cursors.has_expired(self, key: Key) -> Bool {
  claim if result { not @has(key) }

  @open.has_expired(key)
}

internal spec fn Cursors.revives_none_of(self, before: Cursors) -> Bool {
  every key: Key {
    if before.has_expired(key) { @has_expired(key) }
  }
}

internal spec fn Cursors.has_the_same_keys(self, before: Cursors) -> Bool {
  @revives_none_of(before) and every key: Key { @has(key) == before.has(key) }
}

// Every other cursor is where it was.
internal spec fn Cursors.only_differs_at(self, id: Index, before: Cursors) -> Bool {
  every other: Index { other == id or @stand(other) == before.stand(other) }
}

internal spec fn Cursors.lane_of(self, id: Index, links: Links) -> Index? {
  (try @stand(id)).lane(links)
}

// ## One cursor

// The node that a cursor is on.
internal spec fn Stand.current(self) -> Index? {
  if @position is :on(node) { node } else { none }
}

// The links have the node or the list that a cursor is at.
internal spec fn Stand.is_in(self, links: Links) -> Bool {
  match @position {
    :on(node) | :just_past(node) | :due(node) => links.is_linked(node)
    :unstarted(list) | :waiting(list) => list < links.orders.size
    :stranded => true
  }
}

spec fn Stand.list(self, links: Links) -> Index {
  match @position {
    :on(node) | :just_past(node) | :due(node) => links.owner(node)
    :unstarted(list) | :waiting(list) => list
    :stranded => 0
  }
}

internal spec fn Stand.is_in_list(self, list: Index, links: Links) -> Bool {
  @position is not :stranded and @list(links) == list
}

internal spec fn Stand.suits_its_kind(self) -> Bool {
  match @position {
    :just_past(_) => @kind is :lane
    :due(_) | :waiting(_) => @kind is :ordinary
    :unstarted(_) | :on(_) | :stranded => true
  }
}

// The node that a lane cursor is on, or just past.
spec fn Stand.lane_node(self) -> Index? {
  if @kind is :lane and @position is :on(node) | :just_past(node) { node } else { none }
}

// How many nodes come before that one, if it's in this list.
spec fn Stand.lane_position(self, list: Index, links: Links) -> Int? {
  node = try @lane_node()
  if links.is_linked(node) and links.owner(node) == list { links.position(node) } else { none }
}

// It's a lane cursor, and its node is in the span.
spec fn Stand.is_among(self, span: Span, links: Links) -> Bool {
  @lane_node() is some(node) and links.is_within(node, span)
}

// The list that a lane cursor is in.
internal spec fn Stand.lane(self, links: Links) -> Index? {
  if @kind is :lane and @position is not :stranded { @list(links) } else { none }
}
