// The terms that the claims in cursors.stet are written in. None of this is compiled.

part of cursors

// ## Where the cursors are

// It's none unless the cursor is open. The fallback is for one that has yet to be given a tag.
internal spec fn Cursors.stand(self, id: Index) -> Stand? {
  cursor = try @open.value(id)
  @stand_of_tag.get(cursor.tag)
    else Stand { position: :stranded, direction: :forward, kind: :ordinary }
}

internal spec fn Cursors.is_full(self) -> Bool { @open.is_full() }

// The key is that of a cursor that's been closed.
internal spec fn Cursors.has_expired(self, key: Key) -> Bool {
  claim if result { not @has(key) }

  @open.has_expired(key)
}

internal spec fn Cursors.revives_none_of(self, before: Cursors) -> Bool {
  every key: Key {
    if before.has_expired(key) { @has_expired(key) }
  }
}

internal spec fn Cursors.has_the_same_keys(self, before: Cursors) -> Bool {
  @revives_none_of(before) and every key: Key { @has(key) == before.has(key) }
}

// Every other cursor is where it was.
internal spec fn Cursors.only_differs_at(self, id: Index, before: Cursors) -> Bool {
  every other: Index { other == id or @stand(other) == before.stand(other) }
}

// The node that a cursor is on.
internal spec fn Stand.current(self) -> Index? {
  if @position is :on(node) { node } else { none }
}

// The links have the node or the list that a cursor is at.
internal spec fn Stand.is_in(self, links: Links) -> Bool {
  match @position {
    :on(node) | :just_past(node) | :due(node) => links.is_linked(node)
    :unstarted(list) | :waiting(list) => list < links.orders.size
    :stranded => true
  }
}

internal spec fn Stand.suits_its_kind(self) -> Bool {
  match @position {
    :just_past(_) => @kind is :lane
    :due(_) | :waiting(_) => @kind is :ordinary
    :unstarted(_) | :on(_) | :stranded => true
  }
}

// The node that a lane cursor is on, or just past.
spec fn Stand.lane_node(self) -> Index? {
  if @kind is :lane and @position is :on(node) | :just_past(node) { node } else { none }
}

// How many nodes come before that one, if it's in this list.
spec fn Stand.lane_position(self, list: Index, links: Links) -> Int? {
  node = try @lane_node()
  if links.is_linked(node) and links.owner(node) == list { links.position(node) } else { none }
}

// It's a lane cursor, and its node is in the span.
spec fn Stand.is_among(self, span: Span, links: Links) -> Bool {
  @lane_node() is some(node) and links.is_within(node, span)
}

// The list that a lane cursor is in.
internal spec fn Stand.lane(self, links: Links) -> Index? {
  if @kind is :lane and @position is not :stranded { @list(links) } else { none }
}

internal spec fn Cursors.lane_of(self, id: Index, links: Links) -> Index? {
  (try @stand(id)).lane(links)
}

// ## What each call does to a cursor

// Due at this node, or if there's none, waiting in the list.
spec fn facing(node: Index?, list: Index) -> Position {
  if node is some(next) { :due(next) } else { :waiting(list) }
}

// The node that a walk meets after this one.
spec fn following(node: Index, direction: Direction, links: Links) -> Index? {
  order = links.orders.get(links.owner(node)) else []
  stride = if direction is :forward { 1 } else { -1 }
  order.get(links.position(node) + stride)
}

// Where an ordinary cursor is once it has left a node behind.
spec fn beyond(node: Index, direction: Direction, links: Links) -> Position {
  facing(following(node, direction, links), links.owner(node))
}

spec fn Stand.past(self, node: Index, links: Links) -> Stand {
  Stand { ..self, position: beyond(node, @direction, links) }
}

// A lane cursor that has this node just behind it, or if there's none, has the whole list ahead.
spec fn Stand.with_behind(self, node: Index?, list: Index) -> Stand {
  Stand {
    ..self,
    position: if node is some(behind) { :just_past(behind) } else { :unstarted(list) },
  }
}

spec fn Stand.in_gap(self, gap: Gap) -> Stand {
  @with_behind(if @direction is :forward { gap.previous } else { gap.next }, gap.list)
}

internal spec fn Stand.after_step(self, links: Links) -> Stand {
  ready = match @position {
    :unstarted(list) => facing(links.walk(list, @direction).first(), list)
    :on(node) | :just_past(node) => beyond(node, @direction, links)
    :due(_) | :waiting(_) | :stranded => @position
  }

  if ready is :due(node) { return Stand { ..self, position: :on(node) } }
  if @kind is :ordinary { return Stand { ..self, position: ready } }
  if @position is :on(node) { Stand { ..self, position: :just_past(node) } } else { self }
}

internal spec fn Stand.after_turn(self, links: Links) -> Stand {
  turned = Stand { ..self, direction: if @direction is :forward { :backward } else { :forward } }
  match @position {
    :unstarted(list) if @kind is :lane =>
      turned.with_behind(links.walk(list, @direction).first(), list)
    :unstarted(list) => Stand { ..turned, position: :waiting(list) }
    :waiting(list) => Stand { ..turned, position: :unstarted(list) }
    :just_past(node) => turned.with_behind(following(node, @direction, links), links.owner(node))
    :due(node) => turned.past(node, links)
    :on(_) | :stranded => turned
  }
}

// `links` still has the node.
internal spec fn Stand.after_removal(self, node: Index, links: Links) -> Stand {
  if @kind is :lane { return @after_departure(links.span(node, node), links) }
  if @position == :on(node) or @position == :due(node) { @past(node, links) } else { self }
}

// `links` still has the span's nodes in their old place.
internal spec fn Stand.after_departure(self, span: Span, links: Links) -> Stand {
  if @is_among(span, links) { @in_gap(links.gap_left_by(span)) } else { self }
}

// `links` still has the nodes from `first` to `last` in their old place.
internal spec fn Stand.after_passing(self, first: Index, last: Index, links: Links) -> Stand {
  (near, far) = if @direction is :forward { (first, last) } else { (last, first) }
  if @kind is :ordinary and @position == :due(near) { @past(far, links) } else { self }
}

// A splice has moved the nodes from `first` to `last`.
internal spec fn Stand.after_splice(
  self,
  first: Index,
  last: Index,
  before: Links,
  after: Links,
) -> Stand {
  @after_departure(before.span(first, last), before)
    .after_passing(first, last, before)
    .after_arrival(first, last, after)
}

spec fn Stand.at_back(self, list: Index, links: Links) -> Stand {
  @in_gap(Gap { list, previous: links.walk(list, :forward).last(), next: none })
}

// `links` already has the nodes from `first` to `last` in their new place.
internal spec fn Stand.after_arrival(self, first: Index, last: Index, links: Links) -> Stand {
  list = links.owner(first)
  (near, far) = if @direction is :forward { (first, last) } else { (last, first) }
  is_at_end = links.walk(list, @direction).last() == far
  if @kind is :ordinary and @position == :waiting(list) and is_at_end {
    Stand { ..self, position: :due(near) }
  } else {
    self
  }
}

// `links` still has the list in its old order.
internal spec fn Stand.after_sort(self, list: Index, sorted: [Index], links: Links) -> Stand {
  at = @lane_position(list, links) else return self
  if @position is :just_past(_) { return @with_behind(sorted.get(at), list) }
  if sorted.get(at) == @lane_node() { return self }
  @with_behind(sorted.get(if @direction is :forward { at - 1 } else { at + 1 }), list)
}

internal spec fn Stand.after_list_removal(self, list: Index) -> Stand {
  is_in_list = @position == :unstarted(list) or (@kind is :ordinary and @position == :waiting(list))
  if is_in_list { Stand { ..self, position: :stranded } } else { self }
}

internal spec fn Stand.is_in_list(self, list: Index, links: Links) -> Bool {
  @position is not :stranded and @list(links) == list
}

// `links` still has the list's nodes.
internal spec fn Stand.after_losing(self, list: Index, links: Links) -> Stand {
  if @is_in_list(list, links) { Stand { ..self, position: :stranded } } else { self }
}

// Each cursor is still open or closed, and has only changed in this way.
internal spec fn Cursors.follows(self, before: Cursors, change: fn(Stand) -> Stand) -> Bool {
  @has_the_same_keys(before) and every id: Index {
    if before.stand(id) is some(stand) { @stand(id) == change(stand) } else { @stand(id) is none }
  }
}

// Those of these cursors that had left the list are at its back, and all others are where they
// were.
internal spec fn Cursors.has_recalled(
  self,
  ids: [Index],
  list: Index,
  links: Links,
  before: Cursors,
) -> Bool {
  @has_the_same_keys(before) and every id: Index {
    if before.stand(id) is some(stand)
        and not stand.is_in_list(list, links)
        and any member in ids { member == id } {
      @stand(id) == stand.at_back(list, links)
    } else {
      @stand(id) == before.stand(id)
    }
  }
}

// Partway through a sort, a lane cursor that's in a gap waits at the node that will be behind it.
spec fn Stand.parked(self, list: Index, sorted: [Index], links: Links) -> Stand {
  at = @lane_position(list, links) else return self
  node = sorted.get(at) else return self
  if @position is :just_past(_) { Stand { ..self, position: :due(node) } } else { self }
}

spec fn Stand.unparked(self, nodes: [Index]) -> Stand {
  if @kind is :lane and @position is :due(node) and any member in nodes { member == node } {
    Stand { ..self, position: :just_past(node) }
  } else {
    self
  }
}

// ## How the chains stand for the positions

// How far a cursor is from the end of its chain. It's never lowered, so a chain may skip some.
spec data Height { value: Int }

spec fn Stand.after_move(
  self,
  from: Position,
  to: Position,
  direction: Direction,
  kind: Kind,
) -> Stand {
  if @position == from and @direction == direction and @kind == kind {
    Stand { ..self, position: to }
  } else {
    self
  }
}

spec fn Stand.after_swap(self, a: Stand, b: Stand) -> Stand {
  if self == a { b } else if self == b { a } else { self }
}

// The first cursor in a stand's chain.
spec fn Cursors.first_in(self, stand: Stand) -> Index? {
  of_kind = if stand.kind is :lane { @lane } else { @ordinary }
  chains = match stand.position {
    :unstarted(list) => try of_kind.unstarted.get(list)
    :on(node) => of_kind.by_node.entry(node).on
    :just_past(node) => of_kind.just_past.entry(node)
    :due(node) => of_kind.by_node.entry(node).due
    :waiting(list) => try of_kind.waiting.get(list)
    :stranded => of_kind.stranded
  }

  if stand.direction is :forward { chains.forward.first } else { chains.backward.first }
}

spec fn Cursors.height(self, id: Index) -> Int {
  if @open.value(id) is some(cursor) { cursor.height.value } else { 0 }
}

// It's 0 for an empty chain, and gets smaller whenever a chain's first cursor leaves.
spec fn Cursors.height_of(self, stand: Stand) -> Int {
  if @first_in(stand) is some(id) { @height(id) } else { 0 }
}

// Each chain leads through just the cursors that belong in it, once each.
internal spec fn Cursors.are_chained(self) -> Bool { @are_chained_except(none) }

// The same, but for a cursor that's in no chain, since it's on its way in or out.
spec fn Cursors.are_chained_except(self, loose: Index?) -> Bool {
  (every stand: Stand { @starts_well(stand, loose) })
    and (every id: Index { id == loose or @is_well_linked(id, loose) })
    and (every a: Index {
      every b: Index { a == loose or b == loose or @leads_toward(a, b) }
    })
    and @has_sound_tags(loose)
}

spec fn Cursors.starts_well(self, stand: Stand, loose: Index?) -> Bool {
  id = @first_in(stand) else return true
  id != loose
    and @open.value(id) is some(first)
    and @stand(id) == stand
    and first.previous_in_chain is none
}

// The cursor is no higher than its chain's first, and its neighbors link back to it.
spec fn Cursors.is_well_linked(self, id: Index, loose: Index?) -> Bool {
  cursor = @open.value(id) else return true
  stand = @stand_of_tag.get(cursor.tag) else return false
  is_linked_back = if cursor.previous_in_chain is some(other) {
    other != loose and @open.value(other) is some(previous) and previous.next_in_chain == id
  } else {
    @first_in(stand) == id
  }

  is_linked_on = if cursor.next_in_chain is some(other) {
    other != loose
      and @open.value(other) is some(next)
      and next.previous_in_chain == id
      and next.tag == cursor.tag
      and next.height.value < cursor.height.value
  } else {
    true
  }

  0 < cursor.height.value <= @height_of(stand)
    and @tag_at(stand) == cursor.tag
    and is_linked_back
    and is_linked_on
}

// If two cursors belong in one chain and a is the higher, then a's link doesn't jump over b.
spec fn Cursors.leads_toward(self, a: Index, b: Index) -> Bool {
  upper = @open.value(a) else return true
  lower = @open.value(b) else return true
  if a == b or upper.tag != lower.tag or upper.height.value < lower.height.value { return true }

  upper.next_in_chain is some(other)
    and @open.value(other) is some(next)
    and next.height.value >= lower.height.value
}

// No tag is handed out while a chain has it, and none is lost, so walking doesn't use up memory.
spec fn Cursors.has_sound_tags(self, loose: Index?) -> Bool {
  (every tag in @spare_tags {
    tag < @stand_of_tag.size and every id: Index { id == loose or @open.value(id)?.tag != tag }
  })
    and (every j in 0..@spare_tags.size {
      every i in 0..j { @spare_tags[i] != @spare_tags[j] }
    })
    and every tag, stand in @stand_of_tag {
      @tag_at(stand) == tag or any spare in @spare_tags { spare == tag }
    }
}

spec fn Cursors.tag_at(self, stand: Stand) -> Int? {
  Int((try @open.value(try @first_in(stand))).tag)
}

// No other cursor's height has changed.
spec fn Cursors.keeps_heights_except(self, id: Index, before: Cursors) -> Bool {
  every other: Index {
    other == id or @open.value(other)?.height == before.open.value(other)?.height
  }
}

// ## Lemmas

// A chain's first cursor is higher than all its others.
proof fn first_is_highest(cursors: Cursors, stand: Stand) {
  require cursors.are_chained()
  claim every id: Index {
    if cursors.stand(id) == stand and cursors.first_in(stand) != id {
      0 < cursors.height(id) < cursors.height_of(stand)
    }
  }
}
