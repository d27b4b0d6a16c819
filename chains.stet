// The terms that the claims in cursors.stet are written in. None of this is compiled.

part of cursors

// ## Where the cursors are

// All that a user can tell of a cursor.
pub spec data Stand { position: Position, direction: Direction }

// It's none unless the cursor is open.
internal spec fn Cursors.stand(self, id: Index) -> Stand? {
  cursor = try @open.value(id)
  Stand { position: cursor.position, direction: cursor.direction }
}

internal spec fn Cursors.is_full(self) -> Bool { @open.is_full() }

// The key is that of a cursor that's been closed.
internal spec fn Cursors.has_expired(self, key: Key) -> Bool {
  claim if result { not @has(key) }

  @open.has_expired(key)
}

internal spec fn Cursors.revives_none_of(self, before: Cursors) -> Bool {
  every key: Key {
    if before.has_expired(key) { @has_expired(key) }
  }
}

internal spec fn Cursors.has_the_same_keys(self, before: Cursors) -> Bool {
  @revives_none_of(before) and every key: Key { @has(key) == before.has(key) }
}

// Every other cursor is where it was.
internal spec fn Cursors.only_differs_at(self, id: Index, before: Cursors) -> Bool {
  every other: Index { other == id or @stand(other) == before.stand(other) }
}

// The node that a cursor is on.
internal spec fn Stand.current(self) -> Index? {
  if @position is :on(node) { node } else { none }
}

// The links have the node or the list that a cursor is at.
internal spec fn Stand.is_in(self, links: Links) -> Bool {
  match @position {
    :on(node) | :due(node) => links.is_linked(node)
    :unstarted(list) | :waiting(list) => list < links.orders.size
    :stranded => true
  }
}

// ## What each call does to a cursor

// Due at this node, or if there's none, waiting in the list.
spec fn facing(node: Index?, list: Index) -> Position {
  if node is some(next) { :due(next) } else { :waiting(list) }
}

// Where a cursor is once it has left a node behind.
spec fn beyond(node: Index, direction: Direction, links: Links) -> Position {
  order = links.orders.get(links.owner(node)) else []
  stride = if direction is :forward { 1 } else { -1 }
  facing(order.get(links.position(node) + stride), links.owner(node))
}

spec fn Stand.past(self, node: Index, links: Links) -> Stand {
  Stand { ..self, position: beyond(node, @direction, links) }
}

internal spec fn Stand.after_step(self, links: Links) -> Stand {
  ready = match @position {
    :unstarted(list) => facing(links.walk(list, @direction).first(), list)
    :on(node) => beyond(node, @direction, links)
    :due(_) | :waiting(_) | :stranded => @position
  }

  Stand { ..self, position: if ready is :due(node) { :on(node) } else { ready } }
}

internal spec fn Stand.after_turn(self, links: Links) -> Stand {
  turned = Stand { ..self, direction: if @direction is :forward { :backward } else { :forward } }
  match @position {
    :unstarted(list) => Stand { ..turned, position: :waiting(list) }
    :waiting(list) => Stand { ..turned, position: :unstarted(list) }
    :due(node) => turned.past(node, links)
    :on(_) | :stranded => turned
  }
}

// `links` still has the node.
internal spec fn Stand.after_removal(self, node: Index, links: Links) -> Stand {
  if @position == :on(node) or @position == :due(node) { @past(node, links) } else { self }
}

// `links` already has the nodes from `first` to `last` in their new place.
internal spec fn Stand.after_arrival(self, first: Index, last: Index, links: Links) -> Stand {
  list = links.owner(first)
  (near, far) = if @direction is :forward { (first, last) } else { (last, first) }
  is_at_end = links.walk(list, @direction).last() == far
  if @position == :waiting(list) and is_at_end {
    Stand { ..self, position: :due(near) }
  } else {
    self
  }
}

internal spec fn Stand.after_list_removal(self, list: Index) -> Stand {
  is_in_list = @position == :unstarted(list) or @position == :waiting(list)
  if is_in_list { Stand { ..self, position: :stranded } } else { self }
}

internal spec fn Stand.is_in_list(self, list: Index, links: Links) -> Bool {
  @position is not :stranded and @list(links) == list
}

// `links` still has the list's nodes.
internal spec fn Stand.after_losing(self, list: Index, links: Links) -> Stand {
  if @is_in_list(list, links) { Stand { ..self, position: :stranded } } else { self }
}

// Each cursor is still open or closed, and has only changed in this way.
internal spec fn Cursors.follows(self, before: Cursors, change: fn(Stand) -> Stand) -> Bool {
  @has_the_same_keys(before) and every id: Index {
    if before.stand(id) is some(stand) { @stand(id) == change(stand) } else { @stand(id) is none }
  }
}

// ## How the chains stand for the positions

// Names one of the chains.
spec type Home = node(Index) | unstarted(Index) | at_back(Index) | at_front(Index) | stranded

// How far a cursor is from the end of its chain. It's never lowered, so a chain may skip some.
spec data Height { value: Int }

// The chain that a cursor belongs in.
spec fn home(position: Position, direction: Direction) -> Home {
  match position {
    :on(node) | :due(node) => :node(node)
    :unstarted(list) => :unstarted(list)
    :waiting(list) => if direction is :forward { :at_back(list) } else { :at_front(list) }
    :stranded => :stranded
  }
}

spec fn Cursor.home(self) -> Home { home(@position, @direction) }

spec fn Stand.after_move(self, chain: Home, target: Position) -> Stand {
  if home(@position, @direction) == chain { Stand { ..self, position: target } } else { self }
}

spec fn Cursors.first_in(self, chain: Home) -> Index? {
  match chain {
    :node(node) => (try @by_node.get(node)).first
    :unstarted(list) => (try @by_list.get(list)).unstarted.first
    :at_back(list) => (try @by_list.get(list)).at_back.first
    :at_front(list) => (try @by_list.get(list)).at_front.first
    :stranded => @stranded.first
  }
}

// It's 0 for an empty chain, and gets smaller whenever a chain's first cursor leaves.
spec fn Cursors.height_of(self, chain: Home) -> Int {
  if @first_in(chain) is some(id) and @open.value(id) is some(cursor) {
    cursor.height.value
  } else {
    0
  }
}

// Each chain leads through just the cursors that belong in it, once each.
internal spec fn Cursors.are_chained(self) -> Bool { @are_chained_except(none) }

// The same, but for a cursor that's in no chain, since it's on its way in or out.
spec fn Cursors.are_chained_except(self, loose: Index?) -> Bool {
  (every chain: Home { @starts_well(chain, loose) })
    and (every id: Index { id == loose or @is_well_linked(id, loose) })
    and every a: Index {
      every b: Index { a == loose or b == loose or @leads_toward(a, b) }
    }
}

spec fn Cursors.starts_well(self, chain: Home, loose: Index?) -> Bool {
  id = @first_in(chain) else return true
  id != loose
    and @open.value(id) is some(first)
    and first.home() == chain
    and first.previous_in_chain is none
}

// The cursor is no higher than its chain's first, and its neighbors link back to it.
spec fn Cursors.is_well_linked(self, id: Index, loose: Index?) -> Bool {
  cursor = @open.value(id) else return true
  is_linked_back = if cursor.previous_in_chain is some(other) {
    other != loose and @open.value(other) is some(previous) and previous.next_in_chain == id
  } else {
    @first_in(cursor.home()) == id
  }

  is_linked_on = if cursor.next_in_chain is some(other) {
    other != loose
      and @open.value(other) is some(next)
      and next.previous_in_chain == id
      and next.home() == cursor.home()
      and next.height.value < cursor.height.value
  } else {
    true
  }

  0 < cursor.height.value <= @height_of(cursor.home()) and is_linked_back and is_linked_on
}

// If two cursors belong in one chain and a is the higher, then a's link doesn't jump over b.
spec fn Cursors.leads_toward(self, a: Index, b: Index) -> Bool {
  upper = @open.value(a) else return true
  lower = @open.value(b) else return true
  if a == b or upper.home() != lower.home() or upper.height.value < lower.height.value {
    return true
  }

  upper.next_in_chain is some(other)
    and @open.value(other) is some(next)
    and next.height.value >= lower.height.value
}

// No other cursor's height has changed.
spec fn Cursors.keeps_heights_except(self, id: Index, before: Cursors) -> Bool {
  every other: Index {
    other == id or @open.value(other)?.height == before.open.value(other)?.height
  }
}
