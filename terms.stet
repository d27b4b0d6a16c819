// The terms that the store's claims are written in. None of this is compiled.

part of splicelist

// ## Items

// The handle of the item that's at a node.
spec fn Store.handle(self, node: Index) -> ItemId<T> {
  ItemId { key: Key { index: node, generation: @items.generation(node) } }
}

spec fn Store.handles(self, nodes: [Index]) -> [ItemId<T>] { nodes.map(node => @handle(node)) }

pub spec fn Store.values_of(self, items: [ItemId<T>]) -> [T] {
  items.filter_map(item => @items.value(item.key.index))
}

// These are the values of the items at those nodes, in the same order.
spec fn Store.are_values_of(self, values: [T], nodes: [Index]) -> Bool {
  values.size == nodes.size
    and every at, node in nodes { identical(@items.value(node), some(values[at])) }
}

spec fn Store.was_removed(self, item: ItemId<T>) -> Bool {
  claim if result { not @has(item) }

  @items.has_expired(item.key)
}

// Every other handle finds what it did before.
spec fn Store.keeps_items_except(self, item: ItemId<T>, before: Store<T>) -> Bool {
  every other: ItemId<T> { other == item or identical(@get(other), before.get(other)) }
}

// The items at these nodes have been removed, and every other handle finds what it did before.
spec fn Store.removes_only(self, nodes: [Index], before: Store<T>) -> Bool {
  every item: ItemId<T> {
    if before.has(item) and any node in nodes { node == item.key.index } {
      @was_removed(item)
    } else {
      identical(@get(item), before.get(item))
    }
  }
}

// ## Lists

// The nodes of a list, from front to back.
spec fn Store.order(self, list: ListId<T>) -> [Index] { @links.orders.get(list.key.index) else [] }

// The handles of a list's items, as a walk in this direction meets them.
pub spec fn Store.walk(self, list: ListId<T>, direction: Direction) -> [ItemId<T>] {
  @handles(@links.walk(list.key.index, direction))
}

// How many items come before this one in its list.
pub spec fn Store.position(self, item: ItemId<T>) -> Int { @links.position(item.key.index) }

// The list has neither come nor gone, and has the same items in the same order.
spec fn Store.keeps_list(self, list: ListId<T>, before: Store<T>) -> Bool {
  if before.has_list(list) {
    @has_list(list) and @order(list) == before.order(list)
  } else {
    not @has_list(list)
  }
}

// The comparison doesn't contradict itself on the list's values.
pub spec fn Store.is_ranked_by(self, list: ListId<T>, before: fn(T, T) -> Bool) -> Bool {
  merge_sort.is_ranking(@order(list), @items, before)
}

// The list is in order, and items that tie are in the order that they had in `original`.
pub spec fn Store.is_sorted_by(
  self,
  list: ListId<T>,
  original: Store<T>,
  before: fn(T, T) -> Bool,
) -> Bool {
  items = @walk(list, :forward)
  every j in 0..items.size {
    every i in 0..j {
      @get(items[i]) is some(earlier)
        and @get(items[j]) is some(later)
        and not before(later, earlier)
        and (before(earlier, later) or original.position(items[i]) < original.position(items[j]))
    }
  }
}

// ## Places and ranges

spec fn Store.has_place(self, place: Place<T>) -> Bool {
  match place {
    :before(item) | :after(item) => @has(item)
    :front(list) | :back(list) => @has_list(list)
  }
}

// Why a place is refused, if the store doesn't have it.
spec fn no_such<T>(place: Place<T>) -> Refusal {
  if place is :before(_) | :after(_) { :no_such_item } else { :no_such_list }
}

spec fn in_links<T>(place: Place<T>) -> links.Place {
  match place {
    :before(item) => :before(item.key.index)
    :after(item) => :after(item.key.index)
    :front(list) => :front(list.key.index)
    :back(list) => :back(list.key.index)
  }
}

// This is the list that the place is in.
spec fn Store.is_list_at(self, list: ListId<T>, place: Place<T>) -> Bool {
  @has_list(list) and list.key.index == @links.list_at(in_links(place))
}

// The three items are in one list, in this order, though they needn't all be different.
spec fn Store.is_between(self, first: ItemId<T>, item: ItemId<T>, last: ItemId<T>) -> Bool {
  (a, b, c) = (first.key.index, item.key.index, last.key.index)
  @has(first)
    and @has(item)
    and @has(last)
    and @links.owner(a) == @links.owner(b)
    and @links.owner(b) == @links.owner(c)
    and @links.position(a) <= @links.position(b) <= @links.position(c)
}

// Why a splice makes no sense, if it doesn't.
spec fn Store.objection(self, first: ItemId<T>, last: ItemId<T>, place: Place<T>) -> Refusal? {
  if not @has(first) { return :no_such_first }
  if not @has(last) { return :no_such_last }
  if not @has_place(place) { return no_such(place) }
  @links.objection(first.key.index, last.key.index, in_links(place))
}

// ## Cursors

spec fn Store.has_position(self, position: Position) -> Bool {
  match position {
    :on(node) | :just_past(node) | :due(node) => @items.is_used(node)
    :unstarted(list) | :waiting(list) => @lists.is_used(list)
    :stranded => true
  }
}

// It's none unless the cursor is open.
spec fn Store.stand(self, cursor: CursorId<T>) -> Stand? {
  if @cursors.has(cursor.key) { @cursors.stand(cursor.key.index) } else { none }
}

pub spec fn Store.is_open(self, cursor: CursorId<T>) -> Bool { @cursors.has(cursor.key) }

pub spec fn Store.is_lane_cursor(self, cursor: CursorId<T>) -> Bool {
  @stand(cursor)?.kind == :lane
}

pub spec fn Store.is_in_list(self, cursor: CursorId<T>, list: ListId<T>) -> Bool {
  @stand(cursor) is some(stand) and stand.is_in_list(list.key.index, @links)
}

// The items that a cursor's steps would go to, if no list were edited.
pub spec fn Store.ahead(self, cursor: CursorId<T>) -> [ItemId<T>] {
  if @stand(cursor) is some(stand) { @handles(stand.ahead(@links)) } else { [] }
}

// The same for one item, as `has_ahead_agrees` shows.
spec fn Store.has_ahead(self, cursor: CursorId<T>, item: ItemId<T>) -> Bool {
  @has(item) and @stand(cursor) is some(stand) and stand.has_ahead(item.key.index, @links)
}

// It's a lane cursor that's in this list, or is in none if this list has been removed.
pub spec fn Store.has_lane(self, cursor: CursorId<T>, list: ListId<T>) -> Bool {
  @stand(cursor) is some(stand)
    and stand.kind is :lane
    and if @has_list(list) {
      stand.lane(@links) == list.key.index
    } else {
      @lists.has_expired(list.key) and stand.position is :stranded
    }
}

spec fn Store.keeps_lanes(self, before: Store<T>) -> Bool {
  every cursor: CursorId<T> {
    every list: ListId<T> {
      if before.has_lane(cursor, list) and @is_open(cursor) { @has_lane(cursor, list) }
    }
  }
}

// Every item that was ahead of a lane cursor still is, unless it was in the span that was taken
// out.
spec fn Store.lane_cursors_miss_nothing(self, before: Store<T>, taken: Span?) -> Bool {
  every cursor: CursorId<T> {
    every item: ItemId<T> {
      was_taken = taken is some(span) and before.links.is_within(item.key.index, span)
      if before.is_lane_cursor(cursor) and before.has_ahead(cursor, item) and not was_taken {
        @has_ahead(cursor, item)
      }
    }
  }
}

// Each cursor that had all of this range ahead of it is still in its list, and every other item
// that was ahead of it still is.
spec fn Store.both_kinds_lose_only_range(
  self,
  first: Index,
  last: Index,
  before: Store<T>,
) -> Bool {
  every cursor: CursorId<T> {
    if before.stand(cursor) is some(was)
        and was.has_ahead(first, before.links)
        and was.has_ahead(last, before.links) {
      @stand(cursor) is some(now)
        and now.is_in_list(before.links.owner(first), @links)
        and every node: Index {
          was_taken = before.links.is_within(node, before.links.span(first, last))
          if was.has_ahead(node, before.links) and not was_taken { now.has_ahead(node, @links) }
        }
    }
  }
}

// These nodes have just been put in place. The cursors that were waiting for them are due at them,
// and the others are where they were.
spec fn Store.greets(self, first: Index, last: Index, before: Store<T>) -> Bool {
  @cursors.follows(before.cursors, stand => stand.after_arrival(first, last, @links))
}

// These nodes have just been joined to a list. Their lane cursors were left in the gap, the
// ordinary cursors that were waiting for them are due at them, and the others are where they were.
spec fn Store.follows_join(self, first: Index, last: Index, before: Store<T>) -> Bool {
  @cursors.follows(before.cursors, stand => stand.after_join(first, last, before.links, @links))
}

// The same for a splice, which also leaves behind the ordinary cursors that were due at its start.
spec fn Store.follows_splice(self, first: Index, last: Index, before: Store<T>) -> Bool {
  @cursors.follows(before.cursors, stand => stand.after_splice(first, last, before.links, @links))
}

// No item, no list and no other cursor has changed.
spec fn Store.only_changes(self, cursor: CursorId<T>, before: Store<T>) -> Bool {
  identical(@items, before.items)
    and identical(@lists, before.lists)
    and identical(@links, before.links)
    and every other: CursorId<T> { other == cursor or @stand(other) == before.stand(other) }
}

// Why a cursor can't be opened on this list, if it can't.
spec fn Store.objection_to_cursor(self, list: ListId<T>) -> Refusal? {
  if not @has_list(list) { return :no_such_list }
  if @cursors.is_full() { :full } else { none }
}

// The cursor is new, and has the whole list ahead of it. Nothing else has changed.
spec fn Store.has_opened(
  self,
  cursor: CursorId<T>,
  list: ListId<T>,
  direction: Direction,
  kind: Kind,
  before: Store<T>,
) -> Bool {
  not before.is_open(cursor)
    and @stand(cursor) == Stand { position: :unstarted(list.key.index), direction, kind }
    and @ahead(cursor) == @walk(list, direction)
    and @only_changes(cursor, before)
}

// ## Lemmas

internal proof fn has_ahead_agrees(store: Store<Int>, cursor: CursorId<Int>, item: ItemId<Int>) {
  claim store.has_ahead(cursor, item) == store.ahead(cursor).has(item)

  if store.stand(cursor) is some(stand) {
    cursors.has_ahead_agrees(stand, item.key.index, store.links)
  }
}

// An item that's been removed is ahead of no cursor.
proof fn ahead_lacks<T: Owned>(store: Store<T>, item: ItemId<T>) {
  require not store.has(item)
  claim every cursor: CursorId<T> {
    store.ahead(cursor) == store.ahead(cursor).filter(other => other != item)
  } by {
    ahead_are_live(store, cursor)
  }
}

proof fn ahead_are_live<T: Owned>(store: Store<T>, cursor: CursorId<T>) {
  claim every item in store.ahead(cursor) { store.has(item) }
}

proof fn ahead_after_removal<T: Owned>(item: ItemId<T>, before: Store<T>, after: Store<T>) {
  spec node = item.key.index

  require before.has(item) and after.items.only_differs_at(node, before.items)
  require after.links.is_without(node, before.links)
  require after.cursors.follows(before.cursors, stand => stand.after_removal(node, before.links))

  claim every cursor: CursorId<T> {
    after.ahead(cursor) == before.ahead(cursor).filter(other => other != item)
  } by {
    if before.stand(cursor) is some(stand) {
      cursors.removal_skips_nothing(stand, node, before.links, after.links)
      handles_after_removal(stand.ahead(before.links), item, before, after)
    }
  }
}

proof fn handles_after_removal<T: Owned>(
  nodes: [Index],
  item: ItemId<T>,
  before: Store<T>,
  after: Store<T>,
) {
  require before.has(item) and after.items.only_differs_at(item.key.index, before.items)
  claim after.handles(nodes.filter(node => node != item.key.index))
    == before.handles(nodes).filter(other => other != item)
}

proof fn ahead_follows<T: Owned>(store: Store<T>, cursor: CursorId<T>, item: ItemId<T>) {
  require store.stand(cursor) is some(stand) and stand.position == :on(item.key.index)
  claim store.stand(cursor) is some(stand) and every list: ListId<T> {
    walk = store.walk(list, stand.direction)
    every at, other in walk {
      if other == item { store.ahead(cursor) == walk[at + 1..] }
    }
  }

  if store.stand(cursor) is some(stand) {
    cursors.ahead_of_its_node(stand, item.key.index, store.links)
  }
}

proof fn ahead_after_trim<T: Owned>(before: Store<T>, after: Store<T>) {
  require after.items.has_the_same_values(before.items)
    and after.links.orders == before.links.orders
  require every node: Index { after.links.owner(node) == before.links.owner(node) }
  require after.cursors.follows(before.cursors, stand => stand)

  claim every cursor: CursorId<T> { after.ahead(cursor) == before.ahead(cursor) } by {
    if before.stand(cursor) is some(stand) {
      cursors.ahead_goes_by_the_orders(stand, before.links, after.links)
      handles_after_trim(stand.ahead(before.links), before, after)
    }
  }
}

proof fn handles_after_trim<T: Owned>(nodes: [Index], before: Store<T>, after: Store<T>) {
  require after.items.has_the_same_values(before.items)
  require every node in nodes { before.items.is_used(node) }
  claim after.handles(nodes) == before.handles(nodes)
}
