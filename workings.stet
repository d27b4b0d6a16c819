// How the calls in splicelist.stet are carried out, once their requests have been checked.

part of splicelist

// ## Removing

fn Store.remove_node(edit self, node: Index) -> T {
  proved require @items.is_used(node)

  // No cursor leaves its list, or turns.
  claim every id: Index {
    if (old @cursors).stand(id) is some(was) {
      @cursors.stand(id) is some(now) and now.direction == was.direction and every list: Index {
        now.is_in_list(list, @links) == was.is_in_list(list, old @links)
      }
    }
  }

  @cursors.leave_node(node, @links)
  @links.remove(node)
  @items.remove(node)
}

// Removes a list's items from the front, and then the list itself. Returns their values.
fn Store.discard_list(edit self, list: Index) -> List<T> {
  proved require @lists.is_used(list)

  spec order = @links.orders[list]
  var values = List<T>()
  while @links.first(list) is some(node) {
    invariant values.size <= order.size and identical(@lists, old @lists)
    invariant @links.orders == (old @links.orders).with_item_at(list, order[values.size..])
    invariant (old self).are_values_of(values, order[..values.size])
    invariant @removes_only(order[..values.size], old self)
    invariant every key: Key {
      if (old @items).has_expired(key) { @items.has_expired(key) }
    }

    invariant @cursors.has_the_same_keys(old @cursors)
    invariant every id: Index {
      match (old @cursors).stand(id) {
        some(was) if was.is_in_list(list, old @links) => @cursors.stand(id) is some(now)
          and now.direction == was.direction
          and now.is_in_list(list, @links)
        else => @cursors.stand(id) == (old @cursors).stand(id)
      }
    }

    invariant every other: Index {
      if @links.is_linked(other) { @links.owner(other) == (old @links).owner(other) }
    }

    decreases order.size - values.size

    values.push(@remove_node(node))
  }

  // With no item left to be at, the list's cursors are all at its ends.
  prove every id: Index {
    if @cursors.stand(id) is some(now) {
      now.after_list_removal(list) == now.after_losing(list, @links)
    }
  }

  @cursors.leave_list(list)
  @rosters.clear(list)
  _ = @lists.remove(list)
  values
}

// ## Moving

// Moves a range to a place that's neither inside it nor at its edge.
fn Store.move_range(edit self, range: links.Range, target: links.Place) {
  proved require @links.can_move(range, target) and @lists.is_used(@links.list_at(target))
  spec lost = (old @links).span(range.first, range.last)
  claim @follows_splice(range.first, range.last, old self)
    and @lane_cursors_miss_nothing(old self, lost)
  claim @both_kinds_lose_only_range(range.first, range.last, old self)

  proof links.range_is_in_place(range, @links)
  if @rosters.has_any(range.list) { @cursors.leave_range(range, @links) }
  prove @cursors.follows(old @cursors, stand => stand.after_departure(lost, @links))
  @cursors.stay_behind(range.first, range.last, @links)
  @links.splice(range, target)
  proof cursors.lane_departure_misses_nothing(lost, old @links, @links)
  proof cursors.splice_skips_nothing(range.first, range.last, old @links, @links)
  prove every id: Index { @rosters.lane(id) == @cursors.lane_of(id, @links) }
  @cursors.greet(range.first, range.last, @links)
}

// Moves all that comes after a place to the empty list `rest`.
fn Store.move_tail(edit self, cut: links.Place, rest: Index) {
  proved require @links.has_place(cut) and @lists.is_used(@links.list_at(cut))
  proved require @lists.is_used(rest)
    and rest != @links.list_at(cut)
    and @links.orders[rest].size == 0
  spec lost = (old @links).span_after(cut)
  claim @cursors.follows(old @cursors, stand => stand.after_departure(lost, old @links))
  claim @lane_cursors_miss_nothing(old self, lost)

  gap = @links.gap(cut)
  @links.split(cut, rest)
  proof links.places_after_move(lost, rest, 0, old @links, @links)
  proof cursors.lane_departure_misses_nothing(lost, old @links, @links)
  if gap.next is none { return }
  @cursors.recall(@rosters.of_list(gap.list), gap.list, @links)
  proof cursors.recall_is_a_departure(lost, old @links, @links)
}

// Moves all of `source` to the back of `target`.
fn Store.move_whole(edit self, source: Index, target: Index) {
  proved require @lists.is_used(source) and @lists.is_used(target) and source != target

  first = @links.first(source) else return
  last = @links.last(source) else panic("a list with a first item has a last one")
  spec lost = @links.span(first, last)
  proof links.node_is_in_place(source, 0, @links)
  proof links.node_is_in_place(source, @links.orders[source].size - 1, @links)
  @links.join(target, source)
  proof links.places_after_move(lost, target, (old @links.orders)[target].size, old @links, @links)
  proof cursors.lane_departure_misses_nothing(lost, old @links, @links)
  proof cursors.recall_is_a_departure(lost, old @links, @links)
  @cursors.recall(@rosters.of_list(source), source, @links)
  @cursors.greet(first, last, @links)
}

// Puts a list in order, and keeps its lane cursors in their positions.
fn Store.sort_links<T: Owned, E>(edit self, list: ListId<T>, before: fn(T, T) -> Bool fails E)
    fails E {
  // With `has_list` here, which is compiled, an importer's build fails under `must not panic`.
  proved require @lists.is_used(list.key.index)

  index = list.key.index

  // The links only change once the order is known, so they're left alone if `before` fails.
  var nodes = @links.nodes_of(index)
  merge_sort.sort(edit nodes, @items, before)
  spec original = @order(list)
  proof permutation_has_same_items(nodes, original)
  prove every node in nodes {
    @items.is_used(node) and @links.position(node) == merge_sort.position(node, original)
  }

  if @rosters.has_any(index) { @cursors.follow_sort(index, nodes, @links) }
  @links.reorder(index, nodes)
  proof cursors.sort_keeps_counts(index, nodes, old @links, @links)
  prove @walk(list, :forward) == @handles(nodes)
}

// ## Cursors

fn Store.add_cursor(edit self, list: Index, direction: Direction, kind: Kind) -> CursorId<T>
    fails Refusal {
  proved require @lists.is_used(list)

  key = @cursors.add(list, direction, kind) else fail :full
  if kind is :lane { @rosters.add(key.index, list) }
  CursorId { key }
}

// ## Between handles and the numbers that the links use

fn Store.item_id(self, node: Index) -> ItemId<T> {
  proved require @items.is_used(node)

  ItemId { key: @items.key(node) }
}

fn Store.node(self, item: ItemId<T>) -> Index fails Refusal {
  if not @has(item) { fail :no_such_item }
  item.key.index
}

fn Store.list_index(self, list: ListId<T>) -> Index fails Refusal {
  if not @has_list(list) { fail :no_such_list }
  list.key.index
}

fn Store.cursor_index(self, cursor: CursorId<T>) -> Index fails Refusal {
  if not @cursors.has(cursor.key) { fail :no_such_cursor }
  cursor.key.index
}

fn Store.link_place(self, place: Place<T>) -> links.Place fails Refusal {
  claim if @has_place(place) {
    succeeds and result == in_links(place)
  } else {
    fails no_such(place)
  }

  match place {
    :before(item) => :before(@node(item))
    :after(item) => :after(@node(item))
    :front(list) => :front(@list_index(list))
    :back(list) => :back(@list_index(list))
  }
}
