// A family of doubly linked lists in one store. Each item has a handle, which finds it wherever
// it's moved, until it's removed.

pub module

// This file has the calls and what they promise. The longer edits are made in workings.stet, and
// the claims' terms are defined in terms.stet.
part terms, workings

import ./arena { Arena, Index, Key }
import ./cursors { Cursors, Kind, Position, Stand }
import ./links { Links, Span }
import ./merge_sort
import ./refusal
import ./rosters { Rosters }

// The handle of an item. Nothing ties a handle to one store, so use it only with the store that
// gave it out, or with a copy that was made afterward.
pub type ItemId<T> { key: Key }

// The handle of a list.
pub type ListId<T> { key: Key }

// The handle of a cursor.
pub type CursorId<T> { key: Key }

ItemId is Equal
ListId is Equal
CursorId is Equal

// :forward, from a list's front to its back, or :backward.
pub type Direction = links.Direction

// Where in a list something is to go.
pub type Place<T> = before(ItemId<T>) | after(ItemId<T>) | front(ListId<T>) | back(ListId<T>)

// Why a request was refused. A refused request changes nothing.
pub type Refusal = refusal.Refusal

// All that the store keeps of a list is in its links, so the list's slot only says that it exists.
type Present {}

// Any number of lists of T. An item's index in `items` is also its node's number in `links`, and
// the same goes for a list.
pub type Store<T: Owned> {
  items: Arena<T>,
  lists: Arena<Present>,
  links: Links,
  cursors: Cursors,
  rosters: Rosters,
}
  // The links have room for every slot of the two arenas.
  claim @links.node_count() == @items.slot_count() and @links.orders.size == @lists.slot_count()
  // The items are exactly the nodes that are linked, and only a list that exists has any.
  claim every node: Index { @items.is_used(node) == @links.is_linked(node) }
  claim every list: Index {
    @lists.is_used(list) or (@links.orders.get(list)?.size else 0) == 0
  }
  // A cursor is at an item or in a list that exists, and is in the chain for that position.
  claim every id: Index {
    if @cursors.stand(id) is some(stand) {
      @has_position(stand.position) and stand.suits_its_kind()
    }
  }
  claim @cursors.are_chained()
  // A list's roster has just the lane cursors that are in that list.
  claim every id: Index { @rosters.lane(id) == @cursors.lane_of(id, @links) }
  // Whatever is done, an item or a list that was removed stays removed, and a cursor stays closed.
  claim every pub method except [get] {
    every key: Key {
      if (old @items).has_expired(key) { @items.has_expired(key) }
    }
  }
  claim every pub method except [get] {
    every key: Key {
      if (old @lists).has_expired(key) { @lists.has_expired(key) }
    }
  }
  claim every pub method except [get] { @cursors.revives_none_of(old @cursors) }
  // A lane cursor belongs to one list for life.
  claim every pub method except [get] { @keeps_lanes(old self) }

// Makes a store with no lists.
pub fn Store.new() -> Store<T> {
  claim every list: ListId<T> { not result.has_list(list) }
  claim every item: ItemId<T> { not result.has(item) }
  claim every cursor: CursorId<T> { not result.is_open(cursor) }

  Store {
    items: Arena.new(),
    lists: Arena.new(),
    links: Links.new(),
    cursors: Cursors.new(),
    rosters: Rosters.new(),
  }
}

// ## Lists

// Adds an empty list.
pub fn Store.new_list(edit self) -> ListId<T> fails Refusal {
  claim if (old @lists).is_full() { fails :full } else { succeeds }
  claim if fails { identical(self, old self) }
  claim identical(@items, old @items) and @links.has_the_same_places(old @links)
  claim identical(@cursors, old @cursors) and @lane_cursors_miss_nothing(old self, none)
  claim if succeeds {
    @has_list(result) and not (old @lists).is_used(result.key.index) and @order(result).size == 0
  }

  claim if succeeds {
    every list: ListId<T> { list == result or @keeps_list(list, old self) }
  }

  key = @lists.add(Present {}) else fail :full
  @links.add_list(key.index)
  ListId { key }
}

// Removes a list with all its items, and returns their values in order.
pub fn Store.remove_list(edit self, list: ListId<T>) -> List<T> fails Refusal {
  claim if (old self).has_list(list) { succeeds } else { fails :no_such_list }
  claim if fails { identical(self, old self) }
  claim not @has_list(list)
  claim if succeeds { @lists.has_expired(list.key) }
  claim every other: ListId<T> { other == list or @keeps_list(other, old self) }

  // Its items are removed and their values returned, and no other item is touched.
  spec order = (old self).order(list)
  claim if succeeds { (old self).are_values_of(result, order) }
  claim if succeeds { @removes_only(order, old self) }

  // Its cursors are stranded, and the others stay where they are.
  claim if succeeds {
    @cursors.follows(old @cursors, stand => stand.after_losing(list.key.index, old @links))
  }

  claim @lane_cursors_miss_nothing(old self, (old @links).span_after(:front(list.key.index)))

  @discard_list(@list_index(list))
}

// Whether the list is still in the store.
pub fn Store.has_list(self, list: ListId<T>) -> Bool { @lists.has(list.key) }

// All the lists in the store, in no particular order.
pub fn Store.all_lists(self) -> List<ListId<T>> {
  claim every list: ListId<T> { result.has(list) == @has_list(list) }
  claim every j in 0..result.size {
    every i in 0..j { result[i] != result[j] }
  }

  @lists.keys().map(key => ListId<T> { key })
}

// The number of items in a list.
pub fn Store.size(self, list: ListId<T>) -> Size fails Refusal {
  claim if @has_list(list) { succeeds } else { fails :no_such_list }

  @links.size(@list_index(list))
}

// A list's first item, or none if it's empty.
pub fn Store.first(self, list: ListId<T>) -> ItemId<T>? fails Refusal {
  claim if @has_list(list) { succeeds } else { fails :no_such_list }
  claim if succeeds { result == @walk(list, :forward).first() }

  @item_id(try @links.first(@list_index(list)))
}

// A list's last item, or none if it's empty.
pub fn Store.last(self, list: ListId<T>) -> ItemId<T>? fails Refusal {
  claim if @has_list(list) { succeeds } else { fails :no_such_list }
  claim if succeeds { result == @walk(list, :forward).last() }

  @item_id(try @links.last(@list_index(list)))
}

// ## Items

// Adds an item, and returns a handle that this store has never returned before.
pub fn Store.insert(edit self, take value: T, place: Place<T>) -> ItemId<T> fails Refusal {
  claim if not (old self).has_place(place) {
    fails no_such(place)
  } else if (old @items).is_full() {
    fails :full
  } else {
    succeeds
  }

  claim if fails { identical(self, old self) }
  claim if succeeds {
    not (old self).has(result)
      and not (old self).was_removed(result)
      and identical(@get(result), some(old value))
      and @keeps_items_except(result, old self)
  }

  // The item goes in at that place, and nothing else moves.
  spec at = (old @links).offset(in_links(place))
  claim if succeeds {
    every list: ListId<T> {
      if (old self).is_list_at(list, place) {
        order = (old self).order(list)
        @has_list(list) and @order(list) == order[..at] + [result.key.index] + order[at..]
      } else {
        @keeps_list(list, old self)
      }
    }
  }

  // No cursor moves, but for those that were waiting at that end of the list.
  claim if succeeds { @greets(result.key.index, result.key.index, old self) }
  claim @lane_cursors_miss_nothing(old self, none)

  target = @link_place(place)
  key = @items.add(value) else fail :full
  @links.insert(key.index, target)
  proof links.places_after_insert(key.index, (old @links).list_at(target), at, old @links, @links)
  @cursors.greet(key.index, key.index, @links)
  ItemId { key }
}

// Removes an item and returns its value, or returns none if it had already been removed.
pub fn Store.remove(edit self, item: ItemId<T>) -> T? {
  claim identical(result, (old self).get(item)) and not @has(item)
  claim if result is not none { @was_removed(item) }
  claim @keeps_items_except(item, old self)
  claim if result is none { identical(self, old self) }

  // Its list closes up, and nothing else moves.
  claim every list: ListId<T> {
    if (old self).has(item) and (old self).is_list_at(list, :before(item)) {
      at = (old @links).position(item.key.index)
      @has_list(list) and @order(list) == (old self).order(list).without(at)
    } else {
      @keeps_list(list, old self)
    }
  }

  // Each cursor has the same items ahead of it as before, but for this one. So a cursor that was on
  // it resumes at the next survivor in its direction.
  claim every cursor: CursorId<T> {
    @ahead(cursor) == (old self).ahead(cursor).filter(other => other != item)
  }

  claim if (old self).has(item) {
    @cursors.follows(old @cursors, stand => stand.after_removal(item.key.index, old @links))
  }

  if not @has(item) {
    proof ahead_lacks(self, item)
    return none
  }

  value = @remove_node(item.key.index)
  proof ahead_after_removal(item, old self, self)
  value
}

// Whether the item is still in the store.
pub fn Store.has(self, item: ItemId<T>) -> Bool { @items.has(item.key) }

// An item's value, which you can change in place, or none if the item has been removed.
pub fn Store.get(self, item: ItemId<T>) -> edit T? { @items.get(item.key) }

// The list that an item is in now.
pub fn Store.list_of(self, item: ItemId<T>) -> ListId<T> fails Refusal {
  claim if @has(item) { succeeds } else { fails :no_such_item }

  // The item is in that list once, and in no other.
  claim if succeeds {
    @has_list(result) and every list: ListId<T> {
      if @has_list(list) { @order(list).count_of(item.key.index) == Int(list == result) }
    }
  }

  ListId { key: @lists.key(@links.list_of(@node(item))) }
}

// The item after this one, or none if it's the last in its list.
pub fn Store.next(self, item: ItemId<T>) -> ItemId<T>? fails Refusal {
  claim if @has(item) { succeeds } else { fails :no_such_item }

  @item_id(try @links.next(@node(item)))
}

// The item before this one, or none if it's the first in its list.
pub fn Store.previous(self, item: ItemId<T>) -> ItemId<T>? fails Refusal {
  claim if @has(item) { succeeds } else { fails :no_such_item }

  @item_id(try @links.previous(@node(item)))
}

// ## Moving items

// Moves the items from `first` to `last`, with both included, to a place in any list. The place
// can't be named by one of those items. It takes time in proportion to their number.
pub fn Store.splice(edit self, first: ItemId<T>, last: ItemId<T>, place: Place<T>) fails Refusal {
  claim if fails { identical(self, old self) }
  claim identical(@items, old @items) and identical(@lists, old @lists)

  // A splice that makes sense is carried out, and any other is told the first thing that's wrong.
  spec start = first.key.index
  spec end = last.key.index
  claim if (old self).objection(first, last, place) is some(reason) {
    fails reason
  } else {
    succeeds
  }

  claim if succeeds {
    @links.orders == (old @links).spliced(start, end, in_links(place))
  }

  // Ordinary cursors stay with their items and lists, unless they had yet to step into the range.
  // Lane cursors are left in the gap. A range that stays where it was neither leaves nor arrives.
  claim if @links.orders == old @links.orders {
    identical(@cursors, old @cursors)
  } else {
    @follows_splice(start, end, old self)
  }

  claim @lane_cursors_miss_nothing(old self, (old @links).span(start, end))

  // A cursor of either kind loses nothing but the range, if all of that was ahead of it.
  claim if succeeds { @both_kinds_lose_only_range(start, end, old self) }

  // A splice into its own range is refused.
  claim if place is :before(item) | :after(item) and (old self).is_between(first, item, last) {
    fails :place_in_range
  }

  if not @has(first) { fail :no_such_first }
  if not @has(last) { fail :no_such_last }
  target = @link_place(place)
  range = @links.range_to_splice(first.key.index, last.key.index, target) else return
  @move_range(range, target)
}

// Cuts a list in two, and returns a new list with all that came after the place. It takes time in
// proportion to the shorter part, and a step for each lane cursor of a list that loses items.
pub fn Store.split(edit self, place: Place<T>) -> ListId<T> fails Refusal {
  claim if not (old self).has_place(place) {
    fails no_such(place)
  } else if (old @lists).is_full() {
    fails :full
  } else {
    succeeds
  }

  claim if fails { identical(self, old self) }
  claim identical(@items, old @items)

  // Ordinary cursors stay with their items and lists. Lane cursors that were beyond the place are
  // left at the back of their list.
  spec lost = (old @links).span_after(in_links(place))
  claim if succeeds {
    @cursors.follows(old @cursors, stand => stand.after_departure(lost, old @links))
  }

  claim @lane_cursors_miss_nothing(old self, lost)

  // The list that held the place keeps what came before it, the new one has the rest, and the
  // others stay as they were.
  claim if succeeds { @has_list(result) and not (old self).has_list(result) }
  claim if succeeds {
    every list: ListId<T> {
      if (old self).is_list_at(list, place) {
        @has_list(list)
          and @order(list) + @order(result) == (old self).order(list)
          and @order(list).size == (old @links).offset(in_links(place))
      } else {
        list == result or @keeps_list(list, old self)
      }
    }
  }

  cut = @link_place(place)
  rest = @new_list()
  @move_tail(cut, rest.key.index)
  rest
}

// Moves all the items of `other` to the back of `list`, and leaves `other` empty. It takes time in
// proportion to the shorter list, and a step for each lane cursor of `other` if that has items.
pub fn Store.join(edit self, list: ListId<T>, other: ListId<T>) fails Refusal {
  claim if fails { identical(self, old self) }
  claim identical(@items, old @items) and identical(@lists, old @lists)
  claim every third: ListId<T> {
    third == list or third == other or @keeps_list(third, old self)
  }

  claim if not (old self).has_list(list) or not (old self).has_list(other) {
    fails :no_such_list
  } else if list == other {
    fails :same_list
  } else {
    succeeds
  }

  claim if succeeds {
    @order(list) == (old self).order(list) + (old self).order(other) and @order(other).size == 0
  }

  // Ordinary cursors stay with their items and lists. The lane cursors of `other` are left in it.
  spec added = (old self).order(other)
  claim if succeeds and added.size > 0 {
    @follows_join(added[0], added[added.size - 1], old self)
  } else {
    identical(@cursors, old @cursors)
  }

  claim @lane_cursors_miss_nothing(old self, (old @links).span_after(:front(other.key.index)))

  (target, source) = (@list_index(list), @list_index(other))
  if target == source { fail :same_list }
  @move_whole(source, target)
}

// Merge sorts a list by relinking it, so no value moves and no handle changes. `before(a, b)` says
// whether a belongs before b. Compare with `<` or `>`, and equal items keep their order. If
// `before` fails, the list stays as it was.
pub fn Store.sort<T: Owned, E>(edit self, list: ListId<T>, before: fn(T, T) -> Bool fails E)
    fails Refusal | E {
  // A list that exists is never refused, so only `before` can make its sort fail.
  claim if (old self).has_list(list) { never fails Refusal } else { fails :no_such_list }
  claim if fails { identical(self, old self) }
  claim identical(@items, old @items) and identical(@lists, old @lists)
  claim every other: ListId<T> { other == list or @keeps_list(other, old self) }
  claim is_permutation(@order(list), (old self).order(list))

  // Ordinary cursors stay with their items, and lane cursors keep their positions.
  claim if succeeds {
    @cursors.follows(
      old @cursors,
      stand => stand.after_sort(list.key.index, @order(list), old @links),
    )
  }

  claim every cursor: CursorId<T> {
    if succeeds
        and (old self).stand(cursor) is some(was)
        and was.lane(old @links) == list.key.index {
      @stand(cursor) is some(now) and now.keeps_count(@links, was, old @links)
    }
  }

  // If `before` ranks the list's values consistently, they end up in order, and any that tie stay
  // in the order they had.
  claim if succeeds and (old self).is_ranked_by(list, before) {
    @is_sorted_by(list, old self, before)
  }

  if not @has_list(list) { fail :no_such_list }
  @sort_links(list, before)
}

// ## Walking a list without changing it

// The handles of a list's items, for a `for` loop.
pub fn Store.items(self, list: ListId<T>, direction: Direction = :forward) -> Items<T>
    fails Refusal {
  claim if @has_list(list) {
    succeeds and result.remaining() == @walk(list, direction)
  } else {
    fails :no_such_list
  }

  claim if succeeds { identical(result.store, self) }

  Items { store: self, upcoming: @links.start(@list_index(list), direction), direction }
}

// The values of a list's items, for a `for` loop. They're borrowed, and not copied.
pub fn Store.values(self, list: ListId<T>, direction: Direction = :forward) -> Values<T>
    fails Refusal {
  claim if @has_list(list) {
    succeeds and identical(result.remaining(), @values_of(@walk(list, direction)))
  } else {
    fails :no_such_list
  }

  Values { items: @items(list, direction) }
}

// An iterator over the handles of a list's items.
pub type Items<T: Owned> { store: read Store<T>, upcoming: Index?, direction: Direction }
  claim if @upcoming is some(node) { @store.links.is_linked(node) }

// The handles that it has yet to give.
pub spec fn Items.remaining(self) -> [ItemId<T>] {
  @store.handles(@store.links.walk_from(@upcoming, @direction))
}

pub Items<T: Owned> is Iterator {
  fn next(edit self) -> ItemId<T>? {
    claim identical(@store, old @store)
    claim if result is some(item) {
      @store.has(item) and (old self).remaining() == [item] + @remaining()
    } else {
      (old self).remaining() == [] and @remaining() == []
    }

    node = try @upcoming
    @upcoming = @store.links.neighbor(node, @direction)
    @store.item_id(node)
  }
}

// An iterator over the values of a list's items.
pub type Values<T: Owned> { items: Items<T> }

// The values that it has yet to give.
pub spec fn Values.remaining(self) -> [T] { @items.store.values_of(@items.remaining()) }

pub Values<T: Owned> is Iterator {
  fn next(edit self) -> read T? {
    claim if result is some(value) {
      identical((old self).remaining(), [value] + @remaining())
    } else {
      (old self).remaining().size == 0 and @remaining().size == 0
    }

    item = try @items.next()
    @items.store.items.at(item.key.index)
  }
}

// ## Walking a list while it changes

// Registers a cursor, whose first step will be to the list's first item in that direction. It stays
// in the store until it's closed. It goes wherever its item is moved, even to another list. It also
// follows a survivor or an arrival that it's to resume at, unless a spliced range begins with that.
pub fn Store.open_cursor(edit self, list: ListId<T>, direction: Direction = :forward) -> CursorId<T>
    fails Refusal {
  claim if (old self).objection_to_cursor(list) is some(reason) { fails reason } else { succeeds }
  claim if fails { identical(self, old self) }

  // It's a new cursor with the whole list ahead of it, and nothing else changes.
  claim if succeeds { @has_opened(result, list, direction, :ordinary, old self) }

  @add_cursor(@list_index(list), direction, :ordinary)
}

// Registers a lane cursor, which starts as any other does, but belongs to this list for life. If
// its item is moved or removed, it stays in the gap, and whatever arrives in its gap is ahead of
// it.
pub fn Store.open_lane_cursor(
  edit self,
  list: ListId<T>,
  direction: Direction = :forward,
) -> CursorId<T> fails Refusal {
  claim if (old self).objection_to_cursor(list) is some(reason) { fails reason } else { succeeds }
  claim if fails { identical(self, old self) }
  claim if succeeds { @has_opened(result, list, direction, :lane, old self) }
  claim if succeeds { @has_lane(result, list) }

  @add_cursor(@list_index(list), direction, :lane)
}

// Frees a cursor. Returns false if it had already been closed.
pub fn Store.close_cursor(edit self, cursor: CursorId<T>) -> Bool {
  claim result == (old self).is_open(cursor) and not @is_open(cursor)
  claim if result { @cursors.has_expired(cursor.key) }
  claim @only_changes(cursor, old self)

  if not @cursors.has(cursor.key) { return false }
  @cursors.remove(cursor.key.index)
  @rosters.remove(cursor.key.index)
  true
}

// Moves a cursor to the next item in its direction and returns that, or none at the list's end,
// where it waits for more items to arrive. If the cursor's item was removed, the next one is the
// nearest survivor, or for a lane cursor, anything that has arrived in the gap since.
pub fn Store.step(edit self, cursor: CursorId<T>) -> ItemId<T>? fails Refusal {
  claim if (old self).stand(cursor) is some(stand) {
    succeeds and @stand(cursor) == stand.after_step(@links) and @only_changes(cursor, old self)
  } else {
    fails :no_such_cursor and identical(self, old self)
  }

  // It takes the first of the items that were ahead of it, and skips none.
  claim if succeeds {
    if result is some(item) {
      @has(item) and (old self).ahead(cursor) == [item] + @ahead(cursor)
    } else {
      (old self).ahead(cursor) == [] and @ahead(cursor) == []
    }
  }

  claim if succeeds { @current(cursor) == result }

  proof if @stand(cursor) is some(stand) { cursors.step_takes_the_first(stand, @links) }
  @item_id(try @cursors.step(@cursor_index(cursor), @links))
}

// The item that a cursor is on. It's none before the first step, past the list's end, and from when
// the item is removed until the next step. A lane cursor also loses an item that's moved.
pub fn Store.current(self, cursor: CursorId<T>) -> ItemId<T>? fails Refusal {
  claim if @stand(cursor) is some(stand) {
    succeeds
      and if stand.current() is some(node) { result == @handle(node) } else { result is none }
  } else {
    fails :no_such_cursor
  }

  // A cursor is never on an item that's been removed.
  claim if succeeds and result is some(item) { @has(item) }

  @item_id(try @cursors.current(@cursor_index(cursor)))
}

// The item that a cursor's next step would give, or none.
pub fn Store.up_next(self, cursor: CursorId<T>) -> ItemId<T>? fails Refusal {
  claim if @is_open(cursor) {
    succeeds and result == @ahead(cursor).first()
  } else {
    fails :no_such_cursor
  }

  proof if @stand(cursor) is some(stand) { cursors.step_takes_the_first(stand, @links) }
  @item_id(try @cursors.up_next(@cursor_index(cursor), @links))
}

// The list that a cursor is in, or none if that has been removed.
pub fn Store.list_of_cursor(self, cursor: CursorId<T>) -> ListId<T>? fails Refusal {
  claim if @is_open(cursor) { succeeds } else { fails :no_such_cursor }
  claim if succeeds {
    every list: ListId<T> {
      (result == list) == (@has_list(list) and @is_in_list(cursor, list))
    }
  }

  ListId { key: @lists.key(try @cursors.list_of(@cursor_index(cursor), @links)) }
}

// Puts a cursor on an item, as if it had just stepped there. That can be in any list, unless it's a
// lane cursor.
pub fn Store.seek(edit self, cursor: CursorId<T>, item: ItemId<T>) fails Refusal {
  claim if (old self).stand(cursor) is some(stand) {
    if not @has(item) {
      fails :no_such_item
    } else if stand.kind is :lane and not stand.is_in_list(@links.owner(item.key.index), @links) {
      fails :outside_lane
    } else {
      succeeds and @stand(cursor) == Stand { ..stand, position: :on(item.key.index) }
    }
  } else {
    fails :no_such_cursor
  }

  claim if succeeds {
    @current(cursor) == item and @only_changes(cursor, old self)
  } else {
    identical(self, old self)
  }

  // What's ahead of it is what follows the item in its list.
  claim if succeeds {
    every list: ListId<T> {
      walk = @walk(list, @direction(cursor))
      every at, other in walk {
        if other == item { @ahead(cursor) == walk[at + 1..] }
      }
    }
  }

  (id, node) = (@cursor_index(cursor), @node(item))
  if @cursors.kind(id) is :lane and @cursors.list_of(id, @links) != @links.list_of(node) {
    fail :outside_lane
  }

  @cursors.seek(id, node)
  proof ahead_follows(self, cursor, item)
}

// Reverses a cursor's direction, and leaves it where it is.
pub fn Store.turn(edit self, cursor: CursorId<T>) fails Refusal {
  claim if (old self).stand(cursor) is some(stand) {
    succeeds and @stand(cursor) == stand.after_turn(@links) and @only_changes(cursor, old self)
  } else {
    fails :no_such_cursor and identical(self, old self)
  }

  // It faces the other way on the same item, and what was behind it is now ahead of it.
  claim if succeeds {
    @direction(cursor) != (old self).direction(cursor)
      and @current(cursor) == (old self).current(cursor)
  }

  claim every list: ListId<T> {
    if succeeds and (old self).is_in_list(cursor, list) {
      here = if @current(cursor) is some(item) { [item] } else { [] }
      @walk(list, @direction(cursor)) == (old self).ahead(cursor).reversed() + here + @ahead(cursor)
    }
  }

  proof if @stand(cursor) is some(stand) { cursors.turn_trades_sides(stand, @links) }
  @cursors.turn(@cursor_index(cursor), @links)
}

// The way that a cursor is facing.
pub fn Store.direction(self, cursor: CursorId<T>) -> Direction fails Refusal {
  claim if @stand(cursor) is some(stand) {
    succeeds and result == stand.direction
  } else {
    fails :no_such_cursor
  }

  @cursors.direction(@cursor_index(cursor))
}

// ## Giving memory back

// Gives back the memory that removed items took. Items never move, so one that arrived during or
// after a burst may keep that burst's memory. Trim again once those that were here at this trim
// have gone. It may take a step for each item that the store has room for.
pub fn Store.trim(edit self) {
  // Every handle finds what it did, and every list has the same items in the same order.
  claim every item: ItemId<T> { identical(@get(item), (old self).get(item)) }
  claim every list: ListId<T> {
    @keeps_list(list, old self) and @walk(list, :forward) == (old self).walk(list, :forward)
  }

  // No cursor moves.
  claim every cursor: CursorId<T> {
    @stand(cursor) == (old self).stand(cursor) and every list: ListId<T> {
      @is_in_list(cursor, list) == (old self).is_in_list(cursor, list)
    }
  }

  claim every cursor: CursorId<T> { @ahead(cursor) == (old self).ahead(cursor) }
  claim every cursor: CursorId<T> {
    if (old self).is_open(cursor) { @current(cursor) == (old self).current(cursor) }
  }

  @items.trim()
  @links.trim(@items.slot_count())
  @cursors.trim()
  proof ahead_after_trim(old self, self)
}
