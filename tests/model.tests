// A slow, plain version of the store, written from the spec's words. It calls nothing of the
// package's. Items and lists are numbered in the order they're made, and no number is reused.

import splicelist { Direction, Refusal }

pub type Place = before(Int) | after(Int) | front(Int) | back(Int)

// Where a cursor is: at an item that it has or hasn't reached yet, or at an end of a list.
pub type Stand = on(Int) | about_to_reach(Int) | at_start(Int) | at_finish(Int)

pub data Cursor { stand: Stand, direction: Direction }

pub data Model {
  lists: Map<Int, List<Int>> = Map(),
  cursors: Map<Int, Cursor> = Map(),
  lists_made: Int = 0,
  items_made: Int = 0,
  cursors_made: Int = 0,
}

// A list, and a position in it.
pub data Spot { list: Int, at: Int }

pub fn Model.find(self, item: Int) -> Spot? {
  for list, items in @lists {
    if items.find(item) is some(at) { return Spot { list, at } }
  }

  none
}

fn Model.spot_of(self, item: Int) -> Spot { @find(item) else fail Refusal.no_such_item }

fn Model.items_of(self, list: Int) -> List<Int> { @lists.get(list) else fail Refusal.no_such_list }

fn Model.spot_for(self, place: Place) -> Spot {
  match place {
    :before(item) => @spot_of(item)
    :after(item) => Spot { ..@spot_of(item), at: @spot_of(item).at + 1 }
    :front(list) => Spot { ..@spot_for(:back(list)), at: 0 }
    :back(list) => Spot { list, at: @items_of(list).size }
  }
}

fn Model.put(edit self, items: [Int], spot: Spot) {
  others = @items_of(spot.list)
  @lists[spot.list] = others[..spot.at] + items + others[spot.at..]
  for _, edit cursor in @cursors {
    if cursor.stand != :at_finish(spot.list) { continue }
    if cursor.direction is :forward and spot.at == others.size and items.first() is some(item) {
      cursor.stand = :about_to_reach(item)
    } else if cursor.direction is :backward and spot.at == 0 and items.last() is some(item) {
      cursor.stand = :about_to_reach(item)
    }
  }
}

pub fn Model.new_list(edit self) {
  @lists[@lists_made] = []
  @lists_made += 1
}

pub fn Model.remove_list(edit self, list: Int) -> List<Int> {
  items = @items_of(list)
  for item in items { _ = @remove(item) }
  _ = @lists.swap_remove(list)
  items
}

pub fn Model.insert(edit self, place: Place) {
  @put([@items_made], @spot_for(place))
  @items_made += 1
}

pub fn Model.remove(edit self, item: Int) -> Int? {
  spot = try @find(item)
  for number in @cursors.keys() {
    Cursor { stand, direction } = @cursors[number]
    if stand == :on(item) or stand == :about_to_reach(item) {
      @cursors[number].stand = @beyond(spot, direction)
    }
  }

  @lists[spot.list].remove(spot.at)
}

pub fn Model.splice(edit self, first: Int, last: Int, place: Place) {
  start = @find(first) else fail Refusal.no_such_first
  end = @find(last) else fail Refusal.no_such_last
  _ = @spot_for(place)
  if start.list != end.list { fail Refusal.range_spans_lists }
  if end.at < start.at { fail Refusal.range_is_backward }

  range = copy @items_of(start.list)[start.at..end.at + 1]
  if range.any(item => place == :before(item) or place == :after(item)) {
    fail Refusal.place_in_range
  }

  // A range that stays where it was doesn't count as arriving there.
  lists_before = copy @lists
  @lists[start.list].remove_range(start.at, end.at + 1)
  if @spot_for(place) == start { @lists = lists_before } else { @put(range, @spot_for(place)) }
}

pub fn Model.split(edit self, place: Place) {
  spot = @spot_for(place)
  rest = @lists[spot.list].split_off(spot.at)
  @new_list()
  @lists[@lists_made - 1] = rest
}

pub fn Model.join(edit self, list: Int, other: Int) {
  end = @spot_for(:back(list))
  items = @items_of(other)
  if list == other { fail Refusal.same_list }
  @lists[other] = []
  @put(items, end)
}

pub fn Model.sort(edit self, list: Int, key: fn(Int) -> Int) {
  @lists[list] = @items_of(list).sorted_by(item => key(item))
}

fn Model.cursor(self, number: Int) -> Cursor {
  @cursors.get(number) else fail Refusal.no_such_cursor
}

fn Model.beyond(self, spot: Spot, direction: Direction) -> Stand {
  at = if direction is :forward { spot.at + 1 } else { spot.at - 1 }
  if @lists[spot.list].get(at) is some(item) {
    :about_to_reach(item)
  } else {
    :at_finish(spot.list)
  }
}

pub fn Model.open_cursor(edit self, list: Int, direction: Direction) {
  _ = @items_of(list)
  @cursors[@cursors_made] = Cursor { stand: :at_start(list), direction }
  @cursors_made += 1
}

pub fn Model.close_cursor(edit self, number: Int) -> Bool {
  @cursors.swap_remove(number) is not none
}

pub fn Model.step(edit self, number: Int) -> Int? {
  var cursor = @cursor(number)
  if cursor.stand is :on(item) { cursor.stand = @beyond(@spot_of(item), cursor.direction) }
  if cursor.stand is :at_start(list) and @lists.get(list) is some(items) {
    outside = Spot { list, at: if cursor.direction is :forward { -1 } else { items.size } }
    cursor.stand = @beyond(outside, cursor.direction)
  }

  if cursor.stand is :about_to_reach(item) { cursor.stand = :on(item) }
  @cursors[number] = cursor
  if cursor.stand is :on(item) { item } else { none }
}

pub fn Model.list_of_cursor(self, number: Int) -> Int? {
  match @cursor(number).stand {
    :on(item) | :about_to_reach(item) => @spot_of(item).list
    :at_start(list) | :at_finish(list) => if @lists.has(list) { list } else { none }
  }
}

pub fn Model.seek(edit self, number: Int, item: Int) {
  _ = (@cursor(number), @spot_of(item))
  @cursors[number].stand = :on(item)
}

pub fn Model.turn(edit self, number: Int) {
  cursor = @cursor(number)
  direction: Direction = if cursor.direction is :forward { :backward } else { :forward }
  stand: Stand = match cursor.stand {
    :on(item) => :on(item)
    :about_to_reach(item) => @beyond(@spot_of(item), direction)
    :at_start(list) => :at_finish(list)
    :at_finish(list) => :at_start(list)
  }

  @cursors[number] = Cursor { stand, direction }
}
