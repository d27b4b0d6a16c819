// A slow, plain version of the store, written from the spec's words. It calls nothing of the
// package's. Items and lists are numbered in the order they're made, and no number is reused.

import splicelist { Direction, Refusal }

pub type Place = before(Int) | after(Int) | front(Int) | back(Int)

// An ordinary cursor is at an item that it has or hasn't reached yet, or at an end of a list. A
// lane cursor is on the item at a position, or in the gap in front of that position.
pub type Stand =
  | on(Int)
  | about_to_reach(Int)
  | at_start(Int)
  | at_finish(Int)
  | lane_item(Spot)
  | lane_gap(Spot)

pub data Cursor { stand: Stand, direction: Direction }

pub data Model {
  lists: Map<Int, List<Int>> = Map(),
  cursors: Map<Int, Cursor> = Map(),
  lists_made: Int = 0,
  items_made: Int = 0,
  cursors_made: Int = 0,
}

// A list, and a position in it.
pub data Spot { list: Int, at: Int }

pub fn Model.find(self, item: Int) -> Spot? {
  for list, items in @lists {
    if items.find(item) is some(at) { return Spot { list, at } }
  }

  none
}

fn Model.spot_of(self, item: Int) -> Spot { @find(item) else fail Refusal.no_such_item }

fn Model.items_of(self, list: Int) -> List<Int> { @lists.get(list) else fail Refusal.no_such_list }

fn Model.spot_for(self, place: Place) -> Spot {
  match place {
    :before(item) => @spot_of(item)
    :after(item) => Spot { ..@spot_of(item), at: @spot_of(item).at + 1 }
    :front(list) => Spot { ..@spot_for(:back(list)), at: 0 }
    :back(list) => Spot { list, at: @items_of(list).size }
  }
}

fn Model.put(edit self, items: [Int], spot: Spot) {
  others = @items_of(spot.list)
  @lists[spot.list] = others[..spot.at] + items + others[spot.at..]
  for _, edit cursor in @cursors {
    cursor.make_room(spot, items.size)
    if cursor.stand != :at_finish(spot.list) { continue }
    if cursor.direction is :forward and spot.at == others.size and items.first() is some(item) {
      cursor.stand = :about_to_reach(item)
    } else if cursor.direction is :backward and spot.at == 0 and items.last() is some(item) {
      cursor.stand = :about_to_reach(item)
    }
  }
}

// What's put into a lane cursor's own gap lands ahead of it.
fn Cursor.make_room(edit self, spot: Spot, count: Int) {
  match @stand {
    :lane_item(own) if own.list == spot.list and own.at >= spot.at => {
      @stand = :lane_item(Spot { ..own, at: own.at + count })
    }
    :lane_gap(own) if own.list == spot.list => {
      if own.at > spot.at or (own.at == spot.at and @direction is :backward) {
        @stand = :lane_gap(Spot { ..own, at: own.at + count })
      }
    }
    else => {}
  }
}

// Some items have been taken out, starting at a spot. The lane cursors on them, between them or
// beside them are left in the gap that closes.
fn Model.close_gap(edit self, spot: Spot, count: Int) {
  for _, edit cursor in @cursors {
    match cursor.stand {
      :lane_item(own) if own.list == spot.list and own.at >= spot.at + count => {
        cursor.stand = :lane_item(Spot { ..own, at: own.at - count })
      }
      :lane_item(own) | :lane_gap(own) if own.list == spot.list and own.at >= spot.at => {
        cursor.stand = :lane_gap(Spot { ..own, at: max(spot.at, own.at - count) })
      }
      else => {}
    }
  }
}

pub fn Model.new_list(edit self) {
  @lists[@lists_made] = []
  @lists_made += 1
}

pub fn Model.remove_list(edit self, list: Int) -> List<Int> {
  items = @items_of(list)
  for item in items { _ = @remove(item) }
  _ = @lists.swap_remove(list)
  items
}

pub fn Model.insert(edit self, place: Place) {
  @put([@items_made], @spot_for(place))
  @items_made += 1
}

pub fn Model.remove(edit self, item: Int) -> Int? {
  spot = try @find(item)
  for number in @cursors.keys() {
    Cursor { stand, direction } = @cursors[number]
    if stand == :on(item) or stand == :about_to_reach(item) {
      @cursors[number].stand = @beyond(spot, direction)
    }
  }

  @close_gap(spot, 1)
  @lists[spot.list].remove(spot.at)
}

pub fn Model.splice(edit self, first: Int, last: Int, place: Place) {
  start = @find(first) else fail Refusal.no_such_first
  end = @find(last) else fail Refusal.no_such_last
  _ = @spot_for(place)
  if start.list != end.list { fail Refusal.range_spans_lists }
  if end.at < start.at { fail Refusal.range_is_backward }

  range = copy @items_of(start.list)[start.at..end.at + 1]
  if range.any(item => place == :before(item) or place == :after(item)) {
    fail Refusal.place_in_range
  }

  // A range that stays where it was doesn't count as arriving there.
  lists_before = copy @lists
  @lists[start.list].remove_range(start.at, end.at + 1)
  if @spot_for(place) == start {
    @lists = lists_before
  } else {
    @close_gap(start, range.size)
    @stay_behind(range, start)
    @put(range, @spot_for(place))
  }
}

// A range has been taken out at a spot. An ordinary cursor that was about to reach its beginning
// now has the nearest item beyond it next, or else waits at that end.
fn Model.stay_behind(edit self, range: [Int], spot: Spot) {
  for number in @cursors.keys() {
    Cursor { stand, direction } = @cursors[number]
    :about_to_reach(item) = stand else continue
    if direction is :forward and range.first() == item {
      @cursors[number].stand = @beyond(Spot { ..spot, at: spot.at - 1 }, direction)
    } else if direction is :backward and range.last() == item {
      @cursors[number].stand = @beyond(spot, direction)
    }
  }
}

pub fn Model.split(edit self, place: Place) {
  spot = @spot_for(place)
  rest = @lists[spot.list].split_off(spot.at)
  @close_gap(spot, rest.size)
  @new_list()
  @lists[@lists_made - 1] = rest
}

pub fn Model.join(edit self, list: Int, other: Int) {
  end = @spot_for(:back(list))
  items = @items_of(other)
  if list == other { fail Refusal.same_list }
  @lists[other] = []
  @close_gap(Spot { list: other, at: 0 }, items.size)
  @put(items, end)
}

pub fn Model.sort(edit self, list: Int, key: fn(Int) -> Int) {
  original = copy @items_of(list)
  @lists[list] = original.sorted_by(item => key(item))

  // A lane cursor whose item has moved is in the gap with as many items behind it.
  for _, edit cursor in @cursors {
    :lane_item(own) = cursor.stand else continue
    if own.list == list and @lists[list][own.at] != original[own.at] {
      cursor.stand = :lane_gap(Spot { ..own, at: own.at + Int(cursor.direction is :backward) })
    }
  }
}

fn Model.cursor(self, number: Int) -> Cursor {
  @cursors.get(number) else fail Refusal.no_such_cursor
}

fn Model.beyond(self, spot: Spot, direction: Direction) -> Stand {
  at = if direction is :forward { spot.at + 1 } else { spot.at - 1 }
  if @lists[spot.list].get(at) is some(item) {
    :about_to_reach(item)
  } else {
    :at_finish(spot.list)
  }
}

pub fn Model.open_cursor(edit self, list: Int, direction: Direction) {
  _ = @items_of(list)
  @cursors[@cursors_made] = Cursor { stand: :at_start(list), direction }
  @cursors_made += 1
}

pub fn Model.open_lane_cursor(edit self, list: Int, direction: Direction) {
  start = @spot_for(if direction is :forward { :front(list) } else { :back(list) })
  @cursors[@cursors_made] = Cursor { stand: :lane_gap(start), direction }
  @cursors_made += 1
}

pub fn Model.close_cursor(edit self, number: Int) -> Bool {
  @cursors.swap_remove(number) is not none
}

pub fn Model.step(edit self, number: Int) -> Int? {
  var cursor = @cursor(number)
  if cursor.stand is :on(item) { cursor.stand = @beyond(@spot_of(item), cursor.direction) }
  if cursor.stand is :at_start(list) and @lists.get(list) is some(items) {
    outside = Spot { list, at: if cursor.direction is :forward { -1 } else { items.size } }
    cursor.stand = @beyond(outside, cursor.direction)
  }

  if cursor.stand is :about_to_reach(item) { cursor.stand = :on(item) }
  if cursor.stand is :lane_item(own) {
    cursor.stand = :lane_gap(Spot { ..own, at: own.at + Int(cursor.direction is :forward) })
  }

  if cursor.stand is :lane_gap(own) and @lists.get(own.list) is some(items) {
    at = own.at - Int(cursor.direction is :backward)
    if 0 <= at < items.size { cursor.stand = :lane_item(Spot { ..own, at }) }
  }

  @cursors[number] = cursor
  @current(number)
}

pub fn Model.current(self, number: Int) -> Int? {
  match @cursor(number).stand {
    :on(item) => item
    :lane_item(own) => @lists[own.list][own.at]
    else => none
  }
}

pub fn Model.list_of_cursor(self, number: Int) -> Int? {
  match @cursor(number).stand {
    :on(item) | :about_to_reach(item) => @spot_of(item).list
    :at_start(list) | :at_finish(list) => if @lists.has(list) { list } else { none }
    :lane_item(own) | :lane_gap(own) => if @lists.has(own.list) { own.list } else { none }
  }
}

pub fn Model.seek(edit self, number: Int, item: Int) {
  (cursor, spot) = (@cursor(number), @spot_of(item))
  if cursor.stand is :lane_item(own) | :lane_gap(own) {
    if own.list != spot.list { fail Refusal.outside_lane }
    @cursors[number].stand = :lane_item(spot)
  } else {
    @cursors[number].stand = :on(item)
  }
}

pub fn Model.turn(edit self, number: Int) {
  cursor = @cursor(number)
  direction: Direction = if cursor.direction is :forward { :backward } else { :forward }
  stand: Stand = match cursor.stand {
    :on(item) => :on(item)
    :about_to_reach(item) => @beyond(@spot_of(item), direction)
    :at_start(list) => :at_finish(list)
    :at_finish(list) => :at_start(list)
    :lane_item(_) | :lane_gap(_) => cursor.stand
  }

  @cursors[number] = Cursor { stand, direction }
}
