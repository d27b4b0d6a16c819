// A slow, plain version of the store, written from the spec's words. It calls nothing of the
// package's. Items and lists are numbered in the order they're made, and no number is reused.

import splicelist { Refusal }

pub type Place = before(Int) | after(Int) | front(Int) | back(Int)

pub data Model { lists: Map<Int, List<Int>> = Map(), lists_made: Int = 0, items_made: Int = 0 }

// A list, and a position in it.
pub data Spot { list: Int, at: Int }

pub fn Model.find(self, item: Int) -> Spot? {
  for list, items in @lists {
    if items.find(item) is some(at) { return Spot { list, at } }
  }

  none
}

fn Model.spot_of(self, item: Int) -> Spot { @find(item) else fail Refusal.no_such_item }

fn Model.items_of(self, list: Int) -> List<Int> { @lists.get(list) else fail Refusal.no_such_list }

fn Model.spot_for(self, place: Place) -> Spot {
  match place {
    :before(item) => @spot_of(item)
    :after(item) => Spot { ..@spot_of(item), at: @spot_of(item).at + 1 }
    :front(list) => Spot { ..@spot_for(:back(list)), at: 0 }
    :back(list) => Spot { list, at: @items_of(list).size }
  }
}

fn Model.put(edit self, items: [Int], spot: Spot) {
  others = @items_of(spot.list)
  @lists[spot.list] = others[..spot.at] + items + others[spot.at..]
}

pub fn Model.new_list(edit self) {
  @lists[@lists_made] = []
  @lists_made += 1
}

pub fn Model.remove_list(edit self, list: Int) -> List<Int> {
  items = @items_of(list)
  for item in items { _ = @remove(item) }
  _ = @lists.swap_remove(list)
  items
}

pub fn Model.insert(edit self, place: Place) {
  @put([@items_made], @spot_for(place))
  @items_made += 1
}

pub fn Model.remove(edit self, item: Int) -> Int? {
  spot = try @find(item)
  @lists[spot.list].remove(spot.at)
}

pub fn Model.splice(edit self, first: Int, last: Int, place: Place) {
  start = @find(first) else fail Refusal.no_such_first
  end = @find(last) else fail Refusal.no_such_last
  _ = @spot_for(place)
  if start.list != end.list { fail Refusal.range_spans_lists }
  if end.at < start.at { fail Refusal.range_is_backward }

  range = copy @items_of(start.list)[start.at..end.at + 1]
  if range.any(item => place == :before(item) or place == :after(item)) {
    fail Refusal.place_in_range
  }

  @lists[start.list].remove_range(start.at, end.at + 1)
  @put(range, @spot_for(place))
}

pub fn Model.split(edit self, place: Place) {
  spot = @spot_for(place)
  rest = @lists[spot.list].split_off(spot.at)
  @new_list()
  @lists[@lists_made - 1] = rest
}

pub fn Model.join(edit self, list: Int, other: Int) {
  end = @spot_for(:back(list))
  items = @items_of(other)
  if list == other { fail Refusal.same_list }
  @lists[other] = []
  @put(items, end)
}

pub fn Model.sort(edit self, list: Int, key: fn(Int) -> Int) {
  @lists[list] = @items_of(list).sorted_by(item => key(item))
}
