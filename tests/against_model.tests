// Takes the same steps in a store and in the model, and compares all that a user can see of them
// after each one. An item's value is its number in the model.

import random
import splicelist { CursorId, Direction, ItemId, ListId, Place, Refusal, Store }
import ./model { Model }

// A step's numbers pick among all the handles that have been given out, even the removed ones.
type Pick = u16

type PickedPlace = before(Pick) | after(Pick) | front(Pick) | back(Pick)

type Step =
  | new_list
  | remove_list(Pick)
  | insert(PickedPlace)
  | remove(Pick)
  | splice(Pick, Pick, PickedPlace)
  | split(PickedPlace)
  | join(Pick, Pick)
  | sort(Pick)
  | open_cursor(Pick, Direction)
  | open_lane_cursor(Pick, Direction)
  | close_cursor(Pick)
  | step(Pick)
  | seek(Pick, Pick)
  | turn(Pick)
  | trim

type Pair {
  store: Store<Int>,
  model: Model = Model {},
  items: List<ItemId<Int>> = [],
  lists: List<ListId<Int>> = [],
  cursors: List<CursorId<Int>> = [],
}

// Starts with two lists, each with three items and a cursor of each kind, so that even a few steps
// do something.
fn Pair.new() -> Pair {
  var pair = Pair { store: Store.new() }
  for list in 0..2 {
    pair.apply(:new_list)
    for _ in 0..3 { pair.apply(:insert(:back(Pick(list)))) }
    pair.apply(:open_cursor(Pick(list), Direction.all[list]))
    pair.apply(:open_lane_cursor(Pick(list), Direction.all[list]))
  }

  pair
}

fn Pair.item(self, pick: Pick) -> Int { Int(pick) % @items.size }
fn Pair.list(self, pick: Pick) -> Int { Int(pick) % @lists.size }
fn Pair.cursor(self, pick: Pick) -> Int { Int(pick) % @cursors.size }

fn Pair.model_place(self, place: PickedPlace) -> model.Place {
  match place {
    :before(pick) => :before(@item(pick))
    :after(pick) => :after(@item(pick))
    :front(pick) => :front(@list(pick))
    :back(pick) => :back(@list(pick))
  }
}

fn Pair.store_place(self, place: PickedPlace) -> Place<Int> {
  match @model_place(place) {
    :before(item) => :before(@items[item])
    :after(item) => :after(@items[item])
    :front(list) => :front(@lists[list])
    :back(list) => :back(@lists[list])
  }
}

// Each of these two returns the values that the step gave back.
fn Pair.apply_to_model(edit self, step: Step) -> List<Int> fails Refusal {
  match step {
    :new_list => @model.new_list()
    :remove_list(list) => return @model.remove_list(@list(list))
    :insert(place) => @model.insert(@model_place(place))
    :remove(item) => return as_list(@model.remove(@item(item)))
    :splice(first, last, place) => @model.splice(@item(first), @item(last), @model_place(place))
    :split(place) => @model.split(@model_place(place))
    :join(list, other) => @model.join(@list(list), @list(other))
    :sort(list) => @model.sort(@list(list), rank)
    :open_cursor(list, direction) => @model.open_cursor(@list(list), direction)
    :open_lane_cursor(list, direction) => @model.open_lane_cursor(@list(list), direction)
    :close_cursor(cursor) => return [Int(@model.close_cursor(@cursor(cursor)))]
    :step(cursor) => return as_list(@model.step(@cursor(cursor)))
    :seek(cursor, item) => @model.seek(@cursor(cursor), @item(item))
    :turn(cursor) => @model.turn(@cursor(cursor))
    :trim => {}
  }

  []
}

fn Pair.apply_to_store(edit self, step: Step) -> List<Int> fails Refusal {
  match step {
    :new_list => @lists.push(@store.new_list())
    :remove_list(list) => return @store.remove_list(@lists[@list(list)])
    :insert(place) => @items.push(@store.insert(@items.size, @store_place(place)))
    :remove(item) => return as_list(@store.remove(@items[@item(item)]))
    :splice(first, last, place) => {
      @store.splice(@items[@item(first)], @items[@item(last)], @store_place(place))
    }
    :split(place) => @lists.push(@store.split(@store_place(place)))
    :join(list, other) => @store.join(@lists[@list(list)], @lists[@list(other)])
    :sort(list) => @store.sort(@lists[@list(list)], (a, b) => rank(a) < rank(b))
    :open_cursor(list, direction) =>
      @cursors.push(@store.open_cursor(@lists[@list(list)], direction))
    :open_lane_cursor(list, direction) =>
      @cursors.push(@store.open_lane_cursor(@lists[@list(list)], direction))
    :close_cursor(cursor) => return [Int(@store.close_cursor(@cursors[@cursor(cursor)]))]
    :step(cursor) => {
      item = @store.step(@cursors[@cursor(cursor)]) else return []
      return [@items.find(item) else panic("a step returned an unknown handle")]
    }
    :seek(cursor, item) => @store.seek(@cursors[@cursor(cursor)], @items[@item(item)])
    :turn(cursor) => @store.turn(@cursors[@cursor(cursor)])
    :trim => @store.trim()
  }

  []
}

// What a sort goes by. There are many ties, so an unstable sort would show.
fn rank(value: Int) -> Int { value * 2 % 3 }

fn as_list(value: Int?) -> List<Int> {
  if value is some(number) { [number] } else { [] }
}

type Outcome = gave(List<Int>) | refused(Refusal)

fn Pair.apply(edit self, step: Step) {
  expected = Outcome.gave(@apply_to_model(step)) catch reason { Outcome.refused(reason) }
  actual = Outcome.gave(@apply_to_store(step)) catch reason { Outcome.refused(reason) }
  expect actual == expected
  @compare_lists()
  @compare_items()
  @compare_cursors()
}

fn Pair.compare_lists(self) {
  expect Set.of(@store.all_lists()) == Set.of(@model.lists.keys().map(list => @lists[list]))
  for number, list in @lists {
    expect @store.has_list(list) == @model.lists.has(number)
    values = @model.lists.get(number) else continue
    handles = values.map(value => @items[value])
    expect @store.items(list).list() == handles
    expect @store.items(list, :backward).list() == handles.reversed()
    expect @store.size(list) == values.size
    expect @store.first(list) == handles.first() and @store.last(list) == handles.last()
  }
}

fn Pair.compare_items(self) {
  for number, item in @items {
    spot = @model.find(number) else {
      expect not @store.has(item) and @store.get(item) is none
      continue
    }

    expect @store.get(item) == number and @store.list_of(item) == @lists[spot.list]
  }
}

// Each cursor also takes its next step in a copy, so a wrong position shows as soon as it's taken.
fn Pair.compare_cursors(self) {
  var store = copy @store, plain = copy @model
  for number, cursor in @model.cursors {
    id = @cursors[number]
    expect store.direction(id) == cursor.direction
    expect store.current(id) == plain.current(number).map(item => @items[item])
    expect store.list_of_cursor(id) == plain.list_of_cursor(number).map(list => @lists[list])
    next = plain.step(number).map(item => @items[item])
    expect store.up_next(id) == next and store.step(id) == next
  }
}

test "a store agrees with the model" (steps: List<Step>) {
  var pair = Pair()
  for step in steps { pair.apply(step) }
}

type Kind = lane | ordinary

// Puts a cursor of each kind on every item and in every gap, facing each way.
fn Pair.fill_with_cursors(edit self) {
  for kind in Kind.all {
    for list in @model.lists.keys() {
      for direction in Direction.all { @fill_list(list, direction, kind) }
    }
  }
}

fn Pair.fill_list(edit self, list: Int, direction: Direction, kind: Kind) {
  @open_cursor(list, direction, kind)
  for item in copy @model.lists[list] {
    @open_cursor_on(item, list, direction, kind)

    // A cursor gets to each side of an item by losing an item there.
    for place in [PickedPlace.before(Pick(item)), :after(Pick(item))] {
      @apply(:insert(place))
      @open_cursor_on(@items.size - 1, list, direction, kind)
      @apply(:remove(Pick(@items.size - 1)))
    }
  }
}

fn Pair.open_cursor(edit self, list: Int, direction: Direction, kind: Kind) {
  match kind {
    :ordinary => @apply(:open_cursor(Pick(list), direction))
    :lane => @apply(:open_lane_cursor(Pick(list), direction))
  }
}

fn Pair.open_cursor_on(edit self, item: Int, list: Int, direction: Direction, kind: Kind) {
  @open_cursor(list, direction, kind)
  @apply(:seek(Pick(@cursors.size - 1), Pick(item)))
}

test "every splice among a few items agrees with the model" {
  var pair = Pair()
  pair.apply(:insert(:back(0)))
  pair.apply(:new_list)
  pair.fill_with_cursors()
  for first in 0..7 {
    for last in 0..7 {
      for at in 0..7 {
        pick = Pick(at)
        for place in [PickedPlace.before(pick), :after(pick), :front(pick), :back(pick)] {
          var trial = copy pair
          trial.apply(:splice(Pick(first), Pick(last), place))
        }
      }
    }
  }
}

test "every other edit agrees with the model, with cursors everywhere" {
  var pair = Pair()
  for _ in 0..3 { pair.apply(:insert(:back(0))) }
  pair.apply(:new_list)
  pair.fill_with_cursors()

  var steps = List<Step>()
  for at in 0..9 {
    pick = Pick(at)
    steps += [:remove(pick), :remove_list(pick), :sort(pick), :join(pick / 3, pick % 3)]
    for place in [PickedPlace.before(pick), :after(pick), :front(pick), :back(pick)] {
      steps += [:insert(place), :split(place)]
    }
  }

  for step in steps {
    var trial = copy pair
    trial.apply(step)
    trial.apply(:trim)
  }
}

// With so few cursors among so many items, a trim packs their chains away.
test "every edit after a trim agrees with the model, with cursors far along a list" {
  var pair = Pair()
  for _ in 0..60 { pair.apply(:insert(:back(0))) }
  for direction in Direction.all {
    for item in [60, 62, 65] {
      for kind in Kind.all { pair.open_cursor_on(item, 0, direction, kind) }
    }
  }

  for step in [Step.remove(62), :remove(65), :trim, :trim] { pair.apply(step) }

  var steps: List<Step> = [:remove_list(0), :sort(0), :join(1, 0), :insert(:back(0))]
  for at in 0..pair.cursors.size {
    steps += [:step(Pick(at)), :turn(Pick(at)), :seek(Pick(at), 1), :close_cursor(Pick(at))]
  }

  for at in 58..66 {
    pick = Pick(at)
    steps += [:remove(pick), :insert(:after(pick)), :split(:after(pick))]
    steps += [:splice(pick, pick, :front(0)), :splice(pick, 64, :back(1))]
  }

  for step in steps {
    var trial = copy pair
    trial.apply(step)
    trial.apply(:trim)
  }
}

// Generated steps soon remove nearly everything. These runs keep enough alive to stay busy.
test "a store agrees with the model over a long run" {
  var rng = random.new(u64(each(0..40)))
  var pair = Pair()
  for _ in 0..400 { pair.apply(pair.random_step(edit rng)) }
}

test "a store that's often trimmed agrees with the model" {
  var rng = random.new(u64(each(40..60)))
  var pair = Pair()
  for _ in 0..250 {
    pair.apply(pair.random_step(edit rng))
    if rng.below(4) == 0 { pair.apply(:remove(Pick(pair.items.size - 1))) }
    if rng.below(3) == 0 { pair.apply(:trim) }
  }
}

fn Pair.random_step(self, edit rng: random.Rng) -> Step {
  item = random_pick(edit rng, @model.lists.values().flat_map(items => items))
  list = random_pick(edit rng, @model.lists.keys())
  place = @random_place(edit rng)
  cursor = random_pick(edit rng, @model.cursors.keys())
  match rng.below(74) {
    0 => :new_list
    1 => :remove_list(list)
    2..=6 => :remove(item)
    7..=16 => :splice(item, @random_companion(edit rng, item), place)
    17 => :split(place)
    18..=22 => :join(list, random_pick(edit rng, @model.lists.keys()))
    23 | 24 => :sort(list)
    25..=27 => :open_cursor(list, Direction.all[rng.below(2)])
    28 => :close_cursor(cursor)
    29..=44 => :step(cursor)
    45 | 46 => :seek(cursor, item)
    47..=50 => :turn(cursor)
    51..=53 => :open_lane_cursor(list, Direction.all[rng.below(2)])
    54..=56 => :seek(cursor, @random_item_near(edit rng, cursor))
    else => :insert(place)
  }
}

// Usually an item of the same list.
fn Pair.random_companion(self, edit rng: random.Rng, pick: Pick) -> Pick {
  spot = @model.find(@item(pick)) else return pick
  random_pick(edit rng, @model.lists[spot.list])
}

// Usually an item of the cursor's list, which a lane cursor can be put on too.
fn Pair.random_item_near(self, edit rng: random.Rng, pick: Pick) -> Pick {
  if not @model.cursors.has(@cursor(pick)) { return pick }
  list = @model.list_of_cursor(@cursor(pick)) else return pick
  random_pick(edit rng, @model.lists[list])
}

fn Pair.random_place(self, edit rng: random.Rng) -> PickedPlace {
  item = random_pick(edit rng, @model.lists.values().flat_map(items => items))
  list = random_pick(edit rng, @model.lists.keys())
  match rng.below(4) {
    0 => :before(item)
    1 => :after(item)
    2 => :front(list)
    else => :back(list)
  }
}

// Usually one of the live numbers, and now and then any number.
fn random_pick(edit rng: random.Rng, live: [Int]) -> Pick {
  if live.is_empty() or rng.below(20) == 0 { return Pick(rng.below(256)) }
  Pick(live[rng.below(live.size)])
}
