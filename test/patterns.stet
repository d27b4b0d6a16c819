// Draws short patterns of calls, and repeats each many times in a long list that's crowded with
// cursors. Every call is about an item or two, so a pattern takes a few milliseconds, unless one of
// its calls does work for each item or each cursor, over and over. Then it takes many seconds.

import random
import splicelist { CursorId, Direction, ItemId, ListId, Place, Store }
import ./support/stores { Kind, open }

const crowd = 30_000
const rounds = 30_000
const patterns = 600
const time_limit = 2s

type End = front | back

// Where a range is to go. Most splices to these are refused.
type Target = own_item | own_end | other_list

type Call =
  | insert(End)
  | remove(End)
  | move_to_other_end(End)
  | lend(End)
  | take_back(End)
  | splice_neighbors(End, Direction, Target)
  | split_and_join(End)
  | sort_if_short
  | remove_list
  | step
  | turn
  | seek(End)
  | reopen(Direction)

// A split or a join may take a step for each lane cursor, so those are left out among them.
fn all_calls(kind: Kind) -> List<Call> {
  var calls: List<Call> = [:sort_if_short, :remove_list, :step, :turn]
  for direction in Direction.all { calls.push(:reopen(direction)) }
  for end in End.all {
    calls += [:insert(end), :remove(end), :move_to_other_end(end), :lend(end), :take_back(end)]
    if kind is :ordinary { calls.push(:split_and_join(end)) }
    calls.push(:seek(end))
    for direction in Direction.all {
      for target in Target.all { calls.push(:splice_neighbors(end, direction, target)) }
    }
  }

  calls
}

// Items are lent to `other`. The calls that need a cursor take turns through `cursors`.
type Scene {
  store: Store<Int>,
  list: ListId<Int>,
  other: ListId<Int>,
  cursors: List<CursorId<Int>>,
  kind: Kind,
  turns: Int = 0,
}

// Facing each way, there's a cursor on every item, and as many again at each end.
fn Scene.new(kind: Kind) -> Scene {
  var store = Store<Int>.new(), cursors = List<CursorId<Int>>()
  list = store.new_list()
  other = store.new_list()
  for value in 0..crowd {
    item = store.insert(value, :back(list))
    for direction in Direction.all {
      on_item = open(edit store, list, direction, kind)
      waiting = open(edit store, list, direction, kind)
      store.seek(on_item, item)
      store.turn(waiting)
      cursors += [on_item, waiting, open(edit store, list, direction, kind)]
    }
  }

  Scene { store, list, other, cursors, kind }
}

fn Scene.item_at(self, end: End) -> ItemId<Int>? {
  if end is :front { @store.first(@list) } else { @store.last(@list) }
}

fn Scene.place_at(self, end: End) -> Place<Int> {
  if end is :front { :front(@list) } else { :back(@list) }
}

fn Scene.make(edit self, call: Call) {
  @turns += 1
  at = @turns % @cursors.size
  match call {
    :insert(end) => _ = @store.insert(0, @place_at(end))
    :remove(end) => _ = @store.remove(@item_at(end) else return)
    :move_to_other_end(end) => {
      item = @item_at(end) else return
      @store.splice(item, item, @place_at(if end is :front { :back } else { :front }))
    }
    :lend(end) => {
      item = @item_at(end) else return
      @store.splice(item, item, :back(@other))
    }
    :take_back(end) => {
      item = @store.first(@other) else return
      @store.splice(item, item, @place_at(end))
    }
    :splice_neighbors(end, direction, target) => {
      item = @item_at(end) else return
      neighbor = (if end is :front { @store.next(item) } else { @store.previous(item) }) else return
      (first, last) = if direction is :forward { (item, neighbor) } else { (neighbor, item) }
      place: Place<Int> = match target {
        :own_item => :before(item)
        :own_end => @place_at(end)
        :other_list => :back(@other)
      }

      @store.splice(first, last, place) catch :range_is_backward | :place_in_range {}
    }
    :split_and_join(end) => {
      item = @item_at(end) else return
      rest = @store.split(if end is :front { :after(item) } else { :before(item) })
      @store.join(@list, rest)
      _ = @store.remove_list(rest)
    }
    :sort_if_short => if @store.size(@list) <= 3 { @store.sort(@list, (a, b) => a < b) }
    :remove_list => {
      _ = @store.remove_list(@list)
      @list = @store.new_list()
    }
    :step => _ = @store.step(@cursors[at])
    :turn => @store.turn(@cursors[at])
    :seek(end) => @store.seek(@cursors[at], @item_at(end) else return)
    :reopen(direction) => {
      _ = @store.close_cursor(@cursors[at])
      @cursors[at] = open(edit @store, @list, direction, @kind)
    }
  }
}

fn is_quick(pattern: [Call], original: Scene) -> Bool {
  var scene = copy original
  start = Clock.monotonic()
  for _ in 0..rounds {
    for call in pattern { scene.make(call) }
    if Clock.monotonic() - start > time_limit { return false }
  }

  true
}

fn main() -> u8 {
  var rng = random.new(1)
  for kind in Kind.all {
    (scene, calls) = (Scene(kind), all_calls(kind))
    for _ in 0..patterns {
      pattern = List.filled_by(1 + rng.below(4), _ => calls[rng.below(calls.size)])
      if not is_quick(pattern, scene) {
        Console.print("{rounds} rounds of {pattern} among {kind} cursors took over {time_limit}")
        return 1
      }
    }
  }

  0
}
