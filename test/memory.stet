// Checks README.md's three promises about what trims leave a store with.

import random
import splicelist { CursorId, ItemId, ListId, Place, Store }
import tasks
import ./support/heap { bytes_in_use, bytes_per_cursor_or_list, bytes_per_item, in_this_build }
import ./support/stores { add_items, add_list, cursors_of_every_kind, holds }

const burst = 1_000_000

fn main() {
  tasks.isolated(limits: heap.counted, () => {
    var rng = random.new(1)
    check_finished_bursts()
    check_busy_lanes(edit rng)
    check_growing_stores(edit rng)
  })
}

// ## Once a burst has gone, a trim gives its memory back

// All that it may keep is a fixed amount for each cursor and list.
fn check_finished_bursts() {
  burst_under_cursors()
  removed_list()
  older_items_removed()
  for crowd in [0, burst / 3, burst] { cursors_left_among_older_items(crowd) }
  cursors_on_new_items(burst, spacing: 0)
  for spacing in 2..=6 { cursors_on_new_items(100_000, spacing) }
  cursor_through_lists(burst)
}

// Does the work, trims the store, and panics if that leaves it with more memory than it had.
fn gives_back<E>(name: Str, edit store: Store<Int>, work: fn(edit Store<Int>) fails E) fails E {
  before = bytes_in_use()
  work(edit store)
  if bytes_in_use() - before < burst { panic("the count missed the burst") }
  store.trim()
  heap.check(name, bytes_in_use() - before, promised: 0)
}

fn burst_under_cursors() {
  var store = Store<Int>.new()
  (kept, lane) = (add_list(edit store, 3), store.new_list())
  (worker, player) = (store.open_lane_cursor(lane), store.open_cursor(lane))
  for _ in 0..2 {
    gives_back("a burst that both kinds of cursor walk", edit store, busy => {
      add_items(edit busy, lane, burst)
      while busy.step(worker) is some(job) {
        if busy.step(player) != job { panic("the two cursors parted") }
        _ = busy.remove(job)
      }
    })
  }

  if not holds(store, kept, [0, 1, 2]) or not holds(store, lane, []) { panic("a list changed") }
  arrival = store.insert(7, :back(lane))
  if store.step(worker) != arrival or store.step(player) != arrival { panic("a cursor missed it") }
}

fn removed_list() {
  var store = Store<Int>.new()
  (kept, lane) = (add_list(edit store, 3), store.new_list())
  worker = store.open_lane_cursor(lane)
  gives_back("a burst that's removed with its list", edit store, busy => {
    add_items(edit busy, lane, burst)
    _ = busy.step(worker)
    _ = busy.remove_list(lane)
  })

  if store.all_lists() != [kept] or not holds(store, kept, [0, 1, 2]) { panic("a list changed") }
  if store.list_of_cursor(worker) is not none { panic("a cursor outlived its list") }
}

// The last of the older items keeps their slots. Keeping track of those mustn't take more memory.
fn older_items_removed() {
  var store = Store<Int>.new()
  lane = add_list(edit store, burst)
  kept = add_list(edit store, 1)
  gives_back("a burst that's removed along with older items", edit store, busy => {
    add_items(edit busy, lane, burst)
    _ = busy.remove_list(lane)
  })

  if not holds(store, kept, [0]) { panic("a list changed") }
}

// A crowd of cursors stays at the front of a long list, and two more are left at its far end.
fn cursors_left_among_older_items(crowd: Int) {
  var store = Store<Int>.new()
  lane = add_list(edit store, burst)
  for item in store.items(lane).list()[..crowd] { store.seek(store.open_cursor(lane), item) }
  (worker, player) = (store.open_lane_cursor(lane), store.open_cursor(lane, :backward))
  gives_back("a burst that leaves cursors beside older items", edit store, busy => {
    for value in 0..burst {
      job = busy.insert(value, :back(lane))
      for cursor in [worker, player] { busy.seek(cursor, job) }
    }

    while busy.size(lane) > burst and busy.last(lane) is some(job) { _ = busy.remove(job) }
  })

  store.turn(worker)
  for cursor in [worker, player] {
    if store.step(cursor) != store.last(lane) { panic("a cursor lost its place") }
  }
}

// Puts each of many cursors on a new item, among `spacing` older ones, and removes the new items.
fn cursors_on_new_items(count: Int, spacing: Int) {
  var store = Store<Int>.new()
  lane = add_list(edit store, count * spacing)
  older = store.items(lane).list()
  cursors = List.filled_by(count, _ => store.open_cursor(lane))
  store.trim()
  before = bytes_in_use()

  for at, cursor in cursors {
    place: Place<Int> = if spacing == 0 { :back(lane) } else { :after(older[at * spacing]) }
    store.seek(cursor, store.insert(at, place))
  }

  for cursor in cursors {
    _ = store.remove(store.current(cursor) else panic("it lost its item"))
  }

  store.trim()
  kept = bytes_in_use() - before
  heap.check("{count} cursors", kept, promised: in_this_build(count * bytes_per_cursor_or_list))

  for at, cursor in cursors {
    if store.step(cursor) != older.get(at * spacing + 1) { panic("a cursor lost its place") }
  }
}

// Leaves one cursor at each end of many lists in turn.
fn cursor_through_lists(count: Int) {
  var store = Store<Int>.new()
  lists = List.filled_by(count, _ => store.new_list())
  player = store.open_cursor(lists[0])
  before = bytes_in_use()

  for list in lists {
    item = store.insert(0, :back(list))
    store.seek(player, item)
    _ = store.remove(item)
    store.turn(player)
  }

  store.trim()
  kept = bytes_in_use() - before
  heap.check("{count} lists", kept, promised: in_this_build(count * bytes_per_cursor_or_list))
  if store.list_of_cursor(player) != lists.last() { panic("a cursor lost its place") }
}

// ## A lane that's never empty gets its memory back at a second trim

// All that it may keep is room for the most jobs that have waited since the first.
fn check_busy_lanes(edit rng: random.Rng) {
  busy_lane(during: 0, after: 1)
  busy_lane(during: 200, after: 0)
  for _ in 0..60 { drawn_bursts(edit rng) }
}

// Some jobs arrive during a burst, and some after it, so the lane isn't empty at any trim.
fn busy_lane(during: Int, after: Int) {
  var store = Store<Int>.new()
  (kept, lane) = (add_list(edit store, 3), store.new_list())
  worker = store.open_lane_cursor(lane)
  var removed = List<ItemId<Int>>()
  removed.reserve(burst + 1000)
  before = bytes_in_use()

  add_items(edit store, lane, burst + during)
  for _ in 0..burst { removed.push(remove_next(edit store, worker)) }
  add_items(edit store, lane, after)
  store.trim()
  for value in 0..1000 {
    _ = store.insert(value, :back(lane))
    removed.push(remove_next(edit store, worker))
  }

  store.trim()
  extra = bytes_in_use() - before
  most_waiting = during + after + 1
  room = in_this_build(most_waiting * bytes_per_item)
  heap.check("a busy lane of {most_waiting}", extra, promised: room)

  last_jobs = List.filled_by(during + after, at => 1000 - during - after + at)
  if not holds(store, kept, [0, 1, 2]) or not holds(store, lane, last_jobs) {
    panic("a list changed")
  }

  if removed.any(job => store.has(job)) { panic("a removed job's handle found something") }
}

fn remove_next(edit store: Store<Int>, worker: CursorId<Int>) -> ItemId<Int> {
  job = store.step(worker) else panic("the worker ran out of jobs")
  _ = store.remove(job)
  job
}

// A lane whose jobs are numbered as they arrive. It's never left empty.
type Traffic {
  store: Store<Int>,
  lane: ListId<Int>,
  cursors: List<CursorId<Int>>,
  arrivals: Int = 0,
  most_waiting: Int = 0,
}

fn Traffic.add(edit self, place: Place<Int>) {
  _ = @store.insert(@arrivals, place)
  @arrivals += 1
  @most_waiting = max(@most_waiting, @store.size(@lane))
}

fn Traffic.remove(edit self, job: ItemId<Int>?) {
  if job is some(found) and @store.size(@lane) > 1 { _ = @store.remove(found) }
}

fn Traffic.make_drawn_call(edit self, edit rng: random.Rng) {
  cursor = @cursors[rng.below(@cursors.size)]
  match rng.below(8) {
    0 => @add(:front(@lane))
    1 | 2 => @add(:back(@lane))
    3 => @remove(@store.first(@lane))
    4 => @remove(@store.last(@lane))
    5 => @remove(@store.step(cursor))
    6 => _ = @store.step(cursor)
    else => @store.turn(cursor)
  }
}

// Once all the jobs from before a trim have gone, the next one only leaves room for the most that
// have waited since. That holds in whatever order jobs come and go.
fn drawn_bursts(edit rng: random.Rng) {
  var store = Store<Int>.new()
  _ = add_list(edit store, rng.below(1000))
  lane = store.new_list()
  cursors = cursors_of_every_kind(edit store, lane)
  var traffic = Traffic { store, lane, cursors }
  before = bytes_in_use()
  for _ in 0..3 {
    for _ in 0..5000 + rng.below(20_000) { traffic.add(:back(lane)) }
    stride = [1, -1, 0x5851_f42d_4c95_7f2d][rng.below(3)]  // In order, reversed or scrambled.
    traffic.store.sort(lane, (a, b) => a *% stride < b *% stride)
    backlog = 1 + rng.below(1 << rng.below(10))
    while traffic.store.size(lane) > backlog {
      traffic.remove(traffic.store.first(lane))
      if rng.below(4) == 0 { traffic.make_drawn_call(edit rng) }
    }

    traffic.store.trim()
    traffic.most_waiting = traffic.store.size(lane)
    first_new = traffic.arrivals
    while traffic.store.values(lane).any(number => number < first_new) {
      traffic.add(:back(lane))
      traffic.remove(traffic.store.first(lane))
      for _ in 0..rng.below(3) { traffic.make_drawn_call(edit rng) }
      if rng.below(50) == 0 { traffic.store.trim() }
    }

    traffic.store.trim()
    extra = bytes_in_use() - before
    room = in_this_build(traffic.most_waiting * bytes_per_item)
    heap.check("a drawn burst", extra, promised: room)
  }
}

// ## Trims leave a growing store at most a quarter larger than it would be without them

fn check_growing_stores(edit rng: random.Rng) {
  // A trim that's followed by just one more item costs nothing at all.
  for count in [burst, 600_000] {
    trims_cost_at_most(percent: 0, stages: [
      :insert_at_back(count),
      :walk(0, count),
      :trim,
      :insert_at_back(1),
      :walk(0, 1),
    ])
  }

  for _ in 0..300 {
    trims_cost_at_most(percent: 25, stages: List.filled_by(30, _ => drawn_stage(edit rng)))
  }
}

// Some calls in which items are only inserted and walked. A walk is by one of four cursors.
type Stage = insert_at_back(Int) | insert_at_front(Int) | walk(Int, Int) | trim

// How many bytes a new store holds after each stage.
fn sizes_after(stages: [Stage], skips_trims: Bool) -> List<Int> {
  var sizes = List.filled(stages.size, 0), store = Store<Int>.new()
  lane = store.new_list()
  cursors = cursors_of_every_kind(edit store, lane)
  before = bytes_in_use()
  for at, stage in stages {
    match stage {
      :insert_at_back(count) => add_items(edit store, lane, count)
      :insert_at_front(count) => for value in 0..count { _ = store.insert(value, :front(lane)) }
      :walk(cursor, steps) => for _ in 0..steps { _ = store.step(cursors[cursor]) }
      :trim => if not skips_trims { store.trim() }
    }

    sizes[at] = bytes_in_use() - before
  }

  // A store that's never used again could be freed before it's counted.
  if not store.has_list(lane) { panic("a list was lost") }
  sizes
}

fn trims_cost_at_most(percent: Int, stages: [Stage]) {
  untrimmed = sizes_after(stages, skips_trims: true)
  for at, size in sizes_after(stages, skips_trims: false) {
    heap.check("after {stages[..=at]}", size, promised: untrimmed[at] * (100 + percent) / 100)
  }
}

fn drawn_stage(edit rng: random.Rng) -> Stage {
  count = 1 + rng.below(1 << rng.below(17))
  match rng.below(8) {
    0 | 1 => :insert_at_back(count)
    2 => :insert_at_front(count)
    3..=5 => :walk(rng.below(4), count * 2)
    else => :trim
  }
}
