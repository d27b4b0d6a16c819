// Puts stores through a burst of a million items, and checks that a trim leaves each with about the
// memory that it had before. It counts the heap's bytes, since the runtime takes its own time to
// return freed pages to the system.

import runtime
import splicelist { CursorId, ItemId, ListId, Store }
import tasks

const burst = 1_000_000
const allowance = 16_000

// The runtime only keeps an exact count for work that has a limit.
const memory_limit = 1 << 30

fn bytes_in_use() -> Int {
  memory_limit - (runtime.read(:memory_left) else panic("the memory isn't being counted"))
}

// Does the work, trims the store, and panics if that leaves it with more memory than it had.
fn gives_back<E>(name: Str, edit store: Store<Int>, work: fn(edit Store<Int>) fails E) fails E {
  before = bytes_in_use()
  work(edit store)
  untrimmed = bytes_in_use()
  store.trim()
  trimmed = bytes_in_use()
  Console.print("{name}: {before} bytes before, {untrimmed} after, and {trimmed} once trimmed")
  if untrimmed - before < burst { panic("the count missed the burst") }
  if trimmed - before > allowance { panic("a trim kept too much") }
}

fn add_items(edit store: Store<Int>, list: ListId<Int>, count: Int) {
  for value in 0..count { _ = store.insert(value, :back(list)) }
}

fn add_list(edit store: Store<Int>, count: Int) -> ListId<Int> {
  list = store.new_list()
  add_items(edit store, list, count)
  list
}

fn holds(store: Store<Int>, list: ListId<Int>, values: [Int]) -> Bool {
  store.values(list).map(value => Int(value)) == values
}

fn burst_under_cursors() {
  var store = Store<Int>.new()
  (kept, lane) = (add_list(edit store, 3), store.new_list())
  (worker, player) = (store.open_lane_cursor(lane), store.open_cursor(lane))
  for _ in 0..2 {
    gives_back("a burst that both kinds of cursor walk", edit store, busy => {
      add_items(edit busy, lane, burst)
      while busy.step(worker) is some(job) {
        if busy.step(player) != job { panic("the two cursors parted") }
        _ = busy.remove(job)
      }
    })
  }

  if not holds(store, kept, [0, 1, 2]) or not holds(store, lane, []) { panic("a list changed") }
  arrival = store.insert(7, :back(lane))
  if store.step(worker) != arrival or store.step(player) != arrival { panic("a cursor missed it") }
}

fn removed_list() {
  var store = Store<Int>.new()
  (kept, lane) = (add_list(edit store, 3), store.new_list())
  worker = store.open_lane_cursor(lane)
  gives_back("a burst that's removed with its list", edit store, busy => {
    add_items(edit busy, lane, burst)
    _ = busy.step(worker)
    _ = busy.remove_list(lane)
  })

  if store.all_lists() != [kept] or not holds(store, kept, [0, 1, 2]) { panic("a list changed") }
  if store.list_of_cursor(worker) is not none { panic("a cursor outlived its list") }
}

// The last of the older items keeps their slots. Keeping track of those mustn't take more memory.
fn older_items_removed() {
  var store = Store<Int>.new()
  lane = add_list(edit store, burst)
  kept = add_list(edit store, 1)
  gives_back("a burst that's removed along with older items", edit store, busy => {
    add_items(edit busy, lane, burst)
    _ = busy.remove_list(lane)
  })

  if not holds(store, kept, [0]) { panic("a list changed") }
}

// A crowd of cursors stays at the front of a long list, and two more are left at its far end.
fn cursors_left_among_older_items(crowd: Int) {
  var store = Store<Int>.new()
  lane = add_list(edit store, burst)
  for item in store.items(lane).list()[..crowd] { store.seek(store.open_cursor(lane), item) }
  (worker, player) = (store.open_lane_cursor(lane), store.open_cursor(lane, :backward))
  gives_back("a burst that leaves cursors beside older items", edit store, busy => {
    for value in 0..burst {
      job = busy.insert(value, :back(lane))
      for cursor in [worker, player] { busy.seek(cursor, job) }
    }

    while busy.size(lane) > burst and busy.last(lane) is some(job) { _ = busy.remove(job) }
  })

  store.turn(worker)
  for cursor in [worker, player] {
    if store.step(cursor) != store.last(lane) { panic("a cursor lost its place") }
  }
}

// Some jobs arrive during a burst, and some after it, so the lane isn't empty at any trim.
fn busy_lane(during: Int, after: Int) {
  var store = Store<Int>.new()
  (kept, lane) = (add_list(edit store, 3), store.new_list())
  worker = store.open_lane_cursor(lane)
  var removed = List<ItemId<Int>>()
  removed.reserve(burst + 1000)
  before = bytes_in_use()

  add_items(edit store, lane, burst + during)
  for _ in 0..burst { removed.push(remove_next(edit store, worker)) }
  add_items(edit store, lane, after)
  store.trim()
  for value in 0..1000 {
    _ = store.insert(value, :back(lane))
    removed.push(remove_next(edit store, worker))
  }

  store.trim()
  extra = bytes_in_use() - before
  Console.print("a busy lane with {during + after} waiting: {extra} bytes more than before")
  if extra >= 100_000 { panic("a trim kept too much") }

  last_jobs = List.filled_by(during + after, at => 1000 - during - after + at)
  if not holds(store, kept, [0, 1, 2]) or not holds(store, lane, last_jobs) {
    panic("a list changed")
  }

  if removed.any(job => store.has(job)) { panic("a removed job's handle found something") }
}

fn remove_next(edit store: Store<Int>, worker: CursorId<Int>) -> ItemId<Int> {
  job = store.step(worker) else panic("the worker ran out of jobs")
  _ = store.remove(job)
  job
}

fn main() {
  tasks.isolated(limits: tasks.Limits { memory: memory_limit }, () => {
    burst_under_cursors()
    removed_list()
    older_items_removed()
    for crowd in [0, burst / 3, burst] { cursors_left_among_older_items(crowd) }
    busy_lane(during: 0, after: 1)
    busy_lane(during: 200, after: 0)
  })
}
