// Counts the heap's bytes, for test/memory.stet. The process's size wouldn't do, since the runtime
// takes its own time to return freed pages to the system.

import runtime
import splicelist { Store }
import tasks
import ./stores { add_list }

// The "small fixed amount" that each promise allows.
const allowance = 16_000

// These are a release's sizes.
pub const bytes_per_item = 32
pub const bytes_per_cursor_or_list = 100

// The runtime only keeps an exact count for work that has a limit.
pub const counted = tasks.Limits { memory: memory_limit }

const memory_limit = 1 << 30

// Call this inside `tasks.isolated(limits: heap.counted, …)`.
pub fn bytes_in_use() -> Int {
  memory_limit - (runtime.read(:memory_left) else panic("the memory isn't being counted"))
}

// What a release's bytes come to in this build. One for development packs its values less tightly.
pub fn in_this_build(bytes: Int) -> Int {
  var store = Store<Int>.new()
  before = bytes_in_use()
  list = add_list(edit store, 4096)
  item_size = (bytes_in_use() - before) / store.size(list)
  bytes * item_size / bytes_per_item
}

// Panics if a store holds more bytes than it was promised to, by more than the allowance.
pub fn check(name: Str, held: Int, promised: Int) {
  if held > promised + allowance {
    Console.print("{name}: {held} bytes, where {promised} were promised")
    panic("a store holds too much memory")
  }
}
