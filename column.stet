// Gives every number an entry, which is usually empty. The cursors keep their chains in these, by
// node.

import ./arena { Index }
import ./room

// An entry takes about this many times as much room in a map as it does in a list.
const packing_cost = 4

pub trait Entry: Plain + Equal { const empty: Self }

// `entries` only grows as far as an entry has been edited. A trim cuts off the part that's mostly
// empty, and keeps what was there in `packed`, until `entries` next has to grow.
pub type Column<T: Entry> {
  entries: List<T> = [],  // A trim shrinks this, so it only grows through room.stet.
  packed: Map<Index, T> = Map(),
}
  claim @entries.size <= 0xffff_ffff and every index, _ in @packed { index >= @entries.size }

internal fn Column.new() -> Column<T> {
  claim every index: Index { result.entry(index) == T.empty }

  Column {}
}

internal inline fn Column.get(self, index: Index) -> read T {
  claim result == @entry(index)

  if index < @entries.size { return @entries[index] }
  if @packed.is_empty() { T.empty } else { @look_up(index) }
}

fn Column.look_up(self, index: Index) -> read T { @packed.get(index) else T.empty }

// If this is false, the entry is empty.
internal inline fn Column.reaches(self, index: Index) -> Bool {
  index < @entries.size or (not @packed.is_empty() and @look_up(index) != T.empty)
}

// Returns an entry, after making room for it.
internal inline fn Column.at(edit self, index: Index) -> edit T {
  if index >= @entries.size {
    // A cursor that walks new items needs one more at a time, which is quicker to do here.
    if index == @entries.size and @packed.is_empty() {
      room.push(edit @entries, index, T.empty)
    } else {
      @grow(index)
    }
  }

  @entries[index]
}

// Makes room in the list for this entry, and for those that are packed.
fn Column.grow(edit self, wanted: Index) {
  claim wanted < @entries.size  // An importer's build can only use this as a claim by itself.
  claim @has_the_same_entries(old self)

  packed = replace(edit @packed, Map())
  for index, entry in packed {
    invariant every other: Index {
      @entry(other) == if _rest.has(other) { T.empty } else { (old self).entry(other) }
    }

    room.grow_to(edit @entries, Size(index) + 1, T.empty)
    @entries[index] = entry
  }

  room.grow_to(edit @entries, Size(wanted) + 1, T.empty)
}

// Keeps no more than a fixed amount of memory for each entry that isn't empty.
internal fn Column.trim(edit self) {
  claim @has_the_same_entries(old self)

  size = @cheapest_size()
  while @entries.size > size and @entries.pop() is some(entry) {
    invariant @has_the_same_entries(old self)
    decreases @entries.size

    if entry != T.empty { @packed[Index(@entries.size)] = entry }
  }

  room.shrink_to(edit @entries, size)
  @packed.shrink_to_fit()
}

// How many entries to leave in the list, so that they and the packed ones take the least room.
fn Column.cheapest_size(self) -> Size {
  var size = @entries.size, least = Int(@entries.size), packed = 0
  for index, entry in reverse @entries {
    if entry != T.empty { packed += 1 }
    cost = index + packed * packing_cost
    if cost < least { (size, least) = (index, cost) }
  }

  size
}

// ## Terms for the claims

internal spec fn Column.entry(self, index: Index) -> T {
  @entries.get(index) else @packed.get(index) else T.empty
}

internal spec fn Column.has_the_same_entries(self, before: Column<T>) -> Bool {
  every index: Index { @entry(index) == before.entry(index) }
}
