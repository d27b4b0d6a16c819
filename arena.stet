// Keeps values in numbered slots, and reuses a slot once its value is removed. The store has an
// arena each for its items, its lists and its cursors.

import ./room

// The largest u32 is left out, so that an optional Index still takes four bytes.
pub type Index = u32 where it < 0xffff_ffff

// A trim passes one slot's generation on to all the new ones. With 32 bits, a busy store that's
// trimmed would in time retire each slot after a single use.
pub type Generation = u64

// Names one value for good. The generation tells it from the slot's earlier and later values.
pub data Key { index: Index, generation: Generation }

// A slot that reaches this generation is retired, since starting again would revive old keys.
const retired: Generation = 0xffff_ffff_ffff_ffff

type Slot<T: Owned> { generation: Generation, value: T? }

fn Slot.is_free(self) -> Bool { @value is none and @generation < retired }

// `free` only lists the slots before `searched`, which a trim moves back to the first free one.
// Those beyond it are looked for in order, once all before it are taken. So new values gather at
// the front, and leave the end for the next trim.
//
// A new slot starts at `first_generation`, which is past every key of the slots that were trimmed.
pub type Arena<T: Owned> {
  slots: List<Slot<T>>,  // A trim shrinks this, so it only grows through room.stet.
  free: List<Index>,
  searched: Size = 0,
  first_generation: Generation = 0,
}
  // No slot is handed out while it's in use.
  claim every index in @free { index < @slots.size and @slots[index].value is none }
  claim every j in 0..@free.size {
    every i in 0..j { @free[i] != @free[j] }
  }
  // No slot is lost: an empty one can be used again, unless it's retired.
  claim every index, slot in @slots {
    slot.value is not none
      or slot.generation == retired
      or index >= @searched
      or any spare in @free { spare == index }
  }
  // A retired slot stays empty.
  claim every index in @free { @slots[index].generation < retired }
  claim every slot in @slots { slot.value is none or slot.generation < retired }
  // A slot that the search hasn't reached is never used ahead of its turn.
  claim every index in @free { index < @searched }
  claim @searched <= @slots.size <= 0xffff_ffff and @first_generation < retired

internal fn Arena.new() -> Arena<T> {
  claim result.slot_count() == 0 and every index: Index { not result.is_used(index) }

  Arena { slots: [], free: [] }
}

// Returns none if every Index is taken.
internal fn Arena.add(edit self, take value: T) -> Key? {
  claim (result is none) == (old self).is_full()
  claim if result is some(key) {
    not (old self).is_used(key.index)
      and not (old self).has_expired(key)
      and identical(@get(key), some(old value))
      and @only_differs_at(key.index, old self)
      and key.index <= (old self).slot_count()
      and @slot_count() == max((old self).slot_count(), key.index + 1)
  } else {
    identical(self, old self)
  }

  if @free.pop() is some(index) {
    @slots[index].value = value
    return @key(index)
  }

  index = try Index.of(next_free(@slots, @searched))
  if index < @slots.size {
    @slots[index].value = value
  } else {
    room.push(edit @slots, index, Slot { generation: @first_generation, value })
  }

  @searched = Size(index) + 1
  @key(index)
}

// The first free slot from `start` on, or else the number of slots.
fn next_free<T: Owned>(slots: [Slot<T>], start: Size) -> Size {
  proved require start <= slots.size
  claim start <= result <= slots.size and (result == slots.size or slots[result].is_free())
  claim every index in start..result { not slots[index].is_free() }

  for index in start..slots.size {
    if slots[index].is_free() { return index }
  }

  slots.size
}

internal fn Arena.slot_count(self) -> Size { @slots.size }

internal fn Arena.has(self, key: Key) -> Bool {
  @slots.get(key.index) is some(slot)
    and slot.generation == key.generation
    and slot.value is not none
}

internal fn Arena.get(self, key: Key) -> edit T? {
  if @has(key) { try @slots[key.index].value } else { none }
}

// The keys of all the values, in the order of their slots.
internal fn Arena.keys(self) -> List<Key> {
  claim every key: Key { result.has(key) == @has(key) }
  claim every j in 0..result.size {
    every i in 0..j { result[i].index < result[j].index }
  }

  var keys = List<Key>()
  for index, slot in @slots {
    invariant every key: Key { keys.has(key) == (key.index < index and @has(key)) }
    invariant every key in keys { key.index < index }
    invariant every j in 0..keys.size {
      every i in 0..j { keys[i].index < keys[j].index }
    }

    if slot.value is not none { keys.push(@key(Index(index))) }
  }

  keys
}

// The key of a slot that's in use.
internal fn Arena.key(self, index: Index) -> Key {
  proved require index < @slots.size

  Key { index, generation: @slots[index].generation }
}

// The value of a slot that's in use.
internal inline fn Arena.at(self, index: Index) -> edit T {
  require index < @slots.size, @slots[index].value is not none

  @slots[index].value else panic("only a slot that's in use is looked up by its index")
}

// Empties a slot that's in use, and returns its value.
internal fn Arena.remove(edit self, index: Index) -> T {
  proved require @is_used(index)
  spec key = (old self).key(index)
  claim identical(some(result), (old self).get(key))
  claim not @is_used(index) and @has_expired(key) and @only_differs_at(index, old self)
  claim @slot_count() == (old self).slot_count()

  edit slot = @slots[index]
  value = slot.value.take() else panic("only a slot that's in use is emptied")
  slot.generation += 1
  if slot.generation < retired and index < @searched { @free.push(index) }
  value
}

// Frees the list of free slots, and the empty slots at the end. A retired one has to stay, or it
// would be used again.
internal fn Arena.trim(edit self) {
  claim @slot_count() <= (old self).slot_count() and @has_the_same_values(old self)

  var count = @slots.size, generation = @first_generation
  while count > 0 and @slots[count - 1].is_free() {
    invariant 0 <= count <= @slots.size and @first_generation <= generation < retired
    invariant every index in count..@slots.size {
      @slots[index].value is none and @slots[index].generation <= generation
    }

    decreases count

    count -= 1
    generation = max(generation, @slots[count].generation)
  }

  @first_generation = generation
  room.shrink_to(edit @slots, count)
  @free = []
  @searched = next_free(@slots, 0)
}

// ## Terms for the claims

internal spec fn Arena.is_used(self, index: Index) -> Bool {
  @slots.get(index) is some(slot) and slot.value is not none
}

internal spec fn Arena.generation(self, index: Index) -> Generation {
  @slots.get(index)?.generation else 0
}

internal spec fn Arena.value(self, index: Index) -> T? {
  if @slots.get(index) is some(slot) { slot.value } else { none }
}

// The slot is new, or it's empty and hasn't been retired.
spec fn Arena.is_available(self, index: Index) -> Bool {
  slot = @slots.get(index) else return true
  slot.value is none and slot.generation < retired
}

internal spec fn Arena.is_full(self) -> Bool {
  every index: Index { not @is_available(index) }
}

// The key's slot has moved on to a later generation.
internal spec fn Arena.has_expired(self, key: Key) -> Bool {
  (@slots.get(key.index)?.generation else @first_generation) > key.generation
}

// All the other slots are as they were, and no key has come back to life.
internal spec fn Arena.only_differs_at(self, index: Index, before: Arena<T>) -> Bool {
  (every other: Index {
    other == index or identical(@slots.get(other), before.slots.get(other))
  })
    and every key: Key {
      if before.has_expired(key) { @has_expired(key) }
    }
}

// Every value is in the slot that it had, under the same key, and no key has come back to life.
internal spec fn Arena.has_the_same_values(self, before: Arena<T>) -> Bool {
  (every index: Index {
    if before.is_used(index) {
      identical(@slots.get(index), before.slots.get(index))
    } else {
      not @is_used(index)
    }
  })
    and every key: Key {
      if before.has_expired(key) { @has_expired(key) }
    }
}
