test "a reused slot doesn't answer to its old key" {
  var arena = Arena<Text>.new()
  first = try arena.add("first")
  expect arena.remove(first.index) == "first"

  second = try arena.add("second")
  expect second.index == first.index
  expect arena.get(first) is none and arena.get(second) == "second"
}

test "a key that this arena never gave out finds nothing" {
  var arena = Arena<Int>.new()
  key = try arena.add(1)
  _ = arena.remove(key.index)
  expect not arena.has(Key { index: 7, generation: 0 })
  expect not arena.has(Key { ..key, generation: key.generation + 1 })
}

test "a slot is retired when it runs out of generations" {
  var arena = Arena<Int> { slots: [Slot { generation: retired - 1, value: none }], free: [] }
  last = try arena.add(1)
  _ = arena.remove(last.index)
  expect arena.add(2) == Key { index: 1, generation: 0 }
  expect not arena.has(last)
}

test "a trim keeps a retired slot, and frees those after it" {
  var arena = Arena<Int> { slots: [Slot { generation: retired, value: none }], free: [] }
  _ = arena.remove((try arena.add(1)).index)
  arena.trim()
  expect arena.slot_count() == 1
  expect arena.add(2) == Key { index: 1, generation: 1 }
}

test "a slot that was used four billion times doesn't wear out those that come after a trim" {
  var arena = Arena<Int> { slots: [Slot { generation: 0xffff_fffe, value: none }], free: [] }
  for _ in 0..3 {
    arena.trim()
    expect arena.slot_count() == 0
    _ = arena.remove((try arena.add(1)).index)
  }
}

test "each free slot that a trim keeps is used again, once" {
  var arena = Arena<Int>.new()
  for value in 0..7 { _ = try arena.add(value) }
  for index in [0, 6, 3, 1] { _ = arena.remove(Index(index)) }
  arena.trim()
  _ = arena.remove(4)
  for index in [0, 1, 3, 4, 6, 7] { expect (try arena.add(9)).index == index }
}

type Step = add | remove(u8) | trim

test "a new value goes no further along than the most values held since the last trim" (
  steps: List<Step>,
) {
  var arena = Arena<Int>.new(), held = List<Key>(), most_held = 0
  for step in steps {
    match step {
      :add => {
        held.push(try arena.add(0))
        most_held = max(most_held, held.size)
        expect held[held.size - 1].index < most_held
      }
      :remove(pick) => if held.size > 0 { _ = arena.remove(held.remove(pick % held.size).index) }
      :trim => {
        arena.trim()
        most_held = held.size
      }
    }
  }
}
