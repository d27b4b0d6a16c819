type Step = set(u8, Int) | clear(u8) | trim

test "a column holds what a plain list does" (steps: List<Step>) {
  var column = Column(0), plain = List.filled(256, 0)
  for step in steps {
    match step {
      :set(index, entry) => {
        column.at(Index(index)) = entry
        plain[index] = entry
      }
      :clear(index) => {
        column.at(Index(index)) = 0
        plain[index] = 0
      }
      :trim => column.trim()
    }

    for index, entry in plain {
      expect column.get(Index(index)) == entry and (entry == 0 or column.reaches(Index(index)))
    }
  }
}

test "a trim packs just the part of a column that's mostly empty" {
  var column = Column(0)
  for index in [0, 1, 3, 50, 99] { column.at(Index(index)) = 7 }
  column.trim()
  expect column.entries == [7, 7, 0, 7] and column.packed == Map.of_pairs([(50, 7), (99, 7)])

  column.at(1) = 8
  expect column.packed.size == 2
  column.at(4) = 9
  expect column.packed.is_empty() and column.entries.size == 100
}
