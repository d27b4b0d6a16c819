data Mark { number: u8 }

Mark is Entry { empty = Mark { number: 0 } }

type Step = set(u8, Mark) | clear(u8) | trim

test "a column holds what a plain list does" (steps: List<Step>) {
  var column = Column<Mark>.new(), plain = List.filled(256, Mark.empty)
  for step in steps {
    match step {
      :set(index, mark) => {
        column.at(Index(index)) = mark
        plain[index] = mark
      }
      :clear(index) => {
        column.at(Index(index)) = Mark.empty
        plain[index] = Mark.empty
      }
      :trim => column.trim()
    }

    for index, mark in plain {
      expect column.get(Index(index)) == mark
      expect mark == Mark.empty or column.reaches(Index(index))
    }
  }
}

test "a trim packs just the part of a column that's mostly empty" {
  var column = Column<Mark>.new()
  for index in [0, 1, 3, 50, 99] { column.at(Index(index)).number = 7 }
  column.trim()
  expect column.entries.map(mark => mark.number) == [7, 7, 0, 7]
  expect column.packed.keys().sorted() == [50, 99]

  column.at(1).number = 8
  expect column.packed.size == 2
  column.at(4).number = 9
  expect column.packed.is_empty() and column.entries.size == 100
}
