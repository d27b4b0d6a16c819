// Which lane cursors each list has. A split or a join looks them up here, since it hasn't the time
// to visit all the nodes that it moves.

import ./arena { Index }

// Where in the rosters a cursor was last put.
data Seat { list: Index, at: Size }

// Both of these only grow as far as lane cursors need. A seat only counts while the roster still
// has that cursor there, so a roster can be cleared without visiting its cursors.
pub type Rosters { by_list: List<List<Index>>, seats: List<Seat> }
  claim every list, roster in @by_list {
    every at, id in roster {
      id < @seats.size and @seats[id].list == list and @seats[id].at == at
    }
  }

internal fn Rosters.new() -> Rosters {
  claim every id: Index { result.lane(id) is none }

  Rosters { by_list: [], seats: [] }
}

// A list's lane cursors, in no particular order.
internal fn Rosters.of_list(self, list: Index) -> [Index] {
  claim every id in result { @lane(id) == list }
  claim every id: Index {
    if @lane(id) == list {
      any member in result { member == id }
    }
  }

  if list < @by_list.size { @by_list[list] } else { [] }
}

internal fn Rosters.has_any(self, list: Index) -> Bool {
  claim result or every id: Index { @lane(id) != list }

  not @of_list(list).is_empty()
}

internal fn Rosters.add(edit self, id: Index, list: Index) {
  proved require @lane(id) is none
  claim every other: Index {
    @lane(other) == if other == id { some(list) } else { (old self).lane(other) }
  }

  @by_list.grow_to(Int(list) + 1, [])
  seat = Seat { list, at: @by_list[list].size }
  @seats.grow_to(Int(id) + 1, seat)
  @seats[id] = seat
  @by_list[list].push(id)
}

// Does nothing to a cursor that's in no roster.
internal fn Rosters.remove(edit self, id: Index) {
  claim every other: Index {
    @lane(other) == if other == id { none } else { (old self).lane(other) }
  }

  seat = @seats.get(id) else return
  edit roster = @by_list.get(seat.list) else return
  if roster.get(seat.at) != id { return }
  @seats[roster[roster.size - 1]] = seat
  _ = roster.swap_remove(seat.at)
}

internal fn Rosters.clear(edit self, list: Index) {
  claim every id: Index {
    @lane(id) == if (old self).lane(id) == list { none } else { (old self).lane(id) }
  }

  if list < @by_list.size { @by_list[list].clear() }
}

// ## Terms for the claims

// The list whose roster has this cursor.
internal spec fn Rosters.lane(self, id: Index) -> Index? {
  opaque

  seat = try @seats.get(id)
  if (try @by_list.get(seat.list)).get(seat.at) == id { seat.list } else { none }
}
