// What it means for the chains to be in order, and the other terms that the claims in chains.stet
// are written in. None of this is compiled.

part of cursors

// How far a cursor is from the end of its chain. It's never lowered, so a chain may skip some.
spec data Height { value: Int }

spec fn Stand.after_move(
  self,
  from: Position,
  to: Position,
  direction: Direction,
  kind: Kind,
) -> Stand {
  if @position == from and @direction == direction and @kind == kind {
    Stand { ..self, position: to }
  } else {
    self
  }
}

spec fn Stand.after_swap(self, a: Stand, b: Stand) -> Stand {
  if self == a { b } else if self == b { a } else { self }
}

// The first cursor in a stand's chain.
spec fn Cursors.first_in(self, stand: Stand) -> Index? {
  of_kind = if stand.kind is :lane { @lane } else { @ordinary }
  chains = match stand.position {
    :unstarted(list) => try of_kind.unstarted.get(list)
    :on(node) => of_kind.by_node.entry(node).on
    :just_past(node) => of_kind.just_past.entry(node)
    :due(node) => of_kind.by_node.entry(node).due
    :waiting(list) => try of_kind.waiting.get(list)
    :stranded => of_kind.stranded
  }

  if stand.direction is :forward { chains.forward.first } else { chains.backward.first }
}

spec fn Cursors.height(self, id: Index) -> Int {
  if @open.value(id) is some(cursor) { cursor.height.value } else { 0 }
}

// It's 0 for an empty chain, and gets smaller whenever a chain's first cursor leaves.
spec fn Cursors.height_of(self, stand: Stand) -> Int {
  if @first_in(stand) is some(id) { @height(id) } else { 0 }
}

// Each chain leads through just the cursors that belong in it, once each.
internal spec fn Cursors.are_chained(self) -> Bool { @are_chained_except(none) }

// The same, but for a cursor that's in no chain, since it's on its way in or out.
spec fn Cursors.are_chained_except(self, loose: Index?) -> Bool {
  (every stand: Stand { @starts_well(stand, loose) })
    and (every id: Index { id == loose or @is_well_linked(id, loose) })
    and (every a: Index {
      every b: Index { a == loose or b == loose or @leads_toward(a, b) }
    })
    and @has_sound_tags(loose)
}

spec fn Cursors.starts_well(self, stand: Stand, loose: Index?) -> Bool {
  id = @first_in(stand) else return true
  id != loose
    and @open.value(id) is some(first)
    and @stand(id) == stand
    and first.previous_in_chain is none
}

// The cursor is no higher than its chain's first, and its neighbors link back to it.
spec fn Cursors.is_well_linked(self, id: Index, loose: Index?) -> Bool {
  cursor = @open.value(id) else return true
  stand = @stand_of_tag.get(cursor.tag) else return false
  is_linked_back = if cursor.previous_in_chain is some(other) {
    other != loose and @open.value(other) is some(previous) and previous.next_in_chain == id
  } else {
    @first_in(stand) == id
  }

  is_linked_on = if cursor.next_in_chain is some(other) {
    other != loose
      and @open.value(other) is some(next)
      and next.previous_in_chain == id
      and next.tag == cursor.tag
      and next.height.value < cursor.height.value
  } else {
    true
  }

  0 < cursor.height.value <= @height_of(stand)
    and @tag_at(stand) == cursor.tag
    and is_linked_back
    and is_linked_on
}

// If two cursors belong in one chain and a is the higher, then a's link doesn't jump over b.
spec fn Cursors.leads_toward(self, a: Index, b: Index) -> Bool {
  upper = @open.value(a) else return true
  lower = @open.value(b) else return true
  if a == b or upper.tag != lower.tag or upper.height.value < lower.height.value { return true }

  upper.next_in_chain is some(other)
    and @open.value(other) is some(next)
    and next.height.value >= lower.height.value
}

// No tag is handed out while a chain has it, and none is lost, so walking doesn't use up memory.
spec fn Cursors.has_sound_tags(self, loose: Index?) -> Bool {
  (every tag in @spare_tags {
    tag < @stand_of_tag.size and every id: Index { id == loose or @open.value(id)?.tag != tag }
  })
    and (every j in 0..@spare_tags.size {
      every i in 0..j { @spare_tags[i] != @spare_tags[j] }
    })
    and every tag, stand in @stand_of_tag {
      @tag_at(stand) == tag or any spare in @spare_tags { spare == tag }
    }
}

spec fn Cursors.tag_at(self, stand: Stand) -> Int? {
  Int((try @open.value(try @first_in(stand))).tag)
}

// No other cursor's height has changed.
spec fn Cursors.keeps_heights_except(self, id: Index, before: Cursors) -> Bool {
  every other: Index {
    other == id or @open.value(other)?.height == before.open.value(other)?.height
  }
}

// ## Lemmas

// A chain's first cursor is higher than all its others.
proof fn first_is_highest(cursors: Cursors, stand: Stand) {
  require cursors.are_chained()
  claim every id: Index {
    if cursors.stand(id) == stand and cursors.first_in(stand) != id {
      0 < cursors.height(id) < cursors.height_of(stand)
    }
  }
}
