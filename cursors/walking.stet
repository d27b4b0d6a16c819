// How one cursor moves when it's told to. No list changes, and no other cursor moves.

part of cursors

internal fn Cursors.up_next(self, id: Index, links: Links) -> Index? {
  proved require @are_chained() and @stand(id) is some(stand) and stand.is_in(links)
  claim @stand(id) is some(stand) and result == stand.after_step(links).current()

  if @stand_of(id).next_position(links) is :on(node) { node } else { none }
}

internal fn Cursors.step(edit self, id: Index, links: Links) -> Index? {
  proved require @are_chained() and @stand(id) is some(stand) and stand.is_in(links)
  claim @are_chained() and @has_the_same_keys(old self) and @only_differs_at(id, old self)
  claim (old self).stand(id) is some(stand) and @stand(id) == stand.after_step(links)
  claim @stand(id) is some(stand) and result == stand.current()

  stand = @stand_of(id)
  @move(id, Stand { ..stand, position: stand.next_position(links) })
  @current(id)
}

// Where a step would take a cursor.
fn Stand.next_position(self, links: Links) -> Position {
  proved require @is_in(links)
  claim result == @after_step(links).position

  match @position {
    :unstarted(list) => {
      if links.start(list, @direction) is some(next) { return :on(next) }
      if @kind is :lane { @position } else { :waiting(list) }
    }
    :on(node) | :just_past(node) => {
      if links.neighbor(node, @direction) is some(next) { return :on(next) }
      if @kind is :lane { :just_past(node) } else { :waiting(links.list_of(node)) }
    }
    :due(node) => :on(node)
    :waiting(_) | :stranded => @position
  }
}

internal fn Cursors.seek(edit self, id: Index, node: Index) {
  proved require @are_chained() and @stand(id) is not none
  claim @are_chained() and @has_the_same_keys(old self) and @only_differs_at(id, old self)
  claim (old self).stand(id) is some(stand) and @stand(id) == Stand { ..stand, position: :on(node) }

  @move(id, Stand { ..@stand_of(id), position: :on(node) })
}

// A cursor that's between two nodes stays between them, and faces the other one.
internal fn Cursors.turn(edit self, id: Index, links: Links) {
  proved require @are_chained() and @stand(id) is some(stand) and stand.is_in(links)
  claim @are_chained() and @has_the_same_keys(old self) and @only_differs_at(id, old self)
  claim (old self).stand(id) is some(stand) and @stand(id) == stand.after_turn(links)

  Stand { position, direction, kind } = @stand_of(id)
  opposite: Direction = if direction is :forward { :backward } else { :forward }
  turned: Position = match position {
    :unstarted(list) if kind is :lane => gap_past(links.start(list, direction), list)
    :unstarted(list) => :waiting(list)
    :waiting(list) => :unstarted(list)
    :just_past(node) => gap_past(links.neighbor(node, direction), links.list_of(node))
    :due(node) => past(node, opposite, links)
    :on(_) | :stranded => position
  }

  @move(id, Stand { position: turned, direction: opposite, kind })
}
