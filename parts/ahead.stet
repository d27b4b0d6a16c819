// What's ahead of a cursor, and proofs that its moves skip none of that. None of this is compiled.

part of cursors

// The nodes that a cursor's steps would go to, if the links stayed as they are.
pub spec fn Stand.ahead(self, links: Links) -> [Index] {
  match @position {
    :unstarted(list) => links.walk(list, @direction)
    :on(node) => {
      rest = links.walk_from(node, @direction)
      rest[min(1, rest.size)..]
    }
    :due(node) => links.walk_from(node, @direction)
    :waiting(_) | :stranded => []
  }
}

pub proof fn step_takes_the_first(stand: Stand, links: Links) {
  require stand.is_in(links)

  spec after = stand.after_step(links)
  claim if after.current() is some(node) {
    stand.ahead(links) == [node] + after.ahead(links)
  } else {
    stand.ahead(links) == [] and after.ahead(links) == []
  }
}
