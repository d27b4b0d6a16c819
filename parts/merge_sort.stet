// A stable merge sort of node numbers, by the values that an arena has for them.
//
// Merging along the links themselves would need no memory, but each step would wait for the last
// one's cache miss, and a comparison that failed would leave the list in pieces.

import ./arena { Arena, Index }

pub fn sort<T: Owned, E>(edit nodes: [Index], items: Arena<T>, before: fn(T, T) -> Bool fails E)
    fails E {
  claim if succeeds { is_permutation(nodes, old nodes) }

  var scratch = copy nodes
  sort_using(edit nodes, edit scratch, items, before)
}

// The two slices start with the same numbers. They trade roles at each level, which saves copying
// each merge's result back.
fn sort_using<T: Owned, E>(
  edit nodes: [Index],
  edit scratch: [Index],
  items: Arena<T>,
  before: fn(T, T) -> Bool fails E,
) fails E {
  require scratch.size == nodes.size

  proved require scratch == nodes
  claim if succeeds { is_permutation(nodes, old nodes) }
  claim terminates

  if nodes.size < 2 { return }
  middle = nodes.size / 2

  // allow(deep-input): Each level halves the slices, so there are at most 33.
  sort_using(edit scratch[..middle], edit nodes[..middle], items, before)
  sort_using(edit scratch[middle..], edit nodes[middle..], items, before)
  merge(scratch[..middle], scratch[middle..], edit nodes, items, before)
}

fn merge<T: Owned, E>(
  left: [Index],
  right: [Index],
  edit merged: [Index],
  items: Arena<T>,
  before: fn(T, T) -> Bool fails E,
) fails E {
  require merged.size == left.size + right.size
  claim if succeeds { is_permutation(merged, left + right) }

  var i: Size = 0, j: Size = 0
  while i < left.size and j < right.size {
    invariant i <= left.size and j <= right.size
    invariant is_permutation(merged[..i + j], left[..i] + right[..j])

    // A tie goes to the left, which is what makes the sort stable.
    if before(items.at(right[j]), items.at(left[i])) {
      merged[i + j] = right[j]
      j += 1
    } else {
      merged[i + j] = left[i]
      i += 1
    }
  }

  merged[i + j..left.size + j].copy_from(left[i..])
  merged[left.size + j..].copy_from(right[j..])
}
