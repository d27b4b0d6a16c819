// A stable merge sort of node numbers, by the values that an arena has for them.
//
// Merging along the links themselves would need no memory, but each step would wait for the last
// one's cache miss, and a comparison that failed would leave the list in pieces.

import ./arena { Arena, Index }

internal fn sort<T: Owned, E>(
  edit nodes: [Index],
  items: Arena<T>,
  before: fn(T, T) -> Bool fails E,
) fails E {
  proved require every node in nodes { items.is_used(node) }
  proved require every j in 0..nodes.size {
    every i in 0..j { nodes[i] != nodes[j] }
  }

  claim if succeeds { is_permutation(nodes, old nodes) }
  claim if succeeds and is_ranking(old nodes, items, before) {
    is_stably_sorted(nodes, old nodes, items, before)
  }

  var scratch = copy nodes
  sort_using(edit nodes, edit scratch, items, before, 56, proof_only(old nodes))
}

// How many more times a slice may have to be halved. None has over 2^56 items.
type Levels = Int where 0 <= it <= 56

// The two slices start with the same numbers. They trade roles at each level, which saves copying
// each merge's result back. `original` is the whole list, as it was before the sort.
fn sort_using<T: Owned, E>(
  edit nodes: [Index],
  edit scratch: [Index],
  items: Arena<T>,
  before: fn(T, T) -> Bool fails E,
  levels: Levels,
  original: ProofOnly<List<Index>>,
) fails E {
  require scratch.size == nodes.size and nodes.size <= 1 << levels

  proved require every node in original { items.is_used(node) }
  proved require scratch == nodes and are_among(nodes, original)
  proved require every j in 0..nodes.size {
    every i in 0..j { position(nodes[i], original) < position(nodes[j], original) }
  }

  claim if succeeds { is_permutation(nodes, old nodes) }
  claim if succeeds and is_ranking(original, items, before) {
    is_stably_sorted(nodes, original, items, before)
  }

  claim terminates
  decreases levels

  if nodes.size < 2 { return }
  middle = nodes.size / 2

  sort_using(edit scratch[..middle], edit nodes[..middle], items, before, levels - 1, original)
  sort_using(edit scratch[middle..], edit nodes[middle..], items, before, levels - 1, original)
  merge(scratch[..middle], scratch[middle..], edit nodes, items, before, original)
}

fn merge<T: Owned, E>(
  left: [Index],
  right: [Index],
  edit merged: [Index],
  items: Arena<T>,
  before: fn(T, T) -> Bool fails E,
  original: ProofOnly<List<Index>>,
) fails E {
  require merged.size == left.size + right.size
  proved require every node in original { items.is_used(node) }
  proved require are_among(left, original) and are_among(right, original)
  proved require every a in left {
    every b in right { position(a, original) < position(b, original) }
  }

  spec has_sorted_halves = is_ranking(original, items, before)
    and is_stably_sorted(left, original, items, before)
    and is_stably_sorted(right, original, items, before)
  claim if succeeds { is_permutation(merged, left + right) }
  claim if succeeds and has_sorted_halves { is_stably_sorted(merged, original, items, before) }

  var i: Size = 0, j: Size = 0
  while i < left.size and j < right.size {
    invariant i <= left.size and j <= right.size
    invariant is_permutation(merged[..i + j], left[..i] + right[..j])
    invariant if has_sorted_halves { is_stably_sorted(merged[..i + j], original, items, before) }
    invariant if has_sorted_halves {
      every k in 0..i + j {
        (every at in i..left.size { precedes(merged[k], left[at], original, items, before) })
          and every at in j..right.size { precedes(merged[k], right[at], original, items, before) }
      }
    }

    // A tie goes to the left, which is what makes the sort stable.
    if before(value_of(right[j], items), value_of(left[i], items)) {
      merged[i + j] = right[j]
      j += 1
    } else {
      merged[i + j] = left[i]
      i += 1
    }
  }

  spec done = merged[..i + j]
  merged[i + j..left.size + j].copy_from(left[i..])
  merged[left.size + j..].copy_from(right[j..])
  prove merged == done + left[i..] + right[j..]
  proof rests_complete(done, left, right, i, j)
}

// A guard in `merge` itself couldn't be proved from claims, since its closure is the user's.
fn value_of<T: Owned>(node: Index, items: Arena<T>) -> read T {
  proved require items.is_used(node)

  items.at(node)
}

proof fn rests_complete(done: [Index], left: [Index], right: [Index], i: Int, j: Int) {
  require 0 <= i <= left.size and 0 <= j <= right.size
  require is_permutation(done, left[..i] + right[..j])
  claim is_permutation(done + left[i..] + right[j..], left + right)
}

// ## Terms for the claims

// `before` says that a's value belongs before b's.
spec fn is_less<T: Owned>(a: Index, b: Index, items: Arena<T>, before: fn(T, T) -> Bool) -> Bool {
  items.value(a) is some(x) and items.value(b) is some(y) and before(x, y)
}

// `before` doesn't contradict itself on these nodes' values, though some of them may tie.
internal spec fn is_ranking<T: Owned>(
  nodes: [Index],
  items: Arena<T>,
  before: fn(T, T) -> Bool,
) -> Bool {
  is_strict_weak_order(nodes, (a, b) => is_less(a, b, items, before))
}

spec fn are_among(nodes: [Index], original: [Index]) -> Bool {
  every node in nodes {
    any member in original { member == node }
  }
}

internal spec fn position(node: Index, original: [Index]) -> Int { original.find(node) else 0 }

// Either a's value is the lesser, or the two tie and a was the earlier.
spec fn precedes<T: Owned>(
  a: Index,
  b: Index,
  original: [Index],
  items: Arena<T>,
  before: fn(T, T) -> Bool,
) -> Bool {
  not is_less(b, a, items, before)
    and (is_less(a, b, items, before) or position(a, original) < position(b, original))
}

internal spec fn is_stably_sorted<T: Owned>(
  nodes: [Index],
  original: [Index],
  items: Arena<T>,
  before: fn(T, T) -> Bool,
) -> Bool {
  every j in 0..nodes.size {
    every i in 0..j { precedes(nodes[i], nodes[j], original, items, before) }
  }
}
