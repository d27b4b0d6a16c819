// How the lists that a trim shrinks grow again.

// Makes room for `size` items, rounded up to a power of two. Left to itself, a list would double
// whatever room a trim had left it, and could end up nearly twice as large as with no trim.
internal inline fn make_room<T: Owned>(edit list: List<T>, size: Size) {
  claim identical(list, old list)

  if size > list.size {
    list.reserve_exact((1 << (size - 1).bit_width()) - list.size)
  }
}
