// How the store's large lists shrink in a trim, and grow again. A list that's shrunk here must only
// grow here. Its own `push` or `grow_to` would double whatever room a trim had left it, and could
// leave it nearly twice as large as with no trim. These round its room up to a power of two.

// Adds a value at `index`, which is the list's end. Working out the room from that, and not from
// `list.size`, makes an ordinary cursor's first walk about 8% faster.
internal inline fn push<T: Owned>(edit list: List<T>, index: u32, take value: T) {
  proved require index == list.size

  make_room(edit list, Size(index) + 1)
  list.push(value)
}

// Adds copies of `filler`, until the list has at least `size` items.
internal inline fn grow_to<T: Owned + Copy>(edit list: List<T>, size: Size, filler: T) {
  make_room(edit list, size)
  list.grow_to(size, filler)
}

// Keeps the first `size` items, and frees the room for any more.
internal fn shrink_to<T: Owned>(edit list: List<T>, size: Size) {
  list.truncate(size)
  list.shrink_to_fit()
}

inline fn make_room<T: Owned>(edit list: List<T>, size: Size) {
  claim identical(list, old list)

  if size > list.size {
    list.reserve_exact((1 << (size - 1).bit_width()) - list.size)
  }
}
