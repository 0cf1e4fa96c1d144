// Changes the size of one of the tracker's tables.

// Cuts a list short, or fills it up, and leaves it no spare room.
pub fn resize<T: Plain>(edit items: List<T>, size: Size, filler: T) {
  claim items.size == size
  claim every at, item in items {
    identical(item, if at < (old items).size { (old items)[at] } else { filler })
  }

  items.truncate(size)
  items.reserve_exact(size - items.size)
  items.grow_to(size, filler)
  items.shrink_to_fit()
}
