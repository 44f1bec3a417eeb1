// Vector loops work on rows of samples. A last row's spare lanes are worked out too, and ignored.
pub const lanes = 16

pub inline fn row_count(size: Size) -> Size { (size + lanes - 1) / lanes }

// Sets the first `size` items. Working on whole rows also gets a `simd fn` its AVX-512 version.
pub inline fn fill<T: Plain>(edit items: [T], size: Size, item_at: fn(Size) -> T) {
  require row_count(size) * lanes <= items.size

  for row in 0..row_count(size) {
    at = row * lanes
    var values = [items[at]; lanes]
    for k in 0..lanes { values[k] = item_at(at + k) }
    for k in 0..lanes { items[at + k] = values[k] }
  }
}
