// Vector loops work on rows of samples. A last row's spare lanes are worked out too, and ignored.
pub const lanes = 16

pub inline fn row_count(size: Size) -> Size { (size + lanes - 1) / lanes }

// Sets the first `size` items. Working on whole rows also gets a `simd fn` its AVX-512 version.
pub inline fn fill<T: Plain>(edit items: [T], size: Size, item_at: fn(Size) -> T) {
  require row_count(size) * lanes <= items.size

  for row in 0..row_count(size) {
    at = row * lanes
    var values = [items[at]; lanes]
    for k in 0..lanes { values[k] = item_at(at + k) }
    for k in 0..lanes { items[at + k] = values[k] }
  }
}

const half = lanes / 2  // as many doubles as fit in a vector

// Sets each of the first `size` totals to `start` plus the values up to and including its own.
pub inline fn accumulate(edit totals: [F64], size: Size, start: F64, value_at: fn(Size) -> F64) {
  require row_count(size) * lanes <= totals.size

  var carried = [start; half]
  for row in 0..2 * row_count(size) {
    var sums = [0.0; half]
    for k in 0..half { sums[k] = value_at(row * half + k) }
    sums = add_earlier(add_earlier(add_earlier(sums, 1), 2), 4)
    for k in 0..half { totals[row * half + k] = carried[k] + sums[k] }
    for k in 0..half { carried[k] += sums[half - 1] }
  }
}

// Adding -0 changes nothing, even the sign of a zero.
inline fn add_earlier(row: [F64; half], distance: Size) -> [F64; half] {
  var earlier = [-0.0; half], sums = [0.0; half]
  for k in 0..half {
    earlier[k] = if k >= distance { row[k - distance] } else { -0.0 }
  }

  for k in 0..half { sums[k] = row[k] + earlier[k] }
  sums
}
