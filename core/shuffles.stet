// Adds up and transposes eight vectors at once, by exchanging items between pairs of them.

// How many numbers a vector has.
pub const width = 8

pub type Vector = [F64; width]

pub const nothing: Vector = [0.0; width]

// Returns the sum of each vector's items.
pub inline fn total_each(v: [Vector; width]) -> Vector {
  claim every k in 0..width { identical(result[k], total_of(v[k])) }

  even = folded(folded(v[0], v[4], 4), folded(v[2], v[6], 4), 2)
  odd = folded(folded(v[1], v[5], 4), folded(v[3], v[7], 4), 2)
  folded(even, odd, 1)
}

// Adds up items that are `gap` apart. The sums from `a` and from `b` take turns, `gap` at a time.
inline fn folded(a: Vector, b: Vector, gap: Gap) -> Vector {
  (low, high) = exchanged(a, b, gap)
  var sums = nothing
  for k in 0..width { sums[k] = low[k] + high[k] }
  sums
}

pub inline fn transposed(v: [Vector; width]) -> [Vector; width] {
  claim every i in 0..width {
    every k in 0..width { identical(result[i][k], v[k][i]) }
  }

  var t = v
  for i in [0, 1, 2, 3] { (t[i], t[i + 4]) = exchanged(t[i], t[i + 4], 4) }
  for i in [0, 1, 4, 5] { (t[i], t[i + 2]) = exchanged(t[i], t[i + 2], 2) }
  for i in [0, 2, 4, 6] { (t[i], t[i + 1]) = exchanged(t[i], t[i + 1], 1) }
  t
}

type Gap = Int where it == 1 or it == 2 or it == 4

// Swaps every second group of `gap` items in `a` with the group before it in `b`.
inline fn exchanged(a: Vector, b: Vector, gap: Gap) -> (Vector, Vector) {
  var low = nothing, high = nothing
  for k in 0..width {
    low[k] = if (k & gap) == 0 { a[k] } else { b[k ^ gap] }
    high[k] = if (k & gap) == 0 { a[k ^ gap] } else { b[k] }
  }

  (low, high)
}

// Adds up one vector's items in the order that `total_each` does.
pub spec fn total_of(v: Vector) -> F64 {
  ((v[0] + v[4]) + (v[2] + v[6])) + ((v[1] + v[5]) + (v[3] + v[7]))
}
