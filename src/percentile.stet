pub type Percent = Int where 1 <= it <= 100

// Returns the least item that `percent` of them don't exceed, which is the nearest-rank percentile.
pub fn of_sorted<T: Copy + Ordered>(items: [T], percent: Percent) -> T {
  require items.size > 0
  proved require every i in 0..items.size {
    every j in i..items.size { items[i] <= items[j] }
  }

  claim 100 * items.count(item => item <= result) >= percent * items.size
  claim 100 * items.count(item => item < result) < percent * items.size

  items[(items.size * percent).ceil_div(100) - 1]
}

expect of_sorted([7], each(1, 100)) == 7
expect of_sorted([1, 2, 3, 4], 50) == 2
expect of_sorted([1, 2, 3, 4], 51) == 3
expect of_sorted([1, 2, 3, 4], 100) == 4
