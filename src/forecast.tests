test "a steady team gets one date" {
  expect predict([5, 5, 5, 5], 20) == :range(Range { p50: 28, p85: 28, p95: 28 })
  expect predict([5, 5, 5, 5], 21) == :range(Range { p50: 30, p85: 30, p95: 30 })
}

test "the last week goes at an even pace, and its days are rounded up" {
  for i, days in [2, 3, 4, 5, 6, 7, 9] {
    expect predict([6, 6, 6, 6], i + 1) == :range(Range { p50: days, p85: days, p95: days })
  }

  expect predict([900, 900, 900, 900], 1) == :range(Range { p50: 1, p85: 1, p95: 1 })
}

test "it declines without enough history, work or time" {
  expect predict([], 5) == :declined(:too_few_weeks)
  expect predict([9, 9, 9], 5) == :declined(:too_few_weeks)
  expect predict([3, 3, 3, 0], 5) == :declined(:too_few_finished)
  expect predict([3, 3, 3, 1], 0) == :declined(:nothing_left)
  expect predict([3, 3, 3, 3], 1560) == :range(Range { p50: 3640, p85: 3640, p95: 3640 })
  expect predict([3, 3, 3, 3], 1561) == :declined(:too_far_off)
}

// Returns the exact chance that draws from `weekly` finish the tasks within `days`. The days after
// the last whole week each finish a seventh of one more draw.
fn exact_chance(weekly: [Size], remaining: Size, days: Int) -> F64 {
  var by_left = List.filled_by(remaining + 1, left => {
    F64(weekly.count(finished => finished * (days % 7) >= 7 * left)) / F64(weekly.size)
  })

  for _ in 0..days / 7 {
    by_left = List.filled_by(remaining + 1, left => {
      weekly.sum(finished => by_left[max(left - finished, 0)]) / F64(weekly.size)
    })
  }

  by_left[remaining]
}

type Pace = Size where it <= 9
type Remaining = Size where 1 <= it <= 20

// With 10,000 trials, a chance is measured to 0.005 or better, so this allows four times that.
test "each date has the chance that it's said to have" (paces: [Pace; 4], remaining: Remaining) {
  set_time_limit(120s)
  weekly: List<Size> = [paces[0], paces[1], paces[2], paces[3], 10]
  :range(range) = predict(weekly, remaining) else panic("that's enough history")
  for (days, chance) in [(range.p50, 0.50), (range.p85, 0.85), (range.p95, 0.95)] {
    expect exact_chance(weekly, remaining, days) > chance - 0.02
    expect exact_chance(weekly, remaining, days - 1) < chance + 0.02
  }
}

test "more tasks never give an earlier date" {
  var last = Range { p50: 0, p85: 0, p95: 0 }
  for remaining in 1..=30 {
    :range(range) = predict([0, 7, 1, 3, 2], remaining) else panic("that's enough history")
    expect range.p50 >= last.p50 and range.p85 >= last.p85 and range.p95 >= last.p95
    last = range
  }
}

// The exact figures are 236, 293 and 331 weeks. This pace is so uneven that another seed would give
// others.
test "the seed is fixed" {
  weekly: List<Size> = [0, 0, 0, 0, 0, 0, 0, 0, 0, 0, 0, 10]
  expect predict(weekly, 200) == :range(Range { p50: 7 * 234, p85: 7 * 292, p95: 7 * 329 })
}
