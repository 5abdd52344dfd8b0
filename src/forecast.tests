fn range_for(weekly: [Size], remaining: Size) -> Range {
  :range(range) = predict(weekly, remaining) else panic("the test gives it enough history")
  range
}

fn days_for(weekly: [Size], remaining: Size) -> [Int; 3] {
  range = range_for(weekly, remaining)
  [range.p50, range.p85, range.p95]
}

test "a steady team gets one date" {
  expect days_for([5, 5, 5, 5], 20) == [28, 28, 28]
  expect days_for([5, 5, 5, 5], 21) == [30, 30, 30]
}

test "the last week goes at an even pace, and its days are rounded up" {
  for i, days in [2, 3, 4, 5, 6, 7, 9] {
    expect days_for([6, 6, 6, 6], i + 1) == [days, days, days]
  }

  expect days_for([900, 900, 900, 900], 1) == [1, 1, 1]
}

test "it declines without enough history, work or time" {
  expect predict([], 5) == :declined(:too_few_weeks)
  expect predict([9, 9, 9], 5) == :declined(:too_few_weeks)
  expect predict([3, 3, 3, 0], 5) == :declined(:too_few_finished)
  expect predict([3, 3, 3, 1], 0) == :declined(:nothing_left)
  expect days_for([3, 3, 3, 3], 1560) == [3640, 3640, 3640]
  expect predict([3, 3, 3, 3], 1561) == :declined(:too_far_off)
}

// Returns the exact chance that draws from `weekly` finish the tasks within `days`. The days after
// the last whole week each finish a seventh of one more draw.
fn exact_chance(weekly: [Size], remaining: Size, days: Int) -> F64 {
  var by_left = List.filled_by(remaining + 1, left => {
    F64(weekly.count(finished => finished * (days % 7) >= 7 * left)) / F64(weekly.size)
  })

  for _ in 0..days / 7 {
    by_left = List.filled_by(remaining + 1, left => {
      weekly.sum(finished => by_left[max(left - finished, 0)]) / F64(weekly.size)
    })
  }

  by_left[remaining]
}

type Pace = Size where it <= 9
type Remaining = Size where 1 <= it <= 20

// With 10,000 trials, a chance is measured to 0.005 or better, so this allows four times that.
test "each date has the chance that it's said to have" (paces: [Pace; 4], remaining: Remaining) {
  set_time_limit(120s)
  weekly: List<Size> = [paces[0], paces[1], paces[2], paces[3], 10]
  range = range_for(weekly, remaining)
  for (days, chance) in [(range.p50, 0.50), (range.p85, 0.85), (range.p95, 0.95)] {
    expect exact_chance(weekly, remaining, days) > chance - 0.02
    expect exact_chance(weekly, remaining, days - 1) < chance + 0.02
  }
}

type DaysAhead = Int where -1 <= it <= 60

// The percent is rounded down, which can take one more from it.
test "any day has the chance that it's said to have" (
  paces: [Pace; 4],
  remaining: Remaining,
  days: DaysAhead,
) {
  set_time_limit(120s)
  weekly: List<Size> = [paces[0], paces[1], paces[2], paces[3], 10]
  exact = if days < 0 { 0.0 } else { 100.0 * exact_chance(weekly, remaining, days) }
  expect exact - 3.0 < F64(range_for(weekly, remaining).chance_within(days)) < exact + 2.0
}

test "a trial that's given up doesn't finish by any day" {
  range = range_for([0, 0, 0, 0, 0, 0, 0, 0, 0, 0, 0, 10], 320)
  expect 95 <= range.chance_within(7 * 520) < 100
  expect range.chance_within(each(7 * 520 + 1, 1_000_000)) == range.chance_within(7 * 520)
}

test "more tasks never give an earlier date" {
  var last = [0, 0, 0]
  for remaining in 1..=30 {
    days = days_for([0, 7, 1, 3, 2], remaining)
    for i in 0..3 { expect days[i] >= last[i] }
    last = days
  }
}

// The exact figures are 236, 293 and 331 weeks. This pace is so uneven that another seed would give
// others.
test "the seed is fixed" {
  weekly: List<Size> = [0, 0, 0, 0, 0, 0, 0, 0, 0, 0, 0, 10]
  expect days_for(weekly, 200) == [7 * 234, 7 * 292, 7 * 329]
}
