// Works out how many days the remaining tasks will take, by resampling past weeks.
import json { Json }
import random
import ./percentile

pub const min_weeks = 4
pub const min_finished = 10
pub const max_weeks_ahead = 520
const max_days_ahead = 7 * max_weeks_ahead
pub const trials = 10_000

// Changing this changes every team's dates.
pub const seed = 1

// The days within which 50%, 85% and 95% of the trials finished, and the days that each one took.
pub type Range {
  pub readonly p50: Int,
  pub readonly p85: Int,
  pub readonly p95: Int,
  lengths: List<Int>,
}
  claim @lengths.size == trials and 1 <= @p50 <= @p85 <= @p95 <= 7 * 520
  claim is_percentile(@lengths, 50, @p50)
  claim is_percentile(@lengths, 85, @p85)
  claim is_percentile(@lengths, 95, @p95)

// Whether that percent of the trials finished within `days`, and within no fewer.
spec fn is_percentile(lengths: [Int], percent: Int, days: Int) -> Bool {
  100 * lengths.count(length => length <= days) >= percent * trials
    and 100 * lengths.count(length => length < days) < percent * trials
}

// Returns the percent of the trials that finished within `days`, rounded down. One that was given
// up never finished.
pub fn Range.chance_within(self, days: Int) -> Int {
  claim 0 <= result <= 100

  // It never contradicts the range.
  claim (result >= 50) == (@p50 <= days)
  claim (result >= 85) == (@p85 <= days)
  claim (result >= 95) == (@p95 <= days)

  100 * @lengths.count(length => length <= min(days, max_days_ahead)) / trials
}

pub type Obstacle =
  | unmapped_with_tasks
  | too_few_weeks
  | too_few_finished
  | nothing_left
  | too_far_off

// A reply calls it that, though an unmapped column that's empty is no obstacle.
pub Obstacle is Json { unmapped_with_tasks as "unmapped_columns" }

pub type Outcome = range(Range) | declined(Obstacle)

// `weekly` is how many tasks were finished in each past week.
pub fn predict(weekly: [Size], remaining: Size) -> Outcome uses nothing {
  // It declines for too little history exactly when there is too little.
  claim (result is :declined(:too_few_weeks)) == (weekly.size < 4)
  claim (result is :declined(:too_few_finished)) == (weekly.size >= 4 and weekly.sum() < 10)

  // It says that nothing is left only if that's so, and it knows nothing about columns.
  claim (result is :declined(:nothing_left))
    == (weekly.size >= 4 and weekly.sum() >= 10 and remaining == 0)
  claim result is not :declined(:unmapped_with_tasks)

  // It never promises a pace that's better than the team's best week, or worse than its worst.
  claim if result is :range(range) { range.p50 * best_week(weekly) >= 7 * remaining }
  claim if result is :range(range) { (range.p95 - 1) * worst_week(weekly) < 7 * remaining }

  // A team that would finish in time even at its worst pace gets a forecast.
  claim if weekly.size >= 4 and weekly.sum() >= 10 and 0 < remaining <= 520 * worst_week(weekly) {
    result is :range(_)
  }

  if weekly.size < min_weeks { return :declined(:too_few_weeks) }
  if weekly.sum() < min_finished { return :declined(:too_few_finished) }
  if remaining == 0 { return :declined(:nothing_left) }

  lengths = List.filled_by(trials, trial => days_in_trial(weekly, remaining, trial)).sorted()
  p95 = percentile.of_sorted(lengths, 95)
  if p95 > max_days_ahead { return :declined(:too_far_off) }

  (p50, p85) = (percentile.of_sorted(lengths, 50), percentile.of_sorted(lengths, 85))
  :range(Range { p50, p85, p95, lengths })
}

spec fn best_week(weekly: [Size]) -> Int { weekly.max() else 0 }
spec fn worst_week(weekly: [Size]) -> Int { weekly.min() else 0 }

// Draws past weeks until the tasks are finished, and takes the last of them at an even pace. If it
// gives up, it returns a day past the limit. Each trial has its own generator, so it draws the same
// weeks however many tasks remain, and more tasks never give an earlier date.
fn days_in_trial(weekly: [Size], remaining: Size, trial: Int) -> Int {
  require weekly.size > 0 and remaining > 0

  claim result >= 1 and (result - 1) * worst_week(weekly) < 7 * remaining
  claim result > max_days_ahead or result * best_week(weekly) >= 7 * remaining

  var rng = random.stream(seed, trial), left = remaining
  for weeks in 0..max_weeks_ahead {
    invariant weeks * worst_week(weekly) <= remaining - left <= weeks * best_week(weekly)

    drawn = weekly[rng.below(weekly.size)]
    if drawn >= left { return 7 * weeks + (7 * left).ceil_div(drawn) }
    left -= drawn
  }

  max_days_ahead + 1
}
