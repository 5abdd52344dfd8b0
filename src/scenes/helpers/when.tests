// Times and dates for the scenes, counted from the day that the scene is on.
import time { Date }

// Returns 09:00 UTC today. Each scene begins just after that, on Monday 2027-03-01.
pub fn this_morning() -> Moment { time.date(Clock.now()).start_of_day() + 9h }

pub fn today() -> Date { time.date(this_morning()) }

// A negative span gives a time in the future.
pub fn ago(span: Duration) -> Text { "{this_morning() - span}" }

pub fn days_ago(count: Int) -> Text { ago(count * 24h) }

pub fn in_days(count: Int) -> Text { "{time.date(this_morning() + count * 24h)}" }
