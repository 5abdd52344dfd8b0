// Compares the figures with a slow model, which ticks through a history an hour at a time. It's
// written from the rules in NOTES.md and README.md, and calls none of the code that it checks.
import time
import zone { Zone }
import ./aging
import ./board
import ./daily
import ./event { Event, Split }
import ./outlook
import ./pace
import ./progress
import ./release { Release, Releases, Share }
import ./sample { blocked, day, moved, planned, reopened, split, stages, unblocked, unplanned }

const hours_in_week = 7 * 24

// There are few of each, so that random steps often meet. "QA" isn't mapped.
pub type Name = a | b | c

pub table Place | column: Str | is_active: Bool | is_done: Bool | is_canceled: Bool {
  backlog       | "Backlog"   | false           | false         | false
  doing         | "Doing"     | true            | false         | false
  qa            | "QA"        | false           | false         | false
  done          | "Done"      | false           | true          | false
  archive       | "Archive"   | false           | true          | false
  dropped       | "Dropped"   | false           | false         | true
}

pub type Version = v1 | v2

pub type Action =
  | move(Place)
  | reopen(Place)
  | block
  | unblock
  | split(Name, Place)
  | plan(Version)
  | unplan

pub type Gap = Int where 0 <= it <= 30
pub data Step { hours_later: Gap, task: Name, action: Action }

pub data Card {
  place: Place,
  first_hour: Int,
  release: Version? = none,
  is_started: Bool = false,
  is_blocked: Bool = false,
  is_finished: Bool = false,      // It's done, and didn't get there from a canceled column.
  has_been_active: Bool = false,  // It has been in an active column itself.
  own_age: Int = 0,               // the hours that it has been open since
  hours_in_done: Int = 0,         // since it last came from a column that isn't done
  age: Int = 0,
  working: Int = 0,
  waiting: Int = 0,
  blocked: Int = 0,
  reopenings: Int = 0,
}

pub fn Card.is_work_left(self) -> Bool { not @place.is_done and not @place.is_canceled }

pub data Model {
  hour: Int = 0,
  history: List<Event> = [],  // the events of its steps so far
  cards: Map<Text, Card> = Map(),
  nights: List<Map<Text, Card>> = [],
  has_had_a_finish: Bool = false,
  whole_weeks: List<Int> = [],  // by number, including this one if it will be whole when it ends
}

pub fn Model.now(self) -> Moment { day(0) + @hour * 1h }

pub fn Model.tick(edit self) {
  if @hour % hours_in_week == 0 and @has_had_a_finish { @whole_weeks.push(@hour / hours_in_week) }
  for _, edit card in @cards {
    if card.place.is_done {
      card.hours_in_done += 1
      continue
    }

    if card.place.is_canceled { continue }
    if card.is_started { card.age += 1 }
    if card.has_been_active { card.own_age += 1 }
    if card.is_blocked { card.blocked += 1 }
    if card.place.is_active and not card.is_blocked { card.working += 1 } else { card.waiting += 1 }
  }

  @hour += 1
  if @hour % 24 == 0 { @nights.push(@cards) }
}

fn Model.put(edit self, id: Str, place: Place) {
  edit card =
    @cards.get_or_insert(id, Card { place, first_hour: @hour, is_finished: place.is_done })
  card.is_finished = place.is_done and (card.is_finished or card.is_work_left())
  if card.place.is_done and not place.is_done { card.reopenings += 1 }
  card.place = place
  if place.is_active { card.is_started = true }
  if place.is_active { card.has_been_active = true }
  if place.is_done { card.is_blocked = false } else { card.hours_in_done = 0 }
  if place.is_canceled { card.is_blocked = false }
  if card.is_finished { @has_had_a_finish = true }
}

type IdleDays = Int where 0 <= it <= 21

fn Model.take_step(edit self, step: Step, idle_days: IdleDays = 0) {
  for _ in 0..step.hours_later { @tick() }
  if @act(step) is some(event) { @history.push(event) }
  for _ in 0..24 * idle_days { @tick() }
}

pub fn after_steps(steps: [Step]) -> Model { after_spaced_steps(steps.map(step => (step, 0))) }

// Idle days after each step make a history that's long enough to forecast from.
fn after_spaced_steps(steps: [(Step, IdleDays)]) -> Model {
  var model = Model {}
  for (step, idle_days) in steps { model.take_step(step, idle_days) }
  model
}

// Returns the step's event, or none if the server would refuse it.
fn Model.act(edit self, step: Step) -> Event? {
  (at, id) = (@now(), step.task.name)
  if step.action is not :move(_) and not @cards.has(id) { return none }
  match step.action {
    :move(place) | :reopen(place) => {
      @put(id, place)
      if step.action is :move(_) {
        moved(at, id, place.column)
      } else {
        reopened(at, id, place.column)
      }
    }
    :block => {
      @cards[id].is_blocked = @cards[id].is_work_left()
      blocked(at, id)
    }
    :unblock => {
      @cards[id].is_blocked = false
      unblocked(at, id)
    }
    :split(child, place) => {
      if child == step.task { return none }
      parent = @cards[id]
      @put(child.name, place)
      edit card = @cards[child.name]
      card.age = max(card.age, parent.age)
      card.is_started = card.is_started or parent.is_started
      card.release = card.release else parent.release
      split(at, id, child.name, place.column)
    }
    :plan(version) => {
      @cards[id].release = version
      planned(at, id, version.name)
    }
    :unplan => {
      @cards[id].release = none
      unplanned(at, id)
    }
  }
}

// Returns those of the `kept` positions in a history whose events would have no task on the board,
// if the others had never been posted.
pub fn stranded(history: [Event], kept: [Int]) -> List<Int> {
  var on_board = Set<Text>(), found = List<Int>()
  for i in kept {
    Event { task, change, .. } = history[i]
    if change is not :move(_) and not on_board.has(task) { found.push(i) }
    match change {
      :move(_) | :reopen(_) => on_board.add(task)
      :split(part) => on_board.add(part.new_task)
      :block(_) | :unblock | :plan(_) | :unplan => {}
    }
  }

  found
}

fn Model.expect_same_tasks(self) {
  tasks = board.rebuild(stages, @history, @now()).tasks
  expect tasks.size == @cards.size
  for id, card in @cards {
    task = tasks[id]
    expect task.column == card.place.column and task.age == card.age * 1h
    expect task.working_time == card.working * 1h and task.waiting_time == card.waiting * 1h
    expect task.blocked_time == card.blocked * 1h and task.reopenings == card.reopenings
    expect (task.blocked_by is not none) == card.is_blocked
    expect task.release == card.release?.name
    expect task.appeared_at == day(0) + card.first_hour * 1h
    expect task.finished_at
      == if card.is_finished { some(@now() - card.hours_in_done * 1h) } else { none }
  }
}

test "tasks and daily counts agree with an hour-by-hour model" (steps: List<Step>) {
  var model = Model {}
  for step in steps {
    model.take_step(step)
    model.expect_same_tasks()
  }

  model.expect_same_days(none)
  for version in Version.all { model.expect_same_days(version) }
}

// With no `release`, this is for the whole board.
fn Model.expect_same_days(self, release: Version?) {
  (now, name) = (@now(), release.map(version => copy version.name))
  days = daily.days(stages, @history, Zone.new_utc(), time.date(day(0)), time.date(now), now, name)
  nights = @nights + [@cards]
  expect days.size == nights.size
  for i, night in nights {
    ids = night.keys().filter(id => release is none or night[id].release == release)
    cards = ids.map(id => night[id])
    counts = days[i].counts
    for place in Place.all {
      expect (counts.columns.get(place.column) else 0) == cards.count(card => card.place == place)
    }

    expect counts.active == cards.count(card => card.place.is_active)
    expect counts.done == cards.count(card => card.place.is_done)
    expect counts.canceled == cards.count(card => card.place.is_canceled)
    expect counts.waiting == cards.size - counts.active - counts.done - counts.canceled
    expect counts.in_progress == cards.count(card => card.is_started and card.is_work_left())
    expect counts.blocked == cards.count(card => card.is_blocked)
    expect days[i].finished
      == ids.count(id => @cards[id].is_finished and (@hour - @cards[id].hours_in_done) / 24 == i)
  }
}

test "the forecast's weeks agree with the model after each step" (steps: List<(Step, IdleDays)>) {
  var model = Model {}
  for (step, idle_days) in steps {
    model.take_step(step, idle_days)
    ended = model.whole_weeks.filter(week => week < model.hour / hours_in_week)
    expected = ended.last_items(12).map(week => pace.Week {
      monday: time.date(day(7 * week)),
      finished: model.cards.count((_, card) => {
        card.is_finished and (model.hour - card.hours_in_done) / hours_in_week == week
      }),
    })

    now = model.now()
    rebuilt = board.rebuild(stages, model.history, now)
    expect pace.past_weeks(rebuilt, Zone.new_utc(), time.date(now)) == expected
  }
}

test "dropping a task raises no week's pace, and takes no week away" (
  steps: List<(Step, IdleDays)>,
  dropped: Name,
  days_later: IdleDays,
) {
  model = after_spaced_steps(steps)
  events = model.history
  now = model.now() + days_later * 24h
  (utc, today) = (Zone.new_utc(), time.date(now))
  before = pace.past_weeks(board.rebuild(stages, events, now), utc, today)
  with_drop = events + [moved(model.now(), dropped.name, "Dropped")]
  after = pace.past_weeks(board.rebuild(stages, with_drop, now), utc, today)
  expect after.map(week => week.monday) == before.map(week => week.monday)
  for i, week in after { expect week.finished <= before[i].finished }
}

test "a drop that arrives late raises no week's pace, whatever the task did next" (
  steps: List<(Step, IdleDays)>,
  dropped: Name,
) {
  model = after_spaced_steps(steps)
  events = model.history
  now = model.now() + 7 * 24h
  (utc, today) = (Zone.new_utc(), time.date(now))
  before = pace.past_weeks(board.rebuild(stages, events, now), utc, today)
  for i, next in events {
    with_drop = events[..i] + [moved(next.at, dropped.name, "Dropped")] + events[i..]
    for week in pace.past_weeks(board.rebuild(stages, with_drop, now), utc, today) {
      expect before.any(was => was.monday == week.monday and week.finished <= was.finished)
    }
  }
}

// The model has too few tasks to set a limit, so this makes ten copies of each.
fn ten_copies(event: Event) -> List<Event> {
  List.filled_by(10, i => Event {
    at: event.at,
    task: "{event.task}{i}",
    change: match event.change {
      :split(part) => :split(Split { ..part, new_task: "{part.new_task}{i}" })
      else => event.change
    },
  })
}

test "the age limit goes by the own ages at which the model's tasks were finished" (
  steps: List<Step>,
) {
  var model = Model {}
  for step in steps {
    model.take_step(step)
    events = model.history.flat_map(ten_copies)
    ages = model.cards.values()
      .filter(card => card.is_finished and card.has_been_active)
      .filter(card => card.hours_in_done <= 84 * 24)
      .map(card => card.own_age * 1h)

    // Each is at least a third of the samples, so only the highest has 85% at or below it.
    limit = aging.limit(board.rebuild(stages, events, model.now()), model.now())
    expect limit.samples == 10 * ages.size and limit.age == (ages.max() else (14 * 24h))
  }
}

// Few drawn histories would finish a part of an old task, so this one begins with such a part.
const old_task_is_split: List<Step> = [
  Step { hours_later: 0, task: :a, action: :move(:doing) },
  Step { hours_later: 30, task: :a, action: :split(:b, :doing) },
]

test "the age limit is what it would be if every split had been a plain move" (steps: List<Step>) {
  var events = List<Event>(), moves = List<Event>()
  for event in after_steps(old_task_is_split + steps).history {
    events.extend(ten_copies(event))
    plain = match event.change {
      :split(part) => moved(event.at, part.new_task, part.column)
      else => event
    }

    moves.extend(ten_copies(plain))
    now = event.at
    expect aging.limit(board.rebuild(stages, events, now), now)
      == aging.limit(board.rebuild(stages, moves, now), now)
  }
}

test "planning changes nothing else about any task, nor the team's forecast" (
  steps: List<(Step, IdleDays)>,
) {
  model = after_spaced_steps(steps)
  var events = model.history.flat_map(ten_copies)
  now = model.now()
  with_plans = board.rebuild(stages, events, now)
  events.retain(event => event.change is not :plan(_) | :unplan)
  without = board.rebuild(stages, events, now)
  expect with_plans.counts == without.counts
  for id, task in with_plans.tasks {
    var in_no_release = copy task
    in_no_release.plan(none)
    expect in_no_release == without.tasks[id]
  }

  (utc, today) = (Zone.new_utc(), time.date(now))
  expect outlook.of_board(with_plans, utc, today) == outlook.of_board(without, utc, today)
}

// Returns the weeks of a release that has no share, with ten copies of each task.
fn Model.own_weeks(self, version: Version) -> List<pace.Week> {
  finish_hours = @cards.values()
    .filter(card => card.release == version and card.is_finished)
    .map(card => @hour - card.hours_in_done)
  ended = @whole_weeks.filter(week => week < @hour / hours_in_week)
  ended.last_items(12)
    .filter(week => finish_hours.any(hour => hour <= week * hours_in_week))
    .map(week => pace.Week {
      monday: time.date(day(7 * week)),
      finished: 10 * finish_hours.count(hour => hour / hours_in_week == week),
    })
}

type DaysToDue = Int where -1 <= it <= 300

// Few drawn histories would give a release dates, so this one begins with work that's under way.
const release_under_way: List<(Step, IdleDays)> = [
  (Step { hours_later: 0, task: :a, action: :move(:done) }, 0),
  (Step { hours_later: 0, task: :a, action: :plan(:v1) }, 14),
  (Step { hours_later: 0, task: :a, action: :split(:b, :doing) }, 14),
]

test "a release's progress agrees with the model" (
  steps: List<(Step, IdleDays)>,
  share: Share?,
  days_to_due: DaysToDue,
) {
  set_time_limit(120s)
  model = after_spaced_steps(release_under_way + steps.first_items(8))
  events = model.history.flat_map(ten_copies)
  (utc, today) = (Zone.new_utc(), time.date(model.now()))
  due = time.date(model.now() + days_to_due * 24h)
  rebuilt = board.rebuild(stages, events, model.now())
  listed: Releases = Map.of_pairs([("v1", Release { due, share })])
  overview = progress.overview(rebuilt, pace.past_weeks(rebuilt, utc, today), utc, today, listed)
  found = overview.releases[0]

  cards = model.cards.values().filter(card => card.release is some(:v1))
  remaining = 10 * cards.count(card => card.is_work_left())
  expect found.forecast.remaining == remaining
  expect found.done == 10 * cards.count(card => card.place.is_done)
  expect (found.forecast.declined?.reason is some(:nothing_left)) == (remaining == 0)

  if share is none { expect found.forecast.past_weeks == model.own_weeks(:v1) }
  if share is some(percent) and remaining > 0 {
    var tasks = remaining
    while tasks * percent < remaining * 100 { tasks += 1 }
    for_team = outlook.of_board(rebuilt, utc, today, tasks)
    expect found.forecast == outlook.Outlook { ..for_team, remaining }
  }

  expect (found.chance is none) == (found.forecast.finish_by is none)
  if found.forecast.finish_by is some(dates) and found.chance is some(chance) {
    expect [chance >= 50, chance >= 85, chance >= 95]
      == [dates.p50 <= due, dates.p85 <= due, dates.p95 <= due]
  }

  has_other_work = model.cards.any((_, card) => card.release is some(:v2) and card.is_work_left())
  expect overview.unlisted_releases.join(",") == if has_other_work { "v2" } else { "" }
}
