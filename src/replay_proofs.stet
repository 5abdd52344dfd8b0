// What `rebuild` guarantees about whole histories. Each proof compares two replays, by way of the
// lifeline that both are proved to follow.
part of board

// A task is still there at a later read, and no younger, unless the mapping has changed, or an
// event has arrived late or been withdrawn. `events` is the history at the first read, and
// `later_events` at the second.
pub proof fn no_task_gets_younger(
  stages: Stages,
  events: [Event],
  now: Moment,
  later_events: [Event],
  later: Moment,
  id: Str,
) {
  require now <= later and identical(up_to(later_events, now), up_to(events, now))
  require every i in 1..later_events.size { later_events[i - 1].at <= later_events[i].at }

  claim if rebuild(stages, events, now) returns first {
    if rebuild(stages, later_events, later) returns second {
      if first.tasks.get(id) is some(was) {
        second.tasks.get(id) is some(task) and task.age >= was.age
      }
    }
  }

  lifeline.age_only_grows(
    stages,
    up_to(later_events, later),
    up_to(events, now).size,
    id,
    now,
    later,
  )
}

// Dropping work never raises the team's count for any period, however late the drop arrives, and
// whatever the task did next. `dropped` is the history with the drop, and `events` without it.
pub proof fn dropping_raises_no_count(
  stages: Stages,
  events: [Event],
  dropped: [Event],
  position: Int,
  now: Moment,
  start: Moment,
  end: Moment,
) {
  require lifeline.adds_a_drop(stages, up_to(events, now), up_to(dropped, now), position)

  claim if rebuild(stages, events, now) returns without {
    if rebuild(stages, dropped, now) returns with_drop {
      finishes_between(with_drop.tasks, start, end) <= finishes_between(without.tasks, start, end)
    }
  }

  prove every id: Text {
    if life_at(stages, up_to(dropped, now), id, now)?.finished_at is some(at) {
      life_at(stages, up_to(events, now), id, now)?.finished_at == at
    }
  } by {
    lifeline.drop_adds_no_finish(stages, up_to(events, now), up_to(dropped, now), position, id, now)
  }
}

spec fn finishes_between(tasks: Map<Text, Task>, start: Moment, end: Moment) -> Int {
  tasks.values().count(task => task.finished_at is some(at) and start <= at < end)
}

// This takes `dropping_raises_no_count` from each task's finish to a count of them. Nothing calls
// it, because its `about` line has the prover apply it wherever two such counts are compared.
proof fn fewer_finishes(
  some_tasks: Map<Text, Task>,
  tasks: Map<Text, Task>,
  start: Moment,
  end: Moment,
) {
  require every id, task in some_tasks {
    if task.finished_at is some(at) { tasks.get(id)?.finished_at == at }
  }

  about finishes_between(some_tasks, start, end), finishes_between(tasks, start, end)

  claim finishes_between(some_tasks, start, end) <= finishes_between(tasks, start, end)

  pigeonhole(
    some_tasks.entry_list()
      .filter(entry => entry.value.finished_at is some(at) and start <= at < end),
    entry => entry.key,
    tasks.entry_list()
      .filter(entry => entry.value.finished_at is some(at) and start <= at < end)
      .map(entry => entry.key),
  )
}
