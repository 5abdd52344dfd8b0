// A team's board, rebuilt by replaying its events in time order. No figure is stored, so a late
// event or a new mapping of the columns corrects all of them, including the past.
part replay_proofs

import ./counts { Counts }
import ./event { Event }
import ./lifeline { after_event, after_waiting, Life, life_at, up_to }
import ./task { age_at, own_age_at, Stage, Task }

// The lead's mapping of columns to stages.
pub type Stages = Map<Text, Stage>

// A column that the lead hasn't mapped counts as waiting.
pub fn stage_of(stages: Stages, column: Str) -> Stage { stages.get(column) else :waiting }

// The counts are kept as events are applied, so that a day's figures don't take a pass over every
// task. Each task is only brought up to date by its own events, and by `advance`.
pub type Board {
  stages: Stages,
  pub readonly tasks: Map<Text, Task> = Map(),
  pub readonly counts: Counts = Counts {},
}
  // Every task is counted in exactly one column and one stage, which are those that it's in.
  claim every column: Text {
    (@counts.columns.get(column) else 0) == @tasks.values().count(task => task.column == column)
  }
  claim every _, task in @tasks { @counts.columns.has(task.column) }
  claim @counts.columns.values().sum() == @tasks.size
  claim @counts.waiting == @tasks.values().count(task => task.stage is :waiting)
  claim @counts.active == @tasks.values().count(task => task.stage is :active)
  claim @counts.done == @tasks.values().count(task => task.stage is :done)
  claim @counts.canceled == @tasks.values().count(task => task.stage is :canceled)
  claim @counts.waiting + @counts.active + @counts.done + @counts.canceled == @tasks.size
  claim @counts.in_progress == @tasks.values().count(task => task.is_in_progress())
  claim @counts.blocked == @tasks.values().count(task => task.blocked_by is not none)
  claim every _, task in @tasks { task.stage == stage_of(@stages, task.column) }

  // No event removes a task or makes it younger.
  claim every method {
    every id: Text {
      if (old @tasks).get(id) is some(was) { @tasks.get(id) is some(task) and task.age >= was.age }
    }
  }

pub fn Board.new(stages: Stages) -> Board { Board { stages } }

// Whether the events are in time order, and each is a move or follows one that placed its task.
pub spec fn can_replay(events: [Event]) -> Bool {
  (every i in 1..events.size { events[i - 1].at <= events[i].at }) and every i, event in events {
    event.change is :move(_)
      or any earlier in events[..i] { earlier.placement()?.task == event.task }
  }
}

spec fn names_column(events: [Event], column: Text) -> Bool {
  any event in events { event.placement()?.column == column }
}

// Returns the board at `now`. The events have to be in time order, and later ones are left out.
pub fn rebuild(stages: Stages, events: [Event], now: Moment) -> Board {
  claim every _, task in result.tasks { task.as_of == now }

  // It has just the tasks that the history gives it, each with the right column, ages, finishes and
  // release.
  claim every id: Text {
    life_of(result.tasks.get(id), now) == life_at(stages, up_to(events, now), id, now)
  }

  // It keeps the mapping, and its counts have just the columns that those events name.
  claim identical(result.stages, stages)
  claim every column: Text {
    result.counts.columns.has(column) == names_column(up_to(events, now), column)
  }

  // The replay of a history that can be saved never meets a missing task, or goes back in time.
  claim before Board.task_at(board, id, at) {
    if can_replay(events) { board.tasks.get(id) is some(task) and task.as_of <= at }
  }

  claim before Board.advance(board, _) {
    every _, task in board.tasks { task.as_of <= now }
  }

  var board = Board(stages)
  for i, event in events {
    invariant every earlier in events[..i] {
      if earlier.placement() is some(placed) { board.tasks.has(placed.task) }
    }

    invariant every _, task in board.tasks { i > 0 and task.as_of <= now }
    invariant if can_replay(events) {
      every _, task in board.tasks { i > 0 and task.as_of <= events[i - 1].at }
    }

    invariant every id: Text {
      every moment: Moment {
        life_of(board.tasks.get(id), moment) == life_at(stages, events[..i], id, moment)
      }
    }

    invariant every column: Text {
      board.counts.columns.has(column) == names_column(events[..i], column)
    }

    if event.at > now { break }
    board.apply(event)

    // It agrees at the event's time, and so at any other, since only waiting separates them.
    prove every id: Text {
      life_of(board.tasks.get(id), event.at) == life_at(stages, events[..i + 1], id, event.at)
    }
  }

  board.advance(now)
  board
}

spec fn life_of(task: Task?, moment: Moment) -> Life? {
  known = task else return none
  Life {
    column: known.column,
    stage: known.stage,
    is_started: known.is_started,
    age: age_at(task, moment),
    own_age: if known.has_been_active { some(own_age_at(task, moment)) } else { none },
    finished_at: known.finished_at,
    first_finished_at: known.first_finished_at,
    release: known.release,
  }
}

pub fn Board.apply(edit self, event: Event) {
  // It changes one task, which for a split is the new one, and brings it up to the event's time.
  spec changed = if event.change is :split(split) { split.new_task } else { event.task }
  spec was = (old @tasks).get(changed)
  claim @tasks.has(changed) and @tasks[changed].as_of == event.at
  claim every id: Text {
    id == changed or identical(@tasks.get(id), (old @tasks).get(id))
  }

  // Each task's column, ages, finishes and release take one step along its lifeline.
  claim every id: Text {
    (before, source) =
      (life_of((old @tasks).get(id), event.at), life_of((old @tasks).get(event.task), event.at))
    life_of(@tasks.get(id), event.at) == after_event(@stages, event, id, before, source)
  }

  // A block takes effect, with its reason, and lasts until the task is unblocked, done or canceled.
  claim @tasks[changed].blocked_by
    == if @tasks[changed].stage is :done | :canceled or event.change is :unblock {
      none
    } else if event.change is :block(block) {
      some(block.reason)
    } else {
      was?.blocked_by
    }

  // Each time that a task leaves done is one reopening.
  claim @tasks[changed].reopenings
    == (was?.reopenings else 0)
      + Int(was?.stage is some(:done) and @tasks[changed].stage is not :done)

  // No working or waiting time has passed since it was canceled.
  claim if was is some(task) and task.stage is :canceled {
    @tasks[changed].working_time == task.working_time
      and @tasks[changed].waiting_time == task.waiting_time
  }

  // The counts gain the column that the event names, and lose none.
  claim every column: Text {
    @counts.columns.has(column)
      == ((old @counts).columns.has(column) or event.placement()?.column == column)
  }

  match event.change {
    :move(to) | :reopen(to) => @store(event.task, @moved(event.task, to.column, event.at))
    :block(block) => @edit_task(event, task => task.block(block.reason))
    :unblock => @edit_task(event, task => task.unblock())
    :plan(plan) => @edit_task(event, task => task.plan(plan.release))
    :unplan => @edit_task(event, task => task.plan(none))
    :split(split) => {
      var child = @moved(split.new_task, split.column, event.at)
      source = @task_at(event.task, event.at)
      child.inherit_age(source)
      child.plan(child.release else source.release)

      // Without this step, the claim on the lifeline needs the prover's longest search.
      prove life_of(child, event.at) == after_event(
        @stages,
        event,
        changed,
        life_of(was, event.at),
        life_of(@tasks.get(event.task), event.at),
      )
      @store(split.new_task, child)
    }
  }
}

// Edits the event's task where it is. This is inline so that `store` can see what each edit does.
inline fn Board.edit_task(edit self, event: Event, change: fn(edit Task)) {
  var task = @task_at(event.task, event.at)
  change(edit task)
  @store(event.task, task)
}

// Returns a copy of a task, brought up to `at`.
fn Board.task_at(self, id: Str, at: Moment) -> Task {
  claim life_of(result, at) == life_of(@tasks.get(id), at)

  var task = @tasks.get(id) else panic("an event is only saved once its task is on the board")
  task.advance(at)
  task
}

// Returns a task as it is after a move to `column`, which may be its first.
fn Board.moved(self, id: Str, column: Str, at: Moment) -> Task {
  stage = stage_of(@stages, column)
  if not @tasks.has(id) { return Task(column, stage, at) }
  var task = @task_at(id, at)
  task.move_to(column, stage)
  task
}

fn Board.store(edit self, id: Str, take task: Task) {
  proved require task.stage == stage_of(@stages, task.column)
  proved require if @tasks.get(id) is some(was) { task.age >= was.age }

  claim identical(@tasks.get(id), some(old task))
  claim every other: Text {
    other == id or identical(@tasks.get(other), (old @tasks).get(other))
  }

  claim every column: Text {
    @counts.columns.has(column)
      == ((old @counts).columns.has(column) or column == (old task).column)
  }

  if @tasks.get(id) is some(was) { @counts.add(was, -1) }
  @counts.add(task, 1)
  @tasks[id] = task
}

fn Board.advance(edit self, now: Moment) {
  claim every _, task in @tasks { task.as_of == now }
  claim every id: Text {
    life_of(@tasks.get(id), now) == life_of((old @tasks).get(id), now)
  }

  for _, edit task in @tasks { task.advance(now) }
}

// Returns the finishes of a release's tasks, or with no release, of every task. A done task that
// had been canceled may have none.
pub fn Board.finishes(self, release: Text?) -> List<Moment> {
  claim result == @tasks.values().filter_map(task => finish_in(task, release))

  // No task has two, and none has one unless it's done.
  claim result.size <= @counts.done

  proof finishes_are_of_done_tasks(@tasks.values(), release)
  @tasks.filter_map((_, task) => if task.matches(release) { task.finished_at } else { none })
}

pub spec fn finish_in(task: Task, release: Text?) -> Moment? {
  if release is none or task.release == release { task.finished_at } else { none }
}

proof fn finishes_are_of_done_tasks(tasks: [Task], release: Text?) {
  decreases tasks.size

  claim tasks.filter_map(task => finish_in(task, release)).size
    <= tasks.count(task => task.stage is :done)

  if tasks.size > 0 { finishes_are_of_done_tasks(tasks[..tasks.size - 1], release) }
}

// Returns the unmapped columns that any task has entered, in order of name. Even one that's empty
// now may have changed an age or a finish.
pub fn Board.unmapped_columns(self) -> List<Text> {
  claim every column: Text {
    result.has(column) == (not @stages.has(column) and @counts.columns.has(column))
  }

  claim every i in 1..result.size { result[i - 1] < result[i] }

  @counts.columns.keys().filter(column => not @stages.has(column)).sorted()
}

// Returns those that have tasks in them now.
pub fn Board.unmapped_with_tasks(self) -> List<Text> {
  claim every column: Text {
    result.has(column)
      == (not @stages.has(column) and @tasks.values().any(task => task.column == column))
  }

  prove every column: Text {
    ((@counts.columns.get(column) else 0) > 0) == @tasks.values().any(task => task.column == column)
  }

  @counts.columns.filter_map((column, count) => {
    if count > 0 and not @stages.has(column) { some(copy column) } else { none }
  })
}
