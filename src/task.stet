// One task: where it is, how old it is, and how it has spent its time.

// What a team lead maps each column to.
pub type Stage = waiting | active | done | canceled

// A task as it was at `as_of`. Only `advance` moves that on, and other changes happen at that time.
//
// It's open unless it's done or canceled. Its age runs from when it first enters an active column,
// for as long as it's open. An open task's time is working while it's in an active column and isn't
// blocked, and otherwise waiting. `blocked_time` is a part of `waiting_time`.
//
// Each of its two ages is zero until a flag starts it. `is_started` starts `age`, and a split can
// set the one and raise the other. `own_age` leaves splits out, so `has_been_active` starts it only
// once the task has entered an active column itself.
pub type Task {
  pub readonly column: Text,
  pub readonly stage: Stage,
  pub readonly appeared_at: Moment,
  pub readonly as_of: Moment,
  pub readonly finished_at: Moment? = none,
  pub readonly first_finished_at: Moment? = none,  // A reopening doesn't undo this one.
  pub readonly blocked_by: Text? = none,
  pub readonly release: Text? = none,
  pub readonly reopenings: Int = 0,
  pub readonly is_started: Bool = false,
  pub readonly age: Duration = 0s,
  pub readonly has_been_active: Bool = false,
  pub readonly own_age: Duration = 0s,
  pub readonly working_time: Duration = 0s,
  pub readonly waiting_time: Duration = 0s,
  pub readonly blocked_time: Duration = 0s,
  pub readonly done_time: Duration = 0s,
  pub readonly canceled_time: Duration = 0s,
}
  // None of its time is lost or counted twice.
  claim @working_time.micros()
      + @waiting_time.micros()
      + @done_time.micros()
      + @canceled_time.micros()
    == (@as_of - @appeared_at).micros()
  claim @working_time >= 0s and @done_time >= 0s and @canceled_time >= 0s
  claim 0s <= @blocked_time <= @waiting_time

  // It has a finish only while it's done.
  claim if @finished_at is not none { @stage is :done and @first_finished_at is not none }

  // It's blocked only while it's open.
  claim if @stage is :done | :canceled { @blocked_by is none }

  // Its own age starts in an active column, and is a part of its age.
  claim if @stage is :active { @has_been_active }
  claim if @has_been_active { @is_started and 0s <= @own_age <= @age } else { @own_age == 0s }

  // It's no older than the earliest Moment, so adding to its age can't overflow.
  claim @age.micros() <= @as_of.micros() + (1 << 59)

  // It never gets younger.
  claim @age >= @working_time
  claim every method { @age >= old @age and (@is_started or not old @is_started) }

// Appearing in a column is like moving there from a waiting one.
pub fn Task.new(column: Str, stage: Stage, at: Moment) -> Task {
  var task = Task { column: "", stage: :waiting, appeared_at: at, as_of: at }
  task.move_to(column, stage)
  task
}

// Whether it's work that's left to do.
pub fn Task.is_open(self) -> Bool { @stage is :waiting | :active }

// A task that has moved back to a waiting column is still work in progress.
pub fn Task.is_in_progress(self) -> Bool {
  claim result == (@is_started and @stage is not :done | :canceled)

  @is_started and @is_open()
}

// Whether it passes a filter by release. With no release, every task does.
pub fn Task.matches(self, release: Text?) -> Bool { release is none or @release == release }

// The age that a task has at `moment` if nothing happens to it first, in microseconds.
pub spec fn age_at(task: Task?, moment: Moment) -> Int {
  known = task else return 0
  is_aging = known.is_started and known.stage is not :done | :canceled
  known.age.micros() + if is_aging { (moment - known.as_of).micros() } else { 0 }
}

// The same for its own age.
pub spec fn own_age_at(task: Task?, moment: Moment) -> Int {
  known = task else return 0
  is_aging = known.has_been_active and known.stage is not :done | :canceled
  known.own_age.micros() + if is_aging { (moment - known.as_of).micros() } else { 0 }
}

// Lets the time up to `now` pass.
pub fn Task.advance(edit self, now: Moment) {
  require now >= @as_of

  spec passed = now - (old @as_of)
  claim @as_of == now
  claim @age
    == if @is_started and @stage is not :done | :canceled { old @age + passed } else { old @age }
  claim own_age_at(self, now) == own_age_at(old self, now)
    and @has_been_active == old @has_been_active
  claim @working_time
    == if @stage is :active and @blocked_by is none {
      old @working_time + passed
    } else {
      old @working_time
    }

  claim @done_time == if @stage is :done { old @done_time + passed } else { old @done_time }
  claim @canceled_time
    == if @stage is :canceled { old @canceled_time + passed } else { old @canceled_time }
  claim @blocked_time
    == if @blocked_by is not none { old @blocked_time + passed } else { old @blocked_time }

  elapsed = now - @as_of
  if @is_open() {
    if @is_started { @age += elapsed }
    if @has_been_active { @own_age += elapsed }
  }

  match (@stage, @blocked_by) {
    (:done, _) => @done_time += elapsed
    (:canceled, _) => @canceled_time += elapsed
    (:active, none) => @working_time += elapsed
    (:waiting, none) => @waiting_time += elapsed
    (_, some(_)) => {
      @waiting_time += elapsed
      @blocked_time += elapsed
    }
  }

  @as_of = now
}

// Any move out of done is a reopening, whatever the board calls it.
pub fn Task.move_to(edit self, column: Str, stage: Stage) {
  claim @column == column and @stage == stage and @age == old @age

  // Only open work is finished, so archiving a done or a canceled task leaves its finish as it was.
  claim if stage is :done {
    @finished_at == if (old @stage) is :done | :canceled { old @finished_at } else { some(@as_of) }
  }

  if stage is :done {
    if @is_open() {
      @finished_at = @as_of
      if @first_finished_at is none { @first_finished_at = @as_of }
    }
  } else if @stage is :done {
    @finished_at = none
    @reopenings += 1
  }

  if stage is :active {
    @is_started = true
    @has_been_active = true
  }

  if stage is :done | :canceled { @blocked_by = none }
  @column = column
  @stage = stage
}

// A block follows the task from column to column, and ends when it's unblocked, done or canceled.
pub fn Task.block(edit self, reason: Str) {
  if @is_open() { @blocked_by = some(copy reason) }
}

pub fn Task.unblock(edit self) { @blocked_by = none }

// Planning changes nothing else about a task.
pub fn Task.plan(edit self, release: Text?) {
  claim identical(self, Task { ..old self, release })

  @release = release
}

// Takes on the age of the task that this one was split from, so that a split can't hide old work.
// The time that was already spent stays with the parent.
pub fn Task.inherit_age(edit self, parent: Task) {
  proved require parent.as_of == @as_of

  claim @age == max(old @age, parent.age) and @is_started == (old @is_started or parent.is_started)
  claim @own_age == old @own_age and @has_been_active == old @has_been_active

  @age = max(@age, parent.age)
  if parent.is_started { @is_started = true }
}
