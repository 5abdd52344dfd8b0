# Notes

## Open questions
- The digest's `unmapped_columns` are "in order". For now that's the order of their names' bytes, as
  in `GET /columns` and `unlisted_releases`, and not the order in which the board first used them.

## Rules that must always hold
1. Every task is in exactly one column at any moment, so a day's counts add up to the tasks on the
   board. Canceled tasks have a count of their own.
2. A task never gets younger. Moving it backward, blocking, splitting, canceling or reopening it
   doesn't reset its age. Its age starts when it first enters an active column, and pauses while
   it's done or canceled.
   This is about one history under one mapping. A new mapping, a withdrawal, or an event that's
   dated no later than our last read, corrects the past, so the next read may show a lower age. So
   may a server whose clock is set back.
3. A reopened task counts as finished only once: at its latest finish, and not while it's open.
4. None of a task's time is lost or counted twice: it's working, waiting, done or canceled.
5. The same history gives the same forecast. With too little history we get a reason, and no dates.
6. What our board was told is saved stays saved, and counts until it's withdrawn. Sending it again
   doesn't count it twice.
7. Only our team sees our figures, and only a lead changes the columns, the list of releases or
   who's in the team.
8. The date of a card that has never been done doesn't change which weeks our forecast draws from.
9. No event or withdrawal that's accepted can break our figures: each remaining event is replayed at
   its own time, and one that isn't a move comes after a remaining one that put its task on the
   board.
10. After a withdrawal, our figures are those of a team that never posted the event, and no
    resending or restart brings it back.
11. While a join code is set, nobody gets an account without it.
12. A task is in at most one release at any moment, and work that's split off never slips out of it
    unless the board says so.
13. A release's `chance` never contradicts its dates. It's at least 50, 85 or 95 exactly when that
    date is on or before `due`.
14. Planning a task changes no column, age or time of any task, nor the team's own forecast.
15. A task counts as finished only while it's in a done column, and not if it went there straight
    from a canceled one. So dropping work never raises our count for any week, even if the drop
    arrives late or the card is then archived.
16. Having a `canceled` stage changes no figure of a team that maps no column to it.
17. The age that a split passes on never affects the age limit.
18. If an unmapped column could be changing our figures, the digest names it.

## Other rules
- Days and weeks are those of the team's time zone, which can't be changed. A week starts on Monday.
- A task that first appears in a done column, or goes there from a waiting one without being
  started, counts as finished, but isn't used for the age limit. It's used if it's then reopened,
  started and finished.
- Moving from one done column to another doesn't finish a task again.
- A canceled task isn't finished, work left, in progress or blocked, and its age and its working and
  waiting times stand still. A split into a canceled column still passes on its parent's age.
- A move from done to canceled is a reopening, and one out of canceled isn't. A `reopen` may name a
  canceled column. A task that comes back from one isn't blocked, and is in progress if it had been
  started.
- A split that takes a canceled `new_task` straight to a done column doesn't finish it, just as a
  move wouldn't. A new task that's split from a canceled one into a done column is finished.
- Canceling the team's first finished task doesn't change which weeks the team's forecast draws
  from. A late drop that's dated just before that finish does, since it then never was one.
- A release with no share starts its weeks at the earliest `finished_at` among its tasks, so
  canceling or reopening that task can take idle weeks away, and make its dates earlier.
- A canceled task keeps its release, and is in that release's list of tasks and history.
- The forecast covers every task that isn't done or canceled, including the backlog, and assumes
  that no more arrive. Its dates are counted in days from today, and the earliest is tomorrow.
- A trial that's given up at 520 weeks never counts toward `chance`, however late `due` is.
- The forecast is also declined when nothing is left, when the 95% date would be over 520 weeks
  away, and while any task is in an unmapped column, since that might be a done column. That
  refusal names only the columns that have tasks in them.
- An event may name an unmapped column, which counts as waiting until it's mapped. Columns' names
  and tasks' ids are compared exactly, including their case.
- Events at the same moment take effect in the order that they arrived.
- Any event but a move gets 409 `unknown_task` unless its task was already on the board at that
  time. The board can send it again after the task's first move.
- A different event under an id that's been used gets 409 `id_reused`.
- Another move at the same moment corrects a wrong move's column, but not its effects.
- A move that's posted in place of one that a block needs has to be dated before the block, since a
  tie goes by arrival. Otherwise withdrawing the old move still gets 409 `event_needed`.
- A withdrawal gets 400 for an id that no event could have, which is an empty one or one that's too
  long. It hides an event's texts, but doesn't erase them from the server's files.
- An event's time is from the year 2000 to five minutes from now. One that's in the future counts
  once its time comes, and so does its title. It takes `room` at once, and `GET /columns` lists
  its column at once.
- Blocking a task that's done or canceled has no effect.
- A split may name a task that's already on the board, which is then moved. A split's title is for
  the new task, and a task has the latest title that it was given.
- A split gives `new_task` its parent's release even if `new_task` was unplanned before. A plan of
  the parent at the split's own moment is passed on only if it arrived first.
- An `unplan` of a task that's in no release is saved, and has no effect.
- Events may name any number of releases, listed or not. An empty `?release=` filters nothing, and a
  name that no task has gives no tasks, and counts of 0.
- In a release's history, a task is `finished` on the day of its latest finish, if it was in the
  release at that day's end. So one that's planned on a later day adds to `done` from then on, and
  to no day's `finished`. The release's forecast does count that finish.
- Releases are in the order of their names' bytes, so "10.0" is before "2.0". A `due` may be in the
  past. The reply to `PUT /releases` leaves out a `due` or a `share` that's absent.
- A release keeps its `share` of the 100 while it's listed, even once it's done.
- `GET /tasks/:id` gets 400 for an id that has a control character, or `.` or `..` as a segment.
  `GET /tasks?limit=1&from=` finds such a task.
- A read of the figures names the first parameter that it doesn't take, before any bad value. Like a
  bad value, that gets 400 even from someone outside the team. Other routes ignore such parameters.
- The digest is fetched, not sent. It lists the 1,000 oldest tasks, and counts all that are old.
- A join code is compared exactly, including its case and spaces. While one is set, a body that
  can't be read, or whose `code` isn't text, gets 403 `bad_join_code` too. With none set, `code` is
  ignored.
- Setting or changing the join code doesn't end the accounts that were made before.
- A lead adds an account by its name without asking its owner. Another team's routes get 404.
- A board's key can only post and withdraw events. It ends when the lead who made it is demoted or
  leaves.
- Accounts and teams can't be deleted.
- One person creates at most 20 teams. A team has at most 500 members, 100 keys and 250,000 events.
  Its events name at most 200 columns, and so does its mapping. A batch that would go past a quota
  gets 409, and nothing frees room for it.
- An id or the name of a column or a release has up to 100 bytes, a title or a reason 1,024, and a
  batch 4 MiB.
