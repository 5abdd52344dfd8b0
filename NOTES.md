# Notes

## Rules that must always hold
1. Every task is in exactly one column at any moment, so a day's counts add up to the tasks on the
   board. Canceled tasks have a count of their own.
2. A task never gets younger. Moving it backward, blocking, splitting, canceling or reopening it
   doesn't reset its age. This is about one history under one mapping. A new mapping, a withdrawal,
   or an event that's dated no later than our last read, corrects the past, so the next read may
   show a lower age. So may a server whose clock is set back.
3. A task counts as finished at most once: at its latest finish, only while it's in a done column,
   and not if it went there straight from a canceled one. So dropping work never raises our count
   for any week, even if the drop arrives late or the card is then archived.
4. None of a task's time is lost or counted twice: it's working, waiting, done or canceled.
5. The same history gives the same forecast. With too little history we get a reason, and no dates.
   The date of a card that has never been done doesn't change which weeks it draws from.
6. What our board was told is saved stays saved, and counts once, however often it's sent, until
   it's withdrawn. Our figures are then those of a team that never posted it, and no resending or
   restart brings it back.
7. No event or withdrawal that's accepted can break our figures: each remaining event is replayed at
   its own time, and one that isn't a move comes after a remaining one that put its task on the
   board.
8. Only our team sees our figures, and only a lead changes the columns, the list of releases or
   who's in the team.
9. While a join code is set, nobody gets an account without it.
10. A task is in at most one release at any moment, and work that's split off never slips out of it
    unless the board says so. Planning a task changes no column, age or time of any task, nor the
    team's own forecast.
11. A release's `chance` never contradicts its dates. It's at least 50, 85 or 95 exactly when that
    date is on or before `due`.
12. The age that a split passes on never affects the age limit.
13. If an unmapped column could be changing our figures, the digest names it.

## Other rules
### Events
- An event's time is from the year 2000 to five minutes from now. One that's in the future counts
  once its time comes, and so does its title. It takes `room` at once, and `GET /columns` lists
  its column at once.
- Another move at the same moment corrects a wrong move's column, but not its effects.
- Any event but a move gets 409 `unknown_task` unless its task was already on the board at that
  time. The board can send it again after the task's first move.
- A different event under an id that's been used gets 409 `id_reused`.
- An event may name an unmapped column, which counts as waiting until it's mapped. Columns' names
  and tasks' ids are compared exactly, including their case.
- Blocking a task that's done or canceled has no effect, and nor does an `unplan` of a task that's
  in no release. Both are saved.
- A split may name a task that's already on the board, which is then moved. A split's title is for
  the new task, and a task has the latest title that it was given.
- A move that's posted in place of one that a block needs has to be dated before the block, since a
  tie goes by arrival. Otherwise withdrawing the old move still gets 409 `event_needed`.
- A withdrawal gets 400 for an id that no event could have, which is an empty one or one that's too
  long. It hides an event's texts, but doesn't erase them from the server's files.

### Figures
- Days and weeks are those of the team's time zone, which can't be changed. A week starts on Monday.
- A task that first appears in a done column, or goes there from a waiting one without being
  started, counts as finished. Moving from one done column to another doesn't finish a task again.
- A split that takes a canceled `new_task` straight to a done column doesn't finish it, just as a
  move wouldn't. A new task that's split from a canceled one into a done column is finished.
- A move out of a canceled column isn't a reopening.
- The forecast assumes that no more tasks arrive. Its dates are counted in days from today, and the
  earliest is tomorrow.
- The forecast is also declined when nothing is left, and when the 95% date would be over 520 weeks
  away. A refusal for unmapped columns names only those that have tasks in them.
- The digest is fetched, not sent. It lists the 1,000 oldest tasks, and counts all that are old.
- `GET /tasks/:id` gets 400 for an id that has a control character, or `.` or `..` as a segment.
  `GET /tasks?limit=1&from=` finds such a task.
- A read of the figures names the first parameter that it doesn't take, before any bad value. Like a
  bad value, that gets 400 even from someone outside the team. Other routes ignore such parameters.

### Releases
- Events may name any number of releases, listed or not. An empty `?release=` filters nothing, and a
  name that no task has gives no tasks, and counts of 0.
- A split gives `new_task` its parent's release even if `new_task` was unplanned before. A plan of
  the parent at the split's own moment is passed on only if it arrived first.
- A canceled task keeps its release, and is in that release's list of tasks and history.
- In a release's history, a task is `finished` on the day of its latest finish, if it was in the
  release at that day's end. So one that's planned on a later day adds to `done` from then on, and
  to no day's `finished`. The release's forecast does count that finish.
- The order of names is that of their bytes, so "10.0" is before "2.0".
- A `due` may be in the past. The reply to `PUT /releases` leaves out a `due` or a `share` that's
  absent.
- A release keeps its `share` of the 100 while it's listed, even once it's done.

### Accounts and teams
- A join code is compared exactly, including its case and spaces. While one is set, a body that
  can't be read, or whose `code` isn't text, gets 403 `bad_join_code` too. With none set, `code` is
  ignored.
- Setting or changing the join code doesn't end the accounts that were made before.
- Someone outside a team gets 404 from its routes.
- A board's key can only post and withdraw events. It ends when the lead who made it is demoted or
  leaves.
- Accounts can't be deleted.

### Quotas
- One person creates at most 20 teams. A team has at most 500 members and 100 keys, and its mapping
  has at most 200 columns.
- An id or the name of a column or a release has up to 100 bytes, a title or a reason 1,024, and a
  batch 4 MiB.
