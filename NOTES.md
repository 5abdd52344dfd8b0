# Notes

## Open questions
- **When does a task's age start?** The spec doesn't say. Here it starts when the task first enters
  an active column, so a backlog that nobody has touched isn't reported as stuck.
- **Which finish of a reopened task counts?** Here it's the latest, and none while the task is open
  again. So a reopening lowers the pace of the week in which the task was first finished.
- **What about canceled tasks?** The spec has only waiting, active and done. A "Won't do" column
  that's mapped to done counts toward the pace, and one that's mapped to waiting counts as work left.

## Rules that must always hold
1. Every task is in exactly one column at any moment, so a day's counts add up to the tasks on the
   board.
2. A task never gets younger. Moving it backward, blocking, splitting or reopening it doesn't reset
   its age.
3. A reopened task counts as finished only once.
4. None of a task's time is lost or counted twice: it's working, waiting or done.
5. The same history gives the same forecast. With too little history we get a reason, and no dates.
6. What our board was told is saved stays saved, and sending it again doesn't count it twice.
7. Only our team sees our figures, and only a lead changes the columns or who's in the team.
