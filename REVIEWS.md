# Reviews

## 2027-01-07, at b67084f
**No bug found.** All of this was tried on the built server:
- 90 drawn histories of 500 events in 15 time zones, with ties, midnights, clock changes,
  withdrawals, resends, new mappings and restarts. The tasks, the history, the digest and the
  releases agreed with a separate model, and 226 forecasts' dates and chances with exact odds.
- Odd ids, names, times, zones and JSON, and histories back to the year 0.
- A stranger, another team's key, a departed lead's key, repeated requests and wrong join codes.
- Kills while 12 callers sent each batch twice, a second server on the same data, a data file cut
  short, a full memory, and data from the first version. No acknowledged event was lost or doubled,
  and the server refused to start on the damaged file.
- Four teams of 250,000 events, 20 digests at once, and withdrawing all of a team's events. The
  slowest read on its own was a digest of 250,000 tasks and 20 releases. It took 1.6 seconds, where
  README.md gives up to 0.8.

### For the owner to decide
These follow from README.md or NOTES.md, but could hurt a user. The steady team is the ticket's: 120
cards in Backlog, and six finished on each of the days 7, 14, 21, 28 and 35 days ago. Archive is a
second done column.

1. **Dropped cards that are archived raise the pace,** though rule 15 says that dropping work never
   does. Should a move from canceled straight to done be a finish?
   - The steady team drops 60 cards 14 days ago, and its p50 is 70 days off. Sweep them into Archive
     7 days ago, and the weeks are 6, 6, 6 and 66, and p50 is 20 days off.
   - A cancellation alone can do it, if it arrives late. The six cards that were done 35 days ago
     went to Archive 7 days ago. Then post their moves to Dropped, dated 10 days ago. The weeks go
     from 6, 6, 6, 6 to 6, 6, 6, 12, and p50 from 140 days to 112.
   - They set the age limit too (the second open question in NOTES.md). Ten cards that were dropped
     after 14 minutes in Doing, and later archived, made the limit 14 minutes. A card that was
     started under three hours ago was then unusually old.
2. **One old card can decide a release's chance** (the first open question). A release with no share
   has 20 cards left, four weeks of 3, and a `due` in 50 days, in a team with 12 weeks of history.
   Its `chance` is 100. Planning one card that was done 84 days ago into it adds idle weeks, and
   makes that 0. Canceling that card makes it 100 again, with the same work left.
3. **So can one old finish, for the whole team.** One card that was done 400 days ago gives the
   steady team seven empty weeks, and moves p50 from 140 days to 329. No reply says why.
4. **A follow-up that's split from a done card is old at once.** A card took 30 days, and was done
   10 days ago. A task that was split from it into Backlog a minute ago is in progress, 30 days old
   and in the digest, though nobody has started it.
5. **A board can be stopped for good.** Once its events have named 200 columns, a batch that names
   another gets 409, with all of its good events, and by NOTES.md nothing frees room. The same goes
   for every new event once it has 250,000.
6. **Someone can be stuck with a team that they never joined.** Ann adds Bob as a lead, and leaves.
   Bob gets 409 when he tries to leave, and teams can't be deleted.
7. **`GET /forecast?release=2.0` gives the whole team's forecast,** with 200 and no warning, though
   `/tasks` and `/history` take that filter. It said 120 tasks and 140 days, where the release had
   20 and 47. README.md doesn't offer the filter there.

## 2027-01-07, a second review, at 8d26823
**No bug found.** This one looked where the first didn't, also on the built server:
- 47 odd texts as tasks' ids and releases' names, in paths, filters and `from`. Misspelled, null and
  doubled fields, and a full batch of ties.
- Writes whose bodies were still arriving when their lead was demoted, keys made during a demotion,
  and repeats with an `Idempotency-Key` after one, and after a kill. No right outlasted its role.
- The quotas of 500 members and 100 keys, and paging through 221 teams.
- Data from the versions before withdrawals, releases and canceling, after a stop and after a kill.
  The replies kept their fields and figures, except that dates are now to the day. Durations weren't
  compared. Each of those versions then refused the newer data, which still opened in this one.
- Kills while the data file was being rewritten, a limit on its size, a flipped bit, a folder that
  was reached through a link, and a folder or file that was moved, replaced or deleted while in use.
  No write was acknowledged that couldn't be kept.
- Finishes every half hour around each clock change from 2000 to 2025, in 598 time zones. Each was
  on the right day, except where a clock went back across midnight, which last happened in 2010.
  The repeated time then counts toward the new day.
- Five more teams of 250,000 events, with the longest ids, all splits, one task, or 125,000
  releases. The slowest read on its own took 1.1 seconds, and eight digests at once didn't hold up a
  small team.

### For the owner to decide
These follow from README.md or NOTES.md too, and are numbered on from the first review's.

8. **A few splits from an old card can hide the stuck ones.** Twelve cards took 3 days each, so the
   limit is 3 days, and a card that has been in Doing for 60 is in the digest. Split three tasks
   from a 100-day-old card, and finish each in a day. The limit becomes 99 days, and the 60-day card
   leaves the digest. Should an inherited age count toward the limit?
9. **An unmapped column that's now empty changes the figures, and the digest doesn't name it.** This
   happens when a board renames a column, and the lead maps only the new name. `GET /columns` does
   list the old one, but `unmapped_columns` is empty.
   - A card entered Doing 30 days ago, and In Progress yesterday. With Doing left out of the
     mapping, its age falls from 30 days to 1, and it leaves the digest.
   - The steady team's done cards moved to Shipped 6 days ago. With Done left out, the forecast is
     declined because the team has 0 weeks of history, and not for the unmapped column.
10. **Two releases can both be promised the whole pace.** All of the steady team's finishes are in
    release A, which has no share. B has a share of 100. Each has 20 cards left and is due in 24
    days, and each has a `chance` of 100, though the team's forecast for those 40 cards is 47 days.
    Only shares are held to a total of 100.
11. **A retry can undo a finish, if the board's times are coarse.** A card moves to Doing and to
    Done in the same second, 20 days ago, and the first move arrives last. Ties go by arrival, so
    the card stays in Doing, and is in the digest as 20 days old.
12. **The digest never names a card that's blocked before it's started.** One that has been blocked
    in Backlog for 89 days adds 1 to `blocked`, but has no age, so it's never unusually old.
