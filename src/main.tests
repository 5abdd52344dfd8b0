// These tests run the real server on a simulated network, disk and clock.
import json
import random
import server/scenarios { wait }
import ./event { Event }
import ./model { after_steps, Model, Place, Step, stranded, Version }
import ./task { Stage }
import ./scenes/helpers/replies { counts_on, has_only_date, ids_in, is_refused, summary, weeks_of }
import ./scenes/helpers/sent {
  as_sent, block, move, new_card, reopen, Sent, split, usual_columns_and, with_archive,
  with_dropped,
}
import ./scenes/helpers/server { kill_and_restart, with_server }
import ./scenes/helpers/team { february_weeks, new_team, numbered, steady_team, TestTeam }
import ./scenes/helpers/when { ago, days_ago, in_days, this_morning }

test "a canceled task isn't blocked, in progress or old, and its times stand still" with scenarios {
  with_server(() => {
    team = new_team("ann")
    team.map_columns(with_dropped)
    team.save([
      move(days_ago(30), "A", "Doing"),
      block(days_ago(26), "A"),
      move(days_ago(20), "A", "Dropped"),
      block(days_ago(10), "A"),
    ])

    task = team.get("tasks/A")
    expect task.text_at("stage") == "canceled"
    expect task.json_at("blocked") == "false" and task.json_at("in_progress") == "false"
    expect ["age", "working", "waiting", "blocked"].map(kind => task.int_at("{kind}_seconds"))
      == [10, 4, 6, 6].map(days => days * 86_400)

    digest = team.get("digest")
    for field in ["old_tasks.size", "in_progress", "blocked", "age_limit.samples"] {
      expect digest.int_at(field) == 0
    }

    history = team.get("history")
    kinds = ["waiting", "active", "done", "canceled", "in_progress", "blocked", "finished"]
    expect counts_on(history, 22, kinds) == [0, 1, 0, 0, 1, 1, 0]
    expect counts_on(history, 20, kinds) == [0, 0, 0, 1, 0, 0, 0]
    expect history.json_at("days.29.columns") == `{"Dropped":1}`
  })
}

test "a reopening or a split can cancel a task and bring it back, and only leaving done reopens it"
    with scenarios {
  with_server(() => {
    team = new_team("ann")
    team.map_columns(with_dropped)
    team.move_all(["A", "P"], "Done", 9)
    is_split = each(false, true)
    for i, (column, stage) in [
      ("Dropped", "canceled"),
      ("Backlog", "waiting"),
      ("Dropped", "canceled"),
    ] {
      sent = if is_split {
        split(days_ago(8 - i), "P", "A", column)
      } else {
        reopen(days_ago(8 - i), "A", column)
      }

      team.save([sent])
      task = team.get("tasks/A")
      expect task.text_at("stage") == stage and task.int_at("reopenings") == 1
    }
  })
}

fn TestTeam.expect_sixty_canceled(self) {
  outlook = @outlook()
  expect weeks_of(outlook) == february_weeks(6)
  expect outlook.int_at("remaining") == 60 and has_only_date(outlook, in_days(70))

  listed = @get("tasks?stage=canceled")
  expect listed.int_at("tasks.size") == 60
  for i, id in numbered("card ", 60).sorted() {
    expect listed.text_at("tasks.{i}.id") == id
      and listed.json_at("tasks.{i}.finished_at") == "null"
  }
}

test "canceled cards are neither pace nor work left, for as long as they're mapped so"
    with scenarios {
  with_server(() => {
    team = steady_team()
    team.map_columns(with_dropped)
    team.move_all(numbered("card ", 60), "Dropped", 7)
    team.expect_sixty_canceled()

    team.map_columns(usual_columns_and([("Dropped", "done")]))
    expect weeks_of(team.outlook()) == february_weeks(66)
    team.map_columns(usual_columns_and([("Dropped", "waiting")]))
    outlook = team.outlook()
    expect outlook.int_at("remaining") == 120 and has_only_date(outlook, in_days(140))

    team.map_columns(with_dropped)
    team.expect_sixty_canceled()
    kill_and_restart()
    team.expect_sixty_canceled()
  })
}

test "canceling a done card takes it out of the pace, and adds no work" with scenarios {
  with_server(() => {
    team = steady_team()
    team.map_columns(with_dropped)
    team.save([move(days_ago(1), "7-0", "Dropped")])
    task = team.get("tasks/7-0")
    expect task.json_at("finished_at") == "null" and task.int_at("reopenings") == 1
    outlook = team.outlook()
    expect outlook.int_at("remaining") == 120 and weeks_of(outlook) == february_weeks(5)
  })
}

test "a cancellation counts once its time comes, and until it's withdrawn" with scenarios {
  with_server(() => {
    team = new_team("ann")
    team.map_columns(with_dropped)
    team.save([move(days_ago(10), "B", "Backlog"), move(days_ago(4), "B", "Dropped").named("b2")])

    expect team.standing_of("B") == ("canceled", 6, 0)
    expect team.withdraw(["b2"]).int_at("withdrawn") == 1
    expect team.standing_of("B") == ("waiting", 10, 1)
    team.save([move(ago(-4m), "B", "Dropped")])
    expect team.standing_of("B") == ("waiting", 10, 1)
    wait(5m)
    expect team.standing_of("B") == ("canceled", 10, 0)
  })
}

// Returns the task's stage, the days that it has waited, and how many tasks the team has left.
fn TestTeam.standing_of(self, id: Str) -> (Text, Int, Int) {
  task = @get("tasks/{id}")
  (task.text_at("stage"), task.int_at("waiting_seconds") / 86_400, @outlook().int_at("remaining"))
}

test "a team that has canceled the rest of its work isn't told that it's all done" with scenarios {
  with_server(() => {
    team = steady_team()
    team.map_columns(with_dropped)
    team.move_all(numbered("card ", 120), "Dropped", 7)
    expect team.why_declined() == ("nothing_left", "Every task is done or canceled.")
  })
}

test "a release counts its canceled cards as neither done nor left" with scenarios {
  with_server(() => {
    team = steady_team("2.0")
    team.map_columns(with_dropped)
    team.move_all(numbered("card ", 12), "Dropped", 7)
    expect team.chance_in(14) == 0 and team.chance_in(19) == 100
    expect summary(team.releases(), 0)
      == "2.0: 15 done, 8 left, weeks [3, 3, 3, 3], in [19, 19, 19] days"
    _ = team.list_releases(`"2.0":{"share":40}`)
    expect summary(team.releases(), 0)
      == "2.0: 15 done, 8 left, weeks [6, 6, 6, 6], in [24, 24, 24] days"

    team.move_all(numbered("card ", 20)[12..], "Dropped", 7)
    expect summary(team.releases(), 0) == "2.0: 15 done, 0 left, weeks [6, 6, 6, 6], nothing_left"
    _ = team.list_releases("")
    expect team.releases().body == `{"releases":[],"unlisted_releases":[]}`
    expect team.get("tasks?release=2.0&stage=canceled").int_at("tasks.size") == 20
  })
}

fn TestTeam.expect_done_without_a_finish(self, cards: [Text], reopenings: Int) {
  for card in cards {
    task = @get("tasks/{card.percent_encode()}")
    expect task.text_at("stage") == "done" and task.json_at("finished_at") == "null"
    expect task.int_at("reopenings") == reopenings
  }
}

test "dropped cards that are archived add nothing to the pace, unless the drop is withdrawn"
    with scenarios {
  with_server(() => {
    (team, cards) = (steady_team(), numbered("card ", 60))
    team.map_columns(with_archive)
    team.move_all(cards, "Dropped", 14)
    team.move_all(cards, "Archive", 7)
    if each(false, true) { kill_and_restart() }

    outlook = team.outlook()
    expect weeks_of(outlook) == february_weeks(6)
    expect outlook.int_at("remaining") == 60 and has_only_date(outlook, in_days(70))
    team.expect_done_without_a_finish(cards, reopenings: 0)
    history = team.get("history")
    expect counts_on(history, 7, ["done", "canceled", "finished"]) == [90, 0, 6]

    expect team.withdraw([move(days_ago(14), "card 0", "Dropped").id()]).int_at("withdrawn") == 1
    expect team.get("tasks/card%200").text_at("finished_at") == days_ago(7)
    expect weeks_of(team.outlook()) == february_weeks(7)
  })
}

test "a late drop between a card's finish and its archiving doesn't finish it again"
    with scenarios {
  with_server(() => {
    (team, cards) = (steady_team(), numbered("35-", 6))
    team.map_columns(with_archive)
    team.move_all(cards, "Archive", 7)
    before = team.outlook()
    expect weeks_of(before) == february_weeks(6) and has_only_date(before, in_days(140))

    team.move_all(cards, "Dropped", 10)
    expect team.outlook().body == before.body
    team.expect_done_without_a_finish(cards, reopenings: 1)
  })
}

test "an archived drop starts no weeks and sets no limit, until it's reopened and finished"
    with scenarios {
  with_server(() => {
    team = new_team("ann")
    team.map_columns(with_archive)
    _ = team.list_releases(`"2.0":{}`)
    team.save(new_card("A", days_ago(100), "Doing", "2.0"))
    for (column, days) in [("Dropped", 99), ("Archive", 90), ("Done", 80)] {
      team.move_all(["A"], column, days)
    }

    team.expect_done_without_a_finish(["A"], reopenings: 0)
    expect team.get("digest").int_at("age_limit.samples") == 0
    expect team.outlook().json_at("past_weeks") == "[]"
    expect summary(team.releases(), 0) == "2.0: 1 done, 0 left, weeks [], nothing_left"

    team.move_all(["A"], "Doing", 3)
    team.move_all(["A"], "Done", 2)
    task = team.get("tasks/A")
    expect task.text_at("finished_at") == days_ago(2) and task.int_at("reopenings") == 1
    expect task.int_at("age_seconds") == 2 * 86_400
    expect team.get("digest").int_at("age_limit.samples") == 1
  })
}

// Posts each moment's events as a batch, with the batches in a random order. As a board would, it
// sends one again later if its task isn't known yet. Then it repeats them all.
fn TestTeam.post_out_of_order(self, history: [Event], seed: u64) {
  (sent, numbers) = (as_sent(history), List.filled_by(history.size, i => i))
  var rng = random.new(seed), unsent = List<List<Sent>>()
  for group in numbers.chunks_by(i => history[i].at) { unsent.push(group.map(i => sent[i])) }

  while not unsent.is_empty() {
    rng.shuffle(edit unsent)
    waiting = unsent.size
    unsent.retain(list => {
      reply = @post(list)
      expect reply.status() == 200 or reply.text_at("error") == "unknown_task"
      reply.status() != 200
    })

    expect unsent.size < waiting
  }

  expect @post(sent).int_at("repeated") == history.size
}

fn TestTeam.expect_tasks_of(self, model: Model) {
  expect @get("tasks").int_at("tasks.size") == model.cards.size
  for id, card in model.cards {
    task = @get("tasks/{id}")
    hours =
      ["age", "working", "waiting", "blocked"].map(kind => task.int_at("{kind}_seconds") / 3600)
    expect hours == [card.age, card.working, card.waiting, card.blocked]
    expect task.text_at("column") == card.place.column
      and task.int_at("reopenings") == card.reopenings
    expect task.json_at("blocked") == "{card.is_blocked}"
    expect (task.json_at("finished_at") != "null") == card.is_finished
    expect task.json_at("in_progress") == "{card.is_started and card.is_work_left()}"
    expect task.json_at("release") == json.encode(card.release?.name)
  }

  for version in Version.all {
    ids = model.cards.keys().filter(id => model.cards[id].release == version)
    expect @tasks_in(version.name) == ids.sorted()
  }
}

// With no `release`, this is for the whole board.
fn TestTeam.expect_history_of(self, model: Model, release: Version? = none) {
  query = "from=2027-01-04&to=2027-02-28&release={release?.name else ""}"
  history = @get("history?{query}")
  expect history.int_at("days.size") == model.nights.size
  for i, night in model.nights {
    cards = night.values().filter(card => release is none or card.release == release)
    counts = ["waiting", "active", "done", "canceled", "in_progress", "blocked"].map(
      kind => history.int_at("days.{i}.{kind}")
    )
    expect counts == [
      cards.count(card => card.is_work_left() and not card.place.is_active),
      cards.count(card => card.place.is_active),
      cards.count(card => card.place.is_done),
      cards.count(card => card.place.is_canceled),
      cards.count(card => card.is_started and card.is_work_left()),
      cards.count(card => card.is_blocked),
    ]
  }
}

// The model has only three tasks, so the limit is always two weeks. The server's clock is a moment
// past the model's, so a task of just that age is already past it.
fn TestTeam.expect_digest_of(self, model: Model) {
  digest = @get("digest")
  cards = model.cards.values()
  expect digest.int_at("age_limit.samples")
    == cards.count(card => card.is_finished and card.has_been_active)
  expect digest.int_at("forecast.remaining") == cards.count(card => card.is_work_left())

  var old_ids = model.cards.keys().sorted()
  old_ids.retain(id => model.cards[id].is_work_left() and model.cards[id].age >= 14 * 24)
  old_ids.sort_by(id => -model.cards[id].age)
  expect ids_in(digest, "old_tasks") == old_ids
}

// These fit between the model's first day and the server's.
type Steps = List<Step> where it.size <= 40

test "the replies agree with the model, whatever order the events arrive in" (
  steps: Steps,
  seed: u64,
) with scenarios {
  set_time_limit(120s)
  var model = after_steps(steps)
  while model.now() < this_morning() { model.tick() }
  with_server(() => {
    team = new_team("ann")
    team.post_out_of_order(model.history, seed)
    team.map_columns(with_archive)
    kill_and_restart()
    team.expect_tasks_of(model)
    team.expect_history_of(model)
    team.expect_history_of(model, :v1)
    team.expect_digest_of(model)
  })
}

// Returns the events of both lists of steps. Those of `future` are dated four minutes from now.
fn history_with_future(past: [Step], future: [Step]) -> List<Event> {
  due = after_steps(past).history
  early = after_steps(past + future).history[due.size..]
  due + early.map(made => Event { ..made, at: this_morning() + 4m })
}

test "no figure shows anything of an event until its time comes" (past: Steps, future: Steps)
    with scenarios {
  set_time_limit(120s)
  sent = as_sent(history_with_future(past, future))
  due = after_steps(past).history.size
  with_server(() => {
    team = new_team("ann")
    team.map_columns(with_dropped)
    team.save(sent[..due])
    expect team.list_releases(`"v1":{}`).status() == 200
    before = team.figures()
    team.save(sent[due..])
    expect team.figures() == before
  })
}

test "an unmapped column that the digest doesn't name changes no figure, whatever its stage" (
  steps: Steps,
  mapped: List<(Place, Stage)>,
  stage: Stage,
) with scenarios {
  set_time_limit(120s)
  with_server(() => {
    team = new_team("ann")
    team.save(as_sent(after_steps(steps).history))
    var stages = Map.of(
      mapped.first_items(3),
      ((place, its_stage)) => (copy place.column, copy its_stage.name),
    )
    team.map_columns(stages)
    (named, before) = (json.decode<List<Text>>(team.unmapped_in_digest()), team.figures())
    for place in Place.all {
      if not stages.has(place.column) and not named.has(place.column) {
        stages[place.column] = stage.name
      }
    }

    team.map_columns(stages)
    expect team.figures() == before
  })
}

// Each withdrawal picks a few events by their position.
type Picks = List<u8> where it.size <= 4
type Withdrawals = List<Picks> where it.size <= 12

// `kept` has the positions of the events that remain. The id after the last was never posted.
fn TestTeam.try_withdrawal(self, history: [Event], edit kept: List<Int>, picks: Picks) {
  numbers = picks.map(pick => Int(pick) % (history.size + 1))
  reply = @withdraw(numbers.map(i => "{i}"))
  left = kept.filter(i => not numbers.has(i))
  in_need = stranded(history, left)
  if numbers.has(history.size) {
    expect is_refused(reply, 409, "unknown_event")
  } else if not in_need.is_empty() {
    expect is_refused(reply, 409, "event_needed")
    expect in_need.any(i => reply.text_at("message").contains("\"{i}\""))
  } else {
    expect reply.status() == 200 and reply.int_at("withdrawn") == kept.size - left.size
    expect reply.int_at("withdrawn") + reply.int_at("repeated") == numbers.size
    kept = left
  }
}

// Every event takes room, but only one that remains and is due can be the last, or can put a column
// in the digest. The team hasn't mapped Archive or QA.
fn TestTeam.expect_status_of(self, history: [Event], kept: [Int], now: Moment) {
  digest = @get("digest")
  due = kept.map(i => history[i]).filter(made => made.at <= now)
  expect digest.json_at("last_event_at") == json.encode(due.map(made => made.at).max())
  unmapped = ["Archive", "QA"].filter(column => due.any(made => made.placement()?.column == column))
  expect digest.json_at("unmapped_columns") == json.encode(unmapped)

  columns = Set.of(history.filter_map(made => made.placement().map(placed => copy placed.column)))
  expect digest.int_at("room.events") == 250_000 - history.size
  expect digest.int_at("room.columns") == 200 - columns.size
}

test "after any withdrawals, the figures are those of a team that never posted the events" (
  past: Steps,
  future: Steps,
  withdrawals: Withdrawals,
) with scenarios {
  set_time_limit(120s)
  history = history_with_future(past, future.first_items(3))
  sent = as_sent(history)
  with_server(() => {
    (team, twin) = (new_team("ann"), new_team("cy"))
    for each_team in [team, twin] {
      each_team.map_columns(with_dropped)
      expect each_team.list_releases(`"v1":{}`).status() == 200
    }

    team.save(sent)
    var kept = List.filled_by(history.size, i => i)
    for picks in withdrawals { team.try_withdrawal(history, edit kept, picks) }
    twin.save(kept.map(i => sent[i]))

    expect team.post(sent).int_at("repeated") == sent.size
    kill_and_restart()
    for pause in [0s, 5m] {
      wait(pause)
      team.expect_status_of(history, kept, this_morning() + pause)
      expect team.figures() == twin.figures()
      expect team.get("columns").body == twin.get("columns").body
    }
  })
}
