// Posts drawn histories, and compares the replies with the model, or with each other.
import json
import random
import server/scenarios { wait }
import ../event { Event }
import ../model { after_steps, Model, Place, Step, stranded, Version }
import ../task { Stage }
import ./helpers/replies { ids_in, is_refused }
import ./helpers/sent { as_allowed, as_sent, Sent, with_archive, with_dropped }
import ./helpers/server { kill_and_restart, with_server }
import ./helpers/team { new_team, TestTeam }
import ./helpers/when { this_morning }

// These fit between the model's first day and the server's.
type Steps = List<Step> where it.size <= 40

// Returns the events of both lists of steps. Those of `future` are dated four minutes from now.
fn history_with_future(past: [Step], future: [Step]) -> List<Event> {
  due = after_steps(past).history
  early = after_steps(past + future).history[due.size..]
  due + early.map(made => Event { ..made, at: this_morning() + 4m })
}

// Posts each moment's events as a batch, with the batches in a random order. As a board would, it
// sends one again later if its task isn't known yet. Then it repeats them all.
fn TestTeam.post_out_of_order(self, history: [Event], seed: u64) {
  (sent, numbers) = (as_sent(history), List.filled_by(history.size, i => i))
  var rng = random.new(seed), unsent = List<List<Sent>>()
  for group in numbers.chunks_by(i => history[i].at) { unsent.push(group.map(i => sent[i])) }

  while not unsent.is_empty() {
    rng.shuffle(edit unsent)
    waiting = unsent.size
    unsent.retain(list => {
      reply = @post(list)
      expect reply.status() == 200 or reply.text_at("error") == "unknown_task"
      reply.status() != 200
    })

    expect unsent.size < waiting
  }

  expect @post(sent).int_at("repeated") == history.size
}

fn TestTeam.expect_tasks_of(self, model: Model) {
  expect @get("tasks").int_at("tasks.size") == model.cards.size
  for id, card in model.cards {
    task = @get("tasks/{id}")
    hours =
      ["age", "working", "waiting", "blocked"].map(kind => task.int_at("{kind}_seconds") / 3600)
    expect hours == [card.age, card.working, card.waiting, card.blocked]
    expect task.text_at("column") == card.place.column
      and task.int_at("reopenings") == card.reopenings
    expect task.json_at("blocked") == "{card.is_blocked}"
    expect (task.json_at("finished_at") != "null") == card.is_finished
    expect task.json_at("in_progress") == "{card.is_started and card.is_work_left()}"
    expect task.json_at("release") == json.encode(card.release?.name)
  }

  for version in Version.all {
    ids = model.cards.keys().filter(id => model.cards[id].release == version)
    expect @tasks_in(version.name) == ids.sorted()
  }
}

// With no `release`, this is for the whole board.
fn TestTeam.expect_history_of(self, model: Model, release: Version? = none) {
  query = "from=2027-01-04&to=2027-02-28&release={release?.name else ""}"
  history = @get("history?{query}")
  expect history.int_at("days.size") == model.nights.size
  for i, night in model.nights {
    cards = night.values().filter(card => release is none or card.release == release)
    counts = ["waiting", "active", "done", "canceled", "in_progress", "blocked"].map(
      kind => history.int_at("days.{i}.{kind}")
    )
    expect counts == [
      cards.count(card => card.is_work_left() and not card.place.is_active),
      cards.count(card => card.place.is_active),
      cards.count(card => card.place.is_done),
      cards.count(card => card.place.is_canceled),
      cards.count(card => card.is_started and card.is_work_left()),
      cards.count(card => card.is_blocked),
    ]
  }
}

// The model has only three tasks, so the limit is always two weeks. The server's clock is a moment
// past the model's, so a task of just that age is already past it.
fn TestTeam.expect_digest_of(self, model: Model) {
  digest = @get("digest")
  cards = model.cards.values()
  expect digest.int_at("age_limit.samples")
    == cards.count(card => card.is_finished and card.has_been_active)
  expect digest.int_at("forecast.remaining") == cards.count(card => card.is_work_left())

  var old_ids = model.cards.keys().sorted()
  old_ids.retain(id => model.cards[id].is_work_left() and model.cards[id].age >= 14 * 24)
  old_ids.sort_by(id => -model.cards[id].age)
  expect ids_in(digest, "old_tasks") == old_ids
}

test "the replies agree with the model, whatever order the events arrive in" (
  steps: Steps,
  seed: u64,
) with scenarios {
  set_time_limit(120s)
  var model = after_steps(steps)
  while model.now() < this_morning() { model.tick() }
  with_server(() => {
    team = new_team("ann")
    team.post_out_of_order(model.history, seed)
    team.map_columns(with_archive)
    kill_and_restart()
    team.expect_tasks_of(model)
    team.expect_history_of(model)
    team.expect_history_of(model, :v1)
    team.expect_digest_of(model)
  })
}

test "no figure shows anything of an event until its time comes" (past: Steps, future: Steps)
    with scenarios {
  set_time_limit(120s)
  sent = as_sent(history_with_future(past, future))
  due = after_steps(past).history.size
  with_server(() => {
    team = new_team("ann")
    team.map_columns(with_dropped)
    team.save(sent[..due])
    expect team.list_releases(`"v1":{}`).status() == 200
    before = team.figures()
    team.save(sent[due..])
    expect team.figures() == before
  })
}

test "an unmapped column that the digest doesn't name changes no figure, whatever its stage" (
  steps: Steps,
  mapped: List<(Place, Stage)>,
  stage: Stage,
) with scenarios {
  set_time_limit(120s)
  with_server(() => {
    team = new_team("ann")
    team.save(as_sent(after_steps(steps).history))
    var stages = Map.of(
      mapped.first_items(3),
      ((place, its_stage)) => (copy place.column, copy its_stage.name),
    )
    team.map_columns(stages)
    (named, before) = (json.decode<List<Text>>(team.unmapped_in_digest()), team.figures())
    for place in Place.all {
      if not stages.has(place.column) and not named.has(place.column) {
        stages[place.column] = stage.name
      }
    }

    team.map_columns(stages)
    expect team.figures() == before
  })
}

// Each withdrawal picks a few events by their position.
type Picks = List<u8> where it.size <= 4
type Withdrawals = List<Picks> where it.size <= 12

// `kept` has the positions of the events that remain. The id after the last was never posted.
fn TestTeam.try_withdrawal(self, history: [Event], edit kept: List<Int>, picks: Picks) {
  numbers = picks.map(pick => Int(pick) % (history.size + 1))
  reply = @withdraw(numbers.map(i => "{i}"))
  left = kept.filter(i => not numbers.has(i))
  in_need = stranded(history, left)
  if numbers.has(history.size) {
    expect is_refused(reply, 409, "unknown_event")
  } else if not in_need.is_empty() {
    expect is_refused(reply, 409, "event_needed")
    expect in_need.any(i => reply.text_at("message").contains("\"{i}\""))
  } else {
    expect reply.status() == 200 and reply.int_at("withdrawn") == kept.size - left.size
    expect reply.int_at("withdrawn") + reply.int_at("repeated") == numbers.size
    kept = left
  }
}

// Every event takes room, but only one that remains and is due can be the last, or can put a column
// in the digest. The team hasn't mapped Archive or QA.
fn TestTeam.expect_status_of(self, history: [Event], kept: [Int], now: Moment) {
  digest = @get("digest")
  due = kept.map(i => history[i]).filter(made => made.at <= now)
  expect digest.json_at("last_event_at") == json.encode(due.map(made => made.at).max())
  unmapped = ["Archive", "QA"].filter(column => due.any(made => made.placement()?.column == column))
  expect digest.json_at("unmapped_columns") == json.encode(unmapped)

  columns = Set.of(history.filter_map(made => made.placement().map(placed => copy placed.column)))
  expect digest.int_at("room.events") == 250_000 - history.size
  expect digest.int_at("room.columns") == 200 - columns.size
}

test "after any withdrawals, the figures are those of a team that never posted the events" (
  past: Steps,
  future: Steps,
  withdrawals: Withdrawals,
) with scenarios {
  set_time_limit(120s)
  history = history_with_future(past, future.first_items(3)).map(as_allowed)
  sent = as_sent(history)
  with_server(() => {
    (team, twin) = (new_team("ann"), new_team("cy"))
    for each_team in [team, twin] {
      each_team.map_columns(with_dropped)
      expect each_team.list_releases(`"v1":{}`).status() == 200
    }

    team.save(sent)
    var kept = List.filled_by(history.size, i => i)
    for picks in withdrawals { team.try_withdrawal(history, edit kept, picks) }
    twin.save(kept.map(i => sent[i]))

    expect team.post(sent).int_at("repeated") == sent.size
    kill_and_restart()
    for pause in [0s, 5m] {
      wait(pause)
      team.expect_status_of(history, kept, this_morning() + pause)
      expect team.figures() == twin.figures()
      expect team.get("columns").body == twin.get("columns").body
    }
  })
}
