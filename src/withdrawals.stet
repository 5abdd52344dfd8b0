// The route that takes back a board's wrong events.
import error
import json { Json }
import server/http { Request, Response, SignedIn }
import server/private_rows { Private }
import server/verbs { Verbs }
import ./access { Poster }
import ./state { database, EventId, EventKey, SavedEvent, State }

pub fn add_routes(edit router: http.Router<Text>) {
  options = http.Options { max_body: 4 << 20, cpu: 2s, caller_kinds: ["_", "team_key"] }
  router.with(options, group => {
    group.with_errors(name_the_event, inner => inner.write("POST /teams/:team/withdrawals", post))
  })
}

type IdList = List<EventId> where it.size <= 1000, "can have at most 1,000 events"
data Withdrawal is Json { events: IdList }
data Receipt is Json { withdrawn: Int = 0, repeated: Int = 0 }

// Withdraws all of the events, or none of them.
fn post(caller: SignedIn<Text>, request: Request, team: Str, wanted: Withdrawal) -> Response {
  database.write(request, caller, (state, tx) => {
    poster = access.admit_poster(state, tx, caller, team)
    http.json_of(200, withdraw(edit state, poster, team, wanted.events))
  })
}

fn withdraw(edit state: State, poster: Poster, team: Str, ids: [EventId]) -> Receipt {
  proved require poster.team_id() == team

  claim withdraws_only(old state, state, team, ids)

  // A receipt means that each of the events is withdrawn, and that none of them is still needed.
  claim if succeeds { result.withdrawn + result.repeated == ids.size }
  claim if succeeds {
    every id in ids { has_withdrawn(state, team, id) }
  }

  claim if succeeds {
    every key: EventKey {
      if lost_placement(old state, state, key) is some(task) { state.strands_none(team, task) }
    }
  }

  var receipt = Receipt {}, moved_tasks = List<Text>()
  for index, id in ids {
    invariant withdraws_only(old state, state, team, ids)
    invariant every earlier in ids[..index] { has_withdrawn(state, team, earlier) }
    invariant every key: EventKey {
      if lost_placement(old state, state, key) is some(task) { moved_tasks.has(task) }
    }

    (key, saved) = poster.event(state, id) else fail unknown_event(index)
    if saved.is_withdrawn {
      receipt.repeated += 1
      continue
    }

    if saved.event.placement() is some(placed) { moved_tasks.push(placed.task) }
    state.events.put(key, Private(team, SavedEvent { ..saved, is_withdrawn: true }))
    receipt.withdrawn += 1
  }

  // This waits until they're all withdrawn, since a block may go along with the move that it needs.
  for task in moved_tasks {
    if state.first_stranded(team, task) is some(key) { fail event_needed(poster.id_at(state, key)) }
  }

  receipt
}

// Whether each event is as it was, or is one that the team named and is now withdrawn.
spec fn withdraws_only(before: State, after: State, team: Str, ids: [EventId]) -> Bool {
  every key: EventKey {
    identical(after.events.row(key), before.events.row(key))
      or (key.0 == team
        and before.events.row(key)?.owner == some(team)
        and after.events.row(key)?.owner == some(team)
        and before.event_at(key) is some(saved)
        and ids.has(saved.id)
        and not saved.is_withdrawn
        and after.event_at(key) == some(SavedEvent { ..saved, is_withdrawn: true }))
  }
}

spec fn has_withdrawn(state: State, team: Str, id: Str) -> Bool {
  any key: EventKey {
    key.0 == team and state.event_at(key) is some(saved) and saved.id == id and saved.is_withdrawn
  }
}

// The task that the event at `key` put in a column, if that event has since been withdrawn.
spec fn lost_placement(before: State, after: State, key: EventKey) -> Text? {
  if after.remaining_at(key) is none { before.remaining_at(key)?.placement()?.task } else { none }
}

fn unknown_event(index: Int) -> error.Error {
  failure = error.conflict("isn't the id of a saved event", code: "unknown_event")
  error.with_field(failure, "events[{index}]")
}

// An error's own message is logged, so the board's text goes beside it, for `name_the_event`.
fn event_needed(id: Str) -> error.Error {
  sentence: Literal = `The event "{id}" would have no task on the board at its time.`
  error.with_sentence(error.conflict(code: "event_needed"), sentence, [("id", copy id)])
}

fn name_the_event(_: Request, failure: error.Error) -> Response {
  some((sentence, [("id", id)])) = failure.sentence() else fail failure
  body = json.object().put("error", failure.client_code())
  http.json(failure.status, body.put("message", sentence.replace(`{id}`, id)).finish())
}
