// Fills a team of the built server with splits and archived drops, and checks its limit and pace.
import exec
import json
import ./built { batch_size, longest_name, max_events, Receipt }

const events_per_card = 5

// A part is split from each 100-day-old card, and finished in a day. The card is then dropped and
// archived.
fn split_batch(first_card: Int, now: Moment) -> Text {
  events = List.filled_by(batch_size, i => {
    number = first_card + i / events_per_card
    (card, part) = (longest_name(2 * number), longest_name(2 * number + 1))
    event = json.object().put("id", longest_name(events_per_card * first_card + i))
    (hours_ago, task, column) = [
      (2400, card[..], "Doing"),
      (48, card[..], "Doing"),
      (24, part[..], "Done"),
      (2, card[..], "Dropped"),
      (1, card[..], "Done"),
    ][i % events_per_card]
    placed = event.put("at", now - hours_ago * 1h).put("task", task).put("column", column)
    if i % events_per_card == 1 {
      placed.put("type", "split").put("new_task", part).finish()
    } else {
      placed.put("type", "move").finish()
    }
  })

  "\{\"events\":[{events.join(",")}]}"
}

fn main() {
  server = built.start()
  api = built.join()
  (team, cards, now) = (built.new_team(api), max_events / events_per_card, Clock.now())
  built.put_columns(api, team, `{"columns":{"Doing":"active","Done":"done","Dropped":"canceled"}}`)
  for first_card in 0..cards by batch_size / events_per_card {
    receipt = api.post_json<Receipt>("/teams/{team}/events", split_batch(first_card, now))
    if receipt.saved != batch_size { panic("a batch of splits wasn't saved") }
  }

  digest = api.get("/teams/{team}/digest").json()
  if digest.at("age_limit").at("samples").int() != cards { panic("archived drops set the limit") }
  if digest.at("age_limit").at("seconds").int() != 86_400 { panic("splits raise the limit") }

  days = api.get("/teams/{team}/history").json().at("days").items().list()
  if days[29].at("done").int() != 2 * cards { panic("archived drops aren't done") }
  if days.sum(day => day.at("finished").int()) != cards { panic("archived drops are finished") }
  if exec.stop(server, :term, 30s) is not :exited(0) { panic("the server didn't stop cleanly") }
}
