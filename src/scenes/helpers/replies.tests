// Short ways to read a reply.
import json
import time
import server/scenarios { Reply }
import ./when { today }

pub fn is_refused(reply: Reply, status: Int, code: Str) -> Bool {
  reply.status() == status and reply.text_at("error") == code
}

// Whether a withdrawal was refused because this event would be stranded.
pub fn needs(reply: Reply, id: Str) -> Bool {
  is_refused(reply, 409, "event_needed")
    and reply.text_at("message")
      == "The event \"{id}\" would have no task on the board at its time."
}

// Returns the ids of the tasks in one of the reply's lists.
pub fn ids_in(reply: Reply, list: Str) -> List<Text> {
  List.filled_by(reply.int_at("{list}.size"), i => reply.text_at("{list}.{i}.id"))
}

// Returns some counts of one day, from a history of the last 30.
pub fn counts_on(history: Reply, days_back: Int, kinds: [Str]) -> List<Int> {
  kinds.map(kind => history.int_at("days.{29 - days_back}.{kind}"))
}

// Returns each past week's Monday, with how many tasks were finished in it.
pub fn weeks_of(outlook: Reply) -> Text {
  List
    .filled_by(outlook.int_at("past_weeks.size"), i => {
      "{outlook.text_at("past_weeks.{i}.monday")}: {outlook.int_at("past_weeks.{i}.finished")}"
    })
    .join(", ")
}

pub fn has_only_date(outlook: Reply, date: Str) -> Bool {
  ["p50", "p85", "p95"].all(share => outlook.text_at("finish_by.{share}") == date)
}

// Returns a release's name, `done`, `remaining` and weekly counts, and then its dates in days from
// today, or why it has none.
pub fn summary(reply: Reply, index: Int) -> Text {
  (release, forecast) = ("releases.{index}", "releases.{index}.forecast")
  weekly = List.filled_by(reply.int_at("{forecast}.past_weeks.size"), i => {
    reply.int_at("{forecast}.past_weeks.{i}.finished")
  })

  verdict = if reply.json_at(forecast).contains("finish_by") {
    days = ["p50", "p85", "p95"].map(share => {
      date = json.decode<time.Date>(reply.json_at("{forecast}.finish_by.{share}"))
      time.days_between(today(), date)
    })

    "in {days} days"
  } else {
    reply.text_at("{forecast}.declined.reason")
  }

  "{reply.text_at("{release}.name")}: {reply.int_at("{release}.done")} done, "
    + "{reply.int_at("{forecast}.remaining")} left, weeks {weekly}, {verdict}"
}
