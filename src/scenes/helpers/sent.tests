// What a board or a lead sends. It's written field by field, and not by the server's own types, so
// that the tests pin the format, and can send what the server has to refuse.
import json
import ../../event { Event }

pub data Sent { fields: Map<Text, Text> }

// Its id is made from its other fields, unless it's then `named`.
pub fn event_of_type(kind: Str, at: Str, task: Str, details: [(Str, Str)] = []) -> Sent {
  var fields = Map<Text, Text>()
  for (name, value) in [("type", kind), ("at", at), ("task", task)] { fields[name] = value }
  for (name, value) in details { fields[name] = value }
  Sent { fields }.named(fields.values().join(" "))
}

pub fn move(at: Str, task: Str, column: Str) -> Sent {
  event_of_type("move", at, task, [("column", column)])
}

pub fn reopen(at: Str, task: Str, column: Str) -> Sent {
  event_of_type("reopen", at, task, [("column", column)])
}

pub fn split(at: Str, task: Str, new_task: Str, column: Str) -> Sent {
  event_of_type("split", at, task, [("new_task", new_task), ("column", column)])
}

pub fn block(at: Str, task: Str) -> Sent { event_of_type("block", at, task) }

pub fn unblock(at: Str, task: Str) -> Sent { event_of_type("unblock", at, task) }

pub fn plan(at: Str, task: Str, release: Str) -> Sent {
  event_of_type("plan", at, task, [("release", release)])
}

pub fn unplan(at: Str, task: Str) -> Sent { event_of_type("unplan", at, task) }

// Moves a new card to a column, and plans it into the release at the same moment.
pub fn new_card(task: Str, at: Str, column: Str, release: Str) -> List<Sent> {
  [move(at, task, column), plan(at, task, release)]
}

pub fn Sent.set(self, name: Str, value: Str) -> Sent {
  var fields = copy @fields
  fields[name] = value
  Sent { fields }
}

pub fn Sent.named(self, id: Str) -> Sent { @set("id", id) }

pub fn Sent.id(self) -> Text { @fields["id"] }

// The model lets a reopening go to a done column, which a board has to send as a move.
pub fn as_allowed(made: Event) -> Event {
  match made.change {
    :reopen(to) if to.column == "Done" or to.column == "Archive" => Event {
      ..made,
      change: :move(to),
    }
    else => made
  }
}

// Returns the model's events as a board would send them. Each has its position as its id, and a
// title of its own.
pub fn as_sent(history: [Event]) -> List<Sent> {
  List.filled_by(history.size, i => {
    (at, task) = ("{history[i].at}", history[i].task)
    sent = match as_allowed(history[i]).change {
      :move(to) => move(at, task, to.column)
      :reopen(to) => reopen(at, task, to.column)
      :split(part) => split(at, task, part.new_task, part.column)
      :block(why) => block(at, task).set("reason", why.reason)
      :unblock => unblock(at, task)
      :plan(into) => plan(at, task, into.release)
      :unplan => unplan(at, task)
    }

    sent.named("{i}").set("title", "title {i}")
  })
}

// Returns the body of `POST /events`.
pub fn batch(events: [Sent]) -> Text {
  json.object().put("events", events.map(sent => sent.fields)).finish()
}

// Returns the body of `POST /withdrawals`.
pub fn withdrawal(ids: [Text]) -> Text { json.object().put("events", ids).finish() }

// Each column's stage.
pub type Columns = Map<Text, Text>

pub const usual_columns: Columns = Map.of_pairs([
  ("Backlog", "waiting"),
  ("Doing", "active"),
  ("Review", "waiting"),
  ("Done", "done"),
])

// The usual columns, with these added or changed.
pub fn usual_columns_and(others: [(Str, Str)]) -> Columns {
  var columns = copy usual_columns
  for (column, stage) in others { columns[column] = stage }
  columns
}

pub const with_dropped = usual_columns_and([("Dropped", "canceled")])
pub const with_archive = usual_columns_and([("Dropped", "canceled"), ("Archive", "done")])

// Returns the body of `PUT /columns`.
pub fn mapping(columns: Columns) -> Text { json.object().put("columns", columns).finish() }

// Returns the body of `PUT /releases`. `entries` is what goes between the braces of `releases`.
pub fn release_list(entries: Str) -> Text { "\{\"releases\":\{{entries}}}" }
