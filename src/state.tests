// These tests break each rule in `State.rules` on purpose. The routes never do, so nothing else
// would notice if a rule were weakened or removed.

const red_team = Team { name: "Red", time_zone: "UTC" }

// Returns whether the rules let `user_id` make this edit, starting from a State with team "red".
fn is_allowed(user_id: Str, make_edit: fn(edit State)) -> Bool {
  var before = State {}
  before.teams.insert("red", Private("red", red_team))
  var after = copy before, tx = saved_state.fake_tx(user_id, Moment.epoch())
  make_edit(edit after)
  saved_state.run_rules(before, after, edit tx)
  tx.broken_rule is none
}

test "a team's row stays its own" {
  expect is_allowed("ann", state => state.teams.put("red", Private("red", red_team)))
  expect not is_allowed("ann", state => state.teams.put("red", Private("blue", red_team)))
  expect not is_allowed("ann", state => state.teams.remove("red"))
}
