// These tests break each rule in `State.rules` on purpose, since the routes never do.

// Returns whether the rules let this account make the edit, in a State that has Ann's group "g".
fn is_allowed(account: Str, make_edit: fn(edit State)) -> Bool {
  var before = State {}
  before.groups.put("g", Group.new("Friends", "ann", "ann"))
  var after = copy before, tx = saved_state.fake_tx(account, Moment.epoch())
  make_edit(edit after)
  saved_state.run_rules(before, after, edit tx)
  tx.broken_rule is none
}

test "only its players can change a group" {
  expect is_allowed("ann", state => state.groups.remove("g"))
  expect not is_allowed("zed", state => state.groups.remove("g"))
}

fn add_groups(edit state: State, count: Int) {
  for i in 0..count { state.groups.put("{i}", Group.new("More", "ann", "ann")) }
}

test "an account is in at most 50 groups" {
  expect is_allowed("ann", state => add_groups(edit state, 49))
  expect not is_allowed("ann", state => add_groups(edit state, 50))
}
