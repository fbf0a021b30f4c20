// These tests break each rule in `State.rules` on purpose, since the routes never do.
import ./group { Booking, Campaign, Game, Hours, Party, Player }

// Ann and Bo, who have a campaign. Each one's account is the same as their name.
fn friends() -> Group {
  var group = Group.new("Friends", "ann", "ann")
  group.players["bo"] = Player { account: "bo" }
  group.games["quest"] = Game { party_sizes: [1, 2], minutes: 60, access: :free }
  group.campaigns["saga"] = Campaign { game: "quest", minutes: 60, regulars: ["ann", "bo"] }
  group
}

// Returns whether the rules let this account make the edit, in a State that has `friends` as "g".
fn is_allowed(account: Str, make_edit: fn(edit State)) -> Bool {
  var before = State {}
  before.groups.put("g", friends())
  var after = copy before, tx = saved_state.fake_tx(account, Moment.epoch())
  make_edit(edit after)
  saved_state.run_rules(before, after, edit tx)
  tx.broken_rule is none
}

test "only its players can change a group" {
  expect is_allowed("ann", state => state.groups.remove("g"))
  expect not is_allowed("zed", state => state.groups.remove("g"))
}

fn may_edit(account: Str, make_edit: fn(edit Group) fails error.Error) -> Bool {
  var group = friends()
  make_edit(edit group)
  is_allowed(account, state => state.groups.put("g", group))
}

test "only a regular can give their permission or their place" {
  for account in ["ann", "bo"] {
    is_bo = account == "bo"
    expect may_edit(account, group => group.set_permission("bo", "saga", Moment.epoch())) == is_bo
    expect may_edit(account, group => group.quit_campaign("bo", "saga")) == is_bo
  }
}

test "only a player can set their own hours" {
  hours = Hours { from: Moment.epoch(), hard_stop: Moment.epoch() + 1h }
  expect may_edit("bo", group => group.hours["bo"] = hours)
  expect not may_edit("ann", group => group.hours["bo"] = hours)
}

test "a saved plan follows every rule" {
  party = Party { game: "quest", players: ["ann"] }
  booking = Booking { party, starts: Moment.epoch(), ends: Moment.epoch() + 1h }
  for (hard_stop, fits) in [(60m, true), (59m, false)] {
    hours = Hours { from: Moment.epoch(), hard_stop: Moment.epoch() + hard_stop }
    expect fits == may_edit("ann", group => {
      group.hours["ann"] = hours
      group.plan = [booking]
    })
  }
}

fn add_groups(edit state: State, count: Int) {
  for i in 0..count { state.groups.put("{i}", Group.new("More", "ann", "ann")) }
}

test "an account is in at most 50 groups" {
  expect is_allowed("ann", state => add_groups(edit state, 49))
  expect not is_allowed("ann", state => add_groups(edit state, 50))
}
