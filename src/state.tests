// These tests break each rule in `State.rules` on purpose, since the routes never do.
import ./group { Booking, Break, Campaign, Game, Hours, Player }
import ./samples { add_campaign, add_game, group_of, minute, party }

// Ann and Bo, who have a campaign. Each one's account is the same as their name.
fn friends() -> Group {
  var group = Group.new("Friends", "ann", "ann")
  group.players["bo"] = Player { account: "bo" }
  group.games["quest"] = Game { party_sizes: [1, 2], minutes: 60, access: :free }
  group.campaigns["saga"] = Campaign { game: "quest", minutes: 60, regulars: ["ann", "bo"] }
  group
}

// Returns whether the rules let this account make the edit, in a State that has `friends` as "g".
fn is_allowed(account: Str, make_edit: fn(edit State)) -> Bool {
  var before = State {}
  before.groups.put("g", friends())
  var after = copy before, tx = saved_state.fake_tx(account, Moment.epoch())
  make_edit(edit after)
  saved_state.run_rules(before, after, edit tx)
  tx.broken_rule is none
}

test "only its players can change a group" {
  expect is_allowed("ann", state => state.groups.remove("g"))
  expect not is_allowed("zed", state => state.groups.remove("g"))
}

fn may_edit(account: Str, make_edit: fn(edit Group) fails error.Error) -> Bool {
  var group = friends()
  make_edit(edit group)
  is_allowed(account, state => state.groups.put("g", group))
}

test "only a regular can give their permission or their place" {
  for account in ["ann", "bo"] {
    is_bo = account == "bo"
    expect may_edit(account, group => group.set_permission("bo", "saga", Moment.epoch())) == is_bo
    expect may_edit(account, group => group.quit_campaign("bo", "saga")) == is_bo
  }
}

test "only a player can set their own hours" {
  hours = Hours { from: Moment.epoch(), hard_stop: Moment.epoch() + 1h }
  expect may_edit("bo", group => group.hours["bo"] = hours)
  expect not may_edit("ann", group => group.hours["bo"] = hours)
}

test "a saved plan follows every rule" {
  booking = Booking {
    party: party("quest", ["ann"]),
    starts: Moment.epoch(),
    ends: Moment.epoch() + 1h,
  }

  for (hard_stop, fits) in [(60m, true), (59m, false)] {
    hours = Hours { from: Moment.epoch(), hard_stop: Moment.epoch() + hard_stop }
    expect fits == may_edit("ann", group => {
      group.hours["ann"] = hours
      group.plan = [booking]
    })
  }
}

fn add_groups(edit state: State, count: Int) {
  for i in 0..count { state.groups.put("{i}", Group.new("More", "ann", "ann")) }
}

fn may_add_a_group(groups_so_far: Int) -> Bool {
  var before = State {}, tx = saved_state.fake_tx("ann", Moment.epoch())
  add_groups(edit before, groups_so_far)
  var after = copy before
  after.groups.put("new", Group.new("More", "ann", "ann"))
  saved_state.run_rules(before, after, edit tx)
  tx.broken_rule is none
}

test "an account is in at most 50 groups" {
  expect may_add_a_group(49)
  expect not may_add_a_group(50)
}

test "a change is to one group" {
  expect is_allowed("ann", state => add_groups(edit state, 1))
  expect not is_allowed("ann", state => add_groups(edit state, 2))
}

// ## During an evening

fn quest(players: List<Name>, campaign: Name? = none) -> Booking {
  Booking { party: party("quest", players, campaign), starts: minute(0), ends: minute(60) }
}

// Ann hosts Bo and Cy. Bo has just begun a session of a campaign that he has with Cy.
fn under_way() -> Group {
  var group = group_of(["ann", "bo", "cy"], 0, 120)
  add_game(edit group, "quest", [1, 2], 60)
  add_campaign(edit group, "saga", "quest", 60, ["bo", "cy"])
  for name in ["bo", "cy"] { group.set_permission(name, "saga", minute(120)) }
  add_game(edit group, "chess", [2], 30, :own_copy, ["cy"])
  group.hours["cy"].games = ["chess", "quest"]
  group.hours["cy"].campaigns = ["saga"]
  group.breaks["cy"] = Break { from: minute(90), until: minute(100) }
  group.playing["m"] = quest(["bo"], "saga")
  group.invitations = Map.of_pairs([("expired", minute(0)), ("good", minute(1))])
  Group { ..group, as_of: minute(0) }
}

// Returns the rule that this account would break by making the edit to `under_way`.
fn broken_rule(account: Str, make_edit: fn(edit Group) fails error.Error) -> Text? {
  var before = State {}, group = under_way()
  before.groups.put("g", group)
  make_edit(edit group)
  var after = copy before, tx = saved_state.fake_tx(account, minute(0))
  after.groups.put("g", group)
  saved_state.run_rules(before, after, edit tx)
  tx.broken_rule.map(rule => "{rule}")
}

test "a match starts by the rules, and gains no player" {
  rule = "a match starts by the rules, and gains no player"
  expect broken_rule("cy", group => group.playing["n"] = quest(["ann", "cy"])) is none
  expect broken_rule("bo", group => group.playing["m"].ends = minute(180)) is none

  expect broken_rule("cy", group => group.playing["n"] = quest(["bo", "cy"])) == rule
  expect broken_rule("cy", group => group.playing["n"] = quest(["cy"], "saga")) == rule
  expect broken_rule("cy", group => group.playing["n"] = quest([])) == rule
  expect broken_rule("ann", group => group.playing["m"].party.players.push("ann")) == rule
  expect broken_rule("bo", group => group.playing["m"].starts = minute(-10)) == rule
}

test "only a player can change their own hours and wishes" {
  rule = "only a player can change their own hours and wishes"
  for (account, broken) in [("cy", none), ("ann", some(rule))] {
    expect broken_rule(account, group => group.clear_hours("cy")) == broken
    expect broken_rule(account, group => group.hours["cy"].from = minute(1)) == broken
    expect broken_rule(account, group => group.hours["cy"].hard_stop = minute(121)) == broken
    expect broken_rule(account, group => group.hours["cy"].games = []) == broken
    expect broken_rule(account, group => group.hours["cy"].games.reverse()) == broken
    expect broken_rule(account, group => group.hours["cy"].campaigns = []) == broken
    expect broken_rule(account, group => group.hours["cy"].nothing_else = true) == broken
  }

  // A wish goes with its game or its campaign, and hours go with their player.
  expect broken_rule("bo", group => group.remove_game("chess")) is none
  expect broken_rule("ann", group => group.end_campaign("ann", "saga")) is none
  expect broken_rule("ann", group => group.dismiss("ann", "cy")) is none
}

test "only a player can set or end their own break" {
  rule = "only a player can set or end their own break"
  for (account, broken) in [("cy", none), ("ann", some(rule))] {
    expect broken_rule(account, group => group.clear_break("cy")) == broken
    expect broken_rule(account, group => group.breaks["cy"].from = minute(91)) == broken
    expect broken_rule(account, group => group.breaks["cy"].until = minute(101)) == broken
  }

  dinner = Break { from: minute(60), until: minute(90) }
  expect broken_rule("bo", group => group.breaks["bo"] = dinner) is none
  expect broken_rule("ann", group => group.breaks["bo"] = dinner) == rule
}

test "only a player can take themselves out of a match" {
  rule = "only a player can take themselves out of a match"
  for (account, broken) in [("bo", none), ("cy", some(rule)), ("ann", some(rule))] {
    expect broken_rule(account, group => group.playing["m"].party.players = []) == broken
  }

  // A match may end, and a seat goes with its player.
  expect broken_rule("ann", group => group.playing.clear()) is none
  expect broken_rule("ann", group => {
    group.dismiss("ann", "bo")
    group.playing["m"] = quest([], "saga")
  }) is none
}

test "only a player can say what they own" {
  rule = "only a player can say what they own"
  for (account, broken) in [("cy", none), ("ann", some(rule))] {
    expect broken_rule(account, group => group.set_owned("cy", "quest", true)) == broken
    expect broken_rule(account, group => group.set_owned("cy", "chess", false)) == broken
    expect broken_rule(account, group => add_game(edit group, "golf", [2], 30, :own_copy, ["cy"]))
      == broken
  }

  expect broken_rule("ann", group => group.set_owned("zed", "quest", true)) == rule
}

test "only its regulars change a campaign, and the host may end it" {
  rule = "only its regulars change a campaign, and the host may end it"
  for (account, broken) in [("bo", none), ("ann", some(rule))] {
    expect broken_rule(account, group => group.campaigns["saga"].regulars.push("ann")) == broken
    expect broken_rule(account, group => group.campaigns["saga"].minutes = 5) == broken
    expect broken_rule(account, group => group.campaigns["saga"].game = "chess") == rule
  }

  expect broken_rule("ann", group => group.end_campaign("ann", "saga")) is none
  expect broken_rule("bo", group => group.end_campaign("ann", "saga")) == rule
}

fn add_zed(edit group: Group, invitation: Str) {
  group.invitations.swap_remove(invitation)
  group.players["zed"] = Player { account: "zed" }
}

test "an outsider can only join, and only by using up a good invitation" {
  rule = "only its players can change a group"
  expect broken_rule("zed", group => add_zed(edit group, "good")) is none
  expect broken_rule("zed", group => add_zed(edit group, each("expired", "made up"))) == rule
  for change in 0..5 {
    expect rule == broken_rule("zed", group => {
      add_zed(edit group, "good")
      match change {
        0 => group.title = "Mine"
        1 => group.remove_game("chess")
        2 => group.players["bo"].sat_out.sit(1)
        3 => group.players["zoe"] = Player { account: "zoe" }
        else => group.invitations["spare"] = minute(1)
      }
    })
  }

  expect not is_allowed("ann", state => state.groups.put("new", friends()))
}

test "only the host decides who else is in a group" {
  rule = "only the host decides who else is in a group"
  for account in [Name("ann"), Name("bo")] {
    broken = if account == "ann" { none } else { some(rule) }
    expect broken_rule(account, group => group.remove_player("cy")) == broken
    expect broken_rule(account, group => group.invitations["spare"] = minute(1)) == broken
    expect broken_rule(account, group => add_zed(edit group, "good")) == rule
    expect broken_rule(account, group => group.players["cy"].account = account) == rule
    expect broken_rule(account, group => group.host = "bo") == rule
    expect broken_rule(account, group => group.remove_player(account)) is none
  }

  expect not is_allowed("bo", state => state.groups.remove("g"))
}

fn book_ann_while_cy_waits(edit group: Group, minutes: Size) {
  group.players["cy"].sat_out.sit(minutes)
  group.plan = [quest(["ann"])]
}

test "a saved plan is fair" {
  expect broken_rule("ann", group => book_ann_while_cy_waits(edit group, 0)) is none
  expect broken_rule("ann", group => book_ann_while_cy_waits(edit group, 1))
    == "a saved plan follows every rule"
}
