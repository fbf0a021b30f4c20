import ./samples { add_break, add_campaign, add_game, group_of, minute, party }

fn friends() -> Group {
  var group = group_of(["ann", "bo", "cy"], 0, 120)
  add_game(edit group, "chess", [2], 30, :own_copy, ["ann", "bo"])
  add_game(edit group, "quiz", [2, 3], 30, :one_copy, ["ann"])
  add_game(edit group, "quest", [1, 2, 3], 30)
  add_campaign(edit group, "saga", "quest", 60, ["ann", "bo"])
  group
}

fn refusal_of(group: Group, party: Party, starts: Int, ends: Int) -> Refusal? {
  refusal(group, Booking { party, starts: minute(starts), ends: minute(ends) })
}

test "a party has an allowed size, and access to its game" {
  group = friends()
  expect refusal_of(group, party("chess", ["ann", "bo"]), 0, 30) is none
  expect refusal_of(group, party("chess", []), 0, 30) == :wrong_size
  expect refusal_of(group, party("chess", ["ann", "ann"]), 0, 30) == :listed_twice
  expect refusal_of(group, party("chess", ["ann", "cy"]), 0, 30) == :no_access
  expect refusal_of(group, party("quiz", ["cy", "ann"]), 0, 30) is none
  expect refusal_of(group, party("quiz", ["cy", "bo"]), 0, 30) == :no_access
  expect refusal_of(group, party("golf", ["ann", "bo"]), 0, 30) == :unknown_game
}

test "a match may end at a hard stop, but not after it" {
  (group, pair) = (friends(), party("chess", ["ann", "bo"]))
  expect refusal_of(group, pair, 90, 120) is none
  expect refusal_of(group, pair, 91, 121) == :outside_hours
  expect refusal_of(group, pair, 91, 120) == :wrong_length
  expect refusal_of(group, pair, -1, 29) == :outside_hours
  expect refusal_of(group, party("quest", ["zed"]), 0, 30) == :outside_hours
}

test "a match may end as a break begins or start as it ends, but not overlap it" {
  var group = friends()
  add_break(edit group, "bo", 50, 55)
  for starts in 0..=90 {
    expect refusal_of(group, party("chess", ["ann", "bo"]), starts, starts + 30)
      == if starts <= 20 or starts >= 55 { none } else { some(Refusal.outside_hours) }
  }
}

test "a campaign needs each regular, or their permission for the whole session" {
  var group = friends()
  alone = party("quest", ["ann"], "saga")
  expect refusal_of(group, party("quest", ["bo", "ann"], "saga"), 0, 60) is none
  expect refusal_of(group, party("quest", ["ann", "bo", "cy"], "saga"), 0, 60) == :not_regular
  expect refusal_of(group, party("chess", ["ann", "bo"], "saga"), 0, 60) == :unknown_campaign
  expect refusal_of(group, alone, 0, 60) == :regular_missing

  group.set_permission("bo", "saga", minute(60))
  expect refusal_of(group, alone, 0, 60) is none
  expect refusal_of(group, alone, 1, 61) == :regular_missing
}

test "someone who wants nothing else only plays what they listed" {
  var group = friends()
  group.hours["ann"].games = ["quest"]
  group.hours["ann"].nothing_else = true
  expect refusal_of(group, party("quest", ["ann", "bo"]), 0, 30) is none
  expect refusal_of(group, party("chess", ["ann", "bo"]), 0, 30) == :unwanted
  expect refusal_of(group, party("quest", ["ann", "bo"], "saga"), 0, 60) == :unwanted
}
