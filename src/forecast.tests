import ./samples { add_player, group_of, minute, party, thursday }

fn chess(players: List<Name>, starts: Int, ends: Int) -> Booking {
  Booking { party: party("chess", players), starts: minute(starts), ends: minute(ends) }
}

// The minutes since their last match, and in all.
fn forecast(group: Group, name: Name, time: Int) -> (Int, Int) {
  timeline = Timeline.of(group)
  at = timeline.times.find(time) else panic("nothing happens then")
  sat_out = timeline.sat_out(group, name, matches_of(group, name))[at]
  (sat_out.since_last_match, sat_out.recently)
}

test "a player sits out while they're online and others play, until their own match" {
  var group = Group { ..group_of(["ann", "bo"], 0, 120), as_of: minute(0) }
  add_player(edit group, "cy", 10, 50)
  group.players["bo"].sat_out = SatOut { since_last_match: 1, recently: 2 }
  group.playing["m"] = chess(["ann"], -10, 20)
  group.plan = [chess(["bo"], 30, 60)]
  expect forecast(group, "bo", 0) == (1, 2)
  expect forecast(group, "bo", 30) == (21, 22)
  expect forecast(group, "bo", 60) == (0, 22)
  expect forecast(group, "ann", 120) == (30, 30)
  expect forecast(group, "cy", 120) == (30, 30)
}

test "a match that has overrun counts until it's expected to end" {
  var group = Group { ..group_of(["ann", "bo"], 0, 120), as_of: minute(0) }
  group.playing["m"] = chess(["ann"], -40, -10)
  expect forecast(group, "bo", 120) == (10, 10)
}

test "only what's sat out before Thursday begins is halved" {
  var group = group_of(["ann", "bo"], thursday - 21, thursday + 60)
  group.as_of = minute(thursday - 21)
  group.plan = [chess(["ann"], thursday - 21, thursday + 9)]
  expect forecast(group, "bo", 21) == (10, 10)
  expect forecast(group, "bo", 30) == (19, 19)
}
