import ./samples { add_campaign, add_game, group_of, minute, party }

fn chess(players: List<Name>, starts: Int) -> Booking {
  Booking { party: party("chess", players), starts: minute(starts), ends: minute(starts + 30) }
}

// Ann's match was due to end at minute 30.
fn passes(now: Int, plan: List<Booking>) -> Bool {
  var group = group_of(["ann", "bo", "cy"], 0, 120)
  add_game(edit group, "chess", [1, 2], 30)
  group.playing["m"] = chess(["ann"], 0)
  is_sound(Group { ..group, as_of: minute(now), plan })
}

test "a plan may have matches side by side, or back to back" {
  expect passes(0, [])
  expect passes(0, [chess(["bo"], 0), chess(["cy"], 0), chess(["ann", "bo"], 30)])
}

test "a plan is refused if any booking breaks a rule, is in the past, or overlaps another" {
  expect not passes(0, [chess(["bo"], 0), chess(["cy"], 91)])
  expect not passes(1, [chess(["bo"], 0)])
  expect not passes(0, [chess(["bo"], 29), chess(["cy", "bo"], 0)])
}

test "a plan waits for a match that's under way, even once it has overrun" {
  expect not passes(0, [chess(["ann"], 29)])
  expect not passes(40, [chess(["ann"], 49)])
  expect passes(40, [chess(["ann"], 50)])
}

// Ann has asked for their campaign, and either of its regulars may go on without the other.
fn with_saga(plan: List<Booking>) -> Group {
  var group = group_of(["ann", "bo"], 0, 120)
  add_game(edit group, "chess", [1, 2], 30)
  add_campaign(edit group, "saga", "chess", 30, ["ann", "bo"])
  for name in ["ann", "bo"] { group.set_permission(name, "saga", minute(120)) }
  group.hours["ann"].campaigns = ["saga"]
  Group { ..group, as_of: minute(0), plan }
}

fn saga(players: List<Name>, starts: Int) -> Booking {
  Booking { ..chess(players, starts), party: party("chess", players, "saga") }
}

test "a game that's for campaigns only is planned for nothing else" {
  var group = with_saga([saga(["ann", "bo"], 0), chess(["ann"], 30)])
  expect is_sound(group)
  group.games["chess"].campaigns_only = true
  expect not is_sound(group)
  group.plan.truncate(1)
  expect is_sound(group)
}

test "a missing player is planned for nothing" {
  var group = with_saga([each(saga(["ann"], 60), chess(["ann"], 60))])
  group.missing["bo"] = "ann"
  expect is_sound(group)
  group.missing["ann"] = "bo"
  expect not is_sound(group)
}

test "a session is only planned if one of its own players asked for it" {
  expect is_sound(with_saga([saga(["ann"], 0)]))
  expect not is_sound(with_saga([saga(["bo"], 0)]))
}

test "a campaign gets one session a night, whether the other is planned, under way or played" {
  group = with_saga([saga(["ann"], 60)])
  expect is_sound(group)
  expect not is_sound(Group { ..group, plan: [saga(["ann"], 0), saga(["ann"], 60)] })
  expect not is_sound(Group { ..group, playing: Map.of_pairs([("m", saga(["bo"], 0))]) })
  expect not is_sound(Group { ..group, played: [saga(["bo"], -60)] })
}

test "a campaign's next night begins 12 hours after its last session ends" {
  var group = with_saga([saga(["ann"], 60)])
  expect is_sound(Group { ..group, played: [saga(["bo"], 30 - 720)] })
  expect not is_sound(Group { ..group, played: [saga(["bo"], 31 - 720)] })

  // This one has overrun, so it's expected to end at minute 30.
  group.playing["m"] = saga(["bo"], -60)
  group.hours["ann"].hard_stop = minute(900)
  group.set_permission("bo", "saga", minute(900))
  expect is_sound(Group { ..group, plan: [saga(["ann"], 750)] })
  expect not is_sound(Group { ..group, plan: [saga(["ann"], 749)] })
}
