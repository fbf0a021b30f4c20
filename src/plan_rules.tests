import ./samples { add_game, group_of, minute, party }

fn chess(players: List<Name>, starts: Int) -> Booking {
  Booking { party: party("chess", players), starts: minute(starts), ends: minute(starts + 30) }
}

// Ann's match was due to end at minute 30.
fn passes(now: Int, plan: List<Booking>) -> Bool {
  var group = group_of(["ann", "bo", "cy"], 0, 120)
  add_game(edit group, "chess", [1, 2], 30)
  group.playing["m"] = chess(["ann"], 0)
  is_sound(Group { ..group, as_of: minute(now), plan })
}

test "a plan may have matches side by side, or back to back" {
  expect passes(0, [])
  expect passes(0, [chess(["bo"], 0), chess(["cy"], 0), chess(["ann", "bo"], 30)])
}

test "a plan is refused if any booking breaks a rule, is in the past, or overlaps another" {
  expect not passes(0, [chess(["bo"], 0), chess(["cy"], 91)])
  expect not passes(1, [chess(["bo"], 0)])
  expect not passes(0, [chess(["bo"], 29), chess(["cy", "bo"], 0)])
}

test "a plan waits for a match that's under way, even once it has overrun" {
  expect not passes(0, [chess(["ann"], 29)])
  expect not passes(40, [chess(["ann"], 44)])
  expect passes(40, [chess(["ann"], 45)])
}
