import ./samples {
  add_break, add_campaign, add_game, add_player, group_of, minute, party, thursday,
}
import ./sitting_out { SatOut }

fn friends() -> Group {
  var group = group_of(["ann", "bo", "cy"], 0, 120)
  add_game(edit group, "chess", [1, 2], 30)
  catch_up(edit group, minute(0))
  group
}

test "a match can't start with someone who's still playing, or too late for their hard stop" {
  var group = friends()
  _ = start(edit group, "ann", "m", party("chess", ["ann", "bo"]))
  catch_up(edit group, minute(91))
  expect start(edit group, "cy", "n", party("chess", ["cy"])) fails e and e.status == 409
  catch_up(edit group, minute(90))
  expect start(edit group, "cy", "n", party("chess", ["cy", "bo"])) fails e and e.status == 409
  expect start(edit group, "bo", "n", party("chess", ["cy"])) fails e and e.status == 403
  expect start(edit group, "cy", "n", party("chess", ["cy"])).ends == minute(120)
}

test "a campaign can't go on in two parties at once" {
  var group = friends()
  add_campaign(edit group, "saga", "chess", 60, ["ann", "bo"])
  for name in ["ann", "bo"] { group.set_permission(name, "saga", minute(120)) }
  _ = start(edit group, "ann", "m", party("chess", ["ann"], "saga"))
  expect start(edit group, "bo", "n", party("chess", ["bo"], "saga")) fails e and e.status == 409
}

test "a false start leaves no record, and a match that nobody finishes ends by itself" {
  var group = friends()
  _ = start(edit group, "bo", "m", party("chess", ["bo"]))
  expect finish(edit group, "cy", "m") fails e and e.status == 403
  finish(edit group, "bo", "m")
  expect group.played.is_empty()

  _ = start(edit group, "bo", "m", party("chess", ["bo"]))
  catch_up(edit group, minute(30 + 179))
  expect group.playing.size == 1
  catch_up(edit group, minute(30 + 180))
  expect group.playing.is_empty() and group.played.size == 1
  catch_up(edit group, minute(120) + 12h)
  expect group.played.is_empty() and group.hours.is_empty()
}

fn sat_out(group: Group, name: Name) -> (Int, Int) {
  SatOut { since_last_match, recently } = group.players[name].sat_out
  (since_last_match, recently)
}

test "sitting out is time online without a match, while others have one" {
  var group = friends()
  add_player(edit group, "di", 25, 35)
  catch_up(edit group, minute(10))
  _ = start(edit group, "ann", "m", party("chess", ["ann", "bo"]))
  catch_up(edit group, minute(20))
  catch_up(edit group, minute(50))
  finish(edit group, "ann", "m")
  catch_up(edit group, minute(60))
  expect sat_out(group, "ann") == (0, 0)
  expect sat_out(group, "cy") == (40, 40)
  expect sat_out(group, "di") == (10, 10)

  // Playing ends the wait, and the rest fades by the week.
  _ = start(edit group, "cy", "n", party("chess", ["cy"]))
  catch_up(edit group, minute(65))
  finish(edit group, "cy", "n")
  expect sat_out(group, "cy") == (0, 40) and sat_out(group, "ann") == (5, 5)
  catch_up(edit group, minute(65) + 24h * 14)
  expect sat_out(group, "cy") == (0, 10)
}

test "a break isn't sitting out, and takes back no minute that was already counted" {
  var group = friends()
  _ = start(edit group, "ann", "m", party("chess", ["ann"]))
  catch_up(edit group, minute(10))
  add_break(edit group, "bo", 0, 25)
  add_break(edit group, "cy", 15, 20)
  catch_up(edit group, minute(each(10, 17, 25)))
  catch_up(edit group, minute(30))
  expect sat_out(group, "bo") == (15, 15) and sat_out(group, "cy") == (25, 25)
}

test "a report can be undone even if the clock is set back to long before the player's hours" {
  var group = friends()
  group.report_missing("ann", "bo")
  catch_up(edit group, minute(-61))
  group.say_here("bo")
  expect group.missing.is_empty() and group.hours["bo"].from == minute(0)
}

test "only what was sat out before Thursday began is halved" {
  var group = group_of(["ann", "bo"], thursday - 20, thursday + 60)
  add_game(edit group, "chess", [1], 30)
  catch_up(edit group, minute(thursday - 20))
  _ = start(edit group, "ann", "m", party("chess", ["ann"]))
  catch_up(edit group, minute(thursday + 10))
  expect sat_out(group, "bo") == (20, 20)
}

test "hours that are entered late, or a clock that's set back, earn nothing" {
  var group = friends()
  _ = start(edit group, "ann", "m", party("chess", ["ann"]))
  catch_up(edit group, minute(20))
  add_player(edit group, "di", 0, 120)
  catch_up(edit group, minute(25))
  catch_up(edit group, minute(15))
  expect sat_out(group, "di") == (5, 5)
}
