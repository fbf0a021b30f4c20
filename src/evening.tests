import ./samples { add_campaign, add_game, group_of, minute, party }

fn friends() -> Group {
  var group = group_of(["ann", "bo", "cy"], 0, 120)
  add_game(edit group, "chess", [1, 2], 30)
  catch_up(edit group, minute(0))
  group
}

test "a match can't start with someone who's still playing, or too late for their hard stop" {
  var group = friends()
  _ = start(edit group, "ann", "m", party("chess", ["ann", "bo"]))
  catch_up(edit group, minute(91))
  expect start(edit group, "cy", "n", party("chess", ["cy"])) fails e and e.status == 409
  catch_up(edit group, minute(90))
  expect start(edit group, "cy", "n", party("chess", ["cy", "bo"])) fails e and e.status == 409
  expect start(edit group, "bo", "n", party("chess", ["cy"])) fails e and e.status == 403
  expect start(edit group, "cy", "n", party("chess", ["cy"])).ends == minute(120)
}

test "a campaign can't go on in two parties at once" {
  var group = friends()
  add_campaign(edit group, "saga", "chess", 60, ["ann", "bo"])
  for name in ["ann", "bo"] { group.set_permission(name, "saga", minute(120)) }
  _ = start(edit group, "ann", "m", party("chess", ["ann"], "saga"))
  expect start(edit group, "bo", "n", party("chess", ["bo"], "saga")) fails e and e.status == 409
}

test "a false start leaves no record, and a match that nobody finishes ends by itself" {
  var group = friends()
  _ = start(edit group, "bo", "m", party("chess", ["bo"]))
  expect finish(edit group, "cy", "m") fails e and e.status == 403
  finish(edit group, "bo", "m")
  expect group.played.is_empty()

  _ = start(edit group, "bo", "m", party("chess", ["bo"]))
  catch_up(edit group, minute(30 + 179))
  expect group.playing.size == 1
  catch_up(edit group, minute(30 + 180))
  expect group.playing.is_empty() and group.played.size == 1
  catch_up(edit group, minute(120) + 12h)
  expect group.played.is_empty() and group.hours.is_empty()
}
