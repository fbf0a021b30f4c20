// A match that's past its end with no word is taken to need as long again as it's overdue.
import json
import server/scenarios
import ./helpers { Friends, at, hours, party_json, set_clock, with_server }

// Ann and Bo start a duel at 19:00, which should end as Cy and Di come. Returns its path too.
fn with_a_duel(bo_stops: Str) -> (Friends, Text) {
  friends = Friends(["ann", "bo", "cy", "di"])
  friends.add_free_game("heist", [4], 30)
  friends.add_free_game("duel", [2], 30)
  friends.enter("ann", hours("19:00", "23:30", ["heist"]))
  friends.enter("bo", hours("19:00", bo_stops, ["heist"]))
  for name in ["cy", "di"] { friends.enter(name, hours("19:30", "23:30", ["heist"])) }
  set_clock("19:00")
  matches = "{friends.tonight}/matches"
  id = friends.clients["ann"].post(matches, party_json("duel", ["ann", "bo"])).text_at("id")
  (friends, "{matches}/{id}")
}

test "the longer a match is overdue, the later it's taken to end, up to three hours"
    with scenarios {
  with_server(() => {
    (friends, _) = with_a_duel("23:30")
    for (now, ends) in [
      ("19:30", "19:30"),
      ("19:33", "19:38"),
      ("19:45", "20:00"),
      ("20:00", "20:30"),
      ("21:30", "22:30"),
      ("22:28", "22:30"),
    ] {
      set_clock(now)
      expect friends.shown_to("cy").text_at("playing.0.ends") == at(ends)
    }

    set_clock("22:30")
    expect friends.shown_to("cy").int_at("playing.size") == 0
  })
}

test "those who wait for a match that nobody finishes get one of their own" with scenarios {
  with_server(() => {
    (friends, _) = with_a_duel("23:30")
    set_clock("20:00")
    shown = friends.shown_to("cy")
    expect shown.text_at("plan.0.game") == "duel" and shown.text_at("plan.0.starts") == at("20:00")
    expect shown.json_at("plan.0.players") == `["cy","di"]`
  })
}

test "who is kept late goes by the guess, which starts afresh from a reported end" with scenarios {
  with_server(() => {
    (friends, duel) = with_a_duel("20:15")
    set_clock("19:45")
    expect friends.shown_to("cy").json_at("playing.0.kept_late") == "[]"
    set_clock("20:00")
    expect friends.shown_to("cy").json_at("playing.0.kept_late") == `["bo"]`

    new_end = json.object().put("ends", at("20:10")).finish()
    expect friends.clients["bo"].put("{duel}/end", new_end).status() == 204
    for (now, ends, kept_late) in [("20:00", "20:10", "[]"), ("20:12", "20:17", `["bo"]`)] {
      set_clock(now)
      shown = friends.shown_to("cy")
      expect shown.text_at("playing.0.ends") == at(ends)
      expect shown.json_at("playing.0.kept_late") == kept_late
    }
  })
}
