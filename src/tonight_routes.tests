import server/scenarios
import ./helpers {
  Five, at, five_friends, friend, hours, make_group, party_json, set_clock, sign_up, with_server,
}

with scenarios

test "hours are kept in whole minutes, rounded inward" {
  with_server(() => {
    ann = sign_up("ann")
    tonight = "{make_group(ann, "ann")}/tonight"
    given = `{"from":"2027-03-01T20:00:10+01:00","hard_stop":"2027-03-01T22:30:50Z"}`
    expect ann.put("{tonight}/my-hours", given).status() == 204
    expect ann.get(tonight).text_at("players.0.from") == "2027-03-01T19:01:00.000Z"
    expect ann.get(tonight).text_at("players.0.hard_stop") == "2027-03-01T22:30:00.000Z"
    expect ann.delete("{tonight}/my-hours").status() == 204
    expect ann.get(tonight).int_at("players.size") == 0
  })
}

test "hours that make no sense are refused" {
  with_server(() => {
    ann = sign_up("ann")
    path = "{make_group(ann, "ann")}/tonight/my-hours"
    expect ann.put(path, hours("21:00", "19:00")).text_at("error") == "no_time"
    expect ann.put(path, hours("07:00", "08:00")).text_at("error") == "in_the_past"
    expect ann.put(path, hours("19:00", "21:00", ["chess"])).text_at("error") == "unknown_game"
    distant = `{"from":"9999-12-31T20:00:00Z","hard_stop":"9999-12-31T23:59:59Z"}`
    expect ann.put(path, distant).text_at("error") == "too_far"
  })
}

test "a wish goes with its game, and hours go with their player" {
  with_server(() => {
    ann = sign_up("ann")
    group = make_group(ann, "ann")
    bo = friend(ann, group, "bo")
    _ = ann.put("{group}/games/chess", `{"party_sizes":[2],"minutes":20}`)
    expect bo.put("{group}/tonight/my-hours", hours("19:00", "21:00", ["chess"])).status() == 204
    _ = ann.delete("{group}/games/chess")
    expect ann.get("{group}/tonight").json_at("players.0.games") == "[]"
    _ = bo.delete("{group}/me")
    expect ann.get("{group}/tonight").int_at("players.size") == 0
  })
}

test "an overrun past a hard stop is recorded, and says who is kept late" {
  with_server(() => {
    ann = sign_up("ann")
    group = make_group(ann, "ann")
    (bo, tonight) = (friend(ann, group, "bo"), "{group}/tonight")
    _ = ann.put("{group}/games/chess", `{"party_sizes":[2],"minutes":30,"access":"free"}`)
    _ = ann.put("{tonight}/my-hours", hours("19:00", "22:00"))
    _ = bo.put("{tonight}/my-hours", hours("19:00", "19:40"))
    pair = party_json("chess", ["ann", "bo"])
    expect bo.post("{tonight}/matches", pair).text_at("error") == "outside_hours"

    set_clock("19:00")
    started = "{tonight}/matches/{bo.post("{tonight}/matches", pair).text_at("id")}"
    expect ann.get(tonight).json_at("playing.0.kept_late") == "[]"
    expect bo.put("{started}/end", json.object().put("ends", at("18:00")).finish()).status() == 400
    expect bo.put("{started}/end", json.object().put("ends", at("19:45")).finish()).status() == 204
    expect ann.get(tonight).json_at("playing.0.kept_late") == `["bo"]`

    set_clock("19:50")
    expect ann.get(tonight).text_at("playing.0.ends") == at("19:55")
    expect ann.post("{started}/finish", "").status() == 204
    expect ann.get(tonight).text_at("played.0.ends") == at("19:50")
  })
}

test "an overrun replans the evening, and the fifth friend plays next" {
  with_server(() => {
    Five { tonight, clients, .. } = five_friends()
    ann = clients[0]
    expect ann.get(tonight).int_at("plan.size") == 4

    set_clock("19:00")
    four = party_json("heist", ["di", "cy", "bo", "ann"])
    started = "{tonight}/matches/{ann.post("{tonight}/matches", four).text_at("id")}"
    _ = ann.put("{started}/end", json.object().put("ends", at("19:50")).finish())
    told = ann.get(tonight)
    expect told.int_at("plan.size") == 2 and told.text_at("plan.0.starts") == at("19:50")
    expect told.json_at("plan.0.players").contains("ed")

    // It runs on without a word, until there's only time for one more.
    set_clock("20:10")
    silent = ann.get(tonight)
    expect silent.int_at("plan.size") == 1 and silent.text_at("plan.0.starts") == at("20:30")
    expect silent.int_at("players.4.minutes_waiting") == 70
  })
}

test "a change of hours, of a game or of the group replans the evening" {
  with_server(() => {
    Five { group, tonight, clients } = five_friends()
    ann = clients[0]
    _ = clients[4].delete("{group}/me")
    expect not ann.get(tonight).contains(`"ed"`)
    _ = clients[3].put("{tonight}/my-hours", hours("19:00", "20:29"))
    expect ann.get(tonight).int_at("plan.size") == 2
    _ = ann.put("{group}/games/heist", `{"party_sizes":[4],"minutes":30}`)
    expect ann.get(tonight).int_at("plan.size") == 0
  })
}

test "after sitting out a game that he doesn't own, the fifth friend plays for the rest" {
  with_server(() => {
    Five { group, tonight, clients } = five_friends()
    ann = clients[0]
    _ = ann.put("{group}/games/heist", `{"party_sizes":[4],"minutes":30}`)
    _ = ann.put("{group}/games/cards", `{"party_sizes":[2,3,4],"minutes":30,"access":"free"}`)
    _ = clients[4].put("{tonight}/my-hours", hours("19:00", "22:00", ["cards"]))
    for owner in clients[..4] {
      _ = owner.put("{group}/games/heist/my-copy", "")
      _ = owner.put("{tonight}/my-hours", hours("19:00", "22:00", ["heist"]))
    }

    set_clock("19:00")
    four = party_json("heist", ["ann", "bo", "cy", "di"])
    started = ann.post("{tonight}/matches", four).text_at("id")
    set_clock("19:40")
    _ = ann.post("{tonight}/matches/{started}/finish", "")
    told = ann.get(tonight)
    expect told.int_at("players.4.minutes_waiting") == 40 and told.int_at("plan.size") == 8
    for round, clock in ["19:40", "20:10", "20:40", "21:10"] {
      parties = ["plan.{2 * round}", "plan.{2 * round + 1}"]
      expect parties.map(party => told.int_at("{party}.players.size")).sorted() == [2, 3]
      for party in parties {
        expect told.text_at("{party}.game") == "cards"
        expect told.text_at("{party}.starts") == at(clock)
      }
    }
  })
}

test "last night's session doesn't keep a campaign out of tomorrow evening's plan" {
  with_server(() => {
    ann = sign_up("ann")
    group = make_group(ann, "ann")
    tonight = "{group}/tonight"
    _ = ann.put("{group}/games/quest", `{"party_sizes":[1],"minutes":60,"access":"free"}`)
    _ = ann.put("{group}/campaigns/saga", `{"game":"quest","minutes":60,"regulars":["ann"]}`)
    _ = ann.put("{tonight}/my-hours", hours("21:00", "23:00", [], ["saga"]))
    set_clock("21:00")
    session = `{"game":"quest","campaign":"saga","players":["ann"]}`
    started = ann.post("{tonight}/matches", session).text_at("id")
    set_clock("22:00")
    _ = ann.post("{tonight}/matches/{started}/finish", "")
    expect not ann.get(tonight).json_at("plan").contains("saga")

    tomorrow =
      `{"from":"2027-03-02T19:00:00Z","hard_stop":"2027-03-02T20:00:00Z","campaigns":["saga"]}`
    expect ann.put("{tonight}/my-hours", tomorrow).status() == 204
    expect ann.get(tonight).json_at("plan").contains("saga")
  })
}
