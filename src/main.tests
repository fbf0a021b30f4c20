// These tests run the real server on a simulated network, disk and clock.
import json
import tasks
import server/access_test { Customer }
import server/request_search
import server/scenarios { Reply, TestClient, anonymous, day, move_clock, power_loss, start, wait }
import server/two_worlds
import ./helpers {
  Five, at, break_json, five_friends, set_clock, accept, friend, hours, make_group, new_code,
  party_json, sign_up, with_server,
}

const first_four = `{"game":"heist","players":["ann","bo","cy","di"]}`

test "a plan, and the time that someone sat out, survive a power loss" with scenarios {
  with_server(() => {
    Five { tonight, clients, .. } = five_friends()
    ann = clients[0]
    set_clock("19:00")
    started = ann.post("{tonight}/matches", first_four).text_at("id")
    set_clock("19:30")
    _ = ann.post("{tonight}/matches/{started}/finish", "")
    before = ann.get(tonight)
    power_loss()
    start([])
    expect ann.get(tonight).body == before.body

    // The next evening, Ed still goes first.
    move_clock(day)
    next_day = `{"from":"2027-03-02T20:00:00Z","hard_stop":"2027-03-02T20:30:00Z"}`
    for client in clients { _ = client.put("{tonight}/my-hours", next_day) }
    expect ann.get(tonight).json_at("plan.0.players").contains("ed")
  })
}

test "when several start matches with the same players at once, only one begins" with scenarios {
  with_server(() => {
    Five { tonight, clients, .. } = five_friends()
    set_clock("19:00")
    parties = [first_four, first_four, `{"game":"heist","players":["bo","cy","di","ed"]}`]
    statuses = simulate(only: [], () => {
      tasks.map_index(3, i => clients[i].post("{tonight}/matches", parties[i]).status())
    })

    expect statuses.sorted() == [201, 409, 409]
    expect clients[0].get(tonight).int_at("playing.size") == 1
  })
}

test "whatever order reports and a word from their player come in, his word stands" with scenarios {
  with_server(() => {
    Five { tonight, clients, .. } = five_friends()
    set_clock("19:00")
    statuses = simulate(only: [], () => tasks.map_index(3, i => {
      if i < 2 { return clients[i].put("{tonight}/missing/ed", "").status() }
      clients[4].post("{tonight}/here", "").status()
    }))

    expect statuses[2] == 204 and statuses.all(status => status is 204 | 409)
    shown = clients[0].get(tonight)
    expect not shown.contains("reported_missing_by") and shown.json_at("plan").contains(`"ed"`)
  })
}

test "whatever fails, a hard stop that was acknowledged is kept, and planned for" with scenarios {
  set_time_limit(120s)
  with_server(() => {
    Five { tonight, clients, .. } = five_friends()
    replies = simulate(() => {
      tasks.map_index(2, i => clients[i].put("{tonight}/my-hours", hours("19:00", "20:00")))
    })

    shown = clients[0].get(tonight)
    is_early = [0, 1].map(i => shown.text_at("players.{i}.hard_stop") == at("20:00"))
    for i, reply in replies {
      if reply.end is :status(204) { expect is_early[i] }
    }

    // Once two of the five have gone, there's no party of four.
    expect shown.int_at("plan.size") == if is_early.has(false) { 4 } else { 2 }
  })
}

test "an old session needs the password to delete the account" with scenarios {
  with_server(() => {
    ann = sign_up("ann")
    wait(day)
    expect ann.delete("/me").status() == 403
    expect ann.call("DELETE", "/me", `{"password":"ann password"}`).status() == 204
  })
}

// The next two tests find each route by themselves, and copy the requests that are sent here.
fn set_up_customer(name: Str) -> Customer {
  host = sign_up(name)
  group = make_group(host, name)
  (leaver, player) = (friend(host, group, "{name}-3"), friend(host, group, "{name}-2"))
  games: List<Text> = ["{name}-race", "{name}-quest"]
  campaigns: List<Text> = ["{name}-season", "{name}-saga"]
  regulars: List<Text> = [name, "{name}-2"]
  for i, game in games {
    _ = host.put("{group}/games/{game}", `{"party_sizes":[1,2],"minutes":30}`)
    for owner in [host, player] { _ = owner.put("{group}/games/{game}/my-copy", "") }
    campaign = "{group}/campaigns/{campaigns[i]}"
    form = json.object().put("game", game).put("minutes", 60).put("regulars", regulars)
    _ = host.put(campaign, form.finish())
    _ = host.put("{campaign}/my-permission", `{"until":"2027-03-08T00:00:00Z"}`)
  }

  for client in [host, player] {
    _ = client.put("{group}/tonight/my-hours", hours("09:00", "12:00", games, campaigns))
    _ = client.put("{group}/tonight/my-break", break_json("11:00", "11:30"))
  }

  matches = "{group}/tonight/matches"
  session =
    json.object().put("game", games[0]).put("campaign", campaigns[0]).put("players", regulars)
  started = "{matches}/{host.post(matches, session.finish()).text_at("id")}"
  _ = host.put("{started}/end", json.object().put("ends", at("10:30")).finish())
  _ = host.post("{started}/finish", "")
  _ = player.put("{group}/tonight/missing/{name}", "")
  _ = player.post("{group}/tonight/here", "")
  shared = player.post(matches, party_json(games[0], regulars)).text_at("id")
  _ = host.delete("{matches}/{shared}/me")
  Customer {
    people: [host, player, leaver],
    refused: [
      (player, "POST /groups/:id/invitations"),
      (player, "DELETE /groups/:id/players/:name"),
    ],
    leavers: [(leaver, host.new_request("DELETE", "{group}/players/{name}-3", ""))],
  }
}

test "each route keeps groups apart" with scenarios {
  set_time_limit(5m)

  // An invitation works for whoever holds its code.
  access_test.run(with_server, set_up_customer, [:shared_input("POST /groups/:id/players", "code")])
}

// Sets up a game and a campaign under the same names in any group, and starts a session.
fn begin_an_evening(client: TestClient, group: Str, name: Str) -> Reply {
  players: List<Text> = [name]
  campaign = json.object().put("game", "quest").put("minutes", 60).put("regulars", players)
  session = json.object().put("game", "quest").put("campaign", "saga").put("players", players)
  replies = [
    client.put("{group}/games/quest", `{"party_sizes":[1,2],"minutes":30}`),
    client.put("{group}/games/quest/my-copy", ""),
    client.put("{group}/campaigns/saga", campaign.finish()),
    client.put("{group}/tonight/my-hours", hours("09:00", "11:00", ["quest"], ["saga"])),
    client.put("{group}/tonight/my-break", break_json("10:30", "11:00")),
    client.put("{group}/tonight/missing/{name}", ""),
  ]

  expect replies.all(reply => reply.status() == 204)
  client.post("{group}/tonight/matches", session.finish())
}

test "an outsider can't tell that a group exists" with scenarios {
  set_time_limit(5m)
  two_worlds.run(with_server, worlds => {
    (ann, bo, zed) = (sign_up("ann"), sign_up("bo"), sign_up("zed"))
    made = worlds.secretly(owner: ann, outsiders: [zed, anonymous()], () => {
      reply = ann.post("/groups", `{"title":"Friends","my_name":"ann"}`)
      group = "/groups/{reply.text_at("id")}"
      expect accept(bo, group, new_code(ann, group), "bo").status() == 201
      expect begin_an_evening(ann, group, "ann").status() == 201
      reply
    })

    hidden = "/groups/{made.text_at("id")}"
    _ = accept(zed, hidden, "a guess", "ann")
    own = make_group(zed, "ann")
    started = begin_an_evening(zed, own, "ann").text_at("id")
    for group in [hidden, own] { _ = zed.delete("{group}/tonight/matches/{started}/me") }
  })
}

test "what a group does is hidden from someone it removed, who's in another with its host"
    with scenarios {
  set_time_limit(5m)
  two_worlds.run(with_server, worlds => {
    ann = sign_up("ann")
    hidden = make_group(ann, "ann")
    (bo, spare) = (friend(ann, hidden, "bo"), new_code(ann, hidden))
    expect ann.delete("{hidden}/players/bo").status() == 204
    shared = make_group(bo, "bo")
    expect accept(ann, shared, new_code(bo, shared), "ann").status() == 201
    started =
      worlds.secretly(owner: ann, outsiders: [bo], () => begin_an_evening(ann, hidden, "ann"))

    _ = accept(bo, hidden, spare, "bo")
    _ = bo.post("{hidden}/tonight/matches/{started.text_at("id")}/finish", "")
    _ = bo.delete("{hidden}/tonight/matches/{started.text_at("id")}/me")
    _ = begin_an_evening(ann, shared, "ann")
  })
}

test "no sequence of requests breaks a rule" (seed: request_search.Seed) with scenarios {
  set_time_limit(5m)
  request_search.run(with_server, seed, set_up_customer)
}
