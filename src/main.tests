// These tests run the real server on a simulated network, disk and clock.
import json
import server/access_test { Customer }
import server/request_search
import server/scenarios { day, kill, start, wait }
import ./helpers { at, friend, hours, make_group, party_json, sign_up, with_server }

test "a group survives a crash" with scenarios {
  with_server(() => {
    ann = sign_up("ann")
    group = make_group(ann, "ann")
    kill()
    start([])
    expect ann.get(group).text_at("host") == "ann"
  })
}

test "an old session needs the password to delete the account" with scenarios {
  with_server(() => {
    ann = sign_up("ann")
    wait(day)
    expect ann.delete("/me").status() == 403
    expect ann.call("DELETE", "/me", `{"password":"ann password"}`).status() == 204
  })
}

// The next two tests find each route by themselves, and copy the requests that are sent here.
fn set_up_customer(name: Str) -> Customer {
  host = sign_up(name)
  group = make_group(host, name)
  (leaver, player) = (friend(host, group, "{name}-3"), friend(host, group, "{name}-2"))
  games: List<Text> = ["{name}-race", "{name}-quest"]
  campaigns: List<Text> = ["{name}-season", "{name}-saga"]
  regulars: List<Text> = [name, "{name}-2"]
  for i, game in games {
    _ = host.put("{group}/games/{game}", `{"party_sizes":[1,2],"minutes":30}`)
    for owner in [host, player] { _ = owner.put("{group}/games/{game}/my-copy", "") }
    campaign = "{group}/campaigns/{campaigns[i]}"
    form = json.object().put("game", game).put("minutes", 60).put("regulars", regulars)
    _ = host.put(campaign, form.finish())
    _ = host.put("{campaign}/my-permission", `{"until":"2027-03-08T00:00:00Z"}`)
  }

  for client in [host, player] {
    _ = client.put("{group}/tonight/my-hours", hours("09:00", "12:00", games, campaigns))
  }

  matches = "{group}/tonight/matches"
  session =
    json.object().put("game", games[0]).put("campaign", campaigns[0]).put("players", regulars)
  started = "{matches}/{host.post(matches, session.finish()).text_at("id")}"
  _ = host.put("{started}/end", json.object().put("ends", at("10:30")).finish())
  _ = host.post("{started}/finish", "")
  _ = player.post(matches, party_json(games[0], ["{name}-2"]))
  Customer {
    people: [host, player, leaver],
    refused: [
      (player, "POST /groups/:id/invitations"),
      (player, "DELETE /groups/:id/players/:name"),
    ],
    leavers: [(leaver, host.new_request("DELETE", "{group}/players/{name}-3", ""))],
  }
}

test "each route keeps groups apart" with scenarios {
  set_time_limit(5m)

  // An invitation works for whoever holds its code.
  access_test.run(with_server, set_up_customer, [:shared_input("POST /groups/:id/players", "code")])
}

test "no sequence of requests breaks a rule" (seed: request_search.Seed) with scenarios {
  set_time_limit(5m)
  request_search.run(with_server, seed, set_up_customer)
}
