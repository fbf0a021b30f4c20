// Runs the largest group that the limits allow through the built server: 24 players, 100 games of
// every party size, 20 campaigns and 23 hours.
//
// This runs in an empty folder, with the program's path in PROGRAM, a free port in PORT, and its
// address in URL.
import exec
import json { Json }
import unix
import web
import ./largest {
  Made, Tonight, add_games, campaign_count, game_count, make_group, names, player_count, put,
  sign_up, start,
}

data Shown is Json { players: List<Text> }

// The last player closes their account, which replans each of many large groups. A change to
// another group shouldn't have to wait for them all.
fn close_an_account(players: [Text], clients: [web.Client], games: [Text]) {
  (host, leaver, now) = (clients[0], players.size - 1, Clock.now())
  quiet = make_group(players[..1], clients)
  ids = List.filled_by(20, _ => make_group(players, clients))
  for id in ids {
    add_games(host, id, games, [player_count - 3])
    for i, client in clients {
      hours = json.object().put("from", "{now - 5m}").put("hard_stop", "{now + 23h - 3m * i}")
      put(client, "/groups/{id}/tonight/my-hours", hours.finish())
    }
  }

  began = Clock.monotonic()
  password = `{"password":"a long password"}`
  _ = clients[leaver].request("/me", web.Request {
    method: "DELETE",
    body: :bytes("application/json", password.bytes),
  })

  var longest_wait = 0s
  while ids.any(id => host.get_json<Shown>("/groups/{id}").players.has(players[leaver])) {
    if Clock.monotonic() - began > 60s { panic("a closed account is still in a group") }
    asked = Clock.monotonic()
    add_games(host, quiet, games[..1], [1])
    longest_wait = max(longest_wait, Clock.monotonic() - asked)
  }

  took = Clock.monotonic() - began
  Console.print("closing an account took {took}, and kept a change waiting for {longest_wait}")
  if longest_wait > took / 2 { panic("closing an account held up the other groups") }
}

fn main() {
  var server = start()
  (players, games) = (names("player", player_count), names("game", game_count))
  campaigns = names("campaign", campaign_count)
  clients = players.map(sign_up)
  (host, id) = (clients[0], make_group(players, clients))
  add_games(host, id, games, List.filled_by(player_count, i => i + 1))
  for i, campaign in campaigns {
    form = json.object().put("game", games[i]).put("minutes", 30).put("regulars", players)
    put(host, "/groups/{id}/campaigns/{campaign}", form.finish())
  }

  now = Clock.now()
  began = Clock.monotonic()
  for i, client in clients {
    hours = json.object()
      .put("from", "{now + 7m * i - 5m}")
      .put("hard_stop", "{now + 23h - 3m * i}")
      .put("games", games[i..] + games[..i])
      .put("campaigns", campaigns)
    put(client, "/groups/{id}/tonight/my-hours", hours.finish())
  }

  Console.print("a replan took {(Clock.monotonic() - began) / player_count} on average")

  tonight = host.get_json<Tonight>("/groups/{id}/tonight")
  if tonight.plan.count(booked => booked.campaign is not none) != campaign_count {
    panic("a campaign wasn't booked")
  }

  // With only games for one, there are thousands of matches to book.
  add_games(host, id, games, [1])
  longest = host.get_json<Tonight>("/groups/{id}/tonight")
  if not longest.is_plan_cut_short { panic("the plan isn't as long as a plan can be") }
  first = longest.plan[0]
  _ = host.post_json<Made>("/groups/{id}/tonight/matches", json.encode(first))

  // The match is really on the disk.
  _ = exec.stop(server, :kill, 0s)
  server = start()
  if host.get_json<Tonight>("/groups/{id}/tonight").playing != [first] {
    panic("the match is lost")
  }

  // Each game suits just 13 of them, so whoever is left out only gets a turn by a change of game.
  add_games(host, id, games, [13])
  for i, client in clients {
    listed = List.filled_by(game_count, j => j).filter(j => (i + j) % player_count < 13)
    hours = json.object()
      .put("from", "{now - 5m}")
      .put("hard_stop", "{now + 23h}")
      .put("games", listed.map(j => games[j]))
      .put("nothing_else", true)
    put(client, "/groups/{id}/tonight/my-hours", hours.finish())
  }

  turns = host.get_json<Tonight>("/groups/{id}/tonight").plan
  if not players.all(name => turns.any(booked => booked.players.has(name))) {
    panic("someone never gets a turn")
  }

  close_an_account(players, clients, games)

  // On Windows, :term is a kill.
  stopped = exec.stop(server, :term, 10s)
  if stopped is not :exited(0) and Process.system() is not :windows {
    panic("the server didn't stop cleanly")
  }
}
