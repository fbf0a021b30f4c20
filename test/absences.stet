// Has every player of the largest group come early, take a break, go missing and leave a match on
// the built server.
import exec
import json
import ./largest {
  Made, Tonight, add_games, campaign_count, change, game_count, make_group, names, player_count,
  put, sign_up, start,
}

fn main() {
  server = start()
  (players, games) = (names("player", player_count), names("game", game_count))
  campaigns = names("campaign", campaign_count)
  clients = players.map(sign_up)
  (host, id) = (clients[0], make_group(players, clients))
  add_games(host, id, games, List.filled_by(player_count, i => i + 1))
  for i, campaign in campaigns {
    form = json.object().put("game", games[i]).put("minutes", 30).put("regulars", players)
    put(host, "/groups/{id}/campaigns/{campaign}", form.finish())
  }

  // Every other player is early, and the rest are due.
  now = Clock.now()
  for i, client in clients {
    hours = json.object()
      .put("from", "{if i % 2 == 0 { now + 30m + 1m * i } else { now - 5m }}")
      .put("hard_stop", "{now + 23h - 3m * i}")
      .put("games", games[i..] + games[..i])
      .put("campaigns", campaigns)
    put(client, "/groups/{id}/tonight/my-hours", hours.finish())
  }

  for i, client in clients {
    pause = json.object().put("from", "{now + 3h + 11m * i}").put("until", "{now + 4h + 13m * i}")
    put(client, "/groups/{id}/tonight/my-break", pause.finish())
  }

  for i in 1..player_count by 2 {
    put(host, "/groups/{id}/tonight/missing/{players[i]}", "")
    plan = host.get_json<Tonight>("/groups/{id}/tonight").plan
    if plan.any(booked => booked.players.has(players[i])) { panic("a missing player is booked") }
  }

  for client in clients { change(client, "POST", "/groups/{id}/tonight/here") }
  change(host, "DELETE", "/groups/{id}/tonight/my-break")
  plan = host.get_json<Tonight>("/groups/{id}/tonight").plan
  if plan.count(booked => booked.campaign is not none) != campaign_count {
    panic("a campaign wasn't booked")
  }

  party = json.object().put("game", games[0]).put("players", players).finish()
  started = host.post_json<Made>("/groups/{id}/tonight/matches", party).id
  var slowest = 0s
  for i, client in clients {
    began = Clock.monotonic()
    change(client, "DELETE", "/groups/{id}/tonight/matches/{started}/me")
    slowest = max(slowest, Clock.monotonic() - began)
    playing = host.get_json<Tonight>("/groups/{id}/tonight").playing
    if playing.flat_map(it => it.players) != players[i + 1..] {
      panic("the match doesn't have just those who stayed")
    }
  }

  Console.print("leaving a match took at most {slowest}")
  _ = exec.stop(server, :term, 10s)
}
