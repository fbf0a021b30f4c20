// Has every player of the largest group come early, take a break and go missing on the built
// server.
import exec
import json
import ./largest {
  Tonight, add_games, campaign_count, change, game_count, make_group, names, player_count, put,
  sign_up, start,
}

fn main() {
  server = start()
  (players, games) = (names("player", player_count), names("game", game_count))
  campaigns = names("campaign", campaign_count)
  clients = players.map(sign_up)
  (host, id) = (clients[0], make_group(players, clients))
  add_games(host, id, games, List.filled_by(player_count, i => i + 1))
  for i, campaign in campaigns {
    form = json.object().put("game", games[i]).put("minutes", 30).put("regulars", players)
    put(host, "/groups/{id}/campaigns/{campaign}", form.finish())
  }

  // Every other player is early, and the rest are due.
  now = Clock.now()
  for i, client in clients {
    hours = json.object()
      .put("from", "{if i % 2 == 0 { now + 30m + 1m * i } else { now - 5m }}")
      .put("hard_stop", "{now + 23h - 3m * i}")
      .put("games", games[i..] + games[..i])
      .put("campaigns", campaigns)
    put(client, "/groups/{id}/tonight/my-hours", hours.finish())
  }

  for i, client in clients {
    pause = json.object().put("from", "{now + 3h + 11m * i}").put("until", "{now + 4h + 13m * i}")
    put(client, "/groups/{id}/tonight/my-break", pause.finish())
  }

  for i in 1..player_count by 2 {
    put(host, "/groups/{id}/tonight/missing/{players[i]}", "")
    plan = host.get_json<Tonight>("/groups/{id}/tonight").plan
    if plan.any(booked => booked.players.has(players[i])) { panic("a missing player is booked") }
  }

  for client in clients { change(client, "POST", "/groups/{id}/tonight/here") }
  change(host, "DELETE", "/groups/{id}/tonight/my-break")
  plan = host.get_json<Tonight>("/groups/{id}/tonight").plan
  if plan.count(booked => booked.campaign is not none) != campaign_count {
    panic("a campaign wasn't booked")
  }

  _ = exec.stop(server, :term, 10s)
}
