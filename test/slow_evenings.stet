// Runs the groups that are slowest to plan through the built server, which refuses a change that
// takes over a second. src/slow_evenings.tests has many more, on a simulated clock.
import exec
import json
import web
import ./largest {
  Made, Tonight, change, game_count, make_group, names, player_count, put, sign_up, start,
}

// The first few players own every game, and the others can only play it with one of them.
data Shelf { party_sizes: List<Int>, minutes: Int, owners: Int }

fn play_an_evening(players: [Text], clients: [web.Client], shelf: Shelf) {
  (id, games) = (make_group(players, clients), names("game", game_count))
  form = json.object()
    .put("party_sizes", shelf.party_sizes)
    .put("minutes", shelf.minutes)
    .put("access", "one_copy")
    .finish()
  for game in games {
    put(clients[0], "/groups/{id}/games/{game}", form)
    for owner in clients[..shelf.owners] { put(owner, "/groups/{id}/games/{game}/my-copy", "") }
  }

  now = Clock.now()
  var slowest = 0s
  for i, client in clients {
    hours = json.object()
      .put("from", "{now + 1m * (i - 1)}")
      .put("hard_stop", "{now + 23h}")
      .put("games", games[i..i + 1])
    began = Clock.monotonic()
    put(client, "/groups/{id}/tonight/my-hours", hours.finish())
    slowest = max(slowest, Clock.monotonic() - began)
  }

  Console.print("with {shelf.owners} owners, entering hours took at most {slowest}")
  if clients[0].get_json<Tonight>("/groups/{id}/tonight").plan.is_empty() {
    panic("nothing is booked")
  }

  party = json.object().put("game", games[0]).put("players", players[..1]).finish()
  _ = clients[0].post_json<Made>("/groups/{id}/tonight/matches", party)
  change(clients[1], "DELETE", "/groups/{id}/tonight/my-hours")
  change(clients[2], "DELETE", "/groups/{id}/me")
}

fn main() {
  server = start()
  players = names("player", player_count)
  clients = players.map(sign_up)
  any_size = List.filled_by(player_count, i => i + 1)
  play_an_evening(players, clients, Shelf { party_sizes: [1], minutes: 10, owners: 12 })
  play_an_evening(players, clients, Shelf { party_sizes: any_size, minutes: 5, owners: 1 })
  _ = exec.stop(server, :term, 10s)
}
