// No request is refused because its evening is slow to plan. A test counts CPU time in steps, so
// these come out the same on any machine. test/slow_evenings.stet has the real time.
import server/scenarios
import ./group { max_games, max_players }
import ./helpers { Friends, hours, party_json, set_clock, with_server }

test "24 friends with 100 games for one, which half of them own, aren't locked out" with scenarios {
  set_time_limit(5m)
  with_server(() => {
    names = List.filled_by(max_players, i => "player{i}")
    friends = Friends(names)
    (path, tonight) = (friends.group, friends.tonight)
    clients = friends.clients.values()
    for i in 0..max_games {
      game = "{path}/games/game{i}"
      _ = clients[0].put(game, `{"party_sizes":[1],"minutes":10,"access":"one_copy"}`)
      for owner in clients[..12] { _ = owner.put("{game}/my-copy", "") }
    }

    for i, name in names {
      friends.enter(name, hours("19:{i.zero_pad(2)}", "00:00").replace("01T00", "02T00"))
    }

    // Each of these finds a missed match, and then replans for its own change too.
    set_clock("19:01")
    expect clients[0].get(tonight).status() == 200
    set_clock("19:02")
    expect clients[0].post("{tonight}/matches", party_json("game0", names[..1])).status() == 201
    set_clock("19:03")
    expect clients[1].delete("{tonight}/my-hours").status() == 204
    set_clock("19:04")
    expect clients[2].delete("{path}/me").status() == 204
  })
}
