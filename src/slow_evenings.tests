// No request is refused because its evening is slow to plan. A test counts CPU time in steps, so
// these come out the same on any machine. test/slow_evenings.stet has the real time.
import random
import tasks
import server/scenarios
import ./fairness
import ./group { Access, Group, Name, PartySize, max_campaigns, max_games, max_players }
import ./helpers { Friends, hours, party_json, set_clock, with_server }
import ./plan_rules
import ./samples { add_break, add_campaign, add_game, add_player, group_of, minute }
import ./schedule

test "24 friends with 100 games for one, which half of them own, aren't locked out" with scenarios {
  set_time_limit(5m)
  with_server(() => {
    names = List.filled_by(max_players, i => "player{i}")
    friends = Friends(names)
    (path, tonight) = (friends.group, friends.tonight)
    clients = friends.clients.values()
    for i in 0..max_games {
      game = "{path}/games/game{i}"
      _ = clients[0].put(game, `{"party_sizes":[1],"minutes":10,"access":"one_copy"}`)
      for owner in clients[..12] { _ = owner.put("{game}/my-copy", "") }
    }

    for i, name in names {
      friends.enter(name, hours("19:{i.zero_pad(2)}", "00:00").replace("01T00", "02T00"))
    }

    // Each of these finds a missed match, and then replans for its own change too.
    set_clock("19:01")
    expect clients[0].get(tonight).status() == 200
    set_clock("19:02")
    expect clients[0].post("{tonight}/matches", party_json("game0", names[..1])).status() == 201
    set_clock("19:03")
    expect clients[1].delete("{tonight}/my-hours").status() == 204
    set_clock("19:04")
    expect clients[2].delete("{path}/me").status() == 204
  })
}

// ## Any hard evening
// Games that are drawn one by one soon seat everyone, which is quick. These are of just two kinds,
// each at the edges of what's allowed, so that many players wait while many games nearly suit them.

fn one_of(edit rng: random.Rng, all: [Int]) -> Int { all[rng.below(all.size)] }

fn add_games_of_a_kind(edit rng: random.Rng, edit group: Group, count: Int) {
  (smallest, step) = (one_of(edit rng, [1, 1, 2, 4, 12, 24]), one_of(edit rng, [0, 1, 2, 12]))
  sizes = List.filled_by(max_players, i => PartySize(min(smallest + i * step, max_players)))
  (minutes, spread) = (one_of(edit rng, [5, 5, 10, 60]), one_of(edit rng, [1, 1, 10]))
  (owners, is_scattered) = (one_of(edit rng, [1, 2, 6, 12, 23]), rng.below(3) == 0)
  access = if rng.below(3) == 0 { Access.all[rng.below(3)] } else { :one_copy }
  party_sizes = copy sizes[..one_of(edit rng, [1, 1, 2, max_players])]
  var names = group.players.keys()
  for _ in 0..count {
    if is_scattered { rng.shuffle(edit names) }
    title = Name("game{group.games.size}")
    add_game(edit group, title, party_sizes, minutes + rng.below(spread), access, names[..owners])
  }
}

fn add_campaigns(edit rng: random.Rng, edit group: Group) {
  (regulars, minutes) = (one_of(edit rng, [2, 12, 24]), one_of(edit rng, [5, 30, 400]))
  var names = group.players.keys()
  for i in 0..one_of(edit rng, [0, 0, 5, max_campaigns]) {
    (title, game) = (Name("campaign{i}"), Name("game{rng.below(max_games)}"))
    rng.shuffle(edit names)
    add_campaign(edit group, title, game, minutes + rng.below(20), names[..regulars])
    for name in names[..regulars] {
      group.hours[name].campaigns.push(title)
      group.set_permission(name, title, minute(24 * 60))
    }
  }
}

fn hard_evening(edit rng: random.Rng) -> Group {
  names = List.filled_by(max_players, i => Name("player{i}"))
  var group = Group { ..group_of(names, 0, 0), as_of: minute(0) }
  first_kind = one_of(edit rng, [1, 50, max_games])
  for count in [first_kind, max_games - first_kind] {
    add_games_of_a_kind(edit rng, edit group, count)
  }

  (gap, listed, picky) = (rng.below(3), one_of(edit rng, [0, 5, 50]), one_of(edit rng, [0, 0, 50]))
  has_breaks = rng.below(3) == 0
  for i, name in names {
    add_player(edit group, name, gap * i, 24 * 60 - gap * i)
    group.hours[name].games = group.games.keys().filter(_ => rng.below(100) < listed)
    group.hours[name].nothing_else = rng.below(100) < picky
    if has_breaks { add_break(edit group, name, 50 * i + 7, 50 * i + 30) }
  }

  add_campaigns(edit rng, edit group)
  group
}

// A change may make two plans and check the last again, and main.stet gives it a second. These two
// seconds of a test's steps are about a quarter of one on the built server.
fn expect_quick_plan(group: Group) {
  is_good = tasks.isolated(limits: tasks.Limits { cpu: :total(2s) }, () => {
    var planned = copy group
    schedule.revise(edit planned, Group { ..group, hours: Map() })
    plan_rules.is_sound(planned) and fairness.is_fair(planned)
  })

  expect is_good
}

test "a hard evening is planned and checked well within the time that a change has" (seed: u32) {
  set_time_limit(120s)
  var rng = random.new(seed)
  expect_quick_plan(hard_evening(edit rng))
}

// The party grows by one player at a time, and each could come in by a hundred games.
test "so is the slowest that a long search found, with one owner of every game" {
  set_time_limit(120s)
  names = List.filled_by(max_players, i => Name("player{i}"))
  var group = Group { ..group_of(names, 0, 24 * 60), as_of: minute(0) }
  sizes = List.filled_by(max_players, i => PartySize(i + 1))
  for i in 0..max_games {
    add_game(edit group, Name("game{i}"), sizes, 5, :one_copy, names[..1])
  }

  for i, name in names {
    group.hours[name].games = [Name("game{i}")]
    group.players[name].sat_out.sit(10 * i)
  }

  expect_quick_plan(group)
}
