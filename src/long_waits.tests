// Rule 8 as the friend who doesn't own the favorite would put it: if there's a game that we can all
// play, I don't spend the evening watching. This looks at no party and no seat, only at the wait.
import random
import ./evening
import ./group { Booking, Break, Group, Name, PartySize, max_games, max_players }
import ./planner
import ./samples { add_game, group_of, minute }
import ./schedule

const everyone_is_online = 30
const first_hard_stop = 330
const longest_game = 40

fn length(edit rng: random.Rng) -> Int { longest_game - 5 * rng.below(5) }

// Zed owns nothing. The others own every game but one, which is free and may need any number.
fn random_group(edit rng: random.Rng, players: Int, games: Int) -> Group {
  owners = List.filled_by(players - 1, i => Name("owner{i}"))
  var group = Group { ..group_of(owners + ["zed"], 0, 0), as_of: minute(0) }
  add_game(edit group, "free", [PartySize(2 + rng.below(players - 1))], length(edit rng))
  size = PartySize(2 + rng.below(3))
  for i in 1..games {
    add_game(edit group, Name("owned{i}"), [size], length(edit rng), :own_copy, owners)
  }

  for name, edit hours in group.hours {
    hours.from = minute(rng.below(everyone_is_online))
    hours.hard_stop = minute(first_hard_stop + rng.below(60))
    hours.games = if name == "zed" { ["free"] } else { ["owned1"] }
  }

  group
}

// In minutes, and only while everyone is online with time for a match.
fn longest_wait(matches: [Booking]) -> Int {
  var longest = 0m, free_since = minute(everyone_is_online)
  last_chance = minute(first_hard_stop - longest_game)
  for mine in matches.filter(it => it.party.players.has("zed")).sorted_by(it => it.starts) {
    longest = max(longest, min(mine.starts, last_chance) - free_since)
    free_since = mine.ends
  }

  max(longest, last_chance - free_since) / 1m
}

test "no plan has a friend wait for three matches' time, if a game could seat them" (seed: u32) {
  set_time_limit(120s)
  var rng = random.new(seed)
  for games in [2, 2, 2, 10, max_games] {
    players = 5 + rng.below(if rng.below(3) == 0 { max_players - 4 } else { 6 })
    group = random_group(edit rng, players, games)
    expect longest_wait(planner.propose(group)) < 3 * longest_game
  }
}

test "parties merge in the same way for friends who are back from a break as for late ones" (
  seed: u32,
) {
  set_time_limit(120s)
  var rng = random.new(seed)
  var late = random_group(edit rng, 5 + rng.below(8), 2)
  for _, edit hours in late.hours { hours.from += 1m * (1 + rng.below(2) * rng.below(120)) }
  var on_break = copy late
  for name, hours in late.hours {
    on_break.hours[name].from = minute(0)
    on_break.breaks[name] = Break { from: minute(0), until: hours.from }
  }

  expect planner.propose(on_break) == planner.propose(late)
}

// Each match ends a minute early, so the rest is replanned, and a turn could be put off each time.
fn play_out(edit group: Group) {
  for now in 0..first_hard_stop {
    schedule.refresh(edit group, minute(now))
    before = if now == 0 { Group { ..group, hours: Map() } } else { copy group }
    for id, under_way in copy group.playing {
      if under_way.ends == minute(now + 1) { evening.finish(edit group, "owner0", id) }
    }

    schedule.revise(edit group, before)
    for next in group.plan.filter(it => it.starts == minute(now)) {
      first = next.party.players[0]
      _ = evening.start(edit group, first, "{now} {first}", next.party)
    }
  }
}

test "nor does an evening that's replanned after every match" (seed: u32) {
  set_time_limit(120s)
  var rng = random.new(seed)
  for players in 5..=10 {
    var group = random_group(edit rng, players, 2)
    play_out(edit group)
    expect longest_wait(group.played + group.playing.values()) < 3 * longest_game
  }
}
