// Plays out random evenings of any size up to the limits. They're too large for the slow model in
// random_evenings.tests, so they're held to the proved checks, which the planner doesn't share.
import random
import ./booking_rules { compete, refusal }
import ./evening
import ./fairness
import ./group {
  Access, Booking, Break, Group, Hours, Name, Party, PartySize, max_campaigns, max_games,
  max_players,
}
import ./plan_rules
import ./planner
import ./samples { add_campaign, add_game, group_of, minute, thursday }
import ./schedule
import ./sitting_out { SatOut }

// What sort of group it is. Some have everyone playing, and some leave many out.
data Style {
  begins: Int,
  longest_stay: Int,
  longest_game: Int,
  smallest_party: Int,
  owned: Int,  // the percentage of games that a player owns
  picky: Int,  // the percentage of players who want nothing else
  away: Int,   // the percentage of players who come or go at each step
}

fn one_of(edit rng: random.Rng, all: [Int]) -> Int { all[rng.below(all.size)] }

fn some_of(edit rng: random.Rng, all: [Name], percent: Int) -> List<Name> {
  var chosen = all.filter(_ => rng.below(100) < percent)
  rng.shuffle(edit chosen)
  chosen
}

fn random_style(edit rng: random.Rng, players: Int, away: Int) -> Style {
  Style {
    begins: if rng.below(2) == 0 { 0 } else { thursday - rng.below(120) },
    longest_stay: one_of(edit rng, [90, 240, 1320]),
    longest_game: one_of(edit rng, [10, 60, 200]),
    smallest_party: one_of(edit rng, [1, 2, 4, players / 2 + 1]),
    owned: one_of(edit rng, [10, 50, 90]),
    picky: one_of(edit rng, [0, 20, 100]),
    away,
  }
}

fn random_hours(edit rng: random.Rng, group: Group, style: Style) -> Hours {
  from = group.as_of + 1m * max(rng.below(120) - 60, -1)
  Hours {
    from,
    hard_stop: from + 1m * (30 + rng.below(style.longest_stay)),
    games: some_of(edit rng, group.games.keys(), 50),
    campaigns: some_of(edit rng, group.campaigns.keys(), 15),
    nothing_else: rng.below(100) < style.picky,
  }
}

fn named(kind: Str, count: Int) -> List<Name> { List.filled_by(count, i => Name("{kind}{i}")) }

fn random_group(
  edit rng: random.Rng,
  style: Style,
  players: Int,
  games: Int,
  campaigns: Int,
) -> Group {
  (names, titles) = (named("player", players), named("game", games))
  var group = Group { ..group_of(names, 0, 0), as_of: minute(style.begins) }
  for title in titles {
    sizes = List.filled_by(
      1 + rng.below(3),
      _ => PartySize(min(style.smallest_party + rng.below(4), max_players)),
    )
    (minutes, access) = (5 + rng.below(style.longest_game), Access.all[rng.below(3)])
    add_game(edit group, title, sizes, minutes, access, some_of(edit rng, names, style.owned))
    group.games[title].campaigns_only = rng.below(10) == 0
  }

  for name in named("campaign", campaigns) {
    game = titles[rng.below(games)]
    regulars = copy some_of(edit rng, names, 100)
      .first_items(group.games[game].party_sizes[0] + rng.below(3))
    add_campaign(edit group, name, game, 20 + rng.below(100), regulars)
    for regular in some_of(edit rng, regulars, 60) {
      group.set_permission(regular, name, group.as_of + 1m * rng.below(600))
    }
  }

  for name in names {
    group.hours[name] = random_hours(edit rng, group, style)
    waited = 10 * rng.below(3)
    group.players[name].sat_out = SatOut {
      since_last_match: waited,
      recently: waited + 20 * rng.below(3),
    }
  }

  group
}

// ## Gaps

// When each player's next match or break starts, or else their hard stop, if they're free at this
// time.
fn idle_players(group: Group, matches: [Booking], time: Moment) -> List<(Name, Moment)> {
  group.hours.filter_map((name, hours) => {
    next = matches.filter_map(it => {
      if it.ends <= time or not it.party.players.has(name) { return none }
      it.starts
    })

    var until = min(next.min() else hours.hard_stop, hours.hard_stop)
    if group.breaks.get(name) is some(pause) and time < pause.until {
      until = min(until, pause.from)
    }

    if group.missing.has(name) or time < hours.from or until <= time { return none }
    (name, until)
  })
}

// Any of those who'd play a game will do as well as another, but that a party may need an owner.
fn leaves_no_gap(group: Group) -> Bool {
  matches = group.playing.map((_, it) => Booking {
    ..it,
    starts: group.as_of,
    ends: it.expected_end(group.as_of),
  }) + group.plan

  times = [group.as_of]
    + matches.map(it => it.ends)
    + group.hours.map((_, hours) => hours.from)
    + group.breaks.map((_, pause) => pause.until)
  for starts in Set.of(times.filter(time => time >= group.as_of)) {
    idle = idle_players(group, matches, starts)
    for title, game in group.games {
      ends = starts + 1m * game.minutes
      var able = idle.filter_map(((name, until)) => {
        hours = group.hours[name]
        if game.campaigns_only or until < ends { return none }
        if hours.nothing_else and not hours.games.has(title) { return none }
        name
      })

      able.sort_by(name => not game.owners.has(name))
      for size in game.party_sizes {
        party = Party { game: title, players: copy able.first_items(size) }
        if refusal(group, Booking { party, starts, ends }) is none { return false }
      }
    }
  }

  true
}

// ## An evening

// Starts what's due and ends most of what's nearly over, and now and then someone changes their
// mind.
fn act(edit rng: random.Rng, edit group: Group, style: Style) {
  for id, under_way in copy group.playing {
    if under_way.ends > group.as_of + 3m { continue }
    match rng.below(6) {
      0 => evening.set_end(edit group, group.host, id, group.as_of + 1m * (1 + rng.below(20)))
      1 => {}  // It overruns without a word.
      else => evening.finish(edit group, group.host, id)
    }
  }

  for next in group.plan.filter(it => it.starts == group.as_of) {
    if group.playing.any((_, it) => compete(it.party, next.party)) or rng.below(8) == 0 { continue }
    first = next.party.players[0]
    _ = evening.start(edit group, first, "{group.as_of} {first}", next.party)
  }

  someone = group.players.key_at(rng.below(group.players.size))
  match rng.below(12) {
    0 | 1 => group.hours[someone] = random_hours(edit rng, group, style)
    2 => group.clear_hours(someone)
    3 => if group.players.size > 1 { group.remove_player(copy someone) }
    else => {}
  }
}

// Any of this may be refused.
fn come_and_go(edit rng: random.Rng, edit group: Group, style: Style) {
  for name in some_of(edit rng, group.players.keys(), style.away) {
    from = group.as_of + 1m * (rng.below(style.longest_stay / 2) - 5)
    pause = Break { from, until: from + 1m * rng.below(60) }
    match rng.below(5) {
      0 => group.report_missing(copy group.host, name) catch _ {}
      1 => group.say_here(name) catch _ {}
      else => group.set_break(name, pause, group.as_of) catch _ {}
    }
  }
}

fn expect_good_plan(group: Group) {
  expect plan_rules.is_sound(group) and fairness.is_fair(group)
  expect group.plan.size >= planner.max_bookings or leaves_no_gap(group)
}

fn play_out(
  edit rng: random.Rng,
  players: Int,
  games: Int,
  campaigns: Int,
  steps: Int,
  away: Int = 0,
) {
  style = random_style(edit rng, players, away)
  var group = random_group(edit rng, style, players, games, campaigns)
  group.plan = planner.propose(group)
  expect_good_plan(group)
  for _ in 0..steps {
    before = copy group
    act(edit rng, edit group, style)
    come_and_go(edit rng, edit group, style)
    schedule.revise(edit group, before)
    expect_good_plan(group)
    next_end = group.playing.values().map(it => it.ends).min() else group.as_of + 10m

    // A clock may be set back.
    lateness = if rng.below(20) == 0 { -45 } else { max(rng.below(8) - 4, 0) }
    schedule.refresh(edit group, max(next_end, group.as_of) + 1m * lateness)
    expect_good_plan(group)
  }
}

test "the largest group's plans are sound and fair, and leave no gap" (seed: u32) {
  set_time_limit(120s)
  var rng = random.new(seed)
  play_out(edit rng, max_players, max_games, max_campaigns, 2)
}

test "so are the plans of a group of any size" (seed: u32) {
  set_time_limit(120s)
  var rng = random.new(seed)
  (players, games, campaigns) = (2 + rng.below(max_players - 1), 1 + rng.below(12), rng.below(5))
  play_out(edit rng, players, games, campaigns, 5)
}

test "so are the plans of a group whose players take breaks, go missing and come early" (
  seed: u32,
) {
  set_time_limit(120s)
  var rng = random.new(seed)
  (players, games, campaigns) = (2 + rng.below(max_players - 1), 1 + rng.below(12), rng.below(5))
  play_out(edit rng, players, games, campaigns, 5, away: 50)
  if rng.below(4) == 0 {
    play_out(edit rng, max_players, max_games, max_campaigns, 1, away: 100)
  }
}
