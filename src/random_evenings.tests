// Plays out random evenings with late starts, overruns and changes of mind, and holds each plan
// along the way to a slow model of fairness. An unsound plan would panic as it's made.
import random
import ./booking_rules { refusal }
import ./evening
import ./fairness
import ./group { Access, Booking, Break, Game, Group, Name, Party }
import ./plan_rules
import ./planner
import ./samples { add_break, add_campaign, add_game, add_player, group_of, minute, thursday }
import ./schedule
import ./sitting_out { SatOut }

const names: List<Name> = ["ann", "bo", "cy", "di", "ed", "flo"]
const games: List<Name> = ["duel", "heist", "quiz"]
const campaigns: List<Name> = ["epic", "saga"]

fn some_of(edit rng: random.Rng, all: [Name], percent: Int) -> List<Name> {
  var chosen = all.filter(_ => rng.below(100) < percent)
  rng.shuffle(edit chosen)
  chosen
}

fn enter_hours(edit rng: random.Rng, edit group: Group, name: Name) {
  from = 10 * rng.below(7) - 10
  group.hours[name].from = minute(from)
  group.hours[name].hard_stop = minute(from + 30 + 10 * rng.below(12))
  group.hours[name].games = some_of(edit rng, games, 40)
  group.hours[name].campaigns = some_of(edit rng, campaigns, 20)
  group.hours[name].nothing_else = rng.below(8) == 0
}

fn random_sat_out(edit rng: random.Rng) -> SatOut {
  waited = 20 * rng.below(2)
  SatOut { since_last_match: waited, recently: waited + 20 * rng.below(3) }
}

fn random_group(edit rng: random.Rng) -> Group {
  var group = group_of(names, 0, 0)
  for game in games {
    size = 1 + rng.below(4)
    access = Access.all[rng.below(3)]
    add_game(
      edit group,
      game,
      [size, size + rng.below(3)],
      15 + 5 * rng.below(7),
      access,
      some_of(edit rng, names, 70),
    )
    group.games[game].campaigns_only = rng.below(10) == 0
  }

  for campaign in campaigns {
    regulars = some_of(edit rng, names, 45)
    add_campaign(edit group, campaign, games[rng.below(3)], 45, regulars)
    for regular in some_of(edit rng, regulars, 40) {
      group.set_permission(regular, campaign, minute(rng.below(240)))
    }
  }

  for name in names {
    enter_hours(edit rng, edit group, name)
    group.players[name].sat_out = random_sat_out(edit rng)
  }

  group
}

// Most of these friends own heist and like it best, and their hours mostly overlap.
fn group_with_a_favorite(edit rng: random.Rng) -> Group {
  var group = random_group(edit rng)
  owners = some_of(edit rng, names, 70)
  add_game(edit group, "heist", [2 + rng.below(3)], 20 + 10 * rng.below(4), :own_copy, owners)
  for name, edit hours in group.hours {
    hours.hard_stop += 60m
    if rng.below(3) > 0 { hours.from = minute(0) }
    if owners.has(name) {
      hours.games = ["heist"] + hours.games.filter(game => game != "heist")
    }
  }

  group
}

// Everyone asks for each campaign, whose last session ended 12 hours before some time this evening.
fn after_last_night(edit rng: random.Rng, take group: Group) -> Group {
  for _, edit hours in group.hours {
    hours.hard_stop += 90m
    hours.campaigns = campaigns
  }

  for name, campaign in group.campaigns {
    ends = minute(1 + rng.below(120)) - 12h
    party = Party { game: campaign.game, campaign: name, players: ["ann"] }
    group.played.push(Booking { party, starts: ends - 45m, ends })
  }

  group
}

// Some have a break, which needn't be within their hours any more, and some are missing.
fn with_absences(edit rng: random.Rng, take group: Group) -> Group {
  for name in some_of(edit rng, names, 50) {
    from = 5 * rng.below(20) - 10
    add_break(edit group, name, from, max(from, 0) + 5 + 5 * rng.below(8))
  }

  for name in some_of(edit rng, names, 15) { group.missing[name] = "ann" }
  group
}

// Moves the evening so that it begins at this time, and plans it.
fn planned_from(take group: Group, begins: Moment) -> Group {
  delay = begins - minute(0)
  for _, edit hours in group.hours {
    (hours.from, hours.hard_stop) = (hours.from + delay, hours.hard_stop + delay)
  }

  for _, edit pause in group.breaks {
    (pause.from, pause.until) = (pause.from + delay, pause.until + delay)
  }

  for _, edit campaign in group.campaigns {
    for _, edit until in campaign.permissions { until += delay }
  }

  group.as_of = begins
  group.plan = planner.propose(group)
  group
}

// ## The model

// One that's overdue needs as many minutes more, and at least five, but is over after three hours.
fn guessed_end(under_way: Booking, now: Moment) -> Moment {
  overdue = (now - under_way.ends) / 1m
  if overdue <= 0 { return under_way.ends }
  under_way.ends + 1m * min(overdue + max(overdue, 5), 180)
}

// The matches under way, as they're expected to end, and then the plan.
fn matches_ahead(group: Group) -> List<Booking> {
  group.playing.map((_, it) => Booking { ..it, ends: guessed_end(it, group.as_of) }) + group.plan
}

fn is_busy(matches: [Booking], name: Name, time: Moment) -> Bool {
  matches.any(it => it.starts <= time < it.ends and it.party.players.has(name))
}

fn is_online(group: Group, name: Name, time: Moment) -> Bool {
  is_on_break = group.breaks.get(name) is some(pause) and pause.from <= time < pause.until
  group.hours[name].from <= time < group.hours[name].hard_stop
    and not is_on_break
    and not group.missing.has(name)
}

// A match with a missing player may be started, but not booked.
fn is_possible(group: Group, booking: Booking) -> Bool {
  refusal(group, booking) is none and not booking.party.players.any(name => group.missing.has(name))
}

// How long they'll have sat out by this time, since their last match and in all.
fn sat_out_by(group: Group, matches: [Booking], name: Name, time: Moment) -> (Int, Int) {
  var streak = Int(group.players[name].sat_out.since_last_match)
  var total = Int(group.players[name].sat_out.recently), now = group.as_of
  while now < time {
    if is_busy(matches, name, now) {
      streak = 0
    } else if is_online(group, name, now) and matches.any(it => it.starts <= now < it.ends) {
      (streak, total) = (streak + 1, total + 1)
    }

    now += 1m
    if now == minute(thursday) { (streak, total) = (streak / 2, total / 2) }
  }

  (streak, total)
}

fn has_fair_seats(group: Group) -> Bool {
  matches = matches_ahead(group)
  for booking in group.plan.filter(it => it.party.campaign is none) {
    for name in names {
      has_session = group.plan.any(it => {
        it.party.campaign is not none
          and it.party.players.has(name)
          and booking.starts < it.starts < booking.ends
      })

      if has_session or is_busy(matches, name, booking.starts) { continue }
      for seat, holder in booking.party.players {
        var instead = copy booking
        instead.party.players[seat] = name
        if not is_possible(group, instead) { continue }
        right = sat_out_by(group, matches, name, booking.starts)
        if right > sat_out_by(group, matches, holder, booking.starts) { return false }
      }
    }
  }

  true
}

fn plays_during(booking: Booking, name: Name, starts: Moment, ends: Moment) -> Bool {
  booking.party.players.has(name) and booking.starts < ends and starts < booking.ends
}

// Each way to pick at least one of these players, with those who are left.
fn splits(players: [Name]) -> List<(List<Name>, List<Name>)> {
  var all = List<(List<Name>, List<Name>)>()
  for subset in 1..(1 << players.size) {
    var picked = List<Name>(), left = List<Name>()
    for i, name in players {
      if ((subset >> i) & 1) == 1 { picked.push(name) } else { left.push(name) }
    }

    all.push((picked, left))
  }

  all
}

// Whether this could be an ordinary match, if its players had no other.
fn could_book(group: Group, game: Name, players: List<Name>, starts: Moment) -> Bool {
  ends = starts + 1m * group.games[game].minutes
  not group.games[game].campaigns_only
    and is_possible(group, Booking { party: Party { game, players }, starts, ends })
    and not group.plan.any(it => {
      it.party.campaign is not none and players.any(name => plays_during(it, name, starts, ends))
    })
}

// Nobody is idle for a whole match while they've a better right to a seat than one of its players,
// if any game could have seated them in that player's place, or along with the whole party.
fn loses_no_turn(group: Group) -> Bool {
  matches = matches_ahead(group)
  for booking in group.plan.filter(it => it.party.campaign is none) {
    Booking { party, starts, ends } = booking
    for name in names {
      if matches.any(it => plays_during(it, name, starts, ends)) { continue }
      right = sat_out_by(group, matches, name, starts)
      behind = party.players.filter(other => sat_out_by(group, matches, other, starts) < right)
      if behind.is_empty() { continue }
      everyone = party.players + [name]
      for game in games {
        for holder in behind {
          if could_book(group, game, everyone.filter(other => other != holder), starts) {
            return false
          }
        }

        for (one, other) in splits(everyone) {
          if not could_book(group, game, one, starts) { continue }
          if other.is_empty() or could_book(group, game, other, starts) { return false }
        }
      }
    }
  }

  true
}

// A favorite is 2, and any other game that they list is 1.
fn keenness(group: Group, name: Name, game: Name) -> Int {
  listed = group.hours[name].games
  if listed.first() == game { 2 } else if listed.has(game) { 1 } else { 0 }
}

fn would_play(group: Group, name: Name, game: Name) -> Bool {
  (group.games[game].access != :own_copy or group.games[game].owners.has(name))
    and (group.hours[name].games.has(game) or not group.hours[name].nothing_else)
}

// Nobody watches a match for want of a seat that went to a friend who can stay later, and who has
// sat out no longer, likes the game no better and has as many others to turn to.
fn loses_no_toss_up(group: Group) -> Bool {
  matches = matches_ahead(group)
  for booking in group.plan.filter(it => it.party.campaign is none) {
    Booking { party, starts, ends } = booking
    for name in names {
      if matches.any(it => plays_during(it, name, starts, ends)) { continue }
      right = sat_out_by(group, matches, name, starts)
      for seat, holder in party.players {
        var instead = copy booking
        instead.party.players[seat] = name
        is_lost = is_possible(group, instead)
          and group.hours[name].hard_stop < group.hours[holder].hard_stop
          and right == sat_out_by(group, matches, holder, starts)
          and keenness(group, name, party.game) >= keenness(group, holder, party.game)
          and games.all(it => would_play(group, holder, it) or not would_play(group, name, it))
        if is_lost { return false }
      }
    }
  }

  true
}

// When anyone arrives, ends a break or finishes a match. A match that fits anywhere fits at one of
// these.
fn openings(group: Group, matches: [Booking]) -> List<Moment> {
  times = [group.as_of]
    + matches.map(it => it.ends)
    + group.hours.map((_, hours) => hours.from)
    + group.breaks.map((_, pause) => pause.until)
  Set.of(times).keys().filter(time => time >= group.as_of)
}

// A plan with too few matches is still sound and fair, so try every party of those who are idle.
fn leaves_no_gap(group: Group) -> Bool {
  matches = matches_ahead(group)
  for starts in openings(group, matches) {
    for game in games {
      ends = starts + 1m * group.games[game].minutes
      idle = names.filter(name => not matches.any(it => plays_during(it, name, starts, ends)))
      if splits(idle).any(((players, _)) => could_book(group, game, players, starts)) {
        return false
      }
    }
  }

  true
}

// A campaign comes first, so only other sessions and the matches under way may be in its way. Its
// next night begins 12 hours after its last session.
fn misses_no_session(group: Group) -> Bool {
  matches =
    matches_ahead(Group { ..group, plan: group.plan.filter(it => it.party.campaign is not none) })
  for name, campaign in group.campaigns {
    if group.plan.any(it => it.party.campaign == name) { continue }
    next_nights =
      (group.played + matches).filter(it => it.party.campaign == name).map(it => it.ends + 12h)
    for starts in openings(group, matches) + next_nights {
      if starts < group.as_of or next_nights.any(night => starts < night) { continue }
      ends = starts + 1m * campaign.minutes
      for (players, _) in splits(campaign.regulars) {
        if players.any(player => matches.any(it => plays_during(it, player, starts, ends))) {
          continue
        }

        if not players.any(player => group.hours[player].campaigns.has(name)) { continue }
        party = Party { game: campaign.game, campaign: name, players }
        if is_possible(group, Booking { party, starts, ends }) { return false }
      }
    }
  }

  true
}

// ## An evening

fn act(edit rng: random.Rng, edit group: Group, id: Text) {
  if rng.below(10) == 0 {
    return enter_hours(edit rng, edit group, names[rng.below(names.size)])
  }

  for key, under_way in copy group.playing {
    if under_way.ends > group.as_of + 5m { continue }
    if rng.below(3) > 0 { return evening.finish(edit group, "ann", key) }
    return evening.set_end(edit group, "ann", key, group.as_of + 10m)
  }

  next = copy (group.plan.first() else return)
  is_ready = not group.playing.any((_, it) => booking_rules.compete(it.party, next.party))
  if next.starts == group.as_of and is_ready {
    // What's booked can start.
    _ = evening.start(edit group, next.party.players[0], id, next.party)
  }
}

// Someone is reported, turns up, or changes their break. Any of that may be refused.
fn come_or_go(edit rng: random.Rng, edit group: Group) {
  name = names[rng.below(names.size)]
  from = group.as_of + 1m * (rng.below(40) - 10)
  pause = Break { from, until: from + 1m * rng.below(40) }
  was_missing = group.missing.has(name)
  match rng.below(8) {
    0 | 1 => group.report_missing("ann", name) catch _ {}
    2 | 3 => group.say_here(name) catch _ { expect not was_missing }
    4 | 5 => group.set_break(name, pause, group.as_of) catch _ {}
    6 => group.clear_break(name)
    else => {}
  }
}

// Whether these players could have started the game, if they'd been free and willing.
fn could_play(group: Group, game: Name, players: List<Name>) -> Bool {
  Game { party_sizes, access, owners, .. } = group.games[game]
  copies = players.count(name => owners.has(name))
  needed = match access {
    :own_copy => players.size
    :one_copy => 1
    :free => 0
  }

  party_sizes.any(size => size == players.size) and copies >= needed
}

// Someone tries to leave a match, and is usually one of its players.
fn walk_out(edit rng: random.Rng, edit group: Group) {
  id = copy (rng.choice(group.playing.keys()) else return)
  var expected = copy group
  Booking { party, starts, .. } = copy group.playing[id]
  name = if rng.below(5) == 0 {
    names[rng.below(names.size)]
  } else {
    party.players[rng.below(party.players.size)]
  }

  others = party.players.filter(other => other != name)
  may_leave = party.players.has(name)
    and party.campaign is none
    and (others.is_empty() or could_play(group, party.game, others))
  if may_leave and others.is_empty() {
    expected.playing.retain((other, _) => other != id)
    if starts < group.as_of {
      expected.played.push(Booking { party, starts, ends: group.as_of })
    }
  } else if may_leave {
    expected.playing[id].party.players = others
  }

  evening.leave(edit group, name, id) catch _ { expect not may_leave }
  expect group == expected
}

// Until there's word of its end, a match goes on for up to three hours more than it should.
fn pass_time(edit group: Group, time: Moment) {
  matches = group.playing.map((_, it) => Booking { ..it, ends: it.ends + 3h })
  expected = names.map(name => sat_out_by(group, matches, name, time))
  schedule.refresh(edit group, time)
  for i, name in names {
    SatOut { since_last_match, recently } = group.players[name].sat_out
    expect (Int(since_last_match), Int(recently)) == expected[i]
  }
}

fn play_out(
  edit rng: random.Rng,
  take group: Group,
  steps: Int,
  has_absences: Bool = false,
  has_leavers: Bool = false,
) {
  var now = 0
  group.as_of = minute(now)
  for step in 0..steps {
    now += 5 * rng.below(3)
    pass_time(edit group, minute(now))
    before = if step == 0 { Group { ..group, hours: Map() } } else { copy group }
    act(edit rng, edit group, "{step}")
    if has_absences { come_or_go(edit rng, edit group) }
    if has_leavers and rng.below(2) == 0 { walk_out(edit rng, edit group) }
    schedule.revise(edit group, before)
    expect has_fair_seats(group)
    expect loses_no_turn(group)
    expect leaves_no_gap(group)
    expect misses_no_session(group)
  }

  // Everyone goes to bed without a word.
  pass_time(edit group, minute(now + rng.below(300)))
}

test "every plan of an evening is sound and fair, and books a match if one is possible" (
  seed: u32,
) {
  set_time_limit(120s)
  var rng = random.new(seed)
  group = random_group(edit rng)
  play_out(edit rng, group, 40)
}

test "so is every plan of an evening with breaks, missing friends and early ones" (seed: u32) {
  set_time_limit(120s)
  var rng = random.new(seed)
  for group in [random_group(edit rng), group_with_a_favorite(edit rng)] {
    play_out(edit rng, with_absences(edit rng, group), 30, has_absences: true)
  }
}

test "so is every plan of an evening in which friends leave matches early" (seed: u32) {
  set_time_limit(120s)
  var rng = random.new(seed)
  plain = random_group(edit rng)
  play_out(edit rng, plain, 30, has_leavers: true)
  favorite = group_with_a_favorite(edit rng)
  play_out(edit rng, with_absences(edit rng, favorite), 30, has_absences: true, has_leavers: true)
}

test "so is every plan around a match that nobody finishes, which goes by the guess" (seed: u32) {
  set_time_limit(120s)
  var rng = random.new(seed)
  var group = group_with_a_favorite(edit rng)
  for _, edit hours in group.hours { hours.hard_stop += 2h }
  group = planned_from(group, minute(0))
  silent = copy (group.plan.first() else return)
  pass_time(edit group, silent.starts)
  _ = evening.start(edit group, silent.party.players[0], "silent", silent.party)
  while group.playing.has("silent") {
    for next in group.plan.filter(it => booking_rules.compete(it.party, silent.party)) {
      expect next.starts >= guessed_end(silent, group.as_of)
    }

    expect has_fair_seats(group) and loses_no_turn(group)
    expect leaves_no_gap(group) and misses_no_session(group)
    pass_time(edit group, group.as_of + 1m * (1 + rng.below(30)))
  }
}

test "last night's sessions only keep a campaign out of the plan for 12 hours" (seed: u32) {
  set_time_limit(120s)
  var rng = random.new(seed)
  for _ in 0..5 {
    group = random_group(edit rng)
    play_out(edit rng, after_last_night(edit rng, group), 10)
  }
}

// In these, the planner once left friends idle so that they'd have a better right to later seats.
test "nobody is left idle for as long as a match that they could have played" {
  var rng = random.new(each(379, 433, 517))
  expect leaves_no_gap(planned_from(group_with_a_favorite(edit rng), minute(0)))
}

test "a favorite that only some own costs nobody their turn" (seed: u32) {
  set_time_limit(120s)
  var rng = random.new(seed)
  for _ in 0..10 {
    group = group_with_a_favorite(edit rng)
    play_out(edit rng, group, 10)
  }
}

// Nobody has sat out yet, and no two have the same hard stop.
fn group_with_many_ties(edit rng: random.Rng) -> Group {
  var group = if rng.below(2) == 0 {
    random_group(edit rng)
  } else {
    group_with_a_favorite(edit rng)
  }

  for i, name in some_of(edit rng, names, 100) {
    group.players[name].sat_out = SatOut {}
    group.hours[name].hard_stop += 1m * i
  }

  group
}

test "a seat that's a toss-up goes to the earlier hard stop" (seed: u32) {
  set_time_limit(120s)
  var rng = random.new(seed)
  for _ in 0..20 {
    expect loses_no_toss_up(planned_from(group_with_many_ties(edit rng), minute(0)))
  }
}

test "if no two have the same hard stop, the order of entry changes nothing" (seed: u32) {
  set_time_limit(120s)
  var rng = random.new(seed)
  for _ in 0..20 {
    group = group_with_many_ties(edit rng)
    var shuffled = Group { ..copy group, hours: Map() }
    for name in some_of(edit rng, names, 100) { shuffled.hours[name] = group.hours[name] }
    for _, edit campaign in shuffled.campaigns { rng.shuffle(edit campaign.regulars) }
    expect planned_from(shuffled, minute(0)).plan == planned_from(group, minute(0)).plan
  }
}

test "a saved plan is only kept if it's fair, however it came about" (seed: u32) {
  set_time_limit(120s)
  var rng = random.new(seed)
  for _ in 0..10 {
    var group = planned_from(group_with_a_favorite(edit rng), minute(0))
    for _, edit player in group.players { player.sat_out = random_sat_out(edit rng) }
    schedule.refresh(edit group, minute(0))
    expect has_fair_seats(group)
    expect loses_no_turn(group)
  }
}

test "the check of fairness agrees with the model, on fair plans and unfair ones" (seed: u32) {
  set_time_limit(120s)
  var rng = random.new(seed), fair = 0, unfair = 0
  has_absences = each(false, true)
  while min(fair, unfair) < 5 {
    var drawn = if rng.below(2) == 0 {
      random_group(edit rng)
    } else {
      group_with_a_favorite(edit rng)
    }

    if has_absences { drawn = with_absences(edit rng, drawn) }
    var group =
      planned_from(drawn, minute(if rng.below(2) == 0 { 0 } else { thursday - 1 - rng.below(90) }))
    group.plan.retain(_ => rng.below(6) > 0)
    for name in some_of(edit rng, names, 30) {
      group.players[name].sat_out = random_sat_out(edit rng)
    }

    expect plan_rules.is_sound(group)
    verdict = fairness.is_fair(group)
    expect verdict == (has_fair_seats(group) and loses_no_turn(group))
    if verdict { fair += 1 } else { unfair += 1 }
  }
}

// These matches, and Gus's hours, are forgotten one by one during an evening that begins then.
fn with_history(edit rng: random.Rng, take group: Group, begins: Moment) -> Group {
  for name in names {
    ends = begins - 12h + 1m * (1 + rng.below(120))
    party = Party { game: games[rng.below(games.size)], players: [name] }
    group.played.push(Booking { party, starts: ends - 30m, ends })
  }

  add_player(edit group, "gus", -800, 1 + rng.below(120) - 720)
  group
}

test "an evening that goes as booked keeps its plan and is fair, even into Thursday" (seed: u32) {
  set_time_limit(120s)
  var rng = random.new(seed)
  begins = minute(each(0, thursday - 1 - rng.below(90)))
  var drawn = group_with_a_favorite(edit rng)
  if each(false, true) { drawn = with_history(edit rng, drawn, begins) }
  if each(false, true) { drawn = with_absences(edit rng, drawn) }
  first = planned_from(drawn, begins)
  expect has_fair_seats(first)
  expect loses_no_turn(first)
  var group = copy first
  for minutes in 0..=300 by 5 {
    now = begins + 1m * minutes
    schedule.refresh(edit group, now)
    for id, under_way in copy group.playing {
      if under_way.ends == now { evening.finish(edit group, "ann", id) }
    }

    for next in first.plan.filter(it => it.starts == now) {
      before = copy group
      _ = evening.start(edit group, next.party.players[0], "{now} {next.party.players}", next.party)
      schedule.revise(edit group, before)
    }

    expect group.plan == first.plan.filter(it => it.starts > now)
  }

  for name, player in group.players {
    SatOut { since_last_match, recently } = player.sat_out
    expect (Int(since_last_match), Int(recently))
      == sat_out_by(first, first.plan, name, group.as_of)
  }
}
