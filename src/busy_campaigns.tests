// Evenings in which several campaigns need the same players.
import random
import ./booking_rules { compete, refusal }
import ./group { Access, Booking, Group, Name, Party, PartySize, max_players }
import ./plan_rules
import ./planner
import ./samples { add_break, add_campaign, add_game, add_player, group_of, minute }

// ## When they all fit
// These are built around a timetable in which every campaign is played with all of its regulars.
// The planner isn't told the timetable, and has to do as well.

fn random_group(edit rng: random.Rng, players: Int, campaigns: Int) -> Group {
  names = List.filled_by(players, i => Name("player{i}"))
  var group = Group { ..group_of(names, 0, 0), as_of: minute(0), hours: Map() }
  add_game(edit group, "quest", List.filled_by(players, i => i + 1), 30)
  group.games["quest"].campaigns_only = rng.below(2) == 0

  // Each player's hours are only a little longer than their sessions need.
  var first = Map<Name, Int>(), last = Map<Name, Int>()
  var titles = List.filled_by(campaigns, i => Name("campaign{i}"))
  for title in titles {
    add_campaign(edit group, title, "quest", 20 + rng.below(80), [])
  }

  rng.shuffle(edit titles)
  for title in titles {
    var shuffled = copy names
    rng.shuffle(edit shuffled)
    regulars = copy shuffled.first_items(2 + rng.below(players / 2))
    starts = (regulars.map(name => last.get(name) else 0).max() else 0) + rng.below(5)
    for name in regulars {
      _ = first.get_or_insert(name, starts)
      last[name] = starts + group.campaigns[title].minutes
    }

    group.campaigns[title].regulars = regulars
  }

  for name, from in first {
    add_player(edit group, name, from - rng.below(200), last[name] + rng.below(20))
  }

  for title in titles {
    for i, name in copy group.campaigns[title].regulars {
      if i == 0 or rng.below(2) == 0 { group.hours[name].campaigns.push(title) }
      if rng.below(3) == 0 { group.set_permission(name, title, minute(1000)) }
    }
  }

  group
}

test "if up to five campaigns can all be played with all their regulars, they are" (seed: u32) {
  set_time_limit(120s)
  var rng = random.new(seed)
  for campaigns in 2..=5 {
    players = if rng.below(4) == 0 { max_players } else { 3 + rng.below(6) }
    group = random_group(edit rng, players, campaigns)
    plan = planner.propose(group)
    for title, campaign in group.campaigns {
      expect plan.first_where(it => it.party.campaign == title)?.party.players
        == campaign.regulars.sorted()
    }
  }
}

// ## When they don't
// Every time in these is on the half hour, so a slow model can try every timetable.

const friends: List<Name> = ["ann", "bo", "cy", "di", "ed", "flo", "gus"]
const half_hours = 7

fn crowded_evening(edit rng: random.Rng, has_permissions: Bool) -> Group {
  var group = Group { ..group_of(friends, 0, 0), as_of: minute(0) }
  for name in friends {
    add_player(edit group, name, 30 * rng.below(3), 30 * (half_hours - rng.below(4)))
    if rng.below(8) == 0 { add_break(edit group, name, 90, 120) }
  }

  for i in 0..3 + rng.below(3) {
    var shuffled = copy friends
    rng.shuffle(edit shuffled)
    (title, regulars) = (Name("campaign{i}"), copy shuffled.first_items(2 + rng.below(3)))
    sizes = List.filled_by(3, _ => PartySize(1 + rng.below(regulars.size))) + [regulars.size]
    access = if rng.below(3) == 0 { Access.one_copy } else { :free }
    add_game(edit group, title, sizes[..3 + rng.below(2)], 30, access, regulars.last_items(2))
    group.games[title].campaigns_only = true
    add_campaign(edit group, title, title, 30 * (1 + rng.below(4)), regulars)
    for seat, name in regulars {
      if seat == 0 or rng.below(2) == 0 { group.hours[name].campaigns.push(title) }
      if has_permissions and rng.below(2) == 0 {
        group.set_permission(name, title, minute(30 * (3 + rng.below(half_hours))))
      }
    }
  }

  group
}

fn asking(group: Group, title: Name) -> List<Name> {
  group.campaigns[title].regulars.filter(name => group.hours[name].campaigns.has(title))
}

// Each session that the campaign could have with at least this many players, if it were alone.
fn possible_sessions(group: Group, title: Name, fewest: Int) -> List<Booking> {
  campaign = group.campaigns[title]
  var sessions = List<Booking>()
  for subset in 1..(1 << campaign.regulars.size) {
    var players = List<Name>()
    for i, name in campaign.regulars {
      if ((subset >> i) & 1) == 1 { players.push(name) }
    }

    if players.size < fewest or not asking(group, title).any(it => players.has(it)) { continue }
    for starts in 0..30 * half_hours by 30 {
      party = Party { game: campaign.game, campaign: title, players }
      session = Booking { party, starts: minute(starts), ends: minute(starts + campaign.minutes) }
      if refusal(group, session) is none { sessions.push(session) }
    }
  }

  sessions
}

// Whether there's a session in each list such that they can all be played.
fn can_all_be_played(choices: [List<Booking>]) -> Bool {
  first = choices.first() else return true
  first.any(one => can_all_be_played(choices[1..].map(others => others.filter(other => {
    one.ends <= other.starts or other.ends <= one.starts or not compete(one.party, other.party)
  }))))
}

test "a campaign is only left out if it would cost one that as many or more asked for" (seed: u32) {
  set_time_limit(120s)
  var rng = random.new(seed)
  has_permissions = each(false, true)
  for _ in 0..40 {
    var group = crowded_evening(edit rng, has_permissions)
    group.plan = planner.propose(group)
    expect plan_rules.is_sound(group)
    for title, _ in group.campaigns {
      if group.plan.any(it => it.party.campaign == title) { continue }
      ahead = group.plan.filter_map(booked => {
        other = try booked.party.campaign
        if asking(group, other).size < asking(group, title).size { return none }
        possible_sessions(group, other, booked.party.players.size)
      })

      expect not can_all_be_played([possible_sessions(group, title, 1)] + ahead)
    }
  }
}
