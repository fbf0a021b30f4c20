// Evenings that are built around a timetable in which every campaign is played with all of its
// regulars. The planner isn't told the timetable, and has to do as well.
import random
import ./group { Group, Name, max_players }
import ./planner
import ./samples { add_campaign, add_game, add_player, group_of, minute }

fn random_group(edit rng: random.Rng, players: Int, campaigns: Int) -> Group {
  names = List.filled_by(players, i => Name("player{i}"))
  var group = Group { ..group_of(names, 0, 0), as_of: minute(0), hours: Map() }
  add_game(edit group, "quest", List.filled_by(players, i => i + 1), 30)
  group.games["quest"].campaigns_only = rng.below(2) == 0

  // Each player's hours are only a little longer than their sessions need.
  var first = Map<Name, Int>(), last = Map<Name, Int>()
  var titles = List.filled_by(campaigns, i => Name("campaign{i}"))
  for title in titles {
    add_campaign(edit group, title, "quest", 20 + rng.below(80), [])
  }

  rng.shuffle(edit titles)
  for title in titles {
    var shuffled = copy names
    rng.shuffle(edit shuffled)
    regulars = copy shuffled.first_items(2 + rng.below(players / 2))
    starts = (regulars.map(name => last.get(name) else 0).max() else 0) + rng.below(5)
    for name in regulars {
      _ = first.get_or_insert(name, starts)
      last[name] = starts + group.campaigns[title].minutes
    }

    group.campaigns[title].regulars = regulars
  }

  for name, from in first {
    add_player(edit group, name, from - rng.below(200), last[name] + rng.below(20))
  }

  for title in titles {
    for i, name in copy group.campaigns[title].regulars {
      if i == 0 or rng.below(2) == 0 { group.hours[name].campaigns.push(title) }
      if rng.below(3) == 0 { group.set_permission(name, title, minute(1000)) }
    }
  }

  group
}

test "if up to five campaigns can all be played with all their regulars, they are" (seed: u32) {
  set_time_limit(120s)
  var rng = random.new(seed)
  for campaigns in 2..=5 {
    players = if rng.below(4) == 0 { max_players } else { 3 + rng.below(6) }
    group = random_group(edit rng, players, campaigns)
    plan = planner.propose(group)
    for title, campaign in group.campaigns {
      expect plan.first_where(it => it.party.campaign == title)?.party.players
        == campaign.regulars.sorted()
    }
  }
}
