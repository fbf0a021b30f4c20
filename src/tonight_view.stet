// What a group's players are shown of tonight.
import json { Json }
import ./group { Group, Hours, Name }

pub data PlayerView {
  name: Text,
  from: Moment,
  hard_stop: Moment,
  games: List<Name>,
  campaigns: List<Name>,
  nothing_else: Bool,
}

pub data TonightView is Json { players: List<PlayerView> }

pub fn of(group: Group) -> TonightView { TonightView { players: group.hours.map(player_view) } }

fn player_view(name: Name, hours: Hours) -> PlayerView {
  Hours { from, hard_stop, games, campaigns, nothing_else } = hours
  PlayerView { name, from, hard_stop, games, campaigns, nothing_else }
}
