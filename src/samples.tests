// Builds groups for the tests that need no server. Times are minutes from the start of the evening.
import ./group {
  Access, Break, Campaign, Game, Group, Hours, Minutes, Name, Party, PartySizes, Player,
}

pub fn minute(count: Int) -> Moment { Moment.from_seconds(1_803_927_600) + 1m * count }

// The first Thursday at 00:00 UTC, when the time that each player has sat out halves.
pub const thursday = 53 * 60

// Each of these players is free for the same hours.
pub fn group_of(names: [Name], from: Int, hard_stop: Int) -> Group {
  var group = Group.new("Friends", names[0], names[0])
  for name in names { add_player(edit group, name, from, hard_stop) }
  group
}

pub fn add_player(edit group: Group, name: Name, from: Int, hard_stop: Int) {
  group.players[name] = Player { account: name }
  group.hours[name] = Hours { from: minute(from), hard_stop: minute(hard_stop) }
}

pub fn add_break(edit group: Group, name: Name, from: Int, until: Int) {
  group.breaks[name] = Break { from: minute(from), until: minute(until) }
}

pub fn add_game(
  edit group: Group,
  name: Name,
  party_sizes: PartySizes,
  minutes: Minutes,
  access: Access = :free,
  owners: List<Name> = [],
) {
  group.games[name] = Game { party_sizes, minutes, access, owners }
}

pub fn add_campaign(
  edit group: Group,
  name: Name,
  game: Name,
  minutes: Minutes,
  regulars: List<Name>,
) {
  group.campaigns[name] = Campaign { game, minutes, regulars }
}

pub fn party(game: Name, players: List<Name>, campaign: Name? = none) -> Party {
  Party { game, campaign, players }
}
