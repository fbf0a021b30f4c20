// The group's games, and who owns them.
part of group

pub const max_games = 100

// How long a match or a campaign's session usually takes.
pub type Minutes = Int where 5 <= it <= 720

pub type PartySize = Int where 1 <= it <= max_players
pub type PartySizes = List<PartySize> where 1 <= it.size <= max_players

// Who needs a copy. With `one_copy`, an owner in the party shares the game with the rest.
pub type Access = own_copy | one_copy | free

pub data Game {
  party_sizes: PartySizes,
  minutes: Minutes,
  access: Access,
  campaigns_only: Bool = false,  // It's never booked for an ordinary match.
  owners: List<Name> = [],
}

// Adds a game, or changes all but who owns it.
pub fn Group.put_game(edit self, name: Name, take game: Game) {
  if not @games.has(name) and @games.size >= max_games {
    fail error.conflict("A group has at most {max_games} games.", code: "too_many")
  }

  owners = copy (@games.get(name)?.owners else [])
  @games[name] = Game { ..game, owners }
}

pub fn Group.remove_game(edit self, name: Name) {
  claim player_rules.has_same_hours(old self, self)

  if not @games.has(name) { fail error.not_found() }
  if @campaigns.any((_, campaign) => campaign.game == name) {
    fail error.conflict("A campaign still plays that game.", code: "has_campaign")
  }

  @games.retain((other, _) => other != name)
  @drop_stale_wishes()
}

pub fn Group.set_owned(edit self, me: Name, name: Name, is_owned: Bool) {
  claim if @players.get(me) is some(player) {
    player_rules.respects_owners(old self, self, player.account)
  }

  edit game = @games.get(name) else fail error.not_found()
  if is_owned { game.owners.push_unique(me) } else { game.owners.retain(owner => owner != me) }
}

fn Group.drop_from_games(edit self, player: Name) {
  claim identical(self, Group { ..old self, games: @games })
  claim every name, game in @games {
    (old @games).get(name) is some(earlier)
      and game.owners == earlier.owners.filter(owner => owner != player)
  }

  for _, edit game in @games { game.owners.retain(owner => owner != player) }
}
