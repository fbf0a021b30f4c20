// What every match has to satisfy, whether the planner books it or its players start it.
import ./group { Booking, Campaign, Game, Group, Hours, Name, Party, has_no_repeats }

pub table Refusal  | reason: Literal {
  unknown_game     | "The group has no such game."
  unknown_campaign | "The group has no such campaign of that game."
  listed_twice     | "A player is listed twice."
  wrong_size       | "The game doesn't allow that number of players."
  no_access        | "A player has no access to the game."
  not_regular      | "A player isn't one of the campaign's regulars."
  regular_missing  | "A regular is missing, and hasn't given permission."
  wrong_length     | "The match wouldn't have its usual length."
  outside_hours    | "A player isn't free for the whole match."
  unwanted         | "A player doesn't want to play that tonight."
}

// Returns the first rule that the booking breaks. This doesn't look at any other booking.
pub fn refusal(group: Group, booking: Booking) -> Refusal? {
  claim (result is none) == is_allowed(group, booking)

  party = booking.party
  game = group.games.get(party.game) else return :unknown_game
  if not has_no_repeats(party.players) { return :listed_twice }
  if not allows(game, party.players.size) { return :wrong_size }
  prove has_allowed_size(group, party)  // Without this step, the proof takes a long search.
  if not can_launch(game, party.players) { return :no_access }
  if party.campaign is some(name) {
    campaign = group.campaigns.get(name) else return :unknown_campaign
    if campaign.game != party.game { return :unknown_campaign }
    if not party.players.all(player => campaign.regulars.has(player)) { return :not_regular }
    if not campaign.regulars.all(
      regular => party.players.has(regular) or is_excused(campaign, regular, booking.ends)
    ) {
      return :regular_missing
    }

    if booking.ends - booking.starts != 1m * campaign.minutes { return :wrong_length }
  } else if booking.ends - booking.starts != 1m * game.minutes {
    return :wrong_length
  }

  if not party.players.all(
    name => group.hours.get(name) is some(hours) and covers(hours, booking)
  ) {
    return :outside_hours
  }

  if party.players.any(name => group.has_break_during(name, booking.starts, booking.ends)) {
    return :outside_hours
  }

  if not party.players.all(name => group.hours.get(name) is some(hours) and accepts(hours, party)) {
    return :unwanted
  }

  none
}

// Returns the first rule that a party follows, but would break with only those who stay. It may
// break one already, since its game can be edited or removed while it plays.
pub fn refusal_to_shrink(group: Group, party: Party, staying: List<Name>) -> Refusal? {
  claim (result is none) == stays_playable(group, party, Party { ..party, players: staying })

  game = group.games.get(party.game) else return none
  if allows(game, party.players.size) and not allows(game, staying.size) { return :wrong_size }
  if can_launch(game, party.players) and not can_launch(game, staying) { return :no_access }
  none
}

// Whether two parties can't play at the same time.
pub fn compete(one: Party, other: Party) -> Bool {
  claim result == not are_apart(one, other)

  (one.campaign is not none and one.campaign == other.campaign)
    or one.players.any(player => other.players.has(player))
}

fn allows(game: Game, count: Int) -> Bool { game.party_sizes.any(size => size == count) }

fn can_launch(game: Game, players: [Name]) -> Bool {
  match game.access {
    :own_copy => players.all(player => game.owners.has(player))
    :one_copy => players.any(player => game.owners.has(player))
    :free => true
  }
}

fn is_excused(campaign: Campaign, regular: Name, ends: Moment) -> Bool {
  campaign.permissions.get(regular) is some(until) and ends <= until
}

fn covers(hours: Hours, booking: Booking) -> Bool {
  hours.from <= booking.starts and booking.ends <= hours.hard_stop
}

fn accepts(hours: Hours, party: Party) -> Bool {
  is_listed = match party.campaign {
    some(campaign) => hours.campaigns.has(campaign)
    none => hours.games.has(party.game)
  }

  is_listed or not hours.nothing_else
}

// ## The same rules, for claims
// These call none of the code above, so that one slip can't change both.

pub spec fn is_allowed(group: Group, booking: Booking) -> Bool {
  has_allowed_size(group, booking.party)
    and all_have_access(group, booking.party)
    and has_its_regulars(group, booking)
    and has_usual_length(group, booking)
    and is_within_hours(group, booking)
    and is_clear_of_breaks(group, booking)
    and is_wanted(group, booking.party)
}

pub spec fn are_apart(one: Party, other: Party) -> Bool {
  (one.campaign is none or one.campaign != other.campaign)
    and every player in one.players { not other.players.has(player) }
}

// If the party had an allowed number of players, or access to its game, it still has.
pub spec fn stays_playable(group: Group, was: Party, now: Party) -> Bool {
  game = group.games.get(was.game) else return true
  was_allowed = any size in game.party_sizes { size == was.players.size }
  (if was_allowed {
    any size in game.party_sizes { size == now.players.size }
  }) and if all_have_access(group, was) { all_have_access(group, now) }
}

pub spec fn has_allowed_size(group: Group, party: Party) -> Bool {
  players = party.players
  group.games.get(party.game) is some(game)
    and (any size in game.party_sizes { size == players.size })
    and every i in 0..players.size {
      every j in 0..i { players[i] != players[j] }
    }
}

pub spec fn all_have_access(group: Group, party: Party) -> Bool {
  game = group.games.get(party.game) else return false
  is_shared = game.access == :one_copy and any player in party.players { game.owners.has(player) }
  game.access == :free
    or is_shared
    or (game.access == :own_copy and every player in party.players { game.owners.has(player) })
}

pub spec fn has_its_regulars(group: Group, booking: Booking) -> Bool {
  party = booking.party
  name = party.campaign else return true
  campaign = group.campaigns.get(name) else return false
  campaign.game == party.game
    and (every player in party.players { campaign.regulars.has(player) })
    and every regular in campaign.regulars {
      party.players.has(regular)
        or (campaign.permissions.get(regular) is some(until) and until >= booking.ends)
    }
}

pub spec fn has_usual_length(group: Group, booking: Booking) -> Bool {
  length = booking.ends - booking.starts
  match booking.party.campaign {
    some(name) => group.campaigns.get(name) is some(campaign) and length == 1m * campaign.minutes
    none => group.games.get(booking.party.game) is some(game) and length == 1m * game.minutes
  }
}

pub spec fn is_within_hours(group: Group, booking: Booking) -> Bool {
  every player in booking.party.players {
    group.hours.get(player) is some(hours)
      and booking.starts >= hours.from
      and hours.hard_stop >= booking.ends
  }
}

pub spec fn is_clear_of_breaks(group: Group, booking: Booking) -> Bool {
  every player in booking.party.players {
    if group.breaks.get(player) is some(pause) {
      booking.ends <= pause.from or booking.starts >= pause.until
    }
  }
}

pub spec fn is_wanted(group: Group, party: Party) -> Bool {
  every player in party.players {
    group.hours.get(player) is some(hours)
      and if hours.nothing_else {
        if party.campaign is some(name) {
          hours.campaigns.has(name)
        } else {
          hours.games.has(party.game)
        }
      }
  }
}
