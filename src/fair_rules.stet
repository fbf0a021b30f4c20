// What makes a plan fair, for claims. These are rule 6 in NOTES.md, and rule 8 as far as one party
// can give the turn. A turn that takes a merge of several is left to long_waits.tests.
//
// In here an Int time is minutes from `as_of`.
import ./booking_rules { is_allowed }
import ./forecast { is_during, is_online, minute_of, plays_during, sat_out_by }
import ./group { Booking, Game, Group, Name }

pub spec fn has_fair_plan(group: Group) -> Bool {
  every booking in group.plan {
    booking.party.campaign is not none or is_fair_match(group, booking)
  }
}

pub spec fn is_fair_match(group: Group, booking: Booking) -> Bool {
  every name, _ in group.hours {
    every title, _ in group.games { not is_wronged(group, booking, name, title) }
  }
}

// Whether this player has lost a seat in the match, or a turn that this game could have given them.
pub spec fn is_wronged(group: Group, booking: Booking, name: Name, title: Name) -> Bool {
  (players, starts, ends) =
    (booking.party.players, minute_of(group, booking.starts), minute_of(group, booking.ends))
  is_left_out = not plays_during(group, name, starts, starts + 1)
  is_idle_throughout = is_left_out and not plays_during(group, name, starts, ends)
  (is_left_out
      and title == booking.party.game
      and could_take_a_seat(group, title, starts, players, name))
    or (is_idle_throughout and could_take_a_seat(group, title, starts, players, name))
    or (is_idle_throughout and could_join(group, title, starts, players, name))
}

// In the place of one of these players who has less right to it.
pub spec fn could_take_a_seat(
  group: Group,
  title: Name,
  starts: Int,
  players: [Name],
  name: Name,
) -> Bool {
  game = group.games.get(title) else return false
  allows(game, players.size)
    and could_play(group, title, starts, name)
    and any seat in 0..players.size {
      outranks(group, starts, name, players[seat])
        and (every other in 0..players.size {
          other == seat or could_play(group, title, starts, players[other])
        })
        and has_copies(
          game,
          copies(game, players) + copy_of(game, name) - copy_of(game, players[seat]),
          1,
        )
    }
}

// With all of these players, of whom one has less right to a seat, as one party or two.
pub spec fn could_join(
  group: Group,
  title: Name,
  starts: Int,
  players: [Name],
  name: Name,
) -> Bool {
  game = group.games.get(title) else return false
  owned = copies(game, players) + copy_of(game, name)
  fits_one_party = allows(game, players.size + 1) and has_copies(game, owned, 1)
  fits_two_parties = has_copies(game, owned, 2)
    and any size in game.party_sizes { allows(game, players.size + 1 - size) }
  (fits_one_party or fits_two_parties)
    and could_play(group, title, starts, name)
    and (every player in players { could_play(group, title, starts, player) })
    and any player in players { outranks(group, starts, name, player) }
}

// In an ordinary match, if they had no other.
pub spec fn could_play(group: Group, title: Name, starts: Int, name: Name) -> Bool {
  game = group.games.get(title) else return false
  is_willing(group, title, name)
    and is_online(group, name, starts, starts + game.minutes)
    and not has_session(group, name, starts, starts + game.minutes)
}

pub spec fn is_willing(group: Group, title: Name, name: Name) -> Bool {
  group.games.get(title) is some(game)
    and group.hours.get(name) is some(hours)
    and not game.campaigns_only
    and (if game.access == :own_copy { game.owners.has(name) })
    and if hours.nothing_else { hours.games.has(title) }
}

pub spec fn has_session(group: Group, name: Name, starts: Int, ends: Int) -> Bool {
  any session in group.plan {
    session.party.campaign is not none
      and session.party.players.has(name)
      and is_during(group, session, starts, ends)
  }
}

// Whether this player will have sat out longer than the other by then.
pub spec fn outranks(group: Group, time: Int, name: Name, other: Name) -> Bool {
  (mine, theirs) = (sat_out_by(group, name, time), sat_out_by(group, other, time))
  mine.0 > theirs.0 or (mine.0 == theirs.0 and mine.1 > theirs.1)
}

pub spec fn allows(game: Game, size: Int) -> Bool {
  any allowed in game.party_sizes { allowed == size }
}

pub spec fn copy_of(game: Game, name: Name) -> Int {
  if game.owners.has(name) { 1 } else { 0 }
}

pub spec fn copies(game: Game, players: [Name]) -> Int {
  players.count(player => game.owners.has(player))
}

// A game that's shared needs a copy in each party.
pub spec fn has_copies(game: Game, owned: Int, parties: Int) -> Bool {
  game.access != :one_copy or owned >= parties
}

// ## The harm that those rules are there to prevent
// These speak of the actual matches that could have been booked instead, by the rules for any
// match.

spec fn could_book_instead(group: Group, booked: Booking, instead: Booking) -> Bool {
  instead.party.campaign is none
    and instead.starts == booked.starts
    and is_allowed(group, instead)
    and (every player in instead.party.players { not group.missing.has(player) })
    and group.games.get(instead.party.game)?.campaigns_only == false
    and every session in group.plan {
      session.party.campaign is none
        or session.ends <= instead.starts
        or instead.ends <= session.starts
        or every player in instead.party.players { not session.party.players.has(player) }
    }
}

// Whether this player has sat out longer than the one in that seat of an ordinary match.
spec fn is_ahead_in_line(group: Group, booked: Booking, seat: Int, name: Name) -> Bool {
  group.plan.has(booked)
    and booked.party.campaign is none
    and booked.starts >= group.as_of
    and 0 <= seat < booked.party.players.size
    and outranks(group, minute_of(group, booked.starts), name, booked.party.players[seat])
}

spec fn plays_before_it_ends(group: Group, booked: Booking, name: Name) -> Bool {
  (starts, ends) = (minute_of(group, booked.starts), minute_of(group, booked.ends))
  plays_during(group, name, starts, starts + 1) or plays_during(group, name, starts, ends)
}

pub proof fn nobody_is_passed_over(
  group: Group,
  booked: Booking,
  seat: Size,
  name: Name,
  instead: Booking,
) {
  require has_fair_plan(group), is_ahead_in_line(group, booked, seat, name)
  require could_book_instead(group, booked, instead)
  require instead.party.players == booked.party.players.with_item_at(seat, name)

  claim plays_before_it_ends(group, booked, name)
  claim if instead.party.game == booked.party.game {
    plays_during(group, name, minute_of(group, booked.starts), minute_of(group, booked.starts) + 1)
  }

  its_players_could_play(group, booked, instead)
  prove not is_wronged(group, booked, name, instead.party.game)
}

pub proof fn nobody_waits_while_one_party_has_room(
  group: Group,
  booked: Booking,
  seat: Size,
  name: Name,
  instead: Booking,
) {
  require has_fair_plan(group), is_ahead_in_line(group, booked, seat, name)
  require could_book_instead(group, booked, instead)
  require is_permutation(instead.party.players, booked.party.players + [name])

  claim plays_before_it_ends(group, booked, name)

  // So they could have joined, and a fair plan wouldn't have left them idle.
  its_players_could_play(group, booked, instead)
  prove not is_wronged(group, booked, name, instead.party.game)
}

pub proof fn nobody_waits_while_two_parties_have_room(
  group: Group,
  booked: Booking,
  seat: Size,
  name: Name,
  one: Booking,
  other: Booking,
) {
  require has_fair_plan(group), is_ahead_in_line(group, booked, seat, name)
  require could_book_instead(group, booked, one), could_book_instead(group, booked, other)
  require one.party.game == other.party.game
  require is_permutation(one.party.players + other.party.players, booked.party.players + [name])

  claim plays_before_it_ends(group, booked, name)

  its_players_could_play(group, booked, one)
  its_players_could_play(group, booked, other)
  prove not is_wronged(group, booked, name, one.party.game)
}

proof fn its_players_could_play(group: Group, booked: Booking, instead: Booking) {
  require could_book_instead(group, booked, instead), booked.starts >= group.as_of

  claim group.games.get(instead.party.game) is some(game)
    and allows(game, instead.party.players.size)
    and has_copies(game, copies(game, instead.party.players), 1)
  claim every player in instead.party.players {
    could_play(group, instead.party.game, minute_of(group, booked.starts), player)
  }
}
