// Whether a plan costs anyone a seat or a turn, as fair_rules.stet defines that. It shares none of
// the planner's steps, so that one slip can't change both.
//
// In here a time is minutes from `as_of`, and a player or a game is also known by its position in
// the group's `hours` or `games`.
part proofs/fairness

import ./fair_rules
import ./forecast { Presence, Span, Timeline, minute_of, overlaps_any, span_of }
import ./group { Booking, Game, Group, Name, max_players }
import ./plan_rules { has_sound_plan }
import ./sitting_out { SatOut }

pub fn is_fair(group: Group) -> Bool {
  proved require has_sound_plan(group)
  claim result == fair_rules.has_fair_plan(group)

  if group.plan.is_empty() { return true }
  roster = Roster.of(group)
  group.plan.all(
    booking => booking.party.campaign is not none or roster.is_fair_match(group, booking)
  )
}

// ## What's worked out once for each player and game

data Roster { timeline: Timeline, attendees: List<Attendee>, seatings: List<Seating> }

data Attendee {
  presence: Presence,
  matches: List<Span>,
  sessions: List<Span>,
  sat_out: List<SatOut>,   // by the timeline's times
  is_willing: List<Bool>,  // by game, whether an ordinary match of it would suit them
  is_owner: List<Bool>,    // by game
}

fn Roster.of(group: Group) -> Roster {
  claim result.describes(group)

  timeline = Timeline.of(group)
  attendees = List.filled_by(
    group.hours.size,
    player => Attendee.of(group, timeline, group.hours.key_at(player)),
  )
  Roster { timeline, attendees, seatings: group.games.map((_, game) => Seating.of(game)) }
}

fn Attendee.of(group: Group, timeline: Timeline, name: Name) -> Attendee {
  proved require timeline.fits(group) and group.hours.has(name)
  claim result.describes(group, timeline, name)

  hours = group.hours[name]
  matches = forecast.matches_of(group, name)
  Attendee {
    presence: Presence.of(group, name),
    sat_out: timeline.sat_out(group, name, matches),
    matches,
    sessions: sessions_of(group, name),
    is_willing: group.games.map((title, game) => {
      not game.campaigns_only
        and (game.access != :own_copy or game.owners.has(name))
        and (not hours.nothing_else or hours.games.has(title))
    }),
    is_owner: group.games.map((_, game) => game.owners.has(name)),
  }
}

fn sessions_of(group: Group, name: Name) -> List<Span> {
  claim are_sessions_of(result, group, name)

  group.plan.filter_map(it => {
    if it.party.campaign is none or not it.party.players.has(name) { return none }
    span_of(group, it)
  })
}

// By number of players, whether a game could seat them.
data Seating { as_one_party: List<Bool>, as_two: List<Bool> }

fn Seating.of(game: Game) -> Seating {
  claim result.describes(game)

  as_one_party = List.filled_by(max_players + 1, size => allows(game, size))
  as_two = List.filled_by(
    2 * max_players + 1,
    size => game.party_sizes.any(half => as_one_party.get(size - half) == true),
  )
  Seating { as_one_party, as_two }
}

fn Seating.fits_one(self, size: Int) -> Bool { @as_one_party.get(size) == true }
fn Seating.fits_two(self, size: Int) -> Bool { @as_two.get(size) == true }

// ## One match

// An ordinary match, and a player who's left out of it.
data Challenge {
  party: [Int],
  names: ProofOnly<List<Name>>,
  player: Int,
  starts: Int,
  is_behind: List<Bool>,  // by seat, whether its holder has less right to it than this player
}

fn Roster.is_fair_match(self, group: Group, booking: Booking) -> Bool {
  proved require @describes(group) and group.plan.has(booking) and booking.starts >= group.as_of
  claim result == fair_rules.is_fair_match(group, booking)

  party =
    booking.party.players.map(name => group.hours.position(name) else panic("the plan is sound"))
  at = @timeline.times.find(minute_of(group, booking.starts))
    else panic("the timeline has each start")
  every player in 0..@attendees.size { @is_fair_to(group, booking, party, at, player) }
}

fn Roster.is_fair_to(
  self,
  group: Group,
  booking: Booking,
  party: [Int],
  at: Int,
  player: Int,
) -> Bool {
  proved require @describes(group) and are_positions(party, group, booking.party.players)
  proved require group.plan.has(booking)
    and 0 <= player < group.hours.size
    and @timeline.times.get(at) == minute_of(group, booking.starts)
  claim result == every title, _ in group.games {
    not fair_rules.is_wronged(group, booking, group.hours.key_at(player), title)
  }

  Span { starts, ends } = span_of(group, booking)
  (matches, right) = (@attendees[player].matches, @attendees[player].sat_out[at])
  if party.has(player) and starts < ends {
    prove forecast.plays_during(group, group.hours.key_at(player), starts, starts + 1)
    return true
  }

  is_behind = party.map(holder => right.outranks(@attendees[holder].sat_out[at]))
  if not is_behind.has(true) or overlaps_any(matches, starts, starts + 1) { return true }

  challenge = Challenge {
    party,
    names: proof_only(booking.party.players),
    player,
    starts,
    is_behind,
  }

  if overlaps_any(matches, starts, ends) {
    booked = group.games.position(booking.party.game) else panic("the plan is sound")
    return not @could_take_a_seat(group, challenge, booked)
  }

  every game in 0..group.games.size {
    @nobody_can_share(group, challenge, game)
      or (not @could_take_a_seat(group, challenge, game)
        and not @could_join(group, challenge, game))
  }
}

// This only saves time.
fn Roster.nobody_can_share(self, group: Group, challenge: Challenge, index: Int) -> Bool {
  proved require @describes(group) and challenge.is_true_of(group) and 0 <= index < group.games.size

  group.games.value_at(index).access == :one_copy and @copies(group, challenge, index) == 0
}

fn Roster.could_take_a_seat(self, group: Group, challenge: Challenge, index: Int) -> Bool {
  proved require @describes(group) and challenge.is_true_of(group) and 0 <= index < group.games.size
  claim result == fair_rules.could_take_a_seat(
    group,
    group.games.key_at(index),
    challenge.starts,
    challenge.names,
    group.hours.key_at(challenge.player),
  )

  Challenge { party, player, starts, is_behind, .. } = challenge
  game = group.games.value_at(index)
  if not @seatings[index].fits_one(party.size) or not @can_play(group, player, index, starts) {
    return false
  }

  // If one of the party can't play it, theirs is the only seat that would do.
  var unable: Int? = none
  spec (title, names) = (group.games.key_at(index), challenge.names)
  for seat, holder in party {
    invariant if unable is some(first) { 0 <= first < seat }
    invariant every done in 0..seat {
      fair_rules.could_play(group, title, starts, names[done]) == (unable != done)
    }

    if @can_play(group, holder, index, starts) { continue }
    if unable is not none { return false }
    unable = seat
  }

  prove every seat in 0..party.size {
    @copy_of(party[seat], index) == fair_rules.copy_of(game, names[seat])
  }

  copies = @copies(group, challenge, index)
  any seat in 0..party.size {
    is_behind[seat]
      and (unable is none or unable == seat)
      and has_copies(game, copies - @copy_of(party[seat], index), 1)
  }
}

fn Roster.could_join(self, group: Group, challenge: Challenge, index: Int) -> Bool {
  proved require @describes(group) and challenge.is_true_of(group) and 0 <= index < group.games.size
  claim result == fair_rules.could_join(
    group,
    group.games.key_at(index),
    challenge.starts,
    challenge.names,
    group.hours.key_at(challenge.player),
  )

  Challenge { party, player, starts, .. } = challenge
  (game, size) = (group.games.value_at(index), party.size + 1)
  prove @seatings[index].fits_two(size)
    == any half in game.party_sizes { fair_rules.allows(game, size - half) }
  fits_one = @seatings[index].fits_one(size)
  if not fits_one and not @seatings[index].fits_two(size) { return false }
  if not @can_play(group, player, index, starts) { return false }
  party.all(holder => @can_play(group, holder, index, starts))
    and has_copies(game, @copies(group, challenge, index), if fits_one { 1 } else { 2 })
}

fn Roster.can_play(self, group: Group, player: Int, index: Int, starts: Int) -> Bool {
  proved require @describes(group)
    and 0 <= player < group.hours.size
    and 0 <= index < group.games.size
  claim result
    == fair_rules.could_play(group, group.games.key_at(index), starts, group.hours.key_at(player))

  attendee = @attendees[player]
  ends = starts + group.games.value_at(index).minutes
  attendee.is_willing[index]
    and attendee.presence.covers(starts, ends)
    and not overlaps_any(attendee.sessions, starts, ends)
}

// How many of the party and the challenger own the game.
fn Roster.copies(self, group: Group, challenge: Challenge, index: Int) -> Int {
  proved require @describes(group) and challenge.is_true_of(group) and 0 <= index < group.games.size
  claim result
    == fair_rules.copies(group.games.value_at(index), challenge.names)
      + fair_rules.copy_of(group.games.value_at(index), group.hours.key_at(challenge.player))

  challenge.party.count(holder => @attendees[holder].is_owner[index])
    + @copy_of(challenge.player, index)
}

fn Roster.copy_of(self, player: Int, index: Int) -> Int {
  if @attendees[player].is_owner[index] { 1 } else { 0 }
}

fn allows(game: Game, size: Int) -> Bool { game.party_sizes.any(allowed => allowed == size) }

fn has_copies(game: Game, copies: Int, parties: Int) -> Bool {
  game.access != :one_copy or copies >= parties
}
