// What the planner has to work with, arranged so that it's quick to ask about.
part of planner

// A set of players, with a bit for each.
type Crew = u32

fn crew_of(player: Int) -> Crew { u32(1) << player }
fn includes(crew: Crew, player: Int) -> Bool { (crew & crew_of(player)) != 0 }

fn players_in(crew: Crew) -> List<Int> {
  var players = List<Int>()
  for player in 0..max_players {
    if includes(crew, player) { players.push(player) }
  }

  players
}

// How much a player enjoys a minute of a game. One more player counts for more than one player's
// favorite, but not for more than a whole party's, so it's turns.stet that keeps the seats fair.
const unlisted_liking = 10
const listed_liking = 13
const favorite_liking = 15
const novelty_liking = 3  // added for a listed game, until they've played it tonight

data Pause { from: Int, until: Int }
data Attendee { name: Name, from: Int, hard_stop: Int, pause: Pause? = none }

fn Attendee.of(group: Group, name: Name, hours: Hours) -> Attendee {
  // Nobody waits for a missing player, so they're planned for as if they had just left.
  if group.missing.has(name) { return Attendee { name, from: 0, hard_stop: 0 } }
  Attendee {
    name,
    from: (hours.from - group.as_of) / 1m,
    hard_stop: (hours.hard_stop - group.as_of) / 1m,
    pause: group.breaks.get(name).map(it => Pause {
      from: (it.from - group.as_of) / 1m,
      until: (it.until - group.as_of) / 1m,
    }),
  }
}

// When they next have to stop. It's no later than this time if they're offline then.
fn Attendee.online_until(self, time: Int) -> Int {
  if time < @from { return time }
  if @pause is some(pause) and time < pause.until {
    min(pause.from, @hard_stop)
  } else {
    @hard_stop
  }
}

// When they last came online, for a time at which they are.
fn Attendee.online_since(self, time: Int) -> Int {
  if @pause is some(pause) and pause.until <= time { max(pause.until, @from) } else { @from }
}

data Fan { player: Int, liking: Int }

// A game, and who could play an ordinary match of it.
data Offer {
  name: Name,
  minutes: Int,
  party_sizes: List<Int>,
  fans: List<Fan>,  // those who have access and are willing, in the order that they're seated
  willing: Crew,    // the same players
  launchers: Crew,  // A party needs one of these.
}

data Problem {
  as_of: Moment,
  fades_at: Int,              // when the time that each player has sat out next halves
  attendees: List<Attendee>,  // by hard stop and then as they entered their hours, for any ties
  offers: List<Offer> = [],
  requests: List<Request> = [],
}

// A booking, as the planner sees it.
data Slot { offer: Int, request: Int? = none, crew: Crew, starts: Int, ends: Int }

fn Problem.of(group: Group) -> Problem {
  attendees =
    group.hours.map((name, hours) => Attendee.of(group, name, hours)).sorted_by(it => it.hard_stop)
  fades_at = (sitting_out.next_fade(group.as_of) - group.as_of) / 1m
  var problem = Problem { as_of: group.as_of, fades_at, attendees }
  for name, game in group.games { problem.offers.push(problem.offer(group, name, game)) }

  // Of two who like a game equally, seat the one with fewer other games to turn to.
  choices = List.filled_by(
    attendees.size,
    player => problem.offers.count(offer => includes(offer.willing, player)),
  )
  for edit offer in problem.offers {
    offer.fans.sort_by(fan => (-fan.liking, choices[fan.player]))
  }

  problem.requests = problem.requests_in(group)
  problem
}

fn Problem.offer(self, group: Group, name: Name, game: Game) -> Offer {
  var fans = List<Fan>(), willing: Crew = 0
  for player, attendee in @attendees {
    if game.campaigns_only { break }
    if game.access == :own_copy and not game.owners.has(attendee.name) { continue }
    fans.push(Fan { player, liking: liking_for(group.hours[attendee.name], name) else continue })
    willing |= crew_of(player)
  }

  launchers = if game.access == :free { @crew(group.hours.keys()) } else { @crew(game.owners) }
  party_sizes = game.party_sizes.map(size => Int(size))
  Offer { name, minutes: game.minutes, party_sizes, fans, willing, launchers }
}

// Its fans who have time for a match. `rooms` is how long each player has.
fn Offer.able_crew(self, rooms: [Int]) -> Crew {
  var able: Crew = 0
  for fan in @fans {
    if rooms[fan.player] >= @minutes { able |= crew_of(fan.player) }
  }

  able
}

// Whether some of these players could make a party.
fn Offer.has_a_party(self, able: Crew) -> Bool {
  (able & @launchers) != 0 and @party_sizes.any(size => size <= able.count_ones())
}

// Returns none if they'd rather sit out.
fn liking_for(hours: Hours, game: Name) -> Int? {
  match hours.games.find(game) {
    some(0) => favorite_liking
    some(_) => listed_liking
    none => if hours.nothing_else { none } else { unlisted_liking }
  }
}

// This leaves out anyone who has no hours tonight.
fn Problem.crew(self, names: [Name]) -> Crew {
  var crew: Crew = 0
  for player, attendee in @attendees {
    if names.has(attendee.name) { crew |= crew_of(player) }
  }

  crew
}

fn Problem.booking(self, slot: Slot) -> Booking {
  var players = List<Name>()
  for player, attendee in @attendees {
    if includes(slot.crew, player) { players.push(attendee.name) }
  }

  Booking {
    party: Party {
      game: @offers[slot.offer].name,
      campaign: slot.request.map(index => copy @requests[index].name),
      players: players.sorted(),
    },
    starts: @as_of + 1m * slot.starts,
    ends: @as_of + 1m * slot.ends,
  }
}
