// What the planner has to work with, arranged so that it's quick to ask about.
part of planner

// A set of players, with a bit for each.
type Crew = u32

fn crew_of(player: Int) -> Crew { u32(1) << player }
fn includes(crew: Crew, player: Int) -> Bool { (crew & crew_of(player)) != 0 }

fn players_in(crew: Crew) -> List<Int> {
  var players = List<Int>()
  for player in 0..max_players {
    if includes(crew, player) { players.push(player) }
  }

  players
}

// Its first few players. It has to have that many.
fn first_of(crew: Crew, count: Int) -> Crew {
  var rest = crew
  for _ in 0..count { rest &= rest - 1 }
  crew ^ rest
}

// A set of numbers of players, with a bit for each.
type Sizes = u64

fn sizes_of(size: Int) -> Sizes { u64(1) << size }
fn has_size(sizes: Sizes, size: Int) -> Bool { (sizes & sizes_of(size)) != 0 }

// The largest of them from `low` to `high`.
fn largest_size(sizes: Sizes, low: Int, high: Int) -> Int? {
  within = sizes & (sizes_of(high + 1) - 1)
  if within < sizes_of(low) { none } else { 63 - within.leading_zeros() }
}

// How much a player enjoys a minute of a game. One more player counts for more than one player's
// favorite, but not for more than a whole party's, so it's turns.stet that keeps the seats fair.
const unlisted_liking = 10
const listed_liking = 13
const favorite_liking = 15
const novelty_liking = 3  // added for a listed game, until they've played it tonight

data Pause { from: Int, until: Int }
data Attendee { name: Name, from: Int, hard_stop: Int, pause: Pause? = none }

fn Attendee.of(group: Group, name: Name, hours: Hours) -> Attendee {
  // Nobody waits for a missing player, so they're planned for as if they had just left.
  if group.missing.has(name) { return Attendee { name, from: 0, hard_stop: 0 } }
  Attendee {
    name,
    from: (hours.from - group.as_of) / 1m,
    hard_stop: (hours.hard_stop - group.as_of) / 1m,
    pause: group.breaks.get(name).map(it => Pause {
      from: (it.from - group.as_of) / 1m,
      until: (it.until - group.as_of) / 1m,
    }),
  }
}

// When they next have to stop. It's no later than this time if they're offline then.
fn Attendee.online_until(self, time: Int) -> Int {
  if time < @from { return time }
  if @pause is some(pause) and time < pause.until {
    min(pause.from, @hard_stop)
  } else {
    @hard_stop
  }
}

// When they last came online, for a time at which they are.
fn Attendee.online_since(self, time: Int) -> Int {
  if @pause is some(pause) and pause.until <= time { max(pause.until, @from) } else { @from }
}

data Fan { player: Int, liking: Int }

// A game, and who could play an ordinary match of it. A hard evening asks about each game many
// thousands of times, so the sets are there to answer without a loop.
data Offer {
  name: Name,
  minutes: Int,
  party_sizes: List<Int>,
  sizes: Sizes,       // the same sizes
  pair_sizes: Sizes,  // what two parties could add up to
  fans: List<Fan>,    // those who have access and are willing, in the order that they're seated
  willing: Crew,      // the same players
  listed_by: Crew,
  favorite_of: Crew,
  launchers: Crew,  // A party needs one of these.
}

data Problem {
  as_of: Moment,
  fades_at: Int,              // when the time that each player has sat out next halves
  attendees: List<Attendee>,  // by hard stop and then as they entered their hours, for any ties
  offers: List<Offer> = [],
  requests: List<Request> = [],
}

// A booking, as the planner sees it.
data Slot { offer: Int, request: Int? = none, crew: Crew, starts: Int, ends: Int }

fn Problem.of(group: Group) -> Problem {
  attendees =
    group.hours.map((name, hours) => Attendee.of(group, name, hours)).sorted_by(it => it.hard_stop)
  fades_at = (sitting_out.next_fade(group.as_of) - group.as_of) / 1m
  var problem = Problem { as_of: group.as_of, fades_at, attendees }
  for name, game in group.games { problem.offers.push(problem.offer(group, name, game)) }

  // Of two who like a game equally, seat the one with fewer other games to turn to.
  choices = List.filled_by(
    attendees.size,
    player => problem.offers.count(offer => includes(offer.willing, player)),
  )
  for edit offer in problem.offers {
    offer.fans.sort_by(fan => (-fan.liking, choices[fan.player]))
  }

  problem.requests = problem.requests_in(group)
  problem
}

fn Problem.offer(self, group: Group, name: Name, game: Game) -> Offer {
  var fans = List<Fan>(), willing: Crew = 0, listed_by: Crew = 0, favorite_of: Crew = 0
  for player, attendee in @attendees {
    if game.campaigns_only { break }
    if game.access == :own_copy and not game.owners.has(attendee.name) { continue }
    liking = liking_for(group.hours[attendee.name], name) else continue
    fans.push(Fan { player, liking })
    willing |= crew_of(player)
    if liking >= listed_liking { listed_by |= crew_of(player) }
    if liking == favorite_liking { favorite_of |= crew_of(player) }
  }

  party_sizes = game.party_sizes.map(size => Int(size))
  var sizes: Sizes = 0, pair_sizes: Sizes = 0
  for size in party_sizes { sizes |= sizes_of(size) }
  for size in party_sizes { pair_sizes |= sizes << size }
  Offer {
    name,
    minutes: game.minutes,
    party_sizes,
    sizes,
    pair_sizes,
    fans,
    willing,
    listed_by,
    favorite_of,
    launchers: if game.access == :free { @crew(group.hours.keys()) } else { @crew(game.owners) },
  }
}

// Its fans who have time for a match. `rooms` is how long each player has.
fn Offer.able_crew(self, rooms: [Int]) -> Crew {
  var able: Crew = 0
  for fan in @fans {
    if rooms[fan.player] >= @minutes { able |= crew_of(fan.player) }
  }

  able
}

// Whether some of these players could make a party.
fn Offer.has_a_party(self, able: Crew) -> Bool { @could_seat(able) != 0 }

// Those of them who could be in one. A party of one is only for someone who can launch the game.
fn Offer.could_seat(self, able: Crew) -> Crew {
  if (able & @launchers) == 0 { return 0 }
  largest = largest_size(@sizes, 1, able.count_ones()) else return 0
  if largest == 1 { able & @launchers } else { able }
}

// Returns none if they'd rather sit out.
fn liking_for(hours: Hours, game: Name) -> Int? {
  match hours.games.find(game) {
    some(0) => favorite_liking
    some(_) => listed_liking
    none => if hours.nothing_else { none } else { unlisted_liking }
  }
}

// This leaves out anyone who has no hours tonight.
fn Problem.crew(self, names: [Name]) -> Crew {
  var crew: Crew = 0
  for player, attendee in @attendees {
    if names.has(attendee.name) { crew |= crew_of(player) }
  }

  crew
}

fn Problem.booking(self, slot: Slot) -> Booking {
  var players = List<Name>()
  for player, attendee in @attendees {
    if includes(slot.crew, player) { players.push(attendee.name) }
  }

  Booking {
    party: Party {
      game: @offers[slot.offer].name,
      campaign: slot.request.map(index => copy @requests[index].name),
      players: players.sorted(),
    },
    starts: @as_of + 1m * slot.starts,
    ends: @as_of + 1m * slot.ends,
  }
}
