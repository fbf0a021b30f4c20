// Keeps the choice of game from costing anyone their turn. Someone who's left out, and has a better
// right to a seat than one of a party, is owed a turn if any game could seat them with that party.
part of planner

// What one of the round's parties could play instead, so as to seat a player who's owed a turn.
data Regrouping {
  party: Int,
  player: Int,
  offer: Int,
  crews: (Crew, Crew),  // The second is empty unless the party splits.
}

// Makes the regrouping that seats the most players, and then is liked best. Returns false if nobody
// is owed a turn. Each time a seat is added or moves up the line, so that can't go on forever.
fn Draft.change_a_game(edit self, problem: Problem) -> Bool {
  regroupings = @regroupings(problem)
  best = regroupings.max_by(regrouping => @gain(problem, regrouping)) else return false
  @seated ^= @round.remove(best.party).crew
  ends = @now + problem.offers[best.offer].minutes
  for crew in [best.crews.0, best.crews.1] {
    if crew != 0 {
      @add_party(Slot { offer: best.offer, crew, starts: @now, ends })
    }
  }

  true
}

// In seats, and then in liking.
fn Draft.gain(self, problem: Problem, regrouping: Regrouping) -> (Int, Int) {
  (given_up, crew) = (@round[regrouping.party], regrouping.crews.0 | regrouping.crews.1)
  (
    crew.count_ones() - given_up.crew.count_ones(),
    @liking(problem, regrouping.offer, crew) - @liking(problem, given_up.offer, given_up.crew),
  )
}

// Leaves the games as they are. Whoever is owed a turn has until that party's match ends to get
// one.
fn Draft.defer_turns(edit self, problem: Problem) {
  for regrouping in @regroupings(problem) {
    ends = @round[regrouping.party].ends
    edit status = @statuses[regrouping.player]
    status.due_by = min(status.due_by else ends, ends)
  }
}

// A draft that loses a turn stops there, still owing it.
fn Draft.has_lost_a_turn_by(self, time: Int) -> Bool {
  @statuses.any(status => status.due_by is some(due) and due <= time)
}

fn Draft.owes_a_turn(self) -> Bool { @statuses.any(status => status.due_by is not none) }

// One for each party, player and game that has any.
fn Draft.regroupings(edit self, problem: Problem) -> List<Regrouping> {
  var found = List<Regrouping>()
  challenges = @challenges(problem)
  @work += challenges.size * problem.offers.size
  if challenges.is_empty() { return found }
  for index, offer in problem.offers {
    for challenge in challenges {
      Challenge { party, player, behind } = challenge
      crews = offer.reseat(@round[party].crew | crew_of(player), @able[index], behind) else continue
      found.push(Regrouping { party, player, offer: index, crews })
    }
  }

  found
}

// A player who's left out, and those in a party with less right to a seat, the least first.
data Challenge { party: Int, player: Int, behind: List<Int> }

fn Draft.challenges(self, problem: Problem) -> List<Challenge> {
  var found = List<Challenge>()
  for party, slot in @round {
    var members = players_in(slot.crew).sorted_by(member => -problem.attendees[member].hard_stop)
    members.sort_with((one, other) => @statuses[other].sat_out.outranks(@statuses[one].sat_out))
    for player, status in @statuses {
      if includes(@seated, player) or status.room <= 0 { continue }
      behind = members.filter(member => status.sat_out.outranks(@statuses[member].sat_out))
      if not behind.is_empty() { found.push(Challenge { party, player, behind }) }
    }
  }

  found
}

// Seats everyone as one party or two, or else all but one of those `behind`, the earlier the
// better.
fn Offer.reseat(self, everyone: Crew, able: Crew, behind: [Int]) -> (Crew, Crew)? {
  unable = everyone & ~able
  if unable.count_ones() > 1 { return none }
  if unable == 0 {
    if @allows(everyone) { return (everyone, 0) }
    if @split(everyone) is some(half) { return (half, everyone ^ half) }
  }

  if not has_size(@sizes, everyone.count_ones() - 1) or (everyone & @launchers) == 0 { return none }
  for holder in behind {
    crew = everyone ^ crew_of(holder)
    if (crew & unable) == 0 and @allows(crew) { return (crew, 0) }
  }

  none
}

fn Offer.allows(self, crew: Crew) -> Bool {
  (crew & @launchers) != 0 and has_size(@sizes, crew.count_ones())
}

// Returns one of two parties that these players could make. Each needs a launcher of its own.
fn Offer.split(self, everyone: Crew) -> Crew? {
  (launchers, total) = (everyone & @launchers, everyone.count_ones())
  if launchers.count_ones() < 2 or not has_size(@pair_sizes, total) { return none }
  size = try @party_sizes.first_where(it => it < total and has_size(@sizes, total - it))
  first_of(launchers, 1) | first_of(everyone ^ first_of(launchers, 2), size - 1)
}
