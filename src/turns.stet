// Keeps the choice of game from costing anyone their turn. Someone who's left out, and has a better
// right to a seat than one of a party, is owed a turn if any game could seat them with that party.
part of planner

// What one of the round's parties could play instead, so as to seat a player who's owed a turn.
data Regrouping { party: Int, player: Int, slots: List<Slot> }

// Makes the regrouping that seats the most players, and then is liked best. Returns false if nobody
// is owed a turn. Each time a seat is added or moves up the line, so that can't go on forever.
fn Draft.change_a_game(edit self, problem: Problem) -> Bool {
  regroupings = @regroupings(problem)
  best = regroupings.max_by(regrouping => @gain(problem, regrouping)) else return false
  @seated ^= @round.remove(best.party).crew
  for slot in best.slots { @add_party(slot) }
  true
}

// In seats, and then in liking.
fn Draft.gain(self, problem: Problem, regrouping: Regrouping) -> (Int, Int) {
  (given_up, slots) = (@round[regrouping.party], regrouping.slots)
  (
    slots.sum(slot => slot.crew.count_ones()) - given_up.crew.count_ones(),
    slots.sum(slot => @liking_of(problem, slot)) - @liking_of(problem, given_up),
  )
}

// Leaves the games as they are. Whoever is owed a turn has until that party's match ends to get
// one.
fn Draft.defer_turns(edit self, problem: Problem) {
  for regrouping in @regroupings(problem) {
    ends = @round[regrouping.party].ends
    edit status = @statuses[regrouping.player]
    status.due_by = min(status.due_by else ends, ends)
  }
}

// A draft that loses a turn stops there, still owing it.
fn Draft.has_lost_a_turn_by(self, time: Int) -> Bool {
  @statuses.any(status => status.due_by is some(due) and due <= time)
}

fn Draft.owes_a_turn(self) -> Bool { @statuses.any(status => status.due_by is not none) }

// One for each party, player and game that has any.
fn Draft.regroupings(self, problem: Problem) -> List<Regrouping> {
  var found = List<Regrouping>()
  challenges = @challenges(problem)
  if challenges.is_empty() { return found }
  rooms = @rooms()
  for index, offer in problem.offers {
    able = offer.able_crew(rooms)
    for challenge in challenges {
      Challenge { party, player, behind } = challenge
      crews = offer.reseat(@round[party].crew | crew_of(player), able, behind) else continue
      slots =
        crews.map(crew => Slot { offer: index, crew, starts: @now, ends: @now + offer.minutes })
      found.push(Regrouping { party, player, slots })
    }
  }

  found
}

// A player who's left out, and those in a party with less right to a seat, the least first.
data Challenge { party: Int, player: Int, behind: List<Int> }

fn Draft.challenges(self, problem: Problem) -> List<Challenge> {
  var found = List<Challenge>()
  for party, slot in @round {
    var members = players_in(slot.crew).sorted_by(member => -problem.attendees[member].hard_stop)
    members.sort_with((one, other) => @statuses[other].sat_out.outranks(@statuses[one].sat_out))
    for player, status in @statuses {
      if includes(@seated, player) or status.room <= 0 { continue }
      behind = members.filter(member => status.sat_out.outranks(@statuses[member].sat_out))
      if not behind.is_empty() { found.push(Challenge { party, player, behind }) }
    }
  }

  found
}

// Seats everyone as one party or two, or else all but one of those `behind`, the earlier the
// better.
fn Offer.reseat(self, everyone: Crew, able: Crew, behind: [Int]) -> List<Crew>? {
  unable = everyone & ~able
  if unable.count_ones() > 1 { return none }
  if unable == 0 {
    if @allows(everyone) { return [everyone] }
    if @split(everyone) is some(half) { return [half, everyone ^ half] }
  }

  for holder in behind {
    crew = everyone ^ crew_of(holder)
    if (crew & unable) == 0 and @allows(crew) { return [crew] }
  }

  none
}

fn Offer.allows(self, crew: Crew) -> Bool {
  (crew & @launchers) != 0 and @party_sizes.has(crew.count_ones())
}

// Returns one of two parties that these players could make. Each needs a launcher of its own.
fn Offer.split(self, everyone: Crew) -> Crew? {
  [first, second, ..] = players_in(everyone & @launchers) else return none
  size = try @party_sizes.first_where(it => @party_sizes.has(everyone.count_ones() - it))
  var half = crew_of(first)
  for player in players_in(everyone ^ crew_of(second)) {
    if half.count_ones() < size { half |= crew_of(player) }
  }

  half
}
