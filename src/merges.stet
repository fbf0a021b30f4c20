// Merges parties for someone whom no one party has room for. turns.stet can't help them if their
// game needs players from several, which may never be free at once unless some of them wait.
part of planner

// The players who could start a game at some time, if this round booked nothing.
data Opening { starts: Int, offer: Int, able: Crew }

fn Opening.could_seat(self, problem: Problem, player: Int, without: Crew) -> Bool {
  includes(problem.offers[@offer].could_seat(@able & ~without), player)
}

// A party for an overdue player. Until it starts, its players begin nothing that would end later.
data Merge { player: Int, slot: Slot }

// If this round is in the way of a merge, replaces it with the rounds up to and including that one.
// Returns false if it isn't, or if the merge falls through.
fn Draft.merge_parties(edit self, problem: Problem) -> Bool {
  if @now < @next_merge_from { return false }
  merge = @needed_merge(problem) else return false
  var trial = Draft { ..self, round: [], seated: 0 }
  if trial.carry_out(problem, merge) {
    self = trial
    return true
  }

  // So that no stretch of the evening is tried more than once.
  (@work, @next_merge_from) = (trial.work, merge.slot.starts)
  false
}

// Those who have already sat out for as long as a match of this round, and longer than any of the
// round's players. The first in line comes first.
fn Draft.overdue_players(self) -> List<Int> {
  shortest = @round.map(slot => slot.ends - slot.starts).min() else return []
  var overdue = List<Int>()
  for player, status in @statuses {
    if status.room <= 0 or status.sat_out.since_last_match < shortest { continue }
    if players_in(@seated).all(holder => status.sat_out.outranks(@statuses[holder].sat_out)) {
      overdue.push(player)
    }
  }

  overdue.sort_with((one, other) => @statuses[one].sat_out.outranks(@statuses[other].sat_out))
  overdue
}

// An overdue player's earliest party, if it needs some of this round's players.
fn Draft.needed_merge(edit self, problem: Problem) -> Merge? {
  overdue = @overdue_players()
  if overdue.is_empty() { return none }
  openings = @openings(problem, problem.offers_for(overdue))
  for player in overdue {
    first = openings.first_where(it => it.could_seat(problem, player, without: 0)) else continue
    earliest = openings.filter(it => it.starts == first.starts)
    needs_this_round = not earliest.any(it => it.could_seat(problem, player, without: @seated))
    if not needs_this_round { continue }
    parties = earliest.filter_map(it => @party_for(problem, player, it))
    return parties
      .max_by(slot => @liking(problem, slot.offer, slot.crew))
      .map(slot => Merge { player, slot })
  }

  none
}

// The games that any of these players would play.
fn Problem.offers_for(self, players: [Int]) -> List<Int> {
  List
    .filled_by(@offers.size, index => index)
    .filter(index => players.any(player => includes(@offers[index].willing, player)))
}

// Those of these games before this round's matches are over, in order.
fn Draft.openings(edit self, problem: Problem, offers: [Int]) -> List<Opening> {
  over = @round.map(slot => slot.ends).max() else @now
  var found = List<Opening>()
  for starts in @start_times(problem).filter(time => time < over) {
    @work += (offers.size + 4) * problem.attendees.size
    rooms = List.filled_by(@statuses.size, player => @room_at(problem, player, starts))
    for index in offers {
      able = problem.offers[index].able_crew(rooms)
      if problem.offers[index].has_a_party(able) {
        found.push(Opening { starts, offer: index, able })
      }
    }
  }

  found
}

// It takes those who'd wait the least for it. Then it takes those with the least right to a seat,
// since the others would have to be given one while they waited.
fn Draft.party_for(self, problem: Problem, player: Int, opening: Opening) -> Slot? {
  Opening { starts, offer, able } = opening
  if not opening.could_seat(problem, player, without: 0) { return none }
  var spare = players_in(able)
  spare.sort_by(other => {
    Status { free_at, sat_out, .. } = @statuses[other]
    ready_at = max(@now, max(free_at, problem.attendees[other].online_since(starts)))
    (-ready_at, sat_out.since_last_match, sat_out.recently)
  })

  crew = try largest_crew(problem.offers[offer], crew_of(player), crew_of(player), spare)
  Slot { offer, crew, starts, ends: starts + problem.offers[offer].minutes }
}

// Seats are still settled as usual meanwhile, which may take away a player that the merge needs.
// Returns false if the overdue player then has no seat, or anyone has waited for nothing.
fn Draft.carry_out(edit self, problem: Problem, merge: Merge) -> Bool {
  Slot { starts, offer, .. } = merge.slot
  var waits = List<Wait>()
  @held_for = merge.slot
  while @now < starts {
    waits.push(Wait { starts: @now, rooms: @rooms() })
    @fill_round(problem)
    @close_round(problem)
    if @is_done { return false }
  }

  @held_for = none
  opening = Opening { starts, offer, able: @able[offer] }
  @add_party(@party_for(problem, merge.player, opening) else return false)
  @fill_round(problem)
  if not includes(@seated, merge.player) { return false }
  @close_round(problem)
  not waits.any(wait => @was_for_nothing(problem, wait))
}

fn Draft.fill_round(edit self, problem: Problem) {
  loop {
    if @best_party(problem) is some(slot) {
      @add_party(slot)
    } else if not @hand_over_a_seat(problem)
        and not @change_a_game(problem)
        and not @settle_a_toss_up(problem) {
      return
    }
  }
}
