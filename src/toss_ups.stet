// Gives a seat that's otherwise a toss-up to the earlier hard stop. Forming a party mostly does
// that already, but it passes over those with more games to turn to, who may then find none to
// play.
part of planner

// Gives one such seat of the round to someone who's left out. Returns false once there's none. Each
// time a seat goes to an earlier hard stop, so that can't go on forever.
fn Draft.settle_a_toss_up(edit self, problem: Problem) -> Bool {
  holders = players_in(@seated)
  for player in 0..@statuses.size {
    if includes(@seated, player) { continue }
    for holder in reverse holders {
      if @statuses[player].sat_out != @statuses[holder].sat_out { continue }
      if problem.attendees[player].hard_stop >= problem.attendees[holder].hard_stop { continue }
      party = @round.find_where(slot => includes(slot.crew, holder)) else panic("they're seated")
      if not @suits_as_well(problem, @round[party], player, holder) { continue }
      if @has_another_game(problem, @round[party].ends, player, holder) { continue }
      @swap_seats(party, player, holder)
      return true
    }
  }

  false
}

// Whether this player could take the holder's seat, and would like it no less.
fn Draft.suits_as_well(self, problem: Problem, slot: Slot, player: Int, holder: Int) -> Bool {
  offer = problem.offers[slot.offer]
  includes(@free_for(problem, slot.offer), player)
    and offer.allows(slot.crew ^ crew_of(holder) ^ crew_of(player))
    and offer.liking_of(player) >= offer.liking_of(holder)
}

fn Offer.liking_of(self, player: Int) -> Int {
  @fans.first_where(fan => fan.player == player)?.liking else panic("they're willing to play it")
}

// Whether a party from outside this round could start with them before this time, at a game that
// the holder wouldn't play.
fn Draft.has_another_game(
  edit self,
  problem: Problem,
  before: Int,
  player: Int,
  holder: Int,
) -> Bool {
  offers =
    problem.offers_for([player]).filter(it => not includes(problem.offers[it].willing, holder))
  not offers.is_empty() and @openings(problem, offers).any(it => {
    it.starts < before and it.could_seat(problem, player, without: @seated)
  })
}
