// Proposes the rest of the evening. It works from the rules on its own, and plan_rules.stet and
// fairness.stet check what it proposes. The same group always gets the same plan.
//
// In here a player or a game is its position in the Problem, and a time is minutes from `as_of`.
part problem, draft, turns, toss_ups, merges, waits, sessions, session_order, timetables, lookahead

import ./group { Booking, Game, Group, Hours, Name, Party, max_players, session_gap }
import ./sitting_out { SatOut }

// A plan that gets this long stops there, and grows again as its matches are played.
pub const max_bookings = 300

pub fn propose(group: Group) -> List<Booking> {
  var problem = Problem.of(group)
  var draft = Draft.new(problem, group), search = Search {}
  problem.requests = draft.ordered_requests(problem)
  search.reserve_sessions(problem, edit draft)
  draft.fit_in_the_rest(problem)
  search.book_rounds(problem, edit draft)
  draft.slots().map(slot => problem.booking(slot))
}
