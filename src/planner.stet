// Proposes the rest of the evening. It works from the rules on its own, and plan_rules.stet checks
// what it proposes. The same group always gets the same plan.
//
// In here a player or a game is its position in the Problem, and a time is minutes from `as_of`.
part problem, draft, turns, sessions, lookahead

import ./group { Booking, Game, Group, Hours, Name, Party, max_players }
import ./sitting_out { SatOut }

// A plan that gets this long stops there, and grows again as its matches are played.
pub const max_bookings = 300

pub fn propose(group: Group) -> List<Booking> {
  problem = Problem.of(group)
  var draft = Draft.new(problem, group), search = Search {}
  search.reserve_sessions(problem, edit draft)
  search.book_rounds(problem, edit draft)
  draft.slots().map(slot => problem.booking(slot))
}

// Whether the group's plan, which has to be sound, costs nobody a seat or a turn. A proposal never
// does, but a saved plan may have been made by an earlier version.
pub fn is_fair(group: Group) -> Bool {
  problem = Problem.of(group)
  slots = group.plan.map(booking => problem.slot(booking))
  var draft = Draft.new(problem, group)
  draft.reserved = slots.filter(slot => slot.request is not none)
  draft.open_round(problem)
  while not draft.is_done {
    for slot in slots {
      if slot.request is none and slot.starts == draft.now { draft.add_party(slot) }
    }

    if draft.hand_over_a_seat(problem) { return false }
    draft.defer_turns(problem)
    draft.close_round(problem)
  }

  not draft.owes_a_turn() and draft.slots().size == slots.size
}
