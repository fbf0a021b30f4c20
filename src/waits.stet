// Keeps friends from waiting for nothing. Looking ahead may pass up a party that could start now,
// but only if a later match of its players would have been in its way. Otherwise it would leave
// people idle just to give them a better right to later seats.
part of planner

// A round in which a party was passed up.
data Wait {
  starts: Int,
  rooms: List<Int>,  // by player, the longest match that they could have started then
}

// Makes one of the moves on a shortlist.
fn Draft.choose(edit self, problem: Problem, options: [Move], option: Int) {
  if options[option] is not :add(_) and options.any(move => move is :add(_)) {
    @waits.push(Wait { starts: @now, rooms: @rooms() })
  }

  @step(problem, options[option])
}

// Whether this finished draft still has room for a match at the time of the wait.
fn Draft.was_for_nothing(self, problem: Problem, wait: Wait) -> Bool {
  var rooms = copy wait.rooms
  for player, edit room in rooms {
    next = @booked.first_where(slot => slot.starts >= wait.starts and includes(slot.crew, player))
    if next is some(slot) { room = min(room, slot.starts - wait.starts) }
  }

  problem.offers.any(offer => offer.has_a_party(offer.able_crew(rooms)))
}
