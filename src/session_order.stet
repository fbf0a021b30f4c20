// Decides which campaign gets its pick of the times first. One that takes the earliest may leave no
// room for another, though it could as well have come after it.
part of planner

// This is enough to try every order of five campaigns, however many regulars they have.
const max_ordering_work = 1_000_000

// By request, how many regulars its session has, or 0 if it has none.
type Turnouts = List<Int>

// Some of the requests, each of which has taken its earliest session in turn.
data Attempt {
  order: List<Int>,
  reserved: List<Slot>,
  at_most: Turnouts,  // No order that begins like this does better.
}

// The requests stay as they are, unless another order improves on theirs.
fn Draft.ordered_requests(self, problem: Problem) -> List<Request> {
  requests = List.filled_by(problem.requests.size, request => request)
  var best = Attempt { order: requests, reserved: [], at_most: requests.map(_ => 0) }
  var pending: List<Attempt> = [
    Attempt { order: [], reserved: [], at_most: requests.map(_ => max_players) },
  ]

  var trial = copy self, work = 0
  while work < max_ordering_work {
    Attempt { order, reserved, at_most } = pending.pop() else break
    if not problem.improves_on(at_most, best.at_most) { continue }
    trial.reserved = reserved
    left = requests.filter(request => not order.has(request))
    work += left.sum(request => problem.work_to_place(request))
    next = left.filter_map(request => copy trial.sessions(problem, request).first())
    turnouts = problem.turnouts(reserved + next)
    if next.is_empty() and problem.improves_on(turnouts, best.at_most) {
      best = Attempt { order: order + left, reserved, at_most: turnouts }
    }

    for slot in reverse next {
      request = slot.request else panic("a session has a request")
      pending.push(Attempt {
        order: order + [request],
        reserved: reserved + [slot],
        at_most: turnouts,
      })
    }
  }

  best.order.map(request => copy problem.requests[request])
}

fn Problem.turnouts(self, sessions: [Slot]) -> Turnouts {
  List.filled_by(@requests.size, request => {
    sessions.first_where(slot => slot.request == request)?.crew.count_ones() else 0
  })
}

// Whether it gains a regular at no cost to any campaign, or a session at no cost to those that as
// many or more asked for.
fn Problem.improves_on(self, one: Turnouts, other: Turnouts) -> Bool {
  loser = @most_askers_behind(one, other) else return one != other
  any request in 0..one.size {
    other[request] == 0 and one[request] > 0 and @requests[request].askers() > loser
  }
}

// Whether it costs a campaign something, and only gains for those that fewer asked for.
fn Problem.favors_fewer_askers(self, one: Turnouts, other: Turnouts) -> Bool {
  loser = @most_askers_behind(one, other) else return false
  not (@most_askers_behind(other, one) is some(gainer) and gainer >= loser)
}

// The most who asked for any campaign that does worse in one than in the other.
fn Problem.most_askers_behind(self, one: Turnouts, other: Turnouts) -> Int? {
  var most: Int? = none
  for index, request in @requests {
    if one[index] < other[index] { most = max(most else 0, request.askers()) }
  }

  most
}
