// Decides which campaign gets its pick of the times first. One that takes the earliest may leave no
// room for another, though it could as well have come after it.
part of planner

// This is enough to try every order of five campaigns, however many regulars they have.
const max_ordering_work = 1_000_000

// By request, how many regulars its session has, or 0 if it has none.
type Turnouts = List<Int>

// Some of the requests, each of which has taken its earliest session in turn.
data Attempt {
  order: List<Int>,
  reserved: List<Slot>,
  at_most: Turnouts,  // No order that begins like this does better.
}

// The requests stay as they are, unless another order gains something and costs none of them.
fn Draft.ordered_requests(self, problem: Problem) -> List<Request> {
  requests = List.filled_by(problem.requests.size, request => request)
  var best = Attempt { order: requests, reserved: [], at_most: requests.map(_ => 0) }
  var pending: List<Attempt> = [
    Attempt { order: [], reserved: [], at_most: requests.map(_ => max_players) },
  ]

  var trial = copy self, work = 0
  while work < max_ordering_work {
    Attempt { order, reserved, at_most } = pending.pop() else break
    if not improves_on(at_most, best.at_most) { continue }
    trial.reserved = reserved
    left = requests.filter(request => not order.has(request))
    work += left.sum(request => problem.work_to_place(request))
    next = left.filter_map(request => copy trial.sessions(problem, request).first())
    sessions = reserved + next
    turnouts = requests.map(request => {
      sessions.first_where(slot => slot.request == request)?.crew.count_ones() else 0
    })

    if next.is_empty() and improves_on(turnouts, best.at_most) {
      best = Attempt { order: order + left, reserved, at_most: turnouts }
    }

    for slot in reverse next {
      request = slot.request else panic("a session has a request")
      pending.push(Attempt {
        order: order + [request],
        reserved: reserved + [slot],
        at_most: turnouts,
      })
    }
  }

  best.order.map(request => copy problem.requests[request])
}

fn improves_on(one: Turnouts, other: Turnouts) -> Bool {
  one != other and every request in 0..one.size { one[request] >= other[request] }
}
