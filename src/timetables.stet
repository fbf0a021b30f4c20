// Makes room for a campaign that's been left out. Each order that session_order.stet tries gives a
// session every regular that it can have, so it misses a timetable in which some who have given
// permission stay away, or play elsewhere. This tries those too, for one campaign at a time.
part of planner

// It's shared out equally among the requests. With five, it can only run out if there are many ways
// to share out regulars who have given permission.
const max_fitting_work = 10_000_000

// A session at the earliest time that's left to it, whatever it clashes with.
data Placement {
  request: Int,
  fewest: Int,  // how many regulars it has to have
  slot: Slot,
  barred: Crew = 0,  // those whom it has given up to another session
  follows: u32 = 0,  // a bit for each placement that has to be over before it starts
  shares: u32 = 0,   // a bit for each that it shares players out with instead
}

type Timetable = List<Placement>

// Books each campaign that fits at no cost to those that as many or more asked for.
fn Draft.fit_in_the_rest(edit self, problem: Problem) {
  requests = List
    .filled_by(problem.requests.size, request => request)
    .sorted_by(request => -problem.requests[request].askers())
  for request in requests {
    turnouts = problem.turnouts(@reserved)
    if turnouts[request] > 0 { continue }
    askers = problem.requests[request].askers()
    ahead = requests.filter(it => turnouts[it] > 0 and problem.requests[it].askers() >= askers)
    var trial = Draft { ..copy self, reserved: [], work: 0 }
    found = trial.timetable(problem, [(request, 1)] + ahead.map(it => (it, turnouts[it])))
    @reserved = found else continue

    // Those sessions take in whoever else can come, and then the others have what's left.
    for other in ahead + [request] + requests.filter(it => it != request and not ahead.has(it)) {
      @reserved.retain(slot => slot.request != other)
      if @sessions(problem, other).first() is some(slot) { @reserved.push(slot) }
    }
  }
}

// Finds a session for each request with at least this many regulars, unless the work runs out. It
// starts them all as early as it can, and tries each way to settle each clash: one session waits
// for the other, or gives up a player.
fn Draft.timetable(edit self, problem: Problem, wanted: [(Int, Int)]) -> List<Slot>? {
  times = @start_times(problem)
  var first: Timetable = []
  for index, (request, fewest) in wanted {
    Request { offer, not_before, .. } = problem.requests[request]
    slot = Slot { offer, request, crew: 0, starts: not_before, ends: not_before }
    first = try @placed(problem, times, first + [Placement { request, fewest, slot }], index)
  }

  // There are far more ways to share players out than orders, so those go to the back.
  var pending = Deque<Timetable>()
  pending.push_back(first)
  while @work < max_fitting_work / problem.requests.size {
    timetable = try pending.pop_front()
    @work += timetable.size * timetable.size
    (one, other) = first_clash(timetable) else return timetable.map(it => it.slot)
    for (giver, keeper) in [(one, other), (other, one)] {
      if waiting(timetable, giver, keeper) is some(next)
          and @placed(problem, times, next, giver) is some(placed) {
        pending.push_front(placed)
      }

      if sharing(timetable, giver, keeper) is some(next)
          and @placed(problem, times, next, giver) is some(placed) {
        pending.push_back(placed)
      }
    }
  }

  none
}

// The first two sessions that need a player at the same time.
fn first_clash(timetable: Timetable) -> (Int, Int)? {
  for one in 0..timetable.size {
    for other in one + 1..timetable.size {
      if timetable[one].slot.clashes_with(timetable[other].slot) { return (one, other) }
    }
  }

  none
}

fn Slot.clashes_with(self, other: Slot) -> Bool {
  (@crew & other.crew) != 0 and @starts < other.ends and other.starts < @ends
}

// Has one session wait for the other, unless their clash has been settled in another way before.
fn waiting(timetable: Timetable, giver: Int, keeper: Int) -> Timetable? {
  kept = timetable[keeper]
  if includes(kept.follows | kept.shares, giver) { return none }
  var next = copy timetable
  next[giver].slot.starts = kept.slot.ends
  for index, edit placement in next {
    if index == giver or includes(placement.follows, giver) {
      placement.follows |= kept.follows | crew_of(keeper)
    }
  }

  next
}

// Has one session give the other a player, with the same exception.
fn sharing(timetable: Timetable, giver: Int, keeper: Int) -> Timetable? {
  (given, kept) = (timetable[giver], timetable[keeper])
  if includes(kept.follows, giver) or includes(given.follows, keeper) { return none }
  var next = copy timetable
  next[giver].barred |= crew_of((given.slot.crew & kept.slot.crew).trailing_zeros())
  next[giver].shares |= crew_of(keeper)
  next[keeper].shares |= crew_of(giver)
  next
}

// Moves one session on to the first time at which it has enough regulars, if there is one.
fn Draft.placed(
  edit self,
  problem: Problem,
  times: [Int],
  take timetable: Timetable,
  index: Int,
) -> Timetable? {
  from = timetable[index].slot.starts
  for starts in [from] + times.filter(time => time > from) {
    @work += problem.requests[timetable[index].request].regulars.size
    timetable[index].slot = @small_session(problem, timetable, index, starts) else continue
    return timetable
  }

  none
}

// It takes as few spare regulars as it can, and first those whom the other sessions leave free.
fn Draft.small_session(
  edit self,
  problem: Problem,
  timetable: Timetable,
  index: Int,
  starts: Int,
) -> Slot? {
  Placement { request, fewest, slot, barred, .. } = timetable[index]
  Request { offer, minutes, keen, .. } = problem.requests[request]
  (needed, able) = try @regulars_at(problem, problem.requests[request], starts)
  if (needed & barred) != 0 { return none }
  var busy: Crew = 0
  for other in timetable.map(it => it.slot) {
    if other.request != request and other.starts < starts + minutes and starts < other.ends {
      busy |= other.crew
    }
  }

  spare = able.filter(it => not includes(barred, it)).sorted_by(it => includes(busy, it))
  for count in max(fewest - needed.count_ones(), 0)..=spare.size {
    @work += spare.size
    crew = largest_crew(problem.offers[offer], keen, needed, spare[..count]) else continue
    if crew.count_ones() >= fewest { return Slot { ..slot, crew, starts, ends: starts + minutes } }
  }

  none
}
