// A plan in the making. It moves through the evening in rounds: at each arrival and each end of a
// match, it forms parties from whoever is free, gives their seats to those with the best right to
// them, and moves on.
part of planner

data Status {
  sat_out: SatOut,
  free_at: Int = 0,
  room: Int = 0,        // the longest match that they could start in this round, seated or not
  due_by: Int? = none,  // They're owed a turn, so a match of theirs has to start before this.
}

data Draft {
  statuses: List<Status>,  // by player
  tried: List<Crew>,       // by offer, those who have played it tonight
  able: List<Crew> = [],   // by offer, those who could play it in this round, seated or not
  now: Int = 0,
  busy_until: Int = 0,        // when the last match that has started ends
  round: List<Slot> = [],     // the parties that start now, whose seats may still change hands
  seated: Crew = 0,           // their players
  booked: List<Slot> = [],    // the earlier rounds
  reserved: List<Slot> = [],  // the campaigns' sessions that are still to come
  waits: List<Wait> = [],
  held_for: Slot? = none,    // a merged party, whose players start nothing that would be in its way
  next_merge_from: Int = 0,  // the time of the last merge that fell through
  enjoyment: Int = 0,        // of the ordinary matches in `booked`
  work: Int = 0,             // what it has taken to get this far
  is_done: Bool = false,
}

// A party that could be added to the round.
data Choice { slot: Slot, size: Int, liking: Int }

// A round that gets no more parties has to deal with any turns that it owes. It can `settle` them
// by changing a game, or `defer` them, which is only fair if they're then given in time.
type Move = add(Slot) | settle | defer

fn Draft.new(problem: Problem, group: Group) -> Draft {
  var draft = Draft {
    statuses: problem.attendees.map(attendee => Status {
      sat_out: group.players[attendee.name].sat_out,
    }),
    tried: List.filled(problem.offers.size, Crew(0)),
  }

  for _, under_way in group.playing {
    ends = (under_way.expected_end(group.as_of) - group.as_of) / 1m
    draft.occupy(problem.crew(under_way.party.players), ends)
  }

  for begun in group.played + group.playing.values() {
    offer = group.games.position(begun.party.game) else continue  // It has been removed since.
    draft.tried[offer] |= problem.crew(begun.party.players)
  }

  draft
}

// All that a finished draft books, in order.
fn Draft.slots(self) -> List<Slot> { @booked + @reserved.sorted_by(slot => slot.starts) }

// Defers the turns that this round owes if that turns out well, and otherwise settles them. It's
// left unfinished if its work reaches the limit.
fn Draft.finish(edit self, problem: Problem, work_limit: Int = Int.max_value()) {
  var trial = copy self
  trial.finish_greedily(problem, work_limit, defers_at: @now)
  if trial.has_let_anyone_down(problem) {
    @work = trial.work
    @finish_greedily(problem, work_limit, defers_at: none)
  } else {
    self = trial
  }
}

fn Draft.has_let_anyone_down(self, problem: Problem) -> Bool {
  @owes_a_turn() or @waits.any(wait => @was_for_nothing(problem, wait))
}

fn Draft.finish_greedily(edit self, problem: Problem, work_limit: Int, defers_at: Int?) {
  while not @is_done and @work < work_limit {
    move: Move = match @best_party(problem) {
      some(slot) => :add(slot)
      none => if defers_at == @now { :defer } else { :settle }
    }

    @step(problem, move)
  }
}

// A round only closes once nobody has a better right to any of its seats.
fn Draft.step(edit self, problem: Problem, move: Move) {
  match move {
    :add(slot) => @add_party(slot)
    :settle => if not @hand_over_a_seat(problem)
        and not @change_a_game(problem)
        and not @settle_a_toss_up(problem)
        and not @merge_parties(problem) {
      @close_round(problem)
    }
    :defer => if not @hand_over_a_seat(problem)
        and not @settle_a_toss_up(problem)
        and not @merge_parties(problem) {
      @defer_turns(problem)
      @close_round(problem)
    }
  }
}

// ## Forming parties

fn Draft.add_party(edit self, slot: Slot) {
  @round.push(slot)
  @seated |= slot.crew
}

// Those who could be in a new party of this round.
fn Draft.free_for(self, problem: Problem, offer: Int) -> Crew {
  free = @able[offer] & ~@seated
  if @held_for is some(slot) and @now + problem.offers[offer].minutes > slot.starts {
    free & ~slot.crew
  } else {
    free
  }
}

// How much these players would enjoy a minute of it, between them.
fn Draft.liking(self, problem: Problem, offer: Int, crew: Crew) -> Int {
  listing = crew & problem.offers[offer].listed_by
  unlisted_liking * crew.count_ones()
    + (listed_liking - unlisted_liking) * listing.count_ones()
    + (favorite_liking - listed_liking) * (crew & problem.offers[offer].favorite_of).count_ones()
    + novelty_liking * (listing & ~@tried[offer]).count_ones()
}

// The party that looks best at a glance.
fn Draft.best_party(edit self, problem: Problem) -> Slot? {
  @work += (problem.offers.size + 4) * (problem.attendees.size + 4)
  choices = @choices(problem)
  if choices.is_empty() { return none }
  ranking = @ranking(problem, choices)
  choices.max_by(choice => ranking.of(choice))?.slot
}

// One party for each game and each of its sizes, from those who like it best.
fn Draft.choices(self, problem: Problem) -> List<Choice> {
  var choices = List<Choice>()
  for index, offer in problem.offers {
    free = @free_for(problem, index)
    if not offer.has_a_party(free) { continue }
    launcher = offer.fans.first_where(fan => includes(free & offer.launchers, fan.player))
      else panic("a party has a launcher")
    slot = Slot {
      offer: index,
      crew: crew_of(launcher.player),
      starts: @now,
      ends: @now + offer.minutes,
    }

    var choice = Choice { slot, size: 1, liking: @liking(problem, index, slot.crew) }
    if has_size(offer.sizes, 1) { choices.push(choice) }
    for fan in offer.fans {
      if fan.player == launcher.player or not includes(free, fan.player) { continue }
      choice.slot.crew |= crew_of(fan.player)
      choice.size += 1
      choice.liking += @liking(problem, index, crew_of(fan.player))
      if has_size(offer.sizes, choice.size) { choices.push(choice) }
    }
  }

  choices
}

// Judges a choice at a glance, without playing the evening out.
data Ranking {
  free: Int,  // how many players are left to seat
  seatable: List<Int>,  // for each number of players, how many the sizes on offer could seat
  serves_first_in_line: List<Bool>,  // by offer
}

fn Draft.ranking(self, problem: Problem, choices: [Choice]) -> Ranking {
  var free: Crew = 0, sizes: Sizes = 0, first_in_line: Int? = none
  for choice in choices {
    free |= @free_for(problem, choice.slot.offer)
    sizes |= sizes_of(choice.size)
  }

  for player, status in @statuses {
    if not includes(free, player) { continue }
    best = if first_in_line is some(other) { @statuses[other].sat_out } else { SatOut {} }
    if status.sat_out.outranks(best) { first_in_line = player }
  }

  var seatable = List.filled(free.count_ones() + 1, 0)
  for count in 1..seatable.size {
    for size in 1..=count {
      if has_size(sizes, size) {
        seatable[count] = max(seatable[count], size + seatable[count - size])
      }
    }
  }

  serves_first_in_line = List.filled_by(
    problem.offers.size,
    offer => first_in_line is some(player) and includes(@free_for(problem, offer), player),
  )
  Ranking { free: free.count_ones(), seatable, serves_first_in_line }
}

// Higher is better. So five players become three and two, rather than four and a spare.
fn Ranking.of(self, choice: Choice) -> (Int, Bool, Int, Int) {
  seats = choice.size + @seatable[@free - choice.size]
  (seats, @serves_first_in_line[choice.slot.offer], choice.liking * 100 / choice.size, choice.size)
}

// ## Settling the seats

// Gives one seat of the round to someone who's left out and has a better right to it. Returns
// false once there's no such seat. Each time a seat moves up the line, so that can't go on forever.
fn Draft.hand_over_a_seat(edit self, problem: Problem) -> Bool {
  for player, status in @statuses {
    if includes(@seated, player) { continue }
    (party, holder) = @weakest_seat_for(problem, player) else continue
    if not status.sat_out.outranks(@statuses[holder].sat_out) { continue }
    @swap_seats(party, player, holder)
    return true
  }

  false
}

fn Draft.swap_seats(edit self, party: Int, player: Int, holder: Int) {
  exchange = crew_of(player) | crew_of(holder)
  @round[party].crew ^= exchange
  @seated ^= exchange
}

// Of the seats that this player could take, the one whose holder has the least right to it.
fn Draft.weakest_seat_for(self, problem: Problem, player: Int) -> (Int, Int)? {
  var weakest: (Int, Int)? = none
  for party, slot in @round {
    offer = problem.offers[slot.offer]
    if not includes(@able[slot.offer], player) { continue }
    for fan in reverse offer.fans {
      if not includes(slot.crew, fan.player) { continue }
      if ((slot.crew ^ crew_of(fan.player) ^ crew_of(player)) & offer.launchers) == 0 { continue }
      if weakest is some((_, holder))
          and not @statuses[holder].sat_out.outranks(@statuses[fan.player].sat_out) {
        continue
      }

      weakest = (party, fan.player)
    }
  }

  weakest
}

// ## From one round to the next

fn Draft.open_round(edit self, problem: Problem) {
  for slot in @reserved.filter(slot => slot.starts == @now) { @book(slot) }
  @reserved.retain(slot => slot.starts > @now)
  for player in 0..@statuses.size { @statuses[player].room = @room_at(problem, player, @now) }
  rooms = @rooms()
  @able = problem.offers.map(offer => offer.able_crew(rooms))
}

// The longest match that they could start at this time, if nothing more were booked.
fn Draft.room_at(self, problem: Problem, player: Int, time: Int) -> Int {
  if time < @statuses[player].free_at { return 0 }
  var until = problem.attendees[player].online_until(time)
  for slot in @reserved {
    if includes(slot.crew, player) and time < slot.ends { until = min(until, slot.starts) }
  }

  until - time
}

fn Draft.rooms(self) -> List<Int> { @statuses.map(status => status.room) }

fn Draft.close_round(edit self, problem: Problem) {
  for slot in replace(edit @round, []) {
    @enjoyment += @enjoyment_of(problem, slot)
    @book(slot)
  }

  @seated = 0
  next = @event_times(problem).filter(time => time > @now).min()
  if next is some(time) and @booked.size < max_bookings and not @has_lost_a_turn_by(time) {
    @pass_time(problem, time)
    @open_round(problem)
  } else {
    @is_done = true
  }
}

fn Draft.book(edit self, slot: Slot) {
  @occupy(slot.crew, slot.ends)
  @tried[slot.offer] |= slot.crew
  @booked.push(slot)
}

// This also gives them any turn that they're owed.
fn Draft.occupy(edit self, crew: Crew, until: Int) {
  @busy_until = max(@busy_until, until)
  for player, edit status in @statuses {
    if includes(crew, player) { (status.free_at, status.due_by) = (until, none) }
  }
}

// When anyone arrives, leaves, begins or ends a break, finishes a match or starts a reserved
// session.
fn Draft.event_times(self, problem: Problem) -> List<Int> {
  var times = @reserved.map(slot => slot.starts)
  times.push(@busy_until)
  for player, attendee in problem.attendees {
    times.extend([attendee.from, attendee.hard_stop, @statuses[player].free_at])
    if attendee.pause is some(pause) { times.extend([pause.from, pause.until]) }
  }

  times
}

// A match that fits anywhere from now on fits at one of these. They're in order.
fn Draft.start_times(self, problem: Problem) -> List<Int> {
  var times = @event_times(problem) + @reserved.map(slot => slot.ends)
  times.push(@now)
  times.retain(time => time >= @now)
  times.sort()
  times.dedup()
  times
}

fn Draft.pass_time(edit self, problem: Problem, until: Int) {
  if @now < problem.fades_at <= until {
    @count_sitting_out(problem, problem.fades_at)
    for edit status in @statuses { status.sat_out.halve() }
  }

  @count_sitting_out(problem, until)
}

// Nothing changes between two events, so each player spends all of this time in the same way.
fn Draft.count_sitting_out(edit self, problem: Problem, until: Int) {
  for player, edit status in @statuses {
    attendee = problem.attendees[player]
    if status.free_at > @now {
      status.sat_out.play()
    } else if @busy_until > @now and attendee.online_until(@now) > @now {
      status.sat_out.sit(until - @now)
    }
  }

  @now = until
}
