// Finds a time for each campaign. They're reserved before anything else, since they need particular
// players together, and the ordinary matches are then fitted around them.
part of planner

data Regular {
  player: Int?,         // none if they can't or won't play it tonight
  excused_until: Int?,  // from their permission
}

// A campaign that one of its regulars would like to continue tonight.
data Request {
  name: Name,
  offer: Int,
  minutes: Int,
  regulars: List<Regular>,  // with the best right to a seat first
  keen: Crew,
  not_before: Int,  // when its last session stops being tonight's
}

fn Request.askers(self) -> Int { @keen.count_ones() }

// Those that the most regulars have asked for come first. A campaign gets one session a night.
fn Problem.requests_in(self, group: Group) -> List<Request> {
  begun =
    group.played + group.playing.map((_, it) => Booking { ..it, ends: it.expected_end(@as_of) })
  var requests = List<Request>()
  for name, campaign in group.campaigns {
    keen = @crew(
      campaign.regulars.filter(regular => group.hours.get(regular)?.campaigns.has(name) == true)
    )
    if keen == 0 { continue }
    offer = group.games.position(campaign.game) else panic("a campaign's game can't be removed")
    var regulars = campaign.regulars.map(regular => Regular {
      player: @attendees.find_where(it => it.name == regular and would_play(group, name, regular)),
      excused_until: campaign.permissions.get(regular).map(until => (until - @as_of) / 1m),
    })

    regulars.sort_by(regular => {
      player = regular.player else return (0, 0, -1)
      SatOut { since_last_match, recently } = group.players[@attendees[player].name].sat_out
      (-since_last_match, -recently, player)
    })

    var not_before = 0
    for session in begun {
      if session.party.campaign != name { continue }
      not_before = max(not_before, (session.ends + session_gap - @as_of) / 1m)
    }

    requests.push(Request { name, offer, minutes: campaign.minutes, regulars, keen, not_before })
  }

  requests.sort_by(request => -request.askers())
  requests
}

fn would_play(group: Group, campaign: Name, regular: Name) -> Bool {
  hours = group.hours.get(regular) else return false
  game = group.games[group.campaigns[campaign].game]
  (game.access != :own_copy or game.owners.has(regular))
    and (hours.campaigns.has(campaign) or not hours.nothing_else)
}

// Reserves the earliest time for each request from this one on.
fn Draft.reserve_greedily(edit self, problem: Problem, first: Int) {
  for request in first..problem.requests.size {
    @work += problem.work_to_place(request)
    if @sessions(problem, request).first() is some(slot) { @reserved.push(slot) }
  }
}

fn Problem.work_to_place(self, request: Int) -> Int {
  4 * @attendees.size * @requests[request].regulars.size
}

// The sessions that would have the most regulars, earliest first. So permission is only used when
// there's no time that suits its giver too.
fn Draft.sessions(self, problem: Problem, request: Int) -> List<Slot> {
  first = max(@now, problem.requests[request].not_before)
  times = [first] + @start_times(problem).filter(time => time > first)
  slots = times.filter_map(time => @session_at(problem, request, time))
  most = slots.map(slot => slot.crew.count_ones()).max()
  slots.filter(slot => slot.crew.count_ones() == most)
}

fn Draft.session_at(self, problem: Problem, index: Int, starts: Int) -> Slot? {
  request = problem.requests[index]
  (needed, spare) = try @regulars_at(problem, request, starts)
  crew = try largest_crew(problem.offers[request.offer], request.keen, needed, spare)
  Slot { offer: request.offer, request: index, crew, starts, ends: starts + request.minutes }
}

// The regulars that a session at this time would need, and in order the others who could come.
// Returns none if one that it needs can't.
fn Draft.regulars_at(self, problem: Problem, request: Request, starts: Int) -> (Crew, List<Int>)? {
  ends = starts + request.minutes
  var busy: Crew = 0, needed: Crew = 0, spare = List<Int>()
  for slot in @reserved {
    if slot.starts < ends and starts < slot.ends { busy |= slot.crew }
  }

  for regular in request.regulars {
    is_excused = regular.excused_until is some(until) and ends <= until
    if regular.player is some(player)
        and not includes(busy, player)
        and @statuses[player].free_at <= starts
        and ends <= problem.attendees[player].online_until(starts) {
      if is_excused { spare.push(player) } else { needed |= crew_of(player) }
    } else if not is_excused {
      return none
    }
  }

  (needed, spare)
}

// Adds as many spare regulars as the game has room for. The party has to have someone who can
// launch the game, and someone who asked to play it.
fn largest_crew(offer: Offer, keen: Crew, needed: Crew, spare: [Int]) -> Crew? {
  var crew = needed
  if (crew & offer.launchers) == 0 {
    launchers = spare.filter(player => includes(offer.launchers, player))
    crew |= crew_of(
      try (launchers.first_where(player => includes(keen, player)) else launchers.first())
    )
  }

  if (crew & keen) == 0 {
    crew |= crew_of(try spare.first_where(player => includes(keen, player)))
  }

  available = crew.count_ones() + spare.count(player => not includes(crew, player))
  size = try largest_size(offer.sizes, crew.count_ones(), available)
  for player in spare {
    if crew.count_ones() < size { crew |= crew_of(player) }
  }

  crew
}
