// Makes each decision by trying its best few options, playing the rest of the evening out greedily
// after each, and keeping the one that turns out best. That's how a pair comes to wait ten minutes
// for two more, or to pick a short game so as to be free for them.
part of planner

// Looking ahead stops after this much work, counted as one for each player and game that's looked
// at, and the rest is planned greedily. A trial that takes this much by itself is given up, so the
// hardest evening is only played out once. Other groups' changes wait while a plan is made.
const max_work = 1_500_000

const shortlist_size = 10

type Search { work_left: Int = max_work }

// A session may be put off for a better evening, but not to favor a campaign that fewer asked for.
fn Search.reserve_sessions(edit self, problem: Problem, edit draft: Draft) {
  var plain = copy draft
  plain.reserve_greedily(problem, 0)
  expected = problem.turnouts(plain.reserved)
  for request in 0..problem.requests.size {
    options = draft.sessions(problem, request)
    if options.is_empty() { continue }
    best = @best_of(problem, draft, options.size, (trial, option) => {
      trial.reserved.push(options[option])
      trial.reserve_greedily(problem, request + 1)
      turnouts = problem.turnouts(trial.reserved)
      trial.open_round(problem)
      not problem.favors_fewer_askers(turnouts, expected)
    })

    draft.reserved.push(options[best else 0])
  }
}

// A move is only made if finishing after it loses nobody's turn and wastes nobody's wait, so it's
// always safe to stop looking ahead and finish.
fn Search.book_rounds(edit self, problem: Problem, edit draft: Draft) {
  draft.open_round(problem)
  while not draft.is_done and @work_left > 0 {
    options = draft.shortlist(problem)
    best = @best_of(problem, draft, options.size, (trial, option) => {
      trial.choose(problem, options, option)
      true
    }) else break

    draft.choose(problem, options, best)
  }

  draft.finish(problem)
}

// Returns the option that leads to the best fair evening, and the first of them in a tie. Returns
// none if the work runs out before one is found. `apply` returns false to rule an option out.
fn Search.best_of(
  edit self,
  problem: Problem,
  draft: Draft,
  count: Int,
  apply: fn(edit Draft, Int) -> Bool,
) -> Int? {
  if count == 1 { return 0 }
  var best: Int? = none, best_score = Int.min_value()
  for option in 0..count {
    if @work_left <= 0 { break }
    var trial = copy draft
    is_allowed = apply(edit trial, option)
    if is_allowed { trial.finish(problem, work_limit: draft.work + max_work) }
    @work_left -= trial.work - draft.work
    if not trial.is_done or trial.has_let_anyone_down(problem) { continue }
    score = score_of(problem, draft, trial)
    if score > best_score { (best, best_score) = (option, score) }
  }

  best
}

// The parties that look best, then some of other sizes and lengths, and last no party at all.
fn Draft.shortlist(edit self, problem: Problem) -> List<Move> {
  var choices = @choices(problem)
  ranking = @ranking(problem, choices)
  choices.sort_with((one, other) => ranking.of(one) > ranking.of(other))
  var listed = choices.first_items(4).map(choice => choice)
  for choice in choices {
    if listed.size < shortlist_size and listed.all(other => other.size != choice.size) {
      listed.push(choice)
    }
  }

  for choice in choices {
    is_new = listed.all(other => other.size != choice.size or other.slot.ends != choice.slot.ends)
    if listed.size < shortlist_size and is_new { listed.push(choice) }
  }

  var options = listed.map(choice => Move.add(choice.slot))
  if not @regroupings(problem).is_empty() { options.push(:defer) }
  options.push(:settle)
  options
}

// ## Judging an evening
// A score is in the units of a liking, times minutes.

const campaign_worth = 1_000_000_000  // more than any number of ordinary matches
const regular_worth = 10_000_000
const party_cost = 2           // a minute, so that friends stay together when they like it as well
const campaign_delay_cost = 3  // a minute, since an overrun can squeeze a late session out

// How good the finished `trial` is, as seen from the decision that `draft` faces.
fn score_of(problem: Problem, draft: Draft, trial: Draft) -> Int {
  var score = trial.enjoyment
  ahead = trial.slots()[draft.booked.size..].map(slot => slot)
  for slot in ahead {
    if slot.request is not none {
      score += campaign_worth
        + regular_worth * slot.crew.count_ones()
        - campaign_delay_cost * slot.starts
    }
  }

  for player, status in draft.statuses {
    next_seat = ahead.first_where(slot => includes(slot.crew, player))?.starts
    score -= impatience(status.sat_out) * (next_seat else problem.attendees[player].hard_stop)
  }

  score
}

// What each minute costs until a player's next match, so that whoever has sat out plays sooner.
fn impatience(sat_out: SatOut) -> Int {
  2 + min(sat_out.since_last_match, 60) + min(sat_out.recently, 240) / 20
}

fn Draft.enjoyment_of(self, problem: Problem, slot: Slot) -> Int {
  (@liking(problem, slot.offer, slot.crew) - party_cost) * (slot.ends - slot.starts)
}
