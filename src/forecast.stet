// How long each player will have sat out at each point of a plan, if the evening goes as booked.
// The planner keeps a count of its own, and this one is for checking it.
//
// In here a time is minutes from `as_of`.
part proofs/forecast

import ./group { Booking, Group, Name, Party }
import ./sitting_out { SatOut }

// From `starts` up to `ends`.
pub data Span { starts: Int, ends: Int }

pub fn minute_of(group: Group, time: Moment) -> Int {
  // The check and its claims both call this, so only this claim would notice a slip in it.
  claim if time >= group.as_of {
    result == (time.micros() - group.as_of.micros()) / 60_000_000
  }

  claim if time < group.as_of { result <= 0 }

  (time - group.as_of) / 1m
}

pub fn span_of(group: Group, booking: Booking) -> Span {
  Span { starts: minute_of(group, booking.starts), ends: minute_of(group, booking.ends) }
}

pub fn overlaps_any(spans: [Span], starts: Int, ends: Int) -> Bool {
  spans.any(span => span.starts < ends and starts < span.ends)
}

// When a player is online.
pub data Presence { hours: Span, pause: Span?, is_missing: Bool }

pub fn Presence.of(group: Group, name: Name) -> Presence {
  proved require group.hours.has(name)
  claim result.describes(group, name)

  hours = group.hours[name]
  Presence {
    hours: Span { starts: minute_of(group, hours.from), ends: minute_of(group, hours.hard_stop) },
    pause: group.breaks.get(name)
      .map(it => Span { starts: minute_of(group, it.from), ends: minute_of(group, it.until) }),
    is_missing: group.missing.has(name),
  }
}

pub fn Presence.covers(self, starts: Int, ends: Int) -> Bool {
  not @is_missing
    and @hours.starts <= starts
    and ends <= @hours.ends
    and not (@pause is some(pause) and pause.starts < ends and starts < pause.ends)
}

// This player's matches, under way and planned. With none, it's everyone's.
pub fn matches_of(group: Group, name: Name?) -> List<Span> {
  claim are_matches_of(result, group, name)

  under_way = group.playing.values().filter(it => includes(it.party, name))
  planned = group.plan.filter_map(it => {
    if not includes(it.party, name) { return none }
    span_of(group, it)
  })

  under_way.map(it => rest_of(group, it)) + planned
}

fn includes(party: Party, name: Name?) -> Bool {
  if name is some(player) { party.players.has(player) } else { true }
}

fn rest_of(group: Group, under_way: Booking) -> Span {
  Span { starts: 0, ends: minute_of(group, under_way.expected_end(group.as_of)) }
}

// The evening, cut at each time that anything changes.
pub data Timeline {
  times: List<Int>,
  has_match: List<Bool>,  // by time, whether anyone plays from then until the next
}

pub fn Timeline.of(group: Group) -> Timeline {
  claim result.fits(group)

  (times, matches) = (from_now_on(event_times(group)), matches_of(group, none))
  prove every booking in group.plan { is_eventful(group, minute_of(group, booking.starts)) }
  prove every i in 1..times.size { is_quiet(group, times[i - 1], times[i]) }
  Timeline { times, has_match: times.map(time => overlaps_any(matches, time, time + 1)) }
}

fn event_times(group: Group) -> List<Int> {
  claim every time: Int {
    if is_eventful(group, time) { result.has(time) }
  }

  [fades_at(group)]
    + group.hours.map((_, hours) => minute_of(group, hours.from))
    + group.hours.map((_, hours) => minute_of(group, hours.hard_stop))
    + group.breaks.map((_, pause) => minute_of(group, pause.from))
    + group.breaks.map((_, pause) => minute_of(group, pause.until))
    + group.playing.map((_, under_way) => rest_of(group, under_way).ends)
    + group.plan.map(booking => minute_of(group, booking.starts))
    + group.plan.map(booking => minute_of(group, booking.ends))
}

// Now, and then each of the later times once, in order.
fn from_now_on(times: [Int]) -> List<Int> {
  claim result.size > 0 and result[0] == 0
  claim every time in times { time < 0 or result.has(time) }
  claim every j in 0..result.size {
    every i in 0..j { result[i] < result[j] }
  }

  var later = times.filter(time => time > 0).sorted()
  later.dedup()
  [0] + later
}

fn fades_at(group: Group) -> Int { minute_of(group, sitting_out.next_fade(group.as_of)) }

// What the player will have sat out by each of the times.
pub fn Timeline.sat_out(self, group: Group, name: Name, matches: [Span]) -> List<SatOut> {
  proved require @fits(group) and group.hours.has(name) and are_matches_of(matches, group, name)
  claim result.size == @times.size
  claim every i in 0..result.size { counts(result[i]) == sat_out_by(group, name, @times[i]) }

  presence = Presence.of(group, name)
  fades = fades_at(group)
  var sat_out = group.players[name].sat_out
  var by_time: List<SatOut> = [sat_out]
  for next in 1..@times.size {
    invariant by_time.size == next and counts(sat_out) == sat_out_by(group, name, @times[next - 1])

    (starts, ends) = (@times[next - 1], @times[next])
    proof a_stretch_is_spent_in_one_way(group, name, starts, ends)
    if overlaps_any(matches, starts, starts + 1) {
      sat_out.play()
    } else if @has_match[next - 1] and presence.covers(starts, starts + 1) {
      sat_out.sit(ends - starts)
    }

    if ends == fades { sat_out.halve() }
    by_time.push(sat_out)
  }

  by_time
}

// ## The same count, a minute at a time, for claims

// The minutes since their last match, and in all.
pub spec fn sat_out_by(group: Group, name: Name, time: Int) -> (Int, Int) {
  if time <= 0 {
    return if group.players.get(name) is some(player) { counts(player.sat_out) } else { (0, 0) }
  }

  faded(group, time, spent(group, name, time - 1, 1, sat_out_by(group, name, time - 1)))
}

// The counts after spending some minutes in the way that they spend this one.
spec fn spent(group: Group, name: Name, time: Int, minutes: Int, before: (Int, Int)) -> (Int, Int) {
  if plays_during(group, name, time, time + 1) { return (0, before.1) }
  is_sitting_out =
    is_online(group, name, time, time + 1) and plays_during(group, none, time, time + 1)
  if is_sitting_out { (before.0 + minutes, before.1 + minutes) } else { before }
}

spec fn faded(group: Group, time: Int, before: (Int, Int)) -> (Int, Int) {
  if time == fades_at(group) { (before.0 / 2, before.1 / 2) } else { before }
}

pub spec fn counts(sat_out: SatOut) -> (Int, Int) { (sat_out.since_last_match, sat_out.recently) }

// For any of this time. With none for a name, it's whether anyone does.
pub spec fn plays_during(group: Group, name: Name?, starts: Int, ends: Int) -> Bool {
  (any _, under_way in group.playing {
    is_in(under_way, name)
      and 0 < ends
      and starts < minute_of(group, under_way.expected_end(group.as_of))
  })
    or any booking in group.plan {
      is_in(booking, name) and is_during(group, booking, starts, ends)
    }
}

pub spec fn is_in(booking: Booking, name: Name?) -> Bool {
  if name is some(player) { booking.party.players.has(player) } else { true }
}

pub spec fn is_during(group: Group, booking: Booking, starts: Int, ends: Int) -> Bool {
  minute_of(group, booking.starts) < ends and starts < minute_of(group, booking.ends)
}

// For all of this time.
pub spec fn is_online(group: Group, name: Name, starts: Int, ends: Int) -> Bool {
  group.hours.get(name) is some(hours)
    and not group.missing.has(name)
    and minute_of(group, hours.from) <= starts
    and ends <= minute_of(group, hours.hard_stop)
    and if group.breaks.get(name) is some(pause) {
      ends <= minute_of(group, pause.from) or minute_of(group, pause.until) <= starts
    }
}

pub spec fn Presence.describes(self, group: Group, name: Name) -> Bool {
  every starts: Int {
    every ends: Int {
      @covers(starts, ends) == is_online(group, name, starts, ends)
    }
  }
}

pub spec fn are_matches_of(spans: [Span], group: Group, name: Name?) -> Bool {
  every starts: Int {
    every ends: Int {
      overlaps_any(spans, starts, ends) == plays_during(group, name, starts, ends)
    }
  }
}

pub spec fn Timeline.fits(self, group: Group) -> Bool {
  @times.size > 0
    and @times[0] == 0
    and @has_match.size == @times.size
    and (every booking in group.plan {
      minute_of(group, booking.starts) < 0 or @times.has(minute_of(group, booking.starts))
    })
    and (every i in 0..@times.size {
      @has_match[i] == plays_during(group, none, @times[i], @times[i] + 1)
    })
    and every i in 1..@times.size { is_quiet(group, @times[i - 1], @times[i]) }
}
