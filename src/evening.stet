// The evening as it happens: matches start, overrun and finish, and time passes.
import error
import ./booking_rules
import ./group { Booking, Break, Group, Name, Party, longest_silence }
import ./sitting_out

// Hours and matches that ended this long ago are forgotten. It can't be less than `session_gap`.
const memory = 12h

const longest_extension = 12h

// Brings all but the plan up to the present minute.
pub fn catch_up(edit group: Group, time: Moment) {
  claim has_only_aged(old group, group) and group.as_of == time.round_down(1m)
  claim earns_nothing_while_away(old group, group, time.round_down(1m))

  now = time.round_down(1m)

  // What's sat out after a week begins isn't halved. Hours never reach into a second new week.
  fades_at = sitting_out.next_fade(group.as_of)
  if fades_at < now {
    count_sitting_out(edit group, fades_at)
    group.as_of = fades_at
  }

  count_sitting_out(edit group, now)
  group.as_of = now
  for _, under_way in group.playing {
    if under_way.ends + longest_silence <= now { group.played.push(under_way) }
  }

  group.playing.retain((_, under_way) => under_way.ends + longest_silence > now)
  group.played.retain(past => past.ends + memory > now)
  group.hours.retain((_, hours) => hours.hard_stop + memory > now)
  group.breaks.retain((_, pause) => pause.until > now)
  group.missing.retain((name, _) => group.hours.get(name) is some(hours) and hours.hard_stop > now)
}

// Time changes only the plan and what's been sat out, and ends or forgets what's past.
pub spec fn has_only_aged(was: Group, now: Group) -> Bool {
  Group { players, hours, breaks, missing, as_of, playing, played, plan, .. } = now
  identical(now, Group { ..was, players, hours, breaks, missing, as_of, playing, played, plan })
    and has_same_accounts(was, now)
    and (every id, under_way in playing { was.playing.get(id) == under_way })
    and (every id, begun in was.playing {
      playing.has(id) or begun.ends + longest_silence <= as_of
    })
    and (every name, kept in hours { was.hours.get(name) == kept })
    and (every name, kept in breaks { was.breaks.get(name) == kept })
    and (every name, given in was.breaks { breaks.has(name) or given.until <= as_of })
    and every name, given in was.hours { hours.has(name) or given.hard_stop + memory <= as_of }
}

spec fn has_same_accounts(was: Group, now: Group) -> Bool {
  (every name, player in was.players { now.players.get(name)?.account == player.account })
    and every name, _ in now.players { was.players.has(name) }
}

// Whoever is missing, or on a break from `as_of` until this time, has sat out no more than they
// had.
spec fn earns_nothing_while_away(was: Group, now: Group, time: Moment) -> Bool {
  every name, player in was.players {
    is_on_break =
      was.breaks.get(name) is some(pause) and pause.from <= was.as_of and time <= pause.until
    if was.missing.has(name) or is_on_break {
      now.players.get(name) is some(later)
        and later.sat_out.since_last_match <= player.sat_out.since_last_match
        and later.sat_out.recently <= player.sat_out.recently
    }
  }
}

// Counts the time since `as_of`. No match has started or been finished in it, and nobody's hours,
// break or report have changed, so entering one of those late changes no minute that has passed.
fn count_sitting_out(edit group: Group, now: Moment) {
  claim identical(group, Group { ..old group, players: group.players })
  claim has_same_accounts(old group, group) and earns_nothing_while_away(old group, group, now)

  since = group.as_of
  others_play_until = playing_until(group.playing, since, now, _ => true)
  for name, edit player in group.players {
    plays_until = playing_until(group.playing, since, now, party => party.players.has(name))
    if plays_until > since { player.sat_out.play() }
    if group.hours.get(name) is some(hours) and not group.missing.has(name) {
      (from, until) = (max(plays_until, hours.from), min(others_play_until, hours.hard_stop))
      sat = until - from - time_on_break(group.breaks.get(name), from, until)
      if sat > 0s { player.sat_out.sit(sat / 1m) }
    }

    player.sat_out.fade(since, now)
  }
}

fn time_on_break(pause: Break?, from: Moment, until: Moment) -> Duration {
  if pause is some(it) { max(min(until, it.until) - max(from, it.from), 0s) } else { 0s }
}

// How far from `since` towards `now` any of these parties has played.
fn playing_until(
  playing: Map<Text, Booking>,
  since: Moment,
  now: Moment,
  counts: fn(Party) -> Bool,
) -> Moment {
  claim since <= result <= max(since, now)

  var until = since
  for _, under_way in playing {
    if counts(under_way.party) {
      until = max(until, min(under_way.ends + longest_silence, now))
    }
  }

  until
}

// Starts a match now. It needn't be one that was booked, but it has to follow the same rules.
pub fn start(edit group: Group, me: Name, id: Str, take party: Party) -> Booking {
  require not group.playing.has(id)  // or it would replace someone else's match

  claim if succeeds {
    result.party == old party
      and group.playing.get(id) == result
      and result.starts == (old group).as_of
      and booking_rules.is_allowed(old group, result)
      and every _, other in (old group).playing {
        booking_rules.are_apart(other.party, result.party)
      }
  }

  claim if succeeds {
    every player in result.party.players { not group.missing.has(player) }
  }

  // Nothing else keeps a player from starting their party's match.
  claim every wanted: Booking {
    if wanted.party == old party
        and wanted.party.players.has(me)
        and wanted.starts == (old group).as_of
        and booking_rules.is_allowed(old group, wanted)
        and every _, other in (old group).playing {
          booking_rules.are_apart(other.party, wanted.party)
        } {
      succeeds
    }
  }

  if not party.players.has(me) { fail not_in_party() }
  minutes = match party.campaign {
    some(name) => group.campaigns.get(name)?.minutes else fail refused(:unknown_campaign)
    none => group.games.get(party.game)?.minutes else fail refused(:unknown_game)
  }

  booking = Booking { party, starts: group.as_of, ends: group.as_of + 1m * minutes }
  if booking_rules.refusal(group, booking) is some(refusal) { fail refused(refusal) }
  if group.playing.any((_, other) => booking_rules.compete(other.party, booking.party)) {
    fail error.conflict("A player or the campaign is still in another match.", code: "busy")
  }

  group.plan.retain(booked => booked != booking)
  group.missing.retain((name, _) => not booking.party.players.has(name))
  group.playing[id] = booking
  booking
}

// Records when a match that's under way is now expected to end, which may be sooner or later.
pub fn set_end(edit group: Group, me: Name, id: Str, ends: Moment) {
  check_may_report(group, me, id)
  error.check(ends > group.as_of, "That time has passed.", code: "in_the_past")
  error.check(
    ends <= group.as_of + longest_extension,
    "That's over 12 hours away.",
    code: "too_far",
  )
  group.playing[id].ends = ends.round_up(1m)
}

// A match that's finished in the minute that it began was a false start, and leaves no record.
pub fn finish(edit group: Group, me: Name, id: Str) {
  check_may_report(group, me, id)
  finished = Booking { ..group.playing[id], ends: group.as_of }
  group.playing.retain((other, _) => other != id)
  if finished.starts < finished.ends { group.played.push(finished) }
}

// Takes a player out of a match, which goes on for the others. `catch_up` has already counted the
// minutes that they played.
pub fn leave(edit group: Group, me: Name, id: Str) {
  claim succeeds == may_leave(old group, me, id)
  claim if fails { identical(group, old group) }

  // It changes nobody's hours, wishes or break, and no other match under way.
  claim identical(group, Group { ..old group, playing: group.playing, played: group.played })
  claim every other: Text {
    other == id or group.playing.get(other) == (old group).playing.get(other)
  }

  // The match loses just this player, and only ends if it has no other.
  claim if succeeds and (old group).playing.get(id) is some(earlier) {
    rest = without(earlier.party, me)
    group.playing.get(id)
      == if rest.players.is_empty() { none } else { some(Booking { ..earlier, party: rest }) }
  }

  // Nobody is left in a party that the leaver has made unplayable, or goes on with a campaign
  // without them.
  claim if (old group).playing.get(id) is some(earlier) and group.playing.get(id) is some(later) {
    booking_rules.stays_playable(group, earlier.party, later.party)
  }

  claim if (old group).playing.get(id) is some(earlier) and earlier.party.campaign is not none {
    group.playing.get(id) == earlier
  }

  party = group.playing.get(id)?.party else fail error.not_found()
  if not party.players.has(me) { fail not_in_party() }
  if party.campaign is not none {
    fail error.conflict("A session's players finish it together.", code: "is_session")
  }

  others = party.players.filter(player => player != me)
  if others.is_empty() { return finish(edit group, me, id) }
  if booking_rules.refusal_to_shrink(group, party, others) is some(refusal) {
    fail refused(refusal)
  }

  group.playing[id].party.players = others
}

spec fn may_leave(group: Group, me: Name, id: Str) -> Bool {
  party = group.playing.get(id)?.party else return false
  rest = without(party, me)
  party.players.has(me)
    and party.campaign is none
    and (rest.players.is_empty() or booking_rules.stays_playable(group, party, rest))
}

spec fn without(party: Party, name: Name) -> Party {
  Party { ..party, players: party.players.filter(player => player != name) }
}

// The host may report for a party that has gone to bed without doing so.
fn check_may_report(group: Group, me: Name, id: Str) {
  under_way = group.playing.get(id) else fail error.not_found()
  if me != group.host and not under_way.party.players.has(me) { fail not_in_party() }
}

fn not_in_party() -> error.Error {
  error.forbidden("You aren't in that party.", code: "not_in_party")
}

fn refused(refusal: booking_rules.Refusal) -> error.Error {
  error.conflict("{refusal.reason}", code: "{refusal}")
}
