// Where the evening differs from a player's hours: they take a break, are missing or come early.
part of group

// How long before their hours a player can say that they're here.
const earliest_arrival = 60m

// Nobody can report them missing for this long after they've said so.
const report_gap = 15m

// ## Breaks

// It takes the time from `from` up to `until`, so a match may end as it begins or start as it ends.
pub data Break { from: Moment, until: Moment }

pub fn Group.has_break_during(self, name: Name, starts: Moment, ends: Moment) -> Bool {
  @breaks.get(name) is some(pause) and pause.from < ends and starts < pause.until
}

pub fn Group.set_break(edit self, me: Name, given: Break, now: Moment) {
  // Time is kept in whole minutes, and rounding never takes from anyone's break.
  claim if succeeds {
    @breaks.get(me) is some(saved) and saved.from <= given.from and saved.until >= given.until
  }

  // Rounding would make a whole minute of some breaks that have no time.
  error.check(given.from < given.until, "The break ends before it begins.", code: "no_time")
  pause = Break { from: given.from.round_down(1m), until: given.until.round_up(1m) }
  error.check(pause.until > now, "The break is over.", code: "in_the_past")
  is_within_hours =
    @hours.get(me) is some(hours) and hours.from <= pause.from and pause.until <= hours.hard_stop
  if not is_within_hours {
    fail error.conflict("The break isn't within your hours.", code: "outside_hours")
  }

  @breaks[me] = pause
  @end_report(me)
}

pub fn Group.clear_break(edit self, name: Name) { @breaks.retain((other, _) => other != name) }

// ## Missing players

pub fn Group.report_missing(edit self, me: Name, name: Name) {
  // It changes nobody's hours, wishes, permissions or minutes sat out.
  claim identical(self, Group { ..old self, missing: @missing })
  claim if succeeds { @missing.get(name) == ((old @missing).get(name) else me) }

  player = @players.get(name) else fail error.not_found()
  if @playing.any((_, under_way) => under_way.party.players.has(name)) {
    fail error.conflict("They're in a match.", code: "is_playing")
  }

  is_due = @hours.get(name) is some(hours)
    and hours.from <= @as_of < hours.hard_stop
    and not @has_break_during(name, @as_of, @as_of + 1m)
  if not is_due {
    fail error.conflict("They aren't due to be here now.", code: "not_due")
  }

  if player.said_here is some(said) and @as_of < said + report_gap {
    fail error.conflict("They've just said that they're here.", code: "said_here")
  }

  if not @missing.has(name) { @missing[name] = me }
}

fn Group.end_report(edit self, name: Name) { @missing.retain((other, _) => other != name) }

// ## Arriving

pub fn Group.say_here(edit self, me: Name) {
  // A report can always be undone, even if the clock has been set back since.
  claim if (old @missing).has(me) { succeeds }
  claim if succeeds { not @missing.has(me) }

  // Their hard stop and wishes stay, and their hours can only come to begin with this minute.
  claim if (old @hours).get(me) is some(earlier) {
    @hours.get(me) == earlier or @hours.get(me) == Hours { ..earlier, from: @as_of }
  }

  now = @as_of
  if edit @hours.get(me) is some(hours) and hours.from - earliest_arrival <= now < hours.hard_stop {
    hours.from = min(hours.from, now)
  } else if not @missing.has(me) {
    fail error.conflict("Your hours aren't now or within the hour.", code: "not_due")
  }

  if @breaks.get(me) is some(pause) and pause.from <= now { @clear_break(me) }
  @end_report(me)
  @players[me].said_here = now
}
