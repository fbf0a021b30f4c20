// When each player is free tonight, and what they feel like playing.
part of group

// A hard stop may be this far ahead, so a plan is never longer.
const horizon = 24h

pub data Hours {
  from: Moment,
  hard_stop: Moment,
  games: List<Name> = [],      // the ones that they feel like playing, with the favorite first
  campaigns: List<Name> = [],  // the ones that they'd like to continue
  nothing_else: Bool = false,  // They'd rather sit out than play what they didn't list.
}

pub fn Group.set_hours(edit self, me: Name, take given: Hours, now: Moment) {
  // Time is kept in whole minutes, and rounding never adds to anyone's hours.
  claim if succeeds {
    @hours.get(me) is some(saved)
      and saved.from >= given.from
      and saved.hard_stop <= given.hard_stop
  }

  error.check(
    given.hard_stop <= now + horizon,
    "The hard stop is over 24 hours away.",
    code: "too_far",
  )
  hours = Hours {
    ..given,
    from: given.from.round_up(1m),
    hard_stop: given.hard_stop.round_down(1m),
  }

  error.check(hours.hard_stop > now, "The hard stop has passed.", code: "in_the_past")
  error.check(hours.from < hours.hard_stop, "The hours end before they begin.", code: "no_time")
  error.check(hours.games.all(name => @games.has(name)), code: "unknown_game")
  error.check(hours.campaigns.all(name => @campaigns.has(name)), code: "unknown_campaign")
  error.check(has_no_repeats(hours.games) and has_no_repeats(hours.campaigns), code: "listed_twice")
  @hours[me] = hours
  @end_report(me)
}

pub fn Group.clear_hours(edit self, name: Name) {
  @hours.retain((other, _) => other != name)
  @clear_break(name)
  @end_report(name)
}

fn Group.drop_stale_wishes(edit self) {
  claim identical(self, Group { ..old self, hours: @hours })
  claim every name, _ in old @hours { @hours.has(name) }
  claim every name, hours in @hours {
    (old @hours).get(name) is some(earlier)
      and hours == Hours {
        ..earlier,
        games: earlier.games.filter(game => @games.has(game)),
        campaigns: earlier.campaigns.filter(campaign => @campaigns.has(campaign)),
      }
  }

  for _, edit hours in @hours {
    hours.games.retain(name => @games.has(name))
    hours.campaigns.retain(name => @campaigns.has(name))
  }
}
