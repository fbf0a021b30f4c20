// What one account may change of what belongs to the other players. State.rules holds every change
// to these, so they call none of the code that makes changes.
import ./evening { has_only_aged }
import ./group { Campaign, Game, Group, Hours, Name }

// Whether the other players' hours and wishes are as they were, unless they're long past or their
// player has gone.
pub fn respects_hours(was: Group, now: Group, account: Str, time: Moment) -> Bool {
  now.hours.all((name, hours) => {
    is_theirs(now, name, account)
      or (was.hours.get(name) is some(earlier)
        and is_unchanged(earlier, hours, now.games, now.campaigns))
  })
    and was.hours.all((name, hours) => {
      now.hours.has(name)
        or is_theirs(now, name, account)
        or not now.players.has(name)
        or hours.hard_stop + 12h <= time
    })
}

// A wish may go with its game or its campaign.
fn is_unchanged(
  earlier: Hours,
  later: Hours,
  all_games: Map<Name, Game>,
  all_campaigns: Map<Name, Campaign>,
) -> Bool {
  Hours { from, hard_stop, games, campaigns, nothing_else } = earlier
  (later.from == from and later.hard_stop == hard_stop and later.nothing_else == nothing_else)
    and (later.games == games or later.games == games.filter(name => all_games.has(name)))
    and (later.campaigns == campaigns
      or later.campaigns == campaigns.filter(name => all_campaigns.has(name)))
}

// Whether the other players' breaks are as they were, unless they're over or their player has gone.
pub fn respects_breaks(was: Group, now: Group, account: Str, time: Moment) -> Bool {
  now.breaks.all((name, pause) => is_theirs(now, name, account) or was.breaks.get(name) == pause)
    and was.breaks.all((name, pause) => {
      now.breaks.has(name)
        or is_theirs(now, name, account)
        or not now.players.has(name)
        or pause.until <= time
    })
}

// Whether the other players are still in each of their matches that goes on, unless they've gone.
// One that's three hours past its end is over, whatever has its id now.
pub fn respects_seats(was: Group, now: Group, account: Str, time: Moment) -> Bool {
  now.playing.all((id, later) => {
    earlier = was.playing.get(id) else return true
    earlier.ends + 3h <= time or earlier.party.players.all(name => {
      later.party.players.has(name) or is_theirs(now, name, account) or not now.players.has(name)
    })
  })
}

// Whether the other players own just what they did, of the games that the group still has.
pub fn respects_owners(was: Group, now: Group, account: Str) -> Bool {
  now.games.all((name, game) => {
    earlier = was.games.get(name)
    game.owners.all(owner => earlier?.owners.has(owner) == true or is_theirs(now, owner, account))
      and now.players.all((other, player) => {
        player.account == account or earlier?.owners.has(other) != true or game.owners.has(other)
      })
  })
}

// Whether the other players' places and permissions are as they were, in each campaign that goes
// on.
pub fn respects_regulars(was: Group, now: Group, account: Str) -> Bool {
  now.campaigns.all((name, campaign) => {
    earlier = was.campaigns.get(name)
    now.players.all((other, player) => {
      is_dropped = earlier?.regulars.has(other) == true and not campaign.regulars.has(other)
      is_same = campaign.permissions.get(other) == earlier?.permissions.get(other)
      player.account == account or (is_same and not is_dropped)
    })
  })
}

// Whether each campaign has kept its game, has only been taken further by one of its regulars, and
// has only been ended by the host or by its last regular.
pub fn respects_campaigns(was: Group, now: Group, account: Str) -> Bool {
  was.campaigns.all((name, earlier) => match now.campaigns.get(name) {
    some(later) => later.game == earlier.game
      and (earlier.regulars.any(regular => is_theirs(was, regular, account))
        or (later.minutes == earlier.minutes
          and later.regulars.all(regular => earlier.regulars.has(regular))))
    none => is_theirs(was, was.host, account)
      or earlier.regulars.all(regular => is_theirs(was, regular, account))
  })
}

fn is_theirs(group: Group, name: Name, account: Str) -> Bool {
  group.players.get(name)?.account == account
}

// ## For proofs

// Of the players who are still in the group.
pub spec fn has_same_hours(was: Group, now: Group) -> Bool {
  (every name, _ in was.hours { now.hours.has(name) or not now.players.has(name) })
    and every name, hours in now.hours {
      was.hours.get(name) is some(earlier)
        and is_unchanged(earlier, hours, now.games, now.campaigns)
    }
}

pub spec fn has_same_breaks(was: Group, now: Group) -> Bool {
  (every name, _ in was.breaks { now.breaks.has(name) or not now.players.has(name) })
    and every name, pause in now.breaks { was.breaks.get(name) == pause }
}

pub spec fn has_same_seats(was: Group, now: Group) -> Bool {
  every id, later in now.playing {
    if was.playing.get(id) is some(earlier) {
      every name in earlier.party.players {
        later.party.players.has(name) or not now.players.has(name)
      }
    }
  }
}

// A change begins by bringing the group up to the present, and these rules allow that.
pub proof fn upkeep_takes_nothing(was: Group, aged: Group, now: Group, account: Str, time: Moment) {
  require has_only_aged(was, aged)

  claim if aged.as_of <= time
      and (has_same_hours(aged, now) or respects_hours(aged, now, account, time)) {
    respects_hours(was, now, account, time)
  }

  claim if aged.as_of <= time
      and (has_same_breaks(aged, now) or respects_breaks(aged, now, account, time)) {
    respects_breaks(was, now, account, time)
  }

  claim if aged.as_of <= time
      and (has_same_seats(aged, now) or respects_seats(aged, now, account, time)) {
    respects_seats(was, now, account, time)
  }

  claim if respects_regulars(aged, now, account) { respects_regulars(was, now, account) }
  claim if respects_campaigns(aged, now, account) { respects_campaigns(was, now, account) }
}
