// What a group's players are shown of tonight.
import json { Json }
import time
import ./group { Booking, Group, Hours, Name }
import ./planner

pub data PlayerView {
  name: Text,
  from: Text,  // It may be before the year 0. Unlike a Moment's JSON, `time.format` stops there.
  hard_stop: Moment,
  games: List<Name>,
  campaigns: List<Name>,
  nothing_else: Bool,
  minutes_waiting: Int,
  minutes_sat_out: Int,
  reported_missing_by: Name?,
  pause: BreakView?,
}

pub PlayerView is Json { pause as "break" }

pub data BreakView { from: Text, until: Moment }  // It may begin as early as its player's hours.

pub data MatchView {
  id: Text? = none,  // Only a match that's under way has one.
  game: Text,
  campaign: Name?,
  players: List<Name>,
  starts: Moment,
  ends: Moment,
  // those whom a match under way keeps past their hours or into a break
  kept_late: List<Name>? = none,
}

pub data TonightView is Json {
  now: Moment,
  playing: List<MatchView>,
  plan: List<MatchView>,
  is_plan_cut_short: Bool,
  played: List<MatchView>,
  players: List<PlayerView>,
}

pub fn of(group: Group) -> TonightView {
  TonightView {
    now: group.as_of,
    playing: group.playing.map((id, under_way) => playing_view(group, id, under_way)),
    plan: group.plan.map(match_view),
    is_plan_cut_short: group.plan.size >= planner.max_bookings,
    played: group.played.map(match_view),
    players: group.hours.map((name, hours) => player_view(group, name, hours)),
  }
}

fn match_view(booking: Booking) -> MatchView {
  Booking { party, starts, ends } = booking
  MatchView { game: party.game, campaign: party.campaign, players: party.players, starts, ends }
}

fn playing_view(group: Group, id: Str, under_way: Booking) -> MatchView {
  ends = under_way.expected_end(group.as_of)
  kept_late = under_way.party.players.filter(name => {
    hours = group.hours.get(name) else return true
    hours.hard_stop < ends or group.has_break_during(name, under_way.starts, ends)
  })

  MatchView { ..match_view(under_way), id, ends, kept_late }
}

fn player_view(group: Group, name: Name, hours: Hours) -> PlayerView {
  sat_out = group.players[name].sat_out
  Hours { from, hard_stop, games, campaigns, nothing_else } = hours
  PlayerView {
    name,
    from: time.format(from),
    hard_stop,
    games,
    campaigns,
    nothing_else,
    minutes_waiting: sat_out.since_last_match,
    minutes_sat_out: sat_out.recently,
    reported_missing_by: group.missing.get(name),
    pause: group.breaks.get(name)
      .map(it => BreakView { from: time.format(it.from), until: it.until }),
  }
}
