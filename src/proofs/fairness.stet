// What the check's tables say about the group.
part of fairness

spec fn Roster.describes(self, group: Group) -> Bool {
  @timeline.fits(group)
    and @attendees.size == group.hours.size
    and (every player in 0..@attendees.size {
      @attendees[player].describes(group, @timeline, group.hours.key_at(player))
    })
    and @seatings.size == group.games.size
    and every game in 0..@seatings.size { @seatings[game].describes(group.games.value_at(game)) }
}

spec fn Seating.describes(self, game: Game) -> Bool {
  every size: Int {
    @fits_one(size) == fair_rules.allows(game, size)
      and @fits_two(size) == any half in game.party_sizes { fair_rules.allows(game, size - half) }
  }
}

spec fn Attendee.describes(self, group: Group, timeline: Timeline, name: Name) -> Bool {
  @presence.describes(group, name)
    and forecast.are_matches_of(@matches, group, name)
    and are_sessions_of(@sessions, group, name)
    and @sat_out.size == timeline.times.size
    and (every i in 0..@sat_out.size {
      forecast.counts(@sat_out[i]) == forecast.sat_out_by(group, name, timeline.times[i])
    })
    and @is_willing.size == group.games.size
    and @is_owner.size == group.games.size
    and every game in 0..group.games.size {
      @is_willing[game] == fair_rules.is_willing(group, group.games.key_at(game), name)
        and @is_owner[game] == group.games.value_at(game).owners.has(name)
    }
}

spec fn are_sessions_of(spans: [Span], group: Group, name: Name) -> Bool {
  every starts: Int {
    every ends: Int {
      overlaps_any(spans, starts, ends) == fair_rules.has_session(group, name, starts, ends)
    }
  }
}

spec fn are_positions(party: [Int], group: Group, names: [Name]) -> Bool {
  party.size == names.size and every seat in 0..party.size {
    0 <= party[seat] < group.hours.size and group.hours.key_at(party[seat]) == names[seat]
  }
}

spec fn Challenge.is_true_of(self, group: Group) -> Bool {
  0 <= @player < group.hours.size
    and are_positions(@party, group, @names)
    and @is_behind.size == @party.size
    and @is_behind.has(true)
    and every seat in 0..@party.size {
      @is_behind[seat]
        == fair_rules.outranks(group, @starts, group.hours.key_at(@player), @names[seat])
    }
}
