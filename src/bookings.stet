// Parties, and the times that they're booked for.
part of group

// The players are listed alphabetically, so that equal parties compare as equal.
pub data Party { game: Name, campaign: Name? = none, players: List<Name> }

// It takes the time from `starts` up to `ends`, so another may start just as it ends.
pub data Booking { party: Party, starts: Moment, ends: Moment }

// A match that has overrun for this long, with no word from its players, is taken to be over.
pub const longest_silence = 3h

const shortest_guess = 5m

// When the players of a match that's under way are expected to be free again. If it's overdue, the
// guess is that it needs as long again, so that the others soon stop waiting for it.
pub fn Booking.expected_end(self, now: Moment) -> Moment {
  claim @ends <= result <= @ends + 3h
  claim if now <= @ends + 3h { result >= now }
  claim if now <= @ends { result == @ends }
  claim if @ends < now and result != @ends + 3h { result - now == max(now - @ends, 5m) }
  claim if @ends < now { result - now <= max(now - @ends, 5m) }

  if now <= @ends { return @ends }
  min(now + max(now - @ends, shortest_guess), @ends + longest_silence)
}

fn Group.drop_from_matches(edit self, name: Name) {
  claim identical(self, Group { ..old self, playing: @playing, played: @played })
  claim match_rules.all_go_on(old self, self)
  claim every id, later in @playing {
    (old @playing).get(id) is some(earlier)
      and later.party.players == earlier.party.players.filter(player => player != name)
  }

  for _, edit under_way in @playing { under_way.party.players.retain(player => player != name) }
  for edit past in @played { past.party.players.retain(player => player != name) }
  @playing.retain((_, under_way) => not under_way.party.players.is_empty())
  @played.retain(past => not past.party.players.is_empty())
}
