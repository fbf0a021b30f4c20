// What the matches under way have to satisfy, from one change to the next.
import ./booking_rules { are_apart, compete, is_allowed, refusal }
import ./group { Booking, Group }

// Whether each match under way was there before, or has just started by the rules.
pub fn follow_on(was: Group?, now: Group) -> Bool {
  claim result == have_followed_on(was, now)

  now.playing.all((id, under_way) => {
    (was?.playing.get(id) is some(earlier) and is_same_match(earlier, under_way))
      or can_start(now, id, under_way)
  })
}

fn is_same_match(earlier: Booking, later: Booking) -> Bool {
  claim result == goes_on_as(earlier, later)

  earlier.starts == later.starts
    and earlier.party.game == later.party.game
    and earlier.party.campaign == later.party.campaign
    and later.party.players.all(name => earlier.party.players.has(name))
}

fn can_start(group: Group, id: Text, booking: Booking) -> Bool {
  claim result == starts_by_the_rules(group, id, booking)

  booking.starts == group.as_of
    and refusal(group, booking) is none
    and group.playing.all(
      (other_id, other) => other_id == id or not compete(other.party, booking.party)
    )
}

// ## The same rules, for claims

pub spec fn have_followed_on(was: Group?, now: Group) -> Bool {
  every id, under_way in now.playing {
    (was is some(group)
        and group.playing.get(id) is some(earlier)
        and goes_on_as(earlier, under_way))
      or starts_by_the_rules(now, id, under_way)
  }
}

// No match has started.
pub spec fn all_go_on(was: Group, now: Group) -> Bool {
  every id, under_way in now.playing {
    was.playing.get(id) is some(earlier) and goes_on_as(earlier, under_way)
  }
}

// Its end may move, and it may lose a player who leaves it or the group.
spec fn goes_on_as(earlier: Booking, later: Booking) -> Bool {
  later.starts == earlier.starts
    and later.party.game == earlier.party.game
    and later.party.campaign == earlier.party.campaign
    and every player in later.party.players { earlier.party.players.has(player) }
}

spec fn starts_by_the_rules(group: Group, id: Text, booking: Booking) -> Bool {
  booking.starts == group.as_of
    and is_allowed(group, booking)
    and every other_id, other in group.playing {
      other_id == id or are_apart(other.party, booking.party)
    }
}

// ## The harm that those rules are there to prevent

// Nobody is in two matches under way, and no campaign has two sessions under way.
spec fn has_no_double_play(group: Group) -> Bool {
  every id, one in group.playing {
    every other_id, other in group.playing { id == other_id or are_apart(one.party, other.party) }
  }
}

// That's so of a new group and stays so at each change, however long a match overruns.
pub proof fn nobody_ever_plays_two_matches(was: Group?, now: Group) {
  require have_followed_on(was, now), if was is some(group) { has_no_double_play(group) }

  claim has_no_double_play(now)
}
