// What a whole plan has to satisfy. The planner only proposes, and this check decides.
import ./booking_rules { are_apart, compete, is_allowed, refusal }
import ./group { Booking, Group, Name, session_gap }

pub fn is_sound(group: Group) -> Bool {
  claim result == has_sound_plan(group)

  every i in 0..group.plan.size {
    can_begin(group, group.plan[i]) and every j in 0..i { not clash(group.plan[i], group.plan[j]) }
  }
}

fn can_begin(group: Group, booking: Booking) -> Bool {
  claim result
    == (is_allowed(group, booking)
      and may_be_planned(group, booking)
      and waits_its_turn(group, booking))

  refusal(group, booking) is none
    and is_called_for(group, booking)
    and booking.starts >= group.as_of
    and group.playing.all((_, under_way) => {
      under_way.expected_end(group.as_of) <= booking.starts
        or not compete(under_way.party, booking.party)
    })
}

// These rules only bind the plan. Players can still start such a match themselves.
fn is_called_for(group: Group, booking: Booking) -> Bool {
  claim result == may_be_planned(group, booking)

  Booking { party, starts, .. } = booking
  if party.players.any(name => group.missing.has(name)) { return false }
  campaign = party.campaign else return group.games.get(party.game)?.campaigns_only == false
  party.players.any(name => group.hours.get(name)?.campaigns.has(campaign) == true)
    and not group.played.any(
      past => past.party.campaign == campaign and starts < past.ends + session_gap
    )
    and not group.playing.any((_, under_way) => {
      under_way.party.campaign == campaign
        and starts < under_way.expected_end(group.as_of) + session_gap
    })
}

fn clash(one: Booking, other: Booking) -> Bool {
  claim result == not can_both_happen(one, other)

  (one.party.campaign is not none and one.party.campaign == other.party.campaign)
    or (one.starts < other.ends and other.starts < one.ends and compete(one.party, other.party))
}

// ## The same rules, for claims

pub spec fn has_sound_plan(group: Group) -> Bool {
  every i in 0..group.plan.size {
    is_allowed(group, group.plan[i])
      and may_be_planned(group, group.plan[i])
      and waits_its_turn(group, group.plan[i])
      and every j in 0..i { can_both_happen(group.plan[i], group.plan[j]) }
  }
}

spec fn may_be_planned(group: Group, booking: Booking) -> Bool {
  party = booking.party
  if any player in party.players { group.missing.has(player) } { return false }
  match party.campaign {
    none => group.games.get(party.game) is some(game) and not game.campaigns_only
    some(campaign) => is_asked_for(group, campaign, party.players)
      and is_a_new_night(group, campaign, booking.starts)
  }
}

spec fn is_asked_for(group: Group, campaign: Name, players: [Name]) -> Bool {
  any player in players {
    group.hours.get(player) is some(hours) and hours.campaigns.has(campaign)
  }
}

spec fn is_a_new_night(group: Group, campaign: Name, time: Moment) -> Bool {
  (every past in group.played { past.party.campaign != campaign or past.ends + 12h <= time })
    and every _, under_way in group.playing {
      under_way.party.campaign != campaign or under_way.expected_end(group.as_of) + 12h <= time
    }
}

spec fn waits_its_turn(group: Group, booking: Booking) -> Bool {
  booking.starts >= group.as_of and every _, under_way in group.playing {
    are_apart(under_way.party, booking.party)
      or booking.starts >= under_way.expected_end(group.as_of)
  }
}

spec fn can_both_happen(one: Booking, other: Booking) -> Bool {
  (one.party.campaign is none or one.party.campaign != other.party.campaign)
    and (one.ends <= other.starts or other.ends <= one.starts or are_apart(one.party, other.party))
}

// ## The harm that those rules are there to prevent

spec fn is_in(booking: Booking, player: Name, time: Moment) -> Bool {
  booking.party.players.has(player) and booking.starts <= time < booking.ends
}

pub proof fn nobody_is_kept_up(group: Group, i: Size, player: Name, time: Moment) {
  require has_sound_plan(group), i < group.plan.size, is_in(group.plan[i], player, time)

  claim group.hours.get(player) is some(hours) and hours.from <= time < hours.hard_stop
}

pub proof fn nobody_is_expected_while_away(group: Group, i: Size, player: Name, time: Moment) {
  require has_sound_plan(group), i < group.plan.size, is_in(group.plan[i], player, time)

  claim not group.missing.has(player)
  claim if group.breaks.get(player) is some(pause) { not (pause.from <= time < pause.until) }
}

pub proof fn nobody_is_in_two_places(group: Group, i: Size, j: Size, player: Name, time: Moment) {
  require has_sound_plan(group), i < group.plan.size, j < group.plan.size
  require is_in(group.plan[i], player, time), is_in(group.plan[j], player, time)

  claim i == j
}

pub proof fn nobody_is_called_out_of_a_match(
  group: Group,
  i: Size,
  id: Text,
  player: Name,
  time: Moment,
) {
  require has_sound_plan(group), i < group.plan.size, is_in(group.plan[i], player, time)

  claim if group.playing.get(id) is some(under_way) { not is_in(under_way, player, time) }
}

pub proof fn nobody_misses_their_story(group: Group, i: Size, name: Name, regular: Name) {
  require has_sound_plan(group), i < group.plan.size, group.plan[i].party.campaign == name

  claim group.campaigns.get(name) is some(campaign)
    and if campaign.regulars.has(regular) and not campaign.permissions.has(regular) {
      group.plan[i].party.players.has(regular)
    }
}

pub proof fn no_story_is_booked_twice_in_a_night(group: Group, name: Name, i: Size, j: Size) {
  require has_sound_plan(group), i < group.plan.size, j < group.plan.size
  require group.plan[i].party.campaign == name

  claim if group.plan[j].party.campaign == name { i == j }
  claim every begun in group.played + group.playing.values() {
    begun.party.campaign != name or begun.ends + 12h <= group.plan[i].starts
  }
}
