// What a whole plan has to satisfy. The planner only proposes, and this check decides.
import ./booking_rules { are_apart, compete, is_allowed, refusal }
import ./group { Booking, Group, Name }

pub fn is_sound(group: Group) -> Bool {
  claim result == has_sound_plan(group)

  every i in 0..group.plan.size {
    can_begin(group, group.plan[i]) and every j in 0..i { not clash(group.plan[i], group.plan[j]) }
  }
}

fn can_begin(group: Group, booking: Booking) -> Bool {
  claim result == (is_allowed(group, booking) and waits_its_turn(group, booking))

  refusal(group, booking) is none
    and booking.starts >= group.as_of
    and group.playing.all((_, under_way) => {
      under_way.expected_end(group.as_of) <= booking.starts
        or not compete(under_way.party, booking.party)
    })
}

fn clash(one: Booking, other: Booking) -> Bool {
  claim result == not can_both_happen(one, other)

  one.starts < other.ends and other.starts < one.ends and compete(one.party, other.party)
}

// ## The same rules, for claims

pub spec fn has_sound_plan(group: Group) -> Bool {
  every i in 0..group.plan.size {
    is_allowed(group, group.plan[i])
      and waits_its_turn(group, group.plan[i])
      and every j in 0..i { can_both_happen(group.plan[i], group.plan[j]) }
  }
}

spec fn waits_its_turn(group: Group, booking: Booking) -> Bool {
  booking.starts >= group.as_of and every _, under_way in group.playing {
    are_apart(under_way.party, booking.party)
      or booking.starts >= under_way.expected_end(group.as_of)
  }
}

spec fn can_both_happen(one: Booking, other: Booking) -> Bool {
  one.ends <= other.starts or other.ends <= one.starts or are_apart(one.party, other.party)
}

// ## The harm that those rules are there to prevent

spec fn is_in(booking: Booking, player: Name, time: Moment) -> Bool {
  booking.party.players.has(player) and booking.starts <= time < booking.ends
}

pub proof fn nobody_is_kept_up(group: Group, i: Size, player: Name, time: Moment) {
  require has_sound_plan(group), i < group.plan.size, is_in(group.plan[i], player, time)

  claim group.hours.get(player) is some(hours) and hours.from <= time < hours.hard_stop
}

pub proof fn nobody_is_in_two_places(group: Group, i: Size, j: Size, player: Name, time: Moment) {
  require has_sound_plan(group), i < group.plan.size, j < group.plan.size
  require is_in(group.plan[i], player, time), is_in(group.plan[j], player, time)

  claim i == j
}

pub proof fn nobody_is_called_out_of_a_match(
  group: Group,
  i: Size,
  id: Text,
  player: Name,
  time: Moment,
) {
  require has_sound_plan(group), i < group.plan.size, is_in(group.plan[i], player, time)

  claim if group.playing.get(id) is some(under_way) { not is_in(under_way, player, time) }
}

pub proof fn nobody_misses_their_story(group: Group, i: Size, name: Name, regular: Name) {
  require has_sound_plan(group), i < group.plan.size, group.plan[i].party.campaign == name

  claim group.campaigns.get(name) is some(campaign)
    and if campaign.regulars.has(regular) and not campaign.permissions.has(regular) {
      group.plan[i].party.players.has(regular)
    }
}
