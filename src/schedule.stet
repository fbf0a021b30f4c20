// Keeps a group's plan in step with its evening. A fair plan stands for as long as things go as
// they were booked, and anything else replans the rest.
import ./evening
import ./fair_rules { has_fair_plan }
import ./fairness
import ./group { Booking, Group }
import ./plan_rules { has_sound_plan }
import ./planner

// Brings the group and its plan up to the present minute. Every change begins with this, so an
// overrun is planned around without anything having to run between requests. The plan that it makes
// depends on the time, so it has to be saved before anyone is shown it.
pub fn refresh(edit group: Group, time: Moment) {
  claim has_sound_plan(group) and has_fair_plan(group)
  claim group.as_of == time.round_down(1m)
  claim evening.has_only_aged(old group, group)

  is_as_booked = advance(edit group, time)
  keep_or_replan(edit group, is_as_booked)
}

// Brings all but the plan up to the present minute, and returns whether the plan still stands.
pub fn carry_forward(edit group: Group, time: Moment) -> Bool {
  claim if result { has_sound_plan(group) and has_fair_plan(group) }

  is_as_booked = advance(edit group, time)
  stands(group, is_as_booked)
}

// Returns whether the time has passed as booked, with no match's expected end having moved.
fn advance(edit group: Group, time: Moment) -> Bool {
  now = time.round_down(1m)
  has_an_end_moved =
    group.playing.any((_, it) => it.expected_end(now) != it.expected_end(group.as_of))
  is_set_back = now < group.as_of
  evening.catch_up(edit group, time)
  not has_an_end_moved and not is_set_back
}

// Every change ends with this.
pub fn revise(edit group: Group, before: Group) {
  claim has_sound_plan(group) and has_fair_plan(group)
  claim identical(group, Group { ..old group, plan: group.plan })

  keep_or_replan(edit group, is_as_booked: goes_as_booked(before, group))
}

fn keep_or_replan(edit group: Group, is_as_booked: Bool) {
  claim has_sound_plan(group) and has_fair_plan(group)
  claim identical(group, Group { ..old group, plan: group.plan })

  if not stands(group, is_as_booked) { replan(edit group) }
}

// A booking whose time has passed without its starting makes the plan unsound, and a plan that an
// earlier version saved may be unfair.
fn stands(group: Group, is_as_booked: Bool) -> Bool {
  is_as_booked and plan_rules.is_sound(group) and fairness.is_fair(group)
}

fn replan(edit group: Group) {
  claim has_sound_plan(group) and has_fair_plan(group)
  claim identical(group, Group { ..old group, plan: group.plan })

  group.plan = planner.propose(group)
  if not plan_rules.is_sound(group) { panic("the planner proposed a plan that breaks a rule") }
  if not fairness.is_fair(group) { panic("the planner proposed a plan that isn't fair") }
}

// Whether the most that has happened is that a match began or ended just as it was booked.
fn goes_as_booked(before: Group, after: Group) -> Bool {
  if before.plan.size >= planner.max_bookings and after.plan != before.plan { return false }
  before.games == after.games
    and before.campaigns == after.campaigns
    and before.hours == after.hours
    and before.breaks == after.breaks
    and before.missing == after.missing
    and timeline(before) == timeline(after)
}

// All of tonight's matches, whatever their stage.
fn timeline(group: Group) -> List<Booking> {
  all = group.played + group.playing.values() + group.plan
  all.sorted_by(booking => (booking.starts, booking.party.players[0][..]))
}
