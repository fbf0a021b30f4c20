import ./group { Name }
import ./samples { add_break, add_game, add_player, group_of, minute, party }

fn five_at_a_heist() -> Group {
  var group = group_of(["ann", "bo", "cy", "di", "ed"], 0, 90)
  add_game(edit group, "heist", [4], 30)
  refresh(edit group, minute(-60))
  replan(edit group)
  group
}

fn start_next(edit group: Group, now: Int) {
  refresh(edit group, minute(now))
  before = copy group
  party = before.plan[0].party
  _ = evening.start(edit group, party.players[0], "m", party)
  revise(edit group, before)
}

fn finish(edit group: Group, now: Int) {
  refresh(edit group, minute(now))
  before = copy group
  evening.finish(edit group, "ann", "m")
  revise(edit group, before)
}

fn start_times(group: Group) -> List<Int> {
  group.plan.map(booking => (booking.starts - minute(0)) / 1m)
}

test "a plan stands while the evening goes as booked" {
  var group = five_at_a_heist()
  for i, left_out in ["ann", "bo", "cy"] {
    group.plan[i].party.players = group.players.keys().filter(name => name != left_out)
  }

  booked = copy group.plan
  expect booked != planner.propose(group)
  for now in [0, 30, 60] {
    start_next(edit group, now)
    finish(edit group, now + 30)
  }

  expect group.played == booked and group.plan.is_empty()
}

test "a plan stands when a break is over, or someone who was expected says that they're here" {
  var group = five_at_a_heist()
  add_break(edit group, "ed", 0, 10)
  for i, left_out in ["ed", "bo", "cy"] {
    group.plan[i].party.players = group.players.keys().filter(name => name != left_out)
  }

  booked = copy group.plan
  expect booked != planner.propose(group)
  start_next(edit group, 0)
  refresh(edit group, minute(10))
  before = copy group
  group.say_here("ed")
  revise(edit group, before)
  expect group.breaks.is_empty() and group.plan == booked[1..]
}

test "a plan stands when an old match, or hours that are long past, are forgotten" {
  var group = five_at_a_heist()
  if each(true, false) {
    group.played.push(Booking {
      party: party("heist", ["ann", "bo", "cy", "di"]),
      starts: minute(-780),
      ends: minute(-750),
    })
  } else {
    add_player(edit group, "flo", -800, -750)
  }

  for i, left_out in ["ann", "bo", "cy"] {
    group.plan[i].party.players = group.players.keys()[..5].filter(name => name != left_out)
  }

  booked = copy group.plan
  refresh(edit group, minute(-10))
  expect group.played.is_empty() and group.hours.size == 5
  expect group.plan == booked
}

test "a saved plan that costs someone their turn doesn't stand" {
  four: List<Name> = ["ann", "bo", "cy", "di"]
  var group = group_of(four + ["ed"], 0, 60)
  add_game(edit group, "heist", [4], 30, :own_copy, four)
  add_game(edit group, "cards", [2, 3, 4], 30)
  group.plan = [0, 30].map(starts => Booking {
    party: party("heist", four),
    starts: minute(starts),
    ends: minute(starts + 30),
  })

  refresh(edit group, minute(-60))
  expect group.plan.any(booking => booking.party.players.has("ed"))
}

test "a late start or an overrun moves the rest, and drops what no longer fits" {
  var late = five_at_a_heist(), overrun = five_at_a_heist()
  expect start_times(late) == [0, 30, 60]
  refresh(edit late, minute(2))
  expect start_times(late) == [2, 32]

  start_next(edit overrun, 0)
  refresh(edit overrun, minute(33))
  expect start_times(overrun) == [38]
}

test "an early finish brings the rest forward" {
  var group = five_at_a_heist()
  start_next(edit group, 0)
  finish(edit group, 20)
  expect start_times(group) == [20, 50]
}
