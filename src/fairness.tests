import ./group { Access, PartySizes }
import ./samples { add_campaign, add_game, add_player, group_of, minute, party }

const four: List<Name> = ["ann", "bo", "cy", "di"]

fn booking(game: Name, players: List<Name>, starts: Int, campaign: Name? = none) -> Booking {
  Booking {
    party: party(game, players, campaign),
    starts: minute(starts),
    ends: minute(starts + 30),
  }
}

// Four are booked for a game that Ed doesn't own, though he has sat out longer than Di.
fn heist_without_ed() -> Group {
  var group = group_of(four + ["ed"], 0, 60)
  add_game(edit group, "heist", [4], 30, :own_copy, four)
  for name in ["ann", "bo", "cy", "ed"] { group.players[name].sat_out = SatOut { recently: 10 } }
  Group { ..group, as_of: minute(0), plan: [booking("heist", four, 0)] }
}

fn passes(group: Group) -> Bool {
  expect plan_rules.is_sound(group)
  is_fair(group)
}

test "a seat goes to whoever could take it and has sat out longer, and a tie may go either way" {
  var group = heist_without_ed()
  expect passes(group)
  group.games["heist"].owners.push("ed")
  expect not passes(group)
  group.players["di"].sat_out = SatOut { recently: 10 }
  expect passes(group)
  group.players["ed"].sat_out = SatOut { since_last_match: 1, recently: 1 }
  expect not passes(group)
  group.hours["ed"].hard_stop = minute(29)
  expect passes(group)
}

fn passes_with_cards(sizes: PartySizes, access: Access, owners: List<Name>) -> Bool {
  var group = heist_without_ed()
  add_game(edit group, "cards", sizes, 30, access, owners)
  passes(group)
}

test "a turn is lost if another game could seat him in a weaker player's place, or with them all" {
  expect not passes_with_cards([4], :free, [])
  expect not passes_with_cards([5], :free, [])
  expect not passes_with_cards([2, 3], :free, [])
  expect passes_with_cards([2, 6], :free, [])

  // He can only take Di's place, and each party needs a copy.
  expect not passes_with_cards([4], :own_copy, ["ann", "bo", "cy", "ed"])
  expect passes_with_cards([4], :own_copy, ["ann", "bo", "di", "ed"])
  expect passes_with_cards([4], :one_copy, ["di"])
  expect passes_with_cards([2, 3], :one_copy, ["ed"])
  expect not passes_with_cards([2, 3], :one_copy, ["di", "ed"])
}

test "a match of his own that starts before theirs ends is a turn, but not a seat" {
  var group = heist_without_ed()
  add_game(edit group, "cards", [1, 5], 30)
  group.plan.push(booking("cards", ["ed"], 30))
  expect not passes(group)
  group.plan[1] = booking("cards", ["ed"], 29)
  expect passes(group)
  group.games["heist"].owners.push("ed")
  expect not passes(group)

  // A session keeps him from taking the seat.
  add_campaign(edit group, "saga", "cards", 30, ["ed"])
  group.hours["ed"].campaigns = ["saga"]
  group.plan[1] = booking("cards", ["ed"], 29, "saga")
  expect passes(group)
}
