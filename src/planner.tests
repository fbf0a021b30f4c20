import ./fairness
import ./plan_rules
import ./samples { add_break, add_campaign, add_game, add_player, group_of, minute, thursday }

// The plan as lines such as "0 chess: ann bo", which begin with the minute that the match starts.
fn plan(group: Group) -> List<Text> {
  var planned = Group { ..group, as_of: minute(0) }
  planned.plan = propose(planned)
  expect plan_rules.is_sound(planned) and fairness.is_fair(planned)
  planned.plan.map(booking => {
    Party { game, campaign, players } = booking.party
    "{(booking.starts - minute(0)) / 1m} {campaign else game}: {players.join(" ")}"
  })
}

const five: List<Name> = ["ann", "bo", "cy", "di", "ed"]

test "with no players, no games or no time, nothing is booked" {
  var group = group_of(five, 0, 29)
  expect plan(group).is_empty()
  add_game(edit group, "heist", [4], 30)
  expect plan(group).is_empty()
  expect plan(Group { ..group, hours: Map() }).is_empty()
}

test "five friends take turns at a four-player game" {
  var group = group_of(five, 0, 150)
  add_game(edit group, "heist", [4], 30)
  lines = plan(group)
  expect lines.size == 5
  for name in five { expect lines.count(line => line.contains(name)) == 4 }
}

test "whoever sat out last time plays first" {
  var group = group_of(five, 0, 30)
  add_game(edit group, "heist", [4], 30)
  for name in ["ann", "cy", "di", "ed"] { group.players[name].sat_out = SatOut { recently: 30 } }
  expect plan(group) == ["0 heist: ann cy di ed"]
}

// There's time for six heists, but Ed only has time for the first.
fn with_a_short_evening(order_of_entry: [Name]) -> Group {
  var group = group_of(order_of_entry, 0, 180)
  group.hours["ed"].hard_stop = minute(50)
  add_game(edit group, "heist", [4], 30)
  group
}

test "the friend with the shortest evening plays first, whenever he entered his hours" {
  var group = with_a_short_evening(each(five, five.reversed()))
  if each(false, true) {
    for _, edit hours in group.hours { hours.games = ["heist"] }
  }

  lines = plan(group)
  expect lines.size == 6 and lines[0].words().has("ed")
}

test "he does so even if he owns another game, unless he could play that meanwhile" {
  var group = with_a_short_evening(five)
  add_game(edit group, "duel", [2], 30, :own_copy, ["ed", "flo"])
  expect plan(group)[0].words().has("ed")
  add_player(edit group, "flo", each(0, 5), 35)
  group.hours["flo"].games = ["duel"]
  group.hours["flo"].nothing_else = true
  expect plan(group).has("0 heist: ann bo cy di") and count_with(plan(group), "duel:") == 1
}

test "time sat out and favorites still come before a short evening" {
  var waited = with_a_short_evening(five), keen = with_a_short_evening(five)
  for name in four {
    waited.players[name].sat_out = SatOut { recently: 1 }
    keen.hours[name].games = ["heist"]
  }

  expect plan(waited)[0] == "0 heist: ann bo cy di" and plan(keen)[0] == "0 heist: ann bo cy di"
}

test "a session's last seat goes to the regular with the earlier hard stop" {
  var group = with_a_short_evening(five)
  add_campaign(edit group, "saga", "heist", 30, five)
  group.games["heist"].campaigns_only = true
  group.hours["ann"].campaigns = ["saga"]
  for name in five { group.set_permission(name, "saga", minute(180)) }
  expect plan(group) == ["0 saga: ann bo cy ed"]
}

test "the only owner of a shared game keeps their seat" {
  var group = group_of(["ann", "bo", "cy"], 0, 60)
  add_game(edit group, "quiz", [2], 30, :one_copy, ["cy"])
  expect plan(group) == ["0 quiz: ann cy", "30 quiz: bo cy"]
}

test "a party splits when a fifth arrives, and merges when one leaves" {
  var group = group_of(five[..4], 0, 90)
  add_player(edit group, "ed", 30, 60)
  add_game(edit group, "heist", [4], 30)
  add_game(edit group, "duel", [2, 3], 30)
  expect plan(group)
    == ["0 heist: ann bo cy di", "30 duel: ann bo ed", "30 duel: cy di", "60 heist: ann bo cy di"]
}

test "each listed game gets a turn, and then the favorite fills the evening" {
  var group = group_of(["ann", "bo"], 0, 90)
  for game in ["golf", "chess", "duel"] { add_game(edit group, game, [2], 30) }
  for _, edit hours in group.hours { hours.games = ["duel", "chess"] }
  expect plan(group) == ["0 duel: ann bo", "30 chess: ann bo", "60 duel: ann bo"]
}

// Ann and Bo come at 0 and Cy at 30, and all stay until 120. Ann asks for their campaign.
fn with_saga() -> Group {
  var group = group_of(["ann", "bo"], 0, 120)
  add_player(edit group, "cy", 30, 120)
  add_game(edit group, "quest", [2, 3], 30)
  group.games["quest"].campaigns_only = true
  add_campaign(edit group, "saga", "quest", 60, ["ann", "bo", "cy"])
  group.hours["ann"].campaigns = ["saga"]
  group
}

test "a campaign waits for its last regular, and other matches fit around it" {
  var group = with_saga()
  add_game(edit group, "duel", [2], 30)
  expect plan(group) == ["0 duel: ann bo", "30 saga: ann bo cy", "90 duel: ann bo"]
}

test "a campaign goes on without a regular only if they permit it and can't make it" {
  var group = with_saga()
  group.set_permission("cy", "saga", minute(120))
  expect plan(group) == ["30 saga: ann bo cy"]
  group.clear_hours("cy")
  expect plan(group) == ["0 saga: ann bo"]
  group.set_permission("cy", "saga", minute(59))
  expect plan(group).is_empty()
  group.set_permission("cy", "saga", none)
  expect plan(group).is_empty()
}

test "a session waits for a regular's break, and goes on without them only if they permit it" {
  var group = group_of(["ann", "bo"], 0, 120)
  add_game(edit group, "quest", [1, 2], 60)
  group.games["quest"].campaigns_only = true
  add_campaign(edit group, "saga", "quest", 60, ["ann", "bo"])
  group.hours["ann"].campaigns = ["saga"]
  add_break(edit group, "bo", 50, 61)
  expect plan(group).is_empty()
  group.set_permission("bo", "saga", minute(120))
  expect plan(group) == ["0 saga: ann"]
  add_break(edit group, "bo", 50, 60)
  expect plan(group) == ["60 saga: ann bo"]
}

test "a campaign isn't booked unless it's asked for, or twice in a night" {
  var unasked = with_saga(), played = with_saga()
  unasked.hours["ann"].campaigns = []
  party = Party { game: "quest", campaign: "saga", players: ["ann", "bo", "cy"] }
  played.played = [Booking { party, starts: minute(-60), ends: minute(0) }]
  expect plan(unasked).is_empty() and plan(played).is_empty()
}

test "a pair picks a short game, or waits, so as to merge with two who come soon" {
  var group = group_of(["ann", "bo"], 0, 135)
  for name in ["cy", "di"] { add_player(edit group, name, 15, 135) }
  add_game(edit group, "heist", [4], 60)
  add_game(edit group, "siege", [2], 90, :own_copy, ["ann", "bo"])
  heists: List<Text> = ["15 heist: ann bo cy di", "75 heist: ann bo cy di"]
  expect plan(group) == heists
  add_game(edit group, "duel", [2], 15, :own_copy, ["ann", "bo"])
  expect plan(group) == ["0 duel: ann bo"] + heists
}

test "the game changes for someone who doesn't own the others' favorite" {
  var group = group_of(five, 0, 120)
  add_game(edit group, "heist", [4], 30, :own_copy, ["ann", "bo", "cy", "di"])
  add_game(edit group, "quiz", [4], 30)
  for name in five[..4] { group.hours[name].games = ["heist"] }
  lines = plan(group)
  expect lines.size == 4 and lines.any(line => line.contains("heist"))
  for i in 1..4 {
    expect lines[i - 1].contains("ed") or lines[i].contains("ed")
  }
}

test "two campaigns that share a regular are put in the order that fits both" {
  var group = group_of(["ann", "bo"], 0, 120)
  add_player(edit group, "cy", 0, 60)
  add_game(edit group, "quest", [2], 30)
  add_campaign(edit group, "epic", "quest", 60, ["ann", "bo"])
  add_campaign(edit group, "saga", "quest", 60, ["ann", "cy"])
  group.hours["ann"].campaigns = ["epic", "saga"]
  expect plan(group) == ["0 saga: ann cy", "60 epic: ann bo"]
}

test "that order doesn't depend on anyone's leaving just as the first session ends" {
  var group = group_of(["ann", "bo"], 0, 120)
  add_player(edit group, "cy", 0, 70)
  add_game(edit group, "quest", [1, 2], 30)
  group.games["quest"].campaigns_only = true
  add_campaign(edit group, "epic", "quest", 60, ["ann", "bo"])
  add_campaign(edit group, "saga", "quest", 60, ["ann", "cy"])
  group.hours["ann"].campaigns = ["epic", "saga"]
  expect plan(group) == ["0 saga: ann cy", "60 epic: ann bo"]

  // Nor does Cy's permission cost him a session that he could have been in.
  group.set_permission("cy", "saga", minute(120))
  expect plan(group) == ["0 saga: ann cy", "60 epic: ann bo"]
}

// Ann is in three campaigns, and has time for alpha and one of the others. Four ask for alpha, and
// three for beta.
fn with_three_campaigns(asking_for_gamma: [Name]) -> Group {
  var group = group_of(["ann", "bo", "cy", "di"], 0, 180)
  for name in ["ed", "flo"] { add_player(edit group, name, 60, 180) }
  for name in ["gus", "hal", "ivy"] { add_player(edit group, name, 0, 120) }
  add_game(edit group, "quest", [2, 3, 4], 60)
  group.games["quest"].campaigns_only = true
  add_campaign(edit group, "alpha", "quest", 60, ["ann", "bo", "cy", "di"])
  add_campaign(edit group, "beta", "quest", 120, ["ann", "ed", "flo"])
  add_campaign(edit group, "gamma", "quest", 120, ["ann", "gus", "hal", "ivy"])
  for title in ["alpha", "beta"] {
    for name in copy group.campaigns[title].regulars { group.hours[name].campaigns.push(title) }
  }

  for name in asking_for_gamma { group.hours[name].campaigns.push("gamma") }
  group
}

test "a campaign that one regular asked for doesn't displace one that three asked for" {
  as_it_was: List<Text> = ["0 alpha: ann bo cy di", "60 beta: ann ed flo"]
  expect plan(with_three_campaigns([])) == as_it_was
  expect plan(with_three_campaigns(["gus"])) == as_it_was
}

test "a campaign that four asked for does" {
  expect plan(with_three_campaigns(["ann", "gus", "hal", "ivy"]))
    == ["0 gamma: ann gus hal ivy", "120 alpha: ann bo cy di"]
}

test "nor does one that fewer asked for cost ours a regular who has given permission" {
  var group = with_three_campaigns(["gus"])
  group.set_permission("ann", "beta", minute(180))
  expect plan(group) == ["0 alpha: ann bo cy di", "60 beta: ann ed flo"]
}

test "ours goes on without a regular who permits it, before it's left out for such a one" {
  var group = group_of(["ann"], 0, 150)
  add_player(edit group, "bo", 30, 150)
  add_player(edit group, "cy", 0, 120)
  add_player(edit group, "di", 60, 120)
  for name in ["ed", "flo"] { add_player(edit group, name, 120, 150) }
  add_game(edit group, "quest", [2, 3], 60)
  group.games["quest"].campaigns_only = true
  add_campaign(edit group, "alpha", "quest", 90, ["ann", "bo"])
  add_campaign(edit group, "beta", "quest", 60, ["ann", "cy", "di"])
  add_campaign(edit group, "gamma", "quest", 30, ["ann", "ed", "flo"])
  for name in ["ann", "bo"] { group.hours[name].campaigns.push("alpha") }
  for name in ["ann", "cy"] { group.hours[name].campaigns.push("beta") }
  group.hours["ed"].campaigns = ["gamma"]
  group.set_permission("di", "beta", minute(150))
  expect plan(group) == ["0 beta: ann cy", "60 alpha: ann bo"]
}

// ## Turns

const four: List<Name> = ["ann", "bo", "cy", "di"]

// Four own heist and list it. Ed doesn't own it, and lists cards, which is free.
fn heist_or_cards(hard_stop: Int) -> Group {
  var group = group_of(five, 0, hard_stop)
  add_game(edit group, "heist", [4], 30, :own_copy, four)
  add_game(edit group, "cards", [2, 3, 4], 30)
  for name in four { group.hours[name].games = ["heist"] }
  group.hours["ed"].games = ["cards"]
  group
}

fn count_with(lines: [Text], word: Str) -> Int { lines.count(line => line.words().has(word)) }

fn heists_at(times: [Int]) -> List<Text> { times.map(time => "{time} heist: ann bo cy di") }

test "the others get their favorite once, and then the fifth friend plays" {
  lines = plan(heist_or_cards(180))
  expect count_with(lines, "heist:") == 1 and count_with(lines, "ed") == 5
  for name in four { expect count_with(lines, name) == 6 }
}

test "if the other game is for four too, each friend sits out once" {
  var group = heist_or_cards(150)
  group.games["cards"].party_sizes = [4]
  lines = plan(group)
  expect lines.size == 5 and count_with(lines, "heist:") == 1
  for name in five { expect count_with(lines, name) == 4 }
}

test "nobody gives the fifth a turn at a game that they've ruled out" {
  var group = heist_or_cards(180)
  for name in four { group.hours[name].nothing_else = true }
  expect plan(group) == heists_at([0, 30, 60, 90, 120, 150])
}

test "the fifth plays before he leaves, and then the favorite fills the evening" {
  var group = heist_or_cards(180)
  group.hours["ed"].hard_stop = minute(60)
  lines = plan(group)
  expect count_with(lines, "ed") >= 1 and lines.last_items(4) == heists_at([60, 90, 120, 150])
}

test "friends who all own their favorite take turns at it, though another game could seat all" {
  var group = heist_or_cards(150)
  group.games["heist"].owners = five
  group.hours["ed"].games = ["heist"]
  lines = plan(group)
  expect lines.size == 5 and count_with(lines, "heist:") == 5
  for name in five { expect count_with(lines, name) == 4 }
}

// There's time for one heist, and Ed has the best right to a seat.
fn with_ed_first_in_line() -> Group {
  var group = heist_or_cards(30)
  group.players["ed"].sat_out = SatOut { recently: 10 }
  group.hours["ed"].hard_stop = minute(90)
  group
}

test "the others keep their favorite if the fifth gets another match before it ends" {
  var group = with_ed_first_in_line()
  add_player(edit group, "flo", 5, 35)
  expect plan(group) == ["0 heist: ann bo cy di", "5 cards: ed flo"]
  add_player(edit group, "flo", 30, 60)
  expect count_with(plan(group), "heist:") == 0
}

test "the others keep their favorite if the fifth's session starts before it ends" {
  var group = with_ed_first_in_line()
  group.games["cards"].minutes = 10
  add_player(edit group, "flo", 10, 70)
  add_campaign(edit group, "saga", "cards", 60, ["ed", "flo"])
  group.hours["ed"].campaigns = ["saga"]
  expect plan(group) == ["0 heist: ann bo cy di", "10 saga: ed flo"]
}

// Two fours own heist and list it, and one comes a quarter of an hour after the other. Ivy doesn't
// own it, and lists a free quiz for six.
fn with_two_tables() -> Group {
  later: List<Name> = ["ed", "flo", "gus", "hal"]
  var group = group_of(four + ["ivy"], 0, 180)
  for name in later { add_player(edit group, name, 15, 195) }
  add_game(edit group, "heist", [4], 30, :own_copy, four + later)
  add_game(edit group, "quiz", [6], 30)
  for name in four + later { group.hours[name].games = ["heist"] }
  group.hours["ivy"].games = ["quiz"]
  group
}

test "two parties that end at different times merge for the friend who can't join either" {
  lines = plan(with_two_tables())
  expect count_with(lines, "ivy") >= 2 and count_with(lines, "heist:") >= 2
}

test "no turn is lost, wherever the work for looking ahead runs out" {
  var group = Group { ..heist_or_cards(120), as_of: minute(0) }
  group.players["ed"].sat_out = SatOut { recently: 10 }
  add_player(edit group, "flo", each(5, 30, 35), 70)
  problem = Problem.of(group)
  for work_left in 0..40_000 by 500 {
    var draft = Draft.new(problem, group), search = Search { work_left }
    search.book_rounds(problem, edit draft)
    group.plan = draft.slots().map(slot => problem.booking(slot))
    expect plan_rules.is_sound(group) and fairness.is_fair(group)
    expect group.plan.last()?.ends == minute(120)
  }
}

test "a seat after Thursday begins goes by the halved time sat out" {
  var group = group_of(["ann", "bo", "cy"], thursday - 30, thursday + 90)
  add_game(edit group, "duel", [2], 30)
  group.players["ann"].sat_out = SatOut { recently: 50 }
  group.players["cy"].sat_out = SatOut { recently: 100 }

  // By the last match, Ann has 25 + 30 minutes to Cy's 50.
  expect plan(group).last() == "{thursday + 60} duel: ann bo"
}
