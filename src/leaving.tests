// Leaving a match early, on the real server.
import json
import tasks
import server/scenarios { Reply, power_loss, start }
import ./helpers { Five, at, break_json, five_friends, hours, party_json, set_clock, with_server }

with scenarios

const ann = 0
const bo = 1
const cy = 2
const di = 3
const ed = 4

const all_but_ed: List<Text> = ["ann", "bo", "cy", "di"]

// They're free from 19:00 to 22:00, and it's 19:00.
fn raiders() -> Five {
  five = five_friends("22:00", "raid")
  five.put_game("raid", `{"party_sizes":[2,3,4],"minutes":60,"access":"free"}`)
  five.put_game("duel", `{"party_sizes":[2],"minutes":30,"access":"free"}`)
  set_clock("19:00")
  five
}

fn Five.put_game(self, game: Str, form: Str) {
  expect @clients[ann].put("{@group}/games/{game}", form).status() == 204
}

// Ann starts it. Returns the match's path.
fn Five.begin(self, game: Str, players: List<Text>) -> Text {
  started = @clients[ann].post("{@tonight}/matches", party_json(game, players))
  "{@tonight}/matches/{started.text_at("id")}"
}

fn Five.shown(self) -> Reply { @clients[ann].get(@tonight) }

fn Five.leave(self, player: Int, started: Str) {
  expect @clients[player].delete("{started}/me").status() == 204
}

// Returns the status and the code, having checked that nothing changed.
fn Five.refusal_to_leave(self, player: Int, started: Str) -> Text {
  before = @shown().body
  reply = @clients[player].delete("{started}/me")
  expect @shown().body == before
  "{reply.status()} {reply.text_at("error")}"
}

fn summary(shown: Reply, path: Str) -> (Text, Text, Text, Text) {
  (
    shown.text_at("{path}.game"),
    shown.text_at("{path}.starts"),
    shown.text_at("{path}.ends"),
    shown.json_at("{path}.players"),
  )
}

fn waits(shown: Reply, player: Int) -> (Int, Int) {
  path = "players.{player}"
  (shown.int_at("{path}.minutes_waiting"), shown.int_at("{path}.minutes_sat_out"))
}

test "the others play on, even after a restart, and the leaver can play with someone else" {
  with_server(() => {
    five = raiders()
    raid = five.begin("raid", all_but_ed)
    set_clock("19:20")
    five.leave(di, raid)
    if each(false, true) {
      power_loss()
      start([])
    }

    shown = five.shown()
    expect shown.int_at("playing.size") == 1 and raid.ends_with(shown.text_at("playing.0.id"))
    expect summary(shown, "playing.0") == ("raid", at("19:00"), at("20:00"), `["ann","bo","cy"]`)
    expect shown.json_at("plan.0.players") == `["di","ed"]`
    expect shown.text_at("plan.0.starts") == at("19:20")
    duel = party_json("duel", ["di", "ed"])
    expect five.clients[di].post("{five.tonight}/matches", duel).status() == 201
  })
}

test "a leaver sits out from that minute, and the record lists those who stayed" {
  with_server(() => {
    five = raiders()
    raid = five.begin("raid", all_but_ed)
    set_clock("19:20")
    five.leave(di, raid)
    set_clock("19:30")
    expect waits(five.shown(), di) == (10, 10) and waits(five.shown(), ed) == (30, 30)

    set_clock("20:00")
    expect five.clients[bo].post("{raid}/finish", "").status() == 204
    shown = five.shown()
    expect shown.int_at("played.size") == 1
    expect summary(shown, "played.0") == ("raid", at("19:00"), at("20:00"), `["ann","bo","cy"]`)
  })
}

test "someone who leaves an overrun at their hard stop is no longer kept late" {
  with_server(() => {
    five = raiders()
    _ = five.clients[di].put("{five.tonight}/my-hours", hours("19:00", "20:00"))
    raid = five.begin("raid", all_but_ed)
    set_clock("19:50")
    _ = five.clients[bo].put("{raid}/end", json.object().put("ends", at("20:30")).finish())
    expect five.shown().json_at("playing.0.kept_late") == `["di"]`

    set_clock("20:00")
    five.leave(di, raid)
    shown = five.shown()
    expect shown.json_at("playing.0.kept_late") == "[]"
    expect shown.text_at("playing.0.ends") == at("20:30")
    expect not shown.json_at("plan").contains(`"di"`)
  })
}

test "only a player of a match under way can leave it, and they're then outside its party" {
  with_server(() => {
    five = raiders()
    raid = five.begin("raid", all_but_ed)
    set_clock("19:10")
    expect five.refusal_to_leave(ed, raid) == "403 not_in_party"
    five.leave(di, raid)
    expect five.refusal_to_leave(di, raid) == "403 not_in_party"
    finishing = five.clients[di].post("{raid}/finish", "")
    expect finishing.status() == 403 and finishing.text_at("error") == "not_in_party"
    later = json.object().put("ends", at("20:30")).finish()
    expect five.clients[di].put("{raid}/end", later).text_at("error") == "not_in_party"
    expect five.clients[bo].put("{five.tonight}/missing/di", "").status() == 204

    // The host can't leave twice either, but can still report its end.
    five.leave(ann, raid)
    expect five.refusal_to_leave(ann, raid) == "403 not_in_party"
    expect five.clients[ann].put("{raid}/end", later).status() == 204

    set_clock("19:40")
    expect five.clients[bo].post("{raid}/finish", "").status() == 204
    expect five.refusal_to_leave(cy, raid) == "404 not_found"
  })
}

test "a leaver's wait begins again, unless they leave in the minute that the match began" {
  with_server(() => {
    five = raiders()
    first = five.begin("raid", all_but_ed)
    set_clock("20:00")
    _ = five.clients[ann].post("{first}/finish", "")
    second = five.begin("raid", ["ann", "bo", "cy", "ed"])
    (clock, wait) = each(("20:00", 60), ("20:01", 0))
    set_clock(clock)
    five.leave(ed, second)
    expect waits(five.shown(), ed) == (wait, 60)
  })
}

test "when its last player leaves, a match is finished" {
  with_server(() => {
    five = raiders()
    five.put_game("puzzle", `{"party_sizes":[1,2],"minutes":30,"access":"free"}`)
    puzzle = five.begin("puzzle", ["ann", "bo"])
    set_clock("19:10")
    five.leave(bo, puzzle)
    set_clock("19:20")
    five.leave(ann, puzzle)
    shown = five.shown()
    expect shown.int_at("playing.size") == 0 and shown.int_at("played.size") == 1
    expect summary(shown, "played.0") == ("puzzle", at("19:00"), at("19:20"), `["ann"]`)

    // A false start leaves no record.
    five.leave(ann, five.begin("puzzle", ["ann"]))
    expect five.shown().int_at("playing.size") == 0 and five.shown().int_at("played.size") == 1
  })
}

test "nobody leaves a campaign's session, even its only player" {
  with_server(() => {
    five = raiders()
    five.put_game("puzzle", `{"party_sizes":[1,2],"minutes":30,"access":"free"}`)
    (game, count) = each(("raid", 3), ("puzzle", 1))
    regulars = all_but_ed[..count].map(name => name)
    campaign = json.object().put("game", game).put("minutes", 60).put("regulars", regulars)
    _ = five.clients[ann].put("{five.group}/campaigns/saga", campaign.finish())
    form = json.object().put("game", game).put("campaign", "saga").put("players", regulars)
    started = five.clients[ann].post("{five.tonight}/matches", form.finish())
    session = "{five.tonight}/matches/{started.text_at("id")}"
    set_clock("19:20")
    expect five.refusal_to_leave(count - 1, session) == "409 is_session"
    expect five.refusal_to_leave(ed, session) == "403 not_in_party"
    expect five.shown().json_at("playing.0.players") == json.encode(regulars)
  })
}

test "leaving changes nobody's hours, wishes or break" {
  with_server(() => {
    five = raiders()
    for client in five.clients {
      _ = client.put("{five.tonight}/my-hours", hours("19:00", "22:00", ["raid", "duel"]))
      _ = client.put("{five.tonight}/my-break", break_json("20:00", "20:30"))
    }

    raid = five.begin("raid", all_but_ed)
    set_clock("20:10")
    before = five.shown().json_at("players")
    five.leave(di, raid)
    expect five.shown().json_at("players") == before
    expect five.shown().json_at("playing.0.kept_late") == `["ann","bo","cy"]`
  })
}

// ## Those who stay

test "nobody leaves a number of players that the game doesn't allow, but they can finish" {
  with_server(() => {
    five = raiders()
    five.put_game("doubles", `{"party_sizes":[2,4],"minutes":30,"access":"free"}`)
    started = if each(true, false) {
      five.begin("duel", ["ann", "bo"])
    } else {
      five.begin("doubles", all_but_ed)
    }

    set_clock("19:10")
    expect five.refusal_to_leave(bo, started) == "409 wrong_size"
    expect five.clients[bo].post("{started}/finish", "").status() == 204
  })
}

// Only the owners have it, and one copy is enough for a party.
fn Five.begin_shared_raid(self, owners: [Int]) -> Text {
  @put_game("raid", `{"party_sizes":[2,3,4],"minutes":60,"access":"one_copy"}`)
  for owner in owners { _ = @clients[owner].put("{@group}/games/raid/my-copy", "") }
  @begin("raid", all_but_ed)
}

test "nobody leaves with the party's only copy" {
  with_server(() => {
    five = raiders()
    raid = five.begin_shared_raid([cy, di, ed])
    set_clock("19:10")
    five.leave(di, raid)
    expect five.refusal_to_leave(cy, raid) == "409 no_access"
    five.leave(bo, raid)
    expect five.refusal_to_leave(cy, raid) == "409 wrong_size"
  })
}

test "a rule that the party already breaks holds nobody back" {
  with_server(() => {
    five = raiders()
    raid = five.begin_shared_raid([di])
    set_clock("19:10")
    expect five.clients[di].delete("{five.group}/games/raid/my-copy").status() == 204
    if each(true, false) {
      five.put_game("raid", `{"party_sizes":[5],"minutes":60,"access":"one_copy"}`)
    } else {
      expect five.clients[ann].delete("{five.group}/games/raid").status() == 204
    }

    for player in [di, cy, bo, ann] { five.leave(player, raid) }
    expect summary(five.shown(), "played.0") == ("raid", at("19:00"), at("19:10"), `["ann"]`)
  })
}

test "when three of four leave at once, two of them get out, and nobody else does" {
  with_server(() => {
    five = raiders()
    raid = five.begin("raid", all_but_ed)
    set_clock("19:10")
    statuses = simulate(only: [], () => {
      tasks.map_index(3, player => five.clients[player].delete("{raid}/me").status())
    })

    expect statuses.sorted() == [204, 204, 409]
    refused = statuses.find(409) else panic("one of them was refused")
    expect five.shown().json_at("playing.0.players") == json.encode([all_but_ed[refused], "di"])
  })
}
