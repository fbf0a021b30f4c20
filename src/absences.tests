import json
import server/scenarios { Reply, move_clock, power_loss, start }
import ./helpers {
  Five, at, break_json, five_friends, friend, hours, party_json, set_clock, with_server,
}

with scenarios

const the_four: List<Text> = ["ann", "bo", "cy", "di"]

fn start_times(shown: Reply) -> List<Text> {
  List.filled_by(shown.int_at("plan.size"), i => shown.text_at("plan.{i}.starts"))
}

// Returns the match's path.
fn Five.start_the_four(self) -> Text {
  started = @clients[0].post("{@tonight}/matches", party_json("quad", the_four))
  "{@tonight}/matches/{started.text_at("id")}"
}

fn Five.finish_at(self, started: Str, clock: Str) {
  set_clock(clock)
  expect @clients[0].post("{started}/finish", "").status() == 204
}

// ## Breaks

test "a break is rounded outward, outlasts new hours and a restart, and goes when it's over" {
  with_server(() => {
    Five { tonight, clients, .. } = five_friends("22:00", "quad")
    ed = clients[4]
    set_clock("19:00")
    given = `{"from":"2027-03-01T19:00:30Z","until":"2027-03-01T19:59:30Z"}`
    expect ed.put("{tonight}/my-break", given).status() == 204
    expect ed.put("{tonight}/my-hours", hours("19:00", "22:00", ["quad"])).status() == 204
    power_loss()
    start([])
    expect ed.get(tonight).json_at("players.4.break") == break_json("19:00", "20:00")
    expect not ed.get(tonight).json_at("players.3").contains("break")

    set_clock("19:59")
    expect ed.get(tonight).contains("break")
    set_clock("20:00")
    expect not ed.get(tonight).contains("break")
  })
}

test "a break that makes no sense is refused, for the first reason that applies" {
  with_server(() => {
    Five { tonight, clients, .. } = five_friends("22:00")
    (ed, path) = (clients[4], "{tonight}/my-break")
    set_clock("19:30")
    for (body, status, code) in [
      (break_json("20:00", "20:00"), 400, "no_time"),
      (break_json("18:30", "18:00"), 400, "no_time"),
      (`{"from":"2027-03-01T20:00:40Z","until":"2027-03-01T20:00:20Z"}`, 400, "no_time"),
      (break_json("18:00", "19:30"), 400, "in_the_past"),
      (break_json("18:59", "19:31"), 409, "outside_hours"),
      (break_json("21:30", "22:01"), 409, "outside_hours"),
      (`{"from":"0000-01-01T00:00:00+05:00","until":"9999-12-31T23:59:59Z"}`, 409, "outside_hours"),
    ] {
      reply = ed.put(path, body)
      expect reply.status() == status and reply.text_at("error") == code
    }

    expect ed.put(path, break_json("19:00", "22:00")).status() == 204
    _ = ed.delete("{tonight}/my-hours")
    expect ed.put(path, break_json("20:00", "20:30")).text_at("error") == "outside_hours"
  })
}

test "a new break replaces the old one, and goes if it's removed or the hours are withdrawn" {
  with_server(() => {
    Five { tonight, clients, .. } = five_friends()
    (ed, path) = (clients[4], "{tonight}/my-break")
    expect ed.delete(path).status() == 204
    _ = ed.put(path, break_json("19:00", "19:30"))
    _ = ed.put(path, break_json("20:30", "21:00"))
    _ = ed.put("{tonight}/my-hours", hours("19:00", "20:00"))
    _ = clients[0].delete(path)
    expect ed.get(tonight).json_at("players.4.break") == break_json("20:30", "21:00")

    expect ed.delete("{tonight}/{each("my-break", "my-hours")}").status() == 204
    _ = ed.put("{tonight}/my-hours", hours("19:00", "21:00"))
    expect not ed.get(tonight).contains("break")
  })
}

test "a break from before the year 0 is shown in RFC 3339" {
  with_server(() => {
    Five { tonight, clients, .. } = five_friends()
    (ed, from) = (clients[4], "0000-01-01T00:00:00+05:00")
    _ = ed.put(
      "{tonight}/my-hours",
      `{"from":"FROM","hard_stop":"2027-03-01T21:00:00Z"}`.replace("FROM", from),
    )
    expect ed.put("{tonight}/my-break", break_json("19:00", "20:00").replace(at("19:00"), from))
        .status()
      == 204
    expect ed.get(tonight).text_at("players.4.break.from") == "0000-01-01T00:00:00.000Z"
  })
}

test "no match is planned or started that overlaps a break, but one may run into it" {
  with_server(() => {
    five = five_friends("22:00", "quad")
    (tonight, ann, di) = (five.tonight, five.clients[0], five.clients[3])
    _ = five.clients[4].delete("{tonight}/my-hours")
    expect di.put("{tonight}/my-break", break_json("20:00", "20:45")).status() == 204
    expect start_times(ann.get(tonight)) == ["19:00", "19:30", "20:45", "21:15"].map(it => at(it))

    if each(true, false) {
      set_clock("19:31")
      refused = ann.post("{tonight}/matches", party_json("quad", the_four))
      expect refused.status() == 409 and refused.text_at("error") == "outside_hours"
      return
    }

    set_clock("19:30")
    started = five.start_the_four()
    expect ann.get(tonight).json_at("playing.0.kept_late") == "[]"
    _ = ann.put("{started}/end", json.object().put("ends", at("20:10")).finish())
    expect ann.get(tonight).json_at("playing.0.kept_late") == `["di"]`
    five.finish_at(started, "20:10")

    set_clock("20:20")
    expect five.say_here(3).status() == 204
    expect not ann.get(tonight).contains("break")
    expect start_times(ann.get(tonight)) == ["20:20", "20:50", "21:20"].map(it => at(it))
  })
}

test "the plan takes back the time of a break that's removed" {
  with_server(() => {
    Five { tonight, clients, .. } = five_friends()
    for client in clients[3..] {
      _ = client.put("{tonight}/my-break", break_json("20:00", "21:00"))
    }

    expect clients[0].get(tonight).int_at("plan.size") == 2
    _ = clients[3].delete("{tonight}/my-break")
    expect clients[0].get(tonight).int_at("plan.size") == 4
  })
}

test "someone on a break isn't sitting out" {
  with_server(() => {
    five = five_friends("22:00", "quad")
    (tonight, ed) = (five.tonight, five.clients[4])
    set_clock("19:00")
    _ = ed.put("{tonight}/my-break", break_json("19:00", "20:00"))
    first = five.start_the_four()
    set_clock("19:10")
    expect is_conflict(five.report(0, "ed"), "not_due")
    five.finish_at(first, "19:30")
    five.finish_at(five.start_the_four(), "20:00")
    expect ed.get(tonight).int_at("players.4.minutes_sat_out") == 0
  })
}

// ## Missing players

fn Five.report(self, reporter: Int, name: Str) -> Reply {
  @clients[reporter].put("{@tonight}/missing/{name}", "")
}

fn Five.show(self) -> Reply { @clients[2].get(@tonight) }

fn is_conflict(reply: Reply, code: Str) -> Bool {
  reply.status() == 409 and reply.text_at("error") == code
}

test "a missing friend is booked for nothing and earns nothing, until his hard stop" {
  with_server(() => {
    five = five_friends("22:00", "quad")
    set_clock("19:00")
    expect five.report(0, "ed").status() == 204
    shown = five.show()
    expect shown.text_at("players.4.reported_missing_by") == "ann"
    expect shown.int_at("plan.size") == 6
    for i in 0..6 {
      expect shown.json_at("plan.{i}.players") == json.encode(the_four)
    }

    expect five.report(1, "ed").status() == 204
    power_loss()
    start([])
    expect five.show().body == shown.body

    for ends in ["19:30", "20:00", "20:30", "21:00", "21:30", "22:00"] {
      five.finish_at(five.start_the_four(), ends)
    }

    expect five.show().int_at("players.4.minutes_sat_out") == 0
    expect not five.show().contains("reported_missing_by")
  })
}

test "only someone who's due and isn't playing can be reported, and starting a match ends it" {
  with_server(() => {
    five = five_friends("22:00", "quad")
    _ = friend(five.clients[0], five.group, "flo")
    set_clock("18:59")
    expect is_conflict(five.report(0, "ed"), "not_due")
    expect five.report(0, "zed").status() == 404

    set_clock("19:00")
    expect is_conflict(five.report(0, "flo"), "not_due")
    expect five.report(0, "ed").status() == 204
    _ = five.clients[3].put("{five.tonight}/my-break", break_json("19:00", "20:00"))
    set_clock("19:05")
    with_ed = party_json("quad", ["ann", "bo", "cy", "ed"])
    expect five.clients[1].post("{five.tonight}/matches", with_ed).status() == 201
    expect not five.show().contains("reported_missing_by")
    expect is_conflict(five.report(0, "ed"), "is_playing")

    set_clock("19:10")
    expect is_conflict(five.report(0, "di"), "not_due")
    set_clock("20:00")
    expect five.report(3, "di").status() == 204
    set_clock("22:00")
    expect is_conflict(five.report(0, "di"), "not_due")
    expect is_conflict(five.report(0, "ed"), "is_playing")
  })
}

test "a report ends with new hours, a break, or the leaving of either player, and nothing less" {
  with_server(() => {
    five = five_friends()
    Five { group, tonight, clients } = five
    (ann, bo, ed) = (clients[0], clients[1], clients[4])
    set_clock("19:00")
    _ = five.report(1, "ed")
    _ = five.report(3, "ed")
    _ = clients[3].delete("{group}/me")
    _ = ed.delete("{tonight}/my-break")
    expect ed.put("{tonight}/my-break", break_json("20:00", "23:00")).status() == 409
    expect five.show().text_at("players.3.reported_missing_by") == "bo"
    expect five.show().int_at("plan.size") == 0

    (ended, matches) = match each(0..6) {
      0 => (ed.put("{tonight}/my-hours", hours("19:00", "21:00")), 4)
      1 => (ed.put("{tonight}/my-break", break_json("20:30", "21:00")), 3)
      2 => (ed.delete("{tonight}/my-hours"), 0)
      3 => (ed.delete("{group}/me"), 0)
      4 => (bo.delete("{group}/me"), 0)
      else => (ann.delete("{group}/players/bo"), 0)
    }

    expect ended.status() == 204 and five.show().int_at("plan.size") == matches
    expect not five.show().contains("reported_missing_by")
  })
}

test "being missing or on a break isn't permission for a campaign" {
  with_server(() => {
    five = five_friends("22:00", "quad")
    Five { group, tonight, clients } = five
    (ann, cy) = (clients[0], clients[2])
    for client in clients[3..] { _ = client.delete("{tonight}/my-hours") }
    quest = `{"party_sizes":[2,3],"minutes":60,"access":"free","campaigns_only":true}`
    _ = ann.put("{group}/games/quest", quest)
    saga = `{"game":"quest","minutes":60,"regulars":["ann","bo","cy"]}`
    _ = ann.put("{group}/campaigns/saga", saga)
    _ = ann.put("{tonight}/my-hours", hours("19:00", "22:00", [], ["saga"]))
    set_clock("19:00")
    _ = five.report(0, "cy")
    expect five.show().int_at("plan.size") == 0
    without_cy = `{"game":"quest","campaign":"saga","players":["ann","bo"]}`
    expect is_conflict(ann.post("{tonight}/matches", without_cy), "regular_missing")

    until = json.object().put("until", at("22:00")).finish()
    _ = cy.put("{group}/campaigns/saga/my-permission", until)
    expect start_times(five.show()) == [at("19:00")]
    expect five.show().json_at("plan.0.players") == `["ann","bo"]`

    _ = cy.put("{tonight}/my-break", break_json("19:00", "20:00"))
    expect not five.show().contains("reported_missing_by")
    expect start_times(five.show()) == [at("20:00")]
    expect five.show().json_at("plan.0.players") == `["ann","bo","cy"]`
  })
}

// ## Arriving

fn Five.say_here(self, player: Int) -> Reply { @clients[player].post("{@tonight}/here", "") }

test "a friend who turns up keeps what he had sat out, and can't be reported for 15 minutes" {
  with_server(() => {
    five = five_friends("22:00", "quad")
    set_clock("19:00")
    first = five.start_the_four()
    set_clock("19:20")
    expect five.report(0, "ed").status() == 204
    expect five.show().int_at("players.4.minutes_sat_out") == 20
    five.finish_at(first, "19:30")
    second = five.start_the_four()

    set_clock("19:40")
    expect five.say_here(4).status() == 204
    power_loss()
    start([])
    expect five.show().int_at("players.4.minutes_sat_out") == 20
    set_clock("19:54")
    expect is_conflict(five.report(0, "ed"), "said_here")
    if each(true, false) {
      set_clock("19:55")
      expect five.report(0, "ed").status() == 204
      return
    }

    five.finish_at(second, "20:00")
    shown = five.show()
    expect shown.int_at("players.4.minutes_sat_out") == 40
    expect shown.text_at("plan.0.starts") == at("20:00")
    expect shown.json_at("plan.0.players").contains(`"ed"`)
  })
}

test "his word outlasts a change of hours, and leaves a later break alone" {
  with_server(() => {
    five = five_friends()
    (tonight, ed) = (five.tonight, five.clients[4])
    set_clock("19:10")
    _ = five.say_here(4)
    _ = ed.delete("{tonight}/my-hours")
    expect is_conflict(five.report(0, "ed"), "not_due")
    _ = ed.put("{tonight}/my-hours", hours("19:00", "21:00"))
    expect is_conflict(five.report(4, "ed"), "said_here")

    _ = ed.put("{tonight}/my-break", break_json("19:11", "19:30"))
    expect five.say_here(4).status() == 204
    expect five.show().contains("break") and five.show().text_at("players.4.from") == at("19:00")
    set_clock("19:11")
    expect five.say_here(4).status() == 204 and not five.show().contains("break")
  })
}

test "friends who come early can start at once" {
  with_server(() => {
    five = five_friends("22:00", "quad")
    _ = five.clients[0].put("{five.tonight}/my-hours", hours("19:00", "22:00", ["quad"]))
    set_clock("17:59")
    expect is_conflict(five.say_here(0), "not_due")
    set_clock("18:58")
    move_clock(20s)
    for player in 0..4 { expect five.say_here(player).status() == 204 }
    shown = five.show()
    for player in 0..4 {
      expect shown.text_at("players.{player}.from") == at("18:58")
      expect shown.text_at("players.{player}.hard_stop") == at("22:00")
    }

    expect shown.json_at("players.0.games") == `["quad"]`
    expect shown.text_at("players.4.from") == at("19:00")
    expect shown.text_at("plan.0.starts") == at("18:58")
    expect five.clients[0].post("{five.tonight}/matches", party_json("quad", the_four)).status()
      == 201
  })
}

test "a player can say that they're here from an hour before their hours until their hard stop" {
  with_server(() => {
    five = five_friends()
    _ = five.clients[0].delete("{five.tonight}/my-hours")
    set_clock("18:00")
    expect is_conflict(five.say_here(0), "not_due")
    expect five.say_here(1).status() == 204
    set_clock("20:59")
    expect five.say_here(2).status() == 204
    set_clock("21:00")
    expect is_conflict(five.say_here(3), "not_due")
  })
}
