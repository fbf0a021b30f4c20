import json
import server/scenarios { Reply, power_loss, start }
import ./helpers { Five, at, break_json, five_friends, hours, party_json, set_clock, with_server }

with scenarios

const the_four: List<Text> = ["ann", "bo", "cy", "di"]

fn start_times(shown: Reply) -> List<Text> {
  List.filled_by(shown.int_at("plan.size"), i => shown.text_at("plan.{i}.starts"))
}

// Returns the match's path.
fn Five.start_the_four(self) -> Text {
  started = @clients[0].post("{@tonight}/matches", party_json("quad", the_four))
  "{@tonight}/matches/{started.text_at("id")}"
}

fn Five.finish_at(self, started: Str, clock: Str) {
  set_clock(clock)
  expect @clients[0].post("{started}/finish", "").status() == 204
}

// ## Breaks

test "a break is rounded outward, outlasts new hours and a restart, and goes when it's over" {
  with_server(() => {
    Five { tonight, clients, .. } = five_friends("22:00", "quad")
    ed = clients[4]
    set_clock("19:00")
    given = `{"from":"2027-03-01T19:00:30Z","until":"2027-03-01T19:59:30Z"}`
    expect ed.put("{tonight}/my-break", given).status() == 204
    expect ed.put("{tonight}/my-hours", hours("19:00", "22:00", ["quad"])).status() == 204
    power_loss()
    start([])
    expect ed.get(tonight).json_at("players.4.break") == break_json("19:00", "20:00")
    expect not ed.get(tonight).json_at("players.3").contains("break")

    set_clock("19:59")
    expect ed.get(tonight).contains("break")
    set_clock("20:00")
    expect not ed.get(tonight).contains("break")
  })
}

test "a break that makes no sense is refused, for the first reason that applies" {
  with_server(() => {
    Five { tonight, clients, .. } = five_friends("22:00")
    (ed, path) = (clients[4], "{tonight}/my-break")
    set_clock("19:30")
    for (body, status, code) in [
      (break_json("20:00", "20:00"), 400, "no_time"),
      (break_json("18:30", "18:00"), 400, "no_time"),
      (`{"from":"2027-03-01T20:00:40Z","until":"2027-03-01T20:00:20Z"}`, 400, "no_time"),
      (break_json("18:00", "19:30"), 400, "in_the_past"),
      (break_json("18:59", "19:31"), 409, "outside_hours"),
      (break_json("21:30", "22:01"), 409, "outside_hours"),
      (`{"from":"0000-01-01T00:00:00+05:00","until":"9999-12-31T23:59:59Z"}`, 409, "outside_hours"),
    ] {
      reply = ed.put(path, body)
      expect reply.status() == status and reply.text_at("error") == code
    }

    expect ed.put(path, break_json("19:00", "22:00")).status() == 204
    _ = ed.delete("{tonight}/my-hours")
    expect ed.put(path, break_json("20:00", "20:30")).text_at("error") == "outside_hours"
  })
}

test "a new break replaces the old one, and goes if it's removed or the hours are withdrawn" {
  with_server(() => {
    Five { tonight, clients, .. } = five_friends()
    (ed, path) = (clients[4], "{tonight}/my-break")
    expect ed.delete(path).status() == 204
    _ = ed.put(path, break_json("19:00", "19:30"))
    _ = ed.put(path, break_json("20:30", "21:00"))
    _ = ed.put("{tonight}/my-hours", hours("19:00", "20:00"))
    _ = clients[0].delete(path)
    expect ed.get(tonight).json_at("players.4.break") == break_json("20:30", "21:00")

    expect ed.delete("{tonight}/{each("my-break", "my-hours")}").status() == 204
    _ = ed.put("{tonight}/my-hours", hours("19:00", "21:00"))
    expect not ed.get(tonight).contains("break")
  })
}

test "a break from before the year 0 is shown in RFC 3339" {
  with_server(() => {
    Five { tonight, clients, .. } = five_friends()
    (ed, from) = (clients[4], "0000-01-01T00:00:00+05:00")
    _ = ed.put(
      "{tonight}/my-hours",
      `{"from":"FROM","hard_stop":"2027-03-01T21:00:00Z"}`.replace("FROM", from),
    )
    expect ed.put("{tonight}/my-break", break_json("19:00", "20:00").replace(at("19:00"), from))
        .status()
      == 204
    expect ed.get(tonight).text_at("players.4.break.from") == "0000-01-01T00:00:00.000Z"
  })
}

test "no match is planned or started that overlaps a break, but one may run into it" {
  with_server(() => {
    five = five_friends("22:00", "quad")
    (tonight, ann, di) = (five.tonight, five.clients[0], five.clients[3])
    _ = five.clients[4].delete("{tonight}/my-hours")
    expect di.put("{tonight}/my-break", break_json("20:00", "20:45")).status() == 204
    expect start_times(ann.get(tonight)) == ["19:00", "19:30", "20:45", "21:15"].map(it => at(it))

    if each(true, false) {
      set_clock("19:31")
      refused = ann.post("{tonight}/matches", party_json("quad", the_four))
      expect refused.status() == 409 and refused.text_at("error") == "outside_hours"
      return
    }

    set_clock("19:30")
    started = five.start_the_four()
    expect ann.get(tonight).json_at("playing.0.kept_late") == "[]"
    _ = ann.put("{started}/end", json.object().put("ends", at("20:10")).finish())
    expect ann.get(tonight).json_at("playing.0.kept_late") == `["di"]`
    five.finish_at(started, "20:10")
  })
}

test "the plan takes back the time of a break that's removed" {
  with_server(() => {
    Five { tonight, clients, .. } = five_friends()
    for client in clients[3..] {
      _ = client.put("{tonight}/my-break", break_json("20:00", "21:00"))
    }

    expect clients[0].get(tonight).int_at("plan.size") == 2
    _ = clients[3].delete("{tonight}/my-break")
    expect clients[0].get(tonight).int_at("plan.size") == 4
  })
}

test "someone on a break isn't sitting out" {
  with_server(() => {
    five = five_friends("22:00", "quad")
    (tonight, ed) = (five.tonight, five.clients[4])
    set_clock("19:00")
    _ = ed.put("{tonight}/my-break", break_json("19:00", "20:00"))
    for ends in ["19:30", "20:00"] { five.finish_at(five.start_the_four(), ends) }
    expect ed.get(tonight).int_at("players.4.minutes_sat_out") == 0
  })
}
