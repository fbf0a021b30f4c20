import server/scenarios { power_loss, start }
import ./helpers { Five, at, break_json, five_friends, hours, set_clock, with_server }

with scenarios

// ## Breaks

test "a break is rounded outward, outlasts new hours and a restart, and goes when it's over" {
  with_server(() => {
    Five { tonight, clients, .. } = five_friends("22:00", "quad")
    ed = clients[4]
    set_clock("19:00")
    given = `{"from":"2027-03-01T19:00:30Z","until":"2027-03-01T19:59:30Z"}`
    expect ed.put("{tonight}/my-break", given).status() == 204
    expect ed.put("{tonight}/my-hours", hours("19:00", "22:00", ["quad"])).status() == 204
    power_loss()
    start([])
    expect ed.get(tonight).json_at("players.4.break") == break_json("19:00", "20:00")
    expect not ed.get(tonight).json_at("players.3").contains("break")

    set_clock("19:59")
    expect ed.get(tonight).contains("break")
    set_clock("20:00")
    expect not ed.get(tonight).contains("break")
  })
}

test "a break that makes no sense is refused, for the first reason that applies" {
  with_server(() => {
    Five { tonight, clients, .. } = five_friends("22:00")
    (ed, path) = (clients[4], "{tonight}/my-break")
    set_clock("19:30")
    for (body, status, code) in [
      (break_json("20:00", "20:00"), 400, "no_time"),
      (break_json("18:30", "18:00"), 400, "no_time"),
      (`{"from":"2027-03-01T20:00:40Z","until":"2027-03-01T20:00:20Z"}`, 400, "no_time"),
      (break_json("18:00", "19:30"), 400, "in_the_past"),
      (break_json("18:59", "19:31"), 409, "outside_hours"),
      (break_json("21:30", "22:01"), 409, "outside_hours"),
      (`{"from":"0000-01-01T00:00:00+05:00","until":"9999-12-31T23:59:59Z"}`, 409, "outside_hours"),
    ] {
      reply = ed.put(path, body)
      expect reply.status() == status and reply.text_at("error") == code
    }

    expect ed.put(path, break_json("19:00", "22:00")).status() == 204
    _ = ed.delete("{tonight}/my-hours")
    expect ed.put(path, break_json("20:00", "20:30")).text_at("error") == "outside_hours"
  })
}

test "a new break replaces the old one, and goes if it's removed or the hours are withdrawn" {
  with_server(() => {
    Five { tonight, clients, .. } = five_friends()
    (ed, path) = (clients[4], "{tonight}/my-break")
    expect ed.delete(path).status() == 204
    _ = ed.put(path, break_json("19:00", "19:30"))
    _ = ed.put(path, break_json("20:30", "21:00"))
    _ = ed.put("{tonight}/my-hours", hours("19:00", "20:00"))
    _ = clients[0].delete(path)
    expect ed.get(tonight).json_at("players.4.break") == break_json("20:30", "21:00")

    expect ed.delete("{tonight}/{each("my-break", "my-hours")}").status() == 204
    _ = ed.put("{tonight}/my-hours", hours("19:00", "21:00"))
    expect not ed.get(tonight).contains("break")
  })
}

test "a break from before the year 0 is shown in RFC 3339" {
  with_server(() => {
    Five { tonight, clients, .. } = five_friends()
    (ed, from) = (clients[4], "0000-01-01T00:00:00+05:00")
    _ = ed.put(
      "{tonight}/my-hours",
      `{"from":"FROM","hard_stop":"2027-03-01T21:00:00Z"}`.replace("FROM", from),
    )
    expect ed.put("{tonight}/my-break", break_json("19:00", "20:00").replace(at("19:00"), from))
        .status()
      == 204
    expect ed.get(tonight).text_at("players.4.break.from") == "0000-01-01T00:00:00.000Z"
  })
}
