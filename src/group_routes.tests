import tasks
import server/scenarios { day, kill, move_clock, start, stored_rows, wait }
import ./helpers { accept, friend, new_code, make_group, sign_up, with_server }

with scenarios

test "an invitation lets one person in, within a week" {
  with_server(() => {
    (ann, bo, cy) = (sign_up("ann"), sign_up("bo"), sign_up("cy"))
    group = make_group(ann, "ann")
    (code, spare) = (new_code(ann, group), new_code(ann, group))
    expect bo.get(group).status() == 404
    expect accept(bo, group, "a guess", "bo").status() == 404
    expect accept(bo, group, code, "ann").status() == 409
    expect accept(bo, group, code, "Bo!").status() == 400
    expect accept(bo, group, code, "bo").status() == 201
    expect accept(bo, group, spare, "bo-again").status() == 409
    expect bo.get("/groups").text_at("groups.0.title") == "ann's"
    expect bo.post("{group}/invitations", "").status() == 403

    expect accept(cy, group, code, "cy").status() == 404
    move_clock(day * 7)
    expect accept(cy, group, spare, "cy").status() == 404
  })
}

test "when two people use one invitation at once, only one gets in" {
  with_server(() => {
    (ann, rivals) = (sign_up("ann"), [sign_up("bo"), sign_up("cy")])
    group = make_group(ann, "ann")
    code = new_code(ann, group)
    statuses = simulate(only: [], () => {
      tasks.map_index(2, i => accept(rivals[i], group, code, "rival-{i}").status())
    })

    expect statuses.sorted() == [201, 404]
  })
}

test "only the host removes others, who can't come back by a spare invitation" {
  with_server(() => {
    ann = sign_up("ann")
    group = make_group(ann, "ann")
    (bo, spare) = (friend(ann, group, "bo"), new_code(ann, group))
    expect bo.delete("{group}/players/ann").status() == 403
    expect ann.delete("{group}/players/zed").status() == 404
    expect ann.delete("{group}/players/bo").status() == 204
    expect bo.get(group).status() == 404 and accept(bo, group, spare, "bo").status() == 404
  })
}

test "a closed account leaves each of its groups, even if the server is killed meanwhile" {
  with_server(() => {
    (ann, bo) = (sign_up("ann"), sign_up("bo"))
    groups = List.filled_by(3, _ => make_group(ann, "ann"))
    for group in groups {
      expect accept(bo, group, new_code(ann, group), "bo").status() == 201
    }

    expect ann.delete("/me").status() == 204
    if each(false, true) {
      kill()
      start([])
    }

    wait(10s)
    for group in groups { expect bo.get(group).json_at("players") == `["bo"]` }
  })
}

test "the longest-standing player takes over as host, and the last to leave ends the group" {
  with_server(() => {
    ann = sign_up("ann")
    group = make_group(ann, "ann")
    (bo, cy) = (friend(ann, group, "bo"), friend(ann, group, "cy"))
    expect ann.delete("/me").status() == 204
    wait(10s)
    expect cy.get(group).text_at("host") == "bo"
    expect cy.delete("{group}/me").status() == 204
    expect bo.delete("{group}/me").status() == 204
    expect stored_rows("groups").is_empty()
  })
}
