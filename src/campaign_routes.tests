import server/scenarios { TestClient }
import ./helpers { accept, friend, make_group, new_code, sign_up, with_server }

with scenarios

// Ann hosts a group with Bo and Cy. Ann and Bo have a campaign called "saga".
fn set_up() -> (Text, TestClient, TestClient, TestClient) {
  ann = sign_up("ann")
  group = make_group(ann, "ann")
  (bo, cy) = (friend(ann, group, "bo"), friend(ann, group, "cy"))
  _ = ann.put("{group}/games/quest", `{"party_sizes":[1,2,3],"minutes":60}`)
  expect ann.put("{group}/campaigns/saga", with_regulars(["ann", "bo"])).status() == 204
  (group, ann, bo, cy)
}

fn with_regulars(names: List<Text>) -> Text {
  json.object().put("game", "quest").put("minutes", 90).put("regulars", names).finish()
}

test "a regular can add others, but nobody can drop one" {
  with_server(() => {
    (group, ann, bo, cy) = set_up()
    saga = "{group}/campaigns/saga"
    expect ann.put(saga, with_regulars(["ann"])).text_at("error") == "regular_dropped"
    expect ann.put(saga, with_regulars(["ann", "bo", "bo"])).text_at("error") == "listed_twice"
    expect ann.put(saga, with_regulars(["ann", "bo", "zed"])).text_at("error") == "unknown_player"
    expect cy.put(saga, with_regulars(["ann", "bo", "cy"])).status() == 403
    expect cy.put("{group}/campaigns/other", with_regulars(["ann"])).status() == 403
    expect bo.put(saga, with_regulars(["ann", "bo", "cy"])).status() == 204
    expect bo.delete(saga).status() == 403
    expect ann.delete("{group}/games/quest").text_at("error") == "has_campaign"
    expect ann.delete(saga).status() == 204 and ann.delete("{group}/games/quest").status() == 204
  })
}

test "a regular's permission is recorded until they take it back" {
  with_server(() => {
    (group, ann, bo, cy) = set_up()
    (path, until) = ("{group}/campaigns/saga/my-permission", `{"until":"2027-03-08T00:00:00Z"}`)
    expect cy.put(path, until).status() == 403
    expect bo.put(path, `{"until":"2027-02-01T00:00:00Z"}`).status() == 400
    expect bo.put(path, until).status() == 204
    expect ann.get("{group}/campaigns").json_at("campaigns.0.regulars")
      == `[{"name":"ann"},{"name":"bo","permission_until":"2027-03-08T00:00:00.000Z"}]`

    expect bo.delete(path).status() == 204
    expect not ann.get("{group}/campaigns").contains("permission_until")
  })
}

test "a permission goes with its regular, and doesn't come back with their name" {
  with_server(() => {
    (group, ann, bo, _) = set_up()
    saga = "{group}/campaigns/saga"
    expect bo.put("{saga}/my-permission", `{"until":"2027-03-08T00:00:00Z"}`).status() == 204
    if each(true, false) {
      expect bo.delete("{saga}/me").status() == 204
    } else {
      expect bo.delete("{group}/me").status() == 204
      expect accept(sign_up("bob"), group, new_code(ann, group), "bo").status() == 201
    }

    expect ann.put(saga, with_regulars(["ann", "bo"])).status() == 204
    expect ann.get("{group}/campaigns").json_at("campaigns.0.regulars")
      == `[{"name":"ann"},{"name":"bo"}]`
  })
}

test "a time that's outside the years 0 to 9999 in UTC is still shown in RFC 3339" {
  with_server(() => {
    (group, ann, bo, _) = set_up()
    forever = `{"until":"9999-12-31T23:59:59-05:00"}`
    expect bo.put("{group}/campaigns/saga/my-permission", forever).status() == 204
    until = ann.get("{group}/campaigns").text_at("campaigns.0.regulars.1.permission_until")
    expect until.starts_with("9999-12-31T23:59:59")

    always = `{"from":"0000-01-01T00:00:00+01:00","hard_stop":"2027-03-01T12:00:00Z"}`
    expect bo.put("{group}/tonight/my-hours", always).status() == 204
    expect ann.get("{group}/tonight").text_at("players.0.from") == "0000-01-01T00:00:00.000Z"
  })
}

test "a campaign ends when its last regular has quit it or left the group" {
  with_server(() => {
    (group, ann, bo, _) = set_up()
    expect ann.delete("{group}/campaigns/saga/me").status() == 204
    expect ann.get("{group}/campaigns").json_at("campaigns.0.regulars") == `[{"name":"bo"}]`
    expect bo.delete("{group}/me").status() == 204
    expect ann.get("{group}/campaigns").int_at("campaigns.size") == 0
  })
}
