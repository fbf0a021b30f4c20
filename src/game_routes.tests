import server/scenarios
import ./helpers { friend, make_group, sign_up, with_server }

with scenarios

test "each player says what they own, which outlasts an edit of the game but not their leaving" {
  with_server(() => {
    ann = sign_up("ann")
    group = make_group(ann, "ann")
    (bo, cy) = (friend(ann, group, "bo"), friend(ann, group, "cy"))
    game = "{group}/games/rockets"
    expect bo.put("{game}/my-copy", "").status() == 404
    expect bo.put(game, `{"party_sizes":[2,4],"minutes":20}`).status() == 204
    for owner in [ann, bo, bo, cy] { expect owner.put("{game}/my-copy", "").status() == 204 }
    expect ann.put(game, `{"party_sizes":[2,4,6],"minutes":15}`).status() == 204
    expect ann.delete("{game}/my-copy").status() == 204
    expect cy.delete("{group}/me").status() == 204
    expect ann.get("{group}/games").json_at("games.0")
      == `{"name":"rockets","party_sizes":[2,4,6],"minutes":15,"access":"own_copy","campaigns_only":false,"owners":["bo"]}`

    expect ann.delete(game).status() == 204 and ann.delete(game).status() == 404
  })
}

test "a game needs party sizes and a length that make sense" {
  with_server(() => {
    ann = sign_up("ann")
    game = "{make_group(ann, "ann")}/games/rockets"
    expect ann.put(game, `{"party_sizes":[],"minutes":20}`).status() == 400
    expect ann.put(game, `{"party_sizes":[0],"minutes":20}`).status() == 400
    expect ann.put(game, `{"party_sizes":[25],"minutes":20}`).status() == 400
    expect ann.put(game, `{"party_sizes":[2],"minutes":0}`).status() == 400
    expect ann.put(game, `{"party_sizes":[2],"minutes":20,"owners":["bo"]}`).status() == 400
  })
}
