// What the scenes share. They run the real server on a simulated network, disk and clock.
import json
import time
import server/scenarios { Reply, TestClient, anonymous, as_user, checkpoint, move_clock }
import ./main

pub fn with_server(scenario: fn()) { scenarios.run(main.main, scenario) }

pub fn sign_up(name: Str) -> TestClient {
  as_user(name).with_login(anonymous().post("/join", "name={name}&password={name}+password", :form))
}

// Returns the new group's path.
pub fn make_group(host: TestClient, name: Str) -> Text {
  made = host.post("/groups", json.object().put("title", "{name}'s").put("my_name", name).finish())
  "/groups/{made.text_at("id")}"
}

pub fn new_code(host: TestClient, group: Str) -> Text {
  host.post("{group}/invitations", "").text_at("code")
}

pub fn accept(client: TestClient, group: Str, code: Str, name: Str) -> Reply {
  client.post("{group}/players", json.object().put("code", code).put("my_name", name).finish())
}

// Signs someone up, and brings them into the group.
pub fn friend(host: TestClient, group: Str, name: Str) -> TestClient {
  client = sign_up(name)
  expect accept(client, group, new_code(host, group), name).status() == 201
  client
}

// A time such as "19:30" on the day that a scene begins, which it does at 09:00.
pub fn at(clock: Str) -> Text { "2027-03-01T{clock}:00.000Z" }

pub fn hours(
  from: Str,
  hard_stop: Str,
  games: List<Text> = [],
  campaigns: List<Text> = [],
) -> Text {
  json.object()
    .put("from", at(from))
    .put("hard_stop", at(hard_stop))
    .put("games", games)
    .put("campaigns", campaigns)
    .finish()
}

pub fn break_json(from: Str, until: Str) -> Text {
  json.object().put("from", at(from)).put("until", at(until)).finish()
}

// Sets the server's clock to a time such as "19:30".
pub fn set_clock(clock: Str) {
  wanted = time.parse(at(clock)) else panic("that isn't a time")
  move_clock(wanted - Moment.from_ms(checkpoint().at))
}

pub fn party_json(game: Str, players: List<Text>) -> Text {
  json.object().put("game", game).put("players", players).finish()
}

pub data Five { group: Text, tonight: Text, clients: List<TestClient> }

// Ann, Bo, Cy, Di and Ed are free from 19:00, with one game, for four, of 30 minutes.
pub fn five_friends(hard_stop: Str = "21:00", game: Str = "heist") -> Five {
  ann = sign_up("ann")
  group = make_group(ann, "ann")
  _ = ann.put("{group}/games/{game}", `{"party_sizes":[4],"minutes":30,"access":"free"}`)
  var clients: List<TestClient> = [ann]
  for name in ["bo", "cy", "di", "ed"] { clients.push(friend(ann, group, name)) }
  for client in clients {
    _ = client.put("{group}/tonight/my-hours", hours("19:00", hard_stop))
  }

  Five { group, tonight: "{group}/tonight", clients }
}

pub data Friends { group: Text, tonight: Text, clients: Map<Text, TestClient> }

// A new group, whose host is the first of these.
pub fn Friends.new(names: [Text]) -> Friends {
  host = sign_up(names[0])
  group = make_group(host, names[0])
  var clients = Map<Text, TestClient>()
  clients[names[0]] = host
  for name in names[1..] { clients[name] = friend(host, group, name) }
  Friends { group, tonight: "{group}/tonight", clients }
}

pub fn Friends.add_free_game(self, name: Str, party_sizes: List<Int>, minutes: Int) {
  form = json.object().put("party_sizes", party_sizes).put("minutes", minutes).put("access", "free")
  expect @clients.value_at(0).put("{@group}/games/{name}", form.finish()).status() == 204
}

pub fn Friends.enter(self, name: Str, given_hours: Str) {
  expect @clients[name].put("{@tonight}/my-hours", given_hours).status() == 204
}

pub fn Friends.shown_to(self, name: Str) -> Reply { @clients[name].get(@tonight) }
