// What the scripts share, to build the largest group on the built server.
import exec
import json { Json }
import settings
import web

pub const player_count = 24
pub const game_count = 100
pub const campaign_count = 20

data Joined is Json { token: Text }
pub data Made is Json { id: Text }
data Invitation is Json { code: Text }
pub data Booked is Json { game: Text, campaign: Text?, players: List<Text> }
pub data Tonight is Json { plan: List<Booked>, playing: List<Booked>, is_plan_cut_short: Bool }

// Starts the server, and waits until it says that it's ready.
pub fn start() -> exec.Child {
  program = settings.program("PROGRAM") else panic("PROGRAM isn't set")
  options = exec.Start { output: :pipe, error: :inherit, overrides: exec.any_environment() }
  :started(server) = exec.start(program, options) else panic("the server didn't start")
  if Exec.stream(server, :output)?.next() is none { panic("the server didn't start") }
  server
}

// Names of the greatest length, which differ only at their ends.
pub fn names(kind: Str, count: Int) -> List<Text> {
  List.filled_by(count, i => "{kind}{i.zero_pad(32 - kind.size)}")
}

pub fn sign_up(name: Str) -> web.Client {
  url = settings.url("URL") else panic("URL isn't set")
  var api = web.Client { site: web.site(url) }
  login = json.object().put("name", name).put("password", "a long password").finish()
  api.auth = web.bearer_from_secret(api.post_json<Joined>("/join", login).token, url)
  api
}

// Each of these replans the evening, while every other change waits.
pub fn change(api: web.Client, method: Str, path: Url, body: Str = "") {
  began = Clock.monotonic()
  _ = api.request(path, web.Request { method, body: :bytes("application/json", body.bytes) })
  if Clock.monotonic() - began > 5s { panic("a change took over five seconds") }
}

pub fn put(api: web.Client, path: Url, body: Str) { change(api, "PUT", path, body) }

// Returns the group's id.
pub fn make_group(players: [Text], clients: [web.Client]) -> Text {
  form = json.object().put("title", "Everyone").put("my_name", players[0]).finish()
  id = clients[0].post_json<Made>("/groups", form).id
  for i in 1..players.size {
    code = clients[0].post_json<Invitation>("/groups/{id}/invitations", `{}`).code
    joining = json.object().put("code", code).put("my_name", players[i]).finish()
    _ = clients[i].post_json<Made>("/groups/{id}/players", joining)
  }

  id
}

pub fn add_games(host: web.Client, id: Str, games: [Text], sizes: List<Int>) {
  for i, game in games {
    form = json.object().put("party_sizes", sizes).put("minutes", 5 + i % 7).put("access", "free")
    put(host, "/groups/{id}/games/{game}", form.finish())
  }
}
