// The routes for a group's games, and who owns them.
import json { Json }
import server/http { Request, Response, SignedIn }
import server/verbs { Verbs }
import ./group { Access, Game, Minutes, Name, PartySizes }
import ./state { change_group, database }

pub fn add_routes(edit router: http.Router<Text>) {
  router.read("GET /groups/:id/games", list)
  router.write("PUT /groups/:id/games/:game", put)
  router.write("DELETE /groups/:id/games/:game", remove)
  router.write("PUT /groups/:id/games/:game/my-copy", own)
  router.write("DELETE /groups/:id/games/:game/my-copy", disown)
}

data GameView {
  name: Text,
  party_sizes: PartySizes,
  minutes: Int,
  access: Access,
  campaigns_only: Bool,
  owners: List<Name>,
}

data GameList is Json { games: List<GameView> }

fn view(name: Name, game: Game) -> GameView {
  Game { party_sizes, minutes, access, campaigns_only, owners } = game
  GameView { name, party_sizes, minutes, access, campaigns_only, owners }
}

fn list(caller: SignedIn<Text>, request: Request, id: Str) -> GameList {
  database.read(request, state => GameList { games: state.group_for(caller, id).games.map(view) })
}

data GameForm is Json {
  party_sizes: PartySizes,
  minutes: Minutes,
  access: Access = :own_copy,
  campaigns_only: Bool = false,
}

fn put(caller: SignedIn<Text>, request: Request, id: Str, game: Name, form: GameForm) -> Response {
  change_group(caller, request, id, (group, _, _) => {
    GameForm { party_sizes, minutes, access, campaigns_only } = form
    group.put_game(game, Game { party_sizes, minutes, access, campaigns_only })
    http.empty(204)
  })
}

fn remove(caller: SignedIn<Text>, request: Request, id: Str, game: Name) -> Response {
  change_group(caller, request, id, (group, _, _) => {
    group.remove_game(game)
    http.empty(204)
  })
}

fn own(caller: SignedIn<Text>, request: Request, id: Str, game: Name) -> Response {
  change_group(caller, request, id, (group, me, _) => {
    group.set_owned(me, game, is_owned: true)
    http.empty(204)
  })
}

fn disown(caller: SignedIn<Text>, request: Request, id: Str, game: Name) -> Response {
  change_group(caller, request, id, (group, me, _) => {
    group.set_owned(me, game, is_owned: false)
    http.empty(204)
  })
}
