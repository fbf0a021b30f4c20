// The routes for groups and who is in them.
import codec
import json { Json }
import server/http { Created, Reply, Request, Response, SignedIn }
import server/verbs { Verbs }
import ./group { Group, Name, Title }
import ./state { change_group, database }

pub fn add_routes(edit router: http.Router<Text>) {
  router.read("GET /groups", list)
  router.write("POST /groups", create)
  router.read("GET /groups/:id", show)
  router.write("POST /groups/:id/invitations", invite)
  router.write("POST /groups/:id/players", join)
  router.write("DELETE /groups/:id/players/:name", dismiss)
  router.write("DELETE /groups/:id/me", leave)
}

data GroupView is Json { id: Text, title: Text, host: Text, players: List<Name> }

fn view(id: Str, group: Group) -> GroupView {
  GroupView { id, title: group.title, host: group.host, players: group.players.keys() }
}

data Listed { id: Text, title: Text }
data GroupList is Json { groups: List<Listed> }

fn list(caller: SignedIn<Text>, request: Request) -> GroupList {
  database.read(request, state => {
    GroupList {
      groups: state.groups_of(caller).map(((id, group)) => Listed { id, title: group.title }),
    }
  })
}

fn show(caller: SignedIn<Text>, request: Request, id: Str) -> GroupView {
  database.read(request, state => view(id, state.group_for(caller, id)))
}

data NewGroup is Json { title: Title, my_name: Name }

fn create(caller: SignedIn<Text>, request: Request, new: NewGroup) -> Response {
  database.write(request, caller, (state, tx) => {
    group = Group.new(new.title, new.my_name, tx.user_id)
    id = state.add_group(edit tx, group)
    Created(view(id, group)).respond()
  })
}

data Invitation is Json { code: Text, expires: Moment }

fn invite(caller: SignedIn<Text>, request: Request, id: Str) -> Response {
  code = codec.hex(Random.bytes(16))
  change_group(caller, request, id, (group, me, tx) => {
    tx.mark_response_secret()
    Created(Invitation { code, expires: group.invite(me, code, tx.now) }).respond()
  })
}

data Joining is Json { code: Text, my_name: Name }

fn join(caller: SignedIn<Text>, request: Request, id: Str, joining: Joining) -> Response {
  database.write(request, caller, (state, tx) => {
    Created(view(id, state.join_group(tx, id, joining.code, joining.my_name))).respond()
  })
}

fn dismiss(caller: SignedIn<Text>, request: Request, id: Str, name: Name) -> Response {
  change_group(caller, request, id, (group, me, _) => {
    group.dismiss(me, name)
    http.empty(204)
  })
}

fn leave(caller: SignedIn<Text>, request: Request, id: Str) -> Response {
  change_group(caller, request, id, (group, me, _) => {
    group.remove_player(me)
    http.empty(204)
  })
}
