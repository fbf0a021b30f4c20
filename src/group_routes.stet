// The routes for groups and who is in them.
import json { Json }
import server/http { Created, Reply, Request, Response, SignedIn }
import server/verbs { Verbs }
import ./group { Group, Name, Title }
import ./state { database }

pub fn add_routes(edit router: http.Router<Text>) { router.write("POST /groups", create) }

data GroupView is Json { id: Text, title: Text, host: Text, players: List<Name> }

fn view(id: Str, group: Group) -> GroupView {
  GroupView { id, title: group.title, host: group.host, players: group.players.keys() }
}

data NewGroup is Json { title: Title, my_name: Name }

fn create(caller: SignedIn<Text>, request: Request, new: NewGroup) -> Response {
  database.write(request, caller, (state, tx) => {
    group = Group.new(new.title, new.my_name, tx.user_id)
    id = state.add_group(edit tx, group)
    Created(view(id, group)).respond()
  })
}
