// The routes for tonight: who is free when, and what they play.
import json { Json }
import server/http { Request, Response, SignedIn }
import server/verbs { Verbs }
import ./group { Hours, Name }
import ./state { change_group, database }
import ./tonight_view { TonightView }

pub fn add_routes(edit router: http.Router<Text>) {
  router.read("GET /groups/:id/tonight", show)
  router.write("PUT /groups/:id/tonight/my-hours", set_hours)
  router.write("DELETE /groups/:id/tonight/my-hours", clear_hours)
}

fn show(caller: SignedIn<Text>, request: Request, id: Str) -> TonightView {
  database.read(request, state => tonight_view.of(state.group_for(caller, id)))
}

data HoursForm is Json {
  from: Moment,
  hard_stop: Moment,
  games: List<Name> = [],
  campaigns: List<Name> = [],
  nothing_else: Bool = false,
}

fn set_hours(caller: SignedIn<Text>, request: Request, id: Str, form: HoursForm) -> Response {
  change_group(caller, request, id, (group, me, tx) => {
    HoursForm { from, hard_stop, games, campaigns, nothing_else } = form
    group.set_hours(me, Hours { from, hard_stop, games, campaigns, nothing_else }, tx.now)
    http.empty(204)
  })
}

fn clear_hours(caller: SignedIn<Text>, request: Request, id: Str) -> Response {
  change_group(caller, request, id, (group, me, _) => {
    group.clear_hours(me)
    http.empty(204)
  })
}
