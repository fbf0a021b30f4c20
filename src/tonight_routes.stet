// The routes for tonight: who is free when, and what they play.
import json { Json }
import server/http { Created, Reply, Request, Response, SignedIn }
import server/verbs { Verbs }
import ./evening
import ./group { Break, Hours, Name, Party, Players }
import ./state { change_group, show_group }
import ./tonight_view

pub fn add_routes(edit router: http.Router<Text>) {
  router.write("GET /groups/:id/tonight", show)  // It may save a new plan.
  router.write("PUT /groups/:id/tonight/my-hours", set_hours)
  router.write("DELETE /groups/:id/tonight/my-hours", clear_hours)
  router.write("PUT /groups/:id/tonight/my-break", set_break)
  router.write("DELETE /groups/:id/tonight/my-break", clear_break)
  router.write("PUT /groups/:id/tonight/missing/:name", report_missing)
  router.write("POST /groups/:id/tonight/here", say_here)
  router.write("POST /groups/:id/tonight/matches", start_match)
  router.write("PUT /groups/:id/tonight/matches/:match_id/end", set_end)
  router.write("POST /groups/:id/tonight/matches/:match_id/finish", finish_match)
  router.write("DELETE /groups/:id/tonight/matches/:match_id/me", leave_match)
}

fn show(caller: SignedIn<Text>, request: Request, id: Str) -> Response {
  show_group(caller, request, id, group => http.json_of(200, tonight_view.of(group)))
}

data HoursForm is Json {
  from: Moment,
  hard_stop: Moment,
  games: List<Name> = [],
  campaigns: List<Name> = [],
  nothing_else: Bool = false,
}

fn set_hours(caller: SignedIn<Text>, request: Request, id: Str, form: HoursForm) -> Response {
  change_group(caller, request, id, (group, me, tx) => {
    HoursForm { from, hard_stop, games, campaigns, nothing_else } = form
    group.set_hours(me, Hours { from, hard_stop, games, campaigns, nothing_else }, tx.now)
    http.empty(204)
  })
}

fn clear_hours(caller: SignedIn<Text>, request: Request, id: Str) -> Response {
  change_group(caller, request, id, (group, me, _) => {
    group.clear_hours(me)
    http.empty(204)
  })
}

data BreakForm is Json { from: Moment, until: Moment }

fn set_break(caller: SignedIn<Text>, request: Request, id: Str, form: BreakForm) -> Response {
  change_group(caller, request, id, (group, me, tx) => {
    group.set_break(me, Break { from: form.from, until: form.until }, tx.now)
    http.empty(204)
  })
}

fn clear_break(caller: SignedIn<Text>, request: Request, id: Str) -> Response {
  change_group(caller, request, id, (group, me, _) => {
    group.clear_break(me)
    http.empty(204)
  })
}

fn report_missing(caller: SignedIn<Text>, request: Request, id: Str, name: Name) -> Response {
  change_group(caller, request, id, (group, me, _) => {
    group.report_missing(me, name)
    http.empty(204)
  })
}

fn say_here(caller: SignedIn<Text>, request: Request, id: Str) -> Response {
  change_group(caller, request, id, (group, me, _) => {
    group.say_here(me)
    http.empty(204)
  })
}

data PartyForm is Json { game: Name, campaign: Name? = none, players: Players }
data Started is Json { id: Text, starts: Moment, ends: Moment }

fn start_match(caller: SignedIn<Text>, request: Request, id: Str, form: PartyForm) -> Response {
  change_group(caller, request, id, (group, me, tx) => {
    PartyForm { game, campaign, players } = form
    match_id = tx.new_id()
    booking =
      evening.start(edit group, me, match_id, Party { game, campaign, players: players.sorted() })
    Created(Started { id: match_id, starts: booking.starts, ends: booking.ends }).respond()
  })
}

data NewEnd is Json { ends: Moment }

fn set_end(
  caller: SignedIn<Text>,
  request: Request,
  id: Str,
  match_id: Str,
  new: NewEnd,
) -> Response {
  change_group(caller, request, id, (group, me, _) => {
    evening.set_end(edit group, me, match_id, new.ends)
    http.empty(204)
  })
}

fn finish_match(caller: SignedIn<Text>, request: Request, id: Str, match_id: Str) -> Response {
  change_group(caller, request, id, (group, me, _) => {
    evening.finish(edit group, me, match_id)
    http.empty(204)
  })
}

fn leave_match(caller: SignedIn<Text>, request: Request, id: Str, match_id: Str) -> Response {
  change_group(caller, request, id, (group, me, _) => {
    evening.leave(edit group, me, match_id)
    http.empty(204)
  })
}
