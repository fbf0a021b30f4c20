# Tonight's Games With Friends

An HTTP service that arranges friends' staggered free evenings into game sessions. Players enter their hours, the games they own and what they feel like playing. The service books a sequence of parties, splits and merges them as people come and go, and favors whoever sat out recently, by changing the game if need be. When a match overruns, it replans the rest of the evening.

## Running it

`stet build` writes the server to tmp/main. It listens on 127.0.0.1:8080 and keeps its data in data/, unless you set `HOST`, `PORT` or `DATA`. Start it, and try this in bash, with GNU date:

```sh
call() { curl -sS -X "$2" "127.0.0.1:8080$3" -H "Authorization: Bearer $1" ${4:+--json "$4"}; }
field() { sed -E "s/.*\"$1\":\"([^\"]*)\".*/\1/"; }
sign_up() { curl -sS 127.0.0.1:8080/join --json "{\"name\":\"$1\",\"password\":\"a long password\"}" | field token; }
at() { date -u -d "+$1 minutes" +%FT%R:00Z; }

ann=$(sign_up ann) bo=$(sign_up bo)
group=/groups/$(call $ann POST /groups '{"title":"After work","my_name":"ann"}' | field id)
code=$(call $ann POST $group/invitations | field code)
call $bo POST $group/players "{\"code\":\"$code\",\"my_name\":\"bo\"}"

call $ann PUT $group/games/duel '{"party_sizes":[2,4],"minutes":30,"access":"one_copy"}'
call $ann PUT $group/games/duel/my-copy
call $ann PUT $group/tonight/my-hours "{\"from\":\"$(at 0)\",\"hard_stop\":\"$(at 120)\",\"games\":[\"duel\"]}"
call $bo PUT $group/tonight/my-hours "{\"from\":\"$(at 0)\",\"hard_stop\":\"$(at 100)\"}"
call $bo GET $group/tonight    # The plan has three matches.

match=$(call $bo POST $group/tonight/matches '{"game":"duel","players":["ann","bo"]}' | field id)
call $bo PUT $group/tonight/matches/$match/end "{\"ends\":\"$(at 50)\"}"
call $bo GET $group/tonight    # The first is overrunning, and only one more fits.
```

## Routes

Bodies are JSON, times are RFC 3339, and an error is `{"error": code, "message": …}`. `POST /join` and `POST /login` take `name` and `password`, and return the bearer `token` that the rest need. `POST /logout` ends a session, and `DELETE /me` closes the account. `GET /groups` lists your groups, and `POST /groups` makes one from `title` and `my_name`, with you as its host.

These are under `/groups/:id`, which is 404 to outsiders. A name has up to 32 of `a-z`, `0-9`, `-` and `_`.

| Route | Body | What it does |
|-|-|-|
| `GET` | | Shows the group |
| `POST /invitations` | | Gives the host a `code`, good for one person within a week |
| `POST /players` | `code`, `my_name` | Joins |
| `DELETE /me`, `DELETE /players/:name` | | Leaves, or as the host removes someone |
| `GET /games`, `GET /campaigns` | | Lists them |
| `PUT`, `DELETE /games/:game` | `party_sizes`, `minutes`, and optionally `access` and `campaigns_only` | Adds, edits or removes a game. `access` is `own_copy` (the default), `one_copy` or `free` |
| `PUT`, `DELETE /games/:game/my-copy` | | Says whether you own it |
| `PUT`, `DELETE /campaigns/:campaign` | `game`, `minutes`, `regulars` | Starts a campaign that you're in, or adds regulars. The host can end one |
| `PUT`, `DELETE /campaigns/:campaign/my-permission` | `until` | Lets it go on without you, or takes that back |
| `DELETE /campaigns/:campaign/me` | | Gives up your place as a regular |
| `PUT`, `DELETE /tonight/my-hours` | `from`, `hard_stop`, and optionally `games` (favorite first), `campaigns` and `nothing_else` | Sets or withdraws your hours and wishes |
| `GET /tonight` | | Shows what's `playing`, the `plan`, what was `played`, and the `players` with their minutes sat out |
| `POST /tonight/matches` | `game`, `players`, and for a session `campaign` | Starts a match now, and returns its `id` |
| `PUT /tonight/matches/:id/end` | `ends` | Reports an overrun |
| `POST /tonight/matches/:id/finish` | | Ends the match now |

NOTES.md has the finer rules and the limits.

## What's proved and what's tested

**Checked on every plan and every start.** The planner only proposes, and a separate check decides. That check is proved to accept a plan exactly when:
- each party has an allowed number of different players, all with access to the game
- each campaign session has only its regulars, and all of them but those whose permission covers it
- each match has its usual length, lies within its players' hours, and isn't something that they ruled out
- nothing is booked in the past, and no player or campaign is in two matches at once, counting those under way

It's also proved that no route saves a plan that fails the check, that a plan passes it once it's been brought up to the present, and that a match only starts if it meets the first three rules and shares no player or campaign with one under way. Rounding to minutes is proved never to add to anyone's hours, and the function through which a group is read to refuse outsiders.

**Checked on every change:** only a group's players change it, only you set your hours, and only you give your permission or your place in a campaign, unless you're removed or the campaign is ended.

**Only tested:** that the planner's proposals pass the check (if one didn't, the request would fail and save nothing), that it books a match when one is possible, that seats go to whoever sat out longest, that the choice of game costs nobody their turn, and that a saved plan is replaced if it's unfair in either way. Those, and the counting of time sat out, are tested on random evenings against a slow model. Examples test how favorites count, the JSON, access to each route, crashes and races. The planner is a heuristic, and doesn't always find the best evening.
