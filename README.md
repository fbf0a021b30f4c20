# Tonight's Games With Friends

An HTTP service that arranges friends' staggered free evenings into game sessions. Players enter their hours, the games they own and what they feel like playing. The service books a sequence of parties, splits and merges them as people come and go, and favors whoever sat out recently, by changing the game if need be. When a match overruns, or someone leaves one or is missing, early or on a break, it replans the rest of the evening.

## Running it

`stet build` writes the server to tmp/main. It listens on 127.0.0.1:8080 and keeps its data in data/, unless you set `HOST`, `PORT` or `DATA`. Start it, and try this in bash, with GNU date:

```sh
call() { curl -sS -X "$2" "127.0.0.1:8080$3" -H "Authorization: Bearer $1" ${4:+--json "$4"}; }
field() { sed -E "s/.*\"$1\":\"([^\"]*)\".*/\1/"; }
sign_up() { curl -sS 127.0.0.1:8080/join --json "{\"name\":\"$1\",\"password\":\"a long password\"}" | field token; }
at() { date -u -d "+$1 minutes" +%FT%R:00Z; }

ann=$(sign_up ann) bo=$(sign_up bo)
group=/groups/$(call $ann POST /groups '{"title":"After work","my_name":"ann"}' | field id)
code=$(call $ann POST $group/invitations | field code)
call $bo POST $group/players "{\"code\":\"$code\",\"my_name\":\"bo\"}"

call $ann PUT $group/games/duel '{"party_sizes":[2,4],"minutes":30,"access":"one_copy"}'
call $ann PUT $group/games/duel/my-copy
call $ann PUT $group/tonight/my-hours "{\"from\":\"$(at 0)\",\"hard_stop\":\"$(at 120)\",\"games\":[\"duel\"]}"
call $bo PUT $group/tonight/my-hours "{\"from\":\"$(at 0)\",\"hard_stop\":\"$(at 100)\"}"
call $bo GET $group/tonight    # The plan has three matches.

match=$(call $bo POST $group/tonight/matches '{"game":"duel","players":["ann","bo"]}' | field id)
call $bo PUT $group/tonight/matches/$match/end "{\"ends\":\"$(at 50)\"}"
call $bo GET $group/tonight    # The first is overrunning, and only one more fits.
```

## Routes

Bodies are JSON, times are RFC 3339, and an error is `{"error": code, "message": …}`. `POST /join` and `POST /login` take `name` and `password`, and return the bearer `token` that the rest need. `POST /logout` ends a session, and `DELETE /me` closes the account. `GET /groups` lists your groups, and `POST /groups` makes one from `title` and `my_name`, with you as its host.

These are under `/groups/:id`, which is 404 to outsiders. A name has up to 32 of `a-z`, `0-9`, `-` and `_`.

| Route | Body | What it does |
|-|-|-|
| `GET` | | Shows the group |
| `POST /invitations` | | Gives the host a `code`, good for one person within a week |
| `POST /players` | `code`, `my_name` | Joins |
| `DELETE /me`, `DELETE /players/:name` | | Leaves, or as the host removes someone |
| `GET /games`, `GET /campaigns` | | Lists them |
| `PUT`, `DELETE /games/:game` | `party_sizes`, `minutes`, and optionally `access` and `campaigns_only` | Adds, edits or removes a game. `access` is `own_copy` (the default), `one_copy` or `free` |
| `PUT`, `DELETE /games/:game/my-copy` | | Says whether you own it |
| `PUT`, `DELETE /campaigns/:campaign` | `game`, `minutes`, `regulars` | Starts a campaign that you're in, or adds regulars. The host can end one |
| `PUT`, `DELETE /campaigns/:campaign/my-permission` | `until` | Lets it go on without you, or takes that back |
| `DELETE /campaigns/:campaign/me` | | Gives up your place as a regular |
| `PUT`, `DELETE /tonight/my-hours` | `from`, `hard_stop`, and optionally `games` (favorite first), `campaigns` and `nothing_else` | Sets or withdraws your hours and wishes |
| `PUT`, `DELETE /tonight/my-break` | `from`, `until` | Sets or removes your one break |
| `PUT /tonight/missing/:name` | | Reports that someone isn't here |
| `POST /tonight/here` | | Ends a report about you or a break that has begun, or begins your hours up to 60 minutes early |
| `GET /tonight` | | Shows what's `playing`, the `plan`, what was `played`, and the `players` with their minutes sat out, and any `break` or `reported_missing_by`. If that calls for a new plan, it's saved first |
| `POST /tonight/matches` | `game`, `players`, and for a session `campaign` | Starts a match now, and returns its `id` |
| `PUT /tonight/matches/:id/end` | `ends` | Reports an overrun |
| `POST /tonight/matches/:id/finish` | | Ends the match now |
| `DELETE /tonight/matches/:id/me` | | Takes you out of an ordinary match, if the others can play on without you |

If a match runs past its end with no word, its `ends` is a guess: as many more minutes as it's overdue, and at least five, up to the three hours after which it's taken to be over. `kept_late` and the plan go by that guess. The cure is to report its end, or to finish it.

NOTES.md has the finer rules and the limits.

## What's proved and what's tested

The proofs are about calls that return, and take the library's word for the store and for who is signed in. `stet prove --list-claims` lists them. They have two limits in common:
- They judge by what's saved. That your wishes and copies, and a game's or a campaign's details, are saved as you sent them is only tested. So is that a finished session is remembered for its 12 hours.
- The rules for a match hold as it's planned and as it starts. Once it's under way, it can run past a hard stop, into a break or beyond a regular's permission. It also goes on if its game is edited, or if one of its players leaves the group or is removed.

### Checked on every plan

The planner only proposes, and separate checks decide. They're proved to accept a plan exactly when:
- each party has an allowed number of different players, all with access to the game
- each campaign session has only its regulars, and all of them but those whose permission covers it
- a campaign has at most one session, which is at least 12 hours after the end of any that's played or under way, and one of that session's players asked for it
- each match has its usual length, lies within its players' hours, and isn't something that they ruled out, or an ordinary match of a game that's for campaigns only
- no match has a player who's missing, or overlaps a player's break
- nothing is booked in the past, and no player or campaign is in two of the group's matches at once, counting those under way
- if you're idle as an ordinary match starts, and could take one of its seats, that seat doesn't go to someone who will have sat out less than you
- if you'll have sat out longer than one of an ordinary match's players, you aren't idle for all of it when some game could seat you with that party: in that player's place, or with all of them as one party or two

It's proved that no route saves a plan that fails them, and that a plan passes them once it's been brought up to the present. That holds because they're run on each proposal: if one failed, so would the request, and nothing would be saved. The checks only rule plans out, and an empty plan passes them. So it isn't proved that anything gets booked, or which campaign gets a player whom several need.

In the last two rules, the wait since your last match counts first, and your total breaks a tie. Both start from the saved minutes, and go on as if the evening goes as booked. Time that you're missing or on a break doesn't count.

### Proved of every route, and checked again on every change

- A match only starts with an allowed party that has access, within its players' hours and wishes, and clear of their breaks. A session also needs each regular, or their permission.
- No player or campaign is ever in two of a group's matches under way, however long one overruns. A match never gains a player.
- Only you change your hours and wishes, or say what you own. But they all go when you're removed, and hours are forgotten 12 hours after they end. A wish or a copy also goes with its game or campaign, and any player can remove a game that no campaign plays.
- Only you set or end your break, except that it goes when it's over or you're removed.
- Only you take yourself out of a match that goes on, unless you're removed from the group. Others can still finish it for everyone, and who may do that is only tested.
- Only you give your permission, or give up your place in a campaign, unless you're removed or the campaign is ended.
- Only the host or its last regular ends a campaign. Only a regular adds regulars or changes its length, and nobody changes its game.
- The one change that an outsider can make to a group is to join it, which uses up an invitation that's still good. Only the host invites anyone or removes someone else.
- A change is to one group, so a closed account leaves its groups one at a time.

That an account is in at most 50 groups is checked on every change, and isn't proved.

### Proved of the functions that routes call

- Without a good invitation, you learn nothing of a group that you aren't in, not even that it exists. That's proved of src/access.stet, the only way for a route to reach a group, and only tested of the whole replies, on every route. The proof says nothing of timing, or of ids, which show when they were made.
- A player can read each of their groups, and their list has just those. A good invitation lets a newcomer in if the name is free and there's room, though the limit of 50 groups can still refuse them. A player can start any match of theirs that follows the rules.
- A permission that's given is recorded, and one that's taken back is gone. Giving up a place ends its permission. Someone who leaves the group keeps no hours, break, report, copy, place or permission for a newcomer of the same name to inherit.
- Rounding to minutes never adds to the hours that you enter, or takes from your break.
- A report changes nothing but who's reported, and the first reporter's name stays. Saying that you're here is never refused while you're reported, ends the report, and keeps your hard stop and wishes. Starting a match ends its players' reports.
- You can leave a match exactly when you're in it, it isn't a campaign's session, and leaving doesn't cost those who stay an allowed number of players or their access to the game. It then loses just you, keeps its id, start and end, and is only over if you were its last player. Leaving changes no other match under way and nobody's hours, wishes or break, and a refusal changes nothing.
- The guess at an overdue match's end is the one above. That `ends` and `kept_late` show it is only tested.
- Time doesn't add to your minutes sat out while you're missing. For a break, that's proved only of the time between two changes to the group that both fall within it. The rest of a break is only tested.

### Only tested

- That the planner's proposals pass the checks, and leave no room for another ordinary match unless they're cut short. Random evenings test that at every size up to 24 players, 100 games and 20 campaigns, with and without breaks and missing players.
- That if up to five campaigns can all be played with all their regulars, they are. Random evenings are built around such a timetable.
- That with up to five campaigns, one is only left out if booking it would cost a session or a player to one that as many or more regulars asked for. Random evenings of seven players test that against a model that tries every time and every party. In a large group with many permissions the search can give up first, as NOTES.md says.
- That no campaign is left out which would fit beside the booked sessions, that the time sat out is counted rightly as matches really start, overrun and end and players come and go, and that a plan stands while the evening goes as booked. Random evenings of six players, who in some leave matches early, test those against a slow model, which also has to agree with the check of fairness.
- That a plan which anyone has been shown stands, also over a restart, until something changes, a match is missed or an overrun's guess moves. Random evenings are read through the server to test that.
- That an ordinary match's seat that's a toss-up goes to the earlier hard stop, and that the order of entry changes nothing if no two hard stops are the same. Random evenings of six players test those, and examples test a session's seats and a player who has another game to turn to.
- That no request is refused for being slow to plan. Random hard evenings at the limits have to be planned within a count of steps, and scripts run the slowest kinds on the built server. The slowest plan that a search found took 0.1 to 0.2 s. A change may make two, and is refused after a second of CPU time, so a much slower machine could still refuse one.
- That parties merge for someone whom no one party has room for, which is the rest of rule 8 in NOTES.md. In random evenings with a free game that could seat them, they never wait for three matches' time. If only some can play that game, a merge can fall through, and on rare evenings they get no match at all.
- When a report, a break or an early arrival is refused, what else ends a report or a break, and who is `kept_late`, by examples.
- Which refusal a leaver gets, what becomes of their wait for a seat, and what `played` then lists, by examples.
- How favorites count, the JSON, who may report a match's end, that a closed account leaves all its groups, crashes and races, by examples.

The planner is a heuristic, and doesn't always find the best evening.
