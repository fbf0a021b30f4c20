# Notes

## Open questions about the spec
- Rule 15 can take so long to work out that it would break rule 16. Which should give way? For now the search for a session gives up, so rule 16 wins. That takes many regulars who are in several campaigns and have given permission, so that there are very many ways to share them out. In random evenings that were built that way, a session was missed in about one in a thousand with 24 players, and in none with up to 12.

## Rules that must always hold
1. My party has a number of players that the game allows.
2. I'm only booked for a game that I have access to. Only I say what I own.
3. Our campaign never goes on without me, unless I've given permission. Nobody can give it for me, and only the host can end the campaign while I'm in it.
4. No match of mine is planned to start before I'm online, or to end after my hard stop. Nobody can change or clear my hours or my wishes for me.
5. Within a group, I'm never booked for two matches at once, even when one overruns.
6. If I've sat out longer than you, and could take your seat in an ordinary match, I'm not left out while you're booked for it.
7. Nobody outside our group can see or change anything in it. Only the host invites anyone, or removes someone else.
8. Not owning the others' favorite doesn't cost me my turn, when another game could seat me with them.
9. Being reported missing never changes my hours, wishes, permissions or minutes sat out, and I can always undo it at once by saying that I'm here.
10. No match of mine is planned or started that overlaps my break, and nobody else can set or end it.
11. I'm never booked, or counted as sitting out, while I'm missing.
12. Nobody else can take me out of a match that goes on, short of removing me from the group.
13. Leaving a match never changes anyone's hours, wishes or break.
14. A plan that we've been shown doesn't change while nothing happens and nothing falls due.
15. With up to five campaigns, ours isn't left out for one that fewer regulars asked for, if it could be booked at no cost to those that as many or more asked for.
16. Within the group's limits, no request of mine is refused because our evening is slow to plan.

## Other rules
**Planning**
- Time is kept in whole minutes. A match's `minutes` include any pause before the next.
- A seat goes to whoever has sat out longest since their last match, and then to whoever has sat out most in all. Someone who's due at a campaign session before the match would end can't take it.
- A seat that time sat out and favorites leave a toss-up goes to the earlier hard stop, and only then by the order in which hours were entered. So does a session's last seat. It isn't a toss-up if one of the two could start another game before the match ends, which the other couldn't play.
- Someone who has a better right to a seat than a player of a planned ordinary match, at its start, isn't left idle for all of it if any one game could then seat them in that player's place, or with the whole party as one party or two. That game may have any length, but has to respect party sizes, access, hours, `nothing_else`, `campaigns_only` and the sessions that are booked for those players.
- If it takes players from several parties to seat someone, they merge. That's done once that player has sat out for as long as a match that's about to start, and longer than anyone who's starting one. Those who are needed then start nothing that would be in the way. It's put off if friends would wait for nothing, or if rule 6 would give one of them a seat meanwhile. So rule 6 wins over rule 8, on rare evenings to the end.
- Where that leaves a choice, favorites are weighed against seats, and can win. Even if another game could seat five, four may play their favorite when the fifth has no better right to a seat, or gets another match before theirs ends. So friends who all own a game take turns at it.
- Friends may be left to wait for a better match, but a new plan has no room for another match without moving one, unless it's cut short.
- Sitting out is being online without a match while others have one. It carries over to later evenings, and halves each Thursday at 00:00 UTC.
- A player may be booked for any game that they have access to, unless they say `nothing_else`.
- Each game says what access to it takes: a copy for every player, one copy in the party, or nothing.
- A campaign is booked ahead of ordinary matches, if one of the session's players asked for it and its last session will have been over for 12 hours. It has no guests, and waits for a regular who has given permission but can make it later.
- Where campaigns compete for a player, the one that more regulars asked for comes first. But they're put in another order if that fits in another session or regular, and costs none of them a session or a player. To fit in one that's left out, those that fewer asked for may lose either. In rule 15, a cost is a lost session or a smaller party, and not another time. With over five campaigns, not every order is tried.
- A regular's permission lasts until a time that they choose, or until they take it back. The whole session has to be planned to end by then.
- A plan stands while matches start and end as booked, and its seats and turns are still fair. A match that's under way is no longer judged. A booking that nobody starts slides later, or is replaced.
- A read that calls for a new plan saves it before showing it. If it can't, as when the disk is full, it fails as a change would. So `GET /tonight` is logged as a change is, and has no `HEAD`.
- A plan stops after the round that brings it to 300 matches, says `is_plan_cut_short`, and grows as they're played.
- An evening that's hard to plan gets less looking ahead, or none, and follows all the same rules.
- If the planner ever proposed a plan that fails its checks, the request would fail, even one to leave the group.

**Missing, early or on a break**
- Someone who's missing or on a break is offline meanwhile, for sitting out, seats, turns and merges. The minutes that were already counted stay.
- Neither is permission for a campaign. A session waits for a regular's break as it does for one who's coming later. Nobody waits for a missing regular, so it goes on if their permission covers it, and otherwise isn't booked.
- Any player can report anyone missing, even themselves. It's refused with the first that applies: `is_playing` in a match under way, `not_due` outside their hours or in their break, and `said_here` for 15 minutes from the minute in which they last said so. A second report changes nothing.
- A report ends when its player says that they're here, sets a break, or sets or withdraws their hours. It also ends at their hard stop, when its reporter leaves the group, or when someone starts a match with them.
- A player has one break at a time, rounded outward to whole minutes. It's refused with the first that applies: `no_time` unless it ends after it begins, as it was sent, `in_the_past` if it's over once rounded, and `outside_hours` unless it lies within their hours.
- A break stays when its player sets their hours again, even to ones that it's outside of. It goes when it's over, or when they remove it or withdraw their hours.
- A match may end as a break begins, or start as it ends. One that's under way may run into it, and names its player in `kept_late` for as long as they have that break.
- Saying that I'm here ends a report about me, and a break that has begun. If my hours begin within 60 minutes, they now begin with this minute. It's `not_due` if I have no hours, or they're over or begin later than that, unless there's a report to undo, which can only be if the clock was set back.

**Matches**
- Any player in a party can start its match, booked or not, if it follows rules 1 to 5, rule 10 and everyone's `nothing_else`. The others aren't asked, and it ends their wait for a seat. Its players or the host report its end.
- A match that's under way may run past a hard stop. The service records the overrun, names the players who are kept late, and books them nothing more.
- A match that's past its end with no word is taken to need as many more minutes as it's overdue, and at least five, but is over three hours after its end. A reported end starts that count afresh. Until it's over, whoever is online without a match is sitting out.
- A match that's finished in the minute that it began leaves no record.
- A player can leave a match that's under way, and is then like anyone else without one. The others play on, and the match keeps its id, start and end. If its last player leaves, that finishes it.
- Leaving is refused with the first that applies: 404 if no match under way has that id, `not_in_party` even for the host, `is_session` for a campaign's session, even one with a single player, and then `wrong_size` or `no_access` if it would make those who stay break rule 1 or rule 2. A rule that the party already breaks, as when its game has been edited or removed or a player has left the group, holds nobody back.
- A leaver's wait for a seat begins again, unless they leave in the minute that the match began. `played` lists only those who stayed, so the plan weighs a leaver's wish for that game as if they hadn't yet played it tonight.
- Hours and matches are forgotten 12 hours after they end. A player has one stretch of hours at a time in each group, and groups don't know of each other's plans, so someone in two can be booked in both at once.

**Groups**
- Any player can edit a game, even to mark it `free`, or remove it, but not remove one that a campaign plays. Removing a game forgets who owns it and who wished for it. A campaign keeps its game, and ends when it has no regulars. A new one that takes an old one's name waits out the 12 hours after the old one's last session.
- The host can end a campaign, or remove a regular from the group, and the others can then go on under the same name without that player.
- When someone leaves or is removed, their name goes from everything in the group, including their places as a regular, and all open invitations end. The longest-standing player takes over from a host who leaves, and the group ends with its last player.
- A closed account leaves its groups one at a time, within seconds.
- A group has at most 24 players, 100 games, 20 campaigns and 100 open invitations. An account is in at most 50 groups, and has 8 requests open at once.
- A match is 5 to 720 minutes long. A hard stop may be 24 hours away, and a reported end 12.
- A time that's outside the years 0 to 9999 in UTC is shown as the nearest one inside them.
