# Reviews

## 2027-01-09, of commit 48799e3
One bug, and seven gaps for the owner to decide.

### What was tried
- On the built server: a stranger at a group's routes, repeats, several callers leaving, starting and joining at once, a kill and restart, a closed account's name taken again, odd names, titles and times, and README.md's example.
- Groups of 24 players and 100 games that were built to slow the planner. The slowest change took 0.4 s, and none failed.
- About 400,000 random plans with many ties, breaks, missing players and overruns, 13,000 of them for 24 players. None failed the checks.
- About 70,000 random evenings played by the minute, with matches up to four minutes early or late, looking for long waits. A silent overrun was followed on the server's simulated clock.

### Bug: a campaign that one regular asked for displaces one that three asked for
**Input.** It's before 19:00. The one game, `rpg`, is `free` and `campaigns_only`, and takes two, three or four. Nobody has given permission.

| Campaign | Minutes | Regulars | Hours of all but Ann | Who asks for it |
|-|-|-|-|-|
| alpha | 60 | Ann, Bo, Cy, Di | 19:00 to 22:00 | all four |
| beta | 120 | Ann, Ed, Flo | 20:00 to 22:00 | all three |
| gamma | 120 | Ann, Gus, Hal, Ivy | 19:00 to 21:00 | nobody yet |

Ann is free from 19:00 to 22:00. The plan is alpha at 19:00 and beta at 20:00. Then Gus alone adds gamma to the `campaigns` of his hours.

**Right answer.** The plan stays as it is. Beta and gamma compete for Ann, and NOTES.md says that "the one that more regulars asked for comes first". It allows another order only if that "costs none of them a session or a player".

**What it did.** The plan became gamma at 19:00 and alpha at 21:00. Beta lost its session, and Ed and Flo have nothing all evening.

### For the owner to decide
README.md or NOTES.md allows each of these, so they aren't counted as bugs. Each was seen, and could hurt a player. The worst is first.

1. **A friend can get no match in five hours, despite rule 8.** Raid takes five, and Zed, Bo, Cy, Ed and Hal own it. Duel takes two, and Ann, Bo, Cy, Di, Ed, Flo, Gus and Hal own it. Both need your own copy and last 40 minutes. Zed lists raid, and the others duel. Zed, Cy and Gus come at 19:00, Bo, Ed and Flo at 19:15, Di at 19:30, and Ann and Hal at 20:00. All stop at 24:00, and entered their hours in the order Zed, Ann, Bo, Cy, Di, Ed, Flo, Gus, Hal. The plan has 26 duels and nothing for Zed. If all come at 19:00, he gets six matches. Should a long enough wait win over rule 6?
2. **A match that nobody finishes keeps the others waiting for three hours.** Heist takes four and duel two, and both are free and last 30 minutes. Ann and Bo start duel at 19:00, and never report its end. Cy and Di come at 19:30. All four list heist, and stop at 23:30. In every minute from 19:31 to 22:25 the plan has nothing that starts now, and it keeps offering heist in five minutes, though Cy and Di could play duel. Of those two, only a host could end the match. Should the five-minute guess grow as the silence does?
3. **Nobody can leave a duel, a game for exactly four, or a party of four in a game for two or four.** It's 409 `wrong_size`, which the ticket for leaving doesn't list. So the one who has to go to bed can still only finish it for everyone. Yet leaving the group in a match for exactly four works, and three play on. This is the open question in NOTES.md.
4. **A session can run far past a regular's permission.** Cy permits a 60-minute campaign to go on without him for the next 20 minutes, so Bo can't start it. Bo changes its length to 5 minutes, starts it, and reports that it ends in 170. All three succeed. Nothing shows that Cy's permission is exceeded, even once he takes it back. Should that end be refused or flagged, as `kept_late` flags a hard stop?
5. **Any player can undo what the others said about a game.** Ed removes a game, and it's added again. Its owners are gone, and Di, who wanted that and `nothing_else`, now wants nothing. Or Bo marks a game `free`, and Di is booked for it without a copy. Should that be for the host alone?
6. **Someone else can end my wait for a seat.** Cy starts a duel with Di, who isn't asked. A minute later she finishes it, and her `minutes_waiting` is 0, so she has lost her place in line.
7. **A player in two groups is booked in both at once.** Ann enters the same half hour in each, and gets a duel in each, with no warning.

## 2027-01-09, second review, of commit b2c4b5c
Two more bugs, and six more gaps for the owner to decide. The bug above is still open.

### What was tried
- Reading the plan minute by minute while nobody changes anything, in about 19,000 small evenings and then on the built server.
- About 80,000 random plans and replans that mix campaigns, permissions, breaks, Thursday's halving and a clock that's set back. Some 1,200 of the evenings had a plan that was cut short. None failed the checks.
- A search for slow groups of 24 players, and then the worst kind on the built server, where a player also closed their account.
- The data: an upgrade from the first saved version and a step back, a second server, a linked folder, a folder replaced while in use, and each file cut short, damaged or removed. Only gap 6 lost anything without a warning.
- Repeats with an `Idempotency-Key`, misspelled, doubled and null fields, and a host who leaves after a restart. No fault was found.

### Bug 1: after a missed booking, the new plan changes by itself, and a player loses his only match
**Input.** Both games are `free`. Raid takes two or four and lasts 60 minutes, and duel takes two and lasts 45. Raid is added first, and the hours are entered before 19:00, in this order.

| Player | Hours | `games` |
|-|-|-|
| Ann | 19:20 to 20:30 | |
| Bo | 19:20 to 21:00 | duel |
| Cy | 19:00 to 21:00 | raid |
| Di | 19:00 to 22:00 | |
| Ed | 19:30 to 20:30 | raid |

Cy and Di are booked for raid at 19:00, and don't start it. From 19:01 to 19:04, `GET /tonight` shows a new plan: raid for Cy and Ed at 19:30, duel for Ann and Bo at 19:30, and duel for Bo and Di at 20:15. Nobody sends anything else. Read it again at 19:05.

**Right answer.** The same plan. None of its matches is due yet, and nothing has happened since it was shown. NOTES.md says that "a plan stands while matches start and end as booked, and its seats and turns are still fair". It does stand in a twin group where Ed, who has no break, sends `DELETE /tonight/my-break` at 19:04.

**What it did.** At 19:05 the plan was raid for Cy and Di at 19:05, duel for Ann and Bo at 19:20, and duel for Bo and Cy at 20:05. Ed has nothing all evening, and Ann and Bo are due ten minutes sooner than they were told. A plan changed by itself like this in 2% of random evenings of three to six players whose first booking was missed.

### Bug 2: a large group with shared games for one can't enter its hours, and then can't change anything
**Input.** A group has 24 players and 100 games, which is within the limits. Each game is `{"party_sizes":[1],"minutes":10,"access":"one_copy"}`, and the first 12 players own them all. Before 19:00 each player in turn enters their hours, the first from 19:00, the next from 19:01 and so on, all until 24:00. Nobody starts a match at 19:00. At 19:01 the first player starts one.

**Right answer.** 204 for everyone's hours, and 201 for the match. README.md says that a player can start any match of theirs that follows the rules. With `own_copy`, which allows just the same matches here, the plan takes 0.01 s.

**What it did.** The hours of four of the last five players were refused with 422 `over_cpu`, "ask for less at once". At 19:01 so was every change that was tried: starting the match, changing or withdrawing hours, leaving the group, and the host's removing a player or a game. Each ran for a second, and other groups' changes wait meanwhile. Reading still worked. A second run refused three players' hours, the match and the leaving.

The numbers depend on the machine. Run alone, the planner takes over 3 s for all 24 players, 1 s with 30 such games and 0.5 s with 10. For the players who got in, it's quick again about ten minutes into the evening. No group without such games took over 0.6 s.

### For the owner to decide
README.md or NOTES.md allows each of these, or doesn't speak of it. Each was seen on the built server. The worst is first.

1. **The friend with the shortest evening can get no match, for entering his hours last.** Heist is free, takes four and lasts 30 minutes. Ann, Bo, Cy and Di are free from 19:00 to 22:00, and Ed from 19:00 to 19:50. Nobody has sat out yet. If Ed enters his hours last, the others get six matches and he gets none. If he's first, he gets one and Di five. Should a tie go to whoever has no later chance?
2. **A minute's overrun can cost a campaign its night.** Ann, Bo, Cy and Di are free from 19:00 to 21:00, and all ask for their 60-minute campaign, whose game is `campaigns_only`. Ed is free from 19:00 to 20:00, and a free game for five lasts 60 minutes. The plan has that game first, and the session at 20:00. Once the game is reported to end at 20:01, the plan is empty. Should a session that could come first be left with no slack?
3. **Campaigns get round the turns.** Five friends are free for two hours, with the same heist. Bo makes four 30-minute campaigns of it for all but Ed, and he alone asks for them. They take the whole evening, and Ed gets nothing. The other three regulars weren't asked.
4. **One regular can stop a campaign by adding someone.** Its game takes three or four, and its four regulars have a session booked. Bo adds Ed as a fifth, which is 204, and the session goes with no reason given. Neither Bo nor the host can take Ed off the list (409 `regular_dropped`). Unless Ed gives up his place, it now takes someone's permission, or the host's ending the campaign or removing Ed from the group.
5. **A false start of five seconds can count as the night's session.** Ann starts a session at 19:00:57, and finishes it at 19:01:02. It's recorded as played, and leaves the plan, which won't book it for 12 hours. Five seconds within one minute would have left no record.
6. **A journal that's cut short after a kill loses saved changes silently.** Add 30 games, kill the server, and cut what's written in data/state.1 by half. It starts with 19 games, and logs nothing about the loss. After a clean stop, the same damage makes it refuse to start. That's the store's doing, but README.md says nothing of backups.
