# Reviews

## 2027-01-09, of commit 48799e3
One bug, and seven gaps for the owner to decide.

### What was tried
- On the built server: a stranger at a group's routes, repeats, several callers leaving, starting and joining at once, a kill and restart, a closed account's name taken again, odd names, titles and times, and README.md's example.
- Groups of 24 players and 100 games that were built to slow the planner. The slowest change took 0.4 s, and none failed.
- About 400,000 random plans with many ties, breaks, missing players and overruns, 13,000 of them for 24 players. None failed the checks.
- About 70,000 random evenings played by the minute, with matches up to four minutes early or late, looking for long waits. A silent overrun was followed on the server's simulated clock.

### Bug: a campaign that one regular asked for displaces one that three asked for
**Input.** It's before 19:00. The one game, `rpg`, is `free` and `campaigns_only`, and takes two, three or four. Nobody has given permission.

| Campaign | Minutes | Regulars | Hours of all but Ann | Who asks for it |
|-|-|-|-|-|
| alpha | 60 | Ann, Bo, Cy, Di | 19:00 to 22:00 | all four |
| beta | 120 | Ann, Ed, Flo | 20:00 to 22:00 | all three |
| gamma | 120 | Ann, Gus, Hal, Ivy | 19:00 to 21:00 | nobody yet |

Ann is free from 19:00 to 22:00. The plan is alpha at 19:00 and beta at 20:00. Then Gus alone adds gamma to the `campaigns` of his hours.

**Right answer.** The plan stays as it is. Beta and gamma compete for Ann, and NOTES.md says that "the one that more regulars asked for comes first". It allows another order only if that "costs none of them a session or a player".

**What it did.** The plan became gamma at 19:00 and alpha at 21:00. Beta lost its session, and Ed and Flo have nothing all evening.

### For the owner to decide
README.md or NOTES.md allows each of these, so they aren't counted as bugs. Each was seen, and could hurt a player. The worst is first.

1. **A friend can get no match in five hours, despite rule 8.** Raid takes five, and Zed, Bo, Cy, Ed and Hal own it. Duel takes two, and Ann, Bo, Cy, Di, Ed, Flo, Gus and Hal own it. Both need your own copy and last 40 minutes. Zed lists raid, and the others duel. Zed, Cy and Gus come at 19:00, Bo, Ed and Flo at 19:15, Di at 19:30, and Ann and Hal at 20:00. All stop at 24:00, and entered their hours in the order Zed, Ann, Bo, Cy, Di, Ed, Flo, Gus, Hal. The plan has 26 duels and nothing for Zed. If all come at 19:00, he gets six matches. Should a long enough wait win over rule 6?
2. **A match that nobody finishes keeps the others waiting for three hours.** Heist takes four and duel two, and both are free and last 30 minutes. Ann and Bo start duel at 19:00, and never report its end. Cy and Di come at 19:30. All four list heist, and stop at 23:30. In every minute from 19:31 to 22:25 the plan has nothing that starts now, and it keeps offering heist in five minutes, though Cy and Di could play duel. Of those two, only a host could end the match. Should the five-minute guess grow as the silence does?
3. **Nobody can leave a duel, a game for exactly four, or a party of four in a game for two or four.** It's 409 `wrong_size`, which the ticket for leaving doesn't list. So the one who has to go to bed can still only finish it for everyone. Yet leaving the group in a match for exactly four works, and three play on. This is the open question in NOTES.md.
4. **A session can run far past a regular's permission.** Cy permits a 60-minute campaign to go on without him for the next 20 minutes, so Bo can't start it. Bo changes its length to 5 minutes, starts it, and reports that it ends in 170. All three succeed. Nothing shows that Cy's permission is exceeded, even once he takes it back. Should that end be refused or flagged, as `kept_late` flags a hard stop?
5. **Any player can undo what the others said about a game.** Ed removes a game, and it's added again. Its owners are gone, and Di, who wanted that and `nothing_else`, now wants nothing. Or Bo marks a game `free`, and Di is booked for it without a copy. Should that be for the host alone?
6. **Someone else can end my wait for a seat.** Cy starts a duel with Di, who isn't asked. A minute later she finishes it, and her `minutes_waiting` is 0, so she has lost her place in line.
7. **A player in two groups is booked in both at once.** Ann enters the same half hour in each, and gets a duel in each, with no warning.
