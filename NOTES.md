# Notes

## Open questions about the spec
- **May a match that's under way run past a hard stop?** The service can't stop a game, so it records the overrun, names the players who are kept late, and books them nothing more. It never books or starts a match that would end late.
- **What is "access" to a game?** Each game says whether every player needs a copy, one copy in the party is enough, or it's free.
- **How long does a regular's permission last?** Until a time that they choose, or until they take it back. The whole session has to be planned to end by then.
- **Does someone who has left the group still hold up a campaign?** No. Leaving, or being removed by the host, gives up their place as a regular.

## Rules that must always hold
1. My party has a number of players that the game allows.
2. I'm only booked for a game that I have access to.
3. Our campaign never goes on without me, unless I've given permission. Nobody can give it for me.
4. No match of mine is planned to start before I'm online, or to end after my hard stop. Nobody can change my hours for me.
5. I'm never booked for two matches at once, even when one overruns.
6. If I've sat out longer than you, and could take your seat in an ordinary match, I'm not left out while you're booked for it.
7. Nobody outside our group can see or change anything in it.
