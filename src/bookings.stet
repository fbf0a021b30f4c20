// Parties, and the times that they're booked for.
part of group

pub data Party { game: Name, campaign: Name? = none, players: List<Name> }

// It takes the time from `starts` up to `ends`, so another may start just as it ends.
pub data Booking { party: Party, starts: Moment, ends: Moment }
