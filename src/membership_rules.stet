// Who may change a group at all, and who may change who's in it. State.rules holds every change to
// these, so they call none of the code that makes changes. A group is none before it's made and
// after it ends.
import ./group { Group }

// Whether the account is one of the group's players, or has only made it or joined it.
pub fn keeps_outsiders_out(was: Group?, now: Group?, account: Str, time: Moment) -> Bool {
  match (was, now) {
    (none, none) => true
    (none, some(made)) =>
      is_in(made, account) and made.players.all((_, it) => it.account == account)
    (some(ended), none) => is_in(ended, account)
    (some(earlier), some(later)) =>
      is_in(earlier, account) or has_only_joined(earlier, later, account, time)
  }
}

// Joining uses up an invitation that's still good.
fn has_only_joined(was: Group, now: Group, account: Str, time: Moment) -> Bool {
  was.invitations.any((hash, expires) => time < expires and not now.invitations.has(hash))
    and has_no_new_invitations(was, now)
    and was.players.all((name, player) => now.players.get(name) == player)
    and now.players.all((name, player) => was.players.has(name) or player.account == account)
    and Group { ..now, players: was.players, invitations: was.invitations, plan: was.plan } == was
}

// Whether nobody has been brought in or replaced by someone else, and only the host has removed
// another player or invited one. The host only changes by leaving.
pub fn respects_players(was: Group, now: Group?, account: Str) -> Bool {
  is_host = was.players.get(was.host)?.account == account
  later = now else return is_host or was.players.all((_, player) => player.account == account)
  later.players.all(
    (name, player) => player.account == (was.players.get(name)?.account else account)
  )
    and was.players.all(
      (name, player) => later.players.has(name) or is_host or player.account == account
    )
    and (is_host or has_no_new_invitations(was, later))
    and (later.host == was.host or not later.players.has(was.host))
}

fn has_no_new_invitations(was: Group, now: Group) -> Bool {
  now.invitations.all((hash, expires) => was.invitations.get(hash) == expires)
}

fn is_in(group: Group, account: Str) -> Bool {
  group.players.any((_, player) => player.account == account)
}
