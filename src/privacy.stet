// Proves that what a handler can learn from the State doesn't depend on a group that its caller
// isn't in. The table is private, so these are the only ways to read it. Nothing calls this code.
part of state

type Outcome<T> = replied(T) | refused(error.Error)

fn outcome<T>(f: fn() -> T fails error.Error) -> Outcome<T> {
  :replied(f() catch refusal { return :refused(refusal) })
}

// This doesn't call `name_of`, or a mistake there would change the rule along with the code.
fn is_outside(group: Group?, account: Str) -> Bool {
  group?.players.all((_, player) => player.account != account) else true
}

// Adds, replaces or removes a group, and returns whether the account was outside it all along.
fn State.swap_hidden(edit self, account: Str, id: Str, take other: Group?) -> Bool {
  is_hidden = is_outside(@groups.get(id), account) and is_outside(other, account)
  if other is some(group) { @groups.put(id, group) } else { @groups.remove(id) }
  is_hidden
}

// That includes the refusal, so the caller can't tell whether the hidden group exists.
pub fn hidden_group_changes_no_read(
  edit state: State,
  caller: SignedIn<Text>,
  asked_id: Str,
  hidden_id: Str,
  take other: Group?,
) -> ProofOnly<Bool> fails nothing {
  claim result

  before = outcome(() => state.group_for(caller, asked_id))
  if not state.swap_hidden(caller.id, hidden_id, other) { return proof_only(true) }
  after = outcome(() => state.group_for(caller, asked_id))
  proof_only(identical(before, after))
}

pub fn hidden_group_changes_no_list(
  edit state: State,
  caller: SignedIn<Text>,
  hidden_id: Str,
  take other: Group?,
) -> ProofOnly<Bool> fails nothing {
  claim result

  spec was = state
  before = state.groups_of(caller)
  if not state.swap_hidden(caller.id, hidden_id, other) { return proof_only(true) }
  after = state.groups_of(caller)
  prove every id: Text {
    was.is_open_to(caller.id, id) == state.is_open_to(caller.id, id)
  }

  prove every one in before {
    any other_row in after { identical(one, other_row) }
  }

  prove every one in after {
    any other_row in before { identical(one, other_row) }
  }

  proof same_members_sorted(before, after, (one, next) => one.0 < next.0)
  proof_only(identical(before, after))
}

// This holds for any `change` that a route might make.
pub fn hidden_group_changes_no_write(
  edit state: State,
  tx: Tx,
  asked_id: Str,
  change: pure fn(edit Group, Name, edit Tx) -> Response fails error.Error,
  hidden_id: Str,
  take other: Group?,
) -> ProofOnly<Bool> fails nothing {
  claim result

  before = outcome(() => try_change(copy state, copy tx, asked_id, change))
  if not state.swap_hidden(tx.user_id, hidden_id, other) { return proof_only(true) }
  after = outcome(() => try_change(copy state, copy tx, asked_id, change))
  proof_only(identical(before, after))
}

fn try_change(
  take state: State,
  take tx: Tx,
  id: Str,
  change: pure fn(edit Group, Name, edit Tx) -> Response fails error.Error,
) -> Response {
  // allow(lost-edit): only the reply is wanted.
  state.change_group(edit tx, id, change)
}

// A group stays hidden from someone who tries to join it, unless they have a good invitation.
pub fn hidden_group_changes_no_joining(
  edit state: State,
  tx: Tx,
  asked_id: Str,
  code: Str,
  name: Name,
  hidden_id: Str,
  take other: Group?,
) -> ProofOnly<Bool> fails nothing {
  claim result

  spec is_invited = hidden_id == asked_id
    and (state.groups.row(hidden_id)?.has_invitation(code, tx.now) == true
      or other?.has_invitation(code, tx.now) == true)
  before = outcome(() => try_joining(copy state, tx, asked_id, code, name))
  if not state.swap_hidden(tx.user_id, hidden_id, other) { return proof_only(true) }
  after = outcome(() => try_joining(copy state, tx, asked_id, code, name))
  proof_only(is_invited or identical(before, after))
}

fn try_joining(take state: State, tx: Tx, id: Str, code: Str, name: Name) -> Group {
  // allow(lost-edit): only the reply is wanted.
  state.join_group(tx, id, code, name)
}
