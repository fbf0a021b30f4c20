// Who may see and change a group.
part of state

// Returns the new group's id.
pub fn State.add_group(edit self, edit tx: Tx, take group: Group) -> Text {
  id = tx.new_id()
  @groups.insert(id, group)
  id
}

// Deletes a closed account's groups. The library calls it as that account.
pub fn State.remove_member(edit self, edit tx: Tx, _member_id: Str) {
  State { groups: _ } = self  // A new table won't compile until it's listed here.
  for id in @groups.all_with_key(it => it.account, tx.user_id).keys() { @groups.remove(id) }
}
