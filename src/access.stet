// Who may see and change a group. To anyone outside it, a group doesn't exist.
part of state

pub fn State.group_for(self, caller: SignedIn<Text>, id: Str) -> Group {
  claim succeeds == @is_open_to(caller.id, id)
  claim if succeeds { @groups.row(id) is some(group) and identical(result, group) }

  group = error.found(@groups.get(id))
  _ = error.found(group.name_of(caller.id))
  group
}

pub fn State.groups_of(self, caller: SignedIn<Text>) -> List<(Text, Group)> {
  claim every (id, group) in result {
    @is_open_to(caller.id, id) and identical(@groups.row(id), some(group))
  }

  claim every i in 1..result.size { result[i - 1].0 < result[i].0 }
  claim every id: Text {
    if @is_open_to(caller.id, id) {
      any (listed, _) in result { listed == id }
    }
  }

  @groups.all_with_key(it => it.account, caller.id).to_list()
}

spec fn State.is_open_to(self, account: Str, id: Str) -> Bool {
  @groups.row(id) is some(group) and any _, player in group.players { player.account == account }
}

// Returns the new group's id.
pub fn State.add_group(edit self, edit tx: Tx, take group: Group) -> Text {
  claim @groups.differs_only_at(old @groups, result) and (old @groups).row(result) is none

  id = tx.new_id()
  @groups.insert(id, group)
  id
}

// Makes one change as the caller, who has to be in the group. `change` is given their name there.
pub fn change_group(
  caller: SignedIn<Text>,
  request: Request,
  id: Str,
  change: fn(edit Group, Name, edit Tx) -> Response fails error.Error,
) -> Response {
  database.write(request, caller, (state, tx) => state.change_group(edit tx, id, change))
}

// Shows the caller their group as of the present minute. If that calls for a new plan, it's saved
// first, so that it stands like any other. A read is never a repeat, whatever its idempotency key.
pub fn show_group(
  caller: SignedIn<Text>,
  request: Request,
  id: Str,
  show: pure fn(Group) -> Response,
) -> Response {
  now = Clock.now()
  standing: Response? = database.read(request, state => {
    var group = state.group_for(caller, id)
    if schedule.carry_forward(edit group, now) { show(group) } else { none }
  })

  standing else database.change(caller, (state, tx) => {
    tx.allow_when_full()
    state.change_group(edit tx, id, (group, _, _) => show(group))
  })
}

fn State.change_group(
  edit self,
  edit tx: Tx,
  id: Str,
  change: fn(edit Group, Name, edit Tx) -> Response fails error.Error,
) -> Response {
  claim if not (old self).is_open_to(old tx.user_id, id) {
    (fails refusal and identical(refusal, error.not_found()))
      and identical(self, old self)
      and identical(tx, old tx)
  }

  claim @groups.differs_only_at(old @groups, id)

  var group = error.found(@groups.get(id))
  me = error.found(group.name_of(tx.user_id))
  spec stored = group
  schedule.refresh(edit group, tx.now)
  before = copy group
  response = change(edit group, me, edit tx)
  proof player_rules.upkeep_takes_nothing(stored, before, group, tx.user_id, tx.now)
  @save(id, before, group)
  response
}

// The only way in for someone who isn't in the group yet.
pub fn State.join_group(edit self, tx: Tx, id: Str, code: Str, name: Name) -> Group {
  claim if not ((old @groups).row(id) is some(group) and group.has_invitation(code, tx.now)) {
    (fails refusal and identical(refusal, error.not_found())) and identical(self, old self)
  }

  claim if succeeds { @is_open_to(tx.user_id, id) }
  claim @groups.differs_only_at(old @groups, id)

  before = copy error.found(@groups.get(id))
  var group = copy before
  group.join(code, name, tx.user_id, tx.now)
  @save(id, before, group)
  group
}

// Takes a closed account out of one of its groups, or returns false if it's in none. The library
// calls it as that account.
pub fn State.remove_member(edit self, edit tx: Tx, _member_id: Str) -> Bool {
  claim every id: Text {
    (old self).is_open_to(old tx.user_id, id) or identical(@groups.row(id), (old @groups).row(id))
  }

  claim if succeeds and not result {
    every id: Text { not @is_open_to(tx.user_id, id) }
  }

  // State.rules asks these too. Stating them here keeps that proof short.
  claim every id: Text {
    if (old @groups).row(id) is some(was) and @groups.row(id) is some(now) {
      identical(was, now)
        or (respects_hours(was, now, old tx.user_id, old tx.now)
          and respects_breaks(was, now, old tx.user_id, old tx.now))
    }
  }

  claim every id: Text {
    if (old @groups).row(id) is some(was) and @groups.row(id) is some(now) {
      identical(was, now) or respects_seats(was, now, old tx.user_id, old tx.now)
    }
  }

  claim every id: Text {
    if (old @groups).row(id) is some(was) and @groups.row(id) is some(now) {
      identical(was, now) or respects_campaigns(was, now, old tx.user_id)
    }
  }

  claim every id: Text {
    if (old @groups).row(id) is some(was) and @groups.row(id) is some(now) {
      identical(was, now) or respects_owners(was, now, old tx.user_id)
    }
  }

  State { groups: _ } = self  // A new table won't compile until it's listed here.
  ids = @groups.all_with_key(it => it.account, tx.user_id).keys()
  _ = @change_group(edit tx, ids.first() else return false, (group, me, _) => {
    group.remove_player(me)
    http.empty(204)
  })

  true
}

// Saves a changed group, with a plan to match. A group ends when its last player leaves.
fn State.save(edit self, id: Str, before: Group, take group: Group) {
  if group.players.is_empty() { return @groups.remove(id) }
  schedule.revise(edit group, before)
  @groups.put(id, group)
}
