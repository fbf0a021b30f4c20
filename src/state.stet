// The stored data, and the rules that every change to it has to follow.
part access, privacy

import error
import server/http { Request, Response, SignedIn }
import server/saved_state { Tx }
import server/store
import ./fairness
import ./group { Group, Name }
import ./match_rules
import ./membership_rules { keeps_outsiders_out, respects_players }
import ./plan_rules
import ./player_rules {
  respects_breaks, respects_campaigns, respects_hours, respects_owners, respects_regulars,
  respects_seats,
}
import ./schedule

const max_groups_per_account = 50

pub data GroupIndexes { account: store.Index<Text> }

pub GroupIndexes is store.Indexes<Text, Group> {
  fn add_keys(edit self, _id: Text, group: Group) {
    claim every key: Text {
      @account.has(key)
        == ((old @account).has(key) or any _, player in group.players { player.account == key })
    }

    for _, player in group.players { @account.add(player.account) }
  }
}

// The table is private, so handlers can only reach a group through access.stet.
pub type State { groups: store.Table<Text, Group, store.InMemory, GroupIndexes> = store.Table() }
pub State is store.Tables

pub const database = saved_state.Database<State>.new()

pub State is saved_state.Stored {
  keeps_members = true

  fn rules(before: State, after: State, edit tx: Tx) {
    State { groups } = after  // A new table won't compile until it's listed here.

    plans_are_sound = groups.all_changes(before.groups, (_, _, now) => {
      if now is some(group) { plan_rules.is_sound(group) and fairness.is_fair(group) } else { true }
    })

    kept_plans_are_sound = tx.keeps_rule("a saved plan follows every rule", plans_are_sound)
    proved require kept_plans_are_sound

    matches_follow_on = groups.all_changes(before.groups, (_, was, now) => {
      if now is some(group) { match_rules.follow_on(was, group) } else { true }
    })

    kept_matches_follow_on =
      tx.keeps_rule("a match starts by the rules, and gains no player", matches_follow_on)
    proved require kept_matches_follow_on

    (account, time) = (tx.user_id, tx.now)
    by_a_player = groups.all_changes(
      before.groups,
      (_, was, now) => keeps_outsiders_out(was, now, account, time),
    )
    kept_by_a_player = tx.keeps_rule("only its players can change a group", by_a_player)
    proved require kept_by_a_player

    by_the_host = groups.all_changes(before.groups, (_, was, now) => {
      if was is some(group) { respects_players(group, now, account) } else { true }
    })

    kept_by_the_host = tx.keeps_rule("only the host decides who else is in a group", by_the_host)
    proved require kept_by_the_host

    own_places = all_edits(before, after, (was, now) => respects_regulars(was, now, account))
    kept_own_places =
      tx.keeps_rule("only a regular can give their permission or their place", own_places)
    proved require kept_own_places

    own_campaigns = all_edits(before, after, (was, now) => respects_campaigns(was, now, account))
    kept_own_campaigns =
      tx.keeps_rule("only its regulars change a campaign, and the host may end it", own_campaigns)
    proved require kept_own_campaigns

    own_hours = all_edits(before, after, (was, now) => respects_hours(was, now, account, time))
    kept_own_hours = tx.keeps_rule("only a player can change their own hours and wishes", own_hours)
    proved require kept_own_hours

    own_breaks = all_edits(before, after, (was, now) => respects_breaks(was, now, account, time))
    kept_own_breaks = tx.keeps_rule("only a player can set or end their own break", own_breaks)
    proved require kept_own_breaks

    own_seats = all_edits(before, after, (was, now) => respects_seats(was, now, account, time))
    kept_own_seats = tx.keeps_rule("only a player can take themselves out of a match", own_seats)
    proved require kept_own_seats

    own_copies = all_edits(before, after, (was, now) => respects_owners(was, now, account))
    kept_own_copies = tx.keeps_rule("only a player can say what they own", own_copies)
    proved require kept_own_copies

    // Each group that's changed may be replanned, and every other writer waits for that.
    one_group = groups.all_changes(
      before.groups,
      (id, _, _) => groups.all_changes(before.groups, (other, _, _) => other == id),
    )
    kept_one_group = tx.keeps_rule("a change is to one group", one_group)
    proved require kept_one_group

    within_quota = groups.count_by(it => it.account, tx.user_id) <= max_groups_per_account
    tx.guard_rule(
      "an account is in at most 50 groups",
      within_quota,
      message: "You're in too many groups.",
    )
  }
}

// Tests each group that's there both before and after a change.
fn all_edits(before: State, after: State, rule: fn(Group, Group) -> Bool) -> Bool {
  after.groups.all_changes(before.groups, (_, was, now) => match (was, now) {
    (some(earlier), some(later)) => rule(earlier, later)
    else => true
  })
}
