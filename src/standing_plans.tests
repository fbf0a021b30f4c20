// A plan that anyone has been shown stands like any other, even if only a read called for it.
import json { Json }
import server/scenarios { power_loss, start }
import ./helpers { Friends, at, hours, set_clock, with_server }

with scenarios

data Booked is Json { game: Text, players: List<Text>, starts: Text, ends: Text }

fn plan_shown_to(friends: Friends, name: Str) -> List<Booked> {
  json.decode<List<Booked>>(friends.shown_to(name).json_at("plan"))
}

// The time of day that's this many minutes after 19:00.
fn clock(minutes: Int) -> Text { "{19 + minutes / 60}:{(minutes % 60).zero_pad(2)}" }

// Cy and Di are booked for 19:00, and won't start.
fn with_a_missed_match() -> Friends {
  friends = Friends(["ann", "bo", "cy", "di", "ed"])
  friends.add_free_game("raid", [2, 4], 60)
  friends.add_free_game("duel", [2], 45)
  friends.enter("ann", hours("19:20", "20:30"))
  friends.enter("bo", hours("19:20", "21:00", ["duel"]))
  friends.enter("cy", hours("19:00", "21:00", ["raid"]))
  friends.enter("di", hours("19:00", "22:00"))
  friends.enter("ed", hours("19:30", "20:30", ["raid"]))
  friends
}

test "after a missed match, each plan stands until one of its own is missed" {
  with_server(() => {
    friends = with_a_missed_match()
    var shown = plan_shown_to(friends, "ann")
    for minute in 0..=60 {
      set_clock(clock(minute))
      plan = plan_shown_to(friends, "ann")
      if shown.all(it => it.starts >= at(clock(minute))) { expect plan == shown }
      shown = plan
    }
  })
}

test "a plan that one friend was shown is there for another after a restart" {
  with_server(() => {
    friends = with_a_missed_match()
    set_clock("19:01")
    shown = plan_shown_to(friends, "ann")
    power_loss()
    start([])
    set_clock(shown[0].starts[11..16])
    expect plan_shown_to(friends, "ed") == shown
  })
}
