// A plan that anyone has been shown stands like any other, even if only a read called for it.
import json { Json }
import random
import tasks
import server/scenarios { power_loss, set_disk_fault, start }
import ./helpers { Friends, at, hours, party_json, set_clock, with_server }

with scenarios

const names: List<Text> = ["ann", "bo", "cy", "di", "ed"]

data Booked is Json { game: Text, players: List<Text>, starts: Text, ends: Text }

fn plan_shown_to(friends: Friends, name: Str) -> List<Booked> {
  json.decode<List<Booked>>(friends.shown_to(name).json_at("plan"))
}

// The time of day that's this many minutes after 19:00.
fn clock(minutes: Int) -> Text { "{19 + minutes / 60}:{(minutes % 60).zero_pad(2)}" }

// Cy and Di are booked for 19:00, and won't start.
fn with_a_missed_match() -> Friends {
  friends = Friends(names)
  friends.add_free_game("raid", [2, 4], 60)
  friends.add_free_game("duel", [2], 45)
  friends.enter("ann", hours("19:20", "20:30"))
  friends.enter("bo", hours("19:20", "21:00", ["duel"]))
  friends.enter("cy", hours("19:00", "21:00", ["raid"]))
  friends.enter("di", hours("19:00", "22:00"))
  friends.enter("ed", hours("19:30", "20:30", ["raid"]))
  friends
}

test "after a missed match, each plan stands until one of its own is missed" {
  with_server(() => {
    friends = with_a_missed_match()
    var shown = plan_shown_to(friends, "ann")
    for minute in 0..=60 {
      set_clock(clock(minute))
      plan = plan_shown_to(friends, "ann")
      if shown.all(it => it.starts >= at(clock(minute))) { expect plan == shown }
      shown = plan
    }
  })
}

test "a plan that one friend was shown is there for another after a restart" {
  with_server(() => {
    friends = with_a_missed_match()
    set_clock("19:01")
    shown = plan_shown_to(friends, "ann")
    power_loss()
    start([])
    set_clock(shown[0].starts[11..16])
    expect plan_shown_to(friends, "ed") == shown
  })
}

test "friends who read at once are shown the one plan that's saved" {
  with_server(() => {
    friends = with_a_missed_match()
    set_clock("19:01")
    plans = simulate(only: [], () => tasks.map_index(3, i => plan_shown_to(friends, names[i])))
    set_clock("19:05")
    expect plans.all(plan => plan == plan_shown_to(friends, "ed"))
  })
}

test "a read only needs the disk for a new plan, which isn't shown unless it's saved" {
  with_server(() => {
    friends = with_a_missed_match()
    set_clock("19:00")
    set_disk_fault(:full)
    expect friends.shown_to("ann").status() == 200
    set_clock("19:01")
    expect friends.shown_to("ann").status() == 507
    set_disk_fault(:ok)
    expect friends.shown_to("ann").status() == 200
  })
}

test "a read isn't taken for a repeat of one with the same idempotency key" {
  with_server(() => {
    friends = with_a_missed_match()
    ann = friends.clients["ann"].with_header("idempotency-key", "always the same")
    for now in ["19:01", "19:31"] {
      set_clock(now)
      expect ann.get(friends.tonight).text_at("now") == at(now)
    }
  })
}

// ## Any evening

const games: List<Text> = ["raid", "duel"]

fn enter_random_evening(edit rng: random.Rng, friends: Friends) {
  for game in games {
    friends.add_free_game(game, [2, 2 + rng.below(3)], 15 * (1 + rng.below(4)))
  }

  for name in names {
    (from, listed) = (10 * rng.below(4), games.filter(_ => rng.below(3) == 0))
    friends.enter(name, hours(clock(from), clock(from + 60 + 10 * rng.below(20)), listed))
  }
}

// When each match under way is expected to end.
fn ends_shown(friends: Friends) -> List<Text> {
  json.decode<List<Booked>>(friends.shown_to("ann").json_at("playing")).map(it => it.ends)
}

test "whoever reads a plan and whenever, it only goes if a match is missed or overruns" (
  seed: u32,
) {
  set_time_limit(120s)
  var rng = random.new(seed)
  with_server(() => {
    friends = Friends(names)
    enter_random_evening(edit rng, friends)
    var now = 0
    set_clock(clock(now))

    // In half of the evenings a match begins, and nobody ever reports its end.
    if rng.below(2) == 0 and plan_shown_to(friends, "ann").first() is some(first) {
      set_clock(first.starts[11..16])
      party = party_json(first.game, first.players)
      expect friends.clients[first.players[0]].post("{friends.tonight}/matches", party).status()
        == 201
      now = 40
      set_clock(clock(now))
    }

    var shown = plan_shown_to(friends, "ann"), ends = ends_shown(friends)
    while now < 240 {
      now += rng.below(8)
      set_clock(clock(now))
      if rng.below(30) == 0 {
        power_loss()
        start([])
      }

      (plan, ends_now) = (plan_shown_to(friends, names[rng.below(names.size)]), ends_shown(friends))
      if ends_now == ends and shown.all(it => it.starts >= at(clock(now))) { expect plan == shown }

      (shown, ends) = (plan, ends_now)
    }
  })
}
