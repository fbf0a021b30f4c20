// Why counting a stretch at a time gives what counting a minute at a time does.
part of forecast

spec fn is_eventful(group: Group, time: Int) -> Bool {
  time == fades_at(group)
    or (any _, hours in group.hours {
      time == minute_of(group, hours.from) or time == minute_of(group, hours.hard_stop)
    })
    or (any _, pause in group.breaks {
      time == minute_of(group, pause.from) or time == minute_of(group, pause.until)
    })
    or (any _, under_way in group.playing {
      time == minute_of(group, under_way.expected_end(group.as_of))
    })
    or any booking in group.plan {
      time == minute_of(group, booking.starts) or time == minute_of(group, booking.ends)
    }
}

// Nothing happens between these times.
spec fn is_quiet(group: Group, starts: Int, ends: Int) -> Bool {
  0 <= starts < ends and every time in starts + 1..ends { not is_eventful(group, time) }
}

proof fn a_stretch_is_spent_in_one_way(group: Group, name: Name, starts: Int, ends: Int) {
  require is_quiet(group, starts, ends)
  decreases ends - starts

  claim sat_out_by(group, name, ends) == faded(
    group,
    ends,
    spent(group, name, starts, ends - starts, sat_out_by(group, name, starts)),
  )

  if ends > starts + 1 {
    a_stretch_is_spent_in_one_way(group, name, starts, ends - 1)
    matches_go_on(group, name, starts, ends)
    matches_go_on(group, none, starts, ends)
    prove is_online(group, name, starts, starts + 1) == is_online(group, name, ends - 1, ends) by {
      prove if group.hours.get(name) is some(hours) {
        is_eventful(group, minute_of(group, hours.from))
          and is_eventful(group, minute_of(group, hours.hard_stop))
      }

      prove if group.breaks.get(name) is some(pause) {
        is_eventful(group, minute_of(group, pause.from))
          and is_eventful(group, minute_of(group, pause.until))
      }
    }
  }
}

proof fn matches_go_on(group: Group, name: Name?, starts: Int, ends: Int) {
  require is_quiet(group, starts, ends)

  claim plays_during(group, name, starts, starts + 1) == plays_during(group, name, ends - 1, ends)

  prove every booking in group.plan {
    is_eventful(group, minute_of(group, booking.starts))
      and is_eventful(group, minute_of(group, booking.ends))
  }

  prove every _, under_way in group.playing {
    is_eventful(group, minute_of(group, under_way.expected_end(group.as_of)))
  }
}
