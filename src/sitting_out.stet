// How long someone has sat out, which is the time that they were online without a match while
// others had one. Being online alone isn't sitting out.

pub data SatOut {
  since_last_match: Size = 0,  // in minutes
  recently: Size = 0,          // in minutes, including those above
}

// Whether this player has the better right to a seat than the other. The wait that's still going
// on counts first, so that nobody sits out twice running in order to even up older totals.
pub fn SatOut.outranks(self, other: SatOut) -> Bool {
  claim if @since_last_match > other.since_last_match { result }
  claim if @since_last_match < other.since_last_match { not result }
  claim if @since_last_match == other.since_last_match { result == (@recently > other.recently) }

  (@since_last_match, @recently) > (other.since_last_match, other.recently)
}

pub fn SatOut.sit(edit self, minutes: Size) {
  @since_last_match += minutes
  @recently += minutes
}

pub fn SatOut.play(edit self) { @since_last_match = 0 }

// Both counts halve as each week begins, which for this is on Thursday at 00:00 UTC.
pub fn SatOut.fade(edit self, from: Moment, to: Moment) {
  claim @since_last_match <= old @since_last_match and @recently <= old @recently

  var weeks = week_of(to) - week_of(from)
  while weeks > 0 and @recently > 0 {
    @halve()
    weeks -= 1
  }
}

pub fn SatOut.halve(edit self) {
  @since_last_match /= 2
  @recently /= 2
}

// When the first week after this time begins.
pub fn next_fade(time: Moment) -> Moment {
  // 1970 began on a Thursday. Times are cut off some 18,000 years either side of it.
  claim if time.seconds().abs() < 1 << 39 {
    time < result and result - time <= 168h and result.micros() % (168 * 3_600_000_000) == 0
  }

  time.round_down(week) + week
}

const week = 24h * 7

fn week_of(time: Moment) -> Int { time.seconds().floor_div(week.seconds()) }
