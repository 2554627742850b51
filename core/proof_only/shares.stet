// What each channel has to add to the sums in totals.stet, by the rule in talk.stet.

import ../load { Meter }
import ./talk { Talk }

pub spec fn all_have_reached(meters: [Meter?], now: MonotonicTime) -> Bool {
  every meter in meters {
    if meter is some(running) { running.has_reached(now) }
  }
}

pub spec fn talks_of(meters: [Meter?]) -> [Talk?] {
  meters.map(meter => meter.map(running => running.talk))
}

pub spec fn estimate_of(meter: Meter?, now: MonotonicTime) -> Int {
  if meter is some(running) { running.talk.estimate(now) } else { 0 }
}

pub spec fn part_by_rule(meter: Meter?, now: MonotonicTime) -> Int {
  if meter is some(running) { running.talk.part(now) } else { 0 }
}

pub spec fn size_in_round(meter: Meter?, moment: MonotonicTime) -> Int {
  if meter is some(running) and running.talk.admitted_at == moment {
    running.talk.frame_size + 2
  } else {
    0
  }
}
