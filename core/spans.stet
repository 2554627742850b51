// When the line keeps up with its calls, by README.md's rule. Only proofs use this, and it shares
// no code with demand.stet. Times that are Ints are in microseconds.

import ./line { Timing }
import ./talk { Talk }

// What a call counts for: its part of the burst at each interval, and its load.
pub spec data Pace { part: Int = 0, interval: Duration = 1s, load: Int = 0 }

pub spec fn pace_of(talk: Talk, now: MonotonicTime) -> Pace {
  Pace { part: talk.burst(now), interval: talk.interval, load: talk.estimate(now) }
}

// The paces of the channels that have a call.
pub spec fn paces_of(talks: [Talk?], now: MonotonicTime) -> [Pace] {
  decreases talks.size

  if talks.is_empty() { return [] }
  earlier = paces_of(talks[..talks.size - 1], now)
  if talks[talks.size - 1] is some(talk) { earlier + [pace_of(talk, now)] } else { earlier }
}

pub spec fn Pace.bytes_in(self, time: Int) -> Int {
  if @interval > 0s { @part * time.ceil_div(@interval.micros()) } else { 0 }
}

pub spec fn Pace.most_microbits_in(self, time: Int) -> Int { @part * 8_000_000 + @load * time }

pub spec fn span(n: Int, timing: Timing) -> Int {
  n * timing.packet_time.micros() - timing.max_wait.micros() % timing.packet_time.micros()
}

pub spec fn room(n: Int, timing: Timing) -> Int {
  (timing.max_wait.micros() / timing.packet_time.micros() - 2 + n) * (timing.packet_size - 6)
}

pub spec fn demand_in(time: Int, calls: [Pace]) -> Int { calls.sum(call => call.bytes_in(time)) }

// Whether putting one pace in place of another leaves each total within its room, or no higher.
pub spec fn keeps_up_by_rule(timing: Timing, calls: [Pace], added: Pace, replaced: Pace) -> Bool {
  opaque
  is_counted_in = every n in 1..101 { fits_span(n, timing, calls, added, replaced) }
  catches_up = any n in 1..101 { catches_up_in(n, timing, calls, added, replaced) }
  is_counted_in and (fits_by_load(timing, calls, added, replaced) or catches_up)
}

pub spec fn fits_span(n: Int, timing: Timing, calls: [Pace], added: Pace, replaced: Pace) -> Bool {
  time = span(n, timing)
  before = demand_in(time, calls)
  before - replaced.bytes_in(time) + added.bytes_in(time) <= max(before, room(n, timing))
}

pub spec fn fits_by_load(timing: Timing, calls: [Pace], added: Pace, replaced: Pace) -> Bool {
  time = span(100, timing)
  before = calls.sum(call => call.most_microbits_in(time))
  before - replaced.most_microbits_in(time) + added.most_microbits_in(time)
    <= max(before, room(100, timing) * 8_000_000)
}

pub spec fn catches_up_in(
  n: Int,
  timing: Timing,
  calls: [Pace],
  added: Pace,
  replaced: Pace,
) -> Bool {
  time = n * timing.packet_time.micros()
  demand_in(time, calls) - replaced.bytes_in(time) + added.bytes_in(time)
    <= n * (timing.packet_size - 6)
}
