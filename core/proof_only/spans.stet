// When the line keeps up with its calls, by README.md's rule. Only proofs use this, and it shares
// no code with demand.stet. Times that are Ints are in microseconds.

import ../line { Timing }
import ./talk { Talk }

// What a call counts for: its part of the burst at each interval, and its load.
pub spec data Pace { part: Int = 0, interval: Duration = 1s, load: Int = 0 }

pub spec fn pace_of(talk: Talk, now: MonotonicTime) -> Pace {
  Pace { part: talk.part(now), interval: talk.interval, load: talk.estimate(now) }
}

// The paces of the channels that have a call.
pub spec fn paces_of(talks: [Talk?], now: MonotonicTime) -> [Pace] {
  decreases talks.size

  if talks.is_empty() { return [] }
  earlier = paces_of(talks[..talks.size - 1], now)
  if talks[talks.size - 1] is some(talk) { earlier + [pace_of(talk, now)] } else { earlier }
}

pub spec fn Pace.bytes_in(self, time: Int) -> Int {
  if @interval > 0s { @part * time.ceil_div(@interval.micros()) } else { 0 }
}

pub spec fn Pace.most_microbits_in(self, time: Int) -> Int { @part * 8_000_000 + @load * time }

pub spec fn span(n: Int, timing: Timing) -> Int {
  n * timing.packet_time.micros() - timing.max_wait.micros() % timing.packet_time.micros()
}

pub spec fn room(n: Int, timing: Timing) -> Int {
  (timing.max_wait.micros() / timing.packet_time.micros() - 2 + n) * (timing.packet_size - 6)
}

pub spec fn demand_in(time: Int, calls: [Pace]) -> Int { calls.sum(call => call.bytes_in(time)) }

// Whether putting one pace in place of another leaves each total within its room, or no higher.
pub spec fn keeps_up_by_rule(timing: Timing, calls: [Pace], added: Pace, replaced: Pace) -> Bool {
  opaque
  is_counted_in = every n in 1..101 { fits_span(n, timing, calls, added, replaced) }
  catches_up = any n in 1..101 { catches_up_in(n, timing, calls, added, replaced) }
  is_counted_in and (fits_by_load(timing, calls, added, replaced) or catches_up)
}

pub spec fn fits_span(n: Int, timing: Timing, calls: [Pace], added: Pace, replaced: Pace) -> Bool {
  time = span(n, timing)
  before = demand_in(time, calls)
  before - replaced.bytes_in(time) + added.bytes_in(time) <= max(before, room(n, timing))
}

pub spec fn fits_by_load(timing: Timing, calls: [Pace], added: Pace, replaced: Pace) -> Bool {
  time = span(100, timing)
  before = calls.sum(call => call.most_microbits_in(time))
  before - replaced.most_microbits_in(time) + added.most_microbits_in(time)
    <= max(before, room(100, timing) * 8_000_000)
}

pub spec fn catches_up_in(
  n: Int,
  timing: Timing,
  calls: [Pace],
  added: Pace,
  replaced: Pace,
) -> Bool {
  time = n * timing.packet_time.micros()
  demand_in(time, calls) - replaced.bytes_in(time) + added.bytes_in(time)
    <= n * (timing.packet_size - 6)
}

// Whether every span has room for what the calls may send in it, however long it is.
pub spec fn fits_every_span(timing: Timing, calls: [Pace]) -> Bool {
  opaque
  every n: Int {
    if n >= 1 { demand_in(span(n, timing), calls) <= room(n, timing) }
  }
}

// Whether the load is enough for a part at each interval, as it is for a new call.
pub spec fn Pace.is_within_its_load(self) -> Bool {
  @interval > 0s and 0 <= @part and @part * 8_000_000 <= @load * @interval.micros()
}

// The rule counts only a hundred spans, and that's enough for them all.
pub proof fn rule_covers_span(timing: Timing, calls: [Pace], added: Pace, n: Int) {
  require keeps_up_by_rule(timing, calls, added, Pace {}) and n >= 1
  require every call in calls + [added] { call.is_within_its_load() }
  require added.part > 0
  require (calls.sum(call => call.load) + added.load) * timing.packet_time.micros()
    <= (timing.packet_size - 6) * 8_000_000
  decreases n
  claim demand_in(span(n, timing), calls + [added]) <= room(n, timing)

  if n <= 100 { return }
  all = calls + [added]
  if fits_by_load(timing, calls, added, Pace {}) {
    later = (n - 100) * timing.packet_time.micros()
    load_bounds_demand(all, span(100, timing), later)
    prove all.sum(call => call.load) * later <= (n - 100) * (timing.packet_size - 6) * 8_000_000
  } else {
    // What comes in those packets' time fits in them, so this span fits if a shorter one does.
    prove every packets in 1..101 {
      if catches_up_in(packets, timing, calls, added, Pace {}) {
        demand_in(span(n, timing), all) <= room(n, timing)
      }
    } by {
      rule_covers_span(timing, calls, added, n - packets)
      demand_splits(all, span(n - packets, timing), packets * timing.packet_time.micros())
    }
  }
}

proof fn load_bounds_demand(calls: [Pace], time: Int, later: Int) {
  require time + later >= 0 and every call in calls { call.is_within_its_load() }
  decreases calls.size
  claim demand_in(time + later, calls) * 8_000_000
    <= calls.sum(call => call.most_microbits_in(time)) + calls.sum(call => call.load) * later

  if calls.last() is some(call) {
    load_bounds_demand(calls[..calls.size - 1], time, later)
    load_bounds_bytes(call, time + later)
  }
}

proof fn load_bounds_bytes(call: Pace, time: Int) {
  require time >= 0 and call.is_within_its_load()
  claim call.bytes_in(time) * 8_000_000 <= call.most_microbits_in(time)
}

proof fn demand_splits(calls: [Pace], first: Int, second: Int) {
  require first >= 0 and second >= 0 and every call in calls { call.is_within_its_load() }
  decreases calls.size
  claim demand_in(first + second, calls) <= demand_in(first, calls) + demand_in(second, calls)

  if calls.last() is some(call) { demand_splits(calls[..calls.size - 1], first, second) }
}
