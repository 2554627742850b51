// What the calls add up to. `meters` has one for each channel whose call is talking.

import ./demand { Demand, paces }
import ./load { Meter }
import ./proof_only/shares { all_have_reached, estimate_of, part_by_rule, size_in_round, talks_of }
import ./proof_only/spans { paces_of }
import ./wire { frame_header_size }

// The bits a second that the calls are expected to need.
pub fn total_load(meters: [Meter?], now: MonotonicTime) -> Int {
  proved require all_have_reached(meters, now)
  claim result == meters.sum(meter => estimate_of(meter, now))

  meters.sum(meter => load_of(meter, now))
}

fn load_of(meter: Meter?, now: MonotonicTime) -> Size {
  if meter is some(running) { running.load(now) } else { 0 }
}

// The bytes that the calls are expected to send at one moment, if they're in step.
pub fn total_burst(meters: [Meter?], now: MonotonicTime) -> Int {
  proved require all_have_reached(meters, now)
  claim result == meters.sum(meter => part_by_rule(meter, now))

  // The calls that have only just been admitted count in full.
  claim result >= meters.sum(meter => size_in_round(meter, now))

  meters.sum(meter => part_of(meter, now))
}

fn part_of(meter: Meter?, now: MonotonicTime) -> Int {
  if meter is some(running) { running.part(now) } else { 0 }
}

// What each call is expected to send.
pub fn demands_of(meters: [Meter?], now: MonotonicTime) -> List<Demand> {
  proved require all_have_reached(meters, now)
  claim paces(result) == paces_of(talks_of(meters), now)

  var demands = List<Demand>()
  for meter in meters {
    if meter is some(running) { demands.push(running.demand(now)) }
  }

  demands
}

// The bytes of a frame from each of the calls that were admitted at this moment.
pub fn round_size(meters: [Meter?], moment: MonotonicTime) -> Int {
  claim result == meters.sum(meter => size_in_round(meter, moment))

  meters.sum(meter => round_share_of(meter, moment))
}

fn round_share_of(meter: Meter?, moment: MonotonicTime) -> Int {
  if meter is some(running) and running.admitted_at == moment {
    frame_header_size + running.codec.frame_size
  } else {
    0
  }
}
