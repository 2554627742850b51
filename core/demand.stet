// Whether the line keeps up with calls that go on talking.
//
// At worst, every call sends just as a packet begins to leave, and again at each of its intervals.
// The first frames have to fit in the packets that can follow that one within max_wait. A frame
// that comes later has a later deadline, which gives it one more packet for each packet's time. A
// span runs from the start until one of the moments when a packet is gained, and the frames that
// come within it have to fit in the packets that there were until then.

import ./line { Timing }
import ./proof_only/spans {
  Pace, catches_up_in, demand_in, fits_by_load, fits_span, keeps_up_by_rule,
}

// What a call is expected to send: its part of the burst at each interval.
pub data Demand { part: Size, interval: Duration, load: Size } where interval > 0s

pub spec fn Demand.pace(self) -> Pace { Pace { part: @part, interval: @interval, load: @load } }

pub spec fn paces(calls: [Demand]) -> [Pace] { calls.map(call => call.pace()) }

// The spans that are counted frame by frame. Counting them all could take forever on a full line,
// and a load of up to 99% of its capacity can't overflow a longer one.
const counted_spans = 100

// What a call that's being admitted takes the place of.
pub const nobody = Demand { part: 0, interval: 1s, load: 0 }

// Whether the line has room for this demand, in place of one that's among the calls'.
pub fn keeps_up(timing: Timing, calls: [Demand], added: Demand, replaced: Demand) -> Bool {
  claim result == keeps_up_by_rule(timing, paces(calls), added.pace(), replaced.pace())

  for n in 1..counted_spans + 1 {
    invariant every i in 1..n {
      fits_span(i, timing, paces(calls), added.pace(), replaced.pace())
    }

    span = span_of(n, timing)
    rise = added.bytes_in(span) - replaced.bytes_in(span)
    overflows = pushes_past(total_in(span, calls), rise, room_of_span(n, timing))
    prove overflows != fits_span(n, timing, paces(calls), added.pace(), replaced.pace())
    if overflows { return false }
  }

  // The longer spans fit if the burst and the load leave room in the last one that was counted.
  last = span_of(counted_spans, timing)
  total = calls.sum(call => call.most_microbits_in(last))
  rise = added.most_microbits_in(last) - replaced.most_microbits_in(last)
  prove total == paces(calls).sum(call => call.most_microbits_in(last))
  if not pushes_past(total, rise, room_of_span(counted_spans, timing) * 8_000_000) { return true }

  // They also fit if some number of packets can carry all that comes while they leave.
  for n in 1..counted_spans + 1 {
    time = n * timing.packet_time.micros()
    bytes = total_in(time, calls) + added.bytes_in(time) - replaced.bytes_in(time)
    prove (bytes <= n * timing.sure_room())
      == catches_up_in(n, timing, paces(calls), added.pace(), replaced.pace())
    if bytes <= n * timing.sure_room() { return true }
  }

  false
}

// A total may be past its limit already, and then a fax still has to be able to go back to voice.
pub fn pushes_past(total: i128, rise: i128, limit: i128) -> Bool {
  rise > 0 and total + rise > limit
}

// In microseconds, as all the spans here are.
fn span_of(n: Size, timing: Timing) -> Int {
  claim result == spans.span(n, timing)

  n * timing.packet_time.micros() - (timing.max_wait % timing.packet_time).micros()
}

fn room_of_span(n: Size, timing: Timing) -> i128 {
  claim result == spans.room(n, timing)

  (i128(timing.max_wait / timing.packet_time) - 2 + n) * timing.sure_room()
}

fn total_in(span: Int, calls: [Demand]) -> Int {
  claim result == demand_in(span, paces(calls))

  calls.sum(call => call.bytes_in(span))
}

fn Demand.bytes_in(self, span: Int) -> Int { @part * span.ceil_div(@interval.micros()) }

// A frame at once, and the load from then on. Millionths of a bit leave nothing to round.
fn Demand.most_microbits_in(self, span: Int) -> i128 {
  i128(@part) * 8_000_000 + i128(@load) * span
}
