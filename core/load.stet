// Estimates how much of the line a call needs, from how much it has been talking.
//
// A load is in bits a second, and counts each frame's header.

import ./demand { Demand }
import ./proof_only/spans { pace_of }
import ./proof_only/talk {
  Offer, Talk, nothing_is_offered_after, offer_leaves_the_past, peak, silence_stays_at_zero,
}
import ./wire { frame_header_size, max_frame_size }

pub type Percent = Int where 0 <= it <= 100
pub type FrameSize = Int where 1 <= it <= max_frame_size

// What a call sends while someone is talking: a frame of this size at each interval.
pub data Codec { frame_size: FrameSize, interval: Duration } where interval > 0s

// Each second's measurement moves the average by one part in this many. That's slow enough to see
// through a pause in a conversation, which lasts a second or two.
const smoothing = 16

pub type Meter {
  pub readonly codec: Codec,
  // A change of codec replaces all of a meter but this.
  pub readonly admitted_at: MonotonicTime,
  // The average of the seconds that have ended.
  average: Size,
  // The estimate never goes below this, since a call that's on hold will start talking again.
  floor: Size,
  second_began: MonotonicTime,
  bits_this_second: Size,
  pub readonly talk: ProofOnly<Talk>,
}
  claim @second_began >= @talk.began and (@second_began - @talk.began).micros() % 1_000_000 == 0
  claim every offer in @talk.offers { @talk.second_of(offer.at) <= @talk.second_of(@second_began) }
  claim @average == @talk.average_after(@talk.second_of(@second_began))
  claim @bits_this_second == @talk.bits_in(@talk.second_of(@second_began))
  claim @floor == @talk.least_load()
  claim @talk.frame_size == @codec.frame_size and @talk.interval == @codec.interval
  claim 0 <= @talk.min_activity_percent <= 100
  claim @admitted_at == @talk.admitted_at <= @talk.began

// Whether this time is in the second that's being measured, or after it.
pub spec fn Meter.has_reached(self, now: MonotonicTime) -> Bool { @second_began <= now }

// The load of a call that never pauses.
pub fn Codec.peak_load(self) -> Size {
  claim result == peak(@frame_size, @interval)

  // It's enough for a frame at each interval, and a bit a second less wouldn't be.
  claim (result - 1) * @interval.micros()
    < (@frame_size + 2) * 8_000_000
    <= result * @interval.micros()

  ((frame_header_size + @frame_size) * 8_000_000).ceil_div(@interval.micros())
}

// What a call that never pauses sends.
internal fn Codec.demand(self) -> Demand {
  Demand { part: frame_header_size + @frame_size, interval: @interval, load: @peak_load() }
}

// A call that has yet to say anything in this codec.
pub spec fn new_talk(
  codec: Codec,
  min_activity_percent: Int,
  admitted_at: MonotonicTime,
  began: MonotonicTime,
) -> Talk {
  Codec { frame_size, interval } = codec
  Talk { frame_size, interval, min_activity_percent, admitted_at, began }
}

// Nothing has been measured of a new call or codec, so it starts at its peak. Otherwise a rush of
// calls could all be admitted before any of them counted.
pub fn Meter.new(
  codec: Codec,
  min_activity: Percent,
  admitted_at: MonotonicTime,
  now: MonotonicTime,
) -> Meter {
  proved require admitted_at <= now
  claim result.load(now) == codec.peak_load()
  claim result.talk == new_talk(codec, min_activity, admitted_at, now) and result.has_reached(now)
  claim result.talk.estimate(now) == peak(codec.frame_size, codec.interval)
  claim result.talk.part(now) == codec.frame_size + 2

  average = codec.peak_load()
  floor = (average * min_activity).ceil_div(100)
  Meter {
    codec,
    admitted_at,
    average,
    floor,
    second_began: now,
    bits_this_second: 0,
    talk: proof_only(new_talk(codec, min_activity, admitted_at, now)),
  }
}

// Counts a voice frame. Silence needs no call, since it's measured by the time that goes by.
pub fn Meter.record(edit self, frame_size: FrameSize, now: MonotonicTime) {
  proved require @has_reached(now)
  claim @talk == (old @talk).and_then(Offer { size: frame_size, at: now }) and @has_reached(now)

  spec offer = Offer { size: frame_size, at: now }
  proof nothing_is_offered_after(@talk, @talk.second_of(@second_began))
  proof offer_leaves_the_past(@talk, offer, @talk.second_of(now))
  if now - @second_began >= 1s {
    @average = @average_at(now)
    @second_began += (now - @second_began).round_down(1s)
    @bits_this_second = 0
  }

  @bits_this_second += (frame_header_size + frame_size) * 8
  prove @talk.second_of(@second_began) == @talk.second_of(now)
  @talk = proof_only(@talk.and_then(offer))
}

pub fn Meter.load(self, now: MonotonicTime) -> Size {
  claim if @has_reached(now) { result == @talk.estimate(now) }

  max(@floor, @average_at(now))
}

// This call's part of the burst: the bytes that it's expected to queue when every call sends.
pub fn Meter.part(self, now: MonotonicTime) -> Int {
  claim if @has_reached(now) { result == @talk.part(now) }
  claim result >= 0

  // It's within half a byte of the call's share of a frame, and a tie counts against the call.
  spec always_talking = peak(@codec.frame_size, @codec.interval)
  spec excess = result * always_talking - (@codec.frame_size + 2) * @load(now)
  claim -always_talking < 2 * excess <= always_talking

  // A new call counts in full.
  claim if @has_reached(now) and now == @talk.began { result == @talk.frame_size + 2 }

  @codec.part_at(@load(now))
}

// After any pause, the average stops just short of the peak, so this mustn't be rounded down.
fn Codec.part_at(self, load: Size) -> Int {
  full_load = @peak_load()
  ((frame_header_size + @frame_size) * load + full_load / 2) / full_load
}

pub fn Meter.demand(self, now: MonotonicTime) -> Demand {
  claim if @has_reached(now) { result.pace() == pace_of(@talk, now) }

  load = @load(now)
  part = @codec.part_at(load)
  Demand { part, interval: @codec.interval, load }
}

// The average, taking in the seconds that have ended since the last frame.
fn Meter.average_at(self, now: MonotonicTime) -> Size {
  claim if @has_reached(now) { result == @talk.average_after(@talk.second_of(now)) }

  if now - @second_began < 1s { return @average }
  spec first = @talk.second_of(@second_began)
  var average = blend(@average, @bits_this_second)
  for seconds in 1..(now - @second_began) / 1s {
    invariant average == @talk.average_after(first + seconds)

    proof if average == 0 {
      silence_stays_at_zero(@talk, first + seconds, @talk.second_of(now))
    }

    if average == 0 { break }
    average = blend(average, 0)
  }

  average
}

fn blend(average: Size, measured: Size) -> Size {
  claim min(average, measured) <= result <= max(average, measured)

  (average * (smoothing - 1) + measured) / smoothing
}
