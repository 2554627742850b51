// Estimates how much of the line a call needs, from how much it has been talking.
//
// A load is in bits a second, and counts each frame's header.

import ./wire { frame_header_size, max_frame_size }

pub type Percent = Int where 0 <= it <= 100
pub type FrameSize = Int where 1 <= it <= max_frame_size

// What a call sends while someone is talking: a frame of this size at each interval.
pub data Codec { frame_size: FrameSize, interval: Duration } where interval > 0s

// Each second's measurement moves the average by one part in this many. That's slow enough to see
// through a pause in a conversation, which lasts a second or two.
const smoothing = 16

pub type Meter {
  // The average of the seconds that have ended.
  average: Size,
  // The estimate never goes below this, since a call that's on hold will start talking again.
  floor: Size,
  second_began: MonotonicTime,
  bits_this_second: Size,
}

// The load of a call that never pauses.
pub fn Codec.peak_load(self) -> Size {
  ((frame_header_size + @frame_size) * 8_000_000).ceil_div(@interval.micros())
}

// Nothing has been measured of a new call, so it starts at its peak. Otherwise a rush of calls
// could all be admitted before any of them counted.
pub fn Meter.new(codec: Codec, min_activity: Percent, now: MonotonicTime) -> Meter {
  claim result.load(now) == codec.peak_load()

  peak = codec.peak_load()
  floor = (peak * min_activity).ceil_div(100)
  Meter { average: peak, floor, second_began: now, bits_this_second: 0 }
}

// Counts a voice frame. Silence needs no call, since it's measured by the time that goes by.
pub fn Meter.record(edit self, frame_size: FrameSize, now: MonotonicTime) {
  if now - @second_began >= 1s {
    @average = @average_at(now)
    @second_began += (now - @second_began).round_down(1s)
    @bits_this_second = 0
  }

  @bits_this_second += (frame_header_size + frame_size) * 8
}

pub fn Meter.load(self, now: MonotonicTime) -> Size { max(@floor, @average_at(now)) }

// The average, taking in the seconds that have ended since the last frame.
fn Meter.average_at(self, now: MonotonicTime) -> Size {
  if now - @second_began < 1s { return @average }
  var average = blend(@average, @bits_this_second)
  for _ in 1..(now - @second_began) / 1s {
    if average == 0 { break }
    average = blend(average, 0)
  }

  average
}

fn blend(average: Size, measured: Size) -> Size {
  claim min(average, measured) <= result <= max(average, measured)

  (average * (smoothing - 1) + measured) / smoothing
}
