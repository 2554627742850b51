import /test/helpers { voice }

// The load after two minutes of a call that talks for this much of every 2.5 seconds.
fn load_of(talk: Duration, frame_size: FrameSize = 10) -> Int {
  start = Clock.monotonic()
  var meter = Meter.new(voice, 25, start, start)
  for tick in 0..12_000 {
    if tick * 10ms % 2500ms < talk { meter.record(frame_size, start + tick * 10ms) }
  }

  meter.load(start + 2m)
}

test "a new call counts in full" {
  now = Clock.monotonic()
  expect voice.peak_load() == 9600
  expect Meter.new(voice, 25, now, now).load(now + 999ms) == 9600
}

test "a new call counts in full even at the end of time" {
  end = MonotonicTime.distant_future()
  expect Meter.new(voice, 25, end, end).load(end) == 9600
}

test "the estimate follows the talk" {
  expect load_of(2500ms) == 9600
  expect 3600 <= load_of(1s) <= 4000  // 40% of the peak is 3840.
  expect load_of(0s) == 2400
}

test "a call that sends more than its codec said is measured as it is" {
  expect 19_100 <= load_of(2500ms, frame_size: 22) <= 19_200
}

test "a silence of any length is quick to measure" {
  now = Clock.monotonic()
  expect Meter.new(voice, 0, now, now).load(MonotonicTime.distant_future()) == 0
}

test "a meter agrees with a list of seconds" (frames: List<(u16, FrameSize)>, last_pause: u16) {
  start = Clock.monotonic()
  var meter = Meter.new(voice, 10, start, start), ms = 0, seconds = List<Int>()
  for (pause, size) in frames {
    ms += pause
    meter.record(size, start + ms * 1ms)
    seconds.grow_to(ms / 1000 + 1, 0)
    seconds[ms / 1000] += (size + 2) * 8
  }

  ms += last_pause
  seconds.grow_to(ms / 1000 + 1, 0)
  var average = 9600
  for bits in seconds[..ms / 1000] { average = (average * 15 + bits) / 16 }
  expect meter.load(start + ms * 1ms) == max(average, 960)
}

type Pause = Int where 1 <= it <= 100

test "a call that has talked steadily since a pause counts in full again" (
  frame_size: FrameSize,
  skipped_frames: Pause,
) {
  interval = each(20ms, 40ms, 250ms)
  start = Clock.monotonic()
  var meter = Meter.new(Codec { frame_size, interval }, 30, start, start)
  for i in skipped_frames..200s / interval { meter.record(frame_size, start + interval * i) }
  expect meter.part(start + 200s) == frame_size + 2
}
