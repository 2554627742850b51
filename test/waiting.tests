// Rules 2 and 7: which frames are never dropped, and that they're heard within their limit.

import trunk { Call, Codec, FrameSize, LineTooSlow, Sender, Settings }
import ./helpers { session, small_line, tight_line, voice }
import ./timed_trunk {
  Limit, MessageSize, Rate, Sizes, SmallPacketSize, Threshold, Trunk, packet_time,
}

test "one call alone is heard in full in the default packets, at 192,000 bit/s" {
  var line = Trunk.new(Settings { line_rate: 192_000 })
  call = line.admit(voice)
  line.talk([call], 2000, 0s)
  expect line.heard == 2000
}

test "the default packets are refused at 128,000 and 96,000 bit/s" {
  expect Sender.new(Settings { line_rate: each(128_000, 96_000) }, session) fails LineTooSlow { .. }
}

test "the largest packets that a line accepts carry every call that it admits" {
  (count, gap) = each((1, 0s), (9, 0s), (9, 1ms))
  var line = Trunk.new(tight_line)
  calls = List.filled_by(count, _ => line.admit(voice))
  if count == 9 { expect line.near.admit(voice, line.now) fails :busy }
  line.talk(calls, 2000, gap)
  expect line.heard == count * 2000
}

const large_frames = Codec { frame_size: 160, interval: 100ms }

test "a call with large frames is refused beside another, at 64,000 bit/s" {
  var line = Trunk.new(Settings { line_rate: 64_000, packet_size: 80 })
  _ = line.admit(voice)
  expect line.admit(large_frames) fails :frames_too_slow
}

test "a call with large frames is heard beside another, at 128,000 bit/s" {
  var line = Trunk.new(Settings { line_rate: 128_000, packet_size: 80 })
  other = line.admit(voice)
  large = line.admit(large_frames)
  var dropped = 0
  for tick in 0..2000 {
    line.send(other, 10)
    line.wait(5ms)
    if tick % 10 == 0 and line.send(large, 160) == :dropped { dropped += 1 }
    line.wait(5ms)
  }

  line.finish()
  expect dropped == 0
}

test "a frame that comes just after a packet has begun to leave is heard in time" {
  settings = Settings { ..small_line, max_wait: 3ms, calls_in_step: false }
  var line = Trunk.new(settings)
  first = line.admit(Codec { frame_size: 24, interval: 1s })
  second = line.admit(Codec { frame_size: 50, interval: 1s })
  line.send(first, 24)
  line.wait(1us)
  expect line.heard == 1
  line.send(second, 50)
  line.finish()
  expect line.heard == 2
}

test "a frame that finds another queued ahead of it may be dropped, even the same call's" {
  var line = Trunk.new(Settings { ..small_line, max_wait: 3ms })
  call = line.admit(Codec { frame_size: 50, interval: 1s })
  expect line.send(call, 50) == :queued
  expect line.send(call, 25) == :dropped and line.send(call, 24) == :queued
  line.finish()
}

// In eighths of a packet's time.
type Pause = Int where 0 <= it <= 24
type Step = speak(FrameSize) | speak_largest | wait(Pause) | wait_a_moment
type Steps = List<Step> where it.size <= 64

// Admits a call with the largest frames that the line allows, and returns it with their size.
fn admit_largest(edit line: Trunk) -> (Call, Size) {
  for frame_size in reverse 1..256 {
    call = line.admit(Codec { frame_size, interval: 1h }) catch :frames_too_slow { continue }
    return (call, frame_size)
  }

  panic("not even a one-byte frame is allowed")
}

test "a frame that its codec allows is heard if at most a leaving packet is ahead" (
  line_rate: Rate,
  packet_size: SmallPacketSize,
  limit: Limit,
  steps: Steps,
  message_size: MessageSize,
) {
  time = packet_time(Settings { line_rate, packet_size })
  max_wait = time * limit / 8
  var line = Trunk.new(Settings { line_rate, packet_size, max_wait, calls_in_step: false })
  if each(false, true) { line.start_flood(message_size) }
  (call, largest) = admit_largest(edit line)
  for step in steps {
    match step {
      :speak(size) => speak(edit line, call, size, largest)
      :speak_largest => speak(edit line, call, largest, largest)
      :wait(pause) => line.wait(time * pause / 8)
      :wait_a_moment => line.wait(1us)
    }
  }

  line.finish()
}

fn speak(edit line: Trunk, call: Call, size: Size, codec_size: Size) {
  is_nearly_idle =
    line.unheard.is_empty() and line.wire_free_at <= line.now + packet_time(line.settings)
  outcome = line.send(call, size)
  if is_nearly_idle and size <= codec_size { expect outcome == :queued }
}

test "calls that were admitted together can all speak at once, behind a packet that's leaving" (
  line_rate: Rate,
  packet_size: SmallPacketSize,
  limit: Limit,
  threshold_percent: Threshold,
  sizes: Sizes,
  polls_between: Bool,
  message_size: MessageSize,
) {
  max_wait = packet_time(Settings { line_rate, packet_size }) * limit / 8
  var line = Trunk.new(Settings { line_rate, packet_size, max_wait, threshold_percent })
  if each(false, true) { line.start_flood(message_size) }

  // The small ones at the end take up whatever room is left. None of them adds much load.
  var calls = List<(Call, Size)>()
  for frame_size in sizes + [3, 2, 1, 1] {
    call = line.admit(Codec { frame_size, interval: 1h }) catch _ { continue }
    calls.push((call, frame_size))
  }

  (first, _) = calls.first() else return
  line.start_a_packet(first)
  for (call, size) in reverse calls {
    expect line.send(call, size) == :queued
    if polls_between { line.wait(0s) }
  }

  line.finish()
}

test "calls that were admitted together can all speak at once, whatever they've changed to" (
  line_rate: Rate,
  packet_size: SmallPacketSize,
  limit: Limit,
  threshold_percent: Threshold,
  new_sizes: Sizes,
) {
  max_wait = packet_time(Settings { line_rate, packet_size }) * limit / 8
  var line = Trunk.new(Settings { line_rate, packet_size, max_wait, threshold_percent })
  var calls = List<(Call, Size)>()
  for _ in new_sizes {
    call = line.admit(Codec { frame_size: 1, interval: 1s }) catch _ { break }
    calls.push((call, 1))
  }

  for i, frame_size in new_sizes[..calls.size] {
    line.wait(1m)
    line.near.change_codec(calls[i].0, Codec { frame_size, interval: 1s }, line.now) catch _ {
      continue
    }

    calls[i].1 = frame_size
  }

  (first, _) = calls.first() else return
  line.start_a_packet(first)
  for (call, size) in calls { expect line.send(call, size) == :queued }
  line.finish()
}
