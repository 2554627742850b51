// Rule 4: which calls are admitted when they may send at the same moments, and what they then hear.

import trunk { Codec, Sender, Settings }
import ./helpers {
  admit_some, expect_room_for_just, large_call, office_line, resort_line, session, small_line,
  voice,
}
import ./timed_trunk { Trunk }

test "the burst limit is the threshold's share of the packets, or all but one of them" {
  expect Sender.new(office_line, session).burst_limit == 911
  expect Sender.new(Settings { ..office_line, threshold_percent: 100 }, session).burst_limit == 1116
  expect Sender.new(Settings { ..office_line, max_wait: 31_999us }, session).burst_limit == 911
  expect Sender.new(Settings { ..office_line, max_wait: 32ms }, session).burst_limit == 1041
  expect Sender.new(Settings { line_rate: 192_000 }, session).burst_limit == 250
}

test "the burst limit doesn't overflow on the fastest line with the longest wait" {
  max_wait = Duration.from_ms(Int.max_value())
  settings = Settings { line_rate: 1_000_000_000_000, packet_size: 65_535, max_wait }
  var near = Sender.new(settings, session)
  expect near.burst_limit > Int.max_value()
  expect near.admit(large_call, Clock.monotonic()) succeeds
}

test "a call may reach the burst limit, but not pass it" {
  now = Clock.monotonic()
  var near = Sender.new(office_line, session)
  _ = admit_some(edit near, 14, large_call, now)
  expect near.estimated_load(now) == 115_738
  expect_room_for_just(edit near, 41, now)
}

test "calls with small frames are still held to the load limit" {
  now = Clock.monotonic()
  var near = Sender.new(office_line, session)
  _ = admit_some(edit near, 27, voice, now)
  expect near.load_limit == 260_400 and near.admit(voice, now) fails :busy
}

test "a quiet call adds less to the burst" {
  start = Clock.monotonic()
  var near = Sender.new(office_line, session)
  _ = admit_some(edit near, 14, large_call, start)
  now = start + 60s
  expect near.estimated_load(now) == 14 * 2481
  _ = admit_some(edit near, 10, large_call, now)
  expect near.admit(large_call, now) fails :busy
  expect_room_for_just(edit near, 911 - 14 * 19 - 10 * 62 - 2, now)
}

test "a quiet call's part is rounded to the nearest byte, with halves going up" {
  (min_activity_percent, part) = each((24, 10), (25, 11), (27, 11))
  start = Clock.monotonic()
  var near = Sender.new(Settings { line_rate: 192_000, min_activity_percent }, session)
  _ = near.admit(Codec { frame_size: 40, interval: 40ms }, start)
  expect_room_for_just(edit near, 250 - part - 2, start + 1m)
}

test "calls that have said nothing for a minute leave room for more" {
  (line_rate, packet_size, frame_size, quiet, more) =
    each((144_000, 256, 40, 5, 4), (192_000, 161, 10, 13, 9))
  codec = Codec { frame_size, interval: frame_size * 1ms }
  start = Clock.monotonic()
  var near = Sender.new(Settings { line_rate, packet_size }, session)
  _ = admit_some(edit near, quiet, codec, start)
  _ = admit_some(edit near, more, codec, start + 1m)
  expect near.admit(codec, start + 1m) fails :busy
}

test "a call that sends more than its codec said adds more to the burst" {
  start = Clock.monotonic()
  var near = Sender.new(Settings { line_rate: 192_000 }, session)
  call = near.admit(Codec { frame_size: 8, interval: 100ms }, start)

  // That's 17 times its peak of 800 bit/s, which doubles its estimate.
  for i in 0..10 { near.send(call, [u8(1); 168], start + i * 100ms) }
  expect near.estimated_load(start + 1s) == 1600
  expect_room_for_just(edit near, 250 - 20 - 2, start + 1s)
}

test "a call leaves the burst when it hangs up" {
  now = Clock.monotonic()
  var near = Sender.new(office_line, session)
  calls = admit_some(edit near, 14, large_call, now)
  near.hang_up(calls[0])
  expect_room_for_just(edit near, 911 - 13 * 62 - 2, now)
}

test "a call whose one frame is past the burst limit is refused even on an idle line" {
  now = Clock.monotonic()
  var near = Sender.new(Settings { ..small_line, max_wait: 10ms }, session)
  expect near.burst_limit == 182
  expect near.admit(Codec { ..large_call, frame_size: 233 }, now) fails :frames_too_slow
  expect near.admit(Codec { ..large_call, frame_size: 232 }, now) fails :busy
  expect_room_for_just(edit near, 180, now)
}

test "too large a burst is refused as busy before the channels are looked at" {
  now = Clock.monotonic()
  var near = Sender.new(office_line, session)
  _ = admit_some(edit near, 256, Codec { frame_size: 1, interval: 1s }, now)
  expect near.admit(Codec { ..large_call, frame_size: 911 - 256 * 3 - 1 }, now) fails :busy
  expect near.admit(Codec { ..large_call, frame_size: 911 - 256 * 3 - 2 }, now) fails :no_channel
}

test "one frame of silence from each of five calls doesn't make room for a sixth" {
  codec = Codec { frame_size: 40, interval: 40ms }
  var line = Trunk.new(resort_line)
  var talkers = line.admit_talkers(List.filled(5, codec))
  for edit talker in talkers { talker.next_at += codec.interval }
  line.keep_talking(edit talkers, 200s)
  expect line.near.estimated_load(line.now) == 41_925
  expect line.admit(codec) fails :busy
}

test "calls that are admitted are heard, though they send at the same moments" {
  (frame_size, max_wait, count) = each((40, 30ms, 5), (20, 30ms, 11), (40, 60ms, 15))
  codec = Codec { frame_size, interval: frame_size * 1ms }
  var line = Trunk.new(Settings { line_rate: 192_000, max_wait })
  calls = line.admit_all(codec)
  line.talk(calls, 2000, 0s, codec)
  expect calls.size == count and line.heard == count * 2000
}

test "more calls are admitted if they aren't in step, and they're heard if they're spread out" {
  codec = Codec { frame_size: 40, interval: 40ms }
  var line = Trunk.new(Settings { line_rate: 192_000, calls_in_step: false })
  calls = line.admit_all(codec)
  line.talk(calls, 2000, 2500us, codec)
  expect calls.size == 15 and line.heard == 30_000
}

test "five calls that are spread out lose a quarter in 120-byte packets, and none in 80-byte ones" {
  (packet_size, has_messages, heard) = each((120, false, 1253), (80, false, 1670), (80, true, 1670))
  var line = Trunk.new(Settings { line_rate: 64_000, packet_size, calls_in_step: false })
  if has_messages { line.start_flood(1500) }
  calls = line.admit_all(large_call)
  line.talk(calls, 334, 12ms, large_call)
  expect calls.size == 5 and line.heard == heard
}
