// Rules 4 and 12: calls that change their codec without hanging up.

import trunk { Call, Codec, Receiver, Sender, Settings }
import ./helpers {
  admit_some, drain, fax, fill, large_call, office_line, roomier_line, session, small_call,
  small_line, thin_line, tight_line, voice,
}
import ./timed_trunk { Trunk }

test "a fax takes room from new calls, and gives it back" {
  start = Clock.monotonic()
  var near = Sender.new(thin_line, session)
  call = near.admit(voice, start)
  expect near.estimated_load(start) == 9600
  near.change_codec(call, fax, start + 500ms)
  expect near.estimated_load(start + 500ms) == 65_600 and near.next_due() is none
  expect fill(edit near, voice, start + 500ms).size == 6
  near.change_codec(call, voice, start + 750ms)
  expect near.estimated_load(start + 750ms) == 67_200
  expect fill(edit near, voice, start + 750ms).size == 6
}

test "a call is measured afresh from its change, even to the same codec" {
  (codec, loads) = each((fax, [65_600, 65_600, 61_500, 19_680]), (voice, [9600, 9600, 9000, 2880]))
  start = Clock.monotonic()
  var near = Sender.new(thin_line, session)
  call = near.admit(voice, start)
  expect near.estimated_load(start + 60.5s) == 2880
  near.change_codec(call, codec, start + 60.5s)
  expect [60.5s, 61.4s, 61.5s, 120s].map(time => near.estimated_load(start + time)) == loads
}

test "a change forgets what its call sent, and leaves another's seconds alone" {
  start = Clock.monotonic()
  var near = Sender.new(thin_line, session)
  first = near.admit(voice, start)
  _ = near.admit(voice, start)
  near.send(first, [u8(1); 10], start + 250ms)
  expect drain(edit near).size == 1
  near.change_codec(first, fax, start + 500ms)
  expect near.estimated_load(start + 1s) == 74_600 and near.estimated_load(start + 1.5s) == 70_500
}

test "a change puts nothing on the line, and the same Call hears the frames on both sides of it" {
  start = Clock.monotonic()
  var near = Sender.new(thin_line, session), far = Receiver.new(161, session)
  call = near.admit(voice, start)
  far.open(call)
  words = List.filled(10, u8(1))
  page = List.filled(80, u8(2))
  near.send(call, words, start)
  var unchanged = copy near
  near.change_codec(call, fax, start + 1ms)
  near.send(call, page, start + 2ms)
  unchanged.send(call, page, start + 2ms)

  packets = drain(edit near)
  expect packets == drain(edit unchanged)
  [sent] = packets else panic("there wasn't just one packet")
  expect sent.due == start + 11_645us
  var heard = List<(Call, List<u8>)>()
  far.receive(sent.packet, (to, frame) => heard.push((to, copy frame)))
  expect heard == [(call, words), (call, page)]
}

test "the burst counts a call's new frame size" {
  start = Clock.monotonic()
  var near = Sender.new(office_line, session)
  calls = fill(edit near, large_call, start)
  expect calls.size == 14
  near.change_codec(calls[0], Codec { frame_size: 20, interval: 20ms }, start + 500ms)
  expect near.estimated_load(start + 500ms) == 116_271
  expect fill(edit near, large_call, start + 500ms).size == 1
}

test "a call that has ended, or isn't this Sender's, can't change" {
  start = Clock.monotonic()
  var near = Sender.new(thin_line, session)
  first = near.admit(voice, start)
  near.hang_up(first)
  expect near.change_codec(first, fax, start) fails :call_ended
  near.release(first)
  expect near.change_codec(first, fax, start) fails :call_ended

  now = start + 1s
  second = near.admit(voice, now)
  expect second.channel == first.channel
  expect near.change_codec(first, fax, now) fails :call_ended
  expect near.change_codec(Call { ..second, session: session + 1 }, fax, now) fails :call_ended
  expect near.estimated_load(now) == 9600
}

test "a change may take the load to its limit, but not past it" {
  now = Clock.monotonic()
  var near = Sender.new(Settings { ..roomier_line, threshold_percent: 40 }, session)
  calls = fill(edit near, voice, now)
  near.hang_up(calls[1])
  expect near.change_codec(calls[0], Codec { ..voice, interval: 4999us }, now) fails :busy
  expect near.estimated_load(now) == 86_400 - 9600
  near.change_codec(calls[0], Codec { ..voice, interval: 5ms }, now)
  expect near.estimated_load(now) == 86_400 and near.load_limit == 86_400
}

test "a change may take the burst to its limit, but not past it, if calls are in step" {
  now = Clock.monotonic()
  calls_in_step = each(true, false)
  var near = Sender.new(Settings { ..office_line, calls_in_step }, session)
  calls = admit_some(edit near, 14, large_call, now)
  frame_size = 911 - 13 * 62 - 2
  too_large = Codec { ..large_call, frame_size: frame_size + 1 }
  if calls_in_step {
    expect near.change_codec(calls[0], too_large, now) fails :busy
  } else {
    expect near.change_codec(calls[0], too_large, now) succeeds
  }

  expect near.change_codec(calls[0], Codec { ..large_call, frame_size }, now) succeeds
}

test "a fax fits beside six voice calls and not seven, as README.md says" {
  now = Clock.monotonic()
  var near = Sender.new(thin_line, session)
  calls = admit_some(edit near, 8, voice, now)
  expect near.change_codec(calls[0], fax, now) fails :busy
  near.hang_up(calls[7])
  expect near.change_codec(calls[0], fax, now) succeeds
}

test "a quiet call whose room has been taken can't start afresh" {
  start = Clock.monotonic()
  var near = Sender.new(thin_line, session)
  quiet = near.admit(voice, start)
  expect fill(edit near, voice, start + 1m).size == 13
  expect near.change_codec(quiet, voice, start + 1m) fails :busy
}

test "on a line that's past its limits, a change is made unless it adds to them" {
  start = Clock.monotonic()
  var near = Sender.new(thin_line, session)
  loud = near.admit(voice, start)
  call = near.admit(fax, start)
  for _ in 0..5000 { near.send(loud, [u8(1); 255], start) }

  // The fax starts afresh, so that it still counts in full when the loud call's second ends.
  near.change_codec(call, fax, start + 500ms)
  now = start + 1s
  expect near.estimated_load(now) == 651_500 + 65_600
  expect near.change_codec(call, Codec { ..fax, interval: 9999us }, now) fails :busy
  expect near.change_codec(call, Codec { frame_size: 81, interval: 1s }, now) fails :busy
  near.change_codec(call, fax, now)
  near.change_codec(call, voice, now)
  expect near.estimated_load(now) == 651_500 + 9600
}

test "a change to frames that are too slow is refused, after ended and before busy" {
  now = Clock.monotonic()
  settings = Settings { ..small_line, max_wait: 3ms, calls_in_step: false }
  var near = Sender.new(settings, session)
  call = near.admit(voice, now)
  too_slow = Codec { frame_size: 51, interval: each(1s, 1us) }
  expect near.change_codec(call, too_slow, now) fails :frames_too_slow
  expect near.change_codec(call, Codec { frame_size: 50, interval: 1s }, now) succeeds
  near.hang_up(call)
  expect near.change_codec(call, too_slow, now) fails :call_ended
}

test "a refused change leaves the call's measurement, the queue and the clock as they were" {
  start = Clock.monotonic()
  var near = Sender.new(thin_line, session)
  call = near.admit(voice, start)
  near.send(call, [u8(1); 10], start + 250ms)
  expect near.change_codec(call, Codec { ..fax, interval: 1ms }, start + 1h) fails :busy
  expect near.next_due() == start + 261_645us and drain(edit near).size == 1
  expect near.estimated_load(start + 999ms) == 9600 and near.estimated_load(start + 1s) == 9006
}

test "a change's time is seen by the Sender, and an earlier one is taken as the latest" {
  start = Clock.monotonic()
  var near = Sender.new(thin_line, session)
  first = near.admit(voice, start)
  second = near.admit(voice, start)
  near.change_codec(first, voice, start + 1m)
  near.change_codec(second, fax, start)
  expect near.estimated_load(start + 60.9s) == 9600 + 65_600
  expect near.estimated_load(start + 61s) == 9000 + 61_500
}

test "a change that comes late gives up no frame, and saves none from a late poll" {
  start = Clock.monotonic()
  var near = Sender.new(thin_line, session)
  call = near.admit(voice, start)
  near.send(call, [u8(1); 10], start)
  counts = near.counts()
  near.change_codec(call, fax, each(start + 1s, MonotonicTime.distant_future() - 1s))
  expect near.counts() == counts
  due = near.next_due() else panic("the frame is still queued")
  var packet = List.filled(near.packet_size(), u8(0))
  expect not near.poll(edit packet, due)
  expect near.next_due() is none and near.counts().frames_expired == 1
}

// Fourteen calls that were admitted together. They've been quiet for a minute, so their burst is
// far under its limit, and a frame from each now takes all 1,116 bytes that can follow a packet.
fn crowded_round(edit near: Sender, start: MonotonicTime) -> List<Call> {
  calls = admit_some(edit near, 14, large_call, start)
  near.change_codec(calls[0], Codec { ..large_call, frame_size: 255 }, start + 1m)
  near.change_codec(calls[1], Codec { ..large_call, frame_size: 113 }, start + 1m)
  calls
}

test "calls that were admitted together can't change to more than they could all send at once" {
  start = Clock.monotonic()
  var near = Sender.new(office_line, session)
  calls = crowded_round(edit near, start)
  now = start + 2m
  (at, frame_size) = each((1, 114), (2, 61))
  expect near.change_codec(calls[at], Codec { ..large_call, frame_size }, now) fails :busy

  // This packet has only just begun to leave when they all speak.
  near.send(calls[0], [u8(1); 184], now)
  expect drain(edit near).size == 1
  for i, size in concat([[255, 113], List.filled(12, u8(60))]) {
    expect near.send(calls[i], List.filled(size, u8(1)), now) == :queued
  }

  expect near.send(calls[0], [1], now) == :dropped
}

test "that limit leaves out calls that have hung up, came at another moment or aren't in step" {
  start = Clock.monotonic()
  calls_in_step = each(true, false)
  var near = Sender.new(Settings { ..office_line, calls_in_step }, session)
  earlier = near.admit(voice, start - 1us)
  calls = crowded_round(edit near, start)
  now = start + 2m
  expect near.change_codec(earlier, fax, now) succeeds
  if calls_in_step { near.hang_up(calls[13]) }
  expect near.change_codec(calls[2], Codec { ..large_call, frame_size: 122 }, now) succeeds
}

test "a change is refused if the calls' next frames would pile up" {
  now = Clock.monotonic()
  var near = Sender.new(tight_line, session)
  call = near.admit(voice, now)
  others = admit_some(edit near, 3, small_call, now)
  expect near.change_codec(call, fax, now) fails :busy
  expect near.estimated_load(now) == 30_402
  near.hang_up(others[0])
  expect near.change_codec(call, fax, now) succeeds
  expect near.change_codec(call, voice, now) succeeds
}

test "on a line that can't keep up, a change is made unless it adds to a span that overflows" {
  start = Clock.monotonic()
  var near = Sender.new(tight_line, session)
  call = near.admit(fax, start)
  others = admit_some(edit near, 5, small_call, start + 1m)

  // The fax was quiet, and now all talk. Two of its frames and one of each other's are 60 bytes
  // past the first span's 234, though the burst is only 212.
  for tick in 0..12_000 {
    at = start + 1m + tick * 10ms
    near.send(call, [u8(1); 80], at)
    if tick % 3 != 0 { continue }
    for other in others { near.send(other, [u8(1); 24], at) }
  }

  now = start + 3m
  expect near.change_codec(call, Codec { frame_size: 55, interval: 7400us }, now) fails :busy
  expect near.change_codec(call, Codec { frame_size: 52, interval: 7400us }, now) succeeds
  expect near.change_codec(call, Codec { frame_size: 52, interval: 7400us }, now) succeeds
  expect near.change_codec(call, Codec { frame_size: 70, interval: 10ms }, now) succeeds
  expect near.change_codec(call, voice, now) succeeds
}

test "five calls lose nothing while one turns into a fax and back, with messages kept waiting" {
  var line = Trunk.new(thin_line)
  calls = List.filled_by(5, _ => line.admit(voice))
  line.start_flood(1500)
  for tick in 0..2000 {
    codec = if 500 <= tick < 1500 { fax } else { voice }
    if tick is 500 | 1500 { line.near.change_codec(calls[0], codec, line.now) }
    line.send(calls[0], codec.frame_size)
    for call in calls[1..] { line.send(call, voice.frame_size) }
    line.wait(10ms)
  }

  line.finish()
  expect line.heard == 10_000 and line.messages_heard > 0
}

test "a change is refused if its frames would pile up only after the hundredth span" {
  now = Clock.monotonic()
  calls_in_step = each(true, false)
  settings = Settings { line_rate: 111_000, packet_size: 71, threshold_percent: 100, calls_in_step }
  var near = Sender.new(settings, session)
  call = near.admit(voice, now)
  codec = Codec { frame_size: 252, interval: 20ms }
  if calls_in_step {
    expect near.change_codec(call, codec, now) fails :busy
    expect near.estimated_load(now) == 9600
  } else {
    expect near.change_codec(call, codec, now) succeeds
    expect near.estimated_load(now) == 101_600
  }
}

test "a change may take all of a line, if some number of packets carry all that comes meanwhile" {
  now = Clock.monotonic()
  settings = Settings { line_rate: 64_000, packet_size: 48, threshold_percent: 100 }
  var near = Sender.new(settings, session)
  codec = Codec { frame_size: 33, interval: 20ms }
  _ = admit_some(edit near, 3, codec, now)
  call = near.admit(voice, now)
  expect near.change_codec(call, codec, now) succeeds
  expect near.estimated_load(now) == 56_000 and near.load_limit == 56_000
}
