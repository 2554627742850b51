// Rule 6: what a frame costs besides its voice, with README.md's figures.

import trunk { Codec, Sender, Settings }
import ./helpers { admit_some, drain, session, thin_line, voice }
import ./timed_trunk { Trunk }

// The bytes on the line that weren't voice, for each frame, when 40 calls talk for two seconds.
fn overhead_of_forty(frame_size: Size, interval: Duration) -> F64 {
  start = Clock.monotonic()
  var near = Sender.new(Settings { line_rate: 640_000 }, session)
  calls = admit_some(edit near, 40, Codec { frame_size, interval }, start)
  frame = List.filled(frame_size, u8(1))
  var packet = [u8(0); 256], line_bytes = 0
  frames = 40 * (2s / interval)
  for i in 0..frames {
    now = start + interval * i / 40
    expect near.send(calls[i % 40], frame, now) == :queued
    while near.poll(edit packet, now) { line_bytes += packet.size }
  }

  line_bytes += drain(edit near).size * packet.size
  expect near.counts().frames_expired == 0
  F64(line_bytes - frames * frame_size) / F64(frames)
}

test "when many frames fill each packet, overhead is near two bytes a frame" {
  expect overhead_of_forty(10, 10ms).to_fixed(3) == "2.256"  // G.729
  expect overhead_of_forty(20, 20ms).to_fixed(3) == "2.464"  // G.729, two at a time
  expect overhead_of_forty(20, 30ms).to_fixed(3) == "2.497"  // G.723.1
}

// The bytes on the line that weren't voice, for each frame, when this many voice calls talk.
fn overhead(settings: Settings, talkers: Size, gap: Duration) -> Text {
  var line = Trunk.new(settings)
  calls = List.filled_by(talkers, _ => line.admit(voice))
  line.talk(calls, 2000, gap)
  expect line.heard == talkers * 2000
  line_bytes = line.near.counts().packets * settings.packet_size
  (F64(line_bytes - line.heard * voice.frame_size) / F64(line.heard)).to_fixed(2)
}

test "the overheads in README.md's table" {
  (line_rate, packet_size, max_wait, calls, all, one_fewer, half) = each(
    (64_000, 53, 30ms, 4, "3.25", "3.25", "7.68"),
    (64_000, 65, 30ms, 4, "3.00", "6.25", "11.68"),
    (64_000, 120, 30ms, 4, "10.01", "16.68", "30.02"),
    (64_000, 101, 60ms, 4, "2.63", "2.63", "10.20"),
    (64_000, 125, 80ms, 4, "2.50", "2.50", "7.88"),
    (128_000, 101, 30ms, 8, "2.63", "2.63", "10.20"),
    (128_000, 240, 30ms, 9, "7.79", "10.01", "30.02"),
    (192_000, 161, 30ms, 13, "2.38", "2.39", "13.01"),
    (192_000, 256, 30ms, 13, "8.46", "10.00", "29.40"),
  )

  settings = Settings { line_rate, packet_size, max_wait }
  var line = Trunk.new(settings)
  expect line.near.load_limit / 9600 == calls and line.admit_all(voice).size == calls
  for (talkers, expected) in [(calls, all), (calls - 1, one_fewer), (calls / 2, half)] {
    expect overhead(settings, talkers, voice.interval / talkers) == expected
  }
}

test "thirteen calls fill 161-byte packets, where they can't fill the default ones" {
  var line = Trunk.new(thin_line)
  calls = List.filled_by(13, _ => line.admit(voice))
  expect line.near.admit(voice, line.now) fails :busy
  line.talk(calls, 2000, 750us)
  expect line.heard == 26_000
  expect line.near.counts().packets == 2000 and line.near.counts().padding_bytes == 0
  expect overhead(Settings { line_rate: 192_000 }, 13, 750us) == "8.46"
}

// When in each 10 ms a call speaks, in microseconds.
type Phase = Int where 0 <= it < 10_000
type Phases = List<Phase> where 1 <= it.size <= 20

test "packets that are sized as README.md says go full, whenever each call speaks" (
  phases: Phases,
  has_spare_room: Bool,
  spare_rate: u16,
) {
  packet_size = 5 + 12 * (phases.size + Int(has_spare_room))
  line_rate = 16_000 * (phases.size + 1) + Int(spare_rate)
  var line = Trunk.new(Settings { line_rate, packet_size })
  calls = phases.map(_ => line.admit(voice))
  start = line.now
  for round in 0..30 {
    for i, phase in phases.sorted() {
      line.wait(start + voice.interval * round + phase * 1us - line.now)
      expect line.send(calls[i], voice.frame_size) == :queued
    }
  }

  expect line.near.counts().packets > 0 and line.near.counts().padding_bytes == 0
}

test "what a message each second does to thirteen calls' overhead, as README.md says" {
  (size, expected) = each((20, "2.42"), (1500, "2.51"))
  var line = Trunk.new(thin_line)
  calls = line.admit_all(voice)
  for tick in 0..2000 {
    if tick % 100 == 0 { line.post(size) }
    line.talk_once(calls, 750us)
  }

  line.finish()
  expect line.heard == 26_000 and line.messages_heard == 20
  extra_bytes = line.near.counts().packets * 161 - 26_000 * 10 - 20 * size
  expect (F64(extra_bytes) / 26_000.0).to_fixed(2) == expected
}
