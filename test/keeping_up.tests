// Rules 4 and 9: which calls the line can keep up with, and that those lose no frame.

import random
import trunk { Codec, Sender, Settings }
import ./helpers {
  admit_some, expect_room_for_just, fax, resort_line, session, small_call, voice, wide,
}
import ./timed_trunk { MessageSize, Talker, Trunk, packet_time }

// Two of the wide call's frames and one of each other's have to fit in 250 bytes.
test "the frames that come before another packet is gained may fill the room, but not pass it" {
  now = Clock.monotonic()
  var near = Sender.new(resort_line, session)
  _ = near.admit(wide, now)
  _ = admit_some(edit near, 6, small_call, now)
  expect_room_for_just(edit near, 250 - 2 * 42 - 6 * 26 - 2, now)
}

test "a frame that comes just as a packet is gained has that packet too" {
  now = Clock.monotonic()
  var near = Sender.new(resort_line, session)

  // Three packets take 42,669 microseconds.
  expect near.admit(Codec { frame_size: 124, interval: 12_668us }, now) fails :busy
  expect near.admit(Codec { frame_size: 124, interval: 12_669us }, now) succeeds
}

test "each frame of a quiet call counts for less" {
  start = Clock.monotonic()
  var near = Sender.new(Settings { ..resort_line, min_activity_percent: 50 }, session)
  _ = near.admit(wide, start)
  _ = admit_some(edit near, 7, small_call, start + 1m)
  expect_room_for_just(edit near, 250 - 2 * 21 - 7 * 26 - 2, start + 1m)
}

test "calls that aren't in step are held to the load limit alone" {
  now = Clock.monotonic()
  var near = Sender.new(Settings { ..resort_line, calls_in_step: false }, session)
  _ = near.admit(wide, now)
  _ = admit_some(edit near, 9, small_call, now)
  expect near.admit(small_call, now) fails :busy
}

test "frames that would pile up only after the hundredth span are refused" {
  settings = Settings { line_rate: 111_000, packet_size: 71, threshold_percent: 100 }
  var near = Sender.new(settings, session)

  // The 165th span is the first that these frames overflow.
  expect near.load_limit >= 101_600 and near.burst_limit >= 254
  expect near.admit(Codec { frame_size: 252, interval: 20ms }, Clock.monotonic()) fails :busy
}

test "calls whose next frames would pile up are refused, and the rest lose nothing" {
  (line_rate, packet_size, codecs, count) = each(
    (144_000, 256, [wide] + List.filled(8, small_call), 7),
    (128_000, 240, [fax] + List.filled(3, small_call), 3),
    (100_000, 168, List.filled(1, fax), 0),
    (100_000, 150, List.filled(1, fax), 1),
    (256_000, 432, List.filled(18, voice), 17),
  )

  var line = Trunk.new(Settings { line_rate, packet_size })
  if each(false, true) { line.start_flood(1500) }
  var talkers = line.admit_talkers(codecs)
  line.keep_talking(edit talkers, 20s)
  line.finish()
  expect talkers.map(talker => talker.codec) == codecs[..count]
}

test "they're refused too if the calls come one by one, and talk from then on" {
  gap = each(1us, 3s)
  var line = Trunk.new(resort_line)
  var talkers = line.admit_talkers([wide])
  for _ in 0..6 {
    line.keep_talking(edit talkers, gap)
    talkers.push(line.admit_talker(small_call))
  }

  line.keep_talking(edit talkers, gap)
  expect line.admit(small_call) fails :busy
}

// A line whose packets take from half of max_wait to a tenth. Its threshold is often 100%.
fn random_settings(edit rng: random.Rng) -> Settings {
  line = Settings { line_rate: 32_000 + rng.below(400_000), packet_size: 9 + rng.below(400) }
  max_wait = packet_time(line) * (200 + rng.below(if rng.chance(0.7) { 200 } else { 800 })) / 100
  threshold_percent = if rng.chance(0.5) { 100 } else { 50 + rng.below(50) }
  Settings { ..line, max_wait, threshold_percent }
}

// Enough calls to fill the line, of up to three codecs whose intervals are near a packet's time.
fn random_codecs(edit rng: random.Rng, settings: Settings) -> List<Codec> {
  kinds = List.filled_by(1 + rng.below(3), _ => Codec {
    frame_size: 1 + rng.below(min(settings.packet_size - 8, 255)) / (1 + rng.below(6)),
    interval: packet_time(settings) * (20 + rng.below(400)) / 100,
  })

  List.filled_by(40, _ => kinds[rng.below(kinds.size)])
}

test "calls that a new line admits in under a second lose no frame, whenever they talk" (
  seed: u32,
  message_size: MessageSize,
) {
  var rng = random.new(seed)
  settings = random_settings(edit rng)
  var line = Trunk.new(settings), talkers = List<Talker>()
  if each(false, true) { line.start_flood(message_size) }
  for codec in random_codecs(edit rng, settings) {
    talkers += line.admit_talkers([codec])
    line.keep_talking(edit talkers, rng.below(1000) * 1us)
  }

  // They all pause, and start again together, or each at a moment of its own.
  time = packet_time(settings)
  for spread in [0s, time / 10, time * 3, 0s] {
    restart = line.now + time * 5 + rng.below(time.micros()) * 1us
    for edit talker in talkers { talker.next_at = restart + spread * rng.below(100) / 100 }
    line.keep_talking(edit talkers, time * 30)
  }

  line.finish()
}

// Whether every frame would go in time, if the calls all began just as a packet did. This takes the
// frames one by one, for longer than a load of 99% could keep the line busy.
fn would_keep_up(settings: Settings, codecs: [Codec]) -> Bool {
  time = packet_time(settings)
  frames = codecs.flat_map(codec => {
    List.filled_by(time * 120 / codec.interval + 1, i => (codec.interval * i, codec.frame_size + 2))
  })

  var bytes = 0
  for (at, size) in frames.sorted() {
    bytes += size
    left_at = time * (1 + bytes.ceil_div(settings.packet_size - 6))
    if left_at > at + settings.max_wait { return false }
  }

  true
}

test "a call that's within both limits is refused only if frames would pile up" (seed: u32) {
  var rng = random.new(seed)
  drawn = random_settings(edit rng)
  settings = Settings { ..drawn, threshold_percent: min(drawn.threshold_percent, 99) }
  var line = Trunk.new(settings), admitted = List<Codec>()
  for codec in random_codecs(edit rng, settings) {
    codecs = admitted + [codec]
    has_room = codecs.sum(each => each.peak_load()) <= line.near.load_limit
      and codecs.sum(each => each.frame_size + 2) <= line.near.burst_limit
      and would_keep_up(settings, codecs)
    expect line.admit_talkers([codec]).size == Int(has_room)
    if has_room { admitted = codecs }
  }
}

test "calls may take all of a line, if some number of packets carry all that comes meanwhile" {
  var line = Trunk.new(Settings { line_rate: 64_000, packet_size: 48, threshold_percent: 100 })
  if each(false, true) { line.start_flood(1500) }
  var talkers = line.admit_talkers(List.filled(5, Codec { frame_size: 33, interval: 20ms }))
  expect talkers.size == 4 and line.near.estimated_load(line.now) == line.near.load_limit
  line.keep_talking(edit talkers, 20s)
  line.finish()
}
