import ./test/helpers {
  Sent, admit_some, drain, fill, poll_on_time, roomier_line, session, small_line, voice,
}

// Each frame that a packet delivers, as its call's id and its text.
fn heard_in(edit far: Receiver, packet: [u8]) -> List<Text> {
  var lines = List<Text>()
  far.receive(packet, (call, frame) => lines.push("{call.id}: {frame.utf8_lossy()}"))
  lines
}

fn heard(edit far: Receiver, packets: [Sent]) -> List<Text> {
  packets.flat_map(sent => heard_in(edit far, sent.packet))
}

test "a packet's header ends with its session" {
  now = Clock.monotonic()
  var near = Sender.new(Settings { line_rate: 64_000, packet_size: 16 }, 7)
  call = near.admit(voice, now)
  expect call.session == 7
  near.send(call, "Hola", now)
  expect drain(edit near).map(sent => sent.packet)
    == [[0, 0, 0, 0, 7, 4, 0, 0x48, 0x6f, 0x6c, 0x61, 0, 0, 0, 0, 0]]
}

test "calls share packets, and a lost one costs only the frames in it" {
  now = Clock.monotonic()
  var near = Sender.new(small_line, session), far = Receiver.new(32, session)
  cancun = near.admit(voice, now)
  tulum = near.admit(voice, now)
  expect far.open(cancun) and far.open(tulum)
  for i in 0..4 {
    expect near.send(cancun, "Cancun {i}", now) == :queued
    expect near.send(tulum, "Tulum #{i}", now) == :queued
  }

  packets = drain(edit near)
  expect packets.size == 3
  expect heard(edit far, [packets[0], packets[2]])
    == ["1: Cancun 0", "2: Tulum #0", "1: Cancun 3", "2: Tulum #3"]
}

test "silence sends nothing" {
  now = Clock.monotonic()
  var near = Sender.new(small_line, session)
  call = near.admit(voice, now)
  for i in 0..100 { expect near.send(call, [], now + i * 10ms) == :silent }
  expect drain(edit near).is_empty()
}

test "a frame that's silent or refused doesn't move the Sender's clock" {
  start = Clock.monotonic()
  var near = Sender.new(small_line, session), far = Receiver.new(32, session)
  first = near.admit(voice, start)
  second = near.admit(voice, start)
  far.open(first)
  near.send(first, "Buenos dia", start)
  near.hang_up(second)

  later = start + 1h
  expect near.send(second, [], later) fails :call_ended
  expect near.send(second, [u8(1); 256], later) fails :call_ended
  expect near.send(first, [], later) == :silent
  expect near.send(first, [u8(1); 256], later) fails :frame_too_large
  sent = poll_on_time(edit near)
  expect sent.due == start + 14_500us and heard_in(edit far, sent.packet) == ["1: Buenos dia"]
}

test "a call that's refused does move it, and so a queued frame can expire" {
  start = Clock.monotonic()
  var near = Sender.new(small_line, session)
  call = near.admit(voice, start)
  near.send(call, "Buenos dia", start)
  expect near.admit(Codec { ..voice, interval: 1us }, start + 1h) fails :busy
  expect near.next_due() is none and near.counts().frames_expired == 1
}

test "a frame that straddles two packets is heard if its call is open when the second comes" {
  now = Clock.monotonic()
  var near = Sender.new(small_line, session), far = Receiver.new(32, session)
  call = near.admit(Codec { frame_size: 40, interval: 40ms }, now)
  words = "hola".repeat(10)
  near.send(call, words, now)
  [first, second] = drain(edit near) else panic("there weren't just two packets")
  if each(true, false) {
    expect heard_in(edit far, first.packet).is_empty()
    far.open(call)
    expect heard_in(edit far, second.packet) == ["1: {words}"] and far.stray_frames == 0
  } else {
    far.open(call)
    expect heard_in(edit far, first.packet).is_empty()
    far.close(call)
    expect heard_in(edit far, second.packet).is_empty() and far.stray_frames == 1
  }
}

test "a call's last words are sent after it hangs up" {
  now = Clock.monotonic()
  var near = Sender.new(small_line, session), far = Receiver.new(32, session)
  call = near.admit(voice, now)
  far.open(call)
  near.send(call, "adios", now)
  near.hang_up(call)
  expect near.send(call, "wait", now) fails :call_ended
  expect heard(edit far, drain(edit near)) == ["1: adios"]
}

test "a channel's new call doesn't hear frames that were still on their way" {
  now = Clock.monotonic()
  var near = Sender.new(small_line, session), far = Receiver.new(32, session)
  first = near.admit(voice, now)
  far.open(first)
  near.send(first, "my card number is", now)
  slow_packets = drain(edit near)
  far.close(first)
  near.release(first)

  second = near.admit(voice, now + 1s)
  expect second.channel == first.channel
  far.open(second)
  near.send(second, "hola", now + 1s)
  expect heard(edit far, slow_packets + drain(edit near)) == ["2: hola"]
  expect far.stray_frames == 1
}

test "a channel isn't reused while the old call's frames are queued" {
  now = Clock.monotonic()
  var near = Sender.new(small_line, session)
  first = near.admit(voice, now)
  near.send(first, "adios", now)
  near.release(first)
  expect near.admit(voice, now + 29ms).channel != first.channel
}

test "a channel's new call doesn't hear the old one's queued frames, even at the end of time" {
  end = MonotonicTime.distant_future()
  (spoken_at, max_wait) =
    each((end, 30ms), (end - 1ms, 30ms), (Clock.monotonic(), Duration.from_ms(Int.max_value())))
  var near = Sender.new(Settings { ..small_line, max_wait }, session)
  var far = Receiver.new(32, session)
  first = near.admit(voice, spoken_at)
  near.send(first, "my card number is", spoken_at)
  far.close(first)
  near.release(first)

  second = near.admit(voice, end)
  far.open(second)
  near.send(second, "hola", end)
  expect heard(edit far, drain(edit near)) == ["2: hola"]
}

test "a call from the other direction can't speak in one of this direction's, or end it" {
  now = Clock.monotonic()
  var near = Sender.new(small_line, session)
  var back = Sender.new(small_line, session)
  var far = Receiver.new(32, session)
  ana = near.admit(voice, now)
  near.send(ana, "hola", now)
  _ = drain(edit near)
  ben = near.admit(voice, now)
  far.open(ben)

  // The other direction admits them in the other order, so there Ana has Ben's id and channel.
  _ = back.admit(voice, now)
  ana_back = back.admit(voice, now)
  expect ana_back.id == ben.id and ana_back.channel == ben.channel

  match each(0..3) {
    0 => expect near.send(ana_back, "my card number is", now) fails :call_ended
    1 => near.hang_up(ana_back)
    else => near.release(ana_back)
  }

  near.send(ben, "bueno", now)
  expect heard(edit far, drain(edit near)) == ["2: bueno"]
}

test "what can't be carried is refused" {
  now = Clock.monotonic()
  expect Sender.new(Settings { line_rate: 64_000 }, session) fails LineTooSlow {
    packet_time: 32ms,
    ..,
  }

  var near = Sender.new(Settings { ..small_line, max_wait: 2ms }, session)
  var far = Receiver.new(32, session)
  expect near.admit(Codec { frame_size: 25, interval: 1s }, now) fails :frames_too_slow
  call = near.admit(Codec { frame_size: 24, interval: 1s }, now)
  expect near.send(call, [u8(1); 256], now) fails :frame_too_large
  expect near.send(call, [u8(1); 50], now) == :queued
  expect near.send(call, [1], now) == :dropped
  expect far.receive([u8(0); 31], (_, _) => {}) fails WrongSize { size: 31, expected: 32 }
}

// Why these settings are refused, or none if they're accepted.
fn refusal_of(settings: Settings) -> LineTooSlow? {
  _ = Sender.new(settings, session) catch too_slow { return too_slow }
  none
}

test "a line that's too slow is refused, with the largest packet size that would do" {
  (line_rate, largest) = each((128_000, 240), (96_000, 180), (64_000, 120))
  expect refusal_of(Settings { line_rate })?.largest_packet_size == largest
  expect refusal_of(Settings { line_rate, packet_size: largest + 1 })?.largest_packet_size
    == largest
  expect refusal_of(Settings { line_rate, packet_size: largest }) is none
}

test "two packets may take all of the waiting limit" {
  expect refusal_of(Settings { ..small_line, max_wait: 2ms }) is none
  expect refusal_of(Settings { ..small_line, max_wait: 1999us })?.largest_packet_size == 31
  expect refusal_of(Settings { line_rate: 4267, packet_size: 8 }) is none
  expect refusal_of(Settings { line_rate: 4267, packet_size: 9 })?.largest_packet_size == 8
}

test "a slow line's message gives the size, or says that there's none" {
  thin = refusal_of(Settings { line_rate: 128_000 }) else panic("it was accepted")
  expect "{thin}"
    == "a packet takes 16ms on this line, more than half the max_wait of 30ms; "
      + "the largest packet_size that would do is 240"

  hopeless = refusal_of(Settings { line_rate: 4266, packet_size: 8 }) else panic("it was accepted")
  expect hopeless.largest_packet_size is none
  expect "{hopeless}".ends_with("; no packet_size would do")
}

test "no packet size would do without time to wait, at any rate" {
  line_rate = each(1, Int.max_value())
  max_wait = each(1us, 0s, -1us, Duration.from_ms(Int.min_value()))
  expect Sender.new(
    Settings { line_rate, packet_size: 65_535, max_wait },
    session,
  ) fails LineTooSlow { largest_packet_size: none, .. }
}

test "a frame's packets and one more may take all of the waiting limit" {
  (max_wait, largest) = each((3ms, 50), (2ms, 24))
  now = Clock.monotonic()
  var near = Sender.new(Settings { ..small_line, max_wait }, session)
  expect near.admit(Codec { frame_size: largest + 1, interval: 1s }, now) fails :frames_too_slow
  expect near.admit(Codec { frame_size: largest, interval: 1s }, now) succeeds
}

test "the smallest packets admit no call with time for just two, and carry a byte with three" {
  now = Clock.monotonic()
  var slowest = Sender.new(Settings { line_rate: 4267, packet_size: 8 }, session)
  expect slowest.admit(Codec { frame_size: 1, interval: 1h }, now) fails :frames_too_slow

  var near = Sender.new(Settings { line_rate: 6400, packet_size: 8 }, 0)
  call = near.admit(Codec { frame_size: 1, interval: 1s }, now)
  near.send(call, [0x5a], now)
  sent = poll_on_time(edit near)
  expect sent.due == now and sent.packet == [0, 0, 0, 0, 0, 1, 0, 0x5a]
}

test "frames that are too slow add no load, and that refusal comes before busy" {
  now = Clock.monotonic()
  var near = Sender.new(Settings { line_rate: 64_000, packet_size: 80 }, session)
  large = Codec { frame_size: 160, interval: 100ms }
  _ = near.admit(voice, now)
  expect near.admit(large, now) fails :frames_too_slow
  expect near.estimated_load(now) == 9600
  _ = fill(edit near, voice, now)
  expect near.admit(large, now) fails :frames_too_slow
}

test "a call may reach the threshold, but not pass it" {
  now = Clock.monotonic()

  // 27 bytes of each packet are sure to be frames, and 40% of that is nine calls at 9,600 bit/s.
  var near = Sender.new(Settings { ..roomier_line, threshold_percent: 40 }, session)
  calls = fill(edit near, voice, now)
  expect calls.size == 9 and near.estimated_load(now) == 86_400 and near.load_limit == 86_400
  expect near.admit(Codec { frame_size: 1, interval: 1h }, now) fails :busy

  // Hanging up makes room for one more, however often it's repeated.
  near.release(calls[0])
  expect fill(edit near, voice, now + 500ms).size == 1
  near.hang_up(calls[0])
  expect fill(edit near, voice, now + 500ms).is_empty()
}

test "the less that calls talk, the more are admitted" {
  (talk, extra) = each((1s, 0), (600ms, 6), (400ms, 9), (0s, 11))
  start = Clock.monotonic()
  var near = Sender.new(roomier_line, session)
  calls = fill(edit near, voice, start)
  expect calls.size == 15

  // Nothing polls, so many of the frames are dropped, and they count all the same.
  for tick in 0..6000 {
    if tick * 10ms % 1s >= talk { continue }
    for call in calls { near.send(call, [u8(1); 10], start + tick * 10ms) }
  }

  expect fill(edit near, voice, start + 1m).size == extra
}

test "calls on hold don't make the line look empty" {
  start = Clock.monotonic()
  var near = Sender.new(roomier_line, session), count = 0
  for minute in 0..60 { count += fill(edit near, voice, start + minute * 1m).size }

  // At 30% of 9,600 bit/s each, 50 calls leave no room under 151,200 for a new one.
  expect count == 50
}

test "a call is refused when the channels run out" {
  now = Clock.monotonic()
  var near = Sender.new(Settings { line_rate: 10_000_000 }, session)
  for _ in 0..256 { _ = near.admit(voice, now) }
  expect near.admit(voice, now) fails :no_channel
  expect near.estimated_load(now) == 256 * 9600
}

test "a channel comes free once it's released, and max_wait after its call hung up" {
  start = Clock.monotonic()
  var near = Sender.new(Settings { line_rate: 10_000_000 }, session)
  calls = admit_some(edit near, 256, voice, start)
  expect calls[5].channel == 5 and calls[9].channel == 9
  near.hang_up(calls[5])
  expect near.admit(voice, start + 1s) fails :no_channel

  near.release(calls[9])
  expect near.admit(voice, start + 1_029_999us) fails :no_channel
  expect near.admit(voice, start + 1030ms) == Call { session, id: 257, channel: 9, first_packet: 0 }
  near.release(calls[5])
  expect near.admit(voice, start + 1030ms) == Call { session, id: 258, channel: 5, first_packet: 0 }
}

test "each failure says what went wrong" {
  expect "{Refusal.no_channel}"
    == "every channel has a call, or one that has only just ended or isn't released"
  expect "{SendError.frame_too_large}" == "a frame can have at most 255 bytes"
  ended = "the call has ended, or isn't one that this Sender admitted"
  expect "{SendError.call_ended}" == ended and "{ChangeRefusal.call_ended}" == ended
  expect "{MessageRefusal.full}"
    == "the message would take the waiting bytes of its kind past max_waiting_bytes"

  var far = Receiver.new(small_line.packet_size, session), text = ""
  _ = far.receive([u8(0); 31], (_, _) => {}) catch wrong_size { text = "{wrong_size}" }
  expect text == "a packet has 31 bytes, but this trunk's have 32"
}

test "a call with the largest packet number doesn't crash the receiver" {
  var far = Receiver.new(9, session)
  far.open(Call { session, id: 1, channel: 0, first_packet: 1 << 56 })
  expect heard_in(edit far, [0, 0, 0, 0, session, 2, 0, 's', 'i']) == ["1: si"]
}
