// Rules 10 and 11: messages, first one packet at a time, and then beside calls that go on talking.

import random
import trunk { Codec, Counts, MessageKind, Receiver, Sender, Settings }
import ./helpers {
  Sent, drain, large_call, office_line, poll_on_time, session, small_line, thin_line, voice,
}
import ./timed_trunk { Trunk }

// What was sent, without its bytes, and timed from the start.
data Shape { due: Duration, carried: Int, padding: Int }

type Pair { near: Sender, far: Receiver, start: MonotonicTime, sent: List<Sent> = [] }

fn Pair.new(settings: Settings = small_line, number: u8 = session) -> Pair {
  far = Receiver.new(settings.packet_size, number)
  Pair { near: Sender.new(settings, number), far, start: Clock.monotonic() }
}

// Each message and frame is one letter, repeated.
fn Pair.post(edit self, letter: Str, size: Size, at: Duration = 0s, kind: MessageKind = :ordinary) {
  @near.send_message(kind, letter.repeat(size), @start + at)
}

fn Pair.speak(edit self, size: Size, at: Duration) {
  call = @near.admit(Codec { frame_size: size, interval: 1s }, @start + at)
  expect @far.open(call) and @near.send(call, "v".repeat(size), @start + at) == :queued
}

fn Pair.poll(edit self) { @sent.push(poll_on_time(edit @near)) }

fn Pair.poll_all(edit self) { @sent += drain(edit @near) }

fn Pair.shapes(self) -> List<Shape> {
  @sent.map(sent => Shape { due: sent.due - @start, carried: sent.carried, padding: sent.padding })
}

fn describe(bytes: [u8]) -> Text {
  expect bytes.all(byte => byte == bytes[0])
  "{bytes.size} {Char(bytes[0])}"
}

// The frames that a packet delivers, and its messages.
fn hear(edit far: Receiver, packet: [u8]) -> List<Text> {
  var frames = List<Text>(), messages = List<Text>()
  far.receive(
    packet,
    (_, frame) => frames.push("frame {describe(frame)}"),
    (kind, message) => messages.push("{kind.name} {describe(message)}"),
  )

  frames + messages
}

// What each packet delivers, if all arrive but the one at this position.
fn Pair.deliveries(edit self, lost: Int? = none) -> List<List<Text>> {
  List.filled_by(@sent.size, i => if i == lost { [] } else { hear(edit @far, @sent[i].packet) })
}

test "a message goes without any call, in as many packets as it needs" {
  var pair = Pair.new()
  pair.post("A", 50)
  pair.poll_all()
  expect pair.shapes().map(shape => (shape.due, shape.carried)) == [(0ms, 24), (1ms, 24), (2ms, 2)]
  expect pair.deliveries() == [[], [], ["ordinary 50 A"]]
  expect pair.near.counts()
    == Counts { packets: 3, messages_queued: 1, piece_bytes: 59, padding_bytes: 22 }
  expect pair.near.estimated_load(pair.start + 3ms) == 0
}

test "a threshold of 0% admits no call, and still lets messages go" {
  var pair = Pair.new(Settings { ..small_line, threshold_percent: 0 })
  expect pair.near.load_limit == 0 and pair.near.burst_limit == 0
  expect pair.near.admit(Codec { frame_size: 1, interval: 1h }, pair.start) fails :busy

  zeros = List.filled(30, u8(0))
  pair.near.send_message(:urgent, zeros, pair.start)
  pair.poll_all()
  var handed_over = List<(Int, MessageKind, List<u8>)>()
  for i, sent in pair.sent {
    pair.far.receive(
      sent.packet,
      (_, _) => panic("a piece was played"),
      (kind, message) => handed_over.push((i, kind, copy message)),
    )
  }

  expect pair.sent.size == 2 and handed_over == [(1, :urgent, zeros)]
}

test "a message brings a packet forward, and takes only the room that voice leaves" {
  frame_size = each(10, 21, 22)
  var pair = Pair.new()
  pair.speak(frame_size, at: 0ms)
  expect pair.near.next_due() == pair.start + 14_500us
  pair.post("A", 12, at: 1ms)
  pair.poll_all()
  match frame_size {
    10 => {
      expect pair.shapes() == [Shape { due: 1ms, carried: 12, padding: 0 }]
      expect pair.deliveries() == [["frame 10 v", "ordinary 12 A"]]
    }
    21 => {
      expect pair.shapes() == [
        Shape { due: 1ms, carried: 1, padding: 0 },
        Shape { due: 2ms, carried: 11, padding: 13 },
      ]
      expect pair.deliveries() == [["frame 21 v"], ["ordinary 12 A"]]
    }
    else => {
      expect pair.shapes() == [
        Shape { due: 1ms, carried: 0, padding: 3 },
        Shape { due: 2ms, carried: 12, padding: 12 },
      ]
      expect pair.deliveries() == [["frame 22 v"], ["ordinary 12 A"]]
    }
  }
}

port Journal {
  note(what: Str)
}

test "a packet's messages are handed over after its frames" {
  var pair = Pair.new()
  pair.post("A", 5)
  pair.speak(3, at: 0s)
  pair.post("B", 5)
  pair.speak(3, at: 0s)
  pair.poll()
  pair.far.receive(
    pair.sent[0].packet,
    (_, _) => Journal.note("frame"),
    (_, _) => Journal.note("message"),
  )
  expect Journal.note.calls.map(call => call.args.what) == ["frame", "frame", "message", "message"]
}

test "an urgent message waits only for one that has begun" {
  has_begun = each(true, false)
  var pair = Pair.new()
  pair.post("A", 50)
  pair.post("B", 10)
  if has_begun { pair.poll() }
  pair.post("U", 10, if has_begun { 500us } else { 0s }, :urgent)
  pair.poll_all()
  if has_begun {
    expect pair.deliveries() == [[], [], ["ordinary 50 A", "urgent 10 U"], ["ordinary 10 B"]]
  } else {
    expect pair.deliveries() == [["urgent 10 U"], [], ["ordinary 50 A"], ["ordinary 10 B"]]
  }
}

fn two_messages(number: u8 = session) -> Pair {
  var pair = Pair.new(small_line, number)
  pair.post("A", 50)
  pair.post("B", 50)
  pair.poll_all()
  expect pair.sent.size == 5
  pair
}

test "a lost packet costs the messages that it falls within" {
  (lost, expected) = each((1, "ordinary 50 B"), (2, ""), (3, "ordinary 50 A"))
  var pair = two_messages()
  expect pair.deliveries(lost).flat_map(lines => lines).join(", ") == expected
}

test "repeated packets and another session's deliver no message, and spoil none" {
  var pair = two_messages(), lines = List<Text>()
  other = two_messages(session + 1)
  for i, sent in pair.sent {
    for _ in 0..2 {
      lines += hear(edit pair.far, sent.packet)
      expect hear(edit pair.far, other.sent[i].packet).is_empty()
    }
  }

  expect lines == ["ordinary 50 A", "ordinary 50 B"]
}

test "voice interrupts a message, which is lost even with a packet that has none of it" {
  var pair = Pair.new()
  pair.post("A", 50)
  pair.poll()
  pair.speak(60, at: 500us)
  pair.poll_all()
  expect pair.shapes()[1..].map(shape => (shape.due, shape.carried))
    == [(500us, 0), (1ms, 0), (3ms, 16), (4ms, 10)]
  if each(false, true) {
    expect pair.deliveries() == [[], [], [], ["frame 60 v"], ["ordinary 50 A"]]
  } else {
    expect pair.deliveries(lost: 2).all(lines => lines.is_empty())
  }
}

fn with_eleven_waiting() -> Pair {
  var pair = Pair.new()
  for _ in 0..10 { pair.post("A", 1500) }
  pair.post("B", 1384)
  pair
}

test "each kind's waiting bytes may reach the limit, but not pass it" {
  var pair = with_eleven_waiting()
  expect pair.post("C", 0) fails :wrong_size
  expect pair.post("C", 1501) fails :wrong_size
  expect pair.post("C", 1) fails :full
  pair.post("U", 1500, kind: :urgent)
  expect pair.near.waiting_bytes(:ordinary) == 16_384 and pair.near.waiting_bytes(:urgent) == 1500
  expect pair.near.counts() == Counts { messages_queued: 12, messages_refused: 1 }
}

test "a message that's larger than the limit is the wrong size, and isn't counted as full" {
  var pair = Pair.new(Settings { ..thin_line, max_waiting_bytes: 1000 })
  expect pair.post("A", 1001) fails :wrong_size
  expect pair.near.counts().messages_refused == 0
  expect pair.post("B", 1000) succeeds
  expect pair.post("C", 1) fails :full
  expect pair.post("A", 1001) fails :wrong_size
  expect pair.near.counts().messages_refused == 1
}

test "bytes stop waiting once they're in a packet" {
  var pair = with_eleven_waiting()
  pair.poll()
  expect pair.near.waiting_bytes(:ordinary) == 16_360
  expect pair.post("C", 25) fails :full
  expect pair.post("C", 24) succeeds
}

test "messages need packets of nine bytes" {
  var tiny = Pair.new(Settings { ..small_line, packet_size: 8, max_waiting_bytes: each(0, 16_384) })
  expect tiny.post("A", 1) fails :wrong_size
  expect tiny.near.next_due() is none and tiny.near.counts() == Counts {}

  var pair = Pair.new(Settings { ..small_line, packet_size: 9 })
  pair.post("A", 3)
  pair.poll_all()
  expect pair.deliveries() == [[], [], ["ordinary 3 A"]]
}

test "a message outlasts a late poll that a frame doesn't" {
  var pair = Pair.new()
  pair.speak(60, at: 0s)
  pair.post("A", 20)
  pair.poll()
  pair.post("B", 1, at: 1h)
  pair.poll_all()
  expect pair.near.counts().frames_expired == 1
  expect pair.deliveries() == [[], ["ordinary 20 A", "ordinary 1 B"]]
}

test "a refused message doesn't move the Sender's clock" {
  var pair = Pair.new(Settings { ..small_line, max_waiting_bytes: 0 })
  pair.speak(10, at: 0s)
  expect pair.post("A", each(0, 1), at: 1h) fails _
  expect pair.near.next_due() == pair.start + 14_500us
}

test "one that's refused as full doesn't move it either" {
  var pair = Pair.new(Settings { ..small_line, max_waiting_bytes: 1 })
  pair.post("A", 1)
  expect pair.post("B", 1, at: 1h) fails :full
  expect pair.near.next_due() == pair.start
}

test "a program that doesn't ask for messages still hears its frames" {
  var pair = Pair.new(), frames = List<Text>()
  pair.speak(10, at: 0s)
  pair.post("A", 12)
  pair.poll()
  pair.far.receive(pair.sent[0].packet, (_, frame) => frames.push(describe(frame)))
  expect frames == ["10 v"] and pair.far.stray_frames == 0
}

test "a backlog of messages goes between thirteen calls' frames, and costs them none" {
  settings = Settings { ..thin_line, max_waiting_bytes: 135_000 }
  var line = Trunk.new(settings)
  start = line.now
  for _ in 0..90 { line.post(1500) }
  calls = line.admit_all(voice)
  expect calls.size == 13
  for _ in 0..2000 { line.talk_once(calls, 750us) }
  expect line.now == start + 20s and line.messages_heard == 90
  line.finish()
  expect line.heard == 26_000
}

test "calls in step are all heard while messages are kept waiting" {
  var line = Trunk.new(office_line)
  line.start_flood(1500)
  calls = line.admit_all(large_call)
  line.talk(calls, 2000, 0s, large_call)
  expect calls.size == 14 and line.heard == 28_000 and line.messages_heard > 0
}

test "a record each second delays no frame of calls that talk 40% of the time" (seed: u32) {
  var line = Trunk.new(thin_line), rng = random.new(seed)
  calls = line.admit_all(voice)
  for _ in 0..5 {
    line.post(1500)
    talkers = calls.filter(_ => rng.chance(0.4))
    for _ in 0..100 { line.talk_once(talkers, 750us) }
  }

  line.finish()
  expect line.near.counts().frames_refused == 0 and line.messages_heard == 5
}

// The bytes a second of whole messages that arrive, when this many voice calls talk.
fn message_rate(settings: Settings, talkers: Size, message_size: Size) -> Int {
  var line = Trunk.new(settings)
  calls = List.filled_by(talkers, _ => line.admit(voice))
  line.start_flood(message_size)
  for _ in 0..2000 { line.talk_once(calls, voice.interval / max(talkers, 1)) }
  rate = line.messages_heard * message_size / 20
  line.finish()
  expect line.heard == talkers * 2000
  rate
}

test "the rates for messages in README.md's table" {
  (line_rate, packet_size, calls, all, half, idle, small) = each(
    (64_000, 53, 4, 1950, 4350, 6750, 1774),
    (128_000, 101, 8, 5100, 9900, 14_700, 4609),
    (192_000, 161, 13, 7125, 15_525, 22_725, 6306),
    (384_000, 192, 27, 13_575, 30_300, 45_900, 11_896),
  )

  settings = Settings { line_rate, packet_size }
  expect Trunk.new(settings).near.load_limit / 9600 == calls
  expect [calls, calls / 2, 0].map(talkers => message_rate(settings, talkers, 1500))
    == [all, half, idle]
  expect message_rate(settings, calls, 20) == small
}
