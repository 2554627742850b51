// Rule 8: what a pair does with the packets and Calls of the pair before a restart, or of the other
// direction.

import trunk { Arrival, Call, Codec, Receiver, Sender, Settings, WrongSize }
import ./helpers { drain, office_line, session, small_line, voice }

// Sends a frame, and returns the packets that carry it.
fn say(edit near: Sender, call: Call, words: Str, now: MonotonicTime) -> List<List<u8>> {
  expect near.send(call, words, now) == :queued
  drain(edit near).map(sent => sent.packet)
}

// How a packet arrived, and the frames that it delivered.
fn hear(edit far: Receiver, packet: [u8]) -> (Arrival, List<Text>) {
  var frames = List<Text>()
  arrival = far.receive(packet, (_, frame) => frames.push(frame.utf8_lossy()))
  (arrival, frames)
}

test "the old Sender's packet isn't played to a new call, and doesn't silence it" {
  start = Clock.monotonic()
  var former = Sender.new(office_line, 1), last_packet = List<u8>()
  guest = former.admit(voice, start)
  for i in 0..5001 {
    last_packet = say(edit former, guest, "my card is", start + i * 20ms)[0]
  }

  expect former.counts().packets == 5001

  now = start + 2m
  var near = Sender.new(office_line, 2), far = Receiver.new(192, 2)
  call = near.admit(voice, now)
  expect far.open(call)
  expect hear(edit far, last_packet) == (:other_session, [])
  for i in 0..100 {
    packets = say(edit near, call, "hola {i}", now + i * 20ms)
    expect hear(edit far, packets[0]) == (:in_order, ["hola {i}"])
  }

  expect far.stray_frames == 0
}

test "the old Sender's packet doesn't damage a frame that's half received" {
  now = Clock.monotonic()
  codec = Codec { frame_size: 40, interval: 40ms }
  var former = Sender.new(small_line, 1)
  var near = Sender.new(small_line, 2)
  var far = Receiver.new(32, 2)
  guest = former.admit(codec, now)
  call = near.admit(codec, now)
  expect far.open(call)
  theirs = say(edit former, guest, "x".repeat(40), now)
  ours = say(edit near, call, "o".repeat(40), now)
  expect theirs.size == 2 and ours.size == 2

  expect hear(edit far, ours[0]) == (:in_order, [])
  expect hear(edit far, theirs[1]) == (:other_session, [])
  expect hear(edit far, theirs[1][..31]) fails WrongSize { size: 31, expected: 32 }
  expect hear(edit far, ours[1]) == (:in_order, ["o".repeat(40)])
}

test "another Sender's Call can't be opened, and closing it closes nothing" {
  now = Clock.monotonic()
  var former = Sender.new(small_line, 1)
  var near = Sender.new(small_line, 2)
  var far = Receiver.new(32, 2)
  guest = former.admit(voice, now)
  call = near.admit(voice, now)

  far.close(guest)
  expect far.open(call)
  expect not far.open(guest)
  far.close(guest)
  expect hear(edit far, say(edit near, call, "hola", now)[0]) == (:in_order, ["hola"])
}

test "opening another Sender's Call doesn't make this one's packets late" {
  now = Clock.monotonic()
  var near = Sender.new(small_line, 2), far = Receiver.new(32, 2)
  call = near.admit(voice, now)
  expect far.open(call)
  expect not far.open(Call { session: 1, id: 9, channel: 0, first_packet: 5_000_000 })
  expect hear(edit far, say(edit near, call, "hola", now)[0]) == (:in_order, ["hola"])
}

test "another Sender's first Call can't speak in this one's first, or end it" {
  now = Clock.monotonic()
  var back = Sender.new(small_line, 1), near = Sender.new(small_line, 2), far = Receiver.new(32, 2)
  guest = back.admit(voice, now)
  call = near.admit(voice, now)
  expect far.open(call)

  match each(0..3) {
    0 => expect near.send(guest, "my card is", now) fails :call_ended
    1 => near.hang_up(guest)
    else => near.release(guest)
  }

  expect near.estimated_load(now) == 9600
  expect hear(edit far, say(edit near, call, "hola", now)[0]) == (:in_order, ["hola"])
}
