// The codecs, lines and steps that the tests share.

import trunk { Call, Codec, Sender, Session, Settings }

pub const session: Session = 7

pub const voice = Codec { frame_size: 10, interval: 10ms }
pub const fax = Codec { frame_size: 80, interval: 10ms }
pub const wide = Codec { frame_size: 40, interval: 10ms }
pub const small_call = Codec { frame_size: 24, interval: 30ms }
pub const large_call = Codec { frame_size: 60, interval: 60ms }

// A packet takes 1 ms, and has 27 bytes after its header.
pub const small_line = Settings { line_rate: 256_000, packet_size: 32 }

// A packet takes 1 ms, and is sure to carry 27 bytes.
pub const roomier_line = Settings { line_rate: 264_000, packet_size: 33 }

// The load limit is 129,378 bit/s, and a frame from each of 13 voice calls just fills a packet.
pub const thin_line = Settings { line_rate: 192_000, packet_size: 161 }

// A packet takes 4 ms, and is sure to carry 186 bytes. The burst limit is 911 bytes.
pub const office_line = Settings { line_rate: 384_000, packet_size: 192 }

// A packet takes 14.223 ms, and the first span has room for 250 bytes.
pub const resort_line = Settings { line_rate: 144_000 }

// A packet takes 15 ms, which is the longest that's accepted.
pub const tight_line = Settings { line_rate: 128_000, packet_size: 240 }

pub fn admit_some(edit near: Sender, count: Size, codec: Codec, now: MonotonicTime) -> List<Call> {
  List.filled_by(count, _ => near.admit(codec, now))
}

// Admits calls at one moment, until one is refused as busy.
pub fn fill(edit near: Sender, codec: Codec, now: MonotonicTime) -> List<Call> {
  var calls = List<Call>()
  loop {
    calls.push(near.admit(codec, now) catch :busy { return calls })
  }
}

// Expects a call with frames of this size to be the largest that there's room for, and admits it.
pub fn expect_room_for_just(edit near: Sender, frame_size: Int, now: MonotonicTime) {
  load = near.estimated_load(now)
  expect near.admit(Codec { ..large_call, frame_size: frame_size + 1 }, now) fails :busy
  expect near.estimated_load(now) == load
  expect near.admit(Codec { ..large_call, frame_size }, now) succeeds
}

// A packet, when it was due, how many of the messages' own bytes it had, and how many of padding.
pub data Sent { packet: List<u8>, due: MonotonicTime, carried: Int, padding: Int }

// Polls at the moment that the next packet is due, and expects to get it.
pub fn poll_on_time(edit near: Sender) -> Sent {
  due = near.next_due() else panic("nothing is due")
  waiting = message_bytes_in(near)
  padding = near.counts().padding_bytes
  var packet = List.filled(near.packet_size(), u8(0xee))
  expect near.poll(edit packet, due)
  carried = waiting - message_bytes_in(near)
  Sent { packet, due, carried, padding: near.counts().padding_bytes - padding }
}

fn message_bytes_in(near: Sender) -> Int {
  near.waiting_bytes(:urgent) + near.waiting_bytes(:ordinary)
}

// Polls on time until nothing is waiting.
pub fn drain(edit near: Sender) -> List<Sent> {
  var sent = List<Sent>()
  while near.next_due() is not none { sent.push(poll_on_time(edit near)) }
  sent
}
