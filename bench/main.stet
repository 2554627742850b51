// Times both ends, with every channel talking, at the extremes of the frame and packet sizes. Then
// times messages in the same way.

import trunk { Codec, FrameSize, PacketSize, Receiver, Sender, Settings }

const session = 0
const calls = 256
const rounds = 20_000

fn time(frame_size: FrameSize, packet_size: PacketSize) {
  var near = Sender.new(Settings { line_rate: 100_000_000, packet_size, max_wait: 100ms }, session)
  var far = Receiver.new(packet_size, session), packet = List.filled(packet_size, u8(0)), heard = 0
  start = Clock.monotonic()
  open = List.filled_by(calls, _ => near.admit(Codec { frame_size, interval: 100ms }, start))
  for call in open { far.open(call) }

  frame = List.filled(frame_size, u8(0x5a))
  for round in 0..rounds {
    now = start + 100ms * round
    for call in open { near.send(call, frame, now) }
    while near.next_due() is some(due) {
      if near.poll(edit packet, due) {
        far.receive(packet, (_, bytes) => { heard += bytes.size })
      }
    }
  }

  if heard != calls * rounds * frame_size { panic("a frame was lost on a perfect line") }
  nanoseconds = (Clock.monotonic() - start).micros() * 1000 / (calls * rounds)
  Console.print("{frame_size}-byte frames in {packet_size}-byte packets: {nanoseconds} ns a frame")
}

// All the messages are waiting before the first packet goes.
fn time_messages(size: Size, packet_size: PacketSize) {
  max_waiting_bytes = 1_500_000
  settings = Settings { line_rate: 100_000_000, packet_size, max_waiting_bytes }
  var near = Sender.new(settings, session), far = Receiver.new(packet_size, session)
  var packet = List.filled(packet_size, u8(0)), heard = 0
  message = List.filled(size, u8(0x5a))
  count = max_waiting_bytes / size
  start = Clock.monotonic()
  for _ in 0..count { near.send_message(:ordinary, message, start) }
  while near.next_due() is some(due) {
    if near.poll(edit packet, due) {
      far.receive(packet, (_, _) => {}, (_, bytes) => { heard += bytes.size })
    }
  }

  if heard != count * size { panic("a message was lost on a perfect line") }
  nanoseconds = (Clock.monotonic() - start).micros() * 1000 / count
  Console.print("{size}-byte messages in {packet_size}-byte packets: {nanoseconds} ns a message")
}

fn main() {
  for (frame_size, packet_size) in [(10, 256), (1, 8), (1, 65_535), (255, 8), (255, 65_535)] {
    time(frame_size, packet_size)
  }

  for (size, packet_size) in [(1500, 256), (1, 9), (1, 65_535), (1500, 9), (1500, 65_535)] {
    time_messages(size, packet_size)
  }
}
