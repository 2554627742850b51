// Times both ends, with every channel talking, at the extremes of the frame and packet sizes.

import trunk { Codec, FrameSize, PacketSize, Receiver, Sender, Settings }

const session = 0
const calls = 256
const rounds = 20_000

fn time(frame_size: FrameSize, packet_size: PacketSize) {
  var near = Sender.new(Settings { line_rate: 100_000_000, packet_size, max_wait: 100ms }, session)
  var far = Receiver.new(packet_size, session), packet = List.filled(packet_size, u8(0)), heard = 0
  start = Clock.monotonic()
  open = List.filled_by(calls, _ => near.admit(Codec { frame_size, interval: 100ms }, start))
  for call in open { far.open(call) }

  frame = List.filled(frame_size, u8(0x5a))
  for round in 0..rounds {
    now = start + 100ms * round
    for call in open { near.send(call, frame, now) }
    while near.next_due() is some(due) {
      if near.poll(edit packet, due) {
        far.receive(packet, (_, bytes) => { heard += bytes.size })
      }
    }
  }

  if heard != calls * rounds * frame_size { panic("a frame was lost on a perfect line") }
  nanoseconds = (Clock.monotonic() - start).micros() * 1000 / (calls * rounds)
  Console.print("{frame_size}-byte frames in {packet_size}-byte packets: {nanoseconds} ns a frame")
}

fn main() {
  for (frame_size, packet_size) in [(10, 256), (1, 8), (1, 65_535), (255, 8), (255, 65_535)] {
    time(frame_size, packet_size)
  }
}
