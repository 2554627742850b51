import ./plain { Frame, FrameSize, PacketSize, session }

// These frames are of no call, since only proofs read a call's id.
fn Packer.push_frame(edit self, channel: u8, frame: [u8], now: MonotonicTime) {
  @push(channel, frame, now, call: proof_only(0))
}

fn Packer.next(edit self, packet_size: Size) -> List<u8> {
  var packet = List.filled(packet_size, u8(0xee))
  _ = @pack(edit packet)
  packet
}

test "the format, worked by hand" {
  var packer = Packer.new(session)
  packer.push_frame(7, [10, 11], Clock.monotonic())
  packer.push_frame(0, [20, 21, 22, 23, 24, 25, 26, 27, 28, 29, 30, 31], Clock.monotonic())
  packer.push_frame(9, [40, 41, 42], Clock.monotonic())
  packer.push_frame(7, [50], Clock.monotonic())
  expect packer.next(13) == [0, 0, 0, 0, session, 2, 7, 10, 11, 12, 0, 20, 21]
  expect packer.next(13) == [0, 0, 1, 10, session, 22, 23, 24, 25, 26, 27, 28, 29]

  // The one byte that's left is too few for a header.
  expect packer.next(13) == [0, 0, 2, 2, session, 30, 31, 3, 9, 40, 41, 42, 0]
  expect packer.next(13) == [0, 0, 3, 0, session, 1, 7, 50, 0, 0, 0, 0, 0]
  expect packer.backlog() == 0
}

test "packing matches the plain version" (shapes: List<(u8, FrameSize)>, size: PacketSize) {
  frames = plain.frames_of(shapes)

  // The numbers start just before they wrap.
  first = (1 << 24) - 2
  var packer = Packer { ..Packer.new(session), next_number: first }, packets = List<List<u8>>()
  for frame in frames {
    packer.push_frame(frame.channel, frame.bytes, Clock.monotonic())
    while packer.backlog() >= size { packets.push(packer.next(size)) }
  }

  while packer.backlog() > 0 { packets.push(packer.next(size)) }
  expect packets == plain.lay_out(frames, size, first).packets
}

test "dropping a frame that was partly sent leaves the next one whole" {
  start = Clock.monotonic()
  var packer = Packer.new(session)
  packer.push_frame(1, [10, 11, 12, 13, 14], start)
  packer.push_frame(2, [20], start + 1us)
  expect packer.drop_older_than(start) == 0
  expect packer.next(9) == [0, 0, 0, 0, session, 5, 1, 10, 11]
  expect packer.drop_older_than(start + 1us) == 1
  expect packer.next(9) == [0, 0, 1, 0, session, 1, 2, 20, 0]
}
