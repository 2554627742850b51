import ./plain { Frame, FrameSize, MessageSize, PacketSize, Post, session }

type Fate = arrives | is_lost | arrives_twice

fn Unpacker.frames_in(edit self, packets: [List<u8>]) -> List<Frame> {
  var frames = List<Frame>()
  for packet in packets {
    _ = @unpack(packet, (_, source, bytes) => frames.push(Frame { channel: source.channel, bytes }))
  }

  frames
}

fn Unpacker.arrival_of(edit self, number: Int) -> Arrival {
  @unpack(plain.lay_out(plain.frames_of([(0, 1)]), 9, number).packets[0], (_, _, _) => {})
}

// Checks that exactly those frames arrive that had no byte in a lost packet.
fn expect_only_touched_frames_lost(frames: [Frame], size: Int, fate_of: fn(Int) -> Fate) {
  first = (1 << 24) - 2
  layout = plain.lay_out(frames, size, first)
  var arrived = List<List<u8>>(), spared = List<Frame>()
  for i, packet in layout.packets {
    if fate_of(i) != :is_lost { arrived.push(packet) }
    if fate_of(i) == :arrives_twice { arrived.push(packet) }
  }

  for i, (from, to) in layout.spans {
    if every packet in from..=to { fate_of(packet) != :is_lost } { spared.push(frames[i]) }
  }

  var unpacker = Unpacker { next_number: first }
  expect unpacker.frames_in(arrived) == spared
}

test "a loss damages only the frames that it touches" (
  shapes: List<(u8, FrameSize)>,
  size: PacketSize,
  fates: List<Fate>,
) {
  expect_only_touched_frames_lost(plain.frames_of(shapes), size, i => fates.get(i) else :arrives)
}

// With frames of one size, the offset after a loss often is just what the receiver was waiting for.
test "no pattern of losses splices two frames together" {
  frames = plain.frames_of([(1, 6), (2, 6), (3, 6), (4, 6), (5, 6)])
  for size in [10, 11, 12, 17] {
    for pattern in 0..256 {
      expect_only_touched_frames_lost(frames, size, i => {
        if (pattern >> i) & 1 == 1 { :is_lost } else { :arrives }
      })
    }
  }
}

test "the largest frames go through the smallest packets" {
  expect_only_touched_frames_lost(plain.frames_of([(0, 255), (255, 255)]), 8, _ => :arrives)
}

test "a frame that the sender gave up on is left out" {
  var unpacker = Unpacker.new()
  frames =
    unpacker.frames_in([[0, 0, 0, 0, session, 5, 1, 10, 11], [0, 0, 1, 0, session, 1, 2, 20, 0]])
  expect frames == [Frame { channel: 2, bytes: [20] }]
}

test "losses are counted, and late packets ignored" {
  var unpacker = Unpacker.new()
  expect unpacker.arrival_of(0) == :in_order
  expect unpacker.arrival_of(3) == :after_loss(2)
  expect unpacker.arrival_of(2) == :stale
  expect unpacker.arrival_of(3) == :stale
  expect unpacker.arrival_of(4) == :in_order
  expect unpacker.arrival_of(5 + (1 << 23)) == :stale
  expect unpacker.arrival_of(4 + (1 << 23)) == :after_loss((1 << 23) - 1)
}

test "a receiver that's far behind catches up" {
  number = each(1 << 23, 1 << 24, (5 << 24) + 17)
  var unpacker = Unpacker.new()
  unpacker.catch_up(number + 3)
  expect unpacker.arrival_of(number) is :after_loss(_)
  expect unpacker.next_number == number + 1
  unpacker.catch_up(0)
  expect unpacker.arrival_of(number + 1) == :in_order
}

test "any bytes can be unpacked" (payloads: List<(u8, [u8; 8])>) {
  var unpacker = Unpacker.new()
  for number, (offset, payload) in payloads {
    packet = concat([u32(number * 256 + Int(offset)).be_bytes(), [session], payload])
    expect unpacker.unpack(packet, (_, _, bytes) => { expect bytes.size > 0 }) == :in_order
  }
}

fn Unpacker.messages_in(edit self, number: Int, payload: [u8]) -> List<plain.Message> {
  var messages = List<plain.Message>()
  _ = @unpack(
    plain.header(number, 0) + payload,
    (_, _, _) => panic("a piece was played"),
    (kind, bytes) => { messages.push(plain.Message { kind, bytes }) },
  )

  messages
}

type Room = Int where 4 <= it <= 2000

test "a loss damages only the messages that it touches" (
  shapes: List<(MessageKind, MessageSize)>,
  room: Room,
  fates: List<Fate>,
) {
  var post = Post {}, unpacker = Unpacker.new(), number = 0, is_intact = true
  for i, (kind, size) in shapes { post.waiting.push(plain.message_of(i, kind, size)) }
  post.waiting.sort_by(message => message.kind != :urgent)
  all = post.waiting
  while not post.waiting.is_empty() {
    first = all.size - post.waiting.size
    var payload = post.pieces_for(room)
    payload.grow_to(room, 0)
    ended = all[first..all.size - post.waiting.size]
    fate = fates.get(number) else :arrives
    if fate != :is_lost {
      expect unpacker.messages_in(number, payload)
        == if is_intact { ended } else { ended.last_items(max(ended.size - 1, 0)) }
    }

    if fate == :arrives_twice { expect unpacker.messages_in(number, payload).is_empty() }
    is_intact = post.sent == 0 or fate != :is_lost and (is_intact or not ended.is_empty())
    number += 1
  }
}

test "packets that are skipped by catching up count as lost to a message" {
  var unpacker = Unpacker.new()
  expect unpacker.messages_in(0, [0, 0x40, 1, 10]).is_empty()
  unpacker.catch_up((1 << 22) + 5)
  expect unpacker.next_number == 5 and unpacker.messages_in(5, [0, 0x20, 1, 20]).is_empty()
}

test "a frame's voice isn't taken for a piece" {
  var unpacker = Unpacker.new(), messages = 0
  piece: List<u8> = [0, 0x60, 1, 10]
  packets =
    plain.lay_out([Frame { channel: 0, bytes: piece + piece + piece + piece }], each(9..24)).packets
  for packet in packets[each(0, packets.size - 1)..] {
    _ = unpacker.unpack(packet, (_, _, _) => {}, (_, _) => { messages += 1 })
  }

  expect messages == 0
}

test "pieces that no Sender makes deliver nothing, and don't harm the next message" {
  var unpacker = Unpacker.new()
  bad: List<u8> = match each(0..4) {
    0 => [0, 0x60, 2, 10]  // It runs past the end of the packet.
    1 => [0, 0x60, 0, 0]
    2 => concat([[u8(0), 0x65, 0xdd], [u8(7); 1501]])
    else => concat([[u8(0), 0x45, 0xdc], [u8(7); 1500], [u8(0), 0x20, 1, 7]])
  }

  expect unpacker.messages_in(0, bad).is_empty()
  expect unpacker.messages_in(1, [0, 0xe0, 1, 10]) == [plain.Message { kind: :urgent, bytes: [10] }]
}
