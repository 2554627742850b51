// A slow and obvious version of the format, for tests to compare with. It shares only a type with
// the package.

import ./wire { MessageKind }

pub type FrameSize = Int where 1 <= it <= 255
pub type MessageSize = Int where 1 <= it <= 1500
pub type PacketSize = Int where 8 <= it <= 301

pub const session: u8 = 77

pub data Frame { channel: u8, bytes: List<u8> }

// The packets, and for each frame the first and the last of them that has any of its bytes.
pub data Layout { packets: List<List<u8>>, spans: List<(Int, Int)> }

// Makes frames of these channels and sizes, whose contents all differ.
pub fn frames_of(shapes: [(u8, FrameSize)]) -> List<Frame> {
  List.filled_by(shapes.size, i => {
    (channel, size) = shapes[i]
    Frame { channel, bytes: List.filled_by(size, at => u8.wrap(i * 37 + at * 11)) }
  })
}

// Lays frames out one byte at a time, in packets that are numbered from `first`.
pub fn lay_out(frames: [Frame], packet_size: Int, first: Int = 0) -> Layout {
  var packets = List<List<u8>>(), spans = List<(Int, Int)>()
  for frame in frames {
    if packets.is_empty() or packets[packets.size - 1].size + 2 > packet_size {
      packets.push(header(first + packets.size, 0))
    }

    began_in = packets.size - 1
    packets[began_in].extend([u8(frame.bytes.size), frame.channel])
    for at, byte in frame.bytes {
      if packets[packets.size - 1].size == packet_size {
        packets.push(header(first + packets.size, frame.bytes.size - at))
      }

      packets[packets.size - 1].push(byte)
    }

    spans.push((began_in, packets.size - 1))
  }

  for edit packet in packets { packet.grow_to(packet_size, 0) }
  Layout { packets, spans }
}

pub fn header(number: Int, offset: Int) -> List<u8> {
  [u8(number / 65_536 % 256), u8(number / 256 % 256), u8(number % 256), u8(offset), session]
}

pub data Message { kind: MessageKind, bytes: List<u8> }

// Makes a message whose contents differ from those of the ones with nearby numbers.
pub fn message_of(number: Int, kind: MessageKind, size: Int) -> Message {
  Message { kind, bytes: List.filled_by(size, at => u8.wrap(number * 37 + at * 11)) }
}

// The messages that wait, in one list. Only the first can have begun, and `sent` is how far.
pub data Post { waiting: List<Message> = [], sent: Int = 0 }

pub fn Post.waiting_bytes(self, kind: MessageKind) -> Int {
  total = @waiting.filter(message => message.kind == kind).sum(message => message.bytes.size)
  if @waiting.first()?.kind == kind { total - @sent } else { total }
}

// The pieces that go in this much room, laid out one byte at a time.
pub fn Post.pieces_for(edit self, room: Int) -> List<u8> {
  var out = List<u8>()
  while room - out.size >= 4 and not @waiting.is_empty() {
    if @sent == 0 { @waiting.sort_by(message => message.kind != :urgent) }
    message = @waiting[0]
    var piece = List<u8>(), flags = if @sent == 0 { 0x4000 } else { 0 }
    while out.size + 3 + piece.size < room and @sent < message.bytes.size {
      piece.push(message.bytes[@sent])
      @sent += 1
    }

    if message.kind == :urgent { flags += 0x8000 }
    if @sent == message.bytes.size {
      flags += 0x2000
      _ = @waiting.remove(0)
      @sent = 0
    }

    out.extend(concat([[u8(0)], u16(flags + piece.size).be_bytes(), piece]))
  }

  out
}
