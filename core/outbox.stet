// The messages that wait for the line, and the cutting of them into pieces.

must only panic explicitly

import ./wire { MessageKind, PieceHeader, max_message_size, piece_header_size }

type Contents = List<u8> where 1 <= it.size <= max_message_size

// The messages of one kind, oldest first.
type Lane {
  kind: MessageKind,
  messages: Deque<Contents> = Deque(),
  // How many bytes of the first message are in packets already.
  sent: Size = 0,
  // How many bytes of them all aren't.
  waiting: Size = 0,
}

pub type Outbox { urgent: Lane, ordinary: Lane }

pub fn Outbox.new() -> Outbox {
  Outbox { urgent: Lane { kind: :urgent }, ordinary: Lane { kind: :ordinary } }
}

pub fn Outbox.is_empty(self) -> Bool { @urgent.waiting == 0 and @ordinary.waiting == 0 }

pub fn Outbox.waiting_bytes(self, kind: MessageKind) -> Size {
  if kind == :urgent { @urgent.waiting } else { @ordinary.waiting }
}

pub fn Outbox.push(edit self, kind: MessageKind, message: [u8]) {
  require 1 <= message.size <= max_message_size

  edit lane = if kind == :urgent { @urgent } else { @ordinary }
  lane.messages.push_back(message)
  lane.waiting += message.size
}

// Fills the room with as many pieces as fit, and then with zeros. Returns what the pieces took.
pub fn Outbox.fill(edit self, edit room: [u8]) -> Size {
  // Voice fills most packets of a busy line.
  if room.is_empty() { return 0 }

  var used = 0
  while room.size - used > piece_header_size and not @is_empty() {
    // A message that has begun is finished first, so that the far end only ever has one to keep.
    edit lane = if @ordinary.sent > 0 or @urgent.waiting == 0 { @ordinary } else { @urgent }
    used += lane.write_piece(edit room[used..])
  }

  room[used..].fill(0)
  used
}

// Writes as much of the first message as fits, and returns the piece's size with its header.
fn Lane.write_piece(edit self, edit room: [u8]) -> Size {
  require room.size > piece_header_size and @waiting > 0

  rest = @messages[0][@sent..]
  size = min(rest.size, room.size - piece_header_size)
  header = PieceHeader { kind: @kind, is_first: @sent == 0, is_last: size == rest.size, size }
  wire.write_piece_header(edit room, header)
  room[piece_header_size..piece_header_size + size].copy_from(rest[..size])

  @waiting -= size
  @sent += size
  if header.is_last {
    @messages.pop_front()
    @sent = 0
  }

  piece_header_size + size
}
