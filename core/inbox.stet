// Puts messages back together from their pieces.

must only panic explicitly

import ./wire { MessageKind, PieceHeader, max_message_size, piece_header_size }

// `begun` has what has come of a message that runs on into later packets. It's empty if there's no
// such message, or if some of it may have been lost.
pub type Inbox { begun: List<u8> = [] } where begun.size <= max_message_size

pub fn Inbox.new() -> Inbox { Inbox {} }

// Gives up the message that has begun, since a packet is missing that may have had a piece of it.
pub fn Inbox.forget(edit self) { @begun.clear() }

// Reads what a packet has after its frames, and calls `deliver` with each message that ends there.
pub fn Inbox.read(edit self, room: [u8], deliver: fn(MessageKind, [u8])) {
  var at = 0
  while wire.read_piece_header(room[at..]) is some(header) {
    start = at + piece_header_size
    at = start + header.size
    @add(header, room[start..at], deliver)
  }
}

fn Inbox.add(edit self, header: PieceHeader, piece: [u8], deliver: fn(MessageKind, [u8])) {
  if header.is_first { @forget() } else if @begun.is_empty() { return }

  // No Sender makes a message this large, and to keep it would let packets fill our memory.
  if @begun.size + piece.size > max_message_size { return @forget() }
  @begun.extend(piece)
  if header.is_last {
    deliver(header.kind, @begun)
    @forget()
  }
}

pub fn ignore_message(_kind: MessageKind, _message: [u8]) {}
