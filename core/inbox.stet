// Puts messages back together from their pieces.

must only panic explicitly

import ./proof_only/message_ledger { Message }
import ./proof_only/reading { FoundPiece, begun_after, first_piece, joined, messages_in }
import ./wire { MessageKind, PieceHeader, max_message_size, piece_header_size }

pub type Inbox {
  // What has come of a message that runs on into later packets. It's empty if there's no such
  // message, or if some of it may have been lost.
  pub readonly begun: List<u8> = [],
  // Every message that has been delivered, in order.
  pub readonly handed_over: ProofOnly<[Message]> = proof_only([]),
} where begun.size <= max_message_size

pub fn Inbox.new() -> Inbox { Inbox {} }

// Gives up the message that has begun, since a packet is missing that may have had a piece of it.
pub fn Inbox.forget(edit self) { @begun.clear() }

// Reads what a packet has after its frames, and calls `deliver` with each message that ends there.
pub fn Inbox.read(edit self, room: [u8], deliver: fn(MessageKind, [u8])) {
  claim @handed_over == old @handed_over + messages_in(room, old @begun)
  claim @begun == begun_after(room, old @begun)

  var at = 0
  while wire.read_piece_header(room[at..]) is some(header) {
    invariant 0 <= at <= room.size
    invariant @handed_over + messages_in(room[at..], @begun)
      == old @handed_over + messages_in(room, old @begun)
    invariant begun_after(room[at..], @begun) == begun_after(room, old @begun)

    start = at + piece_header_size
    at = start + header.size
    @add(header, room[start..at], deliver)
  }
}

fn Inbox.add(edit self, header: PieceHeader, piece: [u8], deliver: fn(MessageKind, [u8])) {
  if header.is_first { @forget() } else if @begun.is_empty() { return }

  // No Sender makes a message this large, and to keep it would let packets fill our memory.
  if @begun.size + piece.size > max_message_size { return @forget() }
  @begun.extend(piece)
  if header.is_last {
    hand_over(header.kind, @begun, deliver, edit @handed_over)
    @forget()
  }
}

// A claim can't see the calls of a closure, so `deliver` is called only here, and each is recorded.
fn hand_over(
  kind: MessageKind,
  bytes: [u8],
  deliver: fn(MessageKind, [u8]),
  edit handed_over: ProofOnly<[Message]>,
) {
  deliver(kind, bytes)
  handed_over = proof_only(handed_over + [Message { kind, bytes }])
}

pub fn ignore_message(_kind: MessageKind, _message: [u8]) {}
