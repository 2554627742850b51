// The messages that wait for the line, and the cutting of them into pieces.

must only panic explicitly

import ./proof_only/message_ledger { Message, MessageLedger, Piece, spells }
import ./wire { MessageKind, PieceHeader, max_message_size, piece_header_size }

type Contents = List<u8> where 1 <= it.size <= max_message_size

// The messages of one kind, oldest first.
type Lane {
  kind: MessageKind,
  messages: Deque<Contents> = Deque(),
  // How many bytes of the first message are in packets already.
  sent: Size = 0,
  // How many bytes of them all aren't.
  waiting: Size = 0,
  queued: ProofOnly<[[u8]]> = proof_only([]),
}
  claim @queued.size == @messages.size and every i in 0..@queued.size { @queued[i] == @messages[i] }
  claim @waiting == @queued.sum(message => message.size) - @sent
  claim if @queued.is_empty() { @sent == 0 } else { @sent < @queued[0].size }

pub type Outbox { urgent: Lane, ordinary: Lane, pub readonly ledger: ProofOnly<MessageLedger> }
  claim @urgent.kind == :urgent and @ordinary.kind == :ordinary
  claim @ledger.is_sound()
  // Each message that was accepted has gone whole or is still waiting, in the order that they came.
  claim @ledger.finished(:urgent) + @urgent.queued == @ledger.urgent
  claim @ledger.finished(:ordinary) + @ordinary.queued == @ledger.ordinary
  claim is_where_it_left_off(@urgent, @ledger) and is_where_it_left_off(@ordinary, @ledger)

spec fn is_where_it_left_off(lane: Lane, ledger: MessageLedger) -> Bool {
  if ledger.unfinished_at(ledger.pieces.size) is some(piece) and piece.message.kind == lane.kind {
    lane.sent == piece.to and lane.queued.size > 0 and lane.queued[0] == piece.message.bytes
  } else {
    lane.sent == 0
  }
}

pub fn Outbox.new() -> Outbox {
  Outbox {
    urgent: Lane { kind: :urgent },
    ordinary: Lane { kind: :ordinary },
    ledger: proof_only(MessageLedger {}),
  }
}

pub fn Outbox.is_empty(self) -> Bool {
  claim result
    == (@ledger.finished(:urgent) == @ledger.urgent
      and @ledger.finished(:ordinary) == @ledger.ordinary)

  @urgent.waiting == 0 and @ordinary.waiting == 0
}

pub fn Outbox.waiting_bytes(self, kind: MessageKind) -> Size {
  claim result == @ledger.bytes_waiting(kind)
  claim (result == 0) == (@ledger.finished(kind) == @ledger.accepted(kind))

  if kind == :urgent { @urgent.waiting } else { @ordinary.waiting }
}

pub fn Outbox.push(edit self, kind: MessageKind, message: [u8]) {
  require 1 <= message.size <= max_message_size
  claim @ledger == (old @ledger).with_message(kind, message)

  edit lane = if kind == :urgent { @urgent } else { @ordinary }
  lane.push(message)
  @ledger = proof_only(@ledger.with_message(kind, message))
}

// Fills the room with as many pieces as fit, and then with zeros. Returns what the pieces took.
pub fn Outbox.fill(edit self, edit room: [u8]) -> Size {
  proved require @ledger.is_settled()
  claim @ledger.is_settled() and @ledger.adds_room(old @ledger)
  claim @ledger.rooms.last() is some(last)
    and last.bytes == room
    and result == @ledger.used(last, last.to)
  claim result <= room.size and (room.size == 0 or room[0] == 0)
  claim room.size - result < 4 or @is_empty()
  claim (result > 0) == (room.size >= 4 and not (old self).is_empty())
  claim (result > 0) == (@ledger.pieces.size > old @ledger.pieces.size)

  // Voice fills most packets of a busy line.
  if room.is_empty() {
    @ledger = proof_only(@ledger.with_room(room))
    return 0
  }

  var used = 0
  while room.size - used > piece_header_size and not @is_empty() {
    invariant @ledger.adds_pieces(old @ledger) and @ledger.rooms == old @ledger.rooms
    invariant @ledger.has_pieces(@ledger.rooms.size, @ledger.next_room(room))
    invariant used == @ledger.used(@ledger.next_room(room), @ledger.pieces.size)
    invariant (used > 0) == (@ledger.pieces.size > old @ledger.pieces.size)
    invariant if used == 0 {
      @is_empty() == (old self).is_empty()
    } else {
      room.size >= 4 and not (old self).is_empty()
    }

    used = @write_piece(edit room, used)
  }

  room[used..].fill(0)
  @ledger = proof_only(@ledger.with_room(room))
  used
}

// Writes the next piece at this place in the room, and returns where it ends.
fn Outbox.write_piece(edit self, edit room: [u8], start: Size) -> Size {
  require room.size - start > piece_header_size and not @is_empty()
  claim @ledger.pieces.last() is some(piece)
    and @ledger == (old @ledger).with_piece(piece)
    and piece.start == start
    and piece.end() == result
    and spells(room, piece)
    and (piece.from > 0 or piece.began_in == @ledger.rooms.size)
  claim room[..start] == old room[..start]

  // No ordinary message begins while an urgent one waits.
  claim if @ledger.pieces.last() is some(piece) and piece.from == 0 {
    piece.message.kind == :urgent or (old self).waiting_bytes(:urgent) == 0
  }

  // A message that has begun is finished first, so that the far end only ever has one to keep.
  edit lane = if @ordinary.sent > 0 or @urgent.waiting == 0 { @ordinary } else { @urgent }
  spec message = Message { kind: lane.kind, bytes: lane.queued[0] }
  size = lane.cut(edit room[start..])
  @ledger = proof_only(@ledger.with_piece(@ledger.next_piece(message, size, start)))
  start + piece_header_size + size
}

fn Lane.push(edit self, message: [u8]) {
  require 1 <= message.size <= max_message_size

  @messages.push_back(message)
  @waiting = Size.of(@waiting + message.size) else panic("the limit on waiting bytes is a Size")
  @queued = proof_only(@queued + [message])
}

// Writes a piece with as much of the first message as fits, and returns how much that is.
fn Lane.cut(edit self, edit room: [u8]) -> Size {
  require room.size > piece_header_size
  proved require @waiting > 0
  spec whole = old @queued[0]
  spec to = old @sent + result
  claim result == min(whole.size - old @sent, room.size - 3) and @kind == old @kind
  claim spells(room, Piece {
    message: Message { kind: @kind, bytes: whole },
    from: old @sent,
    to,
    start: 0,
    began_in: 0,
  })

  claim if to == whole.size {
    @queued == old @queued[1..] and @sent == 0
  } else {
    @queued == old @queued and @sent == to
  }

  rest = @messages[0][@sent..]
  size = min(rest.size, room.size - piece_header_size)
  header = PieceHeader { kind: @kind, is_first: @sent == 0, is_last: size == rest.size, size }
  wire.write_piece_header(edit room, header)
  room[piece_header_size..piece_header_size + size].copy_from(rest[..size])

  @waiting -= size
  @sent += size
  if header.is_last {
    @messages.pop_front()
    @sent = 0
    @queued = proof_only(@queued[1..])
  }

  size
}
