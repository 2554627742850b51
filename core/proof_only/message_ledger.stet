// A record of every message that a sender has accepted, and of the pieces that it has cut them
// into. Like ledger.stet, it's only for proofs, and states wire.stet's format with none of the
// code.

import ../wire { MessageKind }

pub spec data Message { kind: MessageKind, bytes: [u8] }

// A message's bytes from `from` to `to`. Its header is at `start` in its room, and the message's
// first piece was in the packet whose number is `began_in`.
pub spec data Piece { message: Message, from: Int, to: Int, start: Int, began_in: Int }

pub spec fn Piece.is_last(self) -> Bool { @to == @message.bytes.size }

pub spec fn Piece.end(self) -> Int { @start + 3 + @to - @from }

// What voice left of a packet, and the positions of its pieces among all that there have been.
pub spec data Room { bytes: [u8], from: Int, to: Int }

// There's a room for each packet, even if it has no bytes.
pub spec data MessageLedger {
  urgent: [[u8]] = [],
  ordinary: [[u8]] = [],
  pieces: [Piece] = [],
  rooms: [Room] = [],
}

pub spec fn MessageLedger.accepted(self, kind: MessageKind) -> [[u8]] {
  if kind == :urgent { @urgent } else { @ordinary }
}

// The messages of this kind whose last piece has gone, in the order that they went.
pub spec fn MessageLedger.finished(self, kind: MessageKind) -> [[u8]] {
  @pieces
    .filter(piece => piece.is_last() and piece.message.kind == kind)
    .map(piece => piece.message.bytes)
}

// The bytes of this kind's messages that are in no piece.
pub spec fn MessageLedger.bytes_waiting(self, kind: MessageKind) -> Int {
  begun = @unfinished_at(@pieces.size)
  @accepted(kind).sum(message => message.size)
    - @finished(kind).sum(message => message.size)
    - if begun is some(piece) and piece.message.kind == kind { piece.to } else { 0 }
}

// The piece just before this position, if its message goes on.
pub spec fn MessageLedger.unfinished_at(self, position: Int) -> Piece? {
  piece = try @pieces.get(position - 1)
  if piece.is_last() { none } else { some(piece) }
}

// How many pieces the packets before this one had.
pub spec fn MessageLedger.pieces_before(self, number: Int) -> Int {
  @rooms.get(number - 1)?.to else 0
}

pub spec fn MessageLedger.is_sound(self) -> Bool {
  opaque
  every i, piece in @pieces { @follows(i, piece) and piece.began_in <= @rooms.size }
    and every number, room in @rooms { @is_room(number, room) }
}

// Whether every piece is in a room, as it is except while a packet is being written.
pub spec fn MessageLedger.is_settled(self) -> Bool { @pieces_before(@rooms.size) == @pieces.size }

// Whether this piece takes up the message that has begun, or begins one if none has.
pub spec fn MessageLedger.follows(self, position: Int, piece: Piece) -> Bool {
  0 <= piece.from < piece.to <= piece.message.bytes.size <= 1500
    and if @unfinished_at(position) is some(earlier) {
      piece.message == earlier.message
        and piece.from == earlier.to
        and piece.began_in == earlier.began_in
    } else {
      piece.from == 0
    }
}

// Whether a room has the next pieces, one after another, and then only padding.
pub spec fn MessageLedger.is_room(self, number: Int, room: Room) -> Bool {
  0 <= number <= @rooms.size
    and room.from == @pieces_before(number)
    and @has_pieces(number, room)
    and every earlier in 0..number { @rooms[earlier].to <= room.from }
    and every i in 0..room.to { @pieces[i].began_in <= number }
    and every at in @used(room, room.to)..room.bytes.size { room.bytes[at] == 0 }
}

pub spec fn MessageLedger.has_pieces(self, number: Int, room: Room) -> Bool {
  0 <= room.from <= room.to <= @pieces.size
    and 0 <= @used(room, room.to) <= room.bytes.size
    and every i in room.from..room.to {
      piece = @pieces[i]
      piece.start == @used(room, i)
        and piece.end() <= @used(room, room.to)
        and spells(room.bytes, piece)
        and (piece.from > 0 or piece.began_in == number)
    }
}

// How much of a room is taken by its pieces before this position.
pub spec fn MessageLedger.used(self, room: Room, position: Int) -> Int {
  if position > room.from and @pieces.get(position - 1) is some(piece) { piece.end() } else { 0 }
}

// Whether a room has this piece's header and its bytes, and the piece is as large as fits.
pub spec fn spells(room: [u8], piece: Piece) -> Bool {
  Piece { message, from, to, start, .. } = piece
  0 <= from < to <= message.bytes.size
    and 0 <= start
    and piece.end() <= room.size
    and (piece.is_last() or piece.end() == room.size)
    and room[start] == 0
    and room[start + 1] == flags(message.kind, from == 0, piece.is_last()) + (to - from) / 256
    and room[start + 2] == (to - from) % 256
    and room[start + 3..piece.end()] == message.bytes[from..to]
}

pub spec fn flags(kind: MessageKind, is_first: Bool, is_last: Bool) -> Int {
  (if kind == :urgent { 128 } else { 0 })
    + (if is_first { 64 } else { 0 })
    + (if is_last { 32 } else { 0 })
}

pub spec fn MessageLedger.with_message(self, kind: MessageKind, bytes: [u8]) -> MessageLedger {
  claim if @is_sound() { result.is_sound() }

  if kind == :urgent {
    MessageLedger { ..self, urgent: @urgent + [bytes] }
  } else {
    MessageLedger { ..self, ordinary: @ordinary + [bytes] }
  }
}

// The next piece, if it has this much of a message and goes at this place in the next room.
pub spec fn MessageLedger.next_piece(self, message: Message, size: Int, start: Int) -> Piece {
  if @unfinished_at(@pieces.size) is some(earlier) {
    Piece { message, from: earlier.to, to: earlier.to + size, start, began_in: earlier.began_in }
  } else {
    Piece { message, from: 0, to: size, start, began_in: @rooms.size }
  }
}

pub spec fn MessageLedger.with_piece(self, piece: Piece) -> MessageLedger {
  claim if @is_sound() and @follows(@pieces.size, piece) and piece.began_in <= @rooms.size {
    result.is_sound()
  }

  MessageLedger { ..self, pieces: @pieces + [piece] }
}

// The next room, with the pieces that are in none yet.
pub spec fn MessageLedger.next_room(self, bytes: [u8]) -> Room {
  Room { bytes, from: @pieces_before(@rooms.size), to: @pieces.size }
}

pub spec fn MessageLedger.with_room(self, bytes: [u8]) -> MessageLedger {
  claim if @is_sound() and @is_room(@rooms.size, @next_room(bytes)) { result.is_sound() }

  MessageLedger { ..self, rooms: @rooms + [@next_room(bytes)] }
}

// Whether this ledger is an earlier one with more pieces, and nothing else changed.
pub spec fn MessageLedger.adds_pieces(self, earlier: MessageLedger) -> Bool {
  @urgent == earlier.urgent
    and @ordinary == earlier.ordinary
    and earlier.pieces.is_prefix_of(@pieces)
}

// Whether it has just one more room too.
pub spec fn MessageLedger.adds_room(self, earlier: MessageLedger) -> Bool {
  @adds_pieces(earlier) and @rooms.last() is some(room) and @rooms == earlier.rooms + [room]
}
