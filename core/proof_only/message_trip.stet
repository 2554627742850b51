// What reading.stet finds in the rooms of a message ledger: every message that lost no packet, and
// no other.

import ./message_ledger { MessageLedger, Piece, spells }
import ./reading { FoundPiece, Reader, begun_after, first_piece, messages_in, left_by_voice }

// Whether every packet arrived from the one where this piece's message began until this number.
spec fn is_unbroken(piece: Piece, arrived: [Int], number: Int) -> Bool {
  every earlier in piece.began_in..number { arrived.has(earlier) }
}

// What a reader should hold just before the piece at this position, which is in this packet or a
// later one.
spec fn kept_at(position: Int, ledger: MessageLedger, arrived: [Int], number: Int) -> [u8] {
  require ledger.is_sound()

  piece = ledger.unfinished_at(position) else return []
  if is_unbroken(piece, arrived, number) { piece.message.bytes[..piece.to] } else { [] }
}

// Whether a reader holds what it should when just these packets have arrived.
pub spec fn holds_the_right_message(reader: Reader, ledger: MessageLedger, arrived: [Int]) -> Bool {
  next = reader.next_number
  ledger.is_sound() and reader.begun == kept_at(ledger.pieces_before(next), ledger, arrived, next)
}

// The positions of a packet's pieces, from this one on, that end a message which lost no packet.
pub spec fn endings_from(first: Int, ledger: MessageLedger, arrived: [Int], number: Int) -> [Int] {
  require ledger.is_sound() and 0 <= first and 0 <= number < ledger.rooms.size
  claim every position in result { first <= position < ledger.rooms[number].to }

  range_list(first, ledger.rooms[number].to).filter(position => {
    ledger.pieces[position].is_last() and is_unbroken(ledger.pieces[position], arrived, number)
  })
}

// Whether these are the positions of last pieces, each once and in order, from before this packet.
pub spec fn are_endings(positions: [Int], ledger: MessageLedger, number: Int) -> Bool {
  opaque
  every position in positions {
    0 <= position < ledger.pieces_before(number) and ledger.pieces.get(position)?.is_last() == true
  } and every i in 1..positions.size { positions[i - 1] < positions[i] }
}

proof fn piece_is_read(room: [u8], piece: Piece) {
  require spells(room, piece) and piece.message.bytes.size <= 1500

  claim first_piece(room[piece.start..]) == FoundPiece {
    kind: piece.message.kind,
    is_first: piece.from == 0,
    is_last: piece.is_last(),
    bytes: piece.message.bytes[piece.from..piece.to],
  }
}

// From the start of any piece in a room, the rest of it delivers the messages that it should.
proof fn room_is_read(ledger: MessageLedger, arrived: [Int], number: Int, first: Int) {
  require ledger.is_sound() and 0 <= number < ledger.rooms.size

  spec room = ledger.rooms[number]

  require room.from <= first <= room.to
  decreases room.to - first

  spec rest = room.bytes[ledger.used(room, first)..]
  spec begun = kept_at(first, ledger, arrived, number)
  claim messages_in(rest, begun)
    == endings_from(first, ledger, arrived, number).map(position => ledger.pieces[position].message)
  claim begun_after(rest, begun) == kept_at(room.to, ledger, arrived, number)

  if first < room.to {
    piece = ledger.pieces[first]
    prove ledger.follows(first, piece)
    piece_is_read(room.bytes, piece)
    room_is_read(ledger, arrived, number, first + 1)
    prove range_list(first, room.to) == [first] + range_list(first + 1, room.to)
  }
}

// A packet that hasn't been overtaken delivers, in order, the messages that end in it and lost
// nothing.
pub proof fn messages_are_read(
  reader: Reader,
  packet: [u8],
  ledger: MessageLedger,
  arrived: [Int],
  number: Int,
) {
  require holds_the_right_message(reader, ledger, arrived)
  require every earlier in arrived { earlier < reader.next_number }
  require 0 <= reader.next_number <= number < ledger.rooms.size
  require packet.size >= 5 and reader.number_of(packet) == number

  spec room = ledger.rooms[number]

  require left_by_voice(packet) == room.bytes

  claim reader.messages_in(packet) == endings_from(room.from, ledger, arrived, number)
    .map(position => ledger.pieces[position].message)
  claim holds_the_right_message(reader.after(packet), ledger, arrived + [number])

  prove if number > reader.next_number { not arrived.has(number - 1) }
  prove reader.kept_for(packet) == kept_at(room.from, ledger, arrived, number)
  room_is_read(ledger, arrived, number, room.from)
  prove kept_at(room.to, ledger, arrived, number)
    == kept_at(room.to, ledger, arrived + [number], number + 1)
}

pub proof fn endings_stay_in_order(
  endings: [Int],
  ledger: MessageLedger,
  arrived: [Int],
  expected: Int,
  number: Int,
) {
  require ledger.is_sound() and are_endings(endings, ledger, expected)
  require 0 <= expected <= number < ledger.rooms.size

  spec more = endings_from(ledger.rooms[number].from, ledger, arrived, number)
  claim are_endings(endings + more, ledger, number + 1)

  prove ledger.is_room(number, ledger.rooms[number])
}

// The packets that a reader skips count as lost.
pub proof fn catching_up_holds_the_right_message(
  reader: Reader,
  ledger: MessageLedger,
  arrived: [Int],
  endings: [Int],
  number: Int,
) {
  require holds_the_right_message(reader, ledger, arrived)
    and are_endings(endings, ledger, reader.next_number)
  require every earlier in arrived { earlier < reader.next_number }
  require 0 <= reader.next_number and number <= ledger.rooms.size

  spec later = reader.caught_up_to(number)
  claim holds_the_right_message(later, ledger, arrived)
    and are_endings(endings, ledger, later.next_number)

  if later.next_number > reader.next_number { prove not arrived.has(later.next_number - 1) }
}

pub proof fn a_new_room_changes_nothing(
  reader: Reader,
  earlier: MessageLedger,
  ledger: MessageLedger,
  arrived: [Int],
) {
  require holds_the_right_message(reader, earlier, arrived)
    and 0 <= reader.next_number <= earlier.rooms.size
  require ledger.is_sound() and (ledger == earlier or ledger.adds_room(earlier))

  claim holds_the_right_message(reader, ledger, arrived)
}
