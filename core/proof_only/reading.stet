// What a receiver has to make of any packet, written plainly. Only proofs use this.

import ../wire { MessageKind, number_cycle }
import ./message_ledger { Message }

// A frame as a receiver finds it, or as much of one as it has so far.
pub spec data Found { channel: u8, began_in: Int, voice: [u8] }

pub spec data Unfinished { found: Found, missing: Int }

// The frames that are whole in these bytes, which begin where a frame could.
pub spec fn whole_frames(bytes: [u8], number: Int) -> [Found] {
  decreases bytes.size

  if bytes.size < 2 or bytes[0] == 0 or bytes.size < 2 + bytes[0] { return [] }
  first = Found { channel: bytes[1], began_in: number, voice: bytes[2..2 + bytes[0]] }
  [first] + whole_frames(bytes[2 + bytes[0]..], number)
}

// The frame after those, if it runs on into the next packet.
pub spec fn cut_frame(bytes: [u8], number: Int) -> Unfinished? {
  decreases bytes.size

  if bytes.size < 2 or bytes[0] == 0 { return none }
  if bytes.size >= 2 + bytes[0] { return cut_frame(bytes[2 + bytes[0]..], number) }
  found = Found { channel: bytes[1], began_in: number, voice: bytes[2..] }
  Unfinished { found, missing: 2 + bytes[0] - bytes.size }
}

// What follows all of those frames.
pub spec fn after_frames(bytes: [u8]) -> [u8] {
  decreases bytes.size

  if bytes.size < 2 or bytes[0] == 0 { return bytes }
  if bytes.size < 2 + bytes[0] { [] } else { after_frames(bytes[2 + bytes[0]..]) }
}

pub spec data FoundPiece { kind: MessageKind, is_first: Bool, is_last: Bool, bytes: [u8] }

// The piece that these bytes begin with, if they have a whole one.
pub spec fn first_piece(bytes: [u8]) -> FoundPiece? {
  if bytes.size < 3 or bytes[0] != 0 { return none }
  size = bytes[1] % 32 * 256 + bytes[2]
  if size == 0 or size > 1500 or bytes.size < 3 + size { return none }
  FoundPiece {
    kind: if bytes[1] >= 128 { :urgent } else { :ordinary },
    is_first: bytes[1] % 128 >= 64,
    is_last: bytes[1] % 64 >= 32,
    bytes: bytes[3..3 + size],
  }
}

// A message as far as this piece, or nothing if its start is missing or it's too large.
pub spec fn joined(begun: [u8], piece: FoundPiece) -> [u8] {
  if piece.is_first { return piece.bytes }
  if begun.is_empty() or begun.size + piece.bytes.size > 1500 { [] } else { begun + piece.bytes }
}

// The messages that end in these bytes, if this much of one came before them.
pub spec fn messages_in(bytes: [u8], begun: [u8]) -> [Message] {
  decreases bytes.size

  piece = first_piece(bytes) else return []
  rest = bytes[3 + piece.bytes.size..]
  so_far = joined(begun, piece)
  if not piece.is_last or so_far.is_empty() { return messages_in(rest, so_far) }
  [Message { kind: piece.kind, bytes: so_far }] + messages_in(rest, [])
}

// What there is of the message after those, if it runs on into a later packet.
pub spec fn begun_after(bytes: [u8], begun: [u8]) -> [u8] {
  decreases bytes.size

  piece = first_piece(bytes) else return begun
  begun_after(bytes[3 + piece.bytes.size..], if piece.is_last { [] } else { joined(begun, piece) })
}

// All that a receiver keeps from one packet to the next. `begun` is the start of a message.
pub spec data Reader { next_number: Int = 0, unfinished: Unfinished? = none, begun: [u8] = [] }

// A packet's number is the nearest to the expected one that has the header's 24 bits.
pub spec fn Reader.number_of(self, packet: [u8]) -> Int {
  require packet.size >= 5

  low_number = packet[0] * 65_536 + packet[1] * 256 + packet[2]
  ahead = (low_number - @next_number).floor_mod(number_cycle)
  @next_number + if ahead < number_cycle / 2 { ahead } else { ahead - number_cycle }
}

// The unfinished frame with this packet's part of it, if the packet is its next.
pub spec fn Reader.resumed(self, packet: [u8]) -> Unfinished? {
  require packet.size >= 5

  Unfinished { found, missing } = try @unfinished
  if @number_of(packet) != @next_number or packet[3] != missing { return none }
  part = packet[5..first_header(packet)]
  Unfinished { found: Found { ..found, voice: found.voice + part }, missing: missing - part.size }
}

pub spec fn first_header(packet: [u8]) -> Int {
  require packet.size >= 5

  min(5 + packet[3], packet.size)
}

// The frames that end in this packet.
pub spec fn Reader.frames_in(self, packet: [u8]) -> [Found] {
  require packet.size >= 5

  number = @number_of(packet)
  if number < @next_number { return [] }
  whole = whole_frames(packet[first_header(packet)..], number)
  if @resumed(packet) is some(frame) and frame.missing == 0 { [frame.found] + whole } else { whole }
}

// What voice leaves of a packet.
pub spec fn left_by_voice(packet: [u8]) -> [u8] {
  require packet.size >= 5

  after_frames(packet[first_header(packet)..])
}

// The start of a message, unless a packet is missing before this one.
pub spec fn Reader.kept_for(self, packet: [u8]) -> [u8] {
  require packet.size >= 5

  if @number_of(packet) == @next_number { @begun } else { [] }
}

// The messages that end in this packet.
pub spec fn Reader.messages_in(self, packet: [u8]) -> [Message] {
  require packet.size >= 5

  if @number_of(packet) < @next_number { return [] }
  messages_in(left_by_voice(packet), @kept_for(packet))
}

pub spec fn Reader.after(self, packet: [u8]) -> Reader {
  require packet.size >= 5

  number = @number_of(packet)
  if number < @next_number { return self }
  unfinished = if @resumed(packet) is some(frame) and frame.missing > 0 {
    some(frame)
  } else {
    cut_frame(packet[first_header(packet)..], number)
  }

  begun = begun_after(left_by_voice(packet), @kept_for(packet))
  Reader { next_number: number + 1, unfinished, begun }
}

// The reader once it knows that the sender has got as far as this packet.
pub spec fn Reader.caught_up_to(self, number: Int) -> Reader {
  earliest = number - number_cycle / 4
  if @next_number < earliest { Reader { next_number: earliest } } else { self }
}
