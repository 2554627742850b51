// The format on the line.
//
// Every packet has the same size, and begins with five bytes:
//
//   3 bytes   the low 24 bits of the packet's number, big-endian
//   1 byte    the offset: how many bytes are still to come of a frame that began in an earlier packet
//   1 byte    the sender's session
//
// Those bytes come next, or as many of them as fit. Then come the frames that begin in this packet:
//
//   1 byte    the frame's size, from 1 to 255
//   1 byte    its call's channel
//   the rest  the frame, which runs on into the next packet if it doesn't fit
//
// A frame's two header bytes are never split. Pieces of messages go in any room that's left:
//
//   1 byte    0, which no frame begins with
//   1 bit     whether the message is urgent
//   1 bit     whether this is its first piece
//   1 bit     whether this is its last piece
//   13 bits   the piece's size, from 1 to 1,500, big-endian
//   the rest  the piece, which always ends in this packet
//
// All of one message's pieces come before any of the next one's. The rest of the packet is padding,
// which is zeros.

must not panic

pub const packet_header_size = 5
pub const frame_header_size = 2
pub const max_frame_size = 255
pub const channel_count = 256
pub const piece_header_size = 3
pub const max_message_size = 1500

// How many packets go by before the number in the header repeats.
pub const number_cycle = 1 << 24

// A packet has room for at least one byte of voice.
pub const min_packet_size = packet_header_size + frame_header_size + 1

// To carry messages, it needs room for a piece of one byte.
pub const min_packet_size_for_messages = packet_header_size + piece_header_size + 1

// The upper limit is the most that an IP datagram or most link layers could carry.
pub type PacketSize = Int where min_packet_size <= it <= 65_535

// Tells one pair of a Sender and a Receiver from the others, such as the one before a restart.
pub type Session = u8

pub type MessageKind = urgent | ordinary

pub data Header { low_number: Int, offset: u8, session: Session }
  where 0 <= low_number < number_cycle

pub fn write_header(edit packet: [u8], number: Size, offset: u8, session: Session) {
  require packet.size >= packet_header_size

  claim packet[0] * 65_536 + packet[1] * 256 + packet[2] == number % (1 << 24)
    and packet[3] == offset
    and packet[4] == session

  packet.store_be32(0, u32(number % number_cycle * 256 + Int(offset)))
  packet[4] = session
}

pub fn read_header(packet: [u8]) -> Header {
  require packet.size >= packet_header_size

  claim result.low_number == packet[0] * 65_536 + packet[1] * 256 + packet[2]
    and result.offset == packet[3]
    and result.session == packet[4]

  Header { low_number: Int(packet.load_be32(0) >> 8), offset: packet[3], session: packet[4] }
}

pub data PieceHeader { kind: MessageKind, is_first: Bool, is_last: Bool, size: Int }
  where 1 <= size <= max_message_size

pub fn write_piece_header(edit room: [u8], header: PieceHeader) {
  require room.size >= piece_header_size

  PieceHeader { kind, is_first, is_last, size } = header
  room[0] = 0
  room[1] = u8(Int(kind == :urgent) * 128 + Int(is_first) * 64 + Int(is_last) * 32 + size / 256)
  room[2] = u8(size % 256)
}

// The header that these bytes begin with, if they begin with a whole piece.
pub fn read_piece_header(room: [u8]) -> PieceHeader? {
  if room.size < piece_header_size or room[0] != 0 { return none }
  flags = room[1] / 32
  size = Int(room[1] % 32) * 256 + Int(room[2])
  if not 1 <= size <= min(max_message_size, room.size - piece_header_size) { return none }
  kind: MessageKind = if flags >= 4 { :urgent } else { :ordinary }
  PieceHeader { kind, is_first: flags % 4 >= 2, is_last: flags % 2 == 1, size }
}
