// Takes frames out of packets, and finds its place again after a loss.

must only panic explicitly

import ./wire {
  frame_header_size, max_frame_size, min_packet_size, number_cycle, packet_header_size,
}

// How a packet stood to the ones before it.
pub type Arrival =
  | in_order
  // This many packets were missing just before it.
  | after_loss(Size)
  // It was a repeat, or a later packet had overtaken it, and so it was ignored.
  | stale

// This is wider than a Size, so that there's room to count on from any number that a Call can hold.
pub type PacketNumber = Int where it >= 0

// Where a frame came from.
pub data Source { channel: u8, began_in: PacketNumber }

// A frame that runs on into later packets. There's none while `missing` is 0.
type Straddler {
  source: Source = Source { channel: 0, began_in: 0 },
  bytes: [u8; max_frame_size] = [0; max_frame_size],
  size: u8 = 0,
  missing: u8 = 0,
} where missing <= size

pub type Unpacker { next_number: PacketNumber = 0, straddler: Straddler = Straddler {} }

pub fn Unpacker.new() -> Unpacker { Unpacker {} }

// Notes that the sender has got as far as this packet. A header has only the low bits of a number,
// so without this a receiver that joined late, or was cut off for hours, would never count right
// again. It stops well short, since earlier packets may still be on their way.
pub fn Unpacker.catch_up(edit self, number: Size) {
  if number - @next_number > number_cycle / 4 {
    @next_number = number - number_cycle / 4
    @straddler.missing = 0
  }
}

// Calls `deliver` with each whole frame that ends in this packet.
pub fn Unpacker.unpack(edit self, packet: [u8], deliver: fn(Source, [u8])) -> Arrival {
  require packet.size >= min_packet_size

  header = wire.read_header(packet)
  lost = (header.low_number - @next_number).floor_mod(number_cycle)
  if lost >= number_cycle / 2 { return :stale }
  @next_number = @next_number.checked_add(lost + 1) else panic("a trunk has under 2^63 packets")
  number = @next_number - 1

  // The offset alone can't tell whose bytes these are, since frames often have the same size.
  payload = packet[packet_header_size..]
  var at = min(Int(header.offset), payload.size)
  if lost == 0 and header.offset > 0 and header.offset == @straddler.missing {
    @straddler.add(payload[..at])
    if @straddler.missing == 0 {
      deliver(@straddler.source, @straddler.bytes[..@straddler.size])
    }
  } else {
    @straddler.missing = 0
  }

  while payload.size - at >= frame_header_size and payload[at] > 0 {
    size = payload[at]
    source = Source { channel: payload[at + 1], began_in: number }
    rest = payload[at + frame_header_size..]
    if size > rest.size {
      @straddler.begin(source, size)
      @straddler.add(rest)
      break
    }

    deliver(source, rest[..size])
    at += frame_header_size + Int(size)
  }

  if lost == 0 { :in_order } else { :after_loss(lost) }
}

fn Straddler.begin(edit self, source: Source, size: u8) {
  @source = source
  @size = size
  @missing = size
}

fn Straddler.add(edit self, piece: [u8]) {
  require piece.size <= @missing

  done = Int(@size - @missing)
  @bytes[done..done + piece.size].copy_from(piece)
  @missing -= u8(piece.size)
}
