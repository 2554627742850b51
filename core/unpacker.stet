// Takes frames and messages out of packets, and finds its place again after a loss.

must only panic explicitly

import ./inbox { Inbox, ignore_message }
import ./proof_only/message_ledger { Message }
import ./proof_only/reading {
  Found, Reader, Unfinished, after_frames, cut_frame, first_header, left_by_voice, whole_frames,
}
import ./wire {
  MessageKind, frame_header_size, max_frame_size, min_packet_size, number_cycle, packet_header_size,
}

// How a packet stood to the ones before it.
pub type Arrival =
  | in_order
  // This many packets were missing just before it.
  | after_loss(Size)
  // It was a repeat, or a later packet had overtaken it, and so it was ignored.
  | stale
  // It came from a Sender of another session, and so it was ignored.
  | other_session

// This is wider than a Size, so that there's room to count on from any number that a Call can hold.
pub type PacketNumber = Int where it >= 0

// Where a frame came from.
pub data Source { channel: u8, began_in: PacketNumber }

// A frame that runs on into later packets. There's none while `missing` is 0.
type Straddler {
  source: Source = Source { channel: 0, began_in: 0 },
  bytes: [u8; max_frame_size] = [0; max_frame_size],
  size: u8 = 0,
  missing: u8 = 0,
} where missing <= size

pub type Unpacker {
  next_number: PacketNumber = 0,
  straddler: Straddler = Straddler {},
  inbox: Inbox = Inbox.new(),
}

pub spec fn Unpacker.reader(self) -> Reader {
  Reader {
    next_number: @next_number,
    unfinished: if @straddler.missing > 0 { some(@straddler.so_far()) } else { none },
    begun: @inbox.begun,
  }
}

pub spec fn Unpacker.handed_over(self) -> [Message] { @inbox.handed_over }

spec fn Straddler.so_far(self) -> Unfinished {
  Unfinished { found: found_at(@source, @bytes[..@size - @missing]), missing: @missing }
}

pub spec fn found_at(source: Source, voice: [u8]) -> Found {
  Found { channel: source.channel, began_in: source.began_in, voice }
}

pub fn Unpacker.new() -> Unpacker { Unpacker {} }

// Notes that the sender has got as far as this packet. A header has only the low bits of a number,
// so without this a receiver that joined late, or was cut off for hours, would never count right
// again. It stops well short, since earlier packets may still be on their way.
pub fn Unpacker.catch_up(edit self, number: Size) {
  claim @reader() == (old self).reader().caught_up_to(number)
  claim @handed_over() == (old self).handed_over()

  if number - @next_number > number_cycle / 4 {
    @next_number = number - number_cycle / 4
    @straddler.missing = 0
    @inbox.forget()
  }
}

// Calls `deliver` with each whole frame that ends in this packet, and with how many came before it
// there. That count lets a caller's proof say which frames are done. Then it calls
// `deliver_message` with each whole message that ends there.
pub fn Unpacker.unpack(
  edit self,
  packet: [u8],
  deliver: fn(Int, Source, [u8]),
  deliver_message: fn(MessageKind, [u8]) = ignore_message,
) -> Arrival {
  require packet.size >= min_packet_size
  spec reader = (old self).reader()
  spec frames = reader.frames_in(packet)
  claim @reader() == reader.after(packet)
  claim @handed_over() == (old self).handed_over() + reader.messages_in(packet)
  claim (result == :stale) == (reader.number_of(packet) < reader.next_number)
  claim (result == :in_order) == (reader.number_of(packet) == reader.next_number)
  claim if result is :after_loss(lost) { lost == reader.number_of(packet) - reader.next_number }
  claim result != :other_session

  header = wire.read_header(packet)
  lost = (header.low_number - @next_number).floor_mod(number_cycle)
  if lost >= number_cycle / 2 { return :stale }
  @next_number = @next_number.checked_add(lost + 1) else panic("a trunk has under 2^63 packets")
  number = @next_number - 1
  prove number == reader.number_of(packet)

  // The offset alone can't tell whose bytes these are, since frames often have the same size.
  payload = packet[packet_header_size..]
  var at = min(Int(header.offset), payload.size), count = 0
  if lost == 0 and header.offset > 0 and header.offset == @straddler.missing {
    @straddler.add(payload[..at])
    prove reader.resumed(packet) == @straddler.so_far()
    if @straddler.missing == 0 {
      deliver(count, @straddler.source, @straddler.bytes[..@straddler.size])
      count += 1
    }
  } else {
    @straddler.missing = 0
  }

  prove payload[at..] == packet[first_header(packet)..]
  spec straddler = @straddler
  while payload.size - at >= frame_header_size and payload[at] > 0 {
    invariant 0 <= at <= payload.size and identical(@straddler, straddler)
    invariant 0 <= count <= frames.size and frames[count..] == whole_frames(payload[at..], number)
    invariant cut_frame(payload[at..], number) == cut_frame(packet[first_header(packet)..], number)
    invariant after_frames(payload[at..]) == left_by_voice(packet)
    invariant count <= at + 1 and (@straddler.missing == 0 or at == payload.size)

    size = payload[at]
    source = Source { channel: payload[at + 1], began_in: number }
    rest = payload[at + frame_header_size..]
    if size > rest.size {
      @straddler.begin(source, size)
      @straddler.add(rest)
      at = payload.size
      break
    }

    prove frames[count] == found_at(source, rest[..size])
    deliver(count, source, rest[..size])
    count += 1
    at += frame_header_size + Int(size)
  }

  prove payload[at..] == left_by_voice(packet)
  if lost > 0 { @inbox.forget() }
  @inbox.read(payload[at..], deliver_message)
  if lost == 0 { :in_order } else { :after_loss(lost) }
}

fn Straddler.begin(edit self, source: Source, size: u8) {
  claim @source == source and @size == size and @missing == size

  @source = source
  @size = size
  @missing = size
}

fn Straddler.add(edit self, piece: [u8]) {
  require piece.size <= @missing

  done = Int(@size - @missing)
  @bytes[done..done + piece.size].copy_from(piece)
  @missing -= u8(piece.size)
}
