// The queue of frames that wait for the line, and the cutting of it into packets. Messages get the
// room that's left.

must only panic explicitly

import ./outbox { Outbox }
import ./proof_only/ledger { Ledger, Packet, Place }
import ./proof_only/message_ledger { MessageLedger }
import ./wire {
  MessageKind, Session, frame_header_size, max_frame_size, max_message_size, min_packet_size,
  packet_header_size,
}

// A frame in the queue. `size` is how many of its bytes are still there, counting its header.
type Waiting { size: Size, since: MonotonicTime }

// The frames wait just as they will be on the line, so that a packet is filled with a single copy.
pub type Packer {
  session: Session,
  bytes: List<u8> = [],
  // The bytes before this have left the queue.
  start: Size = 0,
  frames: Deque<Waiting> = Deque(),
  // Whether the first frame began in an earlier packet.
  is_mid_frame: Bool = false,
  pub readonly outbox: Outbox = Outbox.new(),
  pub readonly next_number: Size = 0,
  pub readonly ledger: ProofOnly<Ledger>,
}
  claim is_oldest_first(@frames)
  claim @ledger.is_sound() and @next_number == @ledger.packets.size and @session == @ledger.session
  claim @start <= @bytes.size and @bytes[@start..] == @ledger.stream[@ledger.front.at..]
  claim is_queue_from(@ledger.front, @ledger, @frames, @is_mid_frame)
  claim @outbox.ledger.is_settled() and shares_packets(@ledger, @outbox.ledger)

// Whether each packet's room for messages is just what its voice left.
pub spec fn shares_packets(voice: Ledger, messages: MessageLedger) -> Bool {
  opaque
  messages.rooms.size == voice.packets.size and every number, packet in voice.packets {
    0 <= packet.voice_end() <= packet.bytes.size
      and messages.rooms[number].bytes == packet.bytes[packet.voice_end()..]
  }
}

// Whether the queue has just the ledger's frames from this place on.
spec fn is_queue_from(
  place: Place,
  ledger: Ledger,
  frames: Deque<Waiting>,
  is_mid_frame: Bool,
) -> Bool {
  ledger.has_place(place)
    and is_mid_frame == ledger.is_mid_frame(place)
    and frames.size == ledger.frames.size - place.frame
    and every i in 0..frames.size {
      frame = ledger.frames[place.frame + i]
      frames[i].since == frame.since
        and frames[i].size == frame.end() - if i == 0 { place.at } else { frame.start }
    }
}

spec fn is_oldest_first(frames: Deque<Waiting>) -> Bool {
  every i in 0..frames.size {
    every j in i..frames.size { frames[i].since <= frames[j].since }
  }
}

// Whether one queue is what's left of another, after some frames have left from the front.
spec fn is_rest_of(frames: Deque<Waiting>, earlier: Deque<Waiting>) -> Bool {
  gone = earlier.size - frames.size
  gone >= 0 and every i in 0..frames.size { frames[i].since == earlier[gone + i].since }
}

// Whether every frame in the queue joined it between these times.
pub spec fn Packer.all_joined_in(self, from: MonotonicTime, to: MonotonicTime) -> Bool {
  every i in 0..@frames.size { from <= @frames[i].since <= to }
}

pub fn Packer.new(session: Session) -> Packer {
  Packer { session, ledger: proof_only(Ledger { session }) }
}

// How many bytes are waiting, counting the frames' headers.
pub fn Packer.backlog(self) -> Int {
  claim result == @ledger.stream.size - @ledger.front.at

  @bytes.size - @start
}

// When the oldest frame joined the queue.
pub fn Packer.waiting_since(self) -> MonotonicTime? { @frames.first()?.since }

// `call` is the id of the call that sent the frame, for the ledger.
pub fn Packer.push(edit self, channel: u8, frame: [u8], now: MonotonicTime, call: ProofOnly<Size>) {
  require 1 <= frame.size <= max_frame_size
  proved require @all_joined_in(MonotonicTime.distant_past(), now)
  claim @ledger == (old @ledger).with_frame(call, channel, frame, now)

  // Waiting until most of the list is spent makes this move less than a byte for each one sent.
  if @start > 8 * @backlog() {
    @bytes.remove_range(0, @start)
    @start = 0
  }

  @bytes.extend([u8(frame.size), channel])
  @bytes.extend(frame)
  @frames.push_back(Waiting { size: frame_header_size + frame.size, since: now })
  @ledger = proof_only(@ledger.with_frame(call, channel, frame, now))
}

pub fn Packer.push_message(edit self, kind: MessageKind, message: [u8]) {
  require 1 <= message.size <= max_message_size

  @outbox.push(kind, message)
}

// Drops the frames that joined before the cutoff, and returns how many there were. If one was
// partly sent, the next packet's offset of 0 tells the receiver to drop it too.
pub fn Packer.drop_older_than(edit self, cutoff: MonotonicTime) -> Size {
  spec first = old @ledger.front.frame
  claim @ledger == (old @ledger).skipping_to(first + result)
  claim every i in first..@ledger.frames.size {
    (@ledger.frames[i].since < cutoff) == (i < first + result)
  }

  claim first + result <= @ledger.frames.size

  var dropped = 0
  while @frames.first() is some(frame) and frame.since < cutoff {
    spec front = @ledger.skipping_to(first + dropped).front

    invariant is_rest_of(@frames, old @frames)
    invariant dropped == (old @frames).size - @frames.size
    invariant is_queue_from(front, @ledger, @frames, @is_mid_frame)
    invariant every i in first..first + dropped { @ledger.frames[i].since < cutoff }

    @start += frame.size
    @frames.pop_front()
    @is_mid_frame = false
    dropped += 1
  }

  @ledger = proof_only(@ledger.skipping_to(first + dropped))
  dropped
}

// What became of the room that voice left in a packet.
pub data Leftover { piece_bytes: Size, padding_bytes: Size }

// Writes the next packet.
pub fn Packer.pack(edit self, edit packet: [u8]) -> Leftover {
  require packet.size >= min_packet_size
  claim @ledger == (old @ledger).with_packet(packet, @ledger.front)
  claim result.piece_bytes + result.padding_bytes
    == packet.size - 5 - (@ledger.front.at - old @ledger.front.at)

  // Voice leaves more than a byte of a packet only if it empties the queue.
  claim result.piece_bytes + result.padding_bytes <= 1 or @backlog() == 0

  offset = if @is_mid_frame { u8(@frames[0].size) } else { 0 }
  wire.write_header(edit packet, @next_number, offset, @session)
  @next_number += 1

  room = packet.size - packet_header_size
  used = take_up_to(room, edit @frames, edit @is_mid_frame, @ledger)
  edit payload = packet[packet_header_size..]
  payload[..used].copy_from(@bytes[@start..@start + used])
  piece_bytes = @outbox.fill(edit payload[used..])
  @start += used
  spec to = place_after(used, @ledger, @frames)

  // The bytes that were written are in the wire's format, which keeps the ledger sound.
  prove @ledger.is_packet(@ledger.packets.size, Packet { bytes: packet, from: @ledger.front, to })
  @ledger = proof_only(@ledger.with_packet(packet, to))
  Leftover { piece_bytes, padding_bytes: room - used - piece_bytes }
}

// Takes as many frames as fit in the room, and the start of one more. Returns their total size.
fn take_up_to(
  room: Size,
  edit frames: Deque<Waiting>,
  edit is_mid_frame: Bool,
  ledger: ProofOnly<Ledger>,
) -> Size {
  proved require ledger.is_sound() and is_queue_from(ledger.front, ledger, frames, is_mid_frame)
  claim is_rest_of(frames, old frames)
  claim is_queue_from(place_after(result, ledger, frames), ledger, frames, is_mid_frame)
  claim result <= room
  claim result == room or not is_mid_frame or room < 2
  claim room - result < 2 or frames.size == 0

  var used = 0
  while room - used >= frame_header_size {
    invariant is_queue_from(place_after(used, ledger, frames), ledger, frames, is_mid_frame)
    invariant 0 <= used <= room and (used == 0 or not is_mid_frame)

    edit frame = frames.first() else break
    if frame.size > room - used {
      frame.size -= room - used
      is_mid_frame = true
      return room
    }

    used += frame.size
    frames.pop_front()
    is_mid_frame = false
  }

  used
}

// Where the queue begins once this many bytes have been taken, and these frames are left.
spec fn place_after(taken: Int, ledger: Ledger, left: Deque<Waiting>) -> Place {
  Place { at: ledger.front.at + taken, frame: ledger.frames.size - left.size }
}
