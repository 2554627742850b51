// The queue of frames that wait for the line, and the cutting of it into packets.

import ./wire { frame_header_size, max_frame_size, min_packet_size, packet_header_size }

// A frame in the queue. `size` is how many of its bytes are still there, counting its header.
type Waiting { size: Size, since: MonotonicTime }

// The frames wait just as they will be on the line, so that a packet is filled with a single copy.
pub type Packer {
  bytes: List<u8> = [],
  // The bytes before this have left the queue.
  start: Size = 0,
  frames: Deque<Waiting> = Deque(),
  // Whether the first frame began in an earlier packet.
  is_mid_frame: Bool = false,
  pub readonly next_number: Size = 0,
}
  claim is_oldest_first(@frames)

spec fn is_oldest_first(frames: Deque<Waiting>) -> Bool {
  every i in 0..frames.size {
    every j in i..frames.size { frames[i].since <= frames[j].since }
  }
}

// Whether one queue is what's left of another, after some frames have left from the front.
spec fn is_rest_of(frames: Deque<Waiting>, earlier: Deque<Waiting>) -> Bool {
  gone = earlier.size - frames.size
  gone >= 0 and every i in 0..frames.size { frames[i].since == earlier[gone + i].since }
}

// Whether every frame in the queue joined it between these times.
pub spec fn Packer.all_joined_in(self, from: MonotonicTime, to: MonotonicTime) -> Bool {
  every i in 0..@frames.size { from <= @frames[i].since <= to }
}

pub fn Packer.new() -> Packer { Packer {} }

// How many bytes are waiting, counting the frames' headers.
pub fn Packer.backlog(self) -> Int { @bytes.size - @start }

// When the oldest frame joined the queue.
pub fn Packer.waiting_since(self) -> MonotonicTime? { @frames.first()?.since }

pub fn Packer.push(edit self, channel: u8, frame: [u8], now: MonotonicTime) {
  require 1 <= frame.size <= max_frame_size
  proved require @all_joined_in(MonotonicTime.distant_past(), now)

  // Waiting until most of the list is spent makes this move less than a byte for each one sent.
  if @start > 8 * @backlog() {
    @bytes.remove_range(0, @start)
    @start = 0
  }

  @bytes.extend([u8(frame.size), channel])
  @bytes.extend(frame)
  @frames.push_back(Waiting { size: frame_header_size + frame.size, since: now })
}

// Drops the frames that joined before the cutoff, and returns how many there were. If one was
// partly sent, the next packet's offset of 0 tells the receiver to drop it too.
pub fn Packer.drop_older_than(edit self, cutoff: MonotonicTime) -> Size {
  var dropped = 0
  while @frames.first() is some(frame) and frame.since < cutoff {
    invariant is_rest_of(@frames, old @frames)

    @start += frame.size
    @frames.pop_front()
    @is_mid_frame = false
    dropped += 1
  }

  dropped
}

// Writes the next packet, and returns how many of its bytes are padding.
pub fn Packer.pack(edit self, edit packet: [u8]) -> Size {
  require packet.size >= min_packet_size

  offset = if @is_mid_frame { u8(@frames[0].size) } else { 0 }
  wire.write_header(edit packet, @next_number, offset)
  @next_number += 1

  room = packet.size - packet_header_size
  used = @take_up_to(room)
  edit payload = packet[packet_header_size..]
  payload[..used].copy_from(@bytes[@start..@start + used])
  payload[used..].fill(0)
  @start += used
  room - used
}

// Takes as many frames as fit in the room, and the start of one more. Returns their total size.
fn Packer.take_up_to(edit self, room: Size) -> Size {
  var used = 0
  while room - used >= frame_header_size {
    invariant is_rest_of(@frames, old @frames)

    edit frame = @frames.first() else break
    if frame.size > room - used {
      frame.size -= room - used
      @is_mid_frame = true
      return room
    }

    used += frame.size
    @frames.pop_front()
    @is_mid_frame = false
  }

  used
}
