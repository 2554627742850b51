// The queue of frames that wait for the line, and the cutting of it into packets.

import ./wire { frame_header_size, max_frame_size, min_packet_size, packet_header_size }

// The frames wait just as they will be on the line, so that a packet is filled with a single copy.
pub type Packer {
  bytes: List<u8> = [],
  // The bytes before this have left the queue.
  start: Size = 0,
  // For each frame in the queue, how many of its bytes are still there, counting its header.
  sizes: Deque<Size> = Deque(),
  // Whether the first frame began in an earlier packet.
  is_mid_frame: Bool = false,
  pub readonly next_number: Size = 0,
}

pub fn Packer.new() -> Packer { Packer {} }

// How many bytes are waiting, counting the frames' headers.
pub fn Packer.backlog(self) -> Int { @bytes.size - @start }

pub fn Packer.push(edit self, channel: u8, frame: [u8]) {
  require 1 <= frame.size <= max_frame_size

  // Waiting until most of the list is spent makes this move less than a byte for each one sent.
  if @start > 8 * @backlog() {
    @bytes.remove_range(0, @start)
    @start = 0
  }

  @bytes.extend([u8(frame.size), channel])
  @bytes.extend(frame)
  @sizes.push_back(frame_header_size + frame.size)
}

// Writes the next packet, and returns how many of its bytes are padding.
pub fn Packer.pack(edit self, edit packet: [u8]) -> Size {
  require packet.size >= min_packet_size

  offset = if @is_mid_frame { u8(@sizes[0]) } else { 0 }
  wire.write_header(edit packet, @next_number, offset)
  @next_number += 1

  room = packet.size - packet_header_size
  used = @take_up_to(room)
  edit payload = packet[packet_header_size..]
  payload[..used].copy_from(@bytes[@start..@start + used])
  payload[used..].fill(0)
  @start += used
  room - used
}

// Takes as many frames as fit in the room, and the start of one more. Returns their total size.
fn Packer.take_up_to(edit self, room: Size) -> Size {
  var used = 0
  while room - used >= frame_header_size {
    edit size = @sizes.first() else break
    if size > room - used {
      size -= room - used
      @is_mid_frame = true
      return room
    }

    used += size
    @sizes.pop_front()
    @is_mid_frame = false
  }

  used
}
