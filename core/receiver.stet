// The end of the trunk that takes packets and hands each frame to its call.

// Packets come from outside, so every index and sum that handles one has to be proved safe.
must only panic explicitly

import ./channels { Call, Directory }
import ./unpacker { Arrival, Unpacker }
import ./wire { PacketSize }

pub data WrongSize { size: Size, expected: Size }

WrongSize is Shown {
  fn text(self) -> Text {
    "a packet has {@size} bytes, but this trunk's have {@expected}"
  }
}

pub type Receiver {
  pub readonly packet_size: PacketSize,
  unpacker: Unpacker,
  directory: Directory,
  // How many frames were dropped because their call wasn't open.
  pub readonly stray_frames: Size,
}

pub fn Receiver.new(packet_size: PacketSize) -> Receiver {
  Receiver { packet_size, unpacker: Unpacker.new(), directory: Directory.new(), stray_frames: 0 }
}

// Starts delivering a call's frames, and returns true, unless the call is known to have ended. Your
// signaling may repeat or reorder `open` and `close`.
pub fn Receiver.open(edit self, call: Call) -> ignorable Bool {
  @unpacker.catch_up(call.first_packet)
  @directory.open(call)
}

// Stops delivering a call's frames. After this, the sender may `release` it.
pub fn Receiver.close(edit self, call: Call) { @directory.close(call) }

// Calls `deliver` with each whole frame that ends in this packet, and the open call that it's for.
pub fn Receiver.receive(edit self, packet: [u8], deliver: fn(Call, [u8])) -> ignorable Arrival
    fails WrongSize {
  if packet.size != @packet_size { fail WrongSize { size: packet.size, expected: @packet_size } }
  @unpacker.unpack(packet, (source, frame) => {
    if @directory.owner(source) is some(call) { deliver(call, frame) } else { @stray_frames += 1 }
  })
}
