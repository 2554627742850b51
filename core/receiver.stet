// The end of the trunk that takes packets and hands each frame to its call. It hands over
// messages too.

// Packets come from outside, so every index and sum that handles one has to be proved safe.
must only panic explicitly

import ./channels { Call, Directory }
import ./inbox { ignore_message }
import ./proof_only/message_ledger { Message }
import ./proof_only/reading { Found, Reader }
import ./unpacker { Arrival, Unpacker, found_at }
import ./wire { MessageKind, PacketSize, Session }

pub data WrongSize { size: Size, expected: Size }

WrongSize is Shown {
  fn text(self) -> Text {
    "a packet has {@size} bytes, but this trunk's have {@expected}"
  }
}

pub type Receiver {
  pub readonly packet_size: PacketSize,
  pub readonly session: Session,
  unpacker: Unpacker,
  directory: Directory,
  // How many frames were dropped because their call wasn't open.
  pub readonly stray_frames: Size,
  played: ProofOnly<[Played]>,
}
  claim every pub method { @session == old @session }

// One call of `deliver`.
internal spec data Played { call: Call, voice: [u8] }

// Everything that has been delivered, in order.
internal spec fn Receiver.all_played(self) -> [Played] { @played }

// Every message that has been handed over, in order.
internal spec fn Receiver.handed_over(self) -> [Message] { @unpacker.handed_over() }

internal spec fn Receiver.reader(self) -> Reader { @unpacker.reader() }

internal spec fn Receiver.listings(self) -> Directory { @directory }

// Those of these frames that have an open call to go to.
internal spec fn playable(frames: [Found], directory: Directory) -> [Played] {
  decreases frames.size
  claim result.size <= frames.size

  Found { channel, began_in, voice } = frames.last() else return []
  earlier = playable(frames[..frames.size - 1], directory)
  if directory.listener(channel, began_in) is some(call) {
    earlier + [Played { call, voice }]
  } else {
    earlier
  }
}

// Give it the packet size and the session of the Sender at the other end.
pub fn Receiver.new(packet_size: PacketSize, session: Session) -> Receiver {
  claim result.session == session

  Receiver {
    packet_size,
    session,
    unpacker: Unpacker.new(),
    directory: Directory.new(),
    stray_frames: 0,
    played: proof_only([]),
  }
}

// Starts delivering a call's frames, and returns true, unless the call is known to have ended or is
// of another session. Your signaling may repeat or reorder `open` and `close`.
pub fn Receiver.open(edit self, call: Call) -> ignorable Bool {
  // Rule 8.
  claim if call.session != @session { not result and identical(self, old self) }

  if call.session != @session { return false }
  @unpacker.catch_up(call.first_packet)
  @directory.open(call)
}

// Stops delivering a call's frames. After this, the sender may `release` it.
pub fn Receiver.close(edit self, call: Call) {
  // Rule 8.
  claim if call.session != @session { identical(self, old self) }

  if call.session == @session { @directory.close(call) }
}

// Calls `deliver` with each whole frame that ends in this packet, and the open call that it's for.
// Then calls `deliver_message`, if it's given, with each whole message that ends there.
pub fn Receiver.receive(
  edit self,
  packet: [u8],
  deliver: fn(Call, [u8]),
  deliver_message: fn(MessageKind, [u8]) = ignore_message,
) -> ignorable Arrival fails WrongSize {
  spec is_ours = packet.get(4) == old @session

  // Rule 8. A packet of another session, or of the wrong size, changes nothing.
  claim fails == (packet.size != @packet_size)
  claim if succeeds { (result == :other_session) == not is_ours }
  claim if fails or not is_ours { identical(self, old self) }

  // The rest are steps for rules 1, 3 and 11, which BothEnds proves.
  claim identical(@directory, old @directory) and @packet_size == old @packet_size
  claim if succeeds {
    lost = (old self).reader().number_of(packet) - (old self).reader().next_number
    match result {
      :stale => lost < 0
      :in_order => lost == 0
      :after_loss(count) => lost == count and count > 0
      :other_session => true
    }
  }

  claim if succeeds and is_ours {
    frames = (old self).reader().frames_in(packet)
    played = playable(frames, @directory)
    @reader() == (old self).reader().after(packet)
      and @played == old @played + played
      and @handed_over() == (old self).handed_over() + (old self).reader().messages_in(packet)
      and @stray_frames == old @stray_frames + frames.size - played.size
  }

  if packet.size != @packet_size { fail WrongSize { size: packet.size, expected: @packet_size } }
  if wire.read_header(packet).session != @session { return :other_session }
  spec frames = @reader().frames_in(packet)
  @unpacker.unpack(packet, (done, source, frame) => {
    invariant 0 <= done <= frames.size
    invariant @played == old @played + playable(frames[..done], @directory)
    invariant @stray_frames == old @stray_frames + done - playable(frames[..done], @directory).size

    prove frames[..done + 1] == frames[..done] + [found_at(source, frame)]
    if @directory.owner(source) is some(call) {
      play(call, frame, deliver, edit @played)
    } else {
      @stray_frames += 1
    }
  }, deliver_message)
}

// A claim can't see the calls of a closure, so `deliver` is called only here, and each is recorded.
fn play(call: Call, frame: [u8], deliver: fn(Call, [u8]), edit played: ProofOnly<[Played]>) {
  deliver(call, frame)
  played = proof_only(played + [Played { call, voice: frame }])
}
