// Rules 1, 3, 8 and 11 from end to end. Nothing runs this: it's here to be proved.
//
// It holds a real Sender and Receiver, and has a method for each thing that can happen to them. The
// type's claims hold after any of those, in any order. A packet or a signal may come late, twice
// or never, or be another session's, and the `proved require` lines are all that's assumed of the
// line and the signaling.

import ../channels { Call }
import ../load { Codec }
import ../receiver { Played, Receiver, playable }
import ../sender { Outcome, Sender }
import ../settings { Settings }
import ../unpacker { Arrival }
import ../wire { MessageKind, Session, number_cycle }
import ./ledger { Ledger }
import ./message_ledger { Message, MessageLedger }
import ./message_trip {
  a_new_room_changes_nothing, are_endings, catching_up_holds_the_right_message, endings_from,
  endings_stay_in_order, holds_the_right_message, messages_are_read,
}
import ./reading { Found }
import ./round_trip {
  are_frames_from, catching_up_holds_the_right_frame, first_spared, holds_the_right_frame,
  is_spared, is_start_of, number_is_read, packet_is_read,
}

// A plain list of Ints in a field would have to be proved to fit in 64 bits.
spec data Endings { positions: [Int] = [] }

pub type BothEnds {
  near: Sender,
  far: Receiver,
  // The calls that the far end has been told to open, and to close.
  opened: ProofOnly<[Call]>,
  closed: ProofOnly<[Call]>,
  // The numbers of the packets that came before they were overtaken.
  arrived: ProofOnly<[Int]>,
  // For each frame that was delivered, its position among those that were queued.
  heard: ProofOnly<[Int]>,
  // For each message that was handed over, the position of its last piece.
  endings: ProofOnly<Endings>,
}
  // Rules 1 and 3. What's delivered is a frame that was sent, unchanged, and it goes to the call
  // that sent it.
  claim @far.all_played() == @heard.map(frame => as_sent(frame, @near.ledger(), @near.calls()))
  claim every frame in @heard {
    0 <= frame < frames_passed(@far.reader().next_number, @near.ledger())
  }
  // Rule 1. Frames are delivered once, and in order.
  claim every i in 1..@heard.size { @heard[i - 1] < @heard[i] }
  // Rule 11. What's handed over is a message that the Sender finished, unchanged, once and in
  // order.
  claim @far.handed_over()
    == @endings.positions.map(ending => message_at(ending, @near.message_ledger()))
  claim are_endings(@endings.positions, @near.message_ledger(), @far.reader().next_number)
  // The rest are steps, which say how the two ends stand to each other.
  claim holds_the_right_frame(@far.reader(), @near.ledger(), @arrived)
  claim holds_the_right_message(@far.reader(), @near.message_ledger(), @arrived)
  claim @far.packet_size == @near.packet_size() and @far.session == @near.session()
  claim every packet in @near.ledger().packets { packet.bytes.size == @far.packet_size }
  claim every call in @opened { @near.has_admitted(call) }
  claim every call in @closed { @near.has_admitted(call) }
  claim every call in @near.calls() { @near.holds_channel(call) or @closed.has(call) }
  claim every channel: u8 {
    @far.listings().latest_id(channel) <= @near.latest_id(channel)
  }
  claim every channel: u8 {
    if @far.listings().open_call(channel) is some(call) {
      @opened.has(call) and not @closed.has(call)
    }
  }
  claim every call in @near.calls() {
    if not @closed.has(call) {
      if @opened.has(call) {
        @far.listings().open_call(call.channel) == call
      } else {
        @far.listings().latest_id(call.channel) < call.id
      }
    } else {
      @far.listings().latest_id(call.channel) >= call.id
    }
  }
  // Only a packet delivers anything, and only one, or a call's first, makes earlier ones late.
  claim every pub method except [receive] {
    @heard == old @heard and @endings == old @endings and @arrived == old @arrived
  }
  claim every pub method except [receive, open] { @expected() == (old self).expected() }

spec fn BothEnds.expected(self) -> Int { @far.reader().next_number }

// A frame of the ledger, with the call that sent it.
spec fn as_sent(frame: Int, ledger: Ledger, calls: [Call]) -> Played {
  nobody = Played { call: Call { session: 0, id: 0, channel: 0, first_packet: 0 }, voice: [] }
  sent = ledger.frames.get(frame) else return nobody
  call = calls.get(sent.call - 1) else return nobody
  Played { call, voice: sent.voice }
}

spec fn message_at(position: Int, ledger: MessageLedger) -> Message {
  ledger.pieces.get(position)?.message else Message { kind: :ordinary, bytes: [] }
}

// How many frames had ended, or been given up, before this packet.
spec fn frames_passed(number: Int, ledger: Ledger) -> Int {
  ledger.packets.get(number - 1)?.to.frame else 0
}

pub fn BothEnds.new(settings: Settings, session: Session) -> BothEnds {
  BothEnds {
    near: Sender.new(settings, session),
    far: Receiver.new(settings.packet_size, session),
    opened: proof_only([]),
    closed: proof_only([]),
    arrived: proof_only([]),
    heard: proof_only([]),
    endings: proof_only(Endings {}),
  }
}

pub fn BothEnds.admit(edit self, codec: Codec, now: MonotonicTime) -> Call {
  @near.admit(codec, now)
}

pub fn BothEnds.change_codec(edit self, call: Call, codec: Codec, now: MonotonicTime) {
  @near.change_codec(call, codec, now)
}

pub fn BothEnds.send(edit self, call: Call, frame: [u8], now: MonotonicTime) -> Outcome {
  @near.send(call, frame, now)
}

pub fn BothEnds.send_message(edit self, kind: MessageKind, message: [u8], now: MonotonicTime) {
  @near.send_message(kind, message, now)
}

pub fn BothEnds.poll(edit self, edit packet: [u8], now: MonotonicTime) -> Bool {
  require packet.size == @near.packet_size()

  spec earlier = @near.message_ledger()
  is_due = @near.poll(edit packet, now)
  proof a_new_room_changes_nothing(@far.reader(), earlier, @near.message_ledger(), @arrived)
  is_due
}

pub fn BothEnds.hang_up(edit self, call: Call) { @near.hang_up(call) }

pub fn BothEnds.release(edit self, call: Call) {
  proved require @closed.has(call)

  @near.release(call)
}

pub fn BothEnds.open(edit self, call: Call) -> Bool {
  proved require @near.has_admitted(call)
  claim result == not @closed.has(call)
  claim @expected() == max((old self).expected(), call.first_packet - number_cycle / 4)

  proof later_packets_pass_more(@near.ledger(), @expected(), call.first_packet - number_cycle / 4)
  proof catching_up_holds_the_right_frame(
    @far.reader(),
    @near.ledger(),
    @arrived,
    call.first_packet,
  )
  proof catching_up_holds_the_right_message(
    @far.reader(),
    @near.message_ledger(),
    @arrived,
    @endings.positions,
    call.first_packet,
  )
  is_open = @far.open(call)
  @opened = proof_only(@opened + [call])
  is_open
}

pub fn BothEnds.close(edit self, call: Call) {
  proved require @near.has_admitted(call)

  @far.close(call)
  @closed = proof_only(@closed + [call])
}

// The line delivers, undamaged, the packet that has this number.
pub fn BothEnds.receive(edit self, packet: [u8], number: ProofOnly<Int>) -> Arrival {
  proved require @near.ledger().packets.get(number)?.bytes == packet
  proved require -number_cycle / 2 <= number - @expected() < number_cycle / 2
  spec is_late = number < (old self).expected()

  claim succeeds and (result == :stale) == is_late
  claim @expected() == max((old self).expected(), number + 1)
  claim @arrived == if is_late { old @arrived } else { old @arrived + [number] }

  // Rule 1. A packet delivers all that it owes, whatever became of the others.
  claim @heard == if is_late { old @heard } else { old @heard + (old self).owed_by(number) }

  // Rule 11. It hands over each message that ends in it, unless a packet was lost since that began.
  claim @endings.positions
    == if is_late {
      old @endings.positions
    } else {
      old @endings.positions + (old self).endings_in(number)
    }

  spec ended = if is_late { [] } else { @endings_in(number) }
  spec owed = if is_late { [] } else { @owed_by(number) }
  proof number_is_read(@far.reader(), @near.ledger(), number)
  proof if not is_late {
    packet_is_read(@far.reader(), @near.ledger(), @arrived, number)
    packet_plays_what_it_owes(self, number)
    packet_hands_over_what_it_owes(self, number)
    endings_stay_in_order(@endings.positions, @near.message_ledger(), @arrived, @expected(), number)
    prove frames_passed(@expected(), @near.ledger()) <= @near.ledger().packets[number].from.frame
    prove every i in 1..owed.size { owed[i - 1] < owed[i] }
    prove every frame in owed { frame >= @near.ledger().packets[number].from.frame }
    prove every i in 1..(@heard + owed).size { (@heard + owed)[i - 1] < (@heard + owed)[i] }
  }

  arrival = @far.receive(packet, (_, _) => {})
  @heard = proof_only(@heard + owed)
  @endings = proof_only(Endings { positions: @endings.positions + ended })
  @arrived = proof_only(if is_late { @arrived } else { @arrived + [number] })
  arrival
}

// Rule 8. The line delivers a packet that a Sender of another session has just made.
pub fn BothEnds.receive_from(edit self, edit other: Sender, edit packet: [u8], now: MonotonicTime) {
  require packet.size == other.packet_size()
  proved require other.session() != @near.session()
  claim identical(self, old self)

  if other.poll(edit packet, now) {
    @far.receive(packet, (_, _) => {})
  }
}

// Rule 8. A Call of another session is given to each method that takes one.
pub fn BothEnds.misdirect(
  edit self,
  call: Call,
  use: CallUse,
  codec: Codec,
  frame: [u8],
  now: MonotonicTime,
) {
  proved require call.session != @near.session()
  claim identical(self, old self)
  claim fails == (use is :send | :change_codec)

  match use {
    :open => @far.open(call)
    :close => @far.close(call)
    :send => @near.send(call, frame, now)
    :change_codec => @near.change_codec(call, codec, now)
    :hang_up => @near.hang_up(call)
    :release => @near.release(call)
  }
}

pub type CallUse = open | close | send | change_codec | hang_up | release

// The frames that end in this packet, had no byte in one that was lost, and whose call is open.
spec fn BothEnds.owed_by(self, number: Int) -> [Int] {
  packet = @near.ledger().packets.get(number) else return []
  range_list(packet.from.frame, packet.to.frame).filter(frame => {
    is_spared(@near.ledger().frames[frame], @near.ledger(), @arrived, number)
      and @is_open(@sent(frame).call)
  })
}

// The last pieces in this packet, of the messages that have lost no packet since their first.
spec fn BothEnds.endings_in(self, number: Int) -> [Int] {
  room = @near.message_ledger().rooms.get(number) else return []
  endings_from(room.from, @near.message_ledger(), @arrived, number)
}

spec fn BothEnds.is_open(self, call: Call) -> Bool { @opened.has(call) and not @closed.has(call) }

spec fn BothEnds.sent(self, frame: Int) -> Played { as_sent(frame, @near.ledger(), @near.calls()) }

// Whether the directory gives this frame to the call that sent it if that's open, and else to
// nobody.
spec fn BothEnds.routes_rightly(self, found: Found, frame: Int) -> Bool {
  call = @sent(frame).call
  @far.listings().listener(found.channel, found.began_in)
    == if @is_open(call) { some(call) } else { none }
}

proof fn later_packets_pass_more(ledger: Ledger, earlier: Int, later: Int) {
  require ledger.is_sound()

  claim if 0 <= earlier <= later <= ledger.packets.size {
    frames_passed(earlier, ledger) <= frames_passed(later, ledger)
  }
}

// Rule 3.
proof fn only_its_own_call_listens(ends: BothEnds, found: Found, frame: Int) {
  spec ledger = ends.near.ledger()

  require 0 <= frame < ledger.frames.size and is_start_of(found, ledger.frames[frame], ledger)

  claim ends.routes_rightly(found, frame)
}

proof fn open_calls_are_played(ends: BothEnds, frames: [Found], first: Int) {
  require are_frames_from(first, frames, ends.near.ledger())
  decreases frames.size
  claim playable(frames, ends.far.listings())
    == range_list(first, first + frames.size)
      .filter(frame => ends.is_open(ends.sent(frame).call))
      .map(frame => ends.sent(frame))

  if frames.last() is some(found) {
    only_its_own_call_listens(ends, found, first + frames.size - 1)
    open_calls_are_played(ends, frames[..frames.size - 1], first)
  }
}

proof fn packet_plays_what_it_owes(ends: BothEnds, number: Int) {
  spec ledger = ends.near.ledger()

  require ends.expected() <= number < ledger.packets.size
    and number - ends.expected() < number_cycle / 2

  spec packet = ledger.packets[number]
  spec frames = ends.far.reader().frames_in(packet.bytes)
  claim playable(frames, ends.far.listings())
    == ends.owed_by(number).map(frame => as_sent(frame, ledger, ends.near.calls()))

  first = first_spared(ledger, ends.arrived, number)
  packet_is_read(ends.far.reader(), ledger, ends.arrived, number)
  open_calls_are_played(ends, frames, first)
  prove every frame in first..packet.to.frame {
    is_spared(ledger.frames[frame], ledger, ends.arrived, number)
  }

  prove range_list(packet.from.frame, packet.to.frame)
    == range_list(packet.from.frame, first) + range_list(first, packet.to.frame)
  prove ends.owed_by(number)
    == range_list(first, packet.to.frame).filter(frame => ends.is_open(ends.sent(frame).call))
}

proof fn packet_hands_over_what_it_owes(ends: BothEnds, number: Int) {
  spec ledger = ends.near.message_ledger()

  require ends.expected() <= number < ends.near.ledger().packets.size
    and number - ends.expected() < number_cycle / 2

  spec packet = ends.near.ledger().packets[number].bytes
  claim ends.far.reader().messages_in(packet)
    == ends.endings_in(number).map(ending => message_at(ending, ledger))
  claim holds_the_right_message(ends.far.reader().after(packet), ledger, ends.arrived + [number])

  number_is_read(ends.far.reader(), ends.near.ledger(), number)
  packet_is_read(ends.far.reader(), ends.near.ledger(), ends.arrived, number)
  messages_are_read(ends.far.reader(), packet, ledger, ends.arrived, number)
}
