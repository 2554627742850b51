// What reading.stet finds in the packets of a ledger: every frame that lost no packet, and no
// other.

import ../wire { number_cycle }
import ./ledger { Frame, Ledger, Packet, Place }
import ./reading {
  Found, Reader, Unfinished, after_frames, cut_frame, first_header, left_by_voice, whole_frames,
}

// Whether none of this frame's bytes were in a packet before this number that didn't arrive.
pub spec fn is_spared(frame: Frame, ledger: Ledger, arrived: [Int], number: Int) -> Bool {
  every earlier, packet in ledger.packets {
    if earlier < number and packet.carries(frame) { arrived.has(earlier) }
  }
}

// Whether this is the frame's channel and the first of its voice, and names a packet that carried
// it.
pub spec fn is_start_of(found: Found, frame: Frame, ledger: Ledger) -> Bool {
  found.channel == frame.channel
    and found.voice.size <= frame.voice.size
    and found.voice == frame.voice[..found.voice.size]
    and 0 <= found.began_in < ledger.packets.size
    and ledger.packets[found.began_in].carries(frame)
}

// Whether this is all that the stream has before this place of the frame that's cut there.
spec fn is_cut_at(place: Place, unfinished: Unfinished, ledger: Ledger) -> Bool {
  0 <= place.frame < ledger.frames.size
    and is_start_of(unfinished.found, ledger.frames[place.frame], ledger)
    and unfinished.missing == ledger.frames[place.frame].end() - place.at
    and unfinished.found.voice.size + unfinished.missing == ledger.frames[place.frame].voice.size
}

// Whether a reader is as it should be when just these packets have arrived. It holds the start of a
// frame exactly when the last packet cut one short, and none of that has been lost.
pub spec fn holds_the_right_frame(reader: Reader, ledger: Ledger, arrived: [Int]) -> Bool {
  next = reader.next_number
  if not 0 <= next <= ledger.packets.size { return false }
  if any number in arrived { number >= next } { return false }
  if next == 0 { return reader.unfinished is none }
  place = ledger.packets[next - 1].to
  is_waiting = ledger.is_mid_frame(place)
    and 0 <= place.frame < ledger.frames.size
    and is_spared(ledger.frames[place.frame], ledger, arrived, next)
  if reader.unfinished is some(unfinished) {
    is_waiting and is_cut_at(place, unfinished, ledger)
  } else {
    not is_waiting
  }
}

// The first frame that a packet delivers. Only the one that it begins in can have lost any bytes.
pub spec fn first_spared(ledger: Ledger, arrived: [Int], number: Int) -> Int {
  require ledger.is_sound() and 0 <= number < ledger.packets.size

  Packet { from, to, .. } = ledger.packets[number]
  if from.frame < to.frame and not is_spared(ledger.frames[from.frame], ledger, arrived, number) {
    from.frame + 1
  } else {
    from.frame
  }
}

// Whether these are the ledger's frames from the first one on, each of them whole.
pub spec fn are_frames_from(first: Int, frames: [Found], ledger: Ledger) -> Bool {
  0 <= first and first + frames.size <= ledger.frames.size and every i, found in frames {
    is_start_of(found, ledger.frames[first + i], ledger)
      and found.voice == ledger.frames[first + i].voice
  }
}

// The header's 24 bits give the right number, if it's within 2^23 of the one that's expected.
pub proof fn number_is_read(reader: Reader, ledger: Ledger, number: Int) {
  require ledger.is_sound() and 0 <= number < ledger.packets.size
  require -number_cycle / 2 <= number - reader.next_number < number_cycle / 2
  claim reader.number_of(ledger.packets[number].bytes) == number
}

// From the start of any frame in a packet, the rest of it reads as that frame and those after it.
proof fn rest_is_read(ledger: Ledger, number: Int, first: Int, rest: [u8]) {
  require ledger.is_sound() and 0 <= number < ledger.packets.size

  spec packet = ledger.packets[number]

  require 0 <= first <= packet.to.frame and packet.from.at <= ledger.start_of(first) <= packet.to.at
  require rest == packet.bytes[5 + ledger.start_of(first) - packet.from.at..]
  decreases packet.to.frame - first

  claim whole_frames(rest, number).size == packet.to.frame - first
  claim are_frames_from(first, whole_frames(rest, number), ledger)
  claim after_frames(rest) == packet.bytes[packet.voice_end()..]
  claim if cut_frame(rest, number) is some(unfinished) {
    ledger.is_mid_frame(packet.to) and is_cut_at(packet.to, unfinished, ledger)
  } else {
    not ledger.is_mid_frame(packet.to)
  }

  if first < packet.to.frame {
    // The first frame is whole here, so the next begins just after it.
    prove rest[0] == ledger.frames[first].voice.size
    rest_is_read(ledger, number, first + 1, rest[2 + rest[0]..])
  }
}

// A packet that hasn't been overtaken delivers, in order, the frames that end in it and lost
// nothing.
pub proof fn packet_is_read(reader: Reader, ledger: Ledger, arrived: [Int], number: Int) {
  require ledger.is_sound() and holds_the_right_frame(reader, ledger, arrived)
  require reader.next_number <= number < ledger.packets.size
  require number - reader.next_number < number_cycle / 2

  spec packet = ledger.packets[number]
  spec first = first_spared(ledger, arrived, number)
  claim reader.frames_in(packet.bytes).size == packet.to.frame - first
  claim are_frames_from(first, reader.frames_in(packet.bytes), ledger)
  claim left_by_voice(packet.bytes) == packet.bytes[packet.voice_end()..]
  claim reader.after(packet.bytes).next_number == number + 1
  claim holds_the_right_frame(reader.after(packet.bytes), ledger, arrived + [number])

  number_is_read(reader, ledger, number)
  prove ledger.is_packet(number, packet) and ledger.follows(number, packet.from)
  rest = packet.bytes[first_header(packet.bytes)..]
  if not ledger.is_mid_frame(packet.from) {
    rest_is_read(ledger, number, packet.from.frame, rest)
  } else {
    // The packet before this one cut the frame, so the reader resumes it just if none of it was
    // lost.
    frame = ledger.frames[packet.from.frame]
    prove ledger.packets[number - 1].carries(frame)
    prove (reader.resumed(packet.bytes) is not none) == is_spared(frame, ledger, arrived, number)

    if packet.from.frame < packet.to.frame {
      rest_is_read(ledger, number, packet.from.frame + 1, rest)
    }
  }
}

pub proof fn catching_up_holds_the_right_frame(
  reader: Reader,
  ledger: Ledger,
  arrived: [Int],
  number: Int,
) {
  require ledger.is_sound() and holds_the_right_frame(reader, ledger, arrived)
  require number <= ledger.packets.size

  claim holds_the_right_frame(reader.caught_up_to(number), ledger, arrived)
}
