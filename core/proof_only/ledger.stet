// A record of every frame that a sender has queued and every packet that it has made. Only proofs
// use it, so it takes no memory. Its claims are wire.stet's format, and share no code with the
// packer.
//
// Think of the frames, each after its header, as one long stream. A packet carries a stretch of it.

// A frame of the call that has this id. It was queued at `since`, and is at `start` in the stream.
pub spec data Frame { call: Int, channel: u8, voice: [u8], since: MonotonicTime, start: Int }

pub spec fn Frame.end(self) -> Int { @start + 2 + @voice.size }

// A position in the stream, and how many frames have ended by there.
pub spec data Place { at: Int, frame: Int }

pub spec data Packet { bytes: [u8], from: Place, to: Place }

// Where its stretch of the stream ends. message_ledger.stet says what comes after that.
pub spec fn Packet.voice_end(self) -> Int { 5 + @to.at - @from.at }

// Whether any byte of this frame, or of its header, is in the packet.
pub spec fn Packet.carries(self, frame: Frame) -> Bool {
  frame.start < @to.at and @from.at < frame.end()
}

// `front` is where the queue begins. What's before it has been sent, or has expired.
pub spec data Ledger {
  session: u8,
  frames: [Frame] = [],
  stream: [u8] = [],
  packets: [Packet] = [],
  front: Place = Place { at: 0, frame: 0 },
}

pub spec fn Ledger.is_sound(self) -> Bool {
  @has_sound_frames()
    and @has_place(@front)
    and @has_sound_packets()
    and @follows(@packets.size, @front)
}

spec fn Ledger.has_sound_frames(self) -> Bool {
  every i, frame in @frames { @spells(frame) and frame.end() == @start_of(i + 1) }
    and every j, later in @frames {
      every i in 0..j { @frames[i].end() <= later.start }
    }
}

// Whether the stream has this frame's size, its channel and its voice.
spec fn Ledger.spells(self, frame: Frame) -> Bool {
  1 <= frame.voice.size <= 255
    and 0 <= frame.start
    and frame.end() <= @stream.size
    and @stream[frame.start] == frame.voice.size
    and @stream[frame.start + 1] == frame.channel
    and @stream[frame.start + 2..frame.end()] == frame.voice
}

pub spec fn Ledger.start_of(self, frame: Int) -> Int {
  if 0 <= frame < @frames.size { @frames[frame].start } else { @stream.size }
}

pub spec fn Ledger.is_mid_frame(self, place: Place) -> Bool { place.at != @start_of(place.frame) }

// Whether the stream may be cut here, which is anywhere but inside a frame's header.
pub spec fn Ledger.has_place(self, place: Place) -> Bool {
  0 <= place.frame <= @frames.size
    and 0 <= place.at <= @stream.size
    and if @is_mid_frame(place) {
      place.frame < @frames.size
        and @frames[place.frame].start + 2 <= place.at < @frames[place.frame].end()
    } else {
      true
    }
}

spec fn Ledger.has_sound_packets(self) -> Bool {
  every number, packet in @packets { @is_packet(number, packet) and @follows(number, packet.from) }
}

// Whether a packet has the right header, then its stretch of the stream, and then no more frames.
pub spec fn Ledger.is_packet(self, number: Int, packet: Packet) -> Bool {
  Packet { bytes, from, to } = packet
  end = packet.voice_end()
  @has_place(from)
    and @has_place(to)
    and from.frame <= to.frame
    and 5 <= end <= bytes.size
    and bytes[0] * 65_536 + bytes[1] * 256 + bytes[2] == number % (1 << 24)
    and bytes[3] == if @is_mid_frame(from) { @frames[from.frame].end() - from.at } else { 0 }
    and bytes[4] == @session
    and bytes[5..end] == @stream[from.at..to.at]
    and (end == bytes.size or not @is_mid_frame(to) and bytes[end] == 0)
    and 8 <= bytes.size
}

// Whether the packet with this number may begin here. No byte is sent twice, and a frame may be
// given up, but is never resumed after a gap.
pub spec fn Ledger.follows(self, number: Int, place: Place) -> Bool {
  0 <= number <= @packets.size
    and every earlier in 0..number { @packets[earlier].to.at <= place.at }
    and (not @is_mid_frame(place) or number > 0 and @packets[number - 1].to == place)
}

pub spec fn Ledger.with_frame(
  self,
  call: Int,
  channel: u8,
  voice: [u8],
  since: MonotonicTime,
) -> Ledger {
  require 1 <= voice.size <= 255
  claim if @is_sound() { result.is_sound() }

  Ledger {
    ..self,
    frames: @frames + [Frame { call, channel, voice, since, start: @stream.size }],
    stream: @stream + [u8(voice.size), channel] + voice,
  }
}

// Whether another ledger has the same frames and packets, though some frames may have expired.
pub spec fn Ledger.has_same_entries(self, other: Ledger) -> Bool {
  @session == other.session and @frames == other.frames and @packets == other.packets
}

// Whether this ledger is an earlier one with just this frame more.
pub spec fn Ledger.adds_frame(
  self,
  earlier: Ledger,
  call: Int,
  channel: u8,
  voice: [u8],
  since: MonotonicTime,
) -> Bool {
  @session == earlier.session
    and @frames
      == earlier.frames + [Frame { call, channel, voice, since, start: earlier.stream.size }]
    and @packets == earlier.packets
}

// Whether this ledger is an earlier one with just this packet more.
pub spec fn Ledger.adds_packet(self, earlier: Ledger, bytes: [u8]) -> Bool {
  @session == earlier.session
    and @frames == earlier.frames
    and @packets.last() is some(packet)
    and @packets == earlier.packets + [packet]
    and packet.bytes == bytes
}

// Whether this ledger has a packet that an earlier one hadn't, and this frame ends in it.
pub spec fn Ledger.has_just_finished(self, frame: Int, earlier: Ledger) -> Bool {
  @packets.size > earlier.packets.size
    and @packets.last() is some(packet)
    and packet.from.frame <= frame < packet.to.frame
}

// Whether the newest packet, if it has left at this time, keeps every frame in it within the limit.
pub spec fn Ledger.is_in_time(self, left_at: MonotonicTime, max_wait: Duration) -> Bool {
  @packets.last() is some(packet) and every frame in @frames {
    if packet.carries(frame) { left_at - frame.since <= max_wait }
  }
}

// The ledger once the queue's frames before this one have expired.
pub spec fn Ledger.skipping_to(self, frame: Int) -> Ledger {
  claim if @is_sound() and frame <= @frames.size { result.is_sound() }

  if frame <= @front.frame { return self }
  Ledger { ..self, front: Place { at: @start_of(frame), frame } }
}

// The ledger once a packet has carried the front of the queue, up to this place.
pub spec fn Ledger.with_packet(self, bytes: [u8], to: Place) -> Ledger {
  claim if @is_sound() and @is_packet(@packets.size, Packet { bytes, from: @front, to }) {
    result.is_sound()
  }

  Ledger { ..self, packets: @packets + [Packet { bytes, from: @front, to }], front: to }
}
