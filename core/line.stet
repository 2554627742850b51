// Decides when each packet goes, so that the line isn't overrun and no frame goes late.
//
// A frame counts as sent when the last byte of the last packet that carries it has left, so the
// time that the line takes over a packet is part of the frame's wait.
//
// Most of the claims here are steps for those in sender.stet, which say the same of a Sender.

import ./load { Percent }
import ./packer { Packer, shares_packets }
import ./proof_only/ledger { Ledger }
import ./proof_only/message_ledger { MessageLedger }
import ./wire {
  MessageKind, Session, frame_header_size, max_frame_size, max_message_size, min_packet_size,
  packet_header_size,
}

pub data Timing { packet_size: Size, packet_time: Duration, max_wait: Duration }
  where packet_size >= min_packet_size and 0s < packet_time <= max_wait

// What has happened to the voice frames and the messages so far.
pub data Counts {
  frames_queued: Size = 0,
  // Turned away, because the queue was too long for them to go in time.
  frames_refused: Size = 0,
  // Queued and then dropped, because packets were asked for too late.
  frames_expired: Size = 0,
  packets: Size = 0,
  padding_bytes: Size = 0,
  messages_queued: Size = 0,
  // Turned away, because too many bytes of their kind were waiting.
  messages_refused: Size = 0,
  // What pieces of messages took in packets, counting their headers.
  piece_bytes: Size = 0,
}

pub type Line {
  pub readonly timing: Timing,
  packer: Packer,
  // The latest time that the line has been told.
  pub readonly now: MonotonicTime = MonotonicTime.distant_past(),
  // When the last packet that was handed out will have left.
  pub readonly free_at: MonotonicTime = MonotonicTime.distant_past(),
  pub readonly counts: Counts = Counts {},
}
  // A step for rule 2. No frame joined the queue at a time that's still to come.
  claim @packer.all_joined_in(MonotonicTime.distant_past(), @now)
  // These three counts agree with the ledgers. That of packets is a step for rule 3.
  claim @counts.frames_queued == @packer.ledger.frames.size
    and @counts.packets == @packer.ledger.packets.size
  claim @counts.messages_queued
    == @packer.outbox.ledger.urgent.size + @packer.outbox.ledger.ordinary.size

pub spec fn Line.ledger(self) -> Ledger {
  // Rules 1 and 6. The packets so far are in wire.stet's format, with two bytes for each frame.
  claim result.is_sound()

  @packer.ledger
}

pub spec fn Line.message_ledger(self) -> MessageLedger {
  // Rules 10 and 11. So are the pieces, and they're only in the room that voice left.
  claim result.is_sound() and result.is_settled() and shares_packets(@ledger(), result)

  @packer.outbox.ledger
}

// How many bytes of the queue a full packet is sure to take. Its last byte may be padding.
pub fn Timing.sure_room(self) -> Int { @packet_size - packet_header_size - 1 }

// The bits a second of frames, with their headers, that the line is sure to carry.
pub fn Timing.capacity(self) -> Size { @sure_room() * 8_000_000 / @packet_time.micros() }

// The most of the queue that goes in time, if it comes just as a packet begins to leave. A long
// enough max_wait takes this past 64 bits.
pub fn Timing.bytes_behind_a_packet(self) -> i128 {
  // A step for rule 7.
  claim result == @room_behind_a_packet()

  (i128(@max_wait / @packet_time) - 1) * @sure_room()
}

// The most bytes that the calls may be expected to send at one moment.
pub fn Timing.burst_limit(self, threshold_percent: Percent) -> i128 {
  // A step for rule 7.
  claim 0 <= result <= @room_behind_a_packet()

  packets = i128(@max_wait / @packet_time)
  min(packets * @sure_room() * threshold_percent / 100, @bytes_behind_a_packet())
}

// How long a packet waits for more frames. The other half of the slack is kept for late timers.
fn Timing.fill_wait(self) -> Duration { (@max_wait - @packet_time) / 2 }

// The longest that the line can take to send this much of the queue.
pub fn Timing.time_to_send(self, bytes: Size) -> Duration {
  // A step for rules 2 and 7.
  claim result.micros() == min(@micros_for(bytes), 1 << 60)

  @packet_time * bytes.ceil_div(@sure_room())
}

// Whether this much of the queue goes in time, even if it comes just as a packet begins to leave.
pub fn Timing.fits_behind_a_packet(self, bytes: Size) -> Bool {
  @packet_time + @time_to_send(bytes) <= @max_wait
}

// Whether a frame that came now would have nothing ahead of it but one packet that's already
// leaving, or less.
pub spec fn Line.is_nearly_idle(self, now: MonotonicTime) -> Bool {
  @backlog() == 0 and @is_free_within_a_packet(now)
}

pub spec fn Line.backlog(self) -> Int { @packer.backlog() }

pub spec fn Line.is_free_within_a_packet(self, now: MonotonicTime) -> Bool {
  @free_at <= max(@now, now) + @timing.packet_time
}

// How much of the queue is sure to go within the limit, after waiting for one packet to leave.
pub spec fn Timing.room_behind_a_packet(self) -> Int {
  (@max_wait.micros() / @packet_time.micros() - 1) * (@packet_size - 6)
}

// Whether this frame of the ledger is queued, and would be in time if packets left back to back
// from now.
pub spec fn Line.is_on_schedule(self, frame: Int) -> Bool {
  ledger = @ledger()
  ledger.front.frame <= frame < ledger.frames.size
    and @timing.can_send(
      ledger.frames[frame].end() - ledger.front.at,
      from: max(@now, @free_at),
      by: ledger.frames[frame].since + @timing.max_wait,
    )
}

// Whether a frame of this size would be on schedule if it joined the queue now.
pub spec fn Line.has_time_for(self, frame_size: Int) -> Bool {
  bytes = @ledger().stream.size - @ledger().front.at + 2 + frame_size
  @timing.can_send(bytes, from: max(@now, @free_at), by: @now + @timing.max_wait)
}

// A deadline that's past the end of time is never missed.
spec fn Timing.can_send(self, bytes: Int, from: MonotonicTime, by: MonotonicTime) -> Bool {
  by == MonotonicTime.distant_future() or @micros_for(bytes) <= (by - from).micros()
}

spec fn Timing.micros_for(self, bytes: Int) -> Int {
  opaque
  @packet_time.micros() * bytes.ceil_div(@packet_size - 6)
}

// Whether each frame that was on schedule still is, or has just been sent.
pub spec fn Line.keeps_schedule_of(self, earlier: Line) -> Bool {
  every frame in 0..earlier.ledger().frames.size {
    if earlier.is_on_schedule(frame) {
      @is_on_schedule(frame) or @ledger().has_just_finished(frame, earlier.ledger())
    }
  }
}

// Whether each frame that has left the queue since then has just been sent, or would have been past
// its limit even in the next packet.
pub spec fn Line.gave_up_only_late_frames_of(self, earlier: Line) -> Bool {
  left_at = max(@now, earlier.free_at) + @timing.packet_time
  every frame in earlier.ledger().front.frame..@ledger().front.frame {
    @ledger().has_just_finished(frame, earlier.ledger())
      or left_at - @ledger().frames[frame].since > @timing.max_wait
  }
}

// These two lemmas are steps for the claims about schedules.
proof fn one_packet_takes(timing: Timing, bytes: Int) {
  about timing.micros_for(bytes)
  claim if bytes > 0 { timing.micros_for(bytes) >= timing.packet_time.micros() }
  claim if 0 < bytes <= timing.packet_size - 6 {
    timing.micros_for(bytes) == timing.packet_time.micros()
  }
}

proof fn fewer_bytes_take_less(timing: Timing, more: Int, fewer: Int) {
  about timing.micros_for(more), timing.micros_for(fewer)
  claim if fewer <= more { timing.micros_for(fewer) <= timing.micros_for(more) }
  claim if fewer + timing.packet_size - 6 <= more {
    timing.micros_for(fewer) + timing.packet_time.micros() <= timing.micros_for(more)
  }
}

// A step for rule 9. There's time for a frame if this many packets would carry it and the queue,
// and leave in time.
pub proof fn has_time_for_packets(line: Line, frame_size: Int, packets: Int) {
  spec timing = line.timing

  require line.backlog() + 2 + frame_size <= packets * (timing.packet_size - 6)
  require (max(line.now, line.free_at) - line.now).micros() + packets * timing.packet_time.micros()
    <= timing.max_wait.micros()

  claim line.has_time_for(frame_size)
}

pub fn Line.new(timing: Timing, session: Session) -> Line {
  Line { timing, packer: Packer.new(session) }
}

// Moves the clock on and leaves the queue alone. `change_codec` uses this and not `advance`, since
// a change never loses a queued frame (rule 12). Any that are late expire at the next `advance`.
//
// Two callers can read a clock in one order and get here in the other, so an earlier time is let
// pass.
pub fn Line.move_clock(edit self, now: MonotonicTime) { @now = max(@now, now) }

// Moves the clock on, and drops the frames that even the next packet would be too late for.
pub fn Line.advance(edit self, now: MonotonicTime) {
  // Steps for the Sender's claims on what each method leaves alone.
  claim @now == max(old @now, now) and @timing == old @timing
  claim @ledger().has_same_entries((old self).ledger()) and @free_at == old @free_at

  // A step for rule 2. The next packet would be in time for every frame that's left.
  claim @packer.all_joined_in(@next_start() + @timing.packet_time - @timing.max_wait, @now)

  // Steps for rules 7 and 9. A frame is given up only if the caller is late, and it's past saving.
  claim if (old self).next_due() is some(due) and @now <= due { @keeps_schedule_of(old self) }
  claim @gave_up_only_late_frames_of(old self)

  // A step for those too.
  claim @backlog() <= (old self).backlog()

  // "Using it". Every frame that's given up is counted.
  claim @counts.frames_expired - old @counts.frames_expired
    == @ledger().front.frame - (old self).ledger().front.frame

  @move_clock(now)
  cutoff = @next_start() + @timing.packet_time - @timing.max_wait
  @counts.frames_expired += @packer.drop_older_than(cutoff)
}

// Queues a frame, unless the queue is too long for it to go in time. Refusing it here, and not when
// it expires, bounds the queue and wastes none of the line on frames that can't be finished.
pub fn Line.offer(
  edit self,
  channel: u8,
  frame: [u8],
  now: MonotonicTime,
  call: ProofOnly<Size>,
) -> Bool {
  require 1 <= frame.size <= max_frame_size

  // A step for rules 1, 2 and 3. The frame is queued as it was given, or not at all.
  claim if result {
    @ledger().adds_frame((old self).ledger(), call, channel, frame, max(now, old @now))
  } else {
    @ledger().has_same_entries((old self).ledger())
  }

  // A step for rules 2 and 7. It's queued exactly when there's time for it.
  claim if result {
    @is_on_schedule(@ledger().frames.size - 1)
  } else {
    not @has_time_for(frame.size)
  }

  // Steps for rules 7 and 9. A frame is given up only if the caller is late, and it's past saving.
  claim if (old self).next_due() is some(due) and @now <= due { @keeps_schedule_of(old self) }
  claim @gave_up_only_late_frames_of(old self)

  // Steps for rule 7. A frame that fits behind a packet, with those that are queued, is queued too.
  spec most_queued = (old self).backlog() + 2 + frame.size
  claim @backlog() <= most_queued
  claim if (old self).is_free_within_a_packet(now) {
    if most_queued <= @timing.room_behind_a_packet() { result }
  }

  @advance(now)
  backlog = @packer.backlog() + frame_header_size + frame.size
  if @next_start() + @timing.time_to_send(backlog) > @now + @timing.max_wait {
    @counts.frames_refused += 1
    return false
  }

  @packer.push(channel, frame, @now, call)
  @counts.frames_queued += 1
  true
}

// Queues a message, unless it would take the waiting bytes of its kind past the limit.
pub fn Line.offer_message(
  edit self,
  kind: MessageKind,
  message: [u8],
  limit: Size,
  now: MonotonicTime,
) -> Bool {
  require 1 <= message.size <= max_message_size

  if @waiting_bytes(kind) + message.size > limit {
    @counts.messages_refused += 1
    return false
  }

  @advance(now)
  @packer.push_message(kind, message)
  @counts.messages_queued += 1
  true
}

pub fn Line.waiting_bytes(self, kind: MessageKind) -> Size { @packer.outbox.waiting_bytes(kind) }

pub fn Line.has_messages(self) -> Bool { not @packer.outbox.is_empty() }

// When the next packet should go, or none if nothing is waiting.
pub fn Line.next_due(self) -> MonotonicTime? {
  // Rule 5. Nothing is due unless a frame or a message waits.
  spec ledger = @ledger()
  claim (result is none) == (ledger.front.frame == ledger.frames.size and not @has_messages())

  // Rules 6 and 10. Only a packet that's full of voice is due before the line is free, and only one
  // with no piece waits for more frames.
  claim if result is some(due) {
    if ledger.stream.size - ledger.front.at >= @timing.packet_size - 6 {
      due == max(@now, @free_at - @timing.packet_time)
    } else if @has_messages() {
      due == max(@now, @free_at)
    } else {
      filled_at =
        ledger.frames[ledger.front.frame].since + (@timing.max_wait - @timing.packet_time) / 2
      due == max(@now, max(@free_at, filled_at))
    }
  }

  if @packer.backlog() >= @timing.sure_room() {
    // A full packet may be handed over while the one before is still leaving, so that a late timer
    // doesn't leave a busy line idle.
    max(@now, @free_at - @timing.packet_time)
  } else if @has_messages() {
    // One with room for a piece never is, or a frame could find two packets ahead of it.
    @next_start()
  } else {
    since = try @packer.waiting_since()
    max(@now, max(@free_at, since + @timing.fill_wait()))
  }
}

// Writes the next packet if it's due, and returns whether it did.
pub fn Line.poll(edit self, edit packet: [u8], now: MonotonicTime) -> Bool {
  require packet.size == @timing.packet_size

  // Rule 2, for the real queue and not the ledger. When a packet has left, none of the frames that
  // it was cut from is past its limit.
  claim before Packer.pack(queue, _) {
    start = max(max(now, old @now), old @free_at)
    queue.all_joined_in(start + old @timing.packet_time - old @timing.max_wait, max(now, old @now))
  }

  // A step for rules 1 and 2. The ledger gains just this packet, and its frames are in time.
  claim if result {
    @ledger().adds_packet((old self).ledger(), packet)
      and @ledger().is_in_time(@free_at, @timing.max_wait)
  } else {
    @ledger().has_same_entries((old self).ledger()) and packet == old packet
  }

  // Steps for rules 7 and 9. A frame is given up only if the caller is late, and it's past saving.
  claim if (old self).next_due() is some(due) and @now <= due { @keeps_schedule_of(old self) }
  claim @gave_up_only_late_frames_of(old self)

  // A step for rule 2. A packet leaves after the one before it.
  claim @free_at
    == if result {
      max(max(now, old @now), old @free_at) + @timing.packet_time
    } else {
      old @free_at
    }

  @advance(now)
  due = @next_due() else return false
  if due > @now { return false }
  prove every i in @ledger().front.frame..@ledger().frames.size {
    @next_start() + @timing.packet_time - @ledger().frames[i].since <= @timing.max_wait
  }

  // The frames that have left the queue end before this packet begins, so it carries none of them.
  prove every i in 0..@ledger().front.frame { @ledger().frames[i].end() <= @ledger().front.at }
  leftover = @packer.pack(edit packet)
  @counts.piece_bytes += leftover.piece_bytes
  @counts.padding_bytes += leftover.padding_bytes
  @counts.packets += 1
  @free_at = @next_start() + @timing.packet_time
  true
}

pub fn Line.next_packet_number(self) -> Size { @packer.next_number }

// The earliest that another packet could begin to leave.
fn Line.next_start(self) -> MonotonicTime { max(@now, @free_at) }
