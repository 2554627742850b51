// The end of the trunk that admits calls and makes packets. admission.stet has the first of those
// jobs.
//
// A claim's comment names the rule of NOTES.md that it serves, or the section of README.md. A step
// promises nothing by itself, and is there for the proofs of those that do.

part admission, proof_only/sender_terms

import ./channels { Call, Pool }
import ./demand { Demand, keeps_up, nobody, pushes_past }
import ./failures { ChangeRefusal, LineTooSlow, MessageRefusal, Refusal, SendError }
import ./line { Counts, Line }
import ./load { Codec, Meter, Percent, new_talk }
import ./proof_only/ledger { Frame, Ledger }
import ./proof_only/message_ledger { MessageLedger }
import ./proof_only/shares { all_have_reached, estimate_of, part_by_rule, size_in_round, talks_of }
import ./proof_only/spans { Pace, keeps_up_by_rule, pace_of, paces_of }
import ./proof_only/talk { Offer, Talk, peak }
import ./settings { Settings }
import ./totals { demands_of, round_size, total_burst, total_load }
import ./wire {
  MessageKind, PacketSize, Session, channel_count, frame_header_size, max_frame_size,
  max_message_size, min_packet_size_for_messages,
}

// What became of a frame. It's `dropped` if the queue was too long for it to go in time.
pub type Outcome = queued | silent | dropped

pub type Sender {
  line: Line,
  pool: Pool,
  // A meter for each channel whose call is talking.
  meters: [Meter?; channel_count],
  min_activity_percent: Percent,
  // The threshold, in the same terms as `estimated_load`.
  pub readonly load_limit: Size,
  pub readonly calls_in_step: Bool,
  // The most bytes that the calls may be expected to send at one moment, if they're in step.
  pub readonly burst_limit: i128,
  max_waiting_bytes: Size,
}
  // Steps for rule 4. Just the calls that are talking have meters, and none is ahead of the clock.
  claim every channel: u8 { (@meters[channel] is not none) == @pool.has_talker(channel) }
  claim all_have_reached(@meters, @line.now)
  // Rule 8. The packets are of the same session as the calls.
  claim @line.ledger().session == @pool.session
  // Rule 3. Every frame went under the channel of the call that sent it.
  claim every frame in @line.ledger().frames { @pool.has_given(frame.channel, frame.call) }
  // Rule 3. A queued frame is of its channel's latest call, and expires by the time that `hang_up`
  // sets.
  claim every i in @line.ledger().front.frame..@line.ledger().frames.size {
    Frame { call, channel, since, .. } = @line.ledger().frames[i]
    call == @pool.latest_id(channel)
      and since <= @line.now
      and (@pool.has_talker(channel) or since + @line.timing.max_wait <= @pool.drained_at(channel))
  }
  // Rule 3. A call's first packet divides its frames from those of its channel's earlier calls.
  claim every call in @pool.calls { first_packet_divides(call, @line.ledger()) }
  // Rule 7. A frame has time to wait for a packet that's leaving, and then to go in the next.
  claim @line.timing.packet_time * 2 <= @line.timing.max_wait
  // Rule 7. So has a frame of any call's codec, however many packets it needs.
  claim every meter in @meters {
    timing = @line.timing
    if meter is some(running) {
      timing.packet_time + timing.time_to_send(running.codec.frame_size + 2) <= timing.max_wait
    }
  }
  // Rule 7. If calls are in step, so has a frame from each of those that were admitted at any one
  // moment.
  claim every moment: MonotonicTime {
    if @calls_in_step {
      @meters.sum(meter => size_in_round(meter, moment)) <= @line.timing.room_behind_a_packet()
    }
  }
  // A step for that, since `admit` tests only the burst.
  claim @burst_limit <= @line.timing.room_behind_a_packet()
  // Rule 11. No message is passed over. Those of each kind go whole, in the order that they were
  // accepted.
  claim every kind: MessageKind {
    @message_ledger().finished(kind).is_prefix_of(@message_ledger().accepted(kind))
  }
  // Rules 7 and 9. A frame that's on schedule stays so until it's sent, unless a method is called
  // after `next_due`.
  claim every pub method {
    if (old self).next_due() is some(due) and @line.now <= due {
      @line.keeps_schedule_of(old @line)
    }
  }
  // Rules 2 and 7. However late a method is called, it costs only the frames that no packet could
  // now carry in time.
  claim every pub method { @line.gave_up_only_late_frames_of(old @line) }
  // Rule 4. Neither a message nor a poll alters how any call is measured.
  claim every pub method except [admit, change_codec, send, hang_up, release] {
    every channel: u8 { @talk_on(channel) == (old self).talk_on(channel) }
  }
  // The rest are steps for BothEnds, NewLine and `send_together`, and say what each method leaves
  // alone. None changes the settings.
  claim every pub method {
    @session() == (old self).session()
      and @load_limit == old @load_limit
      and @calls_in_step == old @calls_in_step
      and @burst_limit == old @burst_limit
      and @min_activity_percent == old @min_activity_percent
      and @max_waiting_bytes == old @max_waiting_bytes
      and @line.timing == old @line.timing
  }
  // Only `send` adds a frame, and only `poll` a packet.
  claim every pub method except [send, poll] { @ledger().has_same_entries((old self).ledger()) }
  // Only `send_message` adds a message, and only `poll` takes any of one.
  claim every pub method except [send_message, poll] {
    @message_ledger() == (old self).message_ledger()
  }
  // Only `admit` adds a call.
  claim every pub method except [admit] { @calls() == (old self).calls() }
  // A call talks until it hangs up, and has its channel until it's released.
  claim every pub method except [hang_up, release] {
    every call in (old self).calls() { @pool.is_talking(call) == (old @pool).is_talking(call) }
  }
  claim every pub method except [release] {
    every call in (old self).calls() { @holds_channel(call) == (old self).holds_channel(call) }
  }
  claim every pub method except [admit, hang_up, release] { identical(@pool, old @pool) }
  // Only a method that's given the time moves the clock, and only `poll` takes up the line.
  claim every pub method except [admit, change_codec, send, send_message, poll] {
    @line.now == old @line.now
  }
  claim every pub method except [poll] { @line.free_at == old @line.free_at }

// Use a different session for each direction, and a new one after each restart.
pub fn Sender.new(settings: Settings, session: Session) -> Sender fails LineTooSlow {
  // Rule 7. Settings are accepted exactly when a frame could wait for a packet and go in the next.
  claim succeeds == settings.allows(settings.packet_size)

  // Rule 8.
  claim if succeeds { result.session() == session }

  // Rule 11. It starts with no messages, and with the limit that was asked for.
  claim if succeeds {
    result.max_waiting_bytes == settings.max_waiting_bytes
      and result.message_ledger() == MessageLedger {}
  }

  // "Using it". The refusal's advice is right: the sizes up to the one that it gives are accepted,
  // and no other.
  claim if fails LineTooSlow { largest_packet_size, .. } {
    every size: PacketSize {
      settings.allows(size) == (largest_packet_size is some(largest) and size <= largest)
    }
  }

  // Rule 2. The times that the other claims speak of are the real line's.
  claim if succeeds {
    timing = result.line.timing
    timing.packet_size == settings.packet_size
      and timing.max_wait == settings.max_wait
      and timing.packet_time.micros()
        == (settings.packet_size * 8_000_000).ceil_div(settings.line_rate)
  }

  // A step for rule 9. The line starts free, and its clock starts before any time that a caller can
  // pass.
  claim if succeeds {
    result.line.now == MonotonicTime.distant_past()
      and result.line.free_at == MonotonicTime.distant_past()
  }

  // Rule 4. No rounding lets the calls have more than their share of the real line.
  claim if succeeds {
    result.load_limit * 100 <= settings.line_rate * settings.threshold_percent
  }

  // Rule 4. And the limit is no lower than that share of what the packets are sure to carry.
  claim if succeeds {
    capacity = (settings.packet_size - 6) * 8_000_000 / result.line.timing.packet_time.micros()
    result.load_limit == capacity * settings.threshold_percent / 100
  }

  // Rule 4. The burst limit is as "Calls in step" says.
  claim if succeeds {
    packets = settings.max_wait.micros() / result.line.timing.packet_time.micros()
    room = settings.packet_size - 6
    result.calls_in_step == settings.calls_in_step
      and result.burst_limit
        == min(packets * room * settings.threshold_percent / 100, (packets - 1) * room)
  }

  // Rule 4. It starts with no load, and with every channel free.
  claim if succeeds {
    result.min_activity_percent == settings.min_activity_percent and every channel: u8 {
      result.talk_on(channel) is none
        and result.pool.is_free_from(channel, MonotonicTime.distant_past())
    }
  }

  timing = settings.timing()
  Sender {
    line: Line.new(timing, session),
    pool: Pool.new(session),
    meters: [none; channel_count],
    min_activity_percent: settings.min_activity_percent,
    load_limit: timing.capacity() * settings.threshold_percent / 100,
    calls_in_step: settings.calls_in_step,
    burst_limit: timing.burst_limit(settings.threshold_percent),
    max_waiting_bytes: settings.max_waiting_bytes,
  }
}

// The bits a second that the calls are expected to need, counting their frames' headers.
pub fn Sender.estimated_load(self, now: MonotonicTime) -> Int {
  // Rule 4.
  claim result == @load_by_rule(now)

  total_load(@meters, max(now, @line.now))
}

// Queues a call's next frame. For silence, pass an empty frame or don't call this at all.
pub fn Sender.send(edit self, call: Call, frame: [u8], now: MonotonicTime) -> ignorable Outcome
    fails SendError {
  // Rule 7. A packet that's leaving never costs a call a frame that its codec allows, or that the
  // next packet has room for.
  claim if succeeds and (old @line).is_nearly_idle(now) {
    keeps_to_codec =
      (old self).talk_on(call.channel) is some(talk) and frame.size <= talk.frame_size
    if keeps_to_codec or frame.size + 2 <= @line.timing.sure_room() { result != :dropped }
  }

  // Rule 7. Nor does it cost a frame that fits, with those queued, in the packets that there's time
  // for.
  spec most_queued = (old @line).backlog() + 2 + frame.size
  claim if succeeds and (old @line).is_free_within_a_packet(now) {
    if most_queued <= @line.timing.room_behind_a_packet() { result != :dropped }
  }

  // Steps for rules 7 and 9. The queue grows by no more than this frame, and not if it's dropped.
  claim @line.backlog() <= most_queued
  claim if succeeds and result == :dropped { @line.backlog() <= (old @line).backlog() }

  // Rules 3 and 8. Only a call that this Sender admitted can speak.
  claim if succeeds { (old self).has_admitted(call) }

  // Rules 1, 2 and 3. A frame is queued as it was given, under its own call's channel, and with the
  // time of this call.
  claim if succeeds and result == :queued {
    @ledger().adds_frame((old self).ledger(), call.id, call.channel, frame, max(now, old @line.now))
  } else {
    @ledger().has_same_entries((old self).ledger())
  }

  // Rules 2 and 7. It's queued exactly when there's time for it.
  claim if succeeds and result == :queued { @line.is_on_schedule(@ledger().frames.size - 1) }
  claim if succeeds and result == :dropped { not @line.has_time_for(frame.size) }

  // Rule 5. It fails only for a call that has ended or a frame that's too large, and just an empty
  // frame is silence.
  claim fails == (not (old @pool).is_talking(call) or frame.size > 255)
  claim if succeeds { (result == :silent) == (frame.size == 0) }

  // Rules 4 and 5. Each voice frame counts toward its own call's load, even if it's dropped.
  // Silence and failures change nothing.
  claim if succeeds and frame.size > 0 {
    (old self).talk_on(call.channel) is some(talk)
      and @talk_on(call.channel)
        == talk.and_then(Offer { size: frame.size, at: max(now, old @line.now) })
      and @keeps_talk_of(old self, but: call.channel)
      and @line.now == max(now, old @line.now)
  } else {
    identical(self, old self)
  }

  if not @pool.is_talking(call) { fail :call_ended }
  if frame.size > max_frame_size { fail :frame_too_large }
  if frame.is_empty() { return :silent }
  is_queued = @line.offer(call.channel, frame, now, proof_only(call.id))

  // A frame that's dropped is measured too, or an overloaded line would seem to have room.
  edit meter = @meters[call.channel] else panic("a call that's talking has a meter")
  meter.record(frame.size, @line.now)
  if is_queued { :queued } else { :dropped }
}

// Queues a message, which goes in the room that voice leaves, however long that takes.
pub fn Sender.send_message(edit self, kind: MessageKind, message: [u8], now: MonotonicTime)
    fails MessageRefusal {
  spec is_right_size =
    1 <= message.size <= min(1500, old @max_waiting_bytes) and (old self).packet_size() >= 9
  spec waiting = (old self).waiting_bytes(kind) + message.size

  // "Messages". Just the ones that it says are refused. Those that are full are counted, and
  // neither kind of refusal moves the clock.
  claim (fails :wrong_size) == not is_right_size
  claim (fails :full) == (is_right_size and waiting > old @max_waiting_bytes)
  claim @line.now == if succeeds { max(now, old @line.now) } else { old @line.now }
  claim @line.counts.messages_refused == old @line.counts.messages_refused + Int(fails :full)

  // Rule 11. Waiting always cures `:full`, since whether a message is the right size never changes.
  claim if fails :full { (old self).waiting_bytes(kind) > 0 }

  // Rule 11. A message is queued as it was given, behind the others of its kind.
  spec earlier = (old self).message_ledger()
  claim @message_ledger() == if succeeds { earlier.with_message(kind, message) } else { earlier }
  claim every other: MessageKind {
    @waiting_bytes(other)
      == if succeeds and other == kind { waiting } else { (old self).waiting_bytes(other) }
  }

  largest = min(max_message_size, @max_waiting_bytes)
  if not 1 <= message.size <= largest or @packet_size() < min_packet_size_for_messages {
    fail :wrong_size
  }

  if not @line.offer_message(kind, message, @max_waiting_bytes, now) { fail :full }
}

// How many bytes of this kind's messages aren't yet in a packet.
pub fn Sender.waiting_bytes(self, kind: MessageKind) -> Size {
  // Rule 11. Bytes stop waiting only by going in a packet.
  spec ledger = @message_ledger()
  claim result == ledger.bytes_waiting(kind)
  claim (result == 0) == (ledger.finished(kind) == ledger.accepted(kind))

  @line.waiting_bytes(kind)
}

// When to `poll` next, or none if nothing is waiting. A frame or a message can bring it forward.
pub fn Sender.next_due(self) -> MonotonicTime? { @line.next_due() }

// If a packet is due, writes it into a buffer of the packet size and returns true. Put it on the
// line at once, and then ask again.
pub fn Sender.poll(edit self, edit packet: [u8], now: MonotonicTime) -> Bool {
  require packet.size == @packet_size()

  // A step for rule 9.
  claim @line.now == max(now, old @line.now)

  // Rules 6 and 7. A packet goes exactly when it's due, unless frames have expired and so put it
  // off.
  claim if @line.counts.frames_expired == old @line.counts.frames_expired {
    result == ((old self).next_due() is some(due) and due <= max(now, old @line.now))
  }

  // Rule 8. The far end can tell whose packet this is.
  claim if result { packet[4] == @session() }

  // A step for rules 1, 3 and 11. The ledger has just the bytes that were handed out.
  claim if result {
    @ledger().adds_packet((old self).ledger(), packet)
  } else {
    @ledger().has_same_entries((old self).ledger())
  }

  // Rule 2. A packet leaves after the one before it, and every frame with a byte in it is still in
  // time then.
  spec left_at = max(max(now, old @line.now), old @line.free_at) + old @line.timing.packet_time
  claim @line.free_at == if result { left_at } else { old @line.free_at }
  claim if result { @ledger().is_in_time(left_at, @line.timing.max_wait) }

  // A step for rule 11. The ledger of messages gains a room for each packet.
  spec messages = (old self).message_ledger()
  claim if result { @message_ledger().adds_room(messages) } else { @message_ledger() == messages }

  // Rule 10. Voice comes first. A packet with a piece leaves no frame waiting, and finds the line
  // free.
  claim if @message_ledger().pieces.size > messages.pieces.size {
    @line.backlog() == 0 and old @line.free_at <= @line.now
  }

  // Rules 6 and 10. Whatever messages wait, voice fills a packet if there's enough, and only then
  // does the packet go ahead of the line. What voice leaves is pieces, until less than four bytes
  // or no message is left, and then padding.
  claim if result {
    made = @ledger().packets[@ledger().packets.size - 1]
    left = packet.size - made.voice_end()
    room = @message_ledger().rooms[messages.rooms.size]
    pieces = @message_ledger().used(room, room.to)
    (left > 1) == (@ledger().stream.size - made.from.at < packet.size - 6)
      and (left <= 1 or @line.backlog() == 0 and old @line.free_at <= @line.now)
      and (left - pieces < 4 or not @line.has_messages())
      and @line.counts.piece_bytes == old @line.counts.piece_bytes + pieces
      and @line.counts.padding_bytes == old @line.counts.padding_bytes + left - pieces
  }

  // Rule 6. While no message waits, there are no pieces, and a packet that isn't full has waited
  // for frames.
  claim if result and not (old @line).has_messages() {
    made = @ledger().packets[@ledger().packets.size - 1]
    fill_wait = (@line.timing.max_wait - @line.timing.packet_time) / 2
    waited_until = @ledger().frames[made.from.frame].since + fill_wait
    @line.counts.piece_bytes == old @line.counts.piece_bytes
      and (packet.size - made.voice_end() <= 1 or @line.now >= waited_until)
  }

  // Steps for rule 9. A packet takes a full load from the queue, or else empties it and finds the
  // line free.
  claim @line.backlog() <= (old @line).backlog()
  claim if result {
    @line.backlog() + packet.size - 6 <= (old @line).backlog()
      or @line.backlog() == 0 and old @line.free_at <= @line.now
  }

  // Rule 5. An idle trunk sends nothing.
  claim if (old self).ledger().front.frame == (old self).ledger().frames.size {
    (old @line).has_messages() or not result
  }

  @line.poll(edit packet, now)
}

// Ends a call. The frames that it has queued are still sent. Its channel stays taken until you
// `release` it.
pub fn Sender.hang_up(edit self, call: Call) {
  // Rule 8.
  claim if not (old self).has_admitted(call) { identical(self, old self) }

  // Rule 4. The call's load is gone, and no other call is touched.
  claim @has_stopped_measuring(call, old self)
    and @pool.keeps_leases_of(old @pool, but: call.channel)

  // Rule 3. The channel is kept until the call's last frame has gone or expired.
  claim if (old @pool).is_talking(call) {
    @pool.drained_at(call.channel) == @line.now + @line.timing.max_wait
  } else {
    identical(@pool, old @pool)
  }

  if @pool.is_talking(call) { @meters[call.channel] = none }
  @pool.hang_up(call, @line.now + @line.timing.max_wait)
}

// Frees a call's channel, and hangs up if you haven't yet. Call this only when the far end has said
// that it has closed the call, or it could play the channel's next call to this one.
pub fn Sender.release(edit self, call: Call) {
  // Rule 8.
  claim if not (old self).has_admitted(call) { identical(self, old self) }

  // Rule 4. The call's load is gone, and no other call is touched.
  claim @has_stopped_measuring(call, old self)
    and @pool.keeps_leases_of(old @pool, but: call.channel)

  // Rule 4. The channel comes free, no later than max_wait after the call hung up.
  claim if (old @pool).is_talking(call) {
    @pool.is_free_from(call.channel, @line.now + @line.timing.max_wait)
  } else if (old self).holds_channel(call) {
    @pool.is_free_from(call.channel, (old @pool).drained_at(call.channel))
  } else {
    identical(@pool, old @pool)
  }

  @hang_up(call)
  @pool.release(call)
}

pub fn Sender.packet_size(self) -> Size { @line.timing.packet_size }

pub fn Sender.session(self) -> Session { @pool.session }

pub fn Sender.counts(self) -> Counts { @line.counts }
