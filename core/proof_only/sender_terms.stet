// The terms that the Sender's claims are stated in.

part of sender

// Every frame that has been queued, and every packet that has been made.
internal spec fn Sender.ledger(self) -> Ledger { @line.ledger() }

// Every message that has been accepted, and every piece that has been cut.
internal spec fn Sender.message_ledger(self) -> MessageLedger { @line.message_ledger() }

// Every call that has been admitted.
internal spec fn Sender.calls(self) -> [Call] { @pool.calls }

internal spec fn Sender.has_admitted(self, call: Call) -> Bool {
  @pool.calls.get(call.id - 1) == call
}

internal spec fn Sender.holds_channel(self, call: Call) -> Bool { @pool.is_held_by(call) }

internal spec fn Sender.is_talking(self, call: Call) -> Bool { @pool.is_talking(call) }

internal spec fn Sender.line_state(self) -> Line { @line }

internal spec fn Sender.latest_id(self, channel: u8) -> Int { @pool.latest_id(channel) }

// Whether, on this call's channel, the packets before its first carry only earlier calls' frames,
// and the rest carry none of theirs.
internal spec fn first_packet_divides(call: Call, ledger: Ledger) -> Bool {
  call.first_packet <= ledger.packets.size and every number, packet in ledger.packets {
    every frame in ledger.frames {
      if packet.carries(frame) and frame.channel == call.channel {
        (number < call.first_packet) == (frame.call < call.id)
      }
    }
  }
}

// All that the call on this channel has said, if one is talking.
internal spec fn Sender.talk_on(self, channel: u8) -> Talk? {
  if @meters[channel] is some(meter) { some(meter.talk) } else { none }
}

internal spec fn Sender.talks(self) -> [Talk?] {
  claim every channel in result {
    if channel is some(talk) {
      talk.began <= @line.now and 0 <= talk.min_activity_percent <= 100
    }
  }

  talks_of(@meters)
}

// For each channel, the size of a frame and its header if its call was admitted at this moment.
internal spec fn Sender.round_of(self, moment: MonotonicTime) -> [Int] {
  claim if @calls_in_step { result.sum() <= @line.timing.room_behind_a_packet() }

  @meters.map(meter => size_in_round(meter, moment))
}

// Whether the calls on every other channel are measured just as they were.
spec fn Sender.keeps_talk_of(self, earlier: Sender, but: u8) -> Bool {
  every channel: u8 {
    channel == but or @talk_on(channel) == earlier.talk_on(channel)
  }
}

// Whether this call's load is gone, and no other's, not even a later call's on the same channel.
spec fn Sender.has_stopped_measuring(self, call: Call, earlier: Sender) -> Bool {
  @keeps_talk_of(earlier, but: call.channel)
    and @talk_on(call.channel)
      == if earlier.pool.is_talking(call) { none } else { earlier.talk_on(call.channel) }
}

// The load as talk.stet defines it.
internal spec fn Sender.load_by_rule(self, now: MonotonicTime) -> Int {
  @meters.sum(meter => estimate_of(meter, max(now, @line.now)))
}

// The burst as talk.stet defines it.
spec fn Sender.burst_by_rule(self, now: MonotonicTime) -> Int {
  @meters.sum(meter => part_by_rule(meter, max(now, @line.now)))
}

// Whether the line would keep up with a call in this codec, in place of what one counts for now.
internal spec fn Sender.keeps_up_with(
  self,
  codec: Codec,
  replaced: Pace,
  now: MonotonicTime,
) -> Bool {
  Codec { frame_size, interval } = codec
  added = Pace { part: frame_size + 2, interval, load: peak(frame_size, interval) }
  keeps_up_by_rule(@line.timing, paces_of(@talks(), max(now, @line.now)), added, replaced)
}

// Whether this codec would leave the load and the burst within their limits, or no higher than they
// are, the line would keep up, and a frame from each of the calls that were admitted with this one
// would still go in time.
spec fn Sender.has_room_to_change(self, channel: u8, codec: Codec, now: MonotonicTime) -> Bool {
  talk = @talk_on(channel) else return false
  at = max(now, @line.now)
  load = @load_by_rule(now) - talk.estimate(at) + peak(codec.frame_size, codec.interval)
  burst = @burst_by_rule(now) - talk.part(at) + codec.frame_size + 2
  round = @meters.sum(meter => size_in_round(meter, talk.admitted_at))
    - talk.frame_size
    + codec.frame_size
  fits_in_step = burst <= max(@burst_limit, @burst_by_rule(now))
    and @keeps_up_with(codec, pace_of(talk, at), now)
    and round <= @line.timing.room_behind_a_packet()
  load <= max(@load_limit, @load_by_rule(now)) and (fits_in_step or not @calls_in_step)
}
