// Which calls are admitted, and which may change their codec.
//
// Either way, the codec has to pass `is_quick_enough` and `has_room_for`. They differ in just this:
// - A new call takes the place of nobody. A new codec takes that of what its call counts for now.
// - A new call needs a channel. A new codec has to pass `has_room_in_round`.
// - `admit` moves the clock and gives up late frames, even if it then fails. `change_codec` moves
//   the clock only if it succeeds, and gives up none.

part of sender

// Starts a call if there's room for it. Have the far end `open` it before you send its frames.
pub fn Sender.admit(edit self, codec: Codec, now: MonotonicTime) -> Call fails Refusal {
  spec load_with_call = (old self).load_by_rule(now) + peak(codec.frame_size, codec.interval)
  spec burst_with_call = (old self).burst_by_rule(now) + codec.frame_size + 2
  spec fits_in_step =
    burst_with_call <= (old @burst_limit) and (old self).keeps_up_with(codec, Pace {}, now)
  spec fits = load_with_call <= (old @load_limit) and (fits_in_step or not (old @calls_in_step))
  spec packets = (codec.frame_size + 2).ceil_div(old @line.timing.packet_size - 6)
  spec is_quick = (old @line.timing.packet_time) * (packets + 1) <= old @line.timing.max_wait

  // Rules 4 and 7. A call is admitted exactly when there's room for it.
  claim succeeds == (fits and is_quick and (old @pool).has_free_channel(@line.now))
  claim (fails :frames_too_slow) == not is_quick
  claim (fails :busy) == (is_quick and not fits)

  // Rule 4. Nobody's admission takes the load past the threshold, and the next caller finds it
  // counted.
  claim if succeeds { @load_by_rule(now) <= @load_limit }
  claim if succeeds { @load_by_rule(now) == load_with_call }
  claim if succeeds { @burst_by_rule(now) == burst_with_call }
  claim if succeeds {
    (old self).talk_on(result.channel) is none
      and @talk_on(result.channel) == new_talk(codec, @min_activity_percent, @line.now, @line.now)
      and @keeps_talk_of(old self, but: result.channel)
  } else {
    every channel: u8 { @talk_on(channel) == (old self).talk_on(channel) }
  }

  // Steps for BothEnds and NewLine. The clock moves, and a call that's admitted takes one channel.
  claim @line.now == max(now, old @line.now)
  claim if succeeds {
    @pool.keeps_leases_of(old @pool, but: result.channel)
  } else {
    identical(@pool, old @pool)
  }

  claim @calls() == if succeeds { (old self).calls() + [result] } else { (old self).calls() }

  // Rules 3 and 8. The Call tells the far end its session, and the packet that its frames start at.
  claim if succeeds {
    result.session == @session()
      and result.first_packet == @line.counts.packets
      and @pool.is_talking(result)
  }

  @line.advance(now)
  if not @is_quick_enough(codec) { fail :frames_too_slow }
  if not @has_room_for(codec.demand(), nobody, @line.now) { fail :busy }

  call = @pool.start(@line.next_packet_number(), @line.now) else fail :no_channel
  @meters[call.channel] = Meter.new(codec, @min_activity_percent, @line.now, @line.now)
  call
}

// Gives a call a new codec if there's room for it, and measures the call afresh. The far end needs
// no telling. If this fails, the call carries on with its old codec.
pub fn Sender.change_codec(edit self, call: Call, codec: Codec, now: MonotonicTime)
    fails ChangeRefusal {
  spec earlier = old self
  spec timing = earlier.line.timing
  spec is_quick = timing.packet_time * ((codec.frame_size + 2).ceil_div(timing.packet_size - 6) + 1)
    <= timing.max_wait

  // Rules 4 and 7. A change is made exactly when the call is talking and there's room for its new
  // codec.
  claim (fails :call_ended) == not earlier.is_talking(call)
  claim (fails :frames_too_slow) == (earlier.is_talking(call) and not is_quick)
  claim succeeds
    == (earlier.is_talking(call)
      and is_quick
      and earlier.has_room_to_change(call.channel, codec, now))

  // Rules 8 and 12. Only this Sender's calls can change, and a change that fails changes nothing.
  claim if succeeds { earlier.has_admitted(call) } else { identical(self, earlier) }

  // Rule 4. Nobody's change takes the load or the burst past its limit, or any further past it.
  claim @load_by_rule(now) <= max(@load_limit, earlier.load_by_rule(now))
  claim if @calls_in_step {
    @burst_by_rule(now) <= max(@burst_limit, earlier.burst_by_rule(now))
  }

  // Rules 4 and 12. The call is measured as a new one is, its frames are judged by its new codec,
  // and no other call is touched.
  claim if succeeds {
    earlier.talk_on(call.channel) is some(talk)
      and @talk_on(call.channel)
        == new_talk(codec, @min_activity_percent, talk.admitted_at, @line.now)
  }

  claim @keeps_talk_of(earlier, but: call.channel)

  // Rule 12. Only the clock moves. No frame joins the queue or leaves it, and no packet is made.
  claim if succeeds { @line.now == max(now, earlier.line.now) }
  claim @ledger() == earlier.ledger() and @counts() == earlier.counts()
  claim @next_due() == earlier.next_due().map(due => max(due, @line.now))

  if not @pool.is_talking(call) { fail :call_ended }
  at = max(now, @line.now)
  meter = @meters[call.channel] else panic("a call that's talking has a meter")
  if not @is_quick_enough(codec) { fail :frames_too_slow }
  if not @has_room_for(codec.demand(), meter.demand(at), at) { fail :busy }
  if @calls_in_step and not @has_room_in_round(meter, codec) { fail :busy }

  @line.move_clock(at)
  @meters[call.channel] = Meter.new(codec, @min_activity_percent, meter.admitted_at, at)
}

// Whether a frame of this codec goes in time, even if it comes just as a packet begins to leave.
fn Sender.is_quick_enough(self, codec: Codec) -> Bool {
  @line.timing.fits_behind_a_packet(frame_header_size + codec.frame_size)
}

// Whether the load, the burst and the spans each have room for one demand in place of another.
fn Sender.has_room_for(self, added: Demand, replaced: Demand, now: MonotonicTime) -> Bool {
  proved require now >= @line.now

  if pushes_past(total_load(@meters, now), added.load - replaced.load, @load_limit) { return false }
  if not @calls_in_step { return true }
  not pushes_past(total_burst(@meters, now), added.part - replaced.part, @burst_limit)
    and keeps_up(@line.timing, demands_of(@meters, now), added, replaced)
}

// Whether the calls that were admitted with this one could still all speak at once, if it had this
// codec. The burst sees to that when they're new, but later it counts the quiet ones for less.
fn Sender.has_room_in_round(self, meter: Meter, codec: Codec) -> Bool {
  round = round_size(@meters, meter.admitted_at) + codec.frame_size - meter.codec.frame_size
  round <= @line.timing.bytes_behind_a_packet()
}
