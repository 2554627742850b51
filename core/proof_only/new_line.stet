// Rule 9, for a real Sender. Nothing runs this: it's here to be proved.
//
// It has a method for each thing that can happen on a new line while no call hangs up or changes
// codec. The claims hold after any of those, in any order, and the `proved require` lines are all
// that's assumed of the caller.

import ../channels { Call }
import ../line { Line, Timing, has_time_for_packets }
import ../load { Codec }
import ../sender { Outcome, Sender }
import ../settings { Settings }
import ../wire { MessageKind, Session }
import ./spans {
  Pace, demand_in, fits_every_span, keeps_up_by_rule, pace_of, paces_of, room, rule_covers_span,
  span,
}
import ./talk { Talk, first_second_counts_in_full, peak }

// What has happened since the line last had less than a packet's worth to send, and could have sent
// it: the packets that have been handed out, and the bytes that each channel has queued.
spec data Rush { began: MonotonicTime, packets: Int, bytes: [Int] }

spec fn new_rush(began: MonotonicTime, packets: Int) -> Rush {
  Rush { began, packets, bytes: range_list(0, 256).map(_ => 0) }
}

pub type NewLine {
  near: Sender,
  // No call is admitted before this, or a second or more after it.
  opened_at: MonotonicTime,
  // For each channel, what its codec said, and when its call last sent a frame.
  paces: ProofOnly<[Pace]>,
  sent_at: [MonotonicTime?; 256],
  rush: ProofOnly<Rush>,
}
  // Rule 9. Every frame that's queued is on time, and leaves the queue only by being sent.
  claim every frame in @near.ledger().front.frame..@near.ledger().frames.size {
    @near.line_state().is_on_schedule(frame)
  }
  claim every pub method {
    every frame in (old @near).ledger().front.frame..@near.ledger().front.frame {
      @near.ledger().has_just_finished(frame, (old @near).ledger())
    }
  }
  // The rest are steps, which say why `send` never drops one.
  claim @near.calls_in_step and is_within_capacity(@near.load_limit, @near.line_state().timing)
  claim are_as_admitted(@paces, @near.talks(), @opened_at)
  claim fits_every_span(@near.line_state().timing, @paces)
  claim is_keeping_pace(@near.line_state(), @rush)
  claim keep_to_their_codecs(@rush, @paces, @sent_at, @near.line_state().now)

spec fn is_within_capacity(load: Int, timing: Timing) -> Bool {
  load * timing.packet_time.micros() <= (timing.packet_size - 6) * 8_000_000
}

// What a call counts for until its first second has ended.
spec fn full_pace(talk: Talk?) -> Pace {
  Talk { frame_size, interval, .. } = talk else return Pace {}
  Pace { part: frame_size + 2, interval, load: peak(frame_size, interval) }
}

spec fn are_as_admitted(paces: [Pace], talks: [Talk?], opened_at: MonotonicTime) -> Bool {
  paces.size == 256 and talks.size == 256 and every channel in 0..256 {
    paces[channel] == full_pace(talks[channel])
      and paces[channel].is_within_its_load()
      and if talks[channel] is some(talk) { talk.began >= opened_at and talk.frame_size >= 1 }
  }
}

// Whether packets have left back to back in this rush, and all but the first were full.
spec fn is_keeping_pace(line: Line, rush: Rush) -> Bool {
  sure_room = line.timing.packet_size - 6
  busy_for = rush.packets * line.timing.packet_time.micros()
  rush.began <= line.now
    and rush.packets >= 0
    and (line.free_at - rush.began).micros() <= busy_for
    and (line.backlog() < sure_room or (line.now - rush.began).micros() <= busy_for)
    and line.backlog() + (rush.packets - 1) * sure_room <= rush.bytes.sum()
}

spec fn keep_to_their_codecs(
  rush: Rush,
  paces: [Pace],
  sent_at: [MonotonicTime?],
  now: MonotonicTime,
) -> Bool {
  rush.bytes.size == 256 and paces.size == 256 and sent_at.size == 256 and every channel in 0..256 {
    rush.bytes[channel] == 0
      or sent_at[channel] is some(last)
        and rush.began <= last <= now
        and 0 < rush.bytes[channel] <= paces[channel].bytes_in((last - rush.began).micros() + 1)
  }
}

// Whether time hasn't gone back, and no packet is overdue.
spec fn NewLine.is_on_time(self, now: MonotonicTime) -> Bool {
  @near.line_state().now <= now and if @near.next_due() is some(due) { now <= due }
}

pub fn NewLine.new(settings: Settings, session: Session, opened_at: MonotonicTime) -> NewLine {
  proved require settings.calls_in_step

  near = Sender.new(settings, session)
  spec paces = range_list(0, 256).map(_ => Pace {})
  proof nothing_fits_every_span(near.line_state().timing, paces)
  NewLine {
    near,
    opened_at,
    paces: proof_only(paces),
    sent_at: [none; 256],
    rush: proof_only(new_rush(MonotonicTime.distant_past(), 0)),
  }
}

pub fn NewLine.admit(edit self, codec: Codec, now: MonotonicTime) -> Call {
  proved require @is_on_time(now) and 0s <= now - @opened_at < 1s

  spec earlier = @near
  call = @near.admit(codec, now)
  spec added = full_pace(@near.talk_on(call.channel))
  proof admitted_call_fits(earlier, @paces, @opened_at, call.channel, added, now)
  @paces = proof_only(@paces.with_item_at(call.channel, added))
  call
}

pub fn NewLine.send(edit self, call: Call, frame: [u8], now: MonotonicTime) -> Outcome {
  proved require @is_on_time(now) and @near.is_talking(call)
  proved require @near.talk_on(call.channel) is some(talk)
    and 1 <= frame.size <= talk.frame_size
    and if @sent_at[call.channel] is some(last) { now - last >= talk.interval }

  // Rule 9.
  claim succeeds and result == :queued

  spec timing = @near.line_state().timing
  spec has_lapsed = (now - @rush.began).micros() > @rush.packets * timing.packet_time.micros()
  spec current = if has_lapsed { new_rush(now, 0) } else { @rush }
  spec bytes =
    current.bytes.with_item_at(call.channel, current.bytes[call.channel] + frame.size + 2)
  spec rush = Rush { ..current, bytes }
  proof frame_keeps_to_its_codec(current, @paces, @sent_at, call.channel, frame.size, now)
  @sent_at[call.channel] = now
  proof rush_fits_its_span(timing, rush, @paces, @sent_at, now)
  spec spare = ((now - rush.began).micros() + timing.max_wait.micros())
      / timing.packet_time.micros()
    - rush.packets
  prove @near.line_state().backlog() + 2 + frame.size <= spare * (timing.packet_size - 6)
  outcome = @near.send(call, frame, now)
  proof if outcome == :dropped { has_time_for_packets(@near.line_state(), frame.size, spare) }
  @rush = proof_only(rush)
  outcome
}

pub fn NewLine.send_message(edit self, kind: MessageKind, message: [u8], now: MonotonicTime) {
  proved require @is_on_time(now)

  @near.send_message(kind, message, now)
}

pub fn NewLine.poll(edit self, edit packet: [u8], now: MonotonicTime) -> Bool {
  require packet.size == @near.packet_size()
  proved require @is_on_time(now)

  spec is_full = @near.line_state().backlog() >= packet.size - 6
  spec earlier = @near.line_state()
  is_due = @near.poll(edit packet, now)
  spec line = @near.line_state()
  prove line.ledger().front.frame >= earlier.ledger().front.frame
  prove line.ledger().frames == earlier.ledger().frames
  prove if is_due {
    line.ledger().packets[line.ledger().packets.size - 1].to.frame <= line.ledger().front.frame
  }

  if not is_due { return false }
  @rush = proof_only(
    if is_full { Rush { ..@rush, packets: @rush.packets + 1 } } else { new_rush(now, 1) }
  )
  true
}

proof fn nothing_fits_every_span(timing: Timing, paces: [Pace]) {
  require every pace in paces { pace == Pace {} }
  claim fits_every_span(timing, paces)
}

proof fn admitted_call_fits(
  near: Sender,
  paces: [Pace],
  opened_at: MonotonicTime,
  channel: u8,
  added: Pace,
  now: MonotonicTime,
) {
  spec timing = near.line_state().timing
  spec calls = paces_of(near.talks(), now)

  require are_as_admitted(paces, near.talks(), opened_at) and near.talks()[channel] is none
  require near.line_state().now <= now and now - opened_at < 1s
  require keeps_up_by_rule(timing, calls, added, Pace {})
  require added.is_within_its_load() and added.part > 0
  require is_within_capacity(near.load_by_rule(now) + added.load, timing)

  claim fits_every_span(timing, paces.with_item_at(channel, added))

  prove every at in 0..256 {
    if near.talks()[at] is some(talk) { pace_of(talk, now) == paces[at] }
  } by {
    if near.talks()[at] is some(talk) { first_second_counts_in_full(talk, now) }
  }

  prove every n: Int {
    if n >= 1 {
      demand_in(span(n, timing), paces.with_item_at(channel, added)) <= room(n, timing)
    }
  } by {
    new_calls_count_in_full(near.talks(), paces, now, span(n, timing))
    prove calls.sum(call => call.load) == near.load_by_rule(now)
    rule_covers_span(timing, calls, added, n)
  }
}

proof fn new_calls_count_in_full(talks: [Talk?], paces: [Pace], now: MonotonicTime, time: Int) {
  require talks.size == paces.size and every at, pace in paces {
    pace.is_within_its_load()
      and pace == if talks[at] is some(talk) { pace_of(talk, now) } else { Pace {} }
  }

  decreases talks.size
  claim demand_in(time, paces_of(talks, now)) == demand_in(time, paces)
  claim paces_of(talks, now).sum(call => call.load) == paces.sum(pace => pace.load)
  claim every call in paces_of(talks, now) { call.is_within_its_load() }

  if talks.size > 0 {
    new_calls_count_in_full(talks[..talks.size - 1], paces[..talks.size - 1], now, time)
  }
}

proof fn frame_keeps_to_its_codec(
  rush: Rush,
  paces: [Pace],
  sent_at: [MonotonicTime?],
  channel: u8,
  size: Int,
  now: MonotonicTime,
) {
  require keep_to_their_codecs(rush, paces, sent_at, now) and rush.began <= now

  spec pace = paces[channel]

  require pace.is_within_its_load() and 0 < size + 2 <= pace.part
  require if sent_at[channel] is some(last) { now - last >= pace.interval }

  claim 0 < rush.bytes[channel] + size + 2 <= pace.bytes_in((now - rush.began).micros() + 1)
}

proof fn rush_fits_its_span(
  timing: Timing,
  rush: Rush,
  paces: [Pace],
  sent_at: [MonotonicTime?],
  now: MonotonicTime,
) {
  require keep_to_their_codecs(rush, paces, sent_at, now) and rush.began <= now
  require fits_every_span(timing, paces) and every pace in paces { pace.is_within_its_load() }

  spec elapsed = (now - rush.began).micros()
  claim rush.bytes.sum()
    <= ((elapsed + timing.max_wait.micros()) / timing.packet_time.micros() - 1)
      * (timing.packet_size - 6)

  n = (elapsed + timing.max_wait.micros() % timing.packet_time.micros())
      / timing.packet_time.micros()
    + 1
  prove every channel in 0..256 {
    rush.bytes[channel] <= paces[channel].bytes_in(span(n, timing))
  }
}
