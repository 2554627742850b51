// Which call has which channel, as each end knows it.
//
// A frame names only its channel, and channels are reused. Two things keep a channel's calls apart:
// - The sender holds a channel until the far end has closed the old call, so the old call can't get
//   the new one's frames.
// - The sender also waits for the old call's frames to leave the queue, and tells the far end which
//   packet the new call starts at, so the new call can't get the old one's frames.

must only panic explicitly

import ./unpacker { Source }
import ./wire { Session, channel_count }

// An admitted call. It's plain data, so that your signaling can carry it to the far end. A sender's
// ids count up from 1.
pub data Call { session: Session, id: Size, channel: u8, first_packet: Size }

type Use =
  | talking
  // The call has ended here, but the far end may still be listening for it.
  | closing
  | released

// A channel's latest call is kept whole, since another Sender's may have the same id and channel.
// `drained_at` is when the last frame of a call that has ended will be out of the queue.
type Lease { call: Call, use: Use, drained_at: MonotonicTime }

// The sender's side.
pub type Pool {
  pub readonly session: Session,
  leases: [Lease; channel_count],
  last_id: Size,
  // Every call that has been started.
  pub readonly calls: ProofOnly<[Call]>,
}
  claim every lease in @leases { lease.call.id <= @last_id }
  claim @calls.size == @last_id
  claim every i, call in @calls { call.id == i + 1 and call.id <= @latest_id(call.channel) }
  claim every call in @calls { call.session == @session }
  claim every channel: u8 {
    Lease { call, use, .. } = @leases[channel]
    use == :released or @has_given(channel, call.id) and @calls[call.id - 1] == call
  }

pub fn Pool.new(session: Session) -> Pool {
  nobody = Call { session, id: 0, channel: 0, first_packet: 0 }
  unused = Lease { call: nobody, use: :released, drained_at: MonotonicTime.distant_past() }
  Pool { session, leases: [unused; channel_count], last_id: 0, calls: proof_only([]) }
}

// Whether the call with this id was started on this channel.
pub spec fn Pool.has_given(self, channel: u8, id: Int) -> Bool {
  1 <= id <= @calls.size and @calls[id - 1].channel == channel
}

pub spec fn Pool.latest_id(self, channel: u8) -> Int { @leases[channel].call.id }

// Whether this call has its channel still, as it does until it's released.
pub spec fn Pool.is_held_by(self, call: Call) -> Bool {
  @leases[call.channel].call == call and @leases[call.channel].use != :released
}

pub spec fn Pool.drained_at(self, channel: u8) -> MonotonicTime { @leases[channel].drained_at }

// Whether every other channel is just as it was.
pub spec fn Pool.keeps_leases_of(self, earlier: Pool, but: u8) -> Bool {
  every channel: u8 {
    channel == but or @leases[channel] == earlier.leases[channel]
  }
}

pub spec fn Pool.is_free_from(self, channel: u8, time: MonotonicTime) -> Bool {
  @leases[channel].use == :released and @leases[channel].drained_at == time
}

pub spec fn Pool.has_talker(self, channel: u8) -> Bool { @leases[channel].use == :talking }

pub spec fn Pool.has_free_channel(self, now: MonotonicTime) -> Bool {
  any lease in @leases {
    lease.use == :released
      and lease.drained_at <= now
      and lease.drained_at != MonotonicTime.distant_future()
  }
}

// A sum of times stops at the end of time. So a `drained_at` there may stand for a later time, when
// frames that never expire are still queued.
fn Lease.is_free(self, now: MonotonicTime) -> Bool {
  @use == :released and @drained_at <= now and @drained_at < MonotonicTime.distant_future()
}

// Starts a call on a free channel, if there is one.
pub fn Pool.start(edit self, first_packet: Size, now: MonotonicTime) -> Call? {
  claim (result is not none) == (old self).has_free_channel(now)

  // No call takes a channel that the far end may still be listening on, or that has frames queued.
  claim if result is some(call) {
    before = old @leases[call.channel]
    before.use == :released and before.drained_at <= now and call.id > before.call.id
  }

  channel = try @leases.find_where(lease => lease.is_free(now))
  @last_id += 1
  call = Call { session: @session, id: @last_id, channel: u8(channel), first_packet }
  @leases[channel].call = call
  @leases[channel].use = :talking
  @calls = proof_only(@calls + [call])
  call
}

pub fn Pool.is_talking(self, call: Call) -> Bool {
  claim result == (@is_held_by(call) and @has_talker(call.channel))

  lease = @leases[call.channel]
  lease.call == call and lease.use == :talking
}

pub fn Pool.hang_up(edit self, call: Call, drained_at: MonotonicTime) {
  if @is_talking(call) {
    @leases[call.channel] = Lease { call, use: :closing, drained_at }
  }
}

// Notes that the far end has closed a call that has been hung up.
pub fn Pool.release(edit self, call: Call) {
  edit lease = @leases[call.channel]
  if lease.call == call and lease.use == :closing { lease.use = :released }
}

// The newest call that the receiver has heard of on a channel. Remembering a closed one keeps a
// late or repeated signal from bringing it back.
type Listing { session: Session, id: Size, first_packet: Size, is_open: Bool }

// The receiver's side.
pub type Directory { listings: [Listing; channel_count] }

pub fn Directory.new() -> Directory {
  unused = Listing { session: 0, id: 0, first_packet: 0, is_open: false }
  Directory { listings: [unused; channel_count] }
}

fn Listing.of(call: Call, is_open: Bool) -> Listing {
  Listing { session: call.session, id: call.id, first_packet: call.first_packet, is_open }
}

// Returns whether the call is now open. It isn't if it's known to have ended.
pub fn Directory.open(edit self, call: Call) -> Bool {
  claim result == @is_open(call.channel, call.id)
  claim if call.id > old @listings[call.channel].id {
    @owner(Source { channel: call.channel, began_in: call.first_packet }) == call
  }

  claim @keeps_ended_calls_of(old self)

  edit listing = @listings[call.channel]
  if call.id > listing.id { listing = Listing.of(call, is_open: true) }

  listing.id == call.id and listing.is_open
}

pub fn Directory.close(edit self, call: Call) {
  claim @has_ended(call.channel, call.id)
  claim @keeps_ended_calls_of(old self)

  // A late signal doesn't cut off the channel's next call.
  claim if call.id < old @listings[call.channel].id { identical(self, old self) }

  edit listing = @listings[call.channel]
  if call.id >= listing.id { listing = Listing.of(call, is_open: false) }
}

// The open call that a frame belongs to, if there is one.
pub fn Directory.owner(self, source: Source) -> Call? {
  claim if result is some(call) {
    call.channel == source.channel
      and call.first_packet <= source.began_in
      and @is_open(call.channel, call.id)
  }

  claim result == @listener(source.channel, source.began_in)

  Listing { session, id, first_packet, is_open } = @listings[source.channel]
  if not is_open or source.began_in < first_packet { return none }
  Call { session, id, channel: source.channel, first_packet }
}

pub spec fn Directory.latest_id(self, channel: u8) -> Int { @listings[channel].id }

// The call that's open on a channel, if there is one.
pub spec fn Directory.open_call(self, channel: u8) -> Call? {
  Listing { session, id, first_packet, is_open } = @listings[channel]
  if is_open { some(Call { session, id, channel, first_packet }) } else { none }
}

pub spec fn Directory.listener(self, channel: u8, began_in: Int) -> Call? {
  call = try @open_call(channel)
  if call.first_packet <= began_in { some(call) } else { none }
}

spec fn Directory.is_open(self, channel: u8, id: Int) -> Bool {
  @listings[channel].id == id and @listings[channel].is_open
}

spec fn Directory.has_ended(self, channel: u8, id: Int) -> Bool {
  id <= @listings[channel].id and not @is_open(channel, id)
}

spec fn Directory.keeps_ended_calls_of(self, earlier: Directory) -> Bool {
  every channel: u8 {
    every id: Int {
      if earlier.has_ended(channel, id) { @has_ended(channel, id) }
    }
  }
}
