// What a call's estimated load and burst have to be, given all that it has said. Only proofs use
// this, and it shares no code with load.stet, which keeps just a running average.

// A voice frame that a call offered, whether or not it was sent.
pub spec data Offer { size: Int, at: MonotonicTime }

// A call since it `began` to use its codec, with that codec's frame size and interval.
pub spec data Talk {
  frame_size: Int,
  interval: Duration,
  min_activity_percent: Int,
  admitted_at: MonotonicTime,
  began: MonotonicTime,
  offers: [Offer] = [],
}

// The bits a second of a call that never pauses, with two bytes of header for each frame.
pub spec fn peak(frame_size: Int, interval: Duration) -> Int {
  if interval > 0s {
    ((frame_size + 2) * 8 * 1_000_000).ceil_div(interval.micros())
  } else {
    0
  }
}

pub spec fn Talk.and_then(self, offer: Offer) -> Talk { Talk { ..self, offers: @offers + [offer] } }

// A call's seconds are counted from 0.
pub spec fn Talk.second_of(self, time: MonotonicTime) -> Int {
  (time - @began).micros() / 1_000_000
}

pub spec fn Talk.bits_in(self, second: Int) -> Int {
  @offers.sum(offer => if @second_of(offer.at) == second { (offer.size + 2) * 8 } else { 0 })
}

// The average starts at the peak. Each second, it moves a sixteenth of the way to what was offered.
pub spec fn Talk.average_after(self, seconds: Int) -> Int {
  decreases seconds

  if seconds <= 0 { return peak(@frame_size, @interval) }
  (@average_after(seconds - 1) * 15 + @bits_in(seconds - 1)) / 16
}

pub spec fn Talk.least_load(self) -> Int {
  (peak(@frame_size, @interval) * @min_activity_percent).ceil_div(100)
}

pub spec fn Talk.estimate(self, now: MonotonicTime) -> Int {
  max(@least_load(), @average_after(@second_of(now)))
}

// The call's part of the burst is a frame and its header, in the proportion of its estimate to its
// peak. It's rounded to the nearest byte, with halves going up.
pub spec fn Talk.part(self, now: MonotonicTime) -> Int {
  opaque
  always_talking = peak(@frame_size, @interval)
  if always_talking <= 0 { return 0 }
  half_bytes = 2 * (@frame_size + 2) * @estimate(now) / always_talking
  (half_bytes + 1) / 2
}

pub proof fn first_second_counts_in_full(talk: Talk, now: MonotonicTime) {
  require 0s <= now - talk.began < 1s and 0 <= talk.min_activity_percent <= 100
  require talk.frame_size + 2 > 0 and talk.interval > 0s
  claim talk.estimate(now) == peak(talk.frame_size, talk.interval)
  claim talk.part(now) == talk.frame_size + 2
}

pub proof fn offer_leaves_the_past(talk: Talk, offer: Offer, seconds: Int) {
  require seconds <= talk.second_of(offer.at)
  decreases seconds
  claim talk.and_then(offer).average_after(seconds) == talk.average_after(seconds)

  if seconds > 0 { offer_leaves_the_past(talk, offer, seconds - 1) }
}

pub proof fn nothing_is_offered_after(talk: Talk, last: Int) {
  require every offer in talk.offers { talk.second_of(offer.at) <= last }
  claim every second: Int {
    if second > last { talk.bits_in(second) == 0 }
  }
}

pub proof fn silence_stays_at_zero(talk: Talk, from: Int, to: Int) {
  require 0 <= from <= to and talk.average_after(from) == 0
  require every second in from..to { talk.bits_in(second) == 0 }
  decreases to - from
  claim talk.average_after(to) == 0

  if to > from { silence_stays_at_zero(talk, from, to - 1) }
}
