// Rule 7 for calls in step, and a real Sender in any state. Nothing runs this: it's here to be
// proved.

import ../channels { Call }
import ../sender { Sender }

pub data Speech { call: Call, frame: List<u8> }

// Sends a frame from each of some calls, in any order.
pub fn send_together(
  edit near: Sender,
  round: [Speech],
  admitted_at: ProofOnly<MonotonicTime>,
  now: MonotonicTime,
) {
  proved require near.calls_in_step and has_different_calls(round)
  proved require every speech in round { is_as_admitted(speech, near, admitted_at) }
  proved require near.line_state().is_nearly_idle(now)

  // Every one of them that isn't silence is queued.
  claim succeeds and near.ledger().frames.size == (old near).ledger().frames.size + voices_in(round)

  spec sizes = near.round_of(admitted_at)
  proof some_add_up_to_less(round, sizes)
  for at, speech in round {
    invariant every other in round { is_as_admitted(other, near, admitted_at) }
    invariant near.line_state().is_free_within_a_packet(now)
    invariant near.line_state().backlog() <= size_of(round[..at])
    invariant near.ledger().frames.size == (old near).ledger().frames.size + voices_in(round[..at])

    prove size_of(round) == size_of(round[..at]) + speech.frame.size + 2 + size_of(round[at + 1..])
    near.send(speech.call, speech.frame, now)
  }
}

spec fn has_different_calls(round: [Speech]) -> Bool {
  every j, later in round {
    every i in 0..j { round[i].call.channel != later.call.channel }
  }
}

// Whether the call was admitted at this moment, hasn't hung up, and keeps to its latest codec.
spec fn is_as_admitted(speech: Speech, near: Sender, admitted_at: MonotonicTime) -> Bool {
  near.is_talking(speech.call)
    and near.talk_on(speech.call.channel) is some(talk)
    and talk.admitted_at == admitted_at
    and speech.frame.size <= talk.frame_size
}

spec fn voices_in(round: [Speech]) -> Int { round.count(speech => speech.frame.size > 0) }

spec fn size_of(round: [Speech]) -> Int { round.sum(speech => speech.frame.size + 2) }

// Frames on different channels take no more than all the channels are allowed.
proof fn some_add_up_to_less(round: [Speech], sizes: [Int]) {
  require sizes.size == 256 and every size in sizes { size >= 0 }
  require has_different_calls(round)
  require every speech in round { speech.frame.size + 2 <= sizes[speech.call.channel] }
  decreases round.size
  claim size_of(round) <= sizes.sum()

  if round.last() is some(speech) {
    some_add_up_to_less(round[..round.size - 1], sizes.with_item_at(speech.call.channel, 0))
  }
}
