// README.md's advice on choosing a line rate, on a simulated link that may be slower than it.

import trunk { Receiver, Sender, Settings }
import ./helpers { session, voice }
import ./timed_trunk { Rate }

// The longest that a call's frames take in this time, with messages kept waiting, on a link that
// buffers whatever it's given. Every byte of voice and messages is all ones.
fn longest_delay(
  line_rate: Rate,
  link_rate: Rate,
  time: Duration,
  bits_for: fn([u8]) -> Int,
) -> Duration {
  start = Clock.monotonic()
  var near = Sender.new(Settings { line_rate, packet_size: 161 }, session)
  var far = Receiver.new(161, session), packet = [u8(0); 161], sent_at = Deque<MonotonicTime>()
  var longest = 0s, busy_since = start, bits = 0
  call = near.admit(voice, start)
  far.open(call)
  for tick in 0..time / 10ms {
    now = start + tick * 10ms
    if near.waiting_bytes(:ordinary) < 1500 { near.send_message(:ordinary, [u8(0xff); 1500], now) }
    near.send(call, [u8(0xff); 10], now)
    sent_at.push_back(now)
    while near.next_due() is some(due) and due < now + 10ms {
      expect near.poll(edit packet, due)
      if busy_since + 1s * bits / link_rate < due {
        busy_since = due
        bits = 0
      }

      bits += bits_for(packet)
      far.receive(packet, (_, _) => {
        since = sent_at.pop_front() else panic("a frame was heard that nobody sent")
        longest = max(longest, busy_since + 1s * bits / link_rate - since)
      })
    }
  }

  expect near.counts().frames_refused == 0 and near.counts().frames_expired == 0
  longest
}

// A flag, and then the packet with four bytes of ones for its address, control and checksum.
fn hdlc_bits(packet: [u8]) -> Int {
  var bits = 8, ones = 0
  for byte in concat([[0xff, 0xff], packet, [0xff, 0xff]]) {
    for place in 0..8 {
      ones = if ((byte >> place) & 1) == 1 { ones % 5 + 1 } else { 0 }
      bits += if ones == 5 { 2 } else { 1 }
    }
  }

  bits
}

test "a link that's 0.1% slow delays voice more and more, and no count shows it" {
  (time, delay) = each((1m, 67), (10m, 553))
  expect longest_delay(192_000, 191_808, time, packet => packet.size * 8).ms() == delay
}

test "the line rate that README.md gives for HDLC keeps voice in time, whatever is sent" {
  slowest_link = 191_980
  expect hdlc_bits([u8(0xff); 161]) == 1592 and slowest_link * 161 * 8 / 1592 == 155_320
  expect longest_delay(155_000, slowest_link, 10s, hdlc_bits) <= 30ms
  expect longest_delay(160_000, slowest_link, 10s, hdlc_bits) > 200ms
}
