// What a user chooses for a Sender, and the times that follow from it.

import ./failures { LineTooSlow }
import ./line { Timing }
import ./load { Percent }
import ./wire { PacketSize }

pub type LineRate = Int where it >= 1

pub data Settings {
  // The bits a second that the line has for these packets at worst, after its own framing, bit
  // stuffing and clock error. Any more than that can delay voice without limit.
  line_rate: LineRate,
  packet_size: PacketSize = 256,
  // The longest time from `send` until a frame's last byte has left.
  max_wait: Duration = 30ms,
  // How much of the line's capacity the estimated load may take. The rest is for the moments when
  // more people talk than usual.
  threshold_percent: Percent = 70,
  // However quiet a call has been, it's counted as talking this much of the time.
  min_activity_percent: Percent = 30,
  // Whether calls may send their frames at the same moments, as when one clock drives them all.
  // If so, a call is also refused if it would push the burst past `burst_limit`, or if the line
  // couldn't keep up with the frames that follow.
  calls_in_step: Bool = true,
  // How many bytes of urgent messages may wait for the line, and how many of ordinary ones.
  max_waiting_bytes: Size = 16_384,
}

// Whether two packets of this size can leave within max_wait, if each takes whole microseconds.
internal spec fn Settings.allows(self, packet_size: Int) -> Bool {
  2 * (packet_size * 8_000_000).ceil_div(@line_rate) <= @max_wait.micros()
}

internal fn Settings.timing(self) -> Timing fails LineTooSlow {
  Settings { line_rate, packet_size, max_wait, .. } = self
  packet_time = (packet_size * 8_000_000).ceil_div(line_rate) * 1us
  if packet_time * 2 > max_wait {
    // This is fewer bytes than the packet has, so the product can't overflow.
    bytes_in_half = line_rate * (max(max_wait, 0s) / 2).micros() / 8_000_000
    fail LineTooSlow { packet_time, max_wait, largest_packet_size: PacketSize.of(bytes_in_half) }
  }

  Timing { packet_size, packet_time, max_wait }
}
