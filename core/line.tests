import ./unpacker { Unpacker }

// A packet takes 2 ms and has room for 20 bytes, and one that isn't full waits 4 ms.
const timing = Timing { packet_size: 25, packet_time: 2ms, max_wait: 10ms }

fn frame_of(size: Size) -> List<u8> { List.filled(size, u8(1)) }

// These frames are of no call, since only proofs read a call's id.
fn Line.offer_frame(edit self, channel: u8, frame: [u8], now: MonotonicTime) -> Bool {
  @offer(channel, frame, now, call: proof_only(0))
}

fn Line.gives_packet(edit self, now: MonotonicTime) -> Bool {
  var packet = List.filled(@timing.packet_size, u8(0))
  @poll(edit packet, now)
}

test "a packet waits for company, but goes at once when it's full" {
  start = Clock.monotonic()
  var line = Line.new(timing, 0)
  expect line.next_due() is none and not line.gives_packet(start)
  expect line.offer_frame(0, frame_of(8), start)
  expect line.next_due() == start + 4ms
  expect not line.gives_packet(start + 3999us) and line.gives_packet(start + 4ms)
  expect line.offer_frame(0, frame_of(8), start + 20ms)
    and line.offer_frame(1, frame_of(8), start + 21ms)
  expect line.next_due() == start + 21ms and line.gives_packet(start + 21ms)
  expect line.counts == Counts { frames_queued: 3, packets: 2, padding_bytes: 10 }
}

test "packets are handed out no faster than the line takes them" {
  start = Clock.monotonic()
  var line = Line.new(timing, 0)
  expect line.offer_frame(0, frame_of(78), start)
  expect line.gives_packet(start) and line.gives_packet(start) and not line.gives_packet(start)

  // A timer that's late by less than a packet's time doesn't put the next packet off.
  expect line.next_due() == start + 2ms and line.gives_packet(start + 3ms)
  expect line.next_due() == start + 4ms
}

test "a frame that couldn't go in time is refused" {
  start = Clock.monotonic()
  var line = Line.new(timing, 0)
  expect not line.offer_frame(0, frame_of(94), start)
  expect line.offer_frame(0, frame_of(93), start)
  expect not line.offer_frame(0, frame_of(1), start)
  expect line.counts.frames_refused == 2
}

test "a frame may leave at its limit, and not a moment later" {
  start = Clock.monotonic()
  delay = each(8ms, 8001us)
  var line = Line.new(timing, 0)
  expect line.offer_frame(0, frame_of(8), start)
  expect line.gives_packet(start + delay) == (delay == 8ms)
  expect line.counts.frames_expired == Int(delay != 8ms)
}

test "a late poll costs only the frames that are past saving" {
  start = Clock.monotonic()
  var line = Line.new(timing, 0)
  expect line.offer_frame(0, frame_of(1), start) and line.offer_frame(1, frame_of(1), start + 1us)
  expect line.gives_packet(start + 8001us)
  expect line.counts.frames_expired == 1
}

test "the rest of a straddling frame isn't sent late either" {
  start = Clock.monotonic()
  var line = Line.new(timing, 0)
  expect line.offer_frame(0, frame_of(30), start) and line.gives_packet(start)
  expect not line.gives_packet(start + 9ms)
  expect line.counts.frames_expired == 1
}

test "a time that goes backward can't revive a frame" {
  start = Clock.monotonic()
  var line = Line.new(timing, 0)
  expect line.offer_frame(0, frame_of(8), start) and line.offer_frame(0, frame_of(1), start + 9ms)
  expect not line.gives_packet(start + 4ms)
  expect line.counts.frames_expired == 1
}

type VoiceSize = Int where 1 <= it <= 60
type Micros = Int where 0 <= it <= 6000
type Step = speak(VoiceSize) | wait(Micros) | stall(Micros)
type Steps = List<Step> where it.size <= 256
type PacketSize = Int where 8 <= it <= 65

// A line with its own account of the wire's time. Each frame has a channel to itself, which tells
// when it was offered.
type Watched {
  line: Line,
  now: MonotonicTime,
  wire_free_at: MonotonicTime,
  offered_at: List<MonotonicTime> = [],
  unpacker: Unpacker = Unpacker.new(),
  delivered: Int = 0,
}

fn Watched.wait(edit self, time: Duration) {
  end = @now + time
  var packet = List.filled(@line.timing.packet_size, u8(0))
  while @line.next_due() is some(due) and due <= end {
    @now = max(@now, due)
    if not @line.poll(edit packet, @now) { continue }
    @wire_free_at = max(@wire_free_at, @now) + 2ms
    expect @wire_free_at <= @now + 4ms
    _ = @unpacker.unpack(packet, (_, source, _) => {
      expect @wire_free_at <= @offered_at[source.channel] + @line.timing.max_wait
      @delivered += 1
    })
  }

  @now = end
}

fn counts_after(steps: [Step], packet_size: PacketSize, slack: Micros) -> Counts {
  now = Clock.monotonic()
  line = Line.new(Timing { packet_size, packet_time: 2ms, max_wait: 2ms + slack * 3us }, 0)
  var watched = Watched { line, now, wire_free_at: now }
  for step in steps {
    match step {
      :speak(size) => {
        _ = watched.line.offer_frame(u8(watched.offered_at.size), frame_of(size), watched.now)
        watched.offered_at.push(watched.now)
      }
      :wait(micros) => watched.wait(micros * 1us)
      :stall(micros) => watched.now += micros * 1us
    }
  }

  watched.wait(1s)
  counts = watched.line.counts
  expect counts.frames_queued + counts.frames_refused == watched.offered_at.size
  expect watched.delivered + counts.frames_expired == counts.frames_queued
  counts
}

test "no frame is late, however the caller stalls" (steps: Steps, size: PacketSize, slack: Micros) {
  _ = counts_after(steps, size, slack)
}

test "a punctual caller loses no queued frame" (steps: Steps, size: PacketSize, slack: Micros) {
  expect counts_after(steps.filter(step => step is not :stall(_)), size, slack).frames_expired == 0
}
