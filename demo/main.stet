// A busy hour at the booking office, in simulated time. More calls come in than a 384 kbit/s line
// can take, each talks about 40% of the time, and the line loses one packet in 200.

import random
import trunk { Call, Codec, Receiver, Sender, Settings }

const settings = Settings { line_rate: 384_000, packet_size: 192 }
const session = 0
const voice = Codec { frame_size: 10, interval: 10ms }

type Guest { call: Call, is_talking: Bool }

type Office {
  near: Sender,
  far: Receiver,
  rng: random.Rng,
  guests: List<Guest> = [],
  admitted: Int = 0,
  refused: Int = 0,
  heard: Int = 0,
}

// In a real office, `open`, `close` and `release` would follow your signaling.
fn Office.start_and_end_calls(edit self, now: MonotonicTime) {
  // A call comes in every two seconds, and lasts three minutes.
  if @rng.below(200) == 0 { @start_call(now) }
  at = @rng.below(18_000)
  if at < @guests.size {
    call = @guests.swap_remove(at).call
    @near.hang_up(call)
    @far.close(call)
    @near.release(call)
  }
}

fn Office.start_call(edit self, now: MonotonicTime) {
  call = @near.admit(voice, now) catch _ {
    @refused += 1
    return
  }

  @far.open(call)
  @guests.push(Guest { call, is_talking: true })
  @admitted += 1
}

// Each codec gives a frame, or nothing for silence. Talk lasts a second, and a pause 1.5 seconds.
fn Office.talk(edit self, now: MonotonicTime) {
  frame = [u8(0x5a); 10]
  for edit guest in @guests {
    @near.send(guest.call, frame[..if guest.is_talking { 10 } else { 0 }], now)
    if @rng.below(if guest.is_talking { 100 } else { 150 }) == 0 {
      guest.is_talking = not guest.is_talking
    }
  }
}

// A real program would sleep until `next_due`, and write each packet to the line.
fn Office.carry_packets(edit self, until: MonotonicTime) {
  var packet = [u8(0); 192]
  while @near.next_due() is some(due) and due < until {
    if not @near.poll(edit packet, due) { continue }
    is_lost = @rng.below(200) == 0
    if not is_lost {
      @far.receive(packet, (_call, _frame) => { @heard += 1 })
    }
  }
}

fn percent(part: Int, whole: Int) -> Text { "{(100.0 * F64(part) / F64(whole)).to_fixed(2)}%" }

fn Office.print_totals(self) {
  counts = @near.counts()
  frames = counts.frames_queued
  spoken = frames + counts.frames_refused
  overhead = F64(counts.packets * settings.packet_size - frames * voice.frame_size) / F64(frames)
  Console.print("calls: {@admitted} admitted, {@refused} refused")
  Console.print("frames: {spoken.with_commas()} spoken")
  Console.print(
    "  too late to send: {percent(counts.frames_refused + counts.frames_expired, spoken)}"
  )
  Console.print("  in lost packets: {percent(frames - counts.frames_expired - @heard, spoken)}")
  Console.print("overhead: {overhead.to_fixed(2)} bytes a frame")
}

fn main() {
  near = Sender.new(settings, session)
  var office = Office { near, far: Receiver.new(settings.packet_size, session), rng: random.new(1) }
  start = Clock.monotonic()
  for tick in 1..=1h / voice.interval {
    now = start + voice.interval * tick
    office.start_and_end_calls(now)
    office.talk(now)
    office.carry_packets(now + voice.interval)
    if (now - start) % 10m == 0s {
      load = percent(office.near.estimated_load(now), office.near.load_limit)
      Console.print(
        "minute {(now - start) / 1m}: {office.guests.size} calls, at {load} of the limit"
      )
    }
  }

  office.carry_packets(MonotonicTime.distant_future())
  office.print_totals()
}
