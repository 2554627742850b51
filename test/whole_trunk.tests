// Rules 1, 3, 8, 11 and 12, as a user sees them, over a line that loses, repeats and reorders
// packets, and with signaling that's late, repeated and out of order.

import random
import trunk { Call, Codec, MessageKind, Receiver, Sender, Session, Settings }
import ./helpers { drain, session, voice }

type Signal = open(Call) | close(Call) | closed(Call)

// A message that was accepted, and the numbers of the first and last packets that had any of it.
data Letter {
  kind: MessageKind,
  bytes: List<u8>,
  packed: Int = 0,
  first: Int = 0,
  last: Int? = none,
}

type World {
  rng: random.Rng,
  now: MonotonicTime,
  near: Sender,
  far: Receiver,
  talking: List<Call> = [],
  signals: List<Signal> = [],
  in_flight: List<List<u8>> = [],
  // Each frame begins with its position in this list, beside which is its call.
  spoken: List<(Call, List<u8>)> = [],
  // The positions of the frames that were delivered.
  heard: List<Int> = [],
  first_call_on: Map<u8, Call> = Map(),
  heard_on_reused_channel: Int = 0,
  sends_messages: Bool,
  letters: List<Letter> = [],
  // The numbers of the packets that came before they were overtaken.
  arrived: Set<Int> = Set(),
  handed_over: List<(MessageKind, List<u8>)> = [],
}

fn World.new(seed: u32, sends_messages: Bool, number: Session = session) -> World {
  settings = Settings { line_rate: 232_000, packet_size: 29, max_wait: 5ms, max_waiting_bytes: 100 }
  near = Sender.new(settings, number)
  far = Receiver.new(29, number)
  World { rng: random.new(seed), now: Clock.monotonic(), near, far, sends_messages }
}

fn World.step(edit self) {
  if @sends_messages and @rng.chance(0.03) { @post() }
  match @rng.below(20) {
    0 => @start_call()
    1 => @end_call()
    2..=5 => @pass_signal()
    6..=11 => @speak()
    12..=15 => @poll()
    else => @pass_packet()
  }
}

fn World.start_call(edit self) {
  if @talking.size == 3 { return }
  call = @near.admit(voice, @now)
  @talking.push(call)
  @signals.push(:open(call))
}

fn World.end_call(edit self) {
  if @talking.is_empty() { return }
  call = @talking.remove(@rng.below(@talking.size))
  @near.hang_up(call)
  @signals.push(:close(call))
}

fn World.pass_signal(edit self) {
  if @signals.is_empty() { return }
  at = @rng.below(@signals.size)
  match if @rng.chance(0.2) { @signals[at] } else { @signals.remove(at) } {
    :open(call) => _ = @far.open(call)
    :close(call) => {
      @far.close(call)
      @signals.push(:closed(call))
    }
    :closed(call) => @near.release(call)
  }
}

fn World.speak(edit self) {
  call = @rng.choice(@talking) else return
  size = if @rng.chance(0.7) { 8 } else { @rng.below(60) }
  frame = concat([u16(@spoken.size).be_bytes(), @rng.bytes(size)])
  @near.send(call, frame, @now)
  @spoken.push((call, frame))
}

fn World.post(edit self) {
  kind: MessageKind = if @rng.chance(0.5) { :urgent } else { :ordinary }
  bytes = @rng.bytes(1 + @rng.below(if @rng.chance(0.5) { 8 } else { 80 }))
  if @waiting_bytes(kind) + bytes.size > 100 {
    expect @near.send_message(kind, bytes, @now) fails :full
  } else {
    @near.send_message(kind, bytes, @now)
    @letters.push(Letter { kind, bytes })
  }
}

fn World.waiting_bytes(self, kind: MessageKind) -> Int {
  @letters.sum(letter => if letter.kind == kind { letter.bytes.size - letter.packed } else { 0 })
}

// Works out which messages the newest packet has bytes of, from how many have stopped waiting.
fn World.note_pieces(edit self) {
  number = @near.counts().packets - 1
  for kind in MessageKind.all {
    var gone = @waiting_bytes(kind) - @near.waiting_bytes(kind)
    for edit letter in @letters {
      size = min(gone, letter.bytes.size - letter.packed)
      if letter.kind != kind or size == 0 { continue }
      if letter.packed == 0 { letter.first = number }
      letter.packed += size
      gone -= size
      if letter.packed == letter.bytes.size { letter.last = number }
    }
  }
}

// The messages that end in this packet, and lost no packet since they began.
fn World.owed_by(self, number: Int) -> List<(MessageKind, List<u8>)> {
  @letters
    .filter(
      letter => letter.last == number and every at in letter.first..number { @arrived.has(at) }
    )
    .map(letter => (letter.kind, letter.bytes))
}

fn World.poll(edit self) {
  @now += @rng.below(3000) * 1us
  var packet = List.filled(@near.packet_size(), u8(0))
  while @near.poll(edit packet, @now) {
    @in_flight.push(packet)
    @note_pieces()
  }
}

fn World.pass_packet(edit self) {
  if @in_flight.is_empty() { return }
  at = if @rng.chance(0.05) { @rng.below(@in_flight.size) } else { 0 }
  packet = if @rng.chance(0.05) { @in_flight[at] } else { @in_flight.remove(at) }
  if @rng.chance(0.1) { return }
  var messages = List<(MessageKind, List<u8>)>()
  arrival = @far.receive(
    packet,
    (call, frame) => {
      position = Int(frame.load_be16(0))
      (speaker, bytes) = @spoken[position]
      expect call == speaker and frame == bytes and position > (@heard.last() else -1)
      @heard.push(position)
      if @first_call_on.get_or_insert(call.channel, call) != call { @heard_on_reused_channel += 1 }
    },
    (kind, message) => messages.push((kind, copy message)),
  )

  number = Int(packet.load_be32(0) >> 8)
  owed = if arrival == :stale { [] } else { @owed_by(number) }
  expect messages.sorted_by(((kind, _)) => kind.name) == owed.sorted_by(((kind, _)) => kind.name)
  if arrival != :stale { @arrived.add(number) }
  @handed_over += messages
}

test "a call hears only its own frames, whole, once and in order" (seed: u32) {
  var world = World.new(seed, sends_messages: false)
  for _ in 0..3000 { world.step() }
  expect world.heard_on_reused_channel > 20
}

test "messages arrive exactly when all their packets do, and no call hears them" (seed: u32) {
  var world = World.new(seed, sends_messages: true)
  for _ in 0..3000 { world.step() }
  expect not world.heard.is_empty() and not world.handed_over.is_empty()
}

// Two calls with one of these always leave room for a new call, but three may not fit.
fn random_codec(edit rng: random.Rng) -> Codec {
  Codec { frame_size: 1 + rng.below(32), interval: 10ms }
}

test "changes of codec alter nothing that goes on the line, or that the calls hear" (seed: u32) {
  sends_messages = each(false, true)
  var steady = World.new(seed, sends_messages), changing = World.new(seed, sends_messages)
  var rng = random.new(seed +% 1), changes = 0
  for _ in 0..1000 {
    steady.step()
    changing.step()
    expect changing.in_flight == steady.in_flight
    call = rng.choice(changing.talking) else continue
    changing.near.change_codec(call, random_codec(edit rng), changing.now) catch :busy { continue }
    changes += 1
  }

  expect changes > 0 and not steady.heard.is_empty() and changing.heard == steady.heard
  expect changing.spoken == steady.spoken and changing.near.counts() == steady.near.counts()
}

// Gives one of another pair's packets or Calls to this pair.
fn World.intrude(edit self, other: World, edit rng: random.Rng) {
  if rng.chance(0.5) {
    packet = rng.choice(other.in_flight) else return
    arrival = @far.receive(
      packet,
      (_, _) => panic("another pair's packet was played"),
      (_, _) => panic("another pair's message was handed over"),
    )

    expect arrival == :other_session
    return
  }

  call = rng.choice(other.talking) else return
  match rng.below(6) {
    0 => expect not @far.open(call)
    1 => @far.close(call)
    2 => expect @near.send(call, "not ours", other.now) fails :call_ended
    3 => @near.hang_up(call)
    4 => expect @near.change_codec(call, random_codec(edit rng), other.now) fails :call_ended
    else => @near.release(call)
  }
}

// The other pair may be behind or ahead. As a twin, it makes just the same calls and packets.
fn expect_undisturbed(seed: u32, is_twin: Bool, head_start: u8, ours: Session, theirs: Session) {
  sends_messages = each(false, true)
  var alone = World.new(seed, sends_messages, ours), rng = random.new(seed +% 1)
  var disturbed = World.new(seed, sends_messages, ours)
  var other = World.new(if is_twin { seed } else { seed +% 2 }, sends_messages, theirs)
  for _ in 0..head_start { other.step() }
  for _ in 0..1000 {
    alone.step()
    disturbed.step()
    if rng.chance(0.9) { other.step() }
    disturbed.intrude(other, edit rng)
  }

  expect not alone.heard.is_empty() and disturbed.heard == alone.heard
  expect disturbed.spoken == alone.spoken and disturbed.near.counts() == alone.near.counts()
  expect disturbed.far.stray_frames == alone.far.stray_frames
  expect disturbed.handed_over == alone.handed_over
}

test "another pair's traffic changes nothing that the calls hear" (
  seed: u32,
  is_twin: Bool,
  head_start: u8,
  ours: Session,
  theirs: Session,
) {
  if ours != theirs { expect_undisturbed(seed, is_twin, head_start, ours, theirs) }
}

test "sessions that differ in any one bit are told apart" {
  expect_undisturbed(
    0,
    is_twin: each(false, true),
    head_start: 0,
    ours: 0,
    theirs: u8(1 << each(0..8)),
  )
}

test "every channel at once, at the extremes of the frame and packet sizes" {
  frame_size = each(1, 255)
  packet_size = each(8, 65_535)
  now = Clock.monotonic()
  var near = Sender.new(Settings { line_rate: 100_000_000, packet_size, max_wait: 100ms }, session)
  var far = Receiver.new(packet_size, session), spoken = List<(Call, List<u8>)>()
  for i in 0..256 {
    call = near.admit(Codec { frame_size, interval: 100ms }, now)
    frame = List.filled_by(frame_size, at => u8.wrap(i + at))
    expect far.open(call) and near.send(call, frame, now) == :queued
    spoken.push((call, frame))
  }

  var heard = List<(Call, List<u8>)>()
  for sent in drain(edit near) {
    expect far.receive(sent.packet, (call, frame) => heard.push((call, copy frame))) == :in_order
  }

  expect heard == spoken
}
