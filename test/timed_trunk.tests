// A fixture: both ends of a line that loses nothing, with packets asked for on time.

import trunk { Call, Codec, FrameSize, Outcome, Receiver, Sender, Settings }
import ./helpers { fill, session, voice }

data Spoken { call: Call, frame: List<u8>, at: MonotonicTime }

// Both ends, with its own account of the wire's time. It expects every frame that's queued to be
// heard by its call, in order and within its limit, and messages to give way to voice and to arrive
// in order.
pub data Trunk {
  settings: Settings,
  near: Sender,
  far: Receiver,
  now: MonotonicTime,
  wire_free_at: MonotonicTime,
  unheard: Deque<Spoken> = Deque(),
  heard: Int = 0,
  // If this is set, messages of this size are kept waiting.
  flood_size: Size? = none,
  messages_heard: Int = 0,
}

pub fn Trunk.new(settings: Settings) -> Trunk {
  now = Clock.monotonic()
  far = Receiver.new(settings.packet_size, session)
  Trunk { settings, near: Sender.new(settings, session), far, now, wire_free_at: now }
}

// A wire's time for a packet, to the next whole microsecond.
pub fn packet_time(settings: Settings) -> Duration {
  (settings.packet_size * 8 * 1_000_000).ceil_div(settings.line_rate) * 1us
}

pub fn Trunk.admit(edit self, codec: Codec) -> Call {
  call = @near.admit(codec, @now)
  expect @far.open(call)
  call
}

// Admits and opens as many calls as there's room for.
pub fn Trunk.admit_all(edit self, codec: Codec) -> List<Call> {
  calls = fill(edit @near, codec, @now)
  for call in calls { expect @far.open(call) }
  calls
}

pub fn Trunk.send(edit self, call: Call, size: Size) -> ignorable Outcome {
  frame = List.filled(size, u8.wrap(@near.counts().frames_queued))
  outcome = @near.send(call, frame, @now)
  if outcome == :queued { @unheard.push_back(Spoken { call, frame, at: @now }) }
  outcome
}

// The ordinary message that has this number.
fn record(number: Int, size: Size) -> List<u8> { List.filled_by(size, at => u8.wrap(number + at)) }

pub fn Trunk.post(edit self, size: Size) {
  @near.send_message(:ordinary, record(@near.counts().messages_queued, size), @now)
}

pub fn Trunk.start_flood(edit self, size: Size) {
  @flood_size = size
  @flood()
}

// Tops the messages up to more than a packet could take.
fn Trunk.flood(edit self) {
  size = @flood_size else return
  while @near.waiting_bytes(:ordinary) <= @settings.packet_size { @post(size) }
}

// Lets time go by, and carries each packet at the moment that it's due.
pub fn Trunk.wait(edit self, time: Duration) {
  end = @now + time
  while @near.next_due() is some(due) and due <= end {
    @now = max(@now, due)
    var packet = List.filled(@settings.packet_size, u8(0))
    piece_bytes = @near.counts().piece_bytes
    expect @near.poll(edit packet, @now)
    has_piece = @near.counts().piece_bytes > piece_bytes
    if has_piece { expect @wire_free_at <= @now }
    @wire_free_at = max(@wire_free_at, @now) + packet_time(@settings)
    @far.receive(
      packet,
      (call, frame) => {
        sent = @unheard.pop_front() else panic("a frame was heard that nobody sent")
        expect call == sent.call and frame == sent.frame
        expect @wire_free_at <= sent.at + @settings.max_wait
        @heard += 1
      },
      (kind, message) => {
        expect kind == :ordinary and message == record(@messages_heard, message.size)
        @messages_heard += 1
      },
    )

    if has_piece { expect @unheard.is_empty() }
    @flood()
  }

  @now = end
}

pub fn Trunk.finish(edit self) {
  @wait(@settings.max_wait)
  expect @unheard.is_empty()
}

// Has each call send this many frames, `gap` after the call before it.
pub fn Trunk.talk(edit self, calls: [Call], frames: Size, gap: Duration, codec: Codec = voice) {
  for _ in 0..frames { @talk_once(calls, gap, codec) }
  @finish()
}

pub fn Trunk.talk_once(edit self, calls: [Call], gap: Duration, codec: Codec = voice) {
  for call in calls {
    @send(call, codec.frame_size)
    @wait(gap)
  }

  @wait(codec.interval - gap * calls.size)
}

// Leaves a packet on the line that has only just begun to leave.
pub fn Trunk.start_a_packet(edit self, call: Call) {
  expect @send(call, 1) == :queued
  due = @near.next_due() else panic("a frame is queued")
  @wait(due - @now)
  expect @unheard.is_empty() and @wire_free_at == @now + packet_time(@settings)
}

pub data Talker { call: Call, codec: Codec, next_at: MonotonicTime }

// Admits a call whose first frame comes at once.
pub fn Trunk.admit_talker(edit self, codec: Codec) -> Talker {
  Talker { call: @admit(codec), codec, next_at: @now }
}

// Admits a call for each of these codecs that there's room for.
pub fn Trunk.admit_talkers(edit self, codecs: [Codec]) -> List<Talker> {
  var talkers = List<Talker>()
  for codec in codecs {
    talkers.push(@admit_talker(codec) catch :busy { continue })
  }

  talkers
}

// Has each call send a frame at each of its intervals, and expects none to be dropped.
pub fn Trunk.keep_talking(edit self, edit talkers: [Talker], time: Duration) {
  end = @now + time
  while talkers.min_by(talker => talker.next_at)?.next_at is some(next) and next < end {
    @wait(next - @now)
    for edit talker in talkers {
      if talker.next_at > @now { continue }
      expect @send(talker.call, talker.codec.frame_size) == :queued
      talker.next_at += talker.codec.interval
    }
  }

  @wait(end - @now)
}

// The ranges that tests draw a line and its traffic from.
pub type MessageSize = Int where 1 <= it <= 1500
pub type Rate = Int where 1000 <= it <= 2_000_000
pub type SmallPacketSize = Int where 9 <= it <= 301
pub type Threshold = Int where 30 <= it <= 100
pub type Sizes = List<FrameSize> where 1 <= it.size <= 40

// A max_wait, in eighths of a packet's time.
pub type Limit = Int where 16 <= it <= 80
