# trunk

This package lets many phone calls share one thin line, such as the one between a hotel chain's
booking office and its resorts. A call's voice comes in frames of a few bytes each, and a packet for
every frame would spend most of the line on headers. So the trunk packs the frames of different
calls into shared packets of one size, and leaves silence out.

It measures how much each call talks, and admits a new one only when there is room. A frame that
can't leave in time is dropped, and is never sent late. The room that voice leaves can carry
messages, such as signaling and bookings.

## Carrying a call
A **Sender** at one end of the line makes packets, and a **Receiver** at the other takes them apart.
Together they carry one direction, so a conversation needs two such pairs. Neither reads a clock or
touches the line. Your program passes in the time, and moves the packets.

1. Make both ends, with the same packet size and session number. The **session** tells this pair's
   packets from those of any other, such as the pair before a restart.
2. Ask the Sender to `admit` a call. You give it a **Codec**, which says how large the call's frames
   are and how often they come. It returns a **Call**, or fails with `:busy` if there's no room.
3. Take that Call to the far end, and `open` it at the Receiver. How you tell the far end is up to
   you, and is called your **signaling** here.
4. Give each frame to `send` as your codec makes it. An empty frame is silence, and isn't sent.
5. Ask `next_due` when the next packet should go, and `poll` for it at that time. Put it on the
   line, and at the far end give it to `receive`, which hands each frame to its call.
6. To end the call, `hang_up` at the Sender and `close` at the Receiver. When the far end has said
   that it has closed the call, `release` it, so that a later call can take its place.

Add the package to your project with `stet add PATH/TO/trunk hotel/trunk`. This program has both
ends, and carries two calls between them:

```stet
import hotel/trunk { Codec, Receiver, Sender, Settings }
import tasks

const settings = Settings { line_rate: 384_000, packet_size: 192 }
const voice = Codec { frame_size: 10, interval: 10ms }

// A real program needs a new one after each restart. See "Choosing a session number".
const session = 0

fn main() {
  var office = Sender.new(settings, session)
  var resort = Receiver.new(settings.packet_size, session)

  ana = office.admit(voice, Clock.monotonic())
  ben = office.admit(voice, Clock.monotonic())
  resort.open(ana)
  resort.open(ben)

  office.send(ana, "Buenos dia", Clock.monotonic())
  office.send(ben, "Hola", Clock.monotonic())
  office.send(ben, [], Clock.monotonic())  // This is silence.

  // This loop stands for the line.
  var packet = List.filled(settings.packet_size, u8(0))
  while office.next_due() is some(due) {
    if tasks.sleep(due - Clock.monotonic()) is not :woke { break }
    if office.poll(edit packet, Clock.monotonic()) {
      resort.receive(packet, (call, frame) => Console.print("call {call.id}: {frame.utf8_lossy()}"))
    }
  }

  for call in [ana, ben] {
    office.hang_up(call)
    resort.close(call)
    office.release(call)  // Only once the far end has said that it has closed the call.
  }

  counts = office.counts()
  Console.print("{counts.frames_queued} frames went in {counts.packets} packet")
}
```

It prints:

```text
call 1: Buenos dia
call 2: Hola
2 frames went in 1 packet
```

For something larger, demo/main.stet simulates a busy hour. Build it with
`stet build demo/main.stet -o tmp/demo`, and run `tmp/demo`. Its line would carry 38 calls if
silence were sent. It carries about 55, at 2.38 bytes of overhead a frame, and under 0.01% of the
frames are too late to send.

## What you can rely on
These things are proved:
- A call hears only its own frames, unchanged, once and in order. While it's open, it misses a frame
  that has left only if a packet with some of that frame was lost or overtaken.
- No frame leaves after its waiting limit, and silence puts nothing on the line.
- A call is refused if it would push the estimated load past the threshold, and is admitted if it
  passes that test and the others that this page gives.
- Voice goes ahead of messages, and a message arrives unchanged and once, or not at all.
- A packet or a Call of another session changes nothing, and no packet can make the Receiver index
  out of range.

The proofs take some things for granted. The main ones are that the link drops damaged packets and
is never slower than `line_rate`, that no two pairs share a session, and that you release a call
only after the far end has closed it. They don't say that every frame is sent. When more people talk
than usual, or you poll late, some may be dropped.

The measured figures on this page, the advice on choosing settings, and how well the estimate fits
real talk are only tested. So is the last step of a delivery, in which your closure is called.

The rest of this page is the fine print. Read the first three of these before you use a real line.
- [Using it](#using-it) has the settings, the limits, and what your program has to do.
- [Choosing a line rate](#choosing-a-line-rate) says why too high a rate delays voice without limit.
- [Choosing a session number](#choosing-a-session-number) keeps a restart from mixing calls up.
- [Calls in step](#calls-in-step) has the exact rules for admitting calls that send at one moment.
- [Changing a call's codec](#changing-a-calls-codec) turns a call into a fax and back.
- [Messages](#messages) says how they share the line, and how to carry your signaling in them.
- [Overhead](#overhead) says what a frame costs, and how to choose a packet size for a thin line.
- [What's proved](#whats-proved) and [What's only tested](#whats-only-tested) give the full lists.
- [Where each rule is checked](#where-each-rule-is-checked) leads to the claims and the tests.

## Using it
| Setting | Default | What it is |
|-|-|-|
| `line_rate` | | Bits a second that the link is sure to carry. See "Choosing a line rate" |
| `packet_size` | 256 | From 8 to 65,535 bytes, the same at both ends |
| `max_wait` | 30ms | The longest from `send` until a frame's last byte has left, for every call |
| `threshold_percent` | 70 | How much of the line's capacity the estimated load may take |
| `min_activity_percent` | 30 | However quiet a call has been, it counts as talking this much |
| `calls_in_step` | true | Whether calls may send at the same moments. See "Calls in step" |
| `max_waiting_bytes` | 16,384 | How many bytes of messages of each kind may wait. See "Messages" |

- **Two packets have to fit in `max_wait`,** since a frame may come just as one begins to leave. If
  they'd take longer, `Sender.new` fails with `LineTooSlow`. Its message and its
  `largest_packet_size` give the largest size that would be accepted, or none.
- **A call's frames have to fit too.** A frame of `n` bytes counts as `(n + 2) / (packet_size - 6)`
  packets, rounded up. If those and one more would take longer than `max_wait`, `admit` fails with
  `:frames_too_slow`. It checks that first, then `:busy`, and then `:no_channel`.
- **A frame that finds others queued ahead of it may still be dropped,** even on a line that's under
  its load limit, and even if they're its own call's. It's dropped when the packets that have been
  handed out, and those that the queue would need with this frame in it, counted as above, couldn't
  all leave within `max_wait`. If you poll on time, a frame no larger than its codec said is never
  dropped when all that's ahead of it is one packet already leaving.
- **Poll when `next_due` says, and not on a tick of your own.** `poll` hands out at most two packets
  at one moment, so if you're more than a packet's time late, a busy line stands idle and frames
  expire. With packets near the largest that's accepted, even a slight delay costs some. The trunk
  makes no allowance for late polls.
- **A Sender and a Receiver carry one direction,** with up to 256 calls and frames of 1 to 255
  bytes. For a conversation, make a pair for each direction, and admit the call to both. That gives
  two Calls, and each works only with its own pair. Given a Call that differs in any field from
  those that it admitted, a Sender's `send` and `change_codec` fail with `:call_ended`.
- **The link has to drop damaged packets,** as HDLC, Ethernet and UDP do. There's no checksum.
- **Your signaling carries `open`, `close` and the answer to `close`,** each with all four
  fields of the Call. It may delay, repeat or reorder them. "Signaling by messages" shows how
  to carry them on the trunk.
- **If either end restarts,** end the calls and make both ends anew, with a new session number.
- **Your codec decides what is silence,** since frames are opaque.
- **Losses are reported.** `send` returns `:dropped` for a frame that couldn't go in time,
  `counts()` has those that expired because `poll` was late, and `receive` returns `:after_loss(n)`.
- **Frames have no timestamps.** Play them through a jitter buffer of at least `max_wait`.

Sending and receiving a 10-byte frame took about 20 ns in all, as timed by bench/main.stet. With 256
calls, `admit` and `change_codec` took under 0.2 ms.

### Choosing a line rate
**Set `line_rate` no higher than the link's worst case,** after its framing, its bit stuffing and
the error of both its clock and yours. The trunk can't see the link, and while messages wait it
hands out packets at the full `line_rate`. If the link is any slower and buffers them, **voice is
delayed without limit, and no count shows it.** On one that's 0.1% slow, frames take 67 ms after a
minute, and 553 ms after ten. If the link drops them instead, their frames and messages are lost.

On HDLC, stuffing adds a bit after every five ones. That's about 1.6% of random bytes, but 20% of a
run of ones, which a frame or a message may well be. So **allow 20% for stuffing,** besides the
framing and the clocks. With four bytes for the address, control and checksum, and one flag:

    line_rate <= link's rate * (1 - clock error) * packet_size / (1.2 * (packet_size + 4) + 1)

For a 192,000 bit/s link with 161-byte packets, and clocks that differ by up to 0.01%, set 155,000.
Asynchronous HDLC escapes whole bytes, and can double a packet, so there put 2 in place of 1.2.

### Choosing a session number
Both ends of a pair are made with the same number, from 0 to 255, and the Sender puts it in every
packet and Call. Anything that has another number changes nothing: `receive` returns
`:other_session`, `open` returns false, `send` and `change_codec` fail with `:call_ended`, and
`close`, `hang_up` and `release` do nothing. So an old pair and a new one can share a line.

- **Give each direction its own numbers,** such as even ones from the office and odd ones back.
- **After a restart of either end, move on to the next,** by adding 2 and wrapping round after 255.
  Have one end choose, save the number where it will outlast a restart before using it, and tell
  the other end by your signaling. A number that's random, or from the clock, will sometimes repeat.
- **Two pairs with the same number still can't be told apart.** One packet or Call of the other's
  can then be played to the wrong call, or silence the trunk for hours. So don't come back to a
  number while its Sender may still be running, or its packets or Calls may still arrive.
- If every packet is `:other_session`, the two ends disagree about the number.

### Calls in step
When one exchange's clock drives the calls, their frames all come at once, and have to fit in
`max_wait` together. So with `calls_in_step`, `admit` also fails with `:busy` if the call would push
the burst past `burst_limit`. Both are in bytes. Each call's part is rounded to the nearest byte,
with halves going up, and the other divisions are rounded down:

    part        = (frame_size + 2) * the call's estimated load / its load when always talking
    burst       = the sum of the parts of the calls that haven't hung up
    packets     = max_wait / packet time
    burst_limit = min(packets * (packet_size - 6) * threshold_percent / 100,
                      (packets - 1) * (packet_size - 6))

A new call adds its frame size plus two, so one whose frame alone is past the limit is always
refused. For calls that were all admitted at one moment, a frame from each, sent together and no
larger than its codec said, is never dropped when all that's ahead is one packet already leaving.
That holds even if some of them have changed codec since.

**The line also has to keep up with the frames that follow.** At worst, every call sends just as a
packet begins to leave, and again at each of its intervals. A later frame has a later deadline, and
gains one more packet for each packet's time. So `admit` fails with `:busy` unless, counting the new
call, `demand(span(n)) <= room(n)` for each `n` from 1 to 100:

    span(n)      = n * packet time - the remainder of max_wait / packet time
    room(n)      = (packets - 2 + n) * (packet_size - 6)
    demand(time) = the sum, for each call, of its part * (time / its interval, rounded up)

At 144,000 bit/s with the defaults, the first span is 12.669 ms and has room for 250 bytes. A call
of 40 bytes every 10 ms takes 84 of them, which leaves room for six calls of 24 bytes every 30 ms.

The longer spans aren't counted. Instead, one of these has to hold as well, or the call is `:busy`:
- `burst + estimated load * span(100) / 8 <= room(100)`, with the span in seconds and no rounding.
  That's always so if `threshold_percent` is 99 or less.
- `demand(n * packet time) <= n * (packet_size - 6)`, for some `n` from 1 to 100.

So if you poll on time, **calls that a new line admits in under a second lose no frame,** whenever
they talk and however many messages wait. That's so if each one's frames are no larger and no closer
together than its codec said, and for as long as no call hangs up, changes codec or is admitted
later.

- **Quiet calls that all start talking may still lose frames,** since they counted for less when
  others were admitted or changed codec. It's the last calls to send that lose them. A higher
  `min_activity_percent` leaves more room for them.
- **A longer `max_wait` admits more such calls.** At 192,000 bit/s with the defaults, the limit is
  250 bytes, or five calls of 40 bytes every 40 ms. With 60 ms, the load limit's 15 are admitted.
- **With the setting off, spreading the calls promises nothing.** The trunk isn't told when they'll
  send, so it looks at neither the burst nor the spans. Spread them over their interval, and try
  your own line. The one above carries all 15 within 30 ms, if they're 2.5 ms apart. But at 64,000
  bit/s with 120-byte packets, five calls of 60 bytes every 60 ms that are 12 ms apart each lose 25%
  of their frames. **A `packet_size` of 80 carries those five** with no loss, even while messages
  wait. If calls do send at one moment and in one order, it's always the last ones whose frames are
  dropped, and they may not be heard at all.

### Changing a call's codec
`change_codec(call, codec, now)` gives a call a new codec without hanging up. The Call stays the
same, nothing goes on the line, and the far end needs no telling. This call turns into a fax and
back:

```stet
import hotel/trunk { Codec, Receiver, Sender, Settings }
import tasks

const voice = Codec { frame_size: 10, interval: 10ms }
const fax = Codec { frame_size: 80, interval: 10ms }

// This stands for the line.
fn carry(edit office: Sender, edit resort: Receiver) {
  var packet = List.filled(office.packet_size(), u8(0))
  while office.next_due() is some(due) {
    if tasks.sleep(due - Clock.monotonic()) is not :woke { break }
    if office.poll(edit packet, Clock.monotonic()) {
      resort.receive(packet, (to, frame) => Console.print("call {to.id}: {frame.size} bytes"))
    }
  }
}

fn main() {
  settings = Settings { line_rate: 192_000, packet_size: 161 }
  var office = Sender.new(settings, 0), resort = Receiver.new(settings.packet_size, 0)
  call = office.admit(voice, Clock.monotonic())
  resort.open(call)
  office.send(call, "Le mando..", Clock.monotonic())

  // We hear a fax tone. The voice frame that's queued still goes first.
  office.change_codec(call, fax, Clock.monotonic()) catch :busy {
    Console.print("there's no room for a fax, so it's still a voice call")
    return
  }

  Console.print("load: {office.estimated_load(Clock.monotonic())}")  // 65600
  office.send(call, List.filled(80, u8(0xff)), Clock.monotonic())
  carry(edit office, edit resort)

  // The last page has gone.
  office.change_codec(call, voice, Clock.monotonic())
  Console.print("load: {office.estimated_load(Clock.monotonic())}")  // 9600
  office.send(call, "Ya llego?", Clock.monotonic())
  carry(edit office, edit resort)
}
```

The call is measured afresh, as a new one is, even if the codec is the same as before. It starts as
always talking, its seconds count from the change, and what it sent before is forgotten. Frames that
are already queued go as they would have. For a conversation, change each direction's Call.

A change that fails changes nothing, and the call carries on with its old codec. Its `ChangeRefusal`
is the first of these that applies:
- **`:call_ended`,** if the call has hung up or isn't this Sender's.
- **`:frames_too_slow`,** if `admit` would say that of the codec.
- **`:busy`,** if the change would raise the estimated load and leave it past `load_limit`. With
  `calls_in_step`, the same goes for the burst and `burst_limit`. The new codec counts in full, in
  place of what the call counts for now. So a change that raises neither isn't refused for them even
  if they're past their limits, while a quiet call can be refused even the codec that it has.
- **`:busy`** too, with `calls_in_step`, if the line couldn't keep up, by the test in "Calls in
  step". A span counts against the change only if the change raises its demand, and so does the sum
  of the burst and the load that stands for the longer spans. So a change that raises none of those
  that are past their room is allowed.
- **`:busy`** too, with `calls_in_step`, if a frame from each of the calls that were admitted at the
  same moment as this one, and haven't hung up, would then take over
  `(packets - 1) * (packet_size - 6)` bytes, with two for each header. They couldn't all speak at
  once, however quiet they've been.

Admission keeps no room for a change. On the line above, a fax fits beside six voice calls that are
always talking, and is refused beside seven.

## Messages
A message is 1 to 1,500 opaque bytes that belong to no call, and is `:urgent` or `:ordinary`. Send
one with `send_message(kind, bytes, now)`, and then ask `next_due` again. `receive` takes a second
closure, which it calls after the packet's frames with each message that ends there, whether or not
any call is open. Without that closure, messages are thrown away.

- **Lost messages are yours to repeat.** A message arrives, unchanged and once, exactly when every
  packet from its first piece to its last does, even those with none of its bytes. Nothing is sent
  again, and neither end is told which messages were lost. So have the far end answer each one that
  matters, and repeat it until it does. A long one is likelier to be lost than a short one.
- **Messages wait while voice fills every packet,** even urgent ones, for as long as that lasts.
  They have no waiting limit, and the Sender never drops one that it has accepted. They count in
  neither the estimated load nor the burst, so admission keeps no room for them.
- **A message that has begun is finished first.** Then urgent ones go before ordinary ones, each
  kind in the order sent. So an urgent one may wait for up to 1,500 ordinary bytes, and a steady
  stream of urgent ones holds all the ordinary ones up.
- **`send_message` fails with `:wrong_size`** if the message is empty, over 1,500 bytes or over
  `max_waiting_bytes`, or if `packet_size` is under 9. Otherwise **it fails with `:full`** if the
  message would take `waiting_bytes(kind)` past `max_waiting_bytes`. Those are the messages' own
  bytes that aren't yet in a packet. So one that's refused as full is accepted once none of its kind
  is waiting. Each waiting message takes about 40 bytes of memory besides its own.
- **Voice comes first.** While a message waits, a packet is due as soon as the line is free, and
  takes all the voice that it can. Pieces of messages go in the rest, while four bytes are left. So
  a frame finds at most one packet with a piece ahead of it, which admission already allows for.
  But it finds one more often, so calls that "Using it" and "Calls in step" say may lose frames may
  lose more.
- **`counts()`** has `messages_queued`, `messages_refused` for those refused as full, and
  `piece_bytes`, which includes the pieces' headers and isn't part of `padding_bytes`.

These rates, in bytes of messages a second, were measured over 20 seconds with 1,500-byte messages
kept waiting, except in the last column. The calls were all that a new line admits, each sending 10
bytes every 10 ms, evenly out of step, and every frame arrived in time. Polls were on time. A packet
with a piece is never handed out early, so late ones leave the line idle and lower these rates.

| `line_rate` | `packet_size` | Calls | All talking | Half, rounded down | None | All, with 20-byte messages |
|-|-|-|-|-|-|-|
| 64,000 | 53 | 4 | 1,950 | 4,350 | 6,750 | 1,774 |
| 128,000 | 101 | 8 | 5,100 | 9,900 | 14,700 | 4,609 |
| 192,000 | 161 | 13 | 7,125 | 15,525 | 22,725 | 6,306 |
| 384,000 | 192 | 27 | 13,575 | 30,300 | 45,900 | 11,896 |

### Signaling by messages
This opens, closes and releases a call by urgent messages alone, with one pair in each direction.
For the resort to talk back, it admits a call to its own Sender in just the same way.

```stet
import bytes { Bytes }
import hotel/trunk { Call, Codec, Receiver, Sender, Session, Settings }
import tasks

const settings = Settings { line_rate: 192_000, packet_size: 161 }

type Signal = open(Call) | opened(Call) | close(Call) | closed(Call)
Signal is Bytes

// Each end has the Sender of one pair, and the Receiver of the other.
type End { sender: Sender, receiver: Receiver }

fn End.new(outgoing: Session, incoming: Session) -> End {
  receiver = Receiver.new(settings.packet_size, incoming)
  End { sender: Sender.new(settings, outgoing), receiver }
}

// A real line loses some, so repeat each `open` and `close` until it's answered.
fn End.signal(edit self, signal: Signal) {
  @sender.send_message(:urgent, bytes.encode(signal), Clock.monotonic()) catch :full {
    Log.line("a signal wasn't sent, since too many are waiting")
  }
}

fn End.receive(edit self, packet: [u8]) {
  // The Receiver is in use until `receive` returns, so the signals are acted on afterward.
  var signals = List<Signal?>()
  @receiver.receive(
    packet,
    (call, frame) => Console.print("call {call.id}: {frame.utf8_lossy()}"),
    (kind, message) => match kind {
      :urgent => signals.push(bytes.try_decode<Signal>(message))
      :ordinary => Console.print("booking: {message.utf8_lossy()}")
    },
  )

  for signal in signals {
    match signal {
      some(:open(call)) => if @receiver.open(call) { @signal(:opened(call)) }
      some(:opened(call)) => Console.print("call {call.id} is open")
      some(:close(call)) => {
        @receiver.close(call)
        @signal(:closed(call))
      }
      some(:closed(call)) => {
        @sender.release(call)
        Console.print("call {call.id} is released")
      }
      none => Log.line("an urgent message wasn't a signal")
    }
  }
}

// This stands for the line in one direction.
fn carry(edit from: End, edit to: End) {
  var packet = List.filled(settings.packet_size, u8(0))
  while from.sender.next_due() is some(due) {
    if tasks.sleep(due - Clock.monotonic()) is not :woke { break }
    if from.sender.poll(edit packet, Clock.monotonic()) { to.receive(packet) }
  }
}

fn main() {
  var office = End.new(outgoing: 0, incoming: 1), resort = End.new(outgoing: 1, incoming: 0)

  // Voice goes ahead of messages, so a frame that's sent before `opened` comes may not be heard.
  call = office.sender.admit(Codec { frame_size: 10, interval: 10ms }, Clock.monotonic())
  office.signal(:open(call))
  carry(edit office, edit resort)
  carry(edit resort, edit office)

  office.sender.send(call, "Buenos dia", Clock.monotonic())
  office.sender.send_message(:ordinary, "two nights in Tulum", Clock.monotonic())
  carry(edit office, edit resort)

  office.sender.hang_up(call)
  office.signal(:close(call))
  carry(edit office, edit resort)
  carry(edit resort, edit office)
}
```

**Messages can't announce a new session,** since a Receiver ignores another session's packets. So
after a restart, the ends need some other way to agree on the number. They need it too if 2^23
packets in a row are lost, since the `open` that would put the Receiver right may be ignored as
stale.

## Overhead
While no message waits, a frame costs two bytes, and its share of each packet's five-byte header and
padding (core/wire.stet has the format):

    overhead = 2 + (5 + padding in a packet) / frames in a packet, on average

So it's near two bytes, meaning 2.5 or less, exactly when packets carry at least two frames for each
byte of their header and padding. That's ten frames in a packet with no padding. Full 256-byte
packets give about 2.2 bytes for a 10-byte frame, and 2.4 for a 20-byte one.

**A busy line isn't enough: the packets have to fill in time.** A packet is full, with at most a
byte of padding, when `packet_size - 6` bytes are queued, counting two for each frame's header. If
it isn't, it goes padded once the line is free and its oldest frame has waited
`(max_wait - packet time) / 2`. A packet's time is `packet_size * 8 / line_rate` seconds, rounded
up to a whole microsecond.

**Messages add to overhead.** Each piece costs three bytes, and while a message waits, packets don't
wait to fill with voice. So there are more headers, and the packet that ends the last message is
padded, which on an idle line makes even one byte cost a whole packet. Take 13 calls talking at
192,000 bit/s, in 161-byte packets. The bytes that are neither voice nor message go from 2.38 a
frame to 2.42 with a 20-byte message each second, and to 2.51 with a 1,500-byte one.

### Choosing a packet size for a thin line
The default is too large for a thin line, and so is the size that `LineTooSlow` gives, which is only
the largest that's accepted. For calls that send 10 bytes every 10 ms:

1. Count the calls that will be talking at once. A full line has about `load_limit / 9600`.
2. Make room for one frame from each: `packet_size = 5 + 12 * calls`.
3. Check that `(max_wait - packet time) / 2` is more than the 10 ms between frames. With the default
   `max_wait`, that means a packet's time is under 10 ms.

Packets then go full so long as all of those calls are talking, or all but one. For another codec,
put in its own frame size plus two, and its own interval, and check that its frames aren't too slow
and that "Calls in step" admits them all.

These overheads, in bytes a frame, were measured with the calls evenly out of step, each sending
2,000 frames. "Calls" is how many a new line admits. The sizes in bold come from the steps above.

| `line_rate` | `packet_size` | `max_wait` | Calls | All talking | All but one | Half, rounded down |
|-|-|-|-|-|-|-|
| 64,000 | **53** | 30ms | 4 | 3.25 | 3.25 | 7.68 |
| 64,000 | 65 | 30ms | 4 | 3.00 | 6.25 | 11.68 |
| 64,000 | 120, the largest | 30ms | 4 | 10.01 | 16.68 | 30.02 |
| 64,000 | 101 | 60ms | 4 | 2.63 | 2.63 | 10.20 |
| 64,000 | 125 | 80ms | 4 | 2.50 | 2.50 | 7.88 |
| 128,000 | **101** | 30ms | 8 | 2.63 | 2.63 | 10.20 |
| 128,000 | 240, the largest | 30ms | 9 | 7.79 | 10.01 | 30.02 |
| 192,000 | **161** | 30ms | 13 | 2.38 | 2.39 | 13.01 |
| 192,000 | 256, the default | 30ms | 13 | 8.46 | 10.00 | 29.40 |

At 64,000 bit/s, four calls can't put ten frames in a packet unless `max_wait` is longer. Smaller
packets also lower `load_limit`, which at 128,000 bit/s costs the ninth call.

## What's proved
**Every time here is by the Sender's clock,** which is the latest time that it has seen. An earlier
`now` counts as that time. So never pass a time that's still to come, even to `change_codec`: every
call's queued frames may expire, and new ones may wait until then. The clock stops at
`MonotonicTime.distant_future()`.

**From end to end** (core/proof_only/both_ends.stet), for a Sender and a Receiver that are called in
any order, with any changes of codec, and packets and signaling that are lost, late, repeated or out
of order:
- Each frame that's delivered is one that `send` queued. It's unchanged, it goes to the call that
  sent it, and it comes once and in order.
- A packet delivers every frame that ends in it, unless the frame had a byte in a packet that was
  lost or overtaken, or its call isn't open at the receiver. A packet that's repeated or overtaken
  delivers nothing.
- Each message that's handed over is one that `send_message` accepted. It's unchanged, it has its
  kind, and it comes once and in order within that kind.
- A packet hands over every message that ends in it, unless a packet from the message's first piece
  on was lost or overtaken.
- For one of this Sender's calls, `open` returns false exactly when the call has been closed.
- Every packet and Call carries its Sender's session. One of another session delivers nothing, and
  changes nothing at either end. `receive` reports just those packets as `:other_session`, if
  they're the right size, and `open` returns false for such a Call.

That proof takes four things for granted, which are up to your line and your signaling:
- Both ends have the same packet size and session, and the only packets with that session are this
  sender's, undamaged.
- The calls of that session that `open` and `close` are given are just as this sender's `admit`
  returned them.
- A call is released only after the far end has closed it.
- A packet of that session is less than 2^23 ahead of the one that's expected, and at most that
  behind.

**Packets and their timing,** however many messages wait:
- A packet's bytes are its header, the next bytes of the queued frames, the next pieces of messages,
  and zeros, as core/wire.stet describes. Each frame has a two-byte header, and each piece has
  three.
- Every frame with a byte in a packet is within `max_wait` of its `send` when that packet has left.
  This supposes that you put each packet on the line at once, and that the link is never slower than
  `line_rate`.
- `send` drops a frame exactly when it couldn't go in time, with packets counted as in "Using it".
  So it never drops one that's no larger than its call's codec said, when nothing is queued and the
  line is within one packet's time of being free.
- A frame that's queued stays queued until it's sent, provided that meanwhile you pass no time later
  than `next_due` to any method. If you're later, it expires only when even the next packet would
  leave too late for it.
- `poll` hands out a packet exactly when one is due, unless that poll counts a frame as expired.
  The count of expired frames is only tested.
- An empty frame changes nothing, and no packet is made unless a frame or a message waits.
- Voice fills a packet, to within a byte, exactly when at least `packet_size - 6` bytes are queued.
  Any other packet waits until the line is free. If no message is waiting, it also waits for more
  frames, as "Overhead" says, and the rest of it is padding.

**Sending messages:**
- A message is refused exactly as "Messages" says, and `waiting_bytes` is the accepted bytes that
  aren't yet in a packet. One that's refused as full would be accepted if none of its kind were
  waiting. A message changes neither the estimated load nor the burst.
- No message is dropped or passed over by a later one of its kind. One that has begun is finished
  before another begins, and no ordinary one begins while an urgent one waits.
- While a message waits, a packet is due when the line is free, or a packet's time sooner if it's
  full of voice.
- A packet with a piece leaves no frame queued, and is handed out only when the line is free.
- Each piece is as large as fits, and a packet has four or more bytes of padding only if it leaves
  no message waiting.
- Each message that's accepted or refused as full is counted. So are the bytes of a packet's pieces,
  apart from its padding.

**Admission:**
- Settings are refused exactly when two packets would take longer than `max_wait`. The refusal's
  `largest_packet_size` is the largest that would be accepted, and is none only if none would.
- A call is admitted exactly when the estimated load with it is within its limit, a channel is free,
  a frame's packets and one more fit in `max_wait` and, if `calls_in_step` is on, the burst is
  within its limit and the line keeps up, as "Calls in step" says. It counts at its peak from that
  moment.
- With `calls_in_step`, calls that a new line admits in under a second lose no frame, however many
  messages wait (core/proof_only/new_line.stet). `send` queues each one, and none leaves the queue
  unsent. That's so if each call's frames are no larger and no closer together than its codec said,
  your times never go back or past `next_due`, and no call hangs up, changes codec or is admitted
  later.
- The estimated load and the burst follow the rule in core/proof_only/talk.stet. It counts each call
  that hasn't hung up, by every frame that you've sent on it since it was admitted or last changed
  codec, dropped ones included. A call's part of the burst is rounded to the nearest byte.
- `burst_limit` is as "Calls in step" says.
- With `calls_in_step`, calls that were admitted in the same microsecond can all send a frame at
  once, in any order, and `send` drops none (core/proof_only/in_step.stet). That's so if nothing was
  queued, the line is within one packet's time of being free, and no frame is larger than its latest
  codec said. Calls that were admitted at different times have only the promise for a new line, even
  when the load and the burst are within their limits.
- The load limit is the threshold's share of what full packets are sure to carry, rounded down, and
  is never more than its share of the line.
- A channel is free once its call has been released and `max_wait` has passed since it hung up. If
  that wait runs to where the clock stops, it's never free again. None of the old call's frames is
  still queued when the channel gets a new call.

**Changing codec:**
- A change is refused exactly as "Changing a call's codec" says, and then the Sender is just as it
  was. No change takes the load past its limit or any further past it, nor the burst if
  `calls_in_step` is on.
- After a change, the call is measured as a new one with that codec would be, and what's proved
  above of a frame no larger than its codec said holds for the new codec. No other call's codec or
  measurement is touched.
- A change adds no frame to the queue, takes none out, makes no packet and alters no count. The next
  packet is due when it was, or at the time of the change if that's later. In that case the next
  poll is late, and frames may expire, so poll for what's due before you make a change.

**Bad input.** No packet can make the receiver index out of range or overflow, short of a counter
running out. It keeps at most 1,500 bytes of a message. Whatever your signaling says, its directory
of calls keeps a closed one closed. The indexes in the sender's queues are always in range. `send`
and `change_codec` fail, and `hang_up` and `release` do nothing, unless the Call is equal to one
that this Sender admitted.

## What's only tested
- The last step of a delivery. A claim can't see your closure being called, so the proofs are about
  records that `play` in core/receiver.stet and `hand_over` in core/inbox.stet make as they call it.
- That a packet's messages are handed over after its frames.
- The figures for overhead and for messages' rates, and the advice on choosing a line rate and a
  packet size.
- That five calls on the line in "Changing a call's codec" lose nothing while one turns into a fax
  and back.
- The figures for calls in step, for calls that are spread out, and for a link that's slow.
- That a call isn't refused needlessly. With `threshold_percent` at 99 or less, new calls that are
  within both limits are refused only if a frame could miss its limit, with packets counted as in
  "Using it".
- That a call which talks steadily after a pause counts in full again. That's for intervals of up to
  250 ms that divide a second. With others, its part may be a little over or under.
- That the estimate's rule gives a fair measure of real talk.
- The wording of `LineTooSlow`'s message, and the counts of refused and expired frames.
- That opening a new call puts the receiver right after 2^23 or more packets in a row are lost.

`poll` panics if the buffer that you give it isn't of the packet size. The counters, and the
sender's sums of loads and sizes, are checked for overflow as the program runs.

## Where each rule is checked
These are the rules of NOTES.md. The comment on a claim cites the ones that it serves, or says that
it's a step for another proof. `BothEnds`, `NewLine` and `send_together` are in core/proof_only/.
The tests are .tests files, which are in test/ unless a folder is given.

| Rule | Its main claims are on | Its tests |
|-|-|-|
| 1. A lost packet | `BothEnds`, `BothEnds.receive` | whole_trunk, core/unpacker |
| 2. The waiting limit | `Sender.poll`, `Line.poll` | waiting, core/line |
| 3. No wrong call | `BothEnds`, `Sender` | whole_trunk, ./trunk, core/channels |
| 4. Admission | `Sender.admit`, `Sender.change_codec`, `Sender.new`, `Sender.estimated_load` | ./trunk, burst, keeping_up, change_codec, core/load |
| 5. Silence | `Sender.send`, `Sender.poll`, `Line.next_due` | ./trunk |
| 6. Overhead | `Sender.poll`, `Line.next_due`, `Line.ledger` | overhead, core/packer |
| 7. Frames that are never dropped | `Sender`, `Sender.send`, `send_together` | waiting |
| 8. Sessions | `BothEnds.receive_from`, `BothEnds.misdirect` | restart, whole_trunk |
| 9. A new line | `NewLine`, `NewLine.send` | keeping_up |
| 10. Voice comes first | `Sender.poll`, `Line.next_due` | messages |
| 11. Messages | `BothEnds`, `BothEnds.receive`, `Sender`, `Sender.send_message` | messages, whole_trunk, core/outbox |
| 12. A change of codec | `Sender.change_codec` | change_codec, whole_trunk |
