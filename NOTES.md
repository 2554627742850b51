# Notes

## Open questions
- **Does rule 16 outlast a later admission?** The ticket ends it only when a call hangs up or
  changes codec. But it also has quiet calls make room for new ones, and then they can't all talk.
  So the rule is taken to end when a call is admitted after that first second, too.
- **May a call be refused for the last 1% of a line?** To tell exactly whether a line that full
  keeps up could take `admit` any length of time. So with `threshold_percent` at 100, a call that
  takes the load past 99% is judged by the bounds in README.md, which now and then refuse one that
  would fit.

## Rules that must always hold
1. A lost packet damages only the frames that had bytes in it. Those are left out whole, and all the
   others arrive unchanged, once and in order.
2. No frame is sent after its waiting limit.
3. Nobody hears a frame of another call, even of one that had the same channel before or after.
4. A call is refused if it would push the estimated load past the threshold or, with
   `calls_in_step`, the burst past the burst limit or the frames of a span past its room, as
   README.md counts them. A call that there is room for is admitted, unless its frames are too slow
   for rule 7. A change of codec is refused if it would raise any of those and leave it past its
   limit, or break rule 7 or 9, and otherwise it's made.
5. Silence takes no room on the line.
6. While no message waits, overhead is two bytes for each frame, plus its share of the packets'
   five-byte headers and their padding. So it's near two (2.5 or less) exactly when packets carry at
   least two frames for each byte of header and padding, as with ten frames and no padding. A packet
   then has more than a byte of padding exactly when fewer than `packet_size - 6` bytes are queued
   by the time that the line is free and its oldest frame has waited half of what `max_wait` leaves
   after the packet's own time. That can happen on a busy line too.
7. If packets are asked for on time, a frame no larger than its call's codec said is never dropped
   when all that's ahead of it is one packet already leaving. That holds after a change of codec
   too.
8. Nothing from another session is delivered, changes what this session's calls hear, or spoils one
   of its messages.
9. With `calls_in_step`, and calls that were all admitted at one moment, a frame from each, sent
   together and no larger than its codec said, is never dropped when all that's ahead of them is one
   packet already leaving. That holds whichever of them have changed codec since.
10. Voice comes first. A message takes no room that a waiting frame could use, and a packet with a
    piece of one in it is handed out only when the line is free.
11. A message arrives unchanged and once, or not at all, in order within its kind, and is never
    played as voice. The Sender never drops one that it has accepted, and it arrives exactly when
    every packet from its first piece to its last does.
12. Rules 1 to 3, 7 and 9 hold however many messages wait.
13. A change of codec never loses, repeats or reorders a frame that's queued.
14. A change that fails leaves the call as it was, with its old codec and its measurement.
15. A change to one call never alters how another is measured.
16. With `calls_in_step`, and packets asked for on time, calls that a new line admits in under a
    second lose no frame, however many messages wait. That's so if each one's frames are no larger
    and no closer together than its codec said, and until a call hangs up, changes codec or is
    admitted later.
17. A message that's refused as full would be accepted if none of its kind were waiting.

## Other rules
- Settings can be accepted and yet admit no call: with 8-byte packets and time for just two, even a
  one-byte frame is too slow.
- A trunk with no frame or message waiting sends nothing.
- A packet that's full of voice may be handed out while the one before is still leaving, so the link
  has to buffer one packet.
- Under overload it's the newest frames that are dropped, whichever call they're from.
- A new call counts as always talking. Each second, its estimate moves a sixteenth of the way to
  what it offered in that second, including frames that were dropped.
- A call may change its codec any number of times.
- A call may send more than its codec said. That raises the estimate and the burst, and isn't
  refused.
- Calls in progress are never cut off, even if their estimate or burst rises past its limit.
- A call's queued frames are still sent after it hangs up.
- Given a Call that differs in any field from those that it admitted, a Sender's `send` and
  `change_codec` fail with `:call_ended`, and its `hang_up` and `release` do nothing.
- A channel is never reused if its call hung up within `max_wait` of
  `MonotonicTime.distant_future()`, since its frames might never expire.
- A time that's earlier than one the sender has seen is taken as that later one. It doesn't see the
  time of a `send` that's silent or fails, of a message or a change of codec that's refused, or of
  `estimated_load`.
- A repeated packet is ignored. One that has been overtaken counts as lost, as does one that comes
  after the opening of a call whose first packet is more than 2^22 later.
- Frames for a call that isn't open at the receiver are dropped, and counted in `stray_frames`.
- Packets carry 24 bits of their number, so rules 1, 3 and 11 take it that fewer than 2^23 in a row
  are lost, and that none comes more than 2^23 packets late. That's nine hours of a full line at 250
  packets a second. After a longer outage, the receiver may ignore every packet until it opens a
  call that was admitted since then.
- `:after_loss` doesn't count lost packets that are more than 2^22 before an opened call's first.
