# Notes

## Rules that must always hold
These hold however many messages wait, and after any change of codec, unless they say otherwise.
Claims and tests cite them by number, and the table at the end of README.md leads to those.

1. A lost packet damages only the frames that had bytes in it. Those are left out whole, and all the
   others arrive unchanged, once and in order.
2. No frame is sent after its waiting limit.
3. Nobody hears a frame of another call, even of one that had the same channel before or after.
4. A call is refused if it would push the estimated load past the threshold or, with
   `calls_in_step`, the burst past the burst limit or the frames of a span past its room, as
   README.md counts them. The last 1% of a line is judged by the bounds there. A call that there is
   room for is admitted, unless its frames are too slow for rule 7. A change of codec is refused if
   it would raise any of those and leave it past its limit, or break rule 7, and otherwise it's
   made.
5. Silence takes no room on the line.
6. While no message waits, overhead is two bytes for each frame, plus its share of the packets'
   five-byte headers and their padding. So it's near two (2.5 or less) exactly when packets carry at
   least two frames for each byte of header and padding, as with ten frames and no padding. A packet
   then has more than a byte of padding exactly when fewer than `packet_size - 6` bytes are queued
   by the time that the line is free and its oldest frame has waited half of what `max_wait` leaves
   after the packet's own time. That can happen on a busy line too.
7. If packets are asked for on time, a frame no larger than its call's codec said is never dropped
   when all that's ahead of it is one packet already leaving. With `calls_in_step`, the same goes
   for a frame from each of the calls that were admitted at one moment, sent together.
8. Nothing from another session is delivered, changes what this session's calls hear, or spoils one
   of its messages.
9. With `calls_in_step`, and packets asked for on time, calls that a new line admits in under a
   second lose no frame. That's so if each one's frames are no larger and no closer together than
   its codec said, and until a call hangs up, changes codec or is admitted later.
10. Voice comes first. A message takes no room that a waiting frame could use, and a packet with a
    piece of one in it is handed out only when the line is free.
11. A message arrives unchanged and once, or not at all, in order within its kind, and is never
    played as voice. The Sender never drops one that it has accepted, and it arrives exactly when
    every packet from its first piece to its last does. One that's refused as full would be accepted
    if none of its kind were waiting.
12. A change of codec never loses, repeats or reorders a frame that's queued, and never alters how
    another call is measured. One that fails leaves the call as it was, with its old codec and its
    measurement.

Packets carry 24 bits of their number, so rules 1, 3 and 11 take it that fewer than 2^23 in a row
are lost, and that none comes more than 2^23 packets late. That's nine hours of a full line at 250
packets a second.

## Other rules
- Settings can be accepted and yet admit no call: with 8-byte packets and time for just two, even a
  one-byte frame is too slow.
- A packet that's full of voice may be handed out while the one before is still leaving, so the link
  has to buffer one packet.
- Each second, a call's estimate moves a sixteenth of the way to what it offered in that second.
- A call may send more than its codec said. That raises the estimate and the burst, and isn't
  refused.
- Calls in progress are never cut off, even if their estimate or burst rises past its limit.
- A call's queued frames are still sent after it hangs up.
- The Sender's clock doesn't see the time of a `send` that's silent or fails, of a message or a
  change of codec that's refused, or of `estimated_load`.
- Frames for a call that isn't open at the receiver are dropped, and counted in `stray_frames`.
- Once a call has been opened, a packet from more than 2^22 before its first is ignored if it comes,
  and isn't counted by `:after_loss` if it doesn't.
- After 2^23 or more packets in a row are lost, the receiver may ignore every packet until it opens
  a call that was admitted since then.
