# Notes

## Open questions
- **Does the line check for flipped bits?** The spec speaks only of lost packets, and a checksum
  would cost overhead. So packets carry none, and the link under the trunk has to drop damaged
  ones, as HDLC, Ethernet and UDP do.
- **Who tells the far end about calls?** The booking office already has to signal the dialed
  number, so the trunk leaves its three messages (open, close, closed) to that signaling. If they
  travelled in voice packets, one lost packet would damage a whole call.
- **Who decides what is silence?** Frames are opaque, so the codec does.
- **Is there a waiting limit for each call?** We took it to be one setting for the whole trunk.

## Rules that must always hold
1. A lost packet damages only the frames that had bytes in it. Those are left out whole, and all the
   others arrive unchanged, once and in order.
2. No frame is sent after its waiting limit.
3. Nobody hears a frame of another call, even of one that had the same channel before or after.
4. A call is refused if it would push the estimated load past the threshold, and a call that there
   is room for is admitted.
5. Silence takes no room on the line.
6. On a busy line, overhead stays near two bytes for each frame.
