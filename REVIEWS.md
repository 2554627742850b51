# Reviews

## 2027-01-07, at a9f65b7
**No bug was found.** I added the package to another project, and tried:
- 3.8 million operations over 1,000 random settings, against a separate model of README.md and the
  wire format. They had changes of codec, messages, altered Calls, late polls, times out of order,
  and packets that were lost, repeated or reordered. Every answer, count and packet's bytes agreed,
  and 100,000 packets of junk caused no panic.
- Lines filled with mixed codecs, with and without messages. A call alone never lost a frame.
- 20 simulated hours of 27 calls and messages, past the wrap of the packet number. None of the 194
  million frames was lost, and memory stayed under 14 MB.
- All 256 channels with reuse, long outages, the demo, the benchmark and test/readme.sh.

### Gaps for the owner to decide
README.md or NOTES.md allows each of these, but each could hurt a user. The worst are first. Voice
is 10 bytes every 10 ms, and fax is 80. Unless said otherwise, the line is 192,000 bit/s with
161-byte packets and the other defaults, calls send in step, and polls are on time.

1. **Messages can cost a fax a third of its frames, within both limits.** At 128,000 bit/s with
   240-byte packets, which is the size that `LineTooSlow` gives, change a call to fax and admit
   three of 24 bytes every 30 ms. With no messages, nothing is lost. With 1,500-byte ones kept
   waiting, 666 of the fax's 2,000 frames are dropped, though it's the first call to send.
2. **Admitted calls can go unheard with all the defaults.** At 144,000 bit/s with 256-byte packets,
   admit one call of 40 bytes every 10 ms, and eight of 24 bytes every 30 ms. The last two lose 99%
   of their frames. The question on leftover frames was settled on an example that lost 6%.
3. **Faxes can take the room of quiet calls.** Admit 13 voice calls, and while all are quiet, change
   two to fax, a minute apart. Both changes are made. When all 13 talk, ten lose half their frames.
   Admission does the same: 42 quiet calls get in, and 16 of them lose 99% when all talk.
4. **Rule 9 covers only calls that were admitted in the same microsecond,** which reading the clock
   for each won't ensure. At 384,000 bit/s with 192-byte packets, admit 14 calls of 60 bytes every
   60 ms. While all are quiet, change three to 240 bytes, a minute apart. If they were admitted at
   one moment, two changes are refused and nothing is lost. If they were admitted 1 µs apart, all
   three are made, and when all talk, two calls lose every frame.
5. **A change can't be set for a later time.** With two voice calls and a frame of the second's
   queued at 0 s, change the first to fax "at 1 s", and go on from 0 s. The queued frame expires, a
   frame sent at 10 ms isn't due until 1.01 s, and the second call is measured as at 1 s. So rules
   2, 13 and 15 hold by the Sender's clock, and not by the caller's.
6. **A fax can be refused its way back to voice.** At 384,000 bit/s with 192-byte packets, change a
   call of 60 bytes every 60 ms to fax, leave it quiet for a minute, and admit 14 more like the
   first. Changing back is `:busy`, for the burst, though it would lower the load.
7. **Overload holds up signaling.** Admit 13 voice calls, and 9 more after a quiet minute. While all
   talked, a five-byte urgent message waited the whole minute that I tried.
8. **One wrong packet can silence the trunk.** After one with a bit flipped in its number, nothing
   was heard for the hour that I tried, even on a call opened afterward. One from an earlier Sender
   with the same session was played to the new call, which then lost the whole minute that I tried.
   After 2^23 lost packets, nothing was heard until a new call was opened.
9. **Reordering counts as loss.** With each pair of packets swapped, half the frames are lost.
10. **With a `max_wait` of forever, no channel is reused.** The 257th call is `:no_channel`, though
    the others were all released.

The owner has already settled two more. On the real clock, sleeping until `next_due`, a full line
of 128,000 bit/s with 240-byte packets lost 13% of its frames to late polls, where the usual line
lost none. With `calls_in_step` off and 256-byte packets, 4 of 15 calls of 40 bytes every 40 ms
were never heard.
