# Reviews

## 2027-01-07, at a9f65b7
**No bug was found.** I added the package to another project, and tried:
- 3.8 million operations over 1,000 random settings, against a separate model of README.md and the
  wire format. They had changes of codec, messages, altered Calls, late polls, times out of order,
  and packets that were lost, repeated or reordered. Every answer, count and packet's bytes agreed,
  and 100,000 packets of junk caused no panic.
- Lines filled with mixed codecs, with and without messages. A call alone never lost a frame.
- 20 simulated hours of 27 calls and messages, past the wrap of the packet number. None of the 194
  million frames was lost, and memory stayed under 14 MB.
- All 256 channels with reuse, long outages, the demo, the benchmark and test/readme.sh.

### Gaps for the owner to decide
README.md or NOTES.md allows each of these, but each could hurt a user. The worst are first. Voice
is 10 bytes every 10 ms, and fax is 80. Unless said otherwise, the line is 192,000 bit/s with
161-byte packets and the other defaults, calls send in step, and polls are on time.

1. **Messages can cost a fax a third of its frames, within both limits.** At 128,000 bit/s with
   240-byte packets, which is the size that `LineTooSlow` gives, change a call to fax and admit
   three of 24 bytes every 30 ms. With no messages, nothing is lost. With 1,500-byte ones kept
   waiting, 666 of the fax's 2,000 frames are dropped, though it's the first call to send.
2. **Admitted calls can go unheard with all the defaults.** At 144,000 bit/s with 256-byte packets,
   admit one call of 40 bytes every 10 ms, and eight of 24 bytes every 30 ms. The last two lose 99%
   of their frames. The question on leftover frames was settled on an example that lost 6%.
3. **Faxes can take the room of quiet calls.** Admit 13 voice calls, and while all are quiet, change
   two to fax, a minute apart. Both changes are made. When all 13 talk, ten lose half their frames.
   Admission does the same: 42 quiet calls get in, and 16 of them lose 99% when all talk.
4. **Rule 9 covers only calls that were admitted in the same microsecond,** which reading the clock
   for each won't ensure. At 384,000 bit/s with 192-byte packets, admit 14 calls of 60 bytes every
   60 ms. While all are quiet, change three to 240 bytes, a minute apart. If they were admitted at
   one moment, two changes are refused and nothing is lost. If they were admitted 1 µs apart, all
   three are made, and when all talk, two calls lose every frame.
5. **A change can't be set for a later time.** With two voice calls and a frame of the second's
   queued at 0 s, change the first to fax "at 1 s", and go on from 0 s. The queued frame expires, a
   frame sent at 10 ms isn't due until 1.01 s, and the second call is measured as at 1 s. So rules
   2, 13 and 15 hold by the Sender's clock, and not by the caller's.
6. **A fax can be refused its way back to voice.** At 384,000 bit/s with 192-byte packets, change a
   call of 60 bytes every 60 ms to fax, leave it quiet for a minute, and admit 14 more like the
   first. Changing back is `:busy`, for the burst, though it would lower the load.
7. **Overload holds up signaling.** Admit 13 voice calls, and 9 more after a quiet minute. While all
   talked, a five-byte urgent message waited the whole minute that I tried.
8. **One wrong packet can silence the trunk.** After one with a bit flipped in its number, nothing
   was heard for the hour that I tried, even on a call opened afterward. One from an earlier Sender
   with the same session was played to the new call, which then lost the whole minute that I tried.
   After 2^23 lost packets, nothing was heard until a new call was opened.
9. **Reordering counts as loss.** With each pair of packets swapped, half the frames are lost.
10. **With a `max_wait` of forever, no channel is reused.** The 257th call is `:no_channel`, though
    the others were all released.

The owner has already settled two more. On the real clock, sleeping until `next_due`, a full line
of 128,000 bit/s with 240-byte packets lost 13% of its frames to late polls, where the usual line
lost none. With `calls_in_step` off and 256-byte packets, 4 of 15 calls of 40 bytes every 40 ms
were never heard.

## 2027-01-07, a second look, at 8667cfe
**No bug was found.** The review above compared the code with README.md's rules, so this one asked
what calls hear when those rules are kept. From another project, I tried:
- One call alone, for 1.1 million mixes of line rate, packet size and codec, with and without
  messages. Then 1,276 lines full of one codec, with calls that came together or over time, and
  sent in step, evenly spread or at random. No frame was late, expired or went to the wrong call.
- README.md's steps for choosing a packet size, up to 2,048,000 bit/s. Wherever they apply, no
  packet was padded and no frame was dropped.
- 6.6 million operations at the extremes of every setting, codec and time, in an optimized build and
  in one that keeps every guard. Neither panicked, and their loads and totals agreed.
- Signaling by messages in both directions, on a line that lost, repeated, delayed and echoed
  packets, through 140 sessions, so that their numbers wrapped. 576,750 calls were released, no
  channel was left taken, and none of 25 million frames was repeated or played to the wrong call.
- README.md's three examples on the real clock, 200 times each, and `stet release`. With 256 quiet
  calls, `admit` took 0.1 ms. A million one-byte messages took 43 MB.

### More gaps for the owner to decide
README.md or NOTES.md allows each of these too. The worst are first, and the line and the calls are
as above unless said otherwise.

11. **One frame of silence can let in a call that's then hardly heard.** At 144,000 bit/s with all
    the defaults, five calls of 40 bytes every 40 ms are admitted, and a sixth is refused. Let each
    skip one frame, and then talk without a pause for an hour. Each is still estimated at 8,385 and
    not 8,400, so it adds 41 bytes to the burst and not 42, and the sixth is admitted. With
    1,500-byte messages kept waiting, it loses 89% of its frames. With none, nothing is lost.
12. **With messages waiting, a line that's slightly slow delays voice without limit, unreported.**
    Admit one voice call, keep 1,500-byte messages waiting, and let a link that buffers run 0.1%
    under `line_rate`. Frames take 76 ms after a minute and 639 ms after ten. At 1.6% under, which
    is about what HDLC's bit stuffing costs, they take 9.6 s after ten. No count shows it. Without
    messages, none takes over 19 ms. README.md doesn't say to set `line_rate` below the worst case.
13. **A call that sends more than its codec said makes the others pay.** Admit 13 voice calls, and
    have the first send 160 bytes at a time. It loses 1% of its frames, and the other twelve lose
    nearly half. After a minute, changing it to the codec that it already has is allowed, and takes
    the load from 242,295 to 124,800, which is under the limit.
14. **Evenly spread calls can lose a quarter of their frames.** At 64,000 bit/s with 120-byte
    packets and `calls_in_step` off, admit five calls of 60 bytes every 60 ms, and send them 12 ms
    apart, as README.md advises. The load is under its limit, and each loses 25%.
15. **Long messages seldom cross a thin line that loses packets.** At 64,000 bit/s with 53-byte
    packets and four calls talking, 1% loss let through 732 of 2,000 messages of 1,500 bytes. On the
    usual line with 13 calls, 1,460 arrived.
16. **Bookings and signaling hold each other up.** On that thin line, an urgent message waited
    636 ms behind one booking that had begun, and a new call isn't heard until its `open` arrives.
    On the usual line, with urgent ones kept waiting, one booking didn't go in ten minutes.
17. **Ordinary talk loses far more on a thin line than in the demo.** At 64,000 bit/s with 53-byte
    packets, calls that talk as the demo's do fill the line at nine or ten. From 0.5% to 1.5% of the
    frames are dropped, against the demo's 0.01%. The last call to send lost up to 4%, and the
    longest run of drops was half a second.
18. **A call alone can lose frames,** though only 10 of the 1.1 million mixes did. At 100,000 bit/s
    with 168-byte packets, a fax loses 4%. At 52,000 with 88, a call of 40 bytes every 10 ms loses
    9%.
19. **`:full` can be forever.** With `max_waiting_bytes` at 1,000, a 1,001-byte message is refused
    as `:full` on an idle line, so a caller that retries on `:full` never stops.
