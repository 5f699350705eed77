# Notes

## Open questions about the spec
None.

## Rules that always hold
1. I hear a singer's frames in the order they were sung, and at most once, even when the sequence number wraps.
2. A packet that missed its turn is never played, and never takes the place of a newer one.
3. Retuning never cuts out singing, which is any frame that went beyond a rest level in force while it waited. Nor does it cut a frame that hasn't arrived and might be singing.
4. I get a frame on every tick. A gap carries the note on and fades, and is never louder than the note.
5. If a voice's packets keep coming, it's soon heard again after its link misbehaves or slows or the ring overflows, even among stragglers and repeats. The lag then comes down again.
6. Once a buffer is made, no call allocates. No packet can make it panic, and nor can a call about the rest level, the room check, the time without a rest or the delay limit.
7. A new buffer trusts its first packet, even a stray. After that, a lone stray from beyond the ring never leads it away, however often it comes.
8. I can't tell whether a link repeats packets that were stored or late.
9. A room check never sets a level above its ceiling, and changes nothing that I hear until it sets one. Frames from after its two seconds never affect that level.
10. The buffer never stretches its delay, as it estimates it, beyond my limit.
11. The delay reads zero once a second has passed since a late packet, with none stored since. A packet that can't be told from a repeat doesn't count, because of rule 8.

## Other rules that a user would notice
### Starting
- The starting delay is 20 ms, or half the ring if that's less. It holds for 8 s after the first packet, a jump or a slowing of the link. Meanwhile the delay doesn't fall below it unless faster packets come or the limit is lower, and `jitter()` is at least that less a frame, even on a perfect link.
- The first packet, and the first after a jump, wait for the starting delay, or the limit when they came if that's less. After a jump, passing over frames that were too early can shorten the wait.
- The ticks before the first frame's turn are reported as concealed, and are silent.

### Packets
- If two copies of a frame differ, the first one plays.
- A repeat of a stored or late frame is reported as a duplicate until a later frame comes for its slot, and as late after that. A frame that was too early may still be stored if it comes again.
- A late packet doesn't count as jitter if it's half a ring or more behind the newest frame that was stored or late, or if a later frame has come for its slot.

### Overflow
- An overflow begins with a frame that's too early. It ends with a jump, or once it has outlasted two stored or late packets for each such frame, or 64 in a row.
- The buffer jumps to a voice beyond the ring once nothing is waiting, the sound has faded out, three different frames of one overflow have been too early, and a fourth comes within 16 frames of one of the last three. It doesn't jump to a straggler, which is over 16 frames behind two of the last 16 that are that near each other.
- While the voice is half a ring or more ahead, a rest isn't stretched, and frames that were too early are passed over and not concealed, which makes room. That's how a voice gets back in if its stragglers or repeats keep the ring from emptying.
- If a repeat of every frame that was too early is stored, the whole voice plays, and rule 3 lets none of it be passed over. So first copies go on being too early until a rest is trimmed.

### Retuning
- The delay aims to cover the third worst 125 ms of the last 8 s, plus one frame. So a stall costs no lag if its backlog arrives within about 125 ms.
- Stretching never goes beyond the starting delay, or what would have given the slowest packet a frame to spare. A packet that was late may be given the starting delay to spare.
- A link has slowed if new frames come about equally late in 16 ticks, with no packet in time meanwhile. Eight will do if a stretch is wanted anyway, and with long frames about 250 ms. If they're over two frames late, that also has to last for 125 ms. The buffer then forgets its faster packets.
- A missing frame neither ends a rest nor counts toward one.
- While the delay is too long, a rest loses every other frame. A frame is cut only if the next is there too, and no singing has arrived for the 20 ms after it.
- A limit counts as whole frames, rounded down, but at least one. Setting or removing it ends no rest or room check.
- A draw that sheds stops at a missing frame, and at the limit even if the aim is lower. Later draws shed what's left, and go on below the limit a frame at a time.
- `delay()` takes up to 125 ms to show that a link has sped up. Meanwhile nothing is shed, but nor is there a stretch that would keep the faster packets waiting beyond the limit.

### The rest level
- A room check hears the received frames that play, in 20 spans of 100 ms, each rounded up to whole frames. Its two seconds are the singer's, from the first frame that it hears. It carries on through gaps and jumps.
- The room's noise is the fifth highest of the spans' peaks, so a cough does no harm.
- A check has too few frames if fewer than five spans have one from its two seconds, or if it isn't complete after twice as many draws as it needs frames. Draws before the first packet count, and the last one is in time.
- Starting another check begins afresh. Setting the level by hand, even to the same value, cancels a check that's listening, and leaves the outcome of one that has ended. Canceling doesn't bring back the outcome of the one before.
- A check may lower a level that was set by hand. With a ceiling below the settings' level, it can't succeed.
- A change of level ends any rest, and setting the level that's in force doesn't. It doesn't clear the time without a rest, so that then reaches nearly 100 ms even in a quiet room.

### Settled by the owner
- **A faded gap may be stretched** like a rest. If a link gets slower for good, every packet is late, and no rest is ever heard.
- **Overflow is loss,** and not retuning, so rule 3 doesn't cover the frames that it skips.
- **Callers check who sent a packet.** Four forged ones in a row from beyond the ring, with the last near one of the others, look just like a voice, so the buffer jumps to them once the sound has faded. The real voice is then silent for twice as long as they were ahead, which is up to 3 minutes by default.
- **Sequence numbers have 16 bits,** as in RTP. The rules hold for packets less than 32,768 frames from the one now due, which is 87 s by default, and 22 s with frames of 32 samples. A packet that's almost 65,536 frames late plays in place of the real one. If draws stop for over 32,768 frames, the voice can look late, and be silent for up to 3 minutes.
- **Senders count frames while muted.** One that doesn't looks like a link that has slowed, so after a pause of a minute, it's silent for another minute.
- **Frames that were waiting when the level rose are judged by the lower level,** so those that are beyond it don't count toward a rest.
