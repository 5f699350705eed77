# Notes

## Open questions about the spec
None.

## Rules that always hold
1. I hear a singer's frames in the order they were sung, even when the sequence number wraps.
2. I never hear a frame twice.
3. A packet that missed its turn is never played, and never takes the place of a newer one.
4. Retuning the delay never cuts out singing, or a frame that hasn't arrived and might be singing.
5. I get a frame on every tick. A gap carries the note on and fades, and is never louder than the note.
6. A voice comes back after its link has misbehaved, and the lag comes down again. If its packets keep coming, it's soon heard again after its link slows or the ring overflows, even among stragglers and repeats.
7. No call allocates once the buffer is made.
8. No packet can make the buffer panic, and nor can a call about the rest level, the room check, the time without a rest or the delay limit.
9. A new buffer trusts its first packet, even a stray. After that, a lone stray from beyond the ring never leads it away, however often it comes.
10. I can't tell whether a link repeats packets that were stored or late.
11. A frame that went beyond any rest level in force while it waited is never cut.
12. A room check never sets a level above its ceiling, and changes nothing that I hear until it sets one. Frames from after its two seconds never affect that level.
13. The buffer never stretches its delay beyond my limit.
14. The delay reads zero once a second has passed since a late packet, with none stored since. A packet that can't be told from a repeat doesn't count, because of rule 10.

These hold whenever the level is set, a check is started, or a limit is set or removed.

## Other rules that a user would notice
- The starting delay is 20 ms, or half the ring if that's less. The delay doesn't fall below that for the first 8 s, or for 8 s after a jump, unless faster packets come or the limit is lower. For those 8 s, `jitter()` is the starting delay less a frame, even on a perfect link and whatever the limit.
- The first packet, and the first after a jump, wait for the starting delay, or the limit if that's less. It's the limit when the packet came that counts, since the turns before it belong to frames that may still come.
- The ticks before the first frame's turn are reported as concealed, and are silent.
- If two copies of a frame differ, the first one plays.
- A repeat of a stored or late frame is reported as a duplicate until a later frame comes for its slot, and as late after that. A frame that was too early may still be stored if it comes again.
- A late packet doesn't count as jitter if it's half a ring or more behind the newest frame that was stored or late, or if a later frame has come for its slot.
- A link that has slowed is given at least the starting delay for 8 s, or the limit if that's less. Meanwhile `jitter()` is at least the starting delay less a frame, and a limit can change it.
- A link counts as having slowed after 8 ticks, and not 16, if a stretch is wanted anyway, and with long frames after about 250 ms. Heavy jitter can pass for that, most easily with long frames and a limit of one frame. The fastest packets then wait beyond the limit until a rest.
- A missing frame neither ends a rest nor counts toward one.
- A rest isn't stretched while the voice is half a ring or more ahead. While it is, frames that were refused as too early are passed over and not concealed, which makes room.
- If a repeat of every refused frame is stored, the whole voice plays, and rule 4 lets none of it be passed over. So first copies go on being refused until a rest is trimmed.
- A room check carries on through gaps and jumps, and doesn't hear frames that are cut. One that's completed by the last draw that it's allowed is in time.
- Setting the level by hand doesn't clear the outcome of a check that has ended. Canceling a check doesn't bring back the outcome of the one before.
- A check may lower a level that was set by hand, as far as the settings' level. With a ceiling below the settings' level, it can't succeed.
- A change of level doesn't clear the time without a rest. It ends the rest, so that time then reaches nearly 100 ms even in a quiet room.
- A draw that sheds stops at the limit, even if the aim is lower. Later draws go on from there a frame at a time.
- `delay()` takes up to 125 ms to show that a link has sped up. Meanwhile nothing is shed, but nor is there a stretch that would keep the faster packets waiting beyond the limit.

### Settled by the owner
- **A faded gap may be stretched** like a rest. If a link gets slower for good, every packet is late, and no rest is ever heard.
- **Overflow is loss,** and not retuning. When a voice gets further ahead than the ring holds, the buffer plays all that it holds, and then jumps to where the packets are. If the voice is only just beyond the ring, or its stragglers keep the ring from emptying, it passes over the refused frames instead. Either way, the frames that are skipped may have had singing in them.
- **Callers check who sent a packet.** Four forged ones in a row from beyond the ring, with the last near one of the others, look just like a voice, so the buffer jumps to them once the sound has faded. The real voice is then silent for twice as long as they were ahead, which is up to 3 minutes by default.
- **Sequence numbers keep 16 bits,** as in RTP. The rules hold for packets less than 32,768 frames from the one now due, which is 87 s by default, and 22 s with frames of 32 samples. A packet that's almost 65,536 frames late plays in place of the real one. If draws stop for over 32,768 frames, the voice can look late, and be silent for up to 3 minutes.
- **Senders count frames while muted.** One that doesn't looks like a link that has slowed, so after a pause of a minute, it's silent for another minute.
- **Frames that were waiting when a check raised the level are judged by the lower level,** so those that are beyond it don't count toward a rest. In case 1 of the ticket "Fit the rest level to each singer's room", draw 814 is right.
- **A limit sheds only in a rest,** so a voice may stay over it until its phrase ends, or for as long as its room is too noisy for a rest. A frame is shed only if it could have been trimmed.
