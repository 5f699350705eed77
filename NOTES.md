# Notes

## Open questions about the spec
- **May the delay grow when nothing is arriving in time?** The spec changes it only in rests. But if a link gets slower for good, every packet is late, and no rest is ever heard. So a gap that has faded to silence may be stretched like a rest.
- **What if a voice gets further ahead than the ring holds?** Its packets have to be refused, and would be for ever. So the buffer plays all that it holds, and then jumps to where the packets are. If the voice is only just beyond the ring, it passes over the refused frames instead. Either way, the frames that are skipped may have had singing in them. We count that as loss by overflow, and not as retuning.
- **Can packets be forged?** We assume not. Four in a row from beyond the ring, with the last near one of the others, look just like a voice, so the buffer jumps to them once the sound has faded. The real voice is then silent for twice as long as they were ahead, which is up to 3 minutes by default. Jumping back would break rule 1, so a program on an open network has to check who sent each packet.
- **How late can a packet be?** Sequence numbers have 16 bits, as in RTP, so a packet is taken to be the frame with its number that's nearest to the one now due. The rules hold for packets less than 32,768 frames from it, which is 87 s by default, and 22 s with frames of 32 samples. A packet that's almost 65,536 frames late plays in place of the real one. If draws stop for over 32,768 frames, the voice can look late, and be silent for up to 3 minutes. A wider sequence number would mend both, but would change `put`.
- **May a sender pause without counting frames, as when it's muted?** We assume not. It looks like a link that has slowed, and its frames have missed their turns. So after a pause of a minute, it's silent for another minute. Hearing it at once would mean playing frames whose turns were concealed, against rule 3.

## Rules that always hold
1. I hear a singer's frames in the order they were sung, even when the sequence number wraps.
2. I never hear a frame twice.
3. A packet that missed its turn is never played, and never takes the place of a newer one.
4. Retuning the delay never cuts out singing, or a frame that hasn't arrived and might be singing.
5. I get a frame on every tick. A gap carries the note on and fades, and is never louder than the note.
6. A voice comes back after its link has misbehaved, and the lag comes down again.
7. Taking a packet or drawing a frame never allocates.
8. No packet can make the buffer panic.
9. A lone stray from beyond the ring never leads the buffer away, however often it comes.
10. I can't tell whether a link repeats packets that were stored or late.

## Other rules that a user would notice
- The first packet waits 20 ms, or half the ring if that's less, and so does the first after a jump. The delay doesn't fall below that for the first 8 s, unless faster packets come. For those 8 s, `jitter()` is that delay less a frame, even on a perfect link.
- The ticks before the first frame's turn are reported as concealed, and are silent.
- If two copies of a frame differ, the first one plays.
- A repeat of a stored or late frame is reported as a duplicate until a later frame comes for its slot, and as late after that. A frame that was too early may still be stored if it comes again.
- A late packet doesn't count as jitter if it's half a ring or more behind the newest stored frame, or if a later frame has come for its slot.
- A missing frame neither ends a rest nor counts toward one.
- A rest isn't stretched while the newest frame is half a ring or more ahead. While it is, frames that were refused as too early are passed over and not concealed, which makes room.
