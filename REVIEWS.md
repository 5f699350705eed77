# Reviews

## 2027-01-06, after the delay limit (05aeed3)
One bug was found. Unless a case says otherwise, it has the default settings, every frame peaks at 40, and frame n is put just before draw n + 1.

### Bug: a link that slows gradually silences the voice for as long as it keeps slowing
**Input.** No packet is lost. Frames 9, 19, 29 and so on come six draws later than usual, as in the ticket's case 5. From frame 4,000 the link slows for 10 s, as when a router's queue fills: frame n comes a further `min(n - 4_000, 3_750) / k` draws late, rounded down. So k = 50 adds 20 ms a second, and k = 25 adds 40.

**Right answer.** The voice is heard, with brief gaps at most. SPEC.md has singers "hear each other steadily", and the ticket gives up only "her slowest packets". The link's latency never rises by more than a frame at a time, and the singer rests throughout, so the buffer is free to retune.

**What it did.** Every packet was late, and no received frame played for about 10 s.

| Link | Limit | Late packets | Longest run of draws with no received frame |
|-|-|-|-|
| k = 50 | none | 371 | 2 |
| k = 50 | 10 ms | 3,920 | **3,883** (draws 4,203 to 8,085) |
| k = 25 | none | 378 | 3 |
| k = 25 | 30 ms | 3,585 | **3,682** (draws 4,311 to 7,992) |
| k = 50, with no stragglers | none | 3,697 | **609** (draws 5,785 to 6,393) |
| k = 25, with no stragglers | none | 3,791 | **3,940** (draws 4,052 to 7,991) |

- The silence saves no lag. The buffer stretched 72 frames during the one in row 2, and 139 in row 4.
- `delay()` gives no warning. In the midst of those silences it read 5 to 8 ms and 24 to 29 ms, though its comment says that it's zero if even the fastest packets are late.
- The last two rows show that a steady link needs no limit for this. Frames that peak at 5,000 give much the same silences. The voice does come back once the link stops slowing.

### For the owner to decide
1. **A limit doesn't bound the lag until there's a rest.** This is the open question in NOTES.md. With a limit of 30 ms, an unchecked room that peaks at 260 and a link that sped up by 30 frames, the delay was still 101 ms at the end of the minute. And if a link is 40 frames slower for 1.2 s of a held note, the buffer stretches to follow it, and is then at 109 ms for the rest of the phrase, just as with no limit.
2. **A limit nearly triples the dropout after a change of route.** If the link gets 20 frames slower during a note, nothing is heard for 1.14 s with a limit of 30 ms, and for 0.41 s with none. README.md warns only of more late packets.
3. **A tight limit can make a room check blame the room.** Late frames aren't heard, so the check outlasts the two seconds of quiet. Take a limit of 10 ms, every fourth frame six draws late, 750 frames that peak at 260 and then singing at 5,000. The check ends as `:too_loud(5000, 7500)`, where with no limit it sets 390. In the rehearsal, with a limit of 5 ms added, 14 of 36 checks failed that way. Such a voice has no rests, so see 1.
4. **Shedding can cut a note's soft start.** README.md says that it stops "20 ms short of a note", but that's only a note that has arrived. Take singing up to frame 999, silence, frames 1,041 to 1,047 that peak at 100, and a note from 1,048. With a limit of 1 ms set after draw 500, draw 1,047 sheds up to frame 1,044.
5. **A hum through a room check is taken for noise,** as README.md says. One that peaks at 600, under a ceiling of 1,000, set the level to 900.

Two more cases depart from the ticket's words, but follow from rules in NOTES.md, and did no harm:
- **The first packet after a jump may wait less than promised.** In the ticket's case 6, let frames 5,000 to 5,079 all come before draw 201. Frame 5,003 then plays in draw 206 and not 209, or with a limit of 10 ms, in draw 201 and not 204.
- **A limit can change `jitter()`.** With 16 slots, let every tenth frame come eight draws late, just after that draw's own frame. After 5,000 draws the jitter is eight frames with no limit, and zero with a limit of 10 ms.

### What else was tried, with no bug found
- The hour's rehearsal with 40 seeds each for quiet, noisy and checked rooms, and 64 more hours with limits of 3 to 35 ms added in a scratch copy. None broke a rule. With a limit of 60,000 ms, seed 1 gave the same report as with none.
- 1,500 random streams with stalls, outages, new routes, repeats, and changes of limit and level, in rings of 4 to 32,768 slots. Frames played in order, no stored singing was cut, and no stretch left `delay()` over the limit. Each voice came back to a true lag of one frame, though two in the largest ring needed more than 30 s.
- Gaps in notes from 65 to 1,318 Hz, up to full scale, at eight rates from 8,000 to 384,000. The first 10 ms were within 15% of the true note as it fades (4% by default), and each gap was silent after 40 ms.
- Strays that pass for a voice, a packet that's a lap late, and a sender that pauses its count. They do what the owner has settled.

## 2027-01-06, a second look (aaceb73)
This looked where the review above didn't, and has the same defaults. One more bug was found. Frame n is put in tick n + 1, and each tick ends with a draw unless it's missed. In "the song", the first 1,500 of every 1,800 frames peak at 5,000, and the others at 40.

### Bug: after an overflow, a link's stragglers can keep the rest of the voice out for good
**Input.** The song is sung with no limit, and no packet is lost. Frames 9, 19, 29 and so on come 75 ticks (200 ms) later than usual. The listener's sound card stops for 0.4 s, so ticks 4,001 to 4,150 have their packets but no draw.

**Right answer.** The voice comes back, with nine frames in ten playing, and the lag comes down. That's rule 6 in NOTES.md, and "Overflow is loss" says that the buffer "jumps to where the packets are" or passes over the refused frames. README.md asks for a new buffer only if draws stop for 87 s. Neither trouble does lasting harm alone: with no missed draws, nine frames in ten play with a delay of one frame, and with no stragglers, every draw plays a received frame from tick 4,302.

**What it did.** From tick 4,279 to the end of the hour, through every rest, only the stragglers played. After tick 5,000, **1,210,500 of 1,345,000 packets were refused as `:too_early`,** and as many draws were concealed. At the end `delay()` read 168 ms and `jitter()` read zero, while the voice was 368 ms behind.

It ended up the same way, until the run stopped after 10 minutes or more, with each of these changes:
- A limit of 30 ms is set.
- Only every fiftieth frame is a straggler, by 100 ticks. Then 98% of the packets are refused.
- Every frame comes on time, and every tenth is repeated 75 ticks later. Then only the repeats play.
- No draw is missed, but frames 4,000 to 4,749 all come a further 130 ticks late.
- No draw is missed, but the rests peak at 260, and the singer's clock is 100 parts in a million fast. It begins in the 54th minute.

The stragglers needn't be regular. With a random tenth of the frames 75 ticks late, up to two more ticks of jitter and 140 missed draws, 7 of 10 seeds were still refused a minute later. With stragglers spread from 200 to 300 ms, it lasted from 1 to 49 s. It wasn't seen with stragglers 60 ticks late, but a smaller ring needs less: 10 ticks with 16 slots and 16 missed draws, or 6 ticks with 8 slots and 8 missed draws. The voice does come back once the stragglers stop.

### For the owner to decide
These carry on from the list above.

6. **With some frame sizes, two seconds of quiet is too short for a room check, even on a perfect link.** Each span is rounded up, as README.md says, so with 512 samples at 16,000 a check takes 2.56 s. Take a ceiling of 1,000, 63 frames (2.02 s) that peak at 260, and then singing. Singing at 5,000 gives `:too_loud(5000, 7500)`. Singing at 600 sets the level to 900, and three frames of it were cut when the link then sped up. Frames of 256 at 8,000, and of 2,048 at 44,100 or 48,000, give the same outcomes. So do the default frames with 256 slots and 400 ms of lag, since a check hears what was sung before it started.
7. **The listener's own hiccup counts as 8 s of jitter.** On a perfect link, missing the draws of ticks 4,001 to 4,038 took the delay from 3 ms to 104 ms for 8 s, though the singer rested throughout. So does a backlog at the start: with 41 packets waiting for the first draw, the delay was 128 ms for about 8 s. `jitter()` then read 125 ms, where NOTES.md says that it's the starting delay less a frame.
8. **One stray is enough to lead a new buffer away, if it's the first packet.** README.md says to make a new buffer when a sender starts its numbers again, and an old packet may still be on its way then. With packet 20,000 followed by frames 0, 1, 2 and so on, the voice was silent for 107 s. Rule 9 doesn't mention this exception.

### What else was tried, with no bug found
All but the rehearsals went through a separate project that imported the package by `stet add`, as README.md shows.
- From 20 to 2,000 missed draws on a steady link, and about a ring of them under exponential jitter, with 16 to 128 slots. The voice came back each time.
- Stalls of 0.2 to 5 s whose backlog drains at 1.25 to 10 times the usual rate, or all at once. The delay came back to one frame. The slowest drain made the silence two or three times as long as the stall.
- Half an hour of clocks that are 100 or 500 parts in a million fast or slow. In a quiet room no packet was late or refused.
- Senders that send 2 to 16 frames at once. Once the delay had settled, only those too slow for a limit were late.
- Gaps close together, up to every other frame, in notes from 65 to 440 Hz at a level of 10,000. No step between samples was more than about 310 beyond the note's own. Frames under 1 ms have a shorter crossfade, as README.md says, and the step after a long gap reached 1,111 with frames of 8 samples.
- Rehearsals of one voice for 24 hours, 1,000 voices for a minute, and 36 noisy rooms for five hours. None broke a rule.
