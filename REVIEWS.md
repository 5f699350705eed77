# Reviews

## 2027-01-06, after the delay limit (05aeed3)
One bug was found. Unless a case says otherwise, it has the default settings, every frame peaks at 40, and frame n is put just before draw n + 1.

### Bug: a link that slows gradually silences the voice for as long as it keeps slowing
**Input.** No packet is lost. Frames 9, 19, 29 and so on come six draws later than usual, as in the ticket's case 5. From frame 4,000 the link slows for 10 s, as when a router's queue fills: frame n comes a further `min(n - 4_000, 3_750) / k` draws late, rounded down. So k = 50 adds 20 ms a second, and k = 25 adds 40.

**Right answer.** The voice is heard, with brief gaps at most. SPEC.md has singers "hear each other steadily", and the ticket gives up only "her slowest packets". The link's latency never rises by more than a frame at a time, and the singer rests throughout, so the buffer is free to retune.

**What it did.** Every packet was late, and no received frame played for about 10 s.

| Link | Limit | Late packets | Longest run of draws with no received frame |
|-|-|-|-|
| k = 50 | none | 371 | 2 |
| k = 50 | 10 ms | 3,920 | **3,883** (draws 4,203 to 8,085) |
| k = 25 | none | 378 | 3 |
| k = 25 | 30 ms | 3,585 | **3,682** (draws 4,311 to 7,992) |
| k = 50, with no stragglers | none | 3,697 | **609** (draws 5,785 to 6,393) |
| k = 25, with no stragglers | none | 3,791 | **3,940** (draws 4,052 to 7,991) |

- The silence saves no lag. The buffer stretched 72 frames during the one in row 2, and 139 in row 4.
- `delay()` gives no warning. In the midst of those silences it read 5 to 8 ms and 24 to 29 ms, though its comment says that it's zero if even the fastest packets are late.
- The last two rows show that a steady link needs no limit for this. Frames that peak at 5,000 give much the same silences. The voice does come back once the link stops slowing.

### For the owner to decide
1. **A limit doesn't bound the lag until there's a rest.** This is the open question in NOTES.md. With a limit of 30 ms, an unchecked room that peaks at 260 and a link that sped up by 30 frames, the delay was still 101 ms at the end of the minute. And if a link is 40 frames slower for 1.2 s of a held note, the buffer stretches to follow it, and is then at 109 ms for the rest of the phrase, just as with no limit.
2. **A limit nearly triples the dropout after a change of route.** If the link gets 20 frames slower during a note, nothing is heard for 1.14 s with a limit of 30 ms, and for 0.41 s with none. README.md warns only of more late packets.
3. **A tight limit can make a room check blame the room.** Late frames aren't heard, so the check outlasts the two seconds of quiet. Take a limit of 10 ms, every fourth frame six draws late, 750 frames that peak at 260 and then singing at 5,000. The check ends as `:too_loud(5000, 7500)`, where with no limit it sets 390. In the rehearsal, with a limit of 5 ms added, 14 of 36 checks failed that way. Such a voice has no rests, so see 1.
4. **Shedding can cut a note's soft start.** README.md says that it stops "20 ms short of a note", but that's only a note that has arrived. Take singing up to frame 999, silence, frames 1,041 to 1,047 that peak at 100, and a note from 1,048. With a limit of 1 ms set after draw 500, draw 1,047 sheds up to frame 1,044.
5. **A hum through a room check is taken for noise,** as README.md says. One that peaks at 600, under a ceiling of 1,000, set the level to 900.

Two more cases depart from the ticket's words, but follow from rules in NOTES.md, and did no harm:
- **The first packet after a jump may wait less than promised.** In the ticket's case 6, let frames 5,000 to 5,079 all come before draw 201. Frame 5,003 then plays in draw 206 and not 209, or with a limit of 10 ms, in draw 201 and not 204.
- **A limit can change `jitter()`.** With 16 slots, let every tenth frame come eight draws late, just after that draw's own frame. After 5,000 draws the jitter is eight frames with no limit, and zero with a limit of 10 ms.

### What else was tried, with no bug found
- The hour's rehearsal with 40 seeds each for quiet, noisy and checked rooms, and 64 more hours with limits of 3 to 35 ms added in a scratch copy. None broke a rule. With a limit of 60,000 ms, seed 1 gave the same report as with none.
- 1,500 random streams with stalls, outages, new routes, repeats, and changes of limit and level, in rings of 4 to 32,768 slots. Frames played in order, no stored singing was cut, and no stretch left `delay()` over the limit. Each voice came back to a true lag of one frame, though two in the largest ring needed more than 30 s.
- Gaps in notes from 65 to 1,318 Hz, up to full scale, at eight rates from 8,000 to 384,000. The first 10 ms were within 15% of the true note as it fades (4% by default), and each gap was silent after 40 ms.
- Strays that pass for a voice, a packet that's a lap late, and a sender that pauses its count. They do what the owner has settled.
