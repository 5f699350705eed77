# jitter

An adaptive jitter buffer for singers who rehearse from separate homes. It puts late, repeated and shuffled packets back in order, covers gaps, and changes its delay while the singer rests. It carries 16-bit mono samples, and uses no clock, network or other port.

## Using it
Add it to your program with `stet add PATH choir/jitter`, where PATH is this folder. Make one `Buffer` for each voice.

```stet
import choir/jitter { Buffer, Settings }

fn main() {
  var voice = Buffer.new(Settings { sample_rate: 48_000, frame_size: 128 })
  var out = [i16(0); 128]
  for sequence in u16(0)..20 {
    voice.put(sequence, [i16(5_000); 128])  // Whenever a packet arrives.
    voice.draw(edit out)                    // On every tick of the sound card. Play `out`.
  }

  Console.print("level {out[0]}, delay {voice.delay().ms()} ms")  // level 5000, delay 21 ms
}
```

| Call | What it does |
|-|-|
| `Buffer.new(settings)` | Allocates all that the buffer will need. |
| `put(sequence, samples)` | Takes a packet, and returns `:stored`, `:duplicate`, `:late` or `:too_early`. It fails with `WrongSize` unless there are `frame_size` samples. |
| `draw(edit out)` | Fills `out`, which must have `frame_size` samples. It returns `:received(position)`, `:concealed(position)`, `:stretched`, or `:waiting` before the first packet. A position is a sequence number that doesn't wrap. |
| `delay()`, `jitter()` | The lag that the buffer is adding, and how much arrival times vary. The lag reads zero once only late packets have come for a second, not counting repeats. |
| `delay_limit_ms()`, `set_delay_limit_ms(ms)`, `remove_delay_limit()` | Read, set and remove a limit on that lag. |
| `rest_level()`, `set_rest_level(level)` | Read and change the rest level that's in force. |
| `start_room_check(ceiling)`, `room_check()` | Fit that level to the singer's room, and ask how the check stands. |
| `time_without_rest()` | How much received audio has played since the last rest. |
| `is_worn_out()` | Whether the buffer's counts have run out, so that it can take no more calls. That takes over ten trillion draws. |

| Setting | Default | Meaning |
|-|-|-|
| `sample_rate` | 48,000 | From 8,000 to 384,000. |
| `frame_size` | 128 | The samples in a packet, up to 32,768. |
| `slot_count` | 128 | The frames in the ring, a power of two from 4 to 32,768. The buffer aims for a delay of at most half of it. |
| `rest_level` | 128 | The level that the buffer begins with, from 0 to 32,767. A frame with any sample beyond the level has singing in it. It should be above the room's noise, or no rest will be found, and below the softest note. |

- Draws are the buffer's clock, so keep drawing even while a voice is muted. If they stop for over 32,768 frames (87 s by default), as when the computer sleeps, make a new buffer. Call `put` and `draw` from one thread, as by emptying the socket before each draw.
- The sender numbers every frame of its own time, and sends its rests too, since only a rest that has arrived can be trimmed. If it starts its numbers again, make a new buffer, and drop any of the old stream's packets that are still on their way.
- **A new buffer trusts its first packet,** since the packets can't show which is a stray. If that one is ahead of the voice, the voice is silent for twice as long as it was ahead. Packet 20,000, followed by frames 0, 1, 2 and so on, gives 107 s of silence.

demo/main.stet is a short program that shows what becomes of each packet. NOTES.md has the finer rules.

## Limiting a voice's lag
On a bad link, the buffer may choose more delay than anyone can keep time with. A limit does without the slowest packets instead. A new buffer has none, and one can be set or removed at any time, which ends no rest or room check.

```stet
import choir/jitter { Buffer }

fn main() {
  var voice = Buffer.new(), out = [i16(0); 128]
  for sequence in u16(0)..=100 {
    if sequence == 100 { voice.set_delay_limit_ms(10) }  // The delay is 21 ms until now.
    voice.put(sequence, [i16(40); 128])                  // The singer is resting.
    voice.draw(edit out)
  }

  Console.print("delay {voice.delay().ms()} ms")  // delay 8 ms
}
```

A limit is from 1 to 60,000 ms, and reads back as given. It counts as whole frames, rounded down, but at least one. The buffer aims for the delay that it would have chosen, or the limit if that's less, and never stretches beyond the limit. Jitter is measured just as it is without one, unless the link slows.

- **A tight limit makes more packets late,** and each of those is concealed. On the mobile links of the rehearsal below, 0.3% are late with no limit, 1% with a limit of 30 ms, and 17% with 10 ms.
- **The delay can be over the limit until the singer rests,** as when the limit has just been lowered or the link has sped up. In a rest, one draw sheds the whole excess, oldest frames first. It stops short of a missing frame, and 20 ms short of a note, and later draws shed what's left. A noisy room has no rests, so check the room too.

## Fitting the rest level to a room
If a fan or a hissing microphone is louder than the rest level, the buffer finds no rests and stops retuning. `time_without_rest()` then outlasts any phrase, which shows who needs a check. Have the conductor ask for two seconds of quiet, and start a check once the quiet can be heard, since the frames that are on their way or waiting were sung earlier. Give it a ceiling: the highest level that's safe for that singer's softest note. The sound carries on meanwhile.

```stet
import choir/jitter { Buffer }

fn main() {
  var voice = Buffer.new(), out = [i16(0); 128], sequence: u16 = 0
  voice.start_room_check(1_000)
  while voice.room_check() == :listening {
    voice.put(sequence, [i16(260); 128])  // The singer is quiet, and the room peaks at 260.
    voice.draw(edit out)
    sequence = sequence +% 1
  }

  Console.print("{voice.room_check()}, level {voice.rest_level()}")  // succeeded(260, 390), level 390
}
```

A check listens to the next received frames, in 20 spans of 100 ms, each rounded up to whole frames. Rounding and missing frames make that outlast the quiet, so it leaves out of its peaks any frame that begins two seconds or more, in the singer's time, after the start of the first frame that it heard. The room's noise is the fifth highest of the spans' peaks, so a cough does no harm. The proposed level is one and a half times that, rounded up, or the settings' level if that's more.

| `room_check()` | Meaning |
|-|-|
| `:no_check` | None has been started, or the last was canceled. |
| `:listening` | It needs more frames. |
| `:succeeded(noise, level)` | It set the level, just after the draw that completed it. No other outcome does. |
| `:silent` | The noise was zero, as with a muted microphone. |
| `:too_loud(noise, level)` | The proposed level was above the ceiling. |
| `:too_few_frames` | It wasn't complete after twice as many draws as it needs frames, counting any before the first packet. Or fewer than five spans had any frame left. |

- **A steady hum under the ceiling can't be told from noise.** If a singer hums softly through a check, the level is set above the hum, and singing that soft may then be cut. Only the ceiling guards against that.
- **Frames of 500 ms or longer rule out a check,** since at most four of them begin within two seconds. It always ends with too few frames, so set the level by hand.
- Starting another check begins afresh. Setting the level by hand, even to the same value, cancels one that's listening.
- A frame counts as singing if it goes beyond any level that was in force while it waited. So lowering the level protects waiting frames at once, and raising it takes no protection away.
- A change of level ends any rest, and its 100 ms are counted afresh. Setting the level that's in force ends nothing.

## How it works
- **Jitter.** Every 125 ms keeps its fastest and slowest packet. The delay aims to cover the third worst of the last 8 s, plus one frame, so a single stall costs no lag if its backlog arrives within about 125 ms.
- **A link that slows.** If new frames come about equally late in 16 ticks, and no packet is in time meanwhile, the link has slowed. If they're over two frames late, as after a change of route, that also has to last for 125 ms. With or without a limit, the buffer then forgets its faster packets, and stretches as soon as the gap has faded or the singer rests. While the latency rises by 40 ms a second, over 90% of the voice is heard, and no gap lasts over 70 ms. Less is heard with a tight limit or with jitter. A link that has jitter and slows by 100 ms a second or more may not be heard until it stops slowing.
- **Overflow.** If a voice gets further ahead than the ring holds, the buffer plays what it has, and then jumps to the voice. If the voice's stragglers or repeats keep the ring from emptying, it passes over the refused frames instead, and the lag comes down in the rests. Either way, packets are accepted again soon after what the ring held has played, which is within two seconds by default.
- **Rests.** A rest is 100 ms of frames within the rest level. In one, the buffer adds frames or cuts every other frame, until the delay is right, and sheds any excess over a limit at once. It cuts nothing within 20 ms of a note that has arrived.
- **Gaps.** It finds a whole number of the note's periods in what was just played, and loops them while fading out over 40 ms. The frame after a gap is blended in over its first millisecond.
- **Speed.** A frame is copied once on its way in and once on its way out. Frames share a pool, so a voice keeps to the little memory that its delay needs, and a choir stays in the cache. The search for a gap's loop rules out most lengths by their block sums. A buffer holds about 44 KB by default, of which 32 KB is room for a full ring.

## A simulated rehearsal
    stet build src/rehearsal/main.stet -o tmp/rehearsal
    tmp/rehearsal --voices 36 --minutes 60 --seed 1

The links jitter, shuffle, repeat, lose packets in bursts, stall, go down, change route and deliver strays up to a minute late, and the singers' clocks drift. Every frame that plays is checked against what was sung, after its first millisecond. This takes about 6 s on one core, in 14 MB, most of which is the songs:

    link    voices    delay  played  concealed   lost   late  early  repeated  stretched  trimmed
    fiber        9   4.2 ms  99.94%      0.05%  0.05%  0.01%  0.00%     0.02%      0.00%    0.00%
    cable        9  10.1 ms  99.68%      0.31%  0.27%  0.04%  0.00%     0.09%      0.01%    0.01%
    wifi         9  21.8 ms  98.73%      1.25%  1.10%  0.15%  0.00%     0.45%      0.02%    0.02%
    mobile       9  43.1 ms  97.69%      2.25%  2.00%  0.25%  0.00%     0.90%      0.06%    0.06%
    48,600,055 packets. Frames played in order and as sung, and no singing was cut.

`--noisy-rooms` gives the rooms noise that peaks at 180 to 300, above the default rest level. The mean delays are then 51 to 99 ms, up to 0.9% of packets are late, and a fast clock can overflow its ring, which counts as loss and not as cutting. `--check-rooms` begins with two seconds of quiet and a check of each room, which brings the delays back to within 0.1 ms of those above.

Much of the rehearsal's time goes on simulating and checking. bench/main.stet times the buffers alone on the same songs and links, and they take 2 to 3 s for the hour, or about 50 ns to put and draw a frame.

## What's proved
These hold for any settings, and any order of packets, draws, changes of level or limit, and room checks. A packet is taken to be the frame with its sequence number that's nearest to the one now due, which is right if it's less than 32,768 frames away (87 s by default). The claims are on the calls, with their rules in rules.stet, and proved.stet has those about a whole stream.

**It keeps running.**
- No packets can make `put` or `draw` panic in a buffer's first ten trillion draws, which is 845 years by default. That includes the pool never running out of cells.
- `put` and `draw` never allocate or free, and always end.
- The calls for the delay limit, the rest level, the room check and the time without a rest never allocate or panic.

**Packets.**
- The first packet is stored. After it, one that's in time and within the ring is stored, unless its frame already is.
- A packet that has missed its turn is never stored or played. No packet overwrites or drops a frame that's waiting.
- Once a packet has been stored or late, a repeat of it changes nothing, not even the delay.
- `put` says `:stored` only of a frame that it has just stored, `:late` only of one whose turn has passed, and `:too_early` only of one that's beyond the ring.
- `put` jumps to a voice that has got beyond the ring just when no frame is waiting, the sound has faded out, three different frames have been too early in one overflow, and a fourth comes within 16 frames of one of the last three. That frame mustn't be a straggler, over 16 frames behind a pair of the last 16 refused frames that are that near each other. So after its first packet, it never jumps to a lone stray.
- An overflow ends with a jump, or once it has outlasted two stored or late packets for each refusal, or 64 in a row.
- The first packet, and one that it jumps to, are stored and given a wait of the starting delay, or the limit if that's less. After a jump, passing over refused frames can shorten that wait. No other packet changes whose turn it is.

**What plays.**
- Received frames play in order and at most once, across any number of wraps.
- Each has just the samples that were stored, unless it follows a gap, a stretch, the opening silence or frames lost to overflow. Then its first millisecond, or all of a shorter frame, is a crossfade in which its share rises in even steps.
- A gap is never louder than the 25 ms that played before it, rounded up to whole frames, and is silent after 40 ms. Nothing that plays is louder than the loudest packet.

**Retuning.** The buffer aims for a delay, which is never over the limit, and these rules say how it gets there. They and the limit's rules have two gaps:
- *The delay is the buffer's own estimate,* from the fastest packets of the last second, or since the link slowed. How well it matches the time that packets really wait is only tested.
- *They don't bound the lag that builds up* when a link speeds up or a singer's clock runs fast. Even with a limit, that can fill the ring until there's a rest.

A rest has begun once the last 100 ms of received frames had no singing, and all played since the level last changed.
- A draw is stretched just when all of these hold:
  - The delay is short of the aim.
  - The singer is in a rest, or a gap has faded out.
  - The voice is less than half a ring ahead. It's at the newest stored frame, or at the last refused one if an overflow has had three and a straggler has been stored among them.
  - One more frame wouldn't take the delay over the limit. That this counts packets that have only just come is only tested.
- Stretching never takes the delay beyond the starting delay, or what would have given the slowest packet so far a frame to spare, whichever is more. A packet that was late may be given the starting delay to spare. So stretches can't go on unless slower and slower packets keep coming.
- Only a spare frame is cut. A stored frame is spare when the delay is too long, the singer is in a rest, the next frame is there too, and no singing has arrived for the 20 ms after it. A note that's still on its way doesn't count.
- If the frame that's due is spare, it is cut. The same draw cuts more spare frames just while the delay is still over the limit, and then plays the frame after those.
- A stored frame that went beyond any level in force while it waited is never cut: its turn can't pass without it playing.
- A draw passes over a missing frame only if `put` refused it as too early, and the voice is half a ring or more ahead of it.

**The delay limit.**
- After a stretched draw, `delay()` is never more than the limit in force, or one frame if that's longer.
- A limit reads back as given, and counts as whole frames, rounded down, but at least one. Setting or removing it leaves the waiting frames, the rest, the room check and the delay as they were.

**The rest level.**
- Setting it ends a rest just if it's a new level. That, and starting a check, leave the waiting frames, the gap and the delay as they were.
- Other than by hand, the level changes only in the draw with which a check succeeds. That's at most once for each check, and never to above its ceiling.
- A check hears each received frame that plays, as it was sent, and nothing else. So late, lost and cut frames make it take longer than two seconds, but a frame that begins two seconds or more after the first adds to no peak.
- Unless it's canceled or begun afresh, a check ends just when it has 20 spans or has run out of draws, with the outcome, noise and level that are described above.
- The time without a rest goes to zero with each frame that completes or continues a rest, and every other received frame that plays adds its length.

## What's checked at run time
`draw` panics unless `out` has `frame_size` samples. `put` and `draw` panic once `is_worn_out()`, when a position or the delay has passed 2^60 frames, which the proof above puts out of reach. A level or a ceiling has the type `RestLevel`, and a limit has the type `DelayLimit`, so test a number from outside with `RestLevel.of` or `DelayLimit.of`.

## What's only tested
- That the aim follows the jitter, and just what `delay()` and `jitter()` return. Without a delay limit, the proved bound on stretching is loose, since one packet that's a minute late would let it reach a minute. That such stragglers are ignored, and that old jitter is forgotten, is only tested.
- That a voice comes back after an outage, a new route, a link that slows gradually, an overflow or strays, even among stragglers and repeats, and that its lag comes down again. That includes when refused frames have to be passed over.
- That a gap carries the note on in tune, fades evenly and doesn't click. A gap of plain silence would meet the claims.
- That a check changes no sample until it sets a level. The rules above for what plays, stretches and cuts are proved whether or not one is listening, but they leave the aim and a gap's samples open.
- That every answer and sample is the same as from the untuned buffer in tests/plain.tests. That includes which loop a gap gets.
