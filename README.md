# jitter

This package is an adaptive jitter buffer for singers who rehearse from separate homes. It puts late, repeated and shuffled packets back in order, covers gaps, and changes its delay while the singer rests, so that each voice is heard steadily with little lag. It carries 16-bit mono samples, and uses no clock or network of its own.

## Playing a voice
Make one `Buffer` for each voice, `put` each packet as it arrives, and `draw` a frame on every tick of the sound card. To try it, make a project and add this package, where PATH is this folder:

    stet new singalong tool empty
    cd singalong
    stet add PATH choir/jitter

Then save this as src/main.stet, and run it with `stet run src/main.stet`.

```stet
import choir/jitter { Buffer, Settings }

fn main() {
  var voice = Buffer.new(Settings { sample_rate: 48_000, frame_size: 128 })
  var out = [i16(0); 128]
  for sequence in u16(0)..20 {
    voice.put(sequence, [i16(5_000); 128])  // Whenever a packet arrives.
    voice.draw(edit out)                    // On every tick of the sound card. Play `out`.
  }

  Console.print("level {out[0]}, delay {voice.delay().ms()} ms")  // level 5000, delay 21 ms
}
```

`put` says whether the packet was stored, a duplicate, late or too early for the ring. `draw` says whether the frame was received, concealed or added to stretch the delay. `delay()` gives the lag that the buffer is adding, and `jitter()` gives how much arrival times vary. jitter.stet describes every call, demo/main.stet shows what becomes of each packet, and NOTES.md has the finer rules.

| Setting | Default | Meaning |
|-|-|-|
| `sample_rate` | 48,000 | It can be from 8,000 to 384,000. |
| `frame_size` | 128 | A packet has this many samples, up to 32,768. |
| `slot_count` | 128 | The ring holds this many frames, a power of two from 4 to 32,768. The buffer aims for a delay of at most half of it. |
| `rest_level` | 128 | A frame with any sample beyond this has singing in it. It can be up to 32,767, and should be above the room's noise and below the softest note. |

The buffer aims for a delay that covers the jitter of the last 8 s, leaving out a single stall. It gets there by adding or cutting frames in a rest, which is 100 ms within the rest level. A gap carries the last note on, and fades out over 40 ms.

### What a caller has to know
- **Keep drawing,** even while a voice is muted, since draws are the buffer's clock. A listener's own missed draws count as jitter, and can raise the delay for 8 s. If draws stop for over 32,768 frames (87 s by default), make a new buffer.
- **Call `put` and `draw` from one thread.** `put` fails with `WrongSize`, and `draw` panics, unless it's given `frame_size` samples.
- **The sender has to number every frame and send its rests too,** since only a rest that has arrived can be cut. If it starts its numbers again, make a new buffer, and drop the old stream's packets.
- **A new buffer trusts its first packet.** If that's a stray from ahead of the voice, the voice is silent for twice as long as the stray was ahead.
- **A voice that gets further ahead than the ring holds loses frames,** even sung ones. The buffer plays what it has and then catches up, within two seconds by default.
- **Some of a voice is lost while its link slows.** At 40 ms a second, with the default frames, over 90% is heard and no gap lasts over 70 ms. With frames of 480 samples, 80 to 85% is heard. Jitter or a tight limit makes it less, and a jittery link that slows by 100 ms a second may not be heard until it stops slowing.

## Limiting the delay
On a bad link, the buffer may choose more delay than anyone can keep time with. `voice.set_delay_limit_ms(30)` does without the slowest packets instead, and `remove_delay_limit()` undoes that. A limit is from 1 to 60,000 ms, so test a number from outside with `DelayLimit.of`.

- **A tight limit makes more packets late.** On the mobile links of the rehearsal below, 0.3% are late with no limit, 1% with 30 ms, and 17% with 10 ms.
- **The delay can be over the limit until the singer rests,** and a noisy room has no rests. In a rest, the buffer sheds the excess at once. It stops 20 ms short only of a note that has arrived, so it can cut the soft start of one that's still on its way.
- **The limit is on the buffer's own estimate.** When heavy jitter passes for a slower link, the fastest packets can wait beyond the limit until a rest.
- **A limit can change `jitter()`,** even on a link that hasn't slowed.

## Fitting the rest level to a room
If a fan or a hissing microphone is louder than the rest level, the buffer finds no rests and stops retuning. `time_without_rest()` then outlasts any phrase. You can call `set_rest_level`, or have the buffer measure the room while the sound carries on.

Ask the singer for two seconds of quiet, and once the quiet can be heard, call `voice.start_room_check(1_000)`. That number is a ceiling, the highest level that's safe for their softest note, and `RestLevel.of` tests one from outside. `room_check()` gives `:listening` until the check ends. If it succeeds, it sets the level to one and a half times the noise, or the settings' level if that's more. It sets nothing if the room was silent or too loud, or if it heard too few frames.

- **A steady hum under the ceiling can't be told from noise,** so singing that soft may then be cut.
- **A check runs out of draws after about four seconds.** What's sung after its two seconds never affects the level, but a rest after them can decide whether the check runs out.
- **Frames of 500 ms or longer rule out a check,** so set the level by hand.

## A simulated rehearsal
These commands rehearse 36 voices for an hour, over links that jitter, repeat, lose packets, stall and change route. Every frame that plays is checked against what was sung. It takes about 6 s on one core, in 14 MB.

    stet build src/rehearsal/main.stet -o tmp/rehearsal
    tmp/rehearsal --voices 36 --minutes 60 --seed 1

    link    voices    delay  played  concealed   lost   late  early  repeated  stretched  trimmed
    fiber        9   4.2 ms  99.94%      0.05%  0.05%  0.01%  0.00%     0.02%      0.00%    0.00%
    cable        9  10.1 ms  99.68%      0.31%  0.27%  0.04%  0.00%     0.09%      0.01%    0.01%
    wifi         9  21.8 ms  98.73%      1.25%  1.10%  0.15%  0.00%     0.45%      0.02%    0.02%
    mobile       9  43.1 ms  97.69%      2.25%  2.00%  0.25%  0.00%     0.90%      0.06%    0.06%
    48,600,055 packets. Frames played in order and as sung, and no singing was cut.

Add `--noisy-rooms` to see the delays grow when there are no rests, and `--check-rooms` as well to see them come back. bench/main.stet times the buffers alone, which take about 50 ns to put and draw a frame, and hold about 44 KB each.

## What's proved
These hold for any settings and any order of calls. A packet is taken to be the nearest frame with its sequence number, which is right if it's less than 32,768 frames from the one now due. rules.stet has the exact rules for each call, and proved.stet has those for a whole stream.

- Frames play in order and at most once. A packet that has missed its turn never plays, and none overwrites a frame that's waiting.
- A packet that's in time and fits in the ring is stored, unless its frame already is. Once one has been stored or late, a repeat of it changes nothing.
- A frame plays as it was sent, except that after a gap or a stretch its first millisecond is faded in.
- A stored frame with singing in it is never cut. A missing frame is passed over only if it was too early, or the buffer jumps to a voice beyond the ring. After its first packet, it never jumps to a lone stray.
- The delay is stretched only in a rest or a gap that has faded out. After a stretch, `delay()` is never over the limit, or one frame if that's longer.
- A gap is never louder than the 25 ms before it, rounded up to whole frames, and is silent after 40 ms.
- Other than by hand, the rest level changes only when a room check succeeds, and never to above its ceiling.
- `put` and `draw` never allocate, and always end. No packets can make them panic in a buffer's first ten trillion draws, which is 845 years by default. They do panic once `is_worn_out()`, which can't be sooner.

## What's only tested
- The delay follows the jitter, and the buffer's estimate matches the time that packets really wait.
- A voice comes back after an outage, a slower link, an overflow or strays, and its lag comes down again.
- A gap carries the note on in tune, and doesn't click. Plain silence would meet the claims.
- A room check changes no sample until it sets a level.
- Every answer and sample matches the untuned buffer in tests/plain.tests.

`stet prove --thorough` checks the proofs, and `stet test --thorough --scripts` runs the tests. A new test should drive its buffer with the `Trial` in tests/trials.tests.
