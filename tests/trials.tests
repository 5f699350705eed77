// Runs a voice over a link whose every arrival the test chooses. Ticks are counted from 1, and
// frame n is on time in tick n + 1.
import jitter { Buffer, DelayLimit, Drawn, Settings, SlotCount }
import random

pub data Trial {
  buffer: Buffer,
  is_sung: Bool,
  arrivals: Map<Int, List<Int>> = Map(),  // The frames that come in each tick.
  tick: Int = 0,
  late_since: Int? = none,  // The tick of the first late packet since one was stored.
  last_refusal: Int = 0,    // The last tick in which a packet was too early.

  // What the listener got. A silence is the draws in a row that had no received frame.
  played: List<Int> = [],
  stretches: Int = 0,
  silence: Int = 0,
  longest_silence: Int = 0,
}

// If it's sung, the first 1,500 of every 1,800 frames are a phrase. All other frames are quiet.
pub fn Trial.new(
  limit: DelayLimit? = none,
  is_sung: Bool = true,
  slot_count: SlotCount = 128,
) -> Trial {
  var buffer = Buffer.new(Settings { slot_count })
  if limit is some(ms) { buffer.set_delay_limit_ms(ms) }
  Trial { buffer, is_sung }
}

pub fn Trial.send(edit self, frame: Int, ticks_late: Int) {
  @arrivals.get_or_insert(frame + 1 + ticks_late, []).push(frame)
}

// A tick that has its packets but no draw.
pub fn Trial.miss_draw(edit self) {
  @tick += 1
  for frame in @arrivals.swap_remove(@tick) else [] {
    peak: i16 = if @is_sung and frame % 1_800 < 1_500 { 5_000 } else { 40 }
    match @buffer.put(u16.wrap(frame), [peak; 128]) {
      :stored => @late_since = none
      :late => @late_since = @late_since else @tick
      :too_early => @last_refusal = @tick
      :duplicate => {}
    }
  }
}

// Returns what that tick's draw gave.
pub fn Trial.run_to(edit self, tick: Int) -> ignorable Drawn {
  var out = [i16(0); 128], drawn = Drawn.waiting
  while @tick < tick {
    @miss_draw()
    drawn = @buffer.draw(edit out)
    @stretches += Int(drawn == :stretched)
    if drawn is :received(position) {
      @played.push(position - 65_536)
      @silence = 0
    } else {
      @silence += 1
      @longest_silence = max(@longest_silence, @silence)
    }
  }

  drawn
}

pub fn Trial.played_among(self, first: Int, count: Int) -> Int {
  @played.count(frame => first <= frame < first + count)
}

// How many ticks the last frame that played was behind a frame that's on time.
pub fn Trial.lag(self) -> Int { @tick - @silence - 1 - @played[@played.size - 1] }

// Every tenth frame is 9, 19, 29 and so on.
pub fn is_every(nth: Int, frame: Int) -> Bool { frame % nth == nth - 1 }

pub const one_frame: Duration = 1s * 128 / 48_000

// For drawn links. Their trouble begins in a rest or a phrase, once the delay has settled.
pub fn any_start(edit rng: random.Rng) -> Int { rng.between(3_400, 3_800) }

pub fn any_limit(edit rng: random.Rng) -> DelayLimit? {
  if rng.below(3) == 0 { none } else { DelayLimit.of(rng.between(1, 40)) }
}
