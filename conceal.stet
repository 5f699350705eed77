// Covers gaps, by looping the last few cycles of the note while it fades out.
//
// Repeating the last frame would be simpler, but it buzzes at the frame rate whatever was being
// sung. A loop that's a whole number of the note's periods stays in tune.
import ./frames { stays_within }
import ./pool { Pool }
import ./search { CoarseStep, LoopSize, best_loop_size, most_groups }
import ./settings { Settings }

// One period of 62.5 Hz, which is just below a bass's low C. Every higher note has a whole number
// of periods between half of this and all of it, so only those lengths are tried.
const longest_loop = 16ms

// How long a gap takes to fade to silence.
const fade_time = 40ms

// How long a join is smoothed for, so that it doesn't click.
const join_time = 1ms

// The first pass of the search tries about this many lengths for each second of loop.
const coarse_rate = 12_000

// Gains are fixed-point numbers, and this is 1.
const gain_bits = 30
const full_gain = 1 << gain_bits

type Gain = Int where 0 <= it <= full_gain

// These cover the sample rates from 8,000 to 384,000.
const longest_join = 384
type JoinSize = Int where 8 <= it <= longest_join
type FadeStep = Int where 1 <= it <= full_gain / 256

pub type Concealer {
  // What had been played last when the gap began. Its tail, from `loop_start`, is the loop.
  past: List<i16>,
  loop_start: Size = 0,
  loop_at: Size = 0,

  // It begins in a gap that has faded out, so that the first frame fades in.
  pub readonly is_in_gap: Bool = true,
  gain: Gain = 0,

  fade_step: FadeStep,
  longest_loop_size: LoopSize,
  coarse_step: CoarseStep,
  pub readonly join_size: JoinSize,
}
  claim @loop_start <= @loop_at < @past.size
  claim @gain == 0 or @past.size - @loop_start <= @longest_loop_size

  // The history is long enough to search, and a loop outlasts a join but not a fade.
  claim @past.size >= @longest_loop_size + @longest_loop_size / 2
  claim @longest_loop_size <= 2 * most_groups * @coarse_step
  claim @join_size <= @longest_loop_size / 2 and @fade_step * @longest_loop_size <= full_gain

// Whether a pool's history is the size that this expects.
pub spec fn Concealer.fits(self, pool: Pool) -> Bool { @past.size == pool.history_size() }

// How many samples a fade takes.
pub spec fn Concealer.fade_size(self) -> Int { full_gain.ceil_div(@fade_step) }

// How many samples of the continuation could be played before it's silent.
pub spec fn Concealer.fade_left(self) -> Int {
  if @is_in_gap { @gain.ceil_div(@fade_step) } else { @fade_size() }
}

// Whether what a gap would carry on is within a level. That's the history until a gap has begun.
pub spec fn Concealer.note_is_within(self, pool: Pool, level: Int) -> Bool {
  if @is_in_gap {
    @loop_is_within(level)
  } else {
    pool.has_played_within(level, pool.history_frames)
  }
}

spec fn Concealer.loop_is_within(self, level: Int) -> Bool {
  @gain == 0 or stays_within(@past, level)
}

// Whether the first `size` samples cross over to a frame from something that's within a level. Each
// is right to within 2, which is left by rounding.
pub spec fn is_blend(out: [i16], frame: [i16], size: Int, level: Int) -> Bool {
  size <= out.size == frame.size
    and every i in 0..size { is_mix(out[i], frame[i], i + 1, size + 1, level) }
}

// Whether `mixed` has `share` parts in `whole` of a sample, and the rest is within a level.
spec fn is_mix(mixed: Int, sample: Int, share: Int, whole: Int, level: Int) -> Bool {
  opaque

  (mixed * whole - sample * share).abs() <= level * (whole - share) + 2 * whole
}

proof fn mixing_is_exact(from: i16, sample: i16, share: Int, whole: Int) {
  require 0 < share < whole <= longest_join + 1

  spec amount = Int(sample) - Int(from)
  spec gain = full_gain / whole * share
  spec change = amount * gain / full_gain

  claim every level: Size {
    if -level <= from <= level { is_mix(from + change, sample, share, whole, level) }
  }

  // Both the gain and the change are rounded, and neither by enough to move the change by 1.
  spec gain_error = full_gain * share - gain * whole
  spec change_error = amount * gain - change * full_gain
  prove gain_error == full_gain % whole * share
  prove 0 <= gain_error <= longest_join * whole
  prove (amount * gain_error).abs() <= full_gain * whole
  prove change_error.abs() < full_gain
  prove (change_error * whole).abs() <= full_gain * whole
  prove (amount * share - change * whole) * full_gain == amount * gain_error + change_error * whole
  prove (change * whole - amount * share).abs() <= 2 * whole
}

// The search compares the last half a loop with what came up to a whole loop before it.
pub fn history_frames(settings: Settings) -> Int {
  longest_loop_size = settings.samples_in(longest_loop)
  (longest_loop_size + longest_loop_size / 2).ceil_div(settings.frame_size)
}

pub fn Concealer.new(settings: Settings) -> Concealer {
  claim never panics
  claim result.fade_size() == settings.sample_rate.ceil_div(25)

  Concealer {
    past: List.filled(history_frames(settings) * settings.frame_size, i16(0)),
    fade_step: full_gain.ceil_div(settings.samples_in(fade_time)),
    longest_loop_size: settings.samples_in(longest_loop),
    coarse_step: settings.sample_rate.ceil_div(coarse_rate),
    join_size: settings.samples_in(join_time),
  }
}

// Whether there's a gap, and it has faded to silence.
pub fn Concealer.has_faded_out(self) -> Bool {
  claim result == (@fade_left() == 0)

  @is_in_gap and @gain == 0
}

// Ends a gap, by crossing over from the continuation into a frame that was received.
pub simd fn Concealer.rejoin(edit self, edit frame: [i16]) {
  claim never panics
  claim every i in @join_size..frame.size { frame[i] == (old frame)[i] }
  claim every level: Size {
    if (old self).loop_is_within(level) {
      every i in 0..frame.size { frame[i].abs() <= max(level, (old frame)[i].abs()) }
        and is_blend(frame, old frame, min(@join_size, frame.size), level)
    }
  }

  size = min(@join_size, frame.size)
  var note = [i16(0); longest_join]
  @continue_note(edit note[..size])
  step = i32(full_gain) / i32(size + 1)
  for i in 0..size {
    invariant every level: Size {
      if stays_within(note[..size], level) {
        every k in 0..i { is_mix(frame[k], (old frame)[k], k + 1, size + 1, level) }
      }
    }

    proof mixing_is_exact(note[i], frame[i], i + 1, size + 1)
    from = i32(note[i])
    frame[i] = i16(from + scaled(i32(frame[i]) - from, step * i32(i + 1)))
  }

  @is_in_gap = false
}

// Plays a frame of the continuation.
pub simd fn Concealer.cover(edit self, pool: Pool, edit out: [i16]) {
  proved require @fits(pool)

  claim never panics
  claim @fade_left() == max((old self).fade_left() - out.size, 0)
  claim every i in (old self).fade_left()..out.size { out[i] == 0 }
  claim every level: Size {
    if (old self).note_is_within(pool, level) {
      stays_within(out, level) and @loop_is_within(level)
    }
  }

  @break_off(pool)
  @continue_note(edit out)
}

// Begins a gap, unless it's in one. Whatever plays next doesn't follow on from what played last.
pub simd fn Concealer.break_off(edit self, pool: Pool) {
  proved require @fits(pool)

  claim never panics
  claim @is_in_gap and @fade_left() == (old self).fade_left()
  claim every level: Size {
    if (old self).note_is_within(pool, level) { @loop_is_within(level) }
  }

  if @is_in_gap { return }

  pool.recall(edit @past)
  @loop_start = @past.size - best_loop_size(@past, @longest_loop_size, @coarse_step)
  lead_in = @past[@loop_start - 1]
  smooth_seam(edit @past[@loop_start..], lead_in, @join_size)
  @loop_at = @loop_start
  @gain = full_gain
  @is_in_gap = true
}

// Goes round the loop in runs that end where it does, until the gain has run out.
inline fn Concealer.continue_note(edit self, edit out: [i16]) {
  claim @gain == max((old @gain) - @fade_step * out.size, 0)
  claim every i in (old @gain).ceil_div(@fade_step)..out.size { out[i] == 0 }
  claim every level: Size {
    if (old self).loop_is_within(level) { stays_within(out, level) }
  }

  var done: Size = 0
  while done < out.size and @gain > 0 {
    invariant done <= out.size and @gain == max((old @gain) - @fade_step * done, 0)
    invariant every i in (old @gain).ceil_div(@fade_step)..done { out[i] == 0 }

    size = min(out.size - done, @past.size - @loop_at)
    fade(@past[@loop_at..@loop_at + size], edit out[done..done + size], @gain, @fade_step)
    @loop_at = if @loop_at + size == @past.size { @loop_start } else { @loop_at + size }
    @gain = max(@gain - @fade_step * size, 0)
    done += size
  }

  out[done..].fill(0)
}

inline fn fade(note: [i16], edit out: [i16], gain: Gain, step: FadeStep) {
  require note.size == out.size, note.size <= 6_144, step * note.size <= full_gain

  claim every i in gain.ceil_div(step)..out.size { out[i] == 0 }
  claim every i in 0..out.size { out[i].abs() <= note[i].abs() }

  for i in 0..note.size {
    out[i] = i16(scaled(i32(note[i]), max(i32(gain) - i32(step) * i32(i), 0)))
  }
}

// Returns `amount * gain / full_gain`. That rounds toward zero, so a gain never makes anything
// louder. The gain is taken in two halves, so that the products fit a vector's 32-bit lanes.
inline fn scaled(amount: i32, gain: i32) -> i32 {
  require -65_535 <= amount <= 65_535, 0 <= gain <= full_gain

  claim result == Int(amount) * gain / full_gain
  claim min(amount, 0) <= result <= max(amount, 0)

  rounding = if amount < 0 { i32(full_gain - 1) } else { 0 }
  (amount * (gain >> 15) + ((amount * (gain & 0x7fff) + rounding) >> 15)) >> 15
}

// The loop's first sample used to follow `lead_in`, and will now follow the loop's last. This bends
// the loop's start by the difference, but never beyond the levels that the loop already reaches.
inline fn smooth_seam(edit cycle: [i16], lead_in: i16, size: JoinSize) {
  require size <= cycle.size

  claim every level: Size {
    if stays_within(old cycle, level) { stays_within(cycle, level) }
  }

  var lowest = cycle[0], highest = cycle[0]
  for sample in cycle {
    invariant lowest <= highest and cycle.has(lowest) and cycle.has(highest)

    lowest = min(lowest, sample)
    highest = max(highest, sample)
  }

  jump = i32(cycle[cycle.size - 1]) - i32(lead_in)
  step = i32(full_gain) / i32(size + 1)
  for i in 0..size {
    bent = i32(cycle[i]) + scaled(jump, step * i32(size - i))
    cycle[i] = i16(bent.clamp(i32(lowest), i32(highest)))
  }
}
