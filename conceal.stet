// Covers gaps, by looping the last few cycles of the note while it fades out.
//
// Repeating the last frame would be simpler, but it buzzes at the frame rate whatever was being
// sung. A loop that's a whole number of the note's periods stays in tune.
import ./pool { Pool }
import ./search { CoarseStep, LoopSize, best_loop_size }
import ./settings { Settings }

// One period of 62.5 Hz, which is just below a bass's low C. Every higher note has a whole number
// of periods between half of this and all of it, so only those lengths are tried.
const longest_loop = 16ms

// How long a gap takes to fade to silence.
const fade_time = 40ms

// How long a join is smoothed for, so that it doesn't click.
const join_time = 1ms

// The first pass of the search tries about this many lengths for each second of loop.
const coarse_rate = 12_000

// Gains are fixed-point numbers, and this is 1.
const gain_bits = 30
const full_gain = 1 << gain_bits

pub type Concealer {
  // What had been played last when the gap began. Its tail, from `loop_start`, is the loop.
  past: List<i16>,
  loop_start: Size = 0,
  loop_at: Size = 0,

  // It begins in a gap that has faded out, so that the first frame fades in.
  pub readonly is_in_gap: Bool = true,
  gain: Int = 0,

  fade_step: Int,
  longest_loop_size: LoopSize,
  coarse_step: CoarseStep,
  pub readonly join_size: Size,
}

// The search compares the last half a loop with what came up to a whole loop before it.
pub fn history_frames(settings: Settings) -> Int {
  longest_loop_size = settings.samples_in(longest_loop)
  (longest_loop_size + longest_loop_size / 2).ceil_div(settings.frame_size)
}

pub fn Concealer.new(settings: Settings) -> Concealer {
  Concealer {
    past: List.filled(history_frames(settings) * settings.frame_size, i16(0)),
    fade_step: full_gain.ceil_div(settings.samples_in(fade_time)),
    longest_loop_size: settings.samples_in(longest_loop),
    coarse_step: settings.sample_rate.ceil_div(coarse_rate),
    join_size: settings.samples_in(join_time),
  }
}

// Whether there's a gap, and it has faded to silence.
pub fn Concealer.has_faded_out(self) -> Bool { @is_in_gap and @gain == 0 }

// Ends a gap, by crossing over from the continuation into a frame that was received.
pub fn Concealer.rejoin(edit self, edit frame: [i16]) {
  tested claim every i in @join_size..frame.size { frame[i] == (old frame)[i] }

  size = min(@join_size, frame.size)
  step = full_gain / (size + 1)
  for i in 0..size {
    from = Int(@continue_note())
    frame[i] = i16(from + scaled(Int(frame[i]) - from, step * (i + 1)))
  }

  @is_in_gap = false
}

// Plays a frame of the continuation.
pub fn Concealer.cover(edit self, pool: Pool, edit out: [i16]) {
  @break_off(pool)
  if @gain == 0 {
    out.fill(0)
  } else {
    for edit sample in out { sample = @continue_note() }
  }
}

// Begins a gap, unless it's in one. Whatever plays next doesn't follow on from what played last.
pub fn Concealer.break_off(edit self, pool: Pool) {
  if @is_in_gap { return }

  pool.recall(edit @past)
  @loop_start = @past.size - best_loop_size(@past, @longest_loop_size, @coarse_step)
  lead_in = @past[@loop_start - 1]
  smooth_seam(edit @past[@loop_start..], lead_in, @join_size)
  @loop_at = @loop_start
  @gain = full_gain
  @is_in_gap = true
}

inline fn Concealer.continue_note(edit self) -> i16 {
  sample = i16(scaled(Int(@past[@loop_at]), @gain))
  @loop_at = if @loop_at + 1 == @past.size { @loop_start } else { @loop_at + 1 }
  @gain = max(@gain - @fade_step, 0)
  sample
}

// Rounds toward zero, so that a gain never makes anything louder.
fn scaled(amount: Int, gain: Int) -> Int { amount * gain / full_gain }

// The loop's first sample used to follow `lead_in`, and will now follow the loop's last. This bends
// the loop's start by the difference, but never beyond the levels that the loop already reaches.
simd fn smooth_seam(edit cycle: [i16], lead_in: i16, size: Size) {
  var lowest = cycle[0], highest = cycle[0]
  for sample in cycle {
    lowest = min(lowest, sample)
    highest = max(highest, sample)
  }

  jump = Int(cycle[cycle.size - 1]) - Int(lead_in)
  step = full_gain / (size + 1)
  for i in 0..size {
    bent = Int(cycle[i]) + scaled(jump, step * (size - i))
    cycle[i] = i16(bent.clamp(Int(lowest), Int(highest)))
  }
}
