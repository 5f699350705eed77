// Copies frames a vector at a time. A frame is only a few vectors long, so a call would take as
// long as the work, and these are inlined.
import hint
import masks

// The samples in the widest vector, and in the four that one pass of a loop copies.
const row = 32
const block = 4 * row

pub inline fn copy_frame(from: [i16], edit to: [i16]) {
  require from.size == to.size

  if from.size % block != 0 { return to.copy_from(from) }
  for at in 0..from.size by block {
    // Stores wait for the cache one after another, but these fetch their lines all at once.
    for first in 0..block by row { to.prefetch(at + first) }
    for first in 0..block by row {
      for k in 0..row { to[at + first + k] = from[at + first + k] }
    }
  }
}

// Copies a frame, and returns whether all of its samples are within a level.
pub inline fn copy_and_check(from: [i16], edit to: [i16], level: u16) -> Bool {
  require from.size == to.size

  if from.size % block != 0 { return copy_and_check_any(from, edit to, level) }
  var peaks = [u16(0); row]
  for at in 0..from.size by block {
    for first in 0..block by row {
      var samples = [i16(0); row]
      for k in 0..row { samples[k] = from[at + first + k] }
      for k in 0..row { to[at + first + k] = samples[k] }
      for k in 0..row { peaks[k] = max(peaks[k], samples[k].abs()) }
    }
  }

  masks.bitmask_x32(k => peaks[k] > level) == 0
}

simd fn copy_and_check_any(from: [i16], edit to: [i16], level: u16) -> Bool {
  require from.size == to.size

  hint.no_inline()
  var peak: u16 = 0
  for i in 0..from.size {
    to[i] = from[i]
    peak = max(peak, from[i].abs())
  }

  peak <= level
}
