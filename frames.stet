// Copies frames a vector at a time. A frame is only a few vectors long, so a call would take as
// long as the work, and these are inlined.
import masks

// The samples in the widest vector, and in the four that one pass of a loop copies.
const row = 32
const block = 4 * row

// Whether no sample is further from 0 than a level.
pub spec fn stays_within(samples: [i16], level: Int) -> Bool {
  every sample in samples { -level <= sample <= level }
}

pub inline fn copy_frame(from: [i16], edit to: [i16]) {
  require from.size == to.size

  claim to == from

  if from.size % block != 0 { return to.copy_from(from) }
  for at in 0..from.size by block {
    invariant every i in 0..min(at, from.size) { to[i] == from[i] }

    // Stores wait for the cache one after another, but these fetch their lines all at once.
    for first in 0..block by row { to.prefetch(at + first) }
    for first in 0..block by row {
      for k in 0..row { to[at + first + k] = from[at + first + k] }
    }
  }
}

// Copies a frame, and returns whether all of its samples are within a level.
pub inline fn copy_and_check(from: [i16], edit to: [i16], level: u16) -> Bool {
  require from.size == to.size

  claim to == from
  claim result == every sample in from { sample.abs() <= level }

  if from.size % block != 0 { return copy_and_check_any(from, edit to, level) }
  var peaks = [u16(0); row], at: Size = 0
  while at < from.size {
    invariant is_within(peaks, level) == every i in 0..at { from[i].abs() <= level }

    for first in 0..block by row {
      invariant every i in 0..at + first { to[i] == from[i] }

      copy_row(from, edit to, at + first, edit peaks)
    }

    at += block
  }

  masks.bitmask_x32(k => peaks[k] > level) == 0
}

spec fn is_within(peaks: [u16; row], level: u16) -> Bool {
  every k in 0..row { peaks[k] <= level }
}

inline fn copy_row(from: [i16], edit to: [i16], at: Size, edit peaks: [u16; row]) {
  require from.size == to.size, at + row <= from.size

  claim every i in 0..at + row {
    to[i] == if i < at { (old to)[i] } else { from[i] }
  }

  claim every k in 0..row { peaks[k] == max((old peaks)[k], from[at + k].abs()) }

  var samples = [i16(0); row]
  for k in 0..row { samples[k] = from[at + k] }
  for k in 0..row { to[at + k] = samples[k] }
  for k in 0..row { peaks[k] = max(peaks[k], samples[k].abs()) }
}

simd fn copy_and_check_any(from: [i16], edit to: [i16], level: u16) -> Bool {
  require from.size == to.size

  claim to == from
  claim result == every sample in from { sample.abs() <= level }

  var peak: u16 = 0
  for i in 0..from.size {
    to[i] = from[i]
    peak = max(peak, from[i].abs())
  }

  peak <= level
}
