// Finds how far back a sound was most like it is now, which is the length of loop to cover a gap.
//
// It takes the best of a coarse grid of lengths, and then the best that's near that one. Few of the
// grid's are tried. Two stretches of sound differ by at least as much as their sums do, so
// comparing the sums of a few blocks puts a floor under each length's mismatch. In a note, that
// rules out nearly all of them.
import masks

// These cover the sample rates from 8,000 to 384,000.
pub type LoopSize = Int where 128 <= it <= 6_144
pub type CoarseStep = Int where 1 <= it <= 32

// A group is as many samples as the coarse step, and half a loop has at most this many.
pub const most_groups = 96

// A block is about 2/3 ms, which is short enough to follow a soprano's wave.
const block_groups = 8

// The first pass has up to 97 lengths. This is room for them in whole vectors.
const length_room = 112
const block_room = length_room + most_groups

// No mismatch is this large.
const ruled_out = i32(1 << 30)

type GroupSum = i32 where -(1 << 20) <= it <= 1 << 20
type BlockSum = i32 where -(1 << 23) <= it <= 1 << 23

// Compares the last half a loop with what came before it, roughly at first and then to the sample.
// Of two lengths that are as good, the shorter wins.
pub simd fn best_loop_size(past: [i16], longest: LoopSize, step: CoarseStep) -> Int {
  require past.size >= longest + longest / 2, longest <= 2 * most_groups * step

  claim never panics
  claim longest / 2 <= result <= longest

  shortest = longest / 2
  steps = (longest - shortest) / step
  coarsest = shortest + steps * step

  // These run from the longest length to the shortest, and are searched in two halves of 64.
  floors = mismatch_floors(past.last_items(shortest + coarsest), shortest, step, steps)

  // The lowest floor is usually the winner's, so trying that first rules out the most.
  var lowest = ruled_out
  for at, floor in floors {
    invariant if at > 0 {
      lowest < ruled_out and any n in 0..=steps { floors[n] == lowest }
    }

    invariant if at == 0 { lowest == ruled_out }

    lowest = min(lowest, floor)
  }

  (longer, shorter) = (floors_within(floors, 0, lowest), floors_within(floors, 64, lowest))
  first = if shorter != 0 { 63 + shorter.bit_width() } else { longer.bit_width() - 1 }
  proof top_bit_is_set(longer)
  proof top_bit_is_set(shorter)
  likeliest = coarsest - first * step
  var best = (mismatch(past, shortest, likeliest), likeliest)

  for half in [0, 64] {
    invariant best.0 < ruled_out and shortest <= best.1 <= longest

    var left = floors_within(floors, half, best.0)
    while left != 0 {
      // The lengths beyond `steps` are ruled out, so they're never tried.
      invariant every k in 0..64 {
        if has_bit(left, k) { half + k <= steps }
      }

      decreases left

      index = half + masks.first_set_bit(left)
      left = masks.clear_first_set_bit(left)
      size = coarsest - index * step
      if size != likeliest and (floors[index], size) < best {
        best = better(best, mismatch(past, shortest, size), size)
      }
    }
  }

  rough = best.1
  for size in max(rough - step + 1, shortest)..min(rough + step, longest + 1) {
    if size != rough { best = better(best, mismatch(past, shortest, size), size) }
  }

  best.1
}

proof fn top_bit_is_set(mask: u64) { claim mask == 0 or has_bit(mask, mask.bit_width() - 1) }

inline fn better(best: (i32, Int), mismatch: i32, size: Int) -> (i32, Int) {
  if (mismatch, size) < best { (mismatch, size) } else { best }
}

inline fn floors_within(floors: [i32; 128], from: Int, limit: i32) -> u64 {
  require 0 <= from <= 64

  claim every k in 0..64 { has_bit(result, k) == (floors[from + k] <= limit) }

  masks.bitmask_x64(k => floors[from + k] <= limit)
}

// Item `n` is at most the distance between the last `window` samples, and as many that begin `n`
// steps from the start. After `steps`, the items are `ruled_out`.
inline fn mismatch_floors(past: [i16], window: Size, step: CoarseStep, steps: Size) -> [i32; 128] {
  require window <= most_groups * step, steps <= most_groups, window + steps * step <= past.size

  claim never panics
  claim every n in 0..128 {
    if n <= steps { result[n] < ruled_out } else { result[n] == ruled_out }
  }

  blocks = window / (block_groups * step)
  var recent = [GroupSum(0); most_groups], earlier = [GroupSum(0); block_room + block_groups]
  sum_groups(past.last_items(window), step, edit recent[..blocks * block_groups])
  sum_groups(past, step, edit earlier[..steps + blocks * block_groups])

  var sums = [BlockSum(0); block_room]
  for n in 0..block_room { sums[n] = sum_block(earlier, n) }

  var totals = [i32(0); length_room]
  for block in 0..blocks {
    // This shows that the sums below can't overflow, so that their vectors need no guards.
    invariant every n in 0..length_room { 0 <= totals[n] <= block * (1 << 24) }

    at = block * block_groups
    sum = sum_block(recent, at)
    for row in 0..length_room / 16 {
      for k in 0..16 {
        totals[16 * row + k] += i32((sums[at + 16 * row + k] - sum).abs())
      }
    }
  }

  var floors = [ruled_out; 128]
  for n in 0..length_room {
    floors[n] = if n <= steps { totals[n] } else { ruled_out }
  }

  floors
}

inline fn sum_block(groups: [GroupSum], at: Size) -> BlockSum {
  require at + block_groups <= groups.size

  groups[at]
    + groups[at + 1]
    + groups[at + 2]
    + groups[at + 3]
    + groups[at + 4]
    + groups[at + 5]
    + groups[at + 6]
    + groups[at + 7]
}

inline fn sum_groups(samples: [i16], step: CoarseStep, edit groups: [GroupSum]) {
  require groups.size * step <= samples.size

  // At 44,100 and 48,000 a group is four samples, which a vector can add two at a time.
  var done: Size = 0
  while step == 4 and done + 16 <= groups.size {
    row = samples[4 * done..4 * done + 64]
    var pairs = [i32(0); 32]
    for k in 0..32 { pairs[k] = i32(row[2 * k]) + i32(row[2 * k + 1]) }
    for k in 0..16 { groups[done + k] = pairs[2 * k] + pairs[2 * k + 1] }
    done += 16
  }

  for n in done..groups.size {
    var sum: i32 = 0
    for sample in samples[n * step..(n + 1) * step] { sum += i32(sample) }
    groups[n] = sum
  }
}

inline fn mismatch(past: [i16], window: Size, size: Size) -> i32 {
  start = past.size - window
  distance(past[start..], past[start - size..past.size - size])
}

// The sum of the samples' differences.
inline fn distance(a: [i16], b: [i16]) -> i32 {
  require a.size == b.size, a.size <= 3_072

  claim never panics
  claim result < ruled_out

  // A difference is moved down to fit an i16, since a vector can add those in pairs.
  var totals = [i32(0); 16], at: Size = 0
  while at + 32 <= a.size {
    invariant at <= a.size and every k in 0..16 { -2_048 * at <= totals[k] <= 2_048 * at }

    var row = [i16(0); 32]
    for k in 0..32 {
      row[k] = i16(i32(max(a[at + k], b[at + k])) - i32(min(a[at + k], b[at + k])) - 32_768)
    }

    for k in 0..16 { totals[k] += i32(row[2 * k]) + i32(row[2 * k + 1]) }
    at += 32
  }

  var total: i32 = 0
  for k in 0..16 {
    invariant -k * (1 << 23) <= total <= k * (1 << 23)

    total += totals[k]
  }

  var sum = Int(total) + 32_768 * at
  for i in at..a.size { sum += (Int(a[i]) - Int(b[i])).abs() }
  i32(sum)
}
