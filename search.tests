import random
import ./tests/plain { plain_loop_size }

test "the vector distance is the plain sum of differences" (pairs: List<(i16, i16)>) {
  plain = pairs.sum(((a, b)) => (Int(a) - Int(b)).abs())
  expect Int(distance(pairs.map(pair => pair.0), pairs.map(pair => pair.1))) == plain
}

test "the distance between the extremes doesn't overflow" {
  expect distance([i16(-32_768); 3_072], [i16(32_767); 3_072]) == 3_072 * 65_535
}

fn compare(rate: Int, sample: fn(Int) -> Int) {
  (longest, step) = ((16 * rate).ceil_div(1_000), rate.ceil_div(12_000))
  past = List.filled_by(longest + longest / 2, i => i16(sample(i)))
  expect best_loop_size(past, longest, step) == plain_loop_size(past, longest, step)
}

// With no noise, many lengths tie. With a lot, the floors rule out none.
test "the search finds what trying every length does" (seed: Int) {
  var rng = random.new(seed)
  rate = [44_100, 48_000, rng.between(8_000, 100_000)][rng.below(3)]
  (period, slope) = (1 + rng.below(rate / 60), rng.below(10))
  noise = [0, 1, 60, 16_000][rng.below(4)]
  compare(rate, i => i % period * slope + rng.between(-noise, noise))
}

test "the search finds what trying every length does, at the extremes" {
  rate = each(8_000, 12_000, 12_001, 48_000, 384_000)
  period = each(1, 2, rate / 125, rate * 16 / 1_000, rate / 40)
  compare(rate, i => if i % period <= period / 2 { -32_768 } else { 32_767 })
}
