// Frames of 25 ms, so a block is five ticks, and the starting delay is one.
const slow_ticks = Settings { sample_rate: 8_000, frame_size: 200, slot_count: 64 }

fn Estimate.run(edit self, blocks: Int, transits: [Int]) {
  for _ in 0..blocks {
    for transit in transits { @observe(transit) }
    @reach(@closes_at)
  }
}

test "the starting delay lasts until a steady link has been watched for 8 s" {
  var estimate = Estimate.new(Settings { ..slow_ticks, sample_rate: 48_000, frame_size: 128 }, 100)
  for tick in 0..3_000 {
    if tick < 2_800 { expect estimate.target == 108 }
    estimate.observe(100)
    estimate.reach(tick + 1)
  }

  expect estimate.target == 101
}

test "the target rises quickly with jitter, and falls once it has been gone for a while" {
  var estimate = Estimate.new(slow_ticks, 100)
  estimate.run(3, [100, 109, 103])
  expect estimate.target == 110 and estimate.fastest == 100
  estimate.run(61, [100, 102])
  expect estimate.target == 110
  estimate.run(1, [100, 102])
  expect estimate.target == 103
}

test "one stall costs no lag" {
  var estimate = Estimate.new(slow_ticks, 100)
  estimate.run(2, [5_000, 100])
  expect estimate.target == 101
}

test "the estimate outlasts an outage" {
  var estimate = Estimate.new(slow_ticks, 100)
  estimate.run(3, [100, 109])
  estimate.run(1_000, [])
  expect estimate.target == 110
}

test "the fastest packets never wait for more than half the ring" {
  var estimate = Estimate.new(slow_ticks, 100)
  estimate.run(10, [100, 900])
  expect estimate.target == 132
}

test "a link that slows by more than the ring is followed within a second" {
  var estimate = Estimate.new(slow_ticks, 100)
  estimate.run(8, [900, 902])
  expect estimate.target == 903
}

test "it agrees with sorting all that it has seen" (blocks: List<(i16, u8)>, repeats: u8) {
  var estimate = Estimate.new(slow_ticks, 0)
  var lows = List.filled(64, 0), highs = List.filled(64, 0)
  for (low, spread) in blocks {
    for repeat in 0..=Int(repeats) % 8 {
      (fastest, slowest) = (Int(low) + repeat, Int(low) + repeat + Int(spread))
      estimate.run(1, [slowest, fastest])
      lows.push(fastest)
      highs.push(slowest)
      floor = lows.last_items(8).sorted()[0]
      expect estimate.target == (highs.last_items(64).sorted()[61] + 1).clamp(floor + 1, floor + 32)
    }
  }
}
