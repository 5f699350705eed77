test "a sequence number means the nearest frame that has it" {
  expect nearest_position(7, lap + 5) == lap + 7
  expect nearest_position(3, lap + 5) == lap + 3
  expect nearest_position(1, 2 * lap - 2) == 2 * lap + 1
  expect nearest_position(65_535, 2 * lap + 1) == 2 * lap - 1
  expect nearest_position(32_767, lap) == lap + 32_767
  expect nearest_position(32_768, lap) == lap - 32_768
}

fn Ring.advance_to(edit self, position: Position) {
  while @next < position { @skip() }
}

fn ring_at(next: Position) -> Ring {
  var ring = Ring.new(4, 1, 1, 100)
  ring.jump_to(next)
  ring
}

fn Ring.sample(self, position: Position) -> i16? { (try @frame(position))[0] }

test "shuffled frames are found by position, across the wrap" {
  var ring = ring_at(lap - 2)
  for offset in [1, -2, 0, -1] { expect ring.store(lap + offset, [i16(offset)]) == :stored }
  for offset in -2..=1 { expect ring.sample(lap + offset) == i16(offset) }
  expect ring.newest == lap + 1
}

test "the first copy of a frame is kept, and a repeat is known even after its turn" {
  var ring = ring_at(10)
  expect ring.store(10, [1]) == :stored
  expect ring.store(10, [2]) == :duplicate
  expect ring.sample(10) == 1
  ring.advance_to(11)
  expect ring.store(10, [3]) == :duplicate
  expect ring.sample(10) is none
}

test "the repeat of a late frame is known too, until a later frame comes for its slot" {
  var ring = ring_at(20)
  expect not ring.has_had(10) and ring.store(10, [1]) == :late
  expect ring.has_had(10) and ring.store(10, [1]) == :duplicate
  expect ring.store(14, [1]) == :late
  expect ring.has_had(10) and ring.store(10, [1]) == :late
  expect ring.store(14, [1]) == :duplicate and ring.is_empty()
}

test "a late frame doesn't overwrite the newer one in its slot" {
  var ring = ring_at(11)
  expect ring.store(14, [1]) == :stored
  expect ring.store(10, [2]) == :late
  expect ring.sample(14) == 1 and ring.sample(10) is none
}

test "a frame beyond the ring doesn't overwrite the one that's waiting in its slot" {
  var ring = ring_at(10)
  expect ring.store(10, [1]) == :stored
  expect ring.store(14, [2]) == :too_early
  expect ring.sample(10) == 1 and ring.sample(14) is none
}

test "what a slot held on the last lap isn't taken for this lap's frame" {
  var ring = ring_at(10)
  expect ring.store(10, [1]) == :stored
  ring.advance_to(lap + 10)
  expect ring.sample(lap + 10) is none
  expect ring.store(lap + 10, [2]) == :stored
}

test "a frame that was too early is known at its turn, unless another copy got in" {
  var ring = ring_at(10)
  for position in [19, 14, 15, 18] { expect ring.store(position, [1]) == :too_early }
  ring.advance_to(14)
  expect ring.is_lost_to_overflow(ring.next)
  expect ring.store(14, [1]) == :stored
  expect not ring.is_lost_to_overflow(ring.next)
  ring.advance_to(15)
  expect ring.is_lost_to_overflow(ring.next)
  ring.advance_to(16)
  expect not ring.is_lost_to_overflow(ring.next)
}

test "a frame keeps the lowest level that has been in force while it waited" {
  var ring = ring_at(10)
  for (position, level) in [(10, 300), (11, 200), (12, 400)] {
    expect ring.store(position, [1]) == :stored
    ring.set_rest_level(level)
  }

  expect ring.store(10, [1]) == :duplicate and ring.store(13, [1]) == :stored
  expect [10, 11, 12, 13].map(position => ring.level_for(position)) == [100, 200, 200, 400]

  ring.advance_to(11)
  expect ring.store(14, [1]) == :stored and ring.level_for(14) == 400
}
