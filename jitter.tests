import ./tests/trials { Passage, Trial, concealed, loud }

// Frames of 10 ms, so the first packet waits for two ticks.
const small = Settings { sample_rate: 8_000, frame_size: 80, slot_count: 16 }

// A frame of singing whose samples say which one it is.
fn sung(number: Int) -> [i16; 80] { [i16(1_000 + number % 30_000); 80] }

fn small_trial(slot_count: SlotCount = 16) -> Trial {
  Trial.new(loud, settings: Settings { ..small, slot_count })
}

test "there's silence until a packet arrives" {
  var buffer = Buffer.new(small), out = sung(0)
  expect buffer.draw(edit out) == :waiting
  expect out == [0; 80]
}

test "shuffled and repeated packets play once and in order, across the wrap" {
  var trial = small_trial()
  for sequence in [0, 65_534, 1, 0, 65_535, 2, 65_534] { trial.put(sequence) }
  trial.run_to(10)
  expect trial.played().map(frame => u16.wrap(frame)) == [65_534, 65_535, 0, 1, 2]
}

test "a frame plays as it was sung" {
  var trial = small_trial(), out = [i16(0); 80]
  trial.buffer.put(5, sung(5))
  trial.buffer.put(6, sung(6))
  trial.run_to(3)
  expect trial.played() == [5]
  expect trial.buffer.draw(edit out) == :received(lap + 6)
  expect out == sung(6)
}

test "a packet that missed its turn never plays" {
  var trial = small_trial()
  trial.put(0)
  trial.put(2)
  expect trial.run_to(4) == concealed(1) and trial.played() == [0]
  expect trial.put(1) == :late
  trial.run_to(44)
  expect trial.played() == [0, 2]
}

test "a missing frame is a faded continuation" {
  var trial = small_trial(), out = [i16(0); 80]
  for sequence in u16(0)..4 { trial.buffer.put(sequence, sung(0)) }
  trial.run_to(6)
  expect trial.played() == [0, 1, 2, 3]
  expect trial.buffer.draw(edit out) == :concealed(lap + 4)
  expect out[0] == 1_000 and out[79] == 753
}

test "a packet of the wrong size is refused, and doesn't start the stream" {
  var buffer = Buffer.new(small), out = [i16(0); 80]
  size = each(0, 79, 81)
  expect buffer.put(0, List.filled(size, i16(1))) fails WrongSize { expected: 80, found: size }
  expect buffer.draw(edit out) == :waiting
}

test "a steady voice plays every frame, lap after lap" {
  var buffer = Buffer.new(Settings { ..small, frame_size: 1 }), out = [i16(0)]
  for number in 0..2 * lap + 100 {
    expect buffer.put(u16.wrap(number), sung(number)[..1]) == :stored
    drawn = buffer.draw(edit out)
    if number >= 100 {
      expect drawn == :received(lap + number - 8) and out[0] == sung(number - 8)[0]
    }
  }
}

test "jitter is measured from first copies, whether or not they're in time" {
  var trial = small_trial()
  for number in 0..100 {
    if number % 2 == 0 { trial.put(number) }
    if number % 2 == 0 and number >= 6 { trial.put(number - 5) }
    trial.run_to(number + 1)
  }

  expect trial.buffer.jitter() == 50ms
}

test "echoes of old packets don't count as jitter" {
  var trial = small_trial()
  echo = each(5, 15, 16, 100)
  for number in 0..1_000 {
    trial.put(number)
    if number >= 200 { expect trial.put(number - echo) != :stored }
    trial.run_to(number + 1)
  }

  expect trial.buffer.jitter() == 0ms
}

test "the repeat of a packet that was late doesn't count as jitter" {
  var trial = small_trial()
  for number in 0..200 {
    if number % 10 != 0 { trial.put(number) }
    if number % 10 == 4 and number > 10 { trial.put(number - 4) }
    if number % 10 == 7 and number > 10 { trial.put(number - 7) }
    trial.run_to(number + 1)
  }

  expect trial.buffer.jitter() == 40ms
}

test "a straggler counts as jitter only if it's less than half a ring behind" {
  var trial = small_trial()
  (behind, jitter) = each((7, 70ms), (8, 0ms))
  for number in 0..1_000 {
    if number % 10 != 5 { trial.put(number) }
    if number >= behind and (number - behind) % 10 == 5 {
      expect trial.put(number - behind) == :late
    }

    trial.run_to(number + 1)
  }

  expect trial.buffer.jitter() == jitter
}

test "jitter that begins during a phrase is met in the next rest" {
  var trial = small_trial(32)
  trial.sing(10)
  expect trial.sing(200, [0, 0, 0, 6]) == Passage { received: 150, concealed: 50 }
  expect trial.buffer.delay() == 20ms
  expect trial.rest(40, [0, 0, 0, 6]).stretched == 5
  expect trial.buffer.delay() == 70ms
  expect trial.sing(200, [0, 0, 0, 6]) == Passage { received: 200 }
}

test "when jitter dies down, the delay waits for a rest and then falls" {
  var trial = small_trial(32)
  trial.rest(100, [0, 0, 0, 6])
  expect trial.sing(1_500) == Passage { received: 1_500 }
  expect trial.buffer.delay() == 70ms and trial.buffer.jitter() == 0ms
  expect trial.rest(40) == Passage { received: 40 }
  expect trial.buffer.delay() == 10ms
}

test "the stops in a word aren't retuned" {
  var trial = small_trial(32)
  trial.rest(100, [0, 0, 0, 6])
  for _ in 0..100 {
    trial.sing(10)
    trial.rest(9)
  }

  expect trial.buffer.delay() == 70ms
}

test "a voice whose link slows for good comes back without waiting for a rest" {
  var trial = small_trial(32)
  slower = each(5, 30, 300)
  trial.sing(100)
  trial.sing(2 * slower + 130, [slower])
  expect trial.sing(100, [slower]) == Passage { received: 100 }
}

test "a voice is back at once after an outage, even one of more than a lap" {
  var trial = small_trial(32)
  trial.sing(100)
  outage = each(50, 40_000, 70_000)
  trial.run_to(100 + outage)
  expect trial.sing(100) == Passage { received: 98, concealed: 2 }
}

test "a voice that overflows the ring is caught up with, after all that was held has played" {
  var trial = small_trial()
  backlog = each(20, 100, 1_000, 30_000)
  for number in 0..backlog { trial.put(number) }
  trial.lead = backlog
  trial.stream_to(40)

  // The ring plays for 16 ticks, and fades for 4.
  expect trial.played() == List.filled_by(14, i => i) + List.filled_by(18, i => backlog + 20 + i)
  expect trial.buffer.delay() == 20ms
}

test "a voice beyond the ring is caught up with, though it's mixed with strays" {
  var trial = small_trial()
  trial.put(0)
  for number in 100..140 {
    trial.put(number)
    for stray in [100 * number, 200 * number] { trial.put(stray) }
    trial.run_to(trial.tick + 1)
  }

  // The first frame has played after 3 ticks, and fades for 4.
  expect trial.played() == [0] + List.filled_by(31, i => 107 + i)
}

test "a voice beyond the ring is caught up with, though an old packet keeps echoing" {
  var trial = small_trial(32)
  trial.sing(100)
  echo = each(99, 10)
  trial.lead = 500
  for _ in 0..20 {
    trial.put(echo)
    trial.sing(1)
  }

  expect trial.sing(100) == Passage { received: 100 }
}

test "a rest isn't stretched while the ring is half full" {
  var trial = small_trial(32)
  trial.sing(each(100..113), [0, 0, 0, 9])
  trial.rest(8)

  // The link speeds up, and delivers 30 more frames of the rest at once.
  for number in trial.tick..trial.tick + 30 { trial.put(number) }
  for _ in 0..15 { expect trial.run_to(trial.tick + 1) != :stretched }
}

test "a few strays from far ahead don't lead the buffer away, even in an outage" {
  var trial = small_trial(32)
  trial.sing(100)
  trial.sing(20, [1_000])
  for number in 20_000..20_003 { expect trial.put(number) == :too_early }
  trial.sing(2)
  expect trial.put(20_003) == :too_early
  expect trial.sing(100) == Passage { received: 100 }
}

test "a stray that's repeated, or several that are far apart, don't lead the buffer away" {
  var trial = small_trial(32)
  trial.sing(100)
  trial.sing(20, [1_000])
  strays = each([30_000; 4], [9_000, 30_000, 17_000, 24_000])
  for number in strays { trial.put(number) }
  expect trial.sing(100) == Passage { received: 98, concealed: 2 }
}

test "a voice whose link speeds up by more than the ring comes back" {
  var trial = small_trial(32)
  trial.sing(400, [200])
  trial.sing(250)
  expect trial.sing(100) == Passage { received: 100 }
}

test "a voice comes back when it's so near the ring's end that only its slow packets fit" {
  var trial = small_trial(32)
  lead = each(30..38)
  trial.sing(200, [lead])
  trial.sing(300, [0, 0, 0, 6])
  trial.rest(40, [0, 0, 0, 6])
  expect trial.sing(100, [0, 0, 0, 6]) == Passage { received: 100 }
}

test "the extremes of the settings carry a voice" {
  settings = Settings {
    sample_rate: each(8_000, 44_100, 384_000),
    frame_size: each(1, 1_000),
    slot_count: each(4, 1_024),
    rest_level: each(0, 32_767),
  }

  var buffer = Buffer.new(settings), out = List.filled(settings.frame_size, i16(0)), received = 0
  samples = List.filled(settings.frame_size, i16(-32_768))
  for number in 0..600 {
    if number % 10 != 5 { expect buffer.put(u16(number), samples) == :stored }
    if buffer.draw(edit out) is :received(_) { received += 1 }
  }

  turns = 600 - settings.starting_delay()
  expect received == turns - (turns + 4) / 10
}

test "a voice plays right up to the limit of the counts" {
  var trial = small_trial()
  first = count_limit - 20
  trial.buffer.start_at(first)
  for number in first..count_limit { expect trial.put(number) != :late }
  trial.run_to(23)
  expect trial.played() == List.filled_by(14, i => first - lap + i)
  expect trial.buffer.is_worn_out()
}

test "the time without a rest is exact over more frames than a second has samples" {
  var trial =
    Trial.new(loud, settings: Settings { sample_rate: 11_025, frame_size: 3, slot_count: 4 })
  trial.sing(30_002)
  expect trial.buffer.time_without_rest().micros() == 8_163_265
}
