// Frames of 10 ms, so the first packet waits for two ticks.
const small = Settings { sample_rate: 8_000, frame_size: 80, slot_count: 16 }

// A frame of singing whose samples say which one it is.
fn sung(number: Int) -> [i16; 80] { [i16(1_000 + number % 30_000); 80] }

fn Buffer.tick(edit self) -> Drawn {
  var out = [i16(0); 80]
  @draw(edit out)
}

// Draws some frames, and returns the sequence numbers of those that were received.
fn Buffer.hear(edit self, ticks: Int) -> List<Int> {
  var heard = List<Int>()
  for _ in 0..ticks {
    if @tick() is :received(position) { heard.push(position % lap) }
  }

  heard
}

test "there's silence until a packet arrives" {
  var buffer = Buffer.new(small), out = sung(0)
  expect buffer.draw(edit out) == :waiting
  expect out == [0; 80]
}

test "shuffled and repeated packets play once and in order, across the wrap" {
  var buffer = Buffer.new(small)
  for sequence in [u16(0), 65_534, 1, 0, 65_535, 2, 65_534] { buffer.put(sequence, sung(0)) }
  expect buffer.hear(10) == [65_534, 65_535, 0, 1, 2]
}

test "a frame plays as it was sung" {
  var buffer = Buffer.new(small), out = [i16(0); 80]
  buffer.put(5, sung(5))
  buffer.put(6, sung(6))
  expect buffer.hear(3) == [5]
  expect buffer.draw(edit out) == :received(lap + 6)
  expect out == sung(6)
}

test "a packet that missed its turn never plays" {
  var buffer = Buffer.new(small)
  buffer.put(0, sung(0))
  buffer.put(2, sung(2))
  expect buffer.hear(3) == [0]
  expect buffer.tick() == :concealed(lap + 1)
  expect buffer.put(1, sung(1)) == :late
  expect buffer.hear(40) == [2]
}

test "a missing frame is a faded continuation" {
  var buffer = Buffer.new(small), out = [i16(0); 80]
  for sequence in u16(0)..4 { buffer.put(sequence, sung(0)) }
  expect buffer.hear(6) == [0, 1, 2, 3]
  expect buffer.draw(edit out) == :concealed(lap + 4)
  expect out[0] == 1_000 and out[79] == 753
}

test "a packet of the wrong size is refused, and doesn't start the stream" {
  var buffer = Buffer.new(small)
  size = each(0, 79, 81)
  expect buffer.put(0, List.filled(size, i16(1))) fails WrongSize { expected: 80, found: size }
  expect buffer.tick() == :waiting
}

test "a steady voice plays every frame, lap after lap" {
  var buffer = Buffer.new(Settings { ..small, frame_size: 1 }), out = [i16(0)]
  for number in 0..2 * lap + 100 {
    expect buffer.put(u16.wrap(number), sung(number)[..1]) == :stored
    drawn = buffer.draw(edit out)
    if number >= 100 {
      expect drawn == :received(lap + number - 8) and out[0] == sung(number - 8)[0]
    }
  }
}

test "jitter is measured from first copies, whether or not they're in time" {
  var buffer = Buffer.new(small)
  for number in 0..100 {
    if number % 2 == 0 { buffer.put(u16(number), sung(number)) }
    if number % 2 == 0 and number >= 6 { buffer.put(u16(number - 5), sung(number - 5)) }
    _ = buffer.tick()
  }

  expect buffer.jitter() == 50ms
}

test "echoes of old packets don't count as jitter" {
  var buffer = Buffer.new(small)
  echo = each(5, 15, 16, 100)
  for number in 0..1_000 {
    buffer.put(u16(number), sung(number))
    if number >= 200 {
      expect buffer.put(u16(number - echo), sung(number - echo)) != :stored
    }

    _ = buffer.tick()
  }

  expect buffer.jitter() == 0ms
}
