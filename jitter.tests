// Frames of 10 ms, so the first packet waits for two ticks.
const small = Settings { sample_rate: 8_000, frame_size: 80, slot_count: 16 }

// A frame of singing whose samples say which one it is.
fn sung(number: Int) -> [i16; 80] { [i16(1_000 + number % 30_000); 80] }

fn Buffer.tick(edit self) -> Drawn {
  var out = [i16(0); 80]
  @draw(edit out)
}

// Draws some frames, and returns the sequence numbers of those that were received.
fn Buffer.hear(edit self, ticks: Int) -> List<Int> {
  var heard = List<Int>()
  for _ in 0..ticks {
    if @tick() is :received(position) { heard.push(position % lap) }
  }

  heard
}

test "there's silence until a packet arrives" {
  var buffer = Buffer.new(small), out = sung(0)
  expect buffer.draw(edit out) == :waiting
  expect out == [0; 80]
}

test "shuffled and repeated packets play once and in order, across the wrap" {
  var buffer = Buffer.new(small)
  for sequence in [u16(0), 65_534, 1, 0, 65_535, 2, 65_534] { buffer.put(sequence, sung(0)) }
  expect buffer.hear(10) == [65_534, 65_535, 0, 1, 2]
}

test "a frame plays as it was sung" {
  var buffer = Buffer.new(small), out = [i16(0); 80]
  buffer.put(5, sung(5))
  buffer.put(6, sung(6))
  expect buffer.hear(3) == [5]
  expect buffer.draw(edit out) == :received(lap + 6)
  expect out == sung(6)
}

test "a packet that missed its turn never plays" {
  var buffer = Buffer.new(small)
  buffer.put(0, sung(0))
  buffer.put(2, sung(2))
  expect buffer.hear(3) == [0]
  expect buffer.tick() == :concealed(lap + 1)
  expect buffer.put(1, sung(1)) == :late
  expect buffer.hear(40) == [2]
}

test "a missing frame is a faded continuation" {
  var buffer = Buffer.new(small), out = [i16(0); 80]
  for sequence in u16(0)..4 { buffer.put(sequence, sung(0)) }
  expect buffer.hear(6) == [0, 1, 2, 3]
  expect buffer.draw(edit out) == :concealed(lap + 4)
  expect out[0] == 1_000 and out[79] == 753
}

test "a packet of the wrong size is refused, and doesn't start the stream" {
  var buffer = Buffer.new(small)
  size = each(0, 79, 81)
  expect buffer.put(0, List.filled(size, i16(1))) fails WrongSize { expected: 80, found: size }
  expect buffer.tick() == :waiting
}

test "a steady voice plays every frame, lap after lap" {
  var buffer = Buffer.new(Settings { ..small, frame_size: 1 }), out = [i16(0)]
  for number in 0..2 * lap + 100 {
    expect buffer.put(u16.wrap(number), sung(number)[..1]) == :stored
    drawn = buffer.draw(edit out)
    if number >= 100 {
      expect drawn == :received(lap + number - 8) and out[0] == sung(number - 8)[0]
    }
  }
}

test "jitter is measured from first copies, whether or not they're in time" {
  var buffer = Buffer.new(small)
  for number in 0..100 {
    if number % 2 == 0 { buffer.put(u16(number), sung(number)) }
    if number % 2 == 0 and number >= 6 { buffer.put(u16(number - 5), sung(number - 5)) }
    _ = buffer.tick()
  }

  expect buffer.jitter() == 50ms
}

test "echoes of old packets don't count as jitter" {
  var buffer = Buffer.new(small)
  echo = each(5, 15, 16, 100)
  for number in 0..1_000 {
    buffer.put(u16(number), sung(number))
    if number >= 200 {
      expect buffer.put(u16(number - echo), sung(number - echo)) != :stored
    }

    _ = buffer.tick()
  }

  expect buffer.jitter() == 0ms
}

test "nor does the repeat of a packet that was late" {
  var buffer = Buffer.new(small)
  for number in 0..200 {
    if number % 10 != 0 { buffer.put(u16(number), sung(number)) }
    if number % 10 == 4 and number > 10 { buffer.put(u16(number - 4), sung(number - 4)) }
    if number % 10 == 7 and number > 10 { buffer.put(u16(number - 7), sung(number - 7)) }
    _ = buffer.tick()
  }

  expect buffer.jitter() == 40ms
}

test "a straggler counts as jitter only if it's less than half a ring behind" {
  var buffer = Buffer.new(small)
  (behind, jitter) = each((7, 70ms), (8, 0ms))
  for number in 0..1_000 {
    if number % 10 != 5 { buffer.put(u16(number), sung(number)) }
    if number >= behind and (number - behind) % 10 == 5 {
      expect buffer.put(u16(number - behind), sung(number - behind)) == :late
    }

    _ = buffer.tick()
  }

  expect buffer.jitter() == jitter
}

// A singer whose frames reach a buffer over a link that the test controls.
type Session {
  buffer: Buffer = Buffer.new(Settings { ..small, slot_count: 32 }),
  now: Int = 0,
  in_flight: List<Packet> = [],
}

data Packet { number: Int, is_sung: Bool, arrives: Int }

// What was drawn during a passage.
data Passage { received: Int = 0, concealed: Int = 0, stretched: Int = 0 }

// Sends a frame on each tick. The frames take each of the transits in turn.
fn Session.pass(edit self, ticks: Int, is_sung: Bool, transits: [Int]) -> ignorable Passage {
  var passage = Passage {}
  for _ in 0..ticks {
    @in_flight.push(Packet {
      number: @now,
      is_sung,
      arrives: @now + transits[@now % transits.size],
    })

    for packet in @in_flight.filter(packet => packet.arrives == @now) {
      samples = if packet.is_sung { sung(packet.number) } else { [i16(9); 80] }
      @buffer.put(u16.wrap(packet.number), samples)
    }

    now = @now
    @in_flight.retain(packet => packet.arrives > now)
    match @buffer.tick() {
      :received(_) => passage.received += 1
      :concealed(_) => passage.concealed += 1
      :stretched => passage.stretched += 1
      :waiting => {}
    }

    @now += 1
  }

  passage
}

fn Session.sing(edit self, ticks: Int, transits: [Int]) -> ignorable Passage {
  @pass(ticks, true, transits)
}

fn Session.rest(edit self, ticks: Int, transits: [Int]) -> ignorable Passage {
  @pass(ticks, false, transits)
}

test "jitter that begins during a phrase is met in the next rest" {
  var session = Session {}
  session.sing(10, [0])
  expect session.sing(200, [0, 0, 0, 6]) == Passage { received: 150, concealed: 50 }
  expect session.buffer.delay() == 20ms
  expect session.rest(40, [0, 0, 0, 6]).stretched == 5
  expect session.buffer.delay() == 70ms
  expect session.sing(200, [0, 0, 0, 6]) == Passage { received: 200 }
}

test "when jitter dies down, the delay waits for a rest and then falls" {
  var session = Session {}
  session.rest(100, [0, 0, 0, 6])
  expect session.sing(1_500, [0]) == Passage { received: 1_500 }
  expect session.buffer.delay() == 70ms and session.buffer.jitter() == 0ms
  expect session.rest(40, [0]) == Passage { received: 40 }
  expect session.buffer.delay() == 10ms
}

test "the stops in a word aren't retuned" {
  var session = Session {}
  session.rest(100, [0, 0, 0, 6])
  for _ in 0..100 {
    session.sing(10, [0])
    session.rest(9, [0])
  }

  expect session.buffer.delay() == 70ms
}

test "a voice whose link slows for good comes back without waiting for a rest" {
  var session = Session {}
  slower = each(5, 30, 300)
  session.sing(100, [0])
  session.sing(2 * slower + 130, [slower])
  expect session.sing(100, [slower]) == Passage { received: 100 }
}

test "a voice is back at once after an outage, even one of more than a lap" {
  var session = Session {}
  session.sing(100, [0])
  outage = each(50, 40_000, 70_000)
  for _ in 0..outage { _ = session.buffer.tick() }
  session.now += outage
  expect session.sing(100, [0]) == Passage { received: 98, concealed: 2 }
}

test "a voice that overflows the ring is caught up with, after all that was held has played" {
  var buffer = Buffer.new(small), heard = List<Int>()
  backlog = each(20, 100, 1_000, 30_000)
  for number in 0..backlog { buffer.put(u16(number), sung(number)) }
  for number in backlog..backlog + 40 {
    buffer.put(u16(number), sung(number))
    heard.append(buffer.hear(1))
  }

  // The ring plays for 16 ticks, and fades for 4.
  expect heard == List.filled_by(14, i => i) + List.filled_by(18, i => backlog + 20 + i)
  expect buffer.delay() == 20ms
}

test "a voice beyond the ring is caught up with, though it's mixed with strays" {
  var buffer = Buffer.new(small), heard = List<Int>()
  buffer.put(0, sung(0))
  for number in 100..140 {
    buffer.put(u16(number), sung(number))
    for stray in [100 * number, 200 * number] { buffer.put(u16(stray), sung(0)) }
    heard.append(buffer.hear(1))
  }

  // The first frame has played after 3 ticks, and fades for 4.
  expect heard == [0] + List.filled_by(31, i => 107 + i)
}

test "a voice beyond the ring is caught up with, though an old packet keeps echoing" {
  var session = Session {}
  session.sing(100, [0])
  echo = each(u16(99), 10)
  session.now += 500
  for _ in 0..20 {
    session.buffer.put(echo, sung(0))
    session.sing(1, [0])
  }

  expect session.sing(100, [0]) == Passage { received: 100 }
}

test "a rest isn't stretched while the ring is half full" {
  var session = Session {}
  session.sing(each(100..113), [0, 0, 0, 9])
  session.rest(8, [0])

  // The link speeds up, and delivers 30 more frames of the rest at once.
  for number in session.now..session.now + 30 { session.buffer.put(u16(number), [i16(9); 80]) }
  for _ in 0..15 { expect session.buffer.tick() != :stretched }
}

test "a few strays from far ahead don't lead the buffer away, even in an outage" {
  var session = Session {}
  session.sing(100, [0])
  session.sing(20, [1_000])
  for number in u16(20_000)..20_003 { expect session.buffer.put(number, sung(0)) == :too_early }
  session.sing(2, [0])
  expect session.buffer.put(20_003, sung(0)) == :too_early
  expect session.sing(100, [0]) == Passage { received: 100 }
}

test "nor does one stray that's repeated, or several that are far apart" {
  var session = Session {}
  session.sing(100, [0])
  session.sing(20, [1_000])
  strays = each([u16(30_000); 4], [u16(9_000), 30_000, 17_000, 24_000])
  for number in strays { session.buffer.put(number, sung(0)) }
  expect session.sing(100, [0]) == Passage { received: 98, concealed: 2 }
}

test "a voice whose link speeds up by more than the ring comes back" {
  var session = Session {}
  session.sing(400, [200])
  session.sing(250, [0])
  expect session.sing(100, [0]) == Passage { received: 100 }
}

test "a voice comes back when it's so near the ring's end that only its slow packets fit" {
  var session = Session {}
  lead = each(30..38)
  session.sing(200, [lead])
  session.sing(300, [0, 0, 0, 6])
  session.rest(40, [0, 0, 0, 6])
  expect session.sing(100, [0, 0, 0, 6]) == Passage { received: 100 }
}

test "the extremes of the settings carry a voice" {
  settings = Settings {
    sample_rate: each(8_000, 44_100, 384_000),
    frame_size: each(1, 1_000),
    slot_count: each(4, 1_024),
    rest_level: each(0, 32_767),
  }

  var buffer = Buffer.new(settings), out = List.filled(settings.frame_size, i16(0)), received = 0
  samples = List.filled(settings.frame_size, i16(-32_768))
  for number in 0..600 {
    if number % 10 != 5 { expect buffer.put(u16(number), samples) == :stored }
    if buffer.draw(edit out) is :received(_) { received += 1 }
  }

  turns = 600 - settings.starting_delay()
  expect received == turns - (turns + 4) / 10
}

test "a voice plays right up to the limit of the counts" {
  var buffer = Buffer.new(small)
  first = count_limit - 20
  buffer.start_at(first)
  for number in first..count_limit { expect buffer.put(u16.wrap(number), sung(0)) != :late }
  expect buffer.hear(23) == List.filled_by(14, i => lap - 20 + i)
  expect buffer.is_worn_out()
}

test "the time without a rest is exact over more frames than a second has samples" {
  var buffer = Buffer.new(Settings { sample_rate: 11_025, frame_size: 3, slot_count: 4 })
  var out = [i16(0); 3]
  for number in 0..30_002 {
    buffer.put(u16(number), sung(number)[..3])
    buffer.draw(edit out)
  }

  expect buffer.time_without_rest().micros() == 8_163_265
}
