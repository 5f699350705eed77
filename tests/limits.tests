// Limiting a voice's delay. A `Singer` has the default settings, so 8 or 10 ms is three frames.
import jitter { Buffer, DelayLimit, Drawn, Settings }

// Frames 0, 1, 2 and so on are put one before each draw, and draws are counted from 1.
type Singer {
  buffer: Buffer = Buffer.new(),
  next_frame: Int = 0,
  late: List<Int> = [],
  drawn: List<Drawn> = [],
}

fn limited_to(limit: DelayLimit?) -> Singer {
  var singer = Singer {}
  if limit is some(ms) { singer.buffer.set_delay_limit_ms(ms) }
  singer
}

fn Singer.put(edit self, frame: Int, peak: i16 = 40) {
  if @buffer.put(u16(frame), [peak; 128]) == :late { @late.push(frame) }
}

fn Singer.put_next(edit self, peak: i16 = 40) {
  @put(@next_frame, peak)
  @next_frame += 1
}

fn Singer.draw(edit self) {
  var out = [i16(0); 128]
  @drawn.push(@buffer.draw(edit out))
}

// Returns what that draw gave.
fn Singer.run_to(edit self, draw: Int, peak: i16 = 40) -> ignorable Drawn {
  while @drawn.size < draw {
    @put_next(peak)
    @draw()
  }

  @drawn[draw - 1]
}

fn Singer.stretched_draws(self) -> List<Int> {
  List.filled_by(@drawn.size, i => i + 1).filter(draw => @drawn[draw - 1] == :stretched)
}

fn played(frame: Int) -> Drawn { :received(65_536 + frame) }

fn concealed(frame: Int) -> Drawn { :concealed(65_536 + frame) }

fn frames(count: Int) -> Duration { 1s * count * 128 / 48_000 }

test "a limit reads back as given, and the first packet waits no longer" {
  (ms, wait) = each((1, 1), (7, 2), (8, 3), (10, 3), (21, 7), (22, 8), (60_000, 8))
  var singer = limited_to(ms)
  expect singer.buffer.delay_limit_ms() == ms
  expect singer.run_to(wait + 1) == played(0)
  expect singer.buffer.delay() == frames(wait) and singer.buffer.jitter() == frames(7)
}

test "a new buffer has no limit, and nor has one whose limit was removed" {
  expect Buffer.new().delay_limit_ms() is none
  var singer = limited_to(each(none, some(10)))
  singer.buffer.remove_delay_limit()
  expect singer.buffer.delay_limit_ms() is none
  expect singer.run_to(9) == played(0)
}

test "a limit is from 1 to 60,000 ms" { expect DelayLimit.of(each(-1, 0, 60_001)) is none }

test "the first packet after a jump waits no longer than the limit" {
  (limit, draw) = each((some(10), 207), (none, 212))
  var singer = limited_to(limit)
  singer.run_to(100)
  for _ in 0..100 { singer.draw() }
  singer.next_frame = 5_000
  expect singer.run_to(draw - 1) == concealed(5_002)
  expect singer.run_to(draw) == played(5_003)
}

// Frames 9, 19, 29 and so on each come six draws later than usual.
fn with_stragglers(limit: DelayLimit?) -> Singer {
  var singer = limited_to(limit)
  for frame in 0..4_500 {
    if frame % 10 != 9 { singer.put(frame) }
    if (frame - 6) % 10 == 9 { singer.put(frame - 6) }
    singer.draw()
  }

  singer
}

test "packets that are too slow for the limit are late, and still count as jitter" {
  singer = with_stragglers(10)
  expect singer.late == List.filled_by(449, i => 10 * i + 9)
  expect singer.late.all(frame => singer.drawn[frame + 3] == concealed(frame))
  expect singer.stretched_draws().is_empty()
  expect singer.buffer.delay() == frames(3) and singer.buffer.jitter() == frames(6)
}

test "with no limit, the same packets are waited for" {
  singer = with_stragglers(none)
  expect singer.late.is_empty()
  expect singer.buffer.delay() == frames(7) and singer.buffer.jitter() == frames(6)
}

test "once a limit is removed or raised, the same rest is stretched" {
  (limit, delay) = each((none, 8), (some(14), 5))
  var singer = Singer {}
  singer.run_to(100)
  singer.buffer.set_delay_limit_ms(8)
  singer.run_to(200)
  if limit is some(ms) {
    singer.buffer.set_delay_limit_ms(ms)
  } else {
    singer.buffer.remove_delay_limit()
  }

  expect singer.buffer.delay_limit_ms() == limit
  expect singer.run_to(201 + delay - 3) == played(197)
  expect singer.stretched_draws() == List.filled_by(delay - 3, i => 201 + i)
  expect singer.buffer.delay() == frames(delay)
}

test "lowering the limit sheds the excess in one draw, and retuning then goes on as usual" {
  var singer = Singer {}
  expect singer.run_to(100) == played(91)
  singer.buffer.set_delay_limit_ms(8)
  expect singer.buffer.delay() == frames(8)
  expect singer.run_to(101) == played(97)
  expect singer.buffer.delay() == frames(3)
  expect singer.run_to(102) == played(98)
  singer.run_to(4_500)
  expect singer.buffer.delay() == frames(1)
}

// The limit is three frames, and frames 200 to 210 all come before draw 201.
fn after_speeding_up() -> Singer {
  var singer = limited_to(10)
  singer.run_to(200)
  for _ in 0..10 { singer.put_next() }
  singer
}

test "when the link speeds up, the excess is shed as soon as it's reported" {
  var singer = after_speeding_up()
  expect singer.run_to(235) == played(231)
  expect singer.buffer.delay() == frames(13)
  expect singer.run_to(236) == played(242)
  expect singer.buffer.delay() == frames(3)
}

test "setting or removing a limit ends no rest or room check" {
  var singer = Singer {}
  singer.buffer.start_room_check(1_000)
  singer.run_to(100)
  expect singer.buffer.time_without_rest() == 0s
  singer.buffer.set_delay_limit_ms(8)
  if each(false, true) { singer.buffer.remove_delay_limit() }
  singer.run_to(101)
  expect singer.buffer.time_without_rest() == 0s
  singer.run_to(767)
  expect singer.buffer.room_check() == :listening
  singer.run_to(768)
  expect singer.buffer.room_check() == :succeeded(40, 128)
}

test "no singing is shed, so the excess waits for a rest" {
  var singer = Singer {}
  singer.run_to(100, peak: 5_000)
  singer.buffer.set_delay_limit_ms(8)
  expect singer.run_to(200, peak: 5_000) == played(191)

  // Frames 200 to 237 make a rest.
  expect singer.run_to(246) == played(237)
  expect singer.run_to(247) == played(243)
}

test "shedding stops 20 ms short of a note that has arrived" {
  (note, frame) = each((240, 232), (241, 233), (245, 237))
  var singer = after_speeding_up()
  singer.run_to(note - 10)
  expect singer.run_to(236, peak: 5_000) == played(frame)
}

test "a missing frame keeps its turn, and a later draw sheds what's left" {
  var singer = Singer {}
  singer.run_to(95)
  singer.next_frame += 1
  singer.draw()
  singer.run_to(100)
  singer.buffer.set_delay_limit_ms(8)
  singer.run_to(104)
  expect singer.drawn[100..] == [played(94), concealed(95), played(99), played(100)]
  expect singer.buffer.delay() == frames(3)
}

test "frames that went beyond a level while they waited aren't shed" {
  var singer = Singer {}
  singer.run_to(100)
  singer.buffer.set_rest_level(39)
  singer.buffer.set_rest_level(128)
  singer.buffer.set_delay_limit_ms(8)
  expect singer.run_to(146) == played(137)
  expect singer.run_to(147) == played(143)
}

test "a draw sheds only down to the limit, though the aim is lower" {
  var singer = Singer {}
  singer.run_to(4_000, peak: 5_000)
  singer.buffer.set_delay_limit_ms(8)
  singer.run_to(4_050)
  expect singer.drawn[4_045..] == [4_037, 4_043, 4_045, 4_047, 4_048].map(played)
}

test "a limit that's set after the first packet has come doesn't shorten its wait" {
  var singer = Singer {}
  singer.run_to(1)
  singer.buffer.set_delay_limit_ms(8)
  expect singer.run_to(9) == played(0)
}

test "the largest ring is shed in one draw" {
  set_time_limit(120s)
  var buffer = Buffer.new(Settings { sample_rate: 384_000, frame_size: 1, slot_count: 32_768 })
  var out = [i16(0)]
  buffer.set_delay_limit_ms(1)
  for frame in 0..47_999 {
    buffer.put(u16.wrap(frame), [i16(40)])
    buffer.draw(edit out)
  }

  // These fill the ring, just before the draw that reports the delay afresh.
  for frame in 47_999..80_383 { expect buffer.put(u16.wrap(frame), [i16(40)]) == :stored }
  expect buffer.draw(edit out) == played(47_999 - 384)
  expect buffer.draw(edit out) == played(80_383 - 384)
  expect buffer.delay() == 1ms
}

test "a stretch doesn't go beyond the limit while the link's speeding up is still to be reported" {
  var singer = after_speeding_up()
  singer.run_to(each(205, 234))
  singer.buffer.set_delay_limit_ms(14)
  singer.run_to(300)
  expect singer.stretched_draws().is_empty() and singer.buffer.delay() == frames(5)
}
