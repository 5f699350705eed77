// Limiting a voice's delay. At the default settings, 8 or 10 ms is three frames.
import jitter { Buffer, DelayLimit, Settings }
import ./trials { Trial, concealed, frames, is_every, loud, quiet, received }

fn stretched_ticks(trial: Trial) -> List<Int> {
  List.filled_by(trial.tick, i => i + 1).filter(tick => trial.drawn[tick - 1] == :stretched)
}

test "a limit reads back as given, and the first packet waits no longer" {
  (ms, wait) = each((1, 1), (7, 2), (8, 3), (10, 3), (21, 7), (22, 8), (60_000, 8))
  var trial = Trial.new(quiet, ms)
  expect trial.buffer.delay_limit_ms() == ms
  expect trial.stream_to(wait + 1) == received(0)
  expect trial.buffer.delay() == frames(wait) and trial.buffer.jitter() == frames(7)
}

test "a new buffer has no limit, and nor has one whose limit was removed" {
  expect Buffer.new().delay_limit_ms() is none
  var trial = Trial.new(quiet, each(none, some(10)))
  trial.buffer.remove_delay_limit()
  expect trial.buffer.delay_limit_ms() is none
  expect trial.stream_to(9) == received(0)
}

test "a limit is from 1 to 60,000 ms" { expect DelayLimit.of(each(-1, 0, 60_001)) is none }

test "the first packet after a jump waits no longer than the limit" {
  (limit, tick) = each((some(10), 207), (none, 212))
  var trial = Trial.new(quiet, limit)
  trial.stream_to(100)
  trial.run_to(200)
  trial.lead = 4_800
  expect trial.stream_to(tick - 1) == concealed(5_002)
  expect trial.stream_to(tick) == received(5_003)
}

test "the first packet after a jump waits less if the frames before it are passed over" {
  (limit, tick) = each((some(10), 201), (none, 206))
  var trial = Trial.new(quiet, limit)
  trial.stream_to(100)
  trial.run_to(200)
  for frame in 5_000..5_080 { trial.put(frame) }
  expect trial.run_to(tick) == received(5_003)
}

// Frames 9, 19, 29 and so on each come six draws later than usual.
fn with_stragglers(limit: DelayLimit?) -> Trial {
  var trial = Trial.new(quiet, limit)
  for frame in 0..4_500 {
    if not is_every(10, frame) { trial.send(frame, 0) }
  }

  for frame in 9..4_500 by 10 { trial.send(frame, 6) }
  trial.run_to(4_500)
  trial
}

test "packets that are too slow for the limit are late, and still count as jitter" {
  trial = with_stragglers(10)
  expect trial.late == List.filled_by(449, i => 10 * i + 9)
  expect trial.late.all(frame => trial.drawn[frame + 3] == concealed(frame))
  expect stretched_ticks(trial).is_empty()
  expect trial.buffer.delay() == frames(3) and trial.buffer.jitter() == frames(6)
}

test "with no limit, the same packets are waited for" {
  trial = with_stragglers(none)
  expect trial.late.is_empty()
  expect trial.buffer.delay() == frames(7) and trial.buffer.jitter() == frames(6)
}

test "once a limit is removed or raised, the same rest is stretched" {
  (limit, delay) = each((none, 8), (some(14), 5))
  var trial = Trial.new()
  trial.stream_to(100)
  trial.buffer.set_delay_limit_ms(8)
  trial.stream_to(200)
  if limit is some(ms) {
    trial.buffer.set_delay_limit_ms(ms)
  } else {
    trial.buffer.remove_delay_limit()
  }

  expect trial.buffer.delay_limit_ms() == limit
  expect trial.stream_to(201 + delay - 3) == received(197)
  expect stretched_ticks(trial) == List.filled_by(delay - 3, i => 201 + i)
  expect trial.buffer.delay() == frames(delay)
}

test "lowering the limit sheds the excess in one draw, and retuning then goes on as usual" {
  var trial = Trial.new()
  expect trial.stream_to(100) == received(91)
  trial.buffer.set_delay_limit_ms(8)
  expect trial.buffer.delay() == frames(8)
  expect trial.stream_to(101) == received(97)
  expect trial.buffer.delay() == frames(3)
  expect trial.stream_to(102) == received(98)
  trial.stream_to(4_500)
  expect trial.buffer.delay() == frames(1)
}

// The limit is three frames, and frames 200 to 210 all come before draw 201.
fn after_speeding_up() -> Trial {
  var trial = Trial.new(quiet, 10)
  trial.stream_to(200)
  for frame in 200..210 { trial.put(frame) }
  trial.lead = 10
  trial
}

test "when the link speeds up, the excess is shed as soon as it's reported" {
  var trial = after_speeding_up()
  expect trial.stream_to(235) == received(231)
  expect trial.buffer.delay() == frames(13)
  expect trial.stream_to(236) == received(242)
  expect trial.buffer.delay() == frames(3)
}

test "setting or removing a limit ends no rest or room check" {
  var trial = Trial.new()
  trial.buffer.start_room_check(1_000)
  trial.stream_to(100)
  expect trial.buffer.time_without_rest() == 0s
  trial.buffer.set_delay_limit_ms(8)
  if each(false, true) { trial.buffer.remove_delay_limit() }
  trial.stream_to(101)
  expect trial.buffer.time_without_rest() == 0s
  trial.stream_to(767)
  expect trial.buffer.room_check() == :listening
  trial.stream_to(768)
  expect trial.buffer.room_check() == :succeeded(40, 128)
}

test "no singing is shed, so the excess waits for a rest" {
  var trial = Trial.new(loud)
  trial.stream_to(100)
  trial.buffer.set_delay_limit_ms(8)
  expect trial.stream_to(200) == received(191)

  // Frames 200 to 237 make a rest.
  trial.sound = quiet
  expect trial.stream_to(246) == received(237)
  expect trial.stream_to(247) == received(243)
}

test "shedding stops 20 ms short of a note that has arrived" {
  (note, frame) = each((240, 232), (241, 233), (245, 237))
  var trial = after_speeding_up()
  trial.stream_to(note - 10)
  trial.sound = loud
  expect trial.stream_to(236) == received(frame)
}

test "shedding can cut the soft start of a note that hasn't arrived" {
  var trial = Trial.new(loud)
  trial.stream_to(500)
  trial.buffer.set_delay_limit_ms(1)
  trial.stream_to(1_000)
  trial.sound = :peak(0)
  trial.stream_to(1_041)
  trial.sound = :peak(100)
  expect trial.stream_to(1_046) == received(1_037)
  expect trial.stream_to(1_047) == received(1_045)

  // The note's first loud frame comes only after that.
  trial.stream_to(1_048)
  trial.sound = loud
  expect trial.stream_to(1_050) == received(1_048)
}

test "a missing frame keeps its turn, and a later draw sheds what's left" {
  var trial = Trial.new()
  trial.stream_to(95)
  trial.run_to(96)
  trial.stream_to(100)
  trial.buffer.set_delay_limit_ms(8)
  trial.stream_to(104)
  expect trial.drawn[100..] == [received(94), concealed(95), received(99), received(100)]
  expect trial.buffer.delay() == frames(3)
}

test "frames that went beyond a level while they waited aren't shed" {
  var trial = Trial.new()
  trial.stream_to(100)
  trial.buffer.set_rest_level(39)
  trial.buffer.set_rest_level(128)
  trial.buffer.set_delay_limit_ms(8)
  expect trial.stream_to(146) == received(137)
  expect trial.stream_to(147) == received(143)
}

test "a draw sheds only down to the limit, though the aim is lower" {
  var trial = Trial.new(loud)
  trial.stream_to(4_000)
  trial.sound = quiet
  trial.buffer.set_delay_limit_ms(8)
  trial.stream_to(4_050)
  expect trial.drawn[4_045..] == [4_037, 4_043, 4_045, 4_047, 4_048].map(received)
}

test "a limit that's set after the first packet has come doesn't shorten its wait" {
  var trial = Trial.new()
  trial.stream_to(1)
  trial.buffer.set_delay_limit_ms(8)
  expect trial.stream_to(9) == received(0)
}

test "the largest ring is shed in one draw" {
  set_time_limit(120s)
  var trial =
    Trial.new(quiet, 1, Settings { sample_rate: 384_000, frame_size: 1, slot_count: 32_768 })
  trial.stream_to(47_999)

  // These fill the ring, just before the draw that reports the delay afresh.
  for frame in 47_999..80_383 { expect trial.put(frame) == :stored }
  expect trial.run_to(48_000) == received(47_999 - 384)
  expect trial.run_to(48_001) == received(80_383 - 384)
  expect trial.buffer.delay() == 1ms
}

test "a stretch doesn't go beyond the limit while the link's speeding up is still to be reported" {
  var trial = after_speeding_up()
  trial.stream_to(each(205, 234))
  trial.buffer.set_delay_limit_ms(14)
  trial.stream_to(300)
  expect stretched_ticks(trial).is_empty() and trial.buffer.delay() == frames(5)
}
