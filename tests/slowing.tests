// A voice is soon heard again when its link slows, and other troubles aren't taken for that.
import jitter { Settings }
import random
import ./trials { Trial, any_limit, any_start, frames, is_every, loud, quiet, received }

// From frame 4,000, the link gets a tick slower with every so many frames, for 10 s.
fn ramp(frame: Int, frames_per_tick: Int) -> Int {
  (frame - 4_000).clamp(0, 3_750) / frames_per_tick
}

test "most of a voice is heard while its link slows gradually, and the lag then comes down" {
  var trial = Trial.new(each(:song, quiet))
  rate = each(25, 50)
  for frame in 0..15_000 { trial.send(frame, ramp(frame, rate)) }
  trial.run_to(15_000)
  expect trial.played_among(4_000, 3_750) >= 2_800 and trial.longest_silence() <= 38
  expect trial.buffer.delay() == frames(1)
}

test "most of a voice is heard while a link with stragglers slows, with or without a limit" {
  (rate, limit) = each((50, some(10)), (25, some(30)), (50, none), (25, none))
  var trial = Trial.new(each(:song, quiet), limit)
  for frame in 0..15_000 {
    trial.send(frame, ramp(frame, rate) + 6 * Int(is_every(10, frame)))
  }

  trial.run_to(15_000)
  expect trial.played_among(4_000, 3_750) >= 2_800 and trial.longest_silence() <= 38
}

test "a stall costs no lag" {
  var trial = Trial.new(:song)
  for frame in 0..8_000 {
    trial.send(frame, if frame < 4_000 { 0 } else { max(4_150 - frame, 0) })
  }

  expect trial.run_to(4_152) == received(4_150)
  trial.run_to(8_000)
  expect trial.stretches() == 0
}

// The links slow by 10 to 250 ms a second, and have stragglers and late repeats.
test "any link that slows gradually has only brief gaps, and keeps within its limit" (seed: Int) {
  set_time_limit(120s)
  var rng = random.new(seed)
  (limit, start) = (any_limit(edit rng), any_start(edit rng))
  (rate, nth, straggle) = (rng.between(4, 100), rng.between(10, 50), [0, 6, 75][rng.below(3)])
  var trial = Trial.new(:song, limit)
  for frame in 0..start + 1_500 {
    ticks_late = max(frame - start, 0) / rate
    trial.send(frame, ticks_late + straggle * Int(is_every(nth, frame)))
    if rng.below(10) == 0 { trial.send(frame, ticks_late + straggle + rng.below(200)) }
  }

  for tick in start..=start + 1_500 {
    if trial.run_to(tick) is :received(_) and limit is some(ms) {
      frame = tick - 1 - trial.lag()
      link_lag = max(frame - start, 0) / rate
      expect trial.lag() - link_lag <= max(ms * 48 / 128, 1)
    }
  }

  expect trial.longest_silence() <= 38
  if rate >= 25 { expect trial.played_among(start, 1_400) > 700 }
}

test "most of a voice is heard while a link with a little jitter slows" (seed: Int) {
  set_time_limit(120s)
  var rng = random.new(seed), trial = Trial.new(:song, each(none, some(30)))
  (start, rate) = (any_start(edit rng), rng.between(25, 100))
  for frame in 0..start + 1_500 {
    trial.send(frame, max(frame - start, 0) / rate + rng.below(3))
  }

  trial.run_to(start + 1_500)
  expect trial.played_among(start, 1_400) > 700
}

// The backlog comes all at once, evenly or in bursts.
test "no stall of 8 ms or more costs any lag, if its backlog comes within 125 ms" (seed: Int) {
  set_time_limit(120s)
  var rng = random.new(seed), trial = Trial.new(:song, any_limit(edit rng))
  (start, stall) = (any_start(edit rng), rng.between(3, 300))
  (drain, ticks_per_burst) = (rng.below(47), rng.between(1, 20))
  for frame in 0..start + 600 {
    held = frame - start
    drained = held * drain / (stall + drain) / ticks_per_burst * ticks_per_burst
    trial.send(frame, if held < 0 { 0 } else { max(stall + drained - held, 0) })
  }

  trial.run_to(start + 600)
  expect trial.stretches() == 0 and trial.lag() == 1 and trial.buffer.jitter() == 0s
}

test "jitter that makes most packets late isn't followed beyond a limit" {
  var rng = random.new(1), trial = Trial.new(:song, 10)
  spread = each(7, 11, 21)
  for frame in 0..10_000 { trial.send(frame, rng.below(spread)) }
  for tick in 2_000..=10_000 {
    trial.run_to(tick)
    expect trial.lag() <= 3
  }
}

test "a limit doesn't lengthen the dropout after a change of route" {
  var trial = Trial.new(:song, each(none, some(30)))
  for frame in 0..6_000 { trial.send(frame, 20 * Int(frame >= 4_000)) }
  trial.run_to(6_000)
  expect trial.longest_silence() <= 155
}

test "a slower route gets the starting delay for 8 s, or the limit if that's less" {
  (limit, delay) = each((none, 8), (some(10), 3))
  var trial = Trial.new(:song, limit)
  trial.stream_to(4_000)
  for tick in [4_500, 6_500] {
    trial.stream_to(tick, [20])
    expect trial.buffer.jitter() == frames(7) and trial.buffer.delay() == frames(delay)
  }

  trial.stream_to(8_000, [20])
  expect trial.buffer.jitter() == 0s and trial.buffer.delay() == frames(1)
}

// The dropout is the step with no packets, a wait, and then the step again in stretches.
test "any slower route is followed within 200 ms, whatever the limit" (seed: Int) {
  set_time_limit(120s)
  var rng = random.new(seed), trial = Trial.new(:song, any_limit(edit rng))
  (start, step, spread) = (any_start(edit rng), rng.between(2, 200), rng.between(1, 3))
  for frame in 0..start + 1_000 {
    trial.send(frame, step * Int(frame >= start) + rng.below(spread))
  }

  trial.run_to(start + 1_000)
  expect trial.longest_silence() <= 2 * step + 75
}

// With no limit, the estimate takes two whole blocks of 125 ms to see it, at the least.
test "with frames of any length, a slower route is followed in about 250 ms under a limit" {
  settings = Settings { sample_rate: 8_000, frame_size: each(80, 160, 200, 512, 1_000, 3_000) }
  var trial = Trial.new(loud, 1, settings)
  step = each(2, 3, 20)
  for frame in 0..300 { trial.send(frame, step * Int(frame >= 100)) }
  trial.run_to(300)
  silent = trial.drawn[100..].count(drawn => drawn is not :received(_))
  expect silent <= 2 * step + 2 * settings.frames_in(125ms)
}

test "a link that's much slower for under 125 ms costs no lag" {
  var trial = Trial.new(:song, each(none, some(30)))
  (step, length) = (each(4, 20), each(10, 30, 46))
  for frame in 0..5_000 {
    trial.send(frame, step * Int(4_000 <= frame < 4_000 + length))
  }

  trial.run_to(5_000)
  expect trial.stretches() == 0
}
