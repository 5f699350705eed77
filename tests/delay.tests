// What `delay()` reads after a stray, in an outage and when draws are missed.
import jitter { Settings }
import random
import ./trials { Trial, any_limit, frames, loud, quiet }

test "the delay reads zero while a voice is far behind the packet that began the buffer" {
  var trial = Trial.new(:song)
  trial.send(20_000, -20_000)
  for frame in 0..2_000 { trial.send(frame, 0) }
  trial.run_to(each(750, 2_000))
  expect trial.played() == [20_000] and trial.buffer.delay() == 0s
}

// The voice is left behind by the first packet, by strays that pass for a voice, or by its link.
test "the delay reads zero whenever only late packets have come for over a second" (seed: Int) {
  set_time_limit(120s)
  var rng = random.new(seed)
  limit = any_limit(edit rng)
  var trial = Trial.new(if rng.below(2) == 0 { :song } else { quiet }, limit)
  (lead, rate, spread) = (rng.between(1_000, 30_000), rng.between(1, 4), rng.between(1, 10))
  cause = each(:first_packet, :strays, Cause.slowing)
  if cause == :first_packet { trial.send(lead, -lead) }
  if cause == :strays {
    for frame in 150 + lead..154 + lead { trial.send(frame, -lead) }
  }

  for frame in 0..1_000 {
    if cause == :strays and 100 <= frame < 160 { continue }
    trial.send(frame, rng.below(spread) + if cause == :slowing { frame / rate } else { 0 })
  }

  for tick in 1..=1_000 {
    trial.run_to(tick)
    if trial.late_since is some(since) and tick - since > 400 { expect trial.buffer.delay() == 0s }
  }
}

type Cause = first_packet | strays | slowing

test "an outage leaves the delay as it was" {
  var trial = Trial.new(:song)
  for frame in 0..100 { trial.send(frame, 0) }
  trial.run_to(2_000)
  expect trial.buffer.delay() == frames(8)
}

test "a stray that begins the buffer leaves the delay as it was for just a second" {
  var trial = Trial.new()
  trial.put(20_000)
  trial.stream_to(374)
  expect trial.buffer.delay() == frames(8)
  trial.stream_to(375)
  expect trial.buffer.delay() == 0s
}

test "a listener's missed draws count as jitter, and raise the delay for 8 s" {
  var trial = Trial.new()
  for frame in 0..7_500 { trial.send(frame, 0) }
  trial.run_to(4_000)
  expect trial.buffer.delay() == frames(1)
  trial.miss_draws(38)
  for (tick, delay) in [(5_000, 39), (6_500, 39), (7_500, 1)] {
    trial.run_to(tick)
    expect trial.buffer.delay() == frames(delay)
  }
}

// Frames of 25 ms, so the ring can hold enough to play on for over a second.
test "the delay reads zero a second after a late packet, even while waiting frames play" {
  var trial = Trial.new(loud, settings: Settings { sample_rate: 8_000, frame_size: 200 })
  for frame in 0..100 { trial.put(frame) }
  trial.run_to(each(10..15))
  delay = trial.buffer.delay()
  expect delay > 0s and trial.put(-1) == :late
  trial.run_to(trial.tick + 39)
  expect trial.buffer.delay() == delay
  expect trial.run_to(trial.tick + 1) is :received(_) and trial.buffer.delay() == 0s

  // It's back as soon as a packet is stored, with no draw.
  expect trial.put(100) == :stored and trial.buffer.delay() == delay
}
