// After an overflow, a voice's own stragglers and repeats don't keep the rest of it out.
import jitter { Settings, SlotCount }
import random
import ./trials { Trial, any_limit, frames, is_every, quiet }

// Every so many frames come late, or come on time and are repeated late.
data Stragglers { nth: Int = 10, ticks_late: Int = 75, are_repeats: Bool = false }

fn Stragglers.send(self, edit trial: Trial, frame: Int, link_lag: Int = 0) {
  is_straggler = is_every(@nth, frame)
  if is_straggler { trial.send(frame, link_lag + @ticks_late) }
  if @are_repeats or not is_straggler { trial.send(frame, link_lag) }
}

test "a voice is accepted again after missed draws, and its lag comes down" {
  var (trial, stragglers, missed) = each(
    (Trial.new(:song), Stragglers {}, 150),
    (Trial.new(:song, limit: 30), Stragglers {}, 150),
    (Trial.new(:song), Stragglers { nth: 50, ticks_late: 100 }, 150),
    (Trial.new(:song), Stragglers { are_repeats: true }, 150),
    (Trial.new(:song, settings: Settings { slot_count: 16 }), Stragglers { ticks_late: 10 }, 16),
  )

  for frame in 0..16_000 { stragglers.send(edit trial, frame) }
  trial.run_to(4_000)
  trial.miss_draws(missed)
  trial.run_to(15_000)
  expect 4_000 < trial.last_too_early <= 4_900 and trial.buffer.delay() == frames(1)
}

test "a voice is accepted again after a detour that's longer than the ring, and its lag comes down" {
  var trial = Trial.new(:song)
  for frame in 0..16_000 {
    Stragglers {}.send(edit trial, frame, link_lag: 130 * Int(4_000 <= frame < 4_750))
  }

  trial.run_to(15_000)
  expect 4_750 < trial.last_too_early <= 5_705 and trial.buffer.delay() == frames(1)
}

// Up to half of the frames straggle or are repeated, by more than the buffer would wait. They're
// regular or random, and come singly or in bunches. The ring overflows by missed draws or a detour.
fn overflow_among_stragglers(seed: Int) {
  var rng = random.new(seed)
  slots = SlotCount(4 << rng.below(6))
  (limit, is_sung) = (any_limit(edit rng), rng.below(4) > 0)
  var trial = Trial.new(if is_sung { :song } else { quiet }, limit, Settings { slot_count: slots })
  (nth, is_regular, are_repeats) =
    (2 + rng.below(2 << rng.below(6)), rng.below(2) == 0, rng.below(3) == 0)
  (spread, bunch) = (1 + rng.below(min(slots / 4, 3)), [1, 1, 20][rng.below(3)])
  straggle = slots / 2 + 8 + rng.below(2 * slots)
  (lead, is_detour) = (slots + rng.below(2 * slots), rng.below(2) == 0)
  for frame in 0..7_300 {
    lag = rng.below(spread) + lead * Int(is_detour and 200 <= frame < 900)
    is_straggler = if is_regular { is_every(nth, frame) } else { rng.below(nth) == 0 }
    if is_straggler {
      trial.send(frame, (frame + lag + straggle).round_up(bunch) - frame)
    }

    if are_repeats or not is_straggler { trial.send(frame, lag) }
  }

  trial.run_to(900)
  if not is_detour { trial.miss_draws(lead) }
  trial.run_to(7_200)
  expect trial.last_too_early <= 900 + lead + 750

  // A rest can only be trimmed where two frames in a row have come.
  if nth > 2 {
    expect trial.buffer.delay().ms() <= (frames(1) * (spread + 1)).ms()
  }
}

test "any overflow is over within two seconds, whatever straggles" (seed: Int) {
  set_time_limit(120s)
  overflow_among_stragglers(seed)
}

test "an overflow is over in two seconds though a random half of the frames straggle or repeat" {
  overflow_among_stragglers(each(1_130_823_044_497_321, 95_407))
}

test "an overflow is over in two seconds though stragglers are seconds late, in the ring or not" {
  var trial = Trial.new(:song)
  missed = each(1_110, 1_120, 1_500, 1_501, 1_502)
  for frame in 0..5_000 {
    Stragglers { nth: 3, ticks_late: 1_000 }.send(edit trial, frame)
  }

  trial.run_to(2_000)
  trial.miss_draws(missed)
  trial.run_to(5_000)
  expect 2_000 < trial.last_too_early <= 2_000 + missed + 750
}

test "a voice is accepted again though every frame is repeated too late to play" {
  var trial = Trial.new(:song)
  for frame in 0..2_000 {
    Stragglers { nth: 1, ticks_late: 200, are_repeats: true }.send(edit trial, frame)
  }

  trial.run_to(500)
  trial.miss_draws(150)
  trial.run_to(2_000)
  expect 500 < trial.last_too_early <= 650 + 750
}

test "no singing is passed over in an overflow if a repeat of every frame is stored" {
  var trial = Trial.new(:song)
  for frame in 0..8_000 {
    Stragglers { nth: 1, are_repeats: true }.send(edit trial, frame)
  }

  trial.run_to(4_000)
  trial.miss_draws(150)
  trial.run_to(8_000)
  played = Set.of(trial.played())
  for frame in 0..7_000 { expect played.has(frame) or frame % 1_800 >= 1_500 }
}

// The old route's frames are stored among ones that are too early, but they aren't stragglers.
test "a link that speeds up by more than the ring is jumped to, and leaves little lag" {
  var trial = Trial.new(:song)
  for frame in 0..1_400 { trial.send(frame, 200 * Int(frame < 500)) }
  trial.run_to(1_400)
  expect trial.lag() == 8
}
