// Fitting the rest level to a room.
import jitter { Buffer, DelayLimit, RestLevel, RoomCheck, Settings }
import random
import ./trials { Trial, frames, is_every, received }

// A room that's too noisy for the default level gets a higher one, and its first frame is cut.
fn just_after_first_cut() -> Trial {
  var trial = Trial.new(:peak(300))
  trial.stream_to(4_500)
  expect trial.buffer.delay() == frames(8) and trial.buffer.rest_level() == 128
  trial.buffer.set_rest_level(390)
  trial.stream_to(4_547)
  trial
}

test "frames that were waiting when the level rose play as singing, and then a rest begins" {
  trial = just_after_first_cut()
  expect trial.cut() == [4_538] and trial.drawn.last() == received(4_539)
  expect trial.buffer.rest_level() == 390 and trial.buffer.settings.rest_level == 128
}

test "setting the level that's in force ends nothing" {
  var trial = just_after_first_cut()
  trial.buffer.set_rest_level(390)
  trial.stream_to(5_000)
  expect trial.cut()[1] == 4_540
}

test "lowering the level protects waiting frames at once" {
  var trial = just_after_first_cut()
  trial.buffer.set_rest_level(128)
  trial.stream_to(5_000)
  expect trial.cut().size == 1 and trial.buffer.delay() == frames(7)
}

test "raising the level again after lowering it takes no protection away" {
  var trial = just_after_first_cut()
  trial.buffer.set_rest_level(128)
  trial.buffer.set_rest_level(390)
  trial.stream_to(5_000)
  expect trial.cut()[1] == 4_585
}

test "a change ends a rest, even if the frames are within both levels" {
  var trial = just_after_first_cut()
  trial.buffer.set_rest_level(each(300, 391))
  trial.stream_to(5_000)
  expect trial.cut()[1] == 4_540 + 38
}

test "in a noisy room, the time without a rest grows and the delay stays as it was" {
  var trial = Trial.new(:peak(260))
  expect trial.buffer.time_without_rest() == 0s
  trial.stream_to(4_500)
  expect trial.buffer.time_without_rest() == frames(4_492) and trial.buffer.delay() == frames(8)
}

test "quiet frames add to the time without a rest until they make one, and gaps add nothing" {
  var trial = Trial.new(:peak(40))
  trial.stream_to(37)
  trial.run_to(57)
  trial.stream_to(65)
  expect trial.buffer.time_without_rest() == frames(37)
  trial.stream_to(66)
  expect trial.buffer.time_without_rest() == 0s

  // A change of level ends the rest.
  trial.buffer.set_rest_level(200)
  trial.stream_to(66 + 37)
  expect trial.buffer.time_without_rest() == frames(37)
  trial.stream_to(66 + 38)
  expect trial.buffer.time_without_rest() == 0s
}

fn being_checked(peak: i16, ceiling: RestLevel = 1_000, settings: Settings = Settings {}) -> Trial {
  var trial = Trial.new(:peak(peak), settings: settings)
  trial.buffer.start_room_check(ceiling)
  trial
}

fn standing(trial: Trial) -> (RoomCheck, Int) {
  (trial.buffer.room_check(), trial.buffer.rest_level())
}

// Runs to the tick in which the check ends.
fn finish_check(edit trial: Trial) {
  while trial.buffer.room_check() == :listening { trial.run_to(trial.tick + 1) }
}

test "a check fits the level to a noisy room, and the delay comes down" {
  expect Buffer.new().room_check() == :no_check
  var trial = being_checked(260)
  trial.stream_to(767)
  expect standing(trial) == (:listening, 128)
  trial.stream_to(768)
  expect standing(trial) == (:succeeded(260, 390), 390)

  // Eight frames were waiting at the old level, so they're singing, and 38 more make a rest.
  for (tick, count) in [(768, 760), (805, 797), (806, 798), (813, 805), (814, 0)] {
    trial.stream_to(tick)
    expect trial.buffer.time_without_rest() == frames(count)
  }

  trial.stream_to(4_500)
  expect trial.buffer.delay() == frames(1) and standing(trial) == (:succeeded(260, 390), 390)
}

test "four loud spans do no harm, but a fifth is too loud" {
  (last_loud, check, level) =
    each((189, RoomCheck.succeeded(260, 390), 390), (190, RoomCheck.too_loud(9_000, 13_500), 128))

  var trial = being_checked(260)
  trial.stream_to(38)
  trial.sound = :peak(9_000)
  trial.stream_to(last_loud + 1)
  trial.sound = :peak(260)
  trial.stream_to(768)
  expect standing(trial) == (check, level)
}

test "a check sets a level up to its ceiling, and no higher" {
  (peak, ceiling, check, level) = each(
    (i16(261), 392, RoomCheck.succeeded(261, 392), 392),
    (i16(261), 391, RoomCheck.too_loud(261, 392), 128),
    (i16(-32_768), 32_767, RoomCheck.too_loud(32_768, 49_152), 128),
  )

  var trial = being_checked(peak, ceiling)
  trial.stream_to(768)
  expect standing(trial) == (check, level)
}

test "a check can't succeed with a ceiling below the settings' level" {
  var trial = being_checked(40, ceiling: 127)
  trial.stream_to(768)
  expect standing(trial) == (:too_loud(40, 128), 128)
}

test "a quiet room gets the settings' level back, and a muted microphone changes nothing" {
  (peak, check, level) =
    each((i16(40), RoomCheck.succeeded(40, 128), 128), (i16(0), RoomCheck.silent, 500))

  var trial = Trial.new(:peak(peak))
  trial.buffer.set_rest_level(500)
  trial.buffer.start_room_check(1_000)
  trial.stream_to(768)
  expect standing(trial) == (check, level)
}

test "a check gives up after twice as many draws as it needs frames, even before any packet" {
  var trial = being_checked(260)
  for frame in 0..each(500, 0) { trial.send(frame, 0) }
  trial.run_to(1_519)
  expect standing(trial) == (:listening, 128)
  trial.run_to(1_520)
  expect standing(trial) == (:too_few_frames, 128)
}

test "lost frames and repeats don't count toward a check" {
  var trial = being_checked(260)
  for frame in 0..1_520 {
    if is_every(10, frame) { continue }
    for _ in 0..2 { trial.send(frame, 0) }
  }

  finish_check(edit trial)
  expect standing(trial) == (:succeeded(260, 390), 390) and trial.drawn.last() == received(843)
}

test "a check hears samples as they were sent, and not as they're blended after a gap" {
  var buffer = Buffer.new(), out = [i16(0); 128], samples = [i16(0); 128]
  samples[0] = 600
  buffer.start_room_check(1_000)
  for number in u16(0)..1_520 {
    // The opening silence and two frames in five are gaps, and only the frames after those sound.
    if number % 5 < 3 {
      buffer.put(number, if number % 5 == 0 { samples } else { [i16(0); 128] })
    }

    buffer.draw(edit out)
    expect out.all(sample => sample.abs() < 600)
  }

  expect buffer.room_check() == :succeeded(600, 900)
}

test "a check carries on through a jump" {
  var trial = being_checked(260)
  trial.stream_to(400)
  trial.lead = 4_600
  trial.sound = :peak(100)
  trial.stream_to(900)
  expect standing(trial) == (:succeeded(260, 390), 390)
}

test "setting the level by hand cancels a check, even if it's the same level" {
  var trial = being_checked(260)
  trial.stream_to(400)
  trial.buffer.set_rest_level(128)
  expect standing(trial) == (:no_check, 128)
  trial.stream_to(2_000)
  expect standing(trial) == (:no_check, 128)
}

test "a level that's set by hand after a check stays, and so does the outcome" {
  var trial = being_checked(260)
  trial.stream_to(768)
  trial.buffer.set_rest_level(200)
  trial.stream_to(2_000)
  expect standing(trial) == (:succeeded(260, 390), 200)
}

test "canceling a check doesn't bring back the outcome of the one before" {
  var trial = being_checked(260)
  trial.stream_to(900)
  expect standing(trial) == (:succeeded(260, 390), 390)
  trial.buffer.start_room_check(1_000)
  trial.stream_to(1_000)
  trial.buffer.set_rest_level(200)
  expect standing(trial) == (:no_check, 200)
  trial.stream_to(1_500)
  expect standing(trial) == (:no_check, 200)
}

test "another check begins afresh" {
  var trial = being_checked(260)
  trial.stream_to(400)
  trial.buffer.start_room_check(1_000)
  trial.stream_to(1_159)
  expect standing(trial) == (:listening, 128)
  trial.stream_to(1_160)
  expect standing(trial) == (:succeeded(260, 390), 390)
}

test "a check that finds the level that's in force ends no rest" {
  var trial = being_checked(40)
  trial.stream_to(769)
  expect standing(trial) == (:succeeded(40, 128), 128) and trial.buffer.time_without_rest() == 0s
}

test "a room is checked at the extremes of the settings" {
  set_time_limit(120s)
  (settings, needed) = each(
    (Settings { sample_rate: 384_000, frame_size: 1, slot_count: 32_768 }, 768_000),
    (Settings { sample_rate: 8_000, frame_size: 3_999, slot_count: 4, rest_level: 0 }, 20),
  )

  var trial = being_checked(-21_844, 32_767, settings)
  while trial.buffer.room_check() == :listening { trial.stream_to(trial.tick + 1) }
  expect trial.played().size == needed and standing(trial) == (:succeeded(21_844, 32_766), 32_766)
}

test "with long frames, a check leaves out the singing after its two seconds" {
  var trial = being_checked(260, settings: Settings { sample_rate: 16_000, frame_size: 512 })
  trial.stream_to(63)
  trial.sound = :peak(each(i16(600), 5_000))
  trial.stream_to(80)
  expect standing(trial) == (:listening, 128)
  trial.stream_to(81)
  expect standing(trial) == (:succeeded(260, 390), 390)
}

test "when many frames are late, a check leaves out the singing after its two seconds" {
  var trial = being_checked(260)
  trial.buffer.set_delay_limit_ms(10)
  for frame in 0..1_520 {
    if frame == 750 { trial.sound = :peak(600) }
    trial.send(frame, 6 * Int(is_every(4, frame)))
  }

  finish_check(edit trial)
  expect standing(trial) == (:succeeded(260, 390), 390)
}

test "a check has too few frames unless five spans have one from its two seconds" {
  (resumes_at, check, level) =
    each((750, RoomCheck.too_few_frames, 128), (749, RoomCheck.succeeded(260, 390), 390))

  var trial = being_checked(260)
  trial.stream_to(152)
  trial.run_to(resumes_at)
  trial.stream_to(750)
  trial.sound = :peak(600)
  trial.stream_to(1_520)
  expect standing(trial) == (check, level)
}

test "frames of half a second or more are too long for a check" {
  settings = Settings { sample_rate: 8_000, frame_size: each(4_000, 32_768) }
  var trial = being_checked(260, settings: settings)
  trial.stream_to(20)
  expect standing(trial) == (:listening, 128)
  trial.stream_to(21)
  expect standing(trial) == (:too_few_frames, 128)
}

// These checks hear the same room over the same link, and differ only in what's sung afterward.
fn compare_checks(seed: Int, later: i16) {
  var rng = random.new(seed)
  settings = Settings {
    sample_rate: [8_000, 11_025, 16_000][rng.below(3)],
    frame_size: 40 + rng.below([100, 1_000, 5_000][rng.below(3)]),
  }

  // Frame 0 is in time, so it's the first that's heard. Up to half of the others are lost or late.
  (losses, spread, limit) = (rng.below(50), 1 + rng.below(4), DelayLimit.of(rng.below(50)))
  ticks_late = List.filled_by(10_000, frame => {
    if frame == 0 { some(0) } else if rng.below(100) < losses { none } else { rng.below(spread) }
  })

  peaks = List.filled_by(settings.frames_in(2s), _ => i16(rng.between(200, 300)))
  most_draws = 40 * settings.frames_in(100ms)
  var outcomes = List<(RoomCheck, Int)>()
  for sung in [i16(250), later, 600] {
    var trial = being_checked(sung, settings: settings)
    if limit is some(ms) { trial.buffer.set_delay_limit_ms(ms) }
    for frame in 0..most_draws {
      trial.sound = :peak(if settings.time_of(frame) < 2s { peaks[frame] } else { sung })
      if ticks_late[frame] is some(ticks) { trial.send(frame, ticks) }
    }

    // A later rest lets the buffer retune, which may decide whether the check runs out of draws.
    finish_check(edit trial)
    if trial.buffer.room_check() == :too_few_frames and trial.tick == most_draws {
      expect trial.buffer.rest_level() == 128
    } else {
      outcomes.push(standing(trial))
    }
  }

  expect outcomes.all(outcome => outcome == outcomes[0])
}

test "what's sung after a check's two seconds never affects what it finds" (seed: Int, later: i16) {
  set_time_limit(120s)
  compare_checks(seed, later)
}

test "a check that a later rest makes run out of draws sets no level, and the others agree" {
  compare_checks(8_000, 0)
}
