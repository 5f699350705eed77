// Fitting the rest level to a room. A `Singer` has the default settings.
import jitter { Buffer, DelayLimit, Drawn, RestLevel, RoomCheck, Settings }
import random

// Frames 0, 1, 2 and so on are put one before each draw, and draws are counted from 1.
type Singer {
  buffer: Buffer = Buffer.new(),
  peak: i16,  // What the frames that are still to be put peak at.
  draws: Int = 0,
  last_turn: Int? = none,
  cuts: List<Cut> = [],
}

data Cut { frame: Int, draw: Int }

fn Singer.put(edit self) {
  var samples = [i16(0); 128]
  samples[@draws % 128] = @peak
  @buffer.put(u16(@draws), samples)
}

fn Singer.draw(edit self) {
  var out = [i16(0); 128]
  drawn: Drawn = @buffer.draw(edit out)
  @draws += 1
  if drawn is :received(position) | :concealed(position) {
    for skipped in (@last_turn else position) + 1..position {
      @cuts.push(Cut { frame: skipped % 65_536, draw: @draws })
    }

    @last_turn = position
  }
}

fn Singer.run_to(edit self, draw: Int) {
  while @draws < draw {
    @put()
    @draw()
  }
}

fn frames(count: Int) -> Duration { 1s * count * 128 / 48_000 }

// A room that's too noisy for the default level gets a higher one, and its first frame is cut.
fn just_after_first_cut() -> Singer {
  var singer = Singer { peak: 300 }
  singer.run_to(4_500)
  expect singer.buffer.delay() == frames(8) and singer.buffer.rest_level() == 128
  singer.buffer.set_rest_level(390)
  singer.run_to(4_547)
  singer
}

test "frames that were waiting when the level rose play as singing, and then a rest begins" {
  singer = just_after_first_cut()
  expect singer.cuts == [Cut { frame: 4_538, draw: 4_547 }]
  expect singer.buffer.rest_level() == 390 and singer.buffer.settings.rest_level == 128
}

test "setting the level that's in force ends nothing" {
  var singer = just_after_first_cut()
  singer.buffer.set_rest_level(390)
  singer.run_to(5_000)
  expect singer.cuts[1].frame == 4_540
}

test "lowering the level protects waiting frames at once" {
  var singer = just_after_first_cut()
  singer.buffer.set_rest_level(128)
  singer.run_to(5_000)
  expect singer.cuts.size == 1 and singer.buffer.delay() == frames(7)
}

test "raising it again takes no protection away" {
  var singer = just_after_first_cut()
  singer.buffer.set_rest_level(128)
  singer.buffer.set_rest_level(390)
  singer.run_to(5_000)
  expect singer.cuts[1].frame == 4_585
}

test "a change ends a rest, even if the frames are within both levels" {
  var singer = just_after_first_cut()
  singer.buffer.set_rest_level(each(300, 391))
  singer.run_to(5_000)
  expect singer.cuts[1].frame == 4_540 + 38
}

test "in a noisy room, the time without a rest grows and the delay stays as it was" {
  var singer = Singer { peak: 260 }
  expect singer.buffer.time_without_rest() == 0s
  singer.run_to(4_500)
  expect singer.buffer.time_without_rest() == frames(4_492) and singer.buffer.delay() == frames(8)
}

test "quiet frames add to that time until they make a rest, and gaps add nothing" {
  var singer = Singer { peak: 40 }
  singer.run_to(37)
  for _ in 0..20 { singer.draw() }
  singer.run_to(65)
  expect singer.buffer.time_without_rest() == frames(37)
  singer.run_to(66)
  expect singer.buffer.time_without_rest() == 0s

  // A change of level ends the rest.
  singer.buffer.set_rest_level(200)
  singer.run_to(66 + 37)
  expect singer.buffer.time_without_rest() == frames(37)
  singer.run_to(66 + 38)
  expect singer.buffer.time_without_rest() == 0s
}

fn being_checked(peak: i16, ceiling: RestLevel = 1_000) -> Singer {
  var singer = Singer { peak }
  singer.buffer.start_room_check(ceiling)
  singer
}

fn Singer.standing(self) -> (RoomCheck, Int) { (@buffer.room_check(), @buffer.rest_level()) }

test "a check fits the level to a noisy room, and the delay comes down" {
  expect Buffer.new().room_check() == :no_check
  var singer = being_checked(260)
  singer.run_to(767)
  expect singer.standing() == (:listening, 128)
  singer.run_to(768)
  expect singer.standing() == (:succeeded(260, 390), 390)

  // Eight frames were waiting at the old level, so they're singing, and 38 more make a rest.
  for (draw, count) in [(768, 760), (805, 797), (806, 798), (813, 805), (814, 0)] {
    singer.run_to(draw)
    expect singer.buffer.time_without_rest() == frames(count)
  }

  singer.run_to(4_500)
  expect singer.buffer.delay() == frames(1) and singer.standing() == (:succeeded(260, 390), 390)
}

test "four loud spans do no harm, but a fifth is too loud" {
  (last_loud, check, level) =
    each((189, RoomCheck.succeeded(260, 390), 390), (190, RoomCheck.too_loud(9_000, 13_500), 128))

  var singer = being_checked(260)
  singer.run_to(38)
  singer.peak = 9_000
  singer.run_to(last_loud + 1)
  singer.peak = 260
  singer.run_to(768)
  expect singer.standing() == (check, level)
}

test "a check sets a level up to its ceiling, and no higher" {
  (peak, ceiling, check, level) = each(
    (i16(261), 392, RoomCheck.succeeded(261, 392), 392),
    (i16(261), 391, RoomCheck.too_loud(261, 392), 128),
    (i16(-32_768), 32_767, RoomCheck.too_loud(32_768, 49_152), 128),
  )

  var singer = being_checked(peak, ceiling)
  singer.run_to(768)
  expect singer.standing() == (check, level)
}

test "a quiet room gets the settings' level back, and a muted microphone changes nothing" {
  (peak, check, level) =
    each((i16(40), RoomCheck.succeeded(40, 128), 128), (i16(0), RoomCheck.silent, 500))

  var singer = Singer { peak }
  singer.buffer.set_rest_level(500)
  singer.buffer.start_room_check(1_000)
  singer.run_to(768)
  expect singer.standing() == (check, level)
}

test "a check gives up after twice as many draws as it needs frames, even before any packet" {
  var singer = being_checked(260)
  singer.run_to(each(500, 0))
  while singer.draws < 1_519 { singer.draw() }
  expect singer.standing() == (:listening, 128)
  singer.draw()
  expect singer.standing() == (:too_few_frames, 128)
}

test "lost frames and repeats don't count toward a check" {
  var singer = being_checked(260)
  while singer.buffer.room_check() == :listening {
    if singer.draws % 10 != 9 {
      for _ in 0..2 { singer.put() }
    }

    singer.draw()
  }

  expect singer.standing() == (:succeeded(260, 390), 390) and singer.last_turn == 65_536 + 843
}

test "a check hears samples as they were sent, and not as they're blended after a gap" {
  var buffer = Buffer.new(), out = [i16(0); 128], samples = [i16(0); 128]
  samples[0] = 600
  buffer.start_room_check(1_000)
  for number in u16(0)..1_520 {
    // The opening silence and two frames in five are gaps, and only the frames after those sound.
    if number % 5 < 3 {
      buffer.put(number, if number % 5 == 0 { samples } else { [i16(0); 128] })
    }

    buffer.draw(edit out)
    expect out.all(sample => sample.abs() < 600)
  }

  expect buffer.room_check() == :succeeded(600, 900)
}

test "a check carries on through a jump" {
  var singer = being_checked(260)
  singer.run_to(400)
  singer.draws = 5_000
  singer.peak = 100
  singer.run_to(5_500)
  expect singer.standing() == (:succeeded(260, 390), 390)
}

test "setting the level by hand cancels a check, even if it's the same level" {
  var singer = being_checked(260)
  singer.run_to(400)
  singer.buffer.set_rest_level(128)
  expect singer.standing() == (:no_check, 128)
  singer.run_to(2_000)
  expect singer.standing() == (:no_check, 128)
}

test "a level that's set by hand after a check stays, and so does the outcome" {
  var singer = being_checked(260)
  singer.run_to(768)
  singer.buffer.set_rest_level(200)
  singer.run_to(2_000)
  expect singer.standing() == (:succeeded(260, 390), 200)
}

test "another check begins afresh" {
  var singer = being_checked(260)
  singer.run_to(400)
  singer.buffer.start_room_check(1_000)
  singer.run_to(1_159)
  expect singer.standing() == (:listening, 128)
  singer.run_to(1_160)
  expect singer.standing() == (:succeeded(260, 390), 390)
}

test "a check that finds the level that's in force ends no rest" {
  var singer = being_checked(40)
  singer.run_to(769)
  expect singer.standing() == (:succeeded(40, 128), 128) and singer.buffer.time_without_rest() == 0s
}

test "a room is checked at the extremes of the settings" {
  set_time_limit(120s)
  (settings, needed) = each(
    (Settings { sample_rate: 384_000, frame_size: 1, slot_count: 32_768 }, 768_000),
    (Settings { sample_rate: 8_000, frame_size: 3_999, slot_count: 4, rest_level: 0 }, 20),
  )

  var buffer = Buffer.new(settings), out = List.filled(settings.frame_size, i16(0))
  var sequence: u16 = 0, received = 0
  samples = List.filled(settings.frame_size, i16(-21_844))
  buffer.start_room_check(32_767)
  while buffer.room_check() == :listening {
    buffer.put(sequence, samples)
    sequence = sequence +% 1
    if buffer.draw(edit out) is :received(_) { received += 1 }
  }

  expect received == needed and buffer.room_check() == :succeeded(21_844, 32_766)
  expect buffer.rest_level() == 32_766
}

// Runs a check from before the first packet, and returns the draw that ended it. A frame is lost if
// it has no lateness.
fn check_over_link(
  edit buffer: Buffer,
  peak_of: fn(Int) -> i16,
  ticks_late: fn(Int) -> Int?,
) -> ignorable Int {
  var out = List.filled(buffer.settings.frame_size, i16(0)), arrivals = Map<Int, List<Int>>()
  var draws = 0
  buffer.start_room_check(1_000)
  while buffer.room_check() == :listening {
    if ticks_late(draws) is some(ticks) { arrivals.get_or_insert(draws + ticks, []).push(draws) }
    for frame in arrivals.swap_remove(draws) else [] {
      buffer.put(u16.wrap(frame), List.filled(out.size, peak_of(frame)))
    }

    buffer.draw(edit out)
    draws += 1
  }

  draws
}

fn sings_from(note: Int, peak: i16, frame: Int) -> i16 {
  if frame < note { 260 } else { peak }
}

test "with long frames, a check leaves out the singing after its two seconds" {
  var buffer = Buffer.new(Settings { sample_rate: 16_000, frame_size: 512 })
  peak = each(i16(600), 5_000)
  expect check_over_link(edit buffer, frame => sings_from(63, peak, frame), _ => 0) == 81
  expect buffer.room_check() == :succeeded(260, 390) and buffer.rest_level() == 390
}

test "so it does when many frames are late" {
  var buffer = Buffer.new()
  buffer.set_delay_limit_ms(10)
  check_over_link(
    edit buffer,
    frame => sings_from(750, 600, frame),
    frame => 6 * Int(frame % 4 == 3),
  )
  expect buffer.room_check() == :succeeded(260, 390) and buffer.rest_level() == 390
}

test "a check has too few frames unless five spans have one from its two seconds" {
  (resumes_at, check, level) =
    each((750, RoomCheck.too_few_frames, 128), (749, RoomCheck.succeeded(260, 390), 390))

  var buffer = Buffer.new()
  check_over_link(
    edit buffer,
    frame => sings_from(750, 600, frame),
    frame => {
      if 152 <= frame < resumes_at { none } else { 0 }
    },
  )

  expect buffer.room_check() == check and buffer.rest_level() == level
}

test "frames of half a second or more are too long for a check" {
  var buffer = Buffer.new(Settings { sample_rate: 8_000, frame_size: each(4_000, 32_768) })
  expect check_over_link(edit buffer, _ => 260, _ => 0) == 21
  expect buffer.room_check() == :too_few_frames and buffer.rest_level() == 128
}

// These checks hear the same room over the same link, and differ only in what's sung afterward.
fn compare_checks(seed: Int, later: i16) {
  var rng = random.new(seed)
  settings = Settings {
    sample_rate: [8_000, 11_025, 16_000][rng.below(3)],
    frame_size: 40 + rng.below([100, 1_000, 5_000][rng.below(3)]),
  }

  // Frame 0 is in time, so it's the first that's heard. Up to half of the others are lost or late.
  (losses, spread, limit) = (rng.below(50), 1 + rng.below(4), DelayLimit.of(rng.below(50)))
  ticks_late = List.filled_by(10_000, frame => {
    if frame == 0 { some(0) } else if rng.below(100) < losses { none } else { rng.below(spread) }
  })

  peaks = List.filled_by(settings.frames_in(2s), _ => i16(rng.between(200, 300)))
  var outcomes = List<(RoomCheck, Int)>()
  for sung in [i16(250), later, 600] {
    var buffer = Buffer.new(settings)
    if limit is some(ms) { buffer.set_delay_limit_ms(ms) }
    draws = check_over_link(
      edit buffer,
      frame => if settings.time_of(frame) < 2s { peaks[frame] } else { sung },
      frame => ticks_late[frame],
    )

    // A later rest lets the buffer retune, which may decide whether the check runs out of draws.
    has_run_out = buffer.room_check() == :too_few_frames and draws == 40 * settings.frames_in(100ms)
    if has_run_out {
      expect buffer.rest_level() == 128
    } else {
      outcomes.push((buffer.room_check(), buffer.rest_level()))
    }
  }

  expect outcomes.all(outcome => outcome == outcomes[0])
}

test "what's sung after a check's two seconds never affects what it finds" (seed: Int, later: i16) {
  set_time_limit(120s)
  compare_checks(seed, later)
}

test "nor does it when a later rest makes one of the checks run out of draws" {
  compare_checks(8_000, 0)
}
