// A voice is soon heard again when its link slows, and other troubles aren't taken for that.
import ./trials { Trial, is_every, one_frame }

// From frame 4,000, the link gets a tick slower with every so many frames, for 10 s.
fn ramp(frame: Int, frames_per_tick: Int) -> Int {
  (frame - 4_000).clamp(0, 3_750) / frames_per_tick
}

test "most of a voice is heard while its link slows gradually, and the lag then comes down" {
  var trial = Trial.new(is_sung: each(true, false))
  rate = each(25, 50)
  for frame in 0..15_000 { trial.send(frame, ramp(frame, rate)) }
  trial.run_to(15_000)
  expect trial.played_among(4_000, 3_750) >= 2_800 and trial.longest_silence <= 38
  expect trial.buffer.delay() == one_frame
}

test "so it is among stragglers, with or without a limit" {
  (rate, limit) = each((50, some(10)), (25, some(30)), (50, none), (25, none))
  var trial = Trial.new(limit, is_sung: each(true, false))
  for frame in 0..15_000 {
    trial.send(frame, ramp(frame, rate) + 6 * Int(is_every(10, frame)))
  }

  trial.run_to(15_000)
  expect trial.played_among(4_000, 3_750) >= 2_800 and trial.longest_silence <= 38
}

test "a stall costs no lag" {
  var trial = Trial.new()
  for frame in 0..8_000 {
    trial.send(frame, if frame < 4_000 { 0 } else { max(4_150 - frame, 0) })
  }

  expect trial.run_to(4_152) == :received(65_536 + 4_150)
  trial.run_to(8_000)
  expect trial.stretches == 0
}
