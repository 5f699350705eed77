// After an overflow, a voice's own stragglers and repeats don't keep the rest of it out.
import ./trials { Trial, is_every, one_frame }

// Every so many frames come late, or come on time and are repeated late.
data Stragglers { nth: Int = 10, ticks_late: Int = 75, are_repeats: Bool = false }

fn Stragglers.send(self, edit trial: Trial, frame: Int, link_lag: Int = 0) {
  is_straggler = is_every(@nth, frame)
  if is_straggler { trial.send(frame, link_lag + @ticks_late) }
  if @are_repeats or not is_straggler { trial.send(frame, link_lag) }
}

test "a voice is accepted again after missed draws, and its lag comes down" {
  var (trial, stragglers, missed) = each(
    (Trial.new(), Stragglers {}, 150),
    (Trial.new(limit: 30), Stragglers {}, 150),
    (Trial.new(), Stragglers { nth: 50, ticks_late: 100 }, 150),
    (Trial.new(), Stragglers { are_repeats: true }, 150),
    (Trial.new(slot_count: 16), Stragglers { ticks_late: 10 }, 16),
  )

  for frame in 0..16_000 { stragglers.send(edit trial, frame) }
  trial.run_to(4_000)
  for _ in 0..missed { trial.miss_draw() }
  trial.run_to(15_000)
  expect 4_000 < trial.last_refusal <= 4_900 and trial.buffer.delay() == one_frame
}

test "so it is after a detour that's longer than the ring" {
  var trial = Trial.new()
  for frame in 0..16_000 {
    Stragglers {}.send(edit trial, frame, link_lag: 130 * Int(4_000 <= frame < 4_750))
  }

  trial.run_to(15_000)
  expect 4_750 < trial.last_refusal <= 5_705 and trial.buffer.delay() == one_frame
}
