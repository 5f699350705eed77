// Frames of 5 ms, so a rest takes 20 of them, and a lead-in 4.
const brief = Settings { sample_rate: 8_000, frame_size: 40, slot_count: 8 }

fn Rests.hear(edit self, samples: [i16; 40]) {
  var out = [i16(0); 40]
  @play(samples, 100, edit out)
}

fn Rests.can_trim(self, ring: Ring) -> Bool { @spare_frames(ring, 1) == 1 }

fn after_quiet(frames: Int) -> Rests {
  var rests = Rests.new(brief)
  for _ in 0..frames { rests.hear([i16(-100); 40]) }
  rests
}

// Each character is a frame that's quiet (.), has singing (S) or is missing (a space).
fn ring_of(frames: Str) -> Ring {
  var ring = Ring.new(8, 40, 1, 100)
  for position, frame in frames.bytes {
    if frame != ' ' {
      _ = ring.store(position, [if frame == 'S' { i16(101) } else { 100 }; 40])
    }
  }

  ring
}

test "a rest begins after 100 ms of quiet" {
  expect not after_quiet(19).is_resting()
  expect after_quiet(20).is_resting()
}

test "one sample above the level ends a rest" {
  var rests = after_quiet(50), samples = [i16(0); 40]
  samples[each(0, 17, 39)] = each(i16(101), -101, 32_767, -32_768)
  rests.hear(samples)
  expect not rests.is_resting()
}

test "a frame is cut only well inside a rest" {
  rests = after_quiet(20)
  for frames in ["..", ".....S", ".. ."] { expect rests.can_trim(ring_of(frames)) }
  for frames in ["", ".", " ..", ". .", "S....", ".S", "....S", "..  S"] {
    expect not rests.can_trim(ring_of(frames))
  }

  expect not after_quiet(19).can_trim(ring_of("....."))
}

test "a frame that was stored as singing isn't cut, or cut near, once the level is above it" {
  var ring = ring_of(each("S....", ".S", "....S"))
  ring.set_rest_level(500)
  expect not after_quiet(20).can_trim(ring)
}

test "several frames are cut at once just if each could have been cut in turn" {
  (frames, spare) = each(
    ("........", 7),
    ("....", 3),
    ("... ....", 2),
    (".......S", 3),
    ("...   S", 2),
    (".... S", 1),
    ("....S...", 0),
  )

  wanted = each(1..10)
  expect after_quiet(20).spare_frames(ring_of(frames), wanted) == min(spare, wanted)
  expect after_quiet(19).spare_frames(ring_of(frames), wanted) == 0
}
