import math { tau }

// A note with two overtones, which peaks below 14,000.
fn note(hertz: F64, rate: Int, at: Int) -> i16 {
  angle = tau * hertz * F64(at) / F64(rate)
  level =
    8_000.0 * angle.sin() + 4_000.0 * (2.0 * angle + 1.0).sin() + 2_000.0 * (3.0 * angle).sin()
  i16(level.to_int() else panic("a sine is finite"))
}

// A concealer, and the history of what it has played.
type Player { concealer: Concealer, pool: Pool }

fn Player.new(settings: Settings) -> Player {
  Player {
    concealer: Concealer.new(settings),
    pool: Pool.new(settings.frame_size, history_frames(settings), 0),
  }
}

fn Player.play(edit self, samples: [i16], edit out: [i16]) {
  out.copy_from(samples)
  if @concealer.is_in_gap { @concealer.rejoin(edit out) }
  @pool.remember(out)
}

fn Player.cover(edit self, edit out: [i16]) {
  @concealer.cover(@pool, edit out)
  @pool.remember(out)
}

// Plays the frames of a note, apart from the lost ones, and returns all that was heard.
fn heard(settings: Settings, hertz: F64, frames: Int, is_lost: fn(Int) -> Bool) -> List<i16> {
  size = settings.frame_size
  var player = Player.new(settings), out = List.filled(frames * size, i16(0))
  for frame in 0..frames {
    start = frame * size
    if is_lost(frame) {
      player.cover(edit out[start..start + size])
    } else {
      samples = List.filled_by(size, i => note(hertz, settings.sample_rate, start + i))
      player.play(samples, edit out[start..start + size])
    }
  }

  out
}

fn peak(samples: [i16]) -> Int { samples.map(sample => Int(sample).abs()).max() else 0 }

fn steepest(samples: [i16]) -> Int {
  List.filled_by(samples.size - 1, i => (Int(samples[i + 1]) - Int(samples[i])).abs()).max() else 0
}

test "a gap carries the note on in tune, and fades to silence in 40 ms" {
  hertz = each(65.4, 98.0, 146.8, 220.0, 349.2, 523.3, 1046.5)
  settings = each(Settings {}, Settings { sample_rate: 44_100, frame_size: 441 })
  rate = settings.sample_rate
  out = heard(settings, hertz, 40, frame => frame >= 20)
  gap_start = 20 * settings.frame_size
  fade_size = rate / 25
  slope = steepest(out[gap_start / 2..gap_start])
  for i in 0..fade_size {
    // A loop is a whole number of samples, and at least 8 ms, so it may slip by half a sample each
    // time round. That's 2 cents.
    loops = 1 + i / (rate / 125)
    slip = slope * loops / 2 * (fade_size - i) / fade_size
    ideal = Int(note(hertz, rate, gap_start + i)) * (fade_size - i) / fade_size
    expect (Int(out[gap_start + i]) - ideal).abs() <= slip + 2
  }

  expect peak(out[gap_start + fade_size..]) == 0
}

test "a gap of any length begins and ends without a click" {
  hertz = each(65.4, 110.0, 261.6)
  lost = each(1, 2, 7, 20)
  whole = heard(Settings {}, hertz, 50, _ => false)
  gapped = heard(Settings {}, hertz, 50, frame => 20 <= frame < 20 + lost)

  // Fading in from silence adds at most this much to each step.
  expect steepest(gapped) <= steepest(whole[128..]) + 14_000 / 48
}

test "a gap changes only the first millisecond of what follows it" {
  whole = heard(Settings {}, 220.0, 30, _ => false)
  gapped = heard(Settings {}, 220.0, 30, frame => frame == 20)
  expect gapped[..20 * 128] == whole[..20 * 128]
  expect gapped[21 * 128 + 48..] == whole[21 * 128 + 48..]
}

test "a gap is never louder than what was sung, however harsh that was" (frames: List<[i16; 24]?>) {
  var player = Player.new(Settings { sample_rate: 8_000, frame_size: 24 })
  var out = [i16(0); 24], loudest = 0
  for frame in frames {
    if frame is some(samples) {
      loudest = max(loudest, peak(samples))
      player.play(samples, edit out)
    } else {
      player.cover(edit out)
    }

    expect peak(out) <= loudest
  }
}

test "full-scale noise is covered at the extremes of the settings" {
  settings = Settings { sample_rate: each(8_000, 384_000), frame_size: each(1, 32_768) }
  size = settings.frame_size
  var player = Player.new(settings), out = List.filled(size, i16(0))
  for frame in 0..settings.frames_in(30ms) {
    samples = List.filled_by(size, i => if (frame + i) % 7 < 3 { i16(-32_768) } else { 32_767 })
    player.play(samples, edit out)
  }

  player.cover(edit out)
  expect peak(out) > 30_000
  for _ in 1..settings.frames_in(40ms) { player.cover(edit out) }
  expect player.concealer.has_faded_out()
}

test "a gain in two halves scales as a whole one does" (a: i16, b: i16, bits: u32) {
  amount = each(Int(a) - Int(b), -65_535, -1, 65_535)
  gain = each(Int(bits) % full_gain, 0, 1, full_gain - 1, full_gain)
  expect scaled(i32(amount), i32(gain)) == amount * gain / full_gain
}
