import jitter { DelayLimit }

const small = Settings { sample_rate: 8_000, frame_size: 20 }

fn song_for(settings: Settings) -> Song { Song.new(settings, :tenor, 1) }

fn rehearse(settings: Settings, kind: Kind, length: Duration, limit: DelayLimit? = none) -> Tally {
  song = song_for(settings)
  var voice = Voice.new(settings, kind, random.new(2)), out = [i16(0); 20]
  if limit is some(ms) { voice.buffer.set_delay_limit_ms(ms) }
  for tick in 0..settings.frames_in(length) {
    voice.tick(song, settings.time_of(tick).micros(), edit out)
  }

  voice.totals()
}

test "over each kind of link, no rule is broken, few packets are late and the delay is modest" {
  kind = each(Kind.all)
  tally = rehearse(small, kind, 3m)
  expect tally.played > tally.sent * 95 / 100 and tally.late < tally.sent / 100
  expect tally.trimmed > 0
  if kind != :fiber { expect tally.stretched > 0 }
  expect (tally.total_delay / tally.ticks).micros() < 6_000 + 12 * kind.jitter
}

test "a tight limit trades lag for late packets, and no rule is broken" {
  (free, limited) = (rehearse(small, :mobile, 1m), rehearse(small, :mobile, 1m, limit: 10))
  expect limited.total_delay / limited.ticks < 11ms and free.total_delay / free.ticks > 25ms
  expect limited.late > 10 * free.late
}

test "the listener notices singing that's cut, when the rest level is set above it" {
  expect rehearse(Settings { ..small, rest_level: 30_000 }, :fiber, 1m) fails Fault.singing_cut(_)
}

test "the listener notices a frame that's repeated or isn't what was sung" {
  song = song_for(small)
  var voice = Voice.new(small, :fiber, random.new(2))
  first = Int(voice.first_sequence)
  voice.listen(song, :received(first), song.frame(0))
  expect voice.listen(song, :received(first), song.frame(0)) fails Fault.out_of_order(0)
  expect voice.listen(song, :received(first + 1), song.frame(2)) fails Fault.wrong_samples(1)
}

test "in a noisy room, the delay is only retuned once the room has been checked" {
  song = Song.new(small, :alto, 1, is_noisy: true, opening: 2s)
  var voice = Voice.new(small, :cable, random.new(2)), out = [i16(0); 20]
  is_checked = each(false, true)
  if is_checked { voice.start_room_check() }
  for tick in 0..small.frames_in(1m) { voice.tick(song, small.time_of(tick).micros(), edit out) }
  expect voice.room_check() == if is_checked { RoomCheck.succeeded(260, 390) } else { :no_check }
  expect (voice.totals().trimmed > 0) == is_checked
}

test "singing may be passed over only if an overflow kept it out of the ring" {
  song = song_for(small)
  (is_stored, has_overflowed) = (each(false, true), each(false, true))
  var voice = Voice.new(small, :fiber, random.new(2))
  voice.deliver(song, 0)
  if is_stored { voice.deliver(song, 1) }
  if has_overflowed { voice.deliver(song, 500) }
  first = Int(voice.first_sequence)
  voice.listen(song, :received(first), song.frame(0))
  if is_stored or not has_overflowed {
    expect voice.listen(song, :received(first + 2), song.frame(2)) fails Fault.singing_cut(1)
  } else {
    voice.listen(song, :received(first + 2), song.frame(2))
  }
}
