test "a song is mostly singing, and its rests have only the room's noise" {
  settings = Settings { sample_rate: 8_000, frame_size: 40 }
  song = Song.new(settings, each(Part.all), 1)
  frames = song.is_sung.size
  expect frames * 40 == song.samples.size
  expect frames / 2 < song.is_sung.count(is_sung => is_sung) < frames * 19 / 20
  for number in frames - 500..frames + 500 {
    if not song.has_singing(number) { expect song.frame(number).all(sample => sample.abs() <= 60) }
  }
}

test "in a noisy room, no frame is within the default rest level" {
  settings = Settings { sample_rate: 8_000, frame_size: 128 }
  part = each(Part.all)
  song = Song.new(settings, part, 1, is_noisy: true)
  for number in 0..song.is_sung.size {
    peak = song.frame(number).map(sample => Int(sample).abs()).max() else panic("no samples")
    expect peak > settings.rest_level and (song.has_singing(number) or peak <= part.noisy_room)
  }
}

test "a song's opening is quiet, and isn't repeated" {
  song = Song.new(Settings { sample_rate: 8_000, frame_size: 40 }, :alto, 1, opening: 2s)
  for number in 0..400 { expect not song.has_singing(number) }
  expect song.has_singing(400) and song.start_of(song.is_sung.size) == song.start_of(400)
}
