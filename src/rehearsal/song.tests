test "a song is mostly singing, and its rests have only the room's noise" {
  settings = Settings { sample_rate: 8_000, frame_size: 40 }
  song = Song.new(settings, each(Part.all), 1)
  frames = song.is_sung.size
  expect frames * 40 == song.samples.size
  expect frames / 2 < song.is_sung.count(is_sung => is_sung) < frames * 19 / 20
  for number in frames - 500..frames + 500 {
    if not song.has_singing(number) { expect song.frame(number).all(sample => sample.abs() <= 60) }
  }
}
