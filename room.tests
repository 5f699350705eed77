// Frames of 75 ms, so a span takes two of them, and a check 40.
const brief = Settings { sample_rate: 8_000, frame_size: 600, rest_level: 100 }

fn started(ceiling: RestLevel) -> Room {
  var room = Room.new(brief)
  room.start(ceiling)
  room
}

fn Room.play(edit self, frames: Int, peak: i16) {
  for _ in 0..frames {
    @hear(@frames, [0, peak, 0])
    @count_draw()
  }
}

test "the noise is the fifth highest peak, in any order and with any ties" (peaks: [u16; 20]) {
  expect noise_of(peaks) == peaks.sorted()[15]
  var tied = copy peaks
  for edit peak in tied { peak %= 4 }
  expect noise_of(tied) == tied.sorted()[15]
}

test "a frame's peak is its greatest distance from zero" {
  expect peak_of([3, -7, 5]) == 7 and peak_of([32_767, -32_768]) == 32_768 and peak_of([0]) == 0
}

test "the level is half as much again as the noise, rounded up, within the limits" {
  expect outcome_for(261, 100, 392) == :succeeded(261, 392)
  expect outcome_for(261, 100, 391) == :too_loud(261, 392)
  expect outcome_for(1, 100, 100) == :succeeded(1, 100)
  expect outcome_for(1, 100, 99) == :too_loud(1, 100)
  expect outcome_for(0, 100, each(0, 100)) == :silent
}

test "a cough is ignored if it touches four spans, and not if it touches five" {
  (before, outcome) = each((2, RoomCheck.succeeded(200, 300)), (3, RoomCheck.too_loud(900, 1_350)))
  var room = started(1_000)
  room.play(before, 200)
  room.play(8, -900)
  room.play(31 - before, 200)
  expect room.check == :listening
  room.play(1, 200)
  expect room.check == outcome
}

test "a check that's completed by its last draw is in time" {
  (gaps, outcome) = each((40, RoomCheck.succeeded(200, 300)), (41, RoomCheck.too_few_frames))
  var room = started(1_000)
  for _ in 0..gaps { room.count_draw() }
  room.play(40, 200)
  expect room.check == outcome
}

test "another check forgets the last one's peaks, frames, draws and ceiling" {
  var room = started(0)
  for _ in 0..30 { room.count_draw() }
  room.play(each(39, 40), 900)
  room.start(1_000)
  room.play(39, 200)
  expect room.check == :listening
  room.play(1, 200)
  expect room.check == :succeeded(200, 300)
}

test "canceling ends a check that's listening, and leaves an outcome" {
  (frames, check) = each((39, RoomCheck.no_check), (40, RoomCheck.succeeded(200, 300)))
  var room = started(1_000)
  room.play(frames, 200)
  room.cancel()
  room.play(100, 900)
  expect room.check == check
}
