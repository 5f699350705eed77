// Fitting the rest level to a room, at the default settings.
import jitter { Buffer, Drawn }

// Frames 0, 1, 2 and so on are put one before each draw, and draws are counted from 1.
type Singer {
  buffer: Buffer = Buffer.new(),
  peak: i16,  // What the frames that are still to be put peak at.
  draws: Int = 0,
  last_turn: Int? = none,
  cuts: List<Cut> = [],
}

data Cut { frame: Int, draw: Int }

fn Singer.put(edit self) {
  var samples = [i16(0); 128]
  samples[@draws % 128] = @peak
  @buffer.put(u16(@draws), samples)
}

fn Singer.draw(edit self) {
  var out = [i16(0); 128]
  drawn: Drawn = @buffer.draw(edit out)
  @draws += 1
  if drawn is :received(position) | :concealed(position) {
    for skipped in (@last_turn else position) + 1..position {
      @cuts.push(Cut { frame: skipped % 65_536, draw: @draws })
    }

    @last_turn = position
  }
}

fn Singer.run_to(edit self, draw: Int) {
  while @draws < draw {
    @put()
    @draw()
  }
}

fn frames(count: Int) -> Duration { 1s * count * 128 / 48_000 }

// A room that's too noisy for the default level gets a higher one, and its first frame is cut.
fn just_after_first_cut() -> Singer {
  var singer = Singer { peak: 300 }
  singer.run_to(4_500)
  expect singer.buffer.delay() == frames(8) and singer.buffer.rest_level() == 128
  singer.buffer.set_rest_level(390)
  singer.run_to(4_547)
  singer
}

test "frames that were waiting when the level rose play as singing, and then a rest begins" {
  singer = just_after_first_cut()
  expect singer.cuts == [Cut { frame: 4_538, draw: 4_547 }]
  expect singer.buffer.rest_level() == 390 and singer.buffer.settings.rest_level == 128
}

test "setting the level that's in force ends nothing" {
  var singer = just_after_first_cut()
  singer.buffer.set_rest_level(390)
  singer.run_to(5_000)
  expect singer.cuts[1].frame == 4_540
}

test "lowering the level protects waiting frames at once" {
  var singer = just_after_first_cut()
  singer.buffer.set_rest_level(128)
  singer.run_to(5_000)
  expect singer.cuts.size == 1 and singer.buffer.delay() == frames(7)
}

test "raising it again takes no protection away" {
  var singer = just_after_first_cut()
  singer.buffer.set_rest_level(128)
  singer.buffer.set_rest_level(390)
  singer.run_to(5_000)
  expect singer.cuts[1].frame == 4_585
}

test "a change ends a rest, even if the frames are within both levels" {
  var singer = just_after_first_cut()
  singer.buffer.set_rest_level(each(300, 391))
  singer.run_to(5_000)
  expect singer.cuts[1].frame == 4_540 + 38
}

test "in a noisy room, the time without a rest grows and the delay stays as it was" {
  var singer = Singer { peak: 260 }
  expect singer.buffer.time_without_rest() == 0s
  singer.run_to(4_500)
  expect singer.buffer.time_without_rest() == frames(4_492) and singer.buffer.delay() == frames(8)
}

test "quiet frames add to that time until they make a rest, and gaps add nothing" {
  var singer = Singer { peak: 40 }
  singer.run_to(37)
  for _ in 0..20 { singer.draw() }
  singer.run_to(65)
  expect singer.buffer.time_without_rest() == frames(37)
  singer.run_to(66)
  expect singer.buffer.time_without_rest() == 0s

  // A change of level ends the rest.
  singer.buffer.set_rest_level(200)
  singer.run_to(66 + 37)
  expect singer.buffer.time_without_rest() == frames(37)
  singer.run_to(66 + 38)
  expect singer.buffer.time_without_rest() == 0s
}
