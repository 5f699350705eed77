// Runs the buffer beside the one in plain.tests, and compares every answer and every sample.
import jitter { Buffer, DelayLimit, Drawn, RestLevel, Settings }
import random
import ./changing { ChangingLink }
import ./plain { PlainBuffer }
import /src/rehearsal/link { Kind, Link }
import /src/rehearsal/song { Part, Song }

type Pair { tuned: Buffer, plain: PlainBuffer }

fn Pair.new(settings: Settings) -> Pair {
  Pair { tuned: Buffer.new(settings), plain: PlainBuffer.new(settings) }
}

fn Pair.compare_readings(self) {
  expect @tuned.delay() == @plain.delay() and @tuned.jitter() == @plain.jitter()
  expect @tuned.rest_level() == @plain.rest_level and @tuned.room_check() == @plain.room_check
  expect @tuned.time_without_rest() == @plain.time_without_rest()
  expect @tuned.delay_limit_ms() == @plain.delay_limit_ms
}

fn Pair.put(edit self, number: Int, samples: [i16]) {
  expect @tuned.put(u16.wrap(number), samples) == @plain.put(u16.wrap(number), samples)
  @compare_readings()
}

fn Pair.set_rest_level(edit self, level: RestLevel) {
  @tuned.set_rest_level(level)
  @plain.set_rest_level(level)
  @compare_readings()
}

fn Pair.start_room_check(edit self, ceiling: RestLevel) {
  @tuned.start_room_check(ceiling)
  @plain.start_room_check(ceiling)
  @compare_readings()
}

fn Pair.limit_delay(edit self, limit: DelayLimit?) {
  if limit is some(ms) { @tuned.set_delay_limit_ms(ms) } else { @tuned.remove_delay_limit() }
  @plain.delay_limit_ms = limit
  @compare_readings()
}

fn Pair.draw(edit self) -> ignorable Drawn {
  size = @tuned.settings.frame_size
  var out = List.filled(size, i16(1)), expected = List.filled(size, i16(2))
  drawn: Drawn = @tuned.draw(edit out)
  expect drawn == @plain.draw(edit expected)
  expect out == expected
  if drawn == :stretched and @tuned.delay_limit_ms() is some(ms) {
    expect @tuned.delay() <= max(1ms * ms, @tuned.settings.time_of(1))
  }

  @compare_readings()
  drawn
}

test "a song over a bad link plays just as it does in the plain version" {
  set_time_limit(120s)
  (settings, part) = each(
    (Settings {}, Part.soprano),
    (Settings { sample_rate: 44_100, frame_size: 441, slot_count: 16 }, Part.bass),
    (Settings { sample_rate: 8_000, frame_size: 20 }, Part.alto),
  )

  song = Song.new(settings, part, 1)
  var pair = Pair.new(settings), link = Link.new(Kind.mobile, random.new(3))
  for tick in 0..settings.frames_in(20s) {
    now = settings.time_of(tick).micros()
    link.send(tick, now)
    while link.receive(now) is some(number) { pair.put(64_000 + number, song.frame(number)) }
    pair.draw()
  }
}

type Sound = silence | room | ramp | noise | extremes

fn frame_of(sound: Sound, number: Int, size: Int, edit rng: random.Rng) -> List<i16> {
  List.filled_by(size, i => match sound {
    :silence => i16(0)
    :room => i16(rng.between(-100, 100) + Int(rng.below(20 * size) == 0))
    :ramp => i16((number * size + i).floor_mod(97) * 600 - 29_000)
    :noise => i16.wrap(rng.next())
    :extremes => if rng.below(2) == 0 { i16(-32_768) } else { 32_767 }
  })
}

// These are on either side of each sound's peaks.
const levels: List<RestLevel> = [0, 99, 100, 101, 150, 29_000, 32_767]

// Makes the calls that fit the rest level, now and then.
fn Pair.conduct(edit self, edit rng: random.Rng) {
  // A check is mostly left to finish.
  spell = @tuned.settings.frames_in(if @plain.room_check == :listening { 15s } else { 500ms })
  if rng.below(spell) == 0 { @set_rest_level(levels[rng.below(levels.size)]) }
  if rng.below(2 * spell) == 0 { @start_room_check(levels[rng.below(levels.size)]) }
}

// Sets or removes the delay limit, now and then. Most limits are tight enough to matter.
fn Pair.vary_limit(edit self, edit rng: random.Rng) {
  settings = @tuned.settings
  if rng.below(settings.frames_in(500ms)) != 0 { return }
  ms = 1 + rng.below(settings.time_of(settings.slot_count / 2).ms() + 1)
  @limit_delay(if rng.below(4) == 0 { none } else { DelayLimit.of(ms) })
}

// A link that keeps changing its delay and its jitter, by enough to overflow the ring. Returns
// the ways that the room check stood.
fn compare_on_wild_link(
  settings: Settings,
  seed: Int,
  ticks: Int,
  is_conducted: Bool = false,
  is_limited: Bool = false,
) -> ignorable Set<Text> {
  var checks = Set<Text>()
  var rng = random.new(seed), pair = Pair.new(settings), sound = Sound.ramp
  (spell, slots) = (3 * settings.frames_in(100ms), settings.slot_count)
  var link = ChangingLink<Int>.new(ticks_per_change: 4 * spell, delays: 2 * slots, spreads: slots)
  for tick in 0..ticks {
    // A check only succeeds if the singer keeps to one sound for most of it.
    sound_spell = if pair.plain.room_check == :listening { 20 * spell } else { spell }
    if rng.below(sound_spell) == 0 { sound = Sound.all[rng.below(Sound.all.size)] }
    link.advance(edit rng)
    copies = if rng.below(12) == 0 { rng.below(3) } else { 1 }
    for _ in 0..copies { link.send(65_400 + tick, edit rng) }
    for number in link.receive() {
      pair.put(number, frame_of(sound, number, settings.frame_size, edit rng))
    }

    if is_conducted { pair.conduct(edit rng) }
    if is_limited { pair.vary_limit(edit rng) }
    pair.draw()
    checks.add("{pair.plain.room_check}".cut('(').0)
  }

  checks
}

test "a wild link plays just as it does in the plain version, at any settings" (seed: Int) {
  set_time_limit(120s)
  var rng = random.new(seed)
  sample_rate = [8_000, 11_025, 16_000, 22_050, 32_000, 44_100, 48_000, 50_001][rng.below(8)]
  frame_size = 1 + rng.below([40, 200, 1_300][rng.below(3)])
  settings = Settings { sample_rate, frame_size, slot_count: 4 << rng.below(4), rest_level: 100 }
  compare_on_wild_link(settings, seed, min(600, 20_000 / frame_size))
}

test "a long run over a wild link plays just as it does in the plain version" {
  set_time_limit(120s)
  settings = Settings {
    sample_rate: 8_000,
    frame_size: each(33, 200),
    slot_count: each(4, 32),
    rest_level: 100,
  }

  compare_on_wild_link(settings, 1, 4_000)
}

test "a wild link matches the plain version while the rest level is being fitted" (seed: Int) {
  set_time_limit(120s)
  var rng = random.new(seed)
  settings = Settings {
    sample_rate: 8_000,
    frame_size: [128, 200, 333, 900][rng.below(4)],
    slot_count: 4 << rng.below(4),
    rest_level: 100,
  }

  compare_on_wild_link(settings, seed, 600, is_conducted: true)
}

test "a long run in which room checks end in every way matches the plain version" {
  set_time_limit(120s)
  settings = Settings { sample_rate: 8_000, frame_size: 300, slot_count: 32, rest_level: 100 }
  checks = compare_on_wild_link(settings, 1, 20_000, is_conducted: true)
  expect checks.keys().sorted()
    == ["listening", "no_check", "silent", "succeeded", "too_few_frames", "too_loud"]
}

test "a wild link matches the plain version while the limit changes" (
  seed: Int,
  is_conducted: Bool,
) {
  set_time_limit(120s)
  var rng = random.new(seed)
  settings = Settings {
    sample_rate: [8_000, 11_025][rng.below(2)],
    frame_size: [50, 128, 333][rng.below(3)],
    slot_count: 4 << rng.below(4),
    rest_level: 101,
  }

  compare_on_wild_link(settings, seed, 600, is_conducted, is_limited: true)
}

test "the extremes of the settings play just as they do in the plain version" {
  set_time_limit(120s)
  settings = each(
    Settings { sample_rate: 8_000, frame_size: 1, slot_count: 4, rest_level: 0 },
    Settings { sample_rate: 8_000, frame_size: 32_768, slot_count: 4, rest_level: 32_767 },
    Settings { sample_rate: 384_000, frame_size: 1_000, slot_count: 8 },
  )

  compare_on_wild_link(settings, 2, 60)
}

// A packet's number is given by how far it's ahead of the frame that's due.
type Step =
  | near(Near, Sound)
  | anywhere(i16, Sound)
  | run(Near, Sound)
  | draw(Near)
  | set(RestLevel)
  | check(RestLevel)
  | limit(Tight?)

type Near = Int where -3 <= it <= 12
type Tight = Int where 1 <= it <= 50

test "any packets at all play just as they do in the plain version" (steps: List<Step>) {
  var pair = Pair.new(Settings { sample_rate: 8_000, frame_size: 70, slot_count: 8 })
  var rng = random.new(1)
  for step in steps {
    due = pair.plain.next
    match step {
      :near(ahead, sound) => pair.put(due + ahead, frame_of(sound, due, 70, edit rng))
      :anywhere(ahead, sound) => pair.put(due + ahead, frame_of(sound, due, 70, edit rng))
      :run(frames, sound) => for number in due..due + frames {
        pair.put(number, frame_of(sound, number, 70, edit rng))
      }
      :draw(frames) => for _ in 0..frames { pair.draw() }
      :set(level) => pair.set_rest_level(level)
      :check(ceiling) => pair.start_room_check(ceiling)
      :limit(ms) => pair.limit_delay(ms)
    }
  }
}

test "a copy of a buffer carries on by itself" {
  var pair = Pair.new(Settings {}), rng = random.new(1)
  for number in 0..20 { pair.put(number, frame_of(:ramp, number, 128, edit rng)) }
  var other = copy pair
  for number in 20..400 {
    other.put(number, frame_of(:noise, number, 128, edit rng))
    other.draw()
  }

  for _ in 0..100 { pair.draw() }
}

// The plain version could share a mistake, so this compares two real buffers.
test "a check changes nothing that's heard until it sets a level" (seed: Int) {
  set_time_limit(120s)
  settings = Settings { sample_rate: 8_000, frame_size: 128, slot_count: 16, rest_level: 100 }
  var rng = random.new(seed), checked = Buffer.new(settings), unchecked = Buffer.new(settings)
  var out = [i16(0); 128], expected = [i16(0); 128], sound = Sound.room, spread = 1
  ceiling = levels[rng.below(levels.size)]
  for tick in 0..500 {
    if rng.below(100) == 0 { checked.start_room_check(ceiling) }
    if rng.below(30) == 0 {
      (sound, spread) = (Sound.all[rng.below(3)], 1 + rng.below(6))
    }

    for _ in 0..2 {
      sequence = u16.wrap(tick - rng.below(spread))
      samples = frame_of(sound, tick, 128, edit rng)
      expect checked.put(sequence, samples) == unchecked.put(sequence, samples)
    }

    expect checked.draw(edit out) == unchecked.draw(edit expected)
    expect out == expected and checked.delay() == unchecked.delay()
    if checked.room_check() is :succeeded(_, level) {
      expect level <= ceiling
      unchecked.set_rest_level(level)
    }

    expect checked.rest_level() == unchecked.rest_level()
  }
}
