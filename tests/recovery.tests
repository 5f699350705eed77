// However a link has misbehaved, the voice comes back once it's steady, and the lag comes down.
import jitter { Buffer, Settings }
import ./trials { Trial }

// Frames of 25 ms, so there are 40 ticks to a second.
const frame_size = 200

type Ahead = Int where -40 <= it <= 40
type Count = Int where 0 <= it <= 60
type Limit = Int where 1 <= it <= 200
type Copies = Int where 1 <= it <= 5

// Packets are numbered by how far they're ahead of the voice.
type Trouble =
  | stray(i16, Copies)
  | burst(Ahead, Count)   // Many packets at once.
  | echo(Ahead, Count)    // The same packet on every tick.
  | detour(Ahead, Count)  // A packet on every tick, by another route.
  | outage(Count)

type Troubles = List<Trouble> where it.size <= 12

data Stray { sequence: u16, ahead: Int }

type Voice { buffer: Buffer, now: Int = 0, strays: List<Stray> = [] }

fn Voice.send(edit self, number: Int, level: i16) {
  @buffer.put(u16.wrap(number), [level; frame_size])
}

// Returns whether a received frame played.
fn Voice.tick(edit self) -> ignorable Bool {
  var out = [i16(0); frame_size]
  @now += 1
  @buffer.draw(edit out) is :received(_)
}

// Sends a frame on each tick, and returns how many played.
fn Voice.carry(edit self, ahead: Int, ticks: Int, level: i16) -> ignorable Int {
  var received = 0
  for _ in 0..ticks {
    @send(@now + ahead, level)
    received += Int(@tick())
  }

  received
}

fn Voice.suffer(edit self, trouble: Trouble, level: i16) {
  first = @now
  match trouble {
    :stray(ahead, copies) => {
      for _ in 0..copies { @send(first + ahead, level) }
      @strays.push(Stray { sequence: u16.wrap(first + ahead), ahead })
    }
    :burst(ahead, count) => for number in first..first + count { @send(number + ahead, level) }
    :echo(ahead, count) => for _ in 0..count {
      @send(first + ahead, level)
      @tick()
    }
    :detour(ahead, count) => @carry(ahead, count, level)
    :outage(count) => for _ in 0..count { @tick() }
  }
}

// How far ahead the strays were that could pass for a voice, being different frames that are close
// together. One from about half a lap behind looks as if it's as far ahead.
fn Voice.false_lead(self) -> Int {
  var lead = 0
  for stray in @strays {
    if @strays.any(other => 1 <= i16.wrap(other.sequence -% stray.sequence).abs() <= 16) {
      lead = max(lead, if stray.ahead < -30_000 { stray.ahead + 65_536 } else { stray.ahead })
    }
  }

  lead
}

test "a voice comes back after any trouble, and the lag comes down" (
  troubles: Troubles,
  is_sung: Bool,
  route: Ahead,
  limit: Limit?,
) {
  set_time_limit(120s)
  settings = Settings { sample_rate: 8_000, frame_size, slot_count: each(4, 16, 128) }
  var voice = Voice { buffer: Buffer.new(settings) }
  if limit is some(ms) { voice.buffer.set_delay_limit_ms(ms) }
  voice.carry(0, 10, 5_000)
  for trouble in troubles {
    voice.suffer(trouble, if is_sung { 5_000 } else { 0 })
  }

  // If the buffer has jumped to strays, the voice has to get there, and then be waited for.
  voice.carry(route, 2 * voice.false_lead() + 400, 5_000)
  expect voice.carry(route, 40, 5_000) == 40

  voice.carry(route, 400, 0)
  expect voice.carry(route, 40, 5_000) == 40
  expect voice.buffer.delay() == 25ms and voice.buffer.jitter() == 0ms
}

test "a jump to strays that pass for a voice silences it for twice as long as they were ahead" {
  var voice = Voice {
    buffer: Buffer.new(Settings { sample_rate: 8_000, frame_size, slot_count: 4 }),
  }

  lead = each(182, 30_000)
  voice.carry(0, 10, 5_000)
  for trouble in [Trouble.burst(0, 6), :outage(6), :stray(i16(lead - 1), 1), :stray(i16(lead), 1)] {
    voice.suffer(trouble, 0)
  }

  // Only the last stray plays at first.
  expect voice.carry(0, 2 * lead, 5_000) == 1
  voice.carry(0, 40, 5_000)
  expect voice.carry(0, 40, 5_000) == 40
}

test "a voice comes back from strays that are half a lap behind" {
  var voice = Voice {
    buffer: Buffer.new(Settings { sample_rate: 8_000, frame_size, slot_count: 16 }),
  }

  voice.carry(0, 10, 5_000)
  for trouble in [Trouble.burst(0, 18), :outage(13), :stray(-32_768, 1), :stray(-32_767, 1)] {
    voice.suffer(trouble, 0)
  }

  expect voice.carry(0, 1_000, 5_000) == 1
  voice.carry(0, 65_536 + 400 - 1_000, 5_000)
  expect voice.carry(0, 40, 5_000) == 40
}

test "a new buffer trusts its first packet, so a stray silences it for twice as long as it's ahead" {
  var trial = Trial.new(:song)
  trial.send(20_000, -20_000)
  for frame in 0..41_000 { trial.send(frame, 0) }
  trial.run_to(40_000)
  expect trial.played() == [20_000]
  trial.run_to(41_000)
  expect trial.played().size > 900
}
