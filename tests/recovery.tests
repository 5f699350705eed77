// However a link has misbehaved, the voice comes back once it's steady, and the lag comes down.
import jitter { Settings, SlotCount }
import ./trials { Trial, loud }

// Frames of 25 ms, so there are 40 ticks to a second.
fn ring_of(slot_count: SlotCount) -> Settings {
  Settings { sample_rate: 8_000, frame_size: 200, slot_count }
}

type Ahead = Int where -40 <= it <= 40
type Count = Int where 0 <= it <= 60
type Limit = Int where 1 <= it <= 200
type Copies = Int where 1 <= it <= 5

// Packets are numbered by how far they're ahead of the voice.
type Trouble =
  | stray(i16, Copies)
  | burst(Ahead, Count)   // Many packets at once.
  | echo(Ahead, Count)    // The same packet on every tick.
  | detour(Ahead, Count)  // A packet on every tick, by another route.
  | outage(Count)

type Troubles = List<Trouble> where it.size <= 12

data Stray { sequence: u16, ahead: Int }

// Returns the strays that were sent.
fn suffer(edit trial: Trial, troubles: [Trouble]) -> ignorable List<Stray> {
  var strays = List<Stray>()
  for trouble in troubles {
    now = trial.tick
    match trouble {
      :stray(ahead, copies) => {
        for _ in 0..copies { trial.put(now + ahead) }
        strays.push(Stray { sequence: u16.wrap(now + ahead), ahead })
      }
      :burst(ahead, count) => for frame in now..now + count { trial.put(frame + ahead) }
      :echo(ahead, count) => for tick in now + 1..=now + count {
        trial.put(now + ahead)
        trial.run_to(tick)
      }
      :detour(ahead, count) => {
        trial.lead = ahead
        trial.stream_to(now + count)
        trial.lead = 0
      }
      :outage(count) => trial.run_to(now + count)
    }
  }

  strays
}

// How far ahead the strays were that could pass for a voice, being different frames that are close
// together. One from about half a lap behind looks as if it's as far ahead.
fn false_lead(strays: [Stray]) -> Int {
  var lead = 0
  for stray in strays {
    if strays.any(other => 1 <= i16.wrap(other.sequence -% stray.sequence).abs() <= 16) {
      lead = max(lead, if stray.ahead < -30_000 { stray.ahead + 65_536 } else { stray.ahead })
    }
  }

  lead
}

test "a voice comes back after any trouble, and the lag comes down" (
  troubles: Troubles,
  is_sung: Bool,
  route: Ahead,
  limit: Limit?,
) {
  set_time_limit(120s)
  var trial = Trial.new(loud, limit, ring_of(each(4, 16, 128)))
  trial.sing(10)
  trial.sound = if is_sung { loud } else { :peak(0) }
  strays = suffer(edit trial, troubles)

  // If the buffer has jumped to strays, the voice has to get there, and then be waited for.
  trial.lead = route
  trial.sing(2 * false_lead(strays) + 400)
  expect trial.sing(40).received == 40

  trial.rest(400)
  expect trial.sing(40).received == 40
  expect trial.buffer.delay() == 25ms and trial.buffer.jitter() == 0ms
}

test "a jump to strays that pass for a voice silences it for twice as long as they were ahead" {
  var trial = Trial.new(settings: ring_of(4))
  lead = each(182, 30_000)
  trial.sing(10)
  trial.sound = :peak(0)
  suffer(edit trial, [:burst(0, 6), :outage(6), :stray(i16(lead - 1), 1), :stray(i16(lead), 1)])

  // Only the last stray plays at first.
  expect trial.sing(2 * lead).received == 1
  trial.sing(40)
  expect trial.sing(40).received == 40
}

test "a voice comes back from strays that are half a lap behind" {
  var trial = Trial.new(settings: ring_of(16))
  trial.sing(10)
  trial.sound = :peak(0)
  suffer(edit trial, [:burst(0, 18), :outage(13), :stray(-32_768, 1), :stray(-32_767, 1)])

  expect trial.sing(1_000).received == 1
  trial.sing(65_536 + 400 - 1_000)
  expect trial.sing(40).received == 40
}

test "a new buffer trusts its first packet, so a stray silences it for twice as long as it's ahead" {
  var trial = Trial.new(:song)
  trial.send(20_000, -20_000)
  for frame in 0..41_000 { trial.send(frame, 0) }
  trial.run_to(40_000)
  expect trial.played() == [20_000]
  trial.run_to(41_000)
  expect trial.played().size > 900
}
