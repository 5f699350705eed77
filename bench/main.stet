// Times the buffers alone, on the rehearsal's songs and links. The links are simulated ahead for a
// batch of ticks, off the clock, so that only `put`, `draw` and `delay` are timed.
import cli
import jitter { Buffer, FrameSize, SampleRate, Settings, SlotCount }
import random
import /src/rehearsal/link { Kind, Link }
import /src/rehearsal/song { Part, Song }

// Times a choir's buffers, leaving out the time that it takes to simulate the links.
data Options {
  voices: Count = 36,                // how many singers there are
  seconds: Count = 3_600,            // how long they rehearse
  sample_rate: SampleRate = 48_000,  // the samples in a second
  frame_size: FrameSize = 128,       // the samples in a packet
  slot_count: SlotCount = 128,       // the frames in each ring
}

type Count = Int where it >= 1

Options is cli.Cli

const batch_ticks = 256

// A packet whose samples begin at `start` in its singer's song.
data Packet { sequence: u16, start: u32 }

// The packets of some ticks, and how many of them each voice gets before each of its draws.
type Batch { packets: List<Packet> = [], counts: List<u32> = [] }

type Singer { link: Link, part: Int, frame_nanos: Int, sent: Int = 0 }

// The singers' clocks are from 90 parts in a million slow to as many fast.
fn Singer.new(settings: Settings, number: Int) -> Singer {
  drift = number % 7 * 30 - 90
  Singer {
    link: Link.new(Kind.all[number % Kind.all.size], random.stream(1, Part.all.size + number)),
    part: number / Kind.all.size % Part.all.size,
    frame_nanos: settings.frame_size * 1_000 * (1_000_000 + drift) / settings.sample_rate,
  }
}

fn Singer.tick(edit self, song: Song, now: Int, edit batch: Batch) {
  while @sent * @frame_nanos <= now * 1_000 {
    @link.send(@sent, @sent * @frame_nanos / 1_000)
    @sent += 1
  }

  before = batch.packets.size
  while @link.receive(now) is some(number) {
    batch.packets.push(Packet { sequence: u16.wrap(number), start: u32(song.start_of(number)) })
  }

  batch.counts.push(u32(batch.packets.size - before))
}

// Returns a checksum of what was played, which two builds have to agree on.
fn play(edit buffers: [Buffer], songs: [[i16]], batch: Batch, edit out: [i16]) -> Int {
  var checksum = 0, at = 0
  for counts in batch.counts.chunks(buffers.size) {
    for voice, edit buffer in buffers {
      for packet in batch.packets[at..at + counts[voice]] {
        start = Int(packet.start)
        buffer.put(packet.sequence, songs[voice][start..start + out.size]) catch e { panic("{e}") }
      }

      at += counts[voice]
      buffer.draw(edit out)
      checksum += Int(out[0]) + Int(out[out.size - 1]) + buffer.delay().micros()
    }
  }

  checksum
}

fn main() -> u8 {
  options = cli.read<Options>("bench") catch e { return cli.report(e) }
  settings = Settings {
    sample_rate: options.sample_rate,
    frame_size: options.frame_size,
    slot_count: options.slot_count,
  }

  songs = Part.all.map(part => Song.new(settings, part, 1))
  var singers = List.filled_by(options.voices, i => Singer.new(settings, i))
  parts = singers.map(singer => singer.part)
  sung = parts.map(part => songs[part].samples[..])

  var buffers = List.filled_by(options.voices, _ => Buffer.new(settings))
  var out = List.filled(settings.frame_size, i16(0)), batch = Batch {}
  var checksum = 0, spent = 0s
  ticks = settings.frames_in(1s * options.seconds)
  for first in 0..ticks by batch_ticks {
    batch.packets.clear()
    batch.counts.clear()
    for tick in first..min(first + batch_ticks, ticks) {
      now = settings.time_of(tick).micros()
      for edit singer in singers { singer.tick(songs[singer.part], now, edit batch) }
    }

    start = Clock.monotonic()
    checksum += play(edit buffers, sung, batch, edit out)
    spent += Clock.monotonic() - start
  }

  Console.print("{ticks * options.voices} frames in {spent}, with a checksum of {checksum}")
  0
}
