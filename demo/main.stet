// A program that uses the package. Seven frames are sung across the wrap, and their packets come
// shuffled, one of them twice, and one too late.
import jitter { Buffer, Settings }

// The sequence numbers that arrive before each tick.
const arrivals: List<List<u16>> = [
  [65_533],
  [65_535, 65_534],
  [65_535],
  [1],
  [2],
  [],
  [0, 3],
  [],
  [],
]

fn main() {
  // Frames of 10 ms, so that the first waits for only two ticks.
  var voice = Buffer.new(Settings { sample_rate: 48_000, frame_size: 480 })
  var out = [i16(0); 480]
  note = [i16(5_000); 480]

  for tick, sequences in arrivals {
    for sequence in sequences {
      arrival = voice.put(sequence, note)
      Console.print("        packet {sequence}: {arrival.name}")
    }

    heard = match voice.draw(edit out) {
      :received(position) => "frame {u16.wrap(position)}"
      :concealed(position) => "a continuation in place of {u16.wrap(position)}"
      :stretched => "a longer rest"
      :waiting => "silence"
    }

    Console.print("tick {tick}: {heard}, ending at level {out[479]}")
  }
}
