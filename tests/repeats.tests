// Duplicates are dropped, so a listener can't tell whether a link repeats its packets.
import jitter { Buffer, Settings }
import random
import ./changing { ChangingLink }

// Frames of 25 ms, so there are five ticks to a block of the estimate.
const frame_size = 200

data Packet { number: Int, level: i16 }

fn Packet.put_in(self, edit buffer: Buffer) -> ignorable jitter.Arrival {
  buffer.put(u16.wrap(@number), [@level; frame_size])
}

// Two buffers get the same packets, over a link that keeps changing its delay and its jitter, and
// one of them gets repeats too. A frame that was too early isn't repeated, since it may now fit.
test "repeats change nothing that a listener hears" (seed: Int) {
  set_time_limit(120s)
  settings = Settings { sample_rate: 8_000, frame_size, slot_count: each(4, 32) }
  var rng = random.new(seed), once = Buffer.new(settings), echoed = Buffer.new(settings)
  delays = 3 * settings.slot_count
  var link = ChangingLink<Packet>.new(ticks_per_change: 40, delays: delays, spreads: 6)
  var taken = List<Packet>(), level: i16 = 5_000
  for tick in 0..300 {
    if rng.below(15) == 0 { level = 5_000 - level }
    link.advance(edit rng)
    link.send(Packet { number: 65_400 + tick, level }, edit rng)
    for packet in link.receive() {
      arrival = packet.put_in(edit once)
      expect packet.put_in(edit echoed) == arrival
      if arrival != :too_early { taken.push(packet) }
    }

    for among in [8, taken.size] {
      if rng.choice(taken.last_items(among)) is some(repeat) {
        expect repeat.put_in(edit echoed) is :duplicate | :late
      }
    }

    var expected = [i16(0); frame_size], out = [i16(0); frame_size]
    expect echoed.draw(edit out) == once.draw(edit expected)
    expect out == expected and echoed.delay() == once.delay() and echoed.jitter() == once.jitter()
  }
}
