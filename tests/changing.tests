// A link that keeps changing its delay and its jitter, for the tests that compare a buffer with
// something else. Each has its own kind of packet.
import random

pub type ChangingLink<Packet: Owned> {
  ticks_per_change: Int,  // On average.

  // The delay and the spread are each drawn from this many values.
  delays: Int,
  spreads: Int,

  delay: Int = 0,
  spread: Int = 1,
  tick: Int = 0,
  in_flight: Map<Int, List<Packet>> = Map(),  // The packets that will come in each tick.
}

pub fn ChangingLink.new(ticks_per_change: Int, delays: Int, spreads: Int) -> ChangingLink<Packet> {
  ChangingLink { ticks_per_change, delays, spreads }
}

// Begins a tick, in which the link may change.
pub fn ChangingLink.advance(edit self, edit rng: random.Rng) {
  @tick += 1
  if rng.below(@ticks_per_change) == 0 {
    (@delay, @spread) = (rng.below(@delays), 1 + rng.below(@spreads))
  }
}

pub fn ChangingLink.send(edit self, take packet: Packet, edit rng: random.Rng) {
  @in_flight.get_or_insert(@tick + @delay + rng.below(@spread), []).push(packet)
}

// Returns the packets that come in this tick, in the order that they were sent.
pub fn ChangingLink.receive(edit self) -> List<Packet> { @in_flight.swap_remove(@tick) else [] }
