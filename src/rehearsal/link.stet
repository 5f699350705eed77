// A simulated link from one singer's home. It carries frame numbers, and its times are
// microseconds.
import random

// The odds are out of 65,536 packets. Jitter is the mean of an exponential wait, which each packet
// draws for itself, so packets overtake each other.
pub table Kind | latency: Int | jitter: Int | loss_odds: Int | repeat_odds: Int
    | calm_seconds: Int {
  fiber  | 4_000  | 200   | 10  | 10  | 600
  cable  | 9_000  | 1_000 | 60  | 60  | 180
  wifi   | 12_000 | 2_500 | 250 | 300 | 60
  mobile | 25_000 | 5_000 | 500 | 600 | 40
}

// What goes wrong between calm spells.
type Trouble =
  | stall       // Packets are held for up to half a second, and then come all at once.
  | outage      // Everything is lost for up to two seconds.
  | congestion  // The jitter is tripled for up to 20 s.
  | new_route   // The latency changes for good.
  | straggler   // A copy of one packet turns up as much as a minute later.

const second = 1_000_000

// Packets that have been delivered are cleared away once there are this many.
const tidy_after = 32

// Evenly spaced quantiles of an exponential wait with a mean of 1,024.
const waits: List<Int> = List.filled_by(1_024, i => {
  (-1_024.0 * ((F64(i) + 0.5) / 1_024.0).ln()).to_int() else panic("the logarithm is finite")
})

type Packet { arrives: Int, number: Int }

pub type Link {
  kind: Kind,
  rng: random.Rng,

  // In the order that they'll arrive. Those before `delivered` already have.
  in_flight: List<Packet> = [],
  delivered: Size = 0,

  latency: Int,
  next_trouble: Int,
  stalled_until: Int = 0,
  down_until: Int = 0,
  congested_until: Int = 0,
  is_losing: Bool = false,
  pub readonly lost: Int = 0,
}

pub fn Link.new(kind: Kind, take rng: random.Rng) -> Link {
  var link = Link { kind, rng, latency: kind.latency, next_trouble: 0 }

  // This is more than a stall holds, so that sending doesn't allocate.
  link.in_flight.reserve(320)
  link.plan_trouble(0)
  link
}

pub fn Link.send(edit self, number: Int, now: Int) {
  if now >= @next_trouble { @make_trouble(number, now) }

  // One draw is cut up to decide the loss, the repeat and both copies' waits.
  dice = @rng.next()

  // Losses come in bursts: after one, the next is as likely as not.
  @is_losing = Int(dice & 0xffff) < if @is_losing { 0x8000 } else { @kind.loss_odds }
  if @is_losing or now < @down_until {
    @lost += 1
    return
  }

  @launch(number, now, waits[Int((dice >> 32) & 1_023)])
  if Int((dice >> 16) & 0xffff) < @kind.repeat_odds {
    @launch(number, now, 8 * waits[Int(dice >> 54)])
  }
}

fn Link.launch(edit self, number: Int, now: Int, wait: Int) {
  jitter = if now < @congested_until { 3 * @kind.jitter } else { @kind.jitter }
  arrives = max(now, @stalled_until) + @latency + jitter * wait / 1_024
  @carry(Packet { arrives, number })
}

// A packet overtakes only a few others, so its place is found from the back.
inline fn Link.carry(edit self, packet: Packet) {
  if @delivered >= tidy_after and 2 * @delivered >= @in_flight.size {
    @in_flight.remove_range(0, @delivered)
    @delivered = 0
  }

  var at = @in_flight.size
  @in_flight.push(packet)
  while at > @delivered and @in_flight[at - 1].arrives > packet.arrives {
    @in_flight[at] = @in_flight[at - 1]
    at -= 1
  }

  @in_flight[at] = packet
}

// Returns the next frame that has arrived by now.
pub fn Link.receive(edit self, now: Int) -> Int? {
  packet = try @in_flight.get(@delivered)
  if packet.arrives > now { return none }
  @delivered += 1
  packet.number
}

fn Link.plan_trouble(edit self, now: Int) {
  @next_trouble = now + @rng.between(second, 2 * @kind.calm_seconds * second)
}

fn Link.make_trouble(edit self, number: Int, now: Int) {
  match Trouble.all[@rng.below(Trouble.all.size)] {
    :stall => @stalled_until = now + @rng.below(second / 2)
    :outage => @down_until = now + @rng.below(2 * second)
    :congestion => @congested_until = now + @rng.below(20 * second)
    :new_route => @latency = @rng.between(@kind.latency, 3 * @kind.latency)
    :straggler => @carry(Packet { arrives: now + @rng.below(60 * second), number })
  }

  @plan_trouble(now)
}
