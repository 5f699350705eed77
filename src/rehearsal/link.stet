// A simulated link from one singer's home. It carries frame numbers, and its times are
// microseconds.
import random

// The odds are out of 65,536 packets. Jitter is the mean of an exponential wait, which each packet
// draws for itself, so packets overtake each other.
pub table Kind | latency: Int | jitter: Int | loss_odds: Int | repeat_odds: Int
    | calm_seconds: Int {
  fiber  | 4_000  | 200   | 10  | 10  | 600
  cable  | 9_000  | 1_000 | 60  | 60  | 180
  wifi   | 12_000 | 2_500 | 250 | 300 | 60
  mobile | 25_000 | 5_000 | 500 | 600 | 40
}

// What goes wrong between calm spells.
type Trouble =
  | stall       // Packets are held for up to half a second, and then come all at once.
  | outage      // Everything is lost for up to two seconds.
  | congestion  // The jitter is tripled for up to 20 s.
  | new_route   // The latency changes for good.
  | straggler   // A copy of one packet turns up as much as a minute later.

const second = 1_000_000

// Evenly spaced quantiles of an exponential wait with a mean of 1,024.
const waits: List<Int> = List.filled_by(1_024, i => {
  (-1_024.0 * ((F64(i) + 0.5) / 1_024.0).ln()).to_int() else panic("the logarithm is finite")
})

type Packet { arrives: Int, number: Int }

fn is_sooner(a: Packet, b: Packet) -> Bool { a.arrives < b.arrives }

pub type Link {
  kind: Kind,
  rng: random.Rng,
  in_flight: Heap<Packet>,
  latency: Int,
  next_trouble: Int,
  stalled_until: Int = 0,
  down_until: Int = 0,
  congested_until: Int = 0,
  is_losing: Bool = false,
  pub readonly lost: Int = 0,
}

pub fn Link.new(kind: Kind, take rng: random.Rng) -> Link {
  // This is several times what a stall holds, so that sending doesn't allocate.
  var in_flight = Heap<Packet>()
  in_flight.reserve(1_024)
  var link = Link { kind, rng, in_flight, latency: kind.latency, next_trouble: 0 }
  link.plan_trouble(0)
  link
}

pub fn Link.send(edit self, number: Int, now: Int) {
  if now >= @next_trouble { @make_trouble(number, now) }

  // One draw is cut up to decide the loss, the repeat and both copies' waits.
  dice = @rng.next()

  // Losses come in bursts: after one, the next is as likely as not.
  @is_losing = Int(dice & 0xffff) < if @is_losing { 0x8000 } else { @kind.loss_odds }
  if @is_losing or now < @down_until {
    @lost += 1
    return
  }

  @launch(number, now, waits[Int((dice >> 32) & 1_023)])
  if Int((dice >> 16) & 0xffff) < @kind.repeat_odds {
    @launch(number, now, 8 * waits[Int(dice >> 54)])
  }
}

fn Link.launch(edit self, number: Int, now: Int, wait: Int) {
  jitter = if now < @congested_until { 3 * @kind.jitter } else { @kind.jitter }
  arrives = max(now, @stalled_until) + @latency + jitter * wait / 1_024
  @in_flight.push(Packet { arrives, number }, is_sooner)
}

// Returns the next frame that has arrived by now.
pub fn Link.receive(edit self, now: Int) -> Int? {
  if (try @in_flight.peek()).arrives > now { return none }
  @in_flight.pop(is_sooner)?.number
}

fn Link.plan_trouble(edit self, now: Int) {
  @next_trouble = now + @rng.between(second, 2 * @kind.calm_seconds * second)
}

fn Link.make_trouble(edit self, number: Int, now: Int) {
  match Trouble.all[@rng.below(Trouble.all.size)] {
    :stall => @stalled_until = now + @rng.below(second / 2)
    :outage => @down_until = now + @rng.below(2 * second)
    :congestion => @congested_until = now + @rng.below(20 * second)
    :new_route => @latency = @rng.between(@kind.latency, 3 * @kind.latency)
    :straggler =>
      @in_flight.push(Packet { arrives: now + @rng.below(60 * second), number }, is_sooner)
  }

  @plan_trouble(now)
}
