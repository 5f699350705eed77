// Keeps track of the packets that have been late since one was last stored. It knows how long that
// has gone on, and tells a link that has slowed from jitter and stalls.
//
// The estimate takes a second to forget its fastest packets, which is a long silence under a limit,
// and never ends while the link keeps slowing. A slower link keeps bringing new frames at about the
// same transit. A stall's backlog doesn't, since each frame has waited less than the last, and
// jitter soon brings one in time.
import ./estimate { Tick, Transit }
import ./ring { Position }
import ./settings { Settings }

// Once only late packets have come for this long, the buffer is adding no delay to the voice.
const lasting_time = 1s

// New frames have to come in this many ticks. With fewer, heavy jitter would pass for a slower
// link, and the buffer would stretch beyond a tight limit.
const steady_ticks = 16

// Half as many will do if the buffer is waiting to stretch anyway. Otherwise it would do that
// first, by too little.
const hasty_ticks = 8

// Their transits may differ by this many frames more than the jitter, since the link may still be
// slowing.
const drift = 8

// When a link slows gradually, its fastest packets are at most this many frames late.
const creep = 2

// If they're later, the run also has to outlast a stall's backlog, since following it costs more.
const backlog_time = 125ms

// No stream gets near this, and it leaves room to add a delay to a transit.
const longest_transit = 3 << 59

pub type Lateness {
  // The tick of the first packet to be late since one was stored.
  since: Tick? = none,

  // The furthest frame that has been late and timed.
  pub readonly newest: Position = 0,

  // The run of packets with about the same transit, and how many ticks have brought it a new frame.
  ticks: Size = 0,
  first_tick: Tick = 0,
  last_tick: Tick = 0,
  fastest: Transit = 0,
  pub readonly slowest: Transit = 0,

  // The transit of its last new frame, and whether none has been faster than the one before.
  latest: Transit = 0,
  is_rising: Bool = true,

  backlog_ticks: Size,
  lasting_ticks: Size,
}
  claim @ticks == 0 or @is_under_way()
  claim @fastest <= @latest <= @slowest <= longest_transit

// Whether every transit in the run is at most this.
pub spec fn Lateness.is_no_slower_than(self, most: Int) -> Bool { @ticks == 0 or @slowest <= most }

pub fn Lateness.new(settings: Settings) -> Lateness {
  Lateness {
    backlog_ticks: settings.frames_in(backlog_time),
    lasting_ticks: settings.frames_in(lasting_time),
  }
}

// Takes account of any late packet, even one that's too far behind to be timed.
pub fn Lateness.count(edit self, now: Tick) { @since = @since else now }

// Whether a packet has been late since one was stored.
pub inline fn Lateness.is_under_way(self) -> Bool { @since is not none }

// Whether only late packets have come for a second.
pub fn Lateness.has_lasted(self, now: Tick) -> Bool {
  @since is some(tick) and now - tick >= @lasting_ticks
}

pub fn Lateness.end(edit self) { (@ticks, @since) = (0, none) }

// Times a late packet that has been counted. Only a new frame counts toward a run, and not a
// straggler.
pub fn Lateness.add_to_run(
  edit self,
  position: Position,
  now: Tick,
  newest_stored: Int,
  jitter: Int,
) {
  proved require @is_under_way() and -longest_transit <= now - position <= longest_transit

  claim never panics
  claim every most: Int {
    if (old self).is_no_slower_than(most) and now - position <= most { @is_no_slower_than(most) }
  }

  transit = now - position
  is_new = position > max(@newest, newest_stored)
  @newest = max(@newest, position)
  if @ticks == 0 or transit < @fastest or transit - @fastest - drift > jitter {
    if is_new { @begin_run(transit, now) }
    return
  }

  @slowest = max(@slowest, transit)
  if not is_new { return }
  (@latest, @is_rising) = (transit, @is_rising and transit >= @latest)
  if now > @last_tick { (@ticks, @last_tick) = (min(@ticks + 1, steady_ticks), now) }
}

fn Lateness.begin_run(edit self, transit: Transit, now: Tick) {
  proved require @is_under_way() and transit <= longest_transit

  (@fastest, @slowest, @latest, @is_rising) = (transit, transit, transit, true)
  (@ticks, @first_tick, @last_tick) = (1, now, now)
}

pub fn Lateness.end_run(edit self) { @ticks = 0 }

// Whether the run shows that the link has slowed.
pub fn Lateness.shows_slower_link(self, allowance: Int, wants_to_stretch: Bool) -> Bool {
  // With long frames fewer ticks will do, so that it's no slower than the estimate's three blocks.
  needed = min(if wants_to_stretch { hasty_ticks } else { steady_ticks }, 2 * @backlog_ticks + 1)
  @ticks >= needed and (@fastest - creep <= allowance or @last_tick - @first_tick >= @backlog_ticks)
}

// The transit of the link's fastest packets. If it has only risen, the earlier ones are out of
// date.
pub fn Lateness.fastest_now(self) -> Transit {
  if @is_rising { @latest } else { @fastest }
}
