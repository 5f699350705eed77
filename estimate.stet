// Tracks how much arrival times vary, and works out how long a frame should be given to arrive.
//
// A packet's transit is the tick when it arrived, less its position. That includes the unknown gap
// between the two clocks, so only differences between transits mean anything.
//
// Time is cut into blocks, and each keeps just its fastest and slowest transits. Unlike a running
// average, that follows the peaks, which are what a listener hears as gaps, and forgets a stall
// entirely however long it was.
import ./settings { Settings }

const block_time = 125ms

// The blocks that are remembered, which is 8 s of them.
const block_count = 64

// The worst blocks are left out, so that one stall, which may straddle two, doesn't cost any lag.
const ignored_blocks = 2

// The fastest transit comes from the last second alone, so that it follows a link that slows down.
const recent_blocks = 8

// An extra frame of delay, for the clocks' drift during a phrase and for a slightly worse peak.
const margin = 1

// Far wider than any stream needs, and narrow enough that the difference of two fits an Int.
pub type Transit = Int where -(1 << 61) <= it <= 1 << 61

pub type Tick = Int where 0 <= it <= 1 << 62

// The open block's fastest transit until it has a packet, and the negative of its slowest.
const no_transit = Int.max_value()

pub type Estimate {
  // The block that's open, and the tick that ends it.
  open_fastest: Int = no_transit,
  open_slowest: Int = -no_transit,
  pub readonly closes_at: Tick,

  // The longest transit that should still be in time.
  pub readonly target: Int,

  // The transits of the fastest packets, and of the slowest that are worth waiting for.
  pub readonly fastest: Transit,
  pub readonly slowest: Transit,

  ticks_per_block: u16,
  longest_delay: u16,
  blocks: Box<Blocks>,
}
  claim @blocks.value.has_counted() and @blocks.value.is_at_peak()
  claim every transit in @blocks.value.fastest { transit >= min(@fastest, @open_fastest) }
  claim (@open_fastest == no_transit and @open_slowest == -no_transit)
    or (is_transit(@open_fastest) and is_transit(@open_slowest) and @open_fastest <= @open_slowest)

// Whether every transit that's remembered is below `most`, so that the target can't go beyond that
// until a slower packet comes.
pub spec fn Estimate.wants_at_most(self, most: Int) -> Bool {
  @target <= most
    and (@open_fastest > @open_slowest or @open_slowest < most)
    and @blocks.value.are_faster_than(most)
}

spec fn Blocks.are_faster_than(self, most: Int) -> Bool {
  @fastest.all(transit => transit < most) and @slowest.all(transit => transit < most)
}

spec fn is_transit(transit: Int) -> Bool { Transit.of(transit) is not none }

// The blocks that have closed, in rings whose newest item is at `latest`.
type Blocks {
  latest: Int = 0,

  // The worst of `slowest` that isn't ignored, and how many are worse and how many are the same.
  // Those counts say when it has to be looked for again, which is seldom.
  peak: Transit,
  worse: Int = 0,
  same: Int = block_count,

  fastest: [Transit; recent_blocks],
  slowest: [Transit; block_count],
} where 0 <= latest < block_count

spec fn Blocks.has_counted(self) -> Bool {
  @worse == @slowest.count(transit => transit > @peak)
    and @worse + @same == @slowest.count(transit => transit >= @peak)
}

// Whether `peak` is what sorting the blocks would give, if the counts are right.
spec fn Blocks.is_at_peak(self) -> Bool { @worse <= ignored_blocks < @worse + @same }

pub fn Estimate.new(settings: Settings, transit: Int) -> Estimate {
  var estimate = Estimate {
    target: 0,
    fastest: 0,
    slowest: 0,
    closes_at: 0,
    ticks_per_block: u16(settings.frames_in(block_time)),
    longest_delay: u16(settings.longest_delay()),
    blocks: Box.of(Blocks.filled(0, 0)),
  }

  estimate.restart(settings, 0, transit)
  estimate
}

// Starts from one packet's transit. Until there are real blocks to replace them, it remembers ones
// that call for the starting delay.
pub fn Estimate.restart(edit self, settings: Settings, now: Int, transit: Int) {
  claim every most: Int {
    if most >= transit + settings.starting_delay() { @wants_at_most(most) }
  }

  slowest = transit + settings.starting_delay() - margin
  @blocks.value = Blocks.filled(transit, slowest)
  @fastest = transit  // No block may be faster than this, even on the way into `settle`.
  @settle(transit, slowest)
  @closes_at = now + @ticks_per_block
}

// Moves to a link that has slowed, without waiting for the faster blocks to be forgotten. It may
// slow further, so it gets at least the starting delay, as a new link does.
pub fn Estimate.follow(edit self, settings: Settings, fastest: Transit, slowest: Transit) {
  proved require fastest <= slowest and is_transit(slowest + settings.starting_delay())

  claim never panics
  claim every most: Int {
    if (old self).wants_at_most(most) and slowest + settings.starting_delay() <= most {
      @wants_at_most(most)
    }
  }

  peak = max(slowest, fastest + settings.starting_delay() - margin)
  edit blocks = @blocks.value
  if peak > blocks.peak { blocks = Blocks.filled(fastest, peak) }
  blocks.fastest = [fastest; recent_blocks]
  @fastest = fastest
  @settle(fastest, blocks.peak)
}

// Takes up a new estimate, and opens an empty block.
fn Estimate.settle(edit self, fastest: Transit, slowest: Transit) {
  proved require @blocks.value.fastest.all(transit => transit >= fastest)

  (@fastest, @slowest) = (fastest, slowest)
  @target = min(slowest + margin, fastest + @longest_delay)
  (@open_fastest, @open_slowest) = (no_transit, -no_transit)
}

pub inline fn Estimate.observe(edit self, transit: Int) {
  proved require is_transit(transit)

  claim every most: Int {
    if (old self).wants_at_most(most) and transit < most { @wants_at_most(most) }
  }

  @open_fastest = min(@open_fastest, transit)
  @open_slowest = max(@open_slowest, transit)
}

// The fastest transit, counting the packets in the open block too.
pub fn Estimate.fastest_so_far(self) -> Int { min(@fastest, @open_fastest) }

// Closes the open block if it's time to. Only the tick that does so has to be reported.
pub fn Estimate.reach(edit self, now: Int) {
  proved require now <= 3 << 60

  claim never panics
  claim @fastest_so_far() >= (old self).fastest_so_far()
  claim every most: Int {
    if (old self).wants_at_most(most) { @wants_at_most(most) }
  }

  if now < @closes_at { return }
  @closes_at += @ticks_per_block

  // A block with no packets says nothing about the link, so the estimate outlasts an outage.
  if @open_fastest > @open_slowest { return }

  edit blocks = @blocks.value
  blocks.add(@open_fastest, @open_slowest)
  var fastest = blocks.fastest[0]
  for transit in blocks.fastest { fastest = min(fastest, transit) }

  @settle(fastest, max(blocks.peak, fastest))
}

fn Blocks.filled(fastest: Transit, slowest: Transit) -> Blocks {
  claim result.has_counted() and result.is_at_peak()

  Blocks { peak: slowest, fastest: [fastest; recent_blocks], slowest: [slowest; block_count] }
}

fn Blocks.add(edit self, fastest: Transit, slowest: Transit) {
  proved require @has_counted() and @is_at_peak()

  claim never panics
  claim @has_counted() and @is_at_peak()
  claim every most: Int {
    if (old self).are_faster_than(most) and max(fastest, slowest) < most { @are_faster_than(most) }
  }

  @latest = (@latest + 1) % block_count
  @fastest[@latest % recent_blocks] = fastest
  forgotten = replace(edit @slowest[@latest], slowest)
  @worse += Int(slowest > @peak) - Int(forgotten > @peak)
  @same += Int(slowest == @peak) - Int(forgotten == @peak)
  if @worse > ignored_blocks or @worse + @same <= ignored_blocks { @find_peak() }
}

// One block has changed, so the peak moves to the next transit above it or the next below.
simd fn Blocks.find_peak(edit self) {
  proved require @has_counted()
  proved require @worse == ignored_blocks + 1 or @worse + @same == ignored_blocks

  claim never panics
  claim @has_counted() and @is_at_peak()

  var above = no_transit, below = -no_transit
  for at, transit in @slowest {
    invariant above > @peak and every i in 0..at { @slowest[i] <= @peak or @slowest[i] >= above }
    invariant below < @peak and every i in 0..at { @slowest[i] >= @peak or @slowest[i] <= below }
    invariant above == no_transit or @slowest.has(above)
    invariant below == -no_transit or @slowest.has(below)

    above = min(above, if transit > @peak { transit } else { no_transit })
    below = max(below, if transit < @peak { transit } else { -no_transit })
  }

  peak = if @worse > ignored_blocks { above } else { below }
  var worse = 0, same = 0
  for at, transit in @slowest {
    invariant worse == @slowest[..at].count(each => each > peak)
    invariant worse + same == @slowest[..at].count(each => each >= peak)

    worse += Int(transit > peak)
    same += Int(transit == peak)
  }

  (@peak, @worse, @same) = (peak, worse, same)
}
