// Tracks how much arrival times vary, and works out how long a frame should be given to arrive.
//
// A packet's transit is the tick when it arrived, less its position. That includes the unknown gap
// between the two clocks, so only differences between transits mean anything.
//
// Time is cut into blocks, and each keeps just its fastest and slowest transits. Unlike a running
// average, that follows the peaks, which are what a listener hears as gaps, and forgets a stall
// entirely however long it was.
import ./settings { Settings }

const block_time = 125ms

// The blocks that are remembered, which is 8 s of them.
const block_count = 64

// The worst blocks are left out, so that one stall, which may straddle two, doesn't cost any lag.
const ignored_blocks = 2

// The fastest transit comes from the last second alone, so that it follows a link that slows down.
const recent_blocks = 8

// An extra frame of delay, for the clocks' drift during a phrase and for a slightly worse peak.
const margin = 1

type Block { fastest: Int, slowest: Int }

pub type Estimate {
  blocks: [Block; block_count],
  latest: Int = 0,
  open_block: Block? = none,
  ticks_in_block: Int = 0,
  ticks_per_block: Int,
  longest_delay: Int,

  // The transits of the fastest packets, and of the slowest that are worth waiting for.
  pub readonly fastest: Int,
  pub readonly slowest: Int,
} where 0 <= latest < block_count

// Starts from one packet's transit. Until there are real blocks to replace them, it remembers ones
// that call for the starting delay.
pub fn Estimate.new(settings: Settings, transit: Int) -> Estimate {
  guess = Block { fastest: transit, slowest: transit + settings.starting_delay() - margin }
  Estimate {
    blocks: [guess; block_count],
    ticks_per_block: settings.frames_in(block_time),
    longest_delay: settings.longest_delay(),
    fastest: guess.fastest,
    slowest: guess.slowest,
  }
}

// The longest transit that should still be in time.
pub fn Estimate.target(self) -> Int { min(@slowest + margin, @fastest + @longest_delay) }

pub fn Estimate.observe(edit self, transit: Int) {
  @open_block = if @open_block is some(block) {
    Block { fastest: min(block.fastest, transit), slowest: max(block.slowest, transit) }
  } else {
    Block { fastest: transit, slowest: transit }
  }
}

pub fn Estimate.tick(edit self) {
  @ticks_in_block += 1
  if @ticks_in_block < @ticks_per_block { return }
  @ticks_in_block = 0

  // A block with no packets says nothing about the link, so the estimate outlasts an outage.
  if @open_block.take() is some(block) { @add(block) }
}

fn Estimate.add(edit self, block: Block) {
  @latest = (@latest + 1) % block_count
  @blocks[@latest] = block

  @fastest = block.fastest
  for age in 1..recent_blocks {
    @fastest = min(@fastest, @blocks[(@latest + block_count - age) % block_count].fastest)
  }

  // Each transit sinks through the worst so far, which are in falling order.
  var worst = [Int.min_value(); ignored_blocks + 1]
  for remembered in @blocks {
    var transit = remembered.slowest
    for edit kept in worst { (kept, transit) = (max(kept, transit), min(kept, transit)) }
  }

  @slowest = max(worst[ignored_blocks], @fastest)
}
