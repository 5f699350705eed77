// The plain version: the buffer without any tuning, which the real one has to match sample for
// sample. It shares no code with the real one. To change what a buffer does, change this first.
import jitter { Arrival, Drawn, RoomCheck, Settings }

const lap = 1 << 16
const no_position = -1

fn samples_in(settings: Settings, span: Duration) -> Int {
  (span.micros() * settings.sample_rate).ceil_div(1_000_000)
}

fn frames_in(settings: Settings, span: Duration) -> Int {
  samples_in(settings, span).ceil_div(settings.frame_size)
}

fn time_of(settings: Settings, frames: Int) -> Duration {
  1s * (frames * settings.frame_size) / settings.sample_rate
}

fn longest_delay(settings: Settings) -> Int { settings.slot_count / 2 }

fn starting_delay(settings: Settings) -> Int {
  min(frames_in(settings, 20ms), longest_delay(settings))
}

type Slot { position: Int = no_position, samples: List<i16> = [], is_singing: Bool = false }

fn goes_beyond(samples: [i16], level: Int) -> Bool {
  samples.any(sample => Int(sample).abs() > level)
}

pub type PlainBuffer {
  settings: Settings,
  slots: List<Slot>,
  too_early: List<Int>,
  concealer: PlainConcealer,
  estimate: Estimate,
  pub readonly next: Int = 0,
  newest: Int = no_position,
  pub readonly rest_level: Int,
  quiet_frames: Int = 0,
  frames_without_rest: Int = 0,
  pub readonly room_check: RoomCheck = :no_check,
  ceiling: Int = 0,
  heard: List<(Int, List<i16>)> = [],  // The received frames that were drawn since a check began.
  draws_left: Int = 0,
  pub delay_limit_ms: Int? = none,
  ticks: Int = 0,
  overflow: List<Int> = [],  // The frames that have been too early in this overflow.
  overflow_credit: Int = 0,  // How many more other packets it will outlast.
  has_started: Bool = false,
  newest_late: Int = no_position,
  late_ticks: List<Int> = [],  // When each packet was late, since one was stored.
  run: List<LatePacket> = [],  // Those with about the same transit, since one was in time.
}

// It's new if no later frame had come.
data LatePacket { tick: Int, transit: Int, is_new: Bool }

pub fn PlainBuffer.new(settings: Settings) -> PlainBuffer {
  PlainBuffer {
    settings,
    slots: List.filled(settings.slot_count, Slot {}),
    too_early: List.filled(4 * settings.slot_count, no_position),
    concealer: PlainConcealer.new(settings),
    estimate: Estimate.new(settings, 0),
    rest_level: settings.rest_level,
  }
}

pub fn PlainBuffer.put(edit self, sequence: u16, samples: [i16]) -> Arrival {
  if not @has_started { @start_at(lap + Int(sequence)) }

  position = @next + Int(i16.wrap(sequence -% u16.wrap(@next)))
  is_voice = @overflow.size >= 3
    and not @overflow.last_items(16).has(position)
    and not has_near_pair(@overflow.last_items(16).filter(frame => frame > position + 16))
    and @overflow.last_items(3).any(frame => position - 16 <= frame <= position + 16)
  if is_voice and @is_beyond(position) and @newest < @next and @concealer.has_faded_out() {
    @start_at(position)
  }

  has_had = position <= @slots[position % @slots.size].position
  arrival = @store(position, samples)
  if has_had { return arrival }

  if arrival != :too_early {
    if @overflow_credit == 0 { @overflow.clear() } else { @overflow_credit -= 1 }
  } else if not @overflow.last_items(16).has(position) {
    @overflow.push(position)
    @overflow_credit = min(@overflow_credit + 2, 64)
  }

  if arrival == :stored { @late_ticks.clear() }
  if arrival == :late { @late_ticks.push(@ticks) }
  behind = max(@newest, @newest_late) - position
  if arrival == :stored {
    @estimate.observe(@ticks - position)
    @run.clear()
  } else if arrival == :late and behind < longest_delay(@settings) {
    @estimate.observe(@ticks - position)
    @newest_late = max(@newest_late, position)
    @add_to_run(LatePacket { tick: @ticks, transit: @ticks - position, is_new: behind < 0 })
    @follow_run()
  }

  arrival
}

fn has_near_pair(frames: [Int]) -> Bool {
  sorted = frames.sorted()
  for i in 1..sorted.size {
    if sorted[i] - sorted[i - 1] <= 16 { return true }
  }

  false
}

fn PlainBuffer.add_to_run(edit self, packet: LatePacket) {
  jitter = @estimate.slowest - @estimate.fastest
  if @run.first() is some(first) and 0 <= packet.transit - first.transit <= jitter + 8 {
    @run.push(packet)
  } else if packet.is_new {
    @run = [packet]
  }
}

fn PlainBuffer.follow_run(edit self) {
  news = @run.filter(packet => packet.is_new)
  ticks = Set.of(news.map(packet => packet.tick)).size
  block = frames_in(@settings, 125ms)
  if ticks < (if @delay_frames() < @aim() { 8 } else { 16 }) and ticks <= 2 * block { return }
  is_lasting = news[news.size - 1].tick - news[0].tick >= block
  if news[0].transit - (@ticks - @next) > 2 and not is_lasting { return }

  transits = news.map(packet => packet.transit)
  fastest = if transits.is_sorted() { transits[transits.size - 1] } else { transits[0] }
  @estimate.follow(fastest, @run.map(packet => packet.transit).max() else fastest)
  @run.clear()
}

fn PlainBuffer.start_at(edit self, position: Int) {
  @next = position - @limited(starting_delay(@settings))
  @estimate = Estimate.new(@settings, @ticks - position)
  (@has_started, @overflow, @overflow_credit) = (true, [], 0)
}

// A delay in frames, or the limit if that's less.
fn PlainBuffer.limited(self, frames: Int) -> Int {
  ms = @delay_limit_ms else return frames
  samples = ms * @settings.sample_rate / 1_000
  min(frames, max(samples / @settings.frame_size, 1))
}

fn PlainBuffer.delay_frames(self) -> Int { @ticks - @next - @estimate.fastest }

fn PlainBuffer.is_over_limit(self) -> Bool { @limited(@delay_frames()) < @delay_frames() }

fn PlainBuffer.aim(self) -> Int { @limited(@estimate.target() - @estimate.fastest) }

fn PlainBuffer.is_beyond(self, position: Int) -> Bool { position - @next >= @slots.size }

fn PlainBuffer.store(edit self, position: Int, samples: [i16]) -> Arrival {
  is_beyond = @is_beyond(position)
  edit slot = @slots[position % @settings.slot_count]
  if slot.position == position { return :duplicate }
  if position < @next {
    if position > slot.position { slot.position = position }
    return :late
  }

  if is_beyond {
    at = position % @too_early.size
    if @too_early[at] < @next or position < @too_early[at] { @too_early[at] = position }
    return :too_early
  }

  slot.position = position
  slot.samples = copy samples
  slot.is_singing = goes_beyond(samples, @rest_level)
  @newest = max(@newest, position)
  :stored
}

fn PlainBuffer.frame(self, position: Int) -> [i16]? {
  slot = @slots[position % @slots.size]
  if slot.position == position { slot.samples[..] } else { none }
}

pub fn PlainBuffer.draw(edit self, edit out: [i16]) -> Drawn {
  drawn = @draw_frame(edit out)
  if @room_check == :listening { @listen(drawn) }
  drawn
}

fn PlainBuffer.draw_frame(edit self, edit out: [i16]) -> Drawn {
  if not @has_started {
    out.fill(0)
    return :waiting
  }

  drawn: Drawn = if @should_stretch() {
    @concealer.cover(edit out)
    :stretched
  } else {
    while @is_crowded() and @is_lost_to_overflow() {
      @concealer.break_off()
      @next += 1
    }

    if @is_over_limit() {
      while @is_over_limit() and @should_trim() { @next += 1 }
    } else if @should_trim() {
      @next += 1
    }

    @play_next(edit out)
  }

  @ticks += 1
  @estimate.tick()
  drawn
}

fn PlainBuffer.play_next(edit self, edit out: [i16]) -> Drawn {
  position = @next
  @next += 1
  if @frame(position) is some(frame) {
    samples = copy frame
    @quiet_frames = if @is_quiet(position) { @quiet_frames + 1 } else { 0 }
    @frames_without_rest += 1
    if @is_resting() { @frames_without_rest = 0 }
    @concealer.play(samples, edit out)
    :received(position)
  } else {
    @concealer.cover(edit out)
    :concealed(position)
  }
}

fn PlainBuffer.is_lost_to_overflow(self) -> Bool {
  @too_early[@next % @too_early.size] == @next and @frame(@next) is none
}

fn PlainBuffer.is_crowded(self) -> Bool {
  has_straggler = @overflow.size >= 3 and @overflow.any(frame => frame <= @newest)
  @newest - @next >= longest_delay(@settings)
    or (has_straggler and @overflow[@overflow.size - 1] - @next >= longest_delay(@settings))
}

fn PlainBuffer.is_resting(self) -> Bool { @quiet_frames >= frames_in(@settings, 100ms) }

fn PlainBuffer.is_quiet(self, position: Int) -> Bool {
  not @slots[position % @slots.size].is_singing
}

fn PlainBuffer.should_stretch(self) -> Bool {
  fastest = min(@estimate.fastest, @estimate.open_block?.fastest else @estimate.fastest)
  stretched = @ticks + 1 - @next - fastest
  @delay_frames() < @aim()
    and @limited(stretched) == stretched
    and (@is_resting() or @concealer.has_faded_out())
    and not @is_crowded()
}

fn PlainBuffer.should_trim(self) -> Bool {
  if @delay_frames() <= @aim() or not @is_resting() { return false }
  for ahead in 0..=frames_in(@settings, 20ms) {
    if @frame(@next + ahead) is not none {
      if not @is_quiet(@next + ahead) { return false }
    } else if ahead <= 1 {
      return false
    }
  }

  true
}

pub fn PlainBuffer.delay(self) -> Duration {
  if @late_ticks.first() is some(tick) and time_of(@settings, @ticks - tick) >= 1s { return 0s }
  time_of(@settings, max(@delay_frames(), 0))
}

pub fn PlainBuffer.jitter(self) -> Duration {
  time_of(@settings, @estimate.slowest - @estimate.fastest)
}

pub fn PlainBuffer.start_room_check(edit self, ceiling: Int) {
  (@room_check, @ceiling, @draws_left) = (:listening, ceiling, 40 * frames_in(@settings, 100ms))
  @heard.clear()
}

fn PlainBuffer.listen(edit self, drawn: Drawn) {
  if drawn is :received(position) {
    @heard.push((position, @slots[position % @slots.size].samples))
  }

  @draws_left -= 1
  span = frames_in(@settings, 100ms)
  if @heard.size < 20 * span {
    if @draws_left == 0 { @room_check = :too_few_frames }
    return
  }

  var peaks = List<Int>()
  for frames in @heard.chunks(span) {
    kept = frames.filter(frame => time_of(@settings, frame.0 - @heard[0].0) < 2s)
    if kept.flat_map(frame => frame.1.map(sample => Int(sample).abs())).max() is some(peak) {
      peaks.push(peak)
    }
  }

  if peaks.size < 5 {
    @room_check = :too_few_frames
    return
  }

  noise = peaks.sorted().reversed()[4]
  level = max(noise + (noise + 1) / 2, @settings.rest_level)
  if noise == 0 {
    @room_check = :silent
  } else if level > @ceiling {
    @room_check = :too_loud(noise, level)
  } else {
    @room_check = :succeeded(noise, level)
    @set_rest_level(level)
  }
}

pub fn PlainBuffer.set_rest_level(edit self, level: Int) {
  if @room_check == :listening { @room_check = :no_check }
  if level != @rest_level { @quiet_frames = 0 }
  @rest_level = level
  for edit slot in @slots {
    if goes_beyond(slot.samples, level) { slot.is_singing = true }
  }
}

pub fn PlainBuffer.time_without_rest(self) -> Duration { time_of(@settings, @frames_without_rest) }

type Block { fastest: Int, slowest: Int }

type Estimate {
  settings: Settings,
  blocks: List<Block>,  // The last 64, oldest first.
  open_block: Block? = none,
  ticks: Int = 0,
  fastest: Int,
  slowest: Int,
}

fn Estimate.new(settings: Settings, transit: Int) -> Estimate {
  guess = Block { fastest: transit, slowest: transit + starting_delay(settings) - 1 }
  Estimate { settings, blocks: List.filled(64, guess), fastest: transit, slowest: guess.slowest }
}

fn Estimate.target(self) -> Int { min(@slowest + 1, @fastest + longest_delay(@settings)) }

fn Estimate.observe(edit self, transit: Int) {
  block = @open_block else Block { fastest: transit, slowest: transit }
  @open_block = Block { fastest: min(block.fastest, transit), slowest: max(block.slowest, transit) }
}

fn Estimate.follow(edit self, fastest: Int, slowest: Int) {
  wanted = max(slowest, fastest + starting_delay(@settings) - 1)
  is_slower = wanted > @third_worst()
  for edit block in @blocks {
    block.fastest = fastest
    if is_slower { block.slowest = wanted }
  }

  (@fastest, @slowest, @open_block) = (fastest, @third_worst(), none)
}

fn Estimate.third_worst(self) -> Int { @blocks.map(block => block.slowest).sorted()[61] }

fn Estimate.tick(edit self) {
  @ticks += 1
  if @ticks % frames_in(@settings, 125ms) != 0 { return }
  block = @open_block.take() else return
  _ = @blocks.remove(0)
  @blocks.push(block)
  @fastest = @blocks.last_items(8).map(recent => recent.fastest).sorted()[0]
  @slowest = max(@third_worst(), @fastest)
}

const full_gain = 1 << 30

fn scaled(amount: Int, gain: Int) -> Int { amount * gain / full_gain }

pub type PlainConcealer {
  settings: Settings,
  history: List<i16>,  // What was played last, oldest first.
  cycle: List<i16> = [0],
  at: Int = 0,
  is_in_gap: Bool = true,
  gain: Int = 0,
}

pub fn PlainConcealer.new(settings: Settings) -> PlainConcealer {
  PlainConcealer { settings, history: List.filled(2 * samples_in(settings, 16ms), i16(0)) }
}

fn PlainConcealer.has_faded_out(self) -> Bool { @is_in_gap and @gain == 0 }

pub fn PlainConcealer.play(edit self, samples: [i16], edit out: [i16]) {
  out.copy_from(samples)
  if @is_in_gap {
    size = min(samples_in(@settings, 1ms), out.size)
    for i in 0..size {
      from = Int(@continue_note())
      out[i] = i16(from + scaled(Int(out[i]) - from, full_gain / (size + 1) * (i + 1)))
    }

    @is_in_gap = false
  }

  @remember(out)
}

pub fn PlainConcealer.cover(edit self, edit out: [i16]) {
  @break_off()
  for edit sample in out { sample = @continue_note() }
  @remember(out)
}

fn PlainConcealer.remember(edit self, frame: [i16]) {
  @history.extend(frame)
  @history.remove_range(0, frame.size)
}

fn PlainConcealer.continue_note(edit self) -> i16 {
  sample = i16(scaled(Int(@cycle[@at]), @gain))
  @at = (@at + 1) % @cycle.size
  @gain = max(@gain - full_gain.ceil_div(samples_in(@settings, 40ms)), 0)
  sample
}

fn PlainConcealer.break_off(edit self) {
  if @is_in_gap { return }

  longest = samples_in(@settings, 16ms)
  size = plain_loop_size(@history, longest, @settings.sample_rate.ceil_div(12_000))
  @cycle = copy @history.last_items(size)
  sorted = @cycle.sorted()
  jump = Int(@cycle[size - 1]) - Int(@history[@history.size - size - 1])
  join_size = samples_in(@settings, 1ms)
  for i in 0..join_size {
    bent = Int(@cycle[i]) + scaled(jump, full_gain / (join_size + 1) * (join_size - i))
    @cycle[i] = i16(bent.clamp(Int(sorted[0]), Int(sorted[size - 1])))
  }

  (@at, @gain, @is_in_gap) = (0, full_gain, true)
}

pub fn plain_loop_size(past: [i16], longest: Int, coarse_step: Int) -> Int {
  shortest = longest / 2
  rough = best_among(past, shortest, shortest, longest, coarse_step)
  from = max(rough - coarse_step + 1, shortest)
  best_among(past, shortest, from, min(rough + coarse_step - 1, longest), 1)
}

fn best_among(past: [i16], window: Int, from: Int, to: Int, step: Int) -> Int {
  var best = from, least = Int.max_value(), size = from
  while size <= to {
    var mismatch = 0
    for i in past.size - window..past.size {
      mismatch += (Int(past[i]) - Int(past[i - size])).abs()
    }

    if mismatch < least { (best, least) = (size, mismatch) }
    size += step
  }

  best
}
