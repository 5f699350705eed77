// The way for a test to drive one buffer. Ticks are counted from 1, frame n is on time in tick
// n + 1, and each tick ends with a draw.
//
// For a voice that sends a frame in each tick, `stream_to` a tick, or `sing` or `rest` for some. To
// choose when each frame arrives, `send` them all and then `run_to` a tick. A packet that's `put`
// comes at once.
import jitter { Arrival, Buffer, DelayLimit, Drawn, Settings }
import random

// In the song, the first 1,500 of every 1,800 frames are loud, and the others are quiet.
pub type Sound = song | peak(i16)

pub const loud = Sound.peak(5_000)
pub const quiet = Sound.peak(40)

fn Sound.peak_in(self, frame: Int) -> i16 {
  match self {
    :song => if frame % 1_800 < 1_500 { 5_000 } else { 40 }
    :peak(peak) => peak
  }
}

pub data Packet { frame: Int, peak: i16 }

pub type Trial {
  pub buffer: Buffer,
  pub sound: Sound,   // What's in the frames that are sent from now on.
  pub lead: Int = 0,  // How many frames a streaming voice is ahead of one that's on time.
  pub readonly tick: Int = 0,
  in_flight: Map<Int, List<Packet>> = Map(),  // The packets that will come in each tick.

  pub readonly late: List<Int> = [],     // The frames that were late.
  pub readonly late_since: Int? = none,  // The tick of the first late packet since one was stored.
  pub readonly last_too_early: Int = 0,  // The last tick in which a packet was too early.
  pub readonly drawn: List<Drawn> = [],  // What each draw gave.
}

pub fn Trial.new(
  sound: Sound = quiet,
  limit: DelayLimit? = none,
  settings: Settings = Settings {},
) -> Trial {
  var buffer = Buffer.new(settings)
  if limit is some(ms) { buffer.set_delay_limit_ms(ms) }
  Trial { buffer, sound }
}

// Sends a frame, which comes some ticks after it would have been on time.
pub fn Trial.send(edit self, frame: Int, ticks_late: Int) {
  packet = Packet { frame, peak: @sound.peak_in(frame) }
  @in_flight.get_or_insert(frame + 1 + ticks_late, []).push(packet)
}

// Gives the buffer a frame now, before any other packet of the coming tick.
pub fn Trial.put(edit self, frame: Int) -> ignorable Arrival {
  @deliver(Packet { frame, peak: @sound.peak_in(frame) })
}

// Runs the ticks up to this one, and returns what its draw gave.
pub fn Trial.run_to(edit self, tick: Int) -> ignorable Drawn {
  var out = List.filled(@buffer.settings.frame_size, i16(0))
  while @tick < tick {
    @deliver_packets()
    @drawn.push(@buffer.draw(edit out))
    @tick += 1
  }

  @drawn[@drawn.size - 1]
}

// Does the same while the voice sends a frame in each tick. The frames take each lateness in turn.
pub fn Trial.stream_to(edit self, tick: Int, ticks_late: [Int] = [0]) -> ignorable Drawn {
  for frame in @tick + @lead..tick + @lead {
    @send(frame, ticks_late[frame.floor_mod(ticks_late.size)] - @lead)
  }

  @run_to(tick)
}

// What was drawn in some ticks.
pub data Passage { received: Int = 0, concealed: Int = 0, stretched: Int = 0 }

pub fn Trial.sing(edit self, ticks: Int, ticks_late: [Int] = [0]) -> ignorable Passage {
  @perform(loud, ticks, ticks_late)
}

pub fn Trial.rest(edit self, ticks: Int, ticks_late: [Int] = [0]) -> ignorable Passage {
  @perform(quiet, ticks, ticks_late)
}

fn Trial.perform(edit self, sound: Sound, ticks: Int, ticks_late: [Int]) -> Passage {
  @sound = sound
  @stream_to(@tick + ticks, ticks_late)
  draws = @drawn.last_items(ticks)
  Passage {
    received: draws.count(drawn => drawn is :received(_)),
    concealed: draws.count(drawn => drawn is :concealed(_)),
    stretched: draws.count(drawn => drawn == :stretched),
  }
}

// Runs some ticks that have their packets but no draw.
pub fn Trial.miss_draws(edit self, count: Int) {
  for _ in 0..count {
    @deliver_packets()
    @tick += 1
  }
}

fn Trial.deliver_packets(edit self) {
  for packet in @in_flight.swap_remove(@tick + 1) else [] { @deliver(packet) }
}

// Only one sample has the peak, and its place moves, so that the buffer has to look at them all.
fn Trial.deliver(edit self, packet: Packet) -> ignorable Arrival {
  var samples = List.filled(@buffer.settings.frame_size, i16(0))
  samples[packet.frame.floor_mod(samples.size)] = packet.peak
  arrival: Arrival = @buffer.put(u16.wrap(packet.frame), samples)
  match arrival {
    :stored => @late_since = none
    :late => {
      @late.push(packet.frame)
      @late_since = @late_since else (@tick + 1)
    }
    :too_early => @last_too_early = @tick + 1
    :duplicate => {}
  }

  arrival
}

// The position that a buffer gives to frame 0, since it starts on the second lap.
const origin = 65_536

pub fn received(frame: Int) -> Drawn { :received(origin + frame) }

pub fn concealed(frame: Int) -> Drawn { :concealed(origin + frame) }

fn frame_in(drawn: Drawn) -> Int? {
  if drawn is :received(position) { position - origin } else { none }
}

// The received frames that have played.
pub fn Trial.played(self) -> List<Int> { @drawn.filter_map(frame_in) }

pub fn Trial.played_among(self, first: Int, count: Int) -> Int {
  @played().count(frame => first <= frame < first + count)
}

// The frames whose turn was passed over.
pub fn Trial.cut(self) -> List<Int> {
  var cut = List<Int>(), due: Int? = none
  for drawn in @drawn {
    if drawn is :received(position) | :concealed(position) {
      for skipped in (due else position)..position { cut.push(skipped - origin) }
      due = position + 1
    }
  }

  cut
}

// How many ticks the last frame that played was behind a frame that's on time.
pub fn Trial.lag(self) -> Int {
  for back in 1..=@drawn.size {
    if frame_in(@drawn[@drawn.size - back]) is some(frame) { return @tick - back - frame }
  }

  panic("no frame has played")
}

pub fn Trial.stretches(self) -> Int { @drawn.count(drawn => drawn == :stretched) }

// The most draws in a row that had no received frame.
pub fn Trial.longest_silence(self) -> Int {
  var silence = 0, longest = 0
  for drawn in @drawn {
    silence = if drawn is :received(_) { 0 } else { silence + 1 }
    longest = max(longest, silence)
  }

  longest
}

// How long some frames last at the default settings.
pub fn frames(count: Int) -> Duration { 1s * count * 128 / 48_000 }

// Every tenth frame is 9, 19, 29 and so on.
pub fn is_every(nth: Int, frame: Int) -> Bool { frame % nth == nth - 1 }

// For drawn links. Their trouble begins in a rest or a phrase, once the delay has settled.
pub fn any_start(edit rng: random.Rng) -> Int { rng.between(3_400, 3_800) }

pub fn any_limit(edit rng: random.Rng) -> DelayLimit? {
  if rng.below(3) == 0 { none } else { DelayLimit.of(rng.between(1, 40)) }
}
