// An adaptive jitter buffer for one singer's voice.
//
// Call `put` with each packet as it arrives, and `draw` on each tick of the sound card. Those ticks
// are the buffer's only clock.
//
// This file has the buffer's state and its public calls, and its parts have the work behind them.

pub module

part arrivals, playing, retuning, rules, short_path

import ./conceal { Concealer, history_frames, is_blend }
import ./estimate { Estimate, Transit }
import ./frames { stays_within }
import ./lateness { Lateness }
import ./overflow { Overflow }
import ./rests { Rests, has_singing }
import ./ring { Ring, lap, nearest_position }
import ./room { Room }
import ./settings as tuning

pub type Position = ring.Position

pub type Settings = tuning.Settings
pub type SampleRate = tuning.SampleRate
pub type FrameSize = tuning.FrameSize
pub type SlotCount = ring.SlotCount
pub type RestLevel = tuning.RestLevel
pub type DelayLimit = tuning.DelayLimit
pub type Arrival = ring.Arrival
pub type RoomCheck = room.RoomCheck

// What a drawn frame holds. A position is a sequence number that doesn't wrap: its low 16 bits are
// the packet's.
pub type Drawn =
  | received(position: Int)   // The frame that was sung.
  | concealed(position: Int)  // A faded continuation, for a frame that wasn't there in time.
  | stretched                 // An extra frame in a rest or a faded gap, which adds delay.
  | waiting                   // Silence, since no packet has arrived yet.

// A packet didn't have the settings' `frame_size` samples.
pub data WrongSize { expected: Int, found: Int }

WrongSize is Shown {
  fn text(self) -> Text {
    "a packet has {@found} samples, but frame_size is {@expected}"
  }
}

// Positions and the allowance are counted up to this, so that sums of them fit an Int. No stream
// gets near it, whatever packets it has: see `lifetime` in proved.stet.
const count_limit = 1 << 60

// A delay limit as it was given, and as it counts.
type Limit { ms: DelayLimit, frames: Size } where frames >= 1

pub type Buffer {
  pub readonly settings: Settings,
  concealer: Concealer,
  room: Room,
  limit: Limit? = none,

  // What each packet and each draw needs is kept together from here, in a few cache lines.
  ring: Ring,

  // The longest transit with which a packet is in time. Only retuning changes it.
  allowance: Int = 0,

  // Until this position, a frame that has arrived just plays, since there's nothing to decide.
  short_path_end: Int = 0,

  // What `delay()` gives, which can't change until then either.
  reported_delay: Duration = 0s,

  overflow: Overflow,
  has_started: Bool = false,
  rests: Rests,
  estimate: Estimate,
  lateness: Lateness,
}
  claim @ring.slot_count == @settings.slot_count
  claim @concealer.join_size == @settings.sample_rate.ceil_div(1_000)
  claim @concealer.fade_size() == @settings.sample_rate.ceil_div(25)
  claim @ring.pool.frame_size == @settings.frame_size and @concealer.fits(@ring.pool)
  claim if @has_started { @ring.next >= lap / 2 } else { @ring.is_empty() and @ring.next == 0 }
  claim @ring.next + @allowance >= 0 and @rests.quiet_frames <= @ring.next
  claim @rests.frames_without_rest <= @ring.next
  claim every frame in @overflow.recent_frames() { frame < @ring.next + lap / 2 }
  claim @has_started or @concealer.fade_left() == 0

  // The history has no frame that ended as much as 25 ms ago.
  claim (@ring.pool.history_frames - 1) * @settings.frame_size < @settings.sample_rate.ceil_div(40)

  // A rest takes 100 ms, and a lead-in 20.
  claim @rests.shortest_rest_frames
    == @settings.sample_rate.ceil_div(10).ceil_div(@settings.frame_size)
  claim @rests.lead_in_frames == @settings.sample_rate.ceil_div(50).ceil_div(@settings.frame_size)

  // A check's spans take 100 ms too, and it proposes no level below the settings'.
  claim @room.span_frames == @rests.shortest_rest_frames
    and @room.lowest_level == @settings.rest_level

  // Its window has just the frames that begin within two seconds.
  claim @room.window_frames == (2 * @settings.sample_rate).ceil_div(@settings.frame_size)

  // The short path through `draw` never has a gap to end, a check to serve, lateness to time or a
  // chance to retune.
  claim if @is_on_short_path() {
    not @concealer.is_in_gap
      and not @room.is_listening()
      and not @lateness.is_under_way()
      and (@allowance == @aim()
        or @rests.quiet_frames + @short_path_end - @ring.next <= @rests.shortest_rest_frames)
  }

// Makes a buffer for one stream of packets. It trusts the first that it's given, so keep an older
// stream's packets from it. No other call allocates.
pub fn Buffer.new(settings: Settings = Settings {}) -> Buffer {
  claim never panics
  claim every position: Position { result.held(position) is none }
  claim every position: Position {
    not result.was_too_early(position) and not result.has_had(position)
  }

  claim not result.has_started and result.overflow_frames().is_empty() and result.allowance() == 0
  claim result.is_in_gap() and result.fade_left() == 0 and result.quiet_frames() == 0
  claim result.has_played_within(0, lap) and result.settings == settings
  claim result.rest_level() == settings.rest_level and result.room_check() == :no_check
  claim result.frames_without_rest() == 0 and result.delay_limit_ms() is none

  Buffer {
    settings,
    ring: Ring.new(
      settings.slot_count,
      settings.frame_size,
      history_frames(settings),
      settings.rest_level,
    ),
    concealer: Concealer.new(settings),
    estimate: Estimate.new(settings, 0),
    overflow: Overflow.new(),
    lateness: Lateness.new(settings),
    rests: Rests.new(settings),
    room: Room.new(settings),
  }
}

// Takes a packet that has just arrived, and says what became of it.
pub simd fn Buffer.put(edit self, sequence: u16, samples: [i16]) -> ignorable Arrival
    fails WrongSize {
  require not @is_worn_out()

  claim never panics
  claim never allocates
  claim never frees
  claim terminates
  claim fails == (samples.size != @settings.frame_size)
  claim if fails { identical(self, old self) } else { @has_started }
  claim @due() >= (old self).due() and @settings == old @settings

  // A packet changes no level, and its frame has the one that's in force.
  claim @ring.has_marked_levels(old @ring)

  // No packet changes the gap, the rest, the room check, the limit or the history.
  claim identical(@room, old @room) and @limit == old @limit
  claim identical(@concealer, old @concealer) and identical(@rests, old @rests)
  claim @ring.pool.has_same_history(old @ring.pool)

  // These rules are in rules.stet.
  claim if succeeds { answers_truly(old self, self, sequence, result) }
  claim if succeeds { moves_only_to_start(old self, self, sequence, result) }
  claim if succeeds { tracks_overflow(old self, self, sequence, result) }
  claim if succeeds { drops_repeats(old self, self, sequence, result) }
  claim if succeeds { wants_what_is_needed(old self, self, sequence, result) }

  // No packet overwrites or drops a frame that's waiting. All that it can do is add itself.
  claim every position: Position {
    if (old self).held(position) is some(frame) {
      @held(position) is some(kept) and kept == frame
    } else if @held(position) is some(frame) {
      succeeds and result == :stored and position % lap == sequence and frame == samples
    }
  }

  // A packet whose turn has passed is never stored, and one that's in time and has room always is.
  claim if succeeds and old @has_started {
    every position: Position {
      ahead = position - (old self).due()
      if position % lap == sequence and -lap / 2 <= ahead < 0 {
        result != :stored
      } else if position % lap == sequence and 0 <= ahead < @settings.slot_count {
        @held(position) is not none
      }
    }
  }

  if samples.size != @ring.pool.frame_size {
    fail WrongSize { expected: @settings.frame_size, found: samples.size }
  }

  // Starting on the second lap leaves room for the positions of packets that were sung earlier.
  if not @has_started {
    @start_at(lap + Int(sequence))
    return @put_with_care(sequence, samples)
  }

  // Nearly every packet is in time and within the ring.
  ahead = sequence -% u16.wrap(@ring.next)
  if ahead >= @ring.slot_count { return @put_with_care(sequence, samples) }

  if @ring.store_ahead(ahead, samples) == :duplicate { return :duplicate }
  @count_stored(@allowance - ahead)
  :stored
}

// Fills `out` with the next frame to play, and says what it is. Call it once on every tick.
pub simd fn Buffer.draw(edit self, edit out: [i16]) -> ignorable Drawn {
  require out.size == @settings.frame_size, not @is_worn_out()

  claim never panics
  claim never allocates
  claim never frees
  claim terminates
  claim @settings == old @settings and @has_started == old @has_started and @limit == old @limit
  claim (result == :waiting) == not @has_started

  // These rules are in rules.stet.
  claim ends_turn(old self, self, result)
  claim plays_as_sung(old self, result, out)
  claim cuts_no_singing(old self, self, result)
  claim waits_for_missing(old self, self)
  claim leaves_overflow_alone(old self, self)
  claim fades_out(old self, self, result, out)
  claim is_remembered(old self, self, result, out)
  claim is_no_louder(old self, self, result, out)
  claim fades_in(old self, result, out)
  claim counts_quiet(old self, self, result)
  claim stretches_in_silence(old self, result)
  claim accounts_for_retuning(old self, self, result)
  claim stretches_within_limit(self, result)
  claim cuts_only_spare(old self, self, result)
  claim cuts_when_spare(old self, self)
  claim wants_no_more(old self, self)
  claim counts_time_without_rest(old self, self, result)
  claim keeps_lowest_levels(old self, self)
  claim serves_check(old self, self, result)
  claim moves_level_only_by_check(old self, self)
  claim every position: Position { @has_had(position) == (old self).has_had(position) }

  // Nearly every draw just plays the next frame.
  position = @ring.next
  if @is_on_short_path() and @ring.frame(position) is some(samples) {
    @rests.play(samples, @ring.level_for(position), edit out)
    @ring.retire()
    return :received(position)
  }

  if @room.is_listening() { @draw_for_check(edit out) } else { @draw_with_care(edit out) }
}

// How long the fastest packets wait for their turn, which is the lag that the buffer adds. It's
// zero if none has arrived, if even they are late, or once only late packets have come for a
// second.
pub fn Buffer.delay(self) -> Duration {
  claim never panics

  @reported_delay
}

// How much later than the fastest packets the slowest have been arriving, leaving out rare stalls.
pub fn Buffer.jitter(self) -> Duration {
  claim never panics

  @settings.time_of(@estimate.slowest - @estimate.fastest)
}

// The limit on the delay, just as it was given.
pub fn Buffer.delay_limit_ms(self) -> DelayLimit? {
  claim never panics
  claim never allocates

  @limit?.ms
}

// Limits the delay, and does without the packets that are too slow for that. The limit counts as
// whole frames, rounded down, but at least one.
pub fn Buffer.set_delay_limit_ms(edit self, ms: DelayLimit) {
  claim never panics
  claim never allocates
  claim never frees
  claim terminates
  claim identical(self, Buffer { ..old self, limit: @limit, short_path_end: @short_path_end })
  claim not @is_on_short_path()
  claim @delay_limit_ms() == ms and @limit_frames() == @settings.frames_allowed_by(ms)

  @leave_short_path()
  @limit = Limit { ms, frames: @settings.frames_allowed_by(ms) }
}

// Lets the delay follow the jitter again.
pub fn Buffer.remove_delay_limit(edit self) {
  claim never panics
  claim never allocates
  claim never frees
  claim terminates
  claim identical(self, Buffer { ..old self, limit: none, short_path_end: @short_path_end })
  claim not @is_on_short_path()
  claim @delay_limit_ms() is none

  @leave_short_path()
  @limit = none
}

// The rest level that's in force. The settings keep the one that the buffer began with.
pub fn Buffer.rest_level(self) -> RestLevel {
  claim never panics
  claim never allocates

  @ring.rest_level
}

// Changes the rest level, which ends any rest. A frame that's waiting counts as singing if it's
// beyond either level. Setting the level that's already in force ends nothing. Either way,
// a room check that's listening is canceled.
pub fn Buffer.set_rest_level(edit self, level: RestLevel) {
  claim never panics
  claim never allocates
  claim never frees
  claim terminates
  claim changes_only_level(old self, self, level)
  claim @room_check()
    == if (old self).room_check() == :listening {
      RoomCheck.no_check
    } else {
      (old self).room_check()
    }

  @room.cancel()
  @change_level(level)
}

// Fits the rest level to the singer's next two seconds, counted from the first frame that's heard.
// So start it once their quiet can be heard. The ceiling is the highest level that's safe for their
// softest note. Any check that's listening is begun afresh.
pub fn Buffer.start_room_check(edit self, ceiling: RestLevel) {
  claim never panics
  claim never allocates
  claim never frees
  claim terminates
  claim identical(self, Buffer { ..old self, room: @room, short_path_end: @short_path_end })
  claim not @is_on_short_path()
  claim @room_check() == :listening and @room.ceiling == ceiling
  claim @room.frames == 0 and @room.draws == 0 and @room.peaks.all(peak => peak == 0)
  claim @room.spans_in_window == 0

  @leave_short_path()
  @room.start(ceiling)
}

// Whether a room check is listening, or how the last one ended.
pub fn Buffer.room_check(self) -> RoomCheck {
  claim never panics
  claim never allocates

  @room.check
}

// How much received audio has played since the last rest. If it outlasts any phrase, the room is
// likely to be louder than the rest level, and the delay isn't being retuned.
pub fn Buffer.time_without_rest(self) -> Duration {
  claim never panics
  claim never allocates

  // It's exact to the microsecond, for longer than a buffer lasts at the default settings.
  spec micros = @frames_without_rest() * @settings.frame_size * 1_000_000 / @settings.sample_rate
  claim if micros < 1 << 58 { result.micros() == micros }

  // `time_of` overflows after some weeks of audio, so whole seconds are taken out first.
  (frames, rate) = (@rests.frames_without_rest, @settings.sample_rate)
  1s * (frames / rate) * @settings.frame_size + @settings.time_of(frames % rate)
}

// Whether the buffer's counts have run out, which takes more than ten trillion draws.
pub inline fn Buffer.is_worn_out(self) -> Bool {
  @ring.next > count_limit or @allowance > count_limit
}

// The buffer's clock, which goes up by one with each draw.
fn Buffer.now(self) -> Int { @ring.next + @allowance }

fn Buffer.change_level(edit self, level: RestLevel) {
  claim never panics
  claim changes_only_level(old self, self, level) and identical(@room, old @room)

  if level == @ring.rest_level { return }
  @ring.set_rest_level(level)
  @rests.end()
}
