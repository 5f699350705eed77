// An adaptive jitter buffer for one singer's voice.
//
// Call `put` with each packet as it arrives, and `draw` on each tick of the sound card. Those ticks
// are the buffer's only clock.

pub module

part rules

import ./conceal { Concealer, history_frames, is_blend }
import ./estimate { Estimate, Tick, Transit }
import ./frames { stays_within }
import ./overflow { Overflow }
import ./rests { Rests, has_singing }
import ./ring { Ring, lap, nearest_position }
import ./room { Room }
import ./settings as tuning
import ./slowdown { Slowdown }

pub type Position = ring.Position

pub type Settings = tuning.Settings
pub type SampleRate = tuning.SampleRate
pub type FrameSize = tuning.FrameSize
pub type SlotCount = ring.SlotCount
pub type RestLevel = tuning.RestLevel
pub type DelayLimit = tuning.DelayLimit
pub type Arrival = ring.Arrival
pub type RoomCheck = room.RoomCheck

// What a drawn frame holds. A position is a sequence number that doesn't wrap: its low 16 bits are
// the packet's.
pub type Drawn =
  | received(position: Int)   // The frame that was sung.
  | concealed(position: Int)  // A faded continuation, for a frame that wasn't there in time.
  | stretched                 // An extra frame of a rest, which adds to the delay.
  | waiting                   // Silence, since no packet has arrived yet.

// A packet didn't have the settings' `frame_size` samples.
pub data WrongSize { expected: Int, found: Int }

WrongSize is Shown {
  fn text(self) -> Text {
    "a packet has {@found} samples, but frame_size is {@expected}"
  }
}

// Positions and the allowance are counted up to this, so that sums of them fit an Int. No stream
// gets near it, whatever packets it has: see `lifetime` in proved.stet.
const count_limit = 1 << 60

// A delay limit as it was given, and as it counts.
type Limit { ms: DelayLimit, frames: Size } where frames >= 1

pub type Buffer {
  pub readonly settings: Settings,
  concealer: Concealer,
  room: Room,
  limit: Limit? = none,

  // What each packet and each draw needs is kept together from here, in a few cache lines.
  ring: Ring,

  // The longest transit with which a packet is in time. Only retuning changes it.
  allowance: Int = 0,

  // Until this position, a frame that has arrived just plays, since there's nothing to decide.
  calm_until: Int = 0,

  // The delay, which can't change until then either.
  lag: Duration = 0s,

  overflow: Overflow,
  has_started: Bool = false,
  rests: Rests,
  estimate: Estimate,
  slowdown: Slowdown,

  // The tick of the first packet to be late since one was stored.
  late_since: Tick? = none,
}
  claim @ring.slot_count == @settings.slot_count
  claim @concealer.join_size == @settings.sample_rate.ceil_div(1_000)
  claim @concealer.fade_size() == @settings.sample_rate.ceil_div(25)
  claim @ring.pool.frame_size == @settings.frame_size and @concealer.fits(@ring.pool)
  claim if @has_started { @ring.next >= lap / 2 } else { @ring.is_empty() and @ring.next == 0 }
  claim @ring.next + @allowance >= 0 and @rests.quiet_frames <= @ring.next
  claim @rests.frames_without_rest <= @ring.next
  claim every frame in @overflow.recent_frames() { frame < @ring.next + lap / 2 }
  claim @has_started or @concealer.fade_left() == 0

  // The history has no frame that ended as much as 25 ms ago.
  claim (@ring.pool.history_frames - 1) * @settings.frame_size < @settings.sample_rate.ceil_div(40)

  // A rest takes 100 ms, and a lead-in 20.
  claim @rests.shortest_rest_frames
    == @settings.sample_rate.ceil_div(10).ceil_div(@settings.frame_size)
  claim @rests.lead_in_frames == @settings.sample_rate.ceil_div(50).ceil_div(@settings.frame_size)

  // A check's spans take 100 ms too, and it proposes no level below the settings'.
  claim @room.span_frames == @rests.shortest_rest_frames
    and @room.lowest_level == @settings.rest_level

  // Its window has just the frames that begin within two seconds.
  claim @room.window_frames == (2 * @settings.sample_rate).ceil_div(@settings.frame_size)

  // The short path through `draw` never has a gap to end, a check to serve or a chance to retune.
  claim if @ring.next < @calm_until {
    not @concealer.is_in_gap
      and not @room.is_listening()
      and (@allowance == @aim()
        or @rests.quiet_frames + @calm_until - @ring.next <= @rests.shortest_rest_frames)
  }

// The position of the frame whose turn is next. Every earlier frame has had its turn.
pub spec fn Buffer.due(self) -> Int { @ring.next }

// The samples of a frame that has been stored, and is waiting for its turn.
pub spec fn Buffer.held(self, position: Position) -> [i16]? { @ring.frame(position) }

// Whether a draw has left the short path, and hasn't yet planned when to take it again.
spec fn Buffer.is_deciding(self) -> Bool { @has_started and @calm_until == 0 }

// Whether the buffer's counts have run out, which takes more than ten trillion draws.
pub inline fn Buffer.is_worn_out(self) -> Bool {
  @ring.next > count_limit or @allowance > count_limit
}

// Makes a buffer for one stream of packets. It trusts the first that it's given, so keep an older
// stream's packets from it. No other call allocates.
pub fn Buffer.new(settings: Settings = Settings {}) -> Buffer {
  claim never panics
  claim every position: Position { result.held(position) is none }
  claim every position: Position {
    not result.was_too_early(position) and not result.has_had(position)
  }

  claim not result.has_started and result.overflow_frames().is_empty() and result.allowance() == 0
  claim result.is_in_gap() and result.fade_left() == 0 and result.quiet_frames() == 0
  claim result.has_played_within(0, lap) and result.settings == settings
  claim result.rest_level() == settings.rest_level and result.room_check() == :no_check
  claim result.frames_without_rest() == 0 and result.delay_limit_ms() is none

  Buffer {
    settings,
    ring: Ring.new(
      settings.slot_count,
      settings.frame_size,
      history_frames(settings),
      settings.rest_level,
    ),
    concealer: Concealer.new(settings),
    estimate: Estimate.new(settings, 0),
    overflow: Overflow.new(),
    slowdown: Slowdown.new(settings),
    rests: Rests.new(settings),
    room: Room.new(settings),
  }
}

// Takes a packet that has just arrived, and says what became of it.
pub simd fn Buffer.put(edit self, sequence: u16, samples: [i16]) -> ignorable Arrival
    fails WrongSize {
  require not @is_worn_out()

  claim never panics
  claim never allocates
  claim never frees
  claim terminates
  claim fails == (samples.size != @settings.frame_size)
  claim if fails { identical(self, old self) } else { @has_started }
  claim @due() >= (old self).due() and @settings == old @settings

  // A packet changes no level, and its frame has the one that's in force.
  claim @ring.has_marked_levels(old @ring)

  // No packet changes the gap, the rest, the room check, the limit or the history.
  claim identical(@room, old @room) and @limit == old @limit
  claim identical(@concealer, old @concealer) and identical(@rests, old @rests)
  claim @ring.pool.has_same_history(old @ring.pool)

  // These rules are in rules.stet.
  claim if succeeds { answers_truly(old self, self, sequence, result) }
  claim if succeeds { moves_only_to_start(old self, self, sequence, result) }
  claim if succeeds { tracks_overflow(old self, self, sequence, result) }
  claim if succeeds { drops_repeats(old self, self, sequence, result) }
  claim if succeeds { wants_what_is_needed(old self, self, sequence, result) }

  // No packet overwrites or drops a frame that's waiting. All that it can do is add itself.
  claim every position: Position {
    if (old self).held(position) is some(frame) {
      @held(position) is some(kept) and kept == frame
    } else if @held(position) is some(frame) {
      succeeds and result == :stored and position % lap == sequence and frame == samples
    }
  }

  // A packet whose turn has passed is never stored, and one that's in time and has room always is.
  claim if succeeds and old @has_started {
    every position: Position {
      ahead = position - (old self).due()
      if position % lap == sequence and -lap / 2 <= ahead < 0 {
        result != :stored
      } else if position % lap == sequence and 0 <= ahead < @settings.slot_count {
        @held(position) is not none
      }
    }
  }

  if samples.size != @ring.pool.frame_size {
    fail WrongSize { expected: @settings.frame_size, found: samples.size }
  }

  // Starting on the second lap leaves room for the positions of packets that were sung earlier.
  if not @has_started {
    @start_at(lap + Int(sequence))
    return @put_with_care(sequence, samples)
  }

  // Nearly every packet is in time and within the ring.
  ahead = sequence -% u16.wrap(@ring.next)
  if ahead >= @ring.slot_count { return @put_with_care(sequence, samples) }

  if @ring.store_ahead(ahead, samples) == :duplicate { return :duplicate }
  @count_stored(@allowance - ahead)
  :stored
}

// Takes a packet that may be late or too early. With two callers it isn't inlined, which keeps
// `put` short.
fn Buffer.put_with_care(edit self, sequence: u16, samples: [i16]) -> Arrival {
  proved require @has_started and samples.size == @settings.frame_size and not @is_worn_out()

  claim never panics
  claim @ring.has_marked_levels(old @ring)
  claim answers_truly(old self, self, sequence, result)
  claim moves_only_to_start(old self, self, sequence, result)
  claim tracks_overflow(old self, self, sequence, result)
  claim drops_repeats(old self, self, sequence, result)
  claim wants_what_is_needed(old self, self, sequence, result)

  position = nearest_position(sequence, @ring.next)
  if @should_jump_to(position) { @start_at(position) }
  has_had = @ring.has_had(position)
  arrival = @ring.store(position, samples)
  if has_had { return arrival }

  match arrival {
    :stored => @count_stored(@now() - position)
    :late => @count_late(position)
    :too_early => @overflow.add(position)
    :duplicate => {}
  }

  arrival
}

inline fn Buffer.count_stored(edit self, transit: Transit) {
  @overflow.count_other()
  @slowdown.end()
  @late_since = none
  @estimate.observe(transit)
}

fn Buffer.count_late(edit self, position: Position) {
  proved require not @is_worn_out() and @ring.next - lap <= position < @ring.next

  @overflow.count_other()
  @late_since = @late_since else @now()

  // A straggler that no delay could have saved is as good as lost.
  if max(@ring.newest, @slowdown.newest) - position < @settings.longest_delay() {
    @time_late(position)
  }
}

// Adds a late packet to the estimate, and aims for the link as it is now if it has slowed.
fn Buffer.time_late(edit self, position: Position) {
  proved require not @is_worn_out() and @ring.next - lap <= position < @ring.next

  claim never panics
  claim identical(self, Buffer {
    ..old self,
    slowdown: @slowdown,
    estimate: @estimate,
    calm_until: @calm_until,
    lag: @lag,
  })

  claim every most: Int {
    if (old self).wants_at_most(most) and @now() - position + @settings.starting_delay() <= most {
      @wants_at_most(most)
    }
  }

  @estimate.observe(@now() - position)
  @slowdown.add(position, @now(), @ring.newest, @estimate.slowest - @estimate.fastest)
  if not @slowdown.is_certain(@allowance, wants_to_stretch: @allowance < @aim()) { return }

  @calm_until = 0
  @estimate.follow(@settings, @slowdown.fastest_now(), @slowdown.slowest)
  @slowdown.end()
  @plan()
}

// A voice that gets further ahead than the ring holds would be too early for ever. So once all
// that's held has been played and has faded out, the buffer starts again from where the voice is.
fn Buffer.should_jump_to(self, position: Position) -> Bool {
  @ring.is_beyond(position)
    and @overflow.leads_to(position)
    and @ring.is_empty()
    and @concealer.has_faded_out()
}

fn Buffer.start_at(edit self, position: Position) {
  proved require @ring.is_empty() and @is_in_gap() and position <= count_limit + lap
  proved require position - @settings.starting_delay() >= max(@ring.next, lap / 2)

  claim never panics
  claim @has_started and @due() == position - @first_wait()
  claim @allowance == @first_wait()

  wait = @first_wait()
  @has_started = true
  @ring.jump_to(position - wait)
  @allowance = wait
  @overflow.end()
  @slowdown.end()
  @estimate.restart(@settings, @now(), 0)
  @plan()
}

// How many frames the first packet waits, and the first after a jump.
fn Buffer.first_wait(self) -> Int {
  limit = @limit else return @settings.starting_delay()
  min(@settings.starting_delay(), limit.frames)
}

// Fills `out` with the next frame to play, and says what it is. Call it once on every tick.
pub simd fn Buffer.draw(edit self, edit out: [i16]) -> ignorable Drawn {
  require out.size == @settings.frame_size, not @is_worn_out()

  claim never panics
  claim never allocates
  claim never frees
  claim terminates
  claim @settings == old @settings and @has_started == old @has_started and @limit == old @limit
  claim (result == :waiting) == not @has_started

  // These rules are in rules.stet.
  claim ends_turn(old self, self, result)
  claim plays_as_sung(old self, result, out)
  claim cuts_no_singing(old self, self, result)
  claim waits_for_missing(old self, self)
  claim fades_out(old self, self, result, out)
  claim is_remembered(old self, self, result, out)
  claim is_no_louder(old self, self, result, out)
  claim fades_in(old self, result, out)
  claim counts_quiet(old self, self, result)
  claim stretches_in_silence(old self, self, result)
  claim stretches_within_limit(self, result)
  claim cuts_only_spare(old self, self, result)
  claim cuts_when_spare(old self, self)
  claim wants_no_more(old self, self)
  claim counts_time_without_rest(old self, self, result)
  claim keeps_lowest_levels(old self, self)
  claim serves_check(old self, self, result)
  claim moves_level_only_by_check(old self, self)
  claim every position: Position { @has_had(position) == (old self).has_had(position) }

  // Nearly every draw just plays the next frame.
  position = @ring.next
  if position < @calm_until and @ring.frame(position) is some(samples) {
    @rests.play(samples, @ring.level_for(position), edit out)
    @ring.retire()
    return :received(position)
  }

  if @room.is_listening() { @draw_for_check(edit out) } else { @draw_with_care(edit out) }
}

// Draws a frame while a room check is listening, and takes up the level if that completes it.
fn Buffer.draw_for_check(edit self, edit out: [i16]) -> Drawn {
  proved require out.size == @settings.frame_size and not @is_worn_out() and @room.is_listening()

  drawn = @draw_with_care(edit out)
  @room.count_draw()
  if @room.check is :succeeded(_, level) { @change_level(level) }
  drawn
}

// Draws a frame when there may be something to decide.
simd fn Buffer.draw_with_care(edit self, edit out: [i16]) -> Drawn {
  proved require out.size == @settings.frame_size and not @is_worn_out()

  claim never panics
  claim (result == :waiting) == not (old @has_started) and @has_started == old @has_started
  claim ends_turn(old self, self, result)
  claim plays_as_sung(old self, result, out)
  claim cuts_no_singing(old self, self, result)
  claim waits_for_missing(old self, self)
  claim fades_out(old self, self, result, out)
  claim is_remembered(old self, self, result, out)
  claim is_no_louder(old self, self, result, out)
  claim fades_in(old self, result, out)
  claim counts_quiet(old self, self, result)
  claim stretches_in_silence(old self, self, result)
  claim stretches_within_limit(self, result)
  claim cuts_only_spare(old self, self, result)
  claim cuts_when_spare(old self, self)
  claim wants_no_more(old self, self)
  claim counts_time_without_rest(old self, self, result)
  claim @rest_level() == (old self).rest_level() and keeps_lowest_levels(old self, self)
  claim lets_check_hear(old self, self, result)

  if not @has_started {
    out.fill(0)
    return :waiting
  }

  @calm_until = 0
  drawn: Drawn = if @should_stretch() {
    @cover(edit out)
    @allowance += 1
    :stretched
  } else {
    @close_up_overflow()
    if @allowance > @aim() { @trim() }
    @play_next(edit out)
  }

  @estimate.reach(@now())
  @plan()
  drawn
}

// Works out how many draws can go by before one has to end a gap, close a block of the estimate,
// serve a room check or perhaps retune.
fn Buffer.plan(edit self) {
  proved require max(@ring.next, @allowance) <= count_limit + 2 * lap

  claim never panics
  claim identical(self, Buffer { ..old self, calm_until: @calm_until, lag: @lag })
  claim @lag.micros() <= @settings.micros_in(max(@delay_frames(), 0))

  var calm = if @concealer.is_in_gap or @room.is_listening() {
    0
  } else {
    @estimate.closes_at - @now() - 1
  }

  if @allowance != @aim() { calm = min(calm, @rests.frames_to_rest()) }
  @calm_until = @ring.next + calm
  @lag = @settings.time_of(max(@allowance - @estimate.fastest, 0))
}

// The buffer's clock, which goes up by one with each draw.
fn Buffer.now(self) -> Int { @ring.next + @allowance }

// The allowance that retuning works toward.
fn Buffer.aim(self) -> Int {
  limit = @limit else return @estimate.target
  min(@estimate.target, @estimate.fastest + limit.frames)
}

// Whether the voice is half a ring or more ahead of the frame that's due.
fn Buffer.is_crowded(self) -> Bool {
  @overflow.front(@ring.newest) - @ring.next >= @settings.longest_delay()
}

// A gap that has faded out is as good as a rest. When every packet is late, it's the only chance.
// The estimate trails a link that has just sped up, so the ring is asked whether there's room.
fn Buffer.should_stretch(self) -> Bool {
  @allowance < @aim()
    and (@rests.is_resting() or @concealer.has_faded_out())
    and not @is_crowded()
    and not @has_reached_limit()
}

// This counts packets that the estimate hasn't taken up yet, since the link may just have sped up.
fn Buffer.has_reached_limit(self) -> Bool {
  @limit is some(limit) and @allowance >= @estimate.fastest_so_far() + limit.frames
}

// How many frames the delay is over the limit.
fn Buffer.excess(self) -> Int {
  limit = @limit else return 0
  max(@allowance - @estimate.fastest - limit.frames, 0)
}

// Cuts one frame, or all of the excess, as far as a rest can spare them.
fn Buffer.trim(edit self) {
  proved require @is_deciding() and @allowance > @aim() and @ring.newest <= count_limit + lap
  proved require @ring.next <= count_limit + lap and -count_limit - lap <= @allowance <= count_limit

  claim never panics
  claim @now() == (old self).now()
  claim old @ring.next <= @ring.next <= max(old @ring.next, @ring.newest)
  claim every position: Position {
    if old @ring.next <= position < @ring.next { (old self).is_spare(position) }
  }

  claim @due() == (old self).due() or @held(@ring.next) is not none
  claim if (old self).is_spare(old @ring.next) {
    (old self).stops_cutting_at(@ring.next)
  } else {
    @due() == (old self).due()
  }

  claim @ring.has_kept_frames(old @ring) and @ring.pool.has_same_history(old @ring.pool)

  for done in 0..@rests.spare_frames(@ring, max(@excess(), 1)) {
    invariant @due() == (old self).due() + done and @allowance == old @allowance - done

    @skip()
  }
}

// Frames that found no room are already lost. Concealing them would leave the ring just as full, so
// that more would be lost, and passing over them makes room.
fn Buffer.close_up_overflow(edit self) {
  proved require @is_deciding() and not @is_worn_out()

  claim never panics
  claim @now() == (old self).now()
  claim old @ring.next <= @ring.next <= max(old @ring.next, @front())
  claim @ring.has_kept_frames(old @ring)
  claim every position: Position {
    if old @ring.next <= position < @ring.next {
      (old @ring).is_lost_to_overflow(position) and @front() - position >= @settings.slot_count / 2
    }
  }

  claim every position: Position {
    if position >= @ring.next { @is_spare(position) == (old self).is_spare(position) }
  }

  claim @is_in_gap() == ((old self).is_in_gap() or @due() > (old self).due())
  claim (old self).held(old @ring.next) is none or @due() == (old self).due()
  claim @fade_left() == (old self).fade_left()
  claim @ring.pool.has_same_history(old @ring.pool)
  claim every level: Size {
    if (old self).note_is_within(level) { @note_is_within(level) }
  }

  while @is_crowded() and @ring.is_lost_to_overflow(@ring.next) {
    // Only frames that were too early are passed over.
    invariant every position: Position {
      if old @ring.next <= position < @ring.next {
        (old @ring).is_lost_to_overflow(position)
          and @front() - position >= @settings.slot_count / 2
      }
    }

    decreases @front() - @ring.next

    @concealer.break_off(@ring.pool)
    @skip()
  }
}

// Passes over the frame that's due, which takes a frame off the delay.
fn Buffer.skip(edit self) {
  proved require @is_deciding() and @ring.next <= count_limit + lap

  claim never panics
  claim @due() == (old self).due() + 1 and @allowance == old @allowance - 1
  claim @ring.has_kept_frames(old @ring) and @ring.pool.has_same_history(old @ring.pool)

  @ring.skip()
  @allowance -= 1
}

inline fn Buffer.play_next(edit self, edit out: [i16]) -> Drawn {
  proved require @is_deciding() and out.size == @settings.frame_size
  proved require @ring.next <= count_limit + lap

  claim never panics
  claim @due() == (old self).due() + 1 and @ring.has_kept_frames(old @ring)
  claim result is :received(_) or result is :concealed(_)
  claim ends_turn(old self, self, result)
  claim plays_as_sung(old self, result, out)
  claim fades_out(old self, self, result, out)
  claim is_remembered(old self, self, result, out)
  claim is_no_louder(old self, self, result, out)
  claim fades_in(old self, result, out)
  claim counts_quiet(old self, self, result)
  claim counts_time_without_rest(old self, self, result)
  claim lets_check_hear(old self, self, result)

  position = @ring.next
  samples = @ring.frame(position) else {
    @cover(edit out)
    @ring.skip()
    return :concealed(position)
  }

  @room.hear(position, samples)
  @rests.play(samples, @ring.level_for(position), edit out)
  if @concealer.is_in_gap {
    @concealer.rejoin(edit out)
    @ring.remember(out)
    @ring.skip()
  } else {
    @ring.retire()
  }

  :received(position)
}

fn Buffer.cover(edit self, edit out: [i16]) {
  proved require @is_deciding() and out.size == @settings.frame_size

  claim never panics
  claim @ring.has_kept_frames(old @ring)
  claim fades_out(old self, self, :stretched, out)
  claim is_remembered(old self, self, :stretched, out)
  claim is_no_louder(old self, self, :stretched, out)

  @concealer.cover(@ring.pool, edit out)
  @ring.remember(out)
}

// How long the fastest packets wait for their turn, which is the lag that the buffer adds. It's
// zero if even they are late, or none has arrived.
pub fn Buffer.delay(self) -> Duration {
  claim never panics

  if @is_only_late() { 0s } else { @lag }
}

// Whether only late packets have come for a second. The estimate misses that if they're far behind
// the newest frame, since it doesn't time those.
fn Buffer.is_only_late(self) -> Bool {
  @late_since is some(tick) and i128(@ring.next) + @allowance - tick >= @settings.frames_in(1s)
}

// How much later than the fastest packets the slowest have been arriving, leaving out rare stalls.
pub fn Buffer.jitter(self) -> Duration {
  claim never panics

  @settings.time_of(@estimate.slowest - @estimate.fastest)
}

// The limit on the delay, just as it was given.
pub fn Buffer.delay_limit_ms(self) -> DelayLimit? {
  claim never panics
  claim never allocates

  @limit?.ms
}

// Limits the delay, and does without the packets that are too slow for that. The limit counts as
// whole frames, rounded down, but at least one.
pub fn Buffer.set_delay_limit_ms(edit self, ms: DelayLimit) {
  claim never panics
  claim never allocates
  claim never frees
  claim terminates
  claim identical(self, Buffer { ..old self, limit: @limit, calm_until: 0 })
  claim @delay_limit_ms() == ms and @limit_frames() == @settings.frames_allowed_by(ms)

  @limit = Limit { ms, frames: @settings.frames_allowed_by(ms) }
  @calm_until = 0
}

// Lets the delay follow the jitter again.
pub fn Buffer.remove_delay_limit(edit self) {
  claim never panics
  claim never allocates
  claim never frees
  claim terminates
  claim identical(self, Buffer { ..old self, limit: none, calm_until: 0 })
  claim @delay_limit_ms() is none

  @limit = none
  @calm_until = 0
}

// The rest level that's in force. The settings keep the one that the buffer began with.
pub fn Buffer.rest_level(self) -> RestLevel {
  claim never panics
  claim never allocates

  @ring.rest_level
}

// Changes the rest level, which ends any rest. A frame that's waiting counts as singing if it's
// beyond either level. Setting the level that's already in force ends nothing. Either way,
// a room check that's listening is canceled.
pub fn Buffer.set_rest_level(edit self, level: RestLevel) {
  claim never panics
  claim never allocates
  claim never frees
  claim terminates
  claim changes_only_level(old self, self, level)
  claim @room_check()
    == if (old self).room_check() == :listening {
      RoomCheck.no_check
    } else {
      (old self).room_check()
    }

  @room.cancel()
  @change_level(level)
}

fn Buffer.change_level(edit self, level: RestLevel) {
  claim never panics
  claim changes_only_level(old self, self, level) and identical(@room, old @room)

  if level == @ring.rest_level { return }
  @ring.set_rest_level(level)
  @rests.end()
}

// Fits the rest level to the singer's next two seconds, counted from the first frame that's heard.
// So start it once their quiet can be heard. The ceiling is the highest level that's safe for their
// softest note. Any check that's listening is begun afresh.
pub fn Buffer.start_room_check(edit self, ceiling: RestLevel) {
  claim never panics
  claim never allocates
  claim never frees
  claim terminates
  claim identical(self, Buffer { ..old self, room: @room, calm_until: 0 })
  claim @room_check() == :listening and @room.ceiling == ceiling
  claim @room.frames == 0 and @room.draws == 0 and @room.peaks.all(peak => peak == 0)
  claim @room.spans_in_window == 0

  @room.start(ceiling)
  @calm_until = 0
}

// Whether a room check is listening, or how the last one ended.
pub fn Buffer.room_check(self) -> RoomCheck {
  claim never panics
  claim never allocates

  @room.check
}

// How much received audio has played since the last rest. If it outlasts any phrase, the room is
// likely to be louder than the rest level, and the delay isn't being retuned.
pub fn Buffer.time_without_rest(self) -> Duration {
  claim never panics
  claim never allocates

  // It's exact to the microsecond, for longer than a buffer lasts at the default settings.
  spec micros = @frames_without_rest() * @settings.frame_size * 1_000_000 / @settings.sample_rate
  claim if micros < 1 << 58 { result.micros() == micros }

  // `time_of` overflows after some weeks of audio, so whole seconds are taken out first.
  (frames, rate) = (@rests.frames_without_rest, @settings.sample_rate)
  1s * (frames / rate) * @settings.frame_size + @settings.time_of(frames % rate)
}
