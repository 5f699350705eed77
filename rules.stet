// The rules that `draw` and `put` claim, after the terms that they're stated in. Each rule compares
// the buffer before a call and after it.
part of jitter

// The position of the frame whose turn is next. Every earlier frame has had its turn.
pub spec fn Buffer.due(self) -> Int { @ring.next }

// The samples of a frame that has been stored, and is waiting for its turn.
pub spec fn Buffer.held(self, position: Position) -> [i16]? { @ring.frame(position) }

// The lowest rest level that has been in force since a waiting frame was stored.
pub spec fn Buffer.level_for(self, position: Position) -> Int { @ring.level_for(position) }

// Whether a frame is waiting, and has a sample beyond that level.
pub spec fn Buffer.holds_singing(self, position: Position) -> Bool { has_singing(@ring, position) }

// The received frames that have played since the last one with singing, or change of level.
pub spec fn Buffer.quiet_frames(self) -> Int { @rests.quiet_frames }

// Whether those have lasted for 100 ms.
pub spec fn Buffer.is_in_rest(self) -> Bool {
  @quiet_frames() >= @settings.sample_rate.ceil_div(10).ceil_div(@settings.frame_size)
}

// The received frames that have played since the last one that completed or continued a rest.
pub spec fn Buffer.frames_without_rest(self) -> Int { @rests.frames_without_rest }

// The ceiling that the last room check was given.
pub spec fn Buffer.ceiling(self) -> Int { @room.ceiling }

// The longest transit with which a packet is in time. It's the frames that the stream's first
// packet waited, plus those added since and less those cut.
pub spec fn Buffer.allowance(self) -> Int { @allowance }

// The frames of delay that the buffer estimates, or a negative number if every packet is late.
pub spec fn Buffer.delay_frames(self) -> Int { @allowance - @estimate.fastest }

// The frames that the delay limit counts as.
pub spec fn Buffer.limit_frames(self) -> Size? { @limit?.frames }

// A delay in frames, or the limit if that's less.
pub spec fn Buffer.limited(self, frames: Int) -> Int {
  if @limit_frames() is some(limit) { min(frames, limit) } else { frames }
}

pub spec fn Buffer.is_over_limit(self, frames: Int) -> Bool { @limited(frames) < frames }

// The delay that's left on reaching a frame, if all before it are passed over.
spec fn Buffer.delay_at(self, position: Int) -> Int { @delay_frames() - (position - @due()) }

// The delay that the buffer aims for.
spec fn Buffer.right_delay(self) -> Int { @limited(@estimate.target - @estimate.fastest) }

// Whether no packet that the buffer remembers calls for a longer allowance than this.
pub spec fn Buffer.wants_at_most(self, most: Int) -> Bool {
  @estimate.wants_at_most(most) and @lateness.is_no_slower_than(most - @settings.starting_delay())
}

// Whether no frame is waiting.
pub spec fn Buffer.is_empty(self) -> Bool { @ring.is_empty() }

// The last 16 different frames that have been too early in this overflow, newest first.
pub spec fn Buffer.overflow_frames(self) -> List<Position> { @overflow.recent_frames() }

// How far the voice has got. That's the newest stored frame, or the last to be too early if there
// have been three, and a straggler has been stored among them.
spec fn Buffer.front(self) -> Int {
  has_straggler = @overflow_frames().size >= 3 and @overflow.earliest <= @ring.newest
  if has_straggler { max(@overflow_frames()[0], @ring.newest) } else { @ring.newest }
}

// Whether the buffer remembers that a packet with this frame was too early.
pub spec fn Buffer.was_too_early(self, position: Position) -> Bool { @ring.was_too_early(position) }

// Whether a packet with this frame would be a repeat, or too old to be told from one.
pub spec fn Buffer.has_had(self, position: Position) -> Bool { @ring.has_had(position) }

// Whether the last frame that was drawn wasn't a received one, or none has been drawn.
pub spec fn Buffer.is_in_gap(self) -> Bool { @concealer.is_in_gap }

// How many more samples a gap could last before it had faded to silence.
pub spec fn Buffer.fade_left(self) -> Int { @concealer.fade_left() }

// Whether the last frames that were drawn are within a level, as far back as the history goes.
pub spec fn Buffer.has_played_within(self, level: Int, frames: Int) -> Bool {
  @ring.pool.has_played_within(level, frames)
}

// Whether what a gap would carry on is within a level.
pub spec fn Buffer.note_is_within(self, level: Int) -> Bool {
  @concealer.note_is_within(@ring.pool, level)
}

// Whether the next draw follows a gap, or has to begin one because the frame that's due is missing.
pub spec fn Buffer.meets_gap(self) -> Bool { @is_in_gap() or @held(@ring.next) is none }

// A frame's turn ends when it's drawn, and only a missing frame is concealed.
spec fn ends_turn(before: Buffer, after: Buffer, drawn: Drawn) -> Bool {
  match drawn {
    :received(position) =>
      before.due() <= position and after.due() == position + 1 and before.held(position) is not none
    :concealed(position) =>
      before.due() <= position and after.due() == position + 1 and before.held(position) is none
    :stretched | :waiting => after.due() == before.due()
  }
}

// A frame plays just as it came, except that its first millisecond is blended with a gap.
spec fn plays_as_sung(before: Buffer, drawn: Drawn, out: [i16]) -> Bool {
  if drawn is :received(position) and before.held(position) is some(frame) {
    blended = if before.meets_gap() { before.settings.sample_rate.ceil_div(1_000) } else { 0 }
    frame.size == out.size and every i in blended..out.size { out[i] == frame[i] }
  } else {
    true
  }
}

// A frame that was waiting is still waiting, or is the one that played, or had no singing in it.
spec fn cuts_no_singing(before: Buffer, after: Buffer, drawn: Drawn) -> Bool {
  every position: Position {
    if position >= after.due() {
      after.held(position) == before.held(position)
    } else if before.held(position) is some(frame) {
      drawn == :received(position)
        or frame.all(sample => Int(sample).abs() <= before.level_for(position))
    }
  }
}

// A frame that hasn't arrived keeps its turn, unless it has been too early already.
spec fn waits_for_missing(before: Buffer, after: Buffer) -> Bool {
  every position: Position {
    if before.due() <= position < after.due() - 1 {
      before.held(position) is not none or before.was_too_early(position)
    }
  }
}

// Only packets change an overflow, or which frames were too early.
spec fn leaves_overflow_alone(before: Buffer, after: Buffer) -> Bool {
  identical(after.overflow, before.overflow) and every position: Position {
    after.was_too_early(position) == before.was_too_early(position)
  }
}

// A gap is silent once it has lasted for 40 ms.
spec fn fades_out(before: Buffer, after: Buffer, drawn: Drawn, out: [i16]) -> Bool {
  if drawn is :received(_) {
    not after.is_in_gap() and after.fade_left() == before.settings.sample_rate.ceil_div(25)
  } else {
    after.is_in_gap()
      and after.fade_left() == max(before.fade_left() - out.size, 0)
      and every i in before.fade_left()..out.size { out[i] == 0 }
  }
}

// The history that a gap carries on from is just what was drawn.
spec fn is_remembered(before: Buffer, after: Buffer, drawn: Drawn, out: [i16]) -> Bool {
  if drawn == :waiting {
    after.ring.pool.has_same_history(before.ring.pool)
  } else {
    after.ring.pool.has_added(out, before.ring.pool)
  }
}

// A gap is never louder than the note that it carries on, and nor is its blend with a frame, unless
// the frame is.
spec fn is_no_louder(before: Buffer, after: Buffer, drawn: Drawn, out: [i16]) -> Bool {
  every level: Size {
    if before.note_is_within(level) {
      if drawn is :received(position) and before.held(position) is some(frame) {
        frame.size == out.size
          and every i in 0..out.size { out[i].abs() <= max(level, frame[i].abs()) }
      } else {
        stays_within(out, level) and after.note_is_within(level)
      }
    }
  }
}

// After a gap, a frame's share of its first millisecond rises in even steps.
spec fn fades_in(before: Buffer, drawn: Drawn, out: [i16]) -> Bool {
  size = min(before.settings.sample_rate.ceil_div(1_000), out.size)
  if before.meets_gap() and drawn is :received(position) and before.held(position) is some(frame) {
    every level: Size {
      if before.note_is_within(level) { is_blend(out, frame, size, level) }
    }
  } else {
    true
  }
}

// Only received frames count toward a rest, and any singing ends one. So does a change of level.
spec fn counts_quiet(before: Buffer, after: Buffer, drawn: Drawn) -> Bool {
  after.quiet_frames()
    == if after.rest_level() != before.rest_level() {
      0
    } else if drawn is :received(position) {
      if before.holds_singing(position) { 0 } else { before.quiet_frames() + 1 }
    } else {
      before.quiet_frames()
    }
}

// A frame that completes or continues a rest clears the count, and any other that's received adds
// one.
spec fn counts_time_without_rest(before: Buffer, after: Buffer, drawn: Drawn) -> Bool {
  rest = before.settings.sample_rate.ceil_div(10).ceil_div(before.settings.frame_size)
  after.frames_without_rest()
    == if drawn is :received(position) {
      is_in_rest = not before.holds_singing(position) and before.quiet_frames() + 1 >= rest
      if is_in_rest { 0 } else { before.frames_without_rest() + 1 }
    } else {
      before.frames_without_rest()
    }
}

// A frame that's still waiting has the lower of the level that it had and the one in force.
spec fn keeps_lowest_levels(before: Buffer, after: Buffer) -> Bool {
  every position: Position {
    if after.held(position) is not none {
      after.level_for(position) == min(before.level_for(position), after.rest_level())
    }
  }
}

// Setting a level ends the rest if it's a new one. It leaves the frames, the gap and the delay
// alone.
spec fn changes_only_level(before: Buffer, after: Buffer, level: Int) -> Bool {
  after.rest_level() == level
    and keeps_lowest_levels(before, after)
    and after.quiet_frames()
      == (if level == before.rest_level() { before.quiet_frames() } else { 0 })
    and after.frames_without_rest() == before.frames_without_rest()
    and after.ring.differs_only_in_levels(before.ring)
    and identical(after, Buffer {
      ..before,
      ring: after.ring,
      rests: after.rests,
      room: after.room,
    })
}

// A check that's listening hears each received frame as it was sent, and nothing else. This is how
// it stands before the draw itself is counted.
spec fn lets_check_hear(before: Buffer, after: Buffer, drawn: Drawn) -> Bool {
  if before.room.is_listening()
      and drawn is :received(position)
      and before.held(position) is some(frame) {
    after.room.has_heard(position, frame, before.room)
      and after.room.draws == before.room.draws
      and (after.room.is_listening() or after.room.frames == 20 * after.room.span_frames)
  } else {
    identical(after.room, before.room)
  }
}

// A check that's listening hears each received frame as it was sent, and counts every draw.
spec fn serves_check(before: Buffer, after: Buffer, drawn: Drawn) -> Bool {
  if not before.room.is_listening() { return identical(after.room, before.room) }
  after.room.has_counted_draw(before.room)
    and if drawn is :received(position) and before.held(position) is some(frame) {
      after.room.has_heard(position, frame, before.room)
    } else {
      after.room.frames == before.room.frames
        and after.room.peaks == before.room.peaks
        and after.room.first == before.room.first
        and after.room.spans_in_window == before.room.spans_in_window
    }
}

// The level changes only in the draw with which a check succeeds, and then to the one proposed.
spec fn moves_level_only_by_check(before: Buffer, after: Buffer) -> Bool {
  if before.room_check() == :listening and after.room_check() is :succeeded(_, level) {
    after.rest_level() == level
  } else {
    after.rest_level() == before.rest_level()
  }
}

// The delay grows just when it's too short, in a rest or a gap that has faded out, and while the
// voice is less than half a ring ahead, unless packets that have just come would then wait beyond
// the limit.
spec fn stretches_in_silence(before: Buffer, drawn: Drawn) -> Bool {
  is_needed = before.has_started and before.delay_frames() < before.right_delay()
  is_silent = before.is_in_rest() or before.fade_left() == 0
  has_room = before.front() - before.due() < before.settings.slot_count / 2
  is_allowed = not before.is_over_limit(before.allowance + 1 - before.estimate.fastest_so_far())
  (drawn == :stretched) == (is_needed and is_silent and has_room and is_allowed)
}

// The allowance goes up by a frame that's added, and down by any that are passed over.
spec fn accounts_for_retuning(before: Buffer, after: Buffer, drawn: Drawn) -> Bool {
  after.allowance - before.allowance == Int(drawn != :waiting) - (after.due() - before.due())
}

// The delay that's reported after a stretch is never over the limit.
spec fn stretches_within_limit(after: Buffer, drawn: Drawn) -> Bool {
  drawn != :stretched
    or (not after.is_over_limit(after.delay_frames())
      and after.delay().micros() <= after.settings.micros_in(max(after.delay_frames(), 0)))
}

// Stored frames are cut only if they're spare, and then the next one plays in their place. Several
// are cut only if all are over the limit. A missing one is passed over only to make room for a
// voice that's half a ring ahead.
spec fn cuts_only_spare(before: Buffer, after: Buffer, drawn: Drawn) -> Bool {
  after.due() <= max(before.due(), before.front()) + 1 and every position: Position {
    if before.due() <= position < after.due() - 1 {
      if before.held(position) is none {
        before.front() - position >= before.settings.slot_count / 2
      } else {
        last_cut = after.due() - 2
        before.is_spare(position)
          and drawn == :received(last_cut + 1)
          and (position == last_cut or before.is_over_limit(before.delay_at(last_cut)))
      }
    }
  }
}

// Time alone never makes the buffer want more delay.
spec fn wants_no_more(before: Buffer, after: Buffer) -> Bool {
  every most: Int {
    if before.wants_at_most(most) { after.wants_at_most(most) }
  }
}

// No chance to bring the delay down is missed.
spec fn cuts_when_spare(before: Buffer, after: Buffer) -> Bool {
  not before.is_spare(before.due())
    or (after.due() > before.due() and before.stops_cutting_at(after.due() - 1))
}

// After its first cut, a draw goes on just while it's over the limit and the next frame is spare.
spec fn Buffer.stops_cutting_at(self, played: Position) -> Bool {
  played > @due()
    and (played == @due() + 1 or @is_over_limit(@delay_at(played - 1)))
    and not (@is_over_limit(@delay_at(played)) and @is_spare(played))
}

// Whether the delay is still too long on reaching a frame, and it's in a rest, with the next one
// here and no singing that has arrived within 20 ms.
spec fn Buffer.is_spare(self, position: Position) -> Bool {
  lead_in = @settings.sample_rate.ceil_div(50).ceil_div(@settings.frame_size)
  @delay_at(position) > @right_delay()
    and @is_in_rest()
    and @held(position) is not none
    and position < @ring.newest
    and @held(position + 1) is not none
    and every near: Position {
      if position <= near <= position + lead_in { not @holds_singing(near) }
    }
}

// The frame that a packet is taken to be. That's the nearest to the one that's due, or for the
// first packet, one on the second lap.
pub spec fn Buffer.position_of(self, sequence: u16) -> Int {
  if not @has_started { return lap + sequence }
  @due() + (sequence - @due() + lap / 2).floor_mod(lap) - lap / 2
}

// The stream starts from the first packet. It starts again only from one that's beyond the ring,
// after three other frames were too early, near one of those, and once there's nothing left to
// hear. It doesn't start from a straggler, which is well behind two such frames that are near each
// other.
pub spec fn Buffer.starts_from(self, sequence: u16) -> Bool {
  position = @position_of(sequence)
  not @has_started
    or (position - @due() >= @settings.slot_count
      and @overflow_frames().size >= 3
      and @overflow_frames().all(frame => frame != position)
      and @overflow_frames().first_items(3).any(frame => (frame - position).abs() <= 16)
      and not @overflow_frames()
        .any(a => a > position + 16 and @overflow_frames().any(b => a < b <= a + 16))
      and @is_empty()
      and @fade_left() == 0)
}

// A packet that starts the stream is stored, and waits for the starting delay, or the limit if
// that's less. No other packet changes whose turn it is, or is too early unless it's beyond the
// ring.
spec fn moves_only_to_start(
  before: Buffer,
  after: Buffer,
  sequence: u16,
  arrival: Arrival,
) -> Bool {
  position = before.position_of(sequence)
  if before.starts_from(sequence) {
    arrival == :stored
      and after.ring.newest == position
      and after.due() == position - before.limited(before.settings.starting_delay())
      and after.allowance == before.limited(before.settings.starting_delay())
  } else {
    (arrival == :too_early) == (position - before.due() >= before.settings.slot_count)
      and after.ring.newest
        == if arrival == :stored { max(before.ring.newest, position) } else { before.ring.newest }
      and after.due() == before.due()
      and after.allowance == before.allowance
  }
}

// The answer says what became of the packet. Either answer may be given for a repeat whose turn has
// passed.
spec fn answers_truly(before: Buffer, after: Buffer, sequence: u16, arrival: Arrival) -> Bool {
  every position: Position {
    if position == before.position_of(sequence) {
      match arrival {
        :stored => before.held(position) is none and after.held(position) is not none
        :duplicate => before.held(position) is not none or position < before.due()
        :late => position < before.due()
        :too_early => position - before.due() >= before.settings.slot_count
      }
    }
  }
}

// Only a packet that was too early counts toward a jump, or lets its frame be passed over. An
// overflow ends with a jump, or once it has outlasted two other packets for each of its frames, of
// which it saves up at most 64.
spec fn tracks_overflow(before: Buffer, after: Buffer, sequence: u16, arrival: Arrival) -> Bool {
  frame = before.position_of(sequence)
  (credit, earliest) = (before.overflow.credit, before.overflow.earliest)
  is_counted = if before.starts_from(sequence) {
    after.overflow_frames().is_empty() and after.overflow.credit == 0
  } else if before.has_had(frame)
      or (arrival == :too_early and before.overflow_frames().has(frame)) {
    identical(after.overflow, before.overflow)
  } else if arrival == :too_early {
    after.overflow_frames() == [frame] + before.overflow_frames().first_items(15)
      and after.overflow.credit == min(credit + 2, 64)
      and after.overflow.earliest
        == if before.overflow_frames().is_empty() { frame } else { min(earliest, frame) }
  } else if credit > 0 {
    after.overflow_frames() == before.overflow_frames()
      and after.overflow.credit == credit - 1
      and after.overflow.earliest == earliest
  } else {
    after.overflow_frames().is_empty() and after.overflow.credit == 0
  }

  is_counted and every position: Position {
    if after.was_too_early(position) and not before.was_too_early(position) {
      arrival == :too_early and position == frame
    }
  }
}

// A frame that the buffer has had changes nothing. Any other is remembered, unless it's too early.
spec fn drops_repeats(before: Buffer, after: Buffer, sequence: u16, arrival: Arrival) -> Bool {
  frame = before.position_of(sequence)
  mask = before.settings.slot_count - 1
  is_dropped = arrival is :duplicate | :late and identical(after, before)
  (is_dropped or not before.has_had(frame)) and every position: Position {
    shares_slot = position & mask == frame & mask
    after.has_had(position)
      == (before.has_had(position) or (arrival != :too_early and shares_slot and position <= frame))
  }
}

// A packet can make the buffer want no longer an allowance than `allowance_for` gives it.
spec fn wants_what_is_needed(
  before: Buffer,
  after: Buffer,
  sequence: u16,
  arrival: Arrival,
) -> Bool {
  needed = before.allowance_for(sequence)
  every most: Int {
    if before.starts_from(sequence) {
      most < before.settings.starting_delay() or after.wants_at_most(most)
    } else if before.wants_at_most(most)
        and (needed <= most or arrival is :duplicate | :too_early) {
      after.wants_at_most(most)
    }
  }
}

// The allowance with which a packet that arrived now would have had a frame to spare, or if it's
// late, the starting delay to spare.
pub spec fn Buffer.allowance_for(self, sequence: u16) -> Int {
  ahead = @position_of(sequence) - @due()
  @allowance() - ahead + if ahead < 0 { @settings.starting_delay() } else { 1 }
}
