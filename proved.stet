// Rules about a buffer's whole life. This file is only here for its proofs.
import ./frames { stays_within }
import ./jitter { Arrival, Buffer, DelayLimit, Drawn, Position, RestLevel, Settings }
import ./ring { lap }

pub type Event =
  | packet(sequence: u16, samples: List<i16>)
  | tick
  | set_level(RestLevel)
  | check_room(ceiling: RestLevel)
  | set_limit(DelayLimit)
  | remove_limit

// What the buffer said. A packet of the wrong size gets `:nothing`, like a call with no result.
type Answer = took(sequence: u16, arrival: Arrival) | drew(Drawn) | nothing

// Makes the call that an event stands for. Every rule below goes through this, so they all cover a
// call that's added here.
fn apply(event: Event, edit buffer: Buffer, edit out: [i16]) -> ignorable Answer {
  match event {
    :packet(sequence, samples) => {
      arrival = buffer.put(sequence, samples) catch _ { return :nothing }
      return :took(sequence, arrival)
    }
    :tick => return :drew(buffer.draw(edit out))
    :set_level(level) => buffer.set_rest_level(level)
    :check_room(ceiling) => buffer.start_room_check(ceiling)
    :set_limit(ms) => buffer.set_delay_limit_ms(ms)
    :remove_limit => buffer.remove_delay_limit()
  }

  :nothing
}

// Returns the positions of the received frames that play, in the order that they do.
pub fn play_through(edit buffer: Buffer, events: [Event]) -> List<Int> {
  // Frames play in order, and so at most once.
  claim every i in 1..result.size { result[i - 1] < result[i] }

  // A frame whose turn has passed never plays, whatever arrives afterward.
  claim every position in result { position >= (old buffer).due() }

  var played = List<Int>(), out = List.filled(buffer.settings.frame_size, i16(0))
  for event in events {
    invariant buffer.due() >= (old buffer).due()
    invariant every position in played { (old buffer).due() <= position < buffer.due() }

    // So each frame that plays is later than all that have.
    invariant every i in 1..played.size { played[i - 1] < played[i] }

    if apply(event, edit buffer, edit out) is :drew(:received(position)) { played.push(position) }
  }

  played
}

// Returns whether a frame ever loses its turn without playing, though it went beyond a level that
// was in force while it waited.
pub fn cuts_singing(edit buffer: Buffer, position: Position, events: [Event]) -> ProofOnly<Bool> {
  claim not result

  var out = List.filled(buffer.settings.frame_size, i16(0))
  spec var is_singing = false
  for event in events {
    // Once it has counted as singing, it's still waiting, and still counts.
    invariant if is_singing { buffer.holds_singing(position) }

    spec is_singing = is_singing
      or (buffer.held(position) is some(frame)
        and frame.any(sample => Int(sample).abs() > buffer.rest_level()))
    if apply(event, edit buffer, edit out) == :drew(:received(position)) {
      return proof_only(false)
    }

    // Taking each kind of event by itself keeps the search short.
    prove if is_singing { buffer.holds_singing(position) } by { cases event }
  }

  proof_only(is_singing and buffer.due() > position)
}

// Returns whether the level ever changes, other than by hand or once for each check, to no more
// than that check's ceiling.
pub fn oversteps_a_check(settings: Settings, events: [Event]) -> Bool {
  claim not result

  var buffer = Buffer.new(settings), out = List.filled(settings.frame_size, i16(0))
  var level = settings.rest_level, allowed: Int? = none
  for event in events {
    invariant buffer.rest_level() == level
    invariant if buffer.room_check() == :listening {
      allowed is some(ceiling) and ceiling == buffer.ceiling()
    }

    apply(event, edit buffer, edit out)
    if event is :set_level(by_hand) { (level, allowed) = (by_hand, none) }
    if event is :check_room(ceiling) { allowed = ceiling }
    if buffer.rest_level() != level {
      ceiling = allowed else return true
      if buffer.rest_level() > ceiling { return true }
      (level, allowed) = (buffer.rest_level(), none)
    }
  }

  false
}

// Returns whether a packet that was stored or late changes nothing if it comes again, whatever has
// happened in between.
pub fn ignores_a_repeat(
  edit buffer: Buffer,
  sequence: u16,
  samples: [i16],
  between: [Event],
) -> ProofOnly<Bool> {
  claim if succeeds { result }

  spec position = buffer.position_of(sequence)
  if buffer.put(sequence, samples) == :too_early { return proof_only(true) }

  var out = List.filled(buffer.settings.frame_size, i16(0))
  for event in between {
    invariant position >= 0 and buffer.has_had(position)

    apply(event, edit buffer, edit out)
  }

  spec before = buffer
  buffer.put(sequence, samples)
  proof_only(identical(buffer, before) or before.position_of(sequence) != position)
}

// Returns whether a gap goes beyond a level that the 25 ms before it kept within.
pub fn has_loud_gap(edit buffer: Buffer, level: Size, events: [Event]) -> Bool {
  claim not result

  settings = buffer.settings
  var out = List.filled(settings.frame_size, i16(0)), soft_frames = 0, was_note_soft = false
  for event in events {
    invariant buffer.settings == settings and buffer.has_played_within(level, soft_frames)
    invariant soft_frames >= 0 and if was_note_soft { buffer.note_is_within(level) }

    :drew(drawn) = apply(event, edit buffer, edit out) else continue
    is_soft = out.all(sample => Int(sample).abs() <= level)
    soft_frames = if is_soft and drawn != :waiting { soft_frames + 1 } else { 0 }
    if drawn is :received(_) {
      was_note_soft = soft_frames * settings.frame_size >= settings.sample_rate.ceil_div(40)
    } else if was_note_soft and not is_soft {
      return true
    }
  }

  false
}

// Returns whether anything that plays goes beyond a level that every packet kept within.
pub fn is_ever_louder(settings: Settings, level: Size, events: [Event]) -> Bool {
  claim not result

  var buffer = Buffer.new(settings), out = List.filled(settings.frame_size, i16(0))
  for event in events {
    invariant buffer.note_is_within(level) and buffer.has_played_within(level, lap)
    invariant every position: Position {
      if buffer.held(position) is some(frame) { stays_within(frame, level) }
    }

    if event is :packet(_, samples) and samples.any(sample => Int(sample).abs() > level) {
      return false
    }

    apply(event, edit buffer, edit out)
    if event is :tick and out.any(sample => Int(sample).abs() > level) { return true }
    prove buffer.has_played_within(level, lap)
  }

  false
}

// Returns whether a listener hears a stretch with neither 100 ms of quiet nor 40 ms of gap before
// it, since the last singing.
pub fn stretches_a_note(settings: Settings, events: [Event]) -> Bool {
  claim not result

  (rate, size) = (settings.sample_rate, settings.frame_size)
  var buffer = Buffer.new(settings), out = List.filled(size, i16(0))
  var quiet_frames = 0, fade_left = 0
  for event in events {
    invariant quiet_frames >= buffer.quiet_frames() and fade_left == buffer.fade_left()

    // A rest's frames come to 100 ms or more.
    prove if buffer.is_in_rest() { quiet_frames * size * 10 >= rate }

    level = buffer.rest_level()
    :drew(drawn) = apply(event, edit buffer, edit out) else continue
    if drawn == :stretched and fade_left > 0 and quiet_frames * size * 10 < rate { return true }
    if drawn is :received(_) {
      // The first millisecond may be partly a gap's.
      sung = out[min(rate.ceil_div(1_000), size)..]
      is_quiet = sung.all(sample => Int(sample).abs() <= level)
      quiet_frames = if is_quiet { quiet_frames + 1 } else { 0 }
      fade_left = rate.ceil_div(25)
    } else {
      fade_left = max(fade_left - size, 0)
    }
  }

  false
}

// Returns whether the delay ends up no longer than the starting delay, or than the slowest packet
// since the stream started needed. So however many ticks there are, only so many can be stretched.
pub fn delays_only_as_needed(settings: Settings, events: [Event]) -> ProofOnly<Bool> {
  claim result

  var buffer = Buffer.new(settings), out = List.filled(settings.frame_size, i16(0))
  spec var needed = settings.starting_delay()
  for event in events {
    invariant buffer.allowance() <= needed and buffer.wants_at_most(needed)

    spec before = buffer
    :took(sequence, _) = apply(event, edit buffer, edit out) else continue
    spec needed = if before.starts_from(sequence) {
      settings.starting_delay()
    } else {
      max(needed, before.allowance_for(sequence))
    }
  }

  proof_only(buffer.allowance() <= needed)
}

// Returns whether a stretch ever leaves the reported delay over the last limit that was given, and
// over one frame.
pub fn stretches_beyond_limit(settings: Settings, events: [Event]) -> Bool {
  claim not result

  var buffer = Buffer.new(settings), out = List.filled(settings.frame_size, i16(0))
  var limit: DelayLimit? = none
  frame_micros = settings.frame_size * 1_000_000 / settings.sample_rate
  for event in events {
    invariant if limit is some(ms) { buffer.limit_frames() == settings.frames_allowed_by(ms) }

    if event is :set_limit(ms) { limit = ms }
    if event is :remove_limit { limit = none }
    if apply(event, edit buffer, edit out) == :drew(:stretched) and limit is some(ms) {
      if buffer.delay().micros() > max(1_000 * ms, frame_micros) { return true }
    }
  }

  false
}

// Returns whether two turns in a row are ever passed over with no limit in force, or any before one
// that's concealed, though no packet has been too early.
pub fn loses_turns(settings: Settings, events: [Event]) -> Bool {
  claim not result

  var buffer = Buffer.new(settings), out = List.filled(settings.frame_size, i16(0))
  var due: Int? = none
  for event in events {
    invariant buffer.overflow_frames().is_empty()
      and every position: Position { not buffer.was_too_early(position) }
    invariant if due is some(position) { position == buffer.due() and position > 0 }

    answer = apply(event, edit buffer, edit out)
    if answer is :took(_, :too_early) { return false }
    if answer is :drew(:received(position)) {
      if position - (due else position) > 1 and buffer.delay_limit_ms() is none { return true }
      due = position + 1
    } else if answer is :drew(:concealed(position)) {
      if position != (due else position) { return true }
      due = position + 1
    }
  }

  false
}

// Returns whether every jump is to a frame that's within 16 of a different one, which came before
// it. So after the first packet, no lone stray leads the buffer away, however often it comes.
pub fn follows_no_stray(settings: Settings, events: [Event]) -> ProofOnly<Bool> {
  claim result

  var buffer = Buffer.new(settings), out = List.filled(settings.frame_size, i16(0))
  spec var seen = SpecSet<Int>()
  spec var has_strayed = false
  for event in events {
    invariant not has_strayed and (seen.is_empty() or buffer.due() > 0)
    invariant every frame in buffer.overflow_frames() { seen.has(frame) }

    spec before = buffer
    :took(sequence, _) = apply(event, edit buffer, edit out) else continue
    spec position = before.position_of(sequence)
    spec has_company = any other: Int { seen.has(other) and 1 <= (other - position).abs() <= 16 }
    spec has_strayed = not seen.is_empty() and buffer.due() != before.due() and not has_company
    spec seen = seen.with_key(position)
  }

  proof_only(not has_strayed)
}

// That's 845 years at the default settings.
const most_ticks = 10_000_000_000_000

// Runs a new buffer until the events or the ticks run out. No packets can wear it out sooner, so
// every call meets what `put` and `draw` require.
pub fn lifetime(settings: Settings, events: [Event]) {
  claim never panics

  var buffer = Buffer.new(settings), out = List.filled(settings.frame_size, i16(0)), ticks = 0
  for event in events {
    // A draw moves on by at most half a lap. So does a jump, which leaves a frame in the ring, so
    // that there's at most one for each draw.
    invariant buffer.due() + (if buffer.is_empty() { lap / 2 } else { 0 }) <= (ticks + 3) * lap
    invariant buffer.allowance() <= lap + ticks and 0 <= ticks <= most_ticks

    if event is :tick {
      if ticks == most_ticks { return }
      ticks += 1
    }

    apply(event, edit buffer, edit out)
  }
}
