// A draw that can't take the short path. It may retune, serve a room check, or begin or end a gap.
part of jitter

// Draws a frame while a room check is listening, and takes up the level if that completes it.
fn Buffer.draw_for_check(edit self, edit out: [i16]) -> Drawn {
  proved require out.size == @settings.frame_size and not @is_worn_out() and @room.is_listening()

  drawn = @draw_with_care(edit out)
  @room.count_draw()
  if @room.check is :succeeded(_, level) { @change_level(level) }
  drawn
}

// Draws a frame when there may be something to decide.
simd fn Buffer.draw_with_care(edit self, edit out: [i16]) -> Drawn {
  proved require out.size == @settings.frame_size and not @is_worn_out()

  claim never panics
  claim (result == :waiting) == not (old @has_started) and @has_started == old @has_started
  claim ends_turn(old self, self, result)
  claim plays_as_sung(old self, result, out)
  claim cuts_no_singing(old self, self, result)
  claim waits_for_missing(old self, self)
  claim leaves_overflow_alone(old self, self)
  claim fades_out(old self, self, result, out)
  claim is_remembered(old self, self, result, out)
  claim is_no_louder(old self, self, result, out)
  claim fades_in(old self, result, out)
  claim counts_quiet(old self, self, result)
  claim stretches_in_silence(old self, result)
  claim accounts_for_retuning(old self, self, result)
  claim stretches_within_limit(self, result)
  claim cuts_only_spare(old self, self, result)
  claim cuts_when_spare(old self, self)
  claim wants_no_more(old self, self)
  claim counts_time_without_rest(old self, self, result)
  claim @rest_level() == (old self).rest_level() and keeps_lowest_levels(old self, self)
  claim lets_check_hear(old self, self, result)

  if not @has_started {
    out.fill(0)
    return :waiting
  }

  @leave_short_path()
  drawn: Drawn = if @should_stretch() {
    @cover(edit out)
    @allowance += 1
    :stretched
  } else {
    @close_up_overflow()
    if @allowance > @aim() { @trim() }
    @play_next(edit out)
  }

  @estimate.reach(@now())
  @plan()
  drawn
}

inline fn Buffer.play_next(edit self, edit out: [i16]) -> Drawn {
  proved require @has_started and not @is_on_short_path() and out.size == @settings.frame_size
  proved require @ring.next <= count_limit + lap

  claim never panics
  claim @due() == (old self).due() + 1 and @ring.has_kept_frames(old @ring)
  claim result is :received(_) or result is :concealed(_)
  claim ends_turn(old self, self, result)
  claim plays_as_sung(old self, result, out)
  claim fades_out(old self, self, result, out)
  claim is_remembered(old self, self, result, out)
  claim is_no_louder(old self, self, result, out)
  claim fades_in(old self, result, out)
  claim counts_quiet(old self, self, result)
  claim counts_time_without_rest(old self, self, result)
  claim lets_check_hear(old self, self, result)

  position = @ring.next
  samples = @ring.frame(position) else {
    @cover(edit out)
    @ring.skip()
    return :concealed(position)
  }

  @room.hear(position, samples)
  @rests.play(samples, @ring.level_for(position), edit out)
  if @concealer.is_in_gap {
    @concealer.rejoin(edit out)
    @ring.remember(out)
    @ring.skip()
  } else {
    @ring.retire()
  }

  :received(position)
}

fn Buffer.cover(edit self, edit out: [i16]) {
  proved require @has_started and not @is_on_short_path() and out.size == @settings.frame_size

  claim never panics
  claim @ring.has_kept_frames(old @ring)
  claim fades_out(old self, self, :stretched, out)
  claim is_remembered(old self, self, :stretched, out)
  claim is_no_louder(old self, self, :stretched, out)

  @concealer.cover(@ring.pool, edit out)
  @ring.remember(out)
}
