// When a draw adds a frame to the delay, and which frames it passes over to shorten it.
part of jitter

// The allowance that retuning works toward.
fn Buffer.aim(self) -> Int {
  limit = @limit else return @estimate.target
  min(@estimate.target, @estimate.fastest + limit.frames)
}

// Whether the voice is half a ring or more ahead of the frame that's due.
fn Buffer.is_crowded(self) -> Bool {
  @overflow.front(@ring.newest) - @ring.next >= @settings.longest_delay()
}

// A gap that has faded out is as good as a rest. When every packet is late, it's the only chance.
// The estimate trails a link that has just sped up, so the ring is asked whether there's room.
fn Buffer.should_stretch(self) -> Bool {
  @allowance < @aim()
    and (@rests.is_resting() or @concealer.has_faded_out())
    and not @is_crowded()
    and not @has_reached_limit()
}

// This counts packets that the estimate hasn't taken up yet, since the link may just have sped up.
fn Buffer.has_reached_limit(self) -> Bool {
  @limit is some(limit) and @allowance >= @estimate.fastest_so_far() + limit.frames
}

// How many frames the delay is over the limit.
fn Buffer.excess(self) -> Int {
  limit = @limit else return 0
  max(@allowance - @estimate.fastest - limit.frames, 0)
}

// Cuts one frame, or all of the excess, as far as a rest can spare them.
fn Buffer.trim(edit self) {
  proved require @has_started and not @is_on_short_path()
  proved require @allowance > @aim() and @ring.newest <= count_limit + lap
  proved require @ring.next <= count_limit + lap and -count_limit - lap <= @allowance <= count_limit

  claim never panics
  claim @now() == (old self).now()
  claim old @ring.next <= @ring.next <= max(old @ring.next, @ring.newest)
  claim every position: Position {
    if old @ring.next <= position < @ring.next { (old self).is_spare(position) }
  }

  claim @due() == (old self).due() or @held(@ring.next) is not none
  claim if (old self).is_spare(old @ring.next) {
    (old self).stops_cutting_at(@ring.next)
  } else {
    @due() == (old self).due()
  }

  claim @ring.has_kept_frames(old @ring) and @ring.pool.has_same_history(old @ring.pool)

  for done in 0..@rests.spare_frames(@ring, max(@excess(), 1)) {
    invariant @due() == (old self).due() + done and @allowance == old @allowance - done

    @skip()
  }
}

// Frames that found no room are already lost. Concealing them would leave the ring just as full, so
// that more would be lost, and passing over them makes room.
fn Buffer.close_up_overflow(edit self) {
  proved require @has_started and not @is_on_short_path() and not @is_worn_out()

  claim never panics
  claim @now() == (old self).now()
  claim old @ring.next <= @ring.next <= max(old @ring.next, @front())
  claim @ring.has_kept_frames(old @ring)
  claim every position: Position {
    if old @ring.next <= position < @ring.next {
      (old @ring).is_lost_to_overflow(position) and @front() - position >= @settings.slot_count / 2
    }
  }

  claim every position: Position {
    if position >= @ring.next { @is_spare(position) == (old self).is_spare(position) }
  }

  claim @is_in_gap() == ((old self).is_in_gap() or @due() > (old self).due())
  claim (old self).held(old @ring.next) is none or @due() == (old self).due()
  claim @fade_left() == (old self).fade_left()
  claim @ring.pool.has_same_history(old @ring.pool)
  claim every level: Size {
    if (old self).note_is_within(level) { @note_is_within(level) }
  }

  while @is_crowded() and @ring.is_lost_to_overflow(@ring.next) {
    // Only frames that were too early are passed over.
    invariant every position: Position {
      if old @ring.next <= position < @ring.next {
        (old @ring).is_lost_to_overflow(position)
          and @front() - position >= @settings.slot_count / 2
      }
    }

    decreases @front() - @ring.next

    @concealer.break_off(@ring.pool)
    @skip()
  }
}

// Passes over the frame that's due, which takes a frame off the delay.
fn Buffer.skip(edit self) {
  proved require @has_started and not @is_on_short_path() and @ring.next <= count_limit + lap

  claim never panics
  claim @due() == (old self).due() + 1 and @allowance == old @allowance - 1
  claim @ring.has_kept_frames(old @ring) and @ring.pool.has_same_history(old @ring.pool)

  @ring.skip()
  @allowance -= 1
}
