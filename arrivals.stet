// What becomes of a packet: how it's counted, when it shows that the link has slowed, and when the
// stream starts from it.
part of jitter

// Takes a packet that may be late or too early. With two callers it isn't inlined, which keeps
// `put` short.
fn Buffer.put_with_care(edit self, sequence: u16, samples: [i16]) -> Arrival {
  proved require @has_started and samples.size == @settings.frame_size and not @is_worn_out()

  claim never panics
  claim @ring.has_marked_levels(old @ring)
  claim answers_truly(old self, self, sequence, result)
  claim moves_only_to_start(old self, self, sequence, result)
  claim tracks_overflow(old self, self, sequence, result)
  claim drops_repeats(old self, self, sequence, result)
  claim wants_what_is_needed(old self, self, sequence, result)

  position = nearest_position(sequence, @ring.next)
  if @should_jump_to(position) { @start_at(position) }
  has_had = @ring.has_had(position)
  arrival = @ring.store(position, samples)
  if has_had { return arrival }

  match arrival {
    :stored => @count_stored(@now() - position)
    :late => @count_late(position)
    :too_early => @overflow.add(position)
    :duplicate => {}
  }

  arrival
}

inline fn Buffer.count_stored(edit self, transit: Transit) {
  proved require max(@ring.next, @allowance) <= count_limit + 2 * lap

  @overflow.count_other()
  @estimate.observe(transit)
  if @lateness.is_under_way() { @end_lateness() }
}

// The voice is in time again, so it has a delay to report, and may take the short path.
fn Buffer.end_lateness(edit self) {
  proved require max(@ring.next, @allowance) <= count_limit + 2 * lap

  claim never panics
  claim identical(self, Buffer {
    ..old self,
    lateness: @lateness,
    short_path_end: @short_path_end,
    reported_delay: @reported_delay,
  })

  claim not @lateness.is_under_way()

  @lateness.end()
  @plan()
}

fn Buffer.count_late(edit self, position: Position) {
  proved require not @is_worn_out() and @ring.next - lap <= position < @ring.next

  @leave_short_path()
  @overflow.count_other()
  @lateness.count(@now())

  // A straggler that no delay could have saved is as good as lost.
  if max(@ring.newest, @lateness.newest) - position < @settings.longest_delay() {
    @time_late(position)
  }
}

// Adds a late packet to the estimate, and aims for the link as it is now if it has slowed.
fn Buffer.time_late(edit self, position: Position) {
  proved require not @is_worn_out() and @ring.next - lap <= position < @ring.next
  proved require @lateness.is_under_way()

  claim never panics
  claim identical(self, Buffer {
    ..old self,
    lateness: @lateness,
    estimate: @estimate,
    short_path_end: @short_path_end,
    reported_delay: @reported_delay,
  })

  claim every most: Int {
    if (old self).wants_at_most(most) and @now() - position + @settings.starting_delay() <= most {
      @wants_at_most(most)
    }
  }

  @estimate.observe(@now() - position)
  @lateness.add_to_run(position, @now(), @ring.newest, @estimate.slowest - @estimate.fastest)
  if not @lateness.shows_slower_link(@allowance, wants_to_stretch: @allowance < @aim()) { return }

  @estimate.follow(@settings, @lateness.fastest_now(), @lateness.slowest)
  @lateness.end_run()
  @plan()
}

// A voice that gets further ahead than the ring holds would be too early for ever. So once all
// that's held has been played and has faded out, the buffer starts again from where the voice is.
fn Buffer.should_jump_to(self, position: Position) -> Bool {
  @ring.is_beyond(position)
    and @overflow.leads_to(position)
    and @ring.is_empty()
    and @concealer.has_faded_out()
}

fn Buffer.start_at(edit self, position: Position) {
  proved require @ring.is_empty() and @is_in_gap() and position <= count_limit + lap
  proved require position - @settings.starting_delay() >= max(@ring.next, lap / 2)

  claim never panics
  claim @has_started and @due() == position - @first_wait()
  claim @allowance == @first_wait()

  wait = @first_wait()
  @has_started = true
  @ring.jump_to(position - wait)
  @allowance = wait
  @overflow.end()
  @lateness.end()
  @estimate.restart(@settings, @now(), 0)
  @plan()
}

// How many frames the first packet waits, and the first after a jump.
fn Buffer.first_wait(self) -> Int {
  limit = @limit else return @settings.starting_delay()
  min(@settings.starting_delay(), limit.frames)
}
