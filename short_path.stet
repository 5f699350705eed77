// Nearly every draw has nothing to decide, and takes a short path that just plays the next frame.
part of jitter

// Whether the frame that's due may take the short path, if it has arrived. A claim on `Buffer` says
// what has to hold meanwhile.
inline fn Buffer.is_on_short_path(self) -> Bool { @ring.next < @short_path_end }

// Closes the short path until the next `plan`. Call it before any change that the last plan didn't
// allow for.
inline fn Buffer.leave_short_path(edit self) { @short_path_end = 0 }

// Works out how far the short path goes, and the delay to report meanwhile.
fn Buffer.plan(edit self) {
  proved require max(@ring.next, @allowance) <= count_limit + 2 * lap

  claim never panics
  claim identical(self, Buffer {
    ..old self,
    short_path_end: @short_path_end,
    reported_delay: @reported_delay,
  })

  claim @reported_delay.micros() <= @settings.micros_in(max(@delay_frames(), 0))

  @short_path_end = @ring.next + @draws_without_decisions()
  @reported_delay = @settings.time_of(@frames_to_report())
}

// How many draws can go by before one has to end a gap, serve a room check, see how long lateness
// has lasted, close a block of the estimate or perhaps retune.
fn Buffer.draws_without_decisions(self) -> Int {
  if @concealer.is_in_gap or @room.is_listening() or @lateness.is_under_way() { return 0 }
  draws = @estimate.closes_at - @now() - 1
  if @allowance == @aim() { draws } else { min(draws, @rests.frames_to_rest()) }
}

// The estimate doesn't time late packets that are far behind the newest frame, so it alone can't
// tell that the whole voice is late.
fn Buffer.frames_to_report(self) -> Int {
  if @lateness.has_lasted(@now()) { 0 } else { max(@allowance - @estimate.fastest, 0) }
}
