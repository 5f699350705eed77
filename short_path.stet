// Nearly every draw has nothing to decide, and takes a short path that just plays the next frame.
part of jitter

// Whether the frame that's due may take the short path, if it has arrived. A claim on `Buffer` says
// what has to hold meanwhile.
inline fn Buffer.is_on_short_path(self) -> Bool { @ring.next < @short_path_end }

// Closes the short path until the next `plan`. Call it before any change that the last plan didn't
// allow for.
inline fn Buffer.leave_short_path(edit self) { @short_path_end = 0 }

// Works out how many draws can go by before one has to end a gap, close a block of the estimate,
// serve a room check or perhaps retune.
fn Buffer.plan(edit self) {
  proved require max(@ring.next, @allowance) <= count_limit + 2 * lap

  claim never panics
  claim identical(self, Buffer { ..old self, short_path_end: @short_path_end, lag: @lag })
  claim @lag.micros() <= @settings.micros_in(max(@delay_frames(), 0))

  var draws = if @concealer.is_in_gap or @room.is_listening() {
    0
  } else {
    @estimate.closes_at - @now() - 1
  }

  if @allowance != @aim() { draws = min(draws, @rests.frames_to_rest()) }
  @short_path_end = @ring.next + draws
  @lag = @settings.time_of(max(@allowance - @estimate.fastest, 0))
}
