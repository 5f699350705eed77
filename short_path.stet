// Nearly every draw has nothing to decide, and takes a short path that just plays the next frame.
part of jitter

// Whether a draw has left the short path, and hasn't yet planned when to take it again.
spec fn Buffer.is_deciding(self) -> Bool { @has_started and @calm_until == 0 }

// Works out how many draws can go by before one has to end a gap, close a block of the estimate,
// serve a room check or perhaps retune.
fn Buffer.plan(edit self) {
  proved require max(@ring.next, @allowance) <= count_limit + 2 * lap

  claim never panics
  claim identical(self, Buffer { ..old self, calm_until: @calm_until, lag: @lag })
  claim @lag.micros() <= @settings.micros_in(max(@delay_frames(), 0))

  var calm = if @concealer.is_in_gap or @room.is_listening() {
    0
  } else {
    @estimate.closes_at - @now() - 1
  }

  if @allowance != @aim() { calm = min(calm, @rests.frames_to_rest()) }
  @calm_until = @ring.next + calm
  @lag = @settings.time_of(max(@allowance - @estimate.fastest, 0))
}
