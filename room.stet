// Measures the noise in a singer's room while they keep quiet, and proposes a rest level for it.
import ./settings { RestLevel, Settings }

// A check listens for two seconds, in spans that each keep just their peak.
const span_time = 100ms
const span_count = 20

// The loudest spans are left out, so that a cough does no harm.
const ignored_spans = 4

// How a room check stands. The last four are outcomes, and only the first of those sets the level.
pub type RoomCheck =
  | no_check  // None has been started, or the last was canceled.
  | listening
  | succeeded(noise: Int, level: RestLevel)
  | silent                            // There was no noise, as with a muted microphone.
  | too_loud(noise: Int, level: Int)  // The proposed level was above the ceiling.
  | too_few_frames                    // It took twice as many draws as it needed frames.

pub type Room {
  pub readonly check: RoomCheck = :no_check,
  pub readonly lowest_level: RestLevel,
  pub readonly span_frames: Size,

  // What the last check was given, and what it has heard.
  pub readonly ceiling: RestLevel = 0,
  pub readonly frames: Size = 0,
  pub readonly draws: Size = 0,
  pub readonly peaks: [u16; span_count] = [0; span_count],
} where span_frames >= 1

pub fn Room.new(settings: Settings) -> Room {
  Room { lowest_level: settings.rest_level, span_frames: settings.frames_in(span_time) }
}

pub fn Room.is_listening(self) -> Bool { @check is :listening }

fn Room.frames_needed(self) -> Int { span_count * @span_frames }

// Begins afresh, whatever the last check had heard.
pub fn Room.start(edit self, ceiling: RestLevel) {
  self = Room { check: :listening, lowest_level: @lowest_level, span_frames: @span_frames, ceiling }
}

// Ends a check that's listening. An outcome stays.
pub fn Room.cancel(edit self) {
  if @is_listening() { @check = :no_check }
}

// Takes account of a received frame, which may complete the check.
pub fn Room.hear(edit self, samples: [i16]) {
  if not @is_listening() { return }

  span = @frames / @span_frames
  @peaks[span] = max(@peaks[span], peak_of(samples))
  @frames += 1
  if @frames == @frames_needed() {
    @check = outcome_for(noise_of(@peaks), @lowest_level, @ceiling)
  }
}

// Takes account of a draw, after any frame that it played has been heard.
pub fn Room.count_draw(edit self) {
  if not @is_listening() { return }

  @draws += 1
  if @draws == 2 * @frames_needed() { @check = :too_few_frames }
}

simd fn peak_of(samples: [i16]) -> u16 {
  var peak: u16 = 0
  for sample in samples { peak = max(peak, sample.abs()) }
  peak
}

// The highest peak that more than the ignored spans reach.
fn noise_of(peaks: [u16; span_count]) -> u16 {
  var noise: u16 = 0
  for peak in peaks {
    if peaks.count(other => other >= peak) > ignored_spans { noise = max(noise, peak) }
  }

  noise
}

fn outcome_for(noise: u16, lowest_level: RestLevel, ceiling: RestLevel) -> RoomCheck {
  if noise == 0 { return :silent }
  level = max((3 * Int(noise)).ceil_div(2), lowest_level)
  if level > ceiling { :too_loud(noise, level) } else { :succeeded(noise, level) }
}
