// Measures the noise in a singer's room while they keep quiet, and proposes a rest level for it.
import ./frames { stays_within }
import ./ring { Position }
import ./settings { RestLevel, Settings }

// A check's window is the time for which the singer is asked to keep quiet.
const window_time = 2s

// A check listens to that much received audio, in spans that each keep just their peak. Rounding
// and missing frames make that outlast the window, so the frames from after it are left out.
const span_time = 100ms
const span_count = 20

// The loudest spans are left out, so that a cough does no harm.
const ignored_spans = 4

// How a room check stands. The last four are outcomes, and only the first of those sets the level.
pub type RoomCheck =
  | no_check  // None has been started, or the last was canceled.
  | listening
  | succeeded(noise: Int, level: RestLevel)
  | silent                            // There was no noise, as with a muted microphone.
  | too_loud(noise: Int, level: Int)  // The proposed level was above the ceiling.
  | too_few_frames                    // It ran out of draws, or heard too little of its window.

pub type Room {
  pub readonly check: RoomCheck = :no_check,
  pub readonly lowest_level: RestLevel,
  pub readonly span_frames: Size,
  pub readonly window_frames: Size,

  // What the last check was given, and what it has heard.
  pub readonly ceiling: RestLevel = 0,
  pub readonly frames: Size = 0,
  pub readonly draws: Size = 0,
  pub readonly peaks: [u16; span_count] = [0; span_count],

  // The first frame that it heard, and how many spans have a frame from the window that began
  // there.
  pub readonly first: Position = 0,
  pub readonly spans_in_window: Size = 0,
} where 1 <= span_frames <= 1 << 16
  claim if @is_listening() { @frames < 20 * @span_frames and @draws < 40 * @span_frames }
  claim if @check is :succeeded(_, level) { level <= @ceiling }

// Whether a check has taken one more frame into its span, and has ended if that was the last. A
// frame from after the window adds to no peak.
pub spec fn Room.has_heard(self, position: Int, samples: [i16], earlier: Room) -> Bool {
  is_kept = position - @first < @window_frames
  @frames == earlier.frames + 1
    and @first == (if earlier.frames == 0 { position } else { earlier.first })
    and @spans_in_window
      == (if is_kept { earlier.frames / @span_frames + 1 } else { earlier.spans_in_window })
    and @ceiling == earlier.ceiling
    and (@frames < 20 * @span_frames or @has_outcome())
    and every span in 0..20 {
      if is_kept and span == earlier.frames / @span_frames {
        every level: Size {
          (@peaks[span] <= level) == (earlier.peaks[span] <= level and stays_within(samples, level))
        }
      } else {
        @peaks[span] == earlier.peaks[span]
      }
    }
}

// Whether a check that still lacks frames has counted one more draw, and has given up just if that
// makes twice as many as it needs frames.
pub spec fn Room.has_counted_draw(self, earlier: Room) -> Bool {
  @ceiling == earlier.ceiling
    and if @frames < 20 * @span_frames {
      @draws == earlier.draws + 1
        and @check == if @draws < 40 * @span_frames { RoomCheck.listening } else { :too_few_frames }
    } else {
      not @is_listening()
    }
}

// Whether a check has the outcome that its peaks call for.
spec fn Room.has_outcome(self) -> Bool {
  if @spans_in_window < 5 { return @check == :too_few_frames }
  match @check {
    :silent => is_fifth_highest(0, @peaks)
    :succeeded(noise, level) => @proposes(noise, level) and level <= @ceiling
    :too_loud(noise, level) => @proposes(noise, level) and level > @ceiling
    :no_check | :listening | :too_few_frames => false
  }
}

spec fn Room.proposes(self, noise: Int, level: Int) -> Bool {
  noise > 0
    and is_fifth_highest(noise, @peaks)
    and level == max(noise + (noise + 1) / 2, @lowest_level)
}

spec fn is_fifth_highest(noise: Int, peaks: [u16]) -> Bool {
  peaks.count(peak => peak > noise) < 5 <= peaks.count(peak => peak >= noise)
}

pub fn Room.new(settings: Settings) -> Room {
  Room {
    lowest_level: settings.rest_level,
    span_frames: settings.frames_in(span_time),
    window_frames: settings.frames_in(window_time),
  }
}

pub fn Room.is_listening(self) -> Bool { @check is :listening }

// Begins afresh, whatever the last check had heard.
pub fn Room.start(edit self, ceiling: RestLevel) {
  self = Room {
    check: :listening,
    lowest_level: @lowest_level,
    span_frames: @span_frames,
    window_frames: @window_frames,
    ceiling,
  }
}

// Ends a check that's listening. An outcome stays.
pub fn Room.cancel(edit self) {
  if @is_listening() { @check = :no_check }
}

// Takes account of a received frame, which may complete the check.
pub fn Room.hear(edit self, position: Position, samples: [i16]) {
  claim never panics
  claim if (old self).is_listening() {
    @has_heard(position, samples, old self)
  } else {
    identical(self, old self)
  }

  if not @is_listening() { return }

  if @frames == 0 { @first = position }
  if position - @first < @window_frames {
    span = @frames / @span_frames
    @peaks[span] = max(@peaks[span], peak_of(samples))
    @spans_in_window = span + 1
  }

  @frames += 1
  if @frames < span_count * @span_frames { return }
  @check = if @spans_in_window <= ignored_spans {
    :too_few_frames
  } else {
    outcome_for(noise_of(@peaks), @lowest_level, @ceiling)
  }
}

// Takes account of a draw, after any frame that it played has been heard.
pub fn Room.count_draw(edit self) {
  if not @is_listening() { return }

  @draws += 1
  if @draws == 2 * span_count * @span_frames { @check = :too_few_frames }
}

simd fn peak_of(samples: [i16]) -> u16 {
  claim every level: Size { (result <= level) == stays_within(samples, level) }

  var peak: u16 = 0
  for sample in samples { peak = max(peak, sample.abs()) }
  peak
}

// Searches for the highest level that more than the ignored spans reach.
fn noise_of(peaks: [u16; span_count]) -> u16 {
  claim is_fifth_highest(result, peaks)

  var low = 0, high = 1 << 16
  while high - low > 1 {
    invariant peaks.count(peak => peak >= high) <= ignored_spans < peaks.count(peak => peak >= low)
    decreases high - low

    middle = (low + high) / 2
    if peaks.count(peak => peak >= middle) > ignored_spans { low = middle } else { high = middle }
  }

  u16(low)
}

fn outcome_for(noise: u16, lowest_level: RestLevel, ceiling: RestLevel) -> RoomCheck {
  if noise == 0 { return :silent }
  level = max((3 * Int(noise)).ceil_div(2), lowest_level)
  if level > ceiling { :too_loud(noise, level) } else { :succeeded(noise, level) }
}
