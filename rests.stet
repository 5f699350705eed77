// Recognizes rests, and decides which of their frames can be cut.
//
// The level applies to every sample, and changes only when the caller asks. One that kept adapting
// to the room would sooner or later take a long, soft note for the room's noise.
import ./frames { copy_and_check, stays_within }
import ./ring { Position, Ring }
import ./settings { Settings }

// Quiet has to last this long to be a rest. That's longer than the stop before a "t" or a "k", and
// shorter than a breath.
const shortest_rest = 100ms

// A note may begin below the rest level, so nothing is cut this close to one that has arrived.
const lead_in = 20ms

pub type Rests {
  pub readonly shortest_rest_frames: Size,
  pub readonly lead_in_frames: Size,

  // The quiet frames that have been played since the last one with singing, or change of level.
  pub readonly quiet_frames: Int = 0,

  // The frames that have been played since the last one that completed or continued a rest.
  pub readonly frames_without_rest: Int = 0,
} where lead_in_frames >= 1
  claim @quiet_frames >= 0 and @frames_without_rest >= 0

pub fn Rests.new(settings: Settings) -> Rests {
  Rests {
    shortest_rest_frames: settings.frames_in(shortest_rest),
    lead_in_frames: settings.frames_in(lead_in),
  }
}

// Whether a frame is waiting, and has a sample beyond a level that has been in force meanwhile.
pub spec fn has_singing(ring: Ring, position: Position) -> Bool {
  ring.frame(position) is some(frame) and not stays_within(frame, ring.level_for(position))
}

simd fn is_quiet(samples: [i16], level: Size) -> Bool {
  claim result == every sample in samples { -level <= sample <= level }

  var lowest = i16(0), highest = i16(0)
  for sample in samples {
    lowest = min(lowest, sample)
    highest = max(highest, sample)
  }

  -level <= lowest and highest <= level
}

// Copies a frame to the output, and takes account of it. A missing frame neither ends a rest nor
// counts toward one.
pub inline fn Rests.play(edit self, samples: [i16], level: u16, edit out: [i16]) {
  claim out == samples
  claim @quiet_frames == if stays_within(samples, level) { old @quiet_frames + 1 } else { 0 }
  claim @frames_without_rest == if @is_resting() { 0 } else { old @frames_without_rest + 1 }

  @quiet_frames = (@quiet_frames + 1) * Int(copy_and_check(samples, edit out, level))
  @frames_without_rest = if @is_resting() { 0 } else { @frames_without_rest + 1 }
}

// Ends any rest, so that its 100 ms are counted afresh.
pub fn Rests.end(edit self) { @quiet_frames = 0 }

// The fewest frames that could be played before a rest has begun.
pub fn Rests.frames_to_rest(self) -> Int { max(@shortest_rest_frames - @quiet_frames, 0) }

pub fn Rests.is_resting(self) -> Bool { @quiet_frames >= @shortest_rest_frames }

// Whether the frame that's due can be cut. It has to have arrived, since a missing one might be
// singing, and so does the one that would play in its place.
pub fn Rests.can_trim(self, ring: Ring) -> Bool {
  proved require ring.next <= 1 << 62

  claim never panics
  claim result
    == (@is_resting()
      and ring.frame(ring.next) is not none
      and ring.frame(ring.next + 1) is not none
      and every near: Position {
        if ring.next <= near <= ring.next + @lead_in_frames { not has_singing(ring, near) }
      })

  if not @is_resting() { return false }
  for ahead in 0..=@lead_in_frames {
    invariant every near: Position {
      if ring.next <= near < ring.next + ahead {
        not has_singing(ring, near) and (near > ring.next + 1 or ring.frame(near) is not none)
      }
    }

    if ring.frame(ring.next + ahead) is some(samples) {
      if not is_quiet(samples, ring.level_for(ring.next + ahead)) { return false }
    } else if ahead <= 1 {
      return false
    }
  }

  true
}
