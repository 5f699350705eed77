// Recognizes rests, and decides which of their frames can be cut.
//
// The level applies to every sample, and changes only when the caller asks. One that kept adapting
// to the room would sooner or later take a long, soft note for the room's noise.
import ./frames { copy_and_check, stays_within }
import ./ring { Position, Ring }
import ./settings { Settings }

// Quiet has to last this long to be a rest. That's longer than the stop before a "t" or a "k", and
// shorter than a breath.
const shortest_rest = 100ms

// A note may begin below the rest level, so nothing is cut this close to one that has arrived.
const lead_in = 20ms

pub type Rests {
  pub readonly shortest_rest_frames: Size,
  pub readonly lead_in_frames: Size,

  // The quiet frames that have been played since the last one with singing, or change of level.
  pub readonly quiet_frames: Int = 0,

  // The frames that have been played since the last one that completed or continued a rest.
  pub readonly frames_without_rest: Int = 0,
} where lead_in_frames >= 1
  claim @quiet_frames >= 0 and @frames_without_rest >= 0

pub fn Rests.new(settings: Settings) -> Rests {
  Rests {
    shortest_rest_frames: settings.frames_in(shortest_rest),
    lead_in_frames: settings.frames_in(lead_in),
  }
}

// Whether a frame is waiting, and has a sample beyond a level that has been in force meanwhile.
pub spec fn has_singing(ring: Ring, position: Position) -> Bool {
  ring.frame(position) is some(frame) and not stays_within(frame, ring.level_for(position))
}

simd fn is_quiet(samples: [i16], level: Size) -> Bool {
  claim result == every sample in samples { -level <= sample <= level }

  var lowest = i16(0), highest = i16(0)
  for sample in samples {
    lowest = min(lowest, sample)
    highest = max(highest, sample)
  }

  -level <= lowest and highest <= level
}

// Copies a frame to the output, and takes account of it. A missing frame neither ends a rest nor
// counts toward one.
pub inline fn Rests.play(edit self, samples: [i16], level: u16, edit out: [i16]) {
  claim out == samples
  claim @quiet_frames == if stays_within(samples, level) { old @quiet_frames + 1 } else { 0 }
  claim @frames_without_rest == if @is_resting() { 0 } else { old @frames_without_rest + 1 }

  @quiet_frames = (@quiet_frames + 1) * Int(copy_and_check(samples, edit out, level))
  @frames_without_rest = if @is_resting() { 0 } else { @frames_without_rest + 1 }
}

// Ends any rest, so that its 100 ms are counted afresh.
pub fn Rests.end(edit self) { @quiet_frames = 0 }

// The fewest frames that could be played before a rest has begun.
pub fn Rests.frames_to_rest(self) -> Int { max(@shortest_rest_frames - @quiet_frames, 0) }

pub fn Rests.is_resting(self) -> Bool { @quiet_frames >= @shortest_rest_frames }

// Whether this many frames can be cut, from the one that's due. They have to have arrived, since a
// missing one might be singing, and so does the one that would play in their place.
pub spec fn Rests.can_cut(self, ring: Ring, count: Int) -> Bool {
  @is_resting() and every near: Position {
    if ring.next <= near < ring.next + count + @lead_in_frames {
      not has_singing(ring, near) and (near > ring.next + count or ring.frame(near) is not none)
    }
  }
}

// How many of the frames that are wanted can be cut. It looks at each frame once.
pub fn Rests.spare_frames(self, ring: Ring, wanted: Int) -> Int {
  proved require ring.next <= 1 << 61 and 1 <= wanted <= 1 << 62

  claim never panics
  claim 0 <= result <= wanted
  claim result == 0 or @can_cut(ring, result)
  claim result == wanted or not @can_cut(ring, result + 1)

  if not @is_resting() { return 0 }
  var spare = wanted, ahead = 0
  while spare > 0 and ahead < spare + @lead_in_frames {
    invariant spare == wanted or not @can_cut(ring, max(spare, 0) + 1)
    invariant spare <= 0 or every near: Position {
      if ring.next <= near < ring.next + min(ahead, spare + @lead_in_frames) {
        not has_singing(ring, near) and (near > ring.next + spare or ring.frame(near) is not none)
      }
    }

    decreases spare + @lead_in_frames - ahead

    position = ring.next + ahead
    if ring.frame(position) is some(samples) {
      if not is_quiet(samples, ring.level_for(position)) { spare = ahead - @lead_in_frames }
    } else {
      spare = min(spare, ahead - 1)
    }

    ahead += 1
  }

  max(spare, 0)
}
