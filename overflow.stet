// Tells a voice that has got beyond the ring from strays, by the frames that have been refused.
//
// A jump can't be taken back, so one to a stray silences the voice until it has got that far. A
// voice sends different frames that are close together, and strays seldom do.
import ./ring { Position }

// This many different frames have to be refused before the buffer jumps to another.
const frames_before_jump = 3

// Frames of one voice come this close to each other, even over a link that loses most of them.
const nearby_frames = 16

// The last different frames that have been too early in a row, newest first.
pub type Overflow { count: Int, frames: [Position; frames_before_jump] }
  where 0 <= count <= frames_before_jump

pub fn Overflow.new() -> Overflow { Overflow { count: 0, frames: [0; frames_before_jump] } }

pub spec fn Overflow.refused(self) -> List<Position> { copy @frames[..@count] }

fn Overflow.has(self, position: Position) -> Bool { @frames[..@count].has(position) }

pub fn Overflow.add(edit self, position: Position) {
  if @has(position) { return }
  @frames = [position, @frames[0], @frames[1]]
  @count = min(@count + 1, frames_before_jump)
}

pub inline fn Overflow.end(edit self) { @count = 0 }

// Whether a frame carries on from those that were refused. Being near one of them is enough, since
// the voice may be mixed with strays, or with its own echo by a slower route.
pub fn Overflow.leads_to(self, position: Position) -> Bool {
  @count == frames_before_jump
    and not @has(position)
    and @frames.any(frame => (frame - position).abs() <= nearby_frames)
}
