// Tells a voice that has got beyond the ring from strays, by the frames that have been too early.
//
// A jump can't be taken back, so one to a stray silences the voice until it has got that far. A
// voice sends different frames that are close together, and strays seldom do.
//
// The voice's own stragglers may be stored or late meanwhile, so an overflow lasts as long as about
// a third of the packets are too early.
//
// This keeps the last few such frames in the order that they came, however far ahead they were, and
// forgets them when the overflow ends. The ring keeps its own record by position, for a different
// question: whether the frame that's now due was too early, however long ago.
import ./ring { Position }

// This many different frames have to be too early before the buffer jumps to another.
const frames_before_jump = 3

// This many are remembered, so that the voice shows among them even if half are its stragglers.
const remembered_frames = 16

// Frames of one voice come this close to each other, even over a link that loses most of them.
const nearby_frames = 16

// Each frame that's too early lets an overflow outlast this many other packets, but only so many
// are saved up.
const credit_per_frame = 2
const most_credit = 64

pub type Overflow {
  // How many more stored or late packets the overflow will outlast.
  pub readonly credit: Int = 0,

  // The last different frames that have been too early, newest first, and the earliest of all.
  count: Int = 0,
  frames: [Position; remembered_frames] = [0; remembered_frames],
  pub readonly earliest: Position = 0,
} where 0 <= count <= remembered_frames and 0 <= credit <= most_credit

pub fn Overflow.new() -> Overflow { Overflow {} }

pub spec fn Overflow.recent_frames(self) -> List<Position> { copy @frames[..@count] }

fn Overflow.has(self, position: Position) -> Bool { @frames[..@count].has(position) }

pub fn Overflow.add(edit self, position: Position) {
  if @has(position) { return }
  @earliest = if @count == 0 { position } else { min(@earliest, position) }
  @credit = min(@credit + credit_per_frame, most_credit)
  older = copy @frames
  @frames[1..].copy_from(older[..remembered_frames - 1])
  @frames[0] = position
  @count = min(@count + 1, remembered_frames)
}

// Takes account of a packet that was stored or late.
pub inline fn Overflow.count_other(edit self) {
  if @credit == 0 { @count = 0 } else { @credit -= 1 }
}

pub fn Overflow.end(edit self) { (@count, @credit) = (0, 0) }

// Whether a frame carries on from those that were too early. Being near one of the last three is
// enough, since the voice may be mixed with strays, or with its own echo by a slower route.
pub fn Overflow.leads_to(self, position: Position) -> Bool {
  @count >= frames_before_jump
    and not @has(position)
    and @frames[..frames_before_jump].any(frame => (frame - position).abs() <= nearby_frames)
    and not @has_voice_beyond(position)
}

// Whether two frames that are near each other are well ahead of this one, which is then a
// straggler.
fn Overflow.has_voice_beyond(self, position: Position) -> Bool {
  frames = @frames[..@count]
  frames.any(a => a - position > nearby_frames and frames.any(b => 0 < b - a <= nearby_frames))
}

// How far the voice has got. That's the newest stored frame, unless it lies among ones that were
// too early. Then it's only a straggler, and while those keep coming the ring never empties for a
// jump.
pub fn Overflow.front(self, newest_stored: Int) -> Int {
  has_stragglers = @count >= frames_before_jump and @earliest <= newest_stored
  if has_stragglers { max(@frames[0], newest_stored) } else { newest_stored }
}
