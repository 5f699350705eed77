// The fixed ring of slots that puts one voice's frames back in order.

// A frame's place in the stream. It's a sequence number that doesn't wrap: the low 16 bits are the
// packet's own, and the rest count the laps.
pub type Position = Int where it >= 0

// How many frames go by before a sequence number comes round again.
pub const lap = 1 << 16

// A power of two, so that a sequence number picks the same slot on every lap. Beyond half a lap, a
// packet that's ahead couldn't be told from one that's behind.
pub type SlotCount = Int where 4 <= it <= lap / 2 and it.is_power_of_two()

// What became of a packet.
pub type Arrival =
  | stored     // It's waiting for its turn.
  | duplicate  // The same frame has been stored before.
  | late       // Its turn has passed.
  | too_early  // It's further ahead than the ring has slots for.

// A slot keeps its position after its turn, so that a repeat can be told from a late packet.
type Slot {
  position: Int,
  samples: List<i16>,

  // The soonest frame that has been too early for this slot.
  turned_away: Int = no_position,
}

const no_position = -1

pub type Ring {
  slots: List<Slot>,
  pub readonly slot_count: SlotCount,
  pub readonly next: Position = 0,         // The frame whose turn is next.
  pub readonly newest: Int = no_position,  // The furthest frame that has been stored.
} where slots.size == slot_count
  claim every slot in @slots { slot.position <= @newest }
  claim @newest < @next + @slot_count

// Returns the position with this sequence number that's nearest to another position.
pub fn nearest_position(sequence: u16, near: Position) -> Int {
  claim result.floor_mod(lap) == sequence
  claim -lap / 2 <= result - near < lap / 2

  near + Int(i16.wrap(sequence -% u16.wrap(near)))
}

pub fn Ring.new(slot_count: SlotCount, frame_size: Size) -> Ring {
  claim every position: Position { result.frame(position) is none }

  empty = Slot { position: no_position, samples: List.filled(frame_size, i16(0)) }
  Ring { slots: List.filled(slot_count, empty), slot_count }
}

fn Ring.index(self, position: Position) -> Int { position & (@slot_count - 1) }

// Returns a frame that's waiting for its turn.
pub fn Ring.frame(self, position: Position) -> [i16]? {
  slot = @slots[@index(position)]
  if position >= @next and slot.position == position { slot.samples[..] } else { none }
}

pub fn Ring.is_empty(self) -> Bool { @newest < @next }

pub fn Ring.is_beyond(self, position: Int) -> Bool { position - @next >= @slot_count }

// Whether a frame is missing because there was no room for it when it came.
pub fn Ring.has_turned_away(self, position: Position) -> Bool {
  slot = @slots[@index(position)]
  slot.turned_away == position and slot.position != position
}

// Copies a frame into its slot, or else says why not.
pub fn Ring.store(edit self, position: Position, samples: [i16]) -> Arrival {
  spec has_room = 0 <= position - (old @next) < (old @slot_count)

  claim (result == :stored) == (has_room and (old self).frame(position) is none)
  claim if result == :stored { @frame(position) is some(frame) and frame == samples }
  claim @next == old @next and @slot_count == old @slot_count

  // No other frame is touched, whichever slot it's in.
  claim every other: Position {
    (other == position and result == :stored) or @frame(other) == (old self).frame(other)
  }

  index = @index(position)
  if @slots[index].position == position { return :duplicate }
  if position < @next { return :late }

  is_beyond = @is_beyond(position)
  edit slot = @slots[index]
  if is_beyond {
    if slot.turned_away < @next or position < slot.turned_away { slot.turned_away = position }
    return :too_early
  }

  slot.position = position
  slot.samples.copy_from(samples)
  @newest = max(@newest, position)
  :stored
}

// Ends the turn of every frame before this one.
pub fn Ring.advance_to(edit self, position: Position) {
  require position >= @next

  @next = position
}
