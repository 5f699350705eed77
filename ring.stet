// The fixed ring of slots that puts one voice's frames back in order.
import ./pool { Cell, Pool }
import ./settings { RestLevel }

// A frame's place in the stream. It's a sequence number that doesn't wrap: the low 16 bits are the
// packet's own, and the rest count the laps.
pub type Position = Int where it >= 0

// How many frames go by before a sequence number comes round again.
pub const lap = 1 << 16

// A power of two, so that a sequence number picks the same slot on every lap. Beyond half a lap, a
// packet that's ahead couldn't be told from one that's behind.
pub type SlotCount = Int where 4 <= it <= lap / 2 and it.is_power_of_two()

// What became of a packet.
pub type Arrival =
  | stored     // It's waiting for its turn.
  | duplicate  // The same frame has come before, in time or late.
  | late       // Its turn has passed.
  | too_early  // It's further ahead than the ring has slots for.

// A slot keeps the position of the newest frame that has come for it, in time or late, so that a
// repeat can be told from a first copy. The cell is only its own while that frame is waiting.
// `level` is the lowest rest level that has been in force since the frame was stored.
type Slot { position: Int, cell: Cell, level: u16 }

const no_position = -1

// Frames that were too early are remembered for this many rings' worth of positions. Passing over
// those takes a voice's stragglers out of the ring, even if most of the frames are stragglers.
const remembered_rings = 4

pub type Ring {
  // Of the frames that share each index, the soonest that has been too early. A draw looks a frame
  // up here when its turn comes, which may be hundreds of packets later. `Overflow` has forgotten
  // it by then, since that keeps only the last few, to tell where the voice is now.
  too_early: List<Int>,

  slots: List<Slot>,
  pub readonly pool: Pool,
  pub readonly slot_count: SlotCount,
  pub readonly next: Position = 0,         // The frame whose turn is next.
  pub readonly newest: Int = no_position,  // The furthest frame that has been stored.
  pub readonly rest_level: RestLevel,      // The one that's in force.
} where slots.size == slot_count and too_early.size == remembered_rings * slot_count
  claim every slot in @slots { slot.position < @next or slot.position <= @newest }
  claim no_position <= @newest < @next + @slot_count
  claim @newest < @next or @slots[@index(@newest)].position == @newest
  claim every i, slot in @slots { slot.position < @next or @index(slot.position) == i }
  claim every slot in @slots { slot.level <= @rest_level }

  // No cell is lost, so there's a spare one for each slot that's free.
  claim @pool.capacity() == @slot_count
  claim @pool.lent_count() == @slots.count(slot => slot.position >= @next)

  // Each frame that's waiting has a cell to itself.
  claim every slot in @slots {
    if slot.position >= @next { @pool.has_lent(slot.cell) }
  }
  claim every i, a in @slots {
    every j, b in @slots {
      if i != j and a.position >= @next and b.position >= @next { a.cell != b.cell }
    }
  }

// Returns the position with this sequence number that's nearest to another position.
pub fn nearest_position(sequence: u16, near: Position) -> Int {
  claim result.floor_mod(lap) == sequence
  claim -lap / 2 <= result - near < lap / 2

  near + Int(i16.wrap(sequence -% u16.wrap(near)))
}

pub fn Ring.new(
  slot_count: SlotCount,
  frame_size: Size,
  history_frames: Size,
  rest_level: RestLevel,
) -> Ring {
  require 1 <= frame_size <= 65_535, 1 <= history_frames < lap / 2

  claim never panics
  claim every position: Position { result.frame(position) is none }
  claim every position: Position { not result.was_too_early(position) }

  Ring {
    slots: List.filled(slot_count, Slot { position: no_position, cell: 0, level: 0 }),
    pool: Pool.new(frame_size, history_frames, slot_count),
    slot_count,
    rest_level,
    too_early: List.filled(remembered_rings * slot_count, no_position),
  }
}

fn Ring.index(self, position: Position) -> Int { position & (@slot_count - 1) }

fn Ring.too_early_index(self, position: Position) -> Int { position % @too_early.size }

// Returns a frame that's waiting for its turn.
pub inline fn Ring.frame(self, position: Position) -> [i16]? {
  slot = @slots[@index(position)]
  if position >= @next and slot.position == position { @pool.frame(slot.cell) } else { none }
}

// The level that a waiting frame has singing beyond, which is the lowest in force while it waited.
pub inline fn Ring.level_for(self, position: Position) -> u16 { @slots[@index(position)].level }

// Changes the level for frames that are still to come. Those that are waiting keep any lower one.
pub fn Ring.set_rest_level(edit self, level: RestLevel) {
  claim never panics
  claim @rest_level == level and @differs_only_in_levels(old self)
  claim every position: Position {
    @level_for(position) == min((old self).level_for(position), level)
  }

  for edit slot in @slots { slot.level = min(slot.level, u16(level)) }
  @rest_level = level
}

pub fn Ring.is_empty(self) -> Bool {
  claim result == every position: Position { @frame(position) is none }

  @newest < @next
}

pub fn Ring.is_beyond(self, position: Int) -> Bool { position - @next >= @slot_count }

// Whether a frame has been stored or late, or a later one for the same slot has.
pub fn Ring.has_had(self, position: Position) -> Bool {
  @slots[@index(position)].position >= position
}

// Whether the ring remembers that a packet with this frame was too early. Another copy may have
// been stored since.
pub spec fn Ring.was_too_early(self, position: Position) -> Bool {
  @too_early[@too_early_index(position)] == position
}

// Whether a frame was too early, and no other copy of it has come in time or late.
pub fn Ring.is_lost_to_overflow(self, position: Position) -> Bool {
  @too_early[@too_early_index(position)] == position
    and @slots[@index(position)].position != position
}

// Copies a frame into its slot, or else says why not.
pub fn Ring.store(edit self, position: Position, samples: [i16]) -> Arrival {
  proved require samples.size == @pool.frame_size

  spec has_room = 0 <= position - (old @next) < (old @slot_count)

  claim (result == :stored) == (has_room and (old self).frame(position) is none)
  claim if result == :stored { @frame(position) is some(frame) and frame == samples }
  claim (result == :too_early) == (position - @next >= @slot_count)
  claim @next == old @next and @slot_count == old @slot_count
  claim @newest == if result == :stored { max(old @newest, position) } else { old @newest }
  claim every other: Position {
    if @was_too_early(other) and not (old self).was_too_early(other) {
      other == position and result == :too_early
    }
  }

  claim @pool.has_same_history(old @pool) and @has_marked_levels(old self)

  // No other frame is touched, whichever slot it's in.
  claim every other: Position {
    (other == position and result == :stored) or @frame(other) == (old self).frame(other)
  }

  index = @index(position)
  if @slots[index].position == position { return :duplicate }
  if position < @next {
    @slots[index].position = max(@slots[index].position, position)
    return :late
  }

  if @is_beyond(position) {
    edit soonest = @too_early[@too_early_index(position)]
    if soonest < @next or position < soonest { soonest = position }
    return :too_early
  }

  @store_ahead(position - @next, samples)
}

// Does the same for a frame that's known to be in time and within the ring.
pub inline fn Ring.store_ahead(edit self, ahead: Size, samples: [i16]) -> Arrival {
  require ahead < @slot_count
  proved require samples.size == @pool.frame_size and @next + ahead <= Int.max_value()

  spec place = (old @next) + ahead

  claim never panics
  claim @pool.has_same_history(old @pool) and @has_marked_levels(old self)
  claim result == if (old self).frame(place) is none { Arrival.stored } else { :duplicate }
  claim if result == :stored { @frame(place) is some(frame) and frame == samples }
  claim every other: Position {
    (other == place and result == :stored) or @frame(other) == (old self).frame(other)
  }

  position = @next + ahead
  index = @index(position)
  if @slots[index].position == position { return :duplicate }

  @slots[index] = Slot { position, cell: @pool.add(samples), level: u16(@rest_level) }
  @newest = max(@newest, position)
  :stored
}

// Ends the turn of the frame that's due, which has been played just as it came.
pub inline fn Ring.retire(edit self) {
  proved require @frame(@next) is not none and @next < Int.max_value()

  claim never panics
  claim @next == old @next + 1 and @has_kept_frames(old self)
  claim (old self).frame(old @next) is some(frame) and @pool.has_added(frame, old @pool)

  @pool.retire(@slots[@index(@next)].cell)
  @next += 1
}

// Ends the turn of the frame that's due, and drops it if it has arrived.
pub fn Ring.skip(edit self) {
  claim @next == old @next + 1 and @has_kept_frames(old self)
  claim @pool.has_same_history(old @pool)

  slot = @slots[@index(@next)]
  if slot.position == @next { @pool.release(slot.cell) }
  @next += 1
}

// Ends the turn of every frame before this one.
pub fn Ring.jump_to(edit self, position: Position) {
  require position >= @next, @is_empty()

  @next = position
}

// Adds a frame to the history that isn't as any packet had it.
pub inline fn Ring.remember(edit self, played: [i16]) {
  claim @has_kept_frames(old self) and @pool.has_added(played, old @pool)

  @pool.remember(played)
}

// Whether the frames whose turn is still to come are as they were in an earlier ring.
pub spec fn Ring.has_kept_frames(self, earlier: Ring) -> Bool {
  @rest_level == earlier.rest_level and every position: Position {
    if position >= @next {
      @frame(position) == earlier.frame(position)
        and @level_for(position) == earlier.level_for(position)
    }
  }
}

// Whether the frames that were waiting in an earlier ring have kept their levels, and any that's
// new has the one in force.
pub spec fn Ring.has_marked_levels(self, earlier: Ring) -> Bool {
  @rest_level == earlier.rest_level and every position: Position {
    if @frame(position) is not none {
      @level_for(position)
        == if earlier.frame(position) is none {
          @rest_level
        } else {
          Int(earlier.level_for(position))
        }
    }
  }
}

pub spec fn Ring.differs_only_in_levels(self, earlier: Ring) -> Bool {
  @next == earlier.next
    and @newest == earlier.newest
    and @slot_count == earlier.slot_count
    and identical(@pool, earlier.pool)
    and @too_early == earlier.too_early
    and every i, slot in @slots {
      slot.position == earlier.slots[i].position and slot.cell == earlier.slots[i].cell
    }
}
