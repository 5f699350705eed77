// The memory for one voice's frames, and the record of what was played last.
//
// A frame stays in one cell from its arrival until it has dropped out of that record, so playing it
// copies nothing but the output. The cell that was freed last is used first, so a voice keeps to
// the few cells that its delay needs, and a whole choir's stay in the processor's cache.
import ./frames { copy_frame, stays_within }

// The largest ring and the longest history come to 41,984 cells.
pub type Cell = u16

pub type Pool {
  samples: List<i16>,

  // First the history, which is a ring that begins at `oldest`, and then a stack of the spare
  // cells, which ends at `top`.
  cells: List<Cell>,
  pub readonly history_frames: Cell,
  oldest: Cell = 0,
  top: Cell,
  pub readonly frame_size: u16,
} where oldest < history_frames <= top <= cells.size <= 65_535 and frame_size >= 1
  claim @samples.size == @cells.size * @frame_size
  claim every i in 0..@top { @cells[i] < @cells.size }

  // No cell is spare twice, or spare and in the history.
  claim every i in 0..@top {
    every j in 0..i { @cells[i] != @cells[j] }
  }

// How many cells can be lent at once, and how many are.
pub spec fn Pool.capacity(self) -> Int { @cells.size - @history_frames }
pub spec fn Pool.lent_count(self) -> Int { @cells.size - @top }

// How many samples the history holds.
pub spec fn Pool.history_size(self) -> Int { Int(@history_frames) * Int(@frame_size) }

// A frame of the history, where the newest has an age of 0.
pub spec fn Pool.played(self, age: Int) -> [i16] {
  opaque

  index = Int(@oldest) - 1 - age
  if 0 <= age < @history_frames {
    @frame(@cells[if index < 0 { index + @history_frames } else { index }])
  } else {
    []
  }
}

// Whether the newest frames of the history are all within a level.
pub spec fn Pool.has_played_within(self, level: Int, frames: Int) -> Bool {
  every age in 0..min(frames, Int(@history_frames)) { stays_within(@played(age), level) }
}

// Whether the history is as it was in an earlier pool.
pub spec fn Pool.has_same_history(self, earlier: Pool) -> Bool {
  every age in 0..@history_frames { @played(age) == earlier.played(age) }
}

// Whether the history is an earlier pool's, with a frame added and the oldest forgotten.
pub spec fn Pool.has_added(self, frame: [i16], earlier: Pool) -> Bool {
  @played(0) == frame
    and every age in 1..@history_frames { @played(age) == earlier.played(age - 1) }
}

// Whether a cell is the caller's, so that the pool won't write to it.
pub spec fn Pool.has_lent(self, cell: Cell) -> Bool {
  cell < @cells.size and every i in 0..@top { @cells[i] != cell }
}

// Whether a cell that an earlier pool had lent is still lent, with the same frame in it.
pub spec fn Pool.has_kept(self, cell: Cell, earlier: Pool) -> Bool {
  if earlier.has_lent(cell) {
    @has_lent(cell) and @frame(cell) == earlier.frame(cell)
  } else {
    true
  }
}

// Makes a pool whose history is silent.
pub fn Pool.new(frame_size: Size, history_frames: Size, spare_frames: Size) -> Pool {
  require 1 <= frame_size <= 65_535, history_frames >= 1, history_frames + spare_frames <= 65_535

  claim never panics
  claim result.capacity() == spare_frames and result.lent_count() == 0
  claim result.has_played_within(0, history_frames)

  count = history_frames + spare_frames
  Pool {
    samples: List.filled(count * frame_size, i16(0)),
    cells: List.filled_by(count, i => {
      u16(if i < history_frames { i } else { count - 1 - (i - history_frames) })
    }),
    history_frames: u16(history_frames),
    top: u16(count),
    frame_size: u16(frame_size),
  }
}

pub inline fn Pool.frame(self, cell: Cell) -> [i16] {
  proved require cell < @cells.size

  claim never panics

  start = Int(cell) * Int(@frame_size)
  @samples[start..start + @frame_size]
}

inline fn Pool.write(edit self, cell: Cell, frame: [i16]) {
  claim @frame(cell) == frame
  claim every other: Cell {
    if other != cell and other < @cells.size { @frame(other) == (old self).frame(other) }
  }

  start = Int(cell) * Int(@frame_size)
  copy_frame(frame, edit @samples[start..start + @frame_size])
}

// Copies a frame into a spare cell, which is the caller's until it's released or retired.
pub inline fn Pool.add(edit self, frame: [i16]) -> Cell {
  require @top > @history_frames
  proved require @lent_count() < @capacity()

  claim @lent_count() == (old self).lent_count() + 1 and @has_same_history(old self)
  claim not (old self).has_lent(result) and @has_lent(result) and @frame(result) == frame
  claim every other: Cell { @has_kept(other, old self) }

  @top -= 1
  cell = @cells[@top]
  @write(cell, frame)
  cell
}

pub inline fn Pool.release(edit self, cell: Cell) {
  proved require @has_lent(cell) and @lent_count() > 0

  claim @lent_count() == (old self).lent_count() - 1 and @has_same_history(old self)
  claim every other: Cell { other == cell or @has_kept(other, old self) }

  @cells[@top] = cell
  @top += 1
}

// Makes a cell's frame the newest in the history.
pub inline fn Pool.retire(edit self, cell: Cell) {
  proved require @has_lent(cell) and @lent_count() > 0

  claim @lent_count() == (old self).lent_count() - 1
  claim @has_added((old self).frame(cell), old self)
  claim every other: Cell { other == cell or @has_kept(other, old self) }

  @release(replace(edit @cells[@oldest], cell))
  @age()
}

// Copies a frame that has no cell into the history.
pub inline fn Pool.remember(edit self, frame: [i16]) {
  claim @has_added(frame, old self)
  claim every cell: Cell { @has_kept(cell, old self) }

  @write(@cells[@oldest], frame)
  @age()
}

inline fn Pool.age(edit self) {
  @oldest = if @oldest + 1 == @history_frames { 0 } else { @oldest + 1 }
}

// Copies out the history, from its oldest sample to its newest.
pub inline fn Pool.recall(self, edit past: [i16]) {
  require past.size == Int(@history_frames) * Int(@frame_size)

  claim never panics
  claim every level: Size {
    if @has_played_within(level, @history_frames) { stays_within(past, level) }
  }

  var index = @oldest
  for done in 0..Int(@history_frames) {
    invariant index
      == @oldest + done - if @oldest + done < @history_frames { 0 } else { Int(@history_frames) }
    invariant every level: Size {
      if @has_played_within(level, @history_frames) {
        stays_within(past[..done * @frame_size], level)
      }
    }

    prove @played(@history_frames - 1 - done) == @frame(@cells[index])
    start = done * @frame_size
    copy_frame(@frame(@cells[index]), edit past[start..start + @frame_size])
    index = if index + 1 == @history_frames { 0 } else { index + 1 }
  }
}
