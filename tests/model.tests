// Compares the buffer with a model of its rules, which has no ring and whose numbers never wrap.
// When to retune is up to the buffer, so the model only says whether each move was allowed.
import jitter { Arrival, Buffer, Drawn, Settings }
import random
import ./changing { ChangingLink }

// Frames of 25 ms, so a rest takes four of them, a fade two, and the starting delay is one.
const settings = Settings { sample_rate: 8_000, frame_size: 200, slot_count: 8, rest_level: 100 }

type Model {
  due: Int,
  held: Map<Int, i16> = Map(),   // Every sample of a frame is the same, so one stands for it.
  ever_taken: Set<Int> = Set(),  // The frames that have been stored or late.
  too_early: Set<Int> = Set(),
  quiet_frames: Int = 0,
  gap_frames: Int = 2,
  trims: Int = 0,
  stretches: Int = 0,
  jumps: Int = 0,
}

fn Model.put(edit self, edit buffer: Buffer, number: Int, level: i16) {
  arrival: Arrival = buffer.put(u16.wrap(number), [level; 200])
  if number >= @due + 8 and arrival == :stored {
    expect @held.is_empty() and @gap_frames >= 2
    @due = number - 1
    @jumps += 1
  }

  if number < @due {
    expect arrival == :late or (arrival == :duplicate and @ever_taken.has(number))
    @ever_taken.add(number)
  } else if number >= @due + 8 {
    expect arrival == :too_early
    @too_early.add(number)
  } else if @held.has(number) {
    expect arrival == :duplicate
  } else {
    expect arrival == :stored
    @held[number] = level
    @ever_taken.add(number)
  }
}

fn Model.draw(edit self, edit buffer: Buffer) {
  var out = [i16(0); 200]
  drawn: Drawn = buffer.draw(edit out)
  expect drawn != :waiting
  match drawn {
    :received(number) => {
      blended = if @gap_frames > 0 or not @held.has(@due) { 8 } else { 0 }
      @pass_over_to(number)
      level = @held.swap_remove(number) else panic("frame {number} played, and wasn't held")
      expect out[blended..].all(sample => sample == level)
      @quiet_frames = if level.abs() <= 100 { @quiet_frames + 1 } else { 0 }
      @gap_frames = 0
    }
    :concealed(number) => {
      @pass_over_to(number)
      expect not @held.has(number)
      @gap_frames += 1
    }
    :stretched | :waiting => {
      expect @quiet_frames >= 4 or @gap_frames >= 2
      @gap_frames += 1
      @stretches += 1
    }
  }
}

fn Model.pass_over_to(edit self, number: Int) {
  expect number >= @due
  for skipped in @due..number {
    if @held.swap_remove(skipped) is some(level) {
      expect level.abs() <= 100 and @quiet_frames >= 4
      @trims += 1
    } else {
      expect @too_early.has(skipped)
    }
  }

  @due = number + 1
}

// Starts a stream a little before the wrap. The first packet's position is 65,536 plus its number.
fn start(edit buffer: Buffer, before_wrap: u8) -> Model {
  first = 2 * 65_536 - 1 - Int(before_wrap)
  var model = Model { due: first - 1 }
  model.put(edit buffer, first, 5_000)
  model
}

// A packet's number is given by how far it's ahead of the frame that's due.
type Step = near(Near, level: i16) | anywhere(i16, level: i16) | rest(Near) | draw(Near)
type Near = Int where -3 <= it <= 12

test "any packets at all, in any order, agree with the model" (steps: List<Step>, at: u8) {
  var buffer = Buffer.new(settings), model = start(edit buffer, at % 16)
  for step in steps {
    match step {
      :near(ahead, level) => model.put(edit buffer, model.due + ahead, level)
      :anywhere(ahead, level) => model.put(edit buffer, model.due + ahead, level)
      :rest(frames) => for ahead in 0..frames { model.put(edit buffer, model.due + ahead, 100) }
      :draw(frames) => for _ in 0..frames { model.draw(edit buffer) }
    }
  }
}

// Generated steps are too few to move the estimate, so this is a long run over a link that keeps
// changing its delay and its jitter.
fn long_run(seed: Int, ticks: Int) -> Model {
  var rng = random.new(seed), buffer = Buffer.new(settings), model = start(edit buffer, 200)
  var link = ChangingLink<(Int, i16)>.new(ticks_per_change: 60, delays: 16, spreads: 5)
  var is_singing = true
  first = model.due + 2
  for tick in 0..ticks {
    if rng.below(12) == 0 { is_singing = not is_singing }
    link.advance(edit rng)
    level = i16(if is_singing { rng.between(101, 30_000) } else { rng.between(-100, 100) })
    copies = [0, 1, 1, 1, 1, 1, 1, 2, 2, 3][rng.below(10)]
    for _ in 0..copies { link.send((first + tick, level), edit rng) }
    for (number, sample) in link.receive() { model.put(edit buffer, number, sample) }
    model.draw(edit buffer)
  }

  model
}

test "a changeable link agrees with the model" (seed: Int) { _ = long_run(seed, 600) }

test "the long run does reach every kind of retuning" {
  model = long_run(1, 10_000)
  expect model.trims > 10 and model.stretches > 10 and model.jumps > 1
}
