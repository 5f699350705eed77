// One singer, their link and their buffer, with a listener who checks all that's played.
import jitter { Buffer, Drawn, RoomCheck, Settings }
import random
import ./link { Kind, Link }
import ./song { Song, softest_note }

// Times are microseconds. A singer's clock counts in nanoseconds, so that it can drift.
const nanos_per_micro = 1_000

// A singer's sound card runs fast or slow by up to this many parts in a million.
const worst_drift = 100

pub data Tally {
  sent: Int = 0,
  lost: Int = 0,
  late: Int = 0,
  repeated: Int = 0,
  too_early: Int = 0,
  played: Int = 0,
  concealed: Int = 0,
  stretched: Int = 0,
  trimmed: Int = 0,

  // The buffer's delay, added up over every tick.
  total_delay: Duration = 0s,
  ticks: Int = 0,
}

// A rule that the buffer broke, and the number of the frame.
pub type Fault = out_of_order(Int) | wrong_samples(Int) | singing_cut(Int)

pub type Voice {
  pub readonly kind: Kind,
  link: Link,
  buffer: Buffer,
  first_sequence: u16,
  frame_nanos: Int,
  join_size: Int,

  // The position that the buffer gives to the singer's frame 0, once it has drawn anything.
  origin: Int? = none,

  // The number of the frame whose turn should be next.
  due: Int = 0,

  // The last frame that was stored in each of the buffer's slots, and the furthest that has come
  // from beyond them.
  stored: List<Int>,
  furthest_overflow: Int? = none,
  tally: Tally = Tally {},
}

pub fn Voice.new(settings: Settings, kind: Kind, take rng: random.Rng) -> Voice {
  drift = rng.between(-worst_drift, worst_drift)
  Voice {
    kind,
    first_sequence: u16.wrap(rng.next()),
    frame_nanos: settings.frame_size * 1_000 * (1_000_000 + drift) / settings.sample_rate,
    join_size: min(settings.samples_in(1ms), settings.frame_size),
    link: Link.new(kind, rng),
    buffer: Buffer.new(settings),
    stored: List.filled(settings.slot_count, -1),
  }
}

pub fn Voice.totals(self) -> Tally { Tally { ..@tally, lost: @link.lost } }

pub fn Voice.start_room_check(edit self) { @buffer.start_room_check(softest_note) }

pub fn Voice.room_check(self) -> RoomCheck { @buffer.room_check() }

// Sends and delivers all that's due by now, and then draws a frame.
pub fn Voice.tick(edit self, song: Song, now: Int, edit out: [i16]) {
  while @tally.sent * @frame_nanos <= now * nanos_per_micro {
    @link.send(@tally.sent, @tally.sent * @frame_nanos / nanos_per_micro)
    @tally.sent += 1
  }

  while @link.receive(now) is some(number) { @deliver(song, number) }

  @listen(song, @buffer.draw(edit out), out)
  @tally.total_delay += @buffer.delay()
  @tally.ticks += 1
}

fn Voice.deliver(edit self, song: Song, number: Int) {
  if number - @due >= @stored.size {
    @furthest_overflow = max(@furthest_overflow else number, number)
  }

  sequence = @first_sequence +% u16.wrap(number)
  arrival = @buffer.put(sequence, song.frame(number)) catch e { panic("{e}") }
  match arrival {
    :stored => @stored[@slot_of(number)] = number
    :duplicate => @tally.repeated += 1
    :late => @tally.late += 1
    :too_early => @tally.too_early += 1
  }
}

fn Voice.slot_of(self, number: Int) -> Int { number & (@stored.size - 1) }

// With no rests, a fast clock fills the ring. What never got into it then is lost, and isn't cut.
fn Voice.has_overflowed(self, number: Int) -> Bool {
  @furthest_overflow is some(furthest)
    and number <= furthest
    and @stored[@slot_of(number)] != number
}

fn Voice.listen(edit self, song: Song, drawn: Drawn, out: [i16]) {
  match drawn {
    :received(position) => {
      number = @take_turn(song, position)

      // A frame's start is blended with a gap that came before it.
      if number < 0 or out[@join_size..] != song.frame(number)[@join_size..] {
        fail Fault.wrong_samples(number)
      }

      @tally.played += 1
    }
    :concealed(position) => if @take_turn(song, position) >= 0 { @tally.concealed += 1 }
    :stretched => @tally.stretched += 1
    :waiting => {}
  }
}

// Checks that a frame may have its turn now, and returns its number.
fn Voice.take_turn(edit self, song: Song, position: Int) -> Int {
  origin = @origin else {
    @due = Int(i16.wrap(u16.wrap(position) -% @first_sequence))
    @origin = position - @due
    position - @due
  }

  number = position - origin
  if number < @due { fail Fault.out_of_order(number) }
  for skipped in @due..number {
    if @has_overflowed(skipped) { continue }
    if song.has_singing(skipped) { fail Fault.singing_cut(skipped) }
    @tally.trimmed += 1
  }

  @due = number + 1
  number
}
