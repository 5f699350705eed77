// What a buffer has to know about the audio that it will carry.
import ./ring { SlotCount }

// From a telephone's rate to a studio's highest.
pub type SampleRate = Int where 8_000 <= it <= 384_000

// No UDP packet has room for more samples than this.
pub type FrameSize = Int where 1 <= it <= 32_768

pub type RestLevel = Int where 0 <= it <= 32_767

// The most delay that a caller will put up with, in milliseconds.
pub type DelayLimit = Int where 1 <= it <= 60_000

pub data Settings {
  sample_rate: SampleRate = 48_000,

  // The samples in each packet, and in each frame that's drawn.
  frame_size: FrameSize = 128,

  // The frames that the ring holds. The buffer aims for a delay of at most half of this.
  slot_count: SlotCount = 128,

  // The level that a buffer begins with. A frame has singing in it if any sample is further from 0.
  // It should be above the room's noise and below the softest note. The default is 48 dB below full
  // scale.
  rest_level: RestLevel = 128,
}

// The whole number of samples that lasts at least this long.
pub fn Settings.samples_in(self, span: Duration) -> Int {
  (span.micros() * @sample_rate).ceil_div(1_000_000)
}

// The whole number of frames that lasts at least this long.
pub fn Settings.frames_in(self, span: Duration) -> Int { @samples_in(span).ceil_div(@frame_size) }

pub fn Settings.time_of(self, frames: Int) -> Duration { 1s * frames * @frame_size / @sample_rate }

// The whole microseconds that some frames last.
internal spec fn Settings.micros_in(self, frames: Int) -> Int {
  opaque

  frames * @frame_size * 1_000_000 / @sample_rate
}

// The most frames that the buffer chooses to hold a packet for. The other half of the ring is room
// for packets that come sooner than expected.
internal fn Settings.longest_delay(self) -> Int { @slot_count / 2 }

// How many frames the first packet waits, before anything is known about the link.
internal fn Settings.starting_delay(self) -> Int {
  claim never panics
  claim 1 <= result <= @slot_count / 2
  claim result == min(@sample_rate.ceil_div(50).ceil_div(@frame_size), @slot_count / 2)

  min(@frames_in(20ms), @longest_delay())
}

// How many frames a delay limit counts as.
internal fn Settings.frames_allowed_by(self, limit: DelayLimit) -> Int {
  claim never panics
  claim result >= 1 and limit * @sample_rate < (result + 1) * @frame_size * 1_000
  claim result == 1 or result * @frame_size * 1_000 <= limit * @sample_rate
  claim every frames in 0..=result {
    @micros_in(frames) <= max(1_000 * limit, @frame_size * 1_000_000 / @sample_rate)
  }

  max(limit * @sample_rate / (1_000 * @frame_size), 1)
}
