// What a simulated singer sings: phrases of random notes, with a breath after each. It's made once
// and sung over and over, so that a rehearsal's time goes on the buffers and not on sines.
import jitter { Settings }
import math { tau }
import random

pub table Part | lowest_hertz: F64 {
  soprano      | 261.6
  alto         | 196.0
  tenor        | 130.8
  bass         | 65.4
}

const phrase_count = 6
const major_scale = [0.0, 2.0, 4.0, 5.0, 7.0, 9.0, 11.0, 12.0]

// The room's noise peaks at this level, which is 55 dB below full scale.
const room_noise = 60

pub type Song {
  frame_size: Int,
  pub readonly samples: List<i16>,

  // Whether each frame has any part of a note, however soft. It owes nothing to the rest level.
  is_sung: List<Bool>,
}

pub fn Song.new(settings: Settings, part: Part, seed: Int) -> Song {
  var rng = random.stream(seed, Int(part))
  var song = Song { frame_size: settings.frame_size, samples: [], is_sung: [] }
  for _ in 0..phrase_count {
    for _ in 0..rng.between(4, 12) {
      semitones = major_scale[rng.below(major_scale.size)]
      hertz = part.lowest_hertz * (2.0).pow(semitones / 12.0)
      loudness = F64(rng.between(1_000, 12_000))
      song.add_note(settings, hertz, loudness, settings.samples_in(250ms * rng.between(1, 4)))

      // Some notes end in a consonant's stop, which is quiet but isn't a rest.
      if rng.below(3) == 0 { song.add_silence(settings.samples_in(60ms)) }
    }

    song.add_silence(settings.samples_in(100ms * rng.between(3, 15)))
  }

  song.add_silence(song.samples.size.round_up(settings.frame_size) - song.samples.size)
  for edit sample in song.samples { sample += i16(rng.between(-room_noise, room_noise)) }
  song
}

fn Song.add_sample(edit self, sample: i16, is_sung: Bool) {
  if @samples.size % @frame_size == 0 { @is_sung.push(false) }
  if is_sung { @is_sung[@is_sung.size - 1] = true }
  @samples.push(sample)
}

fn Song.add_silence(edit self, size: Int) {
  for _ in 0..size { @add_sample(0, false) }
}

// A note has two overtones and a little vibrato, and swells and dies over 15 ms.
fn Song.add_note(edit self, settings: Settings, hertz: F64, loudness: F64, size: Int) {
  rate = F64(settings.sample_rate)
  edge = F64(settings.samples_in(15ms))
  var angle = 0.0
  for at in 0..size {
    angle += tau * hertz * (1.0 + 0.01 * (tau * 5.5 * F64(at) / rate).sin()) / rate
    envelope = min(F64(min(at, size - at)) / edge, 1.0)
    wave = angle.sin() + 0.5 * (2.0 * angle).sin() + 0.25 * (3.0 * angle).sin()
    @add_sample(i16((loudness * envelope * wave).to_int() else panic("a sine is finite")), true)
  }
}

// Where a frame begins in `samples`.
pub fn Song.start_of(self, number: Int) -> Int { number % @is_sung.size * @frame_size }

pub fn Song.frame(self, number: Int) -> [i16] {
  start = @start_of(number)
  @samples[start..start + @frame_size]
}

pub fn Song.has_singing(self, number: Int) -> Bool { @is_sung[number % @is_sung.size] }
