// What a simulated singer sings: phrases of random notes, with a breath after each. It's made once
// and sung over and over, so that a rehearsal's time goes on the buffers and not on sines.
import jitter { Settings }
import math { tau }
import random

// In a noisy rehearsal, each part's rooms have their own noise, which peaks above the default rest
// level.
pub table Part | lowest_hertz: F64 | noisy_room: Int {
  soprano      | 261.6             | 300
  alto         | 196.0             | 260
  tenor        | 130.8             | 220
  bass         | 65.4              | 180
}

const phrase_count = 6
const major_scale = [0.0, 2.0, 4.0, 5.0, 7.0, 9.0, 11.0, 12.0]

// A quiet room's noise peaks at this level, which is 55 dB below full scale.
const quiet_room = 60

// The least loudness that a note is given, which is somewhat below its peak.
pub const softest_note = 1_000

pub type Song {
  frame_size: Int,

  // The frames of quiet at the start, which aren't sung again with the rest.
  opening_frames: Int,
  pub readonly samples: List<i16>,

  // Whether each frame has any part of a note, however soft. It owes nothing to the rest level.
  is_sung: List<Bool>,
}

pub fn Song.new(
  settings: Settings,
  part: Part,
  seed: Int,
  is_noisy: Bool = false,
  opening: Duration = 0s,
) -> Song {
  var rng = random.stream(seed, Int(part))
  opening_frames = settings.frames_in(opening)
  var song = Song { frame_size: settings.frame_size, opening_frames, samples: [], is_sung: [] }
  song.add_silence(opening_frames * settings.frame_size)
  for _ in 0..phrase_count {
    for _ in 0..rng.between(4, 12) {
      semitones = major_scale[rng.below(major_scale.size)]
      hertz = part.lowest_hertz * (2.0).pow(semitones / 12.0)
      loudness = F64(rng.between(softest_note, 12_000))
      song.add_note(settings, hertz, loudness, settings.samples_in(250ms * rng.between(1, 4)))

      // Some notes end in a consonant's stop, which is quiet but isn't a rest.
      if rng.below(3) == 0 { song.add_silence(settings.samples_in(60ms)) }
    }

    song.add_silence(settings.samples_in(100ms * rng.between(3, 15)))
  }

  song.add_silence(song.samples.size.round_up(settings.frame_size) - song.samples.size)
  room_noise = if is_noisy { part.noisy_room } else { quiet_room }
  for edit sample in song.samples { sample += i16(rng.between(-room_noise, room_noise)) }
  song
}

fn Song.add_sample(edit self, sample: i16, is_sung: Bool) {
  if @samples.size % @frame_size == 0 { @is_sung.push(false) }
  if is_sung { @is_sung[@is_sung.size - 1] = true }
  @samples.push(sample)
}

fn Song.add_silence(edit self, size: Int) {
  for _ in 0..size { @add_sample(0, false) }
}

// A note has two overtones and a little vibrato, and swells and dies over 15 ms.
fn Song.add_note(edit self, settings: Settings, hertz: F64, loudness: F64, size: Int) {
  rate = F64(settings.sample_rate)
  edge = F64(settings.samples_in(15ms))
  var angle = 0.0
  for at in 0..size {
    angle += tau * hertz * (1.0 + 0.01 * (tau * 5.5 * F64(at) / rate).sin()) / rate
    envelope = min(F64(min(at, size - at)) / edge, 1.0)
    wave = angle.sin() + 0.5 * (2.0 * angle).sin() + 0.25 * (3.0 * angle).sin()
    @add_sample(i16((loudness * envelope * wave).to_int() else panic("a sine is finite")), true)
  }
}

// Which of the song's frames is sent with this number.
fn Song.index_of(self, number: Int) -> Int {
  if number < @opening_frames { return number }
  @opening_frames + (number - @opening_frames) % (@is_sung.size - @opening_frames)
}

// Where a frame begins in `samples`.
pub fn Song.start_of(self, number: Int) -> Int { @index_of(number) * @frame_size }

pub fn Song.frame(self, number: Int) -> [i16] {
  start = @start_of(number)
  @samples[start..start + @frame_size]
}

pub fn Song.has_singing(self, number: Int) -> Bool { @is_sung[@index_of(number)] }
