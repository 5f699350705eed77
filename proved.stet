// Rules about a buffer's whole life. This file is only here for its proofs.
import ./jitter { Buffer, Position }

pub type Event = packet(sequence: u16, samples: List<i16>) | tick

// Returns the positions of the received frames that play, in the order that they do.
pub fn play_through(edit buffer: Buffer, events: [Event]) -> List<Int> {
  // Frames play in order, and so at most once.
  claim every i in 1..result.size { result[i - 1] < result[i] }

  // A frame whose turn has passed never plays, whatever arrives afterward.
  claim every position in result { position >= (old buffer).due() }

  var played = List<Int>(), out = List.filled(buffer.settings.frame_size, i16(0))
  for event in events {
    invariant buffer.due() >= (old buffer).due()
    invariant every position in played { (old buffer).due() <= position < buffer.due() }

    // So each frame that plays is later than all that have.
    invariant every i in 1..played.size { played[i - 1] < played[i] }

    match event {
      :packet(sequence, samples) => _ = buffer.put(sequence, samples) catch _ { continue }
      :tick => if buffer.draw(edit out) is :received(position) { played.push(position) }
    }
  }

  played
}

// Returns whether the frame at a position plays.
pub fn does_play(edit buffer: Buffer, position: Position, events: [Event]) -> Bool {
  spec is_singing = (old buffer).held(position) is some(frame)
    and frame.any(sample => Int(sample).abs() > (old buffer).settings.rest_level)

  // Once singing has been stored, its turn can't pass without it being played.
  claim if is_singing and buffer.due() > position { result }

  var out = List.filled(buffer.settings.frame_size, i16(0))
  for event in events {
    invariant if is_singing { buffer.held(position) == (old buffer).held(position) }

    match event {
      :packet(sequence, samples) => _ = buffer.put(sequence, samples) catch _ { continue }
      :tick => if buffer.draw(edit out) == :received(position) { return true }
    }
  }

  false
}
