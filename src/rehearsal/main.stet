// Rehearses a choir over simulated links on a simulated clock, and reports how each kind fared.
import cli
import jitter { RoomCheck, Settings }
import random
import unicode
import ./link { Kind }
import ./song { Part, Song }
import ./voice { Fault, Tally, Voice }

// Rehearses a choir over simulated links, and checks every frame that's played.
data Options {
  voices: Count = 36,   // how many singers there are
  minutes: Count = 60,  // how long they rehearse
  seed: Int = 1,        // chooses the songs and the links' troubles
  noisy_rooms: Bool,    // makes the rooms louder than the default rest level
  check_rooms: Bool,    // begins with two seconds of quiet, and fits each voice's rest level
}

type Count = Int where it >= 1

Options is cli.Cli

// The singers take the kinds of link in turn, and each group of them sings one part.
fn rehearse(options: Options) -> List<Voice> {
  settings = Settings {}
  opening = if options.check_rooms { 2s } else { 0s }
  songs = Part.all.map(part => Song.new(settings, part, options.seed, options.noisy_rooms, opening))
  var voices = List.filled_by(options.voices, i => {
    Voice.new(settings, Kind.all[i % Kind.all.size], random.stream(options.seed, songs.size + i))
  })

  if options.check_rooms {
    for edit voice in voices { voice.start_room_check() }
  }

  var out = List.filled(settings.frame_size, i16(0))
  for tick in 0..settings.frames_in(1m * options.minutes) {
    now = settings.time_of(tick).micros()
    for i, edit voice in voices {
      voice.tick(songs[i / Kind.all.size % songs.size], now, edit out)
    }
  }

  voices
}

fn row(kind: Kind, tallies: [Tally]) -> List<Text> {
  sent = F64(tallies.sum(tally => tally.sent))
  ticks = F64(tallies.sum(tally => tally.ticks))
  delay_ms = F64(tallies.sum(tally => tally.total_delay.ms())) / ticks
  counts = [
    tallies.sum(tally => tally.played),
    tallies.sum(tally => tally.concealed),
    tallies.sum(tally => tally.lost),
    tallies.sum(tally => tally.late),
    tallies.sum(tally => tally.too_early),
    tallies.sum(tally => tally.repeated),
    tallies.sum(tally => tally.stretched),
    tallies.sum(tally => tally.trimmed),
  ]

  var cells: List<Text> = [kind.name, "{tallies.size}", "{delay_ms.to_fixed(1)} ms"]
  for count in counts { cells.push("{(100.0 * F64(count) / sent).to_fixed(2)}%") }
  cells
}

fn describe(check: RoomCheck) -> Text {
  match check {
    :no_check => "not checked"
    :listening => "still listening"
    :succeeded(_, level) => "set to {level}"
    :silent => "silent"
    :too_loud(_, _) => "too loud"
    :too_few_frames => "with too few frames"
  }
}

// Says how many voices' checks ended in each way.
fn check_summary(voices: [Voice]) -> Text {
  var counts = Map<Text, Int>()
  for voice in voices { counts.increment(describe(voice.room_check())) }
  counts.map((outcome, count) => "{count} {outcome}").join(", ")
}

fn main() -> u8 {
  options = cli.read<Options>("rehearsal") catch e { return cli.report(e) }
  voices = rehearse(options) catch fault {
    Log.line("a rule was broken: {fault}")
    return 1
  }

  headings = "link voices delay played concealed lost late early repeated stretched trimmed"
  var rows: List<List<Text>> = [headings.words().map(word => copy word)]
  for kind in Kind.all {
    tallies = voices.filter_map(voice => if voice.kind == kind { voice.totals() } else { none })
    if not tallies.is_empty() { rows.push(row(kind, tallies)) }
  }

  alignments = List.filled_by(rows[0].size, i => if i == 0 { unicode.Align.left } else { :right })
  Console.print(unicode.format_table(rows, alignments).trim_end())
  if options.check_rooms { Console.print("Room checks: {check_summary(voices)}.") }
  packets = voices.sum(voice => voice.totals().sent).with_commas()
  Console.print("{packets} packets. Frames played in order and as sung, and no singing was cut.")
  0
}
