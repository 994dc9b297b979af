// carriage [JOURNEY] [-o FILE] [--until HH:MM] [--follow CARRIAGE]... [--log]
must only panic explicitly

import cli
import io
import system
import ./clock { Minutes }
import ./conductor
import ./last_stroke
import ./framing
import ./halftone { Plate }
import ./journey { Carriage, Journey }
import ./logbook
import ./opening
import ./page
import ./parser
import ./travel { Move }
import ./view { View }

// Runs a night train through its countries, and draws the journey as an SVG.
data Options {
  journey: cli.FileOrDash?,  // the program to run (default: standard input)
  out: cli.File?,  // save the picture or the log here instead of printing it
  until: cli.AnyText?,  // show the night so far, up to a time from 21:00 to 06:00
  follow: List<cli.AnyText>,  // pick out a carriage, by its number in the timetable or its name
  log: Bool,  // in place of the picture, count the dots that each move shows and has hidden
}

Options is cli.Cli {
  journey as "JOURNEY",
  out as "-o --out FILE",
  until as "--until HH:MM",
  follow as "--follow CARRIAGE"
}

const mistake_code: u8 = 1
const trouble_code: u8 = 2

fn refusal(reason: LogLine) -> cli.Error { cli.invalid("carriage", reason) }

// A LogLine would leave a plain word unquoted, and escape what a carriage's name may well hold.
fn quoted(typed: cli.AnyText) -> LogLine { system.unquoted_line("\"{typed.text()}\"") }

fn time_to_stop(until: cli.AnyText?) -> Minutes {
  time = until else return clock.night_minutes
  clock.parse(time.text())
    else fail refusal("--until takes a time from 21:00 to 06:00, as HH:MM, and not {quoted(time)}")
}

// The program's bytes, and the file that they came from, unless that was standard input.
data Input { path: Path?, written: List<u8> }

fn Input.read(file: cli.FileOrDash?) -> Input {
  path = file?.path()
  Input { path, written: io.reader_or_stdin(path).read_all() }
}

fn Input.name(self) -> Text {
  if @path is some(path) { "{path}" } else { "(standard input)" }
}

// Fails if saving to `out` could lose a journey, whether that's the input or another.
fn guard_saving(out: Path, input: Input) {
  claim if opening.verdict returned :journey { fails }

  is_the_input = refusal("--out would overwrite the journey")
  if input.path is some(path) and io.is_same_file(path, out) { fail is_the_input }

  // A pipe or a device is never read.
  found = io.stat(out) else return
  if found.kind != :file or found.size == 0 { return }

  // Standard input has no name, and may be a pipe, so its file is known by what it holds.
  if input.path is none and found.size == input.written.size and io.read(out) == input.written {
    fail is_the_input
  }

  // The input may have come from this file unseen, or -o may be a slip. The file may be of any
  // size, so it's only read as far as its first word.
  var file = io.reader(out), wanted = 1
  loop {
    is_whole = file.fill(wanted) < wanted
    match opening.verdict(file.buffered(), is_whole) {
      :journey => fail refusal("--out would overwrite a file that begins like a journey")
      :something_else => return
      :too_soon => wanted = 2 * file.buffered().size
    }
  }
}

fn positions_to_follow(follow: [cli.AnyText], train: [Carriage]) -> Set<Int> {
  var followed = Set<Int>()
  for wanted in follow {
    found = view.positions_of(wanted.text(), train)
    if found.is_empty() {
      fail refusal("--follow: this train has no carriage {quoted(wanted)}")
    }

    followed.add_all(found)
  }

  followed
}

// The conductor's words are about the whole night, whatever the view.
fn comment_on(journey: Journey, moves: [Move], plate: Plate) {
  require moves.size > 0

  if last_stroke.hider(plate, moves[moves.size - 1]) is some(turn) {
    io.print_error(conductor.hidden_ending(journey, turn))
  }

  if framing.better_departure(journey.departure, moves) is some(better) {
    io.print_error(conductor.off_the_sheet(better))
  }
}

fn run(options: Options) -> u8 {
  // A program with a mistake gets its note, and nothing is printed or saved.
  claim before io.save_or_print(_, _) { parser.parse returned _ }
  claim never uses files except [files.read, io.save_or_print]
  claim never uses Stdout except [io.save_or_print]
  claim after parser.parse(_) failed _ { conductor.note called and io.print_error called }
  claim if parser.parse failed { succeeds and result == mistake_code }

  // Nothing is saved without a look at the file that it would replace.
  claim before io.save_or_print(target, _) {
    if target is some(file) { guard_saving(out: file) returned _ }
  }

  until = time_to_stop(options.until)
  input = Input.read(options.journey)
  out = options.out?.path()
  if out is some(path) { guard_saving(path, input) }

  name = input.name()
  source = opening.source_of(input.written)
  journey = parser.parse(source) catch mistake {
    io.print_error(conductor.note(name, source, mistake))
    return mistake_code
  }

  chosen = View { until, followed: positions_to_follow(options.follow, journey.train) }
  moves = travel.moves(journey)
  plate = halftone.print(moves)
  if options.log {
    log = logbook.of(moves, plate, journey.train.size, chosen)
    io.save_or_print(out, add => log.write(journey, add))
  } else {
    svg = page.svg(journey, plate, chosen)
    io.save_or_print(out, add => add(svg))
  }

  comment_on(journey, moves, plate)
  0
}

fn main() -> u8 {
  run(cli.read<Options>("carriage")) catch e {
    match e {
      cli.Error(refused) => cli.report(refused)
      io.Error(trouble) => io.report(trouble_code, "carriage: {trouble}")
    }
  }
}
