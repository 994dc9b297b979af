// carriage [JOURNEY] [-o FILE] [--until HH:MM] [--follow CARRIAGE]... [--log]
must only panic explicitly

import cli
import io
import system
import ./clock
import ./conductor
import ./ending
import ./framing
import ./halftone
import ./logbook
import ./opening
import ./page
import ./parser
import ./travel
import ./view { View }

// Runs a night train through its countries, and draws the journey as an SVG.
data Options {
  journey: cli.FileOrDash?,  // the program to run (default: standard input)
  out: cli.File?,  // save the picture or the log here instead of printing it
  until: cli.AnyText?,  // show the night so far, up to a time from 21:00 to 06:00
  follow: List<cli.AnyText>,  // pick out a carriage, by its number in the timetable or its name
  log: Bool,  // in place of the picture, count the dots that each move shows and has hidden
}

Options is cli.Cli {
  journey as "JOURNEY",
  out as "-o --out FILE",
  until as "--until HH:MM",
  follow as "--follow CARRIAGE"
}

const mistake_code: u8 = 1
const trouble_code: u8 = 2

// Standard input has no name, and may be a pipe, so its file is known by what it holds.
fn is_the_input(out: Path, input: Path?, written: [u8]) -> Bool {
  if input is some(path) { return io.is_same_file(path, out) }
  found = io.stat(out) else return false
  found.kind == :file and 0 < found.size == written.size and io.read(out) == written
}

// The input may have come from this file unseen, or -o may be a slip. A pipe or a device is never
// read, and a file only as far as its first word, since it may be of any size.
fn begins_like_a_journey(out: Path) -> Bool {
  found = io.stat(out) else return false
  if found.kind != :file or found.size == 0 { return false }
  var file = io.reader(out), wanted = 1
  loop {
    is_whole = file.fill(wanted) < wanted
    if opening.begins_a_journey(file.buffered(), is_whole) is some(answer) { return answer }
    wanted = 2 * file.buffered().size
  }
}

// A LogLine would leave a plain word unquoted, and escape what a carriage's name may well hold.
fn quoted(typed: cli.AnyText) -> LogLine { system.unquoted_line("\"{typed.text()}\"") }

fn refuse(reason: LogLine) -> u8 { cli.report(cli.invalid("carriage", reason)) }

fn run(options: Options) -> u8 {
  // A program with a mistake gets its note, and nothing is printed or saved.
  claim before io.save_or_print(_, _) { parser.parse returned _ }
  claim never uses files except [files.read, io.save_or_print]
  claim never uses Stdout except [io.save_or_print, cli.report]
  claim after parser.parse(_) failed _ { conductor.note called and io.print_error called }
  claim if parser.parse failed { succeeds and result == mistake_code }

  // Nothing is saved without a look at the file that it would replace.
  claim before io.save_or_print(target, _) {
    if target is some(file) { begins_like_a_journey(file) returned false }
  }

  until = match options.until {
    some(time) => clock.parse(time.text()) else return refuse(
      "--until takes a time from 21:00 to 06:00, as HH:MM, and not {quoted(time)}"
    )
    none => clock.night_minutes
  }

  input = options.journey?.path()
  out = options.out?.path()
  written = io.reader_or_stdin(input).read_all()
  if out is some(path) {
    if is_the_input(path, input, written) { return refuse("--out would overwrite the journey") }
    if begins_like_a_journey(path) {
      return refuse("--out would overwrite a file that begins like a journey")
    }
  }

  source = opening.source_of(written)
  name = if input is some(path) { "{path}" } else { "(standard input)" }
  journey = parser.parse(source) catch mistake {
    io.print_error(conductor.note(name, source, mistake))
    return mistake_code
  }

  var followed = Set<Int>()
  for wanted in options.follow {
    found = view.positions_of(wanted.text(), journey.train)
    if found.is_empty() {
      return refuse("--follow: this train has no carriage {quoted(wanted)}")
    }

    followed.add_all(found)
  }

  moves = travel.moves(journey)
  plate = halftone.print(moves)
  chosen = View { until, followed }
  if options.log {
    log = logbook.of(moves, plate, journey.train.size, chosen)
    io.save_or_print(out, add => log.write(journey, add))
  } else {
    svg = page.svg(journey, plate, chosen)
    io.save_or_print(out, add => add(svg))
  }

  if ending.hider(plate, moves[moves.size - 1]) is some(turn) {
    io.print_error(conductor.hidden_ending(journey, turn))
  }

  if framing.better_departure(journey.departure, moves) is some(better) {
    io.print_error(conductor.off_the_sheet(better))
  }

  0
}

fn main() -> u8 {
  options = cli.read<Options>("carriage") catch e { return cli.report(e) }
  run(options) catch e { io.report(trouble_code, "carriage: {e}") }
}
