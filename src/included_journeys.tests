// The journeys in journeys/, the edits that they suggest, and the README's first journey.
import server/scenarios { CommandResult, run_command }
import ./framing
import ./halftone
import ./main { with_tool }
import ./parser
import ./travel

const journeys = embed "../journeys/"

fn last_stroke_dots(source: Str) -> Int {
  journey = parser.parse(source)
  var count = 0
  halftone.each_dot(travel.moves(journey), (_, _, dot) => {
    if dot.leg == journey.train.size - 1 { count += 1 }
  })

  count
}

test "each included journey fits the sheet, and ends in a stroke that can be seen" {
  expect journeys.size >= 6
  source = journeys[each(0..journeys.size)].1.utf8_lossy()
  journey = parser.parse(source)
  expect framing.better_departure(journey.departure, travel.moves(journey)) is none
  expect last_stroke_dots(source) >= 8
}

const dandelion: [u8] = embed "../journeys/dandelion.train"

test "the edits that the dandelion suggests keep its ending in sight, alone or together" {
  source = dandelion.utf8_lossy()
  [_, turn, _, bend, _] = source.lines()[1].split('`').list() else panic("it suggests two edits")
  edited = source
    .replace("turns 23", each("turns 23", turn))
    .replace("long 130 bend 40", "long 130 {each("bend 40", bend)}")
  expect last_stroke_dots(edited) >= 8
}

const ammonite: [u8] = embed "../journeys/ammonite.train"

test "the ammonite is as if written out, and the edit that it suggests bends the whole coil"
    with scenarios {
  source = ammonite.utf8_lossy()
  expect source.count("bend 7") == 1 and source.count("dining like \"Whorl\"") == 10

  suggested = source.lines()[1].split('`').get(1) else panic("it suggests an edit")
  bend = each("bend 7", suggested)
  edited = source.replace("bend 7", bend)
  written_out = edited.replace("like \"Whorl\"", "long 25 {bend}")
  expect last_stroke_dots(edited) >= 8

  options = each("", "--log", "--follow Whorl --until 01:30")
  with_tool(() => {
    stdout = run_command(options, input: written_out).stdout
    expect run_command(options, input: edited) == CommandResult { stdout }
  })
}

const readme: [u8] = embed "../README.md"

test "the README's first journey runs as shown, with no word from the conductor" with scenarios {
  text = readme.utf8_lossy()
  source = text.cut_text("`garden.train`:").1?.cut_text("Then build").0 else panic("it's there")
  expect last_stroke_dots(source) >= 8
  with_tool(() => {
    result = run_command("", input: source)
    expect result.exit_code == 0 and result.stderr == "" and result.stdout.count("h0") > 5000
  })
}
