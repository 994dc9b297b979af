// These tests read the dots back out of the finished SVG.
import time
import ./clock { Minutes }
import ./parser
import ./programs { Car, Cars, Lands }
import ./travel

data Printed { place: Text, ink: Text, width: F64 }

fn picture(source: Str, view: View = View {}) -> Text {
  journey = parser.parse(source)
  svg(journey, halftone.print(travel.moves(journey)), view)
}

fn printed_dots(source: Str, view: View = View {}) -> List<Printed> {
  var found = List<Printed>()
  page = picture(source, view)
  for line in page.lines().filter(line => line.starts_with("<path stroke=")) {
    [_, ink, _, width, _, places, _] = line.split('\'').list() else panic("it's a path of dots")
    for place in places.split('M').filter(place => not place.is_empty()) {
      found.push(Printed { place, ink, width: width.to_float() else panic("it's a number") })
    }
  }

  found
}

test "no edit to the later carriages alters a dot that the earlier ones drew" {
  ahead = "engine\nmail\nshunter\ncoal\n"
  route = "via A rattles 50 mirrors shrinks 10 turns 20"
  earlier = printed_dots(ahead + route).filter(dot => dot.ink == black)
  expect earlier.size > 300

  behind = each("dining size 400\n", "sleeper long 9000\nmail size 500\n", "tank\nguard\nshunter\n")
  after = Map.of(printed_dots(ahead + behind + route), dot => (dot.place, dot))
  for dot in earlier { expect after.get(dot.place) == dot }
}

test "the engine's stroke is printed with smaller dots in each country" {
  dots = printed_dots("from x 100\nengine long 200 size 20\nmail ink 0\nmail ink 0\nvia A")
  widest = [0, 50, 100].map(dawn => {
    dots.filter(dot => dot.ink == newsprint.ink(dawn)).map(dot => dot.width).max()
  })

  expect widest == [5.2, 4, 2.8]
}

test "a long route is cut short in the headline, but not in the timetable" {
  page = picture("engine\n{"mail\n".repeat(6)}via A\nvia B\nvia C\nvia D\nvia E\nvia F\nvia G")
  expect page.contains("via A, B, C, D, E and 2 more countries<") and page.contains(">G</text>")
}

// The largest dots overlap their neighbors, and an SVG shows whichever it was given last.
test "a later country's dots lie beneath an earlier one's" {
  inks = printed_dots("engine size 40\nmail ink 0\nmail ink 0\nvia A").map(dot => dot.ink)
  expect inks.chunks_by(ink => ink).map(run => run[0])
    == [100, 50, 0].map(dawn => newsprint.ink(dawn))
}

// Everything that decides where on the page a dot lands.
fn placing(source: Str) -> List<Text> {
  page = picture(source)
  above = page.cut_text("<path stroke=").0
  width = above.cut_text("viewBox='0 0 ").1?.cut(' ').0 else panic("the page has a width")
  ["{width}"] + above.lines().filter(line => line.contains("transform")).map(line => "{line}")
}

test "whatever follows some carriages, their first dots keep their place, ink and width" (
  ahead: Cars,
  behind: Cars,
  lands: Lands,
) {
  train = "from x 300 facing 80\nengine\n{programs.train(ahead)}"
  alone = train + programs.route(lands[..1], ahead)
  longer = train + programs.train(behind) + programs.route(lands, ahead + behind)
  earlier = printed_dots(alone).filter(dot => dot.ink == black)
  expect not earlier.is_empty()

  dots = printed_dots(longer)
  by_place = Map.of(dots, dot => (dot.place, dot))
  expect by_place.size == dots.size
  for dot in earlier { expect by_place.get(dot.place) == dot }
  expect dots.map(dot => Int(dot.ink == black)).is_sorted()  // No other ink is on top of them.
  expect placing(longer) == placing(alone)
}

test "the SVG has the plate's dots and no others" (cars: Cars, lands: Lands) {
  legs = cars.size + 1
  source = programs.source(cars, lands)
  var wanted = List<Printed>()
  halftone.each_dot(travel.moves(parser.parse(source)), (x, y, dot) => {
    wanted.push(Printed {
      place: "{x} {y}h0",
      ink: newsprint.ink(100 * dot.leg / max(legs - 1, 1)),
      width: F64(2 * halftone.dot_radius(dot.tone, dot.leg, legs)) / 10,
    })
  })

  expect printed_dots(source).sorted_by(dot => dot.place) == wanted.sorted_by(dot => dot.place)
}

// A row of the timetable: where it is, its cells, and the inks of its little carriage.
data Listed { x: Int, y: Int, cells: List<Text>, inks: List<Text> }

// Each stretch of `text` that's between an `open` and the next `close`.
fn between(text: Str, open: Str, close: Str) -> List<Text> {
  text.split_text(open).list()[1..].map(part => "{part.cut_text(close).0}")
}

fn number(text: Str) -> Int { text.to_int() else panic("it's a number") }

fn listed_rows(page: Str) -> List<Listed> {
  groups = page.split_text("<g transform='translate(").filter(group => group.contains("dasharray"))
  groups.map(group => {
    [x, y] = group.cut(')').0.words().list() else panic("a row has a place")
    Listed {
      x: number(x),
      y: number(y),
      cells: between(group, "<text", "</text>").map(cell => "{cell.cut('>').1 else ""}"),
      inks: between(group, "stroke='", "'") + between(group, "fill='", "'"),
    }
  })
}

test "each printed row has its carriage's time, number, name and country" (
  cars: Cars,
  lands: Lands,
  copies: u8,
) {
  train = List.filled_by(cars.size * (1 + Int(copies) % 8), at => cars[at % cars.size])
  legs = train.size + 1
  lines = List.filled_by(train.size, at => train[at].line("<{at}> & é"))
  page = picture("from scale 0\nengine\n{lines.join("")}{programs.route(lands, train)}")
  rows = listed_rows(page)
  expect rows.size == legs
  for at, row in rows {
    left = legs - 1 - at
    label = if left == 0 {
      "Engine"
    } else {
      car = train[left - 1]
      title = car.kind().title.replace("'", "&#39;")
      title + (if car.is_named { " “&lt;{left - 1}&gt; &amp; é”" } else { "" })
    }

    evening = time.parse("2027-01-01T21:00:00Z") else panic("it's a time")
    left_at = time.format(evening + 9h * (at + 1) / legs)[11..16]
    expect row.cells == [left_at, "{left + 1}", label, "Land {at % lands.size}"]
  }

  // The rows read down one column and then the other. None covers another, or falls off the page.
  height = number(between(page, "viewBox='0 0 1296 ", "'")[0])
  top = number(between(page, "<g transform='translate(0 ", ")")[1])
  for at, row in rows {
    expect row.x is 0 | 624 and row.y > 76 and top + row.y + 16 < height
    if at > 0 {
      expect (row.x, row.y) >= (rows[at - 1].x, rows[at - 1].y + 16)
    }
  }
}

test "a row's ink is that of the dots in its country, and of no other's" {
  legs = each(1..=24)
  source = "from x 25\nengine long 48\n{"mail ink 0\n".repeat(legs - 1)}via A"
  dots = Map.of(printed_dots(source), dot => (dot.place, dot.ink))
  rows = listed_rows(picture(source))
  expect rows.size == legs and Set.of(rows.map(row => row.inks[0])).size == legs

  // The engine's strokes lie end to end, so this is the middle of each country's.
  for leg, row in rows {
    ink = dots["{48 * (leg + 1)} 450h0"]
    expect row.inks == [ink, ink]
  }
}

// Puts the small hours after the evening.
fn night_order(time: Str) -> (Bool, Text) { (time < "12:00", time) }

// In so short a train, each country has an ink of its own.
test "the night so far has the finished picture's dots of each country whose time has come" (
  cars: Cars,
  lands: Lands,
  until: Minutes,
) {
  source = programs.source(cars, lands)
  rows = listed_rows(picture(source))
  reached = rows.filter(row => night_order(row.cells[0]) <= night_order(clock.text(until)))
  inks = reached.map(row => row.inks[0])
  expect printed_dots(source, View { until })
    == printed_dots(source).filter(dot => inks.has(dot.ink))
}

test "the timetable keeps every row, and those still to come are all in grey" {
  source = "engine\nsleeper\ndining\nvia A"
  (until, reached) = each((0, 0), (179, 0), (180, 1), (359, 1), (360, 2), (539, 2), (540, 3))
  page = picture(source, View { until })
  grey = newsprint.grey
  rows = listed_rows(picture(source))
  to_come = rows[reached..].map(row => Listed { ..row, inks: [grey, grey, grey] })
  expect listed_rows(page) == rows[..reached] + to_come
  for row in to_come {
    expect page.contains("translate({row.x} {row.y})' fill='{grey}'>")
  }
}

test "countries that share a time in the timetable are reached together" {
  source = "from scale 0\nengine\n{"mail ink 0\n".repeat(599)}via A"
  (until, time, reached) = each((0, "21:00", 1), (8, "21:08", 9), (9, "21:09", 11))
  rows = listed_rows(picture(source, View { until }))
  expect rows.find_where(row => row.inks[0] == newsprint.grey) == reached
  expect rows[reached - 1].cells[0] == time and rows[reached].cells[0] != time
}

// The places in the train that a generated set of bits picks, which may be none of them.
fn chosen(bits: u8, legs: Int) -> Set<Int> {
  Set.of(List.filled_by(legs, at => Int(at)).filter(at => (Int(bits) >> at) % 2 == 1))
}

test "a view has the finished picture's dots, and those that aren't followed are grey and beneath" (
  cars: Cars,
  lands: Lands,
  until: Minutes?,
  bits: u8,
) {
  legs = cars.size + 1
  source = programs.source(cars, lands)
  view = View { until: until else 540, followed: chosen(bits, legs) }
  finished = Map.of(printed_dots(source), dot => (dot.place, dot))
  var wanted = List<Printed>()
  halftone.each_dot(travel.moves(parser.parse(source)), (x, y, dot) => {
    if 540 * (dot.leg + 1) / legs > view.until { return }
    printed = finished["{x} {y}h0"]
    is_inked = view.followed.is_empty() or view.followed.has(dot.position)
    wanted.push(if is_inked { printed } else { Printed { ..printed, ink: "#cccccc" } })
  })

  dots = printed_dots(source, view)
  expect dots.sorted_by(dot => dot.place) == wanted.sorted_by(dot => dot.place)
  expect dots.map(dot => Int(dot.ink != "#cccccc")).is_sorted()
}

test "an early carriage's grey lies beneath a later one's ink, and later ink beneath earlier" {
  dots = printed_dots("engine size 40\nsleeper\nmail\nvia A", View { followed: Set.of([1]) })
  expect dots.map(dot => dot.ink).chunks_by(ink => ink).map(run => run[0])
    == [newsprint.pale_grey, newsprint.ink(50), newsprint.ink(0)]
}

test "just the followed carriages' rows are marked, even if they're still to come" (
  until: Minutes,
  bits: u8,
) {
  source = "from scale 0\nengine\n{"mail\n".repeat(6)}via A"
  followed = chosen(bits, 7)
  page = picture(source, View { until, followed })
  expect page.count(newsprint.highlight) == followed.size
  for row in listed_rows(picture(source, View { until })) {
    band = "<rect x='{row.x - 4}' y='{row.y - 16}' width='584' height='22'"
    above = page.cut_text("translate({row.x} {row.y})").0
    expect above.contains(band) == followed.has(number(row.cells[1]) - 1)
  }

  unmarked = page.lines().filter(line => not line.contains(newsprint.highlight)).join("\n")
  expect listed_rows(unmarked) == listed_rows(picture(source, View { until }))
}

// Without round ends, a line of no length draws nothing.
test "the dots can be seen: round, over the paper, and between the headline and the timetable" {
  page = picture("train \"Owl é\"\nengine\ndining size 900\nvia A")
  (above, some(rest)) = page.cut_text("<path stroke=") else panic("the page has dots")
  expect above.contains("fill='{paper}'/>") and not rest.contains(paper)
  expect above.contains(">OWL É</text>") and above.contains(">By night to the coast, via A</text>")
  expect above.ends_with("<g transform='translate(0 156)' fill='none' stroke-linecap='round'>\n")

  (dots, some(below)) = rest.cut_text("</g>") else panic("the dots' group ends")
  expect dots.ends_with("<rect width='1200' height='900' stroke='{black}'/>\n")
  expect below.starts_with("\n<g transform='translate(0 {156 + 900})'>")
  expect below.contains(">Departs 21:00. The engine reaches the coast alone at 06:00.</text>")
}

// Hundredths of an em, measured in Liberation Serif and rounded up. Times New Roman's are the same.
const type_widths: List<(Int, Text)> = [
  (25, "' .,"),
  (35, "I-frijlt"),
  (45, "Js“”acez"),
  (50, "07bdghknopquvxy"),
  (65, "FPSELTZ"),
  (70, "BCR"),
  (75, "ADGHKNOQUVXYÖΩw"),
  (90, "MÆm"),
  (95, "W"),
  (105, "ЩЮ"),
]

// How wide each text that has these attributes is set, with a twentieth more for a wider font.
fn widths_at(page: Str, attributes: Str) -> List<F64> {
  between(page, "<text {attributes} font-size='", "</text>").map(element => {
    size = element.cut('\'').0.to_float() else panic("it's a number")
    text = element.cut('>').1 else panic("the tag ends")
    hundredths = text.replace("&#39;", "'").char_list().sum(letter => {
      type_widths.first_where(row => row.1.chars.has(letter))?.0 else panic("it was measured")
    })

    1.05 * size * F64(hundredths) / 100
  })
}

test "a country's name in capitals stops short of the end of its column's rule" {
  page = picture("engine\nvia \"MECKLENBURG-VORPOMMERN\"")
  [width] = widths_at(page, "x='426'") else panic("the table has one row")
  expect page.contains("<path d='M0 8h576'") and 426 + width <= 576
}

type Letters = List<u8> where it.size <= 12

// A few letters are repeated, so that some names have only the widest.
test "a name in capitals stays in its place, however long it is" (
  letters: Letters,
  copies: u8,
  car: Car,
) {
  alphabet = "WMЮЩÆÖΩABCDEFGHIJKLNOPQRSTUVXYZ -.'07".char_list()
  drawn = letters.map(letter => "{alphabet[Int(letter) % alphabet.size]}").join("")
  name = "W" + drawn.repeat(Int(copies))
  carriages = Car { ..car, is_named: true }.line(name).repeat(3)
  page = picture("from scale 0\nengine \"{name}\"\n{carriages}{"via \"{name}\"\n".repeat(4)}")
  carriages_widths = widths_at(page, "x='88'")
  countries_widths = widths_at(page, "x='426'")
  expect carriages_widths.size == 4 and carriages_widths.all(width => 88 + width < 280)
  expect countries_widths.size == 4 and countries_widths.all(width => 426 + width <= 576)

  // The line under the headline names the countries too.
  [summary] = widths_at(page, "x='600' y='135'") else panic("the page has one summary")
  expect summary <= 1200
}

// Each width is in ems, of the whole text as Liberation Serif sets it there.
test "wide small letters, dashes and a title's capitals stay in their places" {
  (source, attributes, ems, room) = each(
    ("engine\nvia \"Moscow—Warsaw—Rome\"", "x='426'", 11.11, 150.0),
    ("engine\nvia \"Uummannaq Kommune\"", "x='426'", 9.64, 150.0),
    ("engine \"{"m".repeat(30)}\"\nvia A", "x='88'", 27.31, 184.0),
    ("train {"W".repeat(30)}\nengine\nvia A", "x='600' y='102'", 30.0, 1200.0),
    ("engine\nvia {"m".repeat(200)}", "x='600' y='135'", 154.63, 1200.0),
  )

  written = between(picture(source), "<text {attributes} font-size='", "'")[0]
  size = written.to_float() else panic("it's a number")
  expect 0.9 * room < size * ems <= room
}

test "ordinary countries keep their full size" {
  name = each("Upper Moravia", "Northern Ireland", "Baden-Württemberg", "Верхняя Моравия", "日本")
  expect picture("engine\nvia \"{name}\"").contains("font-size='16.0'>{name}<")
}

test "a name in capitals is no smaller than caution needs" {
  expect picture("engine\nvia BOHEMIA").contains("font-size='16.0'>BOHEMIA<")
  name = each("MECKLENBURG-VORPOMMERN", "UPPER MORAVIA", "W".repeat(100))
  expect widths_at(picture("engine\nvia \"{name}\""), "x='426'")[0] > 90
}

const journeys = embed "../journeys/"

test "the included journeys' timetables are in full-size type, but for one long name" {
  var smaller = List<Text>()
  for (_, source) in journeys {
    table = picture(source.utf8_lossy()).cut_text("TIMETABLE").1 else panic("the page has one")
    for x in [88, 426] {
      names = between(table, "<text x='{x}' font-size='", "</text>")
      smaller.append(names.filter(name => not name.starts_with("16.0'")))
    }
  }

  expect smaller == ["14.5'>Coal wagon “Matterhorn”"]
}
