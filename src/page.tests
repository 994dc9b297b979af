// These tests read the dots back out of the finished SVG.
import ./parser
import ./travel

data Printed { place: Text, ink: Text, width: F64 }

fn picture(source: Str) -> Text {
  journey = parser.parse(source)
  svg(journey, halftone.print(travel.moves(journey)))
}

fn printed_dots(source: Str) -> List<Printed> {
  var found = List<Printed>()
  page = picture(source)
  for line in page.lines().filter(line => line.starts_with("<path stroke=")) {
    [_, ink, _, width, _, places, _] = line.split('\'').list() else panic("it's a path of dots")
    for place in places.split('M').filter(place => not place.is_empty()) {
      found.push(Printed { place, ink, width: width.to_float() else panic("it's a number") })
    }
  }

  found
}

test "no edit to the later carriages alters a dot that the earlier ones drew" {
  ahead = "engine\nmail\nshunter\ncoal\n"
  route = "via A rattles 50 mirrors shrinks 10 turns 20"
  earlier = printed_dots(ahead + route).filter(dot => dot.ink == black)
  expect earlier.size > 300

  behind = each("dining size 400\n", "sleeper long 9000\nmail size 500\n", "tank\nguard\nshunter\n")
  after = Map.of(printed_dots(ahead + behind + route), dot => (dot.place, dot))
  for dot in earlier { expect after.get(dot.place) == dot }
}

test "the engine's stroke is printed with smaller dots in each country" {
  dots = printed_dots("from x 100\nengine long 200 size 20\nmail ink 0\nmail ink 0\nvia A")
  widest = [0, 50, 100].map(dawn => {
    dots.filter(dot => dot.ink == newsprint.ink(dawn)).map(dot => dot.width).max()
  })

  expect widest == [5.2, 4, 2.8]
}

test "a long route is cut short in the headline, but not in the timetable" {
  page = picture("engine\n{"mail\n".repeat(6)}via A\nvia B\nvia C\nvia D\nvia E\nvia F\nvia G")
  expect page.contains("via A, B, C, D, E and 2 more countries<") and page.contains(">G</text>")
}
