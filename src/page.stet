// Lays out the SVG as a newspaper page: a headline, the picture and the timetable.
import markup
import unicode
import ./halftone { Plate, sheet_height, sheet_width }
import ./journey { Journey }
import ./newsprint { black, fitting_size, paper }
import ./timetable

const margin = 48
const picture_top = 156

// Each dot is a line of no length with round ends, which takes a third of the room of a <circle>.
// There's a path for each size of dot in each country. The largest dots overlap, so the last
// country is painted first, or its ink would cover the rims of earlier dots.
fn dots(plate: Plate, legs: Size) -> List<Html> {
  var paths = Map<(Size, Int), Text>()
  plate.each_dot((x, y, dot) => {
    radius = halftone.dot_radius(dot.tone, dot.leg, legs)
    paths.get_or_insert((dot.leg, radius), "").add("M{x} {y}h0")
  })

  paths.keys().sorted().reversed().map(((leg, radius)) => {
    ink = newsprint.ink(halftone.dawn(leg, legs))
    width = (F64(radius) / 5).to_fixed(1)
    path: Html = "<path stroke='{ink}' stroke-width='{width}' d='{paths[(leg, radius)]}'/>\n"
    path
  })
}

fn itinerary(journey: Journey) -> Text {
  names = journey.route.map(country => country.name)
  if names.size <= 6 { return names.join(", ") }
  "{names[..5].join(", ")} and {names.size - 5} more countries"
}

fn headline(journey: Journey) -> Html {
  title = unicode.upper(journey.title)
  summary = "By night to the coast, via {itinerary(journey)}"
  middle = sheet_width / 2
  """
    <path d='M0 40h{sheet_width}' stroke='{black}' stroke-width='4'/>
    <g text-anchor='middle'>
    <text x='{middle}' y='102' font-size='{fitting_size(title, sheet_width, 54, 0.85)}' font-weight='bold'>{title}</text>
    <text x='{middle}' y='135' font-size='{fitting_size(summary, sheet_width, 19)}' font-style='italic'>{summary}</text>
    </g>
    """
}

pub fn svg(journey: Journey, plate: Plate) -> Text {
  claim terminates

  width = sheet_width + 2 * margin
  timetable_top = picture_top + sheet_height
  height = timetable_top + timetable.height(journey) + margin
  page: Html = """
    <svg xmlns='http://www.w3.org/2000/svg' viewBox='0 0 {width} {height}' font-family='Georgia, Times New Roman, Liberation Serif, serif' fill='{black}'>
    <title>{journey.title}</title>
    <rect width='{width}' height='{height}' fill='{paper}'/>
    <g transform='translate({margin} 0)'>
    {headline(journey)}
    <g transform='translate(0 {picture_top})' fill='none' stroke-linecap='round'>
    {dots(plate, journey.train.size)}<rect width='{sheet_width}' height='{sheet_height}' stroke='{black}'/>
    </g>
    <g transform='translate(0 {timetable_top})'>
    {timetable.svg(journey)}
    </g>
    </g>
    </svg>

    """
  page.xml()
}
