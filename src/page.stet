// Lays out the SVG as a newspaper page: a headline, the picture and the timetable.
import markup
import unicode
import ./halftone { Plate, sheet_height, sheet_width }
import ./journey { Journey }
import ./layers { Layer }
import ./newsprint { black, fitting_size, paper }
import ./timetable
import ./view { View }

const margin = 48
const picture_top = 156

// Each dot is a line of no length with round ends, which takes a third of the room of a <circle>.
fn path(layer: Layer) -> Html {
  width = (F64(layer.radius) / 5).to_fixed(1)
  var steps = ""
  for (x, y) in layer.places { steps.add("M{x} {y}h0") }

  "<path stroke='{layer.ink}' stroke-width='{width}' d='{steps}'/>\n"
}

fn itinerary(journey: Journey) -> Text {
  names = journey.route.map(country => country.name)
  if names.size <= 6 { return names.join(", ") }
  "{names[..5].join(", ")} and {names.size - 5} more countries"
}

fn headline(journey: Journey) -> Html {
  title = unicode.upper(journey.title)
  summary = "By night to the coast, via {itinerary(journey)}"
  middle = sheet_width / 2
  """
    <path d='M0 40h{sheet_width}' stroke='{black}' stroke-width='4'/>
    <g text-anchor='middle'>
    <text x='{middle}' y='102' font-size='{fitting_size(title, sheet_width, :title)}' font-weight='bold'>{title}</text>
    <text x='{middle}' y='135' font-size='{fitting_size(summary, sheet_width, :summary)}' font-style='italic'>{summary}</text>
    </g>
    """
}

pub fn svg(journey: Journey, plate: Plate, view: View = View {}) -> Text {
  proved require plate.is_within(journey.train.size)
  claim terminates

  dots = layers.of(plate, journey.train.size, view).map(path)
  width = sheet_width + 2 * margin
  timetable_top = picture_top + sheet_height
  height = timetable_top + timetable.height(journey) + margin
  page: Html = """
    <svg xmlns='http://www.w3.org/2000/svg' viewBox='0 0 {width} {height}' font-family='Georgia, Times New Roman, Liberation Serif, serif' fill='{black}'>
    <title>{journey.title}</title>
    <rect width='{width}' height='{height}' fill='{paper}'/>
    <g transform='translate({margin} 0)'>
    {headline(journey)}
    <g transform='translate(0 {picture_top})' fill='none' stroke-linecap='round'>
    {dots}<rect width='{sheet_width}' height='{sheet_height}' stroke='{black}'/>
    </g>
    <g transform='translate(0 {timetable_top})'>
    {timetable.svg(journey, view)}
    </g>
    </g>
    </svg>

    """
  page.xml()
}
