// Where each carriage spent the night, and the table that shows it.
import markup
import ./clock { Minutes, night_minutes }
import ./halftone { Plate, sheet_width }
import ./journey { Carriage, Journey }
import ./layers
import ./newsprint { black, fitting_size, grey, highlight }
import ./travel
import ./view { View }

pub fn label(carriage: Carriage) -> Text {
  title = carriage.act.stock.title
  if carriage.name is some(name) { "{title} “{name}”" } else { "{title}" }
}

// All that a row says. The carriage at `position` is left behind at the end of `leg`.
pub data Entry {
  leg: Size,
  position: Size,
  minutes_out: Minutes,
  label: Text,
  ink: Text,
  country: Text,
}

// One entry for each carriage, in the order that they're uncoupled. The engine's is last.
pub fn entries(journey: Journey) -> List<Entry> {
  claim result.size == journey.train.size
  claim every at, entry in result {
    entry.leg == at
      and entry.position == journey.train.size - 1 - at
      and entry.country == journey.route[entry.leg % journey.route.size].name
  }

  claim every entry in result {
    carriage = journey.train[entry.position]
    entry.label == match carriage.name {
      some(name) => "{carriage.act.stock.title} “{name}”"
      none => "{carriage.act.stock.title}"
    }
  }

  // Each country has an equal share of the nine hours, so the times run forward and end at dawn.
  claim every at, entry in result { entry.minutes_out == 540 * (at + 1) / result.size }
  claim every at in 1..result.size { result[at - 1].minutes_out <= result[at].minutes_out }
  claim result.last() is some(last) and last.minutes_out == 540

  claim every entry in result {
    entry.ink == newsprint.ink(halftone.dawn(entry.leg, journey.train.size))
  }

  // A carriage did move in the country that it's listed in, and never moved after that.
  claim if travel.moves(journey) returns moves {
    every entry in result {
      moves.any(move => move.position == entry.position and move.leg == entry.leg)
        and every move in moves {
          if move.position == entry.position { move.leg <= entry.leg }
        }
    }
  }

  legs = journey.train.size
  List.filled_by(legs, leg => {
    position = legs - 1 - leg
    Entry {
      leg,
      position,
      minutes_out: clock.time_of(leg, legs),
      label: label(journey.train[position]),
      ink: newsprint.ink(halftone.dawn(leg, legs)),
      country: journey.country(leg).name,
    }
  })
}

// A carriage is shown in the same ink as the dots of the country where it spent the night.
pub proof fn inks_match_the_picture(journey: Journey, plate: Plate) {
  require plate.is_within(journey.train.size)
  claim if entries(journey) returns listed {
    if layers.of(plate, journey.train.size) returns painted {
      every layer in painted { listed[layer.leg].ink == layer.ink }
    }
  }
}

// A view has reached a country just if its time in the timetable has come.
pub proof fn views_go_by_the_timetable(journey: Journey, view: View) {
  claim every entry in entries(journey) {
    view.has_reached(entry.leg, journey.train.size) == (entry.minutes_out <= view.until)
  }
}

const gutter = 48
const column_width = (sheet_width - gutter) / 2
const heading_height = 76
const row_height = 24

// Within a column: where the carriage's name starts, where its ride is drawn, and the country.
const carriage_x = 88
const ride_x = 280
const ride_width = 130
const country_x = 426

// A dotted line as long as the carriage's ride, ending in the carriage.
fn ride(entry: Entry, legs: Size, ink: Str) -> Html {
  require entry.leg < legs

  length = (ride_width - 20) * (entry.leg + 1) / legs
  body = if entry.position == 0 { "v-11h7v5h5v-5h3v5h3v6z" } else { "v-9h18v9z" }
  outline = "M{ride_x + length} -3{body}"
  wheels = "M{ride_x + length + 4} -1h0m10 0h0"
  """
    <g stroke='{ink}' stroke-linecap='round'><path d='M{ride_x} -1h{length}' stroke-width='2' stroke-dasharray='0 5'/><path d='{outline}' fill='{ink}'/><path d='{wheels}' stroke-width='4'/></g>
    """
}

fn row(entry: Entry, legs: Size, view: View, x: Int, y: Int) -> Html {
  require entry.leg < legs

  is_to_come = not view.has_reached(entry.leg, legs)
  cells: Html = """
    <text font-weight='bold'>{clock.text(entry.minutes_out)}</text>
    <text x='{carriage_x - 10}' text-anchor='end'>{entry.position + 1}</text>
    <text x='{carriage_x}' font-size='{fitting_size(entry.label, ride_x - carriage_x - 8, :cell)}'>{entry.label}</text>
    {ride(entry, legs, if is_to_come { grey } else { entry.ink })}
    <text x='{country_x}' font-size='{fitting_size(entry.country, column_width - country_x, :cell)}'>{entry.country}</text>
    """

  if is_to_come {
    "<g transform='translate({x} {y})' fill='{grey}'>\n{cells}\n</g>\n"
  } else {
    "<g transform='translate({x} {y})'>\n{cells}\n</g>\n"
  }
}

// A band to go behind a row, and a pointer in the margin for a page that's printed without color.
fn mark(x: Size, y: Size) -> Html {
  """
    <rect x='{x - 4}' y='{y - 16}' width='{column_width + 8}' height='{row_height - 2}' fill='{highlight}'/><path d='M{x - 18} {y - 11}l10 6l-10 6z'/>

    """
}

fn column_heading(x: Int) -> Html {
  """
    <g transform='translate({x} {heading_height - 10})' font-style='italic' font-size='14'>
    <text>Time</text><text x='{carriage_x - 10}' text-anchor='end'>No.</text><text x='{carriage_x}'>Carriage</text><text x='{country_x}'>Spent the night in</text>
    <path d='M0 8h{column_width}' stroke='{black}'/>
    </g>

    """
}

fn rows_per_column(journey: Journey) -> Int { journey.train.size.ceil_div(2) }

pub fn height(journey: Journey) -> Int { heading_height + row_height * rows_per_column(journey) }

// The table in two columns, as wide as the picture, with its top left corner at the origin.
pub fn svg(journey: Journey, view: View = View {}) -> Html {
  per_column = rows_per_column(journey)
  var parts = List<Html>()
  for at, entry in entries(journey) {
    x = at / per_column * (column_width + gutter)
    if at % per_column == 0 { parts.push(column_heading(x)) }
    y = heading_height + row_height * (at % per_column + 1) - 4
    if view.followed.has(entry.position) { parts.push(mark(x, y)) }
    parts.push(row(entry, journey.train.size, view, x, y))
  }

  """
    <text y='38' font-size='20' font-weight='bold' letter-spacing='3'>TIMETABLE</text>
    <text x='{sheet_width}' y='38' text-anchor='end' font-size='16' font-style='italic'>Departs {clock.text(0)}. The engine reaches the coast alone at {clock.text(night_minutes)}.</text>
    <g font-size='16'>
    {parts}</g>
    """
}
