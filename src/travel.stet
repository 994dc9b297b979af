// Runs a journey: decides who moves, in what order, and where the pen goes.
import math { tau }
import ./geometry { Arc, Point }
import ./journey { Act, Country, Departure, Journey, Stock }

// One carriage's move in one country, measured on the sheet.
pub data Move {
  leg: Size,
  position: Size,  // The carriage's place in the train. The engine's is 0.
  stock: Stock,
  track: Arc,
  size: F64,
  ink: F64,
  is_mirrored: Bool,
}

// Multiplies a sideways distance or an angle, to put it on the proper side.
pub fn Move.handedness(self) -> F64 {
  if @is_mirrored { -1 } else { 1 }
}

// Tells a move from every other, to seed whatever it leaves to chance. It doesn't depend on any
// other carriage, so editing one can't reshuffle the rest.
pub fn Move.serial(self) -> Int { (@leg <<% 32) ^ @position }

data Pen { at: Point, heading: F64, scale: F64, is_mirrored: Bool = false }

fn Pen.new(departure: Departure) -> Pen {
  Pen {
    at: Point { x: departure.x, y: departure.y },
    heading: (departure.facing - 90).to_radians(),
    scale: departure.scale / 100,
  }
}

// Customs change how the pen draws, and never where it is.
fn Pen.entering(self, country: Country) -> Pen {
  Pen {
    ..self,
    heading: (@heading + country.turn.to_radians()).floor_mod(tau),
    scale: @scale * country.zoom,
    is_mirrored: @is_mirrored != country.mirrors,
  }
}

// Returns the move, and the pen as the move leaves it.
fn Pen.perform(self, act: Act, leg: Size, position: Size) -> (Move, Pen) {
  bend = (if @is_mirrored { -act.bend } else { act.bend }).to_radians()
  track = Arc { start: @at, heading: @heading, length: act.long * @scale, bend }
  move = Move {
    leg,
    position,
    stock: act.stock,
    track,
    size: act.size * @scale,
    ink: act.ink,
    is_mirrored: @is_mirrored,
  }

  (move, Pen { ..self, at: track.end(), heading: (@heading + bend).floor_mod(tau) })
}

// Every move of the night, in order.
pub fn moves(journey: Journey) -> List<Move> {
  var made = List<Move>(), pen = Pen.new(journey.departure)
  for leg in 0..journey.train.size {
    pen = pen.entering(journey.country(leg))
    for position in 0..journey.train.size - leg {
      (move, next) = pen.perform(journey.train[position].act, leg, position)
      made.push(move)
      pen = next
    }
  }

  made
}
