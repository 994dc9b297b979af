// Runs a journey: decides who moves, in what order, and where the pen goes.
import math { tau }
import random
import ./geometry { Arc, Point }
import ./journey { Act, Country, Departure, Journey, Stock }

// One carriage's move in one country, measured on the sheet.
pub data Move {
  leg: Size,
  position: Size,  // The carriage's place in the train. The engine's is 0.
  stock: Stock,
  track: Arc,
  size: F64,
  ink: F64,
  is_mirrored: Bool,
}

// Multiplies a sideways distance or an angle, to put it on the proper side.
pub fn Move.handedness(self) -> F64 {
  if @is_mirrored { -1 } else { 1 }
}

// Tells a move from every other, to seed whatever it leaves to chance. It doesn't depend on any
// other carriage, so editing one can't reshuffle the rest.
fn serial(leg: Size, position: Size) -> Int { (leg <<% 32) ^ position }

pub fn Move.serial(self) -> Int { serial(@leg, @position) }

data Pose { at: Point, heading: F64 }

fn Pose.turned(self, angle: F64) -> Pose {
  Pose { at: @at, heading: (@heading + angle).floor_mod(tau) }
}

// `main_line` is where the last shunter left off, and is none until one has moved.
data Pen {
  pose: Pose,
  main_line: Pose? = none,
  scale: F64,
  is_mirrored: Bool = false,
  rattle: F64 = 0,
}

fn Pen.new(departure: Departure) -> Pen {
  Pen {
    pose: Pose {
      at: Point { x: departure.x, y: departure.y },
      heading: (departure.facing - 90).to_radians(),
    },
    scale: departure.scale / 100,
  }
}

// Customs change how the pen draws, and never where it is.
fn Pen.entering(self, country: Country) -> Pen {
  turn = country.turn.to_radians()
  Pen {
    pose: @pose.turned(turn),
    main_line: @main_line.map(pose => pose.turned(turn)),
    scale: @scale * country.zoom,
    is_mirrored: @is_mirrored != country.mirrors,
    rattle: country.rattle,
  }
}

// A number between -1 and 1.
fn jolt(leg: Size, position: Size) -> F64 {
  var luck = random.new(serial(leg, position))
  2 * luck.float() - 1
}

// Returns the move, and the pen as the move leaves it. A shunter goes back to the main line,
// extends it straight ahead, and only then turns, to send the carriages behind it down a branch.
fn Pen.perform(self, act: Act, leg: Size, position: Size) -> (Move, Pen) {
  bend = (if @is_mirrored { -act.bend } else { act.bend }).to_radians()
  is_shunter = act.stock == :shunter
  from = if is_shunter { @main_line else @pose } else { @pose }
  track = Arc {
    start: from.at,
    heading: from.heading,
    length: act.long * @scale,
    bend: if is_shunter { 0 } else { bend },
  }

  move = Move {
    leg,
    position,
    stock: act.stock,
    track,
    size: act.size * @scale * (1 + @rattle * jolt(leg, position)),
    ink: act.ink,
    is_mirrored: @is_mirrored,
  }

  arrived = Pose { at: track.end(), heading: from.heading }
  main_line = if is_shunter { arrived } else { @main_line }
  (move, Pen { ..self, pose: arrived.turned(bend), main_line })
}

// Every move of the night, in order.
pub fn moves(journey: Journey) -> List<Move> {
  var made = List<Move>(), pen = Pen.new(journey.departure)
  for leg in 0..journey.train.size {
    pen = pen.entering(journey.country(leg))
    for position in 0..journey.train.size - leg {
      (move, next) = pen.perform(journey.train[position].act, leg, position)
      made.push(move)
      pen = next
    }
  }

  made
}
