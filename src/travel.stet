// Runs a journey: decides who moves, in what order, and where the pen goes.
part travel_rules

import math { tau }
import random
import ./geometry { Arc, Point }
import ./journey { Act, Country, Departure, Journey, Stock }

// One carriage's move in one country, measured on the sheet.
pub data Move {
  leg: Size,
  position: Size,  // The carriage's place in the train. The engine's is 0.
  stock: Stock,
  track: Arc,
  size: F64,
  ink: F64,
  is_mirrored: Bool,
}

// Names one move: that of the carriage at `position`, in the country of `leg`. An earlier move's
// turn sorts first.
pub data Turn { leg: Size, position: Size }

pub Turn is Ordered

pub fn Move.turn(self) -> Turn { Turn { leg: @leg, position: @position } }

// Multiplies a sideways distance or an angle, to put it on the proper side.
pub fn Move.handedness(self) -> F64 {
  if @is_mirrored { -1 } else { 1 }
}

// Tells a move from every other, to seed whatever it leaves to chance. It doesn't depend on any
// other carriage, so editing one can't reshuffle the rest.
fn serial(leg: Size, position: Size) -> Int { (leg <<% 32) ^ position }

pub fn Move.serial(self) -> Int { serial(@leg, @position) }

data Pose { at: Point, heading: F64 }

fn Pose.turned(self, angle: F64) -> Pose {
  Pose { at: @at, heading: (@heading + angle).floor_mod(tau) }
}

// `main_line` is where the last shunter left off, and is none until one has moved.
data Pen {
  pose: Pose,
  main_line: Pose? = none,
  scale: F64,
  is_mirrored: Bool = false,
  rattle: F64 = 0,
}

fn Pen.new(departure: Departure) -> Pen {
  Pen {
    pose: Pose {
      at: Point { x: departure.x, y: departure.y },
      heading: (departure.facing - 90).to_radians(),
    },
    scale: departure.scale / 100,
  }
}

// Customs change how the pen draws, and never where it is.
fn Pen.entering(self, country: Country) -> Pen {
  turn = country.turn.to_radians()
  Pen {
    pose: @pose.turned(turn),
    main_line: @main_line.map(pose => pose.turned(turn)),
    scale: @scale * country.zoom,
    is_mirrored: @is_mirrored != country.mirrors,
    rattle: country.rattle,
  }
}

fn jolt(leg: Size, position: Size) -> F64 {
  claim -1 <= result <= 1

  var luck = random.new(serial(leg, position))
  2 * luck.float() - 1
}

// Returns the move, and the pen as the move leaves it. A shunter goes back to the main line,
// extends it straight ahead, and only then turns, to send the carriages behind it down a branch.
fn Pen.perform(self, act: Act, leg: Size, position: Size) -> (Move, Pen) {
  bend = (if @is_mirrored { -act.bend } else { act.bend }).to_radians()
  is_shunter = act.stock == :shunter
  from = if is_shunter { @main_line else @pose } else { @pose }
  track = Arc {
    start: from.at,
    heading: from.heading,
    length: act.long * @scale,
    bend: if is_shunter { 0 } else { bend },
  }

  move = Move {
    leg,
    position,
    stock: act.stock,
    track,
    size: act.size * @scale * (1 + @rattle * jolt(leg, position)),
    ink: act.ink,
    is_mirrored: @is_mirrored,
  }

  arrived = Pose { at: track.end(), heading: from.heading }
  main_line = if is_shunter { arrived } else { @main_line }
  (move, Pen { ..self, pose: arrived.turned(bend), main_line })
}

// `next` is the next carriage in the same country. Or else `move` was the last carriage's, and
// `next` is the engine's in the next country, from where the pen stopped.
spec fn follows(move: Move, next: Move, train_size: Int) -> Bool {
  if move.position + 1 < train_size - move.leg {
    next.leg == move.leg and next.position == move.position + 1
  } else {
    next.leg == move.leg + 1
      and next.position == 0
      and identical(next.track.start, move.track.end())
  }
}

pub spec fn has_last_carriage(made: [Move], leg: Int, train_size: Int) -> Bool {
  made.any(move => move.leg == leg and move.position == train_size - 1 - leg)
}

// The pen in the country of `leg`, when it's the turn of the carriage at `position`.
spec fn pen_before(journey: Journey, leg: Int, position: Int) -> Pen {
  decreases (leg, position)

  legs = journey.train.size
  if not (0 <= leg < legs and 0 <= position <= legs - leg) { return Pen.new(journey.departure) }
  if position > 0 {
    act = journey.train[position - 1].act
    return pen_before(journey, leg, position - 1).perform(act, leg, position - 1).1
  }

  arriving = if leg == 0 {
    Pen.new(journey.departure)
  } else {
    pen_before(journey, leg - 1, legs - leg + 1)
  }

  arriving.entering(journey.route[leg % journey.route.size])
}

spec fn is_as_planned(journey: Journey, move: Move) -> Bool {
  move.leg + move.position < journey.train.size
    and identical(
      move,
      pen_before(journey, move.leg, move.position)
        .perform(journey.train[move.position].act, move.leg, move.position).0,
    )
}

// Every move of the night, in order.
pub fn moves(journey: Journey) -> List<Move> {
  claim terminates

  // The whole train performs in the first country.
  claim result.size >= journey.train.size
  claim every at in 0..journey.train.size { result[at].leg == 0 and result[at].position == at }

  // One pen makes every move. travel_rules.stet says what that means for the picture.
  claim every move in result { is_as_planned(journey, move) }

  // Each border takes just the last carriage, and no carriage moves again once it's been left.
  claim every at in 1..result.size { follows(result[at - 1], result[at], journey.train.size) }
  claim every move in result {
    move.leg + move.position < journey.train.size
      and move.stock == journey.train[move.position].act.stock
  }

  // The last carriage has its turn in every country.
  claim every leg in 0..journey.train.size { has_last_carriage(result, leg, journey.train.size) }

  // The night ends with the engine alone.
  claim result.last() is some(last) and last.leg == journey.train.size - 1 and last.stock == :engine

  var made = List<Move>(), pen = Pen.new(journey.departure)
  for leg in 0..journey.train.size {
    invariant if leg == 0 {
      made.is_empty() and identical(pen, Pen.new(journey.departure))
    } else {
      made.size >= journey.train.size
        and made.last() is some(last)
        and last.leg == leg - 1
        and last.position == journey.train.size - leg
        and identical(pen.pose.at, last.track.end())
        and identical(pen, pen_before(journey, leg - 1, journey.train.size - leg + 1))
    }

    invariant every at in 0..min(made.size, journey.train.size) {
      made[at].leg == 0 and made[at].position == at
    }

    invariant every move in made { is_as_planned(journey, move) }
    invariant every at in 1..made.size { follows(made[at - 1], made[at], journey.train.size) }

    pen = pen.entering(journey.country(leg))
    for position in 0..journey.train.size - leg {
      invariant identical(pen, pen_before(journey, leg, position))
      invariant if leg > 0 or position > 0 {
        made.last() is some(last)
          and identical(pen.pose.at, last.track.end())
          and if position == 0 {
            last.leg == leg - 1 and last.position == journey.train.size - leg
          } else {
            last.leg == leg and last.position == position - 1
          }
      }

      (move, next) = pen.perform(journey.train[position].act, leg, position)
      made.push(move)
      pen = next
    }
  }

  made
}

// The two journeys start in the same way, and agree about their first `count` carriages.
pub spec fn begin_alike(a: Journey, b: Journey, count: Int) -> Bool {
  0 <= count <= a.train.size
    and count <= b.train.size
    and identical(a.departure, b.departure)
    and identical(a.route[0], b.route[0])
    and every at in 0..count { identical(a.train[at].act, b.train[at].act) }
}

// No carriage has any say in the moves before its first.
pub proof fn earlier_moves_are_kept(a: Journey, b: Journey, count: Size) {
  require begin_alike(a, b, count)
  claim identical(moves(a)[..count], moves(b)[..count])

  prove every at in 0..count { identical(pen_before(a, 0, at), pen_before(b, 0, at)) }
}
