// What every move of the night looks like. The claims here speak only of the journey and its moves.
// Keep the pen's own functions out of them, or a slip in one would be on both sides.
part of travel

spec fn country_of(journey: Journey, leg: Int) -> Country {
  journey.route[leg.floor_mod(journey.route.size)]
}

// Shrinking and growing stay with the train, so this counts every country up to that of `leg`.
spec fn scale_in(journey: Journey, leg: Int) -> F64 {
  before = if leg <= 0 { journey.departure.scale / 100 } else { scale_in(journey, leg - 1) }
  before * country_of(journey, leg).zoom
}

spec fn mirrors_passed(journey: Journey, leg: Int) -> Int {
  claim result >= 0

  before = if leg <= 0 { 0 } else { mirrors_passed(journey, leg - 1) }
  if country_of(journey, leg).mirrors { before + 1 } else { before }
}

proof fn pen_keeps_the_customs(journey: Journey, leg: Size, position: Size) {
  require leg < journey.train.size, leg + position <= journey.train.size
  decreases (leg, position)

  spec pen = pen_before(journey, leg, position)
  claim identical(pen.scale, scale_in(journey, leg))
  claim pen.is_mirrored == (mirrors_passed(journey, leg) % 2 == 1)
  claim identical(pen.rattle, country_of(journey, leg).rattle)

  if position > 0 {
    pen_keeps_the_customs(journey, leg, position - 1)
  } else if leg > 0 {
    pen_keeps_the_customs(journey, leg - 1, journey.train.size - leg + 1)
  }
}

// How far a move turns the pen to its right, in radians.
spec fn swing(act: Act, is_mirrored: Bool) -> F64 {
  if is_mirrored { (-act.bend).to_radians() } else { act.bend.to_radians() }
}

// In every country, a carriage draws with its own settings. Only the customs change them: the
// mirrors and the zooms of all the countries so far, and the rattle of this one.
pub proof fn carriages_keep_their_settings(journey: Journey, at: Size) {
  require at < moves(journey).size

  spec move = moves(journey)[at]
  spec act = journey.train[move.position].act
  spec scale = scale_in(journey, move.leg)
  spec rattle = country_of(journey, move.leg).rattle
  claim move.stock == act.stock and identical(move.ink, act.ink)
  claim move.is_mirrored == (mirrors_passed(journey, move.leg) % 2 == 1)
  claim identical(move.track.length, act.long * scale)
  claim identical(
    move.track.bend,
    if act.stock == :shunter { 0 } else { swing(act, move.is_mirrored) },
  )
  claim identical(move.size, act.size * scale * (1 + rattle * jolt(move.leg, move.position)))

  pen_keeps_the_customs(journey, move.leg, move.position)
}

spec fn turned_by(heading: F64, angle: F64) -> F64 { (heading + angle).floor_mod(tau) }

// A heading in the country of leg `from`, once every country up to that of `to` has turned it.
spec fn turned_through(journey: Journey, heading: F64, from: Int, to: Int) -> F64 {
  decreases max(to - from, 0)

  if to <= from { return heading }
  turned_by(
    turned_through(journey, heading, from, to - 1),
    country_of(journey, to).turn.to_radians(),
  )
}

pub proof fn the_engine_leaves_from_the_departure(journey: Journey) {
  spec first = moves(journey)[0].track
  claim identical(first.start, Point { x: journey.departure.x, y: journey.departure.y })
  claim identical(
    first.heading,
    turned_by((journey.departure.facing - 90).to_radians(), journey.route[0].turn.to_radians()),
  )
}

// The pen keeps its place and its heading from one move to the next, and a border only adds the new
// country's turn. The exception is a shunter that has a main line to go back to.
pub proof fn the_pen_carries_on(journey: Journey, at: Size) {
  spec made = moves(journey)

  require 0 < at < made.size
  require made[at].stock != :shunter or every before in 0..at { made[before].stock != :shunter }

  spec move = made[at - 1]
  spec next = made[at]
  spec left_facing =
    turned_by(move.track.heading, swing(journey.train[move.position].act, move.is_mirrored))
  claim identical(next.track.start, move.track.end())
  claim identical(next.track.heading, turned_through(journey, left_facing, move.leg, next.leg))

  if next.stock == :shunter { no_main_line_yet(journey, at) }
}

proof fn no_main_line_yet(journey: Journey, at: Size) {
  spec made = moves(journey)

  require at < made.size, every before in 0..at { made[before].stock != :shunter }

  claim pen_before(journey, made[at].leg, made[at].position).main_line is none

  if at > 0 { no_main_line_yet(journey, at - 1) }
}

spec fn is_last_shunter(made: [Move], last: Int, at: Int) -> Bool {
  0 <= last < at < made.size
    and made[last].stock == :shunter
    and every between in last + 1..at { made[between].stock != :shunter }
}

// A shunter starts where the last one stopped, and only the countries between have turned it.
pub proof fn shunters_extend_the_main_line(journey: Journey, last: Size, at: Size) {
  spec made = moves(journey)

  require is_last_shunter(made, last, at), made[at].stock == :shunter

  claim identical(made[at].track.start, made[last].track.end())
  claim identical(
    made[at].track.heading,
    turned_through(journey, made[last].track.heading, made[last].leg, made[at].leg),
  )

  main_line_is_kept(journey, last, at)
}

proof fn main_line_is_kept(journey: Journey, last: Size, at: Size) {
  spec made = moves(journey)

  require is_last_shunter(made, last, at)

  claim made[last].leg <= made[at].leg
  claim pen_before(journey, made[at].leg, made[at].position).main_line is some(line)
    and identical(line.at, made[last].track.end())
    and identical(
      line.heading,
      turned_through(journey, made[last].track.heading, made[last].leg, made[at].leg),
    )

  if at > last + 1 { main_line_is_kept(journey, last, at - 1) }
}
