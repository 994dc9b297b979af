// The proof that changing a carriage never alters what was drawn before its first move, from a
// program's text to the layers that the page paints. Nothing here runs.
import ./halftone { Column, Row, Tone, center, dot_radius }
import ./journey { Journey }
import ./layers { Layer }
import ./newsprint
import ./parser
import ./travel

// Edit any carriages in a program's text. Each dot that was printed before the first of them moved
// is in both finished pictures, with the same place, ink and size.
pub proof fn edits_keep_the_earlier_picture(
  before: Str,
  after: Str,
  ahead: [Str],
  removed: [Str],
  added: [Str],
  behind: [Str],
  row: Row,
  column: Column,
) {
  require parser.swaps_carriages(before, after, ahead, removed, added, behind)
  require parser.parse(before) returns _, parser.parse(after) returns _

  spec a = parser.parse(before)
  spec b = parser.parse(after)

  require travel.moves(a) returns _, travel.moves(b) returns _
  require layers.of(halftone.print(travel.moves(a)), a.train.size) returns _
  require layers.of(halftone.print(travel.moves(b)), b.train.size) returns _

  spec count = parser.carriage_lines(ahead).size
  claim if halftone.print(travel.moves(a)[..count]).dot(row, column) is some(dot) {
    place = center(row, column)
    paints_at_dusk(layers.of(halftone.print(travel.moves(a)), a.train.size), place, dot.tone)
      and paints_at_dusk(layers.of(halftone.print(travel.moves(b)), b.train.size), place, dot.tone)
  }

  parser.edits_stay_behind(before, after, ahead, removed, added, behind)
  first_dots_are_painted(a, a, count, row, column)
  first_dots_are_painted(a, b, count, row, column)
}

// The place is painted, and only in the ink of dusk and at the size that the tone has then.
spec fn paints_at_dusk(painted: [Layer], place: (Int, Int), tone: Tone) -> Bool {
  (any layer in painted { layer.places.has(place) }) and every layer in painted {
    if layer.places.has(place) {
      not layer.is_grey
        and layer.leg == 0
        and layer.ink == newsprint.ink(0)
        and layer.radius == dot_radius(tone, 0, 1)
    }
  }
}

proof fn first_dots_are_painted(a: Journey, b: Journey, count: Size, row: Row, column: Column) {
  require travel.begin_alike(a, b, count)
  require travel.moves(a) returns _, travel.moves(b) returns _
  claim if halftone.print(travel.moves(a)[..count]).dot(row, column) is some(dot) {
    if layers.of(halftone.print(travel.moves(b)), b.train.size) returns painted {
      paints_at_dusk(painted, center(row, column), dot.tone)
    }
  }

  halftone.earlier_dots_are_kept(a, b, count, row, column)
}
