import ./geometry { Arc, Point }
import ./parser

fn hider_in(source: Str) -> Turn? {
  moves = travel.moves(parser.parse(source))
  hider(halftone.print(moves), moves[moves.size - 1])
}

// A stroke that's off the sheet isn't hidden, but one can be if all of it that's on the sheet is.
expect hider_in("engine\nvia A") is none
expect hider_in("from x 1150\nengine\ndining size 70\nvia A") is none
expect hider_in("from x 1120\nengine\ndining size 30\nvia A") == Turn { leg: 0, position: 1 }

// A hairline that inks the dots within 3.1 of it: one at each multiple of 6, and a pair between.
fn hairline(leg: Size, position: Size, from: F64, to: F64) -> Move {
  track = Arc { start: Point { x: from, y: 450 }, heading: 0, length: to - from, bend: 0 }
  Move { leg, position, stock: :engine, track, size: 0, ink: 4, is_mirrored: false }
}

fn hider_among(earlier: List<Move>) -> Turn? {
  stroke = hairline(2, 0, 600, 660)
  hider(halftone.print(earlier + [stroke]), stroke)
}

test "one dot of the stroke is enough for it to show" {
  expect hider_among([hairline(0, 1, 600, 657)]) == Turn { leg: 0, position: 1 }
  expect hider_among([hairline(0, 1, 600, 656.5)]) is none
}

test "the move that took the most dots is named, and not one that only lies behind them" {
  expect hider_among([hairline(0, 1, 600, 612), hairline(1, 0, 600, 660)])
    == Turn { leg: 1, position: 0 }
  expect hider_among([hairline(0, 1, 600, 648), hairline(1, 0, 600, 660)])
    == Turn { leg: 0, position: 1 }
}

test "a carriage's moves in two countries are counted apart" {
  expect hider_among([hairline(0, 1, 600, 612), hairline(0, 2, 615, 639), hairline(1, 1, 645, 660)])
    == Turn { leg: 0, position: 2 }
}

test "on a tie the earliest move is named, wherever it lies" {
  (early, late) = each(((0, 1), (0, 2)), ((0, 2), (1, 0)), ((0, 1), (1, 1)))
  (first, second) = each((600.0, 639.0), (639.0, 600.0))
  moves: List<Move> = [
    hairline(0, 0, 627, 633),
    hairline(early.0, early.1, first, first + 21),
    hairline(late.0, late.1, second, second + 21),
  ]

  expect hider_among(moves) == Turn { leg: early.0, position: early.1 }
}
