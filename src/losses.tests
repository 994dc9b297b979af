import ./parser

fn losses(source: Str) -> List<Loss?> {
  moves = travel.moves(parser.parse(source))
  plate = halftone.print(moves)
  moves.map(move => loss(plate, move))
}

fn behind(dots: Size, leg: Size, position: Size) -> Loss? {
  Loss { dots, most_behind: Turn { leg, position } }
}

test "a move loses dots to earlier ones, in its own country or another, and never to later ones" {
  expect losses("engine\ndining size 70\nvia A") == [none, behind(35, 0, 0), behind(35, 0, 1)]
}

test "nothing is lost off the sheet, or by a move with no ink" {
  expect losses("from x 2000\nengine\ndining size 70\nvia A") == [none, none, none]
  expect losses("engine\ndining size 70 ink 0\nvia A")[1] is none
}
