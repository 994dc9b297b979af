import ./conductor
import ./journey { Stock }
import ./parser

fn advice(source: Str) -> Departure? {
  journey = parser.parse(source)
  better_departure(journey.departure, travel.moves(journey))
}

// Whether the picture fits once the conductor's line has been typed in.
fn fits_as_advised(from: Str, rest: Str) -> Bool {
  better = advice("{from}\n{rest}") else return true
  line = conductor.off_the_sheet(better).lines().last() else panic("the note has lines")
  advice("{line}\n{rest}") is none
}

expect advice("engine\nsleeper\nvia A") is none
expect advice("engine\nsleeper long 5000 ink 0\nvia A") is not none
expect advice("engine\ndining size 5000 ink 0\nvia A") is none
expect advice("engine\ndining size 5000 ink 4\nvia A") is not none
expect advice("from x 1190\nengine long 100\nvia A") == Departure { x: 550 }
expect fits_as_advised("", "engine\n{"mail\n".repeat(300)}via A grows 100")
expect fits_as_advised("from x -1000000 scale 1000000", "engine long 1000000\nvia A")
expect fits_as_advised("from y 1000000 scale 0", "engine\nvia A")

type Carriages = List<(Stock, u16, i8, u16)> where it.size < 1000

test "the advice makes the picture fit" (carriages: Carriages, x: i16, facing: u8, growth: u8) {
  lines = carriages
    .filter(carriage => carriage.0 != :engine)
    .map(((stock, long, bend, size)) => "{stock.name} long {long} bend {bend} size {size}\n")
  rest = "engine\n{lines.join("")}via A grows {growth}"

  // A long train that grows this fast is refused, and has no picture to fit.
  if (1 + F64(growth) / 100).powi(lines.size + 1) > 1e100 {
    expect parser.parse(rest) fails parser.Mistake { problem: :overgrown, .. }
    return
  }

  expect fits_as_advised("from x {x} facing {facing}", rest)
}

table Amount | text: Str {
  nothing    | "0"
  least      | "5e-324"
  tiny       | "1e-150"
  one        | "1"
  most       | "1000000"
}

table Angle | text: Str {
  straight  | "0"
  slight    | "0.00006"
  right     | "90"
  full      | "-360"
}

type Extremes = List<(Stock, Amount, Angle, Amount)> where it.size <= 23

// The program's only two panics are in `shortened`, and the prover can't rule them out.
test "numbers at the ends of their ranges still get advice that fits" (
  carriages: Extremes,
  scale: Amount,
  growth: Amount,
  is_far_off: Bool,
) {
  lines = carriages
    .filter(carriage => carriage.0 != :engine)
    .map(
      ((
        stock,
        long,
        bend,
        size,
      )) => "{stock.name} long {long.text} bend {bend.text} size {size.text}\n"
    )
  from = "from x {if is_far_off { -1_000_000 } else { 600 }} scale {scale.text}"
  expect fits_as_advised(from, "engine\n{lines.join("")}via A grows {growth.text} rattles 100")
}

// A stretch of the route, whose countries all have the same custom.
table Stretch | custom: Str             | zoom: F64 {
  vanishing   | "shrinks 99.9999999999" | 1e-12
  dwindling   | "shrinks 40"            | 0.6
  swelling    | "grows 60"              | 1.6
  exploding   | "grows 1000000"         | 10_001
}

type Length = Int where 1 <= it <= 60
type Stretches = List<(Stretch, Length)> where it.size <= 4

// The powers of ten by which these stretches grow a train, taken together.
fn growth_over(stretches: [(Stretch, Length)]) -> F64 {
  stretches.sum(((stretch, length)) => stretch.zoom.log10() * F64(length))
}

test "a train that shrinks and grows by turns is refused as overgrown, or gets advice that fits" (
  stretches: Stretches,
  scale: Amount,
) {
  // 26 of these leave a size that has few digits, and 27 leave none, unless the scale was large.
  var route = "via A {Stretch.vanishing.custom}\n".repeat(each(0, 26, 27))
  for (stretch, length) in stretches { route += "via B {stretch.custom}\n".repeat(length) }

  from = "from scale {scale.text}"
  rest = "engine\n{"mail\n".repeat(route.count("\n"))}{route}via Coast"
  var most = 0.0
  for end in 0..=stretches.size {
    for start in 0..end { most = max(most, growth_over(stretches[start..end])) }
  }

  if most > 100 {
    expect parser.parse("{from}\n{rest}") fails parser.Mistake { problem: :overgrown, .. }
  } else {
    expect fits_as_advised(from, rest)
  }
}

test "a train isn't let off its growth because it shrank first" {
  route = "via A shrinks 99.9999999999\n".repeat(26) + "via B grows 1000000\n".repeat(81)
  expect parser.parse(
    "from scale 1000000\nengine\n{"mail\n".repeat(107)}{route}"
  ) fails parser.Mistake { problem: :overgrown, .. }
}
