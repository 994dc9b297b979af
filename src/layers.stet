// Sorts a plate's dots into the layers that the page paints: one for each size in each country,
// and another for those of them that are grey.
import ./halftone { Column, Plate, Radius, Row, center, column_count, dawn, dot_radius, row_count }
import ./newsprint
import ./view { View }

pub data Layer { is_grey: Bool, leg: Size, ink: Text, radius: Radius, places: List<(Int, Int)> }

// Whether a dot is grey, its country and its radius. Kinds that sort first are painted on top.
type Kind = (Bool, Size, Radius)

// The kind of the dot that's here, if the view has one.
spec fn kind_at(plate: Plate, legs: Size, view: View, row: Row, column: Column) -> Kind? {
  dot = try plate.dot(row, column)
  if dot.leg >= legs or not view.has_reached(dot.leg, legs) { return none }
  (view.greys(dot.position), dot.leg, dot_radius(dot.tone, dot.leg, legs))
}

// How many dots of this kind there are, or 0 if it's grey.
spec fn inked_of(places: Map<Kind, List<(Int, Int)>>, kind: Kind) -> Int {
  if kind.0 { 0 } else { places.get(kind)?.size else 0 }
}

spec fn inked_count(places: Map<Kind, List<(Int, Int)>>) -> Int {
  places.entry_list().sum(entry => if entry.key.0 { 0 } else { entry.value.size })
}

fn places_by_kind(plate: Plate, legs: Size, view: View) -> Map<Kind, List<(Int, Int)>> {
  proved require plate.is_within(legs)
  claim every kind, _ in result {
    kind.1 < legs and if kind.0 { not view.followed.is_empty() }
  }

  claim every row: Row, column: Column, kind: Kind {
    (result.get(kind) is some(places) and places.has(center(row, column)))
      == (kind_at(plate, legs, view, row, column) == kind)
  }

  claim inked_count(result) == plate.owners().count(owner => view.picks(owner, legs))

  var found = Map<Kind, List<(Int, Int)>>()
  for row in 0..row_count {
    invariant inked_count(found)
      == plate.owners_before(row, 0).count(owner => view.picks(owner, legs))
    invariant every r: Row, c: Column, kind: Kind {
      (found.get(kind) is some(places) and places.has(center(r, c)))
        == (r < row and kind_at(plate, legs, view, r, c) == kind)
    }

    for column in 0..column_count {
      invariant inked_count(found)
        == plate.owners_before(row, column).count(owner => view.picks(owner, legs))
      invariant every r: Row, c: Column, kind: Kind {
        (found.get(kind) is some(places) and places.has(center(r, c)))
          == ((r < row or (r == row and c < column)) and kind_at(plate, legs, view, r, c) == kind)
      }

      dot = plate.dot(row, column) else continue
      if not view.has_reached(dot.leg, legs) { continue }
      kind = (view.greys(dot.position), dot.leg, dot_radius(dot.tone, dot.leg, legs))
      found.get_or_insert(kind, []).push(center(row, column))
    }
  }

  found
}

// The layers from the bottom up.
pub fn of(plate: Plate, legs: Size, view: View = View {}) -> List<Layer> {
  proved require plate.is_within(legs)

  // The largest dots overlap, so grey has to lie beneath all ink, and a later country's ink beneath
  // an earlier one's.
  claim every at in 1..result.size {
    (result[at].is_grey, result[at].leg) <= (result[at - 1].is_grey, result[at - 1].leg)
  }

  claim every layer in result {
    layer.leg < legs
      and layer.ink
        == if layer.is_grey { newsprint.pale_grey } else { newsprint.ink(dawn(layer.leg, legs)) }
  }

  claim if view.followed.is_empty() {
    every layer in result { not layer.is_grey }
  }

  // Each dot so far is painted, and only ever at its own size, and in grey or its own country's
  // ink.
  claim every row: Row, column: Column {
    if plate.dot(row, column) is some(dot) and view.has_reached(dot.leg, legs) {
      any layer in result { layer.places.has(center(row, column)) }
    }
  }

  claim every row: Row, column: Column {
    every layer in result {
      if layer.places.has(center(row, column)) {
        kind_at(plate, legs, view, row, column) == (layer.is_grey, layer.leg, layer.radius)
      }
    }
  }

  places = places_by_kind(plate, legs, view)
  places.keys().sorted().reversed().map(((is_grey, leg, radius)) => Layer {
    is_grey,
    leg,
    ink: if is_grey { newsprint.pale_grey } else { newsprint.ink(dawn(leg, legs)) },
    radius,
    places: places[(is_grey, leg, radius)],
  })
}

proof fn sorting_keeps_the_count(places: Map<Kind, List<(Int, Int)>>, layers: [Layer]) {
  spec kinds = places.keys().sorted().reversed()

  require layers.size == kinds.size
  require every at, layer in layers {
    layer.is_grey == kinds[at].0 and places.get(kinds[at])?.size == layer.places.size
  }

  claim layers.sum(layer => if layer.is_grey { 0 } else { layer.places.size })
    == inked_count(places)

  prove places.keys().map(kind => inked_of(places, kind))
    == places.entry_list().map(entry => if entry.key.0 { 0 } else { Int(entry.value.size) })
  permutation_sum(kinds, places.keys(), kind => inked_of(places, kind))
  prove layers.map(layer => if layer.is_grey { 0 } else { Int(layer.places.size) })
    == kinds.map(kind => inked_of(places, kind))
}

// As many dots are painted in ink as the view picks, which is the log's total.
pub proof fn the_inked_dots_add_up(plate: Plate, legs: Size, view: View) {
  require plate.is_within(legs)
  require of(plate, legs, view) returns _
  claim of(plate, legs, view).sum(layer => if layer.is_grey { 0 } else { layer.places.size })
    == plate.owners().count(owner => view.picks(owner, legs))

  sorting_keeps_the_count(places_by_kind(plate, legs, view), of(plate, legs, view))
}

// Whatever a view paints at a dot's place, the finished picture paints there too, at the same size,
// and in the same ink unless the view's is grey.
pub proof fn looking_changes_nothing(
  plate: Plate,
  legs: Size,
  view: View,
  row: Row,
  column: Column,
) {
  require plate.is_within(legs)
  require of(plate, legs, view) returns _, of(plate, legs) returns _

  spec place = center(row, column)
  spec finished = of(plate, legs)
  claim every layer in of(plate, legs, view) {
    if layer.places.has(place) {
      (any whole in finished { whole.places.has(place) }) and every whole in finished {
        if whole.places.has(place) {
          layer.radius == whole.radius
            and (layer.ink == whole.ink or layer.ink == newsprint.pale_grey)
        }
      }
    }
  }

  if plate.dot(row, column) is some(dot) {
    spec radius = dot_radius(dot.tone, dot.leg, legs)
    prove kind_at(plate, legs, View {}, row, column) == (false, dot.leg, radius)
    prove every layer in of(plate, legs, view) {
      if layer.places.has(place) { layer.radius == radius and layer.leg == dot.leg }
    }
  }
}

// A dot is painted in ink just if the view picks its move, which is when the log counts it.
pub proof fn just_the_picked_dots_are_inked(
  plate: Plate,
  legs: Size,
  view: View,
  row: Row,
  column: Column,
) {
  require plate.is_within(legs)
  require of(plate, legs, view) returns _

  claim (any layer in of(plate, legs, view) {
    not layer.is_grey and layer.places.has(center(row, column))
  }) == (plate.dot(row, column) is some(dot) and view.picks(dot.turn(), legs))
}
