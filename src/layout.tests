import random
import ./folding { Sight, look }
import ./puzzle
import ./samples
import ./sheet { Face, Square }
import ./tree { spot_of }

fn id_of(face: Face?) -> Int {
  shown = face else return no_face
  Int(shown.side) * spot_count + spot_of(shown.square)
}

fn layer_of(square: Square, sight: Sight?) -> Layer {
  face = sight?.face else return :nowhere
  if face.square.x != square.x {
    :side_flap
  } else if face.square.y != square.y {
    :end_flap
  } else {
    :front
  }
}

test "a layout has the faces and the steps of the square-by-square version" (
  grid: Grid,
  seed: u32,
) {
  var rng = random.new(seed), folds = List<Crease>()
  drawn = samples.random_sheet(grid, 5, edit rng)
  for crease in rng.sample(samples.all_creases(grid), 3) {
    if folds.all(other => flap_layer(other) != flap_layer(crease)) { folds.push(crease) }
  }

  layout = Layout(drawn, folds)
  for square in grid.squares() {
    spot = spot_of(square)
    expect layout.layer(spot) == layer_of(square, look(drawn, folds, square))
    there = look(drawn, folds, square) else continue
    expect layout.face(spot) == id_of(there.face)

    for direction in Direction.all {
      is_step = layout.plane[spot] & direction.bit != 0
      gate = layout.gates[Int(layout.layer(spot))].first_where(
        each => each.to == spot and each.bit == direction.bit
      )
      if grid.neighbor(square, direction.opposite()) is some(from)
          and look(drawn, folds, from) is some(here)
          and puzzle.is_open(here, direction, there) {
        expect is_step == (layer_of(from, here) == layout.layer(spot))
        expect is_step or (gate?.here == u16(id_of(here.face)) and gate?.there == layout.face(spot))
        expect not (is_step and gate is not none)
      } else {
        expect not is_step and gate is none
      }
    }
  }
}
