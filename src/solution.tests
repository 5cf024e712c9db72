import ./samples { bridge, bridge_crease }
import ./walkthrough { Run }

test "a step's directions name the flaps and count the squares" {
  runs = List.filled_by(5, index => Run {
    direction: if index % 2 == 0 { :up } else { :left },
    length: index + 1,
  })

  step = Step { changes: [:open(bridge_crease), :fold(bridge_crease)], folds: [], runs, path: [] }
  expect directions(bridge(), step, is_first: false, is_last: true) == [
    "Open the left flap, along A.",
    "Fold the left flap over, along A.",
    "Go up 1, left 2, up 3, left 4,",
    "up 5.",
    "You've reached G!",
  ]
}

test "the start and goal are left out of a picture in which a flap hides or lifts them" {
  expect is_showing(bridge(), [bridge_crease], Square { x: 2, y: 0 })
  expect not is_showing(bridge(), [bridge_crease], Square { x: each(0, 1), y: 0 })
}
