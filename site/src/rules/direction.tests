import ./blueprint { Blueprint }
import ./helpers { grid_of }

test "the direction of a noisy, tilted home is found to within half a degree" {
  degrees = each(-44.0, -27.3, -1.0, 0.0, 2.5, 11.0, 44.0)
  drawing = Blueprint {
    width: 500.0,
    height: 300.0,
    degrees,
    floors: [:box(0.0, 0.0, 300.0, 300.0), :box(290.0, 100.0, 500.0, 300.0)],
    furniture: [:disc(150.0, 150.0, 50.0)],
  }

  expect find(drawing.scan()).degrees.is_near(degrees, 0.5)
}

test "a grid with no walls is taken to be upright" {
  expect find(grid_of(["..", ".?"])).degrees == 0.0
}
