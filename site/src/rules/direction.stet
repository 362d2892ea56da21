// Stage 3, Direction, which finds the direction that most of the walls run in, or at right angles
// to. Seen from that direction, each wall's cells pile up in a few narrow bands.
import ./grid { Grid }
import ./point { Frame, Point, center_of }

// `scores` says how sharply the cells pile up at each whole degree from -45 to 45. The best is 1.
pub data Direction { degrees: F64, scores: List<F64> }

// More than this would only be slower.
const most_points = 6000

pub fn find(grid: Grid) -> Direction {
  faces = List.filled_by(grid.cells.size, cell => cell).filter(cell => grid.is_wall_face(cell))
  if faces.is_empty() {
    return Direction { degrees: 0.0, scores: List.filled(91, 0.0) }
  }

  stride = faces.size.ceil_div(most_points)
  points = List.filled_by(faces.size / stride, i => center_of(grid.shape, faces[i * stride]))
  reach = grid.shape.width + grid.shape.height

  scores = List.filled_by(91, i => sharpness(points, F64(i - 45), reach))
  best = scores.max() else panic("there are 91 scores")
  rough = (scores.find(best) else panic("the best score is one of them")) - 45
  tenths = List.filled_by(19, i => rough * 10 + i - 9)
  fine = tenths.max_by(tenth => sharpness(points, F64(tenth) / 10.0, reach))
    else panic("there are 19 angles")

  // Short walls look about as sharp over a range of angles, and then upright is the likeliest.
  is_upright = 100 * scores[45] >= 99 * sharpness(points, F64(fine) / 10.0, reach)
  Direction {
    degrees: if is_upright { 0.0 } else { F64((fine + 450).floor_mod(900) - 450) / 10.0 },
    scores: scores.map(score => F64(score) / F64(best)),
  }
}

// No point is further than `reach` from the origin.
fn sharpness(points: [Point], degrees: F64, reach: Int) -> Int {
  frame = Frame(degrees)
  pile_up(points, frame.along, reach) + pile_up(points, frame.across, reach)
}

const slices_per_cell = 4
const slices_per_band = 8

// Slides a band that's two cells wide along the axis, and adds up the squares of how many points it
// holds. Fixed bands would favor the grid's own axes, where cells line up by themselves.
fn pile_up(points: [Point], axis: Point, reach: Int) -> Int {
  var slices = List.filled(2 * reach * slices_per_cell + slices_per_band, 0)
  for point in points {
    slices[((point.dot(axis) + F64(reach)) * F64(slices_per_cell)).to_int_clamped()] += 1
  }

  var in_band = 0, total = 0
  for at, count in slices {
    in_band += count
    if at >= slices_per_band { in_band -= slices[at - slices_per_band] }
    total += in_band * in_band
  }

  total
}
