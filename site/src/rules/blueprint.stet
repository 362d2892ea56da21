// Makes the kind of scan that a robot would, from a tidy drawing of a home. Lengths are in cm.
import random { Rng }
import ./grid { Cell, Grid, usual_cell_cm }
import ./point { Frame, Point, center_of }
import ./shape { Shape }

pub type Patch =
  | box(left: F64, top: F64, right: F64, bottom: F64)
  | disc(x: F64, y: F64, radius: F64)

// Walls stand wherever the floor ends, and a doorway is a patch of floor through one.
pub data Blueprint {
  width: F64,
  height: F64,
  degrees: F64 = 0.0,
  floors: List<Patch>,
  furniture: List<Patch> = [],
  unseen: List<Patch> = [],
  windows: List<Window> = [],
  noise: F64 = 1.0,
}

// Beams go out through a window, and mark the garden as floor.
pub data Window { at: Point, degrees: F64 }

const margin = 45.0
const wall_depth = 9.5

// How far a point is outside the patch. It's negative inside.
fn Patch.distance_to(self, point: Point) -> F64 {
  match self {
    :box(left, top, right, bottom) =>
      max(max(left - point.x, point.x - right), max(top - point.y, point.y - bottom))
    :disc(x, y, radius) => point.distance_to(Point { x, y }) - radius
  }
}

fn distance_to_any(patches: [Patch], point: Point) -> F64 {
  var least = F64.infinity()
  for patch in patches { least = min(least, patch.distance_to(point)) }
  least
}

fn Blueprint.truth_at(self, point: Point) -> Cell {
  if distance_to_any(@unseen, point) < 0.0 { return :unexplored }
  to_furniture = distance_to_any(@furniture, point)
  if to_furniture < -wall_depth { return :unexplored }
  to_floor = distance_to_any(@floors, point)
  if to_furniture > 0.0 and to_floor <= 0.0 { return :free }
  if to_floor < wall_depth { :blocked } else { :unexplored }
}

fn Blueprint.shape(self) -> Shape {
  along = Frame(@degrees).along
  (cos, sin) = (along.x.abs(), along.y.abs())
  Shape {
    width: cells_across(@width * cos + @height * sin),
    height: cells_across(@width * sin + @height * cos),
  }
}

fn cells_across(length: F64) -> Int {
  ((length + 2.0 * margin) / F64(usual_cell_cm)).to_int_clamped()
}

fn middle_of(shape: Shape) -> Point {
  Point { x: F64(shape.width), y: F64(shape.height) }.times(0.5)
}

fn Blueprint.middle(self) -> Point { Point { x: @width, y: @height }.times(0.5) }

// The cell of the scan that a point of the drawing falls in.
pub fn Blueprint.cell_at(self, point: Point) -> Int? {
  offset = Frame(@degrees).to_grid(point.minus(@middle())).times(1.0 / F64(usual_cell_cm))
  middle_of(@shape()).plus(offset).cell_in(@shape())
}

pub fn Blueprint.scan(self) -> Grid {
  (shape, frame) = (@shape(), Frame(@degrees))
  var rng = random.new(7), cells = List<Cell>()
  for cell in 0..shape.size() {
    offset = center_of(shape, cell).minus(middle_of(shape)).times(F64(usual_cell_cm))
    wobble = Point { x: rng.float() - 0.5, y: rng.float() - 0.5 }.times(3.0 * @noise)
    truth = @truth_at(frame.from_grid(offset).plus(@middle()).plus(wobble))
    cells.push(misread(truth, @noise, edit rng))
  }

  for window in @windows { @shine_through(window, edit cells, edit rng) }
  Grid { shape, cell_cm: usual_cell_cm, cells }
}

fn misread(truth: Cell, noise: F64, edit rng: Rng) -> Cell {
  roll = rng.float()
  match truth {
    :free if roll < 0.012 * noise => :blocked
    :blocked if roll < 0.02 * noise => :free
    :unexplored if roll < 0.002 * noise => :blocked
    else => truth
  }
}

fn Blueprint.shine_through(self, window: Window, edit cells: List<Cell>, edit rng: Rng) {
  for _ in 0..14 {
    heading = Frame(window.degrees + 70.0 * (rng.float() - 0.5)).along
    for reach in 0..rng.between(30, 130) {
      cell = @cell_at(window.at.plus(heading.times(F64(reach)))) else break
      if cells[cell] is :unexplored { cells[cell] = :free }
    }
  }
}

test "a drawing without noise becomes floor, walls, and furniture with an unseen inside" {
  drawing = Blueprint {
    width: 200.0,
    height: 100.0,
    noise: 0.0,
    floors: [:box(0.0, 0.0, 200.0, 100.0)],
    furniture: [:box(50.0, 25.0, 100.0, 75.0)],
  }

  scan = drawing.scan()
  expect scan.shape == Shape { width: 58, height: 38 }
  expect scan.cells.count(cell => cell is :free) == 40 * 20 - 10 * 10
  expect [6, 7, 9, 19, 21].map(x => scan.at(x, 19))
    == [:unexplored, :blocked, :free, :blocked, :unexplored]
}
