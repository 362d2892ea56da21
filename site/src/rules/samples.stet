// Made-up homes to start from, each with the names that its customer gave to the rooms.
import ./blueprint { Blueprint, Window }
import ./home { Home }
import ./names { Pin }
import ./point { Point }

pub table Sample | title: Str          | complaint: Str {
  flat           | "Family flat"       | "The map is fine, but it never cleans our closet."
  lounge         | "Lounge in two"     | "Why does the app think that my lounge is two rooms?"
  cottage        | "Swallowed kitchen" | "I send it to the kitchen, and it does the dining room too."
  studio         | "Empty studio"      | ""
}

data Label { name: Text, x: F64, y: F64 }

pub fn Sample.home(self) -> Home {
  match self {
    :flat => flat()
    :lounge => lounge()
    :cottage => cottage()
    :studio => studio()
  }
}

fn scanned(drawing: Blueprint, dock: Point, labels: [Label]) -> Home {
  pins = labels.map(label => Pin {
    cell: drawing.cell_at(Point { x: label.x, y: label.y }) else panic("a label is on the drawing"),
    name: label.name,
  })

  Home { grid: drawing.scan(), dock: drawing.cell_at(dock), pins }
}

fn label(name: Str, x: F64, y: F64) -> Label { Label { name, x, y } }

fn window(x: F64, y: F64, degrees: F64) -> Window { Window { at: Point { x, y }, degrees } }

// The closet's door was only ajar.
fn flat() -> Home {
  drawing = Blueprint {
    width: 1000.0,
    height: 680.0,
    degrees: -9.0,
    floors: [
      :box(0.0, 0.0, 470.0, 380.0), :box(485.0, 0.0, 755.0, 255.0), :box(770.0, 0.0, 1000.0, 255.0),
      :box(485.0, 270.0, 1000.0, 395.0), :box(0.0, 395.0, 380.0, 680.0),
      :box(395.0, 410.0, 610.0, 620.0), :box(625.0, 410.0, 865.0, 680.0),
      :box(880.0, 410.0, 1000.0, 570.0),

      // These are the doorways.
      :box(460.0, 282.0, 495.0, 370.0), :box(460.0, 90.0, 495.0, 180.0),
      :box(600.0, 245.0, 685.0, 280.0), :box(800.0, 245.0, 880.0, 280.0),
      :box(270.0, 370.0, 355.0, 405.0), :box(520.0, 385.0, 595.0, 420.0),
      :box(700.0, 385.0, 780.0, 420.0), :box(925.0, 385.0, 955.0, 420.0),
    ],
    furniture: [
      :box(45.0, 90.0, 130.0, 290.0), :box(185.0, 60.0, 245.0, 130.0), :disc(390.0, 60.0, 22.0),
      :box(485.0, 0.0, 755.0, 55.0), :box(40.0, 470.0, 125.0, 640.0),
      :box(925.0, 40.0, 965.0, 160.0), :disc(815.0, 630.0, 24.0),
    ],
    windows: [window(250.0, -8.0, -90.0), window(1008.0, 200.0, 0.0), window(220.0, 688.0, 90.0)],
  }

  labels = [
    label("Living room", 330.0, 230.0), label("Kitchen", 620.0, 150.0),
    label("Study", 850.0, 130.0), label("Hall", 740.0, 330.0), label("Bedroom", 250.0, 540.0),
    label("Bathroom", 500.0, 520.0), label("Nursery", 740.0, 530.0), label("Closet", 940.0, 500.0),
  ]
  scanned(drawing, Point { x: 220.0, y: 355.0 }, labels)
}

// The sofa is so long that it's taken for a wall.
fn lounge() -> Home {
  drawing = Blueprint {
    width: 900.0,
    height: 690.0,
    degrees: 14.0,
    floors: [
      :box(0.0, 0.0, 900.0, 410.0), :box(0.0, 425.0, 380.0, 690.0),
      :box(395.0, 425.0, 640.0, 640.0), :box(90.0, 400.0, 175.0, 435.0),
      :box(410.0, 400.0, 485.0, 435.0),
    ],
    furniture: [
      :box(520.0, 80.0, 615.0, 335.0), :disc(810.0, 85.0, 35.0), :box(60.0, 50.0, 200.0, 130.0),
      :box(250.0, 560.0, 340.0, 650.0),
    ],
    windows: [window(908.0, 200.0, 0.0), window(330.0, -8.0, -90.0)],
  }

  labels = [
    label("Lounge", 300.0, 230.0), label("Bedroom", 140.0, 550.0), label("Bathroom", 520.0, 540.0),
  ]
  scanned(drawing, Point { x: 25.0, y: 280.0 }, labels)
}

// An arch joins the kitchen to the dining room, and a basket stands just inside the laundry.
fn cottage() -> Home {
  drawing = Blueprint {
    width: 900.0,
    height: 600.0,
    degrees: -24.0,
    noise: 1.5,
    floors: [
      :box(0.0, 0.0, 340.0, 320.0), :box(355.0, 0.0, 760.0, 320.0), :disc(760.0, 160.0, 125.0),
      :box(0.0, 335.0, 230.0, 540.0), :box(245.0, 335.0, 700.0, 600.0),
      :box(330.0, 90.0, 365.0, 225.0), :box(75.0, 310.0, 150.0, 345.0),
      :box(560.0, 310.0, 645.0, 345.0),
    ],
    furniture: [
      :box(0.0, 0.0, 340.0, 55.0), :disc(790.0, 160.0, 45.0), :box(55.0, 360.0, 170.0, 400.0),
      :box(290.0, 490.0, 450.0, 560.0),
    ],
    unseen: [:disc(700.0, 600.0, 110.0)],
    windows: [window(560.0, -8.0, -90.0)],
  }

  labels = [
    label("Kitchen", 170.0, 190.0), label("Dining room", 540.0, 160.0),
    label("Laundry", 115.0, 470.0), label("Parlor", 500.0, 430.0),
  ]
  scanned(drawing, Point { x: 440.0, y: 25.0 }, labels)
}

fn studio() -> Home {
  drawing = Blueprint {
    width: 600.0,
    height: 400.0,
    noise: 0.0,
    floors: [:box(0.0, 0.0, 600.0, 400.0)],
  }

  scanned(drawing, Point { x: 27.0, y: 202.0 }, [])
}
