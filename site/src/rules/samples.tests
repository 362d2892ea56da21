import ./findings { about }
import ./plan { Plan, convert }
import ./settings { Settings }

fn shut_off(plan: Plan) -> List<Text> {
  List
    .filled_by(plan.names.size, n => n)
    .filter(n => not plan.details[n].is_linked)
    .map(n => plan.names[n])
}

test "the flat's rooms are all found, and its closet opens only to a smaller robot" {
  home = Sample.flat.home()
  plan = convert(home, Settings {})
  expect plan.names.sorted() == home.pins.map(pin => pin.name).sorted()
  expect shut_off(plan) == ["Closet"] and plan.doors().size == 7
  expect plan.doors().map(door => door.width_cm()).sorted() == [70, 75, 80, 80, 80, 85, 85]
  expect shut_off(convert(home, Settings { robot_cm: 22 })) == []
}

test "each sample has its doors, and just the findings that its complaint is about" {
  outcomes = [Sample.flat, Sample.lounge, Sample.cottage].map(sample => {
    plan = convert(sample.home(), Settings {})
    (plan.doors().size, about(plan).map(it => it.title).join("; "))
  })

  expect outcomes == [
    (7, "No door leads to Closet"),
    (4, "An island parts Lounge from Room 1"),
    (1, "Kitchen and Dining room are one room; No door leads to Laundry"),
  ]
}

test "the flat keeps all its names when its specks are kept, though one is under a name" {
  home = Sample.flat.home()
  names = convert(home, Settings { speck_cells: 0 }).names
  expect home.pins.size == 8 and home.pins.all(pin => names.has(pin.name))
}

test "the lounge is in two until its sofa counts as furniture" {
  home = Sample.lounge.home()
  expect convert(home, Settings {}).names.sorted() == ["Bathroom", "Bedroom", "Lounge", "Room 1"]
  expect convert(home, Settings { furniture_cm: 270 }).names.sorted()
    == ["Bathroom", "Bedroom", "Lounge"]
}

test "the kitchen is swallowed until its arch counts as a doorway" {
  home = Sample.cottage.home()
  plan = convert(home, Settings {})
  expect plan.names.sorted() == ["Kitchen + Dining room", "Laundry", "Parlor"]
  expect shut_off(plan) == ["Laundry"]
  expect convert(home, Settings { doorway_cm: 140 }).names.size == 4
}

// The sofa was drawn 255 by 95 cm, and noise adds a little all round.
test "the lounge's sofa is measured along its tilted walls" {
  found = convert(Sample.lounge.home(), Settings {}).islands.all
  sofa = found.first_where(island => island.kind is :too_long) else panic("the sofa is too long")
  expect 255 <= sofa.length_cm <= 270 and 95 <= sofa.depth_cm <= 110
}
