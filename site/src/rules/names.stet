// A name is pinned to a cell, and not to a room, so it stays put while the rooms round it change.
import unicode
import ./islands { Islands }
import ./nearest
import ./rooms { Rooms }

pub const max_name_length = 30

// A name is saved at the end of a line, so a line break in it would add a row to the grid.
pub type Name = Text where it.size > 0 and not it.has('\n') and it.trim_end() == it

pub data Pin { cell: Int, name: Name }

// The same pins in the same order, each on the cell that decides its room. For one that's on
// furniture, that's the nearest cell of any room.
pub fn placed(pins: [Pin], rooms: Rooms, islands: Islands) -> List<Pin> {
  shape = rooms.floor.grid.shape
  pins.map(pin => {
    if not islands.is_furniture(pin.cell) { return pin }
    from = (shape.column(pin.cell), shape.row(pin.cell))
    (x, y) = nearest.find(
      (shape.width, shape.height),
      from,
      (across, down) => rooms.at(across, down) is not none,
    ) else return pin
    Pin { ..pin, cell: y * shape.width + x }
  })
}

// The places in `pins` of those that are in each room.
pub fn pins_by_room(rooms: Rooms, pins: [Pin]) -> List<List<Int>> {
  claim result.size == rooms.count()

  var found = List.filled(rooms.count(), List<Int>())
  for index, pin in pins {
    if rooms.of(pin.cell) is some(room) { found[room].push(index) }
  }

  found
}

// A room that has swallowed several pins gets all their names, and one with none gets a number.
pub fn for_rooms(rooms: Rooms, pins: [Pin]) -> List<Text> {
  claim result.size == rooms.count()
  claim every later in 0..result.size {
    every earlier in 0..later { result[earlier] != result[later] }
  }

  var names = List<Text>(), number = 0
  for inside in pins_by_room(rooms, pins) {
    var name = inside.map(index => pins[index].name).join(" + ")
    while name.is_empty() or names.has(name) or (inside.is_empty() and is_pinned(pins, name)) {
      number += 1
      name = "Room {number}"
    }

    names.push(name)
  }

  names
}

fn is_pinned(pins: [Pin], name: Str) -> Bool { pins.any(pin => are_alike(pin.name, name)) }

fn are_alike(a: Str, b: Str) -> Bool { unicode.name_key(a) == unicode.name_key(b) }

pub type Refusal = blank | too_long | taken

pub fn Refusal.explain(self) -> Text {
  match self {
    :blank => "Give the room a name."
    :too_long => "Keep the name to {max_name_length} characters."
    :taken => "Another room has that name."
  }
}

// Names the room that `cell` is in. The new pin takes the place of all that the room had, and of
// any pin of that name which is in no room. `as_placed` says where each pin counts, and the pins
// that are kept stay on their own cells.
pub fn renamed(rooms: Rooms, pins: [Pin], as_placed: [Pin], cell: Int, typed: Str) -> List<Pin> {
  require as_placed.size == pins.size

  name = Text(unicode.trim(typed)).replace("\n", " ")
  if name.is_empty() { fail Refusal.blank }
  if name.char_count() > max_name_length { fail Refusal.too_long }
  room = rooms.of(cell)
  for other, shown in for_rooms(rooms, as_placed) {
    if room != other and are_alike(shown, name) { fail Refusal.taken }
  }

  if as_placed.any(
    pin => are_alike(pin.name, name) and rooms.of(pin.cell) is some(at) and room != at
  ) {
    fail Refusal.taken
  }

  place = as_placed.find_where(pin => rooms.of(pin.cell) == room) else pins.size
  var kept = List<Pin>()
  for index, pin in pins {
    if rooms.of(as_placed[index].cell) != room and not are_alike(pin.name, name) { kept.push(pin) }
  }

  kept.insert(min(place, kept.size), Pin { cell, name })
  kept
}
