// A name is pinned to a cell, and not to a room, so it stays put while the rooms round it change.
import unicode
import ./islands { Islands }
import ./nearest
import ./rooms { Rooms }

pub const max_name_length = 30

// A name is saved at the end of a line, so a line break in it would add a row to the grid.
pub type Name = Text where it.size > 0 and not it.has('\n') and it.trim_end() == it

pub data Pin { cell: Int, name: Name }

// A home's pin, with the `anchor` cell that decides its room. That's its own cell, or for one
// that's on furniture, the nearest cell of any room. `number` says how early in the home's list it
// comes.
pub data PlacedPin { pin: Pin, number: Int, anchor: Int }

pub fn placed(pins: [Pin], rooms: Rooms, islands: Islands) -> List<PlacedPin> {
  List.filled_by(pins.size, number => {
    PlacedPin { pin: pins[number], number, anchor: anchor_for(pins[number].cell, rooms, islands) }
  })
}

fn anchor_for(cell: Int, rooms: Rooms, islands: Islands) -> Int {
  if not islands.is_furniture(cell) { return cell }
  shape = rooms.floor.grid.shape
  (x, y) = nearest.find(
    (shape.width, shape.height),
    (shape.column(cell), shape.row(cell)),
    (across, down) => rooms.at(across, down) is not none,
  ) else return cell
  y * shape.width + x
}

pub fn PlacedPin.room_in(self, rooms: Rooms) -> Int? { rooms.of(@anchor) }

pub fn pins_by_room(rooms: Rooms, pins: [PlacedPin]) -> List<List<PlacedPin>> {
  claim result.size == rooms.count()

  var found = List.filled(rooms.count(), List<PlacedPin>())
  for pin in pins {
    if pin.room_in(rooms) is some(room) { found[room].push(pin) }
  }

  found
}

// A room that has swallowed several pins gets all their names, and one with none gets a number.
pub fn for_rooms(rooms: Rooms, pins: [PlacedPin]) -> List<Text> {
  claim result.size == rooms.count()
  claim every later in 0..result.size {
    every earlier in 0..later { result[earlier] != result[later] }
  }

  var names = List<Text>(), number = 0
  for inside in pins_by_room(rooms, pins) {
    var name = inside.map(it => it.pin.name).join(" + ")
    while name.is_empty() or names.has(name) or (inside.is_empty() and is_pinned(pins, name)) {
      number += 1
      name = "Room {number}"
    }

    names.push(name)
  }

  names
}

fn is_pinned(pins: [PlacedPin], name: Str) -> Bool { pins.any(it => are_alike(it.pin.name, name)) }

fn are_alike(a: Str, b: Str) -> Bool { unicode.name_key(a) == unicode.name_key(b) }

pub type Refusal = blank | too_long | taken

pub fn Refusal.explain(self) -> Text {
  match self {
    :blank => "Give the room a name."
    :too_long => "Keep the name to {max_name_length} characters."
    :taken => "Another room has that name."
  }
}

// Names the room that `cell` is in, and returns the home's new pins. The new one takes the place of
// all that the room had, and of any pin of that name which is in no room.
pub fn renamed(rooms: Rooms, pins: [PlacedPin], cell: Int, typed: Str) -> List<Pin> {
  name = Text(unicode.trim(typed)).replace("\n", " ")
  if name.is_empty() { fail Refusal.blank }
  if name.char_count() > max_name_length { fail Refusal.too_long }
  room = rooms.of(cell)
  for other, shown in for_rooms(rooms, pins) {
    if room != other and are_alike(shown, name) { fail Refusal.taken }
  }

  if pins.any(it => are_alike(it.pin.name, name) and it.room_in(rooms) is some(at) and room != at) {
    fail Refusal.taken
  }

  place = pins.find_where(it => it.room_in(rooms) == room) else pins.size
  var kept = List<Pin>()
  for it in pins {
    if it.room_in(rooms) != room and not are_alike(it.pin.name, name) { kept.push(it.pin) }
  }

  kept.insert(min(place, kept.size), Pin { cell, name })
  kept
}
