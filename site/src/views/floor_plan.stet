// The last stage's overlay, which is the finished plan.
import ../rules/openings { Opening }
import ../rules/plan { Plan }
import ../rules/point { Point, center_of }
import ../rules/spots { Spot }
import ../rules/svg_path
import ../viewing
import ./marks { Cells, Robot, Tag, letter_size }

// On a coarse grid a wall is drawn thicker, so that its two faces still meet.
const wall_cm = 13.0

const colors: List<Literal> = [
  "#3f7fc4", "#c9764a", "#8a6cc8", "#5b7189", "#c2587c", "#2a9aa6", "#4c9a63", "#b98d35",
  "#778f45", "#b95f55", "#6572d0", "#2f8f83",
]

// A named room keeps its color while the rooms round it change. The others count down from the end.
pub fn color_of(plan: Plan, room: Int) -> Literal {
  unnamed_before = plan.details[..room].count(it => it.pins.is_empty())
  index = plan.details[room].pins.first()?.number else (-1 - unnamed_before)
  colors[index.floor_mod(colors.size)]
}

pub view FloorPlan(plan: Plan) {
  <Cells grid={plan.cleaned()} is_dim={true}/>
  <Floors plan={plan}/>
  <Highlight plan={plan}/>
  <Contents plan={plan}/>
  for index, opening in plan.openings key index { <OpeningMark plan={plan} opening={opening}/> }
}

pub view Floors(plan: Plan) {
  // Walls go under the floors, so that only the outer half of each line shows.
  <g class="walls" stroke-width={2.0 * max(wall_cm / F64(plan.scan.cell_cm), 0.55)}>
    for room, outline in plan.outlines key room {
      <path d={svg_path.lines(outline.stretches(:wall))}/>
    }
  </g>
  for room, outline in plan.outlines key room {
    <path
      class="room"
      fill={color_of(plan, room)}
      d={outline.rings.map(ring => svg_path.polygon(ring.map(corner => corner.at))).join("")}
    />
    <path class="wall-face" d={svg_path.lines(outline.stretches(:wall))}/>
    <path class="frontier" d={svg_path.lines(outline.stretches(:unexplored))}/>
  }
}

// The room under the pointer shows its own cells, which the outline only approximates.
view Highlight(plan: Plan) {
  live room = plan.room_at(viewing.cell else -1)
  live path =
    svg_path.cells(plan.scan.shape, cell => @room is not none and plan.rooms.of(cell) == @room)

  <g class="cells"><path class="highlight" d={@path}/></g>
}

// What an outline may take in or smooth over is drawn on top of it, cell by cell.
view Contents(plan: Plan) {
  grid = plan.cleaned()

  <g class="cells">
    <path class="furnishing" d={svg_path.cells(grid.shape, at => plan.islands.is_furniture(at))}/>
    <path class="paint-locked" d={svg_path.cells(grid.shape, at => grid.cells[at] is :locked)}/>
  </g>
}

view OpeningMark(plan: Plan, opening: Opening) {
  if viewing.spotlight == opening.middle() {
    <Attempt plan={plan} opening={opening}/>
    return
  }

  <Tag
    class={if opening.is_door() { "door" } else { "no-door" }}
    at={opening.middle()}
    shape={plan.scan.shape}
    text={if opening.is_door() { "{opening.width_cm()}" } else { "× {opening.width_cm()}" }}
  />
}

// The robot drives along a door's route, or stands stuck where there's no door.
view Attempt(plan: Plan, opening: Opening) {
  if opening.best_gap().access is :door(route) {
    <Drive plan={plan} route={route.spots()}/>
  } else {
    <g class="stuck" transform="translate({opening.middle().x} {opening.middle().y})">
      <Robot plan={plan}/>
    </g>
  }
}

view Drive(plan: Plan, route: List<Spot>) {
  var ticks = 0

  task go_back_and_forth {
    loop {
      await sleep(80ms)
      @ticks += 1
    }
  }

  lap = @ticks % (2 * route.size)
  at = route[min(lap, 2 * route.size - 1 - lap)].point()

  <path
    class="route"
    d={svg_path.line(route.map(spot => spot.point()))}
    stroke-width={F64(plan.settings.robot_cm) / F64(plan.scan.cell_cm)}
  />
  <g class="driving" style.translate="{at.x}px {at.y}px"><Robot plan={plan}/></g>
}

// They're apart from the plan so that they can be drawn over the dock.
pub view RoomLabels(plan: Plan) {
  for room in 0..plan.names.size { <RoomLabel plan={plan} room={room}/> }
}

// A label is at its room's heart. If the dock is there, it moves up or down, so long as it can stay
// in the room. Its size is reckoned for a phone, where map.css makes it largest.
fn label_place(plan: Plan, room: Int) -> Point {
  shape = plan.scan.shape
  heart = center_of(shape, plan.details[room].heart)
  dock = center_of(shape, plan.rooms.floor.dock else return heart)
  radius = 0.55 * F64(plan.settings.robot_cm) / F64(plan.scan.cell_cm)  // This takes in its rim.
  across = radius + 0.5 * F64(max(plan.names[room].char_count(), 6)) * letter_size(shape)
  down = radius + 2.0 * letter_size(shape)
  if (heart.x - dock.x).abs() >= across or (heart.y - dock.y).abs() >= down { return heart }

  clear = [dock.y + down, dock.y - down].map(y => Point { x: heart.x, y })
  in_room = clear.filter(place => plan.room_at(place.cell_in(shape) else -1) == room)
  in_room.min_by(place => place.distance_to(heart)) else heart
}

view RoomLabel(plan: Plan, room: Int) {
  at = label_place(plan, room)

  <g
    class="room-label"
    transform="translate({at.x} {at.y}) scale({letter_size(plan.scan.shape) / 16.0})"
  >
    <text class="name" y="-8">{plan.names[room]}</text>
    <text class="area" y="11">"{plan.area_m2(room).to_fixed(1)} m²"</text>
  </g>
}
