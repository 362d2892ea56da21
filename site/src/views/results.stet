// The output, as a table of rooms and a table of the openings between them.
import fields
import icons { Icon }
import extra/data_table
import ../correcting
import ../rules/correction { Correction }
import ../rules/gaps { Access }
import ../rules/openings { Opening }
import ../rules/point { center_of }
import ../viewing
import ../workspace
import ./floor_plan { color_of }
import ./rename_dialog { RenameDialog }

data RoomRow { number: Int, name: Text, area: F64, doors: Int }
RoomRow is fields.Fields

const room_columns = [
  data_table.column("name", "Room", width: 160),
  data_table.column("area", "m²", width: 62, numeric: true),
  data_table.column("doors", "Doors", width: 72, numeric: true),
]

live room_rows = List.filled_by(workspace.plan.names.size, number => RoomRow {
  number,
  name: workspace.plan.names[number],
  area: workspace.plan.area_m2(number),
  doors: workspace.plan.details[number].door_count,
})

pub view RoomTable() {
  var renamed_cell: Int? = none
  live table = data_table.table(
    @room_rows,
    row => "{row.number}",
    room_columns,
    default_sort: "-area",
    is_paged: false,
  )

  <section class="rooms">
    <h2>
      "Rooms " <small class="muted">"{workspace.plan.total_m2().to_fixed(1)} m² of floor"</small>
    </h2>
    <data_table.Table
      table={@table}
      label="Rooms"
      cards={false}
      empty="There's no floor to divide."
    >
      view cell(row, field) {
        match field {
          "name" => <RoomName room={row.number} on.rename={@renamed_cell = value}/>
          "area" => "{row.area.to_fixed(1)}"
          else => "{row.doors}"
        }
      }
    </data_table.Table>
  </section>
  if @renamed_cell is some(cell) {
    <RenameDialog cell={cell} on.close={@renamed_cell = none}/>
  }
}

view RoomName(room: Int, on.rename: Int) {
  plan = workspace.plan
  name = plan.names.get(room) else return
  heart = plan.details[room].heart
  middle = center_of(plan.scan.shape, heart)

  <button
    class="plain row-button"
    aria-label="Rename {name}"
    on.click={on.rename(heart)}
    on.pointerenter={viewing.point_at(middle)}
    on.pointerleave={viewing.point_at(none)}
    on.focus={viewing.point_at(middle)}
    on.blur={if viewing.pointer == middle { viewing.point_at(none) }}
  >
    <span class="swatch" style.--paint={color_of(plan, room)}></span>
    {name}
    <Icon name={icons.pencil}/>
  </button>
}

data OpeningRow { number: Int, between: Text, width: Int, door: Text }
OpeningRow is fields.Fields

const opening_columns = [
  data_table.column("between", "Between", width: 118),
  data_table.column("door", "Door", width: 76),
  data_table.column("width", "cm", width: 58, numeric: true),
  data_table.actions_column("Correction", width: 48),
]

table access_label(access: Access) -> Str {
  :door(_)    => "Yes"
  :too_narrow => "Narrow"
  :obstructed => "Blocked"
  :swept      => "Swept"
}

live opening_rows = List.filled_by(workspace.plan.openings.size, number => {
  (names, opening) = (workspace.plan.names, workspace.plan.openings[number])
  OpeningRow {
    number,
    between: "{names[opening.from]} – {names[opening.to]}",
    width: opening.width_cm(),
    door: access_label(opening.best_gap().access),
  }
})

pub view OpeningTable() {
  live table = data_table.table(
    @opening_rows,
    row => "{row.number}",
    opening_columns,
    default_sort: "width",
    is_paged: false,
  )

  <section class="openings">
    <h2>"Openings " <small class="muted">"Pick one to see the robot try it"</small></h2>
    <data_table.Table table={@table} label="Openings" cards={false} empty="No two rooms meet.">
      view cell(row, field) {
        opening = workspace.plan.openings.get(row.number) else return
        match field {
          "between" => <button
            class="plain row-button"
            on.click={viewing.show_place(:rooms, opening.middle())}
          >
            <Between opening={opening}/>
          </button>
          "width" => <Width opening={opening}/>
          "actions" => <JoinButton opening={opening}/>
          else => <span class.danger={not opening.is_door()}>{row.door}</span>
        }
      }
    </data_table.Table>
  </section>
}

// Each name has its own box, so that a line breaks between them if it can.
view Between(opening: Opening) {
  names = workspace.plan.names
  (from, to) = (names.get(opening.from) else return, names.get(opening.to) else return)

  <span class="between"><span>{from}</span> " – " <span>{to}</span></span>
}

view Width(opening: Opening) {
  "{opening.width_cm()}"
  if opening.gaps.size > 1 {
    " "
    <small class="gaps muted">{opening.gaps_cm().map(cm => "{cm}").join(" + ")}</small>
  }
}

// The join's cells are the rooms' middles, since those beside the opening may change rooms at the
// least change of a setting.
fn join(opening: Opening) {
  rooms = workspace.plan.details
  correction = Correction {
    kind: :join,
    from: rooms[opening.from].heart,
    to: rooms[opening.to].heart,
  }

  if correcting.make(correction) { Window.focus("corrections") }
}

// Its row goes, so the focus is moved and a second click is ignored. Either would land on the next
// row's button.
view JoinButton(opening: Opening) {
  names = workspace.plan.names
  label = "Join {names.get(opening.from) else return} and {names.get(opening.to) else return}"

  <button class="small" aria-label={label} on.click={if event.click_count <= 1 { join(opening) }}>
    "Join"
  </button>
}
