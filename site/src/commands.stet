// What the keys do.
import widgets/shortcuts { Command }
import ./correcting
import ./painting { Tool }
import ./rules/stage { Stage }
import ./viewing
import ./workspace

pub type Action = show(Stage) | pick(Tool) | undo | redo | cancel

pub const all: List<Command<Action>> = [
  Command { id: :show(:scan), label: "Show the scan", keys: "1" },
  Command { id: :show(:speckles), label: "Show the speckles", keys: "2" },
  Command { id: :show(:direction), label: "Show the direction", keys: "3" },
  Command { id: :show(:furniture), label: "Show the furniture", keys: "4" },
  Command { id: :show(:passages), label: "Show the passages", keys: "5" },
  Command { id: :show(:rooms), label: "Show the rooms", keys: "6" },
  Command { id: :pick(:inspect), label: "Inspect and pan", keys: "i" },
  Command { id: :pick(:free), label: "Paint free cells", keys: "f" },
  Command { id: :pick(:blocked), label: "Paint blocked cells", keys: "b" },
  Command { id: :pick(:unexplored), label: "Paint unexplored cells", keys: "u" },
  Command { id: :pick(:locked), label: "Paint a locked wall", keys: "l" },
  Command { id: :pick(:dock), label: "Move the dock", keys: "d" },
  Command { id: :pick(:furniture), label: "Mark furniture", keys: "m" },
  Command { id: :pick(:join), label: "Join two rooms", keys: "j" },
  Command { id: :pick(:divide), label: "Divide a room", keys: "v" },
  Command { id: :cancel, label: "Give up a stroke or a correction", keys: "escape" },
  Command { id: :undo, label: "Undo", keys: "mod+z" },
  Command { id: :redo, label: "Redo", keys: "mod+shift+z" },
]

pub fn run(chosen: Action) {
  // A key ends whatever the pointer was in the middle of.
  painting.cancel()
  workspace.let_go_of_knob()
  match chosen {
    :show(stage) => viewing.show(stage)
    :pick(tool) => painting.pick(tool)
    :undo => workspace.go_back()
    :redo => workspace.go_forward()
    :cancel => correcting.give_up()
  }
}
