// The keyboard's commands.
import widgets/shortcuts { Command }
import ./bustle
import ./hand
import ./history
import ./outline
import ./panels/guide
import ./plane/disk { Point }
import ./rules/land
import ./tools { Tool }
import ./viewpoint

pub type Action = step(x: Int, y: Int) | go_home | choose(Tool) | undo | redo | pause | help

// These never change. They aren't constants because the prover can't follow how a constant's keys
// are checked, and it has to read the whole page for the claims in app.stet.
live general: List<Command<Action>> = [
  Command { id: :step(0, 1), label: "Step up", keys: "up" },
  Command { id: :step(0, -1), label: "Step down", keys: "down" },
  Command { id: :step(-1, 0), label: "Step left", keys: "left" },
  Command { id: :step(1, 0), label: "Step right", keys: "right" },
  Command { id: :go_home, label: "Glide to the shrine", keys: "h" },
  Command { id: :undo, label: "Undo", keys: "mod+z" },
  Command { id: :redo, label: "Redo", keys: "mod+shift+z" },
  Command { id: :choose(:look), label: "Put the tool down", keys: "escape" },
  Command { id: :pause, label: "Pause or resume", keys: "p" },
  Command { id: :help, label: "How to play", keys: "?" },
]

live tool_commands: List<Command<Action>> = Tool.all.map(tool => {
  Command { id: Action.choose(tool), label: tool.label, keys: tool.shortcut }
})

pub live all = @general + @tool_commands

var listener = shortcuts.Listener()

pub fn hear(event: KeyEvent) {
  chosen = @listener.press(event, @all) else return
  if leads_to_enter(chosen) { Window.focus("land") }
  run(chosen)
}

// After these keys, Enter is meant for the land, and not for a button that was used earlier.
table leads_to_enter(chosen: Action) -> Bool {
  :choose(:look)                        => false
  :choose(_) or :step(_, _) or :go_home => true
  else                                  => false
}

pub fn run(chosen: Action) {
  claim never uses Storage except [history.undo_stroke, history.redo_stroke]

  match chosen {
    :step(x, y) => {
      outline.follow_middle()
      viewpoint.step(Point { x: F64(x), y: F64(y) })
    }
    :go_home => viewpoint.glide_to_plot(land.shrine)
    :choose(tool) => hand.choose(tool)
    :undo => history.undo_stroke()
    :redo => history.redo_stroke()
    :pause => bustle.toggle_pause()
    :help => guide.open()
  }
}
