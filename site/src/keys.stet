// The keyboard shortcuts.
import widgets/shortcuts { Command }
import ./explorer
import ./sheets
import ./world

pub type Shortcut = branch(Size) | back | find | cabinet | help

pub const commands: List<Command<Shortcut>> = [
  Command { id: :branch(0), label: "Take the first branch", keys: "1" },
  Command { id: :branch(1), label: "Take the second branch", keys: "2" },
  Command { id: :branch(2), label: "Take the third branch", keys: "3" },
  Command { id: :back, label: "Go to the parent", keys: "p" },
  Command { id: :find, label: "Find a species", keys: "/" },
  Command { id: :cabinet, label: "Open the cabinet", keys: "c" },
  Command { id: :help, label: "Show this guide", keys: "?" },
]

pub fn run(shortcut: Shortcut) {
  match shortcut {
    :branch(index) => explorer.visit(world.tree.children(explorer.selected).get(index) else return)
    :back => explorer.go_back()
    :find => Window.focus("finder")
    :cabinet => sheets.open(:cabinet(:shelves))
    :help => sheets.open(:guide)
  }
}
