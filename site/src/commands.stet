// What the keys do. One list feeds both the shortcuts and their help.
import widgets/shortcuts { Command }
import ./play
import ./rules/aiming { Tool }
import ./rules/wall
import ./tools

pub type Shortcut = choose(Tool) | water | grow | fast | cancel

pub live all: List<Command<Shortcut>> = [
  Command { id: :choose(:build(:pole)), label: "Pole", keys: "1" },
  Command { id: :choose(:build(:cane)), label: "Cane", keys: "2" },
  Command { id: :choose(:build(:string)), label: "String", keys: "3" },
  Command { id: :choose(:shears), label: "Shears", keys: "4" },
  Command { id: :choose(:refit), label: "Refit", keys: "5" },
  Command { id: :water, label: "Water all", keys: "w" },
  Command { id: :grow, label: "Grow or pause", keys: "g" },
  Command { id: :fast, label: "Fast days", keys: "f" },
  Command { id: :cancel, label: "Drop a half-placed support", keys: "escape" },
]

pub fn run(shortcut: Shortcut) {
  match shortcut {
    :choose(tool) => tools.choose(tool)
    :water => play.water(wall.pots)
    :grow => play.toggle_growing()
    :fast => play.toggle_fast()
    :cancel => tools.cancel()
  }
}
