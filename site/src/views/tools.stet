// What the reader can do outside the story, by a button or a key.
import widgets/dialog
import widgets/shortcuts { Command }
import ../game

pub type Tool = ask | turn_back | relight | help

pub const commands: List<Command<Tool>> = [
  Command { id: :ask, label: "Ask the flame", keys: "a" },
  Command { id: :turn_back, label: "Turn back", keys: "z" },
  Command { id: :relight, label: "Relight", keys: "r" },
  Command { id: :help, label: "How to play", keys: "?" },
]

pub var is_help_open = false

pub fn close_help() { @is_help_open = false }

pub fn is_usable(tool: Tool) -> Bool {
  match tool {
    :ask => not game.told.night.is_over()
    :turn_back | :relight => not game.told.turns.is_empty()
    :help => true
  }
}

// How many actions a press would erase without asking, if that's more than one.
pub fn count_on(tool: Tool) -> Int? {
  if tool == :turn_back and game.actions_to_undo > 1 { game.actions_to_undo } else { none }
}

pub fn use_tool(tool: Tool) {
  if not is_usable(tool) { return }
  match tool {
    :ask => game.ask_the_flame()
    :turn_back => game.turn_back(game.actions_to_undo)
    :relight => relight_if_sure()
    :help => @is_help_open = true
  }
}

// Relighting is the one thing that can't be taken back.
action relight_if_sure() {
  skip if running

  detail = "Everything that your selves have done tonight will be undone."
  if await dialog.confirm("Start this night again?", detail: detail, accept: "Start again") {
    game.relight()
  }
}

// Another tab can change the night while the question is open, and a yes would then erase something
// that the reader was never asked about.
task withdraw_the_question {
  restart on game.position

  relight_if_sure.stop()
}
