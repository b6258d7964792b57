// What the toolbar's buttons and the keys do.
import extra/gestures
import widgets/dialog
import widgets/shortcuts { Command }
import ./hand { Tool }
import ./play

pub type Action = choose(Tool) | undo | streams | pause | hurry | new_hill | help

pub const all: List<Command<Action>> = [
  Command { id: Action.choose(:notch), label: "Notch rims", keys: "1" },
  Command { id: Action.choose(:raise), label: "Raise rims", keys: "2" },
  Command { id: Action.choose(:look), label: "Look around", keys: "3" },
  Command { id: Action.undo, label: "Undo the last press", keys: "z" },
  Command { id: Action.streams, label: "Show or hide the streams", keys: "s" },
  Command { id: Action.pause, label: "Pause or go on", keys: "p" },
  Command { id: Action.hurry, label: "Fast forward", keys: "f" },
  Command { id: Action.new_hill, label: "Start a new hill", keys: "n" },
  Command { id: Action.help, label: "Show this help", keys: "?" },
]

// These work too, and the help's list leaves them out.
const aliases: List<Command<Action>> = [Command { id: Action.undo, label: "Undo", keys: "mod+z" }]

pub var shows_help = false
var listener = shortcuts.Listener()

pub fn run(chosen: Action) {
  match chosen {
    :choose(tool) => play.choose(tool)
    :undo => play.undo()
    :streams => play.toggle_streams()
    :pause => play.toggle_pace(:paused)
    :hurry => play.toggle_pace(:fast)
    :new_hill => ask_for_new_hill()
    :help => @shows_help = not @shows_help
  }
}

pub fn press_key(event: KeyEvent) {
  if @listener.press(event, all + aliases) is some(chosen) and not event.repeat { run(chosen) }
}

// The arrows, +, - and 0 move the view.
pub fn steer(event: KeyEvent) {
  if gestures.key(event, play.camera.width, play.camera.height) is some(motion) {
    play.move_view(motion)
  }
}

action ask_for_new_hill() {
  skip if running

  detail = "This one's water, stains and carvings will be lost."
  if await dialog.confirm("Start a new hill?", detail: detail, accept: "Start anew") {
    play.start_over(Random.below(1_000_000))
  }
}
