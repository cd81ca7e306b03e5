// The keyboard's shortcuts.
import widgets/shortcuts { Command }
import ./choices
import ./toolbox
import ./tools { Tool }

pub type Shortcut = choose(Tool) | pause | hurry

var listener = shortcuts.Listener()

pub fn commands() -> List<Command<Shortcut>> {
  var all = (toolbox.salts + toolbox.instruments).map(tool => {
    about = toolbox.describe(tool)
    Command { id: Shortcut.choose(tool), label: about.label, keys: about.key }
  })

  all.push(Command { id: :pause, label: "Pause", keys: "k" })
  all.push(Command { id: :hurry, label: "Fast", keys: "f" })
  all
}

// A key that's held down only acts once.
pub fn press(event: KeyEvent) {
  if event.repeat { return }
  shortcut = @listener.press(event, commands()) else return
  match shortcut {
    :choose(tool) => choices.choose_tool(tool)
    :pause => choices.toggle_pause()
    :hurry => choices.toggle_hurry()
  }
}
