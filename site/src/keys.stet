// What the keys do on each screen. Escape closes a dialog, and Enter works a button, by themselves.
import widgets/shortcuts { Command }
import ./game { Phase }
import ./presses
import ./sound

type Shortcut = go_on | splash | pause | resume | mute

const mute = Command { id: Shortcut.mute, label: "Turn sound on or off", keys: "m" }

// A shortcut acts as its key goes down, wherever the focus is.
table commands(screen: Phase) -> List<Command<Shortcut>> {
  :greeting             => [Command { id: Shortcut.go_on, label: "Go on", keys: "space" }, mute]
  :playing              => [
    Command { id: Shortcut.splash, label: "Splash", keys: "space" },
    Command { id: Shortcut.pause, label: "Pause", keys: "p" },
    Command { id: Shortcut.pause, label: "Pause", keys: "escape" },
    mute,
  ]
  :paused               => [Command { id: Shortcut.resume, label: "Carry on", keys: "p" }, mute]
  :inviting or :morning => []
}

var listener = shortcuts.Listener()

// Keys don't leave a dialog, so each `screen` has to call this for itself.
pub fn press(event: KeyEvent, screen: Phase) {
  counts = presses.key_down(event)
  if game.phase != screen { return }

  // The listener hears even a repeat, so that the browser doesn't act on it.
  shortcut = @listener.press(event, commands(screen)) else return
  if not counts { return }
  match shortcut {
    :go_on => game.go_on()
    :splash => game.splash()
    :pause => game.pause()
    :resume => game.resume()
    :mute => sound.toggle()
  }
}
