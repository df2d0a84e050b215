// A key that's held down acts just once.
import widgets/shortcuts

// The browser takes each repeat of these keys as a new press, of whichever button or dialog has the
// focus by then. Keys don't leave a dialog, so each one has to call this for itself.
pub fn ignore_repeat(event: KeyEvent) {
  if event.repeat and shortcuts.keys_of(event) is some("space" | "enter" | "escape") {
    event.prevent_default()
  }
}
