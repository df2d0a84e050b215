import icons { Icon }
import widgets/shortcuts
import ./ballroom { Ballroom }
import ./band { SoundButton }
import ./game
import ./greeting { Greeting }
import ./hud { Controls, DanceCard, Scores, Verdict }
import ./interval { Interval }
import ./invitation { Invitation }
import ./keys
import ./paper { Paper }
import ./sound
import ./touches

type Shortcut = splash | pause | mute

live commands = [
  shortcuts.Command { id: Shortcut.splash, label: "Splash", keys: "space" },
  shortcuts.Command { id: Shortcut.pause, label: "Pause", keys: "p" },
  shortcuts.Command { id: Shortcut.pause, label: "Pause", keys: "escape" },
  shortcuts.Command { id: Shortcut.mute, label: "Turn sound on or off", keys: "m" },
]

var listener = shortcuts.Listener()

fn press_key(event: KeyEvent) {
  keys.ignore_repeat(event)
  if game.phase != :playing { return }
  shortcut = @listener.press(event, @commands) else return

  // A key that's held down would empty the glass in a moment.
  if event.repeat { return }
  match shortcut {
    :splash => game.splash()
    :pause => game.pause()
    :mute => sound.toggle()
  }
}

// A finger or a pen that lands on the room may be about to scroll or zoom, so it splashes only as
// it lifts. If the browser has taken it over by then, it's canceled instead.
fn press_room(event: PointerEvent) {
  if event.button != 0 { return }
  if touches.can_scroll(event) { touches.land(event) } else { game.splash() }
}

// On a phone, the list of balls and the dance card can leave the page scrolled down.
task show_the_room {
  run while game.phase == :playing

  await next_draw()
  Window.scroll_into_view("top")
}

view Page() {
  <main
    class="game dark"
    class.inviting={game.phase == :inviting}
    on.keydown={press_key(event)}
    on.mount={touches.watch_scrolling()}
  >
    <div
      class="stage"
      on.pointerdown={press_room(event)}
      on.pointerup={if touches.lift(event) { game.splash() }}
      on.pointercancel={_ = touches.lift(event)}
    >
      <Ballroom/>
    </div>
    if game.phase == :inviting {
      <Invitation/>
    } else {
      <header id="top">
        <h1>{game.party.ball.title}</h1>
        <Scores/>
        <div class="tools">
          <SoundButton/>
          <button
            class="icon ghost"
            aria-label="Pause"
            disabled={game.party.ending is not none}
            on.click={game.pause()}
          >
            <Icon name={icons.pause}/>
          </button>
        </div>
      </header>
      if game.party.ending is some(ending) { <Verdict ending={ending}/> } else { <Controls/> }
      <DanceCard/>
    }
    if game.phase == :greeting { <Greeting/> }
    if game.phase == :paused { <Interval/> }
    if game.phase == :morning { <Paper/> }
  </main>
}
