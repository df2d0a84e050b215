import widgets/shortcuts
import ./ballroom { Ballroom }
import ./game
import ./hud { Controls, DanceCard, Scores }

type Shortcut = splash

live commands = [shortcuts.Command { id: Shortcut.splash, label: "Splash", keys: "space" }]
var listener = shortcuts.Listener()

fn press_key(event: KeyEvent) {
  shortcut = @listener.press(event, @commands) else return

  // A key that's held down would empty the glass in a moment.
  if event.repeat { return }
  match shortcut {
    :splash => game.splash()
  }
}

view Page() {
  <main class="game dark" on.keydown={press_key(event)}>
    <header>
      <h1>{game.party.ball.title}</h1>
      <Scores/>
    </header>
    <div class="stage" on.pointerdown={if event.button == 0 { game.splash() }}>
      <Ballroom/>
    </div>
    <Controls/>
    <DanceCard/>
  </main>
}
