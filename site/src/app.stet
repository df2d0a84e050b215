import icons { Icon }
import ./ballroom { Ballroom }
import ./band { SoundButton }
import ./game
import ./greeting { Greeting }
import ./hud { Controls, DanceCard, Scores, Verdict }
import ./interval { Interval }
import ./invitation { Invitation }
import ./keys
import ./paper { Paper }
import ./presses

// On a phone, the list of balls and the dance card can leave the page scrolled down.
task show_the_room {
  run while game.phase == :playing

  await next_draw()
  Window.scroll_into_view("top")
}

view Page() {
  <main
    class="game dark"
    class.inviting={game.phase == :inviting}
    on.keydown={keys.press(event, :playing)}
    on.mount={presses.watch_scrolling()}
  >
    <div
      class="stage"
      on.pointerdown={if presses.land_on_room(event) { game.splash() }}
      on.pointerup={if presses.lift_from_room(event) { game.splash() }}
      on.pointercancel={presses.cancel(event)}
    >
      <Ballroom/>
    </div>
    if game.phase == :inviting {
      <Invitation/>
    } else {
      <header id="top">
        <h1>{game.party.ball.title}</h1>
        <Scores/>
        <div class="tools">
          <SoundButton/>
          <button
            class="icon ghost"
            aria-label="Pause"
            disabled={game.party.ending is not none}
            on.click={game.pause()}
          >
            <Icon name={icons.pause}/>
          </button>
        </div>
      </header>
      if game.party.ending is some(ending) { <Verdict ending={ending}/> } else { <Controls/> }
      <DanceCard/>
    }
    if game.phase == :greeting { <Greeting/> }
    if game.phase == :paused { <Interval/> }
    if game.phase == :morning { <Paper/> }
  </main>
}
