// The first screen: what the game is, and a choice of balls.
import widgets/shortcuts { KeyCaps }
import ./game
import ./rating { RatingHearts, Rosette }
import ./saves
import ./season { Ball }

pub view Invitation() {
  live suggested = saves.diary.suggestion(saves.rosettes)

  <section class="invitation">
    <h1><small>"Smitten with the "</small>"Coat Rack"</h1>
    <p class="pitch">"You are the waiter, and that is a love potion." <br/> "Do be careful."</p>
    <ol>
      <li>
        "Press "
        <KeyCaps keys="space"/>
        " or tap to "
        <b class="rose">"splash the nearest guest."</b>
      </li>
      <li>
        "They fall for "
        <b class="blue">"the first thing they see,"</b>
        " and follow it about. A new splash changes their mind."
      </li>
      <li>
        "Splash when their gaze "
        <b class="gold">"turns gold,"</b>
        " until the whole party is one dancing ring."
      </li>
      <li>"Grant " <b class="mint">"the hostess's wishes"</b> " for a rosette."</li>
    </ol>
    <button class="primary begin" autofocus on.click={game.start(@suggested)}>
      "Play {@suggested.title}"
    </button>
    <nav aria-label="The season">
      <h2 class.complete={saves.rosettes.is_complete()}>
        if saves.rosettes.is_complete() { "The season is complete" } else { "The season" }
      </h2>
      for ball in Ball.all {
        <button class="plain ball" on.click={game.start(ball)}>
          <span>{ball.title}</span>
          <small>"{ball.guest_count} guests"</small>
          <RatingHearts rating={saves.diary.best(ball)}/>
          <Rosette is_earned={saves.rosettes.has(ball)}/>
        </button>
      }
    </nav>
  </section>
}
