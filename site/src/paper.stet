// The morning paper, which is the screen that ends each ball.
import browser
import widgets/dialog
import ./art/scene
import ./column
import ./game
import ./gossip
import ./keys
import ./portrait { Portrait }
import ./presses
import ./rating { RatingHearts, Rosette }
import ./season { Ball }
import ./words { capitalized }

pub view Paper() {
  // The focus starts on the headline, and taps wait for a lull, so that one press too many doesn't
  // skip the paper.
  <dialog.AlertDialog
    class="paper light"
    aria-label="The Morning Tattler"
    on.close={game.show_invitation()}
    on.keydown={keys.press(event, :morning)}
    on.mount={presses.wait_for_lull(element)}
  >
    <article>
      <header>
        <p class="masthead">"The Morning Tattler"</p>
        <p class="dateline">
          <span>"Society"</span><span>{game.party.ball.title}</span><span>"One penny"</span>
        </p>
        <h2 tabindex="-1" autofocus>{gossip.headline(game.party)}</h2>
      </header>
      if game.has_farewell { <Farewell/> }
      <div class="lead">
        <canvas
          width="880"
          height="620"
          role="img"
          aria-label="The ballroom as the night ended"
          on.mount={
            if element.get_context("2d") is some(pen) { scene.draw_scene(pen, game.party, true) }
          }
        ></canvas>
        <p id="opening">{gossip.opening(game.party)}</p>
        <p class="review">
          <RatingHearts rating={game.party.rating()}/>
          <span id="review">{gossip.review(game.party.rating())}</span>
        </p>
      </div>
      <div class="society">
        <p class="hostess">
          <Rosette is_earned={game.party.earns_rosette()}/>
          <b id="hostess">{gossip.hostess_verdict(game.party)}</b>
        </p>
        <ul class="reports">
          for i, report in gossip.wish_reports(game.party) key i { <li>{report}</li> }
        </ul>
        <Notices/>
      </div>
    </article>
    <Choices/>
  </dialog.AlertDialog>
}

view Farewell() {
  <section class="farewell">
    <p class="rosettes" aria-hidden="true">
      for _ in Ball.all { <Rosette is_earned={true}/> }
    </p>
    <h3>{gossip.farewell_headline}</h3>
    <p>{gossip.farewell}</p>
  </section>
}

view Notices() {
  <ul class="notices">
    for notice in column.notices(game.party) {
      character = game.party.roster[notice.guest]
      <li class.in-ring={notice.is_in_ring}>
        <Portrait character={character}/>
        <p><b>{capitalized(character.name)}</b> " {gossip.story(game.party, notice)}"</p>
      </li>
    }
  </ul>
}

view Choices() {
  live next = if game.party.rating() > 0 { game.party.ball.next() } else { none }
  var copy_label = "Copy the column"

  action copy_column() {
    restart if running

    was_copied = await Clipboard.write(gossip.clipping(game.party, has_farewell: game.has_farewell))
    @copy_label = if was_copied { "Copied" } else { "Couldn't copy" }
    await sleep(3s)
    @copy_label = "Copy the column"
  }

  <footer>
    <button on.click={game.show_invitation()}>"The season"</button>
    <button class="copy" aria-live="polite" on.click={copy_column()}>{@copy_label}</button>
    <button class.onward={@next is none} on.click={game.start(game.party.ball)}>
      "Play again"
    </button>
    if @next is some(ball) {
      <button class="onward" on.click={game.start(ball)}>"On to {ball.title}"</button>
    }
  </footer>
}
