// The hostess's card, which opens each night.
import widgets/dialog
import ./game
import ./keys
import ./wish_list { WishList }
import ./words { capitalized, hostess }

// A click anywhere goes on too, since the card stands where the room would be pressed.
pub view Greeting() {
  <dialog.Dialog
    class="greeting dark"
    aria-label="The hostess's card"
    on.close={game.go_on()}
    on.click={game.go_on()}
    on.keydown={keys.press(event, :greeting)}
  >
    <header>
      <small>{game.party.ball.title}</small>
      <h2>"{capitalized(hostess(game.party.ball))} has plans"</h2>
    </header>
    <WishList is_on_card={true}/>
    <p class="hint">
      "An arrow must adore its circle"
      if game.party.ball.feuds > 0 { ", and stars are kept apart" }
      ". Close the ring with every wish granted, and her rosette is yours."
    </p>
    <footer>
      <button class="primary" autofocus>"Very good, madam"</button>
    </footer>
  </dialog.Dialog>
}
