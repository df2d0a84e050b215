import widgets/dialog
import widgets/shortcuts { KeyCaps }
import ./game
import ./keys
import ./wish_list { WishList }

// This is shown while the game is paused.
pub view Interval() {
  <dialog.Dialog
    class="interval dark"
    aria-label="Paused"
    on.close={game.resume()}
    on.keydown={keys.press(event, :paused)}
  >
    <h2>"The band takes a breather"</h2>
    <p>"Splash when the gaze turns gold. Only a closed loop counts toward the ring."</p>
    <WishList/>
    <button class="primary" autofocus on.click={game.resume()}>"Carry on"</button>
    <button on.click={game.start(game.party.ball)}>"Start this ball again"</button>
    <button on.click={game.show_invitation()}>"Leave the ball"</button>
    <p class="keys">
      <KeyCaps keys="space"/> " splash " <KeyCaps keys="p"/> " pause " <KeyCaps keys="m"/> " mute"
    </p>
  </dialog.Dialog>
}
