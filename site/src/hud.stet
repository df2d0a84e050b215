// What surrounds the ballroom during play: the scores, the button and the dance card.
import icons { Icon }
import ./game
import ./matchmaking
import ./party { Ending }
import ./portrait { Portrait }
import ./presses
import ./wish_list { WishList }
import ./words { capitalized, minutes_and_seconds, name_of }

pub view Scores() {
  live ring_size = game.party.hearts.ring().size
  live chain_length = matchmaking.longest_chain(game.party.hearts)
  live drops = game.party.drops_left()
  live seconds_left = game.party.seconds_left()

  <dl class="scores">
    <div>
      <dt>"Longest chain"</dt>
      <dd id="chain">{@chain_length}</dd>
    </div>
    <div>
      <dt>"In the ring"</dt>
      <dd id="ring">"{@ring_size} of {game.party.roster.size}"</dd>
    </div>
    <div class.low={@drops <= 2}>
      <dt>"Potion"</dt>
      <dd id="drops">{@drops.with_noun("drop", "drops")}</dd>
    </div>
    <div class.low={@seconds_left <= 15.0}>
      <dt>"Dawn in"</dt>
      <dd id="time">{minutes_and_seconds(@seconds_left)}</dd>
    </div>
  </dl>
}

pub view Verdict(ending: Ending) {
  <p class="verdict" role="status">
    match ending {
      :ring_closed => "The ring is closed, and everybody dances!"
      :potion_spent => "That was the last drop."
      :dawn => "Dawn! The carriages are at the door."
    }
  </p>
}

// The names on either side of the button say what pressing it would do.
pub view Controls() {
  live gaze = game.party.gaze()

  <div class="controls" class.good={@gaze.is_gold}>
    <p>
      <small>"Nearest guest"</small>
      <span id="nearest">{capitalized(name_of(game.party, :guest(@gaze.guest)))}</span>
    </p>
    <button
      id="splash"
      autofocus={game.phase != :greeting}
      on.pointerdown={if presses.land_on_button(event) { game.splash() }}
      on.click={if presses.is_from_key(event.click_count) { game.splash() }}
    >
      "Splash"
    </button>
    <p>
      <small>
        if @gaze.is_gold { "Sees a good match" } else { "Is looking at" }
      </small>
      <span id="seen">{capitalized(name_of(game.party, @gaze.seen))}</span>
      if @gaze.stake is some(effect) {
        <strong id="stake" class={effect.name}>
          <Icon name={if effect == :grants { icons.check } else { icons.x }}/>
          if effect == :grants { "Would grant a wish" } else { "Would spoil a wish" }
        </strong>
      }
    </p>
  </div>
}

pub view DanceCard() {
  live ring = game.party.hearts.ring()

  <aside class="dance-card" aria-label="Dance card">
    <h2>"Dance card"</h2>
    <p class="sr-only" role="status">
      if game.party.splashes.last() is some(splash) {
        "{capitalized(game.party.roster[splash.guest].name)} falls for {name_of(game.party, splash.thing)}."
      }
    </p>
    <WishList/>
    <ul class="guests">
      for guest, character in game.party.roster key guest {
        <li class.in-ring={@ring.has(guest)}>
          <Portrait character={character}/>
          <b>{capitalized(character.name)}</b>
          match game.party.hearts.crushes[guest] {
            none => <span>"is unattached"</span>
            some(thing) => <span class={if thing is :guest(_) { "smitten" } else { "lovelorn" }}>
              "adores {name_of(game.party, thing)}"
            </span>
          }
        </li>
      }
    </ul>
  </aside>
}
