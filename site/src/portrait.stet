import browser
import ./art/people
import ./cast { Character }

// A name is always beside it, so screen readers skip the picture.
pub view Portrait(character: Character) {
  <canvas
    class="portrait"
    width="120"
    height="120"
    aria-hidden="true"
    key={character}
    on.mount={if element.get_context("2d") is some(pen) { people.draw_portrait(pen, character) }}
  ></canvas>
}
