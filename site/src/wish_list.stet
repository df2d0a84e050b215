// The hostess's wishes, as they're listed on her card, the dance card and the pause screen.
import icons { Icon }
import ./art/badges { badge_of }
import ./game
import ./portrait { Portrait }
import ./words { wording }

// Her card has portraits, and the other lists say how each wish stands.
pub view WishList(is_on_card: Bool = false) {
  <ul class="wishes" class.on-card={is_on_card} aria-label="The hostess's wishes">
    for i, wish in game.party.wishes key i {
      is_granted = wish.is_granted(game.party.hearts)
      <li class.granted={is_granted and not is_on_card}>
        <Wearer guest={wish.first} has_portrait={is_on_card}/>
        <div>
          <p>{wording(game.party, wish)}</p>
          if not is_on_card {
            <small>
              <Icon name={if is_granted { icons.check } else { icons.circle_dashed }}/>
              if is_granted { "Granted" } else { "Not granted" }
            </small>
          }
        </div>
        <Wearer guest={wish.second} has_portrait={is_on_card}/>
      </li>
    }
  </ul>
}

view Wearer(guest: Int, has_portrait: Bool) {
  <div class="wearer" aria-hidden="true">
    if has_portrait { <Portrait character={game.party.roster[guest]}/> }
    if badge_of(game.party.wishes, guest) is some(badge) {
      <svg class="wish-badge {badge.role.name}" viewBox="-20 -20 40 40">
        <path d={badge.role.outline} fill={badge.ground()} stroke={badge.lettering()}/>
        <text y="7.5" fill={badge.lettering()}>{badge.number}</text>
      </svg>
    }
  </div>
}
