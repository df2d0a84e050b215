import icons { Icon }

pub view RatingHearts(rating: Int) {
  <span class="rating" role="img" aria-label="{rating} of 3 hearts">
    for place in 0..3 {
      <span class.earned={place < rating}><Icon name={icons.heart}/></span>
    }
  </span>
}

pub view Rosette(is_earned: Bool) {
  <span
    class="rosette"
    class.awarded={is_earned}
    role="img"
    aria-label={if is_earned { "Rosette earned" } else { "No rosette" }}
  >
    <Icon name={icons.award}/>
  </span>
}
