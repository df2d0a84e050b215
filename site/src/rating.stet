import icons { Icon }

pub view RatingHearts(rating: Int) {
  <span class="rating" role="img" aria-label="{rating} of 3 hearts">
    for place in 0..3 {
      <span class.earned={place < rating}><Icon name={icons.heart}/></span>
    }
  </span>
}
