import icons { Icon }

pub view Rating(stars: Int) {
  <span class="rating" role="img" aria-label="{stars} of 3 stars">
    for star in 0..3 { <Star is_earned={star < stars}/> }
  </span>
}

pub view Star(is_earned: Bool) {
  <span class="star" class.earned={is_earned}><Icon name={icons.star}/></span>
}
