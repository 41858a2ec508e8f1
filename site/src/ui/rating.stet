import icons { Icon }

pub const rosette_label = "Won without a retry"

pub view Rating(stars: Int) {
  <span class="rating" role="img" aria-label="{stars} of 3 stars">
    for star in 0..3 { <Star is_earned={star < stars}/> }
  </span>
}

pub view Star(is_earned: Bool) {
  <span class="star" class.earned={is_earned}><Icon name={icons.star}/></span>
}

pub view Rosette() {
  <span class="rosette" role="img" aria-label={rosette_label} title={rosette_label}>
    <Icon name={icons.award}/>
  </span>
}
