import icons { Icon }
import ./rules/scores { max_stars }

pub view Stars(earned: Int) {
  <span class="stars" role="img" aria-label="{earned} of {max_stars} stars">
    for star in 1..=max_stars {
      <span class.earned={star <= earned}><Icon name={icons.star}/></span>
    }
  </span>
}
