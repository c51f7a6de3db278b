import icons { Icon }
import ./scores { Stars, most_stars }

pub view StarRow(earned: Stars) {
  <span class="stars" role="img" aria-label="{earned} of {most_stars} stars">
    for star in 1..=most_stars {
      <span class.earned={star <= earned}><Icon name={icons.star}/></span>
    }
  </span>
}
