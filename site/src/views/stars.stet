import icons { Icon }
import ../rules/weighing { Score, stars_for }

// This is three empty stars if there's no score yet.
pub view Stars(score: Score?) {
  earned = stars_for(score else 0)

  <span class="stars" role="img" aria-label="{earned} of 3 stars">
    for star in 0..3 {
      <span class.earned={star < earned}><Icon name={icons.star}/></span>
    }
  </span>
}
