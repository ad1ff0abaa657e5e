// The picture to aim for, with a ring on the spot that the hand is over.
import ../grid { mirror, side }
import ../hand
import ../paint/pixels
import ../shapes { middle_of }
import ../studio
import ../words
import ./canvas { Image }

pub view Target() {
  var picture = pixels.of_design(studio.current.design)
  live spot = hand.aim.map(mirror)

  <figure>
    <figcaption class="eyebrow">"Target"</figcaption>
    <div class="frame">
      <Image pixels={@picture} label="The target"/>
      <svg viewBox="0 0 {side} {side}" aria-hidden="true">
        if @spot is some(spot) {
          <circle class="ring" cx={middle_of(spot).x} cy={middle_of(spot).y} r="16"/>
        }
      </svg>
    </div>
    <p class="recipe">
      if @spot is some(spot) {
        {words.recipe(studio.current.design.inks_at(spot), studio.current.design.inks.size)}
      } else {
        "Point at the block to see where that spot will print."
      }
    </p>
  </figure>
}
